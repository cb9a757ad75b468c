// Compares the library, driven through its file format, with a slow model that was written from
// the spec and README.md. The model counts in whole hundredths, and calls none of the real code.
// main.tests compares the command with it too.
import ./amounts { Percent }
import ./record { Limits, Plan }
import ./record_file

// A pick chooses among the branches that exist by then, so that most steps are valid.
type Step =
  | wait(seasons: Few)
  | sprout(parent: u8?, foliage: u8)
  | regrow(pick: u8, foliage: u8)
  | die(pick: u8)
  | cut(first: u8, second: u8?)

type Few = Int where 0 <= it <= 3
type Hundredths = Int where 0 <= it <= 10_000

// A branch is named for its position, and `path` runs from its stem to itself.
data Wood { path: List<Int>, foliage: Int, is_dead: Bool = false, is_gone: Bool = false }
data PastCut { season: Int, crown_before: Int, removed: Int }
data Model { season: Int = 0, wood: List<Wood> = [], past: List<PastCut> = [], file: Text }

fn Wood.is_live(self) -> Bool { not @is_dead and not @is_gone }

fn Model.crown(self) -> Int {
  @wood.filter(wood => wood.is_live()).sum(wood => wood.foliage)
}

// Cuts, and measures how much smaller the crown is afterward.
fn Model.cut(edit self, cuts: [Int]) -> Int {
  before = @crown()
  for edit wood in @wood {
    if cuts.any(at => wood.path.has(at)) { wood.is_gone = true }
  }

  before - @crown()
}

fn Model.pick(self, pick: u8) -> Int { Int(pick) % @wood.size }

fn Model.sprout(edit self, parent: Int?, foliage: Int) {
  at = @wood.size
  path: List<Int> = if parent is some(below) { @wood[below].path + [at] } else { [at] }
  @wood.push(Wood { path, foliage })
  place = if parent is some(below) { " on {below}" } else { "" }
  @file.add("branch {at} {foliage}e-2{place}\n")
}

fn Model.take_step(edit self, step: Step) {
  match step {
    :wait(seasons) => {
      @season += seasons
      @file.add("season {@season}\n")
    }
    :sprout(pick, foliage) => {
      parent = pick.map(number => @pick(number))
      if parent is some(at) and not @wood[at].is_live() { return }
      @sprout(parent, foliage)
    }
    :regrow(pick, foliage) => {
      at = @pick(pick)
      if not @wood[at].is_live() { return }
      @wood[at].foliage = foliage
      @file.add("foliage {at} {foliage}e-2\n")
    }
    :die(pick) => {
      at = @pick(pick)
      if @wood[at].is_gone { return }
      for edit wood in @wood {
        if wood.path.has(at) { wood.is_dead = true }
      }

      @file.add("dead {at}\n")
    }
    :cut(first, second) => {
      cuts = [@pick(first), @pick(second else first)]
      crown_before = @crown()
      removed = @cut(cuts)
      if removed > 0 {
        @past.push(PastCut { season: @season, crown_before, removed })
      }

      @file.add("cut {cuts[0]} {cuts[1]}\n")
    }
  }
}

// Three forked stems, so that one cut doesn't end the tree, and then these steps.
fn history(steps: [Step]) -> Model {
  var model = Model { file: "season 0\n" }
  for at in 0..12 {
    model.sprout(if at < 3 { none } else { at / 2 - 1 }, 7 * at)
  }

  for step in steps { model.take_step(step) }
  model
}

// A generated number seldom lands next to a plan's share, which is where rounding matters.
type LimitChoice = fixed(Hundredths) | just_enough | just_short

pub data Trial {
  steps: List<Step>,
  picks: List<u8>,
  wait: Few,
  seasons_before: Few,
  per_season: LimitChoice,
  per_run: LimitChoice,
}

// The numbers for one season, or one run of seasons.
data Figures { period: Text, earlier: Int, total: Int, baseline: Int, limit: Int, excess: Int }

// A trial's record and plan, and what should come of them.
pub type Outcome {
  model: Model,
  cuts: List<Int>,
  plan_season: Int,
  run_length: Int,
  taken: Int,
  season: Figures,
  run: Figures,
}

pub fn Trial.outcome(self) -> Outcome {
  model = history(@steps)
  cuts = @picks.first_items(3).map(pick => model.pick(pick))
  var pruned = copy model
  taken = pruned.cut(cuts)

  season = model.season + @wait
  run = List.filled_by(@seasons_before + 1, back => season - back).filter(past => past >= 0)
  Outcome {
    model,
    cuts,
    plan_season: season,
    run_length: @seasons_before + 1,
    taken,
    season: model.figures("season {season}", [season], taken, @per_season),
    run: model.figures("run {run[run.size - 1]}-{season}", run, taken, @per_run),
  }
}

fn Model.figures(self, period: Str, seasons: [Int], taken: Int, choice: LimitChoice) -> Figures {
  recent = @past.filter(cut => seasons.has(cut.season))
  earlier = recent.sum(cut => cut.removed)
  total = earlier + taken
  baseline = min(recent.first()?.crown_before else @crown(), @crown() + earlier)
  limit = match choice {
    :fixed(limit) => limit
    :just_enough => min(share(total, baseline), 10_000)
    :just_short => (share(total, baseline) - 1).clamp(0, 10_000)
  }

  // The excess is how much foliage would have to be given back.
  var excess = 0
  while (total - excess) * 10_000 > limit * baseline { excess += 1 }
  Figures { period, earlier, total, baseline, limit, excess }
}

// In hundredths of a percent, rounded up.
fn share(part: Int, crown: Int) -> Int {
  if part == 0 { 0 } else { (part * 10_000 + crown - 1) / crown }
}

fn decimal(hundredths: Int) -> Text { "{hundredths / 100}.{(hundredths % 100).zero_pad(2)}" }

pub fn Outcome.fits(self) -> Bool { @taken == 0 or (@season.excess == 0 and @run.excess == 0) }

pub fn Outcome.file(self) -> Text { @model.file }

// The command line, after the record's name.
pub fn Outcome.arguments(self) -> Text {
  @cuts.map(at => "{at} ").join("")
    + "--season {@plan_season} --run-length {@run_length}"
    + " --season-limit {decimal(@season.limit)} --run-limit {decimal(@run.limit)}"
}

// All that the command should print.
pub fn Outcome.report(self) -> Text {
  crown = @model.crown()
  var text = "Dose: {decimal(share(@taken, crown))}% of the live crown"
    + " ({decimal(@taken)} of {decimal(crown)})\n"
  for at in @cuts {
    if @model.wood[at].is_gone {
      text.add("  {at} was removed earlier, and adds nothing\n")
    } else if @model.wood[at].is_dead {
      text.add("  {at} is dead wood, and adds nothing\n")
    }
  }

  headings: List<Text> = ["", "Earlier", "With plan", "Allowed", "Crown", "Share", "Limit"]
  text.add("\n{in_columns([headings, @season.row(), @run.row()])}\n")
  for figures in [@season, @run] {
    if figures.excess == 0 { continue }
    points = share(figures.total, figures.baseline) - figures.limit
    expect points > 0
    text.add("Over the limit for {figures.period} by {decimal(figures.excess)} of foliage")
    text.add(" ({decimal(points)} percentage points).\n")
  }

  if @taken == 0 { return text + "FITS: the plan takes no live foliage.\n" }
  if @fits() { return text + "FITS: the plan is within both limits.\n" }
  text + "REFUSED: the plan doesn't fit the limits.\n"
}

fn Figures.row(self) -> List<Text> {
  [
    @period,
    decimal(@earlier),
    decimal(@total),
    decimal(@limit * @baseline / 10_000),
    decimal(@baseline),
    "{decimal(share(@total, @baseline))}%",
    "{decimal(@limit)}%",
  ]
}

fn in_columns(rows: [List<Text>]) -> Text {
  var text = ""
  for row in rows {
    for column, cell in row {
      width = rows.map(other => other[column].size).max() else 0
      text.add(if column == 0 { cell.pad_end(width) } else { cell.pad_start(width + 2) })
    }

    text.add("\n")
  }

  text
}

test "the dose, the excess and the verdict match a simple model" (trial: Trial) {
  outcome = trial.outcome()
  plan = Plan { season: outcome.plan_season, cuts: outcome.cuts.map(at => "{at}") }
  limits = Limits {
    per_season: Percent.units(outcome.season.limit),
    per_run: Percent.units(outcome.run.limit),
    run_length: outcome.run_length,
  }

  assessment = record_file.read(outcome.file()).assess(plan, limits)
  expect assessment.crown.units == outcome.model.crown()
  expect assessment.taken.units == outcome.taken
  for (check, figures) in [(assessment.season, outcome.season), (assessment.run, outcome.run)] {
    expect check.total.units == figures.total
    expect check.baseline.units == figures.baseline
    expect check.excess.units == figures.excess
  }

  expect assessment.fits() == outcome.fits()
}
