// Compares the library, driven through its file format, with a slow model that was written from
// the spec and README.md. The model counts in whole hundredths, and calls none of the real code.
import ./amounts { Percent }
import ./limits { LimitCheck }
import ./record { Limits, Plan }
import ./record_file

// A pick chooses among the branches that exist by then, so that most steps are valid.
type Step =
  | wait(seasons: Few)
  | sprout(parent: u8?, foliage: u8)
  | regrow(pick: u8, foliage: u8)
  | die(pick: u8)
  | cut(first: u8, second: u8?)

type Few = Int where 0 <= it <= 3
type Hundredths = Int where 0 <= it <= 10_000

// A branch is named for its position, and `path` runs from its stem to itself.
data Wood { path: List<Int>, foliage: Int, is_dead: Bool = false, is_gone: Bool = false }
data PastCut { season: Int, crown_before: Int, removed: Int }
data Model { season: Int = 0, wood: List<Wood> = [], past: List<PastCut> = [], file: Text }

fn Wood.is_live(self) -> Bool { not @is_dead and not @is_gone }

fn Model.crown(self) -> Int {
  @wood.filter(wood => wood.is_live()).sum(wood => wood.foliage)
}

// Cuts, and measures how much smaller the crown is afterward.
fn Model.cut(edit self, cuts: [Int]) -> Int {
  before = @crown()
  for edit wood in @wood {
    if cuts.any(at => wood.path.has(at)) { wood.is_gone = true }
  }

  before - @crown()
}

fn Model.pick(self, pick: u8) -> Int { Int(pick) % @wood.size }

fn Model.sprout(edit self, parent: Int?, foliage: Int) {
  at = @wood.size
  path: List<Int> = if parent is some(below) { @wood[below].path + [at] } else { [at] }
  @wood.push(Wood { path, foliage })
  place = if parent is some(below) { " on {below}" } else { "" }
  @file.add("branch {at} {foliage}e-2{place}\n")
}

fn Model.take_step(edit self, step: Step) {
  match step {
    :wait(seasons) => {
      @season += seasons
      @file.add("season {@season}\n")
    }
    :sprout(pick, foliage) => {
      parent = pick.map(number => @pick(number))
      if parent is some(at) and not @wood[at].is_live() { return }
      @sprout(parent, foliage)
    }
    :regrow(pick, foliage) => {
      at = @pick(pick)
      if not @wood[at].is_live() { return }
      @wood[at].foliage = foliage
      @file.add("foliage {at} {foliage}e-2\n")
    }
    :die(pick) => {
      at = @pick(pick)
      if @wood[at].is_gone { return }
      for edit wood in @wood {
        if wood.path.has(at) { wood.is_dead = true }
      }

      @file.add("dead {at}\n")
    }
    :cut(first, second) => {
      cuts = [@pick(first), @pick(second else first)]
      crown_before = @crown()
      removed = @cut(cuts)
      if removed > 0 {
        @past.push(PastCut { season: @season, crown_before, removed })
      }

      @file.add("cut {cuts[0]} {cuts[1]}\n")
    }
  }
}

// Checks the numbers for one run, and returns whether it's within its limit.
fn Model.compare(self, check: LimitCheck, seasons: [Int], taken: Int, limit: Int) -> Bool {
  recent = @past.filter(cut => seasons.has(cut.season))
  earlier = recent.sum(cut => cut.removed)
  baseline = min(recent.first()?.crown_before else @crown(), @crown() + earlier)

  // The excess is how much foliage would have to be given back.
  var excess = 0
  while (earlier + taken - excess) * 10_000 > limit * baseline { excess += 1 }

  expect check.total.units == earlier + taken
  expect check.baseline.units == baseline
  expect check.excess.units == excess
  excess == 0
}

test "the dose, the excess and the verdict match a simple model" (
  steps: List<Step>,
  picks: List<u8>,
  wait: Few,
  seasons_before: Few,
  per_season: Hundredths,
  per_run: Hundredths,
) {
  // Three forked stems, so that one cut doesn't end the tree.
  var model = Model { file: "season 0\n" }
  for at in 0..12 {
    model.sprout(if at < 3 { none } else { at / 2 - 1 }, 7 * at)
  }

  for step in steps { model.take_step(step) }

  cuts = picks.first_items(3).map(pick => model.pick(pick))
  var pruned = copy model
  taken = pruned.cut(cuts)

  season = model.season + wait
  limits = Limits {
    per_season: Percent.units(per_season),
    per_run: Percent.units(per_run),
    run_length: seasons_before + 1,
  }

  plan = Plan { season, cuts: cuts.map(at => "{at}") }
  assessment = record_file.read(model.file).assess(plan, limits)
  expect assessment.crown.units == model.crown() and assessment.taken.units == taken

  run = List.filled_by(seasons_before + 1, back => season - back)
  is_season_within = model.compare(assessment.season, [season], taken, per_season)
  is_run_within = model.compare(assessment.run, run, taken, per_run)
  expect assessment.fits() == (taken == 0 or (is_season_within and is_run_within))
}
