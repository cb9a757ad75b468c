// Generates trials, and compares the library with the slow model in model/ on them.
import ./model/history { Model, decimal, most_foliage }
import ./model/judging { Rules }
import ./model/reading { line_breaks, read_by_model }
import ./model/request { Request }
import ./model/spreading { Job }
import ./record { Limits, Plan, Record }
import ./record_file
import ./tree { Condition }

// A pick chooses among the branches that exist by then, so that most steps are valid.
type Step =
  | wait(seasons: Few)
  | sprout(parent: u8?, foliage: u8)
  | regrow(pick: u8, foliage: u8)
  | die(pick: u8)
  | cut(first: u8, second: u8?)
  | cut_with_repeats(repeated: u8, times: u8, last: u8)
  | cut_by_pattern(pick: u8)

type Few = Int where 0 <= it <= 3
type Hundredths = Int where 0 <= it <= 10_000

// A generated branch is named for its position.
fn Model.take_step(edit self, step: Step) {
  @write(match step {
    :wait(seasons) => "season {@season + seasons}"
    :sprout(none, foliage) => "branch {@wood.size} {foliage}e-2"
    :sprout(some(parent), foliage) => "branch {@wood.size} {foliage}e-2 on {@pick(parent)}"
    :regrow(pick, foliage) => "foliage {@pick(pick)} {foliage}e-2"
    :die(pick) => "dead {@pick(pick)}"
    :cut(first, second) => "cut {@pick(first)} {@pick(second else first)}"
    :cut_with_repeats(repeated, times, last) =>
      "cut {(@pick(repeated) + " ").repeat(times)}{@pick(last)}"
    :cut_by_pattern(pick) => "cut {@pick(pick)}*"
  })
}

// Three forked stems, so that one cut doesn't end the tree, and then these steps.
fn history(steps: [Step]) -> Model {
  var model = Model { season: 0, lines: ["season 0"] }
  for at in 0..12 {
    model.take_step(:sprout(if at < 3 { none } else { u8(at / 2 - 1) }, u8(7 * at)))
  }

  for step in steps { model.take_step(step) }
  model
}

// A generated number seldom lands next to a plan's share, which is where rounding matters.
type LimitChoice = fixed(Hundredths) | just_enough | just_short

pub data Trial {
  steps: List<Step>,
  picks: List<u8>,
  wait: Few,
  seasons_before: Few,
  per_season: LimitChoice,
  per_run: LimitChoice,
}

pub fn Trial.request(self) -> Request {
  model = history(@steps)
  names = @picks.first_items(3).map(pick => model.pick(pick))
  season = model.season + @wait
  unlimited = Rules { per_season: 10_000, per_run: 10_000, run_length: @seasons_before + 1 }
  found = unlimited.judge(model, season, names)
  rules = Rules {
    ..unlimited,
    per_season: @per_season.limit_for(found.season.share()),
    per_run: @per_run.limit_for(found.run.share()),
  }

  Request { model, names, season, rules }
}

fn LimitChoice.limit_for(self, plan_share: Int) -> Int {
  match self {
    :fixed(limit) => limit
    :just_enough => min(plan_share, 10_000)
    :just_short => (plan_share - 1).clamp(0, 10_000)
  }
}

// A job to spread. Its limits are drawn from those that leave a schedule something to decide.
pub data SpreadTrial {
  steps: List<Step>,
  picks: [u8; 6],
  unnamed: Few,
  wait: Few,
  seasons_before: Few,
  per_season: u8,
  per_run: u8,
  spread: Spread,
}

type Spread = Int where 1 <= it <= 5

pub fn SpreadTrial.job(self) -> Job {
  model = history(@steps)
  rules = Rules {
    per_season: 1000 + Int(@per_season) * 337 % 4000,
    per_run: 2000 + Int(@per_run) * 733 % 6000,
    run_length: @seasons_before + 1,
  }

  names = @picks[@unnamed..].map(pick => model.pick(pick))
  Job { request: Request { model, names, season: model.season + @wait, rules }, spread: @spread }
}

// These begin with one another, differ only in case, and have a * in every place.
const kindred_names: List<Text> = [
  "ab", "b", "aba", "Ab", "a", "a*b", "ba", "éa", "a*", "aa", "è", "*a", "ab*", "bb", "a**", "*",
]

// Makes a word from a branch's name: all of it, or its first few characters and a *.
data Word { pick: u8, kept: Few? }

type Event = add(name: u8, parent: u8?) | die(pick: u8) | cut(first: Word, second: Word?)

pub data PatternTrial { events: List<Event>, cuts: List<Word> }

// A record and a plan's cuts, as they'd be given to the command.
pub data Wording { file: Text, cuts: Text }

fn Model.spell(self, word: Word) -> Text {
  name = @pick(word.pick)
  kept = word.kept else return name
  name.char_list().first_items(kept).map(char => "{char}").join("") + "*"
}

fn Model.add_kindred(edit self, pick: u8, parent: u8?) {
  name = kindred_names[Int(pick) % kindred_names.size]
  place = if parent is some(chosen) { " on {@pick(chosen)}" } else { "" }
  @write("branch {name} {@wood.size + 1}{place}")
}

// Returns the model after the trial's events, and its lines with each name typed out.
fn PatternTrial.history(self) -> (Model, List<Text>) {
  var model = Model { season: 2026, lines: ["season 2026"] }
  for at in 0..7 {
    model.add_kindred(u8(at), if at < 5 { none } else { u8(at - 5) })
  }

  var typed_lines = copy model.lines
  for event in @events {
    count = model.lines.size
    match event {
      :add(name, parent) => model.add_kindred(name, parent)
      :die(pick) => model.write("dead {model.pick(pick)}")
      :cut(first, second) => {
        words: List<Text> = [model.spell(first), model.spell(second else first)]
        names = model.typed(words)
        model.write("cut {words.join(" ")}")
        if model.lines.size > count { typed_lines.push("cut {names.join(" ")}") }
        continue
      }
    }

    typed_lines.extend(model.lines[count..])
  }

  (model, typed_lines)
}

fn PatternTrial.plan(self, model: Model) -> List<Text> {
  @cuts.first_items(3).map(word => model.spell(word))
}

// The plan's first pattern that matches only removed branches. Each word is made from a branch's
// name, so that's the only way for one to be wrong.
pub fn PatternTrial.spent_pattern(self) -> Text? {
  (model, _) = @history()
  model.typed(@plan(model)).first_where(name => model.find(name) is none)
}

// Returns the trial as it's written with patterns, and with each name typed out.
pub fn PatternTrial.wordings(self) -> (Wording, Wording) {
  (model, typed_lines) = @history()
  cuts = @plan(model)
  (
    Wording { file: model.lines.join("\n"), cuts: cuts.join(" ") },
    Wording { file: typed_lines.join("\n"), cuts: model.typed(cuts).join(" ") },
  )
}

// Lines that are wrong whatever has become of the branch that's picked.
fn Model.slips(self, pick: u8) -> List<Text> {
  name = @pick(pick)
  too_much = decimal(most_foliage - @crown() + 1)
  [
    "cut {name}x",
    "cut {name} x",
    "cut x {name}",
    "cut {(name + " ").repeat(300)}x",
    "cut {name},{name}",
    "cut {name} #{name}",
    "cut {@wood.size}",
    "cut {@wood.size}*",
    "cut {name}* x*",
    "cut {name}**",
    "cut *{name}",
    "dead {name}*",
    "foliage {name}* 1",
    "branch x 1 on {name}*",
    "cut",
    "Cut {name}",
    "{name}",
    "dead {name}x",
    "dead {name} {name}",
    "foliage {name}x 1",
    "foliage {name} -0.01",
    "foliage {name} 0.001",
    "foliage {name} 1 000",
    "foliage {name}",
    "branch {name} 1",
    "branch {name} 1 on {name}",
    "branch x 1 on x",
    "branch x 1 on {name}x",
    "branch x 1 no {name}",
    "branch x 1 {name}",
    "branch x 1 on {name} {name}",
    "branch x on {name}",
    "branch x {too_much}",
    "season {@season - 1}",
    "season {@season}.5",
    "season {@season} {@season}",
  ]
}

// A history with mistakes partway through. They are its slips, and any steps that are refused.
pub data FaultyTrial { before: List<Step>, pick: u8, after: List<Step> }

pub data FaultyRecord { text: Text, wrong_line: Int }

// Returns the whole record once for each mistake, with just that one in it.
pub fn FaultyTrial.records(self) -> List<FaultyRecord> {
  var model = history(@before)
  accepted = model.lines.size
  for slip in model.slips(@pick) { model.write(slip) }
  expect model.lines.size == accepted

  for step in @after { model.take_step(step) }
  model.mistakes.map(mistake => {
    var lines = copy model.lines
    lines.insert(mistake.number - 1, mistake.line)
    FaultyRecord { text: lines.join("\n"), wrong_line: mistake.number }
  })
}

test "a mistake anywhere in a history is an error at its line" (trial: FaultyTrial) {
  for faulty in trial.records() {
    expect record_file.read(faulty.text) fails :bad_line(faulty.wrong_line, _)
  }
}

test "the dose, the excess and the verdict match a simple model" (trial: Trial) {
  request = trial.request()
  expected = request.verdict()
  plan = Plan { season: request.season, cuts: request.names }
  assessment = record_file.read(request.file()).assess(plan, request.limits())
  expect assessment.crown.units == expected.crown
  expect assessment.taken.units == expected.taken
  for (check, figures) in [(assessment.season, expected.season), (assessment.run, expected.run)] {
    expect check.total.units == figures.total
    expect check.baseline.units == figures.baseline
    expect check.excess.units == figures.excess
  }

  expect assessment.fits() == expected.fits()
}

// Checks that the reader refuses the same line as the model, or else finds the same tree and past.
pub fn expect_same_reading(text: Str) {
  match read_by_model(text) {
    :story(model) => model.expect_same_as(record_file.read(text))
    :wrong_line(number) => expect record_file.read(text) fails :bad_line(number, _)
    :nothing => expect record_file.read(text) fails :empty
  }
}

fn Model.expect_same_as(self, record: Record) {
  expect record.season == @season and record.tree.live_crown.units == @crown()
  for wood in @wood {
    condition: Condition = if wood.is_gone {
      :removed
    } else if wood.is_dead {
      :dead
    } else {
      :alive
    }

    expect record.tree.condition_of(wood.name) == condition

    var pruned = copy self
    expect record.tree.foliage_taken_by([wood.name]).units == pruned.cut([wood.name])
  }

  // A run that reaches back to a past cut has to count it, and all the cuts since.
  for first_season in @past.map(cut => cut.season) + [0] {
    run_length = min(@season - first_season, Int.max_value() - 1) + 1
    earlier = @past.filter(cut => @season - cut.season < run_length).sum(cut => cut.removed)
    plan = Plan { season: @season, cuts: [] }
    limits = Limits { per_season: 100, per_run: 100, run_length }
    if @crown() + earlier > most_foliage {
      expect record.assess(plan, limits) fails :too_much_foliage
    } else {
      expect record.assess(plan, limits).run.earlier.units == earlier
    }
  }
}

// What a slip of the hand, an editor or a bad copy might leave in a record.
pub const stray_texts: List<Text> = line_breaks
  + ["", "\n", " ", "\t", "\u{a0}", "\u{0}", "#", " # ", "x", "0", "9", "-", ".", "e", "*"]

data Damage { position: u16, bytes_lost: Few, stray: u8 }

test "a damaged history is refused or read just as the model reads it" (
  steps: List<Step>,
  damages: List<Damage>,
) {
  lines = history(steps).lines
  var bytes = copy lines.join(" # a note\n").bytes
  expect_same_reading(bytes.utf8_lossy())
  for damage in damages.first_items(3) {
    // Small positions are the likeliest, so they count back from the generated steps at the end.
    end = bytes.size - Int(damage.position) % bytes.size
    stray = stray_texts[Int(damage.stray) % stray_texts.size]
    bytes = concat([bytes[..max(end - damage.bytes_lost, 0)], stray, bytes[end..]])
    expect_same_reading(bytes.utf8_lossy())
  }
}

// An editor shows neither a form feed nor a stray carriage return as indentation.
const margins: List<Text> = ["", " ", "\t", "  ", " \t", "\t\t\t", "\u{c}", "\r ", " \u{c}\t"]

test "a history that's indented anyhow is read just as the model reads it" (
  steps: List<Step>,
  picks: [u8; 7],
) {
  var text = ""
  for at, line in history(steps).lines {
    text.add("{margins[Int(picks[at % picks.size]) % margins.size]}{line}\n")
  }

  expect_same_reading(text)
}

test "if offshoots are indented, no forgotten parent gets through" (steps: List<Step>, pick: u8) {
  margin = margins[Int(pick) % margins.size]
  lines = history(steps).lines.map(line => {
    if line.contains(" on ") { "{margin} {line}" } else { "{margin}{line}" }
  })

  expect record_file.read(lines.join("\n")) == record_file.read(history(steps).lines.join("\n"))
  for at, line in lines {
    (stem, some(parent)) = line.cut_text(" on ") else continue
    for slip in ["{stem}", "{stem} # on {parent}"] {
      var faulty = copy lines
      faulty[at] = slip
      expect record_file.read(faulty.join("\n")) fails :bad_line(at + 1, _)
    }
  }
}

test "a record with patterns is read just as the model reads it" (trial: PatternTrial, stray: u8) {
  (written, typed) = trial.wordings()
  expect record_file.read(written.file) == record_file.read(typed.file)
  expect_same_reading(written.file)
  expect_same_reading("{written.file}\ncut {kindred_names[Int(stray) % kindred_names.size]}*")
}

test "each of a line's patterns needs a branch that stood before the line" (trial: PatternTrial) {
  (model, _) = trial.history()
  for pick in 0..model.wood.size {
    pattern = model.spell(Word { pick: u8(pick), kept: 2 })
    expect_same_reading("{model.lines.join("\n")}\ncut {trial.plan(model).join(" ")} {pattern}")
  }
}
