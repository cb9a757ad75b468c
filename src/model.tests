// Compares the library, driven through its file format, with a slow model that was written from
// the spec and README.md. The model counts in whole hundredths, and calls none of the real code.
// main.tests compares the command with it too.
import unicode
import ./amounts { Percent }
import ./record { Limits, Plan, Record }
import ./record_file
import ./tree { Condition }

// A pick chooses among the branches that exist by then, so that most steps are valid.
type Step =
  | wait(seasons: Few)
  | sprout(parent: u8?, foliage: u8)
  | regrow(pick: u8, foliage: u8)
  | die(pick: u8)
  | cut(first: u8, second: u8?)
  | cut_with_repeats(repeated: u8, times: u8, last: u8)
  | cut_by_pattern(pick: u8)

type Few = Int where 0 <= it <= 3
type Hundredths = Int where 0 <= it <= 10_000
type Number = Decimal(2)

const most_foliage = 100_000_000_000_000

// `path` has the names from a branch's stem to itself.
data Wood {
  name: Text,
  path: List<Text>,
  foliage: Int,
  is_dead: Bool = false,
  is_gone: Bool = false,
}

data PastCut { season: Int, crown_before: Int, removed: Int }

// A line that would be a mistake if it had this number.
data Mistake { number: Int, line: Text }

// `lines` has the lines that were accepted, and `mistakes` has the others.
pub data Model {
  season: Int,
  wood: List<Wood> = [],
  past: List<PastCut> = [],
  lines: List<Text> = [],
  mistakes: List<Mistake> = [],
}

fn Wood.is_live(self) -> Bool { not @is_dead and not @is_gone }

fn Model.crown(self) -> Int {
  @wood.filter(wood => wood.is_live()).sum(wood => wood.foliage)
}

// Cuts, and measures how much smaller the crown is afterward.
fn Model.cut(edit self, cuts: [Text]) -> Int {
  before = @crown()
  for edit wood in @wood {
    if cuts.any(name => wood.path.has(name)) { wood.is_gone = true }
  }

  before - @crown()
}

fn Model.find(self, name: Str) -> Int? { @wood.find_where(wood => wood.name == name) }

fn Model.wood_named(self, name: Str) -> Wood {
  @wood[@find(name) else panic("a trial only cuts its own branches")]
}

// The names that the user would have typed without patterns. A word that stands for no branch stays
// as it is.
fn Model.typed(self, words: [Text]) -> List<Text> {
  var names = List<Text>()
  for word in words {
    family = @wood.filter(wood => {
      List
        .filled_by(wood.name.size + 1, end => end)
        .any(end => concat([wood.name.bytes[..end], "*"]) == word.bytes)
    })

    standing = family.filter(wood => not wood.is_gone).map(wood => wood.name)
    if @find(word) is not none or standing.is_empty() {
      names.push(word)
    } else {
      names += standing
    }
  }

  names
}

// Returns the model after one line of the record, or none if that line is a mistake.
fn Model.after(self, words: [Text]) -> Model? {
  if words is ["branch", new_name, ..] and not is_as_it_looks(new_name) { return none }

  var next = copy self
  match words {
    ["season", number] => {
      next.season = try number.to_int()
      if next.season < @season { return none }
    }
    ["branch", name, foliage] => {
      next.wood.push(Wood { name, path: [name], foliage: try foliage_in(foliage) })
    }
    ["branch", name, foliage, "on", parent_name] => {
      parent = @wood[try @find(parent_name)]
      if not parent.is_live() { return none }
      next.wood.push(Wood { name, path: parent.path + [name], foliage: try foliage_in(foliage) })
    }
    ["foliage", name, foliage] => {
      at = try @find(name)
      if not @wood[at].is_live() { return none }
      next.wood[at].foliage = try foliage_in(foliage)
    }
    ["dead", name] => {
      if @wood[try @find(name)].is_gone { return none }
      for edit wood in next.wood {
        if wood.path.has(name) { wood.is_dead = true }
      }
    }
    ["cut", _, ..] => {
      names = @typed(words[1..])
      if names.any(name => @find(name) is none) { return none }
      removed = next.cut(names)
      if removed > 0 {
        next.past.push(PastCut { season: @season, crown_before: @crown(), removed })
      }
    }
    else => return none
  }

  is_name_reused = Set.of(next.wood.map(wood => wood.name)).size < next.wood.size
  if is_name_reused or next.crown() > most_foliage { none } else { next }
}

// The first and last code of each run of white-space, control or default-ignorable characters.
const unseen_codes: List<(Int, Int)> = [
  (0, 0x20),
  (0x7f, 0xa0),
  (0xad, 0xad),
  (0x34f, 0x34f),
  (0x61c, 0x61c),
  (0x115f, 0x1160),
  (0x1680, 0x1680),
  (0x17b4, 0x17b5),
  (0x180b, 0x180f),
  (0x2000, 0x200f),
  (0x2028, 0x202f),
  (0x205f, 0x206f),
  (0x3000, 0x3000),
  (0x3164, 0x3164),
  (0xfe00, 0xfe0f),
  (0xfeff, 0xfeff),
  (0xffa0, 0xffa0),
  (0xfff0, 0xfff8),
  (0x1bca0, 0x1bca3),
  (0x1d173, 0x1d17a),
  (0xe0000, 0xe0fff),
]

fn is_as_it_looks(name: Str) -> Bool {
  name.char_list().all(char => not unseen_codes.any(((first, last)) => first <= Int(char) <= last))
    and unicode.nfc(unicode.nfd(name)) == name
}

fn foliage_in(word: Str) -> Int? {
  if word.bytes.find_last_where(byte => not byte.is_digit()) is some(at) {
    if word[at] == '.' and at + 3 < word.size { return none }
  }

  hundredths = (try Number.read(word)).units
  if 0 <= hundredths <= most_foliage { hundredths } else { none }
}

// Adds a line to the record, or sets it aside if it's a mistake.
fn Model.write(edit self, line: Str) {
  if @after(line.words().map(word => Text(word))) is some(next) {
    self = next
    @lines.push(line)
  } else {
    @mistakes.push(Mistake { number: @lines.size + 1, line })
  }
}

pub fn Model.pick(self, pick: u8) -> Text { @wood[Int(pick) % @wood.size].name }

// A generated branch is named for its position.
fn Model.take_step(edit self, step: Step) {
  @write(match step {
    :wait(seasons) => "season {@season + seasons}"
    :sprout(none, foliage) => "branch {@wood.size} {foliage}e-2"
    :sprout(some(parent), foliage) => "branch {@wood.size} {foliage}e-2 on {@pick(parent)}"
    :regrow(pick, foliage) => "foliage {@pick(pick)} {foliage}e-2"
    :die(pick) => "dead {@pick(pick)}"
    :cut(first, second) => "cut {@pick(first)} {@pick(second else first)}"
    :cut_with_repeats(repeated, times, last) =>
      "cut {(@pick(repeated) + " ").repeat(times)}{@pick(last)}"
    :cut_by_pattern(pick) => "cut {@pick(pick)}*"
  })
}

// Three forked stems, so that one cut doesn't end the tree, and then these steps.
fn history(steps: [Step]) -> Model {
  var model = Model { season: 0, lines: ["season 0"] }
  for at in 0..12 {
    model.take_step(:sprout(if at < 3 { none } else { u8(at / 2 - 1) }, u8(7 * at)))
  }

  for step in steps { model.take_step(step) }
  model
}

// A generated number seldom lands next to a plan's share, which is where rounding matters.
type LimitChoice = fixed(Hundredths) | just_enough | just_short

pub data Trial {
  steps: List<Step>,
  picks: List<u8>,
  wait: Few,
  seasons_before: Few,
  per_season: LimitChoice,
  per_run: LimitChoice,
}

pub fn Trial.request(self) -> Request {
  model = history(@steps)
  names = @picks.first_items(3).map(pick => model.pick(pick))
  season = model.season + @wait
  unlimited = Rules { per_season: 10_000, per_run: 10_000, run_length: @seasons_before + 1 }
  found = unlimited.judge(model, season, names)
  rules = Rules {
    ..unlimited,
    per_season: @per_season.limit_for(found.season.share()),
    per_run: @per_run.limit_for(found.run.share()),
  }

  Request { model, names, season, rules }
}

fn LimitChoice.limit_for(self, plan_share: Int) -> Int {
  match self {
    :fixed(limit) => limit
    :just_enough => min(plan_share, 10_000)
    :just_short => (plan_share - 1).clamp(0, 10_000)
  }
}

// A record, a plan and the limits. `names` are as the user gave them, and may repeat.
pub data Request { model: Model, names: List<Text>, season: Int, rules: Rules }

pub fn Request.verdict(self) -> Verdict { @rules.judge(@model, @season, @names) }

pub fn Request.file(self) -> Text { @model.lines.join("\n") + "\n" }

pub fn Request.limits(self) -> Limits {
  Limits {
    per_season: Percent.units(@rules.per_season),
    per_run: Percent.units(@rules.per_run),
    run_length: @rules.run_length,
  }
}

// The command line, after the record's name.
pub fn Request.arguments(self) -> Text {
  @names.map(name => "{name} ").join("")
    + "--season {@season} --run-length {@rules.run_length}"
    + " --season-limit {decimal(@rules.per_season)} --run-limit {decimal(@rules.per_run)}"
}

// The user's limits, in hundredths of a percent.
pub data Rules { per_season: Int, per_run: Int, run_length: Int }

// The numbers for one season, or one run of seasons.
pub data Figures { earlier: Int, total: Int, baseline: Int, limit: Int, excess: Int }

pub fn Figures.share(self) -> Int { share(@total, @baseline) }

// What should come of an ordinary plan.
pub data Verdict { crown: Int, taken: Int, season: Figures, run: Figures }

pub fn Verdict.fits(self) -> Bool { @taken == 0 or (@season.excess == 0 and @run.excess == 0) }

// The seasons of the run that ends with `last`, latest first.
fn Rules.run(self, last: Int) -> List<Int> {
  List.filled_by(@run_length, back => last - back).filter(past => past >= 0)
}

fn Rules.judge(self, model: Model, season: Int, cuts: [Text]) -> Verdict {
  var pruned = copy model
  taken = pruned.cut(cuts)
  Verdict {
    crown: model.crown(),
    taken,
    season: model.figures([season], taken, @per_season),
    run: model.figures(@run(season), taken, @per_run),
  }
}

fn Model.figures(self, seasons: [Int], taken: Int, limit: Int) -> Figures {
  recent = @past.filter(cut => seasons.has(cut.season))
  earlier = recent.sum(cut => cut.removed)
  total = earlier + taken
  uncut_crowns = List.filled_by(
    recent.size,
    at => recent[at].crown_before + recent[..at].sum(cut => cut.removed),
  )
  baseline = min(uncut_crowns.min() else @crown(), @crown() + earlier)

  // The excess is how much foliage would have to be given back.
  var excess = 0
  while (total - excess) * 10_000 > limit * baseline { excess += 1 }
  Figures { earlier, total, baseline, limit, excess }
}

// In hundredths of a percent, rounded up.
fn share(part: Int, crown: Int) -> Int {
  if part == 0 { 0 } else { (part * 10_000 + crown - 1) / crown }
}

fn decimal(hundredths: Int) -> Text { "{hundredths / 100}.{(hundredths % 100).zero_pad(2)}" }

// All that the command should print for an ordinary plan, and its exit code.
pub fn expected_report(request: Request) -> (Text, u8) {
  found = request.verdict()
  var text = "Dose: {decimal(share(found.taken, found.crown))}% of the live crown"
    + " ({decimal(found.taken)} of {decimal(found.crown)})\n"
  for name in request.names {
    wood = request.model.wood_named(name)
    if wood.is_gone {
      text.add("  {name} was removed earlier, and adds nothing\n")
    } else if wood.is_dead {
      text.add("  {name} is dead wood, and adds nothing\n")
    }
  }

  run = request.rules.run(request.season)
  periods: List<(Text, Figures)> = [
    ("season {request.season}", found.season),
    ("run {run[run.size - 1]}-{request.season}", found.run),
  ]
  headings: List<Text> = ["", "Earlier", "With plan", "Allowed", "Crown", "Share", "Limit"]
  rows = periods.map(((period, figures)) => row_for(period, figures))
  text.add("\n{in_columns([headings] + rows)}\n")
  for (period, figures) in periods {
    if figures.excess == 0 { continue }
    points = figures.share() - figures.limit
    expect points > 0
    text.add("Over the limit for {period} by {decimal(figures.excess)} of foliage")
    text.add(" ({decimal(points)} percentage points).\n")
  }

  if found.taken == 0 { return (text + "FITS: the plan takes no live foliage.\n", 0) }
  if found.fits() { return (text + "FITS: the plan is within both limits.\n", 0) }
  (text + "REFUSED: the plan doesn't fit the limits.\n", 1)
}

fn row_for(period: Str, figures: Figures) -> List<Text> {
  [
    period,
    decimal(figures.earlier),
    decimal(figures.total),
    decimal(figures.limit * figures.baseline / 10_000),
    decimal(figures.baseline),
    "{decimal(figures.share())}%",
    "{decimal(figures.limit)}%",
  ]
}

fn in_columns(rows: [List<Text>]) -> Text {
  var text = ""
  for row in rows {
    for column, cell in row {
      width = rows.map(other => other[column].size).max() else 0
      text.add(if column == 0 { cell.pad_end(width) } else { cell.pad_start(width + 2) })
    }

    text.add("\n")
  }

  text
}

// A job to spread. Its limits are drawn from those that leave a schedule something to decide.
pub data SpreadTrial {
  steps: List<Step>,
  picks: [u8; 6],
  unnamed: Few,
  wait: Few,
  seasons_before: Few,
  per_season: u8,
  per_run: u8,
  spread: Spread,
}

type Spread = Int where 1 <= it <= 5

pub fn SpreadTrial.job(self) -> Job {
  model = history(@steps)
  rules = Rules {
    per_season: 1000 + Int(@per_season) * 337 % 4000,
    per_run: 2000 + Int(@per_run) * 733 % 6000,
    run_length: @seasons_before + 1,
  }

  names = @picks[@unnamed..].map(pick => model.pick(pick))
  Job { request: Request { model, names, season: model.season + @wait, rules }, spread: @spread }
}

// A request to spread the cuts over this many seasons.
pub data Job { request: Request, spread: Int }

// The season of each cut that has one.
type Placed = Map<Text, Int>

fn Job.seasons(self) -> List<Int> { List.filled_by(@spread, at => @request.season + at) }

// With no season, it returns the cuts that still wait.
fn Job.cuts_in(self, placed: Placed, season: Int?) -> List<Text> {
  var cuts = List<Text>()
  for name in @request.names {
    if placed.get(name) == season { cuts.push_unique(name) }
  }

  cuts
}

// Judges these cuts as an ordinary plan for this season, and then records them.
fn Job.prune(self, edit model: Model, season: Int, cuts: [Text]) -> Verdict {
  found = @request.rules.judge(model, season, cuts)
  removed = model.cut(cuts)
  if removed > 0 {
    model.past.push(PastCut { season, crown_before: found.crown, removed })
  }

  found
}

// The largest excess in the whole schedule, if this cut is added to this season.
fn Job.excess_with(self, placed: Placed, name: Str, tried: Int) -> Int {
  var schedule = copy placed, model = copy @request.model, largest = 0
  schedule[name] = tried
  for season in @seasons() {
    found = @prune(edit model, season, @cuts_in(schedule, season))
    if found.taken > 0 {
      largest = max(largest, max(found.season.excess, found.run.excess))
    }
  }

  largest
}

fn Job.next_placement(self, placed: Placed) -> (Text, Int)? {
  for name in @cuts_in(placed, none) {
    for season in @seasons() {
      if @excess_with(placed, name, season) == 0 { return (name, season) }
    }
  }

  none
}

fn Job.place_all(self) -> Placed {
  var placed: Placed = Map()
  while @next_placement(placed) is some((name, season)) { placed[name] = season }
  placed
}

// All that the command should print for a job, and its exit code.
pub fn expected_schedule(job: Job) -> (Text, u8) {
  placed = job.place_all()
  recorded = job.request.model
  var text = "", model = copy recorded, listed = copy recorded
  for season in job.seasons() {
    if not placed.any((_, other) => other >= season) { break }
    cuts = job.cuts_in(placed, season)
    found = job.prune(edit model, season, cuts)
    if cuts.is_empty() {
      text.add("season {season}: no cuts\n")
      continue
    }

    text.add("season {season}: {decimal(found.taken)} of {decimal(found.crown)}")
    text.add(", season share {decimal(found.season.share())}%")
    text.add(", run share {decimal(found.run.share())}%\n")
    for name in cuts {
      wood = recorded.wood_named(name)
      text.add("  {name} {decimal(listed.cut([name]))}")
      if wood.is_gone { text.add(" (removed earlier)") }
      if wood.is_dead and not wood.is_gone { text.add(" (dead wood)") }
      text.add("\n")
    }
  }

  left_over = job.cuts_in(placed, none)
  for name in left_over {
    var pruned = copy model
    tries = job.seasons().map(tried => (job.excess_with(placed, name, tried), tried))
    (excess, season) = tries.sorted()[0]
    text.add("left over: {name} {decimal(pruned.cut([name]))}")
    text.add(", over by {decimal(excess)} at best (season {season})\n")
  }

  if left_over.is_empty() { return (text + "FITS: every cut has a season.\n", 0) }
  (text + "REFUSED: some cuts are left over.\n", 1)
}

// These begin with one another, differ only in case, and have a * in every place.
const kindred_names: List<Text> = [
  "ab", "b", "aba", "Ab", "a", "a*b", "ba", "éa", "a*", "aa", "è", "*a", "ab*", "bb", "a**", "*",
]

// Makes a word from a branch's name: all of it, or its first few characters and a *.
data Word { pick: u8, kept: Few? }

type Event = add(name: u8, parent: u8?) | die(pick: u8) | cut(first: Word, second: Word?)

pub data PatternTrial { events: List<Event>, cuts: List<Word> }

// A record and a plan's cuts, as they'd be given to the command.
pub data Wording { file: Text, cuts: Text }

fn Model.spell(self, word: Word) -> Text {
  name = @pick(word.pick)
  kept = word.kept else return name
  name.char_list().first_items(kept).map(char => "{char}").join("") + "*"
}

fn Model.add_kindred(edit self, pick: u8, parent: u8?) {
  name = kindred_names[Int(pick) % kindred_names.size]
  place = if parent is some(chosen) { " on {@pick(chosen)}" } else { "" }
  @write("branch {name} {@wood.size + 1}{place}")
}

// Returns the model after the trial's events, and its lines with each name typed out.
fn PatternTrial.history(self) -> (Model, List<Text>) {
  var model = Model { season: 2026, lines: ["season 2026"] }
  for at in 0..7 {
    model.add_kindred(u8(at), if at < 5 { none } else { u8(at - 5) })
  }

  var typed_lines = copy model.lines
  for event in @events {
    count = model.lines.size
    match event {
      :add(name, parent) => model.add_kindred(name, parent)
      :die(pick) => model.write("dead {model.pick(pick)}")
      :cut(first, second) => {
        words: List<Text> = [model.spell(first), model.spell(second else first)]
        names = model.typed(words)
        model.write("cut {words.join(" ")}")
        if model.lines.size > count { typed_lines.push("cut {names.join(" ")}") }
        continue
      }
    }

    typed_lines.extend(model.lines[count..])
  }

  (model, typed_lines)
}

fn PatternTrial.plan(self, model: Model) -> List<Text> {
  @cuts.first_items(3).map(word => model.spell(word))
}

// The plan's first pattern that matches only removed branches. Each word is made from a branch's
// name, so that's the only way for one to be wrong.
pub fn PatternTrial.spent_pattern(self) -> Text? {
  (model, _) = @history()
  model.typed(@plan(model)).first_where(name => model.find(name) is none)
}

// Returns the trial as it's written with patterns, and with each name typed out.
pub fn PatternTrial.wordings(self) -> (Wording, Wording) {
  (model, typed_lines) = @history()
  cuts = @plan(model)
  (
    Wording { file: model.lines.join("\n"), cuts: cuts.join(" ") },
    Wording { file: typed_lines.join("\n"), cuts: model.typed(cuts).join(" ") },
  )
}

// Lines that are wrong whatever has become of the branch that's picked.
fn Model.slips(self, pick: u8) -> List<Text> {
  name = @pick(pick)
  too_much = decimal(most_foliage - @crown() + 1)
  [
    "cut {name}x",
    "cut {name} x",
    "cut x {name}",
    "cut {(name + " ").repeat(300)}x",
    "cut {name},{name}",
    "cut {name} #{name}",
    "cut {@wood.size}",
    "cut {@wood.size}*",
    "cut {name}* x*",
    "cut {name}**",
    "cut *{name}",
    "dead {name}*",
    "foliage {name}* 1",
    "branch x 1 on {name}*",
    "cut",
    "Cut {name}",
    "{name}",
    "dead {name}x",
    "dead {name} {name}",
    "foliage {name}x 1",
    "foliage {name} -0.01",
    "foliage {name} 0.001",
    "foliage {name} 1 000",
    "foliage {name}",
    "branch {name} 1",
    "branch {name} 1 on {name}",
    "branch x 1 on x",
    "branch x 1 on {name}x",
    "branch x 1 no {name}",
    "branch x 1 {name}",
    "branch x 1 on {name} {name}",
    "branch x on {name}",
    "branch x {too_much}",
    "season {@season - 1}",
    "season {@season}.5",
    "season {@season} {@season}",
  ]
}

// A history with mistakes partway through. They are its slips, and any steps that are refused.
pub data FaultyTrial { before: List<Step>, pick: u8, after: List<Step> }

pub data FaultyRecord { text: Text, wrong_line: Int }

// Returns the whole record once for each mistake, with just that one in it.
pub fn FaultyTrial.records(self) -> List<FaultyRecord> {
  var model = history(@before)
  accepted = model.lines.size
  for slip in model.slips(@pick) { model.write(slip) }
  expect model.lines.size == accepted

  for step in @after { model.take_step(step) }
  model.mistakes.map(mistake => {
    var lines = copy model.lines
    lines.insert(mistake.number - 1, mistake.line)
    FaultyRecord { text: lines.join("\n"), wrong_line: mistake.number }
  })
}

test "a mistake anywhere in a history is an error at its line" (trial: FaultyTrial) {
  for faulty in trial.records() {
    expect record_file.read(faulty.text) fails :bad_line(faulty.wrong_line, _)
  }
}

test "the dose, the excess and the verdict match a simple model" (trial: Trial) {
  request = trial.request()
  expected = request.verdict()
  plan = Plan { season: request.season, cuts: request.names }
  assessment = record_file.read(request.file()).assess(plan, request.limits())
  expect assessment.crown.units == expected.crown
  expect assessment.taken.units == expected.taken
  for (check, figures) in [(assessment.season, expected.season), (assessment.run, expected.run)] {
    expect check.total.units == figures.total
    expect check.baseline.units == figures.baseline
    expect check.excess.units == figures.excess
  }

  expect assessment.fits() == expected.fits()
}

type Reading = story(Model) | wrong_line(Int) | nothing

const line_breaks: List<Text> = ["\r", "\u{b}", "\u{c}", "\u{85}", "\u{2028}", "\u{2029}"]

// Whether a line has something to see on both sides of a line break.
fn looks_like_two(line: Str) -> Bool {
  var parted = Text(line)
  for line_break in line_breaks { parted = parted.replace(line_break, "\n") }
  parted.split('\n').filter(part => not unicode.trim(part).is_empty()).size > 1
}

fn words_in(line: Str) -> List<Text> {
  var words = List<Text>()
  for word in line.split_in(ascii_set(" \t\r\u{c}")) {
    if word == "#" or (words.is_empty() and word.starts_with("#")) { break }
    if word != "" { words.push(word) }
  }

  words
}

fn read_by_model(text: Str) -> Reading {
  var model: Model? = none, branch_indents = List<Int>()
  for index, line in text.trim_prefix("\u{feff}").split('\n').list() {
    if looks_like_two(line) { return :wrong_line(index + 1) }
    words = words_in(line)
    if words.is_empty() { continue }
    if model is none and words[0] != "season" { return :wrong_line(index + 1) }
    if words[0] == "branch" {
      (margin, _) = line.cut_text("branch")
      indent = margin.count(" ") + margin.count("\t")
      branch_indents.push(indent)
      if words.size < 5 and indent > branch_indents[0] { return :wrong_line(index + 1) }
    }

    model = (model else Model { season: 0 }).after(words)
    if model is none { return :wrong_line(index + 1) }
  }

  if model is some(finished) { :story(finished) } else { :nothing }
}

// Checks that the reader refuses the same line as the model, or else finds the same tree and past.
pub fn expect_same_reading(text: Str) {
  match read_by_model(text) {
    :story(model) => model.expect_same_as(record_file.read(text))
    :wrong_line(number) => expect record_file.read(text) fails :bad_line(number, _)
    :nothing => expect record_file.read(text) fails :empty
  }
}

fn Model.expect_same_as(self, record: Record) {
  expect record.season == @season and record.tree.live_crown.units == @crown()
  for wood in @wood {
    condition: Condition = if wood.is_gone {
      :removed
    } else if wood.is_dead {
      :dead
    } else {
      :alive
    }

    expect record.tree.condition_of(wood.name) == condition

    var pruned = copy self
    expect record.tree.foliage_taken_by([wood.name]).units == pruned.cut([wood.name])
  }

  // A run that reaches back to a past cut has to count it, and all the cuts since.
  for first_season in @past.map(cut => cut.season) + [0] {
    run_length = min(@season - first_season, Int.max_value() - 1) + 1
    earlier = @past.filter(cut => @season - cut.season < run_length).sum(cut => cut.removed)
    plan = Plan { season: @season, cuts: [] }
    limits = Limits { per_season: 100, per_run: 100, run_length }
    if @crown() + earlier > most_foliage {
      expect record.assess(plan, limits) fails :too_much_foliage
    } else {
      expect record.assess(plan, limits).run.earlier.units == earlier
    }
  }
}

// What a slip of the hand, an editor or a bad copy might leave in a record.
pub const stray_texts: List<Text> = line_breaks
  + ["", "\n", " ", "\t", "\u{a0}", "\u{0}", "#", " # ", "x", "0", "9", "-", ".", "e", "*"]

data Damage { position: u16, bytes_lost: Few, stray: u8 }

test "a damaged history is refused or read just as the model reads it" (
  steps: List<Step>,
  damages: List<Damage>,
) {
  lines = history(steps).lines
  var bytes = copy lines.join(" # a note\n").bytes
  expect_same_reading(bytes.utf8_lossy())
  for damage in damages.first_items(3) {
    // Small positions are the likeliest, so they count back from the generated steps at the end.
    end = bytes.size - Int(damage.position) % bytes.size
    stray = stray_texts[Int(damage.stray) % stray_texts.size]
    bytes = concat([bytes[..max(end - damage.bytes_lost, 0)], stray, bytes[end..]])
    expect_same_reading(bytes.utf8_lossy())
  }
}

// An editor shows neither a form feed nor a stray carriage return as indentation.
const margins: List<Text> = ["", " ", "\t", "  ", " \t", "\t\t\t", "\u{c}", "\r ", " \u{c}\t"]

test "a history that's indented anyhow is read just as the model reads it" (
  steps: List<Step>,
  picks: [u8; 7],
) {
  var text = ""
  for at, line in history(steps).lines {
    text.add("{margins[Int(picks[at % picks.size]) % margins.size]}{line}\n")
  }

  expect_same_reading(text)
}

test "if offshoots are indented, no forgotten parent gets through" (steps: List<Step>, pick: u8) {
  margin = margins[Int(pick) % margins.size]
  lines = history(steps).lines.map(line => {
    if line.contains(" on ") { "{margin} {line}" } else { "{margin}{line}" }
  })

  expect record_file.read(lines.join("\n")) == record_file.read(history(steps).lines.join("\n"))
  for at, line in lines {
    (stem, some(parent)) = line.cut_text(" on ") else continue
    for slip in ["{stem}", "{stem} # on {parent}"] {
      var faulty = copy lines
      faulty[at] = slip
      expect record_file.read(faulty.join("\n")) fails :bad_line(at + 1, _)
    }
  }
}

test "a record with patterns is read just as the model reads it" (trial: PatternTrial, stray: u8) {
  (written, typed) = trial.wordings()
  expect record_file.read(written.file) == record_file.read(typed.file)
  expect_same_reading(written.file)
  expect_same_reading("{written.file}\ncut {kindred_names[Int(stray) % kindred_names.size]}*")
}

test "each of a line's patterns needs a branch that stood before the line" (trial: PatternTrial) {
  (model, _) = trial.history()
  for pick in 0..model.wood.size {
    pattern = model.spell(Word { pick: u8(pick), kept: 2 })
    expect_same_reading("{model.lines.join("\n")}\ncut {trial.plan(model).join(" ")} {pattern}")
  }
}
