import ./model/history { Model, most_foliage }
import ./model/reading { line_breaks, read_by_model }
import ./record { Limits, Plan }
import ./tree { Condition }
import ./trials/faults { FaultyTrial }
import ./trials/histories { Few, Step, history_of }
import ./trials/patterns { PatternTrial, Word, kindred_names }

const every_event = """
  #Oak by the gate
  season 2025
  branch trunk 0
    branch north 30 on trunk   # over the road
      branch #12 2.5 on north
    branch south 50 on trunk
    branch stub 4 on trunk
  dead stub

  season 2026
  foliage south 55.25
  cut stub #12
  """

fn error_in(text: Str) -> Text {
  _ = read(text) catch e { return "{e}" }
  "no error"
}

// Checks that the reader refuses the same line as the model, or else finds the same tree and past.
fn expect_same_reading(text: Str) {
  match read_by_model(text) {
    :story(model) => model.expect_same_as(read(text))
    :wrong_line(number) => expect read(text) fails :bad_line(number, _)
    :nothing => expect read(text) fails :empty
  }
}

fn Model.expect_same_as(self, record: Record) {
  expect record.season == @season and record.tree.live_crown.units == @crown()
  for wood in @wood {
    condition: Condition = if wood.is_gone {
      :removed
    } else if wood.is_dead {
      :dead
    } else {
      :alive
    }

    expect record.tree.condition_of(wood.name) == condition

    var pruned = copy self
    expect record.tree.foliage_taken_by([wood.name]).units == pruned.cut([wood.name])
  }

  // A run that reaches back to a past cut has to count it, and all the cuts since.
  for first_season in @past.map(cut => cut.season) + [0] {
    run_length = min(@season - first_season, Int.max_value() - 1) + 1
    earlier = @past.filter(cut => @season - cut.season < run_length).sum(cut => cut.removed)
    plan = Plan { season: @season, cuts: [] }
    limits = Limits { per_season: 100, per_run: 100, run_length }
    if @crown() + earlier > most_foliage {
      expect record.assess(plan, limits) fails :too_much_foliage
    } else {
      expect record.assess(plan, limits).run.earlier.units == earlier
    }
  }
}

// Lines, and the mistakes in them.

test "each line does what the library's call does" {
  var record = Record.new(2025)
  record.add_branch("trunk", 0)
  record.add_branch("north", 30, "trunk")
  record.add_branch("#12", 2.5, "north")
  record.add_branch("south", 50, "trunk")
  record.add_branch("stub", 4, "trunk")
  record.mark_dead("stub")
  record.begin_season(2026)
  record.set_foliage("south", 55.25)
  record.cut(["stub", "#12"])
  expect read(every_event) == record
  expect read("\u{feff}" + every_event.replace("\n", "\r\n")) == record
}

test "a record begins with a season" {
  expect error_in("") == "there is no tree in it"
  expect error_in("# to do\n") == "there is no tree in it"
  expect error_in("\nbranch trunk 1")
    == "line 2: the record has to begin with a season, as in 'season 2025'"
}

table Mistake  | line: Str                 | message: Str {
  unknown_word | "prune north"             | "'prune' isn't one of season, branch, foliage, dead, cut"
  no_parent    | "branch east 5 on"        | "expected 'branch NAME FOLIAGE [on PARENT]'"
  no_on        | "branch east 5 trunk"     | "expected 'branch NAME FOLIAGE [on PARENT]'"
  no_cuts      | "cut"                     | "expected 'cut NAME...'"
  two_dead     | "dead north south"        | "expected 'dead NAME'"
  named_season | "season spring"           | "'spring' isn't a season: a whole number, such as 2025"
  minus_season | "season -1"               | "'-1' isn't a season: a whole number, such as 2025"
  past_season  | "season 2025"             | "season 2025 is before season 2026, which is already recorded"
  misspelled   | "cut south nroth"         | "there is no branch named 'nroth'"
  no_match     | "cut s* nroth*"           | "there is no branch named 'nroth*'"
  many_dead    | "dead n*"                 | "there is no branch named 'n*'"
  many_regrown | "foliage n* 1"            | "there is no branch named 'n*'"
  many_parents | "branch east 5 on n*"     | "there is no branch named 'n*'"
  reused_name  | "branch stub 1 on trunk"  | "there is already a branch named 'stub'"
  on_removed   | "branch sprout 1 on stub" | "branch 'stub' was removed earlier"
}

test "a mistake is reported with its line" {
  mistake = each(Mistake.all)
  expect error_in("{every_event}\n{mistake.line}") == "line 13: {mistake.message}"
}

test "a mistake anywhere in a history is an error at its line" (trial: FaultyTrial) {
  for faulty in trial.records() {
    expect read(faulty.text) fails :bad_line(faulty.wrong_line, _)
  }
}

test "a branch line is judged by its form, its figure, the tree, its name and then its margin" {
  (line, message) = each(
    (" branch t\u{200b} lots on", "expected 'branch NAME FOLIAGE [on PARENT]'"),
    (" branch t lots", "'lots' isn't an amount of foliage"),
    (" branch t 1", "there is already a branch named 't'"),
    (" branch t\u{200b} 1 on x", "there is no branch named 'x'"),
    (" branch t\u{200b} 1e12", "the foliage adds up to more than"),
    (" branch t\u{200b} 1", "this branch's name has an invisible character"),
    (" branch u 1", "this branch is indented"),
  )
  expect error_in("season 1\nbranch t 1\n{line}").starts_with("line 3: {message}")
}

// Line breaks.

test "a comment that ends in a lone carriage return doesn't hide the next line" {
  expect error_in("season 1\nbranch b 90 # x\rcut b")
    == "line 2: there is a line break (U+000D) inside this line: end each line with LF or CR LF"
}

test "every other kind of line break is refused too, with or without a comment" {
  line_break = each("\r", "\u{b}", "\u{c}", "\u{85}", "\u{2028}", "\u{2029}")
  first = each("branch c 1 # x", "# x", "#", "cut b")
  expect error_in("season 1\nbranch b 90\n{first}{line_break}cut b")
    .starts_with("line 3: there is a line break")
}

test "a stray break at either end of a line hides nothing, and is allowed" {
  record = read("season 1\nbranch b 90\ncut b")
  expect read("season 1\r\r\n\u{c}\n\rbranch b 90 # x\u{2028}\ncut b\r") == record
}

// Indentation.

test "a stem may be indented as far as the first branch, and a tab counts as one" {
  text = "\t\t\tseason 1\n  branch a 1\nbranch b 1\n\t\tbranch c 1\nbranch d 1 on c\n     cut d\n"
  expect read(text) == read(text.lines().map(line => line.trim()).join("\n"))
  expect error_in(text + " \t branch e 1").starts_with("line 7: this branch is indented")
}

// An editor shows neither a form feed nor a stray carriage return as indentation.
const margins: List<Text> = ["", " ", "\t", "  ", " \t", "\t\t\t", "\u{c}", "\r ", " \u{c}\t"]

test "a history that's indented anyhow is read just as the model reads it" (
  steps: List<Step>,
  picks: [u8; 7],
) {
  var text = ""
  for at, line in history_of(steps).lines {
    text.add("{margins[Int(picks[at % picks.size]) % margins.size]}{line}\n")
  }

  expect_same_reading(text)
}

test "if offshoots are indented, no forgotten parent gets through" (steps: List<Step>, pick: u8) {
  margin = margins[Int(pick) % margins.size]
  lines = history_of(steps).lines.map(line => {
    if line.contains(" on ") { "{margin} {line}" } else { "{margin}{line}" }
  })

  expect read(lines.join("\n")) == read(history_of(steps).lines.join("\n"))
  for at, line in lines {
    (stem, some(parent)) = line.cut_text(" on ") else continue
    for slip in ["{stem}", "{stem} # on {parent}"] {
      var faulty = copy lines
      faulty[at] = slip
      expect read(faulty.join("\n")) fails :bad_line(at + 1, _)
    }
  }
}

// Figures.

test "foliage is never rounded or guessed" {
  word = each("-1", "1.005", "1,5", "lots", "1000000000000.01", "NaN")
  expect error_in("season 1\nbranch trunk {word}")
    == "line 2: '{word}' isn't an amount of foliage: a number from 0 to 1,000,000,000,000, "
      + "with up to 2 decimal places"
}

fn records_with(figure: Str) -> List<Text> {
  lines: List<Text> = ["branch a {figure}", "branch a {figure} on t", "foliage t {figure}"]
  lines.map(line => "season 1\nbranch t 900\n{line}")
}

test "a figure with its thousands set apart is never read as a smaller one" (above_999: u32) {
  figure =
    (1000 + Int(above_999) * each(1, 10, 1000)).with_commas().replace(",", each(".", ",", " "))
  for text in records_with(figure) { expect read(text) fails :bad_line(3, _) }
}

test "each spelling of a figure is refused, or read just as the model reads it" {
  whole = each("", "0", "1", "+1", "-0", "1200")
  for fraction in ["", ".", ".5", ".50", ".000", ".500", ".125", ".5000"] {
    for exponent in ["", "e0", "e3", "E+3", "e-1", "e003"] {
      for text in records_with("{whole}{fraction}{exponent}") { expect_same_reading(text) }
    }
  }
}

// Names.

test "an error gives the kind and the code of each hidden character in a name, once" {
  expect error_in("season 1\nbranch \u{1b}a\u{e0100}\u{1b}b\u{3000} 1")
    == "line 2: this branch's name has a control character (U+001B) and "
      + "an invisible character (U+E0100) and a white-space character (U+3000)"
}

test "the reader and the model agree on each character in a name" {
  // The other planes have only ideographs, private characters or none.
  plane = each(0, 1, 2, 14)
  for code in plane * 0x10000..(plane + 1) * 0x10000 {
    char = Char.of(u32(code)) else continue
    expect_same_reading("season 1\nbranch {char}s 1")
    expect_same_reading("season 1\nbranch t 1\nbranch e{char} 1 on t")
  }
}

test "of the ways to store a name, only the composed one is allowed" (picks: [u8; 4]) {
  pieces = "s é e\u{301} \u{323} Å \u{212b} 한 \u{1112}\u{1161} й".words().list()
  name = picks.map(pick => pieces[Int(pick) % pieces.size]).join("")
  composed = unicode.nfc(name)
  expect read("season 1\nbranch {composed} 1").tree.expand(["*"]) == [composed]
  for other in [name, unicode.nfd(name)] {
    expect other == composed
      or error_in("season 1\nbranch {other} 1")
        .starts_with("line 2: this branch's name isn't in Unicode's composed form, NFC, at U+")
  }
}

// Patterns in `cut` lines.

const sprouts = "season 1\nbranch limb 50\nbranch s1 1 on limb\nbranch s2 2\nbranch top 40\n"

test "a line's patterns and names are one cut, as if each name had been typed" {
  expect read(sprouts + "cut s* top s2*") == read(sprouts + "cut s1 s2 top")
  expect read(sprouts + "cut *") == read(sprouts + "cut limb s2 top")
}

test "a pattern covers only the branches above its line" {
  expect read(sprouts + "cut s*\nbranch s3 4") == read(sprouts + "cut s1 s2\nbranch s3 4")
  expect read(sprouts + "cut s*\nbranch s3 4\ncut s*")
    == read(sprouts + "cut s1 s2\nbranch s3 4\ncut s3")
  expect error_in(sprouts + "cut x*\nbranch x1 4") == "line 6: there is no branch named 'x*'"
}

test "a pattern whose branches have all gone is an error, however they went" {
  earlier = sprouts + each("cut s*\n", "cut *\n", "cut s1*\n", "cut limb\n", "cut s1\n")
  expect error_in(earlier + each("cut s1*", "cut top s1* s1"))
    == "line 7: the pattern 's1*' matches nothing still on the tree"
  expect read(earlier + "cut s1") == read(earlier)
}

test "a wider pattern on the same line doesn't excuse one whose branches have all gone" {
  expect error_in(sprouts + "cut limb\ncut " + each("s* s1*", "s1* s*"))
    == "line 7: the pattern 's1*' matches nothing still on the tree"
}

test "a cut line with several wrong words gets the error for just one of them" {
  (words, message) = each(
    ("x* s1*", "there is no branch named 'x*'"),
    ("x* nroth", "there is no branch named 'x*'"),
    ("top nroth x* s1*", "there is no branch named 'nroth'"),
    ("s1* x*", "the pattern 's1*' matches nothing still on the tree"),
    // A pattern whose branches have all gone is reported even ahead of a misspelling.
    ("nroth s1*", "the pattern 's1*' matches nothing still on the tree"),
  )
  expect error_in("{sprouts}cut limb\ncut {words}") == "line 7: {message}"
}

test "a word is a pattern only until a branch has it as its name" {
  expect read(sprouts + "cut s*\nbranch s* 3\nbranch s3 4\ncut s*\ncut s*").tree.live_crown == 94
}

test "a record with patterns is read just as the model reads it" (trial: PatternTrial, stray: u8) {
  (written, typed) = trial.wordings()
  expect read(written.file) == read(typed.file)
  expect_same_reading(written.file)
  expect_same_reading("{written.file}\ncut {kindred_names[Int(stray) % kindred_names.size]}*")
}

test "each of a line's patterns needs a branch that stood before the line" (trial: PatternTrial) {
  (model, _) = trial.history()
  for pick in 0..model.wood.size {
    pattern = Word { pick: u8(pick), kept: 2 }.spell(model)
    expect_same_reading("{model.lines.join("\n")}\ncut {trial.plan(model).join(" ")} {pattern}")
  }
}

// Damaged records, which have to be refused at the same line as by the model, or read the same.

// What a slip of the hand, an editor or a bad copy might leave in a record.
const stray_texts: List<Text> = line_breaks
  + ["", "\n", " ", "\t", "\u{a0}", "\u{0}", "#", " # ", "x", "0", "9", "-", ".", "e", "*"]

test "the reader and the model agree on a sample that has one byte changed, or is cut short" (
  position: u16,
  new_byte: u8?,
) {
  var input = copy every_event.bytes
  at = Int(position) % input.size
  if new_byte is some(byte) { input[at] = byte } else { input.truncate(at) }
  expect_same_reading(input.utf8_lossy())
}

test "the reader and the model agree on a stray character at each place in a sample" {
  for at in 0..every_event.size {
    for stray in stray_texts {
      expect_same_reading("{every_event[..at]}{stray}{every_event[at..]}")
      expect_same_reading("{every_event[..at]}{stray}{every_event[at + 1..]}")
    }
  }
}

data Damage { position: u16, bytes_lost: Few, stray: u8 }

test "the reader and the model agree on a generated history with up to three slips" (
  steps: List<Step>,
  damages: List<Damage>,
) {
  lines = history_of(steps).lines
  var bytes = copy lines.join(" # a note\n").bytes
  expect_same_reading(bytes.utf8_lossy())
  for damage in damages.first_items(3) {
    // Small positions are the likeliest, so they count back from the generated steps at the end.
    end = bytes.size - Int(damage.position) % bytes.size
    stray = stray_texts[Int(damage.stray) % stray_texts.size]
    bytes = concat([bytes[..max(end - damage.bytes_lost, 0)], stray, bytes[end..]])
    expect_same_reading(bytes.utf8_lossy())
  }
}
