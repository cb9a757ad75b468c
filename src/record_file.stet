// Reads a Record from text that has one event on each line, in the order that they happened.
// README.md describes the format.
import unicode
import ./amounts { Amount, Foliage, max_foliage }
import ./record { Record, Season }
import ./tree { NameIndex }

pub type ReadError = bad_line(number: Int, message: Text) | empty

ReadError is Shown {
  fn text(self) -> Text {
    match self {
      :bad_line(number, message) => "line {number}: {message}"
      :empty => "there is no tree in it"
    }
  }
}

type SyntaxError =
  | no_season
  | stray_break(Char)
  | unknown_word(Text)
  | misused(Keyword)
  | indented_stem
  | hidden_in_name(List<(Hidden, Char)>)
  | uncomposed_name(part: Text)
  | bad_foliage(Text)
  | bad_season(Text)

SyntaxError is Shown {
  fn text(self) -> Text {
    match self {
      :no_season => "the record has to begin with a season, as in 'season 2025'"
      :stray_break(char) => "there is a line break ({code_of(char)}) inside "
        + "this line: end each line with LF or CR LF"
      :unknown_word(word) =>
        "'{word}' isn't one of {Keyword.all.map(known => known.name).join(", ")}"
      :misused(keyword) => "expected '{keyword.name} {keyword.operands}'"
      :indented_stem => "this branch is indented, but has no 'on PARENT': "
        + "name the parent or remove the indentation"
      :hidden_in_name(found) => "this branch's name has "
        + found.map(((kind, char)) => "{kind.phrase} ({code_of(char)})").join(" and ")
      :uncomposed_name(part) => "this branch's name isn't in Unicode's composed form, NFC, at "
        + part.char_list().map(char => code_of(char)).join(" ")
      :bad_foliage(word) => "'{word}' isn't an amount of foliage: a number from 0 to "
        + "{max_foliage.text().without_trailing_zeros().with_commas()}, with up to 2 decimal places"
      :bad_season(word) => "'{word}' isn't a season: a whole number, such as 2025"
    }
  }
}

fn code_of(char: Char) -> Text { "U+{Int(char).hex(4).upper_ascii()}" }

// The kinds of character that can't be seen in a name.
table Hidden  | phrase: Str {
  white_space | "a white-space character"
  control     | "a control character"
  invisible   | "an invisible character"
}

fn Hidden.kind_of(char: Char) -> Hidden? {
  if char.is_space() { return :white_space }
  if unicode.category(char) == :control { return :control }
  if unicode.is_default_ignorable(char) { :invisible } else { none }
}

table Keyword | operands: Str {
  season      | "NUMBER"
  branch      | "NAME FOLIAGE [on PARENT]"
  foliage     | "NAME FOLIAGE"
  dead        | "NAME"
  cut         | "NAME..."
}

pub fn read(text: Str) -> Record fails ReadError {
  var reader: Reader? = none
  for index, line in text.trim_prefix("\u{feff}").lines() {
    {
      refuse_stray_break(line)
      words = words_before_comment(line)
      if words.is_empty() { continue }
      if edit reader is some(started) {
        started.apply(line, words)
      } else {
        reader = Reader.start(words)
      }
    } catch e {
      fail ReadError.bad_line(index + 1, "{e}")
    }
  }

  finished = reader else fail ReadError.empty
  finished.record
}

// What the lines so far have said. A line that fails may leave it half changed, and ends the read.
type Reader {
  record: Record,
  names: NameIndex,
  first_indent: Int?,  // that of the first `branch` line, once there has been one
}

fn Reader.start(words: [Str]) -> Reader {
  ["season", number] = words else fail SyntaxError.no_season
  Reader { record: Record.new(read_season(number)), names: NameIndex.new(), first_indent: none }
}

fn Reader.apply(edit self, line: Str, words: [Str]) {
  match words {
    ["season", number] => @record.begin_season(read_season(number))
    ["branch", name, figure] => @add_branch(line, name, figure, none)
    ["branch", name, figure, "on", parent] => @add_branch(line, name, figure, parent)
    ["foliage", name, figure] => @record.set_foliage(name, read_foliage(figure))
    ["dead", name] => @record.mark_dead(name)
    ["cut", _, ..] => @record.cut(@names.take_cuts(@record.tree, words[1..]))
    else => {
      keyword = Keyword.from_name(words[0]) else fail SyntaxError.unknown_word(words[0])
      fail SyntaxError.misused(keyword)
    }
  }
}

// Has every rule for a `branch` line of the right form. Their order matters, since a line with
// several mistakes gets the error for the first: its figure, its place in the tree, its name, and
// then its indentation.
fn Reader.add_branch(edit self, line: Str, name: Str, figure: Str, parent: Str?) {
  foliage = read_foliage(figure)
  @record.add_branch(name, foliage, parent)  // It needs an unused name, a live parent and room.
  refuse_misleading_name(name)

  // A stem that's indented further than the record's first branch, which is always a stem, looks
  // like an offshoot, but wouldn't go with the limb above it.
  if parent is none {
    indent = indent_of(line)
    if @first_indent is none { @first_indent = indent }
    if @first_indent is some(first) and indent > first { fail SyntaxError.indented_stem }
  }
}

// Patterns compare bytes, so they could miss a name that isn't stored the way that it looks.
fn refuse_misleading_name(name: Str) {
  if name.bytes.all(byte => byte is '!'..='~') { return }  // Most names needn't be decoded.

  var found = List<(Hidden, Char)>()
  for char in name.chars {
    if Hidden.kind_of(char) is some(kind) { found.push_unique((kind, char)) }
  }

  if not found.is_empty() { fail SyntaxError.hidden_in_name(found) }
  if not is_composed(name) {
    letter = unicode.graphemes(name).first_where(part => not is_composed(part))
    fail SyntaxError.uncomposed_name(letter else name)
  }
}

fn is_composed(text: Str) -> Bool { unicode.nfc(text) == text }

fn indent_of(line: Str) -> Int {
  margin = line.bytes[..line.size - line.trim_start().size]
  margin.count(byte => byte is ' ' | '\t')
}

// Some editors start a new line at these characters and others don't, so we can't tell whether the
// user saw what follows one as an event or as part of a comment. Either guess could shrink a dose.
fn refuse_stray_break(line: Str) {
  if line.bytes.all(byte => byte is ' '..='~') { return }  // Most lines needn't be decoded.
  for char in unicode.trim(line).chars {
    if char is '\r' | '\u{b}' | '\u{c}' | '\u{85}' | '\u{2028}' | '\u{2029}' {
      fail SyntaxError.stray_break(char)
    }
  }
}

// Later in a line, only a # that stands alone begins a comment. Otherwise `cut north #12` would
// silently lose a branch that's named for its tag.
fn words_before_comment(line: Str) -> List<Str> {
  if line.trim_start().starts_with("#") { return [] }
  var words = line.words().list()
  if words.find("#") is some(comment_at) { words.truncate(comment_at) }
  words
}

fn read_season(word: Str) -> Season {
  number = word.to_int() else fail SyntaxError.bad_season(word)
  Season.of(number) else fail SyntaxError.bad_season(word)
}

fn read_foliage(word: Str) -> Foliage {
  // `Amount.read` would take 1.500 as 1.5, though it may mean 1,500.
  (_, fraction) = word.cut_last('.')
  if fraction is some(places) and places.size >= 3 and places.bytes.all(byte => byte.is_digit()) {
    fail SyntaxError.bad_foliage(word)
  }

  amount = Amount.read(word) else fail SyntaxError.bad_foliage(word)
  Foliage.of(amount) else fail SyntaxError.bad_foliage(word)
}
