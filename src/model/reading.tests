// The model's own reader of a record's text.
import unicode
import ./history { Model }

pub type Reading = story(Model) | wrong_line(Int) | nothing

pub const line_breaks: List<Text> = ["\r", "\u{b}", "\u{c}", "\u{85}", "\u{2028}", "\u{2029}"]

pub fn read_by_model(text: Str) -> Reading {
  var model: Model? = none, branch_indents = List<Int>()
  for index, line in text.trim_prefix("\u{feff}").split('\n').list() {
    if looks_like_two(line) { return :wrong_line(index + 1) }
    words = words_in(line)
    if words.is_empty() { continue }
    if model is none and words[0] != "season" { return :wrong_line(index + 1) }
    if words[0] == "branch" {
      (margin, _) = line.cut_text("branch")
      indent = margin.count(" ") + margin.count("\t")
      branch_indents.push(indent)
      if words.size < 5 and indent > branch_indents[0] { return :wrong_line(index + 1) }
    }

    model = (model else Model { season: 0 }).after(words)
    if model is none { return :wrong_line(index + 1) }
  }

  if model is some(finished) { :story(finished) } else { :nothing }
}

// Whether a line has something to see on both sides of a line break.
fn looks_like_two(line: Str) -> Bool {
  var parted = Text(line)
  for line_break in line_breaks { parted = parted.replace(line_break, "\n") }
  parted.split('\n').filter(part => not unicode.trim(part).is_empty()).size > 1
}

fn words_in(line: Str) -> List<Text> {
  var words = List<Text>()
  for word in line.split_in(ascii_set(" \t\r\u{c}")) {
    if word == "#" or (words.is_empty() and word.starts_with("#")) { break }
    if word != "" { words.push(word) }
  }

  words
}
