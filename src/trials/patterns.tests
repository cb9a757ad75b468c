// Generates records and plans that have patterns, among names that are easy to confuse.
import ../model/history { Model }
import ./histories { Few }

// These begin with one another, differ only in case, and have a * in every place.
pub const kindred_names: List<Text> = [
  "ab", "b", "aba", "Ab", "a", "a*b", "ba", "éa", "a*", "aa", "è", "*a", "ab*", "bb", "a**", "*",
]

// Makes a word from a branch's name: all of it, or its first few characters and a *.
pub data Word { pick: u8, kept: Few? }

type Event = add(name: u8, parent: u8?) | die(pick: u8) | cut(first: Word, second: Word?)

pub data PatternTrial { events: List<Event>, cuts: List<Word> }

// A record and a plan's cuts, as they'd be given to the command.
pub data Wording { file: Text, cuts: Text }

pub fn Word.spell(self, model: Model) -> Text {
  name = model.pick(@pick)
  kept = @kept else return name
  name.char_list().first_items(kept).map(char => "{char}").join("") + "*"
}

fn Model.add_kindred(edit self, pick: u8, parent: u8?) {
  name = kindred_names[Int(pick) % kindred_names.size]
  place = if parent is some(chosen) { " on {@pick(chosen)}" } else { "" }
  @write("branch {name} {@wood.size + 1}{place}")
}

// Returns the model after the trial's events, and its lines with each name typed out.
pub fn PatternTrial.history(self) -> (Model, List<Text>) {
  var model = Model { season: 2026, lines: ["season 2026"] }
  for at in 0..7 {
    model.add_kindred(u8(at), if at < 5 { none } else { u8(at - 5) })
  }

  var typed_lines = copy model.lines
  for event in @events {
    count = model.lines.size
    match event {
      :add(name, parent) => model.add_kindred(name, parent)
      :die(pick) => model.write("dead {model.pick(pick)}")
      :cut(first, second) => {
        words: List<Text> = [first.spell(model), (second else first).spell(model)]
        names = model.typed(words)
        model.write("cut {words.join(" ")}")
        if model.lines.size > count { typed_lines.push("cut {names.join(" ")}") }
        continue
      }
    }

    typed_lines.extend(model.lines[count..])
  }

  (model, typed_lines)
}

pub fn PatternTrial.plan(self, model: Model) -> List<Text> {
  @cuts.first_items(3).map(word => word.spell(model))
}

// The plan's first pattern that matches only removed branches. Each word is made from a branch's
// name, so that's the only way for one to be wrong.
pub fn PatternTrial.spent_pattern(self) -> Text? {
  (model, _) = @history()
  model.typed(@plan(model)).first_where(name => model.find(name) is none)
}

// Returns the trial as it's written with patterns, and with each name typed out.
pub fn PatternTrial.wordings(self) -> (Wording, Wording) {
  (model, typed_lines) = @history()
  cuts = @plan(model)
  (
    Wording { file: model.lines.join("\n"), cuts: cuts.join(" ") },
    Wording { file: typed_lines.join("\n"), cuts: model.typed(cuts).join(" ") },
  )
}
