// Generates records that have one wrong line.
import ../model/history { Model, decimal, most_foliage }
import ./histories { Step, history_of, take_step }

// A history with mistakes partway through. They are its slips, and any steps that are refused.
pub data FaultyTrial { before: List<Step>, pick: u8, after: List<Step> }

pub data FaultyRecord { text: Text, wrong_line: Int }

// Returns the whole record once for each mistake, with just that one in it.
pub fn FaultyTrial.records(self) -> List<FaultyRecord> {
  var model = history_of(@before)
  accepted = model.lines.size
  for slip in model.slips(@pick) { model.write(slip) }
  expect model.lines.size == accepted

  for step in @after { take_step(edit model, step) }
  model.mistakes.map(mistake => {
    var lines = copy model.lines
    lines.insert(mistake.number - 1, mistake.line)
    FaultyRecord { text: lines.join("\n"), wrong_line: mistake.number }
  })
}

// Lines that are wrong whatever has become of the branch that's picked.
fn Model.slips(self, pick: u8) -> List<Text> {
  name = @pick(pick)
  too_much = decimal(most_foliage - @crown() + 1)
  [
    "cut {name}x",
    "cut {name} x",
    "cut x {name}",
    "cut {(name + " ").repeat(300)}x",
    "cut {name},{name}",
    "cut {name} #{name}",
    "cut {@wood.size}",
    "cut {@wood.size}*",
    "cut {name}* x*",
    "cut {name}**",
    "cut *{name}",
    "dead {name}*",
    "foliage {name}* 1",
    "branch x 1 on {name}*",
    "cut",
    "Cut {name}",
    "{name}",
    "dead {name}x",
    "dead {name} {name}",
    "foliage {name}x 1",
    "foliage {name} -0.01",
    "foliage {name} 0.001",
    "foliage {name} 1 000",
    "foliage {name}",
    "branch {name} 1",
    "branch {name} 1 on {name}",
    "branch x 1 on x",
    "branch x 1 on {name}x",
    "branch x 1 no {name}",
    "branch x 1 {name}",
    "branch x 1 on {name} {name}",
    "branch x on {name}",
    "branch x {too_much}",
    "season {@season - 1}",
    "season {@season}.5",
    "season {@season} {@season}",
  ]
}
