// Generates the histories that trials start from. A trial is a value that Stet can draw at random,
// and each file beside this one turns one kind into input for the real code and the model.
import ../model/history { Model }

pub type Few = Int where 0 <= it <= 3

// A pick chooses among the branches that exist by then, so that most steps are valid.
pub type Step =
  | wait(seasons: Few)
  | sprout(parent: u8?, foliage: u8)
  | regrow(pick: u8, foliage: u8)
  | die(pick: u8)
  | cut(first: u8, second: u8?)
  | cut_with_repeats(repeated: u8, times: u8, last: u8)
  | cut_by_pattern(pick: u8)

// A generated branch is named for its position.
pub fn take_step(edit model: Model, step: Step) {
  model.write(match step {
    :wait(seasons) => "season {model.season + seasons}"
    :sprout(none, foliage) => "branch {model.wood.size} {foliage}e-2"
    :sprout(some(parent), foliage) =>
      "branch {model.wood.size} {foliage}e-2 on {model.pick(parent)}"
    :regrow(pick, foliage) => "foliage {model.pick(pick)} {foliage}e-2"
    :die(pick) => "dead {model.pick(pick)}"
    :cut(first, second) => "cut {model.pick(first)} {model.pick(second else first)}"
    :cut_with_repeats(repeated, times, last) =>
      "cut {(model.pick(repeated) + " ").repeat(times)}{model.pick(last)}"
    :cut_by_pattern(pick) => "cut {model.pick(pick)}*"
  })
}

// Three forked stems, so that one cut doesn't end the tree, and then these steps.
pub fn history_of(steps: [Step]) -> Model {
  var model = Model { season: 0, lines: ["season 0"] }
  for at in 0..12 {
    take_step(edit model, :sprout(if at < 3 { none } else { u8(at / 2 - 1) }, u8(7 * at)))
  }

  for step in steps { take_step(edit model, step) }
  model
}
