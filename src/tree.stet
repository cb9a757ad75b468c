// A tree as it stands at one moment: branches that grow from parent branches, each with the foliage
// that it carries directly. This file says what a Tree is and looks up its branches, and the parts
// in tree/ do the rest.
part tree/changing, tree/measuring, tree/patterns, tree/lemmas

import sorted { SortedMap, with_prefix }
import ./amounts { Amount, Foliage, max_foliage }

// A case's text is the name of the branch at fault, or the pattern.
pub type TreeError =
  | unknown_branch(Text)
  | duplicate_branch(Text)
  | dead_branch(Text)
  | removed_branch(Text)
  | spent_pattern(Text)
  | too_much_foliage

TreeError is Shown {
  fn text(self) -> Text {
    match self {
      :unknown_branch(name) => "there is no branch named '{name}'"
      :duplicate_branch(name) => "there is already a branch named '{name}'"
      :dead_branch(name) => "branch '{name}' is dead, so nothing can grow on it"
      :removed_branch(name) => "branch '{name}' was removed earlier"
      :spent_pattern(word) => "the pattern '{word}' matches nothing still on the tree"
      :too_much_foliage => "the foliage adds up to more than {max_foliage.text().with_commas()}"
    }
  }
}

// A removed branch stays in the tree, so that naming it again can be told from a misspelling.
pub type Condition = alive | dead | removed

// `parent` is a position in the tree's list. It's none for a stem that grows from the ground.
type Branch { name: Text, parent: Size?, condition: Condition, foliage: Foliage }

pub type Tree {
  branches: List<Branch>,
  positions: Map<Text, Size>,
  offshoots: List<List<Size>>,  // for each branch, the positions of those that grow right from it
  pub readonly live_crown: Foliage,
}
  // A parent comes before its offshoots, so there are no cycles, and one pass finds a whole limb.
  claim every at, branch in @branches {
    if branch.parent is some(parent) { parent < at }
  }
  // A branch's offshoots are exactly the branches that have it as their parent.
  claim lists_offshoots(@offshoots, @branches)
  // Each name stands for exactly one branch.
  claim every name, at in @positions { at < @branches.size and @branches[at].name == name }
  claim every at, branch in @branches { @positions.get(branch.name) == at }
  // Dead wood and removed branches carry no foliage, so they add nothing to a dose or the crown.
  claim every branch in @branches { branch.condition == :alive or branch.foliage == 0 }
  claim @live_crown == @branches.sum(branch => branch.foliage)
  // Nothing lives on dead wood, and nothing is left on a branch that was removed.
  claim every branch in @branches {
    if branch.parent is some(parent) {
      is_as_far_gone(branch.condition, @branches[parent].condition)
    }
  }
  // No branch is forgotten, renamed or moved, and none comes back from death or removal.
  claim every pub method {
    (old @branches).size <= @branches.size and every at, branch in old @branches {
      @branches[at].name == branch.name
        and @branches[at].parent == branch.parent
        and is_as_far_gone(@branches[at].condition, branch.condition)
    }
  }

spec fn lists_offshoots(offshoots: [List<Size>], branches: [Branch]) -> Bool {
  offshoots.size == branches.size
    and (every at, branch in branches {
      if branch.parent is some(parent) { parent < at and offshoots[parent].has(at) }
    })
    and every parent, listed in offshoots {
      every at in listed { at < branches.size and branches[at].parent == parent }
    }
}

// Wood only goes one way: from alive to dead, and from either to removed.
spec fn is_as_far_gone(condition: Condition, other: Condition) -> Bool {
  other == :alive or condition == other or condition == :removed
}

// Whether the branch at `at` is one of those named, or grows from one of them at any remove.
spec fn is_within(branches: [Branch], at: Int, names: [Text]) -> Bool {
  decreases max(at, 0)

  branch = branches.get(at) else return false
  names.has(branch.name)
    or (branch.parent is some(parent) and parent < at and is_within(branches, parent, names))
}

pub spec fn Tree.has_no_branches(self) -> Bool { @branches.is_empty() }

pub spec fn Tree.has_branch(self, name: Str) -> Bool { @positions.has(name) }

pub spec fn Tree.has_branches_of(self, other: Tree) -> Bool {
  every name, _ in other.positions { @has_branch(name) }
}

pub spec fn Tree.branch_is(self, name: Str, condition: Condition) -> Bool {
  @positions.get(name) is some(at) and @branches[at].condition == condition
}

pub fn Tree.new() -> Tree {
  claim result.has_no_branches()

  Tree { branches: [], positions: Map(), offshoots: [], live_crown: 0 }
}

pub fn Tree.condition_of(self, name: Str) -> Condition fails TreeError {
  claim succeeds == @has_branch(name)
  claim if succeeds { @branch_is(name, result) }

  @branches[@position_of(name)].condition
}

internal fn Tree.position_of(self, name: Str) -> Size {
  @positions.get(name) else fail TreeError.unknown_branch(name)
}

fn Tree.positions_of(self, names: [Text]) -> List<Size> {
  claim fails == names.any(name => not @positions.has(name))
  claim if succeeds {
    result.size == names.size and every at, name in names { @positions.get(name) == result[at] }
  }

  names.map(name => @position_of(name))
}

fn Tree.live_position_of(self, name: Str) -> Size {
  at = @position_of(name)
  match @branches[at].condition {
    :alive => at
    :dead => fail TreeError.dead_branch(name)
    :removed => fail TreeError.removed_branch(name)
  }
}
