// A tree as it stands at one moment: branches that grow from parent branches, each with the foliage
// that it carries directly.
import ./amounts { Amount, Foliage, max_foliage }

// A case's text is the name of the branch at fault, or the pattern.
pub type TreeError =
  | unknown_branch(Text)
  | duplicate_branch(Text)
  | dead_branch(Text)
  | removed_branch(Text)
  | spent_pattern(Text)
  | too_much_foliage

TreeError is Shown {
  fn text(self) -> Text {
    match self {
      :unknown_branch(name) => "there is no branch named '{name}'"
      :duplicate_branch(name) => "there is already a branch named '{name}'"
      :dead_branch(name) => "branch '{name}' is dead, so nothing can grow on it"
      :removed_branch(name) => "branch '{name}' was removed earlier"
      :spent_pattern(word) => "the pattern '{word}' matches nothing still on the tree"
      :too_much_foliage => "the foliage adds up to more than {max_foliage.text().with_commas()}"
    }
  }
}

// A removed branch stays in the tree, so that naming it again can be told from a misspelling.
pub type Condition = alive | dead | removed

// `parent` is a position in the tree's list. It's none for a stem that grows from the ground.
type Branch { name: Text, parent: Size?, condition: Condition, foliage: Foliage }

pub type Tree {
  branches: List<Branch>,
  positions: Map<Text, Size>,
  offshoots: List<List<Size>>,  // for each branch, the positions of those that grow right from it
  pub readonly live_crown: Foliage,
}
  // A parent comes before its offshoots, so there are no cycles, and one pass finds a whole limb.
  claim every at, branch in @branches {
    if branch.parent is some(parent) { parent < at }
  }
  // A branch's offshoots are exactly the branches that have it as their parent.
  claim lists_offshoots(@offshoots, @branches)
  // Each name stands for exactly one branch.
  claim every name, at in @positions { at < @branches.size and @branches[at].name == name }
  claim every at, branch in @branches { @positions.get(branch.name) == at }
  // Dead wood and removed branches carry no foliage, so they add nothing to a dose or the crown.
  claim every branch in @branches { branch.condition == :alive or branch.foliage == 0 }
  claim @live_crown == @branches.sum(branch => branch.foliage)
  // Nothing lives on dead wood, and nothing is left on a branch that was removed.
  claim every branch in @branches {
    if branch.parent is some(parent) {
      is_as_far_gone(branch.condition, @branches[parent].condition)
    }
  }
  // No branch is forgotten, renamed or moved, and none comes back from death or removal.
  claim every pub method {
    (old @branches).size <= @branches.size and every at, branch in old @branches {
      @branches[at].name == branch.name
        and @branches[at].parent == branch.parent
        and is_as_far_gone(@branches[at].condition, branch.condition)
    }
  }

spec fn lists_offshoots(offshoots: [List<Size>], branches: [Branch]) -> Bool {
  offshoots.size == branches.size
    and (every at, branch in branches {
      if branch.parent is some(parent) { parent < at and offshoots[parent].has(at) }
    })
    and every parent, listed in offshoots {
      every at in listed { at < branches.size and branches[at].parent == parent }
    }
}

// Wood only goes one way: from alive to dead, and from either to removed.
spec fn is_as_far_gone(condition: Condition, other: Condition) -> Bool {
  other == :alive or condition == other or condition == :removed
}

// Whether the branch at `at` is one of those named, or grows from one of them at any remove.
spec fn is_within(branches: [Branch], at: Int, names: [Text]) -> Bool {
  decreases max(at, 0)

  branch = branches.get(at) else return false
  names.has(branch.name)
    or (branch.parent is some(parent) and parent < at and is_within(branches, parent, names))
}

// The live foliage of the named limbs, with each branch counted once.
spec fn foliage_within(branches: [Branch], names: [Text]) -> Amount {
  range_list(0, branches.size).sum(at => counted_foliage(branches, at, names))
}

spec fn counted_foliage(branches: [Branch], at: Int, names: [Text]) -> Amount {
  if is_within(branches, at, names) { branches[at].foliage } else { 0 }
}

// Whether the named limbs are now removed and bare, and every other branch is as it was.
pub spec fn Tree.follows_cut(self, before: Tree, cuts: [Text]) -> Bool {
  @branches.size == before.branches.size and every at, branch in before.branches {
    @branches[at]
      == if is_within(before.branches, at, cuts) {
        Branch { ..branch, condition: :removed, foliage: 0 }
      } else {
        branch
      }
  }
}

// Whether what still stood of the named limb is now dead and bare, and every other branch is as it
// was.
pub spec fn Tree.follows_death(self, before: Tree, name: Str) -> Bool {
  @branches.size == before.branches.size and every at, branch in before.branches {
    @branches[at]
      == if is_within(before.branches, at, [name]) and branch.condition != :removed {
        Branch { ..branch, condition: :dead, foliage: 0 }
      } else {
        branch
      }
  }
}

// Whether one live branch was added, and every other branch is as it was.
pub spec fn Tree.follows_new_branch(
  self,
  before: Tree,
  name: Str,
  foliage: Foliage,
  parent: Str?,
) -> Bool {
  @branches.last() is some(added)
    and @branches == before.branches + [added]
    and added.name == name
    and added.condition == :alive
    and added.foliage == foliage
    and added.parent == if parent is some(parent_name) { @positions.get(parent_name) } else { none }
    and @live_crown == before.live_crown + foliage
}

// Whether the named branch now carries this foliage, and all else is as it was.
pub spec fn Tree.follows_new_estimate(self, before: Tree, name: Str, foliage: Foliage) -> Bool {
  @branches.size == before.branches.size and every at, branch in before.branches {
    @branches[at] == if branch.name == name { Branch { ..branch, foliage } } else { branch }
  }
}

pub spec fn Tree.has_no_branches(self) -> Bool { @branches.is_empty() }

pub spec fn Tree.has_branch(self, name: Str) -> Bool { @positions.has(name) }

pub spec fn Tree.has_branches_of(self, other: Tree) -> Bool {
  every name, _ in other.positions { @has_branch(name) }
}

pub spec fn Tree.branch_is(self, name: Str, condition: Condition) -> Bool {
  @positions.get(name) is some(at) and @branches[at].condition == condition
}

// A new branch needs an unused name, a live parent if it has one, and room in the crown.
pub spec fn Tree.can_add_branch(self, name: Str, foliage: Foliage, parent: Str?) -> Bool {
  not @has_branch(name)
    and (parent is none or (parent is some(parent_name) and @branch_is(parent_name, :alive)))
    and @live_crown + foliage <= max_foliage
}

// A new estimate needs a live branch, and room in the crown.
pub spec fn Tree.can_set_foliage(self, name: Str, foliage: Foliage) -> Bool {
  @positions.get(name) is some(at)
    and @branches[at].condition == :alive
    and @live_crown - @branches[at].foliage + foliage <= max_foliage
}

pub spec fn Tree.can_mark_dead(self, name: Str) -> Bool {
  @branch_is(name, :alive) or @branch_is(name, :dead)
}

pub fn Tree.new() -> Tree {
  claim result.has_no_branches()

  Tree { branches: [], positions: Map(), offshoots: [], live_crown: 0 }
}

// Adds a live branch. With no parent, it's a stem that grows from the ground.
pub fn Tree.add_branch(edit self, name: Str, foliage: Foliage, parent: Str? = none)
    fails TreeError {
  claim succeeds == (old self).can_add_branch(name, foliage, parent)
  claim if fails { identical(self, old self) }
  claim if succeeds { @follows_new_branch(old self, name, foliage, parent) }

  if @positions.has(name) { fail TreeError.duplicate_branch(name) }
  parent_at: Size? = if parent is some(parent_name) { @live_position_of(parent_name) } else { none }
  @live_crown = Foliage.of(@live_crown + foliage) else fail TreeError.too_much_foliage
  @positions[name] = @branches.size
  if parent_at is some(at) { @offshoots[at].push(@branches.size) }
  @offshoots.push([])
  @branches.push(Branch { name, parent: parent_at, condition: :alive, foliage })
}

// Replaces the estimate of the foliage that a live branch carries directly, as after regrowth.
pub fn Tree.set_foliage(edit self, name: Str, foliage: Foliage) fails TreeError {
  claim succeeds == (old self).can_set_foliage(name, foliage)
  claim if fails { identical(self, old self) }
  claim if succeeds { @follows_new_estimate(old self, name, foliage) }

  at = @live_position_of(name)
  crown = @live_crown - @branches[at].foliage + foliage
  @live_crown = Foliage.of(crown) else fail TreeError.too_much_foliage
  @branches[at].foliage = foliage
}

// Marks a branch, and all that grows from it, as dead wood.
pub fn Tree.mark_dead(edit self, name: Str) fails TreeError {
  claim succeeds == (old self).can_mark_dead(name)
  claim if fails { identical(self, old self) }
  claim if succeeds { @follows_death(old self, name) }

  if @condition_of(name) == :removed { fail TreeError.removed_branch(name) }
  _ = @strip_limbs([name], :dead)
}

// Removes these branches and all that grows from them, and returns the live foliage that went.
pub fn Tree.cut(edit self, cuts: [Text]) -> Foliage fails TreeError {
  claim fails == cuts.any(name => not (old @positions).has(name))
  claim if fails { identical(self, old self) }
  claim if succeeds {
    result == foliage_within(old @branches, cuts) and @live_crown == old @live_crown - result
  }

  claim if succeeds { @follows_cut(old self, cuts) }

  @strip_limbs(cuts, :removed)
}

pub spec fn Tree.foliage_of_limbs(self, names: [Text]) -> Amount {
  foliage_within(@branches, names)
}

pub fn Tree.condition_of(self, name: Str) -> Condition fails TreeError {
  claim succeeds == @has_branch(name)
  claim if succeeds { @branch_is(name, result) }

  @branches[@position_of(name)].condition
}

// Returns the live foliage that these cuts would take, and changes nothing.
pub fn Tree.foliage_taken_by(self, cuts: [Text]) -> Foliage fails TreeError {
  claim fails == cuts.any(name => not @positions.has(name))
  claim if succeeds {
    result == foliage_within(@branches, cuts) and result <= @live_crown
  }

  is_taken = @mark_limbs(cuts)
  var taken: Amount = 0
  for at, branch in @branches {
    invariant taken == range_list(0, at).sum(done => counted_foliage(@branches, done, cuts))

    if is_taken[at] { taken += branch.foliage }
  }

  taken
}

// The live foliage that some cuts would take, and what each of some limbs would still carry.
internal data Remains { taken: Foliage, on_limbs: List<Foliage> }

// Measures any number of limbs in two passes over the tree, and changes nothing. The cuts and the
// limbs are given by their positions.
internal fn Tree.remains_after(self, cuts: [Size], limbs: [Size]) -> Remains {
  var is_taken = List.filled(@branches.size, false)
  for at in cuts { is_taken[at] = true }
  for at, branch in @branches {
    if branch.parent is some(parent) and is_taken[parent] { is_taken[at] = true }
  }

  var taken: Foliage = 0, carried = List.filled<Foliage>(@branches.size, 0)
  for at, branch in reverse @branches {
    if is_taken[at] {
      taken += branch.foliage
    } else {
      carried[at] += branch.foliage
      if branch.parent is some(parent) { carried[parent] += carried[at] }
    }
  }

  Remains { taken, on_limbs: limbs.map(at => carried[at]) }
}

// Puts the names that each pattern stands for in its place, in the order that the branches were
// added. A word that matches no branch at all is kept, so that a plan or a cut that has it is
// refused like any other misspelling. A pattern that matches only removed branches is an error.
pub fn Tree.expand(self, words: [Text]) -> List<Text> fails TreeError {
  claim fails == words.any(word => @is_spent(word))
  claim if succeeds { result == words.flat_map(word => @typed_out(word)) }

  // A plan that names only branches, as every plan with an answer once had to, stays as it is.
  claim if words.all(word => @has_branch(word)) { succeeds and result == words }

  // A misspelling is never dropped, and nothing else gives an unknown name.
  claim if succeeds {
    result.all(name => @has_branch(name))
      == words.all(word => @branches.any(branch => @covers(word, branch)))
  }

  // No pattern vanishes. Each stands for a branch that's still on the tree, or there's an error.
  claim if succeeds and result.all(name => @has_branch(name)) {
    every word in words {
      if @is_pattern(word) {
        @branches.any(branch => @covers(word, branch) and branch.condition != :removed)
      }
    }
  }

  // No branch that's still on the tree is missed, and none is taken that wasn't asked for.
  claim if succeeds {
    every branch in @branches {
      if branch.condition != :removed {
        result.has(branch.name) == words.any(word => @covers(word, branch))
      }
    }
  }

  words.flat_map(word => @names_for(word))
}

spec fn Tree.is_pattern(self, word: Str) -> Bool {
  word.bytes.last() == '*' and not @has_branch(word)
}

// Whether a word is this branch's name, or a pattern that it matches.
spec fn Tree.covers(self, word: Str, branch: Branch) -> Bool {
  if @is_pattern(word) {
    branch.name.bytes.starts_with(word.bytes[..word.size - 1])
  } else {
    branch.name == word
  }
}

// Whether a word is a pattern that matches some branches, all of which were removed.
spec fn Tree.is_spent(self, word: Str) -> Bool {
  @is_pattern(word)
    and @branches.any(branch => @covers(word, branch))
    and not @branches.any(branch => @covers(word, branch) and branch.condition != :removed)
}

// What the user would have typed in a word's place.
spec fn Tree.typed_out(self, word: Text) -> List<Text> {
  if @is_pattern(word) and @branches.any(branch => @covers(word, branch)) {
    @branches
      .filter(branch => @covers(word, branch) and branch.condition != :removed)
      .map(branch => branch.name)
  } else {
    [word]
  }
}

fn Tree.names_for(self, word: Str) -> List<Text> {
  claim fails == @is_spent(word)
  claim if succeeds { result == @typed_out(word) }
  claim if succeeds {
    every branch in @branches {
      if branch.condition != :removed { result.has(branch.name) == @covers(word, branch) }
    }
  }

  prefix = @prefix_of(word) else return [word]
  if not @branches.any(branch => branch.name.starts_with(prefix)) { return [word] }
  names = @branches
    .filter(branch => branch.name.starts_with(prefix) and branch.condition != :removed)
    .map(branch => branch.name)
  if names.is_empty() { fail TreeError.spent_pattern(word) }
  names
}

// If a word is a pattern, returns all that comes before its last `*`. A branch's name never is one.
internal fn Tree.prefix_of(self, word: Str) -> Str? {
  claim (result is not none) == @is_pattern(word)
  claim if result is some(start) { start.bytes == word.bytes[..word.size - 1] }

  prefix = try word.strip_suffix("*")
  if @positions.has(word) { none } else { prefix }
}

// The names of all but the first `count` branches that were added.
internal fn Tree.names_from(self, count: Size) -> List<Text> {
  @branches[count..].map(branch => branch.name)
}

internal fn Tree.position_of(self, name: Str) -> Size {
  @positions.get(name) else fail TreeError.unknown_branch(name)
}

fn Tree.positions_of(self, names: [Text]) -> List<Size> {
  claim fails == names.any(name => not @positions.has(name))
  claim if succeeds {
    result.size == names.size and every at, name in names { @positions.get(name) == result[at] }
  }

  names.map(name => @position_of(name))
}

fn Tree.live_position_of(self, name: Str) -> Size {
  at = @position_of(name)
  match @branches[at].condition {
    :alive => at
    :dead => fail TreeError.dead_branch(name)
    :removed => fail TreeError.removed_branch(name)
  }
}

// Takes all the foliage off the named limbs, and returns how much that was. What's left of them
// gets the new condition. It doesn't walk wood that's already as far gone, so a whole record's cuts
// and deaths walk each branch at most twice.
fn Tree.strip_limbs(edit self, names: [Text], condition: Condition) -> Foliage {
  require condition != :alive
  spec before = old @branches

  claim fails == names.any(name => not (old @positions).has(name))
  claim if fails { identical(self, old self) }
  claim if succeeds {
    @branches.size == before.size and every at, branch in before {
      @branches[at]
        == if is_within(before, at, names) { stripped(branch, condition) } else { branch }
    }
  }

  claim if succeeds {
    result == foliage_within(before, names) and @live_crown == old @live_crown - result
  }

  var pending = @positions_of(names)
  crown_before = @live_crown
  while pending.pop() is some(at) {
    invariant @live_crown == @branches.sum(branch => branch.foliage) and @live_crown <= crown_before
    invariant every next in pending { next < before.size and is_within(before, next, names) }

    // Only the named limbs have changed.
    invariant @branches.size == before.size and every other, branch in before {
      @branches[other] == branch
        or (is_within(before, other, names) and @branches[other] == stripped(branch, condition))
    }

    // Nothing that has to go is forgotten.
    invariant every other, branch in before {
      if must_go(@branches, branch, names, condition) {
        is_as_far_gone(@branches[other].condition, condition) or pending.has(other)
      }
    }

    edit branch = @branches[at]
    if branch.condition == condition or branch.condition == :removed { continue }
    @live_crown -= branch.foliage
    branch.foliage = 0
    branch.condition = condition
    pending.extend(@offshoots[at])
  }

  prove every at in 0..before.size {
    if is_within(before, at, names) { is_as_far_gone(@branches[at].condition, condition) }
  } by {
    whole_limbs_go(before, @branches, names, condition, at)
  }

  proof crown_loses_limbs(before, @branches, names, before.size)

  crown_before - @live_crown
}

spec fn stripped(branch: Branch, condition: Condition) -> Branch {
  Branch {
    ..branch,
    foliage: 0,
    condition: if branch.condition == :removed { :removed } else { condition },
  }
}

// Whether a branch is named, or its parent has already gone.
spec fn must_go(branches: [Branch], branch: Branch, names: [Text], condition: Condition) -> Bool {
  names.has(branch.name)
    or (branch.parent is some(parent)
      and parent < branches.size
      and is_as_far_gone(branches[parent].condition, condition))
}

proof fn whole_limbs_go(
  before: [Branch],
  after: [Branch],
  names: [Text],
  condition: Condition,
  at: Size,
) {
  require at < before.size and after.size == before.size
  require every other, branch in before {
    if must_go(after, branch, names, condition) {
      is_as_far_gone(after[other].condition, condition)
    }
  }

  decreases at
  claim if is_within(before, at, names) { is_as_far_gone(after[at].condition, condition) }

  if before[at].parent is some(parent) and parent < at {
    whole_limbs_go(before, after, names, condition, parent)
  }
}

proof fn crown_loses_limbs(before: [Branch], after: [Branch], names: [Text], count: Size) {
  require count <= before.size and after.size == before.size
  require every at, branch in before {
    after[at].foliage == branch.foliage - counted_foliage(before, at, names)
  }

  decreases count
  claim before[..count].sum(branch => branch.foliage) - after[..count].sum(branch => branch.foliage)
    == range_list(0, count).sum(at => counted_foliage(before, at, names))

  if count > 0 { crown_loses_limbs(before, after, names, count - 1) }
}

// Says for each branch whether it's one of those named, or grows from one of them.
fn Tree.mark_limbs(self, names: [Text]) -> List<Bool> {
  claim if succeeds {
    result.size == @branches.size
      and every at in 0..result.size { result[at] == is_within(@branches, at, names) }
  }

  var is_marked = List.filled(@branches.size, false)
  for done, name in names {
    invariant every at, branch in @branches { is_marked[at] == names[..done].has(branch.name) }

    is_marked[@position_of(name)] = true
  }

  for at, branch in @branches {
    invariant every done in 0..at { is_marked[done] == is_within(@branches, done, names) }
    invariant every later in at..@branches.size {
      is_marked[later] == names.has(@branches[later].name)
    }

    if branch.parent is some(parent) and is_marked[parent] { is_marked[at] = true }
  }

  is_marked
}

// Adding a cut to a plan never lowers its cost, and adding one inside a limb that's already going
// doesn't raise it.
pub proof fn foliage_is_counted_once(tree: Tree, cuts: [Text], extra: Text) {
  spec before = foliage_within(tree.branches, cuts)
  spec after = foliage_within(tree.branches, cuts + [extra])

  claim before <= after
  claim if tree.positions.get(extra) is some(at) and is_within(tree.branches, at, cuts) {
    before == after
  }

  prove every at in 0..tree.branches.size { marks_with_extra_cut(tree, cuts, extra, at) } by {
    extra_cut(tree, cuts, extra, at)
  }
}

proof fn extra_cut(tree: Tree, cuts: [Text], extra: Text, at: Size) {
  require at < tree.branches.size
  decreases at
  claim marks_with_extra_cut(tree, cuts, extra, at)

  if tree.branches[at].parent is some(parent) { extra_cut(tree, cuts, extra, parent) }
}

spec fn marks_with_extra_cut(tree: Tree, cuts: [Text], extra: Text, at: Int) -> Bool {
  was_taken = is_within(tree.branches, at, cuts)
  is_taken = is_within(tree.branches, at, cuts + [extra])
  if tree.positions.get(extra) is some(extra_at) and is_within(tree.branches, extra_at, cuts) {
    is_taken == was_taken
  } else {
    is_taken or not was_taken
  }
}
