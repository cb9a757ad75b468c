// Changes a tree as it grows, dies back and is pruned. The spec functions at the end say when each
// change is allowed, and what it leaves.
part of tree

// Adds a live branch. With no parent, it's a stem that grows from the ground.
pub fn Tree.add_branch(edit self, name: Str, foliage: Foliage, parent: Str? = none)
    fails TreeError {
  claim succeeds == (old self).can_add_branch(name, foliage, parent)
  claim if fails { identical(self, old self) }
  claim if succeeds { @follows_new_branch(old self, name, foliage, parent) }

  if @positions.has(name) { fail TreeError.duplicate_branch(name) }
  parent_at: Size? = if parent is some(parent_name) { @live_position_of(parent_name) } else { none }
  @live_crown = Foliage.of(@live_crown + foliage) else fail TreeError.too_much_foliage
  @positions[name] = @branches.size
  if parent_at is some(at) { @offshoots[at].push(@branches.size) }
  @offshoots.push([])
  @branches.push(Branch { name, parent: parent_at, condition: :alive, foliage })
}

// Replaces the estimate of the foliage that a live branch carries directly, as after regrowth.
pub fn Tree.set_foliage(edit self, name: Str, foliage: Foliage) fails TreeError {
  claim succeeds == (old self).can_set_foliage(name, foliage)
  claim if fails { identical(self, old self) }
  claim if succeeds { @follows_new_estimate(old self, name, foliage) }

  at = @live_position_of(name)
  crown = @live_crown - @branches[at].foliage + foliage
  @live_crown = Foliage.of(crown) else fail TreeError.too_much_foliage
  @branches[at].foliage = foliage
}

// Marks a branch, and all that grows from it, as dead wood.
pub fn Tree.mark_dead(edit self, name: Str) fails TreeError {
  claim succeeds == (old self).can_mark_dead(name)
  claim if fails { identical(self, old self) }
  claim if succeeds { @follows_death(old self, name) }

  if @condition_of(name) == :removed { fail TreeError.removed_branch(name) }
  _ = @strip_limbs([name], :dead)
}

// Removes these branches and all that grows from them, and returns the live foliage that went.
pub fn Tree.cut(edit self, cuts: [Text]) -> Foliage fails TreeError {
  claim fails == cuts.any(name => not (old @positions).has(name))
  claim if fails { identical(self, old self) }
  claim if succeeds {
    result == foliage_within(old @branches, cuts) and @live_crown == old @live_crown - result
  }

  claim if succeeds { @follows_cut(old self, cuts) }

  @strip_limbs(cuts, :removed)
}

// Takes all the foliage off the named limbs, and returns how much that was. What's left of them
// gets the new condition. It doesn't walk wood that's already as far gone, so a whole record's cuts
// and deaths walk each branch at most twice.
fn Tree.strip_limbs(edit self, names: [Text], condition: Condition) -> Foliage {
  require condition != :alive
  spec before = old @branches

  claim fails == names.any(name => not (old @positions).has(name))
  claim if fails { identical(self, old self) }
  claim if succeeds {
    @branches.size == before.size and every at, branch in before {
      @branches[at]
        == if is_within(before, at, names) { stripped(branch, condition) } else { branch }
    }
  }

  claim if succeeds {
    result == foliage_within(before, names) and @live_crown == old @live_crown - result
  }

  var pending = @positions_of(names)
  crown_before = @live_crown
  while pending.pop() is some(at) {
    invariant @live_crown == @branches.sum(branch => branch.foliage) and @live_crown <= crown_before
    invariant every next in pending { next < before.size and is_within(before, next, names) }

    // Only the named limbs have changed.
    invariant @branches.size == before.size and every other, branch in before {
      @branches[other] == branch
        or (is_within(before, other, names) and @branches[other] == stripped(branch, condition))
    }

    // Nothing that has to go is forgotten.
    invariant every other, branch in before {
      if must_go(@branches, branch, names, condition) {
        is_as_far_gone(@branches[other].condition, condition) or pending.has(other)
      }
    }

    edit branch = @branches[at]
    if branch.condition == condition or branch.condition == :removed { continue }
    @live_crown -= branch.foliage
    branch.foliage = 0
    branch.condition = condition
    pending.extend(@offshoots[at])
  }

  prove every at in 0..before.size {
    if is_within(before, at, names) { is_as_far_gone(@branches[at].condition, condition) }
  } by {
    whole_limbs_go(before, @branches, names, condition, at)
  }

  proof crown_loses_limbs(before, @branches, names, before.size)

  crown_before - @live_crown
}

spec fn stripped(branch: Branch, condition: Condition) -> Branch {
  Branch {
    ..branch,
    foliage: 0,
    condition: if branch.condition == :removed { :removed } else { condition },
  }
}

// Whether a branch is named, or its parent has already gone.
spec fn must_go(branches: [Branch], branch: Branch, names: [Text], condition: Condition) -> Bool {
  names.has(branch.name)
    or (branch.parent is some(parent)
      and parent < branches.size
      and is_as_far_gone(branches[parent].condition, condition))
}

// A new branch needs an unused name, a live parent if it has one, and room in the crown.
pub spec fn Tree.can_add_branch(self, name: Str, foliage: Foliage, parent: Str?) -> Bool {
  not @has_branch(name)
    and (parent is none or (parent is some(parent_name) and @branch_is(parent_name, :alive)))
    and @live_crown + foliage <= max_foliage
}

// A new estimate needs a live branch, and room in the crown.
pub spec fn Tree.can_set_foliage(self, name: Str, foliage: Foliage) -> Bool {
  @positions.get(name) is some(at)
    and @branches[at].condition == :alive
    and @live_crown - @branches[at].foliage + foliage <= max_foliage
}

pub spec fn Tree.can_mark_dead(self, name: Str) -> Bool {
  @branch_is(name, :alive) or @branch_is(name, :dead)
}

// Whether the named limbs are now removed and bare, and every other branch is as it was.
pub spec fn Tree.follows_cut(self, before: Tree, cuts: [Text]) -> Bool {
  @branches.size == before.branches.size and every at, branch in before.branches {
    @branches[at]
      == if is_within(before.branches, at, cuts) {
        Branch { ..branch, condition: :removed, foliage: 0 }
      } else {
        branch
      }
  }
}

// Whether what still stood of the named limb is now dead and bare, and every other branch is as it
// was.
pub spec fn Tree.follows_death(self, before: Tree, name: Str) -> Bool {
  @branches.size == before.branches.size and every at, branch in before.branches {
    @branches[at]
      == if is_within(before.branches, at, [name]) and branch.condition != :removed {
        Branch { ..branch, condition: :dead, foliage: 0 }
      } else {
        branch
      }
  }
}

// Whether one live branch was added, and every other branch is as it was.
pub spec fn Tree.follows_new_branch(
  self,
  before: Tree,
  name: Str,
  foliage: Foliage,
  parent: Str?,
) -> Bool {
  @branches.last() is some(added)
    and @branches == before.branches + [added]
    and added.name == name
    and added.condition == :alive
    and added.foliage == foliage
    and added.parent == if parent is some(parent_name) { @positions.get(parent_name) } else { none }
    and @live_crown == before.live_crown + foliage
}

// Whether the named branch now carries this foliage, and all else is as it was.
pub spec fn Tree.follows_new_estimate(self, before: Tree, name: Str, foliage: Foliage) -> Bool {
  @branches.size == before.branches.size and every at, branch in before.branches {
    @branches[at] == if branch.name == name { Branch { ..branch, foliage } } else { branch }
  }
}
