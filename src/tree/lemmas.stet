// The proofs about limbs that need induction. None of this is in the built program.
part of tree

// Adding a cut to a plan never lowers its cost, and adding one inside a limb that's already going
// doesn't raise it.
pub proof fn foliage_is_counted_once(tree: Tree, cuts: [Text], extra: Text) {
  spec before = foliage_within(tree.branches, cuts)
  spec after = foliage_within(tree.branches, cuts + [extra])

  claim before <= after
  claim if tree.positions.get(extra) is some(at) and is_within(tree.branches, at, cuts) {
    before == after
  }

  prove every at in 0..tree.branches.size { marks_with_extra_cut(tree, cuts, extra, at) } by {
    extra_cut(tree, cuts, extra, at)
  }
}

proof fn extra_cut(tree: Tree, cuts: [Text], extra: Text, at: Size) {
  require at < tree.branches.size
  decreases at
  claim marks_with_extra_cut(tree, cuts, extra, at)

  if tree.branches[at].parent is some(parent) { extra_cut(tree, cuts, extra, parent) }
}

spec fn marks_with_extra_cut(tree: Tree, cuts: [Text], extra: Text, at: Int) -> Bool {
  was_taken = is_within(tree.branches, at, cuts)
  is_taken = is_within(tree.branches, at, cuts + [extra])
  if tree.positions.get(extra) is some(extra_at) and is_within(tree.branches, extra_at, cuts) {
    is_taken == was_taken
  } else {
    is_taken or not was_taken
  }
}

// If the named branches have gone, and so has each branch whose parent has, whole limbs have gone.
proof fn whole_limbs_go(
  before: [Branch],
  after: [Branch],
  names: [Text],
  condition: Condition,
  at: Size,
) {
  require at < before.size and after.size == before.size
  require every other, branch in before {
    if must_go(after, branch, names, condition) {
      is_as_far_gone(after[other].condition, condition)
    }
  }

  decreases at
  claim if is_within(before, at, names) { is_as_far_gone(after[at].condition, condition) }

  if before[at].parent is some(parent) and parent < at {
    whole_limbs_go(before, after, names, condition, parent)
  }
}

// If each branch has lost its counted foliage, the first `count` have lost the sum of that.
proof fn crown_loses_limbs(before: [Branch], after: [Branch], names: [Text], count: Size) {
  require count <= before.size and after.size == before.size
  require every at, branch in before {
    after[at].foliage == branch.foliage - counted_foliage(before, at, names)
  }

  decreases count
  claim before[..count].sum(branch => branch.foliage) - after[..count].sum(branch => branch.foliage)
    == range_list(0, count).sum(at => counted_foliage(before, at, names))

  if count > 0 { crown_loses_limbs(before, after, names, count - 1) }
}
