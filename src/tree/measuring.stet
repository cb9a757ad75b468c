// Measures the live foliage that cuts would take, without making them.
part of tree

// Returns the live foliage that these cuts would take, and changes nothing.
pub fn Tree.foliage_taken_by(self, cuts: [Text]) -> Foliage fails TreeError {
  claim fails == cuts.any(name => not @positions.has(name))
  claim if succeeds {
    result == foliage_within(@branches, cuts) and result <= @live_crown
  }

  is_taken = @mark_limbs(@positions_of(cuts))
  var taken: Amount = 0
  for at, branch in @branches {
    invariant every done in 0..at { is_taken[done] == is_within(@branches, done, cuts) }
    invariant taken == range_list(0, at).sum(done => counted_foliage(@branches, done, cuts))

    if is_taken[at] { taken += branch.foliage }
  }

  taken
}

// The live foliage that some cuts would take, and what each of some limbs would still carry.
internal data Remains { taken: Foliage, on_limbs: List<Foliage> }

// Measures any number of limbs in two passes over the tree, and changes nothing. The cuts and the
// limbs are given by their positions.
internal fn Tree.remains_after(self, cuts: [Size], limbs: [Size]) -> Remains {
  is_taken = @mark_limbs(cuts)
  var taken: Foliage = 0, carried = List.filled<Foliage>(@branches.size, 0)
  for at, branch in reverse @branches {
    if is_taken[at] {
      taken += branch.foliage
    } else {
      carried[at] += branch.foliage
      if branch.parent is some(parent) { carried[parent] += carried[at] }
    }
  }

  Remains { taken, on_limbs: limbs.map(at => carried[at]) }
}

// Says for each branch whether it's at one of these positions, or grows from one that is.
fn Tree.mark_limbs(self, limbs: [Size]) -> List<Bool> {
  claim result.size == @branches.size and every at, branch in @branches {
    result[at] == (limbs.has(at) or has_marked_parent(branch, result))
  }

  var is_marked = List.filled(@branches.size, false)
  for done, limb in limbs {
    invariant every at in 0..@branches.size { is_marked[at] == limbs[..done].has(at) }

    is_marked[limb] = true
  }

  for at, branch in @branches {
    // A parent comes before its offshoots, so the marks behind `at` are final.
    invariant every done in 0..at {
      is_marked[done] == (limbs.has(done) or has_marked_parent(@branches[done], is_marked))
    }

    invariant every later in at..@branches.size { is_marked[later] == limbs.has(later) }

    if branch.parent is some(parent) and is_marked[parent] { is_marked[at] = true }
  }

  is_marked
}

spec fn has_marked_parent(branch: Branch, is_marked: [Bool]) -> Bool {
  branch.parent is some(parent) and is_marked.get(parent) == true
}

pub spec fn Tree.foliage_of_limbs(self, names: [Text]) -> Amount {
  foliage_within(@branches, names)
}

// The live foliage of the named limbs, with each branch counted once.
spec fn foliage_within(branches: [Branch], names: [Text]) -> Amount {
  range_list(0, branches.size).sum(at => counted_foliage(branches, at, names))
}

spec fn counted_foliage(branches: [Branch], at: Int, names: [Text]) -> Amount {
  if is_within(branches, at, names) { branches[at].foliage } else { 0 }
}
