test "a cut takes everything that grows from the branch, and nothing else" {
  tree = small_tree()
  expect tree.live_crown == 100
  expect tree.foliage_taken_by([]) == 0
  expect tree.foliage_taken_by(["twig"]) == 2.5
  expect tree.foliage_taken_by(["north"]) == 42.5
  expect tree.foliage_taken_by(["tip", "south"]) == 70
  expect tree.foliage_taken_by(["trunk"]) == 100
}

test "foliage is counted once, in whatever order the cuts come" {
  tree = small_tree()
  expect tree.foliage_taken_by(["north", "twig"]) == 42.5
  expect tree.foliage_taken_by(["twig", "north"]) == 42.5
  expect tree.foliage_taken_by(["north", "north"]) == 42.5
}

test "a tree can have several stems" {
  var tree = small_tree()
  tree.add_branch("sucker", 5)
  expect tree.live_crown == 105
  expect tree.foliage_taken_by(["trunk"]) == 100
}

test "limbs that are measured together cost what each would alone" (
  shape: List<(u8?, u8)>,
  picks: List<u8>,
) {
  // Each branch is named for its position.
  var tree = stems(["0"])
  for at, (pick, foliage) in shape {
    parent = pick.map(chosen => "{Int(chosen) % (at + 1)}")
    tree.add_branch("{at + 1}", Amount.units(foliage), parent)
  }

  limbs = List.filled_by<Size>(shape.size + 1, at => at)
  cuts = picks.first_items(4).map(pick => limbs[Int(pick) % limbs.size])
  names = cuts.map(at => "{at}")
  remains = tree.remains_after(cuts, limbs)
  expect remains.taken == tree.foliage_taken_by(names)
  for at in limbs {
    expect remains.taken + remains.on_limbs[at] == tree.foliage_taken_by(names + ["{at}"])
  }
}
