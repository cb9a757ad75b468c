// trunk 0 ─┬─ north 30 ── tip 10 ── twig 2.5
//          └─ south 57.5
fn oak() -> Tree {
  var tree = Tree.new()
  tree.add_branch("trunk", 0)
  tree.add_branch("north", 30, "trunk")
  tree.add_branch("south", 57.5, "trunk")
  tree.add_branch("tip", 10, "north")
  tree.add_branch("twig", 2.5, "tip")
  tree
}

test "a cut takes everything that grows from the branch, and nothing else" {
  tree = oak()
  expect tree.live_crown == 100
  expect tree.foliage_taken_by([]) == 0
  expect tree.foliage_taken_by(["twig"]) == 2.5
  expect tree.foliage_taken_by(["north"]) == 42.5
  expect tree.foliage_taken_by(["tip", "south"]) == 70
  expect tree.foliage_taken_by(["trunk"]) == 100
}

test "foliage is counted once, in whatever order the cuts come" {
  tree = oak()
  expect tree.foliage_taken_by(["north", "twig"]) == 42.5
  expect tree.foliage_taken_by(["twig", "north"]) == 42.5
  expect tree.foliage_taken_by(["north", "north"]) == 42.5
}

test "a tree can have several stems" {
  var tree = oak()
  tree.add_branch("sucker", 5)
  expect tree.live_crown == 105
  expect tree.foliage_taken_by(["trunk"]) == 100
}

test "a wrong name is an error" {
  var tree = oak()
  expect tree.foliage_taken_by(["tip", "nroth"]) fails :unknown_branch("nroth")
  expect tree.add_branch("tip", 1, "south") fails :duplicate_branch("tip")
  expect tree.add_branch("loop", 1, "loop") fails :unknown_branch("loop")
  expect tree == oak()
}

test "a crown too large to count is an error" {
  var tree = oak()
  tree.add_branch("huge", max_foliage - 100)
  expect tree.add_branch("leaf", 0.01) fails :too_much_foliage
}
