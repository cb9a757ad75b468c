// trunk 0 ─┬─ north 30 ── tip 10 ── twig 2.5
//          └─ south 57.5
fn oak() -> Tree {
  var tree = Tree.new()
  tree.add_branch("trunk", 0)
  tree.add_branch("north", 30, "trunk")
  tree.add_branch("south", 57.5, "trunk")
  tree.add_branch("tip", 10, "north")
  tree.add_branch("twig", 2.5, "tip")
  tree
}

test "a cut takes everything that grows from the branch, and nothing else" {
  tree = oak()
  expect tree.live_crown == 100
  expect tree.foliage_taken_by([]) == 0
  expect tree.foliage_taken_by(["twig"]) == 2.5
  expect tree.foliage_taken_by(["north"]) == 42.5
  expect tree.foliage_taken_by(["tip", "south"]) == 70
  expect tree.foliage_taken_by(["trunk"]) == 100
}

test "foliage is counted once, in whatever order the cuts come" {
  tree = oak()
  expect tree.foliage_taken_by(["north", "twig"]) == 42.5
  expect tree.foliage_taken_by(["twig", "north"]) == 42.5
  expect tree.foliage_taken_by(["north", "north"]) == 42.5
}

test "a tree can have several stems" {
  var tree = oak()
  tree.add_branch("sucker", 5)
  expect tree.live_crown == 105
  expect tree.foliage_taken_by(["trunk"]) == 100
}

test "a wrong name is an error" {
  var tree = oak()
  expect tree.foliage_taken_by(["tip", "nroth"]) fails :unknown_branch("nroth")
  expect tree.add_branch("tip", 1, "south") fails :duplicate_branch("tip")
  expect tree.add_branch("loop", 1, "loop") fails :unknown_branch("loop")
  expect tree == oak()
}

test "a crown too large to count is an error" {
  var tree = oak()
  tree.add_branch("huge", max_foliage - 100)
  expect tree.add_branch("leaf", 0.01) fails :too_much_foliage
}

test "what was cut earlier costs nothing again" {
  var tree = oak()
  expect tree.cut(["tip", "twig"]) == 12.5
  expect tree.live_crown == 87.5
  expect tree.condition_of("twig") == :removed
  expect tree.foliage_taken_by(["tip", "twig"]) == 0
  expect tree.foliage_taken_by(["north"]) == 30
  expect tree.cut(["tip"]) == 0
}

test "a limb dies with its offshoots, and costs nothing to cut" {
  var tree = oak()
  _ = tree.cut(["twig"])
  tree.mark_dead("north")
  expect tree.live_crown == 57.5
  expect tree.condition_of("tip") == :dead and tree.condition_of("twig") == :removed
  expect tree.foliage_taken_by(["trunk"]) == 57.5
  expect tree.cut(["north"]) == 0
  expect tree.condition_of("tip") == :removed
}

test "a new estimate replaces the old one" {
  var tree = oak()
  tree.set_foliage("tip", 25)
  tree.set_foliage("south", 50)
  expect tree.live_crown == 107.5
  expect tree.foliage_taken_by(["north"]) == 57.5
  expect tree.set_foliage("tip", max_foliage) fails :too_much_foliage
}

test "nothing grows on dead wood or on a removed branch" {
  var tree = oak()
  tree.mark_dead("south")
  _ = tree.cut(["north"])
  expect tree.add_branch("sprout", 1, "south") fails :dead_branch("south")
  expect tree.set_foliage("south", 1) fails :dead_branch("south")
  expect tree.add_branch("sprout", 1, "twig") fails :removed_branch("twig")
  expect tree.set_foliage("twig", 1) fails :removed_branch("twig")
  expect tree.mark_dead("twig") fails :removed_branch("twig")
}

test "a list of cuts with a wrong name cuts nothing" {
  var tree = oak()
  expect tree.cut(["south", "nroth"]) fails :unknown_branch("nroth")
  expect tree == oak()
}
