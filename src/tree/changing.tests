test "a wrong name is an error" {
  var tree = small_tree()
  expect tree.foliage_taken_by(["tip", "nroth"]) fails :unknown_branch("nroth")
  expect tree.add_branch("tip", 1, "south") fails :duplicate_branch("tip")
  expect tree.add_branch("loop", 1, "loop") fails :unknown_branch("loop")
  expect tree == small_tree()
}

test "a crown too large to count is an error" {
  var tree = small_tree()
  tree.add_branch("huge", max_foliage - 100)
  expect tree.add_branch("leaf", 0.01) fails :too_much_foliage
}

test "what was cut earlier costs nothing again" {
  var tree = small_tree()
  expect tree.cut(["tip", "twig"]) == 12.5
  expect tree.live_crown == 87.5
  expect tree.condition_of("twig") == :removed
  expect tree.foliage_taken_by(["tip", "twig"]) == 0
  expect tree.foliage_taken_by(["north"]) == 30
  expect tree.cut(["tip"]) == 0
}

test "a limb dies with its offshoots, and costs nothing to cut" {
  var tree = small_tree()
  _ = tree.cut(["twig"])
  tree.mark_dead("north")
  expect tree.live_crown == 57.5
  expect tree.condition_of("tip") == :dead and tree.condition_of("twig") == :removed
  expect tree.foliage_taken_by(["trunk"]) == 57.5
  expect tree.cut(["north"]) == 0
  expect tree.condition_of("tip") == :removed
}

test "a new estimate replaces the old one" {
  var tree = small_tree()
  tree.set_foliage("tip", 25)
  tree.set_foliage("south", 50)
  expect tree.live_crown == 107.5
  expect tree.foliage_taken_by(["north"]) == 57.5
  expect tree.set_foliage("tip", max_foliage) fails :too_much_foliage
}

test "nothing grows on dead wood or on a removed branch" {
  var tree = small_tree()
  tree.mark_dead("south")
  _ = tree.cut(["north"])
  expect tree.add_branch("sprout", 1, "south") fails :dead_branch("south")
  expect tree.set_foliage("south", 1) fails :dead_branch("south")
  expect tree.add_branch("sprout", 1, "twig") fails :removed_branch("twig")
  expect tree.set_foliage("twig", 1) fails :removed_branch("twig")
  expect tree.mark_dead("twig") fails :removed_branch("twig")
}

test "a list of cuts with a wrong name cuts nothing" {
  var tree = small_tree()
  expect tree.cut(["south", "nroth"]) fails :unknown_branch("nroth")
  expect tree == small_tree()
}
