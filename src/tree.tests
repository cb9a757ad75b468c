// Trees for the tests in tree/.

// trunk 0 ─┬─ north 30 ── tip 10 ── twig 2.5
//          └─ south 57.5
fn small_tree() -> Tree {
  var tree = Tree.new()
  tree.add_branch("trunk", 0)
  tree.add_branch("north", 30, "trunk")
  tree.add_branch("south", 57.5, "trunk")
  tree.add_branch("tip", 10, "north")
  tree.add_branch("twig", 2.5, "tip")
  tree
}

fn stems(names: [Text]) -> Tree {
  var tree = Tree.new()
  for name in names { tree.add_branch(name, 1) }
  tree
}
