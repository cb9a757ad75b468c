// trunk 0 ─┬─ north 30 ── tip 10 ── twig 2.5
//          └─ south 57.5
fn oak() -> Tree {
  var tree = Tree.new()
  tree.add_branch("trunk", 0)
  tree.add_branch("north", 30, "trunk")
  tree.add_branch("south", 57.5, "trunk")
  tree.add_branch("tip", 10, "north")
  tree.add_branch("twig", 2.5, "tip")
  tree
}

test "a cut takes everything that grows from the branch, and nothing else" {
  tree = oak()
  expect tree.live_crown == 100
  expect tree.foliage_taken_by([]) == 0
  expect tree.foliage_taken_by(["twig"]) == 2.5
  expect tree.foliage_taken_by(["north"]) == 42.5
  expect tree.foliage_taken_by(["tip", "south"]) == 70
  expect tree.foliage_taken_by(["trunk"]) == 100
}

test "foliage is counted once, in whatever order the cuts come" {
  tree = oak()
  expect tree.foliage_taken_by(["north", "twig"]) == 42.5
  expect tree.foliage_taken_by(["twig", "north"]) == 42.5
  expect tree.foliage_taken_by(["north", "north"]) == 42.5
}

test "a tree can have several stems" {
  var tree = oak()
  tree.add_branch("sucker", 5)
  expect tree.live_crown == 105
  expect tree.foliage_taken_by(["trunk"]) == 100
}

test "a wrong name is an error" {
  var tree = oak()
  expect tree.foliage_taken_by(["tip", "nroth"]) fails :unknown_branch("nroth")
  expect tree.add_branch("tip", 1, "south") fails :duplicate_branch("tip")
  expect tree.add_branch("loop", 1, "loop") fails :unknown_branch("loop")
  expect tree == oak()
}

test "a crown too large to count is an error" {
  var tree = oak()
  tree.add_branch("huge", max_foliage - 100)
  expect tree.add_branch("leaf", 0.01) fails :too_much_foliage
}

test "what was cut earlier costs nothing again" {
  var tree = oak()
  expect tree.cut(["tip", "twig"]) == 12.5
  expect tree.live_crown == 87.5
  expect tree.condition_of("twig") == :removed
  expect tree.foliage_taken_by(["tip", "twig"]) == 0
  expect tree.foliage_taken_by(["north"]) == 30
  expect tree.cut(["tip"]) == 0
}

test "a limb dies with its offshoots, and costs nothing to cut" {
  var tree = oak()
  _ = tree.cut(["twig"])
  tree.mark_dead("north")
  expect tree.live_crown == 57.5
  expect tree.condition_of("tip") == :dead and tree.condition_of("twig") == :removed
  expect tree.foliage_taken_by(["trunk"]) == 57.5
  expect tree.cut(["north"]) == 0
  expect tree.condition_of("tip") == :removed
}

test "a new estimate replaces the old one" {
  var tree = oak()
  tree.set_foliage("tip", 25)
  tree.set_foliage("south", 50)
  expect tree.live_crown == 107.5
  expect tree.foliage_taken_by(["north"]) == 57.5
  expect tree.set_foliage("tip", max_foliage) fails :too_much_foliage
}

test "nothing grows on dead wood or on a removed branch" {
  var tree = oak()
  tree.mark_dead("south")
  _ = tree.cut(["north"])
  expect tree.add_branch("sprout", 1, "south") fails :dead_branch("south")
  expect tree.set_foliage("south", 1) fails :dead_branch("south")
  expect tree.add_branch("sprout", 1, "twig") fails :removed_branch("twig")
  expect tree.set_foliage("twig", 1) fails :removed_branch("twig")
  expect tree.mark_dead("twig") fails :removed_branch("twig")
}

test "a list of cuts with a wrong name cuts nothing" {
  var tree = oak()
  expect tree.cut(["south", "nroth"]) fails :unknown_branch("nroth")
  expect tree == oak()
}

fn stems(names: [Text]) -> Tree {
  var tree = Tree.new()
  for name in names { tree.add_branch(name, 1) }
  tree
}

test "a pattern gives way to the names that begin with it, in the order that they were added" {
  tree = stems(["s-2", "limb", "s-10", "S-9", "s-", "s", "as-1", "s-1"])
  expect tree.expand(["s-*"]) == ["s-2", "s-10", "s-", "s-1"]
  expect tree.expand(["S*", "s-1", "s-1*", "limb"]) == ["S-9", "s-1", "s-10", "s-1", "limb"]
  expect oak().expand(["*"]) == ["trunk", "north", "south", "tip", "twig"]
  expect tree.expand([]) == []
}

test "a pattern covers dead wood, and skips what was removed" {
  var tree = oak()
  tree.mark_dead("south")
  _ = tree.cut(["tip"])
  expect tree.expand(["*"]) == ["trunk", "north", "south"]
  expect tree.expand(["s*"]) == ["south"]
  expect tree.expand(["t*", "tw*"]) fails :spent_pattern("tw*")
  expect tree.expand(["twig"]) == ["twig"]
}

test "a branch's own name is never a pattern, even once it's removed" {
  var tree = stems(["tag*", "tag*b", "tag2", "*"])
  expect tree.expand(["tag*", "*"]) == ["tag*", "*"]
  expect tree.expand(["tag**"]) == ["tag*", "tag*b"]

  _ = tree.cut(["tag*"])
  expect tree.expand(["tag*"]) == ["tag*"]
}

test "a word that matches no branch is refused as a misspelling" {
  word = each("nroth*", "North*", "*orth", "n*h", "n*h*", "north**", "nort", "")
  expect oak().foliage_taken_by(oak().expand(["t*", word])) fails :unknown_branch(word)
  expect Tree.new().expand(["*"]) == ["*"]
}

test "limbs that are measured together cost what each would alone" (
  shape: List<(u8?, u8)>,
  picks: List<u8>,
) {
  // Each branch is named for its position.
  var tree = stems(["0"])
  for at, (pick, foliage) in shape {
    parent = pick.map(chosen => "{Int(chosen) % (at + 1)}")
    tree.add_branch("{at + 1}", Amount.units(foliage), parent)
  }

  limbs = List.filled_by<Size>(shape.size + 1, at => at)
  cuts = picks.first_items(4).map(pick => limbs[Int(pick) % limbs.size])
  names = cuts.map(at => "{at}")
  remains = tree.remains_after(cuts, limbs)
  expect remains.taken == tree.foliage_taken_by(names)
  for at in limbs {
    expect remains.taken + remains.on_limbs[at] == tree.foliage_taken_by(names + ["{at}"])
  }
}
