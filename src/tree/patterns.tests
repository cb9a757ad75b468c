test "a pattern gives way to the names that begin with it, in the order that they were added" {
  tree = stems(["s-2", "limb", "s-10", "S-9", "s-", "s", "as-1", "s-1"])
  expect tree.expand(["s-*"]) == ["s-2", "s-10", "s-", "s-1"]
  expect tree.expand(["S*", "s-1", "s-1*", "limb"]) == ["S-9", "s-1", "s-10", "s-1", "limb"]
  expect small_tree().expand(["*"]) == ["trunk", "north", "south", "tip", "twig"]
  expect tree.expand([]) == []
}

test "a pattern covers dead wood, and skips what was removed" {
  var tree = small_tree()
  tree.mark_dead("south")
  _ = tree.cut(["tip"])
  expect tree.expand(["*"]) == ["trunk", "north", "south"]
  expect tree.expand(["s*"]) == ["south"]
  expect tree.expand(["t*", "tw*"]) fails :spent_pattern("tw*")
  expect tree.expand(["twig"]) == ["twig"]
}

test "a branch's own name is never a pattern, even once it's removed" {
  var tree = stems(["tag*", "tag*b", "tag2", "*"])
  expect tree.expand(["tag*", "*"]) == ["tag*", "*"]
  expect tree.expand(["tag**"]) == ["tag*", "tag*b"]

  _ = tree.cut(["tag*"])
  expect tree.expand(["tag*"]) == ["tag*"]
}

test "a word that matches no branch is refused as a misspelling" {
  word = each("nroth*", "North*", "*orth", "n*h", "n*h*", "north**", "nort", "")
  expect small_tree().foliage_taken_by(small_tree().expand(["t*", word])) fails :unknown_branch(
    word
  )
  expect Tree.new().expand(["*"]) == ["*"]
}
