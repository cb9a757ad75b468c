// Turns patterns, such as `sprout-*`, into the names of the branches that they cover. `Tree.expand`
// does that for a plan, and is proved. A NameIndex does it more quickly for a record's `cut` lines.
part of tree

// Puts the names that each pattern stands for in its place, in the order that the branches were
// added. A word that matches no branch at all is kept, so that a plan or a cut that has it is
// refused like any other misspelling. A pattern that matches only removed branches is an error.
pub fn Tree.expand(self, words: [Text]) -> List<Text> fails TreeError {
  claim fails == words.any(word => @is_spent(word))
  claim if succeeds { result == words.flat_map(word => @typed_out(word)) }

  // A branch's exact name is never a pattern, so a list of names stays as it is.
  claim if words.all(word => @has_branch(word)) { succeeds and result == words }

  // A misspelling is never dropped, and nothing else gives an unknown name.
  claim if succeeds {
    result.all(name => @has_branch(name))
      == words.all(word => @branches.any(branch => @covers(word, branch)))
  }

  // No pattern vanishes. Each stands for a branch that's still on the tree, or there's an error.
  claim if succeeds and result.all(name => @has_branch(name)) {
    every word in words {
      if @is_pattern(word) {
        @branches.any(branch => @covers(word, branch) and branch.condition != :removed)
      }
    }
  }

  // No branch that's still on the tree is missed, and none is taken that wasn't asked for.
  claim if succeeds {
    every branch in @branches {
      if branch.condition != :removed {
        result.has(branch.name) == words.any(word => @covers(word, branch))
      }
    }
  }

  words.flat_map(word => @names_for(word))
}

fn Tree.names_for(self, word: Str) -> List<Text> {
  claim fails == @is_spent(word)
  claim if succeeds { result == @typed_out(word) }
  claim if succeeds {
    every branch in @branches {
      if branch.condition != :removed { result.has(branch.name) == @covers(word, branch) }
    }
  }

  prefix = @prefix_of(word) else return [word]
  if not @has_name_with(prefix) { return [word] }
  names = @branches
    .filter(branch => branch.name.starts_with(prefix) and branch.condition != :removed)
    .map(branch => branch.name)
  if names.is_empty() { fail TreeError.spent_pattern(word) }
  names
}

// If a word is a pattern, returns all that comes before its last `*`. A branch's name never is one.
fn Tree.prefix_of(self, word: Str) -> Str? {
  claim (result is not none) == @is_pattern(word)
  claim if result is some(start) { start.bytes == word.bytes[..word.size - 1] }

  prefix = try word.strip_suffix("*")
  if @positions.has(word) { none } else { prefix }
}

fn Tree.has_name_with(self, prefix: Str) -> Bool {
  @branches.any(branch => branch.name.starts_with(prefix))
}

// Finds the branches for the patterns in a record's `cut` lines. `Tree.expand` looks at the whole
// tree for each pattern, which is too slow for a long record that has many of them.
//
// It follows one tree as it grows, and only catches up when it meets a pattern, so a record that
// has none pays nothing. Each of the tree's first `seen` names is waiting until a pattern matches
// it.
internal type NameIndex { waiting: SortedMap<Text, ()>, seen: Size }

internal fn NameIndex.new() -> NameIndex { NameIndex { waiting: SortedMap.new(), seen: 0 } }

// Returns names that make the same cut as `tree.expand(words)`, perhaps in another order. The
// caller has to cut them, as no later pattern will. It fails at the first pattern that matches
// nothing still on the tree.
internal fn NameIndex.take_cuts(edit self, tree: Tree, words: [Str]) -> List<Text> {
  var named = List<Text>(), matched = SortedMap.new<Text, ()>()
  for word in words {
    prefix = tree.prefix_of(word) else {
      named.push(word)
      continue
    }

    for name in take @take_standing(tree, prefix) { _ = matched.put(name, ()) }

    // An earlier pattern on this line may have taken all of this one's branches, which is allowed.
    var matches = with_prefix(matched.iter(), prefix)
    if matches.next() is not none { continue }
    if tree.has_name_with(prefix) { fail TreeError.spent_pattern(word) }

    // It matches no branch at all, so it's a misspelling. An earlier one on the line comes first.
    fail TreeError.unknown_branch(named.first_where(name => not tree.positions.has(name)) else word)
  }

  named + matched.keys()
}

// Takes out the waiting names that have this prefix, and returns those that are still on the tree.
fn NameIndex.take_standing(edit self, tree: Tree, prefix: Str) -> List<Text> {
  for branch in tree.branches[@seen..] { _ = @waiting.put(branch.name, ()) }
  @seen = tree.branches.size

  names = with_prefix(@waiting.iter(), prefix).map((name, _) => name)
  for name in names { _ = @waiting.remove(name) }
  names.filter(name => tree.condition_of(name) != :removed)
}

spec fn Tree.is_pattern(self, word: Str) -> Bool {
  word.bytes.last() == '*' and not @has_branch(word)
}

// Whether a word is this branch's name, or a pattern that it matches.
spec fn Tree.covers(self, word: Str, branch: Branch) -> Bool {
  if @is_pattern(word) {
    branch.name.bytes.starts_with(word.bytes[..word.size - 1])
  } else {
    branch.name == word
  }
}

// Whether a word is a pattern that matches some branches, all of which were removed.
spec fn Tree.is_spent(self, word: Str) -> Bool {
  @is_pattern(word)
    and @branches.any(branch => @covers(word, branch))
    and not @branches.any(branch => @covers(word, branch) and branch.condition != :removed)
}

// What the user would have typed in a word's place.
spec fn Tree.typed_out(self, word: Text) -> List<Text> {
  if @is_pattern(word) and @branches.any(branch => @covers(word, branch)) {
    @branches
      .filter(branch => @covers(word, branch) and branch.condition != :removed)
      .map(branch => branch.name)
  } else {
    [word]
  }
}
