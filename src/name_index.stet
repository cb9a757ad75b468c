// Finds the branches for the patterns in a record's `cut` lines. `Tree.expand` looks at the whole
// tree for each pattern, which is too slow for a long record that has many of them.
import sorted { SortedMap, with_prefix }
import ./tree { Tree }

// Follows one tree as it grows. It only catches up when it meets a pattern, so a record that has
// none pays nothing. Each of the tree's first `seen` names is waiting until a pattern matches it.
pub type NameIndex { waiting: SortedMap<Text, ()>, seen: Size }

pub fn NameIndex.new() -> NameIndex { NameIndex { waiting: SortedMap.new(), seen: 0 } }

// Returns names that make the same cut as `tree.expand(words)`, and are refused just when
// those are. They may be in another order. The caller has to cut them, as no later pattern will.
pub fn NameIndex.take_cuts(edit self, tree: Tree, words: [Str]) -> List<Text> {
  var named = List<Text>(), matched = SortedMap.new<Text, ()>()
  for word in words {
    prefix = tree.prefix_of(word) else {
      named.push(word)
      continue
    }

    for name in take @take_standing(tree, prefix) { _ = matched.put(name, ()) }

    // An earlier pattern on this line may have taken all of this one's branches. If it has none
    // there either, the line is wrong, and `expand` says how.
    var matches = with_prefix(matched.iter(), prefix)
    if matches.next() is none { return named + tree.expand([word]) }
  }

  named + matched.keys()
}

// Takes out the waiting names that have this prefix, and returns those that are still on the tree.
fn NameIndex.take_standing(edit self, tree: Tree, prefix: Str) -> List<Text> {
  for name in tree.names_from(@seen) {
    _ = @waiting.put(name, ())
    @seen += 1
  }

  names = with_prefix(@waiting.iter(), prefix).map((name, _) => name)
  for name in names { _ = @waiting.remove(name) }
  names.filter(name => tree.condition_of(name) != :removed)
}
