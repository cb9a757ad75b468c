// Finds the branches for the patterns in a record's `cut` lines. `Tree.expand` looks at the whole
// tree for each pattern, which is too slow for a long record that has many of them.
import sorted { SortedMap, with_prefix }
import ./tree { Tree }

// Follows one tree as it grows. It only catches up when it meets a pattern, so a record that has
// none pays nothing. Each name is handed out once, and then moves from `waiting` to `handed_out`.
pub type NameIndex { waiting: SortedMap<Text, ()>, handed_out: SortedMap<Text, ()> }

pub fn NameIndex.new() -> NameIndex {
  NameIndex { waiting: SortedMap.new(), handed_out: SortedMap.new() }
}

// Returns names that make the same cut as `tree.expand(words)`. They may be in another order, and
// some may have been removed already. The caller has to cut them, as no later pattern will.
pub fn NameIndex.take_cuts(edit self, tree: Tree, words: [Str]) -> List<Text> {
  words.flat_map(word => @take_names(tree, word))
}

fn NameIndex.take_names(edit self, tree: Tree, word: Str) -> List<Text> {
  prefix = tree.prefix_of(word) else return [word]
  for name in tree.names_from(@waiting.size + @handed_out.size) { _ = @waiting.put(name, ()) }

  names = with_prefix(@waiting.iter(), prefix).map((name, _) => name)
  for name in names {
    _ = @waiting.remove(name)
    _ = @handed_out.put(name, ())
  }

  var matches = with_prefix(@handed_out.iter(), prefix)
  if matches.next() is none { [word] } else { names }
}
