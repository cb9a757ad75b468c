// The heart of a slow model that was written from the spec and README.md: a tree, its past cuts,
// and what each line of a record does to them. The model counts in whole hundredths, and nothing in
// this folder calls the real code, so that one slip can't change both.
import unicode

type Number = Decimal(2)

pub const most_foliage = 100_000_000_000_000

// `path` has the names from a branch's stem to itself.
pub data Wood {
  name: Text,
  path: List<Text>,
  foliage: Int,
  is_dead: Bool = false,
  is_gone: Bool = false,
}

pub data PastCut { season: Int, crown_before: Int, removed: Int }

// A line that would be a mistake if it had this number.
pub data Mistake { number: Int, line: Text }

// `lines` has the lines that were accepted, and `mistakes` has the others.
pub data Model {
  season: Int,
  wood: List<Wood> = [],
  past: List<PastCut> = [],
  lines: List<Text> = [],
  mistakes: List<Mistake> = [],
}

pub fn Wood.is_live(self) -> Bool { not @is_dead and not @is_gone }

pub fn Model.crown(self) -> Int {
  @wood.filter(wood => wood.is_live()).sum(wood => wood.foliage)
}

// Cuts, and measures how much smaller the crown is afterward.
pub fn Model.cut(edit self, cuts: [Text]) -> Int {
  before = @crown()
  for edit wood in @wood {
    if cuts.any(name => wood.path.has(name)) { wood.is_gone = true }
  }

  before - @crown()
}

pub fn Model.find(self, name: Str) -> Int? { @wood.find_where(wood => wood.name == name) }

pub fn Model.wood_named(self, name: Str) -> Wood {
  @wood[@find(name) else panic("a trial only cuts its own branches")]
}

// Turns a generated number into the name of a branch.
pub fn Model.pick(self, pick: u8) -> Text { @wood[Int(pick) % @wood.size].name }

// The names that the user would have typed without patterns. A word that stands for no branch stays
// as it is.
pub fn Model.typed(self, words: [Text]) -> List<Text> {
  var names = List<Text>()
  for word in words {
    family = @wood.filter(wood => {
      List
        .filled_by(wood.name.size + 1, end => end)
        .any(end => concat([wood.name.bytes[..end], "*"]) == word.bytes)
    })

    standing = family.filter(wood => not wood.is_gone).map(wood => wood.name)
    if @find(word) is not none or standing.is_empty() {
      names.push(word)
    } else {
      names += standing
    }
  }

  names
}

// Returns the model after one line of the record, or none if that line is a mistake.
pub fn Model.after(self, words: [Text]) -> Model? {
  if words is ["branch", new_name, ..] and not is_as_it_looks(new_name) { return none }

  var next = copy self
  match words {
    ["season", number] => {
      next.season = try number.to_int()
      if next.season < @season { return none }
    }
    ["branch", name, foliage] => {
      next.wood.push(Wood { name, path: [name], foliage: try foliage_in(foliage) })
    }
    ["branch", name, foliage, "on", parent_name] => {
      parent = @wood[try @find(parent_name)]
      if not parent.is_live() { return none }
      next.wood.push(Wood { name, path: parent.path + [name], foliage: try foliage_in(foliage) })
    }
    ["foliage", name, foliage] => {
      at = try @find(name)
      if not @wood[at].is_live() { return none }
      next.wood[at].foliage = try foliage_in(foliage)
    }
    ["dead", name] => {
      if @wood[try @find(name)].is_gone { return none }
      for edit wood in next.wood {
        if wood.path.has(name) { wood.is_dead = true }
      }
    }
    ["cut", _, ..] => {
      names = @typed(words[1..])
      if names.any(name => @find(name) is none) { return none }
      removed = next.cut(names)
      if removed > 0 {
        next.past.push(PastCut { season: @season, crown_before: @crown(), removed })
      }
    }
    else => return none
  }

  is_name_reused = Set.of(next.wood.map(wood => wood.name)).size < next.wood.size
  if is_name_reused or next.crown() > most_foliage { none } else { next }
}

// Adds a line to the record, or sets it aside if it's a mistake.
pub fn Model.write(edit self, line: Str) {
  if @after(line.words().map(word => Text(word))) is some(next) {
    self = next
    @lines.push(line)
  } else {
    @mistakes.push(Mistake { number: @lines.size + 1, line })
  }
}

// The first and last code of each run of white-space, control or default-ignorable characters.
const unseen_codes: List<(Int, Int)> = [
  (0, 0x20),
  (0x7f, 0xa0),
  (0xad, 0xad),
  (0x34f, 0x34f),
  (0x61c, 0x61c),
  (0x115f, 0x1160),
  (0x1680, 0x1680),
  (0x17b4, 0x17b5),
  (0x180b, 0x180f),
  (0x2000, 0x200f),
  (0x2028, 0x202f),
  (0x205f, 0x206f),
  (0x3000, 0x3000),
  (0x3164, 0x3164),
  (0xfe00, 0xfe0f),
  (0xfeff, 0xfeff),
  (0xffa0, 0xffa0),
  (0xfff0, 0xfff8),
  (0x1bca0, 0x1bca3),
  (0x1d173, 0x1d17a),
  (0xe0000, 0xe0fff),
]

fn is_as_it_looks(name: Str) -> Bool {
  name.char_list().all(char => not unseen_codes.any(((first, last)) => first <= Int(char) <= last))
    and unicode.nfc(unicode.nfd(name)) == name
}

fn foliage_in(word: Str) -> Int? {
  if word.bytes.find_last_where(byte => not byte.is_digit()) is some(at) {
    if word[at] == '.' and at + 3 < word.size { return none }
  }

  hundredths = (try Number.read(word)).units
  if 0 <= hundredths <= most_foliage { hundredths } else { none }
}

pub fn decimal(hundredths: Int) -> Text { "{hundredths / 100}.{(hundredths % 100).zero_pad(2)}" }
