// Unordered pairs of languages, and the blocks that workers share them out in.
//
// A language belongs to a group, and a block has all the pairs between two groups. So a few dozen
// lists are enough for a whole block. The group depends only on the language's name, which lets
// workers agree on the blocks without talking, even while languages come and go.
import bytes { Bytes }
import crc

// The names are kept in order, so a pair has only one spelling.
pub type Pair { pub readonly first: Text, pub readonly second: Text } where first < second

pub Pair is Bytes

pub fn Pair.of(one: Str, other: Str) -> Pair? {
  claim (result is none) == (one == other)
  claim if result is some(pair) { pair.has(one) and pair.has(other) }

  if one < other { return Pair { first: one, second: other } }
  if other < one { return Pair { first: other, second: one } }
  none
}

pub fn Pair.has(self, language: Str) -> Bool { @first == language or @second == language }

pub proof fn a_pair_is_the_same_either_way_round(one: Str, other: Str) {
  claim Pair.of(one, other) == Pair.of(other, one)
}

// Saved results are filed by block, so changing the groups would mean computing them all again.
const group_count = 16

type Group = Int where 0 <= it < group_count

fn group_of(language: Str) -> Group { Int(crc.crc32(0, language)) % group_count }

pub type Block { low: Group, high: Group } where low <= high

pub fn Block.all() -> List<Block> {
  var blocks = List<Block>()
  for low in 0..group_count {
    for high in low..group_count { blocks.push(Block { low, high }) }
  }

  blocks
}

pub fn Pair.block(self) -> Block {
  (one, other) = (group_of(@first), group_of(@second))
  Block { low: min(one, other), high: max(one, other) }
}

pub fn Block.name(self) -> Text { "{@low.hex(1)}{@high.hex(1)}" }

pub fn Block.number(self) -> Size { @low * group_count + @high }

pub fn Block.involves(self, language: Str) -> Bool {
  group = group_of(language)
  group == @low or group == @high
}

// Returns this block's pairs among these languages.
pub fn Block.pairs(self, languages: [Text]) -> List<Pair> {
  highs = languages.filter(language => group_of(language) == @high)
  var pairs = List<Pair>()
  for one in languages.filter(language => group_of(language) == @low) {
    for other in highs {
      // Within one group, the loops meet each pair twice.
      if @low == @high and other < one { continue }
      if Pair.of(one, other) is some(pair) { pairs.push(pair) }
    }
  }

  pairs
}
