// Unordered pairs of languages, and the blocks that workers share them out in.
//
// A language belongs to a group, and a block has all the pairs between two groups. So a few dozen
// lists are enough for a whole block. The group depends only on the language's name, which lets
// workers agree on the blocks without talking, even while languages come and go.
import bytes { Bytes }
import crc

// The names are kept in order, so a pair has only one spelling.
pub type Pair { pub readonly first: Text, pub readonly second: Text } where first < second

pub Pair is Bytes

pub fn Pair.of(one: Str, other: Str) -> Pair? {
  claim (result is none) == (one == other)
  claim if result is some(pair) { pair.has(one) and pair.has(other) }

  if one < other { return Pair { first: one, second: other } }
  if other < one { return Pair { first: other, second: one } }
  none
}

pub fn Pair.has(self, language: Str) -> Bool { @first == language or @second == language }

pub proof fn a_pair_is_the_same_either_way_round(one: Str, other: Str) {
  claim Pair.of(one, other) == Pair.of(other, one)
}

// Saved results are filed by block, so changing the groups would mean computing them all again.
const group_count = 16

type Group = Int where 0 <= it < group_count

fn group_of(language: Str) -> Group { Int(crc.crc32(0, language)) % group_count }

pub type Block { low: Group, high: Group } where low <= high

pub fn Block.all() -> List<Block> {
  claim every block: Block { result.has(block) }

  var blocks = List<Block>()
  for low in 0..group_count {
    for high in low..group_count {
      invariant every block: Block {
        block.low > low or (block.low == low and block.high >= high) or blocks.has(block)
      }

      blocks.push(Block { low, high })
    }
  }

  blocks
}

pub fn Pair.block(self) -> Block {
  claim result.involves(@first) and result.involves(@second)

  (one, other) = (group_of(@first), group_of(@second))
  Block { low: min(one, other), high: max(one, other) }
}

pub fn Block.name(self) -> Text { "{@low.hex(1)}{@high.hex(1)}" }

pub fn Block.number(self) -> Size { @low * group_count + @high }

// The number is the byte that a worker locks.
pub proof fn blocks_have_their_own_numbers(one: Block, other: Block) {
  claim (one.number() == other.number()) == (one == other)
}

pub fn Block.involves(self, language: Str) -> Bool {
  group = group_of(language)
  group == @low or group == @high
}

// Returns this block's pairs among these languages.
pub fn Block.pairs(self, languages: [Text]) -> List<Pair> {
  claim every pair: Pair {
    result.has(pair)
      == (pair.block() == self and languages.has(pair.first) and languages.has(pair.second))
  }

  claim if languages.all_distinct(name => name) { result.all_distinct(pair => pair) }

  lows = languages.filter(language => group_of(language) == @low)
  highs = languages.filter(language => group_of(language) == @high)
  spec is_distinct = languages.all_distinct(name => name)
  prove if is_distinct {
    lows.all_distinct(name => name) and highs.all_distinct(name => name)
  }

  var pairs = List<Pair>()
  for done, one in lows {
    invariant every pair: Pair {
      pairs.has(pair)
        == (pair.block() == self
          and lows[..done].has(pair.low_side())
          and highs.has(pair.high_side()))
    }

    invariant if is_distinct { pairs.all_distinct(pair => pair) }

    prove group_of(one) == @low
    prove if is_distinct { not lows[..done].has(one) }
    for at, other in highs {
      invariant every pair: Pair {
        pairs.has(pair)
          == (pair.block() == self
            and ((lows[..done].has(pair.low_side()) and highs.has(pair.high_side()))
              or (pair.low_side() == one and highs[..at].has(pair.high_side()))))
      }

      invariant if is_distinct { pairs.all_distinct(pair => pair) }

      prove group_of(other) == @high
      prove if is_distinct { not highs[..at].has(other) }
      prove every pair: Pair {
        (pair.block() == self and pair.low_side() == one and pair.high_side() == other)
          == (Pair.of(one, other) == pair and not (@low == @high and other < one))
      }

      // Within one group, the loops meet each pair twice.
      if @low == @high and other < one { continue }
      if Pair.of(one, other) is some(pair) { pairs.push(pair) }
    }
  }

  pairs
}

// A pair's two languages, in the order of their groups.
spec fn Pair.low_side(self) -> Text {
  if group_of(@first) <= group_of(@second) { @first } else { @second }
}

spec fn Pair.high_side(self) -> Text {
  if group_of(@first) <= group_of(@second) { @second } else { @first }
}
