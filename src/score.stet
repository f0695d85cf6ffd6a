// Compares two word lists. A Score's distance is private to this module, so the only way to get
// one is through `verdict`, which withholds it if too few meanings are shared.
import bytes { Bytes }
import ./edit_distance { Ruler }
import ./word_list { Synonyms, WordList }

// From 0, for lists that are the same, to 1, for those that have nothing in common.
pub type Distance = Decimal(6)

// The fewest shared meanings that make a pair comparable.
pub type MinShared = Int where it >= 1, "has to be at least 1"

// The minimum isn't applied until a report is made, so changing it makes nothing stale.
pub type Score { pub readonly shared: Size, mean: Distance? }
  claim (@mean is none) == (@shared == 0)

pub Score is Bytes

pub type Verdict = distance(Distance) | incomparable

// Fractions of a word are counted in these parts. Every length up to 22 divides it, so the sums are
// exact for all but very long words, and don't depend on the order of the meanings.
const parts_per_word = 232_792_560

pub fn compare(edit ruler: Ruler, first: WordList, second: WordList) -> Score {
  claim result.shared == first.words.count((meaning, _) => second.words.has(meaning))

  var shared = 0, parts = 0
  for meaning, ours in first.words {
    theirs = second.words.get(meaning) else continue
    shared += 1
    parts += closest(edit ruler, ours, theirs)
  }

  Score { shared, mean: if shared == 0 { none } else { mean_distance(parts, shared) } }
}

// Returns the parts of the longer word that have to change, for the two synonyms that are closest.
fn closest(edit ruler: Ruler, ours: Synonyms, theirs: Synonyms) -> Int {
  var least = parts_per_word
  for our in ours {
    for their in theirs {
      least = min(least, ruler.measure(our, their) * parts_per_word / max(our.size, their.size))
    }
  }

  least
}

fn mean_distance(parts: Int, shared: Int) -> Distance {
  Distance.from_ratio(parts, parts_per_word * shared, :half_even) else panic("a mean is at most 1")
}

pub fn Score.verdict(self, min_shared: MinShared) -> Verdict {
  claim (result is :incomparable) == (@shared < min_shared)
  claim if result is :distance(distance) { @mean == distance }

  if @shared < min_shared { return :incomparable }
  :distance(@mean else panic("a shared meaning gives a mean"))
}

// Lists with no meaning in common never get a distance, whatever the minimum is.
pub proof fn strangers_have_no_distance(score: Score, min_shared: MinShared) {
  require score.shared == 0

  claim score.verdict(min_shared) is :incomparable
}
