// Compares two word lists. A Score's distance is private to this module, so the only way to get
// one is through `verdict`, which withholds it if too few meanings are shared.
//
// A change to the measure makes saved results wrong, so raise `method` in store.stet with it.
import bytes { Bytes }
import ./edit_distance { Ruler, edits }
import ./word_list { Meaning, Synonyms, Word, WordList }

// From 0, for lists that are the same, to 1, for those that have nothing in common.
pub type Distance = Decimal(6)

// The fewest shared meanings that make a pair comparable.
pub type MinShared = Int where it >= 1, "has to be at least 1"

// The minimum isn't applied until a report is made, so changing it makes nothing stale.
pub type Score { pub readonly shared: Size, mean: Distance? }
  claim (@mean is none) == (@shared == 0)

pub Score is Bytes

pub type Verdict = distance(Distance) | incomparable

// Fractions of a word are counted in these parts. Every length up to 22 divides it, so the sums are
// exact for all but very long words, and don't depend on the order of the meanings.
const parts_per_word = 232_792_560

// The parts of the longer word that have to change, rounded down.
spec fn word_parts(our: Word, their: Word) -> Int {
  claim 0 <= result <= parts_per_word

  edits(our, their, our.size, their.size) * parts_per_word / max(our.size, their.size)
}

spec fn closest_parts(ours: Synonyms, theirs: Synonyms) -> Int {
  claim every our in ours {
    every their in theirs { result <= word_parts(our, their) }
  }

  claim any our in ours {
    any their in theirs { result == word_parts(our, their) }
  }

  ours.map(our => theirs.map(their => word_parts(our, their)).min() else 0).min() else 0
}

spec fn total_parts(entries: [MapEntry<Meaning, Synonyms>], second: WordList) -> Int {
  entries.sum(entry => {
    if second.words.get(entry.key) is some(theirs) { closest_parts(entry.value, theirs) } else { 0 }
  })
}

// The distance is this fraction to the nearest millionth.
spec fn is_nearest_to(distance: Distance, parts: Int, whole: Int) -> Bool {
  -whole <= 2 * (distance.units * whole - parts * 1_000_000) <= whole
}

// What README.md says of two lists' score.
pub spec fn Score.is_of(self, first: WordList, second: WordList) -> Bool {
  @shared == first.words.count((meaning, _) => second.words.has(meaning))
    and if @mean is some(mean) {
      is_nearest_to(mean, total_parts(first.words.entry_list(), second), parts_per_word * @shared)
    } else {
      @shared == 0
    }
}

// The parts are fine enough that rounding down loses nothing from words of a usual length.
pub proof fn usual_words_are_measured_exactly(our: Word, their: Word) {
  require our.size <= 22, their.size <= 22

  claim word_parts(our, their) * max(our.size, their.size)
      == edits(our, their, our.size, their.size) * parts_per_word by {
    cases max(our.size, their.size)
  }
}

pub fn compare(edit ruler: Ruler, first: WordList, second: WordList) -> Score {
  claim result.shared == first.words.count((meaning, _) => second.words.has(meaning))
  claim result.is_of(first, second)
  claim if result.mean is some(mean) { 0 <= mean.units <= 1_000_000 }

  var shared = 0, parts = 0
  for meaning, ours in first.words {
    invariant 0 <= parts <= parts_per_word * shared
    invariant parts + total_parts(_rest.entry_list(), second)
      == total_parts(first.words.entry_list(), second)

    theirs = second.words.get(meaning) else continue
    shared += 1
    parts += closest(edit ruler, ours, theirs)
  }

  Score { shared, mean: if shared == 0 { none } else { mean_distance(parts, shared) } }
}

// Returns the parts of the longer word that have to change, for the two synonyms that are closest.
fn closest(edit ruler: Ruler, ours: Synonyms, theirs: Synonyms) -> Int {
  claim result == closest_parts(ours, theirs)
  claim 0 <= result <= parts_per_word

  var least = parts_per_word
  for done, our in ours {
    // It's never below the true least, and never above any that it has tried.
    invariant closest_parts(ours, theirs) <= least <= parts_per_word
    invariant every earlier in ours[..done] {
      every their in theirs { least <= word_parts(earlier, their) }
    }

    spec least_before = least
    for at, their in theirs {
      invariant closest_parts(ours, theirs) <= least <= least_before
      invariant every earlier in theirs[..at] { least <= word_parts(our, earlier) }

      least = min(least, ruler.measure(our, their) * parts_per_word / max(our.size, their.size))
    }
  }

  least
}

fn mean_distance(parts: Int, shared: Int) -> Distance {
  claim if shared > 0 { is_nearest_to(result, parts, parts_per_word * shared) }
  claim if 0 <= parts <= parts_per_word * shared { 0 <= result.units <= 1_000_000 }

  Distance.from_ratio(parts, parts_per_word * shared, :half_even) else panic("a mean is at most 1")
}

pub fn Score.verdict(self, min_shared: MinShared) -> Verdict {
  claim (result is :incomparable) == (@shared < min_shared)
  claim if result is :distance(distance) { @mean == distance }

  if @shared < min_shared { return :incomparable }
  :distance(@mean else panic("a shared meaning gives a mean"))
}

// Lists with no meaning in common never get a distance, whatever the minimum is.
pub proof fn strangers_have_no_distance(score: Score, min_shared: MinShared) {
  require score.shared == 0

  claim score.verdict(min_shared) is :incomparable
}
