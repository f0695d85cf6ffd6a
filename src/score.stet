// Compares two word lists. A Score's distance is private to this module, so the only way to get
// one is through `verdict`, which withholds it if too few meanings are shared.
//
// A change to the measure makes saved results wrong, so raise `method` in store.stet with it.
import bytes { Bytes }
import ./edit_distance { Ruler, edits }
import ./word_list { Meaning, Synonyms, Word, WordList }

// A corrected distance is the plain one divided by the pair's chance level. That's the mean
// distance between their words for different shared meanings.
pub type Measure = plain | corrected

// It's 0 for lists that are the same. A plain one is at most 1, for those that have nothing in
// common. A corrected one is 1 for those that are as alike as chance makes them, and can be more.
pub type Distance = Decimal(6)

// The fewest shared meanings that make a pair comparable.
pub type MinShared = Int where it >= 1, "has to be at least 1"

// The minimum isn't applied until a report is made, so changing it makes nothing stale.
pub type Score {
  pub readonly shared: Size,
  mean: Distance?,
  correction: Verdict? = none,  // This is none if it wasn't computed.
}
  claim (@mean is none) == (@shared == 0)
  claim if @correction is some(:distance(_)) { @shared >= 2 }

pub Score is Bytes

pub type Verdict = distance(Distance) | incomparable

// Fractions of a word are counted in these parts. Every length up to 22 divides it, so the sums are
// exact for all but very long words, and don't depend on the order of the meanings.
const parts_per_word = 232_792_560

// The parts of the longer word that have to change, rounded down.
spec fn word_parts(our: Word, their: Word) -> Int {
  claim 0 <= result <= parts_per_word

  edits(our, their, our.size, their.size) * parts_per_word / max(our.size, their.size)
}

spec fn closest_parts(ours: Synonyms, theirs: Synonyms) -> Int {
  claim every our in ours {
    every their in theirs { result <= word_parts(our, their) }
  }

  claim any our in ours {
    any their in theirs { result == word_parts(our, their) }
  }

  ours.map(our => theirs.map(their => word_parts(our, their)).min() else 0).min() else 0
}

spec fn total_parts(entries: [MapEntry<Meaning, Synonyms>], second: WordList) -> Int {
  entries.sum(entry => {
    if second.words.get(entry.key) is some(theirs) { closest_parts(entry.value, theirs) } else { 0 }
  })
}

// The sum over every way to set a shared meaning in one list against a different one in the other.
spec fn total_chance_parts(first: WordList, second: WordList) -> Int {
  shared = first.words.keys().filter(meaning => second.words.has(meaning))
  shared.sum(one => shared.sum(other => mismatched_parts(first, one, second, other)))
}

spec fn mismatched_parts(first: WordList, one: Meaning, second: WordList, other: Meaning) -> Int {
  claim result >= 0

  ours = first.words.get(one) else return 0
  theirs = second.words.get(other) else return 0
  if one == other { 0 } else { closest_parts(ours, theirs) }
}

// The distance is this fraction to the nearest millionth.
spec fn is_nearest_to(distance: Distance, parts: Int, whole: Int) -> Bool {
  -whole <= 2 * (distance.units * whole - parts * 1_000_000) <= whole
}

// What README.md says of two lists' score.
pub spec fn Score.is_of(self, first: WordList, second: WordList) -> Bool {
  @shared == first.words.count((meaning, _) => second.words.has(meaning))
    and if @mean is some(mean) {
      is_nearest_to(mean, total_parts(first.words.entry_list(), second), parts_per_word * @shared)
    } else {
      @shared == 0
    }
    and if @correction is some(verdict) { verdict.corrects(first, second, @shared) }
}

// The plain distance is a mean of n terms and the chance level of n × (n − 1), so n cancels.
spec fn Verdict.corrects(self, first: WordList, second: WordList, shared: Int) -> Bool {
  parts = total_parts(first.words.entry_list(), second)
  chance = total_chance_parts(first, second)
  if shared < 2 or chance == 0 { return self is :incomparable }
  self is :distance(distance) and is_nearest_to(distance, parts * (shared - 1), chance)
}

// The parts are fine enough that rounding down loses nothing from words of a usual length.
pub proof fn usual_words_are_measured_exactly(our: Word, their: Word) {
  require our.size <= 22, their.size <= 22

  claim word_parts(our, their) * max(our.size, their.size)
      == edits(our, their, our.size, their.size) * parts_per_word by {
    cases max(our.size, their.size)
  }
}

pub fn compare(edit ruler: Ruler, first: WordList, second: WordList, measure: Measure) -> Score {
  claim result.shared == first.words.count((meaning, _) => second.words.has(meaning))
  claim result.is_of(first, second)
  claim if result.mean is some(mean) { 0 <= mean.units <= 1_000_000 }
  claim result.has(:corrected) == (measure is :corrected)

  var shared = 0, parts = 0
  for meaning, ours in first.words {
    invariant 0 <= parts <= parts_per_word * shared
    invariant parts + total_parts(_rest.entry_list(), second)
      == total_parts(first.words.entry_list(), second)

    theirs = second.words.get(meaning) else continue
    shared += 1
    parts += closest(edit ruler, ours, theirs)
  }

  Score {
    shared,
    mean: if shared == 0 { none } else { mean_distance(parts, shared) },
    correction: match measure {
      :plain => none
      :corrected => correct(parts, chance_parts(edit ruler, first, second), shared)
    },
  }
}

// An Int couldn't hold this sum for lists of 200,000 meanings.
fn chance_parts(edit ruler: Ruler, first: WordList, second: WordList) -> i128 {
  claim result == total_chance_parts(first, second)

  shared = first.words.keys().filter(meaning => second.words.has(meaning))
  their_words = shared.map(meaning => copy second.words[meaning])
  var parts: i128 = 0
  for done, one in shared {
    invariant parts
      == shared[..done].sum(it => shared.sum(other => mismatched_parts(first, it, second, other)))

    ours = first.words[one]
    spec parts_before = parts
    for at, other in shared {
      invariant parts
        == parts_before + shared[..at].sum(it => mismatched_parts(first, one, second, it))

      if one != other { parts += closest(edit ruler, ours, their_words[at]) }
    }
  }

  parts
}

fn correct(parts: Int, chance: i128, shared: Int) -> Verdict {
  if shared < 2 or chance == 0 { return :incomparable }
  millionths = (i128(parts) * (shared - 1)).mul_div(1_000_000, chance, :half_even)
  :distance(Distance.units(Int(millionths else panic("the chance level isn't 0"))))
}

// Returns the parts of the longer word that have to change, for the two synonyms that are closest.
fn closest(edit ruler: Ruler, ours: Synonyms, theirs: Synonyms) -> Int {
  claim result == closest_parts(ours, theirs)
  claim 0 <= result <= parts_per_word

  var least = parts_per_word
  for done, our in ours {
    // It's never below the true least, and never above any that it has tried.
    invariant closest_parts(ours, theirs) <= least <= parts_per_word
    invariant every earlier in ours[..done] {
      every their in theirs { least <= word_parts(earlier, their) }
    }

    spec least_before = least
    for at, their in theirs {
      invariant closest_parts(ours, theirs) <= least <= least_before
      invariant every earlier in theirs[..at] { least <= word_parts(our, earlier) }

      least = min(least, ruler.measure(our, their) * parts_per_word / max(our.size, their.size))
    }
  }

  least
}

fn mean_distance(parts: Int, shared: Int) -> Distance {
  claim if shared > 0 { is_nearest_to(result, parts, parts_per_word * shared) }
  claim if 0 <= parts <= parts_per_word * shared { 0 <= result.units <= 1_000_000 }

  Distance.from_ratio(parts, parts_per_word * shared, :half_even) else panic("a mean is at most 1")
}

pub fn Score.has(self, measure: Measure) -> Bool { measure is :plain or @correction is not none }

// Returns none if the score wasn't computed by this measure.
pub fn Score.verdict(self, measure: Measure, min_shared: MinShared) -> Verdict? {
  claim (result is none) == not @has(measure)
  claim if result is some(verdict) {
    (verdict is :incomparable)
      == (@shared < min_shared or (measure is :corrected and @correction is some(:incomparable)))
  }

  // Neither kind of distance stands in for the other.
  claim if result is some(:distance(distance)) {
    if measure is :plain { @mean == distance } else { @correction == result }
  }

  if not @has(measure) { return none }
  if @shared < min_shared { return :incomparable }
  match measure {
    :plain => :distance(@mean else panic("a shared meaning gives a mean"))
    :corrected => @correction
  }
}

// Lists with no meaning in common never get a distance, whatever the minimum is.
pub proof fn strangers_have_no_distance(score: Score, min_shared: MinShared) {
  require score.shared == 0

  claim score.verdict(:plain, min_shared) is some(:incomparable)
  claim score.verdict(:corrected, min_shared) is not some(:distance(_))
}

pub proof fn a_corrected_distance_needs_a_chance_level(
  score: Score,
  first: WordList,
  second: WordList,
  min_shared: MinShared,
) {
  require score.is_of(first, second)
  require score.shared < 2 or total_chance_parts(first, second) == 0

  claim score.verdict(:corrected, min_shared) is not some(:distance(_))
}
