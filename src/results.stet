// The results of comparing pairs, and the rule for which of them are current.
//
// Nothing ever marks a result as stale. It's tagged with the revisions that it was computed from,
// and it's current only while the lists are at those. So there's no moment at which an edit could
// be missed.
import bytes { Bytes }
import ./edit_distance { Ruler }
import ./edition { Edition, Revision }
import ./pairs { Pair }
import ./score { Measure, Score }

// The revision that each language's list is at now.
pub type Revisions = Map<Text, Revision>

data Tagged { first: Revision, second: Revision, score: Score }

// A pair is a key, so it has at most one result.
pub type Results { by_pair: Map<Pair, Tagged> = Map() }

pub Results is Bytes { is_saved = true }

pub type Standing = current(Score) | stale | new

pub fn Results.new() -> Results { Results {} }

pub fn Results.standing(self, pair: Pair, revisions: Revisions) -> Standing {
  claim (result is :new) == not @by_pair.has(pair)
  claim if @by_pair.get(pair) is some(saved) {
    (result is :current(_))
      == (revisions.get(pair.first) == saved.first and revisions.get(pair.second) == saved.second)
  }

  claim if result is :current(found) { found == @by_pair[pair].score }

  tagged = @by_pair.get(pair) else return :new
  if revisions.get(pair.first) != tagged.first { return :stale }
  if revisions.get(pair.second) != tagged.second { return :stale }
  :current(tagged.score)
}

pub fn Results.is_current(self, pair: Pair, revisions: Revisions) -> Bool {
  @standing(pair, revisions) is :current(_)
}

// A corrected result serves both measures.
pub fn Results.is_done(self, pair: Pair, revisions: Revisions, measure: Measure) -> Bool {
  claim if measure is :plain { result == @is_current(pair, revisions) }

  @standing(pair, revisions) is :current(saved) and saved.has(measure)
}

// Returns those of the pairs that need computing.
pub fn Results.outstanding(
  self,
  among: [Pair],
  revisions: Revisions,
  measure: Measure,
) -> List<Pair> {
  claim every pair in result { among.has(pair) and not @is_done(pair, revisions, measure) }
  claim every pair in among { @is_done(pair, revisions, measure) or result.has(pair) }

  among.filter(pair => not @is_done(pair, revisions, measure))
}

// Returns the languages that some result has at another revision. Either that result is stale, or
// the caller has missed an edit.
pub fn Results.disputed(self, believed: Revisions) -> Set<Text> {
  // Outside of these, the caller is right about the lists of every result that's really current.
  claim every pair: Pair, actual: Revisions {
    if @is_current(pair, actual) {
      (result.has(pair.first) or believed.get(pair.first) == actual.get(pair.first))
        and (result.has(pair.second) or believed.get(pair.second) == actual.get(pair.second))
    }
  }

  var languages = Set<Text>()
  for pair, tagged in @by_pair {
    if believed.get(pair.first) != tagged.first { _ = languages.add(pair.first) }
    if believed.get(pair.second) != tagged.second { _ = languages.add(pair.second) }
  }

  languages
}

// Compares the lists of the pair's first and second languages, and replaces the pair's result.
pub fn Results.compute(
  edit self,
  edit ruler: Ruler,
  pair: Pair,
  first: Edition,
  second: Edition,
  measure: Measure,
) {
  // The lists may have been edited while this ran. Whatever they're at by then, the result is
  // current only if it's the revisions that were compared.
  claim every now: Revisions {
    @is_current(pair, now)
      == (now.get(pair.first) == first.revision and now.get(pair.second) == second.revision)
  }

  claim every now: Revisions {
    if @standing(pair, now) is :current(saved) {
      saved.is_of(first.list, second.list) and saved.has(:corrected) == (measure is :corrected)
    }
  }

  claim every other: Pair {
    other == pair or @by_pair.get(other) == (old @by_pair).get(other)
  }

  @by_pair[pair] = Tagged {
    first: first.revision,
    second: second.revision,
    score: score.compare(edit ruler, first.list, second.list, measure),
  }
}

// Drops the results of languages that have been removed.
pub fn Results.keep_only(edit self, languages: Set<Text>) {
  claim every pair: Pair {
    if languages.has(pair.first) and languages.has(pair.second) {
      @by_pair.get(pair) == (old @by_pair).get(pair)
    } else {
      not @by_pair.has(pair)
    }
  }

  @by_pair.retain((pair, _) => languages.has(pair.first) and languages.has(pair.second))
}

pub fn Results.is_empty(self) -> Bool { @by_pair.is_empty() }

pub fn Results.has_corrections(self) -> Bool {
  @by_pair.any((_, tagged) => tagged.score.has(:corrected))
}

// Returns the corrected results that undoing an edit or a removal could make current again.
pub fn Results.stale_corrections(self, revisions: Revisions) -> Results {
  claim every pair: Pair {
    if @by_pair.get(pair) is some(tagged)
        and tagged.score.has(:corrected)
        and not @is_current(pair, revisions) {
      result.by_pair.get(pair) == tagged
    } else {
      not result.by_pair.has(pair)
    }
  }

  var stale = Results.new()
  for pair, tagged in @by_pair {
    if tagged.score.has(:corrected) and not @is_current(pair, revisions) {
      stale.by_pair[pair] = tagged
    }
  }

  stale
}

// Puts back those of the earlier results that are current. Returns whether that changed anything.
pub fn Results.restore(edit self, earlier: Results, revisions: Revisions) -> Bool {
  claim every pair: Pair {
    @by_pair.get(pair)
      == if earlier.is_current(pair, revisions) {
        earlier.by_pair.get(pair)
      } else {
        (old @by_pair).get(pair)
      }
  }

  claim result or identical(self, old self)

  var has_changed = false
  for pair, tagged in earlier.by_pair {
    if earlier.is_current(pair, revisions) and @by_pair.get(pair) != tagged {
      @by_pair[pair] = tagged
      has_changed = true
    }
  }

  has_changed
}

pub proof fn an_edit_makes_exactly_its_own_pairs_stale(
  results: Results,
  pair: Pair,
  edited: Text,
  before: Revisions,
  after: Revisions,
) {
  require after.get(edited) != before.get(edited)
  require every other: Text { other == edited or after.get(other) == before.get(other) }

  claim if pair.has(edited) and results.is_current(pair, before) {
    results.standing(pair, after) is :stale
  }

  claim if not pair.has(edited) {
    results.standing(pair, after) == results.standing(pair, before)
  }
}
