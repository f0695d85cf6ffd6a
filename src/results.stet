// The results of comparing pairs, and the rule for which of them are current.
//
// Nothing ever marks a result as stale. It's tagged with the revisions that it was computed from,
// and it's current only while the lists are at those. So there's no moment at which an edit could
// be missed.
//
// A correction is slow to compute, and a stale one is current again if its lists get their old
// contents back. So stale corrections are protected in two ways, from different losses:
// - A plain result would replace one. It's *set aside* instead, and saved with the block, so the
//   edit can be undone at any later time.
// - A new correction does replace one, and removing a language drops all of its own. But the edit
//   or the removal may be undone before the block is saved. So a worker holds *spare* copies in
//   memory, until just after it has saved.
// Spares alone wouldn't outlast the save. And if every correction were set aside, a block would
// grow with each edit, and never be rid of a removed language.
import bytes { Bytes }
import ./edit_distance { Ruler }
import ./edition { Edition, Revision }
import ./pairs { Pair }
import ./score { Measure, Score }

// The revision that each language's list is at now.
pub type Revisions = Map<Text, Revision>

pub data Tagged { first: Revision, second: Revision, score: Score }

fn Tagged.is_from(self, first: Revision?, second: Revision?) -> Bool {
  first == @first and second == @second
}

// `by_pair` has each pair's latest result. If that's a plain one, `set_aside` has the pair's latest
// correction, if there is any.
pub type Results { by_pair: Map<Pair, Tagged> = Map(), set_aside: Map<Pair, Tagged> = Map() }
  // A pair's two results are from different contents, so they're never both current.
  claim every pair, aside in @set_aside {
    @by_pair.get(pair) is some(latest)
      and (latest.first != aside.first or latest.second != aside.second)
      and aside.score.has(:corrected)
      and not latest.score.has(:corrected)
  }

pub Results is Bytes { is_saved = true }

pub type Standing = current(Score) | stale | new

pub fn Results.new() -> Results { Results {} }

pub fn Results.standing(self, pair: Pair, revisions: Revisions) -> Standing {
  claim (result is :new) == not @by_pair.has(pair)

  // Just one saved result is from the lists as they are, and that's the answer, or else none is.
  spec latest_score = score_if_current(@by_pair.get(pair), pair, revisions)
  spec aside_score = score_if_current(@set_aside.get(pair), pair, revisions)
  claim if result is :current(found) {
    (latest_score == found and aside_score is none)
      or (latest_score is none and aside_score == found)
  } else {
    latest_score is none and aside_score is none
  }

  // A correction counts whenever its lists have the contents that it came from.
  claim if score_if_current(@correction(pair), pair, revisions) is some(corrected) {
    result == :current(corrected)
  }

  (first, second) = (revisions.get(pair.first), revisions.get(pair.second))
  latest = @by_pair.get(pair) else return :new
  if latest.is_from(first, second) { return :current(latest.score) }
  aside = @set_aside.get(pair) else return :stale
  if aside.is_from(first, second) { :current(aside.score) } else { :stale }
}

spec fn score_if_current(saved: Tagged?, pair: Pair, now: Revisions) -> Score? {
  tagged = saved else return none
  if now.get(pair.first) == tagged.first and now.get(pair.second) == tagged.second {
    tagged.score
  } else {
    none
  }
}

// Returns the pair's latest corrected result, current or not.
pub fn Results.correction(self, pair: Pair) -> Tagged? {
  latest = try @by_pair.get(pair)
  if latest.score.has(:corrected) { latest } else { @set_aside.get(pair) }
}

pub fn Results.is_current(self, pair: Pair, revisions: Revisions) -> Bool {
  @standing(pair, revisions) is :current(_)
}

// A corrected result serves both measures.
pub fn Results.is_done(self, pair: Pair, revisions: Revisions, measure: Measure) -> Bool {
  claim if measure is :plain { result == @is_current(pair, revisions) }
  claim if measure is :corrected {
    result == (score_if_current(@correction(pair), pair, revisions) is not none)
  }

  @standing(pair, revisions) is :current(saved) and saved.has(measure)
}

// Returns those of the pairs that need computing.
pub fn Results.outstanding(
  self,
  among: [Pair],
  revisions: Revisions,
  measure: Measure,
) -> List<Pair> {
  claim every pair in result { among.has(pair) and not @is_done(pair, revisions, measure) }
  claim every pair in among { @is_done(pair, revisions, measure) or result.has(pair) }

  among.filter(pair => not @is_done(pair, revisions, measure))
}

// Returns the languages that some result has at another revision. Either that result is stale, or
// the caller has missed an edit.
pub fn Results.disputed(self, believed: Revisions) -> Set<Text> {
  // Outside of these, the caller is right about the lists of every result that's really current.
  claim every pair: Pair, actual: Revisions {
    if @is_current(pair, actual) {
      (result.has(pair.first) or believed.get(pair.first) == actual.get(pair.first))
        and (result.has(pair.second) or believed.get(pair.second) == actual.get(pair.second))
    }
  }

  disputed_in(@by_pair, believed).union(disputed_in(@set_aside, believed))
}

fn disputed_in(results: Map<Pair, Tagged>, believed: Revisions) -> Set<Text> {
  claim every pair: Pair {
    if results.get(pair) is some(tagged) {
      (result.has(pair.first) or believed.get(pair.first) == tagged.first)
        and (result.has(pair.second) or believed.get(pair.second) == tagged.second)
    }
  }

  var languages = Set<Text>()
  for pair, tagged in results {
    if believed.get(pair.first) != tagged.first { _ = languages.add(pair.first) }
    if believed.get(pair.second) != tagged.second { _ = languages.add(pair.second) }
  }

  languages
}

// Compares the lists of the pair's first and second languages, and makes that its latest result.
pub fn Results.compute(
  edit self,
  edit ruler: Ruler,
  pair: Pair,
  first: Edition,
  second: Edition,
  measure: Measure,
) {
  require not (@correction(pair) is some(saved) and saved.is_from(first.revision, second.revision))

  // The lists may have been edited while this ran. Whatever they're at by then, the new result is
  // current only if it's the revisions that were compared. At any others, the pair has just the
  // correction that it had, unless this is a new one.
  claim every now: Revisions {
    if now.get(pair.first) == first.revision and now.get(pair.second) == second.revision {
      @standing(pair, now) is :current(saved)
        and saved.is_of(first.list, second.list)
        and saved.has(:corrected) == (measure is :corrected)
    } else if measure is :plain and (old self).is_done(pair, now, :corrected) {
      @standing(pair, now) == (old self).standing(pair, now)
    } else {
      @standing(pair, now) is :stale
    }
  }

  claim if measure is :plain { @correction(pair) == (old self).correction(pair) }
  claim every other: Pair { other == pair or @agrees_on(other, old self) }

  if measure is :corrected {
    _ = @set_aside.swap_remove(pair)
  } else if @correction(pair) is some(correction) {
    @set_aside[pair] = correction
  }

  @by_pair[pair] = Tagged {
    first: first.revision,
    second: second.revision,
    score: score.compare(edit ruler, first.list, second.list, measure),
  }
}

pub spec fn Results.agrees_on(self, pair: Pair, other: Results) -> Bool {
  @by_pair.get(pair) == other.by_pair.get(pair)
    and @set_aside.get(pair) == other.set_aside.get(pair)
}

// Drops the results of languages that have been removed.
pub fn Results.keep_only(edit self, languages: Set<Text>) {
  claim every pair: Pair {
    if languages.has(pair.first) and languages.has(pair.second) {
      @agrees_on(pair, old self)
    } else {
      not @by_pair.has(pair)
    }
  }

  @by_pair.retain((pair, _) => languages.has(pair.first) and languages.has(pair.second))
  @set_aside.retain((pair, _) => languages.has(pair.first) and languages.has(pair.second))
}

pub fn Results.has_corrections(self) -> Bool {
  not @set_aside.is_empty() or @by_pair.any((_, tagged) => tagged.score.has(:corrected))
}

// Copies of a block's stale corrections, from before a worker changed it. They're never saved.
pub type SpareCorrections { by_pair: Map<Pair, Tagged> }
  claim every _, spare in @by_pair { spare.score.has(:corrected) }

pub fn Results.copy_stale_corrections(self, revisions: Revisions) -> SpareCorrections {
  claim every pair: Pair {
    if @correction(pair) is some(tagged) and not @is_done(pair, revisions, :corrected) {
      result.by_pair.get(pair) == tagged
    } else {
      not result.by_pair.has(pair)
    }
  }

  var stale = Map<Pair, Tagged>()
  for pair, _ in @by_pair {
    if @correction(pair) is some(tagged) and not @is_done(pair, revisions, :corrected) {
      stale[pair] = tagged
    }
  }

  SpareCorrections { by_pair: stale }
}

pub spec fn SpareCorrections.get(self, pair: Pair) -> Tagged? { @by_pair.get(pair) }

pub fn SpareCorrections.is_empty(self) -> Bool { @by_pair.is_empty() }

// Returns the languages whose lists would have to change back for these to be current.
pub fn SpareCorrections.disputed(self, believed: Revisions) -> Set<Text> {
  claim every pair: Pair {
    if @get(pair) is some(spare) {
      (result.has(pair.first) or believed.get(pair.first) == spare.first)
        and (result.has(pair.second) or believed.get(pair.second) == spare.second)
    }
  }

  disputed_in(@by_pair, believed)
}

// Puts back the spares that are needed after all, and returns whether there were any.
pub fn Results.restore(
  edit self,
  spares: SpareCorrections,
  revisions: Revisions,
  languages: Set<Text>,
) -> Bool {
  claim every pair: Pair {
    if (old self).needs_spare(pair, spares, revisions, languages) {
      @correction(pair) == spares.get(pair)
    } else {
      @agrees_on(pair, old self)
    }
  }

  claim result or identical(self, old self)

  var has_changed = false
  for pair, spare in spares.by_pair {
    invariant every other: Pair {
      if not _rest.has(other) and (old self).needs_spare(other, spares, revisions, languages) {
        @correction(other) == spares.get(other)
      } else {
        @agrees_on(other, old self)
      }
    }

    if @needs_spare(pair, spares, revisions, languages) {
      _ = @set_aside.swap_remove(pair)
      @by_pair[pair] = spare
      has_changed = true
    }
  }

  has_changed
}

// A spare is needed if its original was lost to an edit or a removal that has since been undone.
// An original that was only set aside isn't lost.
fn Results.needs_spare(
  self,
  pair: Pair,
  spares: SpareCorrections,
  revisions: Revisions,
  languages: Set<Text>,
) -> Bool {
  spare = spares.by_pair.get(pair) else return false
  if @correction(pair) == spare { return false }
  spare.is_from(revisions.get(pair.first), revisions.get(pair.second))
    or (not @by_pair.has(pair) and languages.has(pair.first) and languages.has(pair.second))
}

pub proof fn an_edit_makes_exactly_its_own_pairs_stale(
  results: Results,
  pair: Pair,
  edited: Text,
  before: Revisions,
  after: Revisions,
) {
  require after.get(edited) != before.get(edited)
  require every other: Text { other == edited or after.get(other) == before.get(other) }

  // The exception is an edit that goes back to the contents of the pair's other result.
  claim if pair.has(edited) and results.is_current(pair, before) {
    results.standing(pair, after) is :stale
      or (score_if_current(results.by_pair.get(pair), pair, before) is not none
        and score_if_current(results.set_aside.get(pair), pair, after) is not none)
      or (score_if_current(results.set_aside.get(pair), pair, before) is not none
        and score_if_current(results.by_pair.get(pair), pair, after) is not none)
  }

  claim if not pair.has(edited) {
    results.standing(pair, after) == results.standing(pair, before)
  }
}
