import ./word_list { Vocabulary }

fn pair_of(one: Str, other: Str) -> Pair { Pair.of(one, other) else panic("the names differ") }

fn revisions_of(lists: [(Str, Str)]) -> Revisions {
  Map.of(lists, ((name, text)) => (Text(name), Revision.of(text)))
}

fn Results.compute_texts(
  edit self,
  pair: Pair,
  first: Str,
  second: Str,
  measure: Measure = :plain,
) {
  var vocabulary = Vocabulary.new(), ruler = Ruler.new()
  editions = [first, second].map(text => Edition.parse(text, edit vocabulary))
  @compute(edit ruler, pair, editions[0], editions[1], measure)
}

const hund = "dog\thund"
const hond = "dog\thond"
const koira = "dog\tkoira"

fn three_results() -> Results {
  var results = Results.new()
  results.compute_texts(pair_of("a", "b"), hund, hond)
  results.compute_texts(pair_of("a", "c"), hund, koira)
  results.compute_texts(pair_of("b", "c"), hond, koira)
  results
}

test "an edit leaves only its own pairs outstanding, and undoing it brings them back" {
  results = three_results()
  all = [pair_of("a", "b"), pair_of("a", "c"), pair_of("b", "c")]
  edited = revisions_of([("a", hund), ("b", "dog\thont"), ("c", koira)])
  expect results.outstanding(all, edited, :plain) == [all[0], all[2]]
  expect results.standing(all[0], edited) is :stale
  expect results.outstanding(all, revisions_of([("a", hund), ("b", hond), ("c", koira)]), :plain)
    == []
}

test "a corrected result does for a plain one, but not the other way round" {
  var results = three_results()
  all = [pair_of("a", "b"), pair_of("a", "c"), pair_of("b", "c")]
  results.compute_texts(all[0], hund, hond, :corrected)
  now = revisions_of([("a", hund), ("b", hond), ("c", koira)])
  expect results.outstanding(all, now, :plain) == []
  expect results.outstanding(all, now, :corrected) == [all[1], all[2]]
}

test "only a list that's at another revision is disputed" {
  results = three_results()
  expect results.disputed(revisions_of([("a", hund), ("b", hond), ("c", koira)])).is_empty()
  expect results.disputed(revisions_of([("a", hund), ("b", hund), ("c", koira)])) == Set.of(["b"])
}

test "two lists that trade contents aren't mistaken for each other" {
  traded = revisions_of([("a", hond), ("b", hund)])
  expect three_results().standing(pair_of("a", "b"), traded) is :stale
}

test "a new result replaces the old one, whichever way round the pair is named" {
  var results = three_results()
  results.compute_texts(pair_of("b", "a"), hund, hund)
  expect results.by_pair.size == 3
  expect results.is_current(pair_of("a", "b"), revisions_of([("a", hund), ("b", hund)]))
  expect not results.is_current(pair_of("a", "b"), revisions_of([("a", hund), ("b", hond)]))
}

test "a stale correction outlasts plain results, but not another correction" {
  var results = Results.new()
  (pair, original) = (pair_of("a", "b"), revisions_of([("a", hund), ("b", hond)]))
  results.compute_texts(pair, hund, hond, :corrected)
  for edited in [hund[..], koira[..]] {
    results.compute_texts(pair, hund, edited)
    now = revisions_of([("a", hund), ("b", edited)])
    expect results.is_done(pair, now, :plain) and not results.is_done(pair, now, :corrected)
    expect results.is_done(pair, original, :corrected)
    expect results.disputed(now) == Set.of(["b"])
  }

  results.compute_texts(pair, hund, koira, :corrected)
  expect results.standing(pair, original) is :stale
}

test "a removed language's results are dropped" {
  var results = three_results()
  results.keep_only(Set.of(["a", "c"]))
  expect results.by_pair.keys() == [pair_of("a", "c")]
}

test "a spare brings back a correction that a new one replaced, only if the edit is undone" {
  var results = Results.new()
  (pair, languages) = (pair_of("a", "b"), Set.of([Text("a"), "b"]))
  original = revisions_of([("a", hund), ("b", hond)])
  edited = revisions_of([("a", hund), ("b", koira)])
  results.compute_texts(pair, hund, hond, :corrected)
  spares = results.copy_stale_corrections(edited)
  measure = each(Measure.all)
  results.compute_texts(pair, hund, koira, measure)
  expect not results.restore(spares, edited, languages)

  // A plain result only set it aside.
  expect results.restore(spares, original, languages) == (measure is :corrected)
  expect results.is_done(pair, original, :corrected)
}

test "a spare brings back a removed language's correction, even if its list returns edited" {
  var results = Results.new()
  (pair, without_b) = (pair_of("a", "b"), revisions_of([("a", hund)]))
  results.compute_texts(pair, hund, hond, :corrected)
  spares = results.copy_stale_corrections(without_b)
  results.keep_only(Set.of(["a"]))
  expect not results.restore(spares, without_b, Set.of(["a"]))
  expect results.restore(spares, revisions_of([("a", hund), ("b", koira)]), Set.of(["a", "b"]))
  expect results.is_done(pair, revisions_of([("a", hund), ("b", hond)]), :corrected)
}
