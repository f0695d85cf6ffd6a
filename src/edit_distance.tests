import random

fn distance(from: Str, to: Str) -> Int {
  var ruler = Ruler.new()
  ruler.measure(from.bytes.map(byte => Letter(byte)), to.bytes.map(byte => Letter(byte)))
}

expect distance("kitten", "sitting") == 3
expect distance("hund", "hound") == 1
expect distance("ab", "ba") == 2
expect distance("sol", "sol") == 0
expect distance("", "sol") == 3
expect distance("sol", "") == 3

// The definition, which takes exponential time.
fn by_definition(from: [Letter], to: [Letter]) -> Int {
  if from.is_empty() or to.is_empty() { return from.size + to.size }
  deleted = by_definition(from[1..], to) + 1
  inserted = by_definition(from, to[1..]) + 1
  replaced = by_definition(from[1..], to[1..]) + Int(from[0] != to[0])
  min(min(deleted, inserted), replaced)
}

type FewLetters = Letter where it < 3
type ShortWord = List<FewLetters> where it.size <= 6

test "one ruler agrees with the definition, pair after pair" (pairs: List<(ShortWord, ShortWord)>) {
  var ruler = Ruler.new()
  for (first, second) in pairs.first_items(5) {
    (from, to) = (first.map(letter => Letter(letter)), second.map(letter => Letter(letter)))
    expect ruler.measure(from, to) == by_definition(from, to)
  }
}

test "the two methods agree on words that fill the bits, or don't fit" (seed: u64) {
  var rng = random.new(seed), ruler = Ruler.new()
  for size in [1, 31, 32, 33, 63, 64, 65, 130] {
    from = List.filled_by(size, _ => Letter(rng.below(4)))
    to = List.filled_by(rng.below(140), _ => Letter(rng.below(6)))
    expect ruler.measure(from, to) == ruler.measure_by_rows(from, to)
    expect ruler.measure(to, from) == ruler.measure_by_rows(from, to)
  }
}
