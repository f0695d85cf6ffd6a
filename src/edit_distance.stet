// The Levenshtein distance: the fewest letters to insert, delete or replace to turn one word into
// another. A worker spends most of its time here.
import ./word_list { Letter }

// Scratch space, so that measuring a pair of words allocates nothing.
pub type Ruler {
  // For each letter, a bit for each place where `from` has it. They're all 0 between calls.
  places: List<u64> = [],
  row: List<Int> = [],
}

pub fn Ruler.new() -> Ruler { Ruler {} }

pub fn Ruler.measure(edit self, from: [Letter], to: [Letter]) -> Int {
  if 1 <= from.size <= 64 { @measure_by_bits(from, to) } else { @measure_by_rows(from, to) }
}

// Myers's algorithm (1999), in Hyyrö's form. Neighboring cells of the usual table differ by at most
// 1, so a whole column is two sets of bits: where it rises, and where it falls.
fn Ruler.measure_by_bits(edit self, from: [Letter], to: [Letter]) -> Int {
  require 1 <= from.size <= 64

  for at, letter in from {
    if letter >= @places.size { @places.grow_to(letter + 1, 0) }
    @places[letter] |= u64(1) << at
  }

  var rises = ~u64(0), falls = u64(0)
  for letter in to {
    matches = @places.get(letter) else 0  // The table only reaches letters that `from` has had.
    level = (((matches & rises) +% rises) ^ rises) | matches | falls
    rises_across = ((falls | ~(level | rises)) <<% 1) | 1
    falls_across = (rises & level) <<% 1
    rises = falls_across | ~(level | rises_across)
    falls = rises_across & level
  }

  for letter in from { @places[letter] = 0 }

  // The last column starts at to.size, and the distance is at its end.
  used = ~u64(0) >> (64 - from.size)
  to.size + Int((rises & used).count_ones()) - Int((falls & used).count_ones())
}

fn Ruler.measure_by_rows(edit self, from: [Letter], to: [Letter]) -> Int {
  @row.clear()
  for size in 0..=to.size { @row.push(size) }

  // row[n] is the distance from the letters of `from` so far to the first n letters of `to`.
  for letter in from {
    var diagonal = @row[0]
    @row[0] += 1
    for at, other in to {
      above = @row[at + 1]
      @row[at + 1] = min(min(above, @row[at]) + 1, diagonal + Int(letter != other))
      diagonal = above
    }
  }

  @row[to.size]
}
