// The Levenshtein distance: the fewest letters to insert, delete or replace to turn one word into
// another. A worker spends most of its time here.
import ./word_list { Letter }

part myers_proof

// The definition: the distance from the first `i` letters of `from` to the first `j` of `to`.
pub spec fn edits(from: [Letter], to: [Letter], i: Int, j: Int) -> Int {
  decreases max(i, 0) + max(j, 0)
  claim 0 <= result <= max(max(i, j), 0)

  if i <= 0 or j <= 0 { return max(max(i, j), 0) }
  deleted = edits(from, to, i - 1, j) + 1
  inserted = edits(from, to, i, j - 1) + 1
  replaced = edits(from, to, i - 1, j - 1) + Int(from.get(i - 1) != to.get(j - 1))
  min(min(deleted, inserted), replaced)
}

// Scratch space, so that measuring a pair of words allocates nothing.
pub type Ruler {
  // For each letter, a bit for each place where `from` has it.
  places: List<u64> = [],
  row: List<Int> = [],
}
  claim every bits in @places { bits == 0 }

pub fn Ruler.new() -> Ruler { Ruler {} }

pub fn Ruler.measure(edit self, from: [Letter], to: [Letter]) -> Int {
  claim result == edits(from, to, from.size, to.size)

  if 1 <= from.size <= 64 { @measure_by_bits(from, to) } else { @measure_by_rows(from, to) }
}

// Myers's algorithm (1999), in Hyyrö's form. Neighboring cells of the usual table differ by at most
// 1, so a whole column is two sets of bits: where it rises, and where it falls.
fn Ruler.measure_by_bits(edit self, from: [Letter], to: [Letter]) -> Int {
  require 1 <= from.size <= 64
  claim result == edits(from, to, from.size, to.size)

  for at, letter in from {
    invariant every done in 0..at { from[done] < @places.size }
    invariant every other, bits in @places { marks(bits, from, at, other) }

    if letter >= @places.size { @places.grow_to(letter + 1, 0) }
    @places[letter] |= u64(1) << at
  }

  var rises = ~u64(0), falls = u64(0)
  for column, letter in to {
    invariant is_column(rises, falls, from, to, column)

    matches = @places.get(letter) else 0  // The table only reaches letters that `from` has had.
    level = (((matches & rises) +% rises) ^ rises) | matches | falls
    rises_across = ((falls | ~(level | rises)) <<% 1) | 1
    falls_across = (rises & level) <<% 1
    spec step = Step { rises, falls, matches, level, rises_across, falls_across }
    rises = falls_across | ~(level | rises_across)
    falls = rises_across & level
    proof next_column(step, rises, falls, from, to, column)
  }

  for at, letter in from {
    invariant every other, bits in @places {
      bits == 0 or any left in at..from.size { from[left] == other }
    }

    @places[letter] = 0
  }

  // The last column starts at to.size, and the distance is at its end.
  used = ~u64(0) >> (64 - from.size)
  proof column_adds_up(rises, falls, from, to, to.size, from.size)
  to.size + Int((rises & used).count_ones()) - Int((falls & used).count_ones())
}

fn Ruler.measure_by_rows(edit self, from: [Letter], to: [Letter]) -> Int {
  claim result == edits(from, to, from.size, to.size)

  @row.clear()
  for size in 0..=to.size { @row.push(size) }

  // row[n] is the distance from the letters of `from` so far to the first n letters of `to`.
  for done, letter in from {
    invariant every n in 0..=to.size { @row[n] == edits(from, to, done, n) }

    var diagonal = @row[0]
    @row[0] += 1
    for at, other in to {
      invariant diagonal == edits(from, to, done, at)
      invariant every n in 0..=at { @row[n] == edits(from, to, done + 1, n) }

      // The rest of the row is still the previous letter's.
      invariant every n in at + 1..=to.size { @row[n] == edits(from, to, done, n) }

      above = @row[at + 1]
      @row[at + 1] = min(min(above, @row[at]) + 1, diagonal + Int(letter != other))
      diagonal = above
    }
  }

  @row[to.size]
}
