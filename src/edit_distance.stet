// The Levenshtein distance: the fewest letters to insert, delete or replace to turn one word into
// another.
import ./word_list { Letter }

// Scratch space, so that measuring a pair of words allocates nothing.
pub type Ruler { row: List<Int> = [] }

pub fn Ruler.new() -> Ruler { Ruler {} }

pub fn Ruler.measure(edit self, from: [Letter], to: [Letter]) -> Int {
  @row.clear()
  for size in 0..=to.size { @row.push(size) }

  // row[n] is the distance from the letters of `from` so far to the first n letters of `to`.
  for letter in from {
    var diagonal = @row[0]
    @row[0] += 1
    for at, other in to {
      above = @row[at + 1]
      @row[at + 1] = min(min(above, @row[at]) + 1, diagonal + Int(letter != other))
      diagonal = above
    }
  }

  @row[to.size]
}
