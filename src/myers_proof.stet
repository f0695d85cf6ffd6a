// Why measure_by_bits gives the edit distance. Nothing here is compiled.
//
// Think of the usual table, whose cell (i, j) is `edits(from, to, i, j)`. Bit i of a word is about
// row i, or about the step down from it.
part of edit_distance

spec fn bit(word: u64, at: Int) -> Int { Int(has_bit(word, at)) }

// The bits are those of the first `size` places in `from` that have this letter.
spec fn marks(bits: u64, from: [Letter], size: Int, letter: Int) -> Bool {
  every at in 0..64 {
    has_bit(bits, at) == (at < size and at < from.size and from[at] == letter)
  }
}

// The bits say where column j goes up or down by 1, from each row to the next.
spec fn is_column(rises: u64, falls: u64, from: [Letter], to: [Letter], j: Int) -> Bool {
  rises & falls == 0 and every i in 0..from.size {
    edits(from, to, i + 1, j) - edits(from, to, i, j) == bit(rises, i) - bit(falls, i)
  }
}

// The words that one pass of the loop starts from and works out.
data Step { rises: u64, falls: u64, matches: u64, level: u64, rises_across: u64, falls_across: u64 }

// `rises` and `falls` are what the pass ends with. The addition in `level` has one job, which is to
// carry `falls_across` down the column, so here it's stated that way.
spec fn is_step(step: Step, rises: u64, falls: u64) -> Bool {
  step.rises & step.falls == 0
    and step.level == step.matches | step.falls | step.falls_across
    and step.rises_across == ((step.falls | ~(step.level | step.rises)) <<% 1) | 1
    and step.falls_across == (step.rises & step.level) <<% 1
    and rises == step.falls_across | ~(step.level | step.rises_across)
    and falls == step.rises_across & step.level
}

// At each bit, the pass follows the definition. These are differences from cell (i, j).
proof fn one_cell(step: Step, rises: u64, falls: u64, i: Int) {
  require is_step(step, rises, falls), 0 <= i < 64

  spec down = bit(step.rises, i) - bit(step.falls, i)
  spec across = bit(step.rises_across, i) - bit(step.falls_across, i)
  spec diagonal = min(min(down, across) + 1, 1 - bit(step.matches, i))
  claim bit(rises, i) - bit(falls, i) == diagonal - across by bits
  claim i == 63
    or bit(step.rises_across, i + 1) - bit(step.falls_across, i + 1) == diagonal - down by bits
}

// So it's right at row i, by induction from the top.
proof fn across_row(
  step: Step,
  rises: u64,
  falls: u64,
  from: [Letter],
  to: [Letter],
  j: Int,
  i: Int,
) {
  require is_step(step, rises, falls), 0 <= j < to.size, 0 <= i < from.size <= 64
  require is_column(step.rises, step.falls, from, to, j),
    marks(step.matches, from, from.size, to[j])
  decreases i

  claim edits(from, to, i, j + 1) - edits(from, to, i, j)
    == bit(step.rises_across, i) - bit(step.falls_across, i)
  claim edits(from, to, i + 1, j + 1) - edits(from, to, i, j + 1) == bit(rises, i) - bit(falls, i)

  if i > 0 {
    across_row(step, rises, falls, from, to, j, i - 1)
    one_cell(step, rises, falls, i - 1)
  }

  // The step across row i, which came from the cell above, gives the step down from it.
  one_cell(step, rises, falls, i)
}

proof fn next_column(step: Step, rises: u64, falls: u64, from: [Letter], to: [Letter], j: Int) {
  require is_step(step, rises, falls), 0 <= j < to.size, from.size <= 64
  require is_column(step.rises, step.falls, from, to, j),
    marks(step.matches, from, from.size, to[j])

  claim is_column(rises, falls, from, to, j + 1)

  prove every i in 0..from.size {
    edits(from, to, i + 1, j + 1) - edits(from, to, i, j + 1) == bit(rises, i) - bit(falls, i)
  } by {
    across_row(step, rises, falls, from, to, j, i)
  }
}

// Counts the lowest `size` bits that are set.
spec fn ones(word: u64, size: Int) -> Int {
  if size < 1 or size > 64 { 0 } else { (word & (~u64(0) >> (64 - size))).count_ones() }
}

proof fn one_more_bit(word: u64, size: Int) {
  require 0 <= size < 64

  claim ones(word, size + 1) == ones(word, size) + bit(word, size) by { cases size }
}

proof fn column_adds_up(rises: u64, falls: u64, from: [Letter], to: [Letter], j: Int, i: Int) {
  require is_column(rises, falls, from, to, j), 0 <= j, 0 <= i <= from.size <= 64
  decreases i

  claim edits(from, to, i, j) == j + ones(rises, i) - ones(falls, i)

  if i > 0 {
    column_adds_up(rises, falls, from, to, j, i - 1)
    one_more_bit(rises, i - 1)
    one_more_bit(falls, i - 1)
  }
}
