// Writes the reports. All but the status have tabs between their columns, for a spreadsheet or
// another program.
import csv
import unicode
import ./neighbors { Neighbor }
import ./score { Distance }
import ./snapshot { Cell, Snapshot }

fn add_row(edit report: Text, cells: [Text]) { csv.add_exact_row(edit report, cells, '\t', :lf) }

pub fn distance_table(snapshot: Snapshot) -> Text {
  var report = ""
  add_row(edit report, ["language"] + snapshot.languages)
  for row, language in snapshot.languages {
    var cells: List<Text> = [language]
    for column in 0..snapshot.languages.size {
      cells.push(
        if row == column { "{Distance(0)}" } else { cell_text(snapshot.cell(row, column)) }
      )
    }

    add_row(edit report, cells)
  }

  report
}

fn cell_text(cell: Cell) -> Text {
  match cell {
    :measured(distance, _) => "{distance}"
    :incomparable => "incomparable"
    :outstanding(_) => "outstanding"
  }
}

// Returns a language's nearest neighbors, and the number of its pairs that are outstanding.
fn neighbors_of(snapshot: Snapshot, row: Int, count: neighbors.Count) -> (List<Neighbor>, Int) {
  require 0 <= row < snapshot.languages.size

  // A neighbor is another language, at the table's distance. So it's never incomparable or stale.
  claim every kept in result.0 {
    0 <= kept.position < snapshot.languages.size
      and kept.position != row
      and snapshot.cell(row, kept.position) == :measured(kept.distance, kept.shared)
  }

  claim result.0.all_distinct(kept => kept.position)

  // A language that has a distance is left out only if `count` others are nearer.
  claim every other in 0..snapshot.languages.size {
    if other != row and snapshot.cell(row, other) is :measured(distance, _) {
      (any kept in result.0 { kept.position == other })
        or (result.0.size >= count and every kept in result.0 { kept.distance < distance })
    }
  }

  var candidates = List<Neighbor>(), outstanding = 0
  for position in 0..snapshot.languages.size {
    invariant every it in candidates { 0 <= it.position < position and it.position != row }

    invariant every other in 0..position {
      if other != row and snapshot.cell(row, other) is :measured(distance, shared) {
        candidates.has(Neighbor { position: other, distance, shared })
      }
    }

    if position == row { continue }
    match snapshot.cell(row, position) {
      :measured(distance, shared) => candidates.push(Neighbor { position, distance, shared })
      :incomparable => {}
      :outstanding(_) => outstanding += 1
    }
  }

  (neighbors.nearest(candidates, count), outstanding)
}

// The last column counts a language's outstanding pairs, any of which may change its neighbors.
pub fn nearest_neighbors(snapshot: Snapshot, count: neighbors.Count) -> Text {
  var report = ""
  add_row(edit report, ["language", "rank", "neighbor", "distance", "shared", "outstanding"])
  for row, language in snapshot.languages {
    (nearest, outstanding) = neighbors_of(snapshot, row, count)
    if nearest.is_empty() {
      add_row(edit report, [language, "", "", "", "", "{outstanding}"])
    }

    var rank = 1
    for at, neighbor in nearest {
      if at > 0 and neighbor.distance != nearest[at - 1].distance { rank = at + 1 }
      name = snapshot.languages[neighbor.position]
      Neighbor { distance, shared, .. } = neighbor
      add_row(edit report, [language, "{rank}", name, "{distance}", "{shared}", "{outstanding}"])
    }
  }

  report
}

// The last column says whether a worker holds the pair's block now.
pub fn outstanding_pairs(snapshot: Snapshot) -> Text {
  var report = ""
  add_row(edit report, ["first", "second", "reason", "claimed"])
  for row, first in snapshot.languages {
    for column in row + 1..snapshot.languages.size {
      :outstanding(reason) = snapshot.cell(row, column) else continue
      claimed = if snapshot.is_claimed(row, column) { "yes" } else { "no" }
      add_row(edit report, [first, snapshot.languages[column], reason.name, claimed])
    }
  }

  report
}

pub fn status(snapshot: Snapshot) -> Text {
  var measured = 0, incomparable = 0, outstanding = 0
  for row in 0..snapshot.languages.size {
    for column in 0..row {
      match snapshot.cell(row, column) {
        :measured(_, _) => measured += 1
        :incomparable => incomparable += 1
        :outstanding(_) => outstanding += 1
      }
    }
  }

  counts: [(Str, Int)] = [
    ("languages", snapshot.languages.size),
    ("pairs", measured + incomparable + outstanding),
    ("  with a distance", measured),
    ("  incomparable", incomparable),
    ("  outstanding", outstanding),
    ("blocks claimed", snapshot.locked_blocks.size),
  ]

  unicode.format_table(counts.map(((label, count)) => [label, count.with_commas()]), [
    :left,
    :right,
  ])
}
