// Writes the reports. Their columns have tabs between them, for a spreadsheet or another program.
import csv
import ./neighbors { Neighbor }
import ./score { Distance }
import ./snapshot { Cell, Snapshot }

fn add_row(edit report: Text, cells: [Text]) { csv.add_exact_row(edit report, cells, '\t', :lf) }

pub fn distance_table(snapshot: Snapshot) -> Text {
  var report = ""
  add_row(edit report, ["language"] + snapshot.languages)
  for row, language in snapshot.languages {
    var cells: List<Text> = [language]
    for column in 0..snapshot.languages.size {
      cells.push(
        if row == column { "{Distance(0)}" } else { cell_text(snapshot.cell(row, column)) }
      )
    }

    add_row(edit report, cells)
  }

  report
}

fn cell_text(cell: Cell) -> Text {
  match cell {
    :measured(distance, _) => "{distance}"
    :incomparable => "incomparable"
    :outstanding(_) => "outstanding"
  }
}

// The last column counts a language's outstanding pairs, any of which may change its neighbors.
pub fn nearest_neighbors(snapshot: Snapshot, count: neighbors.Count) -> Text {
  var report = ""
  add_row(edit report, ["language", "rank", "neighbor", "distance", "shared", "outstanding"])
  for row, language in snapshot.languages {
    var candidates = List<Neighbor>(), outstanding = 0
    for position in 0..snapshot.languages.size {
      if position == row { continue }
      match snapshot.cell(row, position) {
        :measured(distance, shared) => candidates.push(Neighbor { position, distance, shared })
        :incomparable => {}
        :outstanding(_) => outstanding += 1
      }
    }

    nearest = neighbors.nearest(candidates, count)
    if nearest.is_empty() {
      add_row(edit report, [language, "", "", "", "", "{outstanding}"])
    }

    var rank = 1
    for at, neighbor in nearest {
      if at > 0 and neighbor.distance != nearest[at - 1].distance { rank = at + 1 }
      name = snapshot.languages[neighbor.position]
      Neighbor { distance, shared, .. } = neighbor
      add_row(edit report, [language, "{rank}", name, "{distance}", "{shared}", "{outstanding}"])
    }
  }

  report
}
