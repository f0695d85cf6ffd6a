// Writes the reports. Their columns have tabs between them, for a spreadsheet or another program.
import csv
import ./score { Distance }
import ./snapshot { Cell, Snapshot }

fn add_row(edit report: Text, cells: [Text]) { csv.add_exact_row(edit report, cells, '\t', :lf) }

pub fn distance_table(snapshot: Snapshot) -> Text {
  var report = ""
  add_row(edit report, ["language"] + snapshot.languages)
  for row, language in snapshot.languages {
    var cells: List<Text> = [language]
    for column in 0..snapshot.languages.size {
      cells.push(
        if row == column { "{Distance(0)}" } else { cell_text(snapshot.cell(row, column)) }
      )
    }

    add_row(edit report, cells)
  }

  report
}

fn cell_text(cell: Cell) -> Text {
  match cell {
    :measured(distance, _) => "{distance}"
    :incomparable => "incomparable"
    :outstanding(_) => "outstanding"
  }
}
