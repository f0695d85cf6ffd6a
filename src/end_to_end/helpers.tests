// What the tests of the whole program share. Each test keeps its word lists in the folder `lists`.
import file_details
import io
import sim
import server/scenarios { main_host, run_command }

// Runs a command that has to succeed without a warning.
pub fn output(arguments: Str) -> Text {
  run = run_command(arguments)
  expect run.stderr == "" and run.exit_code == 0
  run.stdout
}

pub fn folder_and_measure(is_corrected: Bool) -> Text {
  if is_corrected { "lists --corrected" } else { "lists" }
}

pub const nothing_to_do = "Compared 0 pairs in 0 blocks, and loaded 0 lists.\n"

pub fn pairs_compared(summary: Str) -> Int {
  summary.words().get(1)?.to_int() else panic("it's a worker's summary")
}

// Joins rows whose columns are written with spaces between them.
pub fn tabbed(rows: [Str]) -> Text { rows.map(row => row.replace(" ", "\t") + "\n").join("") }

pub fn plain_table() -> Text { output("table lists --min-shared 1") }

pub fn outstanding_count() -> Int { output("outstanding lists").lines().size - 1 }

pub fn without_correction() -> Set<Text> {
  rows = output("outstanding lists --corrected").lines()[1..].map(row => row.words().list())
  Set.of(rows.map(cells => "{cells[0]} {cells[1]}"))
}

// Many tests edit Dutch to this, which changes all three of its distances.
pub const edited_dutch = "dog\thund\nsun\tzon\nwater\twater"

// The plain distances of the four lists, with `edited_dutch`.
pub fn table_after_edit() -> Text {
  tabbed([
    "language Danish Dutch German Swedish",
    "Danish 0.000000 0.488889 0.477778 0.222222",
    "Dutch 0.488889 0.000000 0.311111 0.388889",
    "German 0.477778 0.311111 0.000000 0.422222",
    "Swedish 0.222222 0.388889 0.422222 0.000000",
  ])
}

// An edit can keep a file's size and time, as two saves within a tick of the disk's clock do.
pub fn edit_dutch(keeps_time: Bool) {
  main_host().run_function(() => {
    file: Path = "lists/Dutch.tsv"
    before = io.stat(file) else panic("it's there")
    io.open_to_write(file).write_at(0, edited_dutch)
    if keeps_time {
      file_details.set_times(file, before.modified, before.modified)
    }

    expect (io.stat(file) == before) == keeps_time
  })
}

const most_file_operations = 150

// Runs the test once for each file operation that `run` makes, and calls `interrupt` while its
// process is paused just before that one. Returns both results, or none if `run` ended first.
pub fn interrupted<A, B>(run: concurrent fn() -> A, interrupt: concurrent fn(Int) -> B) -> (A, B)? {
  operation = each(1..=most_file_operations)
  (result, interruption) = sim.pause_at_file_operation(operation, 10m, run, interrupt)
  if operation == 1 { expect interruption is not none }
  if operation == most_file_operations { expect interruption is none }  // So none was left out.
  (result, try take interruption)
}
