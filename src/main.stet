// everypair COMMAND FOLDER
//
// Exits with 1 if a word list is unusable, and with 2 if the command couldn't do its job.
import cli
import io
import sockets
import system
import tasks
import unix { ProcessControl }
import ./neighbors
import ./phylip
import ./reports
import ./score { Measure, MinShared }
import ./snapshot { Snapshot }
import ./watch { ListWatch }
import ./worker { Worker }

const default_min_shared = 20
const lowest_priority = 19

// How long a worker that's asked to stop may take. One corrected pair of very long lists could
// outlast any limit, and the rest of its block would be lost with it.
table grace(measure: Measure) -> Duration {
  :plain     => 30s
  :corrected => forever
}

// Compares every pair of word lists in a folder. Each list is a file NAME.tsv, whose lines have a
// meaning, a tab and a word.
data Options { command: Command }

type Command =
  | work(folder: cli.File, WorkOptions)  // compute outstanding pairs, beside any other workers
  | table(folder: cli.File, TableOptions)  // print the distance between every two languages
  | neighbors(folder: cli.File, NeighborOptions)  // print each language's nearest neighbors
  // print the pairs that have no current result
  | outstanding(folder: cli.File, OutstandingOptions)
  | status(folder: cli.File, StatusOptions)  // count the pairs that are done and outstanding

data WorkOptions {
  watch: Bool,      // keep running, and redo a list's pairs whenever it's saved
  verbose: Bool,    // print a line for each block
  corrected: Bool,  // also correct each distance for chance resemblance, which is far slower
}

data TableOptions {
  min_shared: MinShared = default_min_shared,  // a pair that shares fewer meanings is incomparable
  corrected: Bool,  // go by the distances that are corrected for chance resemblance
  phylip: Bool,  // print PHYLIP's square matrix, if every pair has a distance
}

data StatusOptions {
  min_shared: MinShared = default_min_shared,  // a pair that shares fewer meanings is incomparable
  corrected: Bool,  // go by the distances that are corrected for chance resemblance
}

data NeighborOptions {
  count: neighbors.Count = 3,  // how many neighbors to list, apart from ties
  min_shared: MinShared = default_min_shared,  // a pair that shares fewer meanings is incomparable
  corrected: Bool,  // go by the distances that are corrected for chance resemblance
}

data OutstandingOptions {
  corrected: Bool,  // also print the pairs whose current result has no correction
}

Options is cli.Cli { command as "COMMAND" }
WorkOptions is cli.Cli { watch as "-w --watch", verbose as "-v --verbose" }
TableOptions is cli.Cli { min_shared as "--min-shared N" }
StatusOptions is cli.Cli { min_shared as "--min-shared N" }
NeighborOptions is cli.Cli { count as "-n --count N", min_shared as "--min-shared N" }
OutstandingOptions is cli.Cli

fn measure_of(corrected: Bool) -> Measure {
  if corrected { :corrected } else { :plain }
}

fn work(folder: Path, options: WorkOptions) -> u8 {
  // Workers are for spare time, so they give way to anything else that the user runs.
  if ProcessControl.nice(lowest_priority) is :failed(reason) {
    Log.line("everypair: couldn't lower this worker's priority: {reason}")
  }

  measure = measure_of(options.corrected)
  (exit_code, received) = sockets.until_signal([:int, :term, :hup], grace(measure), () => {
    var worker = Worker.new(folder, measure, options.verbose)
    if options.watch { keep_working(edit worker, folder) } else { work_once(edit worker) }
  })

  if received is some(signal) { Signals.exit_with_signal(signal) }
  exit_code
}

fn work_once(edit worker: Worker) -> u8 {
  worker.catch_up()
  Console.print(worker.take_tally().summary())
  report_problems(worker.problems())
}

// Runs until it's canceled. After the first pass, it prints only news.
fn keep_working(edit worker: Worker, folder: Path) -> u8 {
  var watch = ListWatch.start(folder)
  var exit_code = work_once(edit worker)
  while not tasks.is_canceled() {
    flush_output()
    known_problems = worker.problems()
    watch.wait()
    worker.catch_up()
    tally = worker.take_tally()
    if tally.pairs > 0 { Console.print(tally.summary()) }
    if worker.problems() != known_problems { exit_code = report_problems(worker.problems()) }
  }

  exit_code
}

fn print_report(
  folder: Path,
  corrected: Bool,
  min_shared: MinShared,
  write: fn(Snapshot) -> Text,
) -> u8 {
  snapshot = Snapshot.read(folder, measure_of(corrected), min_shared)
  io.with_stdout(print => print(write(snapshot)))
  report_problems(snapshot.problems)
}

fn print_matrix(folder: Path, options: TableOptions) -> u8 {
  // It prints the whole matrix if there is one, and otherwise nothing.
  claim if succeeds {
    (any phylip.matrix(_) returned text { io.printed() == text.bytes and result != 2 })
      or (not (phylip.matrix returned _) and io.printed() == [] and result == 2)
  }

  snapshot = Snapshot.read(folder, measure_of(options.corrected), options.min_shared)
  matrix = phylip.matrix(snapshot) catch refusal {
    _ = report_problems(snapshot.problems + refusal.reasons.map(reason => "no matrix: {reason}"))
    return 2
  }

  io.with_stdout(print => print(matrix))
  report_problems(snapshot.problems)
}

// Returns the exit code.
fn report_problems(problems: [Text]) -> u8 {
  for problem in problems { Log.line("everypair: {system.unquoted_line(problem)}") }
  if problems.is_empty() { 0 } else { 1 }
}

// Fails if anything that was printed couldn't be written. `Console.print` itself never says. A
// reader that has left, as `head` does, isn't an error, and SIGPIPE ends the program quietly.
fn flush_output() {
  io.with_stdout(_ => {}) catch io.Error { reason: :closed, .. } {}
}

fn run() -> u8 {
  // If `read` printed the help, it would end the program before the output was checked.
  command_line = cli.read<Options>("everypair", prints_help: false) catch e { return cli.report(e) }
  match command_line.command {
    :work(folder, options) => work(folder.path(), options)
    :table(folder, options) if options.phylip => print_matrix(folder.path(), options)
    :table(folder, options) =>
      print_report(folder.path(), options.corrected, options.min_shared, reports.distance_table)
    :neighbors(folder, options) => print_report(
      folder.path(),
      options.corrected,
      options.min_shared,
      snapshot => { reports.nearest_neighbors(snapshot, options.count) },
    )
    :outstanding(folder, options) =>
      print_report(folder.path(), options.corrected, default_min_shared, reports.outstanding_pairs)
    :status(folder, options) =>
      print_report(folder.path(), options.corrected, options.min_shared, reports.status)
  }
}

fn main() -> u8 {
  {
    exit_code = run()
    flush_output()
    exit_code
  } catch e {
    io.report(2, "everypair: {e}")
  }
}
