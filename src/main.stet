// everypair COMMAND FOLDER
//
// Exits with 1 if a word list is unusable, and with 2 if the command couldn't do its job.
import cli
import io
import system
import ./worker { Worker }

// Compares every pair of word lists in a folder. Each list is a file NAME.tsv, whose lines have a
// meaning, a tab and a word.
data Options { command: Command }

type Command =
  | work(folder: cli.File, WorkOptions)  // compute outstanding pairs, beside any other workers

data WorkOptions {
  verbose: Bool,  // print a line for each block
}

Options is cli.Cli { command as "COMMAND" }
WorkOptions is cli.Cli { verbose as "-v --verbose" }

fn work(folder: Path, options: WorkOptions) -> u8 {
  var worker = Worker.new(folder, options.verbose)
  worker.catch_up()
  Console.print(worker.summary())
  report_problems(worker.problems())
}

// Returns the exit code.
fn report_problems(problems: [Text]) -> u8 {
  for problem in problems { Log.line("everypair: {system.unquoted_line(problem)}") }
  if problems.is_empty() { 0 } else { 1 }
}

fn run(command: Command) -> u8 {
  match command {
    :work(folder, options) => work(folder.path(), options)
  }
}

fn main() -> u8 {
  options = cli.read<Options>("everypair") catch e { return cli.report(e) }
  run(options.command) catch e { io.report(2, "everypair: {e}") }
}
