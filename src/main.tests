// Runs the real main on a simulated machine. The tests here cover a worker's basic job, and
// end_to_end/ has a file for each other subject.
import server/scenarios { CommandResult, read_file, remove_file, run_command, write_file }
import ./model { Draft, Language, Lines, Model, Style }
import ./end_to_end/helpers { folder_and_measure, nothing_to_do, output, pairs_compared }

pub fn with_empty_disk(scene: fn()) { scenarios.run(main, autostart: false, scene) }

// Danish and Swedish are in one group, so these six pairs are in four blocks.
pub fn with_four_lists(scene: fn()) {
  files: [(Str, [u8])] = [
    ("lists/Danish.tsv", "dog\thund\nsun\tsol\nwater\tvand"),
    ("lists/Dutch.tsv", "dog\thond\nsun\tzon\nwater\twater"),
    ("lists/German.tsv", "dog\thund\nsun\tsonne\nwater\twasser"),
    ("lists/Swedish.tsv", "dog\thund\nsun\tsol\nwater\tvatten"),
  ]

  scenarios.run(main, autostart: false, files: files, scene)
}

test "a worker compares every pair once, and loads every list once" with scenarios {
  with_four_lists(() => {
    expect output("work lists") == "Compared 6 pairs in 4 blocks, and loaded 4 lists.\n"
    expect output("work lists") == nothing_to_do
  })
}

test "a worker redoes only what a change affects" with scenarios {
  with_four_lists(() => {
    _ = output("work lists")
    write_file("lists/Swedish.tsv", "dog\thund")
    expect output("work lists") == "Compared 3 pairs in 3 blocks, and loaded 4 lists.\n"

    write_file("lists/Swedish.tsv", "dog\thund")
    remove_file("lists/Dutch.tsv")
    expect output("work lists") == nothing_to_do

    write_file("lists/English.tsv", "dog\tdog")
    expect output("work lists") == "Compared 3 pairs in 2 blocks, and loaded 4 lists.\n"
  })
}

test "a corrected worker redoes plain results, and no worker redoes a corrected one"
    with scenarios {
  with_four_lists(() => {
    everything = "Compared 6 pairs in 4 blocks, and loaded 4 lists.\n"
    if each(false, true) { expect output("work lists") == everything }
    expect output("work lists --corrected") == everything
    expect output("work lists") == nothing_to_do
    expect output("work lists --corrected") == nothing_to_do

    // Two of Swedish's pairs share their blocks with Danish's, which keep their corrections.
    write_file("lists/Swedish.tsv", "dog\thund")
    swedish = "Compared 3 pairs in 3 blocks, and loaded 4 lists.\n"
    expect output("work lists") == swedish
    expect output("work lists --corrected") == swedish
  })
}

test "a folder that's missing is an error" with scenarios {
  with_four_lists(() => {
    expect run_command("work typo")
      == CommandResult { exit_code: 2, stderr: "everypair: \"typo\": no such file or folder\n" }
  })
}

type Step =
  | write(Language, Lines)
  | restyle(Language, Style)
  | toggle_comment(Language)
  | toggle_mistake(Language)
  | empty(Language)
  | remove(Language)
  | rename(from: Language, to: Language)
  | undo  // Puts back the file that was changed last, and then the one before.
  | work
  | work_corrected

// The folder of lists on the simulated disk, and the model's picture of it.
type Folder { model: Model, history: List<(Language, Draft?)> = [] }

fn list_file(language: Language) -> Text { "lists/{language.title}.tsv" }

fn Folder.put(edit self, language: Language, draft: Draft?) {
  if draft is some(saved) {
    write_file(list_file(language), saved.contents())
  } else if read_file(list_file(language)) is not none {
    remove_file(list_file(language))
  }

  @model.set(language, draft)
}

fn Folder.change(edit self, language: Language, draft: Draft?) {
  @history.push((language, @model.draft(language)))
  @put(language, draft)
}

fn Folder.take_step(edit self, step: Step) {
  match step {
    :write(language, lines) => @change(language, Draft { lines })
    :restyle(language, style) => if @model.draft(language) is some(draft) {
      @change(language, Draft { ..draft, style })
    }
    :toggle_comment(language) => if @model.draft(language) is some(draft) {
      @change(language, Draft { ..draft, has_comment: not draft.has_comment })
    }
    :toggle_mistake(language) => if @model.draft(language) is some(draft) {
      @change(language, Draft { ..draft, has_mistake: not draft.has_mistake })
    }
    :empty(language) => @change(language, Draft.empty())
    :remove(language) => @change(language, none)
    :rename(from, to) => if @model.draft(from) is some(draft) {
      @change(from, none)
      @change(to, draft)
    }
    :undo => if @history.pop() is some((language, draft)) { @put(language, draft) }
    :work => @work(is_corrected: false)
    :work_corrected => @work(is_corrected: true)
  }
}

fn Folder.work(edit self, is_corrected: Bool) {
  run = run_command("work {folder_and_measure(is_corrected)}")
  expect run == @report(run.stdout)
  expect pairs_compared(run.stdout) == @model.work(is_corrected)
}

// Returns how a command should end if it prints this.
fn Folder.report(self, stdout: Text) -> CommandResult {
  stderr = @model.warnings()
  CommandResult { exit_code: Int(stderr != ""), stdout, stderr }
}

fn Folder.expect_same_reports(self, count: Int, min_shared: Int, is_corrected: Bool) {
  lists = folder_and_measure(is_corrected)
  minimum = "--min-shared {min_shared}"
  expect run_command("table {lists} {minimum}") == @report(@model.table(min_shared, is_corrected))
  run = run_command("table {lists} {minimum} --phylip")
  if @model.matrix(min_shared, is_corrected) is some(matrix) {
    expect run == @report(matrix)
  } else {
    expect run.exit_code == 2 and run.stdout == ""
    expect run.stderr.starts_with("{@model.warnings()}everypair: no matrix: ")
  }

  expect run_command("neighbors {lists} -n {count} {minimum}")
    == @report(@model.neighbors(count, min_shared, is_corrected))
  expect run_command("outstanding {lists}") == @report(@model.outstanding(is_corrected))
  expect run_command("status {lists} {minimum}") == @report(@model.status(min_shared, is_corrected))
  for language in Language.all {
    expect read_file(list_file(language)) == @model.draft(language)?.contents()
  }
}

fn expect_same_as_model(
  first_lists: [Lines; 4],
  steps: [Step],
  count: Int,
  min_shared: Int,
  styles: [Style; 4] = [Style {}; 4],
) {
  with_four_lists(() => {
    var folder = Folder { model: Model.new() }
    for language in Language.all {
      folder.put(language, Draft {
        lines: first_lists[Int(language)],
        style: styles[Int(language)],
      })
    }

    for step in [Step.work] + steps {
      folder.take_step(step)
      for is_corrected in [false, true] {
        folder.expect_same_reports(count, min_shared, is_corrected)
      }
    }
  })
}

type UpToThree = Int where 1 <= it <= 3

test "after any edits, every report and the work done match a model" (
  first_lists: [Lines; 4],
  styles: [Style; 4],
  steps: List<Step>,
  count: UpToThree,
  min_shared: UpToThree,
) with scenarios {
  expect_same_as_model(first_lists, steps.first_items(8), count, min_shared, styles)
}

// Generated steps seldom line up like these.
test "the program matches the model when a change is undone, whether or not a worker ran between"
    with scenarios {
  run_as_written()
  first_lists: [Lines; 4] = [
    [(:dog, :ab), (:sun, :abc)],
    [(:dog, :ba), (:sun, :abc), (:water, :a)],
    [(:dog, :cbab), (:water, :ab)],
    [(:dog, :ab), (:sun, :abc), (:water, :cbab)],
  ]

  change: Step = each(
    :write(:dutch, [(:dog, :a), (:sun, :ba)]),
    :write(:dutch, first_lists[1]),
    :toggle_comment(:danish),
    :toggle_mistake(:danish),
    :empty(:danish),
    :remove(:danish),
    :rename(:danish, :swedish),
    :rename(:german, :dutch),
  )

  meanwhile: List<Step> = each([], [:work], [:work_corrected], [:toggle_comment(:swedish), :work])
  correcting: List<Step> = each([], [:work_corrected])
  steps = correcting + [change] + meanwhile + [:undo, :undo, :undo, :work] + correcting
  expect_same_as_model(first_lists, steps, 1, 2)
}

test "the program matches the model when many edits and plain runs are undone" with scenarios {
  run_as_written()
  lines: Lines = [(:dog, :ab), (:sun, :abc)]
  var steps: List<Step> = [:work_corrected]
  edits: List<Step> = [:toggle_comment(:danish), :write(:dutch, []), :write(:danish, [(:dog, :a)])]
  for change in edits + [:undo, :undo, :undo] { steps += [change, :work] }
  expect_same_as_model([lines, lines, lines, lines], steps + [:work_corrected], 1, 2)
}

test "the program matches the model when a list with a mistake has no other to be compared with"
    with scenarios {
  alone: List<Step> = [:remove(:danish), :remove(:german), :remove(:swedish)]
  expect_same_as_model([[], [], [], []], alone + [:toggle_mistake(:dutch), :work], 1, 1)
}
