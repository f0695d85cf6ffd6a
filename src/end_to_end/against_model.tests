// Takes the same steps in the program and in its model, and compares all that they print.
import server/scenarios { CommandResult, read_file, remove_file, run_command, write_file }
import /src/main { with_four_lists }
import /src/model { Draft, Language, Lines, Model, Style }
import ./helpers { folder_and_measure, pairs_compared }

type Step =
  | write(Language, Lines)
  | restyle(Language, Style)
  | toggle_comment(Language)
  | toggle_mistake(Language)
  | empty(Language)
  | remove(Language)
  | rename(from: Language, to: Language)
  | undo  // Puts back the file that was changed last, and then the one before.
  | work
  | work_corrected

// The folder of lists on the simulated disk, and the model's picture of it.
type Folder { model: Model, history: List<(Language, Draft?)> = [] }

fn list_file(language: Language) -> Text { "lists/{language.title}.tsv" }

fn Folder.put(edit self, language: Language, draft: Draft?) {
  if draft is some(saved) {
    write_file(list_file(language), saved.contents())
  } else if read_file(list_file(language)) is not none {
    remove_file(list_file(language))
  }

  @model.set(language, draft)
}

fn Folder.change(edit self, language: Language, draft: Draft?) {
  @history.push((language, @model.draft(language)))
  @put(language, draft)
}

fn Folder.take_step(edit self, step: Step) {
  match step {
    :write(language, lines) => @change(language, Draft { lines })
    :restyle(language, style) => if @model.draft(language) is some(draft) {
      @change(language, Draft { ..draft, style })
    }
    :toggle_comment(language) => if @model.draft(language) is some(draft) {
      @change(language, Draft { ..draft, has_comment: not draft.has_comment })
    }
    :toggle_mistake(language) => if @model.draft(language) is some(draft) {
      @change(language, Draft { ..draft, has_mistake: not draft.has_mistake })
    }
    :empty(language) => @change(language, Draft.empty())
    :remove(language) => @change(language, none)
    :rename(from, to) => if @model.draft(from) is some(draft) {
      @change(from, none)
      @change(to, draft)
    }
    :undo => if @history.pop() is some((language, draft)) { @put(language, draft) }
    :work => @work(is_corrected: false)
    :work_corrected => @work(is_corrected: true)
  }
}

fn Folder.work(edit self, is_corrected: Bool) {
  run = run_command("work {folder_and_measure(is_corrected)}")
  expect run == @report(run.stdout)
  expect pairs_compared(run.stdout) == @model.work(is_corrected)
}

// Returns how a command should end if it prints this.
fn Folder.report(self, stdout: Text) -> CommandResult {
  stderr = @model.warnings()
  CommandResult { exit_code: Int(stderr != ""), stdout, stderr }
}

fn Folder.expect_same_reports(self, count: Int, min_shared: Int, is_corrected: Bool) {
  lists = folder_and_measure(is_corrected)
  minimum = "--min-shared {min_shared}"
  expect run_command("table {lists} {minimum}") == @report(@model.table(min_shared, is_corrected))
  run = run_command("table {lists} {minimum} --phylip")
  if @model.matrix(min_shared, is_corrected) is some(matrix) {
    expect run == @report(matrix)
  } else {
    expect run.exit_code == 2 and run.stdout == ""
    expect run.stderr.starts_with("{@model.warnings()}everypair: no matrix: ")
  }

  expect run_command("neighbors {lists} -n {count} {minimum}")
    == @report(@model.neighbors(count, min_shared, is_corrected))
  expect run_command("outstanding {lists}") == @report(@model.outstanding(is_corrected))
  expect run_command("status {lists} {minimum}") == @report(@model.status(min_shared, is_corrected))
  for language in Language.all {
    expect read_file(list_file(language)) == @model.draft(language)?.contents()
  }
}

fn expect_same_as_model(
  first_lists: [Lines; 4],
  steps: [Step],
  count: Int,
  min_shared: Int,
  styles: [Style; 4] = [Style {}; 4],
) {
  with_four_lists(() => {
    var folder = Folder { model: Model.new() }
    for language in Language.all {
      folder.put(language, Draft {
        lines: first_lists[Int(language)],
        style: styles[Int(language)],
      })
    }

    for step in [Step.work] + steps {
      folder.take_step(step)
      for is_corrected in [false, true] {
        folder.expect_same_reports(count, min_shared, is_corrected)
      }
    }
  })
}

type UpToThree = Int where 1 <= it <= 3

test "after any edits, every report and the work done match a model" (
  first_lists: [Lines; 4],
  styles: [Style; 4],
  steps: List<Step>,
  count: UpToThree,
  min_shared: UpToThree,
) with scenarios {
  expect_same_as_model(first_lists, steps.first_items(8), count, min_shared, styles)
}

// Generated steps seldom line up like these.
test "the program matches the model when a change is undone, whether or not a worker ran between"
    with scenarios {
  run_as_written()
  first_lists: [Lines; 4] = [
    [(:dog, :ab), (:sun, :abc)],
    [(:dog, :ba), (:sun, :abc), (:water, :a)],
    [(:dog, :cbab), (:water, :ab)],
    [(:dog, :ab), (:sun, :abc), (:water, :cbab)],
  ]

  change: Step = each(
    :write(:dutch, [(:dog, :a), (:sun, :ba)]),
    :write(:dutch, first_lists[1]),
    :toggle_comment(:danish),
    :toggle_mistake(:danish),
    :empty(:danish),
    :remove(:danish),
    :rename(:danish, :swedish),
    :rename(:german, :dutch),
  )

  meanwhile: List<Step> = each([], [:work], [:work_corrected], [:toggle_comment(:swedish), :work])
  correcting: List<Step> = each([], [:work_corrected])
  steps = correcting + [change] + meanwhile + [:undo, :undo, :undo, :work] + correcting
  expect_same_as_model(first_lists, steps, 1, 2)
}

test "the program matches the model when many edits and plain runs are undone" with scenarios {
  run_as_written()
  lines: Lines = [(:dog, :ab), (:sun, :abc)]
  var steps: List<Step> = [:work_corrected]
  edits: List<Step> = [:toggle_comment(:danish), :write(:dutch, []), :write(:danish, [(:dog, :a)])]
  for change in edits + [:undo, :undo, :undo] { steps += [change, :work] }
  expect_same_as_model([lines, lines, lines, lines], steps + [:work_corrected], 1, 2)
}

test "the program matches the model when a list with a mistake has no other to be compared with"
    with scenarios {
  alone: List<Step> = [:remove(:danish), :remove(:german), :remove(:swedish)]
  expect_same_as_model([[], [], [], []], alone + [:toggle_mistake(:dutch), :work], 1, 1)
}
