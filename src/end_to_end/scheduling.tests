// The order in which a worker takes its blocks.
import io
import server/scenarios {
  CommandResult, main_host, remove_file, run_command, start_command, wait, write_file,
}
import /src/main { with_empty_disk, with_four_lists }
import /src/pairs { Pair }
import ./helpers { output }

// Returns the new and stale pairs, by the names of their blocks.
fn outstanding_by_block() -> Map<Text, List<Pair>> {
  var blocks = Map<Text, List<Pair>>()
  run = run_command("outstanding lists")
  expect run.stdout.contains("unusable") or run == CommandResult { stdout: run.stdout }
  for line in run.stdout.lines()[1..] {
    cells = line.split('\t').list()
    if cells[2] == "unusable" { continue }
    pair = Pair.of(cells[0], cells[1]) else panic("a pair has two names")
    blocks.get_or_insert(pair.block().name(), []).push(pair)
  }

  blocks
}

// Follows a verbose worker's lines, and checks each block against all those that it had left.
fn expect_loaded_lists_first(
  lines: [Str],
  take due: Map<Text, List<Pair>>,
  take loaded: Set<Text>,
) {
  for line in lines {
    name = line.trim_prefix("Block ").cut(':').0
    pairs = due.swap_remove(name) else panic("{line} wasn't due")
    needed = languages_in(pairs)
    reused = needed.intersection(loaded).size
    loads = needed.size - reused
    counts = "{pairs.size.with_noun("pair", "pairs")}, {loads.with_noun("list", "lists")} loaded"
    expect line == "Block {name}: {counts}, {reused} reused"
    if loads > 0 {
      for _, others in due {
        expect not loaded.has_all(languages_in(others))
        expect languages_in(others).intersection(loaded).size <= reused
      }
    }

    loaded.add_all(needed)
  }

  expect due.is_empty()
}

fn languages_in(pairs: [Pair]) -> Set<Text> {
  Set.of(pairs.flat_map(pair => [copy pair.first, copy pair.second]))
}

test "a verbose worker says what it loaded and reused" with scenarios {
  with_four_lists(() => {
    remove_file("lists/Swedish.tsv")
    lines = output("work lists -v").lines().map(line => Text(line.cut(':').1 else ""))
    expect lines[..3] == [
      " 1 pair, 2 lists loaded, 0 reused",
      " 1 pair, 1 list loaded, 1 reused",
      " 1 pair, 0 lists loaded, 2 reused",
    ]
  })
}

// Most groups have several of these lists, so a worker that ignored what it has loaded, or what a
// block needs, wouldn't pass by luck.
test "a worker takes blocks whose lists it has loaded, before any that make it load more"
    with scenarios {
  run_as_written()
  with_empty_disk(() => {
    names = List.filled_by(40, number => "L{number}")
    for name in names { write_file("lists/{name}.tsv", "dog\thund") }
    edited = each(0, 1, 3, 6)
    if edited > 0 {
      // Now a block needs only the lists of its stale pairs.
      _ = output("work lists")
      for name in names[..edited] { write_file("lists/{name}.tsv", "dog\thond") }
    }

    due = outstanding_by_block()
    lines = output("work lists -v").lines()
    expect_loaded_lists_first(lines[..lines.size - 1], due, Set())
  })
}

test "workers don't all start on the same block" with scenarios {
  run_as_written()
  with_four_lists(() => {
    var first_lines = Set<Text>()
    for _ in 0..10 {
      main_host().run_function(() => io.remove_tree("lists/.everypair"))
      _ = first_lines.add(output("work lists -v").lines()[0])
    }

    expect first_lines.size > 1
  })
}

type ListNumber = Int where 0 <= it < 24

// A block that computes nothing isn't printed, so the worker may have loaded more than this knows.
fn expect_no_early_loading(mistaken: [ListNumber], edited: [ListNumber]) {
  with_empty_disk(() => {
    for number in 0..24 { write_file("lists/L{number}.tsv", "dog\thund") }
    if not edited.is_empty() { _ = output("work lists") }
    for number in edited { write_file("lists/L{number}.tsv", "dog\thond") }
    for number in mistaken { write_file("lists/L{number}.tsv", "dog hund") }

    var due = outstanding_by_block(), loaded = Set<Text>()
    lines = run_command("work lists -v").stdout.lines()
    for line in lines[..lines.size - 1] {
      pairs = due.swap_remove(line.trim_prefix("Block ").cut(':').0) else panic("{line} wasn't due")
      if not line.contains(", 0 lists loaded") {
        for _, others in due { expect not loaded.has_all(languages_in(others)) }
      }

      loaded.add_all(languages_in(pairs))
    }

    expect due.is_empty()
  })
}

// Each of these is in a group with a good list.
test "lists with mistakes don't make a worker put off blocks that need no loading" with scenarios {
  run_as_written()
  expect_no_early_loading(mistaken: [0, 1, 8, 9], edited: [])
}

test "a worker puts off no block that needs no loading, whichever lists have mistakes or edits" (
  mistaken: List<ListNumber>,
  edited: List<ListNumber>,
) with scenarios {
  expect_no_early_loading(mistaken, edited)
}

test "a watching worker still prefers the lists that it loaded before an edit" with scenarios {
  run_as_written()
  with_empty_disk(() => {
    names = List.filled_by(12, number => "L{number}")
    for name in names[..8] { write_file("lists/{name}.tsv", "dog\thund") }
    worker = start_command("work lists -v --watch")
    wait(10s)
    earlier = worker.stdout().lines().size

    // Suspending it lets the report see the edits first.
    worker.signal(:stop)
    for name in names[6..] { write_file("lists/{name}.tsv", "dog\thond") }
    due = outstanding_by_block()
    worker.signal(:cont)
    wait(10s)
    lines = worker.stdout().lines()
    expect_loaded_lists_first(lines[earlier..lines.size - 1], due, Set.of(names[..6]))
  })
}
