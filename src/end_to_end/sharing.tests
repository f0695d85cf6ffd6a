// Workers that run beside each other, and through edits, kills and failing disks.
import io
import sim
import tasks
import server/scenarios { main_host, read_file, run_command, start_command, wait, write_file }
import /src/main { with_four_lists }
import /src/pairs { Pair }
import /src/store { Store }
import ./helpers {
  edit_dutch, edited_dutch, folder_and_measure, interrupted, output, outstanding_count,
  pairs_compared, plain_table, tabbed, table_after_edit, without_correction,
}

// Each of Dutch's pairs has to be right or outstanding, and each of the others has to be right.
fn expect_only_dutch_outstanding() {
  (table, expected) = (plain_table(), table_after_edit())
  for row, line in expected.lines() {
    cells = table.lines()[row].split('\t').list()
    for column, cell in line.split('\t').list() {
      expect cells[column] == cell or (cells[column] == "outstanding" and (row == 2 or column == 2))
    }
  }
}

fn dutch_pairs_outstanding(claimed: Str) -> Int {
  output("outstanding lists")
    .lines()
    .count(line => line.contains("Dutch") and line.ends_with("\t{claimed}"))
}

fn both_tables() -> Text {
  plain_table() + output("table lists --corrected --min-shared 1")
}

fn expect_tables_of_a_fresh_start() {
  tables = both_tables()
  main_host().run_function(() => io.remove_tree("lists/.everypair"))
  _ = output("work lists --corrected")
  expect tables == both_tables()
}

test "blocks that others hold are reported, and waited for" with scenarios {
  with_four_lists(() => {
    worker = main_host().run_function(() => {
      store = Store.new("lists")
      store.create()
      _held = ["Dutch", "Swedish"].map(other => {
        store.try_lock(Pair.of("Danish", other)?.block() else panic("two names"))
      })

      waiting = start_command("work lists")
      wait(1m)
      expect output("status lists").ends_with("blocks claimed     2\n")
      expect output("outstanding lists") == tabbed([
        "first second reason claimed",
        "Danish Dutch new yes",
        "Danish Swedish new yes",
        "Dutch Swedish new yes",
      ])

      waiting
    })

    expect worker.wait_for_exit(1s) == 0
    expect worker.stdout().lines() == [
      "Waiting for 2 blocks that other workers hold.",
      "Compared 6 pairs in 4 blocks, and loaded 4 lists.",
    ]
  })
}

test "workers that run at once share the pairs, and compute none twice" with scenarios {
  with_four_lists(() => {
    write_file("lists/Dutch.tsv", edited_dutch)
    summaries = simulate(only: [], () => tasks.map_index(3, _ => output("work lists")))
    expect summaries.sum(summary => pairs_compared(summary)) == 6
    expect plain_table() == table_after_edit()
  })
}

test "plain and corrected workers that run at once correct each pair just once" with scenarios {
  with_four_lists(() => {
    counts = simulate(only: [], () => tasks.map_index(4, number => {
      pairs_compared(output("work {folder_and_measure(is_corrected: number % 2 == 0)}"))
    }))

    expect counts[0] + counts[2] == 6 and counts[1] + counts[3] <= 6
    expect_tables_of_a_fresh_start()
  })
}

test "an edit at any moment of a worker's run never leaves an old distance" with scenarios {
  run_as_written()  // The shorter tests above try the same code on damaged inputs.
  with_four_lists(() => {
    (summary, not_begun) = interrupted(
      () => output("work lists"),
      _ => {
        not_begun = dutch_pairs_outstanding(claimed: "no")
        write_file("lists/Dutch.tsv", edited_dutch)
        not_begun
      },
    ) else return
    expect_only_dutch_outstanding()

    // Only those of Dutch's three pairs that the worker had begun may be computed twice.
    expect pairs_compared(summary) + pairs_compared(output("work lists")) <= 9 - not_begun
    expect plain_table() == table_after_edit()
  })
}

test "a worker waits for a block that's held, and takes over when its holder is killed"
    with scenarios {
  with_four_lists(() => {
    write_file("lists/Dutch.tsv", edited_dutch)
    _ = interrupted(
      () => run_command("work lists"),
      holder => {
        is_held = output("outstanding lists").contains("\tyes")
        left_to_do = outstanding_count()
        second = start_command("work lists")
        wait(1m)
        expect (second.exit_code() is none) == is_held
        expect not output("outstanding lists").contains("\tno")
        expect second.stdout().starts_with("Waiting for 1 block that another worker holds.\n")
          == is_held

        sim.kill(holder)
        expect second.wait_for_exit(1s) == 0
        expect pairs_compared(second.stdout().lines().last() else "") == left_to_do
        expect plain_table() == table_after_edit()
      },
    )
  })
}

test "a worker that has an old revision doesn't replace another's results from the new one"
    with scenarios {
  run_as_written()
  with_four_lists(() => {
    keeps_time = each(false, true)
    (summary, (owed, in_hand)) = interrupted(
      () => output("work lists"),
      _ => {
        saved = 6 - outstanding_count()
        in_hand = dutch_pairs_outstanding(claimed: "yes")

        // A second worker does all that it can with the new revision, and is killed.
        edit_dutch(keeps_time)
        second = start_command("work lists")
        wait(1s)
        second.signal(:kill)
        expect not output("outstanding lists").contains("\tno")
        (saved + outstanding_count(), in_hand)
      },
    ) else return

    // The first does what was left. It repeats only those of Dutch's pairs that it was working on.
    expect owed <= pairs_compared(summary) <= owed + in_hand
    expect plain_table() == table_after_edit()
  })
}

test "workers race an edit, and any of them may be killed" with scenarios {
  with_four_lists(() => {
    _ = output("work lists")
    write_file("lists/Dutch.tsv", "dog\thont\nsun\tzon\nwater\twater")
    wait(1s)  // Otherwise the next edit could keep the file's time when it isn't meant to.
    runs = simulate(only: [:process_crash], () => tasks.map_index(3, number => {
      if number == 2 {
        sim.sleep(sim.one_of([10ms, 0s, 100ms]))
        edit_dutch(keeps_time: sim.one_of([true, false]))
      }

      run_command("work lists")
    }))

    // The last worker began after the edit, so if it finished, nobody has undone its results.
    expect runs.all(run => run.stderr == "" and run.exit_code is 0 | 137)
    if runs[2].exit_code == 0 { expect plain_table() == table_after_edit() }
    expect_only_dutch_outstanding()
    left_to_do = outstanding_count()
    expect pairs_compared(output("work lists")) == left_to_do
    expect plain_table() == table_after_edit()
  })
}

test "a kill, a power cut or a failing disk loses no saved result and harms no list"
    with scenarios {
  with_four_lists(() => {
    _ = output("work lists")
    write_file("lists/Dutch.tsv", edited_dutch)
    run = simulate(() => run_command("work lists"))
    if run.exit_code == 0 { expect plain_table() == table_after_edit() }
    expect_only_dutch_outstanding()

    expect pairs_compared(output("work lists")) <= 3
    expect plain_table() == table_after_edit()
    expect read_file("lists/Dutch.tsv") == edited_dutch
  })
}

test "a kill, a power cut or a failing disk loses no correction, whichever kind of worker it hits"
    with scenarios {
  with_four_lists(() => {
    _ = output("work lists --corrected")
    write_file("lists/Danish.tsv", edited_dutch)  // Its pairs share their blocks with Swedish's.
    is_corrected = each(false, true)
    run = simulate(() => run_command("work {folder_and_measure(is_corrected)}"))
    expect without_correction().all(pair => pair.contains("Danish"))
    if is_corrected and run.exit_code == 0 { expect without_correction().is_empty() }

    _ = output("work lists --corrected")
    expect_tables_of_a_fresh_start()
  })
}
