// Corrections that have to outlast a slow save, an undone edit or an undone removal.
import server/scenarios {
  CommandResult, read_file, remove_file, run_command, start_command, wait, write_file,
}
import /src/main { with_empty_disk, with_four_lists }
import ./helpers {
  edit_dutch, edited_dutch, folder_and_measure, interrupted, nothing_to_do, output,
  outstanding_count, pairs_compared, tabbed, without_correction,
}

test "saving an unchanged list slowly, under a watcher, costs no correction" with scenarios {
  with_four_lists(() => {
    write_file("lists/Dutch.tsv", edited_dutch)
    _ = output("work lists --corrected")
    worker = start_command("work {folder_and_measure(is_corrected: each(false, true))} --watch")
    for contents in ["", edited_dutch] {
      wait(500ms)
      write_file("lists/Dutch.tsv", contents)
    }

    wait(5s)
    expect without_correction().is_empty()
    expect worker.stdout() == nothing_to_do
    expect worker.stderr() == "everypair: Dutch.tsv: the file is empty\n"
  })
}

test "an empty list is unusable, and a half-written one costs no correction" with scenarios {
  with_empty_disk(() => {
    whole = "dog\tpata\nsun\ttaka\neye\tkapa\n"
    write_file("lists/A.tsv", whole)
    write_file("lists/B.tsv", "dog\tpfot, hund\nsun\ttag\neye\tkopf\n")
    write_file("lists/C.tsv", "dog\tkaka\nsun\ttata\neye\tpapa\n")
    expect output("work lists --corrected") == "Compared 3 pairs in 3 blocks, and loaded 3 lists.\n"

    write_file("lists/A.tsv", "")
    expect run_command("outstanding lists") == CommandResult {
      exit_code: 1,
      stdout: tabbed(["first second reason claimed", "A B unusable no", "A C unusable no"]),
      stderr: "everypair: A.tsv: the file is empty\n",
    }

    write_file("lists/A.tsv", "dog\tpata\nsun\tta")
    expect output("work lists") == "Compared 2 pairs in 2 blocks, and loaded 3 lists.\n"

    write_file("lists/A.tsv", whole)
    expect output("table lists --corrected --min-shared 1") == tabbed([
      "language A B C",
      "A 0.000000 0.636364 1.000000",
      "B 0.636364 0.000000 0.900000",
      "C 1.000000 0.900000 0.000000",
    ])

    expect output("table lists --min-shared 1") == tabbed([
      "language A B C",
      "A 0.000000 0.583333 0.333333",
      "B 0.583333 0.000000 0.750000",
      "C 0.333333 0.750000 0.000000",
    ])
  })
}

test "an undo at any moment of a worker's run never costs a correction that it made current"
    with scenarios {
  run_as_written()
  set_time_limit(120s)
  with_four_lists(() => {
    write_file("lists/Dutch.tsv", edited_dutch)
    _ = output("work lists --corrected")
    expected = output("table lists --corrected --min-shared 1")
    write_file("lists/Dutch.tsv", edited_dutch.replace("hund", "hond"))
    is_corrected = each(false, true)
    (summary, (saved, replaced)) = interrupted(
      () => output("work {folder_and_measure(is_corrected)}"),
      _ => {
        saved = 3 - outstanding_count()
        edit_dutch(keeps_time: true)
        (saved, without_correction())
      },
    ) else return

    // It may have had a block of two pairs in hand.
    expect pairs_compared(summary) <= 2 * saved + 2
    expect replaced.size == if is_corrected { saved } else { 0 }
    if not is_corrected { expect without_correction().is_empty() }
    expect pairs_compared(output("work lists --corrected")) <= replaced.size
    expect output("table lists --corrected --min-shared 1") == expected
  })
}

test "putting back a list at any moment of a worker's run costs no correction that it still had"
    with scenarios {
  run_as_written()
  with_four_lists(() => {
    _ = output("work lists --corrected")
    swedish = read_file("lists/Swedish.tsv") else panic("it's there")
    remove_file("lists/Swedish.tsv")
    write_file("lists/Danish.tsv", "dog\thund")  // Its pairs share their blocks with Swedish's.
    (_, dropped) = interrupted(
      () => output("work lists"),
      _ => {
        write_file("lists/Swedish.tsv", swedish)
        without_correction()
      },
    ) else return

    expect dropped.has_all(without_correction())
  })
}

test "a list that's put back half-written during a worker's run keeps its stale corrections"
    with scenarios {
  run_as_written()
  with_four_lists(() => {
    _ = output("work lists --corrected")
    swedish = read_file("lists/Swedish.tsv") else panic("it's there")
    remove_file("lists/Swedish.tsv")
    write_file("lists/Danish.tsv", "dog\thund")
    half_written = each("", "dog\thu")
    (_, dropped) = interrupted(
      () => run_command("work lists"),
      _ => {
        write_file("lists/Swedish.tsv", swedish)
        dropped = without_correction()
        write_file("lists/Swedish.tsv", half_written)
        dropped
      },
    ) else return

    write_file("lists/Swedish.tsv", swedish)
    expect dropped.has_all(without_correction())
  })
}
