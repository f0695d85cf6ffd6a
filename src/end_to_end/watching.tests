// Workers that keep running, to follow edits.
import file_details
import io
import server/scenarios { main_host, remove_file, start_command, wait, write_file }
import /src/main { with_four_lists }
import /src/model { Language }
import ./helpers {
  edit_dutch, edited_dutch, interrupted, outstanding_count, plain_table, table_after_edit,
  without_correction,
}

test "a watching worker redoes an edited list's pairs, and loads only that list" with scenarios {
  with_four_lists(() => {
    worker = start_command("work lists --watch")
    wait(5s)
    write_file("lists/Dutch.tsv", "dog hund")
    wait(5m)
    expect worker.stderr() == "everypair: Dutch.tsv:1: expected a meaning, a tab and a word\n"

    write_file("lists/Dutch.tsv", edited_dutch)
    wait(2s)
    expect plain_table() == table_after_edit()
    write_file("lists/Dutch.tsv", "dog\thond")
    wait(2s)
    worker.signal(:term)
    expect worker.wait_for_exit(1s) == 143
    expect worker.stdout().lines() == [
      "Compared 6 pairs in 4 blocks, and loaded 4 lists.",
      "Compared 3 pairs in 2 blocks, and loaded 1 list.",
      "Compared 3 pairs in 2 blocks, and loaded 1 list.",
    ]
  })
}

test "a corrected watcher corrects an edited list's pairs, even beside a plain one" with scenarios {
  with_four_lists(() => {
    _ = start_command("work lists --watch")
    worker = start_command("work lists --corrected --watch -v")
    wait(5s)
    write_file("lists/Dutch.tsv", edited_dutch)
    wait(5s)
    expect without_correction().is_empty()
    lines = worker.stdout().lines()
    expect lines.count(line => line.starts_with("Block ")) == 6
    expect lines.filter(line => not line.starts_with("Block ")) == [
      "Compared 6 pairs in 4 blocks, and loaded 4 lists.",
      "Compared 3 pairs in 2 blocks, and loaded 1 list.",
    ]
  })
}

test "a watching worker notices an edit that keeps the size and the time" with scenarios {
  with_four_lists(() => {
    _ = start_command("work lists --watch")
    wait(5s)
    edit_dutch(keeps_time: true)
    wait(2s)
    expect plain_table() == table_after_edit()
  })
}

test "a watching worker finds an edit that it isn't told of, within a minute" with scenarios {
  with_four_lists(() => {
    // Subfolders aren't watched.
    write_file("lists/drafts/Dutch.txt", "dog\thond")
    remove_file("lists/Dutch.tsv")
    main_host().run_function(() => file_details.make_symlink("drafts/Dutch.txt", "lists/Dutch.tsv"))
    _ = start_command("work lists --watch")
    wait(5s)
    write_file("lists/drafts/Dutch.txt", edited_dutch)
    wait(5s)
    expect outstanding_count() == 3
    wait(55s)
    expect plain_table() == table_after_edit()
  })
}

test "a watching worker follows a list whose ending has capitals" with scenarios {
  with_four_lists(() => {
    worker = start_command("work lists --watch")
    wait(5s)
    write_file("lists/Dutch.Tsv", "dog\thond")
    wait(2s)
    expect worker.stderr()
      == "everypair: Dutch.Tsv and Dutch.tsv: a language can have only one file\n"

    remove_file("lists/Dutch.tsv")
    wait(2s)
    write_file("lists/Dutch.Tsv", edited_dutch)
    wait(2s)
    expect plain_table() == table_after_edit()
  })
}

test "a watching worker misses no edit, whenever it's made" with scenarios {
  with_four_lists(() => {
    (worker, _) = interrupted(
      () => {
        started = start_command("work lists --watch")
        wait(5s)  // That's too short for the look that it takes once a minute.
        started
      },
      _ => write_file("lists/Dutch.tsv", edited_dutch),
    ) else return

    expect plain_table() == table_after_edit()
    expect worker.exit_code() is none and worker.stderr() == ""
  })
}

// The ways in which editors and backup tools put a new list in place.
type Saving = in_place | renamed_over | moved_aside | folder_swapped | folder_remade

fn save_dutch(saving: Saving, contents: Str) {
  main_host().run_function(() => {
    file: Path = "lists/Dutch.tsv"
    match saving {
      :in_place => {
        opened = io.open_to_write(file)
        opened.resize(0)
        opened.add(contents)
      }
      :renamed_over => io.save(file, contents)
      :moved_aside => {
        io.rename(file, "lists/Dutch.tsv~")
        io.open_to_write(file).add(contents)
      }
      :folder_swapped | :folder_remade => {
        io.remove_tree("replaced")
        io.make_folders("backup")
        for language in Language.all {
          io.copy_file("lists/{language.title}.tsv", "backup/{language.title}.tsv")
        }

        io.save("backup/Dutch.tsv", contents)
        if saving is :folder_swapped {
          io.rename("lists", "replaced")
        } else {
          io.remove_tree("lists")
        }

        io.rename("backup", "lists")
      }
    }
  })
}

fn expect_watcher_to_follow(savings: [Saving]) {
  with_four_lists(() => {
    worker = start_command("work lists --watch")
    wait(5s)
    for number, saving in savings {
      save_dutch(saving, "{edited_dutch}\n# {number}")
      wait(5s)
      expect worker.stderr() == "" and worker.exit_code() is none
      expect plain_table() == table_after_edit()
    }
  })
}

test "a watching worker carries on in a folder that's restored from a backup" with scenarios {
  expect_watcher_to_follow([:folder_swapped, :in_place])
}

test "a watching worker follows any way of saving a list, after any other" with scenarios {
  run_as_written()
  expect_watcher_to_follow([each(Saving.all), each(Saving.all)])
}
