// Workers whose whole folder is replaced while they're busy, or is removed.
import io
import server/scenarios { main_host, read_file, remove_file, start_command, wait, write_file }
import /src/main { with_four_lists }
import ./helpers { interrupted, output, outstanding_count, without_correction }

// With `mv lists old; mv backup lists`, there's a moment with no folder, which a worker may meet.
type Replacing = renamed | renamed_with_gap | deleted

fn rename(from: Path, to: Path) { main_host().run_function(() => io.rename(from, to)) }

fn saved_files(folder: Path) -> List<io.Entry> {
  main_host().run_function(() => io.list("{folder}/.everypair"))
}

// Each folder has a language that the other lacks, and its own contents for Danish. Only Danish's
// pairs are outstanding in the old one.
fn expect_busy_worker_to_follow(options: Str, replacing: Replacing, backup_has_results: Bool) {
  with_four_lists(() => {
    write_file("backup/Danish.tsv", "dog\thund\nsun\tsol")
    write_file("backup/Scanian.tsv", "dog\thunn\nsun\tsol")
    if backup_has_results { _ = output("work backup --corrected") }
    restored = if backup_has_results { saved_files("backup") } else { [] }
    remove_file("lists/German.tsv")
    _ = output("work lists --corrected")
    write_file("lists/Danish.tsv", "dog\thund")

    (worker, _) = interrupted(
      () => {
        started = start_command("work lists {options}")
        while started.stdout() == "" and read_file("lists/Dutch.tsv") is not none { wait(20ms) }
        started
      },
      _ => {
        rename("lists", "old")
        if replacing is :deleted { main_host().run_function(() => io.remove_tree("old")) }
        if replacing is not :renamed_with_gap { rename("backup", "lists") }
      },
    ) else return

    if replacing is :renamed_with_gap {
      wait(100ms)
      expect not main_host().run_function(() => io.exists("lists"))  // `mv` would move into it.
      rename("backup", "lists")
    }

    wait(5s)
    expect worker.stderr() == ""
    expect worker.exit_code() == if options.contains("--watch") { none } else { some(0) }
    expect outstanding_count() == 0
    if options.contains("--corrected") { expect without_correction().is_empty() }
    if backup_has_results { expect saved_files("lists") == restored }
    if replacing is not :deleted {
      expect not output("outstanding old --corrected").contains("Dutch\tSwedish")
    }
  })
}

test "restoring a backup at any moment of a worker's run costs neither folder a result"
    with scenarios {
  run_as_written()
  set_time_limit(120s)
  options = each("--watch", "--corrected")
  expect_busy_worker_to_follow(options, :renamed, backup_has_results: true)
}

test "a worker carries on in a new folder, however and whenever the old one is replaced"
    with scenarios {
  run_as_written()
  set_time_limit(120s)
  options = each("--watch --corrected", "")
  expect_busy_worker_to_follow(options, each(Replacing.all), backup_has_results: false)
}

test "a watching worker ends if its folder is gone for good" with scenarios {
  with_four_lists(() => {
    worker = start_command("work lists --watch")
    wait(5s)
    main_host().run_function(() => io.rename("lists", "moved"))
    expect worker.wait_for_exit(5s) == 2
    expect worker.stderr() == "everypair: \"lists\": no such file or folder\n"
  })
}
