// Workers that are asked to stop.
import server/scenarios { becomes_true, read_file, set_disk_fault, start_command, write_file }
import /src/main { with_four_lists }
import ./helpers {
  edited_dutch, interrupted, output, outstanding_count, pairs_compared, plain_table,
  table_after_edit,
}

test "a worker that's asked to stop keeps what it has computed, and says how much" with scenarios {
  with_four_lists(() => {
    write_file("lists/Dutch.tsv", edited_dutch)
    set_disk_fault(:slow(1s))
    worker = start_command("work lists")
    expect becomes_true(5m, () => read_file("lists/.everypair/locks") is not none)
    worker.signal(:int)
    expect worker.wait_for_exit(1m) == 130
    expect worker.stderr() == "" and worker.stdout().contains(" in 1 block,")

    set_disk_fault(:ok)
    expect pairs_compared(worker.stdout()) + pairs_compared(output("work lists")) == 6
    expect plain_table() == table_after_edit()
  })
}

test "whenever a plain worker is asked to stop, it saves its block and takes at most one more"
    with scenarios {
  run_as_written()
  with_four_lists(() => {
    worker = start_command("work lists")
    (exit_code, unclaimed) = interrupted(
      () => worker.wait_for_exit(1m),
      _ => {
        worker.signal(:term)
        output("outstanding lists").lines().count(line => line.ends_with("\tno"))
      },
    ) else return

    expect exit_code == 143 and worker.stderr() == ""
    expect pairs_compared(worker.stdout()) == 6 - outstanding_count()
    expect unclaimed - 2 <= outstanding_count() <= unclaimed  // A block here has 1 or 2 pairs.
  })
}

test "a worker that's stuck ends 30 s after it's asked to, or at a second Ctrl-C" with scenarios {
  with_four_lists(() => {
    set_disk_fault(:slow(1m))
    worker = start_command("work lists")
    expect becomes_true(2h, () => read_file("lists/.everypair/locks") is not none)
    worker.signal(:int)
    expect worker.wait_for_exit(29s) is none
    if each(false, true) {
      worker.signal(:int)
      expect worker.wait_for_exit(100ms) == 130
    } else {
      expect worker.wait_for_exit(2s) == 130
    }
  })
}

// Computing takes no time here, so test/corrected.sh is what stops a worker between two pairs.
test "whenever a corrected worker is asked to stop, it saves what it has finished" with scenarios {
  run_as_written()
  with_four_lists(() => {
    _ = output("work lists")
    plain = plain_table()
    worker = start_command("work lists --corrected")
    (exit_code, unclaimed) = interrupted(
      () => worker.wait_for_exit(1m),
      _ => {
        worker.signal(:term)
        output("outstanding lists --corrected").lines().count(line => line.ends_with("\tno"))
      },
    ) else return

    expect exit_code == 143 and worker.stderr() == ""
    expect plain_table() == plain
    left = pairs_compared(output("work lists --corrected"))
    expect left >= unclaimed and pairs_compared(worker.stdout()) == 6 - left
  })
}

test "a corrected worker may take over 30 s to stop, unless there's a second Ctrl-C"
    with scenarios {
  with_four_lists(() => {
    set_disk_fault(:slow(1m))
    worker = start_command("work lists --corrected")
    expect becomes_true(2h, () => read_file("lists/.everypair/locks") is not none)
    worker.signal(:int)
    expect worker.wait_for_exit(1m) is none
    if each(false, true) {
      worker.signal(:int)
      expect worker.wait_for_exit(100ms) == 130
    } else {
      expect worker.wait_for_exit(2h) == 130
      expect worker.stderr() == "" and worker.stdout().contains(" in 1 block,")
      set_disk_fault(:ok)
      expect pairs_compared(worker.stdout()) + pairs_compared(output("work lists --corrected")) == 6
    }
  })
}
