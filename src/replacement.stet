// How a worker follows its folder of lists when the user replaces it, as by restoring a backup.
//
// A round of work belongs to one folder. If another takes that one's name, the round fails with
// `Replaced`, and the worker simply starts a new one. It can find that out while it plans, while
// it works or as it saves, and there's a function here for each. An idle watcher has no round to
// give up, and only starts its watch again.
//
// Replacing a folder takes more than one step, so for a moment there may be no folder, or only part
// of one. That's why these wait before they believe what they find.
import io
import tasks
import ./results { Results }
import ./store { LockedBlock }

pub type Replaced {}

const time_to_replace = 200ms
const most_retries = 2

// A plan may have seen some of each folder, so it's only good if the folder is the same afterwards.
pub fn while_planning<R>(folder: Path, plan: fn() -> R fails io.Error) -> R {
  retry_while_missing(() => {
    before = io.stat(folder)
    planned = plan()
    fail_if_replaced(folder, before)
    planned
  })
}

// Gives the new folder time to arrive before the next round. The plan has just seen the folder and
// its store, so either one going missing is a sign of a replacement too. If the folder is really
// gone, the next plan fails.
pub fn while_working<R>(work: fn() -> R fails io.Error | Replaced) -> R {
  work() catch Replaced {} | io.Error { reason: :missing, .. } {
    _ = tasks.sleep(time_to_replace)
    fail Replaced {}
  }
}

// A block that was locked in the old folder is saved in neither. The worker may have been looking
// at the new one's lists, so its results could harm the old one too.
pub fn save_unless_replaced(locked: LockedBlock, results: Results) {
  fail_if_replaced(locked.store_path, locked.store_stat())
  locked.save(results) catch e {
    // A save can fail in several ways if the folder is being deleted.
    _ = tasks.sleep(time_to_replace)
    fail_if_replaced(locked.store_path, locked.store_stat())
    fail e
  }
}

// Runs a step that needs the folder, and gives up on a missing one only if it stays missing.
pub fn retry_while_missing<R, E>(step: fn() -> R fails io.Error | E) -> R {
  for _ in 0..most_retries {
    return step() catch io.Error { reason: :missing, .. } {
      _ = tasks.sleep(time_to_replace)
      continue
    }
  }

  step()
}

fn fail_if_replaced(path: Path, original: io.Stat?) {
  is_same = original is some(before) and io.stat(path) is some(now) and now.is_same_file(before)
  if not is_same { fail Replaced {} }
}
