// The user may replace the whole folder of lists under a worker, as by restoring a backup. That
// takes more than one step, so for a moment there may be no folder, or only part of one.
import io
import tasks

const pause = 200ms
const most_retries = 2

pub fn let_finish() { _ = tasks.sleep(pause) }

// Runs a step that needs the folder, and gives up on a missing one only if it stays missing.
pub fn outwait<R>(step: fn() -> R fails io.Error) -> R {
  for _ in 0..most_retries {
    return step() catch io.Error { reason: :missing, .. } {
      let_finish()
      continue
    }
  }

  step()
}

// Returns whether the path no longer leads to this folder.
pub fn has_happened(path: Path, folder: io.Stat?) -> Bool {
  not (folder is some(before) and io.stat(path) is some(now) and now.is_same_file(before))
}
