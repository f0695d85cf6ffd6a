// Lets an idle worker sleep until a word list changes.
import file_watch { TreeWatch }
import io
import system
import tasks
import ./replacement
import ./shelf

// The kernel doesn't report every change, such as one that's made over a network mount.
const longest_sleep = 1m

// An editor saves in several steps, and this lets it finish.
const settle = 200ms

pub unique type ListWatch { folder: Path, tree: TreeWatch }

// Start this before the first look at the lists, or an edit in between would be missed.
pub fn ListWatch.start(folder: Path) -> ListWatch {
  tree = replacement.retry_while_missing(() => {
    file_watch.watch_tree_filtered(folder, [], is_not_a_list)
  })

  ListWatch { folder, tree }
}

// Returns when a list may have changed since the last call, or when the task is canceled.
pub fn ListWatch.wait(edit self) {
  _ = tasks.limit_waits(
    longest_sleep,
    () => @tree.next_skipping(is_not_a_list),
  ) catch io.Error { reason: :closed, .. } {
    // A watch ends when its folder is moved or removed, but another may have taken its place.
    self = ListWatch.start(@folder)
  }

  _ = tasks.sleep(settle)
}

fn is_not_a_list(name: [u8], is_folder: Bool) -> Bool {
  is_folder or shelf.language_of(system.decode_file_name(name)) is none
}
