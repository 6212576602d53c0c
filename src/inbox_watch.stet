// Waits for something to change in the inbox. inotify only tells us to look sooner, so if it can't
// be had, or fails, the wait just takes its whole time.
import file_watch { TreeWatch }
import io
import tasks

pub type InboxWatch { folder: Path, watch: TreeWatch? }

pub fn InboxWatch.new(folder: Path) -> InboxWatch {
  InboxWatch { folder, watch: start_watch(folder) }
}

pub fn InboxWatch.wait(edit self, longest: Duration) {
  if edit @watch is some(watch) {
    if wait_on(edit watch, longest) { return }
  } else {
    _ = tasks.sleep(longest)
  }

  @watch = none  // Its watch is given back first, in case it's the only one.
  @watch = start_watch(@folder)
}

// Nothing is taken from a subfolder, and each would use up one of this user's watches.
fn is_subfolder(_path: [u8], is_folder: Bool) -> Bool { is_folder }

fn start_watch(folder: Path) -> TreeWatch? {
  file_watch.watch_tree_filtered(folder, [], is_subfolder) catch io.Error { .. } { none }
}

// Returns whether the watch can be used again.
fn wait_on(edit watch: TreeWatch, longest: Duration) -> Bool {
  changes = tasks.limit_waits(longest, () => watch.next_skipping(is_subfolder)) catch _ {
    return false
  }

  not (changes else []).any(change => change.kind is :watch_ended)
}
