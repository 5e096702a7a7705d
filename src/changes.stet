// What the watch has reported about the tree, kept for the next reading.
import io
import unix
import ./moves { Moves }
import ./tree

pub type Changes {
  // The files and folders that have changed since the last reading.
  paths: Set<Text> = Set(),
  // The files that were changed in place, and so under any other names that they have. The name
  // that was used may be a temporary one.
  edited: Set<Text> = Set(),
  // What has been moved or removed since the last reading.
  pub moves: Moves = Moves.new(),
  // When the watch last saw a write to each file that it hasn't yet seen closed.
  unclosed: Map<Text, MonotonicTime> = Map(),
}

pub fn Changes.new() -> Changes { Changes {} }

pub fn Changes.note(edit self, path: Text, change: unix.Change) {
  if change.kind is :closed_after_write | :metadata_changed and not change.was_listed {
    @edited.add(path)
  }

  @moves.note(path, change)
  if tree.is_temporary(path) { return }
  match change.kind {
    :watch_ended => fail tree.FolderGone {}
    :events_lost => @unclosed.clear()
    :written => @unclosed[path] = Clock.monotonic()
    :closed_after_write | :removed | :moved_away | :moved_here => @unclosed.swap_remove(path)
    :created | :metadata_changed | :unreadable => {}
  }

  @paths.add(if change.kind is :events_lost { "" } else { path })
}

// Returns the paths that have changed, with every name of the edited files, and forgets them.
pub fn Changes.take_paths(edit self, folder: io.Folder) -> Set<Text> {
  @paths.extend(tree.linked_names(folder, replace(edit @edited, Set())))
  replace(edit @paths, Set())
}

// Setting a file's time can be reported as a write, and no close follows that. So the wait has to
// end.
pub fn Changes.seems_open(self, path: Str) -> Bool {
  @unclosed.get(path) is some(written_at) and Clock.monotonic() - written_at < 1m
}
