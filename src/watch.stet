// Hears from Linux what changes in the tree, and goes back to folders that it couldn't watch.
import file_watch { TreeWatch }
import system
import tasks
import unix
import ./changes { Changes }
import ./tree { Top }

pub type Watch {
  events: TreeWatch,
  // The folders that the watch couldn't be put on, since they or a folder above them were denied.
  unwatched: Set<Text> = Set(),
}

// With `gaps`, some folder wasn't watched for a while, so the tree has to be looked over.
pub type Heard = everything | gaps

pub fn Watch.start(top: Path) -> Watch { Watch { events: file_watch.watch_tree(top, []) } }

// Adds to `noted` what changes in the next `duration`.
pub fn Watch.listen(edit self, top: Top, duration: Duration, edit noted: Changes) {
  @gather(top, duration, edit noted, after_rescan: false)
}

// Listens, after putting the watch on any folder that was denied and is now allowed. A TreeWatch
// does that by itself when the folder's own mode changes, but not when its parent's does.
pub fn Watch.renew_and_listen(
  edit self,
  top: Top,
  duration: Duration,
  edit noted: Changes,
) -> Heard {
  before = @unwatched.size
  @unwatched.retain(path => top.denies(path))
  is_any_allowed = @unwatched.size < before
  if is_any_allowed { @events.rescan() }
  @gather(top, duration, edit noted, after_rescan: is_any_allowed)
  if is_any_allowed { :gaps } else { :everything }
}

// A rescan is reported as lost events. That report is left out, since it would have every file read
// again, even another user's that's half written.
fn Watch.gather(edit self, top: Top, duration: Duration, edit noted: Changes, after_rescan: Bool) {
  var is_loss_expected = after_rescan
  tasks.limit_waits(duration, () => {
    while @events.next() is some(batch) {
      for change in batch {
        if change.kind is :events_lost and replace(edit is_loss_expected, false) { continue }
        path = system.decode_file_name(change.name)
        if is_left_unwatched(top, path, change) { @unwatched.add(path) }
        noted.note(path, change)
      }
    }
  })
}

fn is_left_unwatched(top: Top, path: Str, change: unix.Change) -> Bool {
  // The watch doesn't say that a folder is unreadable if it was moved over another.
  is_moved_folder = change.is_folder and change.kind is :moved_here
  change.kind is :unreadable or (is_moved_folder and top.denies(path))
}
