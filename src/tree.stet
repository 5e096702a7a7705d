// Finds the files in the folder tree. Others fill the tree, so no link in it is followed. Paths
// here are relative to its top, which is itself "".
import file_details
import io

// The folder at the top of the tree, and which one that was when the program started.
pub type Top { pub readonly path: Path, at_start: io.Stat? }

// The top's path no longer leads to the folder that's being watched.
pub data FolderGone {}

pub fn Top.new(path: Path) -> Top { Top { path, at_start: io.stat(path) } }

// It's opened each time, since Linux doesn't report the removal of a folder that's held open.
pub fn Top.open(self) -> io.Folder {
  folder = io.Folder.open_to_read(@path)
  is_same = folder.stat() is some(now) and @at_start is some(then) and now.is_same_file(then)
  if not is_same { fail FolderGone {} }
  folder
}

pub fn Top.denies(self, subfolder: Str) -> Bool {
  _ = @open().subfolder(subfolder) catch io.Error(e) { return e.reason is :denied }
  false
}

// Returns everything at or below `path` that isn't a folder.
pub fn files_at(folder: io.Folder, path: Str, on_failure: fn(Str, io.Error)) -> List<io.Entry> {
  // No link is followed, so there's nothing below one.
  stat = (folder.stat(path) catch io.Error { reason: :link, .. } { none }) else return []
  if stat.kind is not :folder { return [io.Entry { name: path, stat }] }

  prefix = if path.is_empty() { "" } else { "{path}/" }
  entries = folder.walk(
    path,
    enter: below => not is_temporary(below),
    on_failure: (below, e) => on_failure("{prefix}{below}", e),
  )

  entries
    .filter(entry => entry.stat.kind is not :folder and not is_temporary(entry.name))
    .map(entry => io.Entry { name: "{prefix}{entry.name}", stat: entry.stat })
}

// Returns every name of those files that have several, since Linux reports a change under only one.
// A path that can't be looked at is passed over here, and reported when it's read.
pub fn linked_names(folder: io.Folder, paths: Set<Text>) -> List<Text> {
  var inodes = Set<Int>()
  for path in paths {
    details = file_details.metadata_in(folder, path) catch _ { continue }
    if details is some(file) and file.kind is :file and file.links > 1 { inodes.add(file.inode) }
  }

  if inodes.is_empty() { return [] }
  files_at(folder, "", (_, _) => {})
    .filter(entry => inodes.has(entry.stat.inode))
    .map(entry => entry.name)
}

// Senders give a file such a name until it's complete.
pub fn is_temporary(path: Str) -> Bool {
  path.split('/').any(
    name => name.starts_with(".")
      or ["~", ".tmp", ".part", ".filepart"].any(suffix => name.ends_with(suffix))
  )
}

// Whether `path` is somewhere below one of `folders`.
pub fn is_below_any(path: Str, folders: Set<Text>) -> Bool {
  var rest = path
  while rest.cut_last('/') is (parent, some(_)) {
    if folders.has(parent) { return true }
    rest = parent
  }

  not path.is_empty() and folders.has("")
}

pub fn is_at_or_below_any(path: Str, paths: Set<Text>) -> Bool {
  paths.has(path) or is_below_any(path, paths)
}
