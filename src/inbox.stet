// Reads the bulletins in the folder tree onto a board. Others fill the tree, so no link in it is
// followed, and whatever can't be read becomes a problem for the desk to see.
import io
import ./board { Board }
import ./bulletin
import ./sources { Source }

// `path` is relative to the top of the tree.
pub data Problem { path: Text, message: Text }

pub type Inbox { top: Path, pub readonly board: Board, pub readonly problems: List<Problem> = [] }

pub fn Inbox.new(top: Path) -> Inbox { Inbox { top, board: Board.new() } }

// Senders give a file such a name until it's complete.
fn is_temporary(path: Str) -> Bool {
  path.split('/').any(
    name => name.starts_with(".")
      or ["~", ".tmp", ".part", ".filepart"].any(suffix => name.ends_with(suffix))
  )
}

// Fails only if the top folder can't be read.
pub fn Inbox.read_all(edit self) {
  folder = io.Folder.open_to_read(@top)
  entries = folder.walk(
    enter: path => not is_temporary(path),
    on_failure: (path, e) => @report(path, "{e.reason}"),
  )

  for entry in entries {
    if entry.stat.kind is :folder or is_temporary(entry.name) { continue }
    @read_file(folder, entry.name) catch e {
      if e.reason is not :missing { @report(entry.name, "{e.reason}") }
    }
  }
}

fn Inbox.read_file(edit self, folder: io.Folder, path: Str) {
  day = sources.day_of(path) else return @report(path, "it isn't in a dated folder")
  file = folder.open(path)
  contents = bulletin.parse(file.read_all())
  stat = file.stat()

  source = Source { day, modified: stat.modified.moment(), path, inode: stat.inode }
  for statement in contents.statements { @board.add(statement, source) }
  for mistake in contents.mistakes {
    @report(path, "line {mistake.line_number}: {mistake.reason.message}")
  }

  if contents == bulletin.Bulletin {} { @report(path, "it has no notices") }
}

fn Inbox.report(edit self, path: Str, message: Str) { @problems.push(Problem { path, message }) }
