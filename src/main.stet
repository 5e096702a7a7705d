// end-watcher FOLDER
//
// Lists the notices in FOLDER's bulletins that have passed their estimated end with nothing to take
// their place.
import cli
import io
import ./inbox { Inbox }
import ./listing { Listing }

// Lists the notices that have passed their estimated end with nothing to take their place.
data Options {
  folder: cli.File,  // the folder that holds the dated subfolders
}

Options is cli.Cli { folder as "FOLDER" }

// Returns 1 if the list has problems, since it may then be incomplete.
fn list_once(top: Path) -> u8 {
  var tree = Inbox.new(top)
  tree.read_all()
  now = Clock.now()
  list = Listing.new(tree.board, tree.problems, now)
  io.write_stdout(list.text(now))
  if list.has_problems() { 1 } else { 0 }
}

fn main() -> u8 {
  options = cli.read<Options>("end-watcher") catch e { return cli.report(e) }
  list_once(options.folder.path()) catch e { io.report(2, "end-watcher: {e}") }
}
