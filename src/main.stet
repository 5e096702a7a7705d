// end-watcher [--once] FOLDER
import cli
import io
import ./desk
import ./inbox

// Watches for notices that have passed their estimated end with nothing to take their place.
data Options {
  folder: cli.File,  // the folder that holds the dated subfolders
  once: Bool,        // print the list once, and exit
}

Options is cli.Cli { folder as "FOLDER" }

fn run(options: Options) -> u8 {
  top = options.folder.path()
  if options.once {
    return if desk.list_once(top) { 0 } else { 1 }
  }

  desk.watch(top)
  0
}

fn main() -> u8 {
  options = cli.read<Options>("end-watcher") catch e { return cli.report(e) }
  run(options) catch e {
    match e {
      io.Error(failure) => io.report(2, "end-watcher: {failure}")
      inbox.FolderGone(_) => io.report(2, "end-watcher: the folder was moved, removed or replaced")
    }
  }
}
