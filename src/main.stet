// end-watcher [--once [--at TIME]] FOLDER
import cli
import io
import ./desk
import ./inbox

// Watches for notices that have passed their estimated end with nothing to take their place.
data Options {
  folder: cli.File,  // the folder that holds the dated subfolders
  once: Bool,        // print the list once, and exit
  at: Moment?,       // with --once, use TIME as the clock, as in 2027-01-07T18:00:00Z
} where once or at is none, "--at needs --once"

Options is cli.Cli { folder as "FOLDER", at as "--at TIME" }

fn run(options: Options) -> u8 {
  top = options.folder.path()
  if options.once {
    return if desk.list_once(top, options.at) { 0 } else { 1 }
  }

  desk.watch(top)
  0
}

fn main() -> u8 {
  options = cli.read<Options>("end-watcher") catch e { return cli.report(e) }
  run(options) catch e {
    match e {
      io.Error(failure) => io.report(2, "end-watcher: {failure}")
      inbox.FolderGone(_) => io.report(2, "end-watcher: the folder was moved, removed or replaced")
    }
  }
}
