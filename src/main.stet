// end-watcher [--once [--at TIME]] [--book FILE [--wait HOURS]] [--attachment ENDING]... FOLDER
// end-watcher --book FILE --chased ID... [--at TIME] FOLDER
import cli
import io
import system
import ./attachments { Attachments, Ending }
import ./book_file { BookFile }
import ./desk
import ./recording
import ./tree

const default_wait_hours = 24

type Hours = Int where 1 <= it <= 1000

// Watches for notices that have passed their estimated end with nothing to take their place.
data Options {
  folder: cli.File,  // the folder that holds the dated subfolders
  once: Bool,  // print the list once, and exit
  at: Moment?,  // with --once or --chased, the clock, as in 2027-01-07T18:00:00Z
  book: cli.File?,  // the record of chases, which has the list grouped by sender
  wait: Hours?,  // with --book, how long a notice waits after a chase, in place of 24 hours
  chased: List<Text>,  // with --book, record a chase of this overdue notice, and exit
  attachment: List<Ending>,  // skip files with this ending, unless they have notices
}
  where once or not chased.is_empty() or at is none, "--at needs --once or --chased",
    book is not none or chased.is_empty(), "--chased needs --book",
    book is not none or wait is none, "--wait needs --book"

Options is cli.Cli {
  folder as "FOLDER",
  at as "--at TIME",
  book as "--book FILE",
  wait as "--wait HOURS",
  chased as "--chased ID",
  attachment as "--attachment ENDING"
}

fn run(options: Options) -> u8 {
  // Nothing is written without --book and --chased.
  claim never uses files except [files.read, recording.record]
  claim if options.book is none or options.chased.is_empty() { recording.record never called }

  top = options.folder.path()
  if options.book is some(file) and not options.chased.is_empty() {
    recording.record(top, file.path(), options.chased, options.at)
    return 0
  }

  wait = 1h * (options.wait else default_wait_hours)
  book = options.book.map(file => BookFile.new(file.path(), wait))
  expected = Attachments { endings: options.attachment, book: options.book?.path() }
  if options.once {
    return if desk.list_once(top, book, expected, options.at) { 0 } else { 1 }
  }

  desk.keep_listing(top, book, expected)
  0
}

fn main() -> u8 {
  options = cli.read<Options>("end-watcher") catch e { return cli.report(e) }
  run(options) catch e {
    match e {
      io.Error(failure) => io.report(2, "end-watcher: {failure}")
      tree.FolderGone(_) => io.report(2, "end-watcher: the folder was moved, removed or replaced")
      recording.Refusal(refusal) =>
        io.report(2, "end-watcher: {system.unquoted_line(refusal.message())}")
    }
  }
}
