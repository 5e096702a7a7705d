// Records chases in the book.
import io
import ./book
import ./inbox { Inbox }

// A run that's suspended during its turn at the book would otherwise hold the others up for good.
const longest_wait_for_turn = 1m

pub type Refusal = not_overdue(List<Text>) | bad_book(Text) | unwritable(io.Error)

// Adds a chase of each notice, or else of none, and prints that it has.
pub fn record(top: Path, book_path: Path, given: [Text], fixed_time: Moment?) {
  // A chase is confirmed only once it's saved, and the book is written in no other way.
  claim before Console.print(_) { io.update returned _ }
  claim never uses files except [files.read, io.update]

  now = fixed_time else Clock.now()
  var files = Inbox.new(top, reads_senders: false)
  _ = files.catch_up()

  // This finds a file that was moved during the reading. If the look fails, that reading stands.
  _ = files.check_tree(withdrawals: :put_off, on_failure: _ => {})

  ids = Set.of(given).keys()
  not_overdue = ids.filter(id => files.board.status(id, now) is not some(:overdue(_)))
  if not not_overdue.is_empty() { fail Refusal.not_overdue(not_overdue) }

  // The file is replaced whole, since a kill could leave part of a line that was being appended.
  io.update(book_path, wait: longest_wait_for_turn, contents => {
    book.with_chases(contents else [], ids, now) catch problem {
      fail Refusal.bad_book(problem.message)
    }
  }) catch io.Error(failure) {
    fail Refusal.unwritable(failure)
  }

  // If this output is lost, the exit code isn't 2, which would say that nothing was recorded.
  for id in ids { Console.print("chased {id}") }
}

pub fn Refusal.message(self) -> Text {
  match self {
    :not_overdue(ids) => "not overdue: {ids.join(", ")}"
    :bad_book(problem) => "book: {problem}"
    :unwritable(failure) => "the book can't be written: {failure}"
  }
}
