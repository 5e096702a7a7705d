// The desk's record of chases, and the rule for when an overdue notice is waiting.
import time
import ./bulletin

pub type Book {
  // When each notice was chased.
  times: Map<Text, Set<Moment>> = Map(),
  pub readonly problems: List<Text> = [],
  // How long a notice waits after a chase.
  pub readonly wait: Duration,
}

// The chases of a notice that count.
pub data Chases { count: Int, last: Moment, is_waiting: Bool }

pub data Damaged { message: Text }

pub fn Book.unreadable(reason: Text, wait: Duration) -> Book { Book { problems: [reason], wait } }

// README.md describes the format.
pub fn Book.parse(contents: [u8], wait: Duration) -> Book {
  var book = Book { wait }, line_number = 0
  var rest: [u8]? = contents.strip_prefix("\u{feff}") else contents
  while rest is some(unread) {
    (line, after) = unread.cut('\n')
    rest = after
    line_number += 1
    if line.trim().is_empty() { continue }

    // A chase of A12 that's cut short would have A1 waiting.
    if after is not none and parse_chase(line.strip_suffix("\r") else line) is some((at, id)) {
      book.times.get_or_insert(id, Set()).add(at)
    } else {
      book.problems.push("line {line_number}: expected a time and an identifier")
    }
  }

  book
}

fn parse_chase(line: [u8]) -> (Moment, Str)? {
  // The time may have a space in place of its T.
  (start, some(id)) = (try line.utf8()).cut_last(' ') else return none
  if not bulletin.is_identifier(id) { return none }
  (try time.parse(start), id)
}

// Returns a book's contents with a chase of each notice at the end. Fails with its first problem.
pub fn with_chases(contents: [u8], ids: [Text], at: Moment) -> List<u8> {
  // Nothing that's in the book is changed or lost.
  claim if succeeds { result.starts_with(contents) }

  if Book.parse(contents, 0s).problems.first() is some(message) { fail Damaged { message } }
  var added = copy contents

  // Only a blank line can be without its line break here.
  if not contents.is_empty() and not contents.ends_with("\n") { added.push('\n') }
  for id in ids { added.extend("{time.Timestamp.of(at)} {id}\n") }
  added
}

// Returns none if no chase counts for the notice, whose present end is `end`.
pub fn Book.chases(self, id: Text, end: Moment, now: Moment) -> Chases? {
  claim (result is not none) == any at in @times_of(id) { end < at <= now }
  claim if result is some(chases) {
    chases.count == @times_of(id).count(at => end < at <= now)
      and @times_of(id).has(chases.last)
      and end < chases.last <= now
      and every at in @times_of(id) { at <= chases.last or at > now }
  }

  claim (result is some(chases) and chases.is_waiting) == @was_chased_lately(id, end, now)

  counted = (try @times.get(id)).keys().filter(at => end < at and at <= now)
  last = try counted.max()
  Chases { count: counted.size, last, is_waiting: now - last <= @wait }
}

// Whether any chase or the end of its wait is passed as the clock moves between these times.
pub fn Book.has_change_between(self, one: Moment, other: Moment) -> Bool {
  claim result or every id: Text {
    every end: Moment { @chases(id, end, one) == @chases(id, end, other) }
  }

  @times.any(
    (_, times) => times.any(
      at => (at <= one) != (at <= other) or (one - at <= @wait) != (other - at <= @wait)
    )
  )
}

// Whether the notice was chased since its end, and at most the wait ago.
pub spec fn Book.was_chased_lately(self, id: Text, end: Moment, now: Moment) -> Bool {
  any at in @times_of(id) {
    end < at and 0 <= now.micros() - at.micros() <= @wait.micros()
  }
}

spec fn Book.times_of(self, id: Text) -> [Moment] {
  if @times.get(id) is some(times) { times.keys() } else { [] }
}
