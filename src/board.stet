// Every notice that has been read, and the rules for when one is overdue or closed.
import idmap { NamedIdMap }
import time
import ./bulletin { Action, Statement }
import ./sources { Source }

// `ends` comes from `stated_in`, the latest file to give the notice. `first_day` is the day of the
// earliest.
type Notice { first_day: time.DayNumber, ends: Moment?, stated_in: Source }

// A replacement or a cancellation. `by` is the notice that carries it.
pub data Closing { action: Action, by: Text, day: time.DayNumber, path: Text }

pub type Status = open | overdue(Lapse) | closed(Closing)
pub data Lapse { at: Moment, last_mentioned_in: Text }

// Closings are kept under the identifier that they name, since that notice's file may arrive later.
pub type Board {
  notices: NamedIdMap<Text, Notice> = NamedIdMap.new(),
  closings: Map<Text, Set<Closing>> = Map(),
}

pub fn Board.new() -> Board { Board {} }

// Takes in what a file says about one notice. Files may come in any order, and more than once.
pub fn Board.add(edit self, statement: Statement, source: Source) {
  if @notices.find(statement.id) is some(known) {
    @notices.at(known).restate(statement.ends, source)
  } else {
    notice = Notice { first_day: source.day, ends: statement.ends, stated_in: source }
    _ = @notices.add(statement.id, notice)
  }

  if statement.note is some(note) {
    closing = Closing { action: note.action, by: statement.id, day: source.day, path: source.path }
    @closings.get_or_insert(note.target, Set()).add(closing)
  }
}

fn Notice.restate(edit self, ends: Moment?, source: Source) {
  @first_day = min(@first_day, source.day)
  if source.supersedes(@stated_in) {
    @ends = ends
    @stated_in = source
  }
}

// It's measured from the first day, so that sending a notice again can't reopen it.
fn Notice.is_closed_by(self, closing: Closing) -> Bool { closing.day >= @first_day }

// Returns none if no notice with this identifier has been read.
pub fn Board.status(self, id: Text, now: Moment) -> Status? {
  notice = @notices.at(try @notices.find(id))
  if @closings.get(id) is some(closings) {
    if closing_of(notice, closings, :cancels) is some(closing) { return :closed(closing) }
    if closing_of(notice, closings, :replaces) is some(closing) { return :closed(closing) }
  }

  // Any file that tried to close the notice is older than it, so `stated_in` is the last mention.
  if notice.ends is some(end) and now > end {
    :overdue(Lapse { at: end, last_mentioned_in: notice.stated_in.path })
  } else {
    :open
  }
}

fn closing_of(notice: Notice, closings: Set<Closing>, action: Action) -> Closing? {
  for closing in closings {
    if closing.action == action and notice.is_closed_by(closing) { return closing }
  }

  none
}
