// The loop that keeps the desk's list up to date.
import io
import tasks
import time
import ./attachments { Attachments }
import ./book_file { BookFile }
import ./inbox { Inbox, News }
import ./journal { Journal, log_failed_look }
import ./listing { Listing }
import ./watch { Watch }

// Changes are gathered for this long, so that a burst of files gives one new list. The clock is
// read as often, which also copes with its being set, and with a machine that has been asleep.
const round = 1s

// Linux doesn't report every write, so the whole tree is looked over this often.
const look_over_every = 1m

// `shown` is the list that was last printed, and it was still right at `checked_at`.
type Desk {
  inbox: Inbox,
  book_file: BookFile?,
  journal: Journal = Journal.new(),
  shown: Listing? = none,
  checked_at: Moment,
  // If there's one, it's used in place of the clock.
  fixed_time: Moment?,
}

fn Desk.new(
  top: Path,
  book_file: BookFile?,
  expected: Attachments,
  fixed_time: Moment? = none,
  take watch: Watch? = none,
) -> Desk {
  files = Inbox.new(top, reads_senders: book_file is not none, expected: expected, watch: watch)
  Desk { inbox: files, book_file, checked_at: Clock.now(), fixed_time }
}

// Prints the list. Returns false if it has problems, and so may be incomplete.
pub fn list_once(
  top: Path,
  book_file: BookFile?,
  expected: Attachments,
  fixed_time: Moment?,
) -> Bool {
  var desk = Desk.new(top, book_file, expected, fixed_time)
  desk.refresh()
  desk.shown is some(list) and not list.has_problems()
}

// Prints the list, and prints it again whenever it changes.
pub fn keep_listing(top: Path, book_file: BookFile?, expected: Attachments) {
  // The watch begins before the first reading, so that no file can land unseen between the two.
  var desk = Desk.new(top, book_file, expected, watch: Watch.start(top))
  var looked_over_at = Clock.monotonic()
  while not tasks.is_canceled() {
    desk.refresh()
    heard = desk.inbox.wait_for_changes(round)
    if heard is :gaps or Clock.monotonic() - looked_over_at >= look_over_every {
      desk.inbox.look_over(log_failed_look)
      looked_over_at = Clock.monotonic()
    }
  }
}

fn Desk.refresh(edit self) {
  proved require @is_current()

  // The desk is never left with a list that's out of date, though most rounds don't make a new one.
  claim if succeeds { @shown is not none and @is_current() }
  claim if succeeds {
    if old @fixed_time is some(fixed) {
      @checked_at == fixed
    } else {
      last Clock.now returned reading and reading == @checked_at
    }
  }

  claim if succeeds and @shown != old @shown {
    @shown is some(list) and io.printed() == list.text(@checked_at).bytes
  }

  // However fast the tree changes, the list waits for only so many readings of it.
  claim Inbox.look_over.calls.size <= 2 and Inbox.catch_up.calls.size <= 3

  // The clock is read first, since a replacement that lands during the reading may not be seen yet.
  now = @fixed_time else Clock.now()
  news = @inbox.catch_up()
  has_book_changed = edit @book_file is some(file) and file.catch_up()
  before = replace(edit @checked_at, now)

  // An unmatched note can become too old to show when the date changes.
  if @shown is not none
      and news is :nothing
      and not has_book_changed
      and time.date(before) == time.date(now)
      and not @inbox.board.has_end_between(before, now)
      and not (@book_file is some(file) and file.book.has_change_between(before, now)) {
    return
  }

  list = @checked_list(news, now)
  @journal.log_notices(@inbox.board, now)
  @journal.log_problems(@inbox.problems, list.book_problems)
  if @shown != list {
    io.write_stdout(list.text(now))
    @shown = list
  }
}

// The watch can be far behind, as after Ctrl-Z, and a file that's moved can slip past a reading. So
// the tree itself is checked before a list that could mislead the desk.
fn Desk.checked_list(edit self, news: News, now: Moment) -> Listing {
  claim if succeeds {
    result.is_current(@inbox.board, now) and result.has_chases_of(@book_file?.book, now)
  }

  var list = @list(now)
  if not @needs_check(list, news) { return list }
  found = @inbox.check_tree(withdrawals: :now, log_failed_look)
  if found is :nothing { return list }

  checked = @list(now)
  has_withdrawn_more = found is :withdrawals and checked != list
  list = checked
  if not has_withdrawn_more { return list }

  // A file that's moved during that check can seem to have gone too. So this one withdraws nothing,
  // or it would need checking in its turn, for as long as files kept moving.
  if @inbox.check_tree(withdrawals: :put_off, log_failed_look) is :nothing { return list }
  @list(now)
}

// Whether this list is the first, raises a flag, ends a wait or was changed by a withdrawal.
fn Desk.needs_check(self, list: Listing, news: News) -> Bool {
  shown = @shown else return true
  not shown.has_every_flag_of(list) or (news is :withdrawals and shown != list)
}

fn Desk.list(self, now: Moment) -> Listing {
  Listing.new(@inbox.board, @inbox.problems, @book_file?.book, now)
}

spec fn Desk.is_current(self) -> Bool {
  if @shown is some(list) {
    list.is_current(@inbox.board, @checked_at) and list.has_chases_of(@book_file?.book, @checked_at)
  }
}
