// The list that the desk sees.
import printf
import time
import ./board { Board, Lapse, SharedId, Unmatched }
import ./book { Book, Chases }
import ./bulletin { Sender }
import ./inbox { Problem }

data Entry { id: Text, lapse: Lapse, replaces: List<Text>, chases: Chases? }

// What the entries of one group have in common.
data Heading { is_waiting: Bool, sender: Sender? }
data Group { heading: Heading, entries: List<Entry> }

// It leaves out the time that it was made, so two are equal if the desk has nothing new to see.
pub type Listing {
  overdue: List<Entry>,
  is_grouped: Bool,
  in_a_circle: List<Text>,
  shared_ids: List<SharedId>,
  problems: List<Problem>,
  pub readonly book_problems: List<Text>,
  unmatched: List<Unmatched>,
}

pub fn Listing.new(notices: Board, problems: [Problem], book: Book?, now: Moment) -> Listing {
  // It lists the overdue notices, each with its own chain, and no others.
  claim every entry in result.overdue {
    notices.status(entry.id, now) == :overdue(entry.lapse)
      and entry.replaces == notices.chain(entry.id)
  }

  claim every id: Text {
    if notices.status(id, now) is some(:overdue(_)) {
      any entry in result.overdue { entry.id == id }
    }
  }

  // Only a recent chase of the notice itself, since it lapsed, keeps the desk from chasing it.
  claim result.has_chases_of(book, now)
  claim every entry in result.overdue {
    entry.is_waiting()
      == (book is some(kept) and kept.was_chased_lately(entry.id, entry.lapse.at, now))
  }

  // It leaves out no problem.
  claim result.in_a_circle == notices.replaced_in_a_circle()
  claim result.warns_of_shared_ids(notices)
  claim is_permutation(result.problems, problems)
  claim if book is some(kept) { result.book_problems == kept.problems }

  // No notice is listed twice, and the one that lapsed first comes first.
  claim result.overdue.all_distinct(entry => entry.id)
  claim every at in 1..result.overdue.size {
    comes_before(result.overdue[at - 1], result.overdue[at])
  }

  // It has each unmatched note that's to be shown, once, and no others.
  claim every line: Unmatched {
    result.unmatched.has(line) == notices.shows_unmatched(line, now)
  }

  claim result.unmatched.all_distinct(line => line)

  var overdue = List<Entry>()
  ids = notices.ids()
  for at, id in ids {
    invariant every entry in overdue { ids[..at].has(entry.id) }
    invariant every done in ids[..at] {
      if notices.status(done, now) is some(:overdue(_)) {
        any entry in overdue { entry.id == done }
      }
    }

    if notices.status(id, now) is some(:overdue(lapse)) {
      chases = chases_in(book, id, lapse, now)
      overdue.push(Entry { id, lapse, replaces: notices.chain(id), chases })
    }
  }

  overdue.sort_by(entry => (entry.lapse.at, entry.id[..]))
  Listing {
    overdue,
    is_grouped: book is not none,
    in_a_circle: notices.replaced_in_a_circle(),
    shared_ids: notices.shared_ids().sorted_by(shared => shared.id[..]),
    problems: problems.sorted_by(problem => problem.path[..]),
    book_problems: book?.problems else [],
    unmatched: in_order(notices.unmatched(now)),
  }
}

fn chases_in(book: Book?, id: Text, lapse: Lapse, now: Moment) -> Chases? {
  (try book).chases(id, lapse.at, now)
}

// An identifier has no space or control character, so this sorts them as their text would.
fn in_order(take lines: List<Unmatched>) -> List<Unmatched> {
  claim every line: Unmatched { result.has(line) == (old lines).has(line) }
  claim result.all_distinct(line => line)

  lines.sort_by(line => (line.path[..], line.by[..], line.action.name, line.target[..]))
  lines.dedup()
  lines
}

// Whether it has the notices that are overdue at this time, the identifiers that have two senders
// and the unmatched notes, and no others.
pub spec fn Listing.is_current(self, notices: Board, now: Moment) -> Bool {
  (every entry in @overdue { notices.status(entry.id, now) == :overdue(entry.lapse) })
    and @warns_of_shared_ids(notices)
    and (every line: Unmatched { @unmatched.has(line) == notices.shows_unmatched(line, now) })
    and every id: Text {
      if notices.status(id, now) is some(:overdue(_)) {
        any entry in @overdue { entry.id == id }
      }
    }
}

spec fn Listing.warns_of_shared_ids(self, notices: Board) -> Bool {
  every id: Text {
    notices.has_two_senders(id) == any shared in @shared_ids { shared.id == id }
  }
}

pub spec fn Listing.has_chases_of(self, book: Book?, now: Moment) -> Bool {
  every entry in @overdue {
    if book is some(kept) {
      entry.chases == kept.chases(entry.id, entry.lapse.at, now)
    } else {
      entry.chases is none
    }
  }
}

spec fn comes_before(one: Entry, other: Entry) -> Bool {
  one.lapse.at < other.lapse.at or (one.lapse.at == other.lapse.at and one.id < other.id)
}

// A notice that's waiting here doesn't stand for one that's to chase there.
pub fn Listing.has_every_flag_of(self, other: Listing) -> Bool {
  waiting = Map.of(@overdue, entry => (entry.id[..], entry.is_waiting()))
  other.overdue.all(
    entry => waiting.get(entry.id) is some(was_waiting) and (entry.is_waiting() or not was_waiting)
  )
}

pub fn Listing.has_problems(self) -> Bool {
  not @problems.is_empty()
    or not @in_a_circle.is_empty()
    or not @shared_ids.is_empty()
    or not @book_problems.is_empty()
}

fn Entry.is_waiting(self) -> Bool { @chases is some(chases) and chases.is_waiting }

fn Entry.heading(self) -> Heading { Heading { is_waiting: @is_waiting(), sender: @lapse.sender } }

// The groups to chase come first, and each kind is in the order of its groups' first entries.
fn grouped(entries: [Entry]) -> List<Group> {
  // Each entry has one group, and a group has just its own entries, in their order.
  claim every entry in entries {
    any group in result { group.heading == entry.heading() }
  }

  claim result.all_distinct(group => group.heading)
  claim every group in result {
    not group.entries.is_empty()
      and group.entries == entries.filter(entry => entry.heading() == group.heading)
  }

  claim every at in 1..result.size {
    result[at].heading.is_waiting or not result[at - 1].heading.is_waiting
  }

  entries
    .group_by(entry => entry.heading())
    .map((heading, members) => Group { heading, entries: members })
    .sorted_by(group => group.heading.is_waiting)
}

pub fn Listing.text(self, now: Moment) -> Text {
  var lines: List<Text> = ["{@overdue.size} overdue at {time.format_ms(now)}"]
  if @is_grouped {
    lines[0].add(", {@overdue.count(entry => not entry.is_waiting())} to chase")
    for group in grouped(@overdue) {
      lines.push("  {group.heading.text()}:")
      for entry in group.entries { lines.push("    {entry.text()}") }
    }
  } else {
    for entry in @overdue { lines.push("  {entry.text()}") }
  }

  for problem in @problems { lines.push("  problem: {problem.path}: {problem.message}") }
  if not @in_a_circle.is_empty() {
    lines.push("  problem: replaced only by one another, so not flagged: {@in_a_circle.join(", ")}")
  }

  for shared in @shared_ids { lines.push(shared_id_line(shared)) }
  for message in @book_problems { lines.push("  problem: book: {message}") }
  for line in @unmatched {
    lines.push("  unmatched: {line.path}: {line.by} {line.action.name} {line.target}")
  }

  // Senders choose their own names and the files', which could otherwise forge a line or clear the
  // screen.
  lines.map(line => printf.replace_control_chars(line) + "\n").join("")
}

fn shared_id_line(shared: SharedId) -> Text {
  givers = shared.paths.entry_list()
    .sorted_by(giver => giver.key.value[..])
    .map(giver => "{giver.key.value.utf8_lossy()} in {giver.value}")
  "  problem: {shared.id} is given by more than one sender: {givers.join(", ")}"
}

fn Heading.text(self) -> Text {
  name = @sender.map(sender => sender.value.utf8_lossy()) else "(no sender)"
  if @is_waiting { "waiting for {name}" } else { "chase {name}" }
}

fn Entry.text(self) -> Text {
  var line = "{@id}  lapsed {timestamp(@lapse.at)}  last mentioned in {@lapse.last_mentioned_in}"
  if not @replaces.is_empty() { line.add("  replaces {@replaces.join(", ")}") }
  if @chases is some(chases) {
    line.add("  chases {chases.count}, last {timestamp(chases.last)}")
  }

  line
}

// Unlike a Moment's own text, this has no fraction for a whole second.
fn timestamp(moment: Moment) -> Text { "{time.Timestamp.of(moment)}" }
