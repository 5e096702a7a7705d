// The list that the desk sees.
import printf
import time
import ./board { Board, Lapse, Unmatched }
import ./inbox { Problem }

data Entry { id: Text, lapse: Lapse, replaces: List<Text> }

// It leaves out the time that it was made, so two are equal if the desk has nothing new to see.
pub type Listing {
  overdue: List<Entry>,
  in_a_circle: List<Text>,
  problems: List<Problem>,
  unmatched: List<Unmatched>,
}

pub fn Listing.new(notices: Board, problems: [Problem], now: Moment) -> Listing {
  // It lists the overdue notices, each with its own chain, and no others.
  claim every entry in result.overdue {
    notices.status(entry.id, now) == :overdue(entry.lapse)
      and entry.replaces == notices.chain(entry.id)
  }

  claim every id: Text {
    if notices.status(id, now) is some(:overdue(_)) {
      any entry in result.overdue { entry.id == id }
    }
  }

  // It leaves out no problem.
  claim result.in_a_circle == notices.replaced_in_a_circle()
  claim is_permutation(result.problems, problems)

  // No notice is listed twice, and the one that lapsed first comes first.
  claim result.overdue.all_distinct(entry => entry.id)
  claim every at in 1..result.overdue.size {
    comes_before(result.overdue[at - 1], result.overdue[at])
  }

  // It has each unmatched note that's to be shown, once, and no others.
  claim every line: Unmatched {
    result.unmatched.has(line) == notices.shows_unmatched(line, now)
  }

  claim result.unmatched.all_distinct(line => line)

  var overdue = List<Entry>()
  ids = notices.ids()
  for at, id in ids {
    invariant overdue.all_distinct(entry => entry.id)
    invariant every entry in overdue { ids[..at].has(entry.id) }
    invariant every entry in overdue {
      notices.status(entry.id, now) == :overdue(entry.lapse)
        and entry.replaces == notices.chain(entry.id)
    }

    invariant every done in ids[..at] {
      if notices.status(done, now) is some(:overdue(_)) {
        any entry in overdue { entry.id == done }
      }
    }

    if notices.status(id, now) is some(:overdue(lapse)) {
      overdue.push(Entry { id, lapse, replaces: notices.chain(id) })
    }
  }

  overdue.sort_by(entry => (entry.lapse.at, entry.id[..]))
  Listing {
    overdue,
    in_a_circle: notices.replaced_in_a_circle(),
    problems: problems.sorted_by(problem => problem.path[..]),
    unmatched: in_order(notices.unmatched(now)),
  }
}

// An identifier has no space or control character, so this sorts them as their text would.
fn in_order(take lines: List<Unmatched>) -> List<Unmatched> {
  claim every line: Unmatched { result.has(line) == (old lines).has(line) }
  claim result.all_distinct(line => line)

  lines.sort_by(line => (line.path[..], line.by[..], line.action.name, line.target[..]))
  lines.dedup()
  lines
}

// Whether it has the notices that are overdue at this time and the unmatched notes, and no others.
pub spec fn Listing.is_current(self, notices: Board, now: Moment) -> Bool {
  (every entry in @overdue { notices.status(entry.id, now) == :overdue(entry.lapse) })
    and (every line: Unmatched { @unmatched.has(line) == notices.shows_unmatched(line, now) })
    and every id: Text {
      if notices.status(id, now) is some(:overdue(_)) {
        any entry in @overdue { entry.id == id }
      }
    }
}

spec fn comes_before(one: Entry, other: Entry) -> Bool {
  one.lapse.at < other.lapse.at or (one.lapse.at == other.lapse.at and one.id < other.id)
}

pub fn Listing.has_every_flag_of(self, other: Listing) -> Bool {
  flagged = Set.of(@overdue.map(entry => entry.id[..]))
  other.overdue.all(entry => flagged.has(entry.id))
}

pub fn Listing.has_problems(self) -> Bool {
  not @problems.is_empty() or not @in_a_circle.is_empty()
}

pub fn Listing.text(self, now: Moment) -> Text {
  var lines: List<Text> = ["{@overdue.size} overdue at {time.format_ms(now)}"]
  for entry in @overdue { lines.push("  {entry.text()}") }
  for problem in @problems { lines.push("  problem: {problem.path}: {problem.message}") }
  if not @in_a_circle.is_empty() {
    lines.push("  problem: replaced only by one another, so not flagged: {@in_a_circle.join(", ")}")
  }

  for line in @unmatched {
    lines.push("  unmatched: {line.path}: {line.by} {line.action.name} {line.target}")
  }

  // Senders choose the files' names, which could otherwise forge a line or clear the screen.
  lines.map(line => printf.replace_control_chars(line) + "\n").join("")
}

fn Entry.text(self) -> Text {
  line = "{@id}  lapsed {timestamp(@lapse.at)}  last mentioned in {@lapse.last_mentioned_in}"
  if @replaces.is_empty() { line } else { "{line}  replaces {@replaces.join(", ")}" }
}

// Unlike a Moment's own text, this has no fraction for a whole second.
fn timestamp(moment: Moment) -> Text { "{time.Timestamp.of(moment)}" }
