// Every notice that has been read, and the rules for when one is overdue or closed.
part board/versions, board/links, board/status, board/chains, board/terms

import idmap { Id, ManyToMany, NamedIdMap }
import time
import ./bulletin { Action, Note, Sender, Statement }
import ./sources { Source }

// Archiving leaves many unmatched notes, so an older one is shown only if its notice is overdue.
const days_to_show_unmatched = 7

// A replacement or a cancellation. `by` is the notice that carries it.
pub data Closing { action: Action, by: Text, day: time.DayNumber, path: Text }

// A replacement or a cancellation whose notice no file of its day or before has given.
pub data Unmatched { path: Text, by: Text, action: Action, target: Text }

// An identifier that files in the tree give under several senders, with each sender's latest file.
pub data SharedId { id: Text, files: Map<Sender, Source> }

// One call of `Board.add`. The claims state the rules in terms of these alone.
data Reading { statement: Statement, source: Source }

// Closings are kept under the identifier that they name, since that notice's file may arrive later.
pub type Board {
  notices: NamedIdMap<Text, Notice> = NamedIdMap.new(),
  closings: Map<Text, Set<Closing>> = Map(),
  // Each link goes from a replacement to the notice that it replaces.
  links: ManyToMany<Notice, Notice, ()> = ManyToMany.new(),
  // The notices that each path gives now.
  given_in: Map<Text, List<Given>> = Map(),
  readings: ProofOnly<List<Reading>> = proof_only([]),
  // The readings that haven't been withdrawn, and so what the tree says now.
  standing: ProofOnly<List<Reading>> = proof_only([]),
}
  // Every replacement link points at a notice that has been read.
  claim @links.joins(@notices.by_id, @notices.by_id)
  // There's a link for each replacement that closes a notice, and there are no others.
  claim has_every_link(@links, @notices, @closings)
  claim has_only_true_links(@links, @notices, @closings)
  // The notices and the closings hold all that was read, and nothing else.
  claim every reading in @readings {
    @notices.find(reading.statement.id) is some(known)
      and covers(@notices.at(known), reading.source)
  }
  claim notices_match_readings(@notices, @readings, @standing)
  claim every reading in @readings {
    if reading.statement.note is some(note) {
      @closings.get(note.target) is some(closings) and closings.has(Closing {
        action: note.action,
        by: reading.statement.id,
        day: reading.source.day,
        path: reading.source.path,
      })
    }
  }
  claim every target, closings in @closings {
    every closing in closings { was_sent(@readings, target, closing) }
  }
  // What stands was read, and each file's last word is the same there.
  claim every reading in @standing { @readings.has(reading) }
  claim has_last_words(@standing, @readings)
  claim lists_all_given(@given_in, @notices, @standing)

pub fn Board.new() -> Board {
  claim result.readings.is_empty() and result.standing.is_empty()

  Board {}
}

// Takes in what a file says about one notice. Files may come in any order, and more than once.
pub fn Board.add(edit self, statement: Statement, source: Source) {
  claim @readings == old @readings + [Reading { statement, source }]
  claim @standing == old @standing + [Reading { statement, source }]

  // Nothing that arrives can reopen a notice.
  claim every id: Text {
    every now: Moment {
      if (old self).status(id, now) is some(:closed(_)) { @status(id, now) is some(:closed(_)) }
    }
  }

  spec before = @notices
  is_earliest = add_version(edit @notices, edit @given_in, statement, source, @readings, @standing)
  relink(edit @links, @notices, @closings, statement.id, is_earliest, proof_only(before))

  if statement.note is some(note) {
    closing = Closing { action: note.action, by: statement.id, day: source.day, path: source.path }
    add_closing(edit @closings, edit @links, @notices, note.target, closing)
  }

  @readings = proof_only(@readings + [Reading { statement, source }])
  @standing = proof_only(@standing + [Reading { statement, source }])
}

// Takes it that the file at this path has gone, or is about to be read again. The ends that it gave
// then count only as a last resort, its unmatched notes are no longer shown, and it has no part in
// a warning of two senders. But its replacements and cancellations hold. Returns false if it gave
// no notice.
pub fn Board.withdraw(edit self, path: Text) -> Bool {
  claim @readings == old @readings
  claim @standing == without_file(old @standing, path)
  claim result or identical(self, old self)

  // Nothing that goes can reopen a notice.
  claim every id: Text {
    every now: Moment {
      if (old self).status(id, now) is some(:closed(_)) { @status(id, now) is some(:closed(_)) }
    }
  }

  if not @has_file(path) { return false }
  withdraw_versions(edit @notices, edit @given_in, path, @readings, @standing)
  proof others_keep_last_words(@standing, @readings, path)
  @standing = proof_only(without_file(@standing, path))
  true
}

// Whether the file at this path gives any notice, as it was last read.
pub fn Board.has_file(self, path: Text) -> Bool { @given_in.has(path) }

// Returns the identifier of every notice, in the order they were first read.
pub fn Board.ids(self) -> List<Text> {
  claim every id: Text { result.has(id) == (@notices.find(id) is not none) }
  claim result.all_distinct(id => id)

  @notices.by_id.ids().map(each => copy @notices.name_of(each))
}

// Returns the unmatched notes that are to be shown, in no order, and as often as a file has them.
pub fn Board.unmatched(self, now: Moment) -> List<Unmatched> {
  claim every line: Unmatched { result.has(line) == @shows_unmatched(line, now) }

  var lines = List<Unmatched>()
  for path, all_given in @given_in {
    invariant every line in lines { @shows_unmatched(line, now) }
    invariant every done, each_given in @given_in {
      _rest.has(done) or every given in each_given { @has_line_for(lines, done, given, now) }
    }

    spec before = lines
    for at, given in all_given {
      invariant every line in lines { @shows_unmatched(line, now) }
      invariant every line in before { lines.has(line) }
      invariant every done in all_given[..at] { @has_line_for(lines, path, done, now) }

      if given.note is some(note) and @should_show(note.target, given.day, now) {
        by = @notices.name_of(given.notice)
        line = Unmatched { path, by, action: note.action, target: note.target }
        prove @shows_unmatched(line, now) by { given_was_sent(self, path, given) }
        lines.push(line)
      }
    }
  }

  prove every sent in @standing {
    @given_in.get(sent.source.path) is some(all_given) and any given in all_given {
      stands_for(@notices, given, sent) and @has_line_for(lines, sent.source.path, given, now)
    }
  }

  lines
}

// Whether a note of this day that names `target` is unmatched, and is still of interest.
fn Board.should_show(self, target: Text, day: time.DayNumber, now: Moment) -> Bool {
  claim result == @is_to_show(target, day, now)

  if @notices.find(target) is some(known) and @notices.at(known).first_day <= day { return false }
  time.date(now).day_number() - day <= days_to_show_unmatched
    or @status(target, now) is some(:overdue(_))
}

// Returns the identifiers that files now give under more than one sender, in no order.
pub fn Board.shared_ids(self) -> List<SharedId> {
  claim every id: Text {
    @has_two_senders(id) == any shared in result { shared.id == id }
  }

  claim every shared in result { @are_latest_givers(shared.id, shared.files) }

  prove every id: Text {
    if @has_two_senders(id) { @notices.find(id) is not none }
  }

  var all = List<SharedId>()
  ids = @notices.by_id.ids()
  for at, each in ids {
    invariant every shared in all {
      @has_two_senders(shared.id) and @are_latest_givers(shared.id, shared.files)
    }

    invariant every done in ids[..at] {
      if @has_two_senders(@notices.name_of(done)) {
        any shared in all { shared.id == @notices.name_of(done) }
      }
    }

    if @shared_id(each) is some(shared) { all.push(shared) }
  }

  all
}

fn Board.shared_id(self, known: Id<Notice>) -> SharedId? {
  proved require @notices.has(known)
  claim (result is not none) == @has_two_senders(@notices.name_of(known))
  claim if result is some(shared) {
    shared.id == @notices.name_of(known) and @are_latest_givers(shared.id, shared.files)
  }

  notice = @notices.at(known)
  proof versions_are_givers(self, @notices.name_of(known), notice)
  if notice.outranked.is_empty() { return none }
  files = notice.latest_by_sender()
  if files.size > 1 { SharedId { id: @notices.name_of(known), files } } else { none }
}

// Returns each sender's latest file that gives the notice now.
fn Notice.latest_by_sender(self) -> Map<Sender, Source> {
  proved require @is_ranked()
  claim every sender, file in result {
    file.sender == sender and @standing_source(file.path) == file
  }

  claim every path: Text {
    if @standing_source(path) is some(file) and file.sender is some(sender) {
      result.get(sender) is some(latest) and not is_later(file, latest)
    }
  }

  var files = Map<Sender, Source>()
  keep_if_later(edit files, @latest)
  for _, version in @outranked {
    invariant every sender, file in files {
      file.sender == sender and @standing_source(file.path) == file
    }

    invariant every path: Text {
      if not _rest.has(path)
          and @standing_source(path) is some(file)
          and file.sender is some(sender) {
        files.get(sender) is some(latest) and not is_later(file, latest)
      }
    }

    keep_if_later(edit files, version)
  }

  files
}

fn keep_if_later(edit files: Map<Sender, Source>, version: Version) {
  sender = version.source.sender else return
  if version.is_gone or files.get(sender) is some(kept) and kept.supersedes(version.source) {
    return
  }

  files[sender] = version.source
}
