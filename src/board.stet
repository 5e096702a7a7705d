// Every notice that has been read. This file changes the board, with the help of its first two
// parts, and the next four answer questions about it. The last has the terms that the claims use.
part board/versions, board/links
part board/status, board/chains, board/unmatched, board/senders
part board/terms

import idmap { Id, ManyToMany, NamedIdMap }
import time
import ./bulletin { Action, Note, Sender, Statement }
import ./sources { Source }

// A replacement or a cancellation. `by` is the notice that carries it.
pub data Closing { action: Action, by: Text, day: time.DayNumber, path: Text }

// One call of `Board.add`. The claims state the rules in terms of these alone.
data Reading { statement: Statement, source: Source }

// Closings are kept under the identifier that they name, since that notice's file may arrive later.
pub type Board {
  notices: NamedIdMap<Text, Notice> = NamedIdMap.new(),
  closings: Map<Text, Set<Closing>> = Map(),
  // Each link goes from a replacement to the notice that it replaces.
  links: ManyToMany<Notice, Notice, ()> = ManyToMany.new(),
  // The notices that each path gives now.
  given_in: Map<Text, List<Given>> = Map(),
  readings: ProofOnly<List<Reading>> = proof_only([]),
  // The readings that haven't been withdrawn, and so what the tree says now.
  standing: ProofOnly<List<Reading>> = proof_only([]),
}
  // Every replacement link points at a notice that has been read.
  claim @links.joins(@notices.by_id, @notices.by_id)
  // There's a link for each replacement that closes a notice, and there are no others.
  claim has_every_link(@links, @notices, @closings)
  claim has_only_true_links(@links, @notices, @closings)
  // The notices and the closings hold all that was read, and nothing else.
  claim every reading in @readings {
    @notices.find(reading.statement.id) is some(known)
      and covers(@notices.at(known), reading.source)
  }
  claim notices_match_readings(@notices, @readings, @standing)
  claim every reading in @readings {
    if reading.statement.note is some(note) {
      @closings.get(note.target) is some(closings) and closings.has(Closing {
        action: note.action,
        by: reading.statement.id,
        day: reading.source.day,
        path: reading.source.path,
      })
    }
  }
  claim every target, closings in @closings {
    every closing in closings { was_sent(@readings, target, closing) }
  }
  // What stands was read, and each file's last word is the same there.
  claim every reading in @standing { @readings.has(reading) }
  claim has_last_words(@standing, @readings)
  claim lists_all_given(@given_in, @notices, @standing)

pub fn Board.new() -> Board {
  claim result.readings.is_empty() and result.standing.is_empty()

  Board {}
}

// Takes in what a file says about one notice. Files may come in any order, and more than once.
pub fn Board.add(edit self, statement: Statement, source: Source) {
  claim @readings == old @readings + [Reading { statement, source }]
  claim @standing == old @standing + [Reading { statement, source }]

  // Nothing that arrives can reopen a notice.
  claim every id: Text {
    every now: Moment {
      if (old self).status(id, now) is some(:closed(_)) { @status(id, now) is some(:closed(_)) }
    }
  }

  spec before = @notices
  is_earliest = add_version(edit @notices, edit @given_in, statement, source, @readings, @standing)
  relink(edit @links, @notices, @closings, statement.id, is_earliest, proof_only(before))

  if statement.note is some(note) {
    closing = Closing { action: note.action, by: statement.id, day: source.day, path: source.path }
    add_closing(edit @closings, edit @links, @notices, note.target, closing)
  }

  @readings = proof_only(@readings + [Reading { statement, source }])
  @standing = proof_only(@standing + [Reading { statement, source }])
}

// Takes it that the file at this path has gone, or is about to be read again. The ends that it gave
// then count only as a last resort, its unmatched notes are no longer shown, and it has no part in
// a warning of two senders. But its replacements and cancellations hold. Returns false if it gave
// no notice.
pub fn Board.withdraw(edit self, path: Text) -> Bool {
  claim @readings == old @readings
  claim @standing == without_file(old @standing, path)
  claim result or identical(self, old self)

  // Nothing that goes can reopen a notice.
  claim every id: Text {
    every now: Moment {
      if (old self).status(id, now) is some(:closed(_)) { @status(id, now) is some(:closed(_)) }
    }
  }

  if not @has_file(path) { return false }
  withdraw_versions(edit @notices, edit @given_in, path, @readings, @standing)
  proof others_keep_last_words(@standing, @readings, path)
  @standing = proof_only(without_file(@standing, path))
  true
}

// Whether the file at this path gives any notice, as it was last read.
pub fn Board.has_file(self, path: Text) -> Bool { @given_in.has(path) }

// Returns the identifier of every notice, in the order they were first read.
pub fn Board.ids(self) -> List<Text> {
  claim every id: Text { result.has(id) == (@notices.find(id) is not none) }
  claim result.all_distinct(id => id)

  @notices.by_id.ids().map(each => copy @notices.name_of(each))
}
