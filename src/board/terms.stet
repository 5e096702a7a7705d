// The terms that the board's claims use, and lemmas about them. None of this runs.
part of board

// --- What was read ---

// Whether the file at `path` counts as giving the notice now.
pub spec fn Board.gives_now(self, path: Text, id: Text) -> Bool { gives(@standing, id, path) }

// Whether each file still gives every notice that it did on `earlier`.
pub spec fn Board.gives_all_of(self, earlier: Board) -> Bool {
  every path: Text {
    every id: Text {
      if earlier.gives_now(path, id) { @gives_now(path, id) }
    }
  }
}

pub spec fn Board.has_in_tree(self, id: Text) -> Bool {
  any reading in @standing { reading.statement.id == id }
}

// Only the order within each file has to agree, and which files have since gone.
pub spec fn Board.has_read_the_same_as(self, other: Board) -> Bool {
  (every reading in @readings { other.readings.has(reading) })
    and (every reading in other.readings { @readings.has(reading) })
    and every reading in @readings {
      last_reading(@readings, reading.statement.id, reading.source.path)
          == last_reading(other.readings, reading.statement.id, reading.source.path)
        and gives(@standing, reading.statement.id, reading.source.path)
          == gives(other.standing, reading.statement.id, reading.source.path)
    }
}

// Whether it has read the files that stand on `other`, in any order, and nothing else.
pub spec fn Board.has_read_only_the_tree_of(self, other: Board) -> Bool {
  @readings == @standing
    and (every reading in @readings { other.standing.has(reading) })
    and every reading in other.standing {
      last_reading(@readings, reading.statement.id, reading.source.path)
        == last_reading(other.standing, reading.statement.id, reading.source.path)
    }
}

// Whether one of these readings has the notice, and is from this path.
spec fn gives(readings: [Reading], id: Text, path: Text) -> Bool {
  any reading in readings { reading.statement.id == id and reading.source.path == path }
}

spec fn carries(reading: Reading, target: Text, action: Action) -> Bool {
  reading.statement.note is some(note) and note.target == target and note.action == action
}

// Whether a file really had this replacement or cancellation of `target`.
spec fn was_sent(readings: [Reading], target: Text, closing: Closing) -> Bool {
  any reading in readings {
    carries(reading, target, closing.action)
      and reading.statement.id == closing.by
      and reading.source.day == closing.day
      and reading.source.path == closing.path
  }
}

// The last thing that this file said about the notice. It may give it more than once, or be read
// again with any other time.
spec fn last_reading(readings: [Reading], id: Text, path: Text) -> Reading? {
  claim if result is some(found) {
    readings.has(found) and found.statement.id == id and found.source.path == path
  }

  claim (result is not none) == gives(readings, id, path)

  last = try readings.last()
  if last.statement.id == id and last.source.path == path { return last }
  last_reading(readings[..readings.size - 1], id, path)
}

spec fn without_file(readings: [Reading], path: Text) -> [Reading] {
  readings.filter(reading => reading.source.path != path)
}

spec fn is_later(one: Source, other: Source) -> Bool {
  (one.day, one.modified, one.path) > (other.day, other.modified, other.path)
}

spec fn has_last_words(standing: [Reading], readings: [Reading]) -> Bool {
  opaque
  every id: Text {
    every path: Text {
      if gives(standing, id, path) {
        last_reading(standing, id, path) == last_reading(readings, id, path)
      }
    }
  }
}

proof fn others_keep_last_words(standing: [Reading], readings: [Reading], gone: Text) {
  require has_last_words(standing, readings)
  claim has_last_words(without_file(standing, gone), readings)

  prove every id: Text {
    every path: Text {
      if path != gone {
        last_reading(without_file(standing, gone), id, path) == last_reading(standing, id, path)
      }
    }
  } by {
    other_keeps_last_word(standing, gone, id, path)
  }
}

proof fn other_keeps_last_word(readings: [Reading], gone: Text, id: Text, path: Text) {
  claim if path != gone {
    last_reading(without_file(readings, gone), id, path) == last_reading(readings, id, path)
  }

  if not readings.is_empty() {
    other_keeps_last_word(readings[..readings.size - 1], gone, id, path)
  }
}

// --- Versions ---

// Whether each notice is just what the readings make it. Its first day is one that was read, each
// version is its file's last word and is gone exactly if that no longer stands, and they're ranked.
spec fn notices_match_readings(
  notices: NamedIdMap<Text, Notice>,
  readings: [Reading],
  standing: [Reading],
) -> Bool {
  opaque
  every id: Text {
    if notices.find(id) is some(known) { comes_from(readings, standing, id, notices.at(known)) }
  }
}

// Whether each of the notice's fields was really read.
spec fn comes_from(readings: [Reading], standing: [Reading], id: Text, notice: Notice) -> Bool {
  (any first in readings {
    first.statement.id == id and first.source.day == notice.first_day
  })
    and notice.is_ranked()
    and every path: Text {
      if notice.version_at(path) is some(version) {
        last_reading(readings, id, path) is some(last)
          and version.source == last.source
          and version.ends == last.statement.ends
          and version.is_gone == not gives(standing, id, path)
      }
    }
}

// Whether the notice has taken this file into account.
spec fn covers(notice: Notice, source: Source) -> Bool {
  opaque
  notice.first_day <= source.day and notice.version_at(source.path) is not none
}

// Whether `latest` ranks above all the others.
spec fn Notice.is_ranked(self) -> Bool {
  every path, version in @outranked {
    version.source.path == path and path != @latest.source.path and ranks_above(@latest, version)
  }
}

spec fn ranks_above(one: Version, other: Version) -> Bool {
  if one.is_gone == other.is_gone { is_later(one.source, other.source) } else { other.is_gone }
}

// Whether `after` is `before`, but for the version from `gone` having been marked as gone.
spec fn is_marked(before: Notice, after: Notice, gone: Text?) -> Bool {
  after.is_ranked() and after.first_day == before.first_day and every path: Text {
    if before.version_at(path) is some(version) {
      after.version_at(path) == Version { ..version, is_gone: version.is_gone or path == gone }
    } else {
      after.version_at(path) is none
    }
  }
}

// Whether every notice is still there, and only `moved` may be new or have an earlier first day.
spec fn keeps_first_days(
  before: NamedIdMap<Text, Notice>,
  after: NamedIdMap<Text, Notice>,
  moved: Text?,
) -> Bool {
  opaque
  every id: Text {
    if before.find(id) is some(known) {
      after.find(id) == known
        and after.at(known).first_day <= before.at(known).first_day
        and (id == moved or after.at(known).first_day == before.at(known).first_day)
    } else {
      id == moved or after.find(id) is none
    }
  }
}

spec fn lists_all_given(
  given_in: Map<Text, List<Given>>,
  notices: NamedIdMap<Text, Notice>,
  standing: [Reading],
) -> Bool {
  opaque
  (every reading in standing {
    given_in.get(reading.source.path) is some(all_given)
      and any given in all_given { stands_for(notices, given, reading) }
  })
    and every path, all_given in given_in {
      every given in all_given {
        any reading in standing {
          reading.source.path == path and stands_for(notices, given, reading)
        }
      }
    }
}

spec fn stands_for(notices: NamedIdMap<Text, Notice>, given: Given, reading: Reading) -> Bool {
  notices.find(reading.statement.id) == given.notice
    and given.note == reading.statement.note
    and given.day == reading.source.day
}

// --- Links ---

pub spec fn Board.is_linked(self, newer: Text, older: Text) -> Bool {
  @notices.find(newer) is some(left)
    and @notices.find(older) is some(right)
    and @links.has(left, right)
}

// Whether a file has `newer` replace `older`, on or after the day of some file that gives `older`.
pub spec fn Board.replaces(self, newer: Text, older: Text) -> Bool {
  opaque
  any issue in @readings {
    issue.statement.id == older and any later in @readings {
      later.statement.id == newer
        and carries(later, older, :replaces)
        and later.source.day >= issue.source.day
    }
  }
}

spec fn calls_for_link(
  notices: NamedIdMap<Text, Notice>,
  target: Text,
  closing: Closing,
  newer: Id<Notice>,
  older: Id<Notice>,
) -> Bool {
  closing.action == :replaces
    and notices.find(closing.by) == newer
    and notices.find(target) == older
    and closing.day >= notices.at(older).first_day
}

spec fn has_every_link(
  links: ManyToMany<Notice, Notice, ()>,
  notices: NamedIdMap<Text, Notice>,
  closings: Map<Text, Set<Closing>>,
) -> Bool {
  opaque
  every target, against in closings {
    every closing in against {
      notices.find(closing.by) is some(newer)
        and if notices.find(target) is some(older)
            and calls_for_link(notices, target, closing, newer, older) {
              links.has(newer, older)
            }
    }
  }
}

spec fn has_only_true_links(
  links: ManyToMany<Notice, Notice, ()>,
  notices: NamedIdMap<Text, Notice>,
  closings: Map<Text, Set<Closing>>,
) -> Bool {
  opaque
  every newer: Id<Notice> {
    every older: Id<Notice> {
      if links.has(newer, older) {
        any target, against in closings {
          any closing in against { calls_for_link(notices, target, closing, newer, older) }
        }
      }
    }
  }
}

// --- Status ---

pub spec fn lapse_of(status: Status?) -> Lapse? {
  if status is some(:overdue(lapse)) { lapse } else { none }
}

// Whether a file replaces or cancels the notice, on or after the day of some file that gives it.
spec fn was_closed(readings: [Reading], id: Text, action: Action) -> Bool {
  any issue in readings {
    issue.statement.id == id and any later in readings {
      carries(later, id, action) and later.source.day >= issue.source.day
    }
  }
}

// Whether `last` is the last word on the notice from the latest file that gives it now, or if none
// does, from the latest that once did. A file goes by the time that it had when it last gave the
// notice. No file that replaces or cancels the notice may be later.
spec fn is_last_word(readings: [Reading], standing: [Reading], id: Text, last: Reading) -> Bool {
  last_reading(readings, id, last.source.path) == last
    and (gives(standing, id, last.source.path)
      or every other in standing { other.statement.id != id })
    and every other in readings {
      if (last_reading(readings, id, other.source.path) == other
            and gives(standing, id, other.source.path) == gives(standing, id, last.source.path))
          or carries(other, id, :cancels)
          or carries(other, id, :replaces) {
        not is_later(other.source, last.source)
      }
    }
}

proof fn closed_by_a_closing(board: Board, id: Text, notice: Notice, action: Action) {
  require board.notices.find(id) is some(known) and identical(board.notices.at(known), notice)
  claim was_closed(board.readings, id, action)
    == (board.closings.get(id) is some(closings)
      and any closing in closings { closing.action == action and closing.day >= notice.first_day })
}

proof fn latest_has_the_last_word(board: Board, id: Text, notice: Notice) {
  require board.notices.find(id) is some(known) and identical(board.notices.at(known), notice)
  require not was_closed(board.readings, id, :cancels),
    not was_closed(board.readings, id, :replaces)

  claim last_reading(board.readings, id, notice.latest.source.path) is some(last)
    and last.source == notice.latest.source
    and last.statement.ends == notice.latest.ends
    and is_last_word(board.readings, board.standing, id, last)

  prove comes_from(board.readings, board.standing, id, notice)
  prove notice.version_at(notice.latest.source.path) == notice.latest
  prove notice.latest.is_gone == not gives(board.standing, id, notice.latest.source.path)
  prove every other in board.readings {
    if other.statement.id == id {
      notice.version_at(other.source.path) is some(version)
        and not ranks_above(version, notice.latest)
    }
  }

  prove every other in board.standing {
    if other.statement.id == id { not notice.latest.is_gone }
  }
}

// --- Chains ---

// Whether these notices are closed by nothing but one another.
pub spec fn Board.is_a_circle(self, group: [Text]) -> Bool {
  every id in group {
    @is_only_replaced(id) and every newer: Text {
      if @replaces(newer, id) { group.has(newer) }
    }
  }
}

spec fn Board.is_only_replaced(self, id: Text) -> Bool {
  opaque
  was_closed(@readings, id, :replaces) and not was_closed(@readings, id, :cancels)
}

// Whether each notice in `found` is one of `starts`, or has a link from one that's before it.
spec fn follows_links(
  links: ManyToMany<Notice, Notice, ()>,
  starts: [Id<Notice>],
  found: [Id<Notice>],
) -> Bool {
  every at, older in found {
    starts.has(older) or any before in 0..at { links.has(found[before], older) }
  }
}

spec fn has_all_replaced_by(
  links: ManyToMany<Notice, Notice, ()>,
  newer: Id<Notice>,
  found: Set<Id<Notice>>,
) -> Bool {
  every older: Id<Notice> {
    if links.has(newer, older) { found.has(older) }
  }
}

proof fn replaced_has_a_link(board: Board, notice: Id<Notice>) {
  require board.notices.has(notice)
  claim was_closed(board.readings, board.notices.name_of(notice), :replaces)
    == any newer: Id<Notice> { board.links.has(newer, notice) }

  prove was_closed(board.readings, board.notices.name_of(notice), :replaces)
    == any newer: Text { board.replaces(newer, board.notices.name_of(notice)) }
}

// Links that start outside a circle never lead into it.
proof fn chains_miss_circles(
  board: Board,
  starts: [Id<Notice>],
  found: [Id<Notice>],
  group: [Text],
) {
  require board.is_a_circle(group), follows_links(board.links, starts, found)
  require every each in found { board.notices.has(each) }
  require every each in starts {
    board.notices.has(each) and not board.is_only_replaced(board.notices.name_of(each))
  }

  claim every each in found { not group.has(board.notices.name_of(each)) }

  if found.last() is some(last) {
    chains_miss_circles(board, starts, found[..found.size - 1], group)
    prove every newer in found {
      if board.links.has(newer, last) {
        board.replaces(board.notices.name_of(newer), board.notices.name_of(last))
      }
    }
  }
}

// --- Unmatched notes ---

// Whether a file still has this note, no file read of its day or before gives the notice that it
// names, and either it's at most 7 days old or that notice is overdue.
pub spec fn Board.shows_unmatched(self, line: Unmatched, now: Moment) -> Bool {
  any sent in @standing {
    sent.source.path == line.path
      and sent.statement.id == line.by
      and carries(sent, line.target, line.action)
      and @is_to_show(line.target, sent.source.day, now)
  }
}

spec fn Board.is_to_show(self, target: Text, day: time.DayNumber, now: Moment) -> Bool {
  opaque
  not (any issue in @readings { issue.statement.id == target and issue.source.day <= day })
    and (day >= time.date(now).day_number() - 7 or @status(target, now) is some(:overdue(_)))
}

spec fn Board.has_line_for(
  self,
  lines: [Unmatched],
  path: Text,
  given: Given,
  now: Moment,
) -> Bool {
  if given.note is some(note) and @is_to_show(note.target, given.day, now) {
    any line in lines {
      line.path == path
        and @notices.find(line.by) == given.notice
        and line.action == note.action
        and line.target == note.target
    }
  }
}

proof fn given_was_sent(board: Board, path: Text, given: Given) {
  require board.given_in.get(path) is some(all_given) and all_given.has(given)
  claim any sent in board.standing {
    sent.source.path == path and stands_for(board.notices, given, sent)
  }
}

// --- Senders ---

// The file at `path` as it was when it last gave the notice, or none if it doesn't give it now.
spec fn Board.giver_at(self, path: Text, id: Text) -> Source? {
  if gives(@standing, id, path) { last_reading(@readings, id, path)?.source } else { none }
}

// Whether files now in the tree give this identifier under two senders.
pub spec fn Board.has_two_senders(self, id: Text) -> Bool {
  opaque
  any one: Text {
    any other: Text {
      @giver_at(one, id)?.sender is some(first)
        and @giver_at(other, id)?.sender is some(second)
        and first != second
    }
  }
}

// Whether `paths` has each sender who now gives the notice, with their latest file, and no others.
spec fn Board.are_latest_givers(self, id: Text, paths: Map<Sender, Text>) -> Bool {
  opaque
  (every sender, path in paths { @giver_at(path, id)?.sender == sender }) and every path: Text {
    if @giver_at(path, id) is some(file) and file.sender is some(sender) {
      paths.get(sender) is some(named)
        and @giver_at(named, id) is some(latest)
        and not is_later(file, latest)
    }
  }
}

// The source of the version from `path`, or none if that file doesn't give the notice now.
spec fn Notice.standing_source(self, path: Text) -> Source? {
  if @version_at(path) is some(version) and not version.is_gone { version.source } else { none }
}

proof fn versions_are_givers(board: Board, id: Text, notice: Notice) {
  require board.notices.find(id) is some(known) and identical(board.notices.at(known), notice)
  claim notice.is_ranked()
  claim every path: Text { notice.standing_source(path) == board.giver_at(path, id) }
}
