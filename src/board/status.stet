// The rules for when a notice is overdue or closed.
part of board

pub type Status = open | overdue(Lapse) | closed(Closing)

pub data Lapse { at: Moment, last_mentioned_in: Text, sender: Sender? = none }

// Returns none if no notice with this identifier has been read.
pub fn Board.status(self, id: Text, now: Moment) -> Status? {
  claim (result is not none) == any reading in @readings { reading.statement.id == id }

  // The notice is closed exactly when a file has replaced or cancelled it.
  claim (result is some(:closed(_)))
    == (was_closed(@readings, id, :cancels) or was_closed(@readings, id, :replaces))
  claim (result is some(:closed(Closing { action: :cancels, .. })))
    == was_closed(@readings, id, :cancels)

  claim if result is some(:closed(closing)) { was_sent(@readings, id, closing) }

  // Otherwise the latest file that gives the notice now decides, or else the latest that once did.
  claim if result is some(:overdue(lapse)) {
    now > lapse.at and any last in @readings {
      is_last_word(@readings, @standing, id, last)
        and last.statement.ends == lapse.at
        and last.source.path == lapse.last_mentioned_in
        and last.source.sender == lapse.sender
    }
  }

  claim if result is some(:open) {
    any last in @readings {
      is_last_word(@readings, @standing, id, last)
        and not (last.statement.ends is some(end) and now > end)
    }
  }

  notice = @notices.at(try @notices.find(id))
  proof closed_by_a_closing(self, id, notice, :cancels)
  proof closed_by_a_closing(self, id, notice, :replaces)
  if @closings.get(id) is some(closings) {
    if closing_of(notice, closings, :cancels) is some(closing) { return :closed(closing) }
    if closing_of(notice, closings, :replaces) is some(closing) { return :closed(closing) }
  }

  // Any file that tried to close the notice is older than it, so `latest` is the last mention.
  proof latest_has_the_last_word(self, id, notice)
  if notice.latest.ends is some(end) and now > end {
    source = notice.latest.source
    :overdue(Lapse { at: end, last_mentioned_in: source.path, sender: source.sender })
  } else {
    :open
  }
}

fn Board.is_canceled(self, notice: Id<Notice>) -> Bool {
  proved require @notices.has(notice)
  claim result == was_closed(@readings, @notices.name_of(notice), :cancels)

  closings = @closings.get(@notices.name_of(notice)) else return false
  closing_of(@notices.at(notice), closings, :cancels) is not none
}

fn closing_of(notice: Notice, closings: Set<Closing>, action: Action) -> Closing? {
  for closing in closings {
    if closing.action == action and notice.is_closed_by(closing) { return closing }
  }

  none
}

// It's measured from the first day, so that sending a notice again can't reopen it.
fn Notice.is_closed_by(self, closing: Closing) -> Bool { closing.day >= @first_day }

// Whether any notice's end is passed as the clock moves between these times, in either direction.
pub fn Board.has_end_between(self, one: Moment, other: Moment) -> Bool {
  claim result or every id: Text { @status(id, one) == @status(id, other) }

  @notices.by_id.values.any(
    notice => notice.latest.ends is some(end) and (one > end) != (other > end)
  )
}

// The order in which the files arrive, and how often each is read, doesn't change what's overdue.
pub proof fn order_is_ignored(one: Board, other: Board, id: Text, now: Moment) {
  require one.has_read_the_same_as(other)

  claim lapse_of(one.status(id, now)) == lapse_of(other.status(id, now))
}

// A notice in the tree that isn't closed has the end and the file that a new run would give it.
pub proof fn agrees_with_a_new_run(board: Board, new_run: Board, id: Text, now: Moment) {
  require new_run.has_read_only_the_tree_of(board), board.has_in_tree(id)
  require board.status(id, now) is not some(:closed(_))

  claim board.status(id, now) == new_run.status(id, now)

  prove new_run.status(id, now) is some(status) and status is not :closed(_)
  prove every one in board.readings {
    every other in new_run.readings {
      if is_last_word(board.readings, board.standing, id, one)
          and is_last_word(new_run.readings, new_run.standing, id, other) {
        one == other
      }
    }
  }
}
