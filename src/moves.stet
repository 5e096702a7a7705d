// Follows files through the moves and removals that the watch has reported.
import unix

// `turn` is a change's place among all that were noted. With no `move_id`, the file was deleted.
data Departure { turn: Int, move_id: Int? }
data Arrival { turn: Int, path: Text }

// Where a file is now. One that was moved to a folder that isn't watched yet seems to have left.
pub type Trail = stayed | moved_to(Text) | left

pub type Moves {
  turns: Int = 0,
  // Each path's are in order.
  departures: Map<Text, List<Departure>> = Map(),
  // By `move_id`.
  arrivals: Map<Int, Arrival> = Map(),
  // The turn of the last move to each path.
  filled_at: Map<Text, Int> = Map(),
}

pub fn Moves.new() -> Moves { Moves {} }

pub fn Moves.note(edit self, path: Text, change: unix.Change) {
  @turns += 1
  if change.kind is :removed | :moved_away {
    move_id = if change.kind is :moved_away { some(change.move_id) } else { none }
    @departures.get_or_insert(path, []).push(Departure { turn: @turns, move_id })
  } else if change.kind is :moved_here {
    @arrivals[change.move_id] = Arrival { turn: @turns, path }
    @filled_at[path] = @turns
  }
}

// Says what became of the file or folder that was at `start` before the first change.
pub fn Moves.follow(self, start: Str) -> Trail {
  var path = copy start, turn = 0
  while @next_departure(path, turn) is some((departure, below)) {
    move_id = departure.move_id else return :left
    arrival = @arrivals.get(move_id) else return :left
    path = arrival.path + below
    turn = max(arrival.turn, departure.turn)
  }

  // A move to a path deletes what was there. But a file can be read before its own arrival is
  // reported, so one that then moves on is still followed.
  if @filled_at.get(path) is some(filled) and filled > turn { return :left }
  if turn == 0 { :stayed } else { :moved_to(path) }
}

// Returns the first departure after `turn` of this path or a folder above it, and the part of the
// path that's below what departed.
fn Moves.next_departure(self, path: Str, turn: Int) -> (Departure, Text)? {
  var found = List<(Departure, Text)>(), start = path
  loop {
    if @departures.get(start) is some(all)
        and all.get(all.partition_point(each => each.turn <= turn)) is some(next) {
      found.push((next, path[start.size..]))
    }

    (parent, some(_)) = start.cut_last('/') else break
    start = parent
  }

  found.min_by(((departure, _)) => departure.turn)
}
