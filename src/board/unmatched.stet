// The replacements and cancellations that name a notice which hasn't been read.
part of board

// Archiving leaves many unmatched notes, so an older one is shown only if its notice is overdue.
const days_to_show_unmatched = 7

// A replacement or a cancellation whose notice no file of its day or before has given.
pub data Unmatched { path: Text, by: Text, action: Action, target: Text }

// Returns the unmatched notes that are to be shown, in no order, and as often as a file has them.
pub fn Board.unmatched(self, now: Moment) -> List<Unmatched> {
  claim every line: Unmatched { result.has(line) == @shows_unmatched(line, now) }

  var lines = List<Unmatched>()
  for path, all_given in @given_in {
    invariant every line in lines { @shows_unmatched(line, now) }
    invariant every done, each_given in @given_in {
      _rest.has(done) or every given in each_given { @has_line_for(lines, done, given, now) }
    }

    spec before = lines
    for at, given in all_given {
      invariant every line in lines { @shows_unmatched(line, now) }
      invariant every line in before { lines.has(line) }
      invariant every done in all_given[..at] { @has_line_for(lines, path, done, now) }

      if given.note is some(note) and @should_show(note.target, given.day, now) {
        by = @notices.name_of(given.notice)
        line = Unmatched { path, by, action: note.action, target: note.target }
        prove @shows_unmatched(line, now) by { given_was_sent(self, path, given) }
        lines.push(line)
      }
    }
  }

  prove every sent in @standing {
    @given_in.get(sent.source.path) is some(all_given) and any given in all_given {
      stands_for(@notices, given, sent) and @has_line_for(lines, sent.source.path, given, now)
    }
  }

  lines
}

// Whether a note of this day that names `target` is unmatched, and is still of interest.
fn Board.should_show(self, target: Text, day: time.DayNumber, now: Moment) -> Bool {
  claim result == @is_to_show(target, day, now)

  if @notices.find(target) is some(known) and @notices.at(known).first_day <= day { return false }
  time.date(now).day_number() - day <= days_to_show_unmatched
    or @status(target, now) is some(:overdue(_))
}
