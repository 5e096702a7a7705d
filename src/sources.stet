// Where a bulletin came from, and which of two files is the later one.
import time
import ./bulletin { Sender }

// `day` is the date of the file's folder, and `path` is relative to the top of the tree. `sender`
// is the one that the file named at the time.
pub data Source { day: time.DayNumber, modified: Moment, path: Text, sender: Sender? = none }

// Returns the date of the nearest folder above the file whose name is a date, such as 2027-01-07.
pub fn day_of(path: Str) -> time.DayNumber? {
  (folders, some(_)) = path.cut_last('/') else return none
  date = try folders.split('/').filter_map(name => time.Date.parse(name)).last()
  date.day_number()
}

// Whether what this file says about a notice takes the place of what `other` said.
pub fn Source.supersedes(self, other: Source) -> Bool {
  if @day != other.day { return @day > other.day }
  if @modified != other.modified { return @modified > other.modified }

  // Of two things that one file says, the one that was read last counts.
  @path >= other.path
}
