// Tells a file that was seen before from a new one that has been given its inode number.
import io
import unix { FileInfo }
import ./moves { Trail }

// `born` is when the file was made. It's none if it wasn't opened, or the disk doesn't record that.
pub data Sighting { path: Text, stat: io.Stat, born: Int? = none }

pub fn birth_of(file: io.File) -> Int? {
  :ok(identity) = FileInfo.id_of(file.handle) else return none
  identity.created
}

// `trail` is what the watch has seen of this file since. If in doubt, it's another file, so that
// one which has gone can't hide a notice.
pub fn Sighting.is_same_file_as(self, later: Sighting, trail: Trail) -> Bool {
  if @stat.kind != later.stat.kind or not @stat.is_same_file(later.stat) { return false }
  if @born is some(one) and later.born is some(other) { return one == other }
  @stat == later.stat or match trail {
    :stayed => @path == later.path
    :moved_to(path) => path == later.path
    :left => false
  }
}
