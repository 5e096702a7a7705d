// The files that senders drop beside their bulletins, such as charts and checksums.
import io

pub type Ending = Text
  where it.size >= 2 and it.starts_with(".") and not it.has('/'),
    "has to be a dot and at least one more character, with no slash"

// The book of chases isn't one, whatever its name.
pub data Attachments { endings: List<Ending> = [], book: Path? = none }

// Whether the file at this path below `top` may be an attachment. A bulletin can have such a name
// too, so that also depends on what's in it.
pub fn Attachments.may_include(self, top: Path, path: Str) -> Bool {
  @endings.any(ending => has_ending(path, ending)) and not @is_book(top, path)
}

// If either can't be looked at, that's reported when it's read.
fn Attachments.is_book(self, top: Path, path: Str) -> Bool {
  book = @book else return false
  file = top.inside(path) else return false
  io.is_same_file(book, file) catch _ { false }
}

// An ending has no slash, so it can't reach back into a folder's name.
fn has_ending(path: Str, ending: Ending) -> Bool {
  path.size >= ending.size and path.bytes[path.size - ending.size..].equals_no_case_ascii(ending)
}
