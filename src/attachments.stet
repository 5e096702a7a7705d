// The files that senders drop beside their bulletins, such as charts and checksums.
import io

pub type Ending = Text
  where it.size >= 2 and it.starts_with(".") and not it.has('/'),
    "has to be a dot and at least one more character, with no slash"

// The book of chases isn't one, whatever its name.
pub data Attachments { endings: List<Ending> = [], book: Path? = none }

// Whether the file at this path below `top` may be an attachment. A bulletin can have such a name
// too, so that also depends on what's in it.
pub fn Attachments.may_include(self, top: Path, path: Str) -> Bool {
  // A file with any other ending never is, and only the book is left out of the rest.
  claim if result {
    any ending in @endings { has_ending(path, ending) }
  }

  claim if @book is none {
    result == any ending in @endings { has_ending(path, ending) }
  }

  @endings.any(ending => has_ending(path, ending)) and not @is_book(top, path)
}

// If either can't be looked at, that's reported when it's read.
fn Attachments.is_book(self, top: Path, path: Str) -> Bool {
  book = @book else return false
  file = top.inside(path) else return false
  io.is_same_file(book, file) catch _ { false }
}

fn has_ending(path: Str, ending: Ending) -> Bool {
  claim result
    == (path.size >= ending.size and every at in 0..ending.size {
      path[path.size - ending.size + at].lower_ascii() == ending[at].lower_ascii()
    })

  // No part of a folder's name is matched.
  claim if result {
    every at in path.size - ending.size..path.size { path[at] != '/' }
  }

  path.size >= ending.size and path.bytes[path.size - ending.size..].equals_no_case_ascii(ending)
}
