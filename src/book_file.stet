// The file that holds the book of chases.
import io
import ./book { Book }

pub type BookFile {
  path: Path,
  pub readonly book: Book,
  // What `book` was parsed from, or none if the file couldn't be read.
  contents: List<u8>?,
}

// Its book is empty until the first `catch_up`.
pub fn BookFile.new(path: Path, wait: Duration) -> BookFile {
  BookFile { path, book: Book.parse([], wait), contents: some([]) }
}

// Reads the file again, and returns false if the book is as it was. The bytes are compared, since a
// correction can leave the file's size and time the same.
pub fn BookFile.catch_up(edit self) -> Bool {
  claim result or identical(@book, old @book)

  contents = read(@path) catch failure {
    unreadable = Book.unreadable("{failure.reason}", @book.wait)
    @contents = none
    if @book == unreadable { return false }
    @book = unreadable
    return true
  }

  if @contents == contents { return false }
  @book = Book.parse(contents, @book.wait)
  @contents = contents
  true
}

fn read(path: Path) -> List<u8> {
  // A pipe would hold the list up, and a device may have no end.
  if io.stat(path) is some(stat) and stat.kind is not :file | :folder {
    fail io.error(path, :not_file)
  }

  io.read(path) catch io.Error { reason: :missing, .. } { [] }
}
