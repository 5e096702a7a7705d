// Reads one file onto the board, and reports what's wrong with it unless it's an attachment.
part of inbox

// A file is read whole, so without a limit one stray disk image could use up the memory.
const max_file_bytes = 100_000_000

// A stray log can have millions of lines that look like notices.
const max_mistakes_shown = 100

type Attempt = loaded(Contents) | passed_over(Obstacle)
type Obstacle = undated | open | too_large | failed(io.Error)

data Contents { parsed: Bulletin, source: Source, unclear_sender: UnclearSender?, born: Int? }

// What became of a file that was listed.
type Outcome =
  | added     // It was read, and its path gave no notices before.
  | replaced  // It was read, in place of the notices that its path gave.
  | in_doubt  // It wasn't read, and may not be the file that gave notices at its path.
  | retried   // It wasn't read, and will be tried again.
  | refused   // It wasn't read, and won't be until it changes.

// `file` is how it looked when it was listed.
fn Inbox.read_file(
  edit self,
  folder: io.Folder,
  file: io.Entry,
  may_be_attachment: Bool,
  withdrawals: Withdrawals,
) -> Outcome {
  claim if result is not :added | :replaced { identical(@board, old @board) }
  claim if withdrawals is :put_off { @board.gives_all_of(old @board) }

  // The file then gives just the notices that are in it, and its old ones too if withdrawals are
  // put off. No other file is touched.
  claim if result is :added | :replaced {
    last bulletin.parse returned contents and every id: Text {
      @board.gives_now(file.name, id)
        == (contents.statements.any(statement => statement.id == id)
          or (withdrawals is :put_off and (old @board).gives_now(file.name, id)))
    }
  }

  claim every other: Text {
    every id: Text {
      other == file.name or @board.gives_now(other, id) == (old @board).gives_now(other, id)
    }
  }

  // An attachment adds no problem. Any other file with no notices does, and so does a mistake,
  // whatever its file is called.
  claim if result is :added | :replaced {
    last bulletin.parse returned contents
      and if contents == Bulletin {} and may_be_attachment {
        @problems == old @problems
      } else if contents.statements.is_empty() or not contents.mistakes.is_empty() {
        @problems.size > old @problems.size
      }
  }

  // No file can swamp the list, whatever is in it. Its mistakes are followed by at most a line with
  // their count, and one about its sender.
  claim @problems.size <= old @problems.size + max_mistakes_shown + 1 + Int(@reads_senders)

  attempt = @load(folder, file.name) catch failure { :passed_over(:failed(failure)) }
  outcome = match attempt {
    :loaded(contents) => @take_in(contents, file.stat, withdrawals)
    :passed_over(obstacle) => @pass_over(file, obstacle)
  }

  is_attachment = may_be_attachment and @is_no_bulletin(folder, file.name, attempt)
  if not is_attachment {
    for message in attempt.problems() { @report(file.name, message) }
  }

  outcome
}

fn Inbox.load(self, folder: io.Folder, path: Str) -> Attempt {
  day = sources.day_of(path) else return :passed_over(:undated)
  if @is_open(folder, path) { return :passed_over(:open) }
  file = folder.open(path)
  if file.size() > max_file_bytes { return :passed_over(:too_large) }

  (parsed, sender, unclear_sender) = @parse(file.read_all(max_file_bytes))
  source = Source { day, modified: file.stat().modified.moment(), path, sender }

  // A rewrite that has only just begun would seem to have taken the file's notices out.
  if @board.has_file(path) and @is_open(folder, path) { return :passed_over(:open) }
  :loaded(Contents { parsed, source, unclear_sender, born: sightings.birth_of(file) })
}

// Linux won't say whether another user's file is open for writing, and then the watch is all there
// is.
fn Inbox.is_open(self, folder: io.Folder, path: Str) -> Bool {
  folder.is_open_for_writing(path) else @changes.seems_open(path)
}

fn Inbox.parse(self, bytes: [u8]) -> (Bulletin, Sender?, UnclearSender?) {
  parsed = bulletin.parse(bytes)
  if not @reads_senders { return (parsed, none, none) }
  sender = bulletin.parse_sender(bytes) catch unclear { return (parsed, none, unclear) }
  (parsed, sender, none)
}

fn Inbox.take_in(
  edit self,
  contents: Contents,
  stat: io.Stat,
  withdrawals: Withdrawals,
) -> Outcome {
  claim every id: Text {
    @board.gives_now(contents.source.path, id)
      == (contents.parsed.statements.any(statement => statement.id == id)
        or (withdrawals is :put_off and (old @board).gives_now(contents.source.path, id)))
  }

  path = contents.source.path
  gave_notices = @board.has_file(path)
  _ = @listed.put(path, Sighting { path, stat, born: contents.born })
  match withdrawals {
    :now => _ = @board.withdraw(path)
    :put_off => if gave_notices { @unread.add(path) }
  }

  for statement in contents.parsed.statements {
    invariant every other: Text {
      every id: Text {
        other == path or @board.gives_now(other, id) == (old @board).gives_now(other, id)
      }
    }

    @board.add(statement, contents.source)
  }

  if gave_notices { :replaced } else { :added }
}

fn Inbox.pass_over(edit self, file: io.Entry, obstacle: Obstacle) -> Outcome {
  // Its old sighting is kept, to tell whether something else has taken its name.
  if @board.has_file(file.name) {
    @unread.add(file.name)
    return :in_doubt
  }

  _ = @listed.put(file.name, Sighting { path: file.name, stat: file.stat })
  match obstacle {
    :undated | :too_large => :refused

    // These may clear up with no change for the watch to report.
    :open | :failed(_) => {
      @unread.add(file.name)
      :retried
    }
  }
}

// Whether the file has no labeled line so far, or has gone. One that can't be looked into may be a
// bulletin, and is tried again. One that gave notices is a bulletin until it has been read again.
fn Inbox.is_no_bulletin(edit self, folder: io.Folder, path: Str, attempt: Attempt) -> Bool {
  if attempt is :loaded(contents) { return contents.parsed == Bulletin {} }
  if @board.has_file(path) { return false }
  start = start_of(folder, path) catch e {
    @unread.add(path)
    return e.reason is :missing
  }

  bulletin.parse(start) == Bulletin {}
}

// Unlike `read_all`, this doesn't fail if the file is too large or keeps changing.
fn start_of(folder: io.Folder, path: Str) -> List<u8> {
  file = folder.open(path)
  var start = List.filled(min(file.size(), max_file_bytes), u8(0))
  size = file.read_at(0, edit start)
  start.truncate(size)
  start
}

fn Attempt.problems(self) -> List<Text> {
  match self {
    :loaded(contents) => contents.problems()
    :passed_over(:undated) => ["it isn't in a dated folder"]
    :passed_over(:open) => ["it's still being written"]
    :passed_over(:too_large) => ["it has more than {max_file_bytes.with_commas()} bytes"]
    :passed_over(:failed(failure)) => ["{failure.reason}"]
  }
}

fn Contents.problems(self) -> List<Text> {
  var messages = @parsed.mistakes.first_items(max_mistakes_shown)
    .map(mistake => "line {mistake.line_number}: {mistake.reason.message}")
  if @parsed.mistakes.size > max_mistakes_shown {
    count = @parsed.mistakes.size.with_commas()
    messages.push("it has {count} mistakes, and only the first {max_mistakes_shown} are shown")
  }

  if @parsed == Bulletin {} { messages.push("it has no notices") }
  if @unclear_sender is some(line) {
    messages.push("line {line.line_number}: it's unclear who the sender is")
  }

  messages
}
