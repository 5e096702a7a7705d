// Reads the bulletins in the folder tree onto a board. Whatever can't be read becomes a problem for
// the desk to see.
part inbox/files

import io
import sorted { SortedMap }
import ./attachments { Attachments }
import ./board { Board }
import ./bulletin { Bulletin, Sender, UnclearSender }
import ./changes { Changes }
import ./moves { Moves }
import ./sightings { Sighting }
import ./sources { Source }
import ./tree { Top }
import ./watch { Heard, Watch }

// After the tree has been looked over, the watch has this long to say what moved meanwhile.
const time_to_hear = 100ms

// Paths here are relative to the top of the tree, which is itself "".
pub data Problem { path: Text, message: Text }

// What a reading of the tree brought. With `withdrawals`, some file has gone or was read again.
pub type News = nothing | additions | withdrawals

// When a reading withdraws what a file no longer gives. If that's put off, the reading only adds,
// and the next one has to decide, by which time a file that was moving may have been found.
pub type Withdrawals = now | put_off

pub type Inbox {
  top: Top,
  // If not, a Sender line is free text.
  reads_senders: Bool,
  expected: Attachments,
  pub readonly board: Board = Board.new(),
  pub readonly problems: List<Problem> = [],
  // There's none if the tree is read only once.
  watch: Watch?,
  changes: Changes = Changes.new(),
  // The files and folders that the next reading has to read, whether or not the watch reports them.
  unread: Set<Text> = Set.of([""]),
  // How each file looked when it was last listed for reading, until it's known to have gone. One
  // that gives notices keeps the look that it had when they were read.
  listed: SortedMap<Text, Sighting> = SortedMap.new(),
}

// What one reading has to go by, to tell whether a file that it missed is still in the tree.
type Findings {
  moves: Moves,
  paths: Set<Text> = Set(),
  // The plain files that have to be tried again, by device and inode.
  waiting: Map<(Int, Int), List<io.Entry>> = Map(),
}

pub fn Inbox.new(
  top: Path,
  reads_senders: Bool,
  expected: Attachments = Attachments {},
  take watch: Watch? = none,
) -> Inbox {
  Inbox { top: Top.new(top), reads_senders, expected, watch }
}

// Notes what the watch reports in the next `duration`, for the next `catch_up` to read.
pub fn Inbox.wait_for_changes(edit self, duration: Duration) -> Heard {
  edit watch = @watch else panic("only an inbox with a watch waits for changes")
  watch.renew_and_listen(@top, duration, edit @changes)
}

// Looks the tree over, and reads whatever the last reading missed.
pub fn Inbox.check_tree(edit self, withdrawals: Withdrawals, on_failure: fn(io.Error)) -> News {
  @look_over(on_failure)
  if not @unread.is_empty() and edit @watch is some(watch) {
    watch.listen(@top, time_to_hear, edit @changes)
  }

  @catch_up(withdrawals)
}

// Notes what has changed by looking at the whole tree, for the next `catch_up` to read. This finds
// what the watch hasn't reported, and a file that was moved while the tree was being read.
pub fn Inbox.look_over(edit self, on_failure: fn(io.Error)) {
  // One broken entry can fail a listing of the top folder, and what has been read still stands.
  files = tree.files_at(@top.open(), "", (path, _) => { @unread.add(path) }) catch io.Error(e) {
    on_failure(e)
    return
  }

  for file in files {
    if @listed.get(file.name)?.stat != file.stat { @unread.add(file.name) }
  }

  @unread.extend(@missing_from(files, ""))
}

// Returns the files that were once listed at or below `path`, and that aren't among `files`.
fn Inbox.missing_from(self, files: [io.Entry], path: Text) -> List<Text> {
  var below = @listed.iter()

  // The character after "/" is "0".
  if not path.is_empty() { below = below.at_least("{path}/").less_than("{path}0") }
  found = Set.of(files.map(file => file.name[..]))
  var missing = below.filter_map((name, _) => if found.has(name) { none } else { copy name })
  if @listed.has(path) and not found.has(path) { missing.push(path) }
  missing
}

// Reads what has changed. Fails only if the top folder is gone or can't be read.
pub fn Inbox.catch_up(edit self, withdrawals: Withdrawals = :now) -> News {
  claim if succeeds and result is :nothing {
    identical(@board, old @board) and @problems == old @problems
  }

  claim if withdrawals is :put_off { @board.gives_all_of(old @board) }

  folder = @top.open()
  var findings = Findings { moves: replace(edit @changes.moves, Moves.new()) }
  @unread.add_all(@changes.take_paths(folder))
  if @unread.is_empty() { return :nothing }

  paths = replace(edit @unread, Set())
  old_problems = copy @problems
  @problems.retain(problem => not tree.is_at_or_below_any(problem.path, paths))

  var has_read_any = false, has_withdrawn = false, gone = Set<Text>()
  for path in paths.keys().sorted() {
    invariant if withdrawals is :put_off { @board.gives_all_of(old @board) }

    if tree.is_below_any(path, paths) { continue }

    var unlisted = Set<Text>()
    files = tree.files_at(folder, path, (below, failure) => {
      @report_failure(below, failure)
      unlisted.add(below)
    }) catch e {
      if path.is_empty() { fail e }
      @report_failure(path, e)
      unlisted.add(path)
      []
    }

    // What's in a folder that can't be listed counts as it was last read, if it's the same folder.
    unlisted.retain(name => findings.moves.follow(name) is :stayed)
    missing = @missing_from(files, path)
    gone.extend(missing.filter(name => not tree.is_at_or_below_any(name, unlisted)))
    for file in files {
      invariant if withdrawals is :put_off { @board.gives_all_of(old @board) }

      may_be_attachment = @expected.may_include(@top.path, file.name)
      outcome = @read_file(folder, file, may_be_attachment, withdrawals)
      if outcome is :added | :replaced { has_read_any = true }
      if outcome is :replaced { has_withdrawn = true }
      if outcome is :in_doubt { gone.add(file.name) }
      findings.paths.add(file.name)
      if file.stat.kind is :file and outcome is :in_doubt | :retried {
        findings.waiting.get_or_insert((file.stat.device, file.stat.inode), []).push(file)
      }
    }
  }

  if withdrawals is :put_off {
    @unread.add_all(gone)
    @changes.moves = findings.moves
  } else if @withdraw_gone(folder, gone.keys(), findings) or has_withdrawn {
    return :withdrawals
  }

  if has_read_any or @problems != old_problems { :additions } else { :nothing }
}

// Returns false if none of these files had a notice to withdraw. One that's still in the tree, but
// can't yet be read, counts as it was last read.
fn Inbox.withdraw_gone(edit self, folder: io.Folder, gone: [Text], findings: Findings) -> Bool {
  claim result or identical(@board, old @board)

  // Each of them is withdrawn, or else is to be tried again, and no other file is touched.
  claim every path: Text {
    every id: Text {
      if gone.has(path) {
        @unread.has(path) or not @board.gives_now(path, id)
      } else {
        @board.gives_now(path, id) == (old @board).gives_now(path, id)
      }
    }
  }

  var has_withdrawn = false
  for at, path in gone {
    invariant every done in gone[..at] {
      @unread.has(done) or every id: Text { not @board.gives_now(done, id) }
    }

    invariant every other: Text {
      every id: Text {
        gone.has(other) or @board.gives_now(other, id) == (old @board).gives_now(other, id)
      }
    }

    last = @listed.get(path) else panic("only a file that was listed can be missed")
    if @unread_place_of(last, folder, findings) is some(place) {
      _ = @listed.put(path, Sighting { ..last, path: place })
      @unread.add(path)
      continue
    }

    _ = @listed.remove(path)
    if @board.withdraw(path) { has_withdrawn = true }
  }

  has_withdrawn
}

// Returns where the file was last known to be, if it's still in the tree and couldn't be read.
fn Inbox.unread_place_of(self, last: Sighting, folder: io.Folder, findings: Findings) -> Text? {
  // If nothing is where the watch saw it go, it has moved again, and the watch has yet to say so.
  trail = findings.moves.follow(last.path)
  if trail is :moved_to(path) and not tree.is_temporary(path) and not findings.paths.has(path) {
    return path
  }

  for file in try findings.waiting.get((last.stat.device, last.stat.inode)) {
    // A hard link that was read in its own right isn't where this one went.
    if file.name != last.path and @was_read_as(file) { continue }
    born = sightings.birth_of(folder.open(file.name)) catch _ { none }
    if last.is_same_file_as(Sighting { path: file.name, stat: file.stat, born }, trail) {
      return file.name
    }
  }

  none
}

fn Inbox.was_read_as(self, file: io.Entry) -> Bool {
  @board.has_file(file.name)
    and @listed.get(file.name) is some(own)
    and own.stat.is_same_file(file.stat)
}

// A failure may clear up with no change for the watch to report, so the path is tried again.
fn Inbox.report_failure(edit self, path: Str, failure: io.Error) {
  @report(path, "{failure.reason}")
  @unread.add(path)
}

fn Inbox.report(edit self, path: Str, message: Str) { @problems.push(Problem { path, message }) }
