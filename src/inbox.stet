// Reads the bulletins in the folder tree onto a board. Whatever can't be read becomes a problem for
// the desk to see. One part reads a single file, and the other decides which files have gone.
part inbox/files, inbox/gone

import io
import sorted { SortedMap }
import ./attachments { Attachments }
import ./board { Board }
import ./bulletin { Bulletin, Sender, UnclearSender }
import ./changes { Changes }
import ./moves { Moves }
import ./sightings { Sighting }
import ./sources { Source }
import ./tree { Top }
import ./watch { Heard, Watch }

// After the tree has been looked over, the watch has this long to say what moved meanwhile.
const time_to_hear = 100ms

// Paths here are relative to the top of the tree, which is itself "".
pub data Problem { path: Text, message: Text }

// What a reading of the tree brought. With `withdrawals`, some file has gone or was read again.
pub type News = nothing | additions | withdrawals

// When a reading withdraws what a file no longer gives. If that's put off, the reading only adds,
// and the next one has to decide, by which time a file that was moving may have been found.
pub type Withdrawals = now | put_off

pub type Inbox {
  top: Top,
  // If not, a Sender line is free text.
  reads_senders: Bool,
  expected: Attachments,
  pub readonly board: Board = Board.new(),
  pub readonly problems: List<Problem> = [],
  // There's none if the tree is read only once.
  watch: Watch?,
  changes: Changes = Changes.new(),
  // The files and folders that the next reading has to read, whether or not the watch reports them.
  unread: Set<Text> = Set.of([""]),
  // How each file looked when it was last listed for reading, until it's known to have gone. One
  // that gives notices keeps the look that it had when they were read.
  listed: SortedMap<Text, Sighting> = SortedMap.new(),
}

pub fn Inbox.new(
  top: Path,
  reads_senders: Bool,
  expected: Attachments = Attachments {},
  take watch: Watch? = none,
) -> Inbox {
  Inbox { top: Top.new(top), reads_senders, expected, watch }
}

// Notes what the watch reports in the next `duration`, for the next `catch_up` to read.
pub fn Inbox.wait_for_changes(edit self, duration: Duration) -> Heard {
  edit watch = @watch else panic("only an inbox with a watch waits for changes")
  watch.renew_and_listen(@top, duration, edit @changes)
}

// Looks the tree over, and reads whatever the last reading missed.
pub fn Inbox.check_tree(edit self, withdrawals: Withdrawals, on_failure: fn(io.Error)) -> News {
  @look_over(on_failure)
  if not @unread.is_empty() and edit @watch is some(watch) {
    watch.listen(@top, time_to_hear, edit @changes)
  }

  @catch_up(withdrawals)
}

// Notes what has changed by looking at the whole tree, for the next `catch_up` to read. This finds
// what the watch hasn't reported, and a file that was moved while the tree was being read.
pub fn Inbox.look_over(edit self, on_failure: fn(io.Error)) {
  // One broken entry can fail a listing of the top folder, and what has been read still stands.
  files = tree.files_at(@top.open(), "", (path, _) => { @unread.add(path) }) catch io.Error(e) {
    on_failure(e)
    return
  }

  for file in files {
    if @listed.get(file.name)?.stat != file.stat { @unread.add(file.name) }
  }

  @unread.extend(@missing_from(files, ""))
}

// Reads what has changed. Fails only if the top folder is gone or can't be read.
pub fn Inbox.catch_up(edit self, withdrawals: Withdrawals = :now) -> News {
  claim if succeeds and result is :nothing {
    identical(@board, old @board) and @problems == old @problems
  }

  claim if withdrawals is :put_off { @board.gives_all_of(old @board) }

  folder = @top.open()
  var findings = Findings { moves: replace(edit @changes.moves, Moves.new()) }
  @unread.add_all(@changes.take_paths(folder))
  if @unread.is_empty() { return :nothing }

  paths = replace(edit @unread, Set())
  old_problems = copy @problems
  @problems.retain(problem => not tree.is_at_or_below_any(problem.path, paths))
  for path in paths.keys().sorted() {
    invariant findings.has_read_any or identical(@board, old @board)

    if not tree.is_below_any(path, paths) { @read_path(folder, path, withdrawals, edit findings) }
  }

  match withdrawals {
    :now => if @withdraw_gone(folder, findings) or findings.has_replaced_any { return :withdrawals }
    :put_off => {
      @unread.add_all(findings.in_doubt)
      @changes.moves = take findings.moves
    }
  }

  if findings.has_read_any or @problems != old_problems { :additions } else { :nothing }
}

// Reads every file at or below `path`.
fn Inbox.read_path(
  edit self,
  folder: io.Folder,
  path: Text,
  withdrawals: Withdrawals,
  edit findings: Findings,
) {
  claim findings.has_read_any or (not old findings.has_read_any and identical(@board, old @board))
  claim if withdrawals is :put_off { @board.gives_all_of(old @board) }

  for file in @list_files(folder, path, edit findings) {
    may_be_attachment = @expected.may_include(@top.path, file.name)
    findings.note(file, @read_file(folder, file, may_be_attachment, withdrawals))
  }
}

// Returns the files at or below `path`, and puts in doubt any that are no longer there.
fn Inbox.list_files(
  edit self,
  folder: io.Folder,
  path: Text,
  edit findings: Findings,
) -> List<io.Entry> {
  var unlisted = Set<Text>()
  files = tree.files_at(folder, path, (below, failure) => {
    @report_failure(below, failure)
    unlisted.add(below)
  }) catch e {
    if path.is_empty() { fail e }
    @report_failure(path, e)
    unlisted.add(path)
    []
  }

  // What's in a folder that can't be listed counts as it was last read, if it's the same folder.
  unlisted.retain(name => findings.moves.follow(name) is :stayed)
  missing = @missing_from(files, path)
  findings.in_doubt.extend(missing.filter(name => not tree.is_at_or_below_any(name, unlisted)))
  files
}

// A failure may clear up with no change for the watch to report, so the path is tried again.
fn Inbox.report_failure(edit self, path: Str, failure: io.Error) {
  @report(path, "{failure.reason}")
  @unread.add(path)
}

fn Inbox.report(edit self, path: Str, message: Str) { @problems.push(Problem { path, message }) }
