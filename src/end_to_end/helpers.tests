// The tests in this folder run the real main on a simulated machine, with a file for each subject.
// What several of them share is here.
import file_details
import io
import sim
import system
import server/scenarios { HostProcess, main_host, run_command, start_command, wait, write_file }
import ../main

// --- The machine and its tree ---

pub const long_ago = "Ends: 2001-01-01T00:00:00Z\n"
pub const far_ahead = "Ends: 9999-12-31T23:59:59Z\n"

// The line for the notice that the tree starts with.
pub const a1_entry = "A1  lapsed 2001-01-01T00:00:00Z  last mentioned in 2000-01-02/a.txt"

// Runs a test on a machine whose tree has one notice, A1, which is overdue.
pub fn with_tree(scene: fn()) {
  files: [(Str, [u8])] = [("in/2000-01-02/a.txt", "Notice: A1\nEnds: 2001-01-01T00:00:00Z\n")]
  scenarios.run(main.main, autostart: false, files: files, scene)
}

pub fn in_tree(path: Str) -> Path { system.any_path("in/{path}") }

// The folders that drawn steps work on.
pub table Spot | path: Str {
  sender       | "s"
  dated        | "s/2000-01-03"
  night        | "s/2000-01-03/night"
  other        | "2000-01-04"
}

// --- Changing files ---

// Modes for files and folders. The program runs as their owner, unless a test changes its user.
pub const no_access = 0o000
pub const write_only = 0o200
pub const read_only = 0o444
pub const private_file = 0o600
pub const usual_file = 0o644
pub const private_folder = 0o700
pub const usual_folder = 0o755

// Changes the machine's files, as another program would.
pub fn as_sender(change: fn() fails io.Error) {
  main_host().run_function(() => {
    change() catch e { panic("{e}") }
  })
}

pub fn set_mode(path: Str, mode: Int) { as_sender(() => file_details.chmod(in_tree(path), mode)) }

pub fn move(from: Str, to: Str) { as_sender(() => io.rename(in_tree(from), in_tree(to))) }

// Prepares a file outside the tree, where the watcher can't see it before its time is set.
pub fn stage(name: Str, contents: Str) {
  write_file("staged/{name}", contents)
  modified = system.FileTime.from_seconds(1000)
  as_sender(() => file_details.set_times("staged/{name}", modified, modified))
}

// Runs `work`, and pauses the program to run `interruption` just before one of its calls to the
// disk. The test is repeated for each call in turn, and fails if there are `limit` or more. The
// second result is none if `work` was over before that call.
pub fn interrupt_each_disk_call<A, B>(
  limit: Int,
  work: concurrent fn() -> A,
  interruption: concurrent fn() -> B,
  longest_pause: Duration = 1m,
) -> (A, B?) {
  call = each(1..=limit)
  results = sim.pause_at_file_operation(call, longest_pause, work, _ => interruption())
  if call == limit { expect results.1 is none }
  results
}

// --- Watching ---

// Returns the lines of the last list that was printed, without its heading.
pub fn last_list(output: Str) -> List<Text> {
  lines = output.lines()
  heading = lines.find_last_where(line => not line.starts_with("  ")) else panic("no list")
  lines[heading + 1..].map(line => copy line[2..])
}

// Runs a test while the tool watches the tree.
pub fn while_watching(scene: fn(HostProcess)) {
  with_tree(() => {
    watcher = start_command("in")
    expect next_list(watcher) == [a1_entry]
    scene(watcher)
  })
}

// Returns the list once the watcher has had time to notice what happened.
pub fn next_list(watcher: HostProcess) -> List<Text> {
  wait(3s)
  last_list(watcher.stdout())
}

pub fn count_lists(watcher: HostProcess) -> Int { watcher.stdout().count(" overdue at ") }

// --- Watching with a book ---

pub const a1_to_chase: List<Text> = ["chase (no sender):", "  " + a1_entry]

// The machine's clock starts at 09:00 on 2027-03-01.
pub const a1_at_nine = "2027-03-01T09:00:00Z A1\n"

// Returns the list when A1 has been chased once. `heading` is "chase" or "waiting for".
pub fn a1_chased(heading: Str, at: Str = "09:00") -> List<Text> {
  ["{heading} (no sender):", "  {a1_entry}  chases 1, last 2027-03-01T{at}:00Z"]
}

// Runs a test while the tool watches the tree with a book, which is missing at first.
pub fn while_watching_with_book(scene: fn(HostProcess)) {
  with_tree(() => {
    watcher = start_command("--book book.txt --wait 1 in")
    expect next_list(watcher) == a1_to_chase
    scene(watcher)
  })
}

// --- Listing given files at a fixed time ---

pub const noon = "2026-03-05T12:00:00Z"
pub const with_book = "--book book.txt"

// Adds these files to a second tree, at/, which starts out missing. Returns what a new run makes of
// that tree, with its clock at `time`.
pub fn list_at(time: Str, options: Str, files: [(Str, Str)]) -> scenarios.CommandResult {
  for (path, contents) in files { write_file("at/{path}", contents) }
  run_command("--once --at {time} {options} at")
}

pub const a1_until_noon = "Notice: A1\nEnds: 2026-03-02T12:00:00Z\n"
pub const harbor = "Sender: Harbor Office\n"
pub const damaged_book = "rang about A1\n2026-03-05T09:00:00Z B1\n2026-03-05T10:00:00Z A1"

// Returns a notice that ends on this day and hour of March 2026, such as "02T12".
pub fn notice(id: Str, end: Str) -> Text { "Notice: {id}\nEnds: 2026-03-{end}:00:00Z\n" }

// Returns such a notice's line in a group. `file` is its path, after the year and the month.
pub fn entry(id: Str, end: Str, file: Str, rest: Str = "") -> Text {
  "    {id}  lapsed 2026-03-{end}:00:00Z  last mentioned in 2026-03-{file}{rest}"
}
