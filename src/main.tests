// These tests run the real main on a simulated machine.
import file_details
import system
import server/scenarios { main_host, run_command, write_file }

const long_ago = "Ends: 2001-01-01T00:00:00Z\n"
const far_ahead = "Ends: 9999-12-31T23:59:59Z\n"

// Runs a test on a machine whose tree has one notice, A1, which is overdue.
fn with_tree(scene: fn()) {
  files: [(Str, [u8])] = [("in/2000-01-02/a.txt", "Notice: A1\nEnds: 2001-01-01T00:00:00Z\n")]
  scenarios.run(main, autostart: false, files: files, scene)
}

fn in_tree(path: Str) -> Path { system.any_path("in/{path}") }

fn set_mode(path: Str, mode: Int) {
  main_host().run_function(() => {
    file_details.chmod(in_tree(path), mode) catch e { panic("{e}") }
  })
}

const a1_entry = "A1  lapsed 2001-01-01T00:00:00Z  last mentioned in 2000-01-02/a.txt"

// Returns the lines of the last list that was printed, without its heading.
fn last_list(output: Str) -> List<Text> {
  lines = output.lines()
  heading = lines.find_last_where(line => not line.starts_with("  ")) else panic("no list")
  lines[heading + 1..].map(line => copy line[2..])
}

test "the list has the overdue notices, longest lapsed first, with their chains" with scenarios {
  with_tree(() => {
    write_file("in/2000-01-03/z.txt", "Notice: B1\n{long_ago}Notice: C1\n{far_ahead}")
    write_file("in/2000-01-03/a.txt", "Notice: B2\n{long_ago}Replaces: B1\n")
    write_file("in/2000-01-04/x/b", "Notice: B3\nEnds: 2000-06-01T02:00:00+02:00\nReplaces: B2\n")
    listed = run_command("in")
    expect listed.exit_code == 0 and listed.stdout.starts_with("2 overdue at ")
    expect last_list(listed.stdout) == [
      "B3  lapsed 2000-06-01T00:00:00Z  last mentioned in 2000-01-04/x/b  replaces B2, B1",
      a1_entry,
    ]
  })
}

test "what can't be read is listed, and doesn't hide the rest" with scenarios {
  with_tree(() => {
    write_file("in/2000-01-03/bad", "Notice: B\nEnds: soon\nCancels: A1\n")
    write_file("in/2000-01-03/denied", "Notice: C\n{long_ago}")
    write_file("in/2000-01-03/empty\n\u{1b}", "")
    write_file("in/misc/d", "Notice: D\n{long_ago}")
    write_file("in/2000-01-04/e", "Notice: E\n{long_ago}")
    for path in ["2000-01-03/denied", "2000-01-04"] { set_mode(path, 0) }
    listed = run_command("in")
    expect listed.exit_code == 1
    expect last_list(listed.stdout) == [
      a1_entry,
      "problem: 2000-01-03/bad: line 2: expected a time such as 2027-01-07T18:00:00Z",
      "problem: 2000-01-03/denied: access is denied",
      "problem: 2000-01-03/empty\u{fffd}\u{fffd}: it has no notices",
      "problem: 2000-01-04: access is denied",
      "problem: misc/d: it isn't in a dated folder",
    ]
  })
}

test "notices that replace each other are shown as a problem" with scenarios {
  with_tree(() => {
    write_file("in/2000-01-03/b", "Notice: A2\n{long_ago}Replaces: A1\n")
    write_file("in/2000-01-04/c", "Notice: A1\n{long_ago}Replaces: A2\n")
    listed = run_command("in")
    expect listed.exit_code == 1
    expect last_list(listed.stdout)
      == ["problem: replaced only by one another, so not flagged: A1, A2"]
  })
}

test "files with temporary names are left alone" with scenarios {
  with_tree(() => {
    for name in [".b", "b~", "b.tmp", "b.part", "b.filepart", ".staging/b"] {
      write_file("in/2000-01-03/{name}", "Notice: X\nCancels: A1\n")
    }

    expect last_list(run_command("in").stdout) == [a1_entry]
  })
}

test "a missing folder is an error, and not an empty list" with scenarios {
  with_tree(() => {
    expect run_command("x") == scenarios.CommandResult {
      exit_code: 2,
      stderr: "end-watcher: \"x\": no such file or folder\n",
    }
  })
}
