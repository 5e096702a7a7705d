// These tests run the real main on a simulated machine.
import file_details
import io
import system
import server/scenarios { HostProcess, main_host, run_command, start_command, wait, write_file }

const long_ago = "Ends: 2001-01-01T00:00:00Z\n"
const far_ahead = "Ends: 9999-12-31T23:59:59Z\n"

// Runs a test on a machine whose tree has one notice, A1, which is overdue.
fn with_tree(scene: fn()) {
  files: [(Str, [u8])] = [("in/2000-01-02/a.txt", "Notice: A1\nEnds: 2001-01-01T00:00:00Z\n")]
  scenarios.run(main, autostart: false, files: files, scene)
}

fn in_tree(path: Str) -> Path { system.any_path("in/{path}") }

// Changes the machine's files, as another program would.
fn as_sender(change: fn() fails io.Error) {
  main_host().run_function(() => {
    change() catch e { panic("{e}") }
  })
}

fn set_mode(path: Str, mode: Int) { as_sender(() => file_details.chmod(in_tree(path), mode)) }

const a1_entry = "A1  lapsed 2001-01-01T00:00:00Z  last mentioned in 2000-01-02/a.txt"

// Returns the lines of the last list that was printed, without its heading.
fn last_list(output: Str) -> List<Text> {
  lines = output.lines()
  heading = lines.find_last_where(line => not line.starts_with("  ")) else panic("no list")
  lines[heading + 1..].map(line => copy line[2..])
}

test "the list has the overdue notices, longest lapsed first, with their chains" with scenarios {
  with_tree(() => {
    write_file("in/2000-01-03/z.txt", "Notice: B1\n{long_ago}Notice: C1\n{far_ahead}")
    write_file("in/2000-01-03/a.txt", "Notice: B2\n{long_ago}Replaces: B1\n")
    write_file("in/2000-01-04/x/b", "Notice: B3\nEnds: 2000-06-01T02:00:00+02:00\nReplaces: B2\n")
    listed = run_command("--once in")
    expect listed.exit_code == 0 and listed.stdout.starts_with("2 overdue at ")
    expect last_list(listed.stdout) == [
      "B3  lapsed 2000-06-01T00:00:00Z  last mentioned in 2000-01-04/x/b  replaces B2, B1",
      a1_entry,
    ]
  })
}

test "what can't be read is listed, and doesn't hide the rest" with scenarios {
  with_tree(() => {
    write_file("in/2000-01-03/bad", "Notice: B\nEnds: soon\nCancels: A1\n")
    write_file("in/2000-01-03/denied", "Notice: C\n{long_ago}")
    write_file("in/2000-01-03/empty\n\u{1b}", "")
    write_file("in/misc/d", "Notice: D\n{long_ago}")
    write_file("in/2000-01-04/e", "Notice: E\n{long_ago}")
    for path in ["2000-01-03/denied", "2000-01-04"] { set_mode(path, 0) }
    listed = run_command("--once in")
    expect listed.exit_code == 1
    expect last_list(listed.stdout) == [
      a1_entry,
      "problem: 2000-01-03/bad: line 2: expected a time such as 2027-01-07T18:00:00Z",
      "problem: 2000-01-03/denied: access is denied",
      "problem: 2000-01-03/empty\u{fffd}\u{fffd}: it has no notices",
      "problem: 2000-01-04: access is denied",
      "problem: misc/d: it isn't in a dated folder",
    ]
  })
}

test "notices that replace each other are shown as a problem" with scenarios {
  with_tree(() => {
    write_file("in/2000-01-03/b", "Notice: A2\n{long_ago}Replaces: A1\n")
    write_file("in/2000-01-04/c", "Notice: A1\n{long_ago}Replaces: A2\n")
    listed = run_command("--once in")
    expect listed.exit_code == 1
    expect last_list(listed.stdout)
      == ["problem: replaced only by one another, so not flagged: A1, A2"]
  })
}

test "files with temporary names are left alone" with scenarios {
  with_tree(() => {
    for name in [".b", "b~", "b.tmp", "b.part", "b.filepart", ".staging/b"] {
      write_file("in/2000-01-03/{name}", "Notice: X\nCancels: A1\n")
    }

    expect last_list(run_command("--once in").stdout) == [a1_entry]
  })
}

test "a missing folder is an error, and not an empty list" with scenarios {
  with_tree(() => {
    expect run_command(each("x", "--once x")) == scenarios.CommandResult {
      exit_code: 2,
      stderr: "end-watcher: \"x\": no such file or folder\n",
    }
  })
}

// Runs a test while the tool watches the tree.
fn while_watching(scene: fn(HostProcess)) {
  with_tree(() => {
    watcher = start_command("in")
    expect next_list(watcher) == [a1_entry]
    scene(watcher)
  })
}

// Returns the list once the watcher has had time to notice what happened.
fn next_list(watcher: HostProcess) -> List<Text> {
  wait(3s)
  last_list(watcher.stdout())
}

fn count_lists(watcher: HostProcess) -> Int { watcher.stdout().count(" overdue at ") }

test "a cancellation in a new folder closes a notice for good" with scenarios {
  while_watching(watcher => {
    write_file("in/2000-01-03/night/c", "Notice: X\nCancels: A1\n")
    expect next_list(watcher).is_empty()

    as_sender(() => io.remove_tree(in_tree("2000-01-03")))
    for day in ["01", "04"] {
      write_file("in/2000-01-{day}/again", "Notice: A1\n{long_ago}")
    }

    expect next_list(watcher).is_empty() and count_lists(watcher) == 2
  })
}

test "the list follows the clock, even when it's set back" with scenarios {
  while_watching(watcher => {
    end = main_host().run_function(() => Clock.now()) + 1m
    write_file("in/2000-01-03/b", "Notice: B\nEnds: {end}\n")
    wait(56s)
    expect next_list(watcher) == [a1_entry] and count_lists(watcher) == 1
    expect next_list(watcher) is [_, entry] and entry.starts_with("B  lapsed ")

    scenarios.move_clock(-1h)
    expect next_list(watcher) == [a1_entry]
    scenarios.move_clock(1h)
    expect next_list(watcher).size == 2
  })
}

test "a problem goes away when its file is mended, opened up or removed" with scenarios {
  while_watching(watcher => {
    for path in ["03/b", "03/c", "04/d"] { write_file("in/2000-01-{path}", "Notice: B\n") }
    set_mode("2000-01-03/c", 0)
    expect next_list(watcher).size == 4

    for name in ["b", "c"] {
      set_mode("2000-01-03/{name}", 0x1a4)
      write_file("in/2000-01-03/{name}", "Notice: B\n{far_ahead}")
    }

    as_sender(() => io.rename(in_tree("2000-01-04"), in_tree(".old")))
    expect next_list(watcher) == [a1_entry]
  })
}

test "a file isn't read until its sender closes it" (is_another_users: Bool) with scenarios {
  while_watching(watcher => {
    as_sender(() => {
      file = io.open_to_write(in_tree("2000-01-02/slow"))
      file.add("Notice: X\nCancels: A1")
      if is_another_users {
        main_host().edit_disk(disk => { disk.user = 1000 })
        expect io.is_open_for_writing(in_tree("2000-01-02/slow")) is none
      }

      expect next_list(watcher) == [a1_entry, "problem: 2000-01-02/slow: it's still being written"]
      file.add("2\n")
    })

    expect next_list(watcher) == [a1_entry]
  })
}

test "another user's file is read after a quiet minute, though no close is seen" with scenarios {
  while_watching(watcher => {
    as_sender(() => {
      file = io.open_to_write(in_tree("2000-01-02/slow"))
      file.add("Notice: X\nCancels: A1\n")
      main_host().edit_disk(disk => { disk.user = 1000 })
      wait(55s)
      expect next_list(watcher) == [a1_entry, "problem: 2000-01-02/slow: it's still being written"]
      wait(3s)
      expect next_list(watcher).is_empty()
      file.add("The file was open until now.\n")
    })
  })
}

test "a renamed file is listed under its new name" with scenarios {
  while_watching(watcher => {
    as_sender(() => io.rename(in_tree("2000-01-02/a.txt"), in_tree("2000-01-02/0.txt")))
    expect next_list(watcher) == [a1_entry.replace("a.txt", "0.txt")]
  })
}

// Prepares a file outside the tree, where the watcher can't see it before its time is set.
fn stage(name: Str, contents: Str) {
  write_file("staged/{name}", contents)
  modified = system.FileTime.from_seconds(1000)
  as_sender(() => file_details.set_times("staged/{name}", modified, modified))
}

test "files that tie give one list in any order, even if two are hard links" with scenarios {
  while_watching(watcher => {
    stage("a", "Notice: A1\n{long_ago}")
    stage("b", "Notice: A1\n{far_ahead}")
    as_sender(() => {
      file_details.make_hard_link("staged/a", "staged/c")
      io.make_folders(in_tree("2000-01-03"))
    })

    for name in each("a b c", "a c b", "b a c", "b c a", "c a b", "c b a").words() {
      as_sender(() => io.rename("staged/{name}", in_tree("2000-01-03/{name}")))
      wait(3s)
    }

    expect next_list(watcher) == [a1_entry.replace("02/a.txt", "03/c")]
  })
}

test "a file that's rewritten through one name is read again under all of them" with scenarios {
  while_watching(watcher => {
    as_sender(() => {
      io.make_folders(in_tree("2000-01-03"))
      file_details.make_hard_link(in_tree("2000-01-02/a.txt"), in_tree("2000-01-03/a.txt"))
    })

    expect next_list(watcher) == [a1_entry.replace("02/", "03/")]
    as_sender(() => {
      file = io.open_to_write(in_tree(each("2000-01-02/a.txt", "2000-01-03/a.txt")))
      file.write_at(0, "Notice: A1\n{far_ahead}")
    })

    expect next_list(watcher).is_empty()
  })
}

test "a file that's renamed to make way for a new one is listed under its new name" with scenarios {
  while_watching(watcher => {
    as_sender(() => io.rename(in_tree("2000-01-02/a.txt"), in_tree("2000-01-02/a.1.txt")))
    write_file("in/2000-01-02/a.txt", "Notice: B\n{far_ahead}")
    expect next_list(watcher) == [a1_entry.replace("a.txt", "a.1.txt")]
  })
}

test "the watcher stops if its folder is taken away" with scenarios {
  while_watching(watcher => {
    as_sender(() => io.rename("in", "elsewhere"))
    expect watcher.wait_for_exit(3s) == 2
    expect watcher.stderr().ends_with("end-watcher: the folder was moved, removed or replaced\n")
  })
}

test "each flag, each closing and each problem is logged once" with scenarios {
  while_watching(watcher => {
    for (name, contents) in [
      ("03/junk", "Hello"),
      ("03/b", "Notice: A2\n{long_ago}Replaces: A1\n"),
      ("04/c", "Notice: A2\n{long_ago}"),
      ("05/d", "Notice: A2\n{far_ahead}"),
      ("06/e", "Notice: X\nCancels: A2\n"),
    ] {
      write_file("in/2000-01-{name}", contents)
      wait(3s)
    }

    lapsed = `lapsed=2001-01-01T00:00:00.000Z`
    expect watcher.stderr().lines() == [
      "warn: flag raised notice=\"A1\" {lapsed} file=\"2000-01-02/a.txt\"",
      `warn: not read file="2000-01-03/junk" reason="it has no notices"`,
      `info: notice closed notice="A1" replaced_by="A2" file="2000-01-03/b"`,
      "warn: flag raised notice=\"A2\" {lapsed} file=\"2000-01-03/b\"",
      `info: flag lowered notice="A2"`,
      `info: notice closed notice="A2" cancelled_by="X" file="2000-01-06/e"`,
    ]
  })
}

test "a read that failed is tried again, though nothing in the tree changes" with scenarios {
  with_tree(() => {
    write_file("in/2000-01-03/c", "Notice: X\nCancels: A1\n")

    // This fails any listing of the file's folder, and the watch doesn't hear when it's lifted.
    main_host().edit_disk(disk => disk.denied.push("in/2000-01-03/c"))
    watcher = start_command("in")
    expect next_list(watcher) == [a1_entry, "problem: 2000-01-03: access is denied"]
    main_host().edit_disk(disk => disk.denied.clear())
    expect next_list(watcher).is_empty()
  })
}
