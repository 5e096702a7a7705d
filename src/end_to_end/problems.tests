// What can't be read, from one line of a bulletin to the whole tree.
import io
import server/scenarios { main_host, run_command, start_command, wait, write_file }
import ./helpers {
  a1_entry, a1_until_noon, as_sender, far_ahead, in_tree, last_list, list_at, long_ago, next_list,
  no_access, noon, notice, set_mode, usual_file, while_watching, with_tree,
}

test "what can't be read is listed, and doesn't hide the rest" with scenarios {
  with_tree(() => {
    write_file("in/2000-01-03/bad", "Notice: B\nEnds: soon\nCancels: A1\n")
    write_file("in/2000-01-03/denied", "Notice: C\n{long_ago}")
    write_file("in/2000-01-03/empty\n\u{1b}", "")
    write_file("in/misc/d", "Notice: D\n{long_ago}")
    write_file("in/2000-01-04/e", "Notice: E\n{long_ago}")
    for path in ["2000-01-03/denied", "2000-01-04"] { set_mode(path, no_access) }
    listed = run_command("--once in")
    expect listed.exit_code == 1
    expect last_list(listed.stdout) == [
      a1_entry,
      "problem: 2000-01-03/bad: line 2: expected a time such as 2027-01-07T18:00:00Z",
      "problem: 2000-01-03/denied: access is denied",
      "problem: 2000-01-03/empty\u{fffd}\u{fffd}: it has no notices",
      "problem: 2000-01-04: access is denied",
      "problem: misc/d: it isn't in a dated folder",
    ]
  })
}

test "each kind of mistake is shown with its line, and costs only its own notice" with scenarios {
  with_tree(() => {
    notices = [
      "Cancels: A1\n",
      "Notice: B 1\nEnds: 2026-03-02T12:00:00Z\n",
      "Notice: B2\nEnds: 2026-03-02T12:00Z\n",
      "Notice: B3\nReplaces: A1\n",
      "Notice: B4\nEnds: 2026-03-02T12:00:00Z\nEnds: 2026-03-02T12:00:00Z\n",
      "Notice: B5\nCancels: A1\nReplaces: A1\n",
      "Notice: B6\nCancels: B6\n",
      "Notice: G1\nEnds: 2026-03-02T12:00:00Z\n",
      "Notice: B7\nCancels: A1",
    ]
    listed = list_at(noon, "", [
      ("2026-03-01/a.txt", notice("A1", "01T12")),
      ("2026-03-02/b.txt", notices.join("")),
    ])
    line = "  problem: 2026-03-02/b.txt: line"
    expect listed.exit_code == 1
    expect listed.stdout.lines() == [
      "2 overdue at 2026-03-05T12:00:00.000Z",
      "  A1  lapsed 2026-03-01T12:00:00Z  last mentioned in 2026-03-01/a.txt",
      "  G1  lapsed 2026-03-02T12:00:00Z  last mentioned in 2026-03-02/b.txt",
      "{line} 1: this comes before any Notice line",
      "{line} 2: an identifier has to be one word",
      "{line} 5: expected a time such as 2027-01-07T18:00:00Z",
      "{line} 6: the notice has no Ends line",
      "{line} 10: the notice already has an Ends line",
      "{line} 13: the notice already has a Replaces or Cancels line",
      "{line} 15: a notice can't replace or cancel itself",
      "{line} 19: the line has no line break, so it may have been cut short",
    ]
  })
}

test "a stray file that's full of mistakes doesn't swamp the list" with scenarios {
  with_tree(() => {
    (count, last) = each(
      (100, "line 100: an identifier has to be one word"),
      (101, "it has 101 mistakes, and only the first 100 are shown"),
      (5000, "it has 5,000 mistakes, and only the first 100 are shown"),
    )
    stray = "Notice: Applied catalog in 0.52 seconds\n".repeat(count)
    write_file("in/2000-01-03/log", "{stray}Notice: X\nCancels: A1\n")
    list = last_list(run_command("--once in").stdout)
    expect list.size == min(count, 101) and list.last() == "problem: 2000-01-03/log: {last}"
  })
}

const stray_space =
  "  problem: 2026-03-02/h.txt: line 3: a label can't have a space before it or its colon"

test "an indented Notice line is a problem, and the notice before it is unharmed" with scenarios {
  with_tree(() => {
    listed = list_at("2026-03-05T00:00:00Z", "", [
      ("2026-03-01/h.txt", a1_until_noon),
      ("2026-03-02/h.txt", "Notice: C1\nCancels: A1\n Notice: A2\nEnds: 2026-03-03T12:00:00Z\n"),
    ])
    expect listed.exit_code == 1
    expect listed.stdout.lines() == ["0 overdue at 2026-03-05T00:00:00.000Z", stray_space]
  })
}

test "a space before a label's colon is a problem, and other lines are free text" with scenarios {
  with_tree(() => {
    a2 = "Notice: A2\nEnds: 2026-04-01T12:00:00Z\nReplaces : A1\n"
    b2 = "Notice: B2\nEnds: 2026-03-03T12:00:00Z\nReplaces: B1\n"
    listed = list_at("2026-03-05T00:00:00Z", "", [
      ("2026-03-01/h.txt", a1_until_noon),
      ("2026-03-02/h.txt", "{a2}{b2}> Cancels: A1\n  Notice to mariners: keep clear.\n"),
    ])
    expect listed.exit_code == 1
    expect listed.stdout.lines() == [
      "2 overdue at 2026-03-05T00:00:00.000Z",
      "  A1  lapsed 2026-03-02T12:00:00Z  last mentioned in 2026-03-01/h.txt",
      "  B2  lapsed 2026-03-03T12:00:00Z  last mentioned in 2026-03-02/h.txt",
      stray_space,
      "  unmatched: 2026-03-02/h.txt: B2 replaces B1",
    ]
  })
}

test "a problem goes away when its file is mended, opened up or removed" with scenarios {
  while_watching(watcher => {
    for path in ["03/b", "03/c", "04/d"] { write_file("in/2000-01-{path}", "Notice: B\n") }
    set_mode("2000-01-03/c", no_access)
    expect next_list(watcher).size == 4

    for name in ["b", "c"] {
      set_mode("2000-01-03/{name}", usual_file)
      write_file("in/2000-01-03/{name}", "Notice: B\n{far_ahead}")
    }

    as_sender(() => io.rename(in_tree("2000-01-04"), in_tree(".old")))
    expect next_list(watcher) == [a1_entry]
  })
}

test "a read that failed is tried again, though nothing in the tree changes" with scenarios {
  with_tree(() => {
    write_file("in/2000-01-03/c", "Notice: X\nCancels: A1\n")

    // This fails any listing of the file's folder, and the watch doesn't hear when it's lifted.
    main_host().edit_disk(disk => disk.denied.push("in/2000-01-03/c"))
    watcher = start_command("in")
    expect next_list(watcher) == [a1_entry, "problem: 2000-01-03: access is denied"]
    main_host().edit_disk(disk => disk.denied.clear())
    expect next_list(watcher).is_empty()
  })
}

test "a list isn't passed off as complete, whichever call to the disk fails" with scenarios {
  with_tree(() => {
    write_file("in/2000-01-03/b", "Notice: A2\n{long_ago}Replaces: A1\n")
    calls_before = each(0..=60)

    // What fails is tried again before the first list, so only a second failure leaves a problem.
    failing: List<Int> = if each(true, false) {
      [calls_before]
    } else {
      [calls_before, calls_before + each(1..=20)]
    }

    main_host().edit_disk(disk => { disk.failing_calls = failing })
    listed = run_command("--once in")
    a2_entry = "A2  lapsed 2001-01-01T00:00:00Z  last mentioned in 2000-01-03/b  replaces A1"
    match listed.exit_code {
      0 => expect last_list(listed.stdout) == [a2_entry]
      1 => expect last_list(listed.stdout).count(line => line.starts_with("problem: ")) == 1
      else => expect listed.exit_code == 2 and listed.stdout.is_empty()
    }

    // The last case has more calls than the program makes, so every one of them has been tried.
    if calls_before == 60 {
      expect not main_host().edit_disk(disk => disk.failing_calls.is_empty())
    }
  })
}

test "the watcher carries on if the tree can't be looked over, and logs that" with scenarios {
  while_watching(watcher => {
    write_file("in/2000-01-03/b", "Notice: B\n{far_ahead}")
    wait(3s)

    // An entry that can't be looked at, such as a broken mount, fails any listing of the top.
    main_host().edit_disk(disk => disk.denied.push("in/2000-01-02"))
    write_file("in/2000-01-03/b", "Notice: B\n{long_ago}")
    wait(2m)
    expect watcher.exit_code() is none
    expect next_list(watcher)
      == [a1_entry, "B  lapsed 2001-01-01T00:00:00Z  last mentioned in 2000-01-03/b"]
    expect watcher.stderr().contains("warn: tree not looked over")
  })
}

test "a missing folder is an error, and not an empty list" with scenarios {
  with_tree(() => {
    expect run_command(each("x", "--once x", "--once --at {noon} x")) == scenarios.CommandResult {
      exit_code: 2,
      stderr: "end-watcher: \"x\": no such file or folder\n",
    }
  })
}

test "a top folder that can't be listed is an error, and not an empty list" with scenarios {
  with_tree(() => {
    main_host().edit_disk(disk => disk.denied.push("in/2000-01-02"))
    listed = run_command("--once in")
    expect listed.exit_code == 2 and listed.stdout.is_empty()
  })
}

test "the watcher stops if its folder is taken away" with scenarios {
  while_watching(watcher => {
    as_sender(() => io.rename("in", "elsewhere"))
    expect watcher.wait_for_exit(3s) == 2
    expect watcher.stderr().ends_with("end-watcher: the folder was moved, removed or replaced\n")
  })
}

test "the watcher stops if its path comes to lead to another folder" with scenarios {
  with_tree(() => {
    write_file("desk/in/2000-01-02/a.txt", "Notice: A1\n{long_ago}")
    watcher = start_command("desk/in")
    expect next_list(watcher) == [a1_entry]

    // Linux tells the watch nothing about a folder above its own. The swap comes in the middle of a
    // round, so that the folder is never seen to be missing.
    wait(500ms)
    as_sender(() => {
      io.rename("desk", "old")
      io.make_folders("desk/in")
    })

    expect watcher.wait_for_exit(3s) == 2
    expect watcher.stderr().ends_with("end-watcher: the folder was moved, removed or replaced\n")
  })
}
