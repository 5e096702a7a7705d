// Recording chases with --chased, alone and beside other runs.
import file_details
import io
import tasks
import server/scenarios { main_host, run_command, wait, write_file }
import ./helpers {
  a1_at_nine, as_sender, damaged_book, entry, far_ahead, harbor, in_tree, interrupt_each_disk_call,
  last_list, list_at, long_ago, move, next_list, noon, notice, read_only, usual_file,
  while_watching_with_book, with_book, with_tree, write_only,
}

test "--chased records each notice once, or else none of them" with scenarios {
  with_tree(() => {
    first = harbor + notice("A1", "02T12") + notice("B1", "02T12") + notice("K7", "05T11")
    write_file("at/2026-03-01/h.txt", first)
    write_file("at/2026-03-02/h.txt", "{harbor}{notice("B2", "03T12")}Replaces: B1\n")
    write_file("at/stray.txt", "Lock 4 is closed.\n")
    chased = "--chased B2 --chased A1 --chased B2"
    expect run_command("--book book.txt {chased} --at 2026-03-05T10:00:00+01:00 at")
      == scenarios.CommandResult { stdout: "chased B2\nchased A1\n" }

    // These haven't lapsed, have been replaced and were never sent.
    id = each("K7", "B1", "a1")
    expect run_command("--book book.txt --chased A1 --chased {id} --at 2026-03-05T11:00:00Z at")
      == scenarios.CommandResult { exit_code: 2, stderr: "end-watcher: not overdue: {id}\n" }
    expect scenarios.read_file("book.txt") == "2026-03-05T09:00:00Z B2\n2026-03-05T09:00:00Z A1\n"

    listed = list_at(noon, "{with_book} --wait 2", [])
    expect listed.exit_code == 1
    expect listed.stdout.lines() == [
      "3 overdue at 2026-03-05T12:00:00.000Z, 3 to chase",
      "  chase Harbor Office:",
      entry("A1", "02T12", "01/h.txt", "  chases 1, last 2026-03-05T09:00:00Z"),
      entry("B2", "03T12", "02/h.txt", "  replaces B1  chases 1, last 2026-03-05T09:00:00Z"),
      entry("K7", "05T11", "01/h.txt"),
      "  problem: stray.txt: it isn't in a dated folder",
    ]
  })
}

test "a chase that's refused doesn't create the book" with scenarios {
  with_tree(() => {
    (command, reason) = each(
      ("--chased A1 in", "--chased needs --book"),
      ("--book book.txt --chased B in", "not overdue: B"),
      ("--book book.txt --chased A1 x", "no such file or folder"),
      ("--book x/book.txt --chased A1 in", "the book can't be written"),
      ("--book desk/book.txt --chased A1 --at {noon} in", "the book can't be written"),
    )
    refused = run_command(command)
    expect refused.exit_code == 2 and refused.stdout.is_empty() and refused.stderr.contains(reason)
    expect main_host().edit_disk(disk => disk.files.keys()) == ["in/2000-01-02/a.txt"]
  })
}

test "a book that has a problem or can't be written is left as it is" with scenarios {
  with_tree(() => {
    (contents, mode, room, reason) = each(
      (damaged_book, usual_file, 1000, "book: line 1: expected a time and an identifier"),
      (
        "2026-03-05T10:00:00Z A1",
        usual_file,
        1000,
        "book: line 1: expected a time and an identifier",
      ),
      (a1_at_nine, read_only, 1000, `the book can't be written: "book.txt": access is denied`),
      (a1_at_nine, write_only, 1000, `the book can't be written: "book.txt": access is denied`),
      (a1_at_nine, usual_file, 10, `the book can't be written: "book.txt": the disk is full`),
    )
    write_file("book.txt", contents)
    as_sender(() => file_details.chmod("book.txt", mode))
    main_host().edit_disk(disk => { disk.free_bytes = room })
    expect run_command("--book book.txt --chased A1 --at 2026-03-05T12:00:00Z in")
      == scenarios.CommandResult { exit_code: 2, stderr: "end-watcher: {reason}\n" }
    expect scenarios.read_file("book.txt") == contents
  })
}

test "a chase counts at once, even just after the end, and the watcher shows it" with scenarios {
  while_watching_with_book(watcher => {
    write_file(
      "in/2000-01-03/b",
      "Notice: A1\nEnds: {main_host().run_function(() => Clock.now())}\n",
    )
    wait(1ms)
    expect run_command("--book book.txt --chased A1 in").stdout == "chased A1\n"
    expect next_list(watcher) is ["waiting for (no sender):", line] and line.contains("chases 1, ")
  })
}

test "a chase isn't refused because its file is moved as the tree is read" with scenarios {
  with_tree(() => {
    as_sender(() => io.make_folders(in_tree("2000-01-01")))
    (run, _) = interrupt_each_disk_call(
      60,
      () => run_command("--book book.txt --chased A1 in"),
      () => move("2000-01-02/a.txt", "2000-01-01/a.txt"),
    )

    expect run == scenarios.CommandResult { stdout: "chased A1\n" }
  })
}

test "--chased logs nothing if the tree can't be looked over" with scenarios {
  with_tree(() => {
    // An entry that can't be looked at, such as a broken mount, fails any listing of the top.
    write_file("in/stray", "")
    (run, _) = interrupt_each_disk_call(
      60,
      () => run_command("--book book.txt --chased A1 in"),
      () => main_host().edit_disk(disk => disk.denied.push("in/stray")),
    )

    // Only the first reading has to be able to list the top.
    if run.exit_code == 0 {
      expect run == scenarios.CommandResult { stdout: "chased A1\n" }
    } else {
      expect run.exit_code == 2 and run.stdout.is_empty()
      expect run.stderr.lines() is [line] and line.ends_with("access is denied")
    }
  })
}

test "a chase isn't recorded because an extension is moved as the tree is read" with scenarios {
  with_tree(() => {
    write_file("in/2000-01-04/b", "Notice: A1\n{far_ahead}")
    to = each("2000-01-03", "2000-01-05")
    as_sender(() => io.make_folders(in_tree(to)))
    (run, _) = interrupt_each_disk_call(
      60,
      () => run_command("--book book.txt --chased A1 in"),
      () => move("2000-01-04/b", "{to}/b"),
    )

    expect run == scenarios.CommandResult { exit_code: 2, stderr: "end-watcher: not overdue: A1\n" }
  })
}

// Runs a test on a machine where A1, B and C are overdue, and the book is missing or has a chase.
fn with_three_to_chase(scene: fn()) {
  with_tree(() => {
    write_file("in/2000-01-02/b", "Notice: B\n{long_ago}Notice: C\n{long_ago}")
    if each(true, false) { write_file("book.txt", "2026-03-01T00:00:00Z A1\n") }
    scene()
  })
}

const with_book_at_noon = "--book book.txt --at 2026-03-05T12:00:00Z in"

test "two runs that record at once come out as they would in turn" with scenarios {
  set_time_limit(120s)
  with_three_to_chase(
    () => scenarios.check_concurrent(
      "--chased A1 --chased B {with_book_at_noon}",
      "--chased C {with_book_at_noon}",
      busy: ["busy"],
    )
  )
}

test "a run that's killed, or whose disk fails, records all its chases or none" with scenarios {
  set_time_limit(120s)
  with_three_to_chase(
    () => scenarios.check_all_or_nothing("--chased A1 --chased B {with_book_at_noon}", reads: [
      "--once {with_book_at_noon}",
    ])
  )
}

test "no confirmed chase is lost when three record at once, whatever fails" with scenarios {
  set_time_limit(120s)
  with_three_to_chase(() => {
    ids = ["A1", "B", "C"]
    runs = simulate(() => tasks.map(ids, id => run_command("--chased {id} {with_book_at_noon}")))
    scenarios.power_loss()
    listed = run_command("--once {with_book_at_noon}")
    expect listed.exit_code == 0
    for at, run in runs {
      if run.exit_code == 0 or not run.stdout.is_empty() {
        expect last_list(listed.stdout).any(
          line => line.starts_with("  {ids[at]} ") and line.ends_with("last 2026-03-05T12:00:00Z")
        )
      }
    }
  })
}

fn check_recorded_or_refused(run: scenarios.CommandResult, id: Str, book: Str, reasons: [Str]) {
  if book.contains(" {id}\n") {
    expect run == scenarios.CommandResult { stdout: "chased {id}\n" }
  } else {
    expect run.exit_code == 2 and run.stdout.is_empty()
    expect reasons.any(
      reason => run.stderr == "end-watcher: the book can't be written: \"book.txt\": {reason}\n"
    )
  }
}

test "a run gives up if another keeps the book for a minute, and logs nothing else" with scenarios {
  set_time_limit(120s)
  with_three_to_chase(() => {
    (first, second) = interrupt_each_disk_call(
      70,
      () => run_command("--chased B {with_book_at_noon}"),
      () => run_command("--chased C {with_book_at_noon}"),
      longest_pause: 5m,
    )

    book = scenarios.read_file("book.txt") else ""
    if second is some(run) { check_recorded_or_refused(run, "C", book, ["it's busy"]) }

    // The first only fails if it was held up all that time, so that a read, a write or a sync timed
    // out. The sync gives the second of these reasons.
    check_recorded_or_refused(first, "B", book, ["it's busy", "the system reported an error"])
    expect first.exit_code == 0 or second?.exit_code == 2
  })
}
