// Which notices the book has waiting, and which are to chase.
import file_details
import io
import server/scenarios { main_host, run_command, wait, write_file }
import ./helpers {
  a1_at_nine, a1_chased, a1_to_chase, as_sender, count_lists, entry, harbor, list_at, next_list,
  no_access, noon, notice, stage, usual_file, while_watching_with_book, with_book, with_tree,
}

test "a notice waits only if it was chased since its present end, within 24 hours" with scenarios {
  with_tree(() => {
    chases = [
      "2026-03-04T12:00:00Z A1\n2026-03-03T09:00:00Z A1\n2026-03-04T13:00:00+01:00 A1\n\n",
      "2026-03-04T11:59:59Z B1\n2026-03-05T07:00:00Z C1\n2026-03-05T09:00:00Z C1\n",
      "2026-03-05T10:00:00Z D1\n2026-03-05T12:00:01Z E1\n2026-03-05T13:00:00+01:00 R1\n",
      "2026-03-05T10:00:00Z Z9\n",
    ]
    write_file("book.txt", chases.join(""))
    first = notice("A1", "02T12") + notice("B1", "02T13") + notice("C1", "02T14")
    listed = list_at(noon, with_book, [
      ("2026-03-01/h.txt", harbor + first + notice("D1", "02T15") + notice("E1", "02T16")),
      ("2026-03-01/r.txt", "Sender: Rail Control\n{notice("R1", "01T12")}"),
      ("2026-03-05/h.txt", "{harbor}{notice("C1", "05T09")}{notice("D2", "05T08")}Replaces: D1\n"),
    ])
    expect listed.exit_code == 0
    expect listed.stdout.lines() == [
      "6 overdue at 2026-03-05T12:00:00.000Z, 4 to chase",
      "  chase Harbor Office:",
      entry("B1", "02T13", "01/h.txt", "  chases 1, last 2026-03-04T11:59:59Z"),
      entry("E1", "02T16", "01/h.txt"),
      entry("D2", "05T08", "05/h.txt", "  replaces D1"),
      entry("C1", "05T09", "05/h.txt"),
      "  waiting for Rail Control:",
      entry("R1", "01T12", "01/r.txt", "  chases 1, last 2026-03-05T12:00:00Z"),
      "  waiting for Harbor Office:",
      entry("A1", "02T12", "01/h.txt", "  chases 2, last 2026-03-04T12:00:00Z"),
    ]
  })
}

test "--wait takes a whole number from 1 to 1000, and needs --book" with scenarios {
  with_tree(() => {
    for hours in ["0", "1001", "1.5", "-1", "2h", "''"] {
      expect run_command("--once --book book.txt --wait {hours} in").exit_code == 2
    }

    for hours in [1, 1000] {
      expect run_command("--once --book book.txt --wait {hours} in").exit_code == 0
    }

    refused = run_command(each("--wait 24 in", "--once --wait 24 in"))
    expect refused.exit_code == 2 and refused.stderr.contains("--wait needs --book")
  })
}

test "the list follows the book, even if its size and time stay the same" with scenarios {
  while_watching_with_book(watcher => {
    stage("book.txt", a1_at_nine)
    as_sender(() => io.rename("staged/book.txt", "book.txt"))
    expect next_list(watcher) == a1_chased("waiting for")

    // None of this is on the list.
    stage("book.txt", "{a1_at_nine}\n{a1_at_nine}2027-03-01T09:00:00Z B\n")
    as_sender(() => io.rename("staged/book.txt", "book.txt"))
    expect next_list(watcher) == a1_chased("waiting for") and count_lists(watcher) == 2

    if each(true, false) {
      scenarios.remove_file("book.txt")
    } else {
      main_host().edit_disk(disk => {
        edit contents = disk.files.get("book.txt") else panic("it was just written")
        contents = contents.replace("A1", "A7")
      })
    }

    expect next_list(watcher) == a1_to_chase
  })
}

test "a chase starts and ends its wait by the clock, even when that's set back" with scenarios {
  while_watching_with_book(watcher => {
    write_file("book.txt", "2027-03-01T09:01:00Z A1\n")
    wait(50s)
    expect next_list(watcher) == a1_to_chase and count_lists(watcher) == 1
    wait(3s)
    expect next_list(watcher) == a1_chased("waiting for", "09:01")

    scenarios.move_clock(59m + 50s)
    expect next_list(watcher) == a1_chased("waiting for", "09:01") and count_lists(watcher) == 2
    wait(4s)
    expect next_list(watcher) == a1_chased("chase", "09:01")

    scenarios.move_clock(-30m)
    expect next_list(watcher) == a1_chased("waiting for", "09:01")
    scenarios.move_clock(-1h)
    expect next_list(watcher) == a1_to_chase and watcher.stderr().lines().size == 1
  })
}

test "a book that can't be read gives no chases, and its problems are logged once" with scenarios {
  while_watching_with_book(watcher => {
    bad_line = "line 2: expected a time and an identifier"
    write_file("book.txt", "{a1_at_nine}rang again\n")
    expect next_list(watcher) == a1_chased("waiting for") + ["problem: book: {bad_line}"]

    as_sender(() => file_details.chmod("book.txt", no_access))
    expect next_list(watcher) == a1_to_chase + ["problem: book: access is denied"]
    expect run_command("--once --book book.txt in").exit_code == 1
    expect watcher.stderr().lines()[1..] == [
      "warn: not read file=\"book\" reason=\"{bad_line}\"",
      `warn: not read file="book" reason="access is denied"`,
    ]

    as_sender(() => file_details.chmod("book.txt", usual_file))
    expect next_list(watcher) == a1_chased("waiting for") + ["problem: book: {bad_line}"]
  })
}

test "a notice that's cancelled while the watcher is held up isn't chased again" with scenarios {
  while_watching_with_book(watcher => {
    write_file("book.txt", a1_at_nine)
    expect next_list(watcher) == a1_chased("waiting for")
    main_host().pause(2h)
    for n in 0..each(0, 1000) { write_file("in/2000-01-02/.junk{n}", "") }
    write_file("in/2000-01-03/c", "Notice: X\nCancels: A1\n")
    wait(2h)
    expect next_list(watcher).is_empty() and count_lists(watcher) == 3
  })
}

test "a notice isn't chased again if the watch hasn't reported its cancellation" with scenarios {
  while_watching_with_book(watcher => {
    write_file("book.txt", a1_at_nine)
    expect next_list(watcher) == a1_chased("waiting for")
    main_host().edit_disk(disk => {
      disk.files["in/2000-01-03/c"] = copy "Notice: X\nCancels: A1\n".bytes
    })

    if each(true, false) { scenarios.move_clock(2h) } else { write_file("book.txt", "") }
    expect next_list(watcher).is_empty() and count_lists(watcher) == 3
  })
}
