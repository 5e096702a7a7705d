// Whom a notice is listed under, and the warning of an identifier that two senders give.
import file_details
import system
import server/scenarios { run_command, write_file }
import ./helpers {
  a1_entry, a1_until_noon, as_sender, count_lists, damaged_book, entry, far_ahead, harbor, in_tree,
  list_at, long_ago, next_list, noon, notice, while_watching, while_watching_with_book, with_book,
  with_tree,
}

test "with a book, a notice is listed under the sender of the file that it names" with scenarios {
  with_tree(() => {
    first = harbor + notice("A1", "01T18") + notice("A5", "04T06") + notice("A7", "02T06")
    rail = notice("R1", "02T12") + "SENDER:  Rail Control \r\n" + notice("R2", "04T12")
    listed = list_at(noon, with_book, [
      ("2026-03-01/h.txt", first),
      ("2026-03-01/r.txt", "{rail}Sender: Rail Control\n"),
      ("2026-03-02/h.txt", "{notice("A2", "03T12")}Replaces: A1\n{harbor}"),
      ("2026-03-02/n.txt", "From: Harbor Office\n{notice("A7", "03T06")}"),
    ])
    expect listed.exit_code == 0 and scenarios.read_file("book.txt") is none
    expect listed.stdout.lines() == [
      "5 overdue at 2026-03-05T12:00:00.000Z, 5 to chase",
      "  chase Rail Control:",
      entry("R1", "02T12", "01/r.txt"),
      entry("R2", "04T12", "01/r.txt"),
      "  chase (no sender):",
      entry("A7", "03T06", "02/n.txt"),
      "  chase Harbor Office:",
      entry("A2", "03T12", "02/h.txt", "  replaces A1"),
      entry("A5", "04T06", "01/h.txt"),
    ]
  })
}

test "a notice keeps the sender that was given with it" with scenarios {
  while_watching_with_book(watcher => {
    write_file("in/2000-01-02/a.txt", "{harbor}Notice: A1\n{long_ago}")
    expect next_list(watcher) == ["chase Harbor Office:", "  {a1_entry}"]
    write_file("in/2000-01-02/a.txt", "Sender: Rail\u{1b}\nNotice: B\n{long_ago}")
    expect next_list(watcher) == [
      "chase Harbor Office:",
      "  {a1_entry}",
      "chase Rail\u{fffd}:",
      "  {a1_entry.replace("A1", "B")}",
    ]
  })
}

test "without a book, a change of sender changes nothing" with scenarios {
  while_watching(watcher => {
    write_file("in/2000-01-02/a.txt", "{each(harbor, "Sender:\n")}Notice: A1\n{long_ago}")
    expect next_list(watcher) == [a1_entry] and count_lists(watcher) == 1
  })
}

const unclear_senders: [(Str, Str)] = [
  ("2026-03-01/a.txt", harbor + a1_until_noon + "Sender: harbor office\nSender:\n"),
  ("2026-03-01/b.txt", "Notice: B1\nSender : Rail Control\nEnds: 2026-03-03T12:00:00Z\n"),
  ("2026-03-02/c.txt", "Notice: C1\nCancels: a1\nSender: Har"),
]

test "unclear senders and bad lines are problems, but only with --book" with scenarios {
  with_tree(() => {
    write_file("book.txt", damaged_book)
    listed = list_at(noon, with_book, unclear_senders)
    expect listed.exit_code == 1
    expect listed.stdout.lines() == [
      "2 overdue at 2026-03-05T12:00:00.000Z, 1 to chase",
      "  chase (no sender):",
      entry("A1", "02T12", "01/a.txt"),
      "  waiting for (no sender):",
      entry("B1", "03T12", "01/b.txt", "  chases 1, last 2026-03-05T09:00:00Z"),
      "  problem: 2026-03-01/a.txt: line 4: it's unclear who the sender is",
      "  problem: 2026-03-01/b.txt: line 2: it's unclear who the sender is",
      "  problem: 2026-03-02/c.txt: line 3: it's unclear who the sender is",
      "  problem: book: line 1: expected a time and an identifier",
      "  problem: book: line 3: expected a time and an identifier",
      "  unmatched: 2026-03-02/c.txt: C1 cancels a1",
    ]

    plain = list_at(noon, "", [])
    expect plain.exit_code == 0 and scenarios.read_file("book.txt") == damaged_book
    expect plain.stdout.lines() == [
      "2 overdue at 2026-03-05T12:00:00.000Z",
      "  A1  lapsed 2026-03-02T12:00:00Z  last mentioned in 2026-03-01/a.txt",
      "  B1  lapsed 2026-03-03T12:00:00Z  last mentioned in 2026-03-01/b.txt",
      "  unmatched: 2026-03-02/c.txt: C1 cancels a1",
    ]
  })
}

test "an unclear sender isn't one of the 100 mistakes that are shown" with scenarios {
  with_tree(() => {
    log = "Sender:\n{"Notice:\n".repeat(101)}{notice("A1", "01T12")}"
    listed = list_at(noon, with_book, [("2026-03-01/log", log)])
    problem = "  problem: 2026-03-01/log:"
    var expected: List<Text> = [
      "1 overdue at 2026-03-05T12:00:00.000Z, 1 to chase",
      "  chase (no sender):",
      entry("A1", "01T12", "01/log"),
    ]
    for line in 2..=101 {
      expected.push("{problem} line {line}: an identifier has to be one word")
    }

    expected.push("{problem} it has 101 mistakes, and only the first 100 are shown")
    expected.push("{problem} line 1: it's unclear who the sender is")
    expect listed.exit_code == 1 and listed.stdout == expected.join("\n") + "\n"
  })
}

test "an unclear sender is its file's last problem, and the book's come last of all"
    with scenarios {
  with_tree(() => {
    write_file("book.txt", "?\n")
    circle = "{notice("A", "02T12")}Replaces: B\n{notice("B", "02T12")}Replaces: A\n"
    listed = list_at(noon, with_book, [
      ("2026-03-01/a", "Sender:\n{circle}{"Notice:\n".repeat(101)}"),
      ("2026-03-01/b", "Sender:\n"),
    ])
    lines = listed.stdout.lines()
    expect lines[0] == "0 overdue at 2026-03-05T12:00:00.000Z, 0 to chase"
    expect lines[101..] == [
      "  problem: 2026-03-01/a: it has 101 mistakes, and only the first 100 are shown",
      "  problem: 2026-03-01/a: line 1: it's unclear who the sender is",
      "  problem: 2026-03-01/b: it has no notices",
      "  problem: 2026-03-01/b: line 1: it's unclear who the sender is",
      "  problem: replaced only by one another, so not flagged: A, B",
      "  problem: book: line 1: expected a time and an identifier",
    ]
  })
}

const harbor_17 = ("2026-03-01/h.txt", "Sender: Harbor\nNotice: 17\nEnds: 2026-03-01T18:00:00Z\n")
const power_17 = ("2026-03-02/p.txt", "Sender: Power\nNotice: 17\nEnds: 2099-01-01T00:00:00Z\n")
const none_to_chase = "0 overdue at 2026-03-05T12:00:00.000Z, 0 to chase"

fn shared_line(id: Str, givers: Str) -> Text {
  "  problem: {id} is given by more than one sender: {givers}"
}

const shared_17 = shared_line("17", "Harbor in 2026-03-01/h.txt, Power in 2026-03-02/p.txt")

test "an identifier that two senders give is a problem, but only with --book" with scenarios {
  with_tree(() => {
    listed = list_at(noon, with_book, [harbor_17, power_17])
    expect listed.exit_code == 1 and listed.stdout.lines() == [none_to_chase, shared_17]
    expect listed.stderr.is_empty()
    expect list_at(noon, "", [])
      == scenarios.CommandResult { stdout: "0 overdue at 2026-03-05T12:00:00.000Z\n" }
  })
}

test "an identifier isn't shared with a file that has no sender, or only closes it" with scenarios {
  with_tree(() => {
    first = ["A1", "A2", "A3", "A4"].map(id => notice(id, "01T18")).join("")
    closings = "Notice: P1\nCancels: A3\nNotice: P2\n{far_ahead}Replaces: A4\n"
    listed = list_at(noon, with_book, [
      ("2026-03-01/h.txt", "Sender: Harbor\n{first}"),
      ("2026-03-02/h.txt", "Sender: Harbor\n{notice("A1", "03T06")}"),
      ("2026-03-02/n.txt", notice("A2", "04T06")),
      ("2026-03-02/p.txt", "Sender: Power\n{closings}"),
    ])
    expect listed.exit_code == 0
    expect listed.stdout.lines() == [
      "2 overdue at 2026-03-05T12:00:00.000Z, 2 to chase",
      "  chase Harbor:",
      entry("A1", "03T06", "02/h.txt"),
      "  chase (no sender):",
      entry("A2", "04T06", "02/n.txt"),
    ]
  })
}

test "a shared identifier has its senders' latest files in byte order, even if closed"
    with scenarios {
  with_tree(() => {
    listed = list_at(noon, with_book, [
      ("2026-03-01/r.txt", "Sender: Rail\n{notice("9", "01T18")}{notice("10", "01T18")}"),
      ("2026-03-02/g.txt", "Sender: grid\n{notice("9", "01T18")}"),
      ("2026-03-02/p.txt", "Sender: Power\n{notice("9", "01T18")}Notice: 10\n{far_ahead}"),
      ("2026-03-03/r.txt", "Sender: Rail\n{notice("9", "04T06")}"),
      ("2026-03-04/n.txt", "Notice: 10\n{far_ahead}"),
      ("2026-03-04/p.txt", "Sender: Power\nNotice: 11\nCancels: 10\n"),
    ])
    expect listed.exit_code == 1
    expect listed.stdout.lines() == [
      "1 overdue at 2026-03-05T12:00:00.000Z, 1 to chase",
      "  chase Rail:",
      entry("9", "04T06", "03/r.txt"),
      shared_line("10", "Power in 2026-03-02/p.txt, Rail in 2026-03-01/r.txt"),
      shared_line(
        "9",
        "Power in 2026-03-02/p.txt, Rail in 2026-03-03/r.txt, grid in 2026-03-02/g.txt",
      ),
    ]
  })
}

test "a shared identifier comes after any circle, and before the book's problems" with scenarios {
  with_tree(() => {
    write_file("book.txt", "rang about 17\n")
    circle = "{notice("C1", "01T18")}Replaces: C2\n{notice("C2", "01T18")}Replaces: C1\n"
    listed = list_at(noon, with_book, [
      harbor_17,
      power_17,
      ("2026-03-03/c.txt", "{circle}Notice: C3\nCancels: Z9\n"),
      ("2026-03-03/e.txt", "Nothing today.\n"),
    ])
    expect listed.exit_code == 1
    expect listed.stdout.lines() == [
      none_to_chase,
      "  problem: 2026-03-03/e.txt: it has no notices",
      "  problem: replaced only by one another, so not flagged: C1, C2",
      shared_17,
      "  problem: book: line 1: expected a time and an identifier",
      "  unmatched: 2026-03-03/c.txt: C3 cancels Z9",
    ]
  })
}

test "a shared identifier isn't printed again when one of its files is touched" with scenarios {
  while_watching_with_book(watcher => {
    for (path, contents) in [harbor_17, power_17] { write_file("in/{path}", contents) }
    expect next_list(watcher).last() == shared_17.trim()
    lists_before = count_lists(watcher)

    path = each(harbor_17.0, power_17.0)
    modified = system.FileTime.from_seconds(1000)
    as_sender(() => file_details.set_times(in_tree(path), modified, modified))
    expect next_list(watcher).last() == shared_17.trim() and count_lists(watcher) == lists_before
  })
}

test "a shared identifier doesn't stop a chase" with scenarios {
  with_tree(() => {
    write_file("at/{harbor_17.0}", harbor_17.1)
    write_file("at/2026-03-02/p.txt", "Sender: Power\n{notice("17", "03T06")}")
    expect run_command("--book book.txt --chased 17 --at 2026-03-05T09:00:00Z at")
      == scenarios.CommandResult { stdout: "chased 17\n" }

    listed = list_at(noon, with_book, [])
    expect listed.exit_code == 1
    expect listed.stdout.lines() == [
      "1 overdue at 2026-03-05T12:00:00.000Z, 0 to chase",
      "  waiting for Power:",
      entry("17", "03T06", "02/p.txt", "  chases 1, last 2026-03-05T09:00:00Z"),
      shared_17,
    ]
  })
}
