// Charts and checksums that --attachment keeps off the list.
import file_details
import io
import server/scenarios { HostProcess, main_host, run_command, start_command, wait, write_file }
import ./helpers {
  a1_chased, a1_entry, a1_to_chase, a1_until_noon, as_sender, count_lists, entry, far_ahead, harbor,
  in_tree, interrupt_each_disk_call, last_list, list_at, move, next_list, no_access, noon, notice,
  set_mode, with_tree,
}

const chart = "%PDF-1.7\nA chart of the north lock.\n"

const lock_with_attachments: [(Str, Str)] = [
  ("2026-03-01/lock.txt", harbor + a1_until_noon + "The north lock is closed.\n"),
  ("2026-03-01/lock.pdf", chart),
  ("2026-03-01/lock.txt.sha256", "9f86d081884c7d65  lock.txt\n"),
]

const one_overdue = "1 overdue at 2026-03-05T12:00:00.000Z"
const lock_entry = "  A1  lapsed 2026-03-02T12:00:00Z  last mentioned in 2026-03-01/lock.txt"

test "attachments aren't listed or logged, but only with --attachment" with scenarios {
  with_tree(() => {
    options = "--attachment .pdf --attachment .sha256 --attachment .pdf"
    listed = list_at(noon, options, lock_with_attachments)
    expect listed.exit_code == 0 and listed.stdout.lines() == [one_overdue, lock_entry]
    expect listed.stderr.lines() is [line] and line.starts_with("warn: flag raised")

    plain = list_at(noon, "", [])
    expect plain.exit_code == 1
    expect plain.stdout.lines() == [
      one_overdue,
      lock_entry,
      "  problem: 2026-03-01/lock.pdf: it has no notices",
      "  problem: 2026-03-01/lock.txt.sha256: it has no notices",
    ]
  })
}

test "--attachment takes a dot and at least one more character, with no slash" with scenarios {
  with_tree(() => {
    for ending in ["pdf", ".", "''", "./", ".pdf/", ".a/b", "*.pdf", "-x"] {
      refused = list_at(noon, "--attachment .sha256 --attachment {ending}", lock_with_attachments)
      expect refused.exit_code == 2 and refused.stdout.is_empty()
      expect refused.stderr.contains("--attachment")
    }

    for ending in [".c", "..", ".tar.gz", "'. '", ".é"] {
      expect run_command("--once --attachment {ending} in").exit_code == 0
    }
  })
}

test "an attachment's ending is plain text in either case, and holds all over the tree"
    with scenarios {
  with_tree(() => {
    listed = list_at(noon, "--attachment .pdf --attachment .TAR.gz --attachment '.*'", [
      lock_with_attachments[0],
      ("2026-03-01/LOCK.PDF", chart),
      ("2026-03-01/empty.pdf", ""),
      ("index.pdf", chart),
      ("2026-03-01/maps.tar.gz", "maps\n"),
      ("2026-03-01/maps.gz", "maps\n"),
      ("2026-03-01/lock.pdf.txt", chart),
      ("2026-03-01/lockpdf", chart),
    ])
    expect listed.exit_code == 1
    expect listed.stdout.lines() == [
      one_overdue,
      lock_entry,
      "  problem: 2026-03-01/lock.pdf.txt: it has no notices",
      "  problem: 2026-03-01/lockpdf: it has no notices",
      "  problem: 2026-03-01/maps.gz: it has no notices",
    ]
  })
}

test "an attachment's ending never matches a folder's name" with scenarios {
  with_tree(() => {
    listed = list_at(noon, "--attachment .pdf", [
      ("2026-03-01/charts.pdf/b.txt", notice("B1", "03T12")),
      ("2026-03-01/charts.pdf/north.pdf", chart),
      ("2026-03-01/charts.pdf/key.txt", "Depths are in meters.\n"),
    ])
    expect listed.exit_code == 1
    expect listed.stdout.lines() == [
      one_overdue,
      "  B1  lapsed 2026-03-03T12:00:00Z  last mentioned in 2026-03-01/charts.pdf/b.txt",
      "  problem: 2026-03-01/charts.pdf/key.txt: it has no notices",
    ]
  })
}

test "a bulletin with an attachment's ending still counts, and so do its mistakes" with scenarios {
  with_tree(() => {
    listed = list_at(noon, "--attachment .pdf --attachment .txt", [
      ("2026-03-01/lock.txt", a1_until_noon + notice("B1", "02T12")),
      ("2026-03-02/cancel.pdf", "Notice: C1\nCancels: B1\n"),
      ("2026-03-02/slip.pdf", "Notice: D1\nEnds: soon\n"),
    ])
    expect listed.exit_code == 1
    expect listed.stdout.lines() == [
      one_overdue,
      lock_entry,
      "  problem: 2026-03-02/slip.pdf: line 2: expected a time such as 2027-01-07T18:00:00Z",
    ]
    expect listed == list_at(noon, "", [])
  })
}

test "--chased and --book accept --attachment, even for the book's own ending" with scenarios {
  with_tree(() => {
    for (path, contents) in lock_with_attachments[..2] { write_file("at/{path}", contents) }
    write_file("at/2026-03-01/upload.log", "2 files sent\n")
    write_file("at/2026-03-01/unsigned.pdf", "Sender:\n")
    options = "--book book.log --attachment .pdf --attachment .log"
    expect run_command("{options} --chased A1 --at 2026-03-05T09:00:00Z at")
      == scenarios.CommandResult { stdout: "chased A1\n" }

    listed = list_at(noon, options, [])
    expect listed.exit_code == 0
    expect listed.stdout.lines() == [
      "{one_overdue}, 0 to chase",
      "  waiting for Harbor Office:",
      "  {lock_entry}  chases 1, last 2026-03-05T09:00:00Z",
    ]
  })
}

test "an attachment's ending hides neither the book nor a file with a label" with scenarios {
  with_tree(() => {
    a1 = "notice: A1\r\nENDS: 2026-03-01T13:00:00+01:00\r\n"
    a2 = "\u{c}Notice: A2\r\nEnds: 2026-03-02T12:00:00Z\r\n"
    listed = list_at(noon, "--book at/book.log --wait 1 --attachment .log", [
      ("2026-03-01/h.txt", "\u{feff}Sender: Harbor\r\n{a1}{a2}"),
      ("book.log", "\u{feff}2026-03-05T11:00:00Z A1\r\n2026-03-05T10:59:59Z A2\r\n  "),
      ("upload.log", "2 files sent\n"),
      ("misc/c.log", "Notice: X\nCancels: A1\n"),
      ("2026-03-02/slip.log", "Ends: soon\n"),
    ])
    expect listed.exit_code == 1
    expect listed.stdout.lines() == [
      "2 overdue at 2026-03-05T12:00:00.000Z, 1 to chase",
      "  chase Harbor:",
      entry("A2", "02T12", "01/h.txt", "  chases 1, last 2026-03-05T10:59:59Z"),
      "  waiting for Harbor:",
      entry("A1", "01T12", "01/h.txt", "  chases 1, last 2026-03-05T11:00:00Z"),
      "  problem: 2026-03-02/slip.log: line 1: this comes before any Notice line",
      "  problem: book.log: it isn't in a dated folder",
      "  problem: misc/c.log: it isn't in a dated folder",
    ]
  })
}

test "a book that's kept inside the tree isn't an attachment, even a new one" with scenarios {
  with_tree(() => {
    (path, reason) =
      each(("book.log", "it isn't in a dated folder"), ("2000-01-02/book.log", "it has no notices"))
    write_file("in/upload.log", "2 files sent\n")
    options = "--book {each("in", "./in")}/{path} --attachment .log in"
    watcher = start_command(options)
    expect next_list(watcher) == a1_to_chase
    expect run_command("--chased A1 --at 2027-03-01T09:00:00Z {options}").exit_code == 0
    expect next_list(watcher) == a1_chased("waiting for") + ["problem: {path}: {reason}"]
  })
}

// Runs a test while the tool watches the tree, and expects charts.
fn while_expecting_charts(scene: fn(HostProcess)) {
  with_tree(() => {
    write_file("in/2000-01-02/first.pdf", chart)
    watcher = start_command("--attachment .pdf in")
    expect next_list(watcher) == [a1_entry]
    scene(watcher)
  })
}

// Only the first list was printed, and only A1's flag was logged.
fn check_stayed_quiet(watcher: HostProcess) {
  expect next_list(watcher) == [a1_entry] and count_lists(watcher) == 1
  expect watcher.stderr().lines().size == 1
}

test "nothing is printed or logged as a chart is uploaded, moved and removed" with scenarios {
  while_expecting_charts(watcher => {
    path = each("2000-01-02/b.pdf", "2000-01-02/first.pdf", "b.pdf")
    as_sender(() => {
      file = io.open_to_write(in_tree(path))
      file.resize(0)
      wait(3s)
      file.add(chart)
      if each(true, false) {
        main_host().edit_disk(disk => { disk.user = 1000 })
      }

      wait(each(3s, 2m))
      expect run_command("--once --attachment .pdf in").exit_code == 0
      file.add(chart)
    })

    wait(3s)
    move(path, "2000-01-02/c.PDF")
    wait(3s)
    as_sender(() => io.remove(in_tree("2000-01-02/c.PDF")))
    check_stayed_quiet(watcher)
  })
}

test "a chart isn't shown if it's moved, removed or emptied just as it's read" with scenarios {
  set_time_limit(120s)
  while_expecting_charts(watcher => {
    wait(500ms)
    path = each("2000-01-02/b.pdf", "b.pdf", "2000-01-03/b.pdf")
    write_file("in/{path}", chart)
    change = each(0..=2)
    _ = interrupt_each_disk_call(
      40,
      () => wait(900ms),
      () => match change {
        0 => move(path, "2000-01-02/c.pdf")
        1 => as_sender(() => io.remove(in_tree(path)))
        else => as_sender(() => io.open_to_write(in_tree(path)).resize(0))
      },
    )

    check_stayed_quiet(watcher)
  })
}

test "a bulletin that's overwritten by a chart counts until the chart is closed" with scenarios {
  while_expecting_charts(watcher => {
    write_file("in/2000-01-03/b.pdf", "Notice: A1\n{far_ahead}")
    expect next_list(watcher).is_empty()
    as_sender(() => {
      file = io.open_to_write(in_tree("2000-01-03/b.pdf"))
      file.resize(0)
      expect next_list(watcher) == ["problem: 2000-01-03/b.pdf: it's still being written"]
      file.add(chart)
    })

    expect next_list(watcher) == [a1_entry]
  })
}

test "a denied extension that leaves the dated folders has gone, whatever its ending"
    with scenarios {
  while_expecting_charts(watcher => {
    write_file("in/2000-01-03/b", "Notice: A1\n{far_ahead}")
    expect next_list(watcher).is_empty()
    set_mode("2000-01-03/b", no_access)
    expect next_list(watcher) == ["problem: 2000-01-03/b: access is denied"]

    path = each("b.txt", "b.pdf")
    move("2000-01-03/b", path)
    expect next_list(watcher) == [a1_entry, "problem: {path}: it isn't in a dated folder"]
  })
}

test "what may be a bulletin that can't be read is shown, whatever its ending" with scenarios {
  while_expecting_charts(watcher => {
    cancellation = "Notice: X\nCancels: A1\n"
    for path in ["2000-01-02/denied.pdf", "misc/b.pdf"] { write_file("in/{path}", cancellation) }
    set_mode("2000-01-02/denied.pdf", no_access)
    as_sender(() => {
      file_details.make_symlink("elsewhere", in_tree("2000-01-02/link.pdf"))
      file = io.open_to_write(in_tree("2000-01-02/slow.pdf"))
      file.add(cancellation)
      expect next_list(watcher) == [
        a1_entry,
        "problem: 2000-01-02/denied.pdf: access is denied",
        "problem: 2000-01-02/link.pdf: it's a symbolic link, which isn't followed",
        "problem: 2000-01-02/slow.pdf: it's still being written",
        "problem: misc/b.pdf: it isn't in a dated folder",
      ]
      file.add("The lock is open.\n")
    })

    expect not next_list(watcher).has(a1_entry)
  })
}

test "a bulletin with a chart's ending isn't hidden, whichever call to the disk fails"
    with scenarios {
  set_time_limit(120s)
  with_tree(() => {
    write_file("in/2000-01-02/b.pdf", "Notice: X\nCancels: A1\n")
    write_file("in/index.pdf", chart)
    calls_before = each(0..=80)
    failing: List<Int> = [calls_before, calls_before + each(1..=3)]
    main_host().edit_disk(disk => { disk.failing_calls = failing })
    listed = run_command("--once --attachment .pdf in")
    if calls_before == 80 {
      // So no call was left out.
      expect main_host().edit_disk(disk => disk.failing_calls.size) == 2
    }

    match listed.exit_code {
      0 => expect last_list(listed.stdout).is_empty()
      1 => expect last_list(listed.stdout).count(line => line.starts_with("problem: ")) == 1
      else => expect listed.exit_code == 2 and listed.stdout.is_empty()
    }
  })
}
