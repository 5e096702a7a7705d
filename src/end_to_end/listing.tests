// What the list and the log say, and how they follow the clock.
import io
import server/scenarios { main_host, run_command, wait, write_file }
import ./helpers {
  a1_entry, a1_until_noon, as_sender, count_lists, far_ahead, in_tree, last_list, list_at, long_ago,
  next_list, noon, notice, while_watching, with_tree,
}

test "the list has the overdue notices, longest lapsed first, with their chains" with scenarios {
  with_tree(() => {
    write_file("in/2000-01-03/z.txt", "Notice: B1\n{long_ago}Notice: C1\n{far_ahead}")
    write_file("in/2000-01-03/a.txt", "Notice: B2\n{long_ago}Replaces: B1\n")
    write_file("in/2000-01-04/x/b", "Notice: B3\nEnds: 2000-06-01T02:00:00+02:00\nReplaces: B2\n")
    listed = run_command("--once in")
    expect listed.exit_code == 0 and listed.stdout.starts_with("2 overdue at ")
    expect last_list(listed.stdout) == [
      "B3  lapsed 2000-06-01T00:00:00Z  last mentioned in 2000-01-04/x/b  replaces B2, B1",
      a1_entry,
    ]
  })
}

test "a cancellation ends a whole chain, and can lapse if it has an end" with scenarios {
  with_tree(() => {
    third = "{notice("A3", "03T12")}Replaces: A2\nNotice: B3\nCancels: B2\n"
    listed = list_at(noon, "", [
      ("2026-03-01/h.txt", ["A1", "B1", "K1"].map(id => notice(id, "01T12")).join("")),
      (
        "2026-03-02/h.txt",
        "{notice("A2", "02T12")}Replaces: A1\n{notice("B2", "02T12")}Replaces: B1\n",
      ),
      ("2026-03-03/h.txt", "{third}{notice("K2", "03T06")}Cancels: K1\n"),
      ("2026-03-04/h.txt", "{notice("A4", "04T12")}Replaces: A3\n"),
    ])
    expect listed.exit_code == 0
    expect listed.stdout.lines() == [
      "2 overdue at 2026-03-05T12:00:00.000Z",
      "  K2  lapsed 2026-03-03T06:00:00Z  last mentioned in 2026-03-03/h.txt",
      "  A4  lapsed 2026-03-04T12:00:00Z  last mentioned in 2026-03-04/h.txt  replaces A3, A2, A1",
    ]
  })
}

test "notices that replace each other are shown as a problem" with scenarios {
  with_tree(() => {
    write_file("in/2000-01-03/b", "Notice: A2\n{long_ago}Replaces: A1\n")
    write_file("in/2000-01-04/c", "Notice: A1\n{long_ago}Replaces: A2\n")
    listed = run_command("--once in")
    expect listed.exit_code == 1
    expect last_list(listed.stdout)
      == ["problem: replaced only by one another, so not flagged: A1, A2"]
  })
}

test "--at sets the clock, and a file of a later date still counts" with scenarios {
  with_tree(() => {
    others = "Notice: B1\nEnds: 2026-03-02T11:59:59Z\nNotice: D1\nEnds: 2026-03-01T18:00:00Z\n"
    listed = list_at("2026-03-02T13:00:00+01:00", "", [
      ("2026-03-01/h.txt", a1_until_noon + others),
      ("2026-03-05/h.txt", "Notice: C1\nCancels: D1\n"),
    ])
    expect listed.exit_code == 0
    expect listed.stdout.lines() == [
      "1 overdue at 2026-03-02T12:00:00.000Z",
      "  B1  lapsed 2026-03-02T11:59:59Z  last mentioned in 2026-03-01/h.txt",
    ]
  })
}

test "--at takes just the times that an Ends line does" with scenarios {
  with_tree(() => {
    (time, is_good) = each(
      ("2026-03-05 00:00:00.5-03:30", true),
      ("2026-03-05t00:00:00z", true),
      ("0000-01-01T00:00:00Z", true),
      ("9999-12-31T23:59:59Z", true),
      ("2026-03-05T00:00:00", false),
      ("2026-03-05T00:00Z", false),
      ("2026-02-30T00:00:00Z", false),
      ("2026-03-05", false),
      ("1772668800", false),
      ("", false),
    )
    listed = run_command("--once --at '{time}' in")
    expect listed.exit_code == if is_good { 0 } else { 2 }
    expect listed.stdout.is_empty() != is_good

    write_file("in/2000-01-03/b", "Notice: B\nEnds: {time}\n")
    expect run_command("--once in").exit_code == if is_good { 0 } else { 1 }
  })
}

test "--at is refused without --once" with scenarios {
  with_tree(() => {
    refused = run_command("--at 2026-03-05T00:00:00Z in")
    expect refused.exit_code == 2 and refused.stdout.is_empty()
    expect refused.stderr.contains("--at needs --once")
  })
}

test "the list follows the clock, even when it's set back" with scenarios {
  while_watching(watcher => {
    end = main_host().run_function(() => Clock.now()) + 1m
    write_file("in/2000-01-03/b", "Notice: B\nEnds: {end}\n")
    wait(56s)
    expect next_list(watcher) == [a1_entry] and count_lists(watcher) == 1
    expect next_list(watcher) is [_, entry] and entry.starts_with("B  lapsed ")

    scenarios.move_clock(-1h)
    expect next_list(watcher) == [a1_entry]
    scenarios.move_clock(1h)
    expect next_list(watcher).size == 2
  })
}

test "unmatched notes are shown once each, in order, for 7 days by the date in UTC" with scenarios {
  with_tree(() => {
    slips = "Notice: C2\nCancels: A1,A2\nNotice: C1\nCancels: a1\nNotice: C1\nCancels: a1\n"
    listed = list_at("2026-03-10T00:59:59+01:00", "", [
      ("2026-03-01/h.txt", "{a1_until_noon}Notice: C0\nCancels: Z9\n"),
      ("2026-03-02/h.txt", slips),
      ("2026-03-09/p.txt", "Notice: B2\nEnds: 2026-04-01T12:00:00Z\nReplaces: B1\n"),
    ])
    expect listed.exit_code == 0 and listed.stderr.lines().size == 1  // Only A1's flag is logged.
    expect listed.stdout.lines() == [
      "1 overdue at 2026-03-09T23:59:59.000Z",
      "  A1  lapsed 2026-03-02T12:00:00Z  last mentioned in 2026-03-01/h.txt",
      "  unmatched: 2026-03-02/h.txt: C1 cancels a1",
      "  unmatched: 2026-03-02/h.txt: C2 cancels A1,A2",
      "  unmatched: 2026-03-09/p.txt: B2 replaces B1",
    ]
  })
}

test "an older unmatched note is shown only if the notice that it names is overdue" with scenarios {
  with_tree(() => {
    later = "Notice: A1\nEnds: 2026-03-04T12:00:00Z\nNotice: B1\nEnds: 2026-12-01T12:00:00Z\n"
    listed = list_at("2026-06-01T00:00:00Z", "", [
      ("2026-03-02/h.txt", "Notice: C1\nCancels: A1\nNotice: C2\nCancels: B1\n"),
      ("2026-03-03/h.txt", later),
    ])
    expect listed.exit_code == 0
    expect listed.stdout.lines() == [
      "1 overdue at 2026-06-01T00:00:00.000Z",
      "  A1  lapsed 2026-03-04T12:00:00Z  last mentioned in 2026-03-03/h.txt",
      "  unmatched: 2026-03-02/h.txt: C1 cancels A1",
    ]
  })
}

test "an unmatched line goes when it's matched, no longer said, or too old" with scenarios {
  while_watching(watcher => {
    // It's now just after 09:00 on 2027-03-01.
    write_file("in/2027-02-22/c", "Notice: X\nCancels: B\n")
    expect next_list(watcher) == [a1_entry, "unmatched: 2027-02-22/c: X cancels B"]
    scenarios.move_clock(14h + 58m)
    expect next_list(watcher).size == 2 and count_lists(watcher) == 2

    match each(0..=3) {
      0 => write_file("in/2027-02-22/b", "Notice: B\n{long_ago}")
      1 => write_file("in/2027-02-22/c", "Notice: X\n{far_ahead}")
      2 => as_sender(() => io.remove(in_tree("2027-02-22/c")))
      else => wait(2m)
    }

    expect next_list(watcher) == [a1_entry] and count_lists(watcher) == 3
  })
}

test "each flag, each closing and each problem is logged once" with scenarios {
  while_watching(watcher => {
    for (name, contents) in [
      ("03/junk", "Hello"),
      ("03/b", "Notice: A2\n{long_ago}Replaces: A1\n"),
      ("04/c", "Notice: A2\n{long_ago}"),
      ("05/d", "Notice: A2\n{far_ahead}"),
      ("06/e", "Notice: X\nCancels: A2\n"),
    ] {
      write_file("in/2000-01-{name}", contents)
      wait(3s)
    }

    lapsed = `lapsed=2001-01-01T00:00:00.000Z`
    expect watcher.stderr().lines() == [
      "warn: flag raised notice=\"A1\" {lapsed} file=\"2000-01-02/a.txt\"",
      `warn: not read file="2000-01-03/junk" reason="it has no notices"`,
      `info: notice closed notice="A1" replaced_by="A2" file="2000-01-03/b"`,
      "warn: flag raised notice=\"A2\" {lapsed} file=\"2000-01-03/b\"",
      `info: flag lowered notice="A2"`,
      `info: notice closed notice="A2" cancelled_by="X" file="2000-01-06/e"`,
    ]
  })
}
