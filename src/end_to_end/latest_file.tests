// Which file counts, when several give a notice or one is renamed.
import file_details
import io
import system
import server/scenarios { run_command, wait, write_file }
import ./helpers {
  a1_entry, a1_until_noon, as_sender, far_ahead, in_tree, last_list, list_at, long_ago, move,
  next_list, noon, notice, stage, while_watching, with_tree,
}

test "of two files with the same date, time and end, the later path is named" with scenarios {
  with_tree(() => {
    as_sender(() => io.make_folders("at/2026-03-01"))
    for name in each("a.txt b.txt", "b.txt a.txt").words() {
      stage(name, a1_until_noon)
      as_sender(() => io.rename("staged/{name}", "at/2026-03-01/{name}"))
    }

    listed = list_at("2026-03-05T00:00:00Z", "", [])
    expect listed.exit_code == 0
    expect listed.stdout.lines() == [
      "1 overdue at 2026-03-05T00:00:00.000Z",
      "  A1  lapsed 2026-03-02T12:00:00Z  last mentioned in 2026-03-01/b.txt",
    ]
  })
}

test "a file's last word counts, but doesn't undo a cancellation of the first day" with scenarios {
  with_tree(() => {
    again = [("A1", "03"), ("D2", "09"), ("D2", "04"), ("D10", "04"), ("E1", "04"), ("E1", "09")]
    listed = list_at(noon, "", [
      ("2026-03-01/a.txt", "Notice: C1\nCancels: A1\n"),
      ("2026-03-01/z.txt", notice("A1", "01T12")),
      ("2026-03-03/z.txt", again.map(((id, day)) => notice(id, "{day}T12")).join("")),
    ])
    expect listed.exit_code == 0
    expect listed.stdout.lines() == [
      "2 overdue at 2026-03-05T12:00:00.000Z",
      "  D10  lapsed 2026-03-04T12:00:00Z  last mentioned in 2026-03-03/z.txt",
      "  D2  lapsed 2026-03-04T12:00:00Z  last mentioned in 2026-03-03/z.txt",
    ]
  })
}

test "files that tie give one list in any order, even if two are hard links" with scenarios {
  while_watching(watcher => {
    stage("a", "Notice: A1\n{long_ago}")
    stage("b", "Notice: A1\n{far_ahead}")
    as_sender(() => {
      file_details.make_hard_link("staged/a", "staged/c")
      io.make_folders(in_tree("2000-01-03"))
    })

    for name in each("a b c", "a c b", "b a c", "b c a", "c a b", "c b a").words() {
      as_sender(() => io.rename("staged/{name}", in_tree("2000-01-03/{name}")))
      wait(3s)
    }

    expect next_list(watcher) == [a1_entry.replace("02/a.txt", "03/c")]
  })
}

test "a file that's rewritten through one name is read again under all of them" with scenarios {
  while_watching(watcher => {
    as_sender(() => {
      io.make_folders(in_tree("2000-01-03"))
      file_details.make_hard_link(in_tree("2000-01-02/a.txt"), in_tree("2000-01-03/a.txt"))
    })

    expect next_list(watcher) == [a1_entry.replace("02/", "03/")]
    as_sender(() => {
      file = io.open_to_write(in_tree(each("2000-01-02/a.txt", "2000-01-03/a.txt")))
      file.write_at(0, "Notice: A1\n{far_ahead}")
    })

    expect next_list(watcher).is_empty()
  })
}

test "a file whose time is set after its upload takes its place by that time" with scenarios {
  while_watching(watcher => {
    write_file("in/2000-01-03/first", "Notice: A1\n{long_ago}")
    stage("second", "Notice: A1\n{far_ahead}")
    as_sender(() => io.rename("staged/second", in_tree("2000-01-03/second")))
    expect next_list(watcher) == [a1_entry.replace("02/a.txt", "03/first")]

    earlier = system.FileTime.from_seconds(999)
    as_sender(() => file_details.set_times(in_tree("2000-01-03/first"), earlier, earlier))
    expect last_list(run_command("--once in").stdout).is_empty()
    expect next_list(watcher).is_empty()
  })
}

test "a renamed file is listed under its new name" with scenarios {
  while_watching(watcher => {
    as_sender(() => io.rename(in_tree("2000-01-02/a.txt"), in_tree("2000-01-02/0.txt")))
    expect next_list(watcher) == [a1_entry.replace("a.txt", "0.txt")]
  })
}

test "a file that's renamed to make way for a new one is listed under its new name" with scenarios {
  while_watching(watcher => {
    as_sender(() => io.rename(in_tree("2000-01-02/a.txt"), in_tree("2000-01-02/a.1.txt")))
    write_file("in/2000-01-02/a.txt", "Notice: B\n{far_ahead}")
    expect next_list(watcher) == [a1_entry.replace("a.txt", "a.1.txt")]
  })
}

test "a misfiled bulletin loses its wrong date when it's moved" with scenarios {
  while_watching(watcher => {
    write_file("in/2062-03-01/h.txt", "Notice: A1\n{far_ahead}")
    as_sender(() => io.make_folders(in_tree("2026-03-01")))
    expect next_list(watcher).is_empty()

    (from, to) = each(("2062-03-01/h.txt", "2026-03-01/h.txt"), ("2062-03-01", "2026-03-01"))
    move(from, to)
    expect next_list(watcher).is_empty()
    write_file("in/2026-03-02/h.txt", "Notice: A1\n{long_ago}")
    expect next_list(watcher) == [a1_entry.replace("2000-01-02/a", "2026-03-02/h")]
  })
}
