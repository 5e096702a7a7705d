// When a file that lands is read, even if the watcher is held up or isn't told of it.
import io
import server/scenarios { main_host, run_command, wait, write_file }
import ./helpers {
  a1_entry, as_sender, count_lists, in_tree, last_list, list_at, long_ago, next_list, noon, notice,
  while_watching, with_tree,
}

test "a cancellation in a new folder closes a notice for good" with scenarios {
  while_watching(watcher => {
    write_file("in/2000-01-03/night/c", "Notice: X\nCancels: A1\n")
    expect next_list(watcher).is_empty()

    as_sender(() => io.remove_tree(in_tree("2000-01-03")))
    for day in ["01", "04"] {
      write_file("in/2000-01-{day}/again", "Notice: A1\n{long_ago}")
    }

    expect next_list(watcher).is_empty() and count_lists(watcher) == 2
  })
}

test "files with temporary names are left alone" with scenarios {
  with_tree(() => {
    for name in [".b", "b~", "b.tmp", "b.part", "b.filepart", ".staging/b"] {
      write_file("in/2000-01-03/{name}", "Notice: X\nCancels: A1\n")
    }

    expect last_list(run_command("--once in").stdout) == [a1_entry]
  })
}

test "only files with lasting names count, each by its nearest folder with a real date"
    with scenarios {
  with_tree(() => {
    cancellation = "Notice: X\nCancels: A1\n"
    for name in [".c", "c~", "c.tmp", "c.part", "c.filepart", ".staging/c", "up.part/c"] {
      write_file("at/2026-03-03/{name}", cancellation)
    }

    listed = list_at(noon, "", [
      ("2026-03-02/a.txt", notice("A1", "02T12") + notice("B1", "02T13")),
      ("2026-03-04/2026-03-01/b.txt", notice("B1", "09T12")),
      ("2026-02-30/c.txt", cancellation),
    ])
    expect listed.exit_code == 1
    expect listed.stdout.lines() == [
      "2 overdue at 2026-03-05T12:00:00.000Z",
      "  A1  lapsed 2026-03-02T12:00:00Z  last mentioned in 2026-03-02/a.txt",
      "  B1  lapsed 2026-03-02T13:00:00Z  last mentioned in 2026-03-02/a.txt",
      "  problem: 2026-02-30/c.txt: it isn't in a dated folder",
    ]
  })
}

test "a file isn't read until its sender closes it" (is_another_users: Bool) with scenarios {
  while_watching(watcher => {
    as_sender(() => {
      file = io.open_to_write(in_tree("2000-01-02/slow"))
      file.add("Notice: X\nCancels: A1")
      if is_another_users {
        main_host().edit_disk(disk => { disk.user = 1000 })
        expect io.is_open_for_writing(in_tree("2000-01-02/slow")) is none
      }

      expect next_list(watcher) == [a1_entry, "problem: 2000-01-02/slow: it's still being written"]
      file.add("2\n")
    })

    expect next_list(watcher) == [a1_entry]
  })
}

test "another user's file is read after a quiet minute, though no close is seen" with scenarios {
  while_watching(watcher => {
    as_sender(() => {
      file = io.open_to_write(in_tree("2000-01-02/slow"))
      file.add("Notice: X\nCancels: A1\n")
      main_host().edit_disk(disk => { disk.user = 1000 })
      wait(55s)
      expect next_list(watcher) == [a1_entry, "problem: 2000-01-02/slow: it's still being written"]
      wait(3s)
      expect next_list(watcher).is_empty()
      file.add("The file was open until now.\n")
    })
  })
}

test "a change that the watch never reports is read within a minute" with scenarios {
  while_watching(watcher => {
    write_file("in/2000-01-02/empty", "")
    wait(each(0s, 30s, 3m))
    before = next_list(watcher)
    path = "in/2000-01-{each("02/a.txt", "02/empty", "02/new", "03/night/new")}"
    contents = each("Notice: B\n{long_ago}", "Notice: X\nCancels: A1\n", "Notice: B\n")
    main_host().edit_disk(disk => {
      disk.files[path] = copy "Notice: A1\n{long_ago}{contents}".bytes
    })

    expect next_list(watcher) == before
    wait(55s)
    expect next_list(watcher) != before
    expect last_list(watcher.stdout()) == last_list(run_command("--once in").stdout)
  })
}

test "a notice that's cancelled while the watcher is held up is never flagged" with scenarios {
  while_watching(watcher => {
    end = main_host().run_function(() => Clock.now()) + 10s
    write_file("in/2000-01-02/b", "Notice: B\nEnds: {end}\n")
    wait(3s)
    main_host().pause(1m)
    for n in 0..each(0, 1000) { write_file("in/2000-01-02/.junk{n}", "") }
    write_file("in/2000-01-03/c", "Notice: X\nCancels: B\n")
    wait(1m)
    expect next_list(watcher) == [a1_entry] and count_lists(watcher) == 1
    expect watcher.stderr().contains(`notice closed notice="B"`)
  })
}

fn cancel_after(pauses: [(u8, u8)]) {
  while_watching(watcher => {
    end = main_host().run_function(() => Clock.now()) + 1m
    write_file("in/2000-01-02/b", "Notice: B\nEnds: {end}\n")
    wait(3s)
    for (held, running) in pauses {
      main_host().pause(10ms * Int(held))
      wait(10ms * (Int(held) + Int(running)))
    }

    main_host().pause(2m)
    for n in 0..1000 { write_file("in/2000-01-02/.junk{n}", "") }
    write_file("in/2000-01-03/c", "Notice: X\nCancels: B\n")
    wait(2m)
    expect next_list(watcher) == [a1_entry] and count_lists(watcher) == 1
    expect not watcher.stderr().contains(`flag raised notice="B"`)
  })
}

test "a cancelled notice isn't flagged if the watcher is held up again as it catches up"
    with scenarios {
  cancel_after([(250, 50)])
}

// How long the watcher is held up, and how long it then runs, in hundredths of a second.
type Pauses = List<(u8, u8)> where it.size <= 4

test "a cancelled notice isn't flagged, however the watcher was held up before" (pauses: Pauses)
    with scenarios {
  set_time_limit(120s)
  cancel_after(pauses)
}
