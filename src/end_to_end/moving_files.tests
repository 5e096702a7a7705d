// A file that's moved or rewritten while the tree is being read raises no flag in passing.
import io
import server/scenarios { main_host, run_command, start_command, wait, write_file }
import ./helpers {
  a1_entry, as_sender, count_lists, far_ahead, in_tree, interrupt_each_disk_call, last_list,
  long_ago, move, next_list, while_watching, with_tree,
}

test "the first list is right, whatever is moved while the tree is being read" with scenarios {
  set_time_limit(120s)
  with_tree(() => {
    write_file("in/2000-01-03/c", "Notice: X\nCancels: A1\n")
    write_file("in/2000-01-03/x/b", "Notice: B\n{long_ago}")
    as_sender(() => io.make_folders(in_tree("1/2000-01-03")))
    (from, to) = each(
      ("2000-01-03/c", "2000-01-03/d"),
      ("2000-01-03/c", "1/2000-01-03/c"),
      ("2000-01-03/x/b", "2000-01-03/b"),
      ("2000-01-03/x", "2000-01-03/y"),
      ("2000-01-03", "1/2000-01-03/x"),
    )
    is_once = each(true, false)
    (process, _) = interrupt_each_disk_call(
      80,
      () => {
        started = start_command(if is_once { "--once in" } else { "in" })
        wait(500ms)
        started
      },
      () => as_sender(() => io.rename(in_tree(from), in_tree(to))),
    )

    expect count_lists(process) == 1 and (process.exit_code() == 0) == is_once
    expect last_list(process.stdout()) is [entry] and entry.starts_with("B  lapsed ")
  })
}

// Has the watcher read 2000-01-05/x/b, which says the opposite of A1's other files, and then makes
// a change just before each call to the disk in turn. A1's flag has to stay as it is.
fn check_flag_holds_through(change: concurrent fn()) {
  while_watching(watcher => {
    (earlier, latest) = each((long_ago, far_ahead), (far_ahead, long_ago))
    write_file("in/2000-01-03/a", "Notice: A1\n{earlier}")
    write_file("in/2000-01-05/x/b", "Notice: A1\n{latest}")
    as_sender(() => {
      for day in ["04", "06"] { io.make_folders(in_tree("2000-01-{day}")) }
    })

    wait(3.5s)
    changes_before = watcher.stderr().count(`notice="A1"`)

    // The file is read again, and B's flag has the tree looked over.
    write_file("in/2000-01-05/x/b", "Notice: A1\n{latest}Notice: B\n{long_ago}")
    _ = interrupt_each_disk_call(70, () => wait(900ms), change)
    expect next_list(watcher) == last_list(run_command("--once in").stdout)
    expect watcher.stderr().count(`notice="A1"`) == changes_before
  })
}

test "a move between dated folders raises no flag in passing, whenever it comes" with scenarios {
  set_time_limit(120s)
  (from, to) = each(("05/x/b", "04/b"), ("05/x/b", "06/b"), ("05/x", "04/x"))
  check_flag_holds_through(() => move("2000-01-{from}", "2000-01-{to}"))
}

test "a move raises no flag while other changes have the tree looked over again" with scenarios {
  set_time_limit(120s)
  while_watching(watcher => {
    write_file("in/2000-01-05/b", "Notice: A1\n{far_ahead}")
    write_file("in/2000-01-03/c", "Notice: C\n{long_ago}")
    write_file("in/2000-01-04/c", "Notice: C\n{far_ahead}")
    write_file("in/2000-01-06/e", "Notice: E\n{far_ahead}")
    wait(3.5s)

    // B's flag has the tree looked over, and that finds a removal which the watch wasn't told of.
    _ = main_host().edit_disk(disk => disk.files.swap_remove("in/2000-01-04/c"))
    write_file("in/2000-01-03/b", "Notice: B\n{long_ago}")
    (to, is_replaced) = each(("03/d", false), ("06/d", false), ("06/d", true), ("06/e", false))
    _ = interrupt_each_disk_call(
      80,
      () => wait(900ms),
      () => {
        move("2000-01-05/b", "2000-01-{to}")
        if is_replaced { write_file("in/2000-01-05/b", "Notice: D\n{far_ahead}") }
      },
    )

    wait(3s)
    expect watcher.stderr().count(`flag raised notice="A1"`) == 1
    expect watcher.stderr().contains(`flag raised notice="C"`)
  })
}

test "moving an extension that's open for writing raises no flag" with scenarios {
  while_watching(watcher => {
    write_file("in/2000-01-03/b", "Notice: A1\n{far_ahead}")
    as_sender(() => io.make_folders(in_tree("2000-01-04")))
    expect next_list(watcher).is_empty()

    as_sender(() => {
      file = io.open_to_write(in_tree("2000-01-03/b"))
      file.add("More to follow.\n")
      wait(each(0s, 3s))
      io.rename(in_tree("2000-01-03/b"), in_tree("2000-01-04/b"))
      wait(each(0s, 2m))
      expect next_list(watcher) == ["problem: 2000-01-04/b: it's still being written"]
      file.resize(0)
      file.write_at(0, "Notice: A7\n{far_ahead}")
    })

    expect next_list(watcher) == [a1_entry]
  })
}

test "a rewrite that begins just as the extension is read raises no flag" with scenarios {
  set_time_limit(120s)
  while_watching(watcher => {
    write_file("in/2000-01-03/b", "Notice: A1\n{far_ahead}")
    wait(3.5s)
    write_file("in/2000-01-03/b", "Notice: A1\n{far_ahead}More to follow.\n")
    as_sender(() => {
      (_, opened) = interrupt_each_disk_call(
        30,
        () => wait(900ms),
        () => {
          file = io.open_to_write(in_tree("2000-01-03/b")) catch e { panic("{e}") }
          file.resize(0) catch e { panic("{e}") }
          file
        },
      )

      wait(3s)
      if opened is some(file) { file.add("Notice: A1\n{far_ahead}") }
    })

    expect next_list(watcher).is_empty() and watcher.stderr().count("flag raised") == 1
  })
}
