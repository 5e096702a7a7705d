// A file that has gone hides no overdue notice, and one that's only unreadable hasn't gone.
import file_details
import io
import server/scenarios { main_host, run_command, wait, write_file }
import ./helpers {
  Spot, a1_entry, as_sender, far_ahead, in_tree, last_list, move, next_list, no_access,
  private_file, private_folder, set_mode, usual_file, while_watching,
}

test "an extension that's taken out of the tree raises the flag again" with scenarios {
  while_watching(watcher => {
    write_file("in/2000-01-03/x/b", "Notice: A1\n{far_ahead}")
    expect next_list(watcher).is_empty()

    match each(0..=6) {
      0 => write_file("in/2000-01-03/x/b", "Notice: A7\n{far_ahead}")
      1 => as_sender(() => io.remove(in_tree("2000-01-03/x/b")))
      2 => move("2000-01-03/x/b", "2000-01-03/x/b.tmp")
      3 => as_sender(() => io.rename(in_tree("2000-01-03"), "archive"))
      4 => as_sender(() => {
        io.remove(in_tree("2000-01-03/x/b"))
        io.make_folders(in_tree("2000-01-03/x/b"))
      })
      5 => as_sender(() => {
        io.rename(in_tree("2000-01-03/x"), in_tree("2000-01-03/.x"))
        io.make_folders(in_tree("2000-01-03/x"))
      })
      else => {
        // The watch isn't told of this.
        _ = main_host().edit_disk(disk => disk.files.swap_remove("in/2000-01-03/x/b"))
        wait(1m)
      }
    }

    expect next_list(watcher) == [a1_entry]
  })
}

test "an extension that gives way to a symbolic link or a mistake raises the flag again"
    with scenarios {
  while_watching(watcher => {
    write_file("in/2000-01-03/x/b", "Notice: A1\n{far_ahead}")
    expect next_list(watcher).is_empty()

    if each("2000-01-03/x/b", "2000-01-03/x", "2000-01-03", none) is some(path) {
      as_sender(() => {
        io.rename(in_tree(path), "archive")
        file_details.make_symlink("elsewhere", in_tree(path))
      })
    } else {
      write_file("in/2000-01-03/x/b", "Notice: A1\n {far_ahead}")
    }

    expect next_list(watcher) is [entry, problem]
      and entry == a1_entry
      and problem.starts_with("problem: 2000-01-03")
  })
}

test "deleting an extension raises the flag after its folder was archived behind a link"
    with scenarios {
  while_watching(watcher => {
    write_file("in/2000-01-03/b", "Notice: A1\n{far_ahead}")
    expect next_list(watcher).is_empty()

    as_sender(() => {
      file = io.open_to_write(in_tree("2000-01-03/b"))
      wait(3s)
      file.add("More to follow.\n")
      wait(3s)
      io.make_folders(in_tree("archive"))
      io.rename(in_tree("2000-01-03"), in_tree("archive/2000-01-03"))
      file_details.make_symlink("archive/2000-01-03", in_tree("2000-01-03"))
      wait(3s)
      file.close()
    })

    link = "problem: 2000-01-03: it isn't in a dated folder"
    expect next_list(watcher) == [link]
    as_sender(() => io.remove(in_tree("archive/2000-01-03/b")))
    expect next_list(watcher) == [a1_entry, link] and watcher.stderr().count("flag raised") == 2
  })
}

test "an extension whose name is taken by something unreadable raises the flag again"
    with scenarios {
  while_watching(watcher => {
    write_file("in/2000-01-03/x/b", "Notice: A1\n{far_ahead}")
    expect next_list(watcher).is_empty()

    (path, is_open) =
      each(("2000-01-03/x/b", true), ("2000-01-03/x/b", false), ("2000-01-03/x", false))
    as_sender(() => {
      if each(true, false) {
        io.rename(in_tree(path), "away")
      } else {
        io.remove_tree(in_tree(path))
      }

      io.make_folders(in_tree("2000-01-03/x"))
      file = io.open_to_write(in_tree("2000-01-03/x/b"))
      if not is_open { file_details.chmod(in_tree(path), no_access) }
      reason = if is_open { "it's still being written" } else { "access is denied" }
      expect next_list(watcher) == [a1_entry, "problem: {path}: {reason}"]
      file.add("The file was open until now.\n")
    })
  })
}

test "removing an extension raises the flag, though it's open under an earlier name"
    with scenarios {
  while_watching(watcher => {
    write_file("in/2000-01-03/b", "Notice: A1\n{far_ahead}")
    as_sender(() => {
      io.make_folders(in_tree("2000-01-01"))
      file_details.make_hard_link(in_tree("2000-01-03/b"), in_tree("2000-01-01/b"))
      expect next_list(watcher).is_empty()

      file = io.open_to_write(in_tree("2000-01-01/b"))
      file_details.chmod(in_tree("2000-01-01/b"), private_file)
      wait(3s)
      later = in_tree("2000-01-03/b")
      if each(true, false) { io.remove(later) } else { io.rename(later, "away") }
      expect next_list(watcher) == [a1_entry, "problem: 2000-01-01/b: it's still being written"]
      file.add("The file was open until now.\n")
    })
  })
}

test "an extension that can't be read just now counts as it was last read" with scenarios {
  while_watching(watcher => {
    write_file("in/2000-01-03/x/b", "Notice: A1\n{far_ahead}")
    expect next_list(watcher).is_empty()

    path = each("2000-01-03/x/b", "2000-01-03/x", "2000-01-03")
    set_mode(path, no_access)

    // This has the folder above read again too.
    if path != "2000-01-03" and each(true, false) { set_mode("2000-01-03", private_folder) }
    wait(2m)
    expect next_list(watcher) == ["problem: {path}: access is denied"]

    set_mode(path, private_folder)
    as_sender(() => io.rename(in_tree("2000-01-03"), "archive"))
    expect next_list(watcher) == [a1_entry]
  })
}

type Leftover = nothing | link | pipe | file | folder

// Each is done to a folder, or to the extension of A1 in it.
type Upheaval = extend(Spot) | open(Spot) | remove(Spot) | archive(Spot, Leftover) | close_all

// If a step's Bool is true, the next step comes before the watcher has looked.
type Upheavals = List<(Upheaval, Bool)> where it.size <= 8

fn Upheaval.apply(self, number: Int, edit open_files: List<io.File>) {
  match self {
    :extend(spot) => {
      io.make_folders(in_tree(spot.path))
      io.save(in_tree("{spot.path}/b"), "Notice: A1\n{far_ahead}")
    }
    :open(spot) => {
      file = io.open_to_write(in_tree("{spot.path}/b"))
      file.add("More to follow.\n")
      open_files.push(file)
    }
    :remove(spot) => io.remove(in_tree("{spot.path}/b"))
    :archive(spot, leftover) => {
      path = in_tree(spot.path)
      io.rename(path, in_tree("archive/2000-01-05/{number}"))
      match leftover {
        :nothing => {}
        :link => file_details.make_symlink("elsewhere", path)
        :pipe => file_details.make_pipe(path, usual_file)
        :file => io.save(path, "This has been archived.\n")
        :folder => io.make_folders(path)
      }
    }
    :close_all => open_files.clear()
  }
}

test "the list settles on a new run's, whatever takes a folder's place" (
  opened: Spot,
  steps: Upheavals,
  is_archive_kept: Bool,
) with scenarios {
  set_time_limit(120s)
  while_watching(watcher => {
    opening = Spot.all.map(spot => (Upheaval.extend(spot), spot is not :other))
    as_sender(() => {
      io.make_folders(in_tree("archive/2000-01-05"))
      var open_files = List<io.File>()
      for number, (step, is_hurried) in opening + [(:open(opened), false)] + steps {
        // An earlier step may have taken away what this one needs.
        step.apply(number, edit open_files) catch _ {}
        if not is_hurried { wait(2s) }
      }

      open_files.clear()
      if not is_archive_kept { io.remove_tree(in_tree("archive")) }
    })

    expect next_list(watcher) == last_list(run_command("--once in").stdout)
  })
}
