// A folder that was denied is watched again once it's allowed.
import file_details
import io
import sim
import server/scenarios { main_host, run_command, wait, write_file }
import ./helpers {
  Spot, a1_entry, as_sender, in_tree, last_list, long_ago, move, next_list, no_access, set_mode,
  usual_folder, while_watching,
}

// Changes the files as their owner would, who isn't denied when the watcher is. It takes no time.
fn as_owner(change: fn() fails io.Error) {
  sim.set_max_delay(0ms)
  main_host().edit_disk(disk => { disk.ignores_modes = true })
  as_sender(change)
  main_host().edit_disk(disk => { disk.ignores_modes = false })
}

test "a folder that was made while its parent was denied is watched like any other" with scenarios {
  while_watching(watcher => {
    write_file("in/s/2000-01-02/a", "Notice: A2\n{long_ago}Notice: A3\n{long_ago}")
    expect next_list(watcher).size == 3
    set_mode("s", no_access)
    as_owner(() => file_details.make_folder(in_tree("s/2000-01-03"), usual_folder, durable: false))
    wait(each(100ms, 2s))
    set_mode("s", usual_folder)
    wait(3s)

    for n in 1..=3 {
      write_file("in/s/2000-01-03/c", "Notice: C{n}\nCancels: A{n}\n")
      expect next_list(watcher).size == 3 - n
    }
  })
}

test "a folder that was moved over another while their parent was denied is watched"
    with scenarios {
  while_watching(watcher => {
    as_sender(() => {
      for path in ["s/2000-01-03", "2000-01-04"] { io.make_folders(in_tree(path)) }
    })

    wait(3s)
    set_mode("s", no_access)
    as_owner(() => io.rename(in_tree("2000-01-04"), in_tree("s/2000-01-03"), durable: false))
    wait(each(100ms, 2s))
    set_mode("s", usual_folder)
    wait(3s)
    write_file("in/s/2000-01-03/c", "Notice: X\nCancels: A1\n")
    expect next_list(watcher).is_empty()
  })
}

test "watching a once-denied folder doesn't have another user's open file read" with scenarios {
  while_watching(watcher => {
    as_sender(() => {
      io.make_folders(in_tree("s"))
      file = io.open_to_write(in_tree("2000-01-02/slow"))
      file.add("Notice: X\nCancels: A1\n")
      wait(1s)
      set_mode("s", no_access)
      as_owner(() => io.make_folders(in_tree("s/2000-01-03"), durable: false))
      wait(2s)
      set_mode("s", usual_folder)
      main_host().edit_disk(disk => { disk.user = 1000 })
      expect next_list(watcher) == [a1_entry, "problem: 2000-01-02/slow: it's still being written"]
      file.add("The file was open until now.\n")
    })
  })
}

type Denial = deny(Spot) | allow(Spot) | make(Spot) | move(Spot, Spot)
type Denials = List<(Denial, Bool)> where it.size <= 8

test "a file is read at once in any folder, whatever was done while others were denied" (
  denied: Bool,
  steps: Denials,
) with scenarios {
  set_time_limit(120s)
  while_watching(watcher => {
    opening = [
      (Denial.make(:sender), false),
      (if denied { Denial.deny(:sender) } else { :make(:night) }, false),
    ]
    for (step, is_hurried) in opening + steps {
      // An earlier step may have taken away what this one needs.
      as_owner(() => match step {
        :deny(spot) => file_details.chmod(in_tree(spot.path), no_access) catch _ {}
        :allow(spot) => file_details.chmod(in_tree(spot.path), usual_folder) catch _ {}
        :make(spot) => io.make_folders(in_tree(spot.path), durable: false)
        :move(from, to) => io.rename(
          in_tree(from.path),
          in_tree(to.path),
          durable: false,
        ) catch _ {}
      })

      wait(if is_hurried { 10ms } else { 2s })
    }

    // Only the modes that were changed are put back, since that's reported to the watch.
    var folders = List<Text>()
    as_owner(() => {
      for entry in io.walk("in", enter: _ => true) {
        if entry.stat.kind is not :folder { continue }
        folders.push(entry.name)
        if file_details.metadata(in_tree(entry.name), false)?.mode == no_access {
          file_details.chmod(in_tree(entry.name), usual_folder)
        }
      }
    })

    // A new problem, unlike a new flag, doesn't have the tree looked over.
    wait(3s)
    for folder in folders { write_file("in/{folder}/empty", "") }
    expect next_list(watcher) == last_list(run_command("--once in").stdout)
  })
}
