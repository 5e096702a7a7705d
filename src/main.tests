// These tests run the real main on a simulated machine.
import file_details
import io
import sim
import system
import server/scenarios { HostProcess, main_host, run_command, start_command, wait, write_file }
import ./end_to_end/helpers {
  a1_chased, a1_entry, a1_to_chase, a1_until_noon, as_sender, count_lists, far_ahead, harbor,
  in_tree, interrupt_each_disk_call, last_list, list_at, move, next_list, no_access, noon, notice,
  set_mode, with_tree,
}
import ./model { Chase, Draft, File, Folder, Hour, Place, Run, Tree }

const chart = "%PDF-1.7\nA chart of the north lock.\n"

const lock_with_attachments: [(Str, Str)] = [
  ("2026-03-01/lock.txt", harbor + a1_until_noon + "The north lock is closed.\n"),
  ("2026-03-01/lock.pdf", chart),
  ("2026-03-01/lock.txt.sha256", "9f86d081884c7d65  lock.txt\n"),
]

const one_overdue = "1 overdue at 2026-03-05T12:00:00.000Z"
const lock_entry = "  A1  lapsed 2026-03-02T12:00:00Z  last mentioned in 2026-03-01/lock.txt"

test "attachments aren't listed or logged, but only with --attachment" with scenarios {
  with_tree(() => {
    options = "--attachment .pdf --attachment .sha256 --attachment .pdf"
    listed = list_at(noon, options, lock_with_attachments)
    expect listed.exit_code == 0 and listed.stdout.lines() == [one_overdue, lock_entry]
    expect listed.stderr.lines() is [line] and line.starts_with("warn: flag raised")

    plain = list_at(noon, "", [])
    expect plain.exit_code == 1
    expect plain.stdout.lines() == [
      one_overdue,
      lock_entry,
      "  problem: 2026-03-01/lock.pdf: it has no notices",
      "  problem: 2026-03-01/lock.txt.sha256: it has no notices",
    ]
  })
}

test "an attachment's ending never matches a folder's name" with scenarios {
  with_tree(() => {
    listed = list_at(noon, "--attachment .pdf", [
      ("2026-03-01/charts.pdf/b.txt", notice("B1", "03T12")),
      ("2026-03-01/charts.pdf/north.pdf", chart),
      ("2026-03-01/charts.pdf/key.txt", "Depths are in meters.\n"),
    ])
    expect listed.exit_code == 1
    expect listed.stdout.lines() == [
      one_overdue,
      "  B1  lapsed 2026-03-03T12:00:00Z  last mentioned in 2026-03-01/charts.pdf/b.txt",
      "  problem: 2026-03-01/charts.pdf/key.txt: it has no notices",
    ]
  })
}

test "--attachment takes a dot and at least one more character, with no slash" with scenarios {
  with_tree(() => {
    for ending in ["pdf", ".", "''", "./", ".pdf/", ".a/b", "*.pdf", "-x"] {
      refused = list_at(noon, "--attachment .sha256 --attachment {ending}", lock_with_attachments)
      expect refused.exit_code == 2 and refused.stdout.is_empty()
      expect refused.stderr.contains("--attachment")
    }

    for ending in [".c", "..", ".tar.gz", "'. '", ".é"] {
      expect run_command("--once --attachment {ending} in").exit_code == 0
    }
  })
}

test "a bulletin with an attachment's ending still counts, and so do its mistakes" with scenarios {
  with_tree(() => {
    listed = list_at(noon, "--attachment .pdf --attachment .txt", [
      ("2026-03-01/lock.txt", a1_until_noon + notice("B1", "02T12")),
      ("2026-03-02/cancel.pdf", "Notice: C1\nCancels: B1\n"),
      ("2026-03-02/slip.pdf", "Notice: D1\nEnds: soon\n"),
    ])
    expect listed.exit_code == 1
    expect listed.stdout.lines() == [
      one_overdue,
      lock_entry,
      "  problem: 2026-03-02/slip.pdf: line 2: expected a time such as 2027-01-07T18:00:00Z",
    ]
    expect listed == list_at(noon, "", [])
  })
}

test "--chased and --book accept --attachment, even for the book's own ending" with scenarios {
  with_tree(() => {
    for (path, contents) in lock_with_attachments[..2] { write_file("at/{path}", contents) }
    write_file("at/2026-03-01/upload.log", "2 files sent\n")
    write_file("at/2026-03-01/unsigned.pdf", "Sender:\n")
    options = "--book book.log --attachment .pdf --attachment .log"
    expect run_command("{options} --chased A1 --at 2026-03-05T09:00:00Z at")
      == scenarios.CommandResult { stdout: "chased A1\n" }

    listed = list_at(noon, options, [])
    expect listed.exit_code == 0
    expect listed.stdout.lines() == [
      "{one_overdue}, 0 to chase",
      "  waiting for Harbor Office:",
      "  {lock_entry}  chases 1, last 2026-03-05T09:00:00Z",
    ]
  })
}

test "an attachment's ending is plain text in either case, and holds all over the tree"
    with scenarios {
  with_tree(() => {
    listed = list_at(noon, "--attachment .pdf --attachment .TAR.gz --attachment '.*'", [
      lock_with_attachments[0],
      ("2026-03-01/LOCK.PDF", chart),
      ("2026-03-01/empty.pdf", ""),
      ("index.pdf", chart),
      ("2026-03-01/maps.tar.gz", "maps\n"),
      ("2026-03-01/maps.gz", "maps\n"),
      ("2026-03-01/lock.pdf.txt", chart),
      ("2026-03-01/lockpdf", chart),
    ])
    expect listed.exit_code == 1
    expect listed.stdout.lines() == [
      one_overdue,
      lock_entry,
      "  problem: 2026-03-01/lock.pdf.txt: it has no notices",
      "  problem: 2026-03-01/lockpdf: it has no notices",
      "  problem: 2026-03-01/maps.gz: it has no notices",
    ]
  })
}

// Runs a test while the tool watches the tree, and expects charts.
fn while_expecting_charts(scene: fn(HostProcess)) {
  with_tree(() => {
    write_file("in/2000-01-02/first.pdf", chart)
    watcher = start_command("--attachment .pdf in")
    expect next_list(watcher) == [a1_entry]
    scene(watcher)
  })
}

// Only the first list was printed, and only A1's flag was logged.
fn check_stayed_quiet(watcher: HostProcess) {
  expect next_list(watcher) == [a1_entry] and count_lists(watcher) == 1
  expect watcher.stderr().lines().size == 1
}

test "nothing is printed or logged as a chart is uploaded, moved and removed" with scenarios {
  while_expecting_charts(watcher => {
    path = each("2000-01-02/b.pdf", "2000-01-02/first.pdf", "b.pdf")
    as_sender(() => {
      file = io.open_to_write(in_tree(path))
      file.resize(0)
      wait(3s)
      file.add(chart)
      if each(true, false) {
        main_host().edit_disk(disk => { disk.user = 1000 })
      }

      wait(each(3s, 2m))
      expect run_command("--once --attachment .pdf in").exit_code == 0
      file.add(chart)
    })

    wait(3s)
    move(path, "2000-01-02/c.PDF")
    wait(3s)
    as_sender(() => io.remove(in_tree("2000-01-02/c.PDF")))
    check_stayed_quiet(watcher)
  })
}

test "a chart isn't shown if it's moved, removed or emptied just as it's read" with scenarios {
  set_time_limit(120s)
  while_expecting_charts(watcher => {
    wait(500ms)
    path = each("2000-01-02/b.pdf", "b.pdf", "2000-01-03/b.pdf")
    write_file("in/{path}", chart)
    change = each(0..=2)
    _ = interrupt_each_disk_call(
      40,
      () => wait(900ms),
      () => match change {
        0 => move(path, "2000-01-02/c.pdf")
        1 => as_sender(() => io.remove(in_tree(path)))
        else => as_sender(() => io.open_to_write(in_tree(path)).resize(0))
      },
    )

    check_stayed_quiet(watcher)
  })
}

test "what may be a bulletin that can't be read is shown, whatever its ending" with scenarios {
  while_expecting_charts(watcher => {
    cancellation = "Notice: X\nCancels: A1\n"
    for path in ["2000-01-02/denied.pdf", "misc/b.pdf"] { write_file("in/{path}", cancellation) }
    set_mode("2000-01-02/denied.pdf", no_access)
    as_sender(() => {
      file_details.make_symlink("elsewhere", in_tree("2000-01-02/link.pdf"))
      file = io.open_to_write(in_tree("2000-01-02/slow.pdf"))
      file.add(cancellation)
      expect next_list(watcher) == [
        a1_entry,
        "problem: 2000-01-02/denied.pdf: access is denied",
        "problem: 2000-01-02/link.pdf: it's a symbolic link, which isn't followed",
        "problem: 2000-01-02/slow.pdf: it's still being written",
        "problem: misc/b.pdf: it isn't in a dated folder",
      ]
      file.add("The lock is open.\n")
    })

    expect not next_list(watcher).has(a1_entry)
  })
}

test "a bulletin that's overwritten by a chart counts until the chart is closed" with scenarios {
  while_expecting_charts(watcher => {
    write_file("in/2000-01-03/b.pdf", "Notice: A1\n{far_ahead}")
    expect next_list(watcher).is_empty()
    as_sender(() => {
      file = io.open_to_write(in_tree("2000-01-03/b.pdf"))
      file.resize(0)
      expect next_list(watcher) == ["problem: 2000-01-03/b.pdf: it's still being written"]
      file.add(chart)
    })

    expect next_list(watcher) == [a1_entry]
  })
}

test "a bulletin with a chart's ending isn't hidden, whichever call to the disk fails"
    with scenarios {
  set_time_limit(120s)
  with_tree(() => {
    write_file("in/2000-01-02/b.pdf", "Notice: X\nCancels: A1\n")
    write_file("in/index.pdf", chart)
    calls_before = each(0..=80)
    failing: List<Int> = [calls_before, calls_before + each(1..=3)]
    main_host().edit_disk(disk => { disk.failing_calls = failing })
    listed = run_command("--once --attachment .pdf in")
    if calls_before == 80 {
      // So no call was left out.
      expect main_host().edit_disk(disk => disk.failing_calls.size) == 2
    }

    match listed.exit_code {
      0 => expect last_list(listed.stdout).is_empty()
      1 => expect last_list(listed.stdout).count(line => line.starts_with("problem: ")) == 1
      else => expect listed.exit_code == 2 and listed.stdout.is_empty()
    }
  })
}

test "a book that's kept inside the tree isn't an attachment, even a new one" with scenarios {
  with_tree(() => {
    (path, reason) =
      each(("book.log", "it isn't in a dated folder"), ("2000-01-02/book.log", "it has no notices"))
    write_file("in/upload.log", "2 files sent\n")
    options = "--book {each("in", "./in")}/{path} --attachment .log in"
    watcher = start_command(options)
    expect next_list(watcher) == a1_to_chase
    expect run_command("--chased A1 --at 2027-03-01T09:00:00Z {options}").exit_code == 0
    expect next_list(watcher) == a1_chased("waiting for") + ["problem: {path}: {reason}"]
  })
}

// A u8 chooses one of the files that are in the tree.
type Step =
  | drop(Place, File)
  | rewrite(u8, File)
  | set_time(u8, Bool)
  | rename(u8, Place)
  | link(u8, Place)
  | remove(u8)
  | move_folder(u8, Folder)
  | remove_folder(u8)
  | set_clock(Hour)
  | restart
  | write_book(BookLines)
  | record(model.Id)

// None stands for a bad line.
type BookLines = List<(model.Id, Hour, Bool)?> where it.size <= 5

// If a step's Bool is true, the next step comes before the watcher has looked.
type Steps = List<(Step, Bool)> where it.size <= 24

fn write_in_place(path: Path, file: File) {
  opened = io.open_to_write(path)
  opened.resize(0)
  opened.add(file.text())
  file_details.set_metadata(opened, modified: system.FileTime.from_seconds(Int(file.is_newer)))
}

// Changes the machine's tree and the model's alike, and returns the places that changed.
fn change_tree(edit tree: Tree, step: Step) -> List<Place> {
  if step is :drop(place, file) {
    write_in_place("upload", file)
    io.make_folders(in_tree(place.folder.path))
    io.rename("upload", in_tree(place.path()))
    tree.places[place] = tree.files.size
    tree.files.push(file)
    return [place]
  }

  places = tree.sorted_places()
  if places.is_empty() { return [] }
  :rewrite(n, _)
    | :set_time(n, _)
    | :rename(n, _)
    | :link(n, _)
    | :remove(n)
    | :move_folder(n, _)
    | :remove_folder(n) = step else return []
  from = places[Int(n) % places.size]
  position = tree.places.get(from) else panic("it was just listed")
  neighbors = places.filter(place => place.folder == from.folder)
  match step {
    :rewrite(_, file) => {
      write_in_place(in_tree(from.path()), file)
      tree.files[position] = file
      places.filter(place => tree.places.get(place) == position)
    }
    :set_time(_, is_newer) => {
      modified = system.FileTime.from_seconds(Int(is_newer))
      file_details.set_times(in_tree(from.path()), modified, modified)
      tree.files[position].is_newer = is_newer
      places.filter(place => tree.places.get(place) == position)
    }
    // Renaming one link over another to the same file does nothing.
    :rename(_, to) if tree.places.get(to) != position => {
      io.make_folders(in_tree(to.folder.path))
      io.rename(in_tree(from.path()), in_tree(to.path()))
      tree.places.swap_remove(from)
      tree.places[to] = position
      [from, to]
    }
    :link(_, to) if not places.has(to) => {
      io.make_folders(in_tree(to.folder.path))
      file_details.make_hard_link(in_tree(from.path()), in_tree(to.path()))
      tree.places[to] = position
      [to]
    }
    :remove(_) => {
      io.remove(in_tree(from.path()))
      tree.places.swap_remove(from)
      [from]
    }
    :move_folder(_, folder) if not places.any(place => place.folder == folder) => {
      io.make_folders(in_tree(folder.path))
      io.rename(in_tree(from.folder.path), in_tree(folder.path))
      for place in neighbors {
        moved = tree.places.swap_remove(place) else panic("it was just listed")
        tree.places[Place { ..place, folder }] = moved
      }

      neighbors + neighbors.map(place => Place { ..place, folder })
    }
    :remove_folder(_) => {
      io.remove_tree(in_tree(from.folder.path))
      tree.places.retain((place, _) => place.folder != from.folder)
      neighbors
    }
    else => []
  }
}

fn write_book(edit tree: Tree, lines: BookLines) {
  tree.book = lines.map(line => if line is some((id, hour, is_late)) {
    :chase(Chase { id, hour, is_late })
  } else {
    :bad
  })

  as_sender(() => io.save("book.txt", tree.book.map(line => line.text()).join("")))
}

// Records a chase a quarter of an hour ago, when the same notices were overdue as now.
fn record_chase(edit tree: Tree, id: model.Id, hour: Hour) {
  chase = Chase { id, hour: hour - 1, is_late: true }
  run = run_command("--book book.txt --chased {id.text} --at {chase.time()} in")
  if Run.start(tree, hour, true).is_flagged(id) and not tree.book.has(:bad) {
    expect run == scenarios.CommandResult { stdout: "chased {id.text}\n" }
    tree.book.push(:chase(chase))
  } else {
    expect run.exit_code == 2 and run.stdout.is_empty()
  }

  expect (scenarios.read_file("book.txt") else "") == tree.book.map(line => line.text()).join("")
}

// Returns every list that was printed, without the time in its heading.
fn all_lists(output: Str) -> List<List<Text>> {
  var lists = List<List<Text>>()
  for line in output.lines() {
    if line.starts_with("  ") {
      lists[lists.size - 1].push(line)
    } else {
      (count, rest) = line.cut_text(" at 2027-03-01T")
      lists.push([count + (rest?.cut('Z').1 else panic("a heading has the time"))])
    }
  }

  lists
}

// Returns the notice's entry in the last list, without its chain.
fn end_and_file(output: Str, id: model.Id) -> Text? {
  entry = try last_list(output).first_where(line => line.trim().starts_with("{id.text}  lapsed "))
  entry.split_text("  ").filter(part => not part.starts_with("replaces ")).join("  ")
}

// Takes the steps, and calls `compare` whenever the watcher has had time to notice them.
fn follow_with_model(
  steps: [(Step, Bool)],
  has_book: Bool,
  expects_charts: Bool = false,
  compare: fn(HostProcess, Run),
) {
  var arguments: Text = if has_book { "--book book.txt --wait 1 in" } else { "in" }
  if expects_charts { arguments.add(" --attachment .pdf") }
  scenarios.run(main, autostart: false, () => {
    as_sender(() => io.make_folders("in"))
    scenarios.move_clock(3h)
    var tree = Tree {}, hour: Hour = 12, watcher = start_command(arguments)
    var run = Run.start(tree, hour, has_book, expects_charts), changed = List<Place>()
    wait(1.5s)
    for (step, is_hurried) in steps {
      match step {
        :set_clock(to) => {
          scenarios.move_clock(1h * (to - hour))
          hour = to
        }
        :restart => {
          watcher.signal(:kill)
          watcher = start_command(arguments)
          run = Run.start(tree, hour, has_book, expects_charts)
          changed.clear()
          wait(1.5s)
        }
        :write_book(lines) => write_book(edit tree, lines)
        :record(id) => record_chase(edit tree, id, hour)
        else => as_sender(() => changed.extend(change_tree(edit tree, step)))
      }

      // A file's other names are found from the rewritten one, so that has to stay for the round.
      if is_hurried and step is not :rewrite(_, _) | :set_time(_, _) { continue }
      wait(2s)
      run.catch_up(tree, replace(edit changed, []), hour)
      compare(watcher, run)

      // A new run knows only what's in the tree now.
      once = run_command("--once {arguments}")
      fresh = Run.start(tree, hour, has_book, expects_charts)
      expect all_lists(once.stdout) == fresh.lists and once.stderr == fresh.log
      expect once.exit_code == Int(fresh.lists[0].any(line => line.starts_with("  problem: ")))

      // But it agrees with the watcher on each notice there that isn't closed.
      for id in run.unclosed_in_tree() {
        expect end_and_file(watcher.stdout(), id) == end_and_file(once.stdout, id)
      }
    }
  })
}

// Drawn steps seldom build these from an empty tree.
type Opening = empty | chain | circle | tie | outranked

fn Opening.steps(self) -> List<(Step, Bool)> {
  a = Draft { id: :a, ends: 10, note: none }
  b = Draft { id: :b, ends: 11, note: (:replaces, :a) }
  c = Draft { id: :c, ends: 10, note: (:replaces, :b) }
  drafts: List<Draft> = match self {
    :empty => []
    :chain => [c, b, a]
    :circle => [Draft { ..a, note: (:replaces, :b) }, b]
    :tie | :outranked => [Draft { ..a, ends: 11 }, a]
  }

  List.filled_by(drafts.size, at => {
    place = Place { folder: :second, name: model.FileName.all[2 - at] }
    (
      Step.drop(place, File { drafts: [drafts[at]], is_newer: self is :outranked and at == 1 }),
      false,
    )
  })
}

test "all that's printed and logged matches a plain model" (opening: Opening, steps: Steps)
    with scenarios {
  set_time_limit(120s)

  // A round that ended partway through a step would rightly print one more list. So here the steps
  // take no time, and come in the middle of a round.
  sim.set_max_delay(0ms)
  follow_with_model(opening.steps() + steps, false, (watcher, run) => {
    expect all_lists(watcher.stdout()) == run.lists
    expect watcher.stderr() == run.log
  })
}

test "all that's printed, logged and recorded with a book matches the model" (
  files: [File; 3],
  lines: BookLines,
  steps: Steps,
) with scenarios {
  set_time_limit(120s)
  sim.set_max_delay(0ms)

  // Each notice starts out overdue, so that there's something to group and to chase.
  opening = List.filled_by(3, at => {
    place = Place { folder: :first, name: model.FileName.all[at] }
    draft = Draft { id: model.Id.all[at], ends: 10 + Int(files[at].is_newer), note: none }
    (Step.drop(place, File { ..files[at], drafts: [draft] }), true)
  })

  follow_with_model(opening + [(:write_book(lines), false)] + steps, true, (watcher, run) => {
    expect all_lists(watcher.stdout()) == run.lists
    expect watcher.stderr() == run.log
  })
}

test "shared identifiers match the model as two senders' files come, change and go" (
  places: [Place; 4],
  steps: Steps,
) with scenarios {
  set_time_limit(120s)
  sim.set_max_delay(0ms)

  // The senders take turns to give one notice.
  opening = List.filled_by(4, at => {
    drafts: List<Draft> = [Draft { id: :a, ends: 10 + at % 3, note: none }]
    file = File { drafts, is_newer: at < 2, senders: [model.Sender.all[at % 2]] }
    (Step.drop(places[at], file), false)
  })

  follow_with_model(opening + steps, true, (watcher, run) => {
    expect all_lists(watcher.stdout()) == run.lists
    expect watcher.stderr() == run.log
  })
}

test "the list settles on the model's when the disk takes time" (steps: Steps) with scenarios {
  set_time_limit(120s)
  follow_with_model(steps.map(((step, _)) => (step, false)), false, (watcher, run) => {
    expect all_lists(watcher.stdout()).last() == run.lists.last()
  })
}

test "all that's printed and logged with --attachment matches the model" (
  has_book: Bool,
  folder: Folder,
  steps: Steps,
) with scenarios {
  set_time_limit(120s)
  sim.set_max_delay(0ms)

  // The steps then have a chart to rename, link and rewrite as a bulletin.
  first = Step.drop(Place { folder, name: :z }, File { drafts: [], is_newer: false })
  follow_with_model(
    [(first, false)] + steps,
    has_book,
    expects_charts: true,
    compare: (watcher, run) => {
      expect all_lists(watcher.stdout()) == run.lists
      expect watcher.stderr() == run.log
    },
  )
}
