// Drawn sequences of changes, whose every list and log line is compared with model.tests.
import file_details
import io
import sim
import system
import server/scenarios { HostProcess, run_command, start_command, wait }
import ../main
import ./helpers { as_sender, in_tree, last_list }
import ./model { Chase, Draft, File, Folder, Hour, Place, Run, Tree }

// A u8 chooses one of the files that are in the tree.
type Step =
  | drop(Place, File)
  | rewrite(u8, File)
  | set_time(u8, Bool)
  | rename(u8, Place)
  | link(u8, Place)
  | remove(u8)
  | move_folder(u8, Folder)
  | remove_folder(u8)
  | set_clock(Hour)
  | restart
  | write_book(BookLines)
  | record(model.Id)

// None stands for a bad line.
type BookLines = List<(model.Id, Hour, Bool)?> where it.size <= 5

// If a step's Bool is true, the next step comes before the watcher has looked.
type Steps = List<(Step, Bool)> where it.size <= 24

fn write_in_place(path: Path, file: File) {
  opened = io.open_to_write(path)
  opened.resize(0)
  opened.add(file.text())
  file_details.set_metadata(opened, modified: system.FileTime.from_seconds(Int(file.is_newer)))
}

// Changes the machine's tree and the model's alike, and returns the places that changed.
fn change_tree(edit tree: Tree, step: Step) -> List<Place> {
  if step is :drop(place, file) {
    write_in_place("upload", file)
    io.make_folders(in_tree(place.folder.path))
    io.rename("upload", in_tree(place.path()))
    tree.places[place] = tree.files.size
    tree.files.push(file)
    return [place]
  }

  places = tree.sorted_places()
  if places.is_empty() { return [] }
  :rewrite(n, _)
    | :set_time(n, _)
    | :rename(n, _)
    | :link(n, _)
    | :remove(n)
    | :move_folder(n, _)
    | :remove_folder(n) = step else return []
  from = places[Int(n) % places.size]
  position = tree.places.get(from) else panic("it was just listed")
  neighbors = places.filter(place => place.folder == from.folder)
  match step {
    :rewrite(_, file) => {
      write_in_place(in_tree(from.path()), file)
      tree.files[position] = file
      places.filter(place => tree.places.get(place) == position)
    }
    :set_time(_, is_newer) => {
      modified = system.FileTime.from_seconds(Int(is_newer))
      file_details.set_times(in_tree(from.path()), modified, modified)
      tree.files[position].is_newer = is_newer
      places.filter(place => tree.places.get(place) == position)
    }
    // Renaming one link over another to the same file does nothing.
    :rename(_, to) if tree.places.get(to) != position => {
      io.make_folders(in_tree(to.folder.path))
      io.rename(in_tree(from.path()), in_tree(to.path()))
      tree.places.swap_remove(from)
      tree.places[to] = position
      [from, to]
    }
    :link(_, to) if not places.has(to) => {
      io.make_folders(in_tree(to.folder.path))
      file_details.make_hard_link(in_tree(from.path()), in_tree(to.path()))
      tree.places[to] = position
      [to]
    }
    :remove(_) => {
      io.remove(in_tree(from.path()))
      tree.places.swap_remove(from)
      [from]
    }
    :move_folder(_, folder) if not places.any(place => place.folder == folder) => {
      io.make_folders(in_tree(folder.path))
      io.rename(in_tree(from.folder.path), in_tree(folder.path))
      for place in neighbors {
        moved = tree.places.swap_remove(place) else panic("it was just listed")
        tree.places[Place { ..place, folder }] = moved
      }

      neighbors + neighbors.map(place => Place { ..place, folder })
    }
    :remove_folder(_) => {
      io.remove_tree(in_tree(from.folder.path))
      tree.places.retain((place, _) => place.folder != from.folder)
      neighbors
    }
    else => []
  }
}

fn write_book(edit tree: Tree, lines: BookLines) {
  tree.book = lines.map(line => if line is some((id, hour, is_late)) {
    :chase(Chase { id, hour, is_late })
  } else {
    :bad
  })

  as_sender(() => io.save("book.txt", tree.book.map(line => line.text()).join("")))
}

// Records a chase a quarter of an hour ago, when the same notices were overdue as now.
fn record_chase(edit tree: Tree, id: model.Id, hour: Hour) {
  chase = Chase { id, hour: hour - 1, is_late: true }
  run = run_command("--book book.txt --chased {id.text} --at {chase.time()} in")
  if Run.start(tree, hour, true).is_flagged(id) and not tree.book.has(:bad) {
    expect run == scenarios.CommandResult { stdout: "chased {id.text}\n" }
    tree.book.push(:chase(chase))
  } else {
    expect run.exit_code == 2 and run.stdout.is_empty()
  }

  expect (scenarios.read_file("book.txt") else "") == tree.book.map(line => line.text()).join("")
}

// Returns every list that was printed, without the time in its heading.
fn all_lists(output: Str) -> List<List<Text>> {
  var lists = List<List<Text>>()
  for line in output.lines() {
    if line.starts_with("  ") {
      lists[lists.size - 1].push(line)
    } else {
      (count, rest) = line.cut_text(" at 2027-03-01T")
      lists.push([count + (rest?.cut('Z').1 else panic("a heading has the time"))])
    }
  }

  lists
}

// Returns the notice's entry in the last list, without its chain.
fn end_and_file(output: Str, id: model.Id) -> Text? {
  entry = try last_list(output).first_where(line => line.trim().starts_with("{id.text}  lapsed "))
  entry.split_text("  ").filter(part => not part.starts_with("replaces ")).join("  ")
}

// Takes the steps, and calls `compare` whenever the watcher has had time to notice them.
fn follow_with_model(
  steps: [(Step, Bool)],
  has_book: Bool,
  expects_charts: Bool = false,
  compare: fn(HostProcess, Run),
) {
  var arguments: Text = if has_book { "--book book.txt --wait 1 in" } else { "in" }
  if expects_charts { arguments.add(" --attachment .pdf") }
  scenarios.run(main.main, autostart: false, () => {
    as_sender(() => io.make_folders("in"))
    scenarios.move_clock(3h)
    var tree = Tree {}, hour: Hour = 12, watcher = start_command(arguments)
    var run = Run.start(tree, hour, has_book, expects_charts), changed = List<Place>()
    wait(1.5s)
    for (step, is_hurried) in steps {
      match step {
        :set_clock(to) => {
          scenarios.move_clock(1h * (to - hour))
          hour = to
        }
        :restart => {
          watcher.signal(:kill)
          watcher = start_command(arguments)
          run = Run.start(tree, hour, has_book, expects_charts)
          changed.clear()
          wait(1.5s)
        }
        :write_book(lines) => write_book(edit tree, lines)
        :record(id) => record_chase(edit tree, id, hour)
        else => as_sender(() => changed.extend(change_tree(edit tree, step)))
      }

      // A file's other names are found from the rewritten one, so that has to stay for the round.
      if is_hurried and step is not :rewrite(_, _) | :set_time(_, _) { continue }
      wait(2s)
      run.catch_up(tree, replace(edit changed, []), hour)
      compare(watcher, run)

      // A new run knows only what's in the tree now.
      once = run_command("--once {arguments}")
      fresh = Run.start(tree, hour, has_book, expects_charts)
      expect all_lists(once.stdout) == fresh.lists and once.stderr == fresh.log
      expect once.exit_code == Int(fresh.lists[0].any(line => line.starts_with("  problem: ")))

      // But it agrees with the watcher on each notice there that isn't closed.
      for id in run.unclosed_in_tree() {
        expect end_and_file(watcher.stdout(), id) == end_and_file(once.stdout, id)
      }
    }
  })
}

// Drawn steps seldom build these from an empty tree.
type Opening = empty | chain | circle | tie | outranked

fn Opening.steps(self) -> List<(Step, Bool)> {
  a = Draft { id: :a, ends: 10, note: none }
  b = Draft { id: :b, ends: 11, note: (:replaces, :a) }
  c = Draft { id: :c, ends: 10, note: (:replaces, :b) }
  drafts: List<Draft> = match self {
    :empty => []
    :chain => [c, b, a]
    :circle => [Draft { ..a, note: (:replaces, :b) }, b]
    :tie | :outranked => [Draft { ..a, ends: 11 }, a]
  }

  List.filled_by(drafts.size, at => {
    place = Place { folder: :second, name: model.FileName.all[2 - at] }
    (
      Step.drop(place, File { drafts: [drafts[at]], is_newer: self is :outranked and at == 1 }),
      false,
    )
  })
}

test "all that's printed and logged matches a plain model" (opening: Opening, steps: Steps)
    with scenarios {
  set_time_limit(120s)

  // A round that ended partway through a step would rightly print one more list. So here the steps
  // take no time, and come in the middle of a round.
  sim.set_max_delay(0ms)
  follow_with_model(opening.steps() + steps, false, (watcher, run) => {
    expect all_lists(watcher.stdout()) == run.lists
    expect watcher.stderr() == run.log
  })
}

test "all that's printed, logged and recorded with a book matches the model" (
  files: [File; 3],
  lines: BookLines,
  steps: Steps,
) with scenarios {
  set_time_limit(120s)
  sim.set_max_delay(0ms)

  // Each notice starts out overdue, so that there's something to group and to chase.
  opening = List.filled_by(3, at => {
    place = Place { folder: :first, name: model.FileName.all[at] }
    draft = Draft { id: model.Id.all[at], ends: 10 + Int(files[at].is_newer), note: none }
    (Step.drop(place, File { ..files[at], drafts: [draft] }), true)
  })

  follow_with_model(opening + [(:write_book(lines), false)] + steps, true, (watcher, run) => {
    expect all_lists(watcher.stdout()) == run.lists
    expect watcher.stderr() == run.log
  })
}

test "shared identifiers match the model as two senders' files come, change and go" (
  places: [Place; 4],
  steps: Steps,
) with scenarios {
  set_time_limit(120s)
  sim.set_max_delay(0ms)

  // The senders take turns to give one notice.
  opening = List.filled_by(4, at => {
    drafts: List<Draft> = [Draft { id: :a, ends: 10 + at % 3, note: none }]
    file = File { drafts, is_newer: at < 2, senders: [model.Sender.all[at % 2]] }
    (Step.drop(places[at], file), false)
  })

  follow_with_model(opening + steps, true, (watcher, run) => {
    expect all_lists(watcher.stdout()) == run.lists
    expect watcher.stderr() == run.log
  })
}

test "all that's printed and logged with --attachment matches the model" (
  has_book: Bool,
  folder: Folder,
  steps: Steps,
) with scenarios {
  set_time_limit(120s)
  sim.set_max_delay(0ms)

  // The steps then have a chart to rename, link and rewrite as a bulletin.
  first = Step.drop(Place { folder, name: :z }, File { drafts: [], is_newer: false })
  follow_with_model(
    [(first, false)] + steps,
    has_book,
    expects_charts: true,
    compare: (watcher, run) => {
      expect all_lists(watcher.stdout()) == run.lists
      expect watcher.stderr() == run.log
    },
  )
}

test "the list settles on the model's when the disk takes time" (steps: Steps) with scenarios {
  set_time_limit(120s)
  follow_with_model(steps.map(((step, _)) => (step, false)), false, (watcher, run) => {
    expect all_lists(watcher.stdout()).last() == run.lists.last()
  })
}
