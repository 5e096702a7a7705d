// Decides which files have gone, once a reading has been through all that changed.
part of inbox

// What one reading has found so far, and the moves that came before it.
type Findings {
  moves: Moves,
  has_read_any: Bool = false,
  has_replaced_any: Bool = false,
  // Every file that it listed.
  paths: Set<Text> = Set(),
  // The files that it missed, and those that gave notices but couldn't be read again. Any of them
  // may have gone, or may only have moved or be unreadable.
  in_doubt: Set<Text> = Set(),
  // The plain files that have to be tried again, by device and inode.
  waiting: Map<(Int, Int), List<io.Entry>> = Map(),
}

fn Findings.note(edit self, file: io.Entry, outcome: Outcome) {
  @paths.add(file.name)
  match outcome {
    :added => @has_read_any = true
    :replaced => {
      @has_read_any = true
      @has_replaced_any = true
    }
    :in_doubt => {
      @in_doubt.add(file.name)
      @wait_for(file)
    }
    :retried => @wait_for(file)
    :refused => {}
  }
}

fn Findings.wait_for(edit self, file: io.Entry) {
  if file.stat.kind is not :file { return }
  @waiting.get_or_insert((file.stat.device, file.stat.inode), []).push(file)
}

// Returns the files that were once listed at or below `path`, and that aren't among `files`.
fn Inbox.missing_from(self, files: [io.Entry], path: Text) -> List<Text> {
  var below = @listed.iter()

  // The character after "/" is "0".
  if not path.is_empty() { below = below.at_least("{path}/").less_than("{path}0") }
  found = Set.of(files.map(file => file.name[..]))
  var missing = below.filter_map((name, _) => if found.has(name) { none } else { copy name })
  if @listed.has(path) and not found.has(path) { missing.push(path) }
  missing
}

// Withdraws those of the files in doubt that have gone, and returns false if none had a notice. One
// that's still in the tree, but can't yet be read, counts as it was last read.
fn Inbox.withdraw_gone(edit self, folder: io.Folder, findings: Findings) -> Bool {
  claim result or identical(@board, old @board)

  // Each file in doubt is withdrawn, or else is to be tried again, and no other file is touched.
  claim every path: Text {
    every id: Text {
      if findings.in_doubt.has(path) {
        @unread.has(path) or not @board.gives_now(path, id)
      } else {
        @board.gives_now(path, id) == (old @board).gives_now(path, id)
      }
    }
  }

  var has_withdrawn = false
  paths = findings.in_doubt.keys()
  for at, path in paths {
    invariant every done in paths[..at] {
      @unread.has(done) or every id: Text { not @board.gives_now(done, id) }
    }

    invariant every other: Text {
      every id: Text {
        findings.in_doubt.has(other)
          or @board.gives_now(other, id) == (old @board).gives_now(other, id)
      }
    }

    last = @listed.get(path) else panic("only a file that was listed can be missed")
    if @unread_place_of(last, folder, findings) is some(place) {
      _ = @listed.put(path, Sighting { ..last, path: place })
      @unread.add(path)
      continue
    }

    _ = @listed.remove(path)
    if @board.withdraw(path) { has_withdrawn = true }
  }

  has_withdrawn
}

// Returns where the file was last known to be, if it's still in the tree and couldn't be read.
fn Inbox.unread_place_of(self, last: Sighting, folder: io.Folder, findings: Findings) -> Text? {
  // If nothing is where the watch saw it go, it has moved again, and the watch has yet to say so.
  trail = findings.moves.follow(last.path)
  if trail is :moved_to(path) and not tree.is_temporary(path) and not findings.paths.has(path) {
    return path
  }

  for file in try findings.waiting.get((last.stat.device, last.stat.inode)) {
    // A hard link that was read in its own right isn't where this one went.
    if file.name != last.path and @was_read_as(file) { continue }
    born = sightings.birth_of(folder.open(file.name)) catch _ { none }
    if last.is_same_file_as(Sighting { path: file.name, stat: file.stat, born }, trail) {
      return file.name
    }
  }

  none
}

fn Inbox.was_read_as(self, file: io.Entry) -> Bool {
  @board.has_file(file.name)
    and @listed.get(file.name) is some(own)
    and own.stat.is_same_file(file.stat)
}
