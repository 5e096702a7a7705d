// A path is one of two folders, or one of two files in it.
data Spot { folder: Bool, file: Bool? }

fn Spot.path(self) -> Text { "{@folder}{@file.map(name => "/{name}") else ""}" }

// A move with no destination leads out of the tree.
type Step = remove(Spot) | move(Spot, Spot?)

test "a file is followed through any moves of it and its folder" (start: Spot, steps: List<Step>) {
  var moves = Moves.new(), place: Text? = start.path(), has_moved = false, is_covered = false
  for move_id, step in steps {
    (from, to): (Text, Text?) = match step {
      :remove(spot) => (spot.path(), none)
      :move(spot, target) => (spot.path(), target?.path())
    }

    // Linux does nothing for these.
    if to is some(path) and (path.starts_with(from) or from.starts_with(path)) { continue }
    moves.note(from, unix.Change {
      id: 0,
      kind: if step is :remove(_) { :removed } else { :moved_away },
      move_id,
    })

    if to is some(path) {
      moves.note(path, unix.Change { id: 0, kind: :moved_here, move_id })
    }

    now = place else continue
    if now.strip_prefix(from) is some(below) {
      place = to.map(path => path + below)
      has_moved = true
      is_covered = false
    } else if to == now {
      is_covered = true
    }
  }

  expect moves.follow(start.path()) == match place {
    none => :left
    some(_) if is_covered => :left
    some(path) => if has_moved { :moved_to(path) } else { :stayed }
  }
}
