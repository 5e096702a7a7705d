import ./bulletin { Note }

fn at(seconds: Int) -> Moment { Moment.from_seconds(seconds) }

// Adds a notice from a file that's named after its day and the notice.
fn Board.hear(edit self, day: time.DayNumber, id: Str, ends: Int?, note: Note? = none) {
  source = Source { day, modified: at(0), path: "{day}/{id}" }
  @add(Statement { id, ends: ends.map(seconds => at(seconds)), note }, source)
}

fn replacing(target: Str) -> Note { Note { action: :replaces, target } }
fn canceling(target: Str) -> Note { Note { action: :cancels, target } }

fn lapsed(seconds: Int, path: Str) -> Status {
  :overdue(Lapse { at: at(seconds), last_mentioned_in: path })
}

test "a notice is overdue only strictly after its end" {
  var board = Board.new()
  board.hear(1, "A", 100)
  expect board.status("A", at(100)) == :open
  expect board.status("A", at(100) + 1us) == lapsed(100, "1/A")
  expect board.status("B", at(100)) is none
}

test "a replacement closes the notice, and can lapse itself" {
  var board = Board.new()
  board.hear(1, "A", 100)
  board.hear(each(1, 2), "B", 200, replacing("A"))
  expect board.status("A", at(300)) is some(:closed(Closing { action: :replaces, by: "B", .. }))
  expect board.status("B", at(300)) is some(:overdue(_))
}

test "a cancellation holds when the notice arrives afterwards, or is sent again" {
  var board = Board.new()
  board.hear(3, "C", none, canceling("A"))
  for day in [2, 1, 4] {
    board.hear(day, "A", 100)
    expect board.status("A", at(300))
      == :closed(Closing { action: :cancels, by: "C", day: 3, path: "3/C" })
  }

  expect board.status("C", at(300)) == :open
}

test "a cancellation from before the notice's day doesn't hide it" {
  var board = Board.new()
  board.hear(1, "C", none, canceling("A"))
  board.hear(2, "A", 100)
  expect board.status("A", at(300)) == lapsed(100, "2/A")
}

test "the latest file sets the end, whenever it arrives" {
  var board = Board.new()
  board.hear(2, "A", 200)
  board.hear(1, "A", 400)
  expect board.status("A", at(300)) == lapsed(200, "2/A")
}

// Adds notice A from a file that has the same date and time as any other that this adds.
fn Board.hear_tied(edit self, path: Str, ends: Int) {
  @add(Statement { id: "A", ends: at(ends) }, Source { day: 1, modified: at(0), path })
}

test "a renamed file ranks by its new path among files that tie" {
  var board = Board.new()
  board.hear_tied("z", 100)
  board.hear_tied("a", 100)
  expect board.status("A", at(300)) == lapsed(100, "z")
  expect board.withdraw("z") and board.status("A", at(300)) == lapsed(100, "a")
  board.hear_tied("m", 400)
  expect board.status("A", at(300)) == :open
  board.hear_tied("z", 100)
  expect board.withdraw("a") and board.status("A", at(300)) == lapsed(100, "z")
}

test "of two things that one file says, the last counts" {
  var board = Board.new()
  (first, last) = each((100, 200), (200, 100))
  for ends in [first, last] { board.hear_tied("a", ends) }
  expect board.status("A", at(300)) == lapsed(last, "a")
}

test "a file that has gone counts only when none gives the notice, and then the latest does" {
  var board = Board.new()
  for day in [1, 3, 2] { board.hear(day, "A", 100 + day) }
  for (gone, day) in [("3/A", 2), ("2/A", 1), ("1/A", 3)] {
    expect board.withdraw(gone) and not board.withdraw(gone)
    expect board.status("A", at(300)) == lapsed(100 + day, "{day}/A")
  }

  board.hear(1, "A", 50)
  expect board.status("A", at(300)) == lapsed(50, "1/A")
}

test "a notice stays closed when its first file and its cancellation have gone" {
  var board = Board.new()
  board.hear(1, "A", 100)
  board.hear(2, "B", 400, each(canceling("A"), replacing("A")))
  board.hear(3, "A", 100)
  expect board.withdraw("1/A") and board.withdraw("2/B")
  expect board.status("A", at(300)) is some(:closed(_))
}

test "a chain is joined up as its notices arrive, and has only those that were read" {
  var board = Board.new()
  board.hear(3, "C", 100, replacing("B"))
  board.hear(1, "A", 100, replacing("never sent"))
  expect board.chain("C").is_empty()
  board.hear(2, "B", 100, replacing("A"))
  expect board.chain("C") == ["B", "A"] and board.chain("B") == ["A"]
}

test "notices that replace each other are reported until another takes their place" {
  var board = Board.new()
  board.hear(1, "A", 100, replacing("B"))
  board.hear(1, "B", 100, replacing("A"))
  expect board.replaced_in_a_circle() == ["A", "B"] and board.chain("A") == ["B"]
  board.hear(2, "C", 100, each(replacing("A"), canceling("A")))
  expect board.replaced_in_a_circle().is_empty()
}

// With so few names, days and times, generated files often overlap or tie.
type Name = a | b | c | d
type Small = Int where 0 <= it <= 3
type Sent { day: Small, minute: Small, name: Name, ends: Small?, note: (Action, Name)? }

// File n has the nth notice. They're read in the order of `arrivals`, and then from last to first.
fn board_of(files: [Sent], arrivals: [u8]) -> Board {
  var board = Board.new()
  order = arrivals.map(n => Int(n)).filter(n => n < files.size)
    + List.filled_by(files.size, n => files.size - 1 - n)
  for n in order {
    sent = files[n]
    statement = Statement {
      id: sent.name.name,
      ends: sent.ends.map(seconds => at(seconds)),
      note: sent.note.map(((action, target)) => Note { action, target: target.name }),
    }

    modified = at(sent.minute * 60)
    board.add(statement, Source { day: sent.day, modified, path: n.zero_pad(4) })
  }

  board
}

fn model_closes(files: [Sent], name: Name, action: Action) -> Bool {
  files.any(
    issue => issue.name == name
      and files.any(later => later.note == (action, name) and later.day >= issue.day)
  )
}

// Returns the number of the last file that `is_wanted` accepts.
fn model_last(files: [Sent], is_wanted: fn(Sent) -> Bool) -> Int? {
  List
    .filled_by(files.size, n => n)
    .filter(n => is_wanted(files[n]))
    .max_by(n => (files[n].day, files[n].minute, n))
}

test "statuses match a plain model, in any order of arrival" (
  files: List<Sent>,
  arrivals: List<u8>,
  now: Small,
) {
  board = board_of(files, arrivals)
  for name in Name.all {
    status = board.status(name.name, at(now))
    latest = model_last(files, sent => sent.name == name) else {
      expect status is none
      continue
    }

    if model_closes(files, name, :cancels) {
      expect status is some(:closed(Closing { action: :cancels, .. }))
    } else if model_closes(files, name, :replaces) {
      expect status is some(:closed(Closing { action: :replaces, .. }))
    } else if files[latest].ends is some(end) and now > end {
      mention = model_last(files, sent => sent.name == name or sent.note?.1 == name)
      expect mention is some(n) and status == lapsed(end, n.zero_pad(4))
    } else {
      expect status == :open
    }
  }
}

// Whether `newer` replaces `older` by a chain of at most `steps` links.
fn model_replaces(files: [Sent], newer: Name, older: Name, steps: Int = 3) -> Bool {
  is_direct = files.any(
    later => later.name == newer
      and later.note == (Action.replaces, older)
      and files.any(issue => issue.name == older and later.day >= issue.day)
  )
  is_direct
    or steps > 1
      and Name.all.any(
        middle => model_replaces(files, newer, middle, 1)
          and model_replaces(files, middle, older, steps - 1)
      )
}

test "chains match a plain model, in any order of arrival" (files: List<Sent>, arrivals: List<u8>) {
  board = board_of(files, arrivals)
  chain_ends = Name.all.filter(
    name => model_closes(files, name, :cancels) or not model_closes(files, name, :replaces)
  )
  for name in Name.all {
    replaced = Name.all.filter(older => older != name and model_replaces(files, name, older))
    expect board.chain(name.name).sorted() == replaced.map(older => copy older.name)
    distances = board.chain(name.name).map(
      older => [1, 2, 3].find_where(
        steps => Name.from_name(older) is some(found) and model_replaces(files, name, found, steps)
      ) else 3
    )
    expect distances.is_sorted()
    expect board.replaced_in_a_circle().has(name.name)
      == not chain_ends.any(end => end == name or model_replaces(files, end, name))
  }
}
