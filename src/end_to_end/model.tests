// A slow, plain model of what the watcher prints and logs. It's written from README.md and
// NOTES.md, and shares no code with the program. With so few names and times, files often overlap
// or tie.
pub table Id | text: Str {
  a          | "A"
  b          | "B"
  c          | "C"
}

pub type Verb = replaces | cancels

// The clock is always just past one of these hours, and a notice ends at half past.
pub type Hour = Int where 10 <= it <= 12

pub data Draft { id: Id, ends: Hour?, note: (Verb, Id)? }
pub type Drafts = List<Draft> where it.size <= 3
pub data File { drafts: Drafts, is_newer: Bool, senders: Senders = [] }

// A file's Sender lines, which come after its notices.
pub type Senders = List<Sender> where it.size <= 2

pub table Sender | text: Str {
  harbor         | "Harbor Office"
  rail           | "Rail"
  empty          | ""
}

// A chase is at half past its hour, like an end, or if it's late, at a quarter to the next. The
// wait is an hour.
pub data Chase { id: Id, hour: Int, is_late: Bool }
pub type BookLine = chase(Chase) | bad

pub fn Chase.time(self) -> Text {
  "2027-03-01T{@hour.zero_pad(2)}:{if @is_late { 45 } else { 30 }}:00Z"
}

pub fn BookLine.text(self) -> Text {
  if self is :chase(chase) { "{chase.time()} {chase.id.text}\n" } else { "rang them\n" }
}

// The clock's date is 2027-03-01, so the first day is 8 days before it, and the second is 7.
pub table Folder | path: Str           | day: Int? {
  first          | "2027-02-21"        | 1
  second         | "2027-02-22"        | 2
  harbor         | "harbor/2027-02-22" | 2
  undated        | "misc"              | none
}

pub table FileName | text: Str {
  x                | "x"
  y                | "y"
  z                | "z.PDF"
}

pub data Place { folder: Folder, name: FileName }

pub fn Place.path(self) -> Text { "{@folder.path}/{@name.text}" }

// Each notice takes three lines.
pub fn File.text(self) -> Text {
  var text = ""
  for draft in @drafts {
    text.add("Notice: {draft.id.text}\n")
    text.add(draft.ends.map(hour => "Ends: 2027-03-01T{hour}:30:00Z\n") else "\n")
    text.add(draft.note.map(((verb, target)) => "{verb.name}: {target.text}\n") else "\n")
  }

  for sender in @senders { text.add("Sender: {sender.text}\n") }
  text
}

fn File.unclear_line(self) -> Int? {
  at = try @senders.find_where(sender => sender is :empty or sender != @senders[0])
  3 * @drafts.size + at + 1
}

fn File.sender(self) -> Text {
  if @senders.is_empty() or @unclear_line() is not none { "(no sender)" } else { @senders[0].text }
}

fn Draft.mistake(self, first_line: Int) -> Text? {
  if @note?.1 == @id {
    return "line {first_line + 2}: a notice can't replace or cancel itself"
  }

  if @ends is none and @note?.0 != :cancels {
    return "line {first_line}: the notice has no Ends line"
  }

  none
}

// Hard links have the same position in `files`. The book is kept beside the tree.
pub data Tree {
  files: List<File> = [],
  places: Map<Place, Size> = Map(),
  book: List<BookLine> = [],
}

pub fn Tree.sorted_places(self) -> List<Place> { @places.keys().sorted_by(place => place.path()) }

fn Tree.file_at(self, place: Place) -> File? { @places.get(place).map(at => @files[at]) }

fn Tree.gives(self, place: Place, id: Id) -> Bool {
  @file_at(place) is some(file)
    and file.drafts.any(draft => draft.id == id and draft.mistake(1) is none)
}

data Reading { draft: Draft, place: Place, day: Int, is_newer: Bool, sender: Text }
type Stage = open | flagged | replaced | canceled

// One run of the program. `lists` has each list that it printed, without the heading's time.
pub data Run {
  has_book: Bool,
  // Whether it was given --attachment .pdf.
  expects_charts: Bool,
  lists: List<List<Text>> = [],
  log: Text = "",
  readings: List<Reading> = [],
  tree: Tree = Tree {},
  stages: Map<Id, Stage> = Map(),
  problems: List<(Place, Text)> = [],
}

pub fn Run.start(tree: Tree, hour: Hour, has_book: Bool, expects_charts: Bool = false) -> Run {
  var run = Run { has_book, expects_charts }
  run.catch_up(tree, tree.sorted_places(), hour)
  run
}

// Takes in the places that have changed, and the time.
pub fn Run.catch_up(edit self, tree: Tree, changed: [Place], hour: Hour) {
  old_book_problems = @book_problems()
  @tree = tree
  old_problems = copy @problems
  @problems.retain(((place, _)) => not changed.has(place))
  for place in tree.sorted_places() {
    if changed.has(place) { @read_file(place) }
  }

  for id in @ids() { @log_stage(id, hour) }
  for problem in @problems {
    if not old_problems.has(problem) {
      @log.add("warn: not read file=\"{problem.0.path()}\" reason=\"{problem.1}\"\n")
    }
  }

  for message in @book_problems() {
    if not old_book_problems.has(message) {
      @log.add("warn: not read file=\"book\" reason=\"{message}\"\n")
    }
  }

  list = @list(hour)
  if @lists.last() != list { @lists.push(list) }
}

fn Run.read_file(edit self, place: Place) {
  file = @tree.file_at(place) else return
  if @expects_charts and place.name is :z and file.drafts.is_empty() { return }
  day = place.folder.day else {
    @problems.push((place, "it isn't in a dated folder"))
    return
  }

  if file.drafts.is_empty() { @problems.push((place, "it has no notices")) }
  for at, draft in file.drafts {
    if draft.mistake(3 * at + 1) is some(message) {
      @problems.push((place, message))
      continue
    }

    @readings.push(Reading { draft, place, day, is_newer: file.is_newer, sender: file.sender() })
  }

  if @has_book and file.unclear_line() is some(line) {
    @problems.push((place, "line {line}: it's unclear who the sender is"))
  }
}

fn Run.book_problems(self) -> List<Text> {
  var messages = List<Text>()
  for at, line in @tree.book {
    if @has_book and line is :bad {
      messages.push("line {at + 1}: expected a time and an identifier")
    }
  }

  messages
}

// Returns the chases of a flagged notice that count, earliest first.
fn Run.chases(self, id: Id, hour: Hour) -> List<Chase> {
  end = @latest(id).draft.ends else panic("a flagged notice has an end")
  var chases = List<Chase>()
  for line in @tree.book {
    :chase(chase) = line else continue
    is_after_end = chase.hour > end or (chase.hour == end and chase.is_late)
    if @has_book and chase.id == id and is_after_end and chase.hour < hour {
      chases.push_unique(chase)
    }
  }

  chases.sorted_by(chase => chase.time())
}

fn Run.is_waiting(self, id: Id, hour: Hour) -> Bool {
  @chases(id, hour).any(chase => chase.hour == hour - 1)
}

pub fn Run.is_flagged(self, id: Id) -> Bool { @stages.get(id) == :flagged }

// Returns the notices in the order they were first read.
fn Run.ids(self) -> List<Id> { Set.of(@readings.map(each => each.draft.id)).keys() }

// Only what was last read at each place counts, and a place that no longer gives the notice counts
// only if none does.
fn Run.latest(self, id: Id) -> Reading {
  by_place = Map.of(@readings.filter(each => each.draft.id == id), each => (each.place, each))
  in_tree = by_place.values().filter(each => @tree.gives(each.place, id))
  counted = if in_tree.is_empty() { by_place.values() } else { in_tree }
  in_order = counted.sorted_by(each => (each.day, each.is_newer, each.place.path()))
  in_order[in_order.size - 1]
}

// Returns the notices that are in the tree, and that this run hasn't closed.
pub fn Run.unclosed_in_tree(self) -> List<Id> {
  @ids().filter(
    id => @tree.gives(@latest(id).place, id) and @stages.get(id) is not some(:replaced | :canceled)
  )
}

fn Run.closers(self, id: Id, verb: Verb) -> List<Reading> {
  @readings.filter(
    later => later.draft.note == (verb, id)
      and @readings.any(issue => issue.draft.id == id and issue.day <= later.day)
  )
}

fn Run.stage(self, id: Id, hour: Hour) -> Stage {
  if not @closers(id, :cancels).is_empty() { return :canceled }
  if not @closers(id, :replaces).is_empty() { return :replaced }
  if @latest(id).draft.ends is some(end) and end < hour { :flagged } else { :open }
}

// Returns the end of a flagged notice, to the second, and the file that it's listed under.
fn Run.lapse(self, id: Id) -> (Text, Text) {
  end = @latest(id).draft.ends else panic("a flagged notice has an end")
  ("2027-03-01T{end}:30:00", @latest(id).place.path())
}

fn Run.log_stage(edit self, id: Id, hour: Hour) {
  stage = @stage(id, hour)
  if stage == (@stages.get(id) else :open) { return }
  @stages[id] = stage
  notice = "notice=\"{id.text}\""
  line = match stage {
    :open => "info: flag lowered {notice}"
    :flagged => {
      (end, path) = @lapse(id)
      "warn: flag raised {notice} lapsed={end}.000Z file=\"{path}\""
    }
    :replaced => "info: notice closed {notice} replaced_by={@closer_text(id, :replaces)}"
    :canceled => "info: notice closed {notice} cancelled_by={@closer_text(id, :cancels)}"
  }

  @log.add("{line}\n")
}

fn Run.closer_text(self, id: Id, verb: Verb) -> Text {
  closers = @closers(id, verb)
  "\"{closers[0].draft.id.text}\" file=\"{closers[0].place.path()}\""
}

// Returns the notice, and then all that it has replaced, nearest first.
fn Run.with_replaced(self, id: Id) -> List<Id> {
  var found: List<Id> = [id], at = 0
  while at < found.size {
    newer = found[at]
    for older in Id.all {
      if @closers(older, :replaces).any(each => each.draft.id == newer) { found.push_unique(older) }
    }

    at += 1
  }

  found
}

fn Run.entry(self, id: Id, hour: Hour) -> Text {
  (end, path) = @lapse(id)
  var line = "{id.text}  lapsed {end}Z  last mentioned in {path}"
  chain = @with_replaced(id)[1..].map(older => older.text).join(", ")
  if not chain.is_empty() { line.add("  replaces {chain}") }
  chases = @chases(id, hour)
  if chases.last() is some(last) { line.add("  chases {chases.size}, last {last.time()}") }
  line
}

fn Run.groups(self, overdue: [Id], hour: Hour) -> List<Text> {
  var lines: List<Text> = [
    "{overdue.size} overdue, {overdue.count(id => not @is_waiting(id, hour))} to chase",
  ]
  for (is_waiting, words) in [(false, "chase"), (true, "waiting for")] {
    ids = overdue.filter(id => @is_waiting(id, hour) == is_waiting)
    for first in ids {
      sender = @latest(first).sender
      if lines.has("  {words} {sender}:") { continue }
      lines.push("  {words} {sender}:")
      for id in ids {
        if @latest(id).sender == sender { lines.push("    {@entry(id, hour)}") }
      }
    }
  }

  lines
}

fn Run.list(self, hour: Hour) -> List<Text> {
  ids = Id.all.filter(id => @ids().has(id))
  overdue = ids.filter(id => @stage(id, hour) == :flagged).sorted_by(id => @lapse(id).0)
  var lines: List<Text> = ["{overdue.size} overdue"]
  for id in overdue { lines.push("  {@entry(id, hour)}") }
  if @has_book { lines = @groups(overdue, hour) }

  for (place, message) in @problems.sorted_by(((each, _)) => each.path()) {
    lines.push("  problem: {place.path()}: {message}")
  }

  chain_ends = ids.filter(id => @stage(id, hour) != :replaced)
  circle = ids.filter(id => not chain_ends.any(end => @with_replaced(end).has(id)))
  if not circle.is_empty() {
    names = circle.map(id => id.text).join(", ")
    lines.push("  problem: replaced only by one another, so not flagged: {names}")
  }

  for id in ids {
    givers = @givers(id)
    if @has_book and givers.size > 1 {
      lines.push("  problem: {id.text} is given by more than one sender: {givers.join(", ")}")
    }
  }

  for message in @book_problems() { lines.push("  problem: book: {message}") }
  for place in @tree.sorted_places() {
    for note in @unmatched_in(place, hour) { lines.push("  unmatched: {place.path()}: {note}") }
  }

  lines
}

// Names each sender who gives the notice in the tree as it is now, with their latest such file.
fn Run.givers(self, id: Id) -> List<Text> {
  var givers = List<Text>()
  for sender in [Sender.harbor, Sender.rail] {
    var files = List<(Int, Bool, Text)>()
    for place in @tree.sorted_places() {
      day = place.folder.day else continue
      file = @tree.file_at(place) else continue
      if @tree.gives(place, id) and file.sender() == sender.text {
        files.push((day, file.is_newer, place.path()))
      }
    }

    if files.sorted().last() is some((_, _, path)) { givers.push("{sender.text} in {path}") }
  }

  givers
}

fn Run.unmatched_in(self, place: Place, hour: Hour) -> List<Text> {
  day = place.folder.day else return []
  file = @tree.file_at(place) else return []
  var notes = Set<Text>()
  for draft in file.drafts {
    (verb, target) = draft.note else continue
    is_matched = @readings.any(issue => issue.draft.id == target and issue.day <= day)
    is_overdue = @ids().has(target) and @stage(target, hour) == :flagged
    if draft.mistake(1) is none and not is_matched and (day > 1 or is_overdue) {
      notes.add("{draft.id.text} {verb.name} {target.text}")
    }
  }

  notes.keys().sorted()
}
