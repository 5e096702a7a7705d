// Every notice that has been read, and the rules for when one is overdue or closed.
import idmap { Id, ManyToMany, NamedIdMap }
import time
import ./bulletin { Action, Statement }
import ./sources { Source }

// `ends` comes from `stated_in`, the latest file to give the notice. `first_day` is the day of the
// earliest.
type Notice { first_day: time.DayNumber, ends: Moment?, stated_in: Source }

// A replacement or a cancellation. `by` is the notice that carries it.
pub data Closing { action: Action, by: Text, day: time.DayNumber, path: Text }

pub type Status = open | overdue(Lapse) | closed(Closing)
pub data Lapse { at: Moment, last_mentioned_in: Text }

// Closings are kept under the identifier that they name, since that notice's file may arrive later.
pub type Board {
  notices: NamedIdMap<Text, Notice> = NamedIdMap.new(),
  closings: Map<Text, Set<Closing>> = Map(),
  // Each link goes from a replacement to the notice that it replaces.
  links: ManyToMany<Notice, Notice, ()> = ManyToMany.new(),
}
  // Every replacement link points at a notice that has been read.
  claim @links.joins(@notices.by_id, @notices.by_id)

pub fn Board.new() -> Board { Board {} }

// Takes in what a file says about one notice. Files may come in any order, and more than once.
pub fn Board.add(edit self, statement: Statement, source: Source) {
  is_earliest =
    @notices.find(statement.id).map(known => source.day < @notices.at(known).first_day) else true
  @add_notice(statement.id, statement.ends, source)

  // Replacements that were read before may only now have an earlier notice to point at.
  if is_earliest {
    for closing in copy (@closings.get(statement.id) else Set()) { @link(statement.id, closing) }
  }

  if statement.note is some(note) {
    closing = Closing { action: note.action, by: statement.id, day: source.day, path: source.path }
    @closings.get_or_insert(note.target, Set()).add(closing)
    @link(note.target, closing)
  }
}

fn Board.add_notice(edit self, id: Text, ends: Moment?, source: Source) {
  if @notices.find(id) is some(known) {
    @notices.at(known).restate(ends, source)
  } else {
    _ = @notices.add(id, Notice { first_day: source.day, ends, stated_in: source })
  }
}

// Adds a link if `closing` replaces `target`, and that notice has been read.
fn Board.link(edit self, target: Text, closing: Closing) {
  replaced = @notices.find(target) else return
  if closing.action is :replaces and @notices.at(replaced).is_closed_by(closing) {
    replacement = @notices.find(closing.by) else panic("a closing is read with its own notice")
    _ = @links.add(replacement, replaced, ())
  }
}

fn Notice.restate(edit self, ends: Moment?, source: Source) {
  @first_day = min(@first_day, source.day)
  if source.supersedes(@stated_in) {
    @ends = ends
    @stated_in = source
  }
}

// It's measured from the first day, so that sending a notice again can't reopen it.
fn Notice.is_closed_by(self, closing: Closing) -> Bool { closing.day >= @first_day }

// Returns the identifier of every notice, in the order they were first read.
pub fn Board.ids(self) -> List<Text> {
  @notices.by_id.ids().map(each => copy @notices.name_of(each))
}

// Returns none if no notice with this identifier has been read.
pub fn Board.status(self, id: Text, now: Moment) -> Status? {
  notice = @notices.at(try @notices.find(id))
  if @closings.get(id) is some(closings) {
    if closing_of(notice, closings, :cancels) is some(closing) { return :closed(closing) }
    if closing_of(notice, closings, :replaces) is some(closing) { return :closed(closing) }
  }

  // Any file that tried to close the notice is older than it, so `stated_in` is the last mention.
  if notice.ends is some(end) and now > end {
    :overdue(Lapse { at: end, last_mentioned_in: notice.stated_in.path })
  } else {
    :open
  }
}

// Whether any notice's end is passed as the clock moves between these times, in either direction.
pub fn Board.has_end_between(self, one: Moment, other: Moment) -> Bool {
  @notices.by_id.values.any(notice => notice.ends is some(end) and (one > end) != (other > end))
}

fn closing_of(notice: Notice, closings: Set<Closing>, action: Action) -> Closing? {
  for closing in closings {
    if closing.action == action and notice.is_closed_by(closing) { return closing }
  }

  none
}

// Returns the notices that this one has replaced, directly or through others, nearest first.
pub fn Board.chain(self, id: Text) -> List<Text> {
  start = @notices.find(id) else return []
  @with_all_replaced([start]).keys()[1..].map(each => @notices.name_of(each))
}

// Returns the notices whose replacements only lead round in a circle, sorted. The rules close them,
// though nothing has really taken their place.
pub fn Board.replaced_in_a_circle(self) -> List<Text> {
  all = @notices.by_id.ids()
  chain_ends = all.filter(each => @links.lefts_of(each).is_empty() or @is_canceled(each))
  in_a_chain = @with_all_replaced(chain_ends)
  all.filter(each => not in_a_chain.has(each)).map(each => copy @notices.name_of(each)).sorted()
}

fn Board.is_canceled(self, notice: Id<Notice>) -> Bool {
  closings = @closings.get(@notices.name_of(notice)) else return false
  closing_of(@notices.at(notice), closings, :cancels) is not none
}

// Returns `starts`, and then every notice that their links lead to, breadth first.
fn Board.with_all_replaced(self, starts: [Id<Notice>]) -> Set<Id<Notice>> {
  var found = Set.of(starts), waiting = Deque<Id<Notice>>()
  for start in starts { waiting.push_back(start) }
  while waiting.pop_front() is some(replacement) {
    for replaced in @links.rights_of(replacement).sorted_by(each => @notices.name_of(each)[..]) {
      if found.add(replaced) { waiting.push_back(replaced) }
    }
  }

  found
}
