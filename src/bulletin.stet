// Reads the notices in one bulletin, and who sent it. README.md describes the format.
import time

// What a bulletin says about one notice. Only a notice that cancels another may have no end.
pub data Statement { id: Text, ends: Moment?, note: Note? = none }

// A notice's note that it replaces or cancels the earlier notice `target`.
pub data Note { action: Action, target: Text }
pub type Action = replaces | cancels

// A notice that has a mistake is left out of `statements`, and has one entry in `mistakes`.
pub data Bulletin { statements: List<Statement> = [], mistakes: List<Mistake> = [] }
pub data Mistake { line_number: Int, reason: Reason }

pub table Reason | message: Str {
  no_notice      | "this comes before any Notice line"
  bad_id         | "an identifier has to be one word"
  bad_time       | "expected a time such as 2027-01-07T18:00:00Z"
  no_end         | "the notice has no Ends line"
  second_end     | "the notice already has an Ends line"
  second_note    | "the notice already has a Replaces or Cancels line"
  names_itself   | "a notice can't replace or cancel itself"
  cut_short      | "the line has no line break, so it may have been cut short"
  stray_space    | "a label can't have a space before it or its colon"
}

// A sender's name, which needn't be UTF-8. All of a file's notices share it, however long it is.
pub type Sender = Frozen<List<u8>>
pub data UnclearSender { line_number: Int }

// `start` is all that comes before the first colon, and `name` is the label that it may be.
type Line { number: Int, start: [u8], name: [u8], value: [u8], has_line_break: Bool }

type Label = notice | ends | replaces | cancels

type Field {
  line_number: Int,
  label: Label,
  value: Text,
  has_line_break: Bool,
  has_stray_space: Bool,
}

const blanks = ascii_set(" \t")

pub fn parse(contents: [u8]) -> Bulletin {
  var bulletin = Bulletin {}
  for_each_notice(contents, fields => {
    statement = parse_notice(fields) catch mistake {
      bulletin.mistakes.push(mistake)
      return
    }

    bulletin.statements.push(statement)
  })

  bulletin
}

// Passes on the labeled lines, in groups that aren't empty. Each Notice line starts a new group.
fn for_each_notice(contents: [u8], handle: fn([Field])) {
  var group = List<Field>()
  for_each_line_with_colon(contents, line => {
    label = Label.all.first_where(each => line.name.equals_no_case_ascii(each.name)) else return
    if label is :notice and not group.is_empty() {
      handle(group)
      group.clear()
    }

    group.push(Field {
      line_number: line.number,
      label,
      value: line.value.trim().utf8_lossy(),
      has_line_break: line.has_line_break,
      has_stray_space: line.has_stray_space(),
    })
  })

  if not group.is_empty() { handle(group) }
}

// Returns none if the bulletin has no Sender line. To `parse`, those lines are free text.
pub fn parse_sender(contents: [u8]) -> Sender? fails UnclearSender {
  var sender: Sender? = none
  for_each_line_with_colon(contents, line => {
    if not line.name.equals_no_case_ascii("sender") { return }
    name = line.value.trim()
    differs = sender is some(earlier) and earlier.value != name
    if name.is_empty() or line.has_stray_space() or not line.has_line_break or differs {
      fail UnclearSender { line_number: line.number }
    }

    if sender is none { sender = Frozen.of(copy name) }
  })

  sender
}

fn for_each_line_with_colon<E>(contents: [u8], handle: fn(Line) fails E) {
  var rest: [u8]? = contents, number = 0
  while rest is some(unread) {
    (line, after) = unread.cut('\n')
    rest = after
    number += 1

    (start, some(value)) = line.cut(':') else continue
    name = without_margin(start).trim_chars(blanks)
    handle(Line { number, start, name, value, has_line_break: after is not none })
  }
}

fn Line.has_stray_space(self) -> Bool { @start.find_in(blanks) is not none }

// A byte order mark or a page break can begin any line, since senders join their bulletins. If that
// or a space hid a Notice line, the lines after it would be taken for the previous notice's.
fn without_margin(line: [u8]) -> [u8] {
  var rest = line
  loop {
    if rest.strip_prefix("\u{feff}") is some(after) {
      rest = after
    } else if rest.first() is some(byte) and byte <= ' ' {
      rest = rest[1..]
    } else {
      return rest
    }
  }
}

fn parse_notice(fields: [Field]) -> Statement {
  // "Cancels: A12" that's cut short would close A1 for good.
  if fields.first_where(field => not field.has_line_break and not field.has_stray_space)
      is some(last) {
    fail last.mistake(:cut_short)
  }

  heading = fields[0]
  if heading.has_stray_space { fail heading.mistake(:stray_space) }
  if heading.label is not :notice { fail heading.mistake(:no_notice) }

  var statement = Statement { id: heading.identifier(), ends: none }
  for field in fields[1..] {
    if field.has_stray_space { fail field.mistake(:stray_space) }
    match field.label {
      :notice => panic("a Notice line starts a new group")
      :ends => statement.set_end(field)
      :replaces => statement.set_note(:replaces, field)
      :cancels => statement.set_note(:cancels, field)
    }
  }

  if statement.ends is none and statement.note?.action != :cancels { fail heading.mistake(:no_end) }
  statement
}

fn Statement.set_end(edit self, field: Field) {
  if @ends is not none { fail field.mistake(:second_end) }
  @ends = time.parse(field.value) else fail field.mistake(:bad_time)
}

fn Statement.set_note(edit self, action: Action, field: Field) {
  if @note is not none { fail field.mistake(:second_note) }
  target = field.identifier()
  if target == @id { fail field.mistake(:names_itself) }
  @note = Note { action, target }
}

fn Field.identifier(self) -> Text {
  if not is_identifier(@value) { fail @mistake(:bad_id) }
  @value
}

pub fn is_identifier(word: Str) -> Bool {
  // U+FFFD stands for any bytes that aren't UTF-8, so it could make two identifiers the same.
  not word.is_empty()
    and word.chars.all(c => not c.is_space() and not c.is_unsafe_to_print() and c != '\u{fffd}')
}

fn Field.mistake(self, reason: Reason) -> Mistake { Mistake { line_number: @line_number, reason } }
