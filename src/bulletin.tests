const noon = Moment.from_seconds(1_799_323_200)
const ends_at_noon = "Ends: 2027-01-07T12:00:00Z\n"

test "a bulletin has notices, replacements and cancellations among its free text" {
  bulletin = parse(
    "From: Harbor office\n\nNotice: A1\n{ends_at_noon}The lock is closed.\n"
      + "Notice: A2\nReplaces: A1\n{ends_at_noon}> Cancels: a quoted line is free text\n"
      + "Notice: A3\nCancels: A2\nThe last line needs no line break."
  )
  expect bulletin == Bulletin {
    statements: [
      Statement { id: "A1", ends: noon },
      Statement { id: "A2", ends: noon, note: Note { action: :replaces, target: "A1" } },
      Statement { id: "A3", ends: none, note: Note { action: :cancels, target: "A2" } },
    ],
  }
}

test "senders may differ in case, spacing, line endings, time zone and encoding" {
  latin1: [u8] = [0xe9, '\n']
  contents = concat(["\u{feff}NOTICE:Å/27 \r\n", latin1, "ends:\t2027-01-07 13:00:00+01:00\r\n"])
  expect parse(contents) == Bulletin { statements: [Statement { id: "Å/27", ends: noon }] }
}

fn refused(line_number: Int, reason: Reason) -> Bulletin {
  Bulletin { mistakes: [Mistake { line_number, reason }] }
}

expect parse("") == Bulletin {}
expect parse("Cancels: A\n") == refused(1, :no_notice)
expect parse("Notice:\n{ends_at_noon}") == refused(1, :bad_id)
expect parse("Notice: A\nCancels: B and C\n") == refused(2, :bad_id)
expect parse("Notice: A\u{1b}[2J\n{ends_at_noon}") == refused(1, :bad_id)
expect parse(concat(["Notice: A", [0xff], "\n", ends_at_noon])) == refused(1, :bad_id)
expect parse("Notice: A\nEnds: 2027-01-07T12:00:00\n") == refused(2, :bad_time)
expect parse("Notice: A\nEnds: 2027-02-30T12:00:00Z\n") == refused(2, :bad_time)
expect parse("\nNotice: A\n") == refused(2, :no_end)
expect parse("Notice: A\nReplaces: B\n") == refused(1, :no_end)
expect parse("Notice: A\n{ends_at_noon}{ends_at_noon}") == refused(3, :second_end)
expect parse("Notice: A\nCancels: B\nReplaces: C\n") == refused(3, :second_note)
expect parse("Notice: A\nCancels: A\n") == refused(2, :names_itself)
expect parse("Notice: A\nCancels: B") == refused(2, :cut_short)
expect parse("Notice: A\n Cancels: B") == refused(2, :stray_space)
expect parse("\tCancels: A\n") == refused(1, :stray_space)
expect parse("Notice: A\nEnds: soon\n Cancels: B\n") == refused(2, :bad_time)

test "a mistake costs only its own notice" {
  bulletin = parse("Notice: A\n{ends_at_noon}Notice: B\nEnds: soon\nNotice: C\n{ends_at_noon}")
  expect bulletin.statements.map(statement => statement.id) == ["A", "C"]
  expect bulletin.mistakes == [Mistake { line_number: 4, reason: :bad_time }]
}

test "a bulletin that's cut short anywhere says nothing that the whole one doesn't" {
  whole = "Notice: A13\nEnds: 2027-01-07T17:30:00+05:30\nCancels: A12\n".bytes
  for statement in parse(whole[..each(0..=whole.size)]).statements {
    expect statement.id == "A13" and statement.ends == noon
    expect statement.note is none or statement.note == Note { action: :cancels, target: "A12" }
  }
}

test "damage to one notice never loses the next" (position: u8, byte: u8) {
  var first = copy "Notice: A\nReplaces: B\n{ends_at_noon}".bytes
  first[Int(position) % first.size] = byte
  bulletin = parse(concat([first, "\nNotice: Z\n", ends_at_noon]))
  expect bulletin.statements.last() == Statement { id: "Z", ends: noon }
}

test "a notice isn't lost when its bulletin is joined to another, byte order mark and all" {
  bulletin = parse("\u{feff}Notice: X\nCancels: A\n\u{feff}Notice: B\n{ends_at_noon}")
  expect bulletin == Bulletin {
    statements: [
      Statement { id: "X", ends: none, note: Note { action: :cancels, target: "A" } },
      Statement { id: "B", ends: noon },
    ],
  }
}

// What editors, printers and teletypes put before a message, and a reader doesn't see.
table Mark   | text: Str {
  byte_order | "\u{feff}"
  page_break | "\u{c}"
  line_start | "\r"
  text_start | "\u{2}"
  file_end   | "\u{1a}"
}

type Message { marks: List<Mark>, has_end: Bool, action: Action?, has_free_text: Bool }

test "joined bulletins say just what each of them says" (messages: List<Message>) {
  var joined = "", expected = Bulletin {}
  for n, message in messages {
    note = message.action.map(action => Note { action, target: "old{n}" })
    has_end = message.has_end or message.action != :cancels
    joined.add(message.marks.map(mark => mark.text).join("") + "Notice: new{n}\n")
    if has_end { joined.add(ends_at_noon) }
    if note is some(given) { joined.add("{given.action.name}: {given.target}\n") }
    if message.has_free_text { joined.add("\tNotice to mariners: this is free text\n") }
    expected.statements.push(Statement {
      id: "new{n}",
      ends: if has_end { noon } else { none },
      note,
    })
  }

  expect parse(joined) == expected
}

// What may come before a label, and between it and its colon.
type Blank = space | tab
type Lead = blank(Blank) | mark(Mark)
type Padding { before: List<Lead>, after: List<Blank> }

fn Blank.text(self) -> Str {
  if self is :space { " " } else { "\t" }
}

fn Padding.has_blank(self) -> Bool { @before.any(lead => lead is :blank(_)) or @after.size > 0 }

fn Padding.around(self, line: Str) -> Text {
  (label, some(value)) = line.cut(':') else panic("each line has a colon")
  before = @before.map(lead => match lead {
    :blank(blank) => blank.text()
    :mark(mark) => mark.text
  })

  "{before.join("")}{label}{@after.map(blank => blank.text()).join("")}:{value}"
}

// A notice's three lines, of which any may be padded. Its free text always is.
type Padded { action: Action, lines: [Padding?; 3], free_text: Padding }

test "each notice is read as it was meant, or shown as a mistake" (notices: List<Padded>) {
  var text = "", statements = List<Statement>(), mistakes = List<(Int, Text)>()
  for n, notice in notices {
    for at, line in ["Notice: new{n}\n", ends_at_noon, "{notice.action.name}: old{n}\n"] {
      text.add(notice.lines[at].map(padding => padding.around(line)) else line)
    }

    text.add(notice.free_text.around("Ends of the pier: closed\n"))
    if notice.lines.find_where(line => line is some(padding) and padding.has_blank()) is some(at) {
      mistakes.push((4 * n + at + 1, "a label can't have a space before it or its colon"))
    } else {
      note = Note { action: notice.action, target: "old{n}" }
      statements.push(Statement { id: "new{n}", ends: noon, note })
    }
  }

  bulletin = parse(text)
  expect bulletin.statements == statements
  expect bulletin.mistakes.map(each => (each.line_number, copy each.reason.message)) == mistakes
}

fn sender_in(contents: Str) -> Text? { parse_sender(contents).map(name => name.value.utf8_lossy()) }

expect sender_in("From: Harbor Office\n> Sender: quoted\nSenders: many\nSender\n") is none

expect sender_in("Notice: A\n\u{feff}SENDER:\t Harbor  Office: night \r\n")
  == "Harbor  Office: night"

expect sender_in("Sender: Rail\nNotice: A\nsender:Rail \nThe end") == "Rail"
expect sender_in("Notice: A\nSender: \r\n") fails UnclearSender { line_number: 2 }
expect sender_in("Sender: Rail\nSender: Rail") fails UnclearSender { line_number: 2 }
expect sender_in("Sender: Rail\n\nSender: rail\nSender:\n") fails UnclearSender { line_number: 3 }

expect parse_sender(concat([
  "Sender: M",
  [0xfc],
  "ller\nSender: M",
  [0xf6],
  "ller\n",
])) fails UnclearSender { line_number: 2 }

test "a Sender line is labeled like the others, and harms no notice" (padding: Padding) {
  text = "Notice: A\n{padding.around("Sender: Rail\n")}{ends_at_noon}"
  expect parse(text) == Bulletin { statements: [Statement { id: "A", ends: noon }] }
  if padding.has_blank() {
    expect sender_in(text) fails UnclearSender { line_number: 2 }
  } else {
    expect sender_in(text) == "Rail"
  }
}
