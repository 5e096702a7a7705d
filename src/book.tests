const noon = Moment.from_seconds(1_799_323_200)

fn chases_in(contents: [u8]) -> List<(Text, Moment)> {
  var chases = List<(Text, Moment)>()
  for id, times in Book.parse(contents, 24h).times {
    for at in times { chases.push((id, at)) }
  }

  chases
}

test "a line has any time that an Ends line may, a space and an identifier" {
  start = each("2027-01-07T12:00:00Z", "2027-01-07 13:00:00+01:00", "2027-01-07t12:00:00.000z")
  contents = "{each("", "\u{feff}", "\n \t\r\n")}{start} Å/27{each("\n", "\r\n", "\n\n ")}"
  expect chases_in(contents) == [("Å/27", noon)] and Book.parse(contents, 24h).problems.is_empty()
}

test "any other line is a problem, and costs no other chase" {
  bad: List<u8> = each(
    concat(["rang about A1\n"]),
    concat(["2027-01-07T12:00:00Z\n"]),
    concat(["2027-01-07T12:00:00Z \n"]),
    concat(["2027-01-07T12:00:00 A1\n"]),
    concat(["2027-01-07T12:00:00Z A1 A2\n"]),
    concat(["2027-01-07T12:00:00Z  A1\n"]),
    concat(["2027-01-07T12:00:00Z\tA1\n"]),
    concat(["2027-01-07T12:00:00Z A1 \n"]),
    concat([" 2027-01-07T12:00:00Z A1\n"]),
    concat(["2027-01-07T12:00:00Z A\u{1b}1\n"]),
    concat(["2027-01-07T12:00:00Z A", [0xff], "\n"]),
    concat(["2027-01-07T12:00:00Z A1"]),
    concat(["2027-01-07T12:00:00Z A1\r"]),
  )
  contents = concat(["2027-01-07T12:00:00Z B\n\n", bad])
  expect chases_in(contents) == [("B", noon)]
  expect Book.parse(contents, 24h).problems == ["line 3: expected a time and an identifier"]
}

test "a chase counts strictly after the end, and until the clock" {
  book = Book.parse("2027-01-07T12:00:00Z A\n", 24h)
  expect book.chases("A", noon - 1us, noon) == Chases { count: 1, last: noon, is_waiting: true }
  expect book.chases("A", noon, noon + 1h) is none
  expect book.chases("A", noon - 1h, noon - 1us) is none
  expect book.chases("a", noon - 1h, noon) is none
}

test "a notice waits until the clock is strictly more than the wait past its last chase" {
  wait = each(1h, 24h, 1000h)
  book = Book.parse(
    "9999-01-01T00:00:00Z A\n2027-01-07T12:00:00Z A\n2027-01-07T11:30:00Z A\n"
      + "2027-01-07T13:00:00+01:00 A\n2027-01-07T11:00:00Z A\n",
    wait,
  )
  for (late, is_waiting) in [(0us, true), (1us, false)] {
    expect book.chases("A", noon - 1h, noon + wait + late)
      == Chases { count: 2, last: noon, is_waiting }
  }
}

test "chases that are added read back, along with all that were there" (micros: Int) {
  first = Moment.from_seconds(-62_167_219_200)
  at = first + 1us * micros.floor_mod(315_569_520_000_000_000)  // This is any time that --at takes.
  before = each("", "\u{feff}", "2027-01-07T12:00:00Z B\r\n", "2027-01-07T12:00:00Z B\n \t")
  after = with_chases(before, ["A1", "Å/27"], at)
  expect after.starts_with(before) and Book.parse(after, 24h).problems.is_empty()
  expect chases_in(after) == chases_in(before) + [("A1", at), ("Å/27", at)]
}
