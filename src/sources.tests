const january_7 = 20_825

expect day_of("2027-01-07/a.txt") == january_7
expect day_of("harbor/2027-01-07/night/a.txt") == january_7
expect day_of("2026-12-31/2027-01-07/2027-01-08") == january_7
expect day_of("2027-01-07") is none
expect day_of("2027-02-30/a.txt") is none

test "files are ordered by their folder's date, then by their time, and then by their path" {
  first = Source { day: 1, modified: Moment.from_seconds(5), path: "b" }
  second = each(
    Source { day: 2, modified: Moment.from_seconds(4), path: "a" },
    Source { day: 1, modified: Moment.from_seconds(6), path: "a" },
    Source { ..first, path: "c" },
  )
  expect second.supersedes(first) and not first.supersedes(second)
}
