// What each file says about a notice, and which of those versions counts.
part of board

// `first_day` is the day of the earliest file that has given the notice, even if that has gone.
type Notice {
  first_day: time.DayNumber,
  // The one that counts.
  latest: Version,
  // The others, by path. One takes over if the latest goes, or turns out to be older.
  outranked: Map<Text, Version> = Map(),
}

// What one file last said about a notice. `is_gone` is true if its path no longer gives the notice.
data Version { source: Source, ends: Moment?, is_gone: Bool = false }

// A notice as a file gives it now, with the file's day.
data Given { notice: Id<Notice>, note: Note?, day: time.DayNumber }

// Returns true if no file of this day or before has given the notice.
fn add_version(
  edit notices: NamedIdMap<Text, Notice>,
  edit given_in: Map<Text, List<Given>>,
  statement: Statement,
  source: Source,
  readings: ProofOnly<List<Reading>>,
  standing: ProofOnly<List<Reading>>,
) -> Bool {
  proved require notices_match_readings(notices, readings, standing),
    lists_all_given(given_in, notices, standing)
  claim notices_match_readings(
    notices,
    readings + [Reading { statement, source }],
    standing + [Reading { statement, source }],
  )
  claim lists_all_given(given_in, notices, standing + [Reading { statement, source }])
  claim notices.find(statement.id) is not none
  claim keeps_first_days(old notices, notices, if result { statement.id } else { none })

  version = Version { source, ends: statement.ends }
  var is_earliest = true
  notice = if notices.find(statement.id) is some(known) {
    is_earliest = source.day < notices.at(known).first_day
    if is_earliest { notices.at(known).first_day = source.day }
    notices.at(known).restate(version)
    known
  } else {
    notices.add(statement.id, Notice { first_day: source.day, latest: version })
      else panic("the identifier was free")
  }

  given = Given { notice, note: statement.note, day: source.day }
  given_in.get_or_insert(source.path, []).push(given)
  is_earliest
}

// Marks each version that this file gives as gone, and forgets what it gives.
fn withdraw_versions(
  edit notices: NamedIdMap<Text, Notice>,
  edit given_in: Map<Text, List<Given>>,
  path: Text,
  readings: ProofOnly<List<Reading>>,
  standing: ProofOnly<List<Reading>>,
) {
  proved require notices_match_readings(notices, readings, standing),
    lists_all_given(given_in, notices, standing)
  claim notices_match_readings(notices, readings, without_file(standing, path))
  claim lists_all_given(given_in, notices, without_file(standing, path))
  claim keeps_first_days(old notices, notices, none)

  given = given_in.swap_remove(path) else return
  for at, each in given {
    invariant keeps_first_days(old notices, notices, none)
    invariant every id: Text { notices.find(id) == (old notices).find(id) }
    invariant every id: Text {
      if notices.find(id) is some(known) {
        is_marked(
          (old notices).at(known),
          notices.at(known),
          if given[..at].any(done => done.notice == known) { path } else { none },
        )
      }
    }

    notices.at(each.notice).mark_gone(path)
  }
}

// Puts `version` in place of whatever its path said before.
fn Notice.restate(edit self, take version: Version) {
  proved require @is_ranked()
  claim @is_ranked()
  claim @first_day == old @first_day
  claim every path: Text {
    @version_at(path)
      == if path == version.source.path { some(version) } else { (old self).version_at(path) }
  }

  if version.supersedes(@latest) {
    @put_first(version)
  } else if version.source.path != @latest.source.path {
    @outranked[version.source.path] = version
  } else {
    // The latest file has gone, or has been given an earlier time, as some senders do after upload.
    @latest = version
    if latest_of(@outranked) is some(next) and next.supersedes(@latest) { @put_first(next) }
  }
}

fn Notice.mark_gone(edit self, path: Text) {
  proved require @is_ranked()
  claim is_marked(old self, self, path)

  version = @version_at(path) else panic("a notice has a version from each file that gives it")
  @restate(Version { ..version, is_gone: true })
}

fn Notice.put_first(edit self, take version: Version) {
  if version.source.path != @latest.source.path {
    @outranked.swap_remove(version.source.path)
    @outranked[@latest.source.path] = @latest
  }

  @latest = version
}

fn Notice.version_at(self, path: Text) -> Version? {
  if path == @latest.source.path { @latest } else { @outranked.get(path) }
}

fn Version.supersedes(self, other: Version) -> Bool {
  if @is_gone != other.is_gone { other.is_gone } else { @source.supersedes(other.source) }
}

fn latest_of(versions: Map<Text, Version>) -> Version? {
  claim (result is none) == versions.is_empty()
  claim if result is some(version) {
    (any _, each in versions { each == version })
      and every _, other in versions { not ranks_above(other, version) }
  }

  var latest: Version? = none
  for _, version in versions {
    if latest is some(best) and best.supersedes(version) { continue }
    latest = version
  }

  latest
}
