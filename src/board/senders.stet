// The identifiers that more than one sender gives.
part of board

// An identifier that files in the tree give under several senders, with each sender's latest file.
// That's only a path, so that touching the file doesn't change the list and have it printed again.
pub data SharedId { id: Text, paths: Map<Sender, Text> }

// Returns the identifiers that files now give under more than one sender, in no order.
pub fn Board.shared_ids(self) -> List<SharedId> {
  claim every id: Text {
    @has_two_senders(id) == any shared in result { shared.id == id }
  }

  claim every shared in result { @are_latest_givers(shared.id, shared.paths) }

  prove every id: Text {
    if @has_two_senders(id) { @notices.find(id) is not none }
  }

  var all = List<SharedId>()
  ids = @notices.by_id.ids()
  for at, each in ids {
    invariant every shared in all {
      @has_two_senders(shared.id) and @are_latest_givers(shared.id, shared.paths)
    }

    invariant every done in ids[..at] {
      if @has_two_senders(@notices.name_of(done)) {
        any shared in all { shared.id == @notices.name_of(done) }
      }
    }

    if @shared_id(each) is some(shared) { all.push(shared) }
  }

  all
}

fn Board.shared_id(self, known: Id<Notice>) -> SharedId? {
  proved require @notices.has(known)
  claim (result is not none) == @has_two_senders(@notices.name_of(known))
  claim if result is some(shared) {
    shared.id == @notices.name_of(known) and @are_latest_givers(shared.id, shared.paths)
  }

  notice = @notices.at(known)
  proof versions_are_givers(self, @notices.name_of(known), notice)
  if notice.outranked.is_empty() { return none }
  files = notice.latest_by_sender()
  prove (files.size > 1) == @has_two_senders(@notices.name_of(known))
  if files.size <= 1 { return none }
  SharedId { id: @notices.name_of(known), paths: paths_of(files) }
}

fn paths_of(files: Map<Sender, Source>) -> Map<Sender, Text> {
  claim every sender, path in result { files.get(sender)?.path == path }
  claim every sender, file in files { result.get(sender) == file.path }

  var paths = Map<Sender, Text>()
  for sender, file in files { paths[sender] = file.path }
  paths
}

// Returns each sender's latest file that gives the notice now.
fn Notice.latest_by_sender(self) -> Map<Sender, Source> {
  proved require @is_ranked()
  claim every sender, file in result {
    file.sender == sender and @standing_source(file.path) == file
  }

  claim every path: Text {
    if @standing_source(path) is some(file) and file.sender is some(sender) {
      result.get(sender) is some(latest) and not is_later(file, latest)
    }
  }

  var files = Map<Sender, Source>()
  keep_if_later(edit files, @latest)
  for _, version in @outranked {
    invariant every sender, file in files {
      file.sender == sender and @standing_source(file.path) == file
    }

    invariant every path: Text {
      if not _rest.has(path)
          and @standing_source(path) is some(file)
          and file.sender is some(sender) {
        files.get(sender) is some(latest) and not is_later(file, latest)
      }
    }

    keep_if_later(edit files, version)
  }

  files
}

fn keep_if_later(edit files: Map<Sender, Source>, version: Version) {
  sender = version.source.sender else return
  if version.is_gone or files.get(sender) is some(kept) and kept.supersedes(version.source) {
    return
  }

  files[sender] = version.source
}
