// Follows the links, to find what a notice has replaced and which notices are in a circle.
part of board

// Returns the notices that this one has replaced, directly or through others, nearest first.
pub fn Board.chain(self, id: Text) -> List<Text> {
  // Each was replaced by this notice, or by one that's before it in the chain.
  claim every at, older in result {
    @replaces(id, older) or any before in 0..at { @replaces(result[before], older) }
  }

  // None is left out, and none is there twice.
  claim every newer: Text {
    every older: Text {
      if (newer == id or result.has(newer)) and @replaces(newer, older) {
        older == id or result.has(older)
      }
    }
  }

  claim not result.has(id) and result.all_distinct(each => each)

  start = @notices.find(id) else return []
  found = @with_all_replaced([start]).keys()
  names = found[1..].map(each => copy @notices.name_of(each))
  prove found.all_distinct(each => each)
  prove every at in 0..names.size { @notices.find(names[at]) == found[at + 1] }
  prove every name: Text {
    (name == id or names.has(name)) == (@notices.find(name) is some(known) and found.has(known))
  }

  prove every newer in found {
    every older: Id<Notice> {
      if @links.has(newer, older) { found.has(older) }
    }
  }

  prove every at, older in names {
    @is_linked(id, older) or any before in 0..at { @is_linked(names[before], older) }
  }

  names
}

// Returns the notices whose replacements only lead round in a circle, sorted. The rules close them,
// though nothing has really taken their place.
pub fn Board.replaced_in_a_circle(self) -> List<Text> {
  claim @is_a_circle(result)
  claim every group: List<Text> {
    if @is_a_circle(group) {
      every id in group { result.has(id) }
    }
  }

  all = @notices.by_id.ids()
  chain_ends = all.filter(each => @links.lefts_of(each).is_empty() or @is_canceled(each))
  in_a_chain = @with_all_replaced(chain_ends)
  circle =
    all.filter(each => not in_a_chain.has(each)).map(each => copy @notices.name_of(each)).sorted()
  prove every id: Text {
    circle.has(id) == (@notices.find(id) is some(known) and not in_a_chain.has(known))
  }

  prove every each in all {
    chain_ends.has(each) == not @is_only_replaced(@notices.name_of(each))
  } by {
    replaced_has_a_link(self, each)
  }

  prove every id: Text {
    if @is_only_replaced(id) { @notices.find(id) is not none }
  }

  prove every group: List<Text> {
    if @is_a_circle(group) {
      every id in group { circle.has(id) }
    }
  } by {
    chains_miss_circles(self, chain_ends, in_a_chain.keys(), group)
    prove every id in group {
      @notices.find(id) is some(known) and not in_a_chain.has(known)
    }
  }

  circle
}

// Returns `starts`, and then every notice that their links lead to, breadth first.
fn Board.with_all_replaced(self, starts: [Id<Notice>]) -> Set<Id<Notice>> {
  proved require every start in starts { @notices.has(start) }
  claim every start in starts { result.has(start) }
  claim every each in result { @notices.has(each) }
  claim starts.is_empty() or result.keys()[0] == starts[0]
  claim follows_links(@links, starts, result.keys())
  claim every newer in result { has_all_replaced_by(@links, newer, result) }

  var found = Set.of(starts), waiting = Deque<Id<Notice>>()
  for at, start in starts {
    invariant waiting.items() == starts[..at]

    waiting.push_back(start)
  }

  while waiting.pop_front() is some(replacement) {
    invariant every start in starts { found.has(start) }
    invariant every each in found { @notices.has(each) }
    invariant every each in waiting { found.has(each) }
    invariant starts.is_empty() or found.keys()[0] == starts[0]
    invariant follows_links(@links, starts, found.keys())
    invariant every newer in found {
      waiting.items().has(newer) or has_all_replaced_by(@links, newer, found)
    }

    nearest = @links.rights_of(replacement).sorted_by(each => @notices.name_of(each)[..])
    for at, replaced in nearest {
      invariant every start in starts { found.has(start) }
      invariant every each in found { @notices.has(each) }
      invariant every each in waiting { found.has(each) }
      invariant found.has(replacement)
      invariant starts.is_empty() or found.keys()[0] == starts[0]
      invariant follows_links(@links, starts, found.keys())
      invariant every done in nearest[..at] { found.has(done) }
      invariant every newer in found {
        newer == replacement
          or waiting.items().has(newer)
          or has_all_replaced_by(@links, newer, found)
      }

      if found.add(replaced) { waiting.push_back(replaced) }
    }
  }

  found
}

// Two notices are linked exactly when the first replaces the second.
pub proof fn links_are_right(board: Board, newer: Text, older: Text) {
  about board.replaces(newer, older)
  claim board.is_linked(newer, older) == board.replaces(newer, older)
}
