// Keeps the closings, and a link from each replacement to the notice that it replaces.
part of board

fn add_closing(
  edit closings: Map<Text, Set<Closing>>,
  edit links: ManyToMany<Notice, Notice, ()>,
  notices: NamedIdMap<Text, Notice>,
  target: Text,
  closing: Closing,
) {
  proved require has_every_link(links, notices, closings),
    has_only_true_links(links, notices, closings)
  proved require notices.find(closing.by) is not none
  claim has_every_link(links, notices, closings)
  claim has_only_true_links(links, notices, closings)

  closings.get_or_insert(target, Set()).add(closing)
  link(edit links, notices, target, closing)
}

// Replacements that were read before may only now have an earlier notice to point at.
fn relink(
  edit links: ManyToMany<Notice, Notice, ()>,
  notices: NamedIdMap<Text, Notice>,
  closings: Map<Text, Set<Closing>>,
  id: Text,
  is_earliest: Bool,
  before: ProofOnly<NamedIdMap<Text, Notice>>,
) {
  proved require has_every_link(links, before, closings),
    has_only_true_links(links, before, closings)
  proved require keeps_first_days(before, notices, if is_earliest { id } else { none })
  claim has_every_link(links, notices, closings)
  claim has_only_true_links(links, notices, closings)

  if not is_earliest { return }
  against = closings.get(id) else return
  for closing in against {
    invariant every newer: Id<Notice> {
      every older: Id<Notice> {
        links.has(newer, older)
          == ((old links).has(newer, older) or any done in against {
            not _rest.has(done) and calls_for_link(notices, id, done, newer, older)
          })
      }
    }

    link(edit links, notices, id, closing)
  }
}

// Adds a link if `closing` replaces `target`, and that notice has been read.
fn link(
  edit links: ManyToMany<Notice, Notice, ()>,
  notices: NamedIdMap<Text, Notice>,
  target: Text,
  closing: Closing,
) {
  claim every newer: Id<Notice> {
    every older: Id<Notice> {
      links.has(newer, older)
        == ((old links).has(newer, older) or calls_for_link(notices, target, closing, newer, older))
    }
  }

  replaced = notices.find(target) else return
  if closing.action is :replaces and notices.at(replaced).is_closed_by(closing) {
    replacement = notices.find(closing.by) else panic("a closing is read with its own notice")
    _ = links.add(replacement, replaced, ())
  }
}
