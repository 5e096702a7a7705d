// The files that senders drop beside their bulletins, such as charts and checksums.

pub type Ending = Text
  where it.size >= 2 and it.starts_with(".") and not it.has('/'),
    "has to be a dot and at least one more character, with no slash"

pub data Attachments { endings: List<Ending> = [] }

// Whether the file at this path may be an attachment. A bulletin can have such a name too, so that
// also depends on what's in it.
pub fn Attachments.may_include(self, path: Str) -> Bool {
  @endings.any(ending => has_ending(path, ending))
}

// An ending has no slash, so it can't reach back into a folder's name.
fn has_ending(path: Str, ending: Ending) -> Bool {
  path.size >= ending.size and path.bytes[path.size - ending.size..].equals_no_case_ascii(ending)
}
