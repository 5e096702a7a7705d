// Logs each change to a notice and each problem once, and each look over the tree that fails.
import io
import logging
import ./board { Board, Closing, Status }
import ./inbox { Problem }

// A Status without its details, which can change with nothing new to log.
type Stage = open | flagged | replaced | canceled

table stage_of(status: Status) -> Stage {
  :open                                      => :open
  :overdue(_)                                => :flagged
  :closed(Closing { action: :replaces, .. }) => :replaced
  :closed(Closing { action: :cancels, .. })  => :canceled
}

// A problem in the words of the log, whose `file` is a path in the tree or else "book".
data NotRead { file: Text, reason: Text }

// What has been logged so far. A notice that isn't in `stages` has always been open.
pub type Journal { stages: Map<Text, Stage> = Map(), not_read: Set<NotRead> = Set() }

pub fn Journal.new() -> Journal { Journal {} }

pub fn Journal.log_notices(edit self, notices: Board, now: Moment) {
  for id in notices.ids() {
    status = notices.status(id, now) else panic("the board has each notice that it lists")
    if stage_of(status) != (@stages.get(id) else :open) {
      log_change(id, status)
      @stages[id] = stage_of(status)
    }
  }
}

fn log_change(id: Text, status: Status) {
  match status {
    :open => logging.info("flag lowered", [("notice", "{id}")])
    :overdue(lapse) => logging.warn("flag raised", [
      ("notice", "{id}"),
      ("lapsed", "{lapse.at}"),
      ("file", "{lapse.last_mentioned_in}"),
    ])
    :closed(closing) => {
      how: LogLine = if closing.action is :cancels { "cancelled_by" } else { "replaced_by" }
      logging.info("notice closed", [
        ("notice", "{id}"),
        (how, "{closing.by}"),
        ("file", "{closing.path}"),
      ])
    }
  }
}

pub fn Journal.log_problems(edit self, in_tree: [Problem], in_book: [Text]) {
  lines = in_tree.map(problem => NotRead { file: problem.path, reason: problem.message })
    + in_book.map(reason => NotRead { file: "book", reason })
  for line in lines {
    if not @not_read.has(line) {
      logging.warn("not read", [("file", "{line.file}"), ("reason", "{line.reason}")])
    }
  }

  @not_read = Set.of(lines)
}

pub fn log_failed_look(failure: io.Error) {
  logging.warn("tree not looked over", [("reason", "{failure.reason}")])
}
