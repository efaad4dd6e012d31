// Where each return stands, as a line of JSON for other programs to read.
import json { Json }
import ./ledger { Ledger }
import ./wording { why_undeliverable }

data Row is Json {
  id: Text,
  state: Text,
  deadline: Moment,
  holds: List<Int>,
  reason: Text?,
  attempt: Int?,  // after the first
}

pub fn of(books: Ledger) -> Text {
  var lines = ""
  for id, entry in books.entries {
    state = match entry.stage {
      :waiting => if books.is_held(entry) { "held" } else { "queued" }
      :unconfirmed => "sending"
      :awaiting => "awaiting"
      :accepted => "accepted"
      :rejected => "rejected"
      :undeliverable(_) => "undeliverable"
      :withdrawn(_) => "withdrawn"
    }

    holds = books.holds_on(entry).map(index => index + 1)
    reason: Text? = match entry.stage {
      :undeliverable(obstacle) => why_undeliverable(obstacle)
      :rejected => entry.reason
      else => none
    }

    attempt: Int? = if entry.filing.attempt > 1 { entry.filing.attempt } else { none }
    row = Row { id, state, deadline: entry.filing.deadline, holds, reason, attempt }
    lines.add("{json.encode(row)}\n")
  }

  lines
}
