// Where each return stands, as a line of JSON for other programs to read.
import json { Json }
import ./ledger { Ledger }
import ./wording { agency_answer }

data Row is Json { id: Text, state: Text, deadline: Moment, holds: List<Int>, reason: Text? }

pub fn of(books: Ledger) -> Text {
  reasons = Map.of(
    books.outcomes.filter(outcome => outcome.is_rejected),
    outcome => (outcome.id, outcome.reason),
  )
  var lines = ""
  for id, entry in books.entries {
    state = match entry.stage {
      :waiting => if books.is_held(entry) { "held" } else { "queued" }
      :unconfirmed => "sending"
      :awaiting => "awaiting"
      :accepted => "accepted"
      :rejected => "rejected"
      :undeliverable(_) => "undeliverable"
    }

    holds = books.holds_on(entry).map(index => index + 1)
    reason: Text? = if entry.stage is :undeliverable(status) {
      agency_answer(status)
    } else {
      reasons.get(id)
    }

    row = Row { id, state, deadline: entry.filing.deadline, holds, reason }
    lines.add("{json.encode(row)}\n")
  }

  lines
}
