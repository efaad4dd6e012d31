// Where each return stands, as a line of JSON for other programs to read.
import json { Json }
import ./ledger { Ledger }

data Row is Json { id: Text, state: Text, deadline: Moment, holds: List<Int>, reason: Text? }

pub fn of(books: Ledger) -> Text {
  reasons = Map.of(
    books.outcomes.filter(outcome => outcome.is_rejected),
    outcome => (outcome.id, outcome.reason),
  )
  var lines = ""
  for id, entry in books.entries {
    state = match entry.stage {
      :waiting => if books.is_held(entry) { "held" } else { "queued" }
      :unconfirmed => "sending"
      :awaiting | :accepted | :rejected => entry.stage.name
    }

    holds = books.holds_on(entry).map(index => index + 1)
    row = Row { id, state, deadline: entry.filing.deadline, holds, reason: reasons.get(id) }
    lines.add("{json.encode(row)}\n")
  }

  lines
}
