import json
import ./samples { dispatch, filing, ledger_with }

test "a new version replaces a waiting return, and is refused once that has been sent" {
  var books = ledger_with([filing("sent"), filing("waiting")])
  dispatch(edit books, ["sent"])
  lines = [filing("sent", "new"), filing("waiting", "new")].map(one => json.encode(one))
  reason = "sent has already been sent, so a new version needs a new id"
  expect sort_lines(books, lines.join("\n")) == Intake {
    taken: [filing("waiting", "new")],
    replaced: ["waiting"],
    refused: [Refusal { line_number: 1, reason }],
  }

  expect sort_lines(books, json.encode(filing("sent"))) == Intake {}
}

test "no line goes unnoticed, whatever it holds" (contents: List<u8>) {
  sorted = sort_lines(Ledger.new(), concat(["\n", contents]))
  lines = contents.split('\n').filter(line => not line.trim().is_empty())
  expect sorted.taken.size + sorted.refused.size == lines.size
}
