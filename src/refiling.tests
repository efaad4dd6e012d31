import ./returns
import ./samples { ledger_with, reject }

test "the worker reads a refiled return as it last went, but for send_anyway" (drawn: Return) {
  first = Return { ..drawn, attempt: 1, document: "the first" }
  second = Return { ..drawn, attempt: 2 }
  var books = ledger_with([first])
  for one in [first, second] { reject(edit books, one) }
  contents = as_file(next_attempts(books, RefileOptions { id: drawn.id, print: false }))
  expect contents.count("\n") == 1
  expect returns.parse(contents) == Return { ..drawn, attempt: 3, send_anyway: false }
}
