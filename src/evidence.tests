import ./ledger { Ledger }
import ./samples { hear_page, start, start_hold }

test "verdicts that a hold explains still take their place among the 8,192" {
  var books = Ledger.new()
  hear_page(edit books, 10, "good", accepted: true)
  hear_page(edit books, 8190, "bad", accepted: false)
  start_hold(edit books, "bad")
  expect unexplained(books, start).map(outcome => outcome.id) == ["sent-9", "sent-8"]
}
