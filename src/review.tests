import ./samples { hear, send, send_and_hear, start }
import ./tallies { Counts, Tally }

// Makes every change that's due, and returns the patterns that are then held.
fn reviewed(edit books: Ledger, now: Moment = start) -> List<Text> {
  while next_change(books, now, 24h) is some(change) { books.apply(change) }
  books.holds.map(hold => hold.grounds.pattern.join(" "))
}

test "returns that await a verdict count for neither side" {
  var books = Ledger.new()
  send_and_hear(edit books, 50, "good", accepted: true)
  pending = send(edit books, 500, "bad")
  _ = send(edit books, 500, "good")
  expect reviewed(edit books).is_empty()

  for id in pending[..6] { hear(edit books, id, accepted: false) }
  expect reviewed(edit books) == ["bad"]
  expect books.holds[0].grounds.counts
    == Counts { matching: Tally { rejected: 6 }, others: Tally { accepted: 50 } }
}

test "two faults get a hold each, and what they share gets none" {
  var books = Ledger.new()
  send_and_hear(edit books, 100, "all good", accepted: true)
  send_and_hear(edit books, 30, "all a", accepted: false)
  send_and_hear(edit books, 20, "all b", accepted: false)
  expect reviewed(edit books).sorted() == ["a", "b"]
}

test "old rejections start no hold" {
  var books = Ledger.new()
  send_and_hear(edit books, 100, "good", accepted: true)
  send_and_hear(edit books, 30, "bad", accepted: false)
  expect reviewed(edit books, now: start + 25h).is_empty()
  expect reviewed(edit books, now: start + 24h) == ["bad"]
}
