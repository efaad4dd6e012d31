import ./samples { filing, hear, send, send_and_hear, send_batch, start }
import ./tallies { Counts, Tally }

// Makes every change that's due, and returns the patterns that are then held.
fn reviewed(edit books: Ledger, now: Moment = start) -> List<Text> {
  while next_change(books, now, 24h) is some(change) { books.apply(change) }
  books.holds.filter(hold => hold.status is :active).map(hold => hold.grounds.pattern.join(" "))
}

test "returns that await a verdict count for neither side" {
  var books = Ledger.new()
  send_and_hear(edit books, 50, "good", accepted: true)
  pending = send(edit books, 500, "bad")
  _ = send(edit books, 500, "good")
  expect reviewed(edit books).is_empty()

  for id in pending[..6] { hear(edit books, id, accepted: false) }
  expect reviewed(edit books) == ["bad"]
  expect books.holds[0].grounds.counts
    == Counts { matching: Tally { rejected: 6 }, others: Tally { accepted: 50 } }
}

test "two faults get a hold each, and what they share gets none" {
  var books = Ledger.new()
  send_and_hear(edit books, 100, "all good", accepted: true)
  send_and_hear(edit books, 30, "all a", accepted: false)
  send_and_hear(edit books, 20, "all b", accepted: false)
  expect reviewed(edit books).sorted() == ["a", "b"]
}

test "old rejections start no hold" {
  var books = Ledger.new()
  send_and_hear(edit books, 100, "good", accepted: true)
  send_and_hear(edit books, 30, "bad", accepted: false)
  expect reviewed(edit books, now: start + 25h).is_empty()
  expect reviewed(edit books, now: start + 24h) == ["bad"]
}

// A hold on "bad", with a backlog that arrived in the opposite order to its deadlines.
fn held_backlog() -> Ledger {
  var books = Ledger.new()
  send_and_hear(edit books, 100, "good", accepted: true)
  send_and_hear(edit books, 30, "bad", accepted: false)
  expect reviewed(edit books) == ["bad"]
  books.apply(:received(List.filled_by(8, i => filing("r{i}", "bad", due_in: 100h - 1h * i))))
  books
}

fn try_one(edit books: Ledger, hour: Int, accepted: Bool) {
  hear(edit books, send_batch(edit books, 1h * hour), accepted)
}

test "three passes in a row lift a hold, and the backlog goes by deadline" {
  var books = held_backlog()
  for hour, accepted in [true, false, true, true, true] {
    expect reviewed(edit books) == ["bad"]
    try_one(edit books, hour + 1, accepted)
  }

  expect reviewed(edit books).is_empty()
  expect send_batch(edit books, 5h) == "r7 r6 r5"
}

test "a trial that awaits its verdict is neither a pass nor a failure" {
  var books = held_backlog()
  try_one(edit books, 1, accepted: true)
  slow = send_batch(edit books, 2h)
  for hour in 3..=4 { try_one(edit books, hour, accepted: true) }
  expect reviewed(edit books) == ["bad"]

  accepted = each(true, false)
  hear(edit books, slow, accepted)
  expect reviewed(edit books).is_empty() == accepted
}

test "late rejections from before a lift don't start the hold again, but new ones do" {
  var books = held_backlog()
  stale = send(edit books, 40, "bad")
  for hour in 1..=3 { try_one(edit books, hour, accepted: true) }
  expect reviewed(edit books).is_empty()

  for id in stale { hear(edit books, id, accepted: false) }
  expect reviewed(edit books).is_empty()

  send_and_hear(edit books, 5, "bad", accepted: false)
  expect reviewed(edit books) == ["bad"] and books.holds.size == 2
}

test "a hold is narrowed to a pair when later verdicts clear the rest" {
  var books = Ledger.new()
  send_and_hear(edit books, 40, "b", accepted: true)
  send_and_hear(edit books, 10, "a b", accepted: false)
  expect reviewed(edit books) == ["a"]

  books.apply(:received([filing("both", "a b"), filing("one", "a")]))
  expect send_batch(edit books, 0s) == ""
  send_and_hear(edit books, 2, "a", accepted: true)
  expect reviewed(edit books) == ["a"]

  send_and_hear(edit books, 6, "a", accepted: true)
  expect reviewed(edit books) == ["a b"]
  expect send_batch(edit books, 0s) == "one"
}

test "a hold isn't narrowed while the returns that it would free are being rejected" {
  var books = Ledger.new()
  send_and_hear(edit books, 40, "b", accepted: true)
  send_and_hear(edit books, 10, "a b", accepted: false)
  expect reviewed(edit books) == ["a"]

  send_and_hear(edit books, 12, "a", accepted: true)
  send_and_hear(edit books, 1, "a", accepted: false)
  expect reviewed(edit books) == ["a"]
}

test "a hold on a pair is joined by a wider one when the fault turns out to be wider" {
  var books = Ledger.new()
  for features in ["a", "b", "c"] { send_and_hear(edit books, 18, features, accepted: true) }
  send_and_hear(edit books, 10, "a b", accepted: false)
  expect reviewed(edit books) == ["a b"]

  send_and_hear(edit books, 40, "c", accepted: true)
  send_and_hear(edit books, 10, "a", accepted: false)
  expect reviewed(edit books) == ["a b", "a"]
}
