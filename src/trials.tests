import ./ledger { Batch }
import ./samples { attempt, filing, hear, ledger_with, send_batch, start, start_hold }

fn held_backlog() -> Ledger {
  var books = ledger_with(List.filled_by(9, i => filing("r{i}", "bad", due_in: 100h + 1h * i)))
  start_hold(edit books, "bad")
  books
}

test "one trial goes in each interval, and it's the return with the most time left" {
  var books = held_backlog()
  expect send_batch(edit books, 14m) == ""
  expect send_batch(edit books, 15m) == "r8"
  expect send_batch(edit books, 29m) == ""
  expect send_batch(edit books, 30m) == "r7"
}

test "trials pause while three await a verdict, but not forever" {
  var books = held_backlog()
  for hour in 1..=3 { expect send_batch(edit books, 1h * hour) != "" }
  expect send_batch(edit books, 4h) == ""
  hear(edit books, "r7", accepted: false)
  expect send_batch(edit books, 5h) == "r5"
  expect send_batch(edit books, 24h) == ""
  expect send_batch(edit books, 25h) == "r4"
}

test "trials go on after the clock is set back" {
  var books = held_backlog()
  expect send_batch(edit books, 9000h) == "r8"
  expect send_batch(edit books, 1h) == "r7"
  expect send_batch(edit books, 61m) == ""
}

test "a trial takes a place in the batch, however long the queue" {
  var books = held_backlog()
  books.apply(:received([filing("x", due_in: 1h), filing("y", due_in: 2h)]))
  expect send_batch(edit books, 1h, size: 2) == "r8 x"
}

test "a trial is like the rejected returns, and free of other holds if it can be" {
  var books = ledger_with([
    filing("both", "a b usual", due_in: 9h),
    filing("unlike", "a", due_in: 8h),
    filing("alike", "a usual", due_in: 7h),
  ])
  start_hold(edit books, "a", typical: "a usual")
  start_hold(edit books, "b")
  expect send_batch(edit books, 1h) == "alike both"
}

test "when holds outnumber a batch's places, they take turns" {
  var books = ledger_with([filing("a1", "a"), filing("a2", "a"), filing("b1", "b")])
  for feature in ["a", "b"] { start_hold(edit books, feature) }
  expect send_batch(edit books, 15m, size: 1) == "a1"
  expect send_batch(edit books, 16m, size: 1) == "b1"
}

test "an undeliverable trial uses no interval, and leaves no gap in the row of passes" {
  var books = held_backlog()
  hear(edit books, send_batch(edit books, 1h), accepted: true)
  batch = Batch { trials: [TrialPick { id: "r7", hold: 0 }] }
  books.apply(:dispatched(batch, start + 2h))
  books.apply(:turned_away_alone("r7", 422))
  expect send_batch(edit books, 2h + 1m) == "r6" and send_batch(edit books, 3h) == "r5"

  hear(edit books, "r6", accepted: true)
  expect not have_passed(books, books.holds[0])
  hear(edit books, "r5", accepted: true)
  expect have_passed(books, books.holds[0])
}

test "a rejected trial stays rejected, whatever becomes of its return's next attempt" {
  var books = held_backlog()
  hear(edit books, send_batch(edit books, 1h), accepted: false)
  books.apply(:received([attempt(2, "r8", "bad")]))
  expect send_batch(edit books, 2h) == "r8"
  hear(edit books, "r8~2", accepted: true)
  hear(edit books, send_batch(edit books, 3h), accepted: true)
  expect books.holds[0].trials.map(trial => books.stage_of_trial(trial) == :accepted)
    == [false, true, true]
  expect not have_passed(books, books.holds[0])

  hear(edit books, send_batch(edit books, 4h), accepted: true)
  expect have_passed(books, books.holds[0])
}

test "an undeliverable attempt strikes only its own trial" {
  var books = held_backlog()
  hear(edit books, send_batch(edit books, 1h), accepted: false)
  books.apply(:received([attempt(2, "r8", "bad")]))
  books.apply(:dispatched(Batch { trials: [TrialPick { id: "r8", hold: 0 }] }, start + 2h))
  books.apply(:turned_away_alone("r8", 422))
  expect books.holds[0].trials.map(trial => trial.sent_at) == [start + 1h]
}

test "a withdrawn return goes neither as a trial nor after the lift" {
  var books = held_backlog()
  for id in ["r0", "r8"] { books.apply(:withdrawn(id)) }
  expect send_batch(edit books, 1h) == "r7"
  books.apply(:hold_lifted(0, start + 2h))
  expect send_batch(edit books, 2h) == "r1 r2 r3 r4 r5 r6"
}

test "withdrawing a rejected trial doesn't let the passes before it lift the hold" {
  var books = held_backlog()
  for hour in 1..=3 { _ = send_batch(edit books, 1h * hour) }
  for id in ["r8", "r7"] { hear(edit books, id, accepted: true) }
  hear(edit books, send_batch(edit books, 4h), accepted: false)
  books.apply(:withdrawn("r5"))
  hear(edit books, "r6", accepted: true)
  expect not have_passed(books, books.holds[0])
}
