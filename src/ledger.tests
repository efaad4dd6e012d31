import ./samples { dispatch, filing, hear, ledger_with, start, start_hold }

test "a return goes from waiting to its verdict" {
  var books = ledger_with([filing("a")])
  expect books.stage_of("a") == :waiting
  dispatch(edit books, ["a"])
  expect books.stage_of("a") == :unconfirmed
  books.apply(:confirmed(["a"]))
  expect books.stage_of("a") == :awaiting and books.outcomes.is_empty()
  hear(edit books, "a", accepted: false)
  expect books.stage_of("a") == :rejected and books.outcomes.size == 1
}

test "a verdict that overtakes the confirmation stands" {
  var books = ledger_with([filing("a")])
  dispatch(edit books, ["a"])
  hear(edit books, "a", accepted: true)
  books.apply(:confirmed(["a"]))
  expect books.stage_of("a") == :accepted
}

test "a repeated verdict, or one for a return that wasn't sent, doesn't count" {
  var books = ledger_with([filing("a"), filing("b")])
  dispatch(edit books, ["a"])
  hear(edit books, "a", accepted: true)
  for id in ["a", "b", "stranger"] { hear(edit books, id, accepted: false) }
  expect books.stage_of("a") == :accepted and books.stage_of("b") == :waiting
  expect books.outcomes.size == 1 and books.feed_position == 4
}

test "when one page has two verdicts on a return, the first stands" {
  var books = ledger_with([filing("a")])
  dispatch(edit books, ["a"])
  accepted = each(true, false)
  verdicts: List<Verdict> = [
    Verdict { id: "a", accepted },
    Verdict { id: "a", accepted: not accepted },
  ]
  books.apply(:heard(Page { verdicts, next: 2 }, start))
  expect books.stage_of("a") == if accepted { Stage.accepted } else { Stage.rejected }
  expect books.outcomes.map(outcome => outcome.is_rejected) == [not accepted]
}

test "a new version replaces a return only while it's waiting" {
  var books = ledger_with([filing("a", "old"), filing("b", "old")])
  dispatch(edit books, ["a"])
  books.apply(:received([filing("a", "new"), filing("b", "new")]))
  expect books.entries["a"].filing == filing("a", "old") and books.stage_of("a") == :unconfirmed
  expect books.entries["b"].filing == filing("b", "new")
}

test "a batch marks just its own returns as sent, and gives each hold its own trial" {
  var books = ledger_with([filing("a", "x"), filing("b", "y"), filing("c"), filing("left")])
  for feature in ["x", "y", "z"] { start_hold(edit books, feature) }
  trials: List<TrialPick> = [TrialPick { id: "b", hold: 1 }, TrialPick { id: "a", hold: 0 }]
  books.apply(:dispatched(Batch { trials, regular: ["c"] }, start + 1h))
  expect books.entries.map((_, entry) => entry.batch) == [1, 1, 1, 0]
  expect books.count_at(:unconfirmed) == 3 and books.stage_of("left") == :waiting
  expect books.holds[0].trials == [Trial { id: "a", sent_at: start + 1h }]
  expect books.holds[1].trials == [Trial { id: "b", sent_at: start + 1h }]
  expect books.holds[2].trials.is_empty()
}

test "an undeliverable return takes no verdict, until it's submitted and sent again" {
  var books = ledger_with([filing("a", "old")])
  dispatch(edit books, ["a"])
  books.apply(:set_aside("a", 413))
  hear(edit books, "a", each(true, false))
  expect books.stage_of("a") == :undeliverable(413) and books.outcomes.is_empty()

  again = filing("a", each("old", "new"))
  books.apply(:received([again]))
  expect books.stage_of("a") == :waiting and books.entries["a"].filing == again
  dispatch(edit books, ["a"])
  hear(edit books, "a", accepted: true)
  expect books.stage_of("a") == :accepted
}

test "a verdict that overtakes the agency's refusal stands" {
  var books = ledger_with([filing("a")])
  dispatch(edit books, ["a"])
  hear(edit books, "a", accepted: true)
  books.apply(:set_aside("a", 400))
  expect books.stage_of("a") == :accepted
}
