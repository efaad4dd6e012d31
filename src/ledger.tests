import ./samples { attempt, dispatch, filing, hear, ledger_with, reject, start, start_hold }

test "a return goes from waiting to its verdict" {
  var books = ledger_with([filing("a")])
  expect books.stage_of("a") == :waiting
  dispatch(edit books, ["a"])
  expect books.stage_of("a") == :unconfirmed
  books.apply(:confirmed(["a"]))
  expect books.stage_of("a") == :awaiting and books.outcomes.is_empty()
  hear(edit books, "a", accepted: false)
  expect books.stage_of("a") == :rejected and books.outcomes.size == 1
}

test "a verdict that overtakes the confirmation stands" {
  var books = ledger_with([filing("a")])
  dispatch(edit books, ["a"])
  hear(edit books, "a", accepted: true)
  books.apply(:confirmed(["a"]))
  expect books.stage_of("a") == :accepted
}

test "a repeated verdict, or one for a return that wasn't sent, doesn't count" {
  var books = ledger_with([filing("a"), filing("b")])
  dispatch(edit books, ["a"])
  hear(edit books, "a", accepted: true)
  for id in ["a", "b", "stranger"] { hear(edit books, id, accepted: false) }
  expect books.stage_of("a") == :accepted and books.stage_of("b") == :waiting
  expect books.outcomes.size == 1 and books.feed_position == 4
}

test "when one page has two verdicts on a return, the first stands" {
  var books = ledger_with([filing("a")])
  dispatch(edit books, ["a"])
  accepted = each(true, false)
  verdicts: List<Verdict> = [
    Verdict { id: "a", accepted },
    Verdict { id: "a", accepted: not accepted },
  ]
  books.apply(:heard(Page { verdicts, next: 2 }, start))
  expect books.stage_of("a") == if accepted { Stage.accepted } else { Stage.rejected }
  expect books.outcomes.map(outcome => outcome.is_rejected) == [not accepted]
}

test "a new version replaces a return only while it's waiting" {
  var books = ledger_with([filing("a", "old"), filing("b", "old")])
  dispatch(edit books, ["a"])
  books.apply(:received([filing("a", "new"), filing("b", "new")]))
  expect books.entries["a"].filing == filing("a", "old") and books.stage_of("a") == :unconfirmed
  expect books.entries["b"].filing == filing("b", "new")
}

test "a batch marks just its own returns as sent, and gives each hold its own trial" {
  var books = ledger_with([filing("a", "x"), filing("b", "y"), filing("c"), filing("left")])
  for feature in ["x", "y", "z"] { start_hold(edit books, feature) }
  trials: List<TrialPick> = [TrialPick { id: "b", hold: 1 }, TrialPick { id: "a", hold: 0 }]
  books.apply(:dispatched(Batch { trials, regular: ["c"] }, start + 1h))
  expect books.entries.map((_, entry) => entry.batch) == [1, 1, 1, 0]
  expect books.count_at(:unconfirmed) == 3 and books.stage_of("left") == :waiting
  expect books.holds[0].trials == [Trial { id: "a", sent_at: start + 1h }]
  expect books.holds[1].trials == [Trial { id: "b", sent_at: start + 1h }]
  expect books.holds[2].trials.is_empty()
}

test "an undeliverable return takes no verdict, until it's submitted and sent again" {
  var books = ledger_with([filing("a", "old")])
  dispatch(edit books, ["a"])
  books.apply(:turned_away_alone("a", 413))
  hear(edit books, "a", each(true, false))
  expect books.stage_of("a") == :undeliverable(:answered(413)) and books.outcomes.is_empty()

  again = filing("a", each("old", "new"))
  books.apply(:received([again]))
  expect books.stage_of("a") == :waiting and books.entries["a"].filing == again
  dispatch(edit books, ["a"])
  hear(edit books, "a", accepted: true)
  expect books.stage_of("a") == :accepted
}

test "a verdict that overtakes the agency's refusal stands" {
  var books = ledger_with([filing("a")])
  dispatch(edit books, ["a"])
  hear(edit books, "a", accepted: true)
  books.apply(:turned_away_alone("a", 400))
  expect books.stage_of("a") == :accepted
}

test "a new attempt waits in its return's old place, and each attempt is evidence once" {
  var books = ledger_with([filing("first"), filing("a", "old"), filing("last")])
  reject(edit books, filing("a", "old"))
  books.apply(:received([attempt(2, "a", "new")]))
  expect books.entries.keys() == ["first", "a", "last"] and books.stage_of("a") == :waiting

  dispatch(edit books, ["a"])
  for _ in 0..2 { hear(edit books, "a~2", accepted: true) }
  expect books.stage_of("a") == :accepted and books.attempt("a", 1)?.stage == :rejected
  expect books.outcomes.map(one => "{one.id} {one.attempt} {one.features[0]} {one.is_rejected}")
    == ["a 1 old true", "a 2 new false"]
}

test "only a verdict on its own id at the agency decides an attempt" {
  var books = Ledger.new()
  for number in 1..=2 { reject(edit books, attempt(number, "a")) }
  books.apply(:received([attempt(3, "a")]))
  hear(edit books, "a~3", accepted: true)  // It hasn't been sent.
  dispatch(edit books, ["a"])
  hear(edit books, each("a", "a~1", "a~2", "a~03", "a~+3", "a~4", "a~"), each(true, false))
  expect books.stage_of("a") == :unconfirmed and books.outcomes.size == 2
}

test "the agency's late answer to an attempt doesn't touch the next" {
  var books = Ledger.new()
  reject(edit books, filing("a"))
  books.apply(:received([attempt(2, "a")]))
  books.apply(each(Event.confirmed(["a"]), Event.turned_away_alone("a", 413)))
  expect books.stage_of("a") == :waiting
}

test "a return whose id only looks like an attempt's gets its own verdict" {
  var books = ledger_with([filing("a~2")])
  reject(edit books, filing("a"))
  books.apply(:received([attempt(2, "a")]))
  dispatch(edit books, ["a~2"])
  hear(edit books, "a~2", accepted: true)
  expect books.stage_of("a") == :rejected and books.stage_of("a~2") == :accepted
}

test "a return that the agency may accept, or has, isn't withdrawn" {
  var books = ledger_with([filing("sending"), filing("awaiting"), filing("accepted")])
  dispatch(edit books, ["sending", "awaiting", "accepted"])
  books.apply(:confirmed(["awaiting"]))
  hear(edit books, "accepted", accepted: true)
  for id in books.entries.keys() { books.apply(:withdrawn(id)) }
  expect books.entries.map((_, entry) => entry.stage) == [:unconfirmed, :awaiting, :accepted]
}

test "nothing brings a withdrawn return back, and only a rejected one is evidence" {
  var books = ledger_with([filing("queued"), filing("undeliverable"), filing("left")])
  dispatch(edit books, ["undeliverable"])
  books.apply(:turned_away_alone("undeliverable", 413))
  reject(edit books, filing("rejected"))
  id = each("queued", "undeliverable", "rejected")
  books.apply(:withdrawn(id))
  expect books.stage_of(id) == :withdrawn(id == "rejected") and books.count_withdrawn() == 1

  before = copy books.entries
  books.apply(
    each(
      Event.received([filing(id)]),
      Event.received([filing(id, "new")]),
      Event.received([attempt(2, id)]),
      Event.dispatched(Batch { regular: [id] }, start),
      Event.confirmed([id]),
      Event.turned_away_alone(id, 400),
      Event.heard(Page { verdicts: [Verdict { id, accepted: true }], next: 2 }, start),
      Event.withdrawn(id),
    )
  )
  expect books.entries == before and books.outcomes.map(one => copy one.id) == ["rejected"]
}

test "an id counts as used only if its verdict is heard before it has ever left" {
  var books = ledger_with([filing("queued"), filing("turned away"), filing("unheard")])
  reject(edit books, filing("refiled"))
  dispatch(edit books, ["turned away"])
  books.apply(:turned_away_alone("turned away", 413))
  books.apply(:received([filing("turned away", "smaller"), attempt(2, "refiled")]))
  for id in ["queued", "turned away", "refiled", "later"] { hear(edit books, id, accepted: true) }
  books.apply(:received([filing("later")]))
  expect books.waiting_with_used_ids() == ["queued", "later"]
}
