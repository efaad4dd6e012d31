import ./samples { dispatch, filing, hear, ledger_with, send_batch, start, start_hold }

test "the report has each hold with its counts" {
  var books = ledger_with(List.filled_by(5, i => filing("r{i}", "a b")))
  start_hold(edit books, "a b")
  start_hold(edit books, "c")
  books.apply(:hold_lifted(1, start + 1h))
  hear(edit books, send_batch(edit books, 1h), accepted: false)
  _ = send_batch(edit books, 2h)
  books.apply(:received([filing("free", "a c")]))

  expect of(books, start, 48h).lines.join("\n") == """
    6 returns: 1 queued, 3 held, 0 being sent, 1 awaiting a verdict, 0 accepted, 1 rejected

    hold 1 on a + b: active since 2027-01-15T08:00:00Z
      matching returns: 10 of 10 rejected (100%)
      other returns: 0 of 90 rejected (0%)
      trials: 0 accepted, 1 rejected, 1 awaiting a verdict (it takes 3 accepted in a row)
      held now: 3

    hold 2 on c: lifted at 2027-01-15T09:00:00Z
      matching returns: 10 of 10 rejected (100%)
      other returns: 0 of 90 rejected (0%)
      trials: 0 accepted, 0 rejected, 0 awaiting a verdict (it takes 3 accepted in a row)
    """
}

test "the report counts each kind of return and trial apart, and names the holds on an urgent one" {
  var books = ledger_with(List.filled_by(6, i => filing("r{i}", "b")))
  for feature in ["a", "b", "c"] { start_hold(edit books, feature) }
  for hour, accepted in [false, true, true] {
    hear(edit books, send_batch(edit books, 1h * (hour + 1)), accepted)
  }

  books.apply(:received([filing("leaving"), filing("urgent", "b c", due_in: 1h)]))
  dispatch(edit books, ["leaving"])
  lines = of(books, start, 48h).lines
  expect lines[0]
    == "8 returns: 0 queued, 4 held, 1 being sent, 0 awaiting a verdict, 2 accepted, 1 rejected"
  expect lines.any(line => line.contains("trials: 2 accepted, 1 rejected, 0 awaiting a verdict"))
  expect lines.last()
    == "ATTENTION urgent is held by hold 2 and hold 3, and is due at 2027-01-15T09:00:00Z"
}
