import ./samples { dispatch, filing, hear, ledger_with, reject, send_batch, start, start_hold }

test "the report has each hold with its counts" {
  var books = ledger_with(List.filled_by(5, i => filing("r{i}", "a b")))
  start_hold(edit books, "a b")
  start_hold(edit books, "c")
  books.apply(:hold_lifted(1, start + 1h))
  hear(edit books, send_batch(edit books, 1h), accepted: false)
  _ = send_batch(edit books, 2h)
  books.apply(:received([filing("free", "a c")]))

  expect of(books, start, 48h).lines.join("\n") == """
    6 returns: 1 queued, 3 held, 0 being sent, 1 awaiting a verdict, 0 accepted, 1 rejected

    hold 1 on a + b: active since 2027-01-15T08:00:00Z
      matching returns: 10 of 10 rejected (100%)
      other returns: 0 of 90 rejected (0%)
      trials: 0 accepted, 1 rejected, 1 awaiting a verdict (it takes 3 accepted in a row)
      held now: 3

    hold 2 on c: lifted at 2027-01-15T09:00:00Z
      matching returns: 10 of 10 rejected (100%)
      other returns: 0 of 90 rejected (0%)
      trials: 0 accepted, 0 rejected, 0 awaiting a verdict (it takes 3 accepted in a row)
    """
}

test "the report counts each kind of return and trial apart, and names the holds on an urgent one" {
  var books = ledger_with(List.filled_by(6, i => filing("r{i}", "b")))
  for feature in ["a", "b", "c"] { start_hold(edit books, feature) }
  for hour, accepted in [false, true, true] {
    hear(edit books, send_batch(edit books, 1h * (hour + 1)), accepted)
  }

  books.apply(:received([filing("leaving"), filing("urgent", "b c", due_in: 1h)]))
  dispatch(edit books, ["leaving"])
  lines = of(books, start, 48h).lines
  expect lines[0]
    == "8 returns: 0 queued, 4 held, 1 being sent, 0 awaiting a verdict, 2 accepted, 1 rejected"
  expect lines.any(line => line.contains("trials: 2 accepted, 1 rejected, 0 awaiting a verdict"))
  expect lines.last()
    == "ATTENTION urgent is held by hold 2 and hold 3, and is due at 2027-01-15T09:00:00Z"
}

test "undeliverable returns are named by deadline, before the held ones" {
  var books = ledger_with([
    filing("held", "bad", due_in: 3h),
    filing("later", due_in: 900h),
    filing("sooner", due_in: 800h),
  ])
  dispatch(edit books, ["later", "sooner"])
  books.apply(:turned_away_alone("later", 400))
  books.apply(:turned_away_alone("sooner", 422))
  expect of(books, start, 48h).needs_attention

  start_hold(edit books, "bad")
  lines = of(books, start, 48h).lines
  expect lines[0].ends_with("0 accepted, 0 rejected, 2 undeliverable")
  expect lines.last_items(4).join("\n") == """

    ATTENTION sooner is undeliverable: the agency answered 422
    ATTENTION later is undeliverable: the agency answered 400
    ATTENTION held is held by hold 1, and is due at 2027-01-15T11:00:00Z
    """
}

test "each hold with a casualty that's nearly due has a line, in order" {
  var books = Ledger.new()
  for feature in ["a", "b", "c"] { start_hold(edit books, feature) }
  for one in [filing("x", "c", -1h), filing("y", "b c"), filing("z", "a", 2h)] {
    reject(edit books, one)
  }

  shown = of(books, start, 48h)
  expect shown.needs_attention and shown.lines.last_items(3).join("\n") == """

    ATTENTION hold 1 has 1 rejected return to refile, first z at 2027-01-15T10:00:00Z
    ATTENTION hold 3 has 2 rejected returns to refile, first x at 2027-01-15T07:00:00Z
    """
}

test "withdrawn returns end the totals and get no warning, and a hold's counts stay as they were" {
  var books = ledger_with([filing("trial", "bad", -1h)])
  start_hold(edit books, "bad")
  hear(edit books, send_batch(edit books, 1h), accepted: false)
  books.apply(:received([filing("held", "bad", -1h), filing("queued", due_in: -1h)]))
  for id in ["big", "bigger"] {
    books.apply(:received([filing(id, due_in: -1h)]))
    dispatch(edit books, [id])
    books.apply(:turned_away_alone(id, 413))
  }

  for id in ["trial", "held", "queued", "big"] { books.apply(:withdrawn(id)) }
  expect of(books, start, 48h).lines[0].ends_with(" 0 rejected, 1 undeliverable, 4 withdrawn")

  books.apply(:withdrawn("bigger"))
  shown = of(books, start, 48h)
  expect not shown.needs_attention and shown.lines.join("\n") == """
    5 returns: 0 queued, 0 held, 0 being sent, 0 awaiting a verdict, 0 accepted, 0 rejected, 5 withdrawn

    hold 1 on bad: active since 2027-01-15T08:00:00Z
      matching returns: 10 of 10 rejected (100%)
      other returns: 0 of 90 rejected (0%)
      trials: 0 accepted, 1 rejected, 0 awaiting a verdict (it takes 3 accepted in a row)
      held now: 0
    """
}
