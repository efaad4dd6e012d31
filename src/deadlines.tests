import ./samples { filing, ledger_with, start, start_hold }

fn backlog() -> Ledger {
  var books = ledger_with([
    filing("far", "bad", due_in: 50h),
    filing("edge", "bad", due_in: 48h),
    filing("overdue", "bad", due_in: -1h),
    filing("free", "good", due_in: 1h),
  ])
  start_hold(edit books, "bad")
  books
}

test "held returns that are near or past their deadline are at risk" {
  expect at_risk(backlog(), start, 48h) == ["overdue", "edge"]
}

test "a warning is repeated each hour, and at once if the clock is set back" {
  var warnings = Warnings.new()
  expect warnings.take_due(backlog(), start, 48h) == ["overdue", "edge"]
  expect warnings.take_due(backlog(), start + 59m, 48h).is_empty()
  expect warnings.take_due(backlog(), start + 2h, 48h) == ["overdue", "edge", "far"]
  expect warnings.take_due(backlog(), start, 48h) == ["overdue", "edge"]
}
