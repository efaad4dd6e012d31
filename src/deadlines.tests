import ./returns { Return }
import ./samples { dispatch, filing, ledger_with, start, start_hold }

fn backlog() -> Ledger {
  var books = ledger_with([
    filing("far", "bad", due_in: 50h),
    filing("edge", "bad", due_in: 48h),
    filing("overdue", "bad", due_in: -1h),
    filing("free", "good", due_in: 1h),
  ])
  start_hold(edit books, "bad")
  books
}

test "held returns that are near or past their deadline are at risk" {
  expect at_risk(backlog(), start, 48h) == ["overdue", "edge"]
}

test "a warning is repeated each hour, and at once if the clock is set back" {
  var reminders = HeldReminders.new()
  expect reminders.take_due(backlog(), start, 48h) == ["overdue", "edge"]
  expect reminders.take_due(backlog(), start + 59m, 48h).is_empty()
  expect reminders.take_due(backlog(), start + 2h, 48h) == ["overdue", "edge", "far"]
  expect reminders.take_due(backlog(), start, 48h) == ["overdue", "edge"]
}

type Step = wait(minutes: u8) | resubmit(hours_left: u8, document: Text) | start_hold | lift_holds

test "a return at risk has always had a warning this hour, as it is and as it's held" (
  steps: List<Step>,
) {
  var books = backlog(), reminders = HeldReminders.new(), now = start
  var told = Map<Text, (Moment, Return, List<Int>)>()
  for step in [Step.wait(0)] + steps {
    match step {
      :wait(minutes) => now += 1m * Int(minutes)
      :resubmit(hours_left, document) =>
        books.apply(:received([Return { ..filing("edge", "bad", 1h * Int(hours_left)), document }]))
      :start_hold => start_hold(edit books, "bad")
      :lift_holds => for index in 0..books.holds.size { books.apply(:hold_lifted(index, now)) }
    }

    for id in reminders.take_due(books, now, 48h) {
      told[id] = (now, books.entries[id].filing, books.holds_on(books.entries[id]))
    }

    for id in at_risk(books, now, 48h) {
      (at, version, holds) = told[id]
      expect now - at < 1h and version == books.entries[id].filing
      expect holds == books.holds_on(books.entries[id])
    }
  }
}

test "an undeliverable return is urgent too, from two hours before its deadline" {
  var books = ledger_with([filing("a", due_in: 2h)])
  dispatch(edit books, ["a"])
  books.apply(:turned_away_alone("a", 413))
  expect urgent(books, start - 1ms) is none
  expect urgent(books, start) == Headcount { count: 1, first: "a", deadline: start + 2h }
}
