import ./samples { dispatch, filing, hear, ledger_with, start_hold }

fn next_ids(books: Ledger, room: Size) -> Text {
  most_urgent(books, room).map(queued => queued.id).join(" ")
}

test "the earliest deadline goes first, and a tie goes to the first to arrive" {
  books =
    ledger_with([filing("z", due_in: 9h), filing("a", due_in: 9h), filing("late", due_in: -1h)])
  expect next_ids(books, 5) == "late z a"
  expect next_ids(books, 2) == "late z"
}

test "a hold on a pair stops only the returns that have both features" {
  var books = ledger_with([
    filing("both", "x b a"),
    filing("one", "a x"),
    filing("other", "b"),
    filing("neither"),
  ])
  start_hold(edit books, "a b")
  expect next_ids(books, 5) == "one other neither"
}

test "what goes to the agency is every unconfirmed return, by deadline and then by arrival" {
  var books = ledger_with([
    filing("z", due_in: 9h),
    filing("a", due_in: 9h),
    filing("late", due_in: -1h),
    filing("waiting", due_in: 1h),
    filing("confirmed", due_in: 1h),
    filing("decided", due_in: 1h),
  ])
  expect unconfirmed(books, 5).is_empty()

  dispatch(edit books, ["a", "z", "late", "confirmed", "decided"])
  books.apply(:confirmed(["confirmed"]))
  hear(edit books, "decided", accepted: true)
  expect unconfirmed(books, 5).map(one => one.id) == ["late", "z", "a"]
  expect unconfirmed(books, 2) == [filing("late", due_in: -1h), filing("z", due_in: 9h)]
}
