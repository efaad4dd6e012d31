import ./holds { Grounds }
import ./returns { Return }
import ./samples { attempt, dispatch, filing, hear, ledger_with, reject, start, start_hold }

fn casualties_of(books: Ledger, index: Int) -> List<Text> {
  books.entries.keys().filter(id => is_casualty(books.entries[id], books.holds[index]))
}

test "a casualty has all of the hold's features and exactly its reason, in its latest attempt" {
  var books = Ledger.new()
  start_hold(edit books, "a b", reason: "E42")
  for id in ["hit", "queued again", "mended"] { reject(edit books, filing(id, "b c a"), "E42") }
  reject(edit books, filing("half", "a"), "E42")
  reject(edit books, filing("longer", "a b"), "E42 and more")
  books.apply(:received([attempt(2, "queued again", "a b"), filing("passed", "a b")]))
  reject(edit books, attempt(2, "mended", "a"), "E42")
  reject(edit books, attempt(2, "half", "a b"), "E42")
  dispatch(edit books, ["passed"])
  hear(edit books, "passed", accepted: true, reason: "E42")
  expect casualties_of(books, 0) == ["hit", "half"]
}

test "what counts is whether a return left before the lift, and not when it was rejected" {
  var books = ledger_with([filing("before", "a")])
  start_hold(edit books, "a")
  reject(edit books, filing("twice", "a"))
  dispatch(edit books, ["before"])
  books.apply(:hold_lifted(0, start))
  reject(edit books, filing("after", "a"))
  reject(edit books, attempt(2, "twice", "a"))
  hear(edit books, "before", accepted: false)
  expect casualties_of(books, 0) == ["before"]
}

test "a narrowed hold keeps its casualties" {
  var books = Ledger.new()
  start_hold(edit books, "a")
  reject(edit books, filing("before", "a"))
  books.apply(:hold_narrowed(0, Grounds { ..books.holds[0].grounds, pattern: ["a", "b"] }, start))
  reject(edit books, filing("after", "a b"))
  expect casualties_of(books, 0) == ["before", "after"] and casualties_of(books, 1) == ["after"]
}

test "one casualty within the margin has them all counted, and a tie goes to the first to arrive" {
  filings: List<Return> = [filing("far", "a"), filing("z", "a", 48h), filing("b", "a", 48h)]
  var books = ledger_with(filings)
  start_hold(edit books, "a")
  for one in filings.reversed() { reject(edit books, one) }
  expect pressing_toll(books, books.holds[0], start - 1ms, 48h) is none
  expect pressing_toll(books, books.holds[0], start, 48h)
    == Headcount { count: 3, first: "z", deadline: start + 48h }
}
