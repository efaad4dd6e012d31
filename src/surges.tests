import ./ledger { Ledger }
import ./samples { hear_page, start, start_hold }
import ./tallies { Tally }

// The rejections come first, and nothing sets them apart.
fn surge_after(rejected: Int, accepted: Int) -> Tally? {
  var books = Ledger.new()
  hear_page(edit books, rejected, "all", accepted: false)
  hear_page(edit books, accepted, "all", accepted: true)
  unexplained_surge(books, start)
}

test "a surge takes 20 rejections, which are a quarter or more of the latest 200 verdicts" {
  expect surge_after(19, 0) is none
  expect surge_after(20, 0) == Tally { rejected: 20 }
  expect surge_after(20, 60) == Tally { rejected: 20, accepted: 60 }
  expect surge_after(20, 61) is none
  expect surge_after(300, 150) == Tally { rejected: 50, accepted: 150 }
  expect surge_after(300, 151) is none
}

test "rejections that are old, or that a hold explains, are no surge" {
  var books = Ledger.new()
  hear_page(edit books, 30, "bad", accepted: false)
  expect unexplained_surge(books, start) is not none
  expect unexplained_surge(books, start + 1ms) is none

  start_hold(edit books, "bad")
  expect unexplained_surge(books, start) is none
}
