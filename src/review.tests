import ./ledger { Ledger }
import ./samples { filing, hear, hear_page, send, send_and_hear, send_batch, start }
import ./surges { surge }
import ./tallies { Counts, Tally }

// Makes every change that's due, and returns the patterns that are then held.
fn reviewed(edit books: Ledger, now: Moment = start) -> List<Text> {
  while next_change(books, now, 24h) is some(change) { books.apply(change) }
  books.holds.filter(hold => hold.status is :active).map(hold => hold.grounds.pattern.join(" "))
}

test "returns that await a verdict count for neither side" {
  var books = Ledger.new()
  send_and_hear(edit books, 50, "good", accepted: true)
  pending = send(edit books, 500, "bad")
  _ = send(edit books, 500, "good")
  expect reviewed(edit books).is_empty()

  for id in pending[..6] { hear(edit books, id, accepted: false) }
  expect reviewed(edit books) == ["bad"]
  expect books.holds[0].grounds.counts
    == Counts { matching: Tally { rejected: 6 }, others: Tally { accepted: 50 } }
}

test "two faults get a hold each, and what they share gets none" {
  var books = Ledger.new()
  send_and_hear(edit books, 100, "all good", accepted: true)
  send_and_hear(edit books, 30, "all a", accepted: false)
  send_and_hear(edit books, 20, "all b", accepted: false)
  expect reviewed(edit books).sorted() == ["a", "b"]
}

test "old rejections start no hold" {
  var books = Ledger.new()
  send_and_hear(edit books, 100, "good", accepted: true)
  send_and_hear(edit books, 30, "bad", accepted: false)
  expect reviewed(edit books, now: start + 25h).is_empty()
  expect reviewed(edit books, now: start + 24h) == ["bad"]
}

// A hold on "bad", with a backlog that arrived in the opposite order to its deadlines.
fn held_backlog() -> Ledger {
  var books = Ledger.new()
  send_and_hear(edit books, 100, "good", accepted: true)
  send_and_hear(edit books, 30, "bad", accepted: false)
  expect reviewed(edit books) == ["bad"]
  books.apply(:received(List.filled_by(8, i => filing("r{i}", "bad", due_in: 100h - 1h * i))))
  books
}

fn try_one(edit books: Ledger, hour: Int, accepted: Bool) {
  hear(edit books, send_batch(edit books, 1h * hour), accepted)
}

test "three passes in a row lift a hold, and the backlog goes by deadline" {
  var books = held_backlog()
  for hour, accepted in [true, false, true, true, true] {
    expect reviewed(edit books) == ["bad"]
    try_one(edit books, hour + 1, accepted)
  }

  expect reviewed(edit books).is_empty()
  expect send_batch(edit books, 5h) == "r7 r6 r5"
}

test "a trial that awaits its verdict is neither a pass nor a failure" {
  var books = held_backlog()
  try_one(edit books, 1, accepted: true)
  slow = send_batch(edit books, 2h)
  for hour in 3..=4 { try_one(edit books, hour, accepted: true) }
  expect reviewed(edit books) == ["bad"]

  accepted = each(true, false)
  hear(edit books, slow, accepted)
  expect reviewed(edit books).is_empty() == accepted
}

test "late rejections from before a lift don't start the hold again, but new ones do" {
  var books = held_backlog()
  stale = send(edit books, 40, "bad")
  for hour in 1..=3 { try_one(edit books, hour, accepted: true) }
  expect reviewed(edit books).is_empty()

  for id in stale { hear(edit books, id, accepted: false) }
  expect reviewed(edit books).is_empty()

  send_and_hear(edit books, 5, "bad", accepted: false)
  expect reviewed(edit books) == ["bad"] and books.holds.size == 2
}

test "a hold is narrowed to a pair when later verdicts clear the rest" {
  var books = Ledger.new()
  send_and_hear(edit books, 40, "b", accepted: true)
  send_and_hear(edit books, 10, "a b", accepted: false)
  expect reviewed(edit books) == ["a"]

  books.apply(:received([filing("both", "a b"), filing("one", "a")]))
  expect send_batch(edit books, 0s) == ""
  send_and_hear(edit books, 2, "a", accepted: true)
  expect reviewed(edit books) == ["a"]

  send_and_hear(edit books, 6, "a", accepted: true)
  expect reviewed(edit books) == ["a b"]
  expect send_batch(edit books, 0s) == "one"
}

test "a hold isn't narrowed while the returns that it would free are being rejected" {
  var books = Ledger.new()
  send_and_hear(edit books, 40, "b", accepted: true)
  send_and_hear(edit books, 10, "a b", accepted: false)
  expect reviewed(edit books) == ["a"]

  send_and_hear(edit books, 12, "a", accepted: true)
  send_and_hear(edit books, 1, "a", accepted: false)
  expect reviewed(edit books) == ["a"]
}

test "acceptances from before a fault free nothing, and trials decide if a pair is enough" {
  var books = Ledger.new()
  send_and_hear(edit books, 20, "a", accepted: true)
  send_and_hear(edit books, 60, "b", accepted: true)
  send_and_hear(edit books, 6, "a b", accepted: false)
  expect reviewed(edit books) == ["a"]

  for i in 0..4 {
    books.apply(:received([filing("one{i}", "a"), filing("both{i}", "a b")]))
  }

  send_and_hear(edit books, 60, "b", accepted: true)
  expect reviewed(edit books) == ["a", "a b"]
  expect send_batch(edit books, 0s) == ""

  takes_pair = each(true, false)
  for i in 0..3 {
    expect reviewed(edit books) == ["a", "a b"]
    expect send_batch(edit books, 1h * (i + 1)) == "one{i} both{i}"
    hear(edit books, "one{i}", accepted: takes_pair)
    hear(edit books, "both{i}", accepted: false)
  }

  expect reviewed(edit books).has("a") == not takes_pair
  expect send_batch(edit books, 3h) == if takes_pair { "one3" } else { "" }
}

test "a hold on a pair is joined by a wider one when the fault turns out to be wider" {
  var books = Ledger.new()
  for features in ["a", "b", "c"] { send_and_hear(edit books, 18, features, accepted: true) }
  send_and_hear(edit books, 10, "a b", accepted: false)
  expect reviewed(edit books) == ["a b"]

  send_and_hear(edit books, 40, "c", accepted: true)
  send_and_hear(edit books, 10, "a", accepted: false)
  expect reviewed(edit books) == ["a b", "a"]
}

test "a rejection is evidence while it's among the latest 8,192 verdicts" {
  var books = Ledger.new()
  hear_page(edit books, 5, "rare", accepted: false)
  hear_page(edit books, 8187, "good", accepted: true)
  some(:hold_started(grounds, _)) = next_change(books, start, 24h) else panic("nothing was held")
  expect grounds.counts
    == Counts { matching: Tally { rejected: 5 }, others: Tally { accepted: 8187 } }

  hear_page(edit books, 1, "good", accepted: true)
  expect next_change(books, start, 24h) is none
}

test "a hold's reason and typical features come from the rejections that it counts" {
  var books = Ledger.new()
  hear_page(edit books, 9, "bad", accepted: false, reason: "old")
  hear_page(edit books, 400, "bad x y", accepted: true)

  // These are the latest 64 verdicts.
  hear_page(edit books, 46, "good", accepted: true)
  hear_page(edit books, 8, "good", accepted: false, reason: "other")
  hear_page(edit books, 2, "bad x", accepted: false, reason: "rare")
  hear_page(edit books, 6, "bad x y", accepted: false, reason: "usual")
  hear_page(edit books, 2, "bad", accepted: false, reason: "rare")

  some(:hold_started(grounds, _)) = next_change(books, start, 24h) else panic("nothing was held")
  expect grounds.pattern == ["bad"] and grounds.counts.matching == Tally { rejected: 10 }
  expect grounds.reason == "usual" and grounds.typical == ["bad", "x"]
}

test "a fault that rejects half takes seven passes in a row" {
  var books = Ledger.new()
  hear_page(edit books, 40, "good", accepted: true)
  for accepted in [true, false] { hear_page(edit books, 12, "bad", accepted) }
  books.apply(:received(List.filled_by(8, i => filing("r{i}", "bad"))))
  for hour in 1..=7 {
    expect reviewed(edit books) == ["bad"]
    try_one(edit books, hour, accepted: true)
  }

  expect reviewed(edit books).is_empty()
}

// Hears 50 returns from each office in turn, which are rejected if its letter is a capital. The
// letter is its edition. Returns the active holds that aren't on an office.
fn wider_holds_after(edit books: Ledger, offices: Str, extra: Str = "") -> List<Text> {
  for letter in offices.char_list() {
    edition = letter.lower_ascii()
    features = "all office:{books.outcomes.size} {edition} {extra}"
    hear_page(edit books, 50, features, accepted: letter == edition)
    _ = reviewed(edit books)
  }

  reviewed(edit books).filter(pattern => not pattern.contains("office"))
}

// Each edition has a good past, so that one office's rejections point to that office.
fn after_good_offices() -> Ledger {
  var books = Ledger.new()
  expect wider_holds_after(edit books, "abababababab", "x y").is_empty()
  books
}

test "a common cause takes four holds, with no sound office between them that shares it" {
  (offices, held) = each(
    ("AbAbAb", ""),
    ("AbAbAbA", "a"),
    ("AbAbabAbA", ""),
    ("AbabAbAbAbA", "a"),
    ("AbAbAbabAbAbAbabAbAbA", ""),
  )
  var books = after_good_offices()
  expect wider_holds_after(edit books, offices).join(",") == held
  expect surge(books, start) is none
}

test "a common cause has the true counts of its run, and one hold though it has two names" {
  var books = after_good_offices()
  for _ in 0..4 {
    _ = wider_holds_after(edit books, "b")
    _ = wider_holds_after(edit books, "A", "x")
  }

  expect books.holds.size == 5 and books.holds[4].grounds.pattern == ["a"]
  expect books.holds[4].grounds.counts
    == Counts { matching: Tally { rejected: 151 }, others: Tally { accepted: 150 } }
}

test "a common cause is a pair if each of its features is accepted without the other" {
  var books = after_good_offices()
  for _ in 0..4 {
    _ = wider_holds_after(edit books, "a")
    _ = wider_holds_after(edit books, "bA", "x")
  }

  expect wider_holds_after(edit books, "") == ["a x"]
}

test "a common cause is lifted by its own trials, and the old holds don't start it again" {
  var books = after_good_offices()
  expect wider_holds_after(edit books, "AbAbAbA") == ["a"]
  books.apply(:received(List.filled_by(12, i => filing("r{i}", "all office:next a"))))
  for hour in 1..=11 {
    expect reviewed(edit books).has("a") and books.holds.size == 5
    try_one(edit books, hour, accepted: hour > 8)
  }

  expect not reviewed(edit books).has("a") and send_batch(edit books, 12h) == "r11"

  // The usual search blames the edition too, unless it has acceptances from after the lift.
  expect wider_holds_after(edit books, "b").is_empty()
  hear_page(edit books, 5, "all office:sound a", accepted: true)
  expect wider_holds_after(edit books, "A").is_empty() and books.holds.size == 6
}

test "four holds in a row with nothing to set them apart are a surge, but their later verdicts aren't" {
  var books = after_good_offices()
  expect wider_holds_after(edit books, "ABA").is_empty() and surge(books, start) is none
  expect wider_holds_after(edit books, "B").is_empty()
  expect surge(books, start) == Tally { rejected: 151 } and surge(books, start + 1ms) is none

  expect wider_holds_after(edit books, "ab").is_empty()
  for hold in copy books.holds {
    hear_page(edit books, 200, hold.grounds.typical.join(" "), accepted: false)
  }

  expect surge(books, start) is none
}
