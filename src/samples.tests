// Short ways to build returns and ledgers in tests.
import random
import ./ledger { Batch, Ledger, Page, Verdict }
import ./batches { next_batch }
import ./holds { Grounds }
import ./returns { Attempt, Id, Return }
import ./tallies { Counts, Tally }

pub const start = Moment.from_seconds(1_800_000_000)

// `features` are separated by spaces.
pub fn filing(id: Str, features: Str = "", due_in: Duration = 1000h) -> Return {
  Return { id, deadline: start + due_in, features: features.words().map(word => copy word) }
}

pub fn attempt(number: Attempt, id: Str, features: Str = "") -> Return {
  Return { ..filing(id, features), attempt: number }
}

pub fn ledger_with(take filings: List<Return>) -> Ledger {
  var books = Ledger.new()
  books.apply(:received(filings))
  books
}

pub fn dispatch(edit books: Ledger, take ids: List<Id>) {
  books.apply(:dispatched(Batch { regular: ids }, start))
}

pub fn hear(edit books: Ledger, id: Str, accepted: Bool, at: Moment = start, reason: Str = "") {
  page = Page { verdicts: [Verdict { id, accepted, reason }], next: books.feed_position + 1 }
  books.apply(:heard(page, at))
}

// Takes an attempt in, sends it, and hears that it's rejected.
pub fn reject(edit books: Ledger, one: Return, reason: Str = "") {
  books.apply(:received([one]))
  dispatch(edit books, [one.id])
  hear(edit books, one.agency_id(), accepted: false, reason: reason)
}

// The features of a return in an ordinary season, separated by spaces.
pub fn usual_features(edit rng: random.Rng) -> Text {
  extra = if rng.below(4) == 0 { " form:C" } else { "" }
  "form:1040 region:{rng.below(5)} edition:{rng.below(4)}{extra}"
}

// Sends new returns, and returns their ids.
pub fn send(edit books: Ledger, count: Int, features: Str) -> List<Id> {
  filings = List.filled_by(count, i => filing("sent-{books.entries.size + i}", features))
  ids = filings.map(one => one.id)
  books.apply(:received(filings))
  dispatch(edit books, ids)
  books.apply(:confirmed(ids))
  ids
}

pub fn send_and_hear(edit books: Ledger, count: Int, features: Str, accepted: Bool) {
  for id in send(edit books, count, features) { hear(edit books, id, accepted) }
}

// Hears these verdicts in one page, on returns that all have the same features.
pub fn hear_page(edit books: Ledger, count: Int, features: Str, accepted: Bool, reason: Str = "") {
  verdicts = send(edit books, count, features).map(id => Verdict { id, accepted, reason })
  books.apply(:heard(Page { verdicts, next: books.feed_position + count }, start))
}

// Starts a hold as if ten out of ten matching returns had been rejected.
pub fn start_hold(edit books: Ledger, features: Str, typical: Str = "", reason: Str = "") {
  counts = Counts { matching: Tally { rejected: 10 }, others: Tally { accepted: 90 } }
  grounds = Grounds {
    pattern: filing("any", features).features,
    counts,
    reason,
    typical: filing("any", typical).features,
    passes_needed: 3,
  }

  books.apply(:hold_started(grounds, start))
}

// Sends the next batch, with trials 15 minutes apart, and returns its ids.
pub fn send_batch(edit books: Ledger, elapsed: Duration, size: Size = 10) -> Text {
  batch = next_batch(books, start + elapsed, size, 15m)
  ids = batch.ids()
  books.apply(:dispatched(batch, start + elapsed))
  books.apply(:confirmed(ids))
  ids.join(" ")
}
