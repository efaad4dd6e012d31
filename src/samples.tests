// Short ways to build returns and ledgers in tests.
import random
import ./ledger { Ledger, Page, Verdict }
import ./returns { Return }

pub const start = Moment.from_seconds(1_800_000_000)

// `features` are separated by spaces.
pub fn filing(id: Str, features: Str = "", due_in: Duration = 1000h) -> Return {
  Return { id, deadline: start + due_in, features: features.words().map(word => copy word) }
}

pub fn ledger_with(take filings: List<Return>) -> Ledger {
  var books = Ledger.new()
  books.apply(:received(filings))
  books
}

pub fn hear(edit books: Ledger, id: Str, accepted: Bool, at: Moment = start) {
  page = Page { verdicts: [Verdict { id, accepted }], next: books.feed_position + 1 }
  books.apply(:heard(page, at))
}

// The features of a return in an ordinary season, separated by spaces.
pub fn usual_features(edit rng: random.Rng) -> Text {
  extra = if rng.below(4) == 0 { " form:C" } else { "" }
  "form:1040 region:{rng.below(5)} edition:{rng.below(4)}{extra}"
}
