// The state of the work, for a person to read.
import ./ledger { Ledger }
import ./wording { describe_hold, summary }

pub fn lines(books: Ledger) -> List<Text> {
  var lines: List<Text> = [summary(books)]
  for index in 0..books.holds.size { lines += [""] + describe_hold(books, index) }
  lines
}
