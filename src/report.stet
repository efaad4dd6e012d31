// The state of the work, for a person to read.
import ./deadlines { at_risk }
import ./ledger { Ledger }
import ./wording { deadline_warning, describe_hold, summary }

pub data Report { lines: List<Text>, needs_attention: Bool }

pub fn of(books: Ledger, now: Moment, margin: Duration) -> Report {
  claim result.needs_attention == any _, entry in books.entries {
    books.is_held(entry) and entry.filing.deadline <= now + margin
  }

  claim every id, entry in books.entries {
    if books.is_held(entry) and entry.filing.deadline <= now + margin {
      result.lines.has(deadline_warning(books, id, now))
    }
  }

  var lines: List<Text> = [summary(books)]
  for index in 0..books.holds.size { lines += [""] + describe_hold(books, index) }

  warnings = at_risk(books, now, margin).map(id => deadline_warning(books, id, now))
  if not warnings.is_empty() { lines += [""] + warnings }
  Report { lines, needs_attention: not warnings.is_empty() }
}
