// Finds the held returns that a person has to know about.
import ./ledger { Ledger }
import ./returns { Id }

pub const usual_margin = 48h

// The held returns that are due within `margin`, or overdue, earliest deadline first.
pub fn at_risk(books: Ledger, now: Moment, margin: Duration) -> List<Id> {
  claim every id, entry in books.entries {
    result.has(id) == (books.is_held(entry) and entry.filing.deadline <= now + margin)
  }

  var found = List<Id>()
  for _, entry in books.entries {
    if entry.filing.deadline <= now + margin and books.is_held(entry) {
      found.push(entry.filing.id)
    }
  }

  found.sorted_by(id => books.entries[id].filing.deadline)
}

// When each return was last warned about. This isn't saved, so a crash can repeat a warning but
// can't swallow one.
pub type Warnings { pub readonly given: Map<Text, Moment> = Map() }

pub fn Warnings.new() -> Warnings { Warnings {} }

// Returns the returns to warn about now. Each is repeated hourly for as long as it's at risk.
pub fn Warnings.take_due(edit self, books: Ledger, now: Moment, margin: Duration) -> List<Id> {
  claim every id, entry in books.entries {
    if books.is_held(entry) and entry.filing.deadline <= now + margin {
      result.has(id) or ((old @given).get(id) is some(at) and now - 1h < at <= now)
    }
  }

  // A return only counts as warned about if it really was.
  claim every id, at in @given { (old @given).get(id) == at or (result.has(id) and at == now) }

  due = at_risk(books, now, margin)
    .filter(id => not (@given.get(id) is some(at) and now - 1h < at <= now))
  for id in due { @given[id] = now }
  due
}
