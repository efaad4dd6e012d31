// The returns that a hold's fault has rejected, which a person has to file again.
import ./holds { Hold }
import ./ledger { Entry, Ledger }
import ./returns { Id }
import ./tallies { matches }

// `entry` is a return's latest attempt.
pub fn is_casualty(entry: Entry, hold: Hold) -> Bool {
  claim result
    == (entry.stage is :rejected
      and entry.reason == hold.grounds.reason
      and (every named in hold.grounds.pattern { entry.filing.features.has(named) })
      and not (hold.status is :lifted(_, last_batch) and entry.batch > last_batch))

  if entry.stage is not :rejected or entry.reason != hold.grounds.reason { return false }
  if hold.status is :lifted(_, last_batch) and entry.batch > last_batch { return false }
  matches(hold.grounds.pattern, entry.filing.features)
}

// How many casualties a hold has, and which of them is due first.
pub data Toll { count: Int, first: Id, deadline: Moment }

pub spec fn Toll.is_true_of(self, books: Ledger, hold: Hold) -> Bool {
  @count == books.entries.values().count(entry => is_casualty(entry, hold))
    and books.entries.get(@first) is some(first)
    and is_casualty(first, hold)
    and first.filing.deadline == @deadline
    and every _, entry in books.entries {
      if is_casualty(entry, hold) { @deadline <= entry.filing.deadline }
    }
}

// Returns none unless a casualty is due within `margin`, or overdue. Of those that are due at the
// same time, the first is the first to arrive.
pub fn pressing_toll(books: Ledger, hold: Hold, now: Moment, margin: Duration) -> Toll? {
  claim (result is not none) == any _, entry in books.entries {
    is_casualty(entry, hold) and entry.filing.deadline <= now + margin
  }

  claim if result is some(toll) { toll.is_true_of(books, hold) }

  toll = try toll_of(books, hold)
  if toll.deadline <= now + margin { toll } else { none }
}

fn toll_of(books: Ledger, hold: Hold) -> Toll? {
  claim (result is not none) == any _, entry in books.entries { is_casualty(entry, hold) }
  claim if result is some(toll) { toll.is_true_of(books, hold) }

  var found: Toll? = none
  for _, entry in books.entries {
    invariant if found is some(so_far) {
      books.entries.get(so_far.first) is some(first)
        and is_casualty(first, hold)
        and first.filing.deadline == so_far.deadline
    }

    if not is_casualty(entry, hold) { continue }
    if edit found is some(so_far) {
      so_far.count += 1
      if entry.filing.deadline < so_far.deadline {
        (so_far.first, so_far.deadline) = (entry.filing.id, entry.filing.deadline)
      }
    } else {
      found = Toll { count: 1, first: entry.filing.id, deadline: entry.filing.deadline }
    }
  }

  found
}
