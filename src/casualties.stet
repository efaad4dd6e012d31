// The returns that a hold's fault has rejected, which a person has to file again.
import ./headcounts { Headcount, headcount }
import ./holds { Hold }
import ./ledger { Entry, Ledger }
import ./tallies { matches }

// `entry` is a return's latest attempt.
pub fn is_casualty(entry: Entry, hold: Hold) -> Bool {
  claim result
    == (entry.stage is :rejected
      and entry.reason == hold.grounds.reason
      and (every named in hold.grounds.pattern { entry.filing.features.has(named) })
      and not (hold.status is :lifted(_, last_batch) and entry.batch > last_batch))

  if entry.stage is not :rejected or entry.reason != hold.grounds.reason { return false }
  if hold.status is :lifted(_, last_batch) and entry.batch > last_batch { return false }
  matches(hold.grounds.pattern, entry.filing.features)
}

pub spec fn is_true_toll(toll: Headcount, books: Ledger, hold: Hold) -> Bool {
  toll.count == books.entries.values().count(entry => is_casualty(entry, hold))
    and books.entries.get(toll.first) is some(first)
    and is_casualty(first, hold)
    and first.filing.deadline == toll.deadline
    and every _, entry in books.entries {
      if is_casualty(entry, hold) { toll.deadline <= entry.filing.deadline }
    }
}

// Counts all of a hold's casualties, but only if one of them is due within `margin`, or overdue.
pub fn pressing_toll(books: Ledger, hold: Hold, now: Moment, margin: Duration) -> Headcount? {
  claim (result is not none) == any _, entry in books.entries {
    is_casualty(entry, hold) and entry.filing.deadline <= now + margin
  }

  claim if result is some(toll) { is_true_toll(toll, books, hold) }

  toll = try headcount(books, entry => is_casualty(entry, hold))
  if toll.deadline <= now + margin { toll } else { none }
}
