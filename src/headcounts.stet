// Sums up a group of returns for a warning, such as the urgent ones or a hold's casualties.
import ./ledger { Entry, Ledger }
import ./returns { Id }

// How many there are, and which of them is due first.
pub data Headcount { count: Int, first: Id, deadline: Moment }

// Returns none if the group is empty. Of those that are due at the same time, the first is the
// first to arrive.
pub fn headcount(books: Ledger, is_in_group: fn(Entry) -> Bool) -> Headcount? {
  claim (result is not none) == any _, entry in books.entries { is_in_group(entry) }
  claim if result is some(told) {
    told.count == books.entries.values().count(entry => is_in_group(entry))
      and books.entries.get(told.first) is some(first)
      and is_in_group(first)
      and first.filing.deadline == told.deadline
      and every _, entry in books.entries {
        if is_in_group(entry) { told.deadline <= entry.filing.deadline }
      }
  }

  var found: Headcount? = none
  for _, entry in books.entries {
    invariant if found is some(so_far) {
      books.entries.get(so_far.first) is some(first)
        and is_in_group(first)
        and first.filing.deadline == so_far.deadline
    }

    if not is_in_group(entry) { continue }
    if edit found is some(so_far) {
      so_far.count += 1
      if entry.filing.deadline < so_far.deadline {
        (so_far.first, so_far.deadline) = (entry.filing.id, entry.filing.deadline)
      }
    } else {
      found = Headcount { count: 1, first: entry.filing.id, deadline: entry.filing.deadline }
    }
  }

  found
}
