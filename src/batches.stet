// Chooses what goes in the next batch.
import ./ledger { Batch, Entry, Ledger }
import ./returns { Id, Return }
import ./trials { is_fair, none_passed_over, pick_trials }

pub fn next_batch(books: Ledger, now: Moment, size: Size, trial_interval: Duration) -> Batch {
  claim result.trials.size + result.regular.size <= size
  claim every i in 0..result.trials.size {
    every j in 0..i { result.trials[j].hold != result.trials[i].hold }
  }

  claim every i in 0..result.ids().size {
    every j in 0..i { result.ids()[j] != result.ids()[i] }
  }

  claim every pick in result.trials { is_fair(books, pick, now, trial_interval) }
  claim result.trials.size == size or none_passed_over(books, result.trials, now, trial_interval)

  // Apart from the trials, nothing that a hold names is sent, and nothing is sent twice.
  claim every id in result.regular {
    books.entries.get(id) is some(entry) and entry.stage is :waiting and not books.is_held(entry)
  }

  // A free return is left behind only if the batch is full, of trials and returns due no later.
  claim every id, entry in books.entries {
    if entry.stage is :waiting and not books.is_held(entry) and not result.regular.has(id) {
      result.trials.size + result.regular.size == size and every sent in result.regular {
        books.entries[sent].filing.deadline <= entry.filing.deadline
      }
    }
  }

  trials = pick_trials(books, now, trial_interval, size)
  regular = most_urgent(books, size - trials.size).map(queued => queued.id)
  Batch { trials, regular }
}

// The returns that have left in a batch, but that the agency hasn't confirmed, earliest deadline
// first. They may outnumber `size` if the worker was restarted with smaller batches.
pub fn unconfirmed(books: Ledger, size: Size) -> List<Return> {
  claim result.size == min(size, books.count_at(:unconfirmed))
  claim every filing in result {
    books.entries.get(filing.id) is some(entry)
      and entry.stage is :unconfirmed
      and entry.filing == filing
  }

  claim every i in 0..result.size {
    every j in 0..i { result[j].id != result[i].id }
  }

  claim every i in 1..result.size { result[i - 1].deadline <= result[i].deadline }

  // One is left out only if there are too many, and those that go are due no later.
  claim every _, entry in books.entries {
    if entry.stage is :unconfirmed and not result.has(entry.filing) {
      books.count_at(:unconfirmed) > size
        and every filing in result { filing.deadline <= entry.filing.deadline }
    }
  }

  var filings = List<Return>()
  for _, entry in books.entries {
    invariant every filing in filings { not _rest.has(filing.id) }
    invariant every filing in filings {
      books.entries.get(filing.id) is some(known)
        and known.stage is :unconfirmed
        and known.filing == filing
    }

    if entry.stage is :unconfirmed { filings.push(entry.filing) }
  }

  prove filings.size == books.count_at(:unconfirmed)
  filings.sort_by(filing => filing.deadline)
  prove every _, entry in books.entries {
    if entry.stage is :unconfirmed { filings.has(entry.filing) }
  }

  filings.truncate(size)
  filings
}

// A batch that has just left has no more unconfirmed returns than places, so all of them go.
pub proof fn batch_goes_whole(books: Ledger, batch: Batch) {
  require every id, entry in books.entries {
    if entry.stage is :unconfirmed { batch.carries(id) }
  }

  claim books.count_at(:unconfirmed) <= batch.trials.size + batch.regular.size

  pigeonhole(
    books.entries.entry_list().filter(one => one.value.stage is :unconfirmed),
    one => one.key,
    batch.trials.map(pick => pick.id) + batch.regular,
  )
}

fn is_ready(books: Ledger, entry: Entry) -> Bool {
  entry.stage is :waiting and not books.is_held(entry)
}

pub data Queued { id: Id, deadline: Moment }

// The returns that are free to go, earliest deadline first, and then in order of arrival.
pub fn most_urgent(books: Ledger, room: Size) -> List<Queued> {
  claim result.size <= room
  claim every queued in result {
    books.entries.get(queued.id) is some(entry)
      and is_ready(books, entry)
      and entry.filing.deadline == queued.deadline
  }

  claim every i in 0..result.size {
    every j in 0..i { result[j].id != result[i].id }
  }

  claim every i in 1..result.size { result[i - 1].deadline <= result[i].deadline }

  // A free return is left out only if the batch is full of returns that are due no later.
  claim every id, entry in books.entries {
    if is_ready(books, entry) and not result.any(queued => queued.id == id) {
      result.size == room and every queued in result { queued.deadline <= entry.filing.deadline }
    }
  }

  var queue = List<Queued>()
  for _, entry in books.entries {
    // Without this, the first claim about each queued return takes a long search.
    invariant every queued in queue {
      books.entries.get(queued.id) is some(known)
        and is_ready(books, known)
        and known.filing.deadline == queued.deadline
    }

    invariant every queued in queue { not _rest.has(queued.id) }

    if is_ready(books, entry) {
      queue.push(Queued { id: entry.filing.id, deadline: entry.filing.deadline })
    }
  }

  queue.sort_by(queued => queued.deadline)
  queue.truncate(room)
  queue
}
