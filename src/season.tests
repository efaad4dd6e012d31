// Plays whole seasons against the rules, to see that together they do their job. A batch of 20
// leaves each minute, verdicts take 10 to 20 minutes, and 4% of all returns are rejected anyway.
import random
import ./ledger { Ledger, Page, Verdict }
import ./review { next_change }
import ./samples { filing, ledger_with, send_batch, start, usual_features }

data Season { books: Ledger, faulty_sent: Int }

// Returns that match `fault` are rejected if they're sent from minute 20 until minute 300.
fn play(seed: Int, fault: Str) -> Season {
  var rng = random.new(seed), coming = List<(Int, Verdict)>(), faulty_sent = 0
  var books = ledger_with(List.filled_by(3000, i => filing("r{i}", usual_features(edit rng))))
  for minute in 0..700 {
    now = start + 1m * minute
    verdicts = coming.filter_map(((due, verdict)) => if due == minute { verdict } else { none })
    coming.retain(((due, _)) => due > minute)
    if not verdicts.is_empty() {
      books.apply(:heard(Page { verdicts, next: books.feed_position + verdicts.size }, now))
      while next_change(books, now, 24h) is some(change) { books.apply(change) }
    }

    sent = send_batch(edit books, 1m * minute, size: 20)
    for id in sent.words() {
      features = books.entries[id].filing.features
      is_faulty = 20 <= minute < 300 and fault.words().all(word => features.any(one => one == word))
      if is_faulty { faulty_sent += 1 }
      accepted = not is_faulty and rng.below(100) >= 4
      coming.push((minute + 10 + rng.below(11), Verdict { id, accepted }))
    }
  }

  Season { books, faulty_sent }
}

test "a fault is held, most of its returns are spared, and all go once it's repaired" {
  set_time_limit(120s)
  fault = each("edition:2", "edition:1 region:3")
  Season { books, faulty_sent } = play(each(1, 2), fault)
  last = books.holds.last() else panic("nothing was held")
  expect last.grounds.pattern.join(" ") == fault
  expect last.status is :lifted(at, _) and at >= start + 300m

  exposed = books.entries.count(
    (_, entry) => last.grounds.pattern.all(one => entry.filing.features.has(one))
  )
  expect faulty_sent * 3 < exposed
  expect books.outcomes.size == 3000
}

test "a season with no fault has no hold" {
  set_time_limit(120s)
  expect play(1, "nothing").books.holds.is_empty()
}
