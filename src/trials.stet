// Chooses the held returns that test whether a fault is still there, and judges the results.
import ./holds { Hold }
import ./ledger { Entry, Ledger, TrialPick }
import ./returns { Id }

// A trial that has had no verdict for this long stops blocking new ones, so that a verdict that
// never comes can't keep a hold forever.
const patience = 24h

// Picks at most one return for each hold that's due a trial.
pub fn pick_trials(books: Ledger, now: Moment, interval: Duration, room: Size) -> List<TrialPick> {
  claim result.size <= room
  claim every pick in result { is_fair(books, pick, now, interval) }
  claim result.size == room or none_passed_over(books, result, now, interval)
  claim every i in 0..result.size {
    every j in 0..i {
      result[j].hold != result[i].hold and result[j].id != result[i].id
    }
  }

  var picks = List<TrialPick>()
  for index, hold in books.holds {
    invariant every pick in picks { pick.hold < index }
    invariant every earlier in 0..index {
      if is_owed_trial(books, books.holds[earlier], now, interval) {
        is_served(books, earlier, books.holds[earlier], picks)
      }
    }

    if picks.size == room { break }
    if not is_due(books, hold, now, interval) { continue }
    if best_candidate(books, hold, picks) is some(id) { picks.push(TrialPick { id, hold: index }) }
  }

  picks
}

// The return is one that this hold stops, and the hold is owed a trial.
pub spec fn is_fair(books: Ledger, pick: TrialPick, now: Moment, interval: Duration) -> Bool {
  books.holds.get(pick.hold) is some(hold)
    and books.entries.get(pick.id) is some(entry)
    and entry.is_stopped_by(hold)
    and is_owed_trial(books, hold, now, interval)
}

// The hold has had no trial within the interval, and fewer of the last day's trials await their
// verdicts than a lift needs.
pub spec fn is_owed_trial(books: Ledger, hold: Hold, now: Moment, interval: Duration) -> Bool {
  hold.status is :active
    and not (now - interval < (hold.trials.last()?.sent_at else hold.started_at) <= now)
    and hold.grounds.passes_needed > hold.trials.count(trial => {
      books.stage_of_trial(trial) is some(:unconfirmed | :awaiting)
        and now - 24h < trial.sent_at <= now
    })
}

// Each hold that's owed a trial has one, unless all that it stops are other holds' trials.
pub spec fn none_passed_over(
  books: Ledger,
  picks: [TrialPick],
  now: Moment,
  interval: Duration,
) -> Bool {
  every index, hold in books.holds {
    if is_owed_trial(books, hold, now, interval) { is_served(books, index, hold, picks) }
  }
}

pub spec fn is_served(books: Ledger, index: Int, hold: Hold, picks: [TrialPick]) -> Bool {
  picks.any(pick => pick.hold == index) or every id, entry in books.entries {
    if entry.is_stopped_by(hold) { picks.any(pick => pick.id == id) }
  }
}

fn is_due(books: Ledger, hold: Hold, now: Moment, interval: Duration) -> Bool {
  claim result == is_owed_trial(books, hold, now, interval)

  if hold.status is not :active { return false }

  // If the last trial seems to be in the future, the clock was set back, and waiting could be long.
  last = hold.trials.last()?.sent_at else hold.started_at
  if now - interval < last <= now { return false }

  unanswered = hold.trials.count(trial => {
    books.stage_of_trial(trial) is some(:unconfirmed | :awaiting)
      and now - patience < trial.sent_at <= now
  })

  unanswered < hold.grounds.passes_needed
}

fn best_candidate(books: Ledger, hold: Hold, taken: [TrialPick]) -> Id? {
  claim if result is some(id) {
    books.entries.get(id) is some(entry)
      and entry.is_stopped_by(hold)
      and every pick in taken { pick.id != id }
  }

  claim if result is none {
    every id, entry in books.entries {
      if entry.is_stopped_by(hold) { taken.any(pick => pick.id == id) }
    }
  }

  var best: (Id, Rank)? = none
  for _, entry in books.entries {
    if not entry.is_stopped_by(hold) or taken.any(pick => pick.id == entry.filing.id) { continue }
    rank = rank_of(books, hold, entry)
    if best is some((_, best_rank)) and rank <= best_rank { continue }
    best = (entry.filing.id, rank)
  }

  best.map(((id, _)) => id)
}

type Rank = (Int, Int, Moment)

// The best trial is one that no other hold stops, since it could fail for that other reason. Next
// it's like the rejected returns, or passing would show little. And then it has the most time left
// to be mended, since it may well be rejected.
fn rank_of(books: Ledger, hold: Hold, entry: Entry) -> Rank {
  (
    -books.holds.count(other => entry.is_stopped_by(other)),
    hold.grounds.typical.count(feature => entry.filing.features.has(feature)),
    entry.filing.deadline,
  )
}

// Whether enough trials in a row were accepted, and none that was sent after them was rejected. A
// trial that awaits its verdict is neither a pass nor a failure: the trials around it wait for it.
pub fn have_passed(books: Ledger, hold: Hold) -> Bool {
  claim if result {
    any from in 0..hold.trials.size { pass_from(books, hold, from) }
  }

  claim every from in 0..hold.trials.size {
    if pass_from(books, hold, from) { result }
  }

  var run = 0
  for at, trial in reverse hold.trials {
    invariant 0 <= run < hold.grounds.passes_needed and at + run <= hold.trials.size
    invariant every i in at..at + run { books.stage_of_trial(hold.trials[i]) == :accepted }
    invariant at + run == hold.trials.size
      or books.stage_of_trial(hold.trials[at + run]) != :accepted
    invariant every i in at..hold.trials.size { books.stage_of_trial(hold.trials[i]) != :rejected }
    invariant every from in at..hold.trials.size { not pass_from(books, hold, from) }

    match books.stage_of_trial(trial) {
      some(:rejected) => return false
      some(:accepted) => run += 1
      else => run = 0
    }

    if run == hold.grounds.passes_needed { return true }
  }

  false
}

pub spec fn pass_from(books: Ledger, hold: Hold, from: Int) -> Bool {
  end = from + hold.grounds.passes_needed
  0 <= from
    and end <= hold.trials.size
    and (every i in from..end { books.stage_of_trial(hold.trials[i]) == :accepted })
    and (every i in from..hold.trials.size { books.stage_of_trial(hold.trials[i]) != :rejected })
}
