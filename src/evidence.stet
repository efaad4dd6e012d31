// Picks the verdicts that count as evidence. The usual search has the unexplained ones, and common
// causes have joint evidence of their own.
import ./holds { HoldIndex }
import ./ledger { Ledger, Stage }
import ./patterns { longest_span }
import ./tallies { Outcome }

// The verdicts that no hold explains, newest first. `ignoring` is a hold to leave out.
pub fn unexplained(books: Ledger, since: Moment, ignoring: Int? = none) -> List<Outcome> {
  claim result
    == books.outcomes.last_items(8192)
      .filter(outcome => outcome.heard_at >= since and not is_explained(books, outcome, ignoring))
      .reversed()

  // No attempt is counted twice, or as anything but what the agency said of it.
  claim every i in 0..result.size {
    every j in 0..i {
      result[j].id != result[i].id or result[j].attempt != result[i].attempt
    }
  }

  claim every outcome in result {
    books.attempt(outcome.id, outcome.attempt) is some(entry)
      and entry.stage.as_judged()
        == (if outcome.is_rejected { Stage.rejected } else { Stage.accepted })
      and entry.filing.features == outcome.features
  }

  holds = HoldIndex(books.holds)
  books.outcomes.last_items(longest_span)
    .filter(outcome => outcome.heard_at >= since and not holds.any_explains(outcome, ignoring))
    .reversed()
}

// The return matches an active hold, or it matches a lifted one and left before the lift.
pub spec fn is_explained(books: Ledger, outcome: Outcome, ignoring: Int?) -> Bool {
  any index, hold in books.holds {
    ignoring != index
      and (every named in hold.grounds.pattern { outcome.features.has(named) })
      and (hold.status is :active or (hold.status is :lifted(_, last) and outcome.batch <= last))
  }
}

// The verdicts that no hold explains, along with those that were heard before their holds
// started, if those are still active. Later ones, such as trials, only repeat what the holds say.
// The newest is first.
pub fn joint_evidence(books: Ledger, since: Moment) -> List<Outcome> {
  claim result
    == range_list(max(books.outcomes.size - 8192, 0), books.outcomes.size)
      .filter(at => books.outcomes[at].heard_at >= since and precedes_its_holds(books, at))
      .map(at => books.outcomes[at])
      .reversed()

  // No attempt is counted twice, or as anything but what the agency said of it.
  claim every i in 0..result.size {
    every j in 0..i {
      result[j].id != result[i].id or result[j].attempt != result[i].attempt
    }
  }

  claim every outcome in result {
    books.attempt(outcome.id, outcome.attempt) is some(entry)
      and entry.stage.as_judged()
        == (if outcome.is_rejected { Stage.rejected } else { Stage.accepted })
      and entry.filing.features == outcome.features
  }

  index = HoldIndex(books.holds)
  first = max(books.outcomes.size - longest_span, 0)
  var kept = List<Int>()
  for at in first..books.outcomes.size {
    invariant kept == range_list(first, at)
      .filter(one => books.outcomes[one].heard_at >= since and precedes_its_holds(books, one))
    invariant every i in 0..kept.size {
      every j in 0..i { kept[j] < kept[i] }
    }

    outcome = books.outcomes[at]
    is_early = index.explaining(outcome)
      .all(one => books.holds[one].status is :active and at < books.holds[one].verdicts_known)
    prove is_early == precedes_its_holds(books, at)
    if outcome.heard_at >= since and is_early { kept.push(at) }
  }

  kept.map(at => copy books.outcomes[at]).reversed()
}

pub spec fn precedes_its_holds(books: Ledger, at: Int) -> Bool {
  books.outcomes.get(at) is some(outcome) and every hold in books.holds {
    if hold.explains(outcome) { hold.status is :active and at < hold.verdicts_known }
  }
}
