// Notices when several holds have a common cause.
//
// If returns arrive office by office, a fault in an edition looks like a fault in one office after
// another. Each gets a hold, which explains its rejections, so the usual search never sees what
// they share. This looks at them together.
import ./holds { HoldIndex }
import ./ledger { Ledger, Stage }
import ./patterns { Finding, longest_span, score_of }
import ./returns { Feature }
import ./tallies { Outcome, Pattern, Tally, count_outcomes, matches }

const holds_in_a_run = 4

// The verdicts that no hold explains, along with those that were heard before their holds
// started, if those are still active. Later ones, such as trials, only repeat what the holds say.
// The newest is first.
pub fn joint_evidence(books: Ledger, since: Moment) -> List<Outcome> {
  claim result
    == range_list(max(books.outcomes.size - 8192, 0), books.outcomes.size)
      .filter(at => books.outcomes[at].heard_at >= since and precedes_its_holds(books, at))
      .map(at => books.outcomes[at])
      .reversed()

  // No attempt is counted twice, or as anything but what the agency said of it.
  claim every i in 0..result.size {
    every j in 0..i {
      result[j].id != result[i].id or result[j].attempt != result[i].attempt
    }
  }

  claim every outcome in result {
    books.attempt(outcome.id, outcome.attempt) is some(entry)
      and entry.stage.as_judged()
        == (if outcome.is_rejected { Stage.rejected } else { Stage.accepted })
      and entry.filing.features == outcome.features
  }

  index = HoldIndex(books.holds)
  first = max(books.outcomes.size - longest_span, 0)
  var kept = List<Int>()
  for at in first..books.outcomes.size {
    invariant kept == range_list(first, at)
      .filter(one => books.outcomes[one].heard_at >= since and precedes_its_holds(books, one))
    invariant every i in 0..kept.size {
      every j in 0..i { kept[j] < kept[i] }
    }

    outcome = books.outcomes[at]
    is_early = index.explaining(outcome)
      .all(one => books.holds[one].status is :active and at < books.holds[one].verdicts_known)
    prove is_early == precedes_its_holds(books, at)
    if outcome.heard_at >= since and is_early { kept.push(at) }
  }

  kept.map(at => copy books.outcomes[at]).reversed()
}

pub spec fn precedes_its_holds(books: Ledger, at: Int) -> Bool {
  books.outcomes.get(at) is some(outcome) and every hold in books.holds {
    if hold.explains(outcome) { hold.status is :active and at < hold.verdicts_known }
  }
}

// The features and pairs that could be the cause of a hold that has just started, and of others.
pub fn suspects(books: Ledger) -> List<Pattern> {
  newest = books.holds.last() else return []
  if newest.verdicts_known != books.outcomes.size { return [] }

  active = books.holds.filter(hold => hold.status is :active)
  shared = newest.grounds.typical
    .filter(feature => active.count(hold => hold.grounds.typical.has(feature)) >= holds_in_a_run)
    .sorted()
  var patterns = List<Pattern>()
  for i, first in shared {
    patterns.push([first])
    for second in shared[i + 1..] { patterns.push([first, second]) }
  }

  patterns.filter(pattern => not active.any(hold => hold.stops(pattern)))
}

// The one of `patterns` that has a run, and stands out best from the other returns during it.
pub fn common_cause(books: Ledger, patterns: [Pattern], evidence: [Outcome]) -> Finding? {
  claim if result is some(found) {
    found.counts.are_latest(found.pattern, evidence) and found.counts.meet_thresholds()
  }

  holds = newest_holds(books, evidence)
  var best: Finding? = none, best_score = 0.0
  for pattern in patterns {
    span = run_of(pattern, evidence, holds) else continue
    counts = count_outcomes(pattern, evidence[..span])
    if score_of(pattern, counts) is some(score) and score > best_score {
      (best, best_score) = (Finding { pattern, counts }, score)
    }
  }

  best
}

// The latest verdicts, if they're a run of holds that has no feature or pair to set it apart.
pub fn run_of_everything(books: Ledger, since: Moment) -> Tally? {
  if books.holds.size < holds_in_a_run { return none }
  evidence = joint_evidence(books, since)
  span = try run_of([], evidence, newest_holds(books, evidence))
  count_outcomes([], evidence[..span]).matching
}

// The newest hold that explains each verdict. So once a common cause has a hold, the earlier
// ones no longer point to another.
fn newest_holds(books: Ledger, evidence: [Outcome]) -> List<Size?> {
  index = HoldIndex(books.holds)
  evidence.map(outcome => index.explaining(outcome).max())
}

// Goes back through the evidence until the matching returns have had rejections under enough
// different holds, and returns how far that is. It's a run only if hardly any of those returns were
// accepted outside a hold. So offices that each have their own fault don't get their region held.
fn run_of(pattern: [Feature], evidence: [Outcome], holds: [Size?]) -> Size? {
  claim if result is some(span) { min(64, evidence.size) <= span <= evidence.size }

  var met = Set<Size>(), matching = 0, cleared = 0
  for at, outcome in evidence {
    if matches(pattern, outcome.features) {
      matching += 1
      if holds[at] is some(hold) and outcome.is_rejected { _ = met.add(hold) }
      if holds[at] is none and not outcome.is_rejected { cleared += 1 }
    }

    if met.size >= holds_in_a_run and at + 1 >= min(64, evidence.size) {
      return if cleared * 5 <= matching { at + 1 } else { none }
    }
  }

  none
}
