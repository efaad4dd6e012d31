// Notices when several holds have a common cause.
//
// If returns arrive office by office, a fault in an edition looks like a fault in one office after
// another. Each gets a hold, which explains its rejections, so the usual search never sees what
// they share. This looks at them together.
import ./evidence { joint_evidence }
import ./holds { HoldIndex }
import ./ledger { Ledger }
import ./patterns { Finding, score_of }
import ./returns { Feature }
import ./tallies { Outcome, Pattern, Tally, count_outcomes, matches }

const holds_in_a_run = 4

// The features and pairs that could be the cause of a hold that has just started, and of others.
pub fn suspects(books: Ledger) -> List<Pattern> {
  newest = books.holds.last() else return []
  if newest.verdicts_known != books.outcomes.size { return [] }

  active = books.holds.filter(hold => hold.status is :active)
  shared = newest.grounds.typical
    .filter(feature => active.count(hold => hold.grounds.typical.has(feature)) >= holds_in_a_run)
    .sorted()
  var patterns = List<Pattern>()
  for i, first in shared {
    patterns.push([first])
    for second in shared[i + 1..] { patterns.push([first, second]) }
  }

  patterns.filter(pattern => not active.any(hold => hold.stops(pattern)))
}

// The one of `patterns` that has a run, and stands out best from the other returns during it.
pub fn common_cause(books: Ledger, patterns: [Pattern], evidence: [Outcome]) -> Finding? {
  claim if result is some(found) {
    found.counts.are_latest(found.pattern, evidence) and found.counts.meet_thresholds()
  }

  holds = newest_holds(books, evidence)
  var best: Finding? = none, best_score = 0.0
  for pattern in patterns {
    span = run_of(pattern, evidence, holds) else continue
    counts = count_outcomes(pattern, evidence[..span])
    if score_of(pattern, counts) is some(score) and score > best_score {
      (best, best_score) = (Finding { pattern, counts }, score)
    }
  }

  best
}

// The latest verdicts, if they're a run of holds that has no feature or pair to set it apart.
pub fn run_of_everything(books: Ledger, since: Moment) -> Tally? {
  if books.holds.size < holds_in_a_run { return none }
  evidence = joint_evidence(books, since)
  span = try run_of([], evidence, newest_holds(books, evidence))
  count_outcomes([], evidence[..span]).matching
}

// The newest hold that explains each verdict. So once a common cause has a hold, the earlier
// ones no longer point to another.
fn newest_holds(books: Ledger, evidence: [Outcome]) -> List<Size?> {
  index = HoldIndex(books.holds)
  evidence.map(outcome => index.explaining(outcome).max())
}

// Goes back through the evidence until the matching returns have had rejections under enough
// different holds, and returns how far that is. It's a run only if hardly any of those returns were
// accepted outside a hold. So offices that each have their own fault don't get their region held.
fn run_of(pattern: [Feature], evidence: [Outcome], holds: [Size?]) -> Size? {
  claim if result is some(span) { min(64, evidence.size) <= span <= evidence.size }

  var met = Set<Size>(), matching = 0, cleared = 0
  for at, outcome in evidence {
    if matches(pattern, outcome.features) {
      matching += 1
      if holds[at] is some(hold) and outcome.is_rejected { _ = met.add(hold) }
      if holds[at] is none and not outcome.is_rejected { cleared += 1 }
    }

    if met.size >= holds_in_a_run and at + 1 >= min(64, evidence.size) {
      return if cleared * 5 <= matching { at + 1 } else { none }
    }
  }

  none
}
