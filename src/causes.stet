// Notices when several holds have a common cause.
//
// If returns arrive office by office, a fault in an edition looks like a fault in one office after
// another. Each gets a hold, which explains its rejections, so the usual search never sees what
// they share. This looks at them together.
import ./evidence { joint_evidence }
import ./grounds { grounds_for }
import ./holds { Grounds }
import ./ledger { Ledger }
import ./patterns { Finding, score_of }
import ./runs { holds_in_a_run, newest_holds, run_of }
import ./tallies { Outcome, Pattern, count_outcomes }

// The grounds for a hold on a common cause, if the hold that has just started shows one.
pub fn common_grounds(books: Ledger, since: Moment) -> Grounds? {
  claim if result is some(grounds) {
    grounds.is_common_cause and grounds.rest_on(joint_evidence(books, since))
  }

  patterns = suspects(books)
  if patterns.is_empty() { return none }
  evidence = joint_evidence(books, since)
  found = try common_cause(books, patterns, evidence)
  Grounds { ..grounds_for(found, evidence), is_common_cause: true }
}

// The features and pairs that could be the cause of a hold that has just started, and of others.
fn suspects(books: Ledger) -> List<Pattern> {
  newest = books.holds.last() else return []
  if newest.verdicts_known != books.outcomes.size { return [] }

  active = books.holds.filter(hold => hold.status is :active)
  shared = newest.grounds.typical
    .filter(feature => active.count(hold => hold.grounds.typical.has(feature)) >= holds_in_a_run)
    .sorted()
  var patterns = List<Pattern>()
  for i, first in shared {
    patterns.push([first])
    for second in shared[i + 1..] { patterns.push([first, second]) }
  }

  patterns.filter(pattern => not active.any(hold => hold.stops(pattern)))
}

// The one of `patterns` that has a run, and stands out best from the other returns during it.
fn common_cause(books: Ledger, patterns: [Pattern], evidence: [Outcome]) -> Finding? {
  claim if result is some(found) {
    found.counts.are_latest(found.pattern, evidence) and found.counts.meet_thresholds()
  }

  holds = newest_holds(books, evidence)
  var best: Finding? = none, best_score = 0.0
  for pattern in patterns {
    span = run_of(pattern, evidence, holds) else continue
    counts = count_outcomes(pattern, evidence[..span])
    if score_of(pattern, counts) is some(score) and score > best_score {
      (best, best_score) = (Finding { pattern, counts }, score)
    }
  }

  best
}
