// Notices rejections that no hold can help with, so they're a matter for a person.
import ./evidence { joint_evidence, unexplained }
import ./ledger { Ledger }
import ./runs { holds_in_a_run, newest_holds, run_of }
import ./tallies { Tally, count_outcomes }

const surge_span = 200  // verdicts
const min_surge = 20    // rejections

pub fn surge(books: Ledger, since: Moment) -> Tally? {
  claim if unexplained_surge(books, since) is some(latest) { result == latest }

  unexplained_surge(books, since) else run_of_everything(books, since)
}

// The latest verdicts that no hold explains, if a quarter or more of them are rejections.
pub fn unexplained_surge(books: Ledger, since: Moment) -> Tally? {
  spec judged = unexplained(books, since).first_items(200)
  spec rejections = judged.count(outcome => outcome.is_rejected)
  claim (result is not none) == (rejections >= 20 and 4 * rejections >= judged.size)
  claim if result is some(told) {
    told.rejected == rejections and told.accepted == judged.size - rejections
  }

  evidence = unexplained(books, since)
  latest = evidence.first_items(surge_span)
  rejected = latest.count(outcome => outcome.is_rejected)
  if rejected < min_surge or rejected * 4 < latest.size { return none }
  Tally { rejected, accepted: latest.size - rejected }
}

// The latest verdicts, if they're a run of holds that has no feature or pair to set it apart.
fn run_of_everything(books: Ledger, since: Moment) -> Tally? {
  if books.holds.size < holds_in_a_run { return none }
  evidence = joint_evidence(books, since)
  span = try run_of([], evidence, newest_holds(books, evidence))
  count_outcomes([], evidence[..span]).matching
}
