// Decides how the holds should change in the light of the verdicts.
import ./causes { common_cause, run_of_everything, suspects }
import ./evidence { joint_evidence, unexplained }
import ./grounds { find_grounds, grounds_for }
import ./holds { Grounds }
import ./ledger { Event, Ledger }
import ./narrowing { first_to_narrow, narrowing }
import ./tallies { Tally }
import ./trials { have_passed }
import ./warrants { is_warranted }

const surge_span = 200  // verdicts
const min_surge = 20    // rejections

// Returns one change at a time, since each alters the evidence for the next. Verdicts that were
// heard more than `window` ago start no hold.
pub fn next_change(books: Ledger, now: Moment, window: Duration) -> Event? {
  claim if result is some(change) {
    is_warranted(books, change, window)
      and change is :hold_started(_, at) | :hold_narrowed(_, _, at) | :hold_lifted(_, at)
      and at == now
  }

  claim if (any hold in books.holds { hold.status is :active and have_passed(books, hold) }) {
    result is some(:hold_lifted(_, _))
  }

  passed = books.holds.find_where(hold => hold.status is :active and have_passed(books, hold))
  if passed is some(index) { return :hold_lifted(index, now) }

  if common_grounds(books, now - window) is some(grounds) { return :hold_started(grounds, now) }

  if first_to_narrow(books, now - window) is some(index) {
    return narrowing(books, index, now, window) else panic("both look at the same evidence")
  }

  :hold_started(try find_grounds(unexplained(books, now - window)), now)
}

// Rejections that no hold can help with, so they're a matter for a person.
pub fn surge(books: Ledger, since: Moment) -> Tally? {
  claim if unexplained_surge(books, since) is some(latest) { result == latest }

  unexplained_surge(books, since) else run_of_everything(books, since)
}

// The latest verdicts that no hold explains, if a quarter or more of them are rejections.
pub fn unexplained_surge(books: Ledger, since: Moment) -> Tally? {
  spec judged = unexplained(books, since).first_items(200)
  spec rejections = judged.count(outcome => outcome.is_rejected)
  claim (result is not none) == (rejections >= 20 and 4 * rejections >= judged.size)
  claim if result is some(told) {
    told.rejected == rejections and told.accepted == judged.size - rejections
  }

  evidence = unexplained(books, since)
  latest = evidence.first_items(surge_span)
  rejected = latest.count(outcome => outcome.is_rejected)
  if rejected < min_surge or rejected * 4 < latest.size { return none }
  Tally { rejected, accepted: latest.size - rejected }
}

fn common_grounds(books: Ledger, since: Moment) -> Grounds? {
  claim if result is some(grounds) {
    grounds.is_common_cause and grounds.rest_on(joint_evidence(books, since))
  }

  patterns = suspects(books)
  if patterns.is_empty() { return none }
  evidence = joint_evidence(books, since)
  found = try common_cause(books, patterns, evidence)
  Grounds { ..grounds_for(found, evidence), is_common_cause: true }
}
