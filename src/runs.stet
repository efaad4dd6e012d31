// Finds a run: a stretch of the latest verdicts in which a pattern's returns were rejected under
// one hold after another. A feature or pair that has one may be a common cause, and if all returns
// together have one, that's a surge.
import ./holds { HoldIndex }
import ./ledger { Ledger }
import ./patterns { shortest_span }
import ./returns { Feature }
import ./tallies { Outcome, matches }

pub const holds_in_a_run = 4

// The newest hold that explains each verdict. So once a common cause has a hold, the earlier
// ones no longer point to another.
pub fn newest_holds(books: Ledger, evidence: [Outcome]) -> List<Size?> {
  index = HoldIndex(books.holds)
  evidence.map(outcome => index.explaining(outcome).max())
}

// Goes back through the evidence until the matching returns have had rejections under enough
// different holds, and returns how far that is. It's a run only if hardly any of those returns were
// accepted outside a hold. So offices that each have their own fault don't get their region held.
pub fn run_of(pattern: [Feature], evidence: [Outcome], holds: [Size?]) -> Size? {
  claim if result is some(span) { min(64, evidence.size) <= span <= evidence.size }

  var met = Set<Size>(), matching = 0, cleared = 0
  for at, outcome in evidence {
    if matches(pattern, outcome.features) {
      matching += 1
      if holds[at] is some(hold) and outcome.is_rejected { _ = met.add(hold) }
      if holds[at] is none and not outcome.is_rejected { cleared += 1 }
    }

    if met.size >= holds_in_a_run and at + 1 >= min(shortest_span, evidence.size) {
      return if cleared * 5 <= matching { at + 1 } else { none }
    }
  }

  none
}
