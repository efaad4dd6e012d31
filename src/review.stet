// Decides how the holds should change in the light of the verdicts.
import ./causes { common_cause, run_of_everything, suspects }
import ./evidence { joint_evidence, unexplained }
import ./holds { Grounds, Hold, HoldIndex, Passes, passes_needed }
import ./ledger { Event, Ledger }
import ./patterns { Finding, Row, best_explanation, longest_span, search, spans_of }
import ./returns { Feature }
import ./tallies { Outcome, Tally, matches }
import ./trials { have_passed }
import ./warrants { is_warranted }

const surge_span = 200  // verdicts
const min_surge = 20    // rejections

// Returns one change at a time, since each alters the evidence for the next. Verdicts that were
// heard more than `window` ago start no hold.
pub fn next_change(books: Ledger, now: Moment, window: Duration) -> Event? {
  claim if result is some(change) {
    is_warranted(books, change, window)
      and change is :hold_started(_, at) | :hold_narrowed(_, _, at) | :hold_lifted(_, at)
      and at == now
  }

  claim if (any hold in books.holds { hold.status is :active and have_passed(books, hold) }) {
    result is some(:hold_lifted(_, _))
  }

  passed = books.holds.find_where(hold => hold.status is :active and have_passed(books, hold))
  if passed is some(index) { return :hold_lifted(index, now) }

  if common_grounds(books, now - window) is some(grounds) { return :hold_started(grounds, now) }

  if first_to_narrow(books, now - window) is some(index) {
    return narrowing(books, index, now, window) else panic("both look at the same evidence")
  }

  :hold_started(try find_grounds(unexplained(books, now - window)), now)
}

// Rejections that no hold can help with, so they're a matter for a person.
pub fn surge(books: Ledger, since: Moment) -> Tally? {
  claim if unexplained_surge(books, since) is some(latest) { result == latest }

  unexplained_surge(books, since) else run_of_everything(books, since)
}

// The latest verdicts that no hold explains, if a quarter or more of them are rejections.
pub fn unexplained_surge(books: Ledger, since: Moment) -> Tally? {
  spec judged = unexplained(books, since).first_items(200)
  spec rejections = judged.count(outcome => outcome.is_rejected)
  claim (result is not none) == (rejections >= 20 and 4 * rejections >= judged.size)
  claim if result is some(told) {
    told.rejected == rejections and told.accepted == judged.size - rejections
  }

  evidence = unexplained(books, since)
  latest = evidence.first_items(surge_span)
  rejected = latest.count(outcome => outcome.is_rejected)
  if rejected < min_surge or rejected * 4 < latest.size { return none }
  Tally { rejected, accepted: latest.size - rejected }
}

// The latest batch with a matching rejection, as far as was known when the hold started. A return
// that left before that may have been accepted just because the fault hadn't begun.
pub fn faulty_batch(books: Ledger, hold: Hold) -> Size {
  claim every one in books.outcomes.first_items(hold.verdicts_known) {
    if one.is_rejected and matches(hold.grounds.pattern, one.features) { one.batch <= result }
  }

  var latest: Size = 0
  for one in books.outcomes.first_items(hold.verdicts_known) {
    if one.is_rejected and matches(hold.grounds.pattern, one.features) {
      latest = max(latest, one.batch)
    }
  }

  latest
}

// The hold is active, and is on one feature of this pair.
pub spec fn is_inside(pair: [Feature], hold: Hold) -> Bool {
  [feature] = hold.grounds.pattern else return false
  hold.status is :active and pair.size == 2 and pair.has(feature)
}

// The hold is on one feature of this pair, and the latest verdicts on the returns that would be
// freed are as many acceptances as a lift needs. Those from before the fault don't count.
pub spec fn may_narrow(books: Ledger, hold: Hold, pair: [Feature], evidence: [Outcome]) -> Bool {
  [feature] = hold.grounds.pattern else return false
  earliest = faulty_batch(books, hold)
  freed = evidence
    .filter(one => one.features.has(feature) and not matches(pair, one.features))
    .filter(one => one.is_rejected or one.batch >= earliest)
  is_inside(pair, hold)
    and freed.size >= hold.grounds.passes_needed
    and every i in 0..hold.grounds.passes_needed { not freed[i].is_rejected }
}

// The first hold that `narrowing` has a change for. Asking it about each in turn would be slow,
// since it goes through all the evidence. This does that once, and then looks at each hold's own
// verdicts.
fn first_to_narrow(books: Ledger, since: Moment) -> Size? {
  // A hold's evidence is its own verdicts, which only it explains, and the free ones, which no
  // hold does. `free_rejections[n]` is how many of the latest n free ones are rejections.
  holds = HoldIndex(books.holds)
  var own = List.filled_by(books.holds.size, _ => List<Row>())
  var free_count = 0, free_rejections: List<Size> = [0]
  for outcome in reverse books.outcomes.last_items(longest_span) {
    if outcome.heard_at < since { continue }
    match holds.explaining(outcome) {
      [] => {
        free_rejections.push(free_rejections[free_count] + Int(outcome.is_rejected))
        free_count += 1
      }
      [only] => own[only].push(Row { at: free_count + own[only].size, outcome })
      else => {}
    }
  }

  for index, hold in books.holds {
    [feature] = hold.grounds.pattern else continue
    if hold.status is not :active or hold.grounds.is_common_cause { continue }
    rows = own[index]
    if rows.size < hold.grounds.passes_needed { continue }

    spans = spans_of(free_count + rows.size, size => {
      inside = rows[..rows.partition_point(row => row.at < size)]
      inside.count(row => row.outcome.is_rejected) + free_rejections[size - inside.size]
    })

    best = search(rows, spans, including: feature) else continue
    freed = rows.filter(row => not matches(best.pattern, row.outcome.features))
    latest = freed.first_items(hold.grounds.passes_needed).map(row => copy row.outcome)
    if begin_with_passes(latest, hold.grounds.passes_needed) { return index }
  }

  none
}

// The first few rejections may point to one feature, and later verdicts show that it takes a pair.
fn narrowing(books: Ledger, index: Size, now: Moment, window: Duration) -> Event? {
  claim if result is some(change) {
    is_warranted(books, change, window)
      and change is :hold_started(_, at) | :hold_narrowed(_, _, at)
      and at == now
  }

  hold = books.holds[index]
  [feature] = hold.grounds.pattern else return none
  if hold.status is not :active or hold.grounds.is_common_cause { return none }

  evidence = unexplained(books, now - window, ignoring: index)
  grounds = try find_grounds(evidence, including: feature)

  // The returns that this would free have to do as well as trials would.
  freed =
    evidence.filter(one => one.features.has(feature) and not matches(grounds.pattern, one.features))
  if not begin_with_passes(freed, hold.grounds.passes_needed) { return none }

  earliest = faulty_batch(books, hold)
  exposed = freed.filter(one => one.is_rejected or one.batch >= earliest)
  if begin_with_passes(exposed, hold.grounds.passes_needed) {
    return :hold_narrowed(index, grounds, now)
  }

  // They may have passed only because the fault hadn't begun. Once the pair has a hold of its own,
  // the wider hold's trials are drawn from them, and decide whether it's lifted.
  :hold_started(grounds, now)
}

fn begin_with_passes(verdicts: [Outcome], count: Passes) -> Bool {
  verdicts.size >= count and not verdicts[..count].any(one => one.is_rejected)
}

fn find_grounds(evidence: [Outcome], including: Str? = none) -> Grounds? {
  claim if result is some(grounds) { grounds.rest_on(evidence) }

  grounds_for(try best_explanation(evidence, including), evidence)
}

fn common_grounds(books: Ledger, since: Moment) -> Grounds? {
  claim if result is some(grounds) {
    grounds.is_common_cause and grounds.rest_on(joint_evidence(books, since))
  }

  patterns = suspects(books)
  if patterns.is_empty() { return none }
  evidence = joint_evidence(books, since)
  found = try common_cause(books, patterns, evidence)
  Grounds { ..grounds_for(found, evidence), is_common_cause: true }
}

fn grounds_for(found: Finding, evidence: [Outcome]) -> Grounds {
  rejections = evidence
    .filter(outcome => outcome.is_rejected and matches(found.pattern, outcome.features))
    .first_items(found.counts.matching.rejected)
  Grounds {
    pattern: found.pattern,
    counts: found.counts,
    reason: commonest_reason(rejections),
    typical: typical_features(rejections),
    passes_needed: passes_needed(found.counts.matching),
  }
}

// The features that at least three quarters of these returns have.
fn typical_features(rejections: [Outcome]) -> List<Feature> {
  var counts = Map<Feature, Int>()
  for outcome in rejections {
    for feature in Set.of(outcome.features) { counts.increment(feature) }
  }

  counts.filter_map((feature, count) => if count * 4 >= rejections.size * 3 {
    feature
  } else {
    none
  })
}

fn commonest_reason(rejections: [Outcome]) -> Text {
  var counts = Map<Text, Int>()
  for outcome in rejections { counts.increment(outcome.reason) }
  commonest =
    counts.entry_list().max_by(entry => entry.value) else panic("a finding has rejections")
  commonest.key
}
