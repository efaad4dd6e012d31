// Narrows a hold on one feature to a pair, or starts a hold on the pair beside it.
//
// `narrowing` decides for one hold, and `first_to_narrow` quickly finds the hold to ask it about.
// Keep them apart, since a test uses the first as the model of the second.
import ./evidence { unexplained }
import ./grounds { find_grounds }
import ./holds { Hold, HoldIndex, Passes }
import ./ledger { Event, Ledger }
import ./patterns { Row, longest_span, search, spans_of }
import ./returns { Feature }
import ./tallies { Outcome, matches }
import ./warrants { is_warranted }

// The first few rejections may point to one feature, and later verdicts show that it takes a pair.
pub fn narrowing(books: Ledger, index: Size, now: Moment, window: Duration) -> Event? {
  claim if result is some(change) {
    is_warranted(books, change, window)
      and change is :hold_started(_, at) | :hold_narrowed(_, _, at)
      and at == now
  }

  hold = books.holds[index]
  [feature] = hold.grounds.pattern else return none
  if hold.status is not :active or hold.grounds.is_common_cause { return none }

  evidence = unexplained(books, now - window, ignoring: index)
  grounds = try find_grounds(evidence, including: feature)

  // The returns that this would free have to do as well as trials would.
  freed =
    evidence.filter(one => one.features.has(feature) and not matches(grounds.pattern, one.features))
  if not begin_with_passes(freed, hold.grounds.passes_needed) { return none }

  earliest = faulty_batch(books, hold)
  exposed = freed.filter(one => one.is_rejected or one.batch >= earliest)
  if begin_with_passes(exposed, hold.grounds.passes_needed) {
    return :hold_narrowed(index, grounds, now)
  }

  // They may have passed only because the fault hadn't begun. Once the pair has a hold of its own,
  // the wider hold's trials are drawn from them, and decide whether it's lifted.
  :hold_started(grounds, now)
}

// The first hold that `narrowing` has a change for. Asking it about each in turn would be slow,
// since it goes through all the evidence. This does that once, and then looks at each hold's own
// verdicts.
pub fn first_to_narrow(books: Ledger, since: Moment) -> Size? {
  // A hold's evidence is its own verdicts, which only it explains, and the free ones, which no
  // hold does. `free_rejections[n]` is how many of the latest n free ones are rejections.
  holds = HoldIndex(books.holds)
  var own = List.filled_by(books.holds.size, _ => List<Row>())
  var free_count = 0, free_rejections: List<Size> = [0]
  for outcome in reverse books.outcomes.last_items(longest_span) {
    if outcome.heard_at < since { continue }
    match holds.explaining(outcome) {
      [] => {
        free_rejections.push(free_rejections[free_count] + Int(outcome.is_rejected))
        free_count += 1
      }
      [only] => own[only].push(Row { at: free_count + own[only].size, outcome })
      else => {}
    }
  }

  for index, hold in books.holds {
    [feature] = hold.grounds.pattern else continue
    if hold.status is not :active or hold.grounds.is_common_cause { continue }
    rows = own[index]
    if rows.size < hold.grounds.passes_needed { continue }

    spans = spans_of(free_count + rows.size, size => {
      inside = rows[..rows.partition_point(row => row.at < size)]
      inside.count(row => row.outcome.is_rejected) + free_rejections[size - inside.size]
    })

    best = search(rows, spans, including: feature) else continue
    freed = rows.filter(row => not matches(best.pattern, row.outcome.features))
    latest = freed.first_items(hold.grounds.passes_needed).map(row => copy row.outcome)
    if begin_with_passes(latest, hold.grounds.passes_needed) { return index }
  }

  none
}

fn begin_with_passes(verdicts: [Outcome], count: Passes) -> Bool {
  verdicts.size >= count and not verdicts[..count].any(one => one.is_rejected)
}

// The latest batch with a matching rejection, as far as was known when the hold started. A return
// that left before that may have been accepted just because the fault hadn't begun.
pub fn faulty_batch(books: Ledger, hold: Hold) -> Size {
  claim every one in books.outcomes.first_items(hold.verdicts_known) {
    if one.is_rejected and matches(hold.grounds.pattern, one.features) { one.batch <= result }
  }

  var latest: Size = 0
  for one in books.outcomes.first_items(hold.verdicts_known) {
    if one.is_rejected and matches(hold.grounds.pattern, one.features) {
      latest = max(latest, one.batch)
    }
  }

  latest
}

// The hold is active, and is on one feature of this pair.
pub spec fn is_inside(pair: [Feature], hold: Hold) -> Bool {
  [feature] = hold.grounds.pattern else return false
  hold.status is :active and pair.size == 2 and pair.has(feature)
}

// The hold is on one feature of this pair, and the latest verdicts on the returns that would be
// freed are as many acceptances as a lift needs. Those from before the fault don't count.
pub spec fn may_narrow(books: Ledger, hold: Hold, pair: [Feature], evidence: [Outcome]) -> Bool {
  [feature] = hold.grounds.pattern else return false
  earliest = faulty_batch(books, hold)
  freed = evidence
    .filter(one => one.features.has(feature) and not matches(pair, one.features))
    .filter(one => one.is_rejected or one.batch >= earliest)
  is_inside(pair, hold)
    and freed.size >= hold.grounds.passes_needed
    and every i in 0..hold.grounds.passes_needed { not freed[i].is_rejected }
}
