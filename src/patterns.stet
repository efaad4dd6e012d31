// Finds the feature, or the pair, that best explains recent rejections.
//
// Each candidate splits the latest verdicts in two: the returns that have it, and the others. It's
// scored by how unlikely the gap between their rejection rates is to be chance (a G-test). That's
// done over the latest 64 verdicts, the latest 128, and so on, so that a new fault in a common
// feature isn't hidden by its good past, and a fault in a rare one still adds up.
import ./returns { Feature }
import ./tallies { Counts, Outcome, Pattern, Tally, count_outcomes }

// The most verdicts that are worth passing to `best_explanation`.
pub const longest_span = 8192

// The fewest verdicts that a hold's counts are made over, if there are that many. `search` counts a
// whole word of positions at a time, so this has to be a multiple of `word_bits`.
pub const shortest_span = 64

const word_bits = 64

const min_rejections = 5
const min_gap = 25  // percentage points between the two rejection rates

// Chance gives this score about once in a million tries. It has to be that strict, since hundreds
// of candidates are tried whenever verdicts come.
const min_score = 24.0

// A pair has to do this much better than a single feature, or a fault in one feature would be
// blamed on whatever happened to come with it.
const pair_penalty = 6.0

pub data Finding { pattern: Pattern, counts: Counts }

// `evidence` has the newest verdict first. With `including`, only patterns that have that feature
// are tried.
pub fn best_explanation(evidence: [Outcome], including: Str? = none) -> Finding? {
  claim if result is some(found) {
    found.counts.are_latest(found.pattern, evidence) and found.counts.meet_thresholds()
  }

  claim if result is some(found) and including is some(needed) { found.pattern.has(needed) }

  // The search only proposes. The counts that people see are made by the plain, proved code.
  rows = List.filled_by(evidence.size, at => Row { at, outcome: evidence[at] })
  spans = spans_of(evidence.size, size => evidence[..size].count(outcome => outcome.is_rejected))
  best = try search(rows, spans, including)
  counts = count_outcomes(best.pattern, evidence[..best.span])
  if not stands_out(counts.matching, counts.others) { panic("the search counts truly") }
  Finding { pattern: best.pattern, counts }
}

// How well a pattern explains these counts, if that's well enough for a hold.
pub fn score_of(pattern: Pattern, counts: Counts) -> F64? {
  claim if result is not none { counts.meet_thresholds() }

  whole = Tally {
    rejected: counts.matching.rejected + counts.others.rejected,
    accepted: counts.matching.accepted + counts.others.accepted,
  }

  passing_score(counts.matching, whole, is_pair: pattern.size == 2)
}

// A verdict, with its position in the evidence.
pub data Row { at: Size, outcome: read Outcome }

pub data Candidate { pattern: Pattern, span: Size, score: F64 }

// A set of positions in the evidence, with a bit for each.
type Positions = List<u64>

// `rejections` has just the words that have any, each with its place.
data Column { feature: Feature, positions: Positions, rejections: List<(Size, u64)> }

// `spans` tally all the evidence, but `rows` may leave out the verdicts that lack `including`.
pub fn search(rows: [Row], spans: [Tally], including: Str?) -> Candidate? {
  // A span that ended inside a word would be counted with the rest of that word. The last may,
  // since there's nothing after it.
  proved require end_on_words(spans)
  claim if result is some(best) {
    spans.any(span => best.span == span.rejected + span.accepted)
  }

  claim if result is some(best) and including is some(needed) { best.pattern.has(needed) }

  size = (try spans.last()).size()
  var rejected = no_positions(size)
  for row in rows {
    if row.outcome.is_rejected { add_position(edit rejected, row.at) }
  }

  suspects = suspect_columns(rows, rejected, size)
  var best: Candidate? = none
  for i, first in suspects {
    for second in suspects[i..] {  // A feature that's paired with itself stands alone.
      if including is some(needed) and needed != first.feature and needed != second.feature {
        continue
      }

      if shared_rejections(first, second) < min_rejections { continue }

      is_pair = first.feature != second.feature
      var matching = Tally {}, word = 0
      for whole in spans {
        while word * word_bits < whole.size() {
          both = first.positions[word] & second.positions[word]
          matching.rejected += (both & rejected[word]).count_ones()
          matching.accepted += (both & ~rejected[word]).count_ones()
          word += 1
        }

        if passing_score(matching, whole, is_pair) is some(score)
            and score > (best?.score else 0.0) {
          pattern: Pattern = if is_pair { [first.feature, second.feature] } else { [first.feature] }
          best = Candidate { pattern, span: whole.size(), score }
        }
      }
    }
  }

  best
}

pub spec fn end_on_words(spans: [Tally]) -> Bool {
  every i in 0..spans.size - 1 { (spans[i].rejected + spans[i].accepted) % word_bits == 0 }
}

// Tallies the latest 64 of `count` verdicts, the latest 128, and so on, and lastly all of them.
pub fn spans_of(count: Size, rejected_in_latest: fn(Size) -> Size) -> List<Tally> {
  claim every span in result { span.rejected + span.accepted >= min(64, count) }
  claim end_on_words(result)

  var spans = List<Tally>(), size = shortest_span
  loop {
    latest = min(size, count)
    rejected = rejected_in_latest(latest)
    spans.push(Tally { rejected, accepted: latest - rejected })
    if size >= count { return spans }
    size *= 2
  }
}

// The features that enough rejected returns have, in order of name.
fn suspect_columns(rows: [Row], rejected: [u64], size: Size) -> List<Column> {
  var by_feature = Map<Text, Positions>()
  for row in rows {
    if not row.outcome.is_rejected { continue }
    for feature in row.outcome.features {
      _ = by_feature.get_or_insert_by(feature, () => no_positions(size))
    }
  }

  for row in rows {
    for feature in row.outcome.features {
      if edit by_feature.get(feature) is some(positions) { add_position(edit positions, row.at) }
    }
  }

  by_feature
    .map((feature, positions) => Column {
      feature,
      positions,
      rejections: in_both(positions, rejected),
    })
    .filter(column => shared_rejections(column, column) >= min_rejections)
    .sorted_by(column => column.feature[..])
}

fn no_positions(size: Size) -> Positions { List.filled(size.ceil_div(word_bits), u64(0)) }

fn add_position(edit positions: [u64], at: Size) {
  positions[at / word_bits] |= u64(1) << (at % word_bits)
}

fn in_both(a: [u64], b: [u64]) -> List<(Size, u64)> {
  var words = List<(Size, u64)>()
  for word, bits in a {
    if (bits & b[word]) != 0 { words.push((word, bits & b[word])) }
  }

  words
}

// This is quick for a rare feature, so it rules out most pairs before they're scored.
fn shared_rejections(first: Column, second: Column) -> Int {
  var count = 0
  for (word, bits) in first.rejections { count += (bits & second.positions[word]).count_ones() }
  count
}

// The G statistic of the split, less a pair's penalty, if that's enough for a hold.
fn passing_score(matching: Tally, whole: Tally, is_pair: Bool) -> F64? {
  others = Tally {
    rejected: whole.rejected - matching.rejected,
    accepted: whole.accepted - matching.accepted,
  }

  if not stands_out(matching, others) { return none }

  statistic = 2.0 * (log_likelihood(matching) + log_likelihood(others) - log_likelihood(whole))
  score = statistic - if is_pair { pair_penalty } else { 0.0 }
  if score >= min_score { score } else { none }
}

// The rates are compared in whole numbers, since floats would round some exact gaps down.
fn stands_out(matching: Tally, others: Tally) -> Bool {
  claim result == Counts { matching, others }.meet_thresholds()

  if matching.rejected < min_rejections or others.size() == 0 { return false }
  gap = matching.rejected * others.size() - others.rejected * matching.size()
  gap * 100 >= min_gap * matching.size() * others.size()
}

fn log_likelihood(tally: Tally) -> F64 {
  if tally.rejected == 0 or tally.accepted == 0 { return 0.0 }
  rate = tally.rejection_rate()
  F64(tally.rejected) * rate.ln() + F64(tally.accepted) * (1.0 - rate).ln()
}
