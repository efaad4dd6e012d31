// Patterns of features, and the counts of verdicts for and against them.
import ./returns { Attempt, Feature }

// An attempt that has had its verdict. Only these are evidence for or against a hold.
pub data Outcome {
  id: Text,
  attempt: Attempt = 1,
  features: List<Feature>,
  is_rejected: Bool,
  reason: Text,
  batch: Size,
  heard_at: Moment,
}

pub type Pattern = List<Feature> where 1 <= it.size <= 2

pub fn matches(pattern: [Feature], features: [Feature]) -> Bool {
  claim result == every named in pattern { features.has(named) }

  pattern.all(named => features.has(named))
}

pub data Tally { rejected: Size = 0, accepted: Size = 0 }

pub fn Tally.size(self) -> Int { @rejected + @accepted }

pub fn Tally.rejection_rate(self) -> F64 {
  require @size() > 0

  F64(@rejected) / F64(@size())
}

// The verdicts on returns that match a pattern, and those on the others.
pub data Counts { matching: Tally, others: Tally }

pub spec fn Counts.describe(self, pattern: [Feature], outcomes: [Outcome]) -> Bool {
  @matching.rejected == outcomes.count(one => matches(pattern, one.features) and one.is_rejected)
    and @matching.accepted
      == outcomes.count(one => matches(pattern, one.features) and not one.is_rejected)
    and @others.rejected
      == outcomes.count(one => not matches(pattern, one.features) and one.is_rejected)
    and @others.accepted
      == outcomes.count(one => not matches(pattern, one.features) and not one.is_rejected)
}

// These are the exact counts of a stretch of the newest evidence, which has at least 64 verdicts if
// there are that many.
pub spec fn Counts.are_latest(self, pattern: [Feature], evidence: [Outcome]) -> Bool {
  span = @matching.rejected + @matching.accepted + @others.rejected + @others.accepted
  min(64, evidence.size) <= span <= evidence.size and @describe(pattern, evidence[..span])
}

// The thresholds in NOTES.md: at least 5 matching rejections, at a rate that's at least a quarter
// above the others'. The rates are multiplied out, so that nothing is rounded.
pub spec fn Counts.meet_thresholds(self) -> Bool {
  matched = @matching.rejected + @matching.accepted
  unmatched = @others.rejected + @others.accepted
  @matching.rejected >= 5
    and unmatched > 0
    and 4 * @matching.rejected * unmatched >= 4 * @others.rejected * matched + matched * unmatched
}

pub fn count_outcomes(pattern: [Feature], outcomes: [Outcome]) -> Counts {
  claim result.describe(pattern, outcomes)
  claim result.matching.rejected
      + result.matching.accepted
      + result.others.rejected
      + result.others.accepted
    == outcomes.size

  var matching = Tally {}, others = Tally {}
  for outcome in outcomes {
    edit side = if matches(pattern, outcome.features) { matching } else { others }
    if outcome.is_rejected { side.rejected += 1 } else { side.accepted += 1 }
  }

  Counts { matching, others }
}
