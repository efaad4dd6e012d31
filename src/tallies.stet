// Patterns of features, and the counts of verdicts for and against them.
import ./returns { Feature }

// A return that has had its verdict. Only these are evidence for or against a hold.
pub data Outcome {
  id: Text,
  features: List<Feature>,
  is_rejected: Bool,
  reason: Text,
  batch: Size,
  heard_at: Moment,
}

pub type Pattern = List<Feature> where 1 <= it.size <= 2

pub fn matches(pattern: [Feature], features: [Feature]) -> Bool {
  claim result == every named in pattern { features.has(named) }

  pattern.all(named => features.has(named))
}

pub data Tally { rejected: Size = 0, accepted: Size = 0 }

pub fn Tally.size(self) -> Int { @rejected + @accepted }

pub fn Tally.rejection_rate(self) -> F64 {
  require @size() > 0

  F64(@rejected) / F64(@size())
}

// The verdicts on returns that match a pattern, and those on the others.
pub data Counts { matching: Tally, others: Tally }

pub spec fn Counts.describe(self, pattern: [Feature], outcomes: [Outcome]) -> Bool {
  @matching.rejected == outcomes.count(one => matches(pattern, one.features) and one.is_rejected)
    and @matching.accepted
      == outcomes.count(one => matches(pattern, one.features) and not one.is_rejected)
    and @others.rejected
      == outcomes.count(one => not matches(pattern, one.features) and one.is_rejected)
    and @others.accepted
      == outcomes.count(one => not matches(pattern, one.features) and not one.is_rejected)
}

pub fn count_outcomes(pattern: [Feature], outcomes: [Outcome]) -> Counts {
  claim result.describe(pattern, outcomes)

  var matching = Tally {}, others = Tally {}
  for outcome in outcomes {
    edit side = if matches(pattern, outcome.features) { matching } else { others }
    if outcome.is_rejected { side.rejected += 1 } else { side.accepted += 1 }
  }

  Counts { matching, others }
}
