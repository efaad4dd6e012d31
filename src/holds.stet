// A hold on the returns that match a pattern.
import ./returns { Attempt, Feature, Id }
import ./tallies { Counts, Outcome, Pattern, Tally, matches }

// Why a hold was started.
pub data Grounds {
  pattern: Pattern,
  counts: Counts,
  reason: Text,            // the one that the agency gave most often
  typical: List<Feature>,  // the features that most of the rejected returns had
  passes_needed: Passes,
  // Of earlier holds. Such a hold isn't narrowed, since they explain the rejections behind it.
  is_common_cause: Bool = false,
}

// The counts that people are shown are true of this evidence, and are enough for a hold.
pub spec fn Grounds.rest_on(self, evidence: [Outcome]) -> Bool {
  @counts.are_latest(@pattern, evidence) and @counts.meet_thresholds()
}

pub type Passes = Int where it >= 3

pub data Trial { id: Id, attempt: Attempt = 1, sent_at: Moment }

pub type Status =
  | active
  | lifted(at: Moment, last_batch: Size)   // the last batch that left while it was active
  | narrowed(at: Moment, successor: Size)  // the position of the hold that took its place

pub data Hold {
  grounds: Grounds,
  started_at: Moment,
  verdicts_known: Size,  // how many had been heard when it started
  trials: List<Trial> = [],
  status: Status = :active,
}

pub fn Hold.stops(self, features: [Feature]) -> Bool {
  @status is :active and matches(@grounds.pattern, features)
}

// A verdict that a hold explains is left out of the evidence for new ones. Verdicts come late, so
// rejections from before a repair keep arriving after the hold is lifted. They're old news, and
// mustn't start it again.
pub fn Hold.explains(self, outcome: Outcome) -> Bool {
  matches(@grounds.pattern, outcome.features) and match @status {
    :active => true
    :lifted(_, last_batch) => outcome.batch <= last_batch
    :narrowed(_, _) => false
  }
}

// Finds the holds that explain a verdict, without trying every one.
pub type HoldIndex { pub readonly holds: [Hold], by_feature: Map<Text, List<Size>> }
  // Each hold is listed under one of its features.
  claim every position, hold in @holds {
    any named in hold.grounds.pattern { @lists(named, position) }
  }

spec fn HoldIndex.lists(self, feature: Str, position: Int) -> Bool {
  @by_feature.get(feature) is some(listed) and listed.any(one => one == position)
}

pub fn HoldIndex.new(holds: [Hold]) -> HoldIndex {
  claim result.holds == holds

  var by_feature = Map<Text, List<Size>>()
  for position, hold in holds {
    // Many pairs may share a feature, so each goes under the one that has fewer holds.
    pattern = hold.grounds.pattern
    named = pattern.min_by(one => by_feature.get(one)?.size else 0) else panic("it isn't empty")
    by_feature.get_or_insert(named, []).push(position)
  }

  HoldIndex { holds, by_feature }
}

// Returns their positions, each once.
pub fn HoldIndex.explaining(self, outcome: Outcome) -> List<Size> {
  claim every position, hold in @holds { result.has(position) == hold.explains(outcome) }

  var found = List<Size>()
  for done, feature in outcome.features {
    invariant every one in found { @holds.get(one) is some(hold) and hold.explains(outcome) }
    invariant every one, hold in @holds {
      every named in outcome.features[..done] {
        if @lists(named, one) and hold.explains(outcome) { found.has(one) }
      }
    }

    listed = @by_feature.get(feature) else continue
    found.append(listed.filter(one => @holds[one].explains(outcome) and not found.has(one)))
  }

  found
}

// `ignoring` is the position of a hold to leave out.
pub fn HoldIndex.any_explains(self, outcome: Outcome, ignoring: Int?) -> Bool {
  claim result == any position, hold in @holds { ignoring != position and hold.explains(outcome) }

  @explaining(outcome).any(position => ignoring != position)
}

// A fault that rejects only some returns can let a few trials through by luck. So this asks for
// enough passes in a row that luck would give them at most once in a hundred tries.
pub fn passes_needed(matching: Tally) -> Passes {
  require matching.rejected > 0

  pass_rate = 1.0 - matching.rejection_rate()
  var passes = 3
  while pass_rate.powi(passes) > 0.01 { passes += 1 }
  passes
}

expect passes_needed(Tally { rejected: 10 }) == 3
expect passes_needed(Tally { rejected: 10, accepted: 10 }) == 7
expect passes_needed(Tally { rejected: 10, accepted: 30 }) == 17
