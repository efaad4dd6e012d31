// Works out the grounds for a hold, from what the search found and the rejections behind that.
import ./holds { Grounds, passes_needed }
import ./patterns { Finding, best_explanation }
import ./returns { Feature }
import ./tallies { Outcome, matches }

pub fn find_grounds(evidence: [Outcome], including: Str? = none) -> Grounds? {
  claim if result is some(grounds) { grounds.rest_on(evidence) }

  grounds_for(try best_explanation(evidence, including), evidence)
}

pub fn grounds_for(found: Finding, evidence: [Outcome]) -> Grounds {
  rejections = evidence
    .filter(outcome => outcome.is_rejected and matches(found.pattern, outcome.features))
    .first_items(found.counts.matching.rejected)
  Grounds {
    pattern: found.pattern,
    counts: found.counts,
    reason: commonest_reason(rejections),
    typical: typical_features(rejections),
    passes_needed: passes_needed(found.counts.matching),
  }
}

// The features that at least three quarters of these returns have.
fn typical_features(rejections: [Outcome]) -> List<Feature> {
  var counts = Map<Feature, Int>()
  for outcome in rejections {
    for feature in Set.of(outcome.features) { counts.increment(feature) }
  }

  counts.filter_map((feature, count) => if count * 4 >= rejections.size * 3 {
    feature
  } else {
    none
  })
}

fn commonest_reason(rejections: [Outcome]) -> Text {
  var counts = Map<Text, Int>()
  for outcome in rejections { counts.increment(outcome.reason) }
  commonest =
    counts.entry_list().max_by(entry => entry.value) else panic("a finding has rejections")
  commonest.key
}
