import random
import ./samples { filing, start, usual_features }

fn outcomes(count: Int, features: Str, is_rejected: Bool) -> List<Outcome> {
  listed = filing("any", features).features
  List.filled(count, Outcome {
    id: "any",
    features: listed,
    is_rejected,
    reason: "",
    batch: 1,
    heard_at: start,
  })
}

// Verdicts that reject all the returns that match `fault`, and `noise` percent of the others.
fn season(seed: Int, count: Int, fault: Str, noise: Int) -> List<Outcome> {
  var rng = random.new(seed), heard = List<Outcome>()
  for _ in 0..count {
    features = usual_features(edit rng)
    is_faulty = fault.words().all(word => features.words().has(word))
    heard.append(outcomes(1, features, is_faulty or rng.below(100) < noise))
  }

  heard
}

fn blamed(evidence: [Outcome]) -> Text? {
  best_explanation(evidence).map(found => found.pattern.join(" "))
}

test "the faulty feature or pair is found among ordinary rejections" {
  fault = each("edition:2", "form:C", "edition:1 region:3", "form:C region:0")
  expect blamed(season(each(0..10), 600, fault, noise: 4)) == fault
}

test "rejections that have nothing to do with features explain nothing" {
  expect blamed(season(each(0..10), each(50, 700), "nothing", noise: each(3, 20, 60, 100))) is none
}

test "a new fault isn't hidden by the feature's good past" {
  expect blamed(season(1, 60, "edition:2", noise: 2) + season(2, 5000, "nothing", noise: 2))
    == "edition:2"
}

test "a fault in a rare feature adds up over many verdicts" {
  var evidence = List<Outcome>()
  for seed in 0..5 {
    evidence += outcomes(1, "form:rare", true) + season(seed, 800, "nothing", noise: 2)
  }

  expect blamed(evidence) == "form:rare"
}

test "it takes five rejections, and a feature that's listed twice counts once" {
  others = outcomes(200, "b", false)
  expect blamed(outcomes(4, "a a", true) + others) is none
  found = best_explanation(outcomes(5, "a a", true) + others) else panic("nothing was found")
  expect found.pattern == ["a"]
  expect found.counts == Counts { matching: Tally { rejected: 5 }, others: Tally { accepted: 200 } }
}

test "a feature whose returns are mostly accepted isn't blamed, however sure the gap" {
  var evidence = List<Outcome>()
  for _ in 0..200 {
    evidence += outcomes(1, "a", true) + outcomes(7, "a", false) + outcomes(8, "b", false)
  }

  expect blamed(evidence) is none
}

// In floating point, 0.35 - 0.1 is just under 0.25.
test "a gap of exactly 25 points is enough, and one rejection fewer isn't" {
  others = outcomes(180, "b", false) + outcomes(20, "b", true)
  expect blamed(outcomes(130, "a", false) + others + outcomes(70, "a", true)) == "a"
  expect blamed(outcomes(131, "a", false) + others + outcomes(69, "a", true)) is none
}

test "a feature that every return has isn't named" {
  expect blamed(outcomes(20, "all a", true) + outcomes(20, "all b", false)) == "a"
  expect blamed(outcomes(100, "all", true)) is none
  expect blamed([]) is none
}

test "the search can be kept to the patterns that have one feature" {
  evidence = outcomes(20, "a", true) + outcomes(30, "b", true) + outcomes(200, "c", false)
  expect blamed(evidence) == "b"
  expect best_explanation(evidence, including: "a")?.pattern == ["a"]
}

// A plain model of the score, by the textbook's formula. It's 0 if NOTES.md rules the hold out.
fn plain_score(pattern: [Text], stretch: [Outcome]) -> F64 {
  var cells = [0; 4]  // matching and rejected, matching and accepted, and the same of the others
  for one in stretch {
    is_other = pattern.any(named => not one.features.any(feature => feature == named))
    cells[2 * Int(is_other) + Int(not one.is_rejected)] += 1
  }

  sides = [cells[0] + cells[1], cells[2] + cells[3]]
  verdicts = [cells[0] + cells[2], cells[1] + cells[3]]
  if cells[0] < 5 or sides[1] == 0 { return 0.0 }
  if 4 * (cells[0] * sides[1] - cells[2] * sides[0]) < sides[0] * sides[1] { return 0.0 }

  var score = if pattern.size == 2 { -6.0 } else { 0.0 }
  for at, seen in cells {
    expected = F64(sides[at / 2] * verdicts[at % 2]) / F64(stretch.size)
    if seen > 0 { score += 2.0 * F64(seen) * (F64(seen) / expected).ln() }
  }

  score
}

const letters: List<Text> = ["a", "b", "c", "d"]

// Tries every feature and pair on every stretch.
fn plain_best_score(evidence: [Outcome]) -> F64 {
  var best = 0.0
  for span in [64, 128, 256, 512] {
    stretch = evidence.first_items(span)
    for i, first in letters {
      best = max(best, plain_score([first], stretch))
      for second in letters[i + 1..] { best = max(best, plain_score([first, second], stretch)) }
    }
  }

  best
}

// The newest verdicts have a fault, which may be in a pair and may let some returns through.
fn random_evidence(edit rng: random.Rng) -> List<Outcome> {
  fault = [letters[rng.below(4)], letters[rng.below(4)]]
  (size, faulty_size) = (rng.below(300), rng.below(300))
  (severity, noise) = (30 + rng.below(71), rng.below(20))
  var evidence = List<Outcome>()
  for row in 0..size {
    features = letters.filter(_ => rng.below(2) == 0)
    percent = if row < faulty_size and fault.all(one => features.has(one)) {
      severity
    } else {
      noise
    }

    evidence += outcomes(1, features.join(" "), rng.below(100) < percent)
  }

  evidence
}

test "the search finds what trying every feature and pair would" (seed: Int) {
  var rng = random.new(seed)
  evidence = random_evidence(edit rng)
  best = plain_best_score(evidence)
  if best_explanation(evidence) is some(found) {
    stretch = evidence[..found.counts.matching.size() + found.counts.others.size()]
    expect best >= 24.0
    expect (plain_score(found.pattern.map(named => copy named), stretch) - best).abs() < 1e-6
  } else {
    expect best < 24.0
  }
}
