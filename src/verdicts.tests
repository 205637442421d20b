test "a score that's on a threshold gets the better verdict" {
  thresholds = Thresholds { review_from: 2, match_from: 8 }
  expect thresholds.verdict(1.99) == :nonmatch
  expect thresholds.verdict(2) == :review
  expect thresholds.verdict(7.99) == :review
  expect thresholds.verdict(8) == :match
}

test "the thresholds make up for the prior odds" {
  expect thresholds_at(0.2, 0.8, -10, 0) == Thresholds { review_from: 8, match_from: 12 }
}

test "equal probabilities leave nothing to review" {
  thresholds = thresholds_at(0.5, 0.5, -3, 0)
  expect thresholds.verdict(2.99) == :nonmatch
  expect thresholds.verdict(3) == :match
}

test "good prior odds alone don't make a match" {
  expect thresholds_at(0.05, 0.95, 20, 0).verdict(0) == :review
  expect thresholds_at(0.05, 0.95, 20, 0).verdict(0.01) == :match
}

test "a score to beat only ever raises the match threshold" {
  expect thresholds_at(0.2, 0.8, -10, 15) == Thresholds { review_from: 8, match_from: 15.01 }
  expect thresholds_at(0.2, 0.8, -10, 11.99) == Thresholds { review_from: 8, match_from: 12 }
}

test "any two probabilities give thresholds" (a: Probability, b: Probability, prior: i16) {
  thresholds = thresholds_at(min(a, b), max(a, b), Bits.units(prior), 0)
  expect thresholds.verdict(0) != :match
}
