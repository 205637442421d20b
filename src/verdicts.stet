// The decision rule of Fellegi and Sunter: two thresholds cut the scores into three verdicts.
import ./bits { Bits }

// A better verdict has a higher rank.
pub table Verdict | rank: Int {
  nonmatch        | 0
  review          | 1
  match           | 2
}

// 0 and 1 are left out, since no finite score reaches them.
pub type Probability = F64 where 0.0 < it < 1.0

// The lowest score that gets each verdict.
pub data Thresholds { review_from: Bits, match_from: Bits }
  where review_from <= match_from and match_from > 0

// Returns the scores at which a pair reaches two probabilities, given the odds before any evidence.
// A match also has to score more than `to_beat`.
pub fn thresholds_at(
  review: Probability,
  sure: Probability,
  prior: Bits,
  to_beat: Bits,
) -> Thresholds {
  require review <= sure, to_beat >= 0

  Thresholds {
    review_from: score_at(review, prior),
    match_from: max(score_at(sure, prior), to_beat + 0.01),
  }
}

fn score_at(probability: Probability, prior: Bits) -> Bits {
  bits.of_ratio(probability / (1.0 - probability)) - prior
}

pub fn Thresholds.verdict(self, score: Bits) -> Verdict {
  claim (result == :match) == (score >= @match_from)
  claim (result == :nonmatch) == (score < @review_from)

  if score >= @match_from { :match } else if score >= @review_from { :review } else { :nonmatch }
}

pub proof fn higher_score_is_never_worse(thresholds: Thresholds, low: Bits, high: Bits) {
  require low <= high

  claim thresholds.verdict(low).rank <= thresholds.verdict(high).rank
}
