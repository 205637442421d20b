// Turns the compared fields into a Model, with each one's weights, the prior and the thresholds.
import ./bits { Bits }
import ./census
import ./comparing { Column, Pair }
import ./decisions { Model }
import ./groups { Group }
import ./learning { Method }
import ./verdicts { Probability }
import ./weights { Field }

// Returns none if the weights haven't settled after max_rounds.
pub fn learn(
  columns: [Column],
  candidates: Set<Pair>,
  declared: [Group],
  max_rounds: Size,
  review_from: Probability,
  match_from: Probability,
) -> Model? {
  claim if result is some(model) { model.groups == declared }
  claim if result is some(model) {
    model.fields.map(field => field.name) == columns.map(column => column.name)
  }

  estimate = try learning.estimate(
    columns.map(column => column.findings[..]),
    copies => census.of(columns, candidates, copies),
    max_rounds,
    declared,
  )

  fields = List.filled_by(columns.size, i => {
    weights.learn(columns[i].name, columns[i].findings, estimate.rates[i], estimate.probabilities)
  })

  prior = bits.of_ratio(estimate.prior_odds)
  thresholds =
    verdicts.thresholds_at(review_from, match_from, prior, score_to_beat(estimate.method, fields))
  Model { fields, groups: declared, prior, thresholds }
}

// Returns the score that a match has to be above, whatever the caller's options are.
fn score_to_beat(method: Method, fields: [Field]) -> Bits {
  match method {
    // However good the prior odds are, a match needs some evidence of its own.
    :counting => 0

    // A guess is enough for a review, but not for a match, and no pair can score more than this.
    :guessing => fields.sum(field => weights.best_weight(field))
  }
}
