// Scores the candidates, and gives each one its verdict.
import ./bits { Bits }
import ./comparing { Pair }
import ./grades { Finding }
import ./groups { Group }
import ./verdicts { Thresholds, Verdict }
import ./weights { Field }

// What one field showed about a pair, and what that added to its score. There are millions of
// these, so what can be worked out again, such as the field's worth alone, is left to the Model.
pub data Evidence { finding: Finding, weight: Bits }

pub data Decision {
  pair: Pair,
  verdict: Verdict,
  score: Bits,
  evidence: List<Evidence>,  // There's one for each field, in order.
}

// All that was learned from the two lists.
pub data Model {
  fields: List<Field>,
  groups: List<Group> = [],  // They're in the order that they were declared.
  prior: Bits,  // The odds that two records match, before any of their fields are compared.
  thresholds: Thresholds,
}

// Returns the model's probability that a pair with this score is a match.
pub fn Model.probability(self, score: Bits) -> F64 { bits.probability(F64(@prior) + F64(score)) }

// Returns what the field at this position would add to a pair's score if it were in no group.
pub fn Model.worth_alone(self, decision: Decision, field: Int) -> Bits {
  require 0 <= field < @fields.size, decision.evidence.size == @fields.size

  @fields[field].weigh(decision.evidence[field].finding)
}

// Returns the position of the field that counted instead of this one, or none if it isn't covered.
pub fn Model.covered_by(self, decision: Decision, field: Int) -> Int? {
  require 0 <= field < @fields.size, decision.evidence.size == @fields.size

  group = try @groups.first_where(group => group.has(field))
  best = groups.best_field(group, member => @worth_alone(decision, member))
  if field != best and @worth_alone(decision, field) > 0 { best } else { none }
}

// `findings` has one for each field.
pub fn decide(model: Model, pair: Pair, findings: [Finding]) -> Decision {
  require findings.size == model.fields.size

  claim result.pair == pair and follows(model, result)
  claim every i, finding in findings { result.evidence[i].finding == finding }

  var evidence = List.filled_by(findings.size, i => {
    Evidence { finding: findings[i], weight: model.fields[i].weigh(findings[i]) }
  })

  for group in model.groups { cover(edit evidence, group) }

  score = evidence.sum(item => item.weight)
  Decision { pair, verdict: model.thresholds.verdict(score), score, evidence }
}

// Of a group's weights that are above 0, this leaves only the best.
fn cover(edit evidence: [Evidence], group: Group) {
  best = groups.best_field(group, field => evidence[field].weight)
  for field in group {
    if field != best and evidence[field].weight > 0 { evidence[field].weight = 0 }
  }
}

// Whether a decision's weights, score and verdict are the ones that the model gives its findings.
pub spec fn follows(model: Model, decision: Decision) -> Bool {
  decision.evidence.size == model.fields.size
    and (every i, item in decision.evidence { item.weight == model.fields[i].weigh(item.finding) })
    and decision.score == decision.evidence.sum(item => item.weight)
    and decision.verdict == model.thresholds.verdict(decision.score)
}
