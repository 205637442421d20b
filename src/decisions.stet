// Scores the candidates, and gives each one its verdict.
import ./bits { Bits }
import ./comparing { Pair }
import ./grades { Finding }
import ./groups { Group }
import ./verdicts { Thresholds, Verdict }
import ./weights { Field }

// What one field showed about a pair, and what that added to its score.
pub data Evidence { finding: Finding, weight: Bits }

pub data Decision {
  pair: Pair,
  verdict: Verdict,
  score: Bits,
  evidence: List<Evidence>,  // There's one for each field, in order.
}

// All that was learned from the two lists.
pub data Model {
  fields: List<Field>,
  groups: List<Group> = [],  // They're in the order that they were declared.
  prior: Bits,  // The odds that two records match, before any of their fields are compared.
  thresholds: Thresholds,
}

// Returns the model's probability that a pair with this score is a match.
pub fn Model.probability(self, score: Bits) -> F64 { bits.probability(F64(@prior) + F64(score)) }

// `findings` has one for each field.
pub fn decide(model: Model, pair: Pair, findings: [Finding]) -> Decision {
  require findings.size == model.fields.size

  claim result.pair == pair and follows(model, result)
  claim every i, finding in findings { result.evidence[i].finding == finding }

  evidence = List.filled_by(findings.size, i => {
    Evidence { finding: findings[i], weight: model.fields[i].weigh(findings[i]) }
  })

  score = evidence.sum(item => item.weight)
  Decision { pair, verdict: model.thresholds.verdict(score), score, evidence }
}

// Whether a decision's weights, score and verdict are the ones that the model gives its findings.
pub spec fn follows(model: Model, decision: Decision) -> Bool {
  decision.evidence.size == model.fields.size
    and (every i, item in decision.evidence { item.weight == model.fields[i].weigh(item.finding) })
    and decision.score == decision.evidence.sum(item => item.weight)
    and decision.verdict == model.thresholds.verdict(decision.score)
}
