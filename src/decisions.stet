// Scores the candidates, and gives each one its verdict.
import ./bits { Bits }
import ./comparing { Pair }
import ./grades { Finding }
import ./groups { Group }
import ./verdicts { Thresholds, Verdict }
import ./weights { Field }

// What one field showed about a pair, and what that added to its score. There are millions of
// these, so what can be worked out again, such as the field's worth alone, is left to the Model.
pub data Evidence { finding: Finding, weight: Bits }

pub data Decision {
  pair: Pair,
  verdict: Verdict,
  is_held_back: Bool = false,  // Whether it would be a match, but for a strict field that differs.
  score: Bits,
  evidence: List<Evidence>,  // There's one for each field, in order.
}

// All that was learned from the two lists.
pub data Model {
  fields: List<Field>,
  groups: List<Group> = [],  // They're in the order that they were declared.
  strict: List<Int> = [],  // The positions of the strict fields, in the order compared.
  prior: Bits,  // The odds that two records match, before any of their fields are compared.
  thresholds: Thresholds,
}

// Returns the model's probability that a pair with this score is a match.
pub fn Model.probability(self, score: Bits) -> F64 { bits.probability(F64(@prior) + F64(score)) }

// Returns what the field at this position would add to a pair's score if it were in no group, and
// weren't strict.
pub fn Model.worth_alone(self, decision: Decision, field: Int) -> Bits {
  require 0 <= field < @fields.size, decision.evidence.size == @fields.size

  @fields[field].weigh(decision.evidence[field].finding)
}

// Returns the position of the field that counted instead of this one, or none if it isn't covered.
pub fn Model.covered_by(self, decision: Decision, field: Int) -> Int? {
  require 0 <= field < @fields.size, decision.evidence.size == @fields.size

  // It's a better field of the same group, which counts in full. Any other field counts in full.
  spec alone = @worth_alone(decision, field)
  claim if follows(self, decision) {
    if result is some(best) {
      alone > 0
        and decision.evidence[field].weight == 0
        and (any group in @groups { group.has(field) and group.has(best) })
        and decision.evidence[best].weight == @worth_alone(decision, best)
        and (decision.evidence[best].weight > alone
          or (decision.evidence[best].weight == alone and best < field))
    } else {
      decision.evidence[field].weight == alone
    }
  }

  group = try @groups.first_where(group => group.has(field))
  best = groups.best_field(group, member => @worth_alone(decision, member))
  prove if follows(self, decision) {
    every member in group {
      decision.evidence[member].weight
        == if member != best and @worth_alone(decision, member) > 0 {
          0
        } else {
          @worth_alone(decision, member)
        }
    }
  }

  if field != best and @worth_alone(decision, field) > 0 { best } else { none }
}

// `findings` has one for each field.
pub fn decide(model: Model, pair: Pair, findings: [Finding]) -> Decision {
  require findings.size == model.fields.size
  proved require groups.are_valid(model.groups, model.fields.size)

  claim result.pair == pair and follows(model, result)
  claim every i, finding in findings { result.evidence[i].finding == finding }

  var evidence = List.filled_by(findings.size, i => {
    Evidence { finding: findings[i], weight: model.fields[i].weigh(findings[i]) }
  })

  spec worths = worths_alone(model, evidence)
  spec added = groups.added(model.groups, worths)
  for done, group in model.groups {
    invariant evidence.size == findings.size
    invariant every i, item in evidence {
      is_done = any at in 0..done { model.groups[at].has(i) }
      item.finding == findings[i] and item.weight == if is_done { added[i] } else { worths[i] }
    }

    prove every field in group { evidence[field].weight == worths[field] }
    best = groups.best_field(group, field => evidence[field].weight)
    proof groups.best_covers_the_rest(model.groups, worths, group, best)
    cover(edit evidence, group, best)
  }

  score = evidence.sum(item => item.weight)
  var decision = Decision { pair, verdict: model.thresholds.verdict(score), score, evidence }
  if decision.verdict == :match
      and model.strict.first_where(field => findings[field] == :different) is some(field) {
    hold_back(edit decision, field, model.thresholds)
  }

  decision
}

// Changing only the verdict would let this pair outscore a match. So the field takes off just
// enough to bring the score under the threshold, and the evidence still adds up.
fn hold_back(edit decision: Decision, field: Int, thresholds: Thresholds) {
  score = thresholds.match_from - 0.01
  decision.evidence[field].weight -= decision.score - score
  decision.score = score
  decision.verdict = thresholds.verdict(score)
  decision.is_held_back = true
}

// Of a group's weights that are above 0, this leaves only the best.
fn cover(edit evidence: [Evidence], group: Group, best: Int) {
  claim every i, item in old evidence {
    is_covered = group.has(i) and i != best and item.weight > 0
    evidence[i] == if is_covered { Evidence { ..item, weight: 0 } } else { item }
  }

  for field in group {
    if field != best and evidence[field].weight > 0 { evidence[field].weight = 0 }
  }
}

// Whether a decision's weights, score and verdict are the ones that the model gives its findings.
pub spec fn follows(model: Model, decision: Decision) -> Bool {
  decision.evidence.size == model.fields.size
    and groups.are_valid(model.groups, model.fields.size)
    and decision.evidence.map(item => item.weight)
      == groups.added(model.groups, worths_alone(model, decision.evidence))
    and decision.score == decision.evidence.sum(item => item.weight)
    and decision.verdict == model.thresholds.verdict(decision.score)
}

pub spec fn worths_alone(model: Model, evidence: [Evidence]) -> [Bits] {
  require evidence.size == model.fields.size

  claim result.size == evidence.size
  claim every i, item in evidence { result[i] == model.fields[i].weigh(item.finding) }

  range_list(0, evidence.size).map(i => model.fields[i].weigh(evidence[i].finding))
}
