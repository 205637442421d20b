// Scores the candidates, and gives each one its verdict.
import ./bits { Bits }
import ./comparing { Pair }
import ./grades { Finding }
import ./groups { Group }
import ./verdicts { Thresholds, Verdict }
import ./weights { Field }

// What one field showed about a pair, and what that added to its score. There are millions of
// these, so what can be worked out again, such as the field's worth alone, is left to the Model.
pub data Evidence { finding: Finding, weight: Bits }

pub data Decision {
  pair: Pair,
  verdict: Verdict,
  is_held_back: Bool = false,  // Whether it would be a match, but for a strict field that differs.
  score: Bits,
  evidence: List<Evidence>,  // There's one for each field, in order.
}

// All that was learned from the two lists.
pub data Model {
  fields: List<Field>,
  groups: List<Group> = [],  // They're in the order that they were declared.
  strict: List<Int> = [],  // The positions of the strict fields, in the order compared.
  prior: Bits,  // The odds that two records match, before any of their fields are compared.
  thresholds: Thresholds,
}

// Returns the model's probability that a pair with this score is a match.
pub fn Model.probability(self, score: Bits) -> F64 { bits.probability(F64(@prior) + F64(score)) }

// Returns what the field at this position would add to a pair's score if it were in no group, and
// weren't strict.
pub fn Model.worth_alone(self, decision: Decision, field: Int) -> Bits {
  require 0 <= field < @fields.size, decision.evidence.size == @fields.size

  @fields[field].weigh(decision.evidence[field].finding)
}

// Returns the position of the field that counted instead of this one, or none if it isn't covered.
pub fn Model.covered_by(self, decision: Decision, field: Int) -> Int? {
  require 0 <= field < @fields.size, decision.evidence.size == @fields.size

  // It's a better field of the same group, which counts in full. Any other field counts in full,
  // unless it lowers the score of a pair that's held back.
  spec alone = @worth_alone(decision, field)
  claim if follows(self, decision) {
    if result is some(best) {
      alone > 0
        and decision.evidence[field].weight == 0
        and (any group in @groups { group.has(field) and group.has(best) })
        and decision.evidence[best].weight == @worth_alone(decision, best)
        and (decision.evidence[best].weight > alone
          or (decision.evidence[best].weight == alone and best < field))
    } else if lowers_score(self, decision, field) {
      decision.evidence[field].weight < alone
    } else {
      decision.evidence[field].weight == alone
    }
  }

  group = try @groups.first_where(group => group.has(field))
  best = groups.best_field(group, member => @worth_alone(decision, member))
  prove if follows(self, decision) {
    every member in group {
      lowers_score(self, decision, member)
        or decision.evidence[member].weight
          == if member != best and @worth_alone(decision, member) > 0 {
            0
          } else {
            @worth_alone(decision, member)
          }
    }
  }

  if field != best and @worth_alone(decision, field) > 0 { best } else { none }
}

// `findings` has one for each field.
pub fn decide(model: Model, pair: Pair, findings: [Finding]) -> Decision {
  require findings.size == model.fields.size
  proved require groups.are_valid(model.groups, model.fields.size), model.strict.is_sorted()

  claim result.pair == pair and follows(model, result)
  claim every i, finding in findings { result.evidence[i].finding == finding }

  var evidence = List.filled_by(findings.size, i => {
    Evidence { finding: findings[i], weight: model.fields[i].weigh(findings[i]) }
  })

  spec worths = worths_alone(model, evidence)
  spec added = groups.added(model.groups, worths)
  for done, group in model.groups {
    invariant evidence.size == findings.size
    invariant every i, item in evidence {
      is_done = any at in 0..done { model.groups[at].has(i) }
      item.finding == findings[i] and item.weight == if is_done { added[i] } else { worths[i] }
    }

    prove every field in group { evidence[field].weight == worths[field] }
    best = groups.best_field(group, field => evidence[field].weight)
    proof groups.best_covers_the_rest(model.groups, worths, group, best)
    cover(edit evidence, group, best)
  }

  score = evidence.sum(item => item.weight)
  prove evidence.map(item => item.weight) == added
  prove score == added.sum()
  var decision = Decision { pair, verdict: model.thresholds.verdict(score), score, evidence }
  if decision.verdict == :match
      and model.strict.first_where(field => findings[field] == :different) is some(field) {
    prove every earlier in 0..field {
      not (model.strict.has(earlier) and findings[earlier] == :different)
    }

    hold_back(edit decision, field, model.thresholds)
    prove differs_strictly(model, decision, field)
    prove every i in 0..findings.size { lowers_score(model, decision, i) == (i == field) }
  }

  prove worths_alone(model, decision.evidence) == worths

  decision
}

// Changing only the verdict would let this pair outscore a match. So the field takes off just
// enough to bring the score under the threshold, and the evidence still adds up.
fn hold_back(edit decision: Decision, field: Int, thresholds: Thresholds) {
  spec before = old decision
  claim decision.pair == before.pair, decision.is_held_back
  claim decision.score == thresholds.match_from - 0.01
  claim decision.verdict == thresholds.verdict(decision.score)

  spec lost = before.score - (thresholds.match_from - 0.01)
  claim decision.evidence.size == before.evidence.size
  claim every i, item in before.evidence {
    decision.evidence[i].finding == item.finding
      and decision.evidence[i].weight == if i == field { item.weight - lost } else { item.weight }
  }

  claim decision.evidence.sum(item => item.weight)
    == before.evidence.sum(item => item.weight) - lost

  score = thresholds.match_from - 0.01
  decision.evidence[field].weight -= decision.score - score
  decision.score = score
  decision.verdict = thresholds.verdict(score)
  decision.is_held_back = true
}

// Of a group's weights that are above 0, this leaves only the best.
fn cover(edit evidence: [Evidence], group: Group, best: Int) {
  claim every i, item in old evidence {
    is_covered = group.has(i) and i != best and item.weight > 0
    evidence[i] == if is_covered { Evidence { ..item, weight: 0 } } else { item }
  }

  for field in group {
    if field != best and evidence[field].weight > 0 { evidence[field].weight = 0 }
  }
}

// Whether a decision's weights, score and verdict are the ones that the model gives its findings.
pub spec fn follows(model: Model, decision: Decision) -> Bool {
  decision.evidence.size == model.fields.size
    and groups.are_valid(model.groups, model.fields.size)
    and follows_from(
      model,
      decision,
      groups.added(model.groups, worths_alone(model, decision.evidence)),
    )
    and decision.score == decision.evidence.sum(item => item.weight)
    and decision.verdict == model.thresholds.verdict(decision.score)
}

// `usual` has what each field would add if none were strict.
pub spec fn follows_from(model: Model, decision: Decision, usual: [Bits]) -> Bool {
  require usual.size == decision.evidence.size

  match_from = model.thresholds.match_from
  differs = any field in 0..usual.size { differs_strictly(model, decision, field) }
  decision.is_held_back == (usual.sum() >= match_from and differs)
    and decision.score == (if decision.is_held_back { match_from - 0.01 } else { usual.sum() })
    and every field, item in decision.evidence {
      if lowers_score(model, decision, field) {
        item.weight < usual[field]
      } else {
        item.weight == usual[field]
      }
    }
}

pub spec fn differs_strictly(model: Model, decision: Decision, field: Int) -> Bool {
  require 0 <= field < decision.evidence.size

  model.strict.has(field) and decision.evidence[field].finding == :different
}

// Whether the pair is held back, and this is the first of the strict fields that it differs on.
pub spec fn lowers_score(model: Model, decision: Decision, field: Int) -> Bool {
  require 0 <= field < decision.evidence.size

  decision.is_held_back
    and differs_strictly(model, decision, field)
    and every earlier in 0..field { not differs_strictly(model, decision, earlier) }
}

pub spec fn worths_alone(model: Model, evidence: [Evidence]) -> [Bits] {
  require evidence.size == model.fields.size

  claim result.size == evidence.size
  claim every i, item in evidence { result[i] == model.fields[i].weigh(item.finding) }

  range_list(0, evidence.size).map(i => model.fields[i].weigh(evidence[i].finding))
}
