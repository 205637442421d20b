// The rules of NOTES.md, stated of whatever `link` returns. This file is only here for its proofs.
import ./linkage { Decision, Evidence, Field, Linkage, Linker, Model, Options, Pair }
import ./src/decisions { follows }
import ./src/weights

// Links two lists as a caller would. A record is a list of fields.
pub fn link_lists(
  left: [List<Int?>],
  right: [List<Int?>],
  candidates: [Pair],
  names: [Text],
  options: Options,
) -> Linkage {
  claim if succeeds { each_pair_has_one_verdict(candidates, result.decisions) }
  claim if succeeds {
    every decision in result.decisions {
      missing_counts_for_nothing(decision)
        and evidence_adds_up(decision)
        and a_match_agrees_on_something(decision)
    }
  }

  claim if succeeds {
    every a in result.decisions {
      every b in result.decisions { higher_is_no_worse(a, b) and rarer_is_worth_no_less(a, b) }
    }
  }

  var linker = Linker.new(left, right, candidates)
  for i, name in names { linker.compare(name, a => a[i], b => b[i], linkage.exactly) }
  linked = linker.link(options)

  prove every decision in linked.decisions {
    missing_counts_for_nothing(decision)
      and evidence_adds_up(decision)
      and a_match_agrees_on_something(decision)
  } by {
    rules_of_one(linked.model, decision)
  }

  prove every a in linked.decisions {
    every b in linked.decisions { higher_is_no_worse(a, b) and rarer_is_worth_no_less(a, b) }
  } by {
    rules_of_two(linked.model, a, b)
  }

  linked
}

spec fn each_pair_has_one_verdict(candidates: [Pair], decided: [Decision]) -> Bool {
  pairs = decided.map(decision => decision.pair)
  pairs.all_distinct(pair => pair) and every pair: Pair { pairs.has(pair) == candidates.has(pair) }
}

spec fn higher_is_no_worse(a: Decision, b: Decision) -> Bool {
  a.score < b.score or match b.verdict {
    :match => a.verdict == :match
    :review => a.verdict != :nonmatch
    :nonmatch => true
  }
}

spec fn missing_counts_for_nothing(decision: Decision) -> Bool {
  every item in decision.evidence { item.finding != :missing or item.weight == 0 }
}

spec fn rarer_is_worth_no_less(a: Decision, b: Decision) -> Bool {
  a.evidence.size == b.evidence.size
    and every i in 0..a.evidence.size { rarer_weighs_no_less(a.evidence[i], b.evidence[i]) }
}

spec fn rarer_weighs_no_less(a: Evidence, b: Evidence) -> Bool {
  match (a.finding, b.finding) {
    (:equal(few), :equal(many)) | (:close(few), :close(many)) if few <= many => a.weight >= b.weight
    else => true
  }
}

spec fn evidence_adds_up(decision: Decision) -> Bool {
  decision.score == decision.evidence.sum(item => item.weight)
}

spec fn a_match_agrees_on_something(decision: Decision) -> Bool {
  decision.verdict != :match or decision.evidence.any(item => item.finding is :equal(_) | :close(_))
}

proof fn rules_of_one(model: Model, decision: Decision) {
  require follows(model, decision)

  claim missing_counts_for_nothing(decision)
  claim evidence_adds_up(decision)
  claim a_match_agrees_on_something(decision)
}

proof fn rules_of_two(model: Model, a: Decision, b: Decision) {
  require follows(model, a), follows(model, b)

  claim higher_is_no_worse(a, b)
  claim rarer_is_worth_no_less(a, b)

  prove every i in 0..a.evidence.size { rarer_weighs_no_less(a.evidence[i], b.evidence[i]) } by {
    rule_of_one_field(model.fields[i], a.evidence[i], b.evidence[i])
  }
}

proof fn rule_of_one_field(field: Field, a: Evidence, b: Evidence) {
  require a.weight == field.weigh(a.finding), b.weight == field.weigh(b.finding)

  claim rarer_weighs_no_less(a, b)

  if a.finding is :equal(few) | :close(few)
      and b.finding is :equal(many) | :close(many)
      and few <= many {
    weights.rare_is_worth_no_less(field, few, many)
  }
}
