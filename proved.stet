// The rules of NOTES.md, stated of whatever `link` returns. This file is only here for its proofs.
import ./linkage { Decision, Evidence, Field, Grade, Linkage, Linker, Model, Options, Pair }
import ./src/comparing { is_finding_for, records_holding }
import ./src/decisions { follows }
import ./src/weights

// Has a value for each field that isn't missing.
pub type Record = Map<Text, Int>

// Links two lists as a caller would. `grade` stands for any comparisons, one for each field's name.
pub fn link_lists(
  left: [Record],
  right: [Record],
  candidates: [Pair],
  names: [Text],
  grade: pure fn(Str, Int, Int) -> Grade,
  sample_size: Size,
  options: Options,
) -> Linkage {
  claim if succeeds { each_pair_has_one_verdict(candidates, result.decisions) }
  claim if succeeds { result.model.fields.map(field => field.name) == names }
  claim if succeeds {
    every decision in result.decisions {
      missing_counts_for_nothing(decision)
        and evidence_adds_up(decision)
        and a_match_agrees_on_something(decision)
    }
  }

  claim if succeeds {
    every a in result.decisions {
      every b in result.decisions { higher_is_no_worse(a, b) and rarer_is_worth_no_less(a, b) }
    }
  }

  // The claims above go by the findings that are shown, and the rest by the caller's own records.
  // A pair is shown its own grade. A missing field adds 0, and a different one never adds more.
  claim if succeeds {
    every field, name in names {
      every decision in result.decisions {
        truth = true_grade(left, right, decision.pair, name, grade)
        item = decision.evidence[field]
        item.finding.grade() == truth
          and (truth != :missing or item.weight == 0)
          and (truth != :different or item.weight <= 0)
      }
    }
  }

  // The number of records that an agreement is said to be shared by is the true one.
  claim if succeeds {
    every field, name in names {
      every decision in result.decisions {
        if decision.evidence[field].finding is :equal(shown) | :close(shown) {
          shown == true_holders(left, right, decision.pair, name)
        }
      }
    }
  }

  // Of two pairs that agree in the same way, the one with the rarer values gets at least as much.
  claim if succeeds {
    every field, name in names {
      every a in result.decisions {
        every b in result.decisions {
          truth = true_grade(left, right, a.pair, name, grade)
          if truth is :equal | :close
              and truth == true_grade(left, right, b.pair, name, grade)
              and true_holders(left, right, a.pair, name)
                <= true_holders(left, right, b.pair, name) {
            a.evidence[field].weight >= b.evidence[field].weight
          }
        }
      }
    }
  }

  // Two records that agree on nothing aren't a match.
  claim if succeeds {
    every decision in result.decisions {
      if decision.verdict == :match {
        any name in names {
          true_grade(left, right, decision.pair, name, grade) is :equal | :close
        }
      }
    }
  }

  var linker = Linker.new(left, right, candidates)
  spec pairs = linker.candidates
  for done, name in names {
    invariant linker.has_lists(left, right), identical(linker.candidates, pairs)
    invariant linker.field_names() == names[..done]
    invariant every field in 0..done {
      every i, pair in pairs.keys() {
        is_finding_for(
          linker.finding(field, i),
          pair,
          values(left, names[field]),
          values(right, names[field]),
          (a, b) => grade(names[field], a, b),
        )
      }
    }

    linker.compare(
      name,
      a => a.get(name),
      b => b.get(name),
      (a, b) => grade(name, a, b),
      sample_size,
    )
  }

  linked = linker.link(options)

  prove every field, name in names {
    every decision in linked.decisions {
      is_finding_for(
        decision.evidence[field].finding,
        decision.pair,
        values(left, name),
        values(right, name),
        (a, b) => grade(name, a, b),
      )
    }
  }

  prove every decision in linked.decisions {
    missing_counts_for_nothing(decision)
      and evidence_adds_up(decision)
      and a_match_agrees_on_something(decision)
  } by {
    rules_of_one(linked.model, decision)
  }

  prove every a in linked.decisions {
    every b in linked.decisions { higher_is_no_worse(a, b) and rarer_is_worth_no_less(a, b) }
  } by {
    rules_of_two(linked.model, a, b)
  }

  linked
}

// Turning check_equal_pairs on refuses just the results that meet its conditions, with their true
// counts. Any other result stays the same, and so does any failure.
pub proof fn the_check_only_refuses(linker: Linker<Record, Record>, options: Options) {
  spec on = Options { ..options, check_equal_pairs: true }
  spec off = Options { ..options, check_equal_pairs: false }

  claim not (linker.link(off) fails :equal_pairs_rejected(_))
  claim if linker.link(off) fails problem { linker.link(on) fails problem }
  claim if linker.link(off) returns unchecked {
    if linker.calls_for_refusal(unchecked.decisions) {
      linker.link(on) fails :equal_pairs_rejected(pairs) and pairs.are_those_of(unchecked.decisions)
    } else {
      linker.link(on) returns checked and identical(checked, unchecked)
    }
  }
}

// What the caller's comparison says of a pair, or `missing` if either record lacks the field.
spec fn true_grade(
  left: [Record],
  right: [Record],
  pair: Pair,
  name: Str,
  grade: fn(Str, Int, Int) -> Grade,
) -> Grade {
  a = left.get(pair.left)?.get(name) else return :missing
  b = right.get(pair.right)?.get(name) else return :missing
  grade(name, a, b)
}

// How many records, in both lists, have one of a pair's two values in this field.
spec fn true_holders(left: [Record], right: [Record], pair: Pair, name: Str) -> Int {
  a = left.get(pair.left)?.get(name) else return 0
  b = right.get(pair.right)?.get(name) else return 0
  records_holding(a, b, values(left, name), values(right, name))
}

spec fn values(records: [Record], name: Str) -> [Int?] { records.map(record => record.get(name)) }

spec fn each_pair_has_one_verdict(candidates: [Pair], decided: [Decision]) -> Bool {
  pairs = decided.map(decision => decision.pair)
  pairs.all_distinct(pair => pair) and every pair: Pair { pairs.has(pair) == candidates.has(pair) }
}

spec fn higher_is_no_worse(a: Decision, b: Decision) -> Bool {
  a.score < b.score or match b.verdict {
    :match => a.verdict == :match
    :review => a.verdict != :nonmatch
    :nonmatch => true
  }
}

spec fn missing_counts_for_nothing(decision: Decision) -> Bool {
  every item in decision.evidence { item.finding != :missing or item.weight == 0 }
}

spec fn rarer_is_worth_no_less(a: Decision, b: Decision) -> Bool {
  a.evidence.size == b.evidence.size
    and every i in 0..a.evidence.size { rarer_weighs_no_less(a.evidence[i], b.evidence[i]) }
}

spec fn rarer_weighs_no_less(a: Evidence, b: Evidence) -> Bool {
  match (a.finding, b.finding) {
    (:equal(few), :equal(many)) | (:close(few), :close(many)) if few <= many => a.weight >= b.weight
    else => true
  }
}

spec fn evidence_adds_up(decision: Decision) -> Bool {
  decision.score == decision.evidence.sum(item => item.weight)
}

spec fn a_match_agrees_on_something(decision: Decision) -> Bool {
  decision.verdict != :match or decision.evidence.any(item => item.finding is :equal(_) | :close(_))
}

proof fn rules_of_one(model: Model, decision: Decision) {
  require follows(model, decision)

  claim missing_counts_for_nothing(decision)
  claim evidence_adds_up(decision)
  claim a_match_agrees_on_something(decision)
}

proof fn rules_of_two(model: Model, a: Decision, b: Decision) {
  require follows(model, a), follows(model, b)

  claim higher_is_no_worse(a, b)
  claim rarer_is_worth_no_less(a, b)

  prove every i in 0..a.evidence.size { rarer_weighs_no_less(a.evidence[i], b.evidence[i]) } by {
    rule_of_one_field(model.fields[i], a.evidence[i], b.evidence[i])
  }
}

proof fn rule_of_one_field(field: Field, a: Evidence, b: Evidence) {
  require a.weight == field.weigh(a.finding), b.weight == field.weigh(b.finding)

  claim rarer_weighs_no_less(a, b)

  if a.finding is :equal(few) | :close(few)
      and b.finding is :equal(many) | :close(many)
      and few <= many {
    weights.rare_is_worth_no_less(field, few, many)
  }
}
