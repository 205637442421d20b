// The proved rules that a user relies on, stated of what `link` does. README.md gives them in
// words, and lists those that are only tested. This file is only here for its proofs.
//
// Each rule is followed by the terms that it uses. The lemmas behind them are in
// proofs/lemmas.stet.
part proofs/lemmas

import ./linkage { Decision, Field, Finding, Grade, Linkage, Linker, Model, Options, Pair }
import ./src/comparing { is_finding_for, records_holding }
import ./src/decisions { follows, lowers_score }
import ./src/groups { Group }
import ./src/refusal
import ./src/weights

// Has a value for each field that isn't missing.
pub type Record = Map<Text, Int>

// --- Verdicts, scores and evidence ---

// Links two lists as a caller would. `grade` stands for any comparisons, one for each field's name.
// `together` has the names for each group, and `strict` has those to mark.
pub fn link_lists(
  left: [Record],
  right: [Record],
  candidates: [Pair],
  names: [Text],
  together: [List<Text>],
  strict: [Text],
  grade: pure fn(Str, Int, Int) -> Grade,
  sample_size: Size,
  options: Options,
) -> Linkage {
  // The model has the caller's fields, groups and marks.
  claim if succeeds { result.model.fields.map(field => field.name) == names }
  claim if succeeds { are_as_declared(result.model.groups, names, together) }
  claim if succeeds { are_as_marked(result.model.strict, names, strict) }

  claim if succeeds { each_pair_has_one_verdict(candidates, result.decisions) }

  // A pair has evidence for each field and no more, and that adds up to its score.
  claim if succeeds {
    every decision in result.decisions {
      decision.evidence.size == names.size and evidence_adds_up(decision)
    }
  }

  claim if succeeds {
    every a in result.decisions {
      every b in result.decisions { higher_is_no_worse(a, b) }
    }
  }

  // A pair is shown its own grade. A missing field adds 0, and a different one never adds more.
  claim if succeeds {
    every field, name in names {
      every decision in result.decisions {
        truth = true_grade(left, right, decision.pair, name, grade)
        item = decision.evidence[field]
        item.finding.grade() == truth
          and (truth != :missing or item.weight == 0)
          and (truth != :different or item.weight <= 0)
      }
    }
  }

  // The number of records that an agreement is said to be shared by is the true one.
  claim if succeeds {
    every field, name in names {
      every decision in result.decisions {
        if decision.evidence[field].finding is :equal(shown) | :close(shown) {
          shown == true_holders(left, right, decision.pair, name)
        }
      }
    }
  }

  // Of two pairs that agree in the same way, the one with the rarer values is worth at least as
  // much alone. If both differ, or both are missing, they're worth the same.
  claim if succeeds {
    every field, name in names {
      every a in result.decisions {
        every b in result.decisions {
          truth = true_grade(left, right, a.pair, name, grade)
          is_rarer =
            true_holders(left, right, a.pair, name) <= true_holders(left, right, b.pair, name)
          if truth == true_grade(left, right, b.pair, name, grade)
              and (is_rarer or truth is :different | :missing) {
            result.model.worth_alone(a, field) >= result.model.worth_alone(b, field)
          }
        }
      }
    }
  }

  // Two records that agree on nothing aren't a match.
  claim if succeeds {
    every decision in result.decisions {
      if decision.verdict == :match {
        any name in names {
          true_grade(left, right, decision.pair, name, grade) is :equal | :close
        }
      }
    }
  }

  // Two records that differ on a strict field aren't a match.
  claim if succeeds {
    every name in strict {
      every decision in result.decisions {
        decision.verdict != :match
          or true_grade(left, right, decision.pair, name, grade) != :different
      }
    }
  }

  var linker = Linker.new(left, right, candidates)
  spec pairs = linker.candidates
  for done, name in names {
    invariant linker.field_names() == names[..done],
      linker.groups.size == 0,
      linker.strict.size == 0
    invariant every field in 0..done {
      every i, pair in pairs.keys() {
        is_finding_for(
          linker.finding(field, i),
          pair,
          values(left, names[field]),
          values(right, names[field]),
          (a, b) => grade(names[field], a, b),
        )
      }
    }

    linker.compare(
      name,
      a => a.get(name),
      b => b.get(name),
      (a, b) => grade(name, a, b),
      sample_size,
    )
  }

  for done, group in together {
    invariant linker.field_names() == names, identical(linker.candidates, pairs)
    invariant are_as_declared(linker.groups, names, together[..done]), linker.strict.size == 0

    linker.group(group)
  }

  for done, name in strict {
    invariant are_as_marked(linker.strict, names, strict[..done])

    linker.mark_strict(name)
  }

  linked = linker.link(options)

  prove every field, name in names {
    every decision in linked.decisions {
      is_finding_for(
        decision.evidence[field].finding,
        decision.pair,
        values(left, name),
        values(right, name),
        (a, b) => grade(name, a, b),
      )
    }
  }

  prove every decision in linked.decisions { a_match_agrees_on_something(decision) } by {
    a_match_has_an_agreement(linked.model, decision)
  }

  prove every a in linked.decisions {
    every b in linked.decisions { rarer_is_worth_no_less(linked.model, a, b) }
  } by {
    rarer_fields_are_worth_no_less(linked.model, a, b)
  }

  linked
}

spec fn are_as_declared(declared: [Group], names: [Text], together: [List<Text>]) -> Bool {
  declared.size == together.size and every at, group in declared {
    every field, name in names { group.has(field) == together[at].has(name) }
  }
}

spec fn are_as_marked(marked: [Int], names: [Text], strict: [Text]) -> Bool {
  (every name in strict { names.has(name) })
    and every field, name in names { marked.has(field) == strict.has(name) }
}

spec fn each_pair_has_one_verdict(candidates: [Pair], decided: [Decision]) -> Bool {
  pairs = decided.map(decision => decision.pair)
  pairs.all_distinct(pair => pair) and every pair: Pair { pairs.has(pair) == candidates.has(pair) }
}

spec fn evidence_adds_up(decision: Decision) -> Bool {
  decision.score == decision.evidence.sum(item => item.weight)
}

spec fn higher_is_no_worse(a: Decision, b: Decision) -> Bool {
  a.score < b.score or match b.verdict {
    :match => a.verdict == :match
    :review => a.verdict != :nonmatch
    :nonmatch => true
  }
}

// What the caller's comparison says of a pair, or `missing` if either record lacks the field.
spec fn true_grade(
  left: [Record],
  right: [Record],
  pair: Pair,
  name: Str,
  grade: fn(Str, Int, Int) -> Grade,
) -> Grade {
  a = left.get(pair.left)?.get(name) else return :missing
  b = right.get(pair.right)?.get(name) else return :missing
  grade(name, a, b)
}

// How many records, in both lists, have one of a pair's two values in this field.
spec fn true_holders(left: [Record], right: [Record], pair: Pair, name: Str) -> Int {
  a = left.get(pair.left)?.get(name) else return 0
  b = right.get(pair.right)?.get(name) else return 0
  records_holding(a, b, values(left, name), values(right, name))
}

spec fn values(records: [Record], name: Str) -> [Int?] { records.map(record => record.get(name)) }

// Of two pairs with the same grade on every field, one whose agreeing values are all at least as
// rare never scores lower, with any groups and strict fields.
pub proof fn rarer_values_never_score_lower(linker: Linker<Record, Record>, options: Options) {
  claim if linker.link(options) returns linked {
    every a in linked.decisions {
      every b in linked.decisions { rarer_never_scores_lower(a, b) }
    }
  }

  if linker.link(options) returns linked {
    prove every a in linked.decisions {
      every b in linked.decisions { rarer_never_scores_lower(a, b) }
    } by {
      rarer_pair_scores_no_lower(linked.model, a, b)
    }
  }
}

spec fn rarer_never_scores_lower(a: Decision, b: Decision) -> Bool {
  a.evidence.size == b.evidence.size
    and if every i, item in a.evidence { is_as_rare(item.finding, b.evidence[i].finding) } {
      a.score >= b.score
    }
}

// Whether two findings have the same grade, and the first one's values are at least as rare.
spec fn is_as_rare(a: Finding, b: Finding) -> Bool {
  match (a, b) {
    (:equal(few), :equal(many)) | (:close(few), :close(many)) => few <= many
    else => a == b
  }
}

// --- Groups ---

// A group adds only its best agreement, and a field is only covered by a better one of its group.
// That holds however the calls of `compare`, `group` and `mark_strict` were mixed.
pub proof fn each_group_counts_once(linker: Linker<Record, Record>, options: Options) {
  claim if linker.link(options) returns linked {
    every decision in linked.decisions {
      (every group in linker.groups { counts_once(linked.model, decision, group) })
        and every field in 0..linked.model.fields.size {
          if linked.model.covered_by(decision, field) returns best {
            counts_or_is_covered(linked.model, decision, field, best)
          }
        }
    }
  }

  if linker.link(options) returns linked {
    prove every decision in linked.decisions {
      every group in linker.groups { counts_once(linked.model, decision, group) }
    } by {
      one_field_of_a_group_counts(linked.model, decision, group)
    }
  }
}

// At most one of a group's fields adds more than 0, and the group adds no more than 0, or than one
// of its fields is worth alone.
spec fn counts_once(model: Model, decision: Decision, group: Group) -> Bool {
  require follows(model, decision), model.groups.has(group)

  total = groups.sum_over(group, decision.evidence.map(item => item.weight))
  (total <= 0 or any field in group { total <= model.worth_alone(decision, field) })
    and every a in group {
      every b in group {
        a == b or decision.evidence[a].weight <= 0 or decision.evidence[b].weight <= 0
      }
    }
}

// A field adds its worth alone, unless it's covered by one of its group that's worth as much and
// counts in full. Both of those agree, so neither is missing. The only other field that adds less
// is the one that lowers the score of a pair that's held back.
spec fn counts_or_is_covered(
  model: Model,
  decision: Decision,
  field: Int,
  covered_by: Int?,
) -> Bool {
  require follows(model, decision), 0 <= field < model.fields.size

  (item, alone) = (decision.evidence[field], model.worth_alone(decision, field))
  if lowers_score(model, decision, field) { return covered_by is none and item.weight < alone }
  best = covered_by else return item.weight == alone
  best != field
    and (any group in model.groups { group.has(field) and group.has(best) })
    and item.weight == 0
    and decision.evidence[best].weight == model.worth_alone(decision, best)
    and decision.evidence[best].weight >= alone > 0
    and item.finding is :equal(_) | :close(_)
    and decision.evidence[best].finding is :equal(_) | :close(_)
}

// --- Strict fields ---

// Strict fields change nothing that's learned, and no decision but those that they hold back.
pub proof fn strict_fields_only_hold_back(
  plain: Linker<Record, Record>,
  marked: Linker<Record, Record>,
  options: Options,
) {
  require plain.strict.size == 0, marked.differs_only_in_strict(plain)

  claim if plain.link(options) returns usual and marked.link(options) returns linked {
    identical(linked.model, Model { ..usual.model, strict: marked.strict })
      and linked.decisions.size == usual.decisions.size
      and every i, decision in linked.decisions {
        is_held_back_or_unchanged(linked.model, decision, usual.decisions[i])
      }
  }

  if plain.link(options) returns usual and marked.link(options) returns linked {
    prove every i, decision in linked.decisions {
      is_held_back_or_unchanged(linked.model, decision, usual.decisions[i])
    } by {
      marking_holds_back_or_changes_nothing(linked.model, decision, usual.model, usual.decisions[i])
    }
  }
}

// `usual` is the same pair's decision with no strict field.
spec fn is_held_back_or_unchanged(model: Model, decision: Decision, usual: Decision) -> Bool {
  differs = any field, item in usual.evidence {
    model.strict.has(field) and item.finding == :different
  }

  if usual.verdict == :match and differs {
    (review_from, match_from) = (model.thresholds.review_from, model.thresholds.match_from)
    decision.is_held_back
      and decision.score == match_from - 0.01
      and decision.verdict == if review_from == match_from { :nonmatch } else { :review }
  } else {
    not decision.is_held_back and decision == usual
  }
}

// With the default limit on matches, strict fields neither hide a failure, change it nor cause one.
pub proof fn strict_fields_change_no_failure(
  plain: Linker<Record, Record>,
  marked: Linker<Record, Record>,
  options: Options,
) {
  require plain.strict.size == 0, marked.differs_only_in_strict(plain), options.max_matches is none

  claim not (plain.link(options) fails _ and marked.link(options) returns _)
  claim not (plain.link(options) returns _ and marked.link(options) fails _)
  claim if plain.link(options) fails a and marked.link(options) fails b { a == b }

  // Each failure depends on counts of the result that there'd be with no checks.
  unchecked = without_checks(options)
  failures_follow_from_the_unchecked_result(plain, options)
  failures_follow_from_the_unchecked_result(marked, options)
  if plain.link(unchecked) returns usual and marked.link(unchecked) returns linked {
    prove every i, decision in linked.decisions {
      counts_the_same(decision, usual.decisions[i])
    } by {
      marked_decision_counts_the_same(linked.model, decision, usual.model, usual.decisions[i])
    }

    totals_are_the_same(linked.decisions, usual.decisions)
  }
}

// --- Failures ---

// With the default limit on matches, the result that there'd be with no checks decides how `link`
// fails. Held pairs count as matches, the count that's reported is the true one, and too many
// matches come before :equal_pairs_rejected.
pub proof fn failures_follow_from_the_unchecked_result(
  linker: Linker<Record, Record>,
  options: Options,
) {
  require options.max_matches is none

  claim if linker.link(without_checks(options)) fails problem { linker.link(options) fails problem }
  claim if linker.link(without_checks(options)) returns linked {
    matches = linked.decisions.count(each => each.verdict == :match or each.is_held_back)
    if matches > linker.record_count() {
      linker.link(options) fails :too_many_matches(count) and count == matches
    } else if options.check_equal_pairs and linker.calls_for_refusal(linked.decisions) {
      linker.link(options) fails :equal_pairs_rejected(pairs)
        and pairs.are_those_of(linked.decisions)
    } else {
      linker.link(options) succeeds
    }
  }
}

// 2^56 is the largest Size, so no list of decisions can have more matches than that.
spec fn without_checks(options: Options) -> Options {
  Options { ..options, max_matches: 1 << 56, check_equal_pairs: false }
}

// Turning check_equal_pairs on refuses just the results that meet its conditions, with their true
// counts. Any other result stays the same, and so does any failure.
pub proof fn check_equal_pairs_only_refuses(linker: Linker<Record, Record>, options: Options) {
  spec on = Options { ..options, check_equal_pairs: true }
  spec off = Options { ..options, check_equal_pairs: false }

  claim not (linker.link(off) fails :equal_pairs_rejected(_))
  claim if linker.link(off) fails problem { linker.link(on) fails problem }
  claim if linker.link(off) returns unchecked {
    if linker.calls_for_refusal(unchecked.decisions) {
      linker.link(on) fails :equal_pairs_rejected(pairs) and pairs.are_those_of(unchecked.decisions)
    } else {
      linker.link(on) returns checked and identical(checked, unchecked)
    }
  }
}
