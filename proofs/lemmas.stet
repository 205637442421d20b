// The steps behind the rules of proved.stet. A user relies on none of these by itself.
part of proved

// --- Verdicts, scores and evidence ---

spec fn a_match_agrees_on_something(decision: Decision) -> Bool {
  decision.verdict != :match or decision.evidence.any(item => item.finding is :equal(_) | :close(_))
}

proof fn a_match_has_an_agreement(model: Model, decision: Decision) {
  require follows(model, decision)

  claim a_match_agrees_on_something(decision)
}

proof fn rarer_finding_weighs_no_less(field: Field, a: Finding, b: Finding) {
  claim if is_as_rare(a, b) { field.weigh(a) >= field.weigh(b) }

  if a is :equal(few) | :close(few) and b is :equal(many) | :close(many) and few <= many {
    weights.rare_is_worth_no_less(field, few, many)
  }
}

spec fn rarer_is_worth_no_less(model: Model, a: Decision, b: Decision) -> Bool {
  a.evidence.size == model.fields.size
    and b.evidence.size == model.fields.size
    and every i in 0..a.evidence.size {
      if is_as_rare(a.evidence[i].finding, b.evidence[i].finding) {
        model.worth_alone(a, i) >= model.worth_alone(b, i)
      }
    }
}

proof fn rarer_fields_are_worth_no_less(model: Model, a: Decision, b: Decision) {
  require follows(model, a), follows(model, b)

  claim rarer_is_worth_no_less(model, a, b)

  prove every i, field in model.fields {
    if is_as_rare(a.evidence[i].finding, b.evidence[i].finding) {
      field.weigh(a.evidence[i].finding) >= field.weigh(b.evidence[i].finding)
    }
  } by {
    rarer_finding_weighs_no_less(field, a.evidence[i].finding, b.evidence[i].finding)
  }
}

proof fn rarer_pair_scores_no_lower(model: Model, a: Decision, b: Decision) {
  require follows(model, a), follows(model, b)

  claim rarer_never_scores_lower(a, b)

  if every i, item in a.evidence { is_as_rare(item.finding, b.evidence[i].finding) } {
    rarer_fields_are_worth_no_less(model, a, b)
    groups.more_worth_never_adds_less(
      model.groups,
      decisions.worths_alone(model, a.evidence),
      decisions.worths_alone(model, b.evidence),
    )
  }
}

// --- Groups ---

proof fn one_field_of_a_group_counts(model: Model, decision: Decision, group: Group) {
  require follows(model, decision), model.groups.has(group)

  claim counts_once(model, decision, group)

  worths = decisions.worths_alone(model, decision.evidence)
  best = groups.best_of(group, worths)
  groups.sum_is_at_most_one_term(group, best, decision.evidence.map(item => item.weight))
}

// --- Strict fields ---

proof fn marking_holds_back_or_changes_nothing(
  model: Model,
  decision: Decision,
  plain: Model,
  usual: Decision,
) {
  require follows(model, decision), follows(plain, usual)
  require plain.strict.size == 0, identical(model, Model { ..plain, strict: model.strict })
  require decision.pair == usual.pair
  require every field, item in decision.evidence { item.finding == usual.evidence[field].finding }

  claim is_held_back_or_unchanged(model, decision, usual)
}

// Whether two decisions add the same to each count that `link` may fail on.
spec fn counts_the_same(a: Decision, b: Decision) -> Bool {
  (a.verdict == :match or a.is_held_back) == (b.verdict == :match or b.is_held_back)
    and a.evidence.size == b.evidence.size
    and (every field, item in a.evidence { item.finding == b.evidence[field].finding })
    and (a.verdict == b.verdict or any item in a.evidence { item.finding == :different })
}

proof fn marked_decision_counts_the_same(
  model: Model,
  decision: Decision,
  plain: Model,
  usual: Decision,
) {
  require follows(model, decision), follows(plain, usual)
  require plain.strict.size == 0, identical(model, Model { ..plain, strict: model.strict })
  require decision.pair == usual.pair
  require every field, item in decision.evidence { item.finding == usual.evidence[field].finding }

  claim counts_the_same(decision, usual)

  marking_holds_back_or_changes_nothing(model, decision, plain, usual)
}

proof fn totals_are_the_same(a: [Decision], b: [Decision]) {
  require a.size == b.size, every i, decision in a { counts_the_same(decision, b[i]) }

  claim a.count(each => each.verdict == :match or each.is_held_back)
    == b.count(each => each.verdict == :match or each.is_held_back)
  claim refusal.count_agreeing_on_nothing(a) == refusal.count_agreeing_on_nothing(b)
  claim refusal.count_equal(a) == refusal.count_equal(b)
  claim refusal.count_equal_but_rejected(a) == refusal.count_equal_but_rejected(b)

  if a.size > 0 { totals_are_the_same(a[..a.size - 1], b[..b.size - 1]) }
}
