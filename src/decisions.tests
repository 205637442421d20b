import ./grades { ByGrade }
import ./learning { Rates }
import ./reports
import ./weights

// On each of four fields, `equal` is worth 3 bits, less one each time that the other holders
// double. `close` is worth 1 at best, and `different` is worth -2.
fn model_with(declared: [Group]) -> Model {
  rates = Rates {
    among_matches: ByGrade { equal: 0.5, close: 0.3, different: 0.2 },
    by_chance: ByGrade { equal: 0.0625, close: 0.15, different: 0.8 },
  }

  Model {
    fields: ["a", "b", "c", "d"].map(name => weights.learn(name, [], rates, [])),
    groups: declared,
    prior: 0,
    thresholds: Thresholds { review_from: 0, match_from: 6 },
  }
}

// Returns each field's weight, and the field that covers it.
fn scored(declared: [Group], findings: [Finding]) -> List<(Bits, Int?)> {
  model = model_with(declared)
  decision = decide(model, Pair { left: 0, right: 0 }, findings)
  List.filled_by(4, field => (decision.evidence[field].weight, model.covered_by(decision, field)))
}

test "only the best of a group's agreements counts, and a field outside it counts as before" {
  expect scored([[0, 1, 3]], [:equal(3), :equal(2), :equal(3), :close(2)])
    == [(0, 1), (3, none), (2, none), (0, 1)]
}

test "a tie goes to the field that was compared first, whatever the grades" {
  expect scored([[0, 1, 2, 3]], [:missing, :close(2), :equal(5), :close(2)])
    == [(0, none), (1, none), (0, 1), (0, 1)]
}

test "a field that's worth 0 or less is never covered, even if it agrees" {
  expect scored([[0, 1, 2, 3]], [:equal(9), :equal(17), :equal(2), :different])
    == [(0, none), (-1, none), (3, none), (-2, none)]
  expect scored([[0, 1, 2, 3]], [:different, :missing, :different, :equal(17)])
    == [(-2, none), (0, none), (-2, none), (-1, none)]
}

test "each group has its own best field" {
  expect scored([[1, 3], [0, 2]], [:equal(5), :equal(2), :equal(3), :equal(3)])
    == [(0, 2), (3, none), (2, none), (0, 1)]
}

test "a covered field keeps its finding, and is explained by the field that counted instead" {
  model = model_with([[0, 1, 3]])
  decision = decide(model, Pair { left: 0, right: 0 }, [:equal(3), :equal(2), :missing, :close(2)])
  expect [0, 1, 2, 3].map(field => model.worth_alone(decision, field)) == [2, 3, 0, 1]
  expect reports.explain(model, decision).lines() == [
    "a       0.00  equal, shared by 3 records, covered by b (+2.00 alone)",
    "b      +3.00  equal, shared by 2 records",
    "c       0.00  missing",
    "d       0.00  close, shared by 2 records, covered by b (+1.00 alone)",
    "score  +3.00  review, 88.889% likely",
  ]
}

test "a pair that's exactly on the threshold is held back, and one just under it isn't" {
  (match_from, is_held_back, weight) =
    each((Bits(7), true, Bits(-2.01)), (Bits(7.01), false, Bits(-2)))
  model = Model {
    ..model_with([]),
    strict: [3],
    thresholds: Thresholds { review_from: 0, match_from },
  }

  decision =
    decide(model, Pair { left: 0, right: 0 }, [:equal(2), :equal(2), :equal(2), :different])
  expect decision.verdict == :review and decision.is_held_back == is_held_back
  expect decision.evidence[3].weight == weight
}

test "only a field that's both strict and different is said to hold a pair back" {
  model = Model {
    ..model_with([]),
    strict: [1, 2],
    thresholds: Thresholds { review_from: 0, match_from: 1 },
  }

  decision =
    decide(model, Pair { left: 0, right: 0 }, [:different, :equal(2), :different, :equal(2)])
  expect reports.explain(model, decision).lines() == [
    "a      -2.00  different",
    "b      +3.00  equal, shared by 2 records",
    "c      -3.01  different, so held back",
    "d      +3.00  equal, shared by 2 records",
    "score  +0.99  review, 66.512% likely",
  ]
}
