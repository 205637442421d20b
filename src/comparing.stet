// Runs the caller's comparison of one field, on the candidates and on a sample of the other pairs.
import random
import ./grades { Counts, Finding, Grade, Holders }

// The positions of a record in the left list and a record in the right one.
pub data Pair { left: Int, right: Int }

// All that's kept of a field once it has been compared.
pub data Column {
  name: Text,
  findings: List<Finding>,  // There's one for each candidate, in order.
  others: Sample,
}

// The grades of the pairs that aren't candidates. Each one that was graded stands for `scale`
// pairs.
pub data Sample { counts: Counts, scale: F64 }

// `left` and `right` have the field's value for each record.
pub fn compare<Value: Key + Copy + Owned>(
  name: Str,
  left: [Value?],
  right: [Value?],
  candidates: Set<Pair>,
  sample_size: Size,
  grade: fn(Value, Value) -> Grade,
) -> Column {
  claim result.findings.size == candidates.size
  claim every i, pair in candidates.keys() {
    if left[pair.left] is none or right[pair.right] is none { result.findings[i] == :missing }
  }

  holders = count_holders(left, right)
  findings = candidates.keys().map(pair => find(left[pair.left], right[pair.right], holders, grade))
  Column { name, findings, others: sample_others(left, right, candidates, sample_size, grade) }
}

fn count_holders<Value: Key + Copy + Owned>(left: [Value?], right: [Value?]) -> Map<Value, Int> {
  var holders = Map<Value, Int>()
  for values in [left, right] {
    for held in values {
      if held is some(value) { holders.increment(value) }
    }
  }

  holders
}

fn find<Value: Key + Copy + Owned>(
  left: Value?,
  right: Value?,
  holders: Map<Value, Int>,
  grade: fn(Value, Value) -> Grade,
) -> Finding {
  a = left else return :missing
  b = right else return :missing
  match grade(a, b) {
    :equal => :equal(holders_of_either(a, b, holders))
    :close => :close(holders_of_either(a, b, holders))
    :different => :different
    :missing => :missing
  }
}

// Both values count, or a rare misspelling of a common name would pass for a rare name.
fn holders_of_either<Value: Key + Copy + Owned>(
  a: Value,
  b: Value,
  holders: Map<Value, Int>,
) -> Holders {
  if a == b { holders[a] } else { holders[a] + holders[b] }
}

// Only records that have the field are drawn, so a sparse field gets as large a sample as any.
fn sample_others<Value>(
  left: [Value?],
  right: [Value?],
  candidates: Set<Pair>,
  sample_size: Size,
  grade: fn(Value, Value) -> Grade,
) -> Sample {
  var counts = grades.no_counts
  scale = visit_sample(present(left), present(right), sample_size, pair => {
    if not candidates.has(pair) and left[pair.left] is some(a) and right[pair.right] is some(b) {
      grades.add(edit counts, grade(a, b), 1.0)
    }
  })

  Sample { counts, scale }
}

fn present<Value>(values: [Value?]) -> List<Int> {
  var positions = List<Int>()
  for position, value in values {
    if value is not none { positions.push(position) }
  }

  positions
}

// Visits every pair of these records, or `size` random ones if there are more than that. Returns
// how many pairs each visit stands for.
fn visit_sample(lefts: [Int], rights: [Int], size: Size, visit: fn(Pair)) -> F64 {
  pair_count = i128(lefts.size) * rights.size
  if pair_count <= size {
    for left in lefts {
      for right in rights { visit(Pair { left, right }) }
    }

    return 1.0
  }

  // The seed is fixed, so that the same input always gets the same verdicts.
  var rng = random.new(1969)
  for _ in 0..size {
    visit(Pair { left: lefts[rng.below(lefts.size)], right: rights[rng.below(rights.size)] })
  }

  F64(pair_count) / F64(size)
}
