// Runs the caller's comparison of one field, on the candidates and on a sample of the other pairs.
import random
import ./grades { Counts, Finding, Grade, Holders }

// The positions of a record in the left list and a record in the right one.
pub data Pair { left: Int, right: Int }

// All that's kept of a field once it has been compared.
pub data Column {
  name: Text,
  findings: List<Finding>,  // There's one for each candidate, in order.
  others: Sample,
}

// The grades of the pairs that aren't candidates. Each one that was graded stands for `scale`
// pairs.
pub data Sample { counts: Counts, scale: F64 }

// `left` and `right` have the field's value for each record.
pub fn compare<Value: Key + Copy + Owned>(
  name: Str,
  left: [Value?],
  right: [Value?],
  candidates: Set<Pair>,
  sample_size: Size,
  grade: fn(Value, Value) -> Grade,
) -> Column {
  claim result.name == name and result.findings.size == candidates.size
  claim every i, pair in candidates.keys() {
    is_finding_for(result.findings[i], pair, left, right, grade)
  }

  holders = count_holders(left, right)

  // No record holds two values, so in each list the holders of unlike values can just be added up.
  prove every a: Value {
    every b: Value {
      records_holding(a, b, left, right)
        == (holders.get(a) else 0) + if a == b { 0 } else { holders.get(b) else 0 }
    }
  } by {
    each_holder_counts_once(a, b, left)
    each_holder_counts_once(a, b, right)  // The same goes for the right list.
  }

  findings = candidates.keys().map(pair => find(left[pair.left], right[pair.right], holders, grade))
  others = sample_others(left, right, holders.keys(), candidates, sample_size, grade)
  Column { name, findings, others }
}

// Whether a finding is the grade of the pair's own two values, the left one first, along with the
// true number of records that hold them.
pub spec fn is_finding_for<Value: Exact + Equal>(
  finding: Finding,
  pair: Pair,
  left: [Value?],
  right: [Value?],
  grade: fn(Value, Value) -> Grade,
) -> Bool {
  if not (0 <= pair.left < left.size and 0 <= pair.right < right.size) { return false }
  a = left[pair.left] else return finding == :missing
  b = right[pair.right] else return finding == :missing
  match finding {
    :equal(holders) => grade(a, b) == :equal and holders == records_holding(a, b, left, right)
    :close(holders) => grade(a, b) == :close and holders == records_holding(a, b, left, right)
    :different => grade(a, b) == :different
    :missing => grade(a, b) == :missing
  }
}

// How many records, in both lists, hold one or the other of two values.
pub spec fn records_holding<Value: Exact + Equal>(
  a: Value,
  b: Value,
  left: [Value?],
  right: [Value?],
) -> Int {
  (left + right).count(held => held == some(a) or held == some(b))
}

proof fn each_holder_counts_once<Value: Exact + Equal>(a: Value, b: Value, values: [Value?]) {
  claim values.count(held => held == some(a) or held == some(b))
    == values.count_of(some(a)) + if a == b { 0 } else { values.count_of(some(b)) }

  if values.size > 0 { each_holder_counts_once(a, b, values[..values.size - 1]) }
}

fn count_holders<Value: Key + Copy + Owned>(left: [Value?], right: [Value?]) -> Map<Value, Int> {
  claim every value: Value {
    (result.get(value) else 0) == left.count_of(some(value)) + right.count_of(some(value))
  }

  var holders = Map<Value, Int>()
  for values in [left, right] {
    for held in values {
      if held is some(value) { holders.increment(value) }
    }
  }

  holders
}

fn find<Value: Key + Copy + Owned>(
  left: Value?,
  right: Value?,
  holders: Map<Value, Int>,
  grade: fn(Value, Value) -> Grade,
) -> Finding {
  a = left else return :missing
  b = right else return :missing
  match grade(a, b) {
    :equal => :equal(holders_of_either(a, b, holders))
    :close => :close(holders_of_either(a, b, holders))
    :different => :different
    :missing => :missing
  }
}

// Both values count, or a rare misspelling of a common name would pass for a rare name.
fn holders_of_either<Value: Key + Copy + Owned>(
  a: Value,
  b: Value,
  holders: Map<Value, Int>,
) -> Holders {
  if a == b { holders[a] } else { holders[a] + holders[b] }
}

// Only records that have the field are drawn, so a sparse field gets as large a sample as any.
// `distinct` has each value of the two lists once.
fn sample_others<Value: Key + Copy + Owned>(
  left: [Value?],
  right: [Value?],
  distinct: [Value],
  candidates: Set<Pair>,
  sample_size: Size,
  grade: fn(Value, Value) -> Grade,
) -> Sample {
  suspects = Set.of(distinct.filter(value => grade(value, value) == :missing))
  left_has = has_field(left, right, suspects, grade)
  right_has = has_field(right, left, suspects, (b, a) => grade(a, b))

  (lefts, rights) = (present(left_has), present(right_has))
  other_count = i128(lefts.size) * rights.size
    - candidates.count(pair => left_has[pair.left] and right_has[pair.right])

  var counts = grades.no_counts
  scale = visit_sample(lefts, rights, candidates, other_count, sample_size, pair => {
    a = left[pair.left] else panic("the left record has the field")
    b = right[pair.right] else panic("the right record has the field")
    grades.add(edit counts, grade(a, b), 1.0)
  })

  Sample { counts, scale }
}

// Says of each record whether it has a value that isn't a blank. `suspects` are the values that are
// missing against themselves. That alone doesn't make a blank: two initials may say nothing, though
// an initial is close to a name. So each is also graded against one ordinary value of the other
// list. Trying them all would take quadratic time where each record has its own placeholder.
fn has_field<Value: Key + Copy + Owned>(
  values: [Value?],
  other_list: [Value?],
  suspects: Set<Value>,
  grade: fn(Value, Value) -> Grade,
) -> List<Bool> {
  ordinary = other_list.first_where(held => held is some(value) and not suspects.has(value))
  values.map(held => {
    value = held else return false
    is_blank =
      suspects.has(value) and ordinary is some(some(other)) and grade(value, other) == :missing
    not is_blank
  })
}

fn present(has_value: [Bool]) -> List<Int> {
  var positions = List<Int>()
  for position, is_present in has_value {
    if is_present { positions.push(position) }
  }

  positions
}

// Visits the `other_count` pairs of these records that aren't candidates, or `size` random ones if
// there are more than that. Returns how many pairs each visit stands for.
fn visit_sample(
  lefts: [Int],
  rights: [Int],
  candidates: Set<Pair>,
  other_count: i128,
  size: Size,
  visit: fn(Pair),
) -> F64 {
  if other_count <= size {
    for left in lefts {
      for right in rights {
        if not candidates.has(Pair { left, right }) { visit(Pair { left, right }) }
      }
    }

    return 1.0
  }

  // The seed is fixed, so that the same input always gets the same verdicts. On average, fewer
  // draws are thrown away than there are candidates.
  var rng = random.new(1969), visits = 0
  while visits < size {
    pair = Pair { left: lefts[rng.below(lefts.size)], right: rights[rng.below(rights.size)] }
    if candidates.has(pair) { continue }
    visit(pair)
    visits += 1
  }

  F64(other_count) / F64(size)
}
