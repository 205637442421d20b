// Runs the caller's comparison of one field, on the candidates and on a sample of the other pairs.
import random
import ./grades { Counts, Finding, Grade, Holders }

// The positions of a record in the left list and a record in the right one.
pub data Pair { left: Int, right: Int }

// All that's kept of a field once it has been compared. Only `compare` makes one, so its findings
// and its sample are always those of its records.
pub type Column {
  pub readonly name: Text,
  pub readonly findings: List<Finding>,  // There's one for each candidate, in order.

  // Each record's value, as its number among the distinct values. It's none for a blank too.
  pub readonly left: List<u32?>,
  pub readonly right: List<u32?>,
  pub readonly own_grades: List<Grade>,  // Each distinct value's grade against itself.
  pub readonly sample: Sample,
}

// The sampled pairs whose two values are unlike. `size` includes those that were `missing`.
pub data Sample { counts: Counts, size: Size }

// The values that a field has in either list, with how many records hold each. They're numbered
// from 0, in the order that they first occur.
type DistinctValues<Value: Key + Copy + Owned> { record_counts: Map<Value, Int> }

// `left` and `right` have the field's value for each record.
pub fn compare<Value: Key + Copy + Owned>(
  name: Str,
  left: [Value?],
  right: [Value?],
  candidates: Set<Pair>,
  sample_size: Size,
  grade: fn(Value, Value) -> Grade,
) -> Column {
  claim result.name == name and result.findings.size == candidates.size
  claim every i, pair in candidates.keys() {
    is_finding_for(result.findings[i], pair, left, right, grade)
  }

  distinct = DistinctValues { record_counts: count_records(left, right) }

  // No record holds two values, so in each list the holders of unlike values can just be added up.
  prove every a: Value {
    every b: Value {
      records_holding(a, b, left, right)
        == (distinct.record_counts.get(a) else 0)
          + if a == b { 0 } else { distinct.record_counts.get(b) else 0 }
    }
  } by {
    each_holder_counts_once(a, b, left)
    each_holder_counts_once(a, b, right)  // The same goes for the right list.
  }

  findings =
    candidates.keys().map(pair => find(left[pair.left], right[pair.right], distinct, grade))
  own_grades = distinct.record_counts.map((value, _) => grade(value, value))
  graded = findings.find_where(finding => finding != :missing).map(i => candidates.key_at(i))
  left_numbers = numbered(left, right, graded?.right, distinct, own_grades, grade)
  right_numbers = numbered(right, left, graded?.left, distinct, own_grades, (b, a) => grade(a, b))
  sample = sample_others(left_numbers, right_numbers, candidates, sample_size, (a, b) => {
    grade(distinct.value_numbered(a), distinct.value_numbered(b))
  })

  Column { name, findings, left: left_numbers, right: right_numbers, own_grades, sample }
}

// Whether a finding is the grade of the pair's own two values, the left one first, along with the
// true number of records that hold them.
pub spec fn is_finding_for<Value: Exact + Equal>(
  finding: Finding,
  pair: Pair,
  left: [Value?],
  right: [Value?],
  grade: fn(Value, Value) -> Grade,
) -> Bool {
  if not (0 <= pair.left < left.size and 0 <= pair.right < right.size) { return false }
  a = left[pair.left] else return finding == :missing
  b = right[pair.right] else return finding == :missing
  match finding {
    :equal(holders) => grade(a, b) == :equal and holders == records_holding(a, b, left, right)
    :close(holders) => grade(a, b) == :close and holders == records_holding(a, b, left, right)
    :different => grade(a, b) == :different
    :missing => grade(a, b) == :missing
  }
}

// How many records, in both lists, hold one or the other of two values.
pub spec fn records_holding<Value: Exact + Equal>(
  a: Value,
  b: Value,
  left: [Value?],
  right: [Value?],
) -> Int {
  (left + right).count(held => held == some(a) or held == some(b))
}

proof fn each_holder_counts_once<Value: Exact + Equal>(a: Value, b: Value, values: [Value?]) {
  claim values.count(held => held == some(a) or held == some(b))
    == values.count_of(some(a)) + if a == b { 0 } else { values.count_of(some(b)) }

  if values.size > 0 { each_holder_counts_once(a, b, values[..values.size - 1]) }
}

fn count_records<Value: Key + Copy + Owned>(left: [Value?], right: [Value?]) -> Map<Value, Int> {
  claim every value: Value {
    (result.get(value) else 0) == left.count_of(some(value)) + right.count_of(some(value))
  }

  var counts = Map<Value, Int>()
  for values in [left, right] {
    for held in values {
      if held is some(value) { counts.increment(value) }
    }
  }

  counts
}

fn DistinctValues.number_of(self, value: Value) -> Int {
  @record_counts.position(value) else panic("every value was counted")
}

fn DistinctValues.value_numbered(self, number: Int) -> read Value { @record_counts.key_at(number) }

// Both values count, or a rare misspelling of a common name would pass for a rare name.
fn DistinctValues.holders_of_either(self, a: Value, b: Value) -> Holders {
  if a == b { @record_counts[a] } else { @record_counts[a] + @record_counts[b] }
}

fn find<Value: Key + Copy + Owned>(
  left: Value?,
  right: Value?,
  distinct: DistinctValues<Value>,
  grade: fn(Value, Value) -> Grade,
) -> Finding {
  a = left else return :missing
  b = right else return :missing
  match grade(a, b) {
    :equal => :equal(distinct.holders_of_either(a, b))
    :close => :close(distinct.holders_of_either(a, b))
    :different => :different
    :missing => :missing
  }
}

// Returns the number of each record's value, or none if it has no value or a blank. A
// value that's missing against itself isn't always a blank: two initials may say nothing, though
// an initial is close to a name. So each is also graded against one ordinary value of the other
// list. Trying them all would take quadratic time where each record has its own placeholder.
//
// `graded` is a record of the other list whose value is known not to be a blank. It stands in if
// that list has no ordinary value.
fn numbered<Value: Key + Copy + Owned>(
  values: [Value?],
  other_list: [Value?],
  graded: Int?,
  distinct: DistinctValues<Value>,
  own_grades: [Grade],
  grade: fn(Value, Value) -> Grade,
) -> List<u32?> {
  ordinary = other_list.find_where(held => {
    held is some(value) and own_grades[distinct.number_of(value)] != :missing
  })

  witness = ordinary else graded

  values.map(held => {
    value = try held
    number = distinct.number_of(value)
    is_blank = own_grades[number] == :missing
      and witness is some(record)
      and other_list[record] is some(other)
      and grade(value, other) == :missing
    if is_blank { none } else { some(u32(number)) }
  })
}

// Only records that have the field are drawn, so a sparse field gets as large a sample as any.
fn sample_others(
  left: [u32?],
  right: [u32?],
  candidates: Set<Pair>,
  sample_size: Size,
  grade: fn(u32, u32) -> Grade,
) -> Sample {
  (lefts, rights) = (present(left), present(right))
  pair_count = i128(lefts.size) * rights.size

  // In long lists, the first test saves a pass over the candidates.
  is_exhaustive = pair_count - candidates.size <= sample_size
    and pair_count - candidates.count(pair => has_both(pair, left, right)) <= sample_size

  var sample = Sample { counts: grades.no_counts, size: 0 }
  visit_sample(lefts, rights, candidates, if is_exhaustive { none } else { sample_size }, pair => {
    a = left[pair.left] else panic("the left record has the field")
    b = right[pair.right] else panic("the right record has the field")

    // The census counts pairs with the same value exactly, so their grades aren't kept. They're
    // still graded, since a caller's comparison can count its calls, and it gets one for each pair
    // of the sample.
    found = grade(a, b)
    if a != b {
      grades.add(edit sample.counts, found, 1.0)
      sample.size += 1
    }
  })

  sample
}

fn has_both(pair: Pair, left: [u32?], right: [u32?]) -> Bool {
  left[pair.left] is not none and right[pair.right] is not none
}

fn present(values: [u32?]) -> List<Int> {
  var positions = List<Int>()
  for position, held in values {
    if held is not none { positions.push(position) }
  }

  positions
}

// Visits `draws` random pairs of these records that aren't candidates. With none, it visits each of
// those pairs once.
fn visit_sample(lefts: [Int], rights: [Int], candidates: Set<Pair>, draws: Size?, visit: fn(Pair)) {
  size = draws else {
    for left in lefts {
      for right in rights {
        if not candidates.has(Pair { left, right }) { visit(Pair { left, right }) }
      }
    }

    return
  }

  // The seed is fixed, so that the same input always gets the same verdicts. On average, fewer
  // draws are thrown away than there are candidates.
  var rng = random.new(1969), visits = 0
  while visits < size {
    pair = Pair { left: lefts[rng.below(lefts.size)], right: rights[rng.below(rights.size)] }
    if candidates.has(pair) { continue }
    visit(pair)
    visits += 1
  }
}
