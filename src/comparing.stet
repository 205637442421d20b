// Runs the caller's comparison of one field, on the candidates and on a sample of the other pairs.
import random
import ./grades { Counts, Finding, Grade, Holders }

// The positions of a record in the left list and a record in the right one.
pub data Pair { left: Int, right: Int }

// All that's kept of a field once it has been compared.
pub data Column {
  name: Text,
  findings: List<Finding>,  // There's one for each candidate, in order.

  // Each record's value, as its place among the distinct values. It's none for a blank too.
  left: List<u32?> = [],
  right: List<u32?> = [],
  own_grades: List<Grade> = [],  // Each distinct value's grade against itself.
  sample: Sample = Sample {},
}

// The sampled pairs whose two values are unlike. `size` includes those that were `missing`.
pub data Sample { counts: Counts = grades.no_counts, size: Size = 0 }

// `left` and `right` have the field's value for each record.
pub fn compare<Value: Key + Copy + Owned>(
  name: Str,
  left: [Value?],
  right: [Value?],
  candidates: Set<Pair>,
  sample_size: Size,
  grade: fn(Value, Value) -> Grade,
) -> Column {
  claim result.name == name and result.findings.size == candidates.size
  claim every i, pair in candidates.keys() {
    is_finding_for(result.findings[i], pair, left, right, grade)
  }

  holders = count_holders(left, right)

  // No record holds two values, so in each list the holders of unlike values can just be added up.
  prove every a: Value {
    every b: Value {
      records_holding(a, b, left, right)
        == (holders.get(a) else 0) + if a == b { 0 } else { holders.get(b) else 0 }
    }
  } by {
    each_holder_counts_once(a, b, left)
    each_holder_counts_once(a, b, right)  // The same goes for the right list.
  }

  findings = candidates.keys().map(pair => find(left[pair.left], right[pair.right], holders, grade))
  own_grades = holders.map((value, _) => grade(value, value))
  graded = findings.find_where(finding => finding != :missing).map(i => candidates.key_at(i))
  var column = Column {
    name,
    findings,
    left: numbered(left, right, graded?.right, holders, own_grades, grade),
    right: numbered(right, left, graded?.left, holders, own_grades, (b, a) => grade(a, b)),
    own_grades,
  }

  column.sample = sample_others(column, candidates, sample_size, (a, b) => {
    grade(holders.key_at(a), holders.key_at(b))
  })

  column
}

// Whether a finding is the grade of the pair's own two values, the left one first, along with the
// true number of records that hold them.
pub spec fn is_finding_for<Value: Exact + Equal>(
  finding: Finding,
  pair: Pair,
  left: [Value?],
  right: [Value?],
  grade: fn(Value, Value) -> Grade,
) -> Bool {
  if not (0 <= pair.left < left.size and 0 <= pair.right < right.size) { return false }
  a = left[pair.left] else return finding == :missing
  b = right[pair.right] else return finding == :missing
  match finding {
    :equal(holders) => grade(a, b) == :equal and holders == records_holding(a, b, left, right)
    :close(holders) => grade(a, b) == :close and holders == records_holding(a, b, left, right)
    :different => grade(a, b) == :different
    :missing => grade(a, b) == :missing
  }
}

// How many records, in both lists, hold one or the other of two values.
pub spec fn records_holding<Value: Exact + Equal>(
  a: Value,
  b: Value,
  left: [Value?],
  right: [Value?],
) -> Int {
  (left + right).count(held => held == some(a) or held == some(b))
}

proof fn each_holder_counts_once<Value: Exact + Equal>(a: Value, b: Value, values: [Value?]) {
  claim values.count(held => held == some(a) or held == some(b))
    == values.count_of(some(a)) + if a == b { 0 } else { values.count_of(some(b)) }

  if values.size > 0 { each_holder_counts_once(a, b, values[..values.size - 1]) }
}

fn count_holders<Value: Key + Copy + Owned>(left: [Value?], right: [Value?]) -> Map<Value, Int> {
  claim every value: Value {
    (result.get(value) else 0) == left.count_of(some(value)) + right.count_of(some(value))
  }

  var holders = Map<Value, Int>()
  for values in [left, right] {
    for held in values {
      if held is some(value) { holders.increment(value) }
    }
  }

  holders
}

fn find<Value: Key + Copy + Owned>(
  left: Value?,
  right: Value?,
  holders: Map<Value, Int>,
  grade: fn(Value, Value) -> Grade,
) -> Finding {
  a = left else return :missing
  b = right else return :missing
  match grade(a, b) {
    :equal => :equal(holders_of_either(a, b, holders))
    :close => :close(holders_of_either(a, b, holders))
    :different => :different
    :missing => :missing
  }
}

// Both values count, or a rare misspelling of a common name would pass for a rare name.
fn holders_of_either<Value: Key + Copy + Owned>(
  a: Value,
  b: Value,
  holders: Map<Value, Int>,
) -> Holders {
  if a == b { holders[a] } else { holders[a] + holders[b] }
}

// Returns the place of each record's value in `holders`, or none if it has no value or a blank. A
// value that's missing against itself isn't always a blank: two initials may say nothing, though
// an initial is close to a name. So each is also graded against one ordinary value of the other
// list. Trying them all would take quadratic time where each record has its own placeholder.
//
// `graded` is a record of the other list whose value is known not to be a blank. It stands in if
// that list has no ordinary value.
fn numbered<Value: Key + Copy + Owned>(
  values: [Value?],
  other_list: [Value?],
  graded: Int?,
  holders: Map<Value, Int>,
  own_grades: [Grade],
  grade: fn(Value, Value) -> Grade,
) -> List<u32?> {
  ordinary = other_list.find_where(held => {
    held is some(value) and own_grades[place_of(value, holders)] != :missing
  })

  witness = ordinary else graded

  values.map(held => {
    value = try held
    place = place_of(value, holders)
    is_blank = own_grades[place] == :missing
      and witness is some(record)
      and other_list[record] is some(other)
      and grade(value, other) == :missing
    if is_blank { none } else { some(u32(place)) }
  })
}

fn place_of<Value: Key + Copy + Owned>(value: Value, holders: Map<Value, Int>) -> Int {
  holders.position(value) else panic("every value's holders were counted")
}

// Only records that have the field are drawn, so a sparse field gets as large a sample as any.
fn sample_others(
  column: Column,
  candidates: Set<Pair>,
  sample_size: Size,
  grade: fn(u32, u32) -> Grade,
) -> Sample {
  (lefts, rights) = (present(column.left), present(column.right))
  pair_count = i128(lefts.size) * rights.size

  // In long lists, the first test saves a pass over the candidates.
  is_exhaustive = pair_count - candidates.size <= sample_size
    and pair_count - candidates.count(pair => column.has_both(pair)) <= sample_size

  var sample = Sample {}
  visit_sample(lefts, rights, candidates, if is_exhaustive { none } else { sample_size }, pair => {
    a = column.left[pair.left] else panic("the left record has the field")
    b = column.right[pair.right] else panic("the right record has the field")
    found = grade(a, b)

    // Pairs with the same value are counted exactly, by the census.
    if a != b {
      grades.add(edit sample.counts, found, 1.0)
      sample.size += 1
    }
  })

  sample
}

fn Column.has_both(self, pair: Pair) -> Bool {
  @left[pair.left] is not none and @right[pair.right] is not none
}

fn present(values: [u32?]) -> List<Int> {
  var positions = List<Int>()
  for position, held in values {
    if held is not none { positions.push(position) }
  }

  positions
}

// Visits `draws` random pairs of these records that aren't candidates. With none, it visits each of
// those pairs once.
fn visit_sample(lefts: [Int], rights: [Int], candidates: Set<Pair>, draws: Size?, visit: fn(Pair)) {
  size = draws else {
    for left in lefts {
      for right in rights {
        if not candidates.has(Pair { left, right }) { visit(Pair { left, right }) }
      }
    }

    return
  }

  // The seed is fixed, so that the same input always gets the same verdicts. On average, fewer
  // draws are thrown away than there are candidates.
  var rng = random.new(1969), visits = 0
  while visits < size {
    pair = Pair { left: lefts[rng.below(lefts.size)], right: rights[rng.below(rights.size)] }
    if candidates.has(pair) { continue }
    visit(pair)
    visits += 1
  }
}
