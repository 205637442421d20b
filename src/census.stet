// Counts what the weights are learned from: the records that the search could have found, and the
// grades of their pairs that aren't candidates.
import ./comparing { Column, Pair }
import ./grades { ByGrade, Counts }

pub data Census {
  left_size: Size,
  right_size: Size,
  is_counted: List<Bool>,  // There's one for each candidate. It's false if it repeats another.
  others: List<Others>,    // There's one for each field.
}

// How the records of one list are counted if they have the same values.
pub type Copies = once | each_time

// One field's grades, among the pairs that aren't candidates. A grade's `scale` is how many of them
// each one that was seen stands for, so it's 1 if the count is exact.
pub data Others { counts: Counts, scales: ByGrade<F64> }

// The records and the candidates that count.
data Population {
  lefts: List<Int>,
  rights: List<Int>,
  pairs: List<Pair?>,  // The pair that each candidate counts as, or none if it repeats another.
}

pub fn of(columns: [Column], candidates: Set<Pair>, copies: Copies) -> Census {
  require not columns.is_empty()

  fields = graded_fields(columns)
  var (lefts, rights) = findable(columns, fields, candidates)
  pairs = match copies {
    :each_time => candidates.map(pair => some(pair))

    // 100 copies in each list make 10,000 matching pairs, which would pass for as many people.
    :once => {
      left_of = drop_copies(edit lefts, fields, (field, record) => columns[field].left[record])
      right_of = drop_copies(edit rights, fields, (field, record) => columns[field].right[record])
      original_pairs(candidates, left_of, right_of)
    }
  }

  population = Population { lefts, rights, pairs }
  Census {
    left_size: population.lefts.size,
    right_size: population.rights.size,
    is_counted: population.pairs.map(pair => pair is not none),
    others: columns.map(column => count_others(column, population)),
  }
}

// Returns the pair of each candidate's two originals, or none if another candidate counts for that
// pair. The pair itself does if it's a candidate, and otherwise its first copy stands in for it.
fn original_pairs(
  candidates: Set<Pair>,
  left_of: Map<Int, Int>,
  right_of: Map<Int, Int>,
) -> List<Pair?> {
  var stood_in_for = Set<Pair>()
  candidates.map(pair => {
    original = Pair {
      left: left_of.get(pair.left) else pair.left,
      right: right_of.get(pair.right) else pair.right,
    }

    if original == pair { return some(pair) }
    if candidates.has(original) or stood_in_for.has(original) { return none }
    stood_in_for.add(original)
    some(original)
  })
}

// Keeps the first of the records that have the same values. Returns the original of each one that
// was dropped.
fn drop_copies(
  edit records: List<Int>,
  fields: [Int],
  value_of: fn(Int, Int) -> u32?,
) -> Map<Int, Int> {
  var firsts = Map<List<u32?>, Int>(), originals = Map<Int, Int>()
  records.retain(record => {
    first = firsts.get_or_insert(fields.map(field => value_of(field, record)), record)
    if first != record { originals[record] = first }
    first == record
  })

  originals
}

// Returns the positions, in each list, of the records that the search could have found. Only a
// candidate can be a match, so counting the rest would make matches seem rarer than they are.
fn findable(columns: [Column], fields: [Int], candidates: Set<Pair>) -> (List<Int>, List<Int>) {
  // With no candidates, nothing shows what the search needed.
  var is_left = List.filled(columns[0].left.size, candidates.is_empty())
  var is_right = List.filled(columns[0].right.size, candidates.is_empty())
  for pair in candidates {
    is_left[pair.left] = true
    is_right[pair.right] = true
  }

  keys = possible_keys(columns, fields)
  (
    with_a_key(is_left, fields, keys, (field, record) => columns[field].left[record] is not none),
    with_a_key(is_right, fields, keys, (field, record) => columns[field].right[record] is not none),
  )
}

// A field that every candidate is missing has no say in which records count.
fn graded_fields(columns: [Column]) -> List<Int> {
  List
    .filled_by(columns.size, field => field)
    .filter(field => columns[field].findings.any(finding => finding != :missing))
}

// The fields that a candidate agrees on may be what it was found by.
fn possible_keys(columns: [Column], fields: [Int]) -> Set<List<Int>> {
  var keys = Set<List<Int>>(), key = List<Int>()
  for candidate in 0..columns[0].findings.size {
    key.clear()
    for field in fields {
      if columns[field].findings[candidate] is :equal(_) | :close(_) { key.push(field) }
    }

    keys.add(key)
  }

  keys
}

// Returns the records that were found, and those that aren't blank and have all of some key.
fn with_a_key(
  was_found: [Bool],
  fields: [Int],
  keys: Set<List<Int>>,
  has_field: fn(Int, Int) -> Bool,
) -> List<Int> {
  var answers = Map<List<Int>, Bool>()  // Many records have the same fields.
  List.filled_by(was_found.size, record => record).filter(record => {
    if was_found[record] { return true }
    held = fields.filter(field => has_field(field, record))
    answers.get_or_insert_by(held, () => {
      not held.is_empty() and keys.any(key => key.all(field => held.has(field)))
    })
  })
}

// Pairs with the same value are counted exactly, since in long lists they can be too rare for any
// sample to show. The sample only says how the pairs of unlike values are graded.
fn count_others(column: Column, population: Population) -> Others {
  all = count_all_pairs(column, population)
  candidates = count_candidates(column, population)

  scale = F64(all.unlike - candidates.pairs.unlike) / F64(max(column.sample.size, 1))
  var counts = column.sample.counts.map(count => count * scale)
  for value, grade in column.own_grades {
    grades.add(edit counts, grade, F64(all.alike[value] - candidates.pairs.alike[value]))
  }

  Others { counts, scales: scales_by_grade(max(scale, 1.0), candidates) }
}

// Of some pairs that have a field, how many hold each value on both sides, and how many don't.
data PairCounts { alike: List<i128>, unlike: i128 }

fn count_all_pairs(column: Column, population: Population) -> PairCounts {
  on_left = count_by_value(column, column.left, population.lefts)
  on_right = count_by_value(column, column.right, population.rights)
  alike = List.filled_by(on_left.size, value => on_left[value] * on_right[value])
  PairCounts { unlike: on_left.sum() * on_right.sum() - alike.sum(), alike }
}

// Returns how many of these records hold each value.
fn count_by_value(column: Column, values: [u32?], records: [Int]) -> List<i128> {
  var counts = List.filled(column.own_grades.size, i128(0))
  for record in records {
    if values[record] is some(value) { counts[value] += 1 }
  }

  counts
}

// The `equal` candidates are counted in the same pass as the rest, since there may be millions.
data CandidateCounts { pairs: PairCounts, equal: Int, equal_but_unlike: Int }

fn count_candidates(column: Column, population: Population) -> CandidateCounts {
  var pairs = PairCounts { alike: List.filled(column.own_grades.size, i128(0)), unlike: 0 }
  var equal = 0, equal_but_unlike = 0
  for i, counted in population.pairs {
    pair = counted else continue
    a = column.left[pair.left] else continue
    b = column.right[pair.right] else continue
    if a == b { pairs.alike[a] += 1 } else { pairs.unlike += 1 }
    if column.findings[i] is :equal(_) {
      equal += 1
      if a != b { equal_but_unlike += 1 }
    }
  }

  CandidateCounts { pairs, equal, equal_but_unlike }
}

// Each sampled pair stands for `scale` pairs. But `equal` rests on the sample only as far as the
// comparison gives it to unlike values.
fn scales_by_grade(scale: F64, candidates: CandidateCounts) -> ByGrade<F64> {
  share = if candidates.equal == 0 {
    1.0
  } else {
    F64(candidates.equal_but_unlike) / F64(candidates.equal)
  }

  ByGrade { equal: 1.0 + (scale - 1.0) * share, close: scale, different: scale }
}
