// Counts what the weights are learned from: the records that the search could have found, and the
// grades of their pairs that aren't candidates.
import ./comparing { Column, Pair }
import ./grades { ByGrade, Counts }

pub data Census {
  left_size: Size,
  right_size: Size,
  is_counted: List<Bool>,  // There's one for each candidate. It's false if it repeats another.
  others: List<Others>,    // There's one for each field.
}

// How the records of one list are counted if they have the same values.
pub type Copies = once | each_time

// One field's grades, among the pairs that aren't candidates. A grade's `scale` is how many of them
// each one that was seen stands for, so it's 1 if the count is exact.
pub data Others { counts: Counts, scales: ByGrade<F64> }

pub fn of(columns: [Column], candidates: Set<Pair>, copies: Copies) -> Census {
  require not columns.is_empty()

  var pairs = candidates.keys(), is_counted = List.filled(candidates.size, true)
  fields = graded_fields(columns)
  var (lefts, rights) = findable(columns, fields, pairs)

  // 100 copies in each list make 10,000 matching pairs, which would pass for as many people.
  if copies == :once {
    left_of = drop_copies(edit lefts, fields, (field, record) => columns[field].left[record])
    right_of = drop_copies(edit rights, fields, (field, record) => columns[field].right[record])

    // Each pair becomes that of its records' originals, which is counted once.
    var added = Set<Pair>()
    for i, edit pair in pairs {
      original = Pair {
        left: left_of.get(pair.left) else pair.left,
        right: right_of.get(pair.right) else pair.right,
      }

      is_counted[i] = original == pair or (not candidates.has(original) and added.add(original))
      pair = original
    }
  }

  Census {
    left_size: lefts.size,
    right_size: rights.size,
    others: columns.map(column => count_others(column, lefts, rights, pairs, is_counted)),
    is_counted,
  }
}

// Keeps the first of the records that have the same values. Returns the original of each one that
// was dropped.
fn drop_copies(
  edit records: List<Int>,
  fields: [Int],
  value_of: fn(Int, Int) -> u32?,
) -> Map<Int, Int> {
  var firsts = Map<List<u32?>, Int>(), originals = Map<Int, Int>()
  records.retain(record => {
    first = firsts.get_or_insert(fields.map(field => value_of(field, record)), record)
    if first != record { originals[record] = first }
    first == record
  })

  originals
}

// Returns the positions, in each list, of the records that the search could have found. Only a
// candidate can be a match, so counting the rest would make matches seem rarer than they are.
fn findable(columns: [Column], fields: [Int], candidates: [Pair]) -> (List<Int>, List<Int>) {
  // With no candidates, nothing shows what the search needed.
  var is_left = List.filled(columns[0].left.size, candidates.is_empty())
  var is_right = List.filled(columns[0].right.size, candidates.is_empty())
  for pair in candidates {
    is_left[pair.left] = true
    is_right[pair.right] = true
  }

  keys = possible_keys(columns, fields)
  (
    with_a_key(is_left, fields, keys, (field, record) => columns[field].left[record] is not none),
    with_a_key(is_right, fields, keys, (field, record) => columns[field].right[record] is not none),
  )
}

// A field that every candidate is missing has no say in which records count.
fn graded_fields(columns: [Column]) -> List<Int> {
  List
    .filled_by(columns.size, field => field)
    .filter(field => columns[field].findings.any(finding => finding != :missing))
}

// The fields that a candidate agrees on may be what it was found by.
fn possible_keys(columns: [Column], fields: [Int]) -> Set<List<Int>> {
  var keys = Set<List<Int>>(), key = List<Int>()
  for candidate in 0..columns[0].findings.size {
    key.clear()
    for field in fields {
      if columns[field].findings[candidate] is :equal(_) | :close(_) { key.push(field) }
    }

    keys.add(key)
  }

  keys
}

// Returns the records that were found, and those that aren't blank and have all of some key.
fn with_a_key(
  was_found: [Bool],
  fields: [Int],
  keys: Set<List<Int>>,
  has_field: fn(Int, Int) -> Bool,
) -> List<Int> {
  var answers = Map<List<Int>, Bool>()  // Many records have the same fields.
  List.filled_by(was_found.size, record => record).filter(record => {
    if was_found[record] { return true }
    held = fields.filter(field => has_field(field, record))
    answers.get_or_insert_by(held, () => {
      not held.is_empty() and keys.any(key => key.all(field => held.has(field)))
    })
  })
}

// Pairs with the same value are counted exactly, since in long lists they can be too rare for any
// sample to show. The sample only says how the pairs of unlike values are graded.
pub fn count_others(
  column: Column,
  lefts: [Int],
  rights: [Int],
  candidates: [Pair],
  is_counted: [Bool],
) -> Others {
  on_left = holders(column, column.left, lefts)
  on_right = holders(column, column.right, rights)
  var alike = List.filled_by(on_left.size, value => on_left[value] * on_right[value])
  var unlike = on_left.sum() * on_right.sum() - alike.sum()
  var equal_pairs = 0, equal_but_unlike = 0
  for i, pair in candidates {
    if not is_counted[i] { continue }
    a = column.left[pair.left] else continue
    b = column.right[pair.right] else continue
    if a == b { alike[a] -= 1 } else { unlike -= 1 }
    if column.findings[i] is :equal(_) {
      equal_pairs += 1
      if a != b { equal_but_unlike += 1 }
    }
  }

  scale = F64(unlike) / F64(max(column.sample.size, 1))
  var counts = column.sample.counts.map(count => count * scale)
  for value, pairs in alike {
    grades.add(edit counts, column.own_grades[value], F64(pairs))
  }

  // `equal` rests on the sample only as far as the comparison gives it to unlike values.
  sampled = max(scale, 1.0)
  share = if equal_pairs == 0 { 1.0 } else { F64(equal_but_unlike) / F64(equal_pairs) }
  equal = 1.0 + (sampled - 1.0) * share
  Others { counts, scales: ByGrade { equal, close: sampled, different: sampled } }
}

// Returns how many of these records hold each value.
fn holders(column: Column, values: [u32?], records: [Int]) -> List<i128> {
  var counts = List.filled(column.own_grades.size, i128(0))
  for record in records {
    if values[record] is some(value) { counts[value] += 1 }
  }

  counts
}
