// Counts what the weights are learned from: the records, and the grades of the pairs that aren't
// candidates.
import ./comparing { Column, Pair }
import ./grades { ByGrade, Counts }

pub data Census {
  left_size: Size,
  right_size: Size,
  others: List<Others>,  // There's one for each field.
}

// One field's grades, among the pairs that aren't candidates. A grade's `scale` is how many of them
// each one that was seen stands for, so it's 1 if the count is exact.
pub data Others { counts: Counts, scales: ByGrade<F64> }

pub fn of(columns: [Column], candidates: Set<Pair>) -> Census {
  require not columns.is_empty()

  pairs = candidates.keys()
  Census {
    left_size: columns[0].left.size,
    right_size: columns[0].right.size,
    others: columns.map(column => count_others(column, pairs)),
  }
}

// Pairs with the same value are counted exactly, since in long lists they can be too rare for any
// sample to show. The sample only says how the pairs of unlike values are graded.
fn count_others(column: Column, candidates: [Pair]) -> Others {
  (lefts, rights) = (holders(column, column.left), holders(column, column.right))
  var alike = List.filled_by(lefts.size, value => lefts[value] * rights[value])
  var unlike = lefts.sum() * rights.sum() - alike.sum()
  for pair in candidates {
    a = column.left[pair.left] else continue
    b = column.right[pair.right] else continue
    if a == b { alike[a] -= 1 } else { unlike -= 1 }
  }

  scale = F64(unlike) / F64(max(column.sample.size, 1))
  var counts = column.sample.counts.map(count => count * scale)
  for value, pairs in alike {
    grades.add(edit counts, column.own_grades[value], F64(pairs))
  }

  // `equal` rests on the sample only as far as the comparison gives it to unlike values.
  sampled = max(scale, 1.0)
  equal = 1.0 + (sampled - 1.0) * unlike_share_of_equal(column, candidates)
  Others { counts, scales: ByGrade { equal, close: sampled, different: sampled } }
}

// Returns how many of a list's records hold each value.
fn holders(column: Column, values: [u32?]) -> List<i128> {
  var counts = List.filled(column.own_grades.size, i128(0))
  for held in values {
    if held is some(value) { counts[value] += 1 }
  }

  counts
}

fn unlike_share_of_equal(column: Column, candidates: [Pair]) -> F64 {
  var equal = 0, unlike = 0
  for i, pair in candidates {
    if column.findings[i] is not :equal(_) { continue }
    equal += 1
    if column.left[pair.left] != column.right[pair.right] { unlike += 1 }
  }

  if equal == 0 { 1.0 } else { F64(unlike) / F64(equal) }
}
