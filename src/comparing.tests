import ./census { Others }
import ./grades { ByGrade }
import /tests/helpers { by_name_or_initial, within_one }

fn pairs(positions: [(Int, Int)]) -> Set<Pair> {
  Set.of(positions.map(((left, right)) => Pair { left, right }))
}

// What the census makes of all of a column, given the candidates that it was compared with.
fn Column.others(self, candidates: [(Int, Int)] = []) -> Others {
  (lefts, rights) = (List.filled_by(@left.size, i => i), List.filled_by(@right.size, i => i))
  census.count_others(self, lefts, rights, pairs(candidates).keys(), @findings.map(_ => true))
}

fn exact(counts: Counts) -> Others { Others { counts, scales: counts.map(_ => 1.0) } }

test "each candidate is graded, and an agreement says how common its values are" {
  left: List<Int?> = [10, 10, 20, none]
  right: List<Int?> = [10, 11, 20, none]
  candidates = pairs([(0, 0), (2, 2), (1, 1), (0, 2), (3, 0), (0, 3), (3, 3)])
  column = compare("year", left, right, candidates, 100, within_one)
  expect column.findings
    == [:equal(3), :equal(2), :close(4), :different, :missing, :missing, :missing]
}

test "a comparison may call two unlike values equal, or say that they're missing" {
  left: List<Int?> = [1, 1]
  right: List<Int?> = [2]
  expect compare("n", left, right, pairs([(0, 0)]), 9, (_, _) => :equal).findings == [:equal(3)]

  unknown = compare("n", left, right, pairs([(0, 0)]), 9, (_, _) => :missing)
  expect unknown.findings == [:missing] and unknown.others([(0, 0)]).counts == grades.no_counts
}

fn one_later(a: Int, b: Int) -> Grade {
  if b == a + 1 { :close } else { :different }
}

test "a comparison gets the left value first, for a candidate and for any other pair" {
  left: List<Int?> = [10, 10, 10]
  right: List<Int?> = [11]

  // A sample of 3 visits every pair, and one of 2 is drawn at random.
  sample_size = each(2, 3)
  expect compare("year", left, right, pairs([(0, 0)]), sample_size, one_later).findings
    == [:close(4)]
  expect compare("year", left, right, pairs([]), sample_size, one_later).sample.counts
    == Counts { equal: 0.0, close: F64(sample_size), different: 0.0 }
}

test "in short lists, every pair that isn't a candidate is counted once" {
  left: List<Int?> = [10, 10, 20, none]
  right: List<Int?> = [10, 11, none]
  others = compare("year", left, right, pairs([(0, 0)]), 6, within_one).others([(0, 0)])
  expect others == exact(Counts { equal: 1.0, close: 2.0, different: 2.0 })
}

test "in long lists, a sample estimates the counts, even of a field that few records have" {
  // 1,000 records have the field, and 100 of those hold each digit.
  values: List<Int?> =
    List.filled_by(100_000, i => if i % 100 == 0 { some(i / 100 % 10) } else { none })
  others = compare("digit", values, values, pairs([]), 20_000, within_one).others()
  expect (others.scales.close - 50.0).abs() < 0.5
  expect others.counts.equal == 100_000.0
  expect (others.counts.close - 180_000.0).abs() < 8_000.0
}

test "`equal` rests on the sample only as far as the candidates are equal on unlike values" {
  values: List<Int?> = List.filled_by(100, i => some(i))
  (unlike, share) = each((0, 0.0), (1, 0.25), (4, 1.0))
  candidates = List.filled_by(4, i => (2 * i, if i < unlike { 2 * i + 1 } else { 2 * i }))
  column = compare("code", values, values, pairs(candidates), 50, (a, b) => {
    if a / 2 == b / 2 { :equal } else { :different }
  })

  scales = column.others(candidates).scales
  expect scales.different > 190.0 and scales.equal == 1.0 + (scales.different - 1.0) * share
}

test "a value that's only missing against itself stays in the sample, and a blank doesn't" {
  names: List<Int?> = [-1, 0, 7]
  expect compare("name", names, names, pairs([]), 4, by_name_or_initial).others()
    == exact(Counts { equal: 1.0, close: 1.0, different: 1.0 })
}

test "a value that's only missing on one side stays in the sample on the other" {
  values: List<Int?> = [0, 7]
  is_missing_on_left = each(true, false)
  column = compare("code", values, values, pairs([]), 2, (a, b) => {
    if (if is_missing_on_left { a } else { b }) == 0 { :missing } else { within_one(a, b) }
  })

  expect column.others() == exact(Counts { equal: 1.0, close: 0.0, different: 1.0 })
}

test "a comparison that grades every value missing against itself still gets a sample" {
  values: List<Int?> = [1, 2]
  column = compare("code", values, values, pairs([]), 4, (a, b) => if a == b {
    :missing
  } else {
    :different
  })

  expect column.others().counts.different == 2.0
}

test "where each record has its own placeholder, finding them takes at most two calls a record" {
  values: List<Int?> = List.filled_by(2000, i => some(if i % 100 == 99 { i } else { -1 - i }))
  var calls = 0
  column = compare("name", values[..1000], values[1000..], pairs([]), 100, (a, b) => {
    calls += 1
    by_name_or_initial(a, b)
  })

  expect column.others() == exact(Counts { equal: 0.0, close: 0.0, different: 100.0 })
  expect calls <= 100 + 2 * values.size
}

test "a random sample reaches every record of both lists, and pairs them evenly" {
  (left_size, right_size) = each((200, 2000), (2000, 200))

  // The positions have gaps, as they do where records lack the field.
  lefts = List.filled_by(left_size, i => 2 * i)
  rights = List.filled_by(right_size, i => 3 * i)
  var drawn = List<Pair>()
  visit_sample(lefts, rights, pairs([]), 40_000, pair => drawn.push(pair))
  expect drawn.size == 40_000
  expect Set.of(drawn.map(pair => pair.left)) == Set.of(lefts)
  expect Set.of(drawn.map(pair => pair.right)) == Set.of(rights)

  // Each quarter of one list should meet each quarter of the other 2,500 times, give or take 48.
  var meetings = Map<(Int, Int), Int>()
  for pair in drawn {
    meetings.increment((pair.left / 2 * 4 / left_size, pair.right / 3 * 4 / right_size))
  }

  expect meetings.size == 16 and meetings.all((_, count) => (count - 2500).abs() < 200)
}

test "a random sample leaves out the candidates, and still estimates the other pairs" {
  // The 2,500 pairs that are equal are all candidates, and the other 2,500 differ.
  left: List<Int?> = List.filled_by(100, i => some(i / 50 * 10))
  right: List<Int?> = List.filled(50, some(0))
  candidates = List.filled_by(2500, i => (i / 50, i % 50))
  column = compare("code", left, right, pairs(candidates), 2000, within_one)
  expect column.sample.size == 2000
  expect column.others(candidates).counts == Counts { equal: 0.0, close: 0.0, different: 2500.0 }
}

type Few = Int where 0 <= it <= 5
type Values = List<Few?> where it.size <= 8
type SampleSize = Size where 1 <= it <= 70

test "the sample is as large as it may be, and stands for just the pairs that aren't candidates" (
  left: Values,
  right: Values,
  is_candidate: [Bool; 64],
  sample_size: SampleSize,
) {
  var candidates = List<(Int, Int)>(), alike = 0, unlike = 0
  for i, a in left {
    for j, b in right {
      if is_candidate[8 * i + j] {
        candidates.push((i, j))
      } else if a is not none and b is not none {
        if a == b { alike += 1 } else { unlike += 1 }
      }
    }
  }

  var calls = 0, unlike_calls = 0
  column = compare("n", left, right, pairs(candidates), sample_size, (a, b) => {
    calls += 1
    if a != b { unlike_calls += 1 }
    within_one(a, b)
  })

  // The other calls are for the candidates, and for each value against itself.
  sampled = calls - column.findings.count(each => each != :missing) - column.own_grades.size
  expect sampled == min(sample_size, alike + unlike)

  unlike_sampled = unlike_calls - column.findings.count(each => each is :close(_) | :different)
  others = column.others(candidates)
  expect others.counts.equal == F64(alike)
  expect others.scales.different == max(F64(unlike) / F64(max(unlike_sampled, 1)), 1.0)

  stood_for = if unlike_sampled == 0 { 0 } else { unlike }
  expect (others.counts.close + others.counts.different - F64(stood_for)).abs() < 1e-9
}
