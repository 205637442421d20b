import /tests/helpers { all_pairs, by_name_or_initial, pairs, within_one }
import ./comparing { compare }

// What the census makes of all of a column, given the candidates that it was compared with.
fn Column.others(self, candidates: [(Int, Int)] = []) -> Others {
  count_others(self, Population {
    lefts: List.filled_by(@left.size, i => i),
    rights: List.filled_by(@right.size, i => i),
    pairs: pairs(candidates).map(pair => some(pair)),
  })
}

fn exact(counts: Counts) -> Others { Others { counts, scales: counts.map(_ => 1.0) } }

test "a pair of originals counts once, as itself if it's a candidate, or else as its first copy" {
  // Left records 1 and 2 are copies of 0.
  left_of = Map.of_pairs([(1, 0), (2, 0)])
  expect original_pairs(pairs([(1, 5), (0, 5), (2, 6), (1, 6)]), left_of, Map())
    == [none, Pair { left: 0, right: 5 }, Pair { left: 0, right: 6 }, none]
}

test "in short lists, every pair that isn't a candidate is counted once" {
  left: List<Int?> = [10, 10, 20, none]
  right: List<Int?> = [10, 11, none]
  others = compare("year", left, right, pairs([(0, 0)]), 6, within_one).others([(0, 0)])
  expect others == exact(Counts { equal: 1.0, close: 2.0, different: 2.0 })
}

test "in long lists, a sample estimates the counts, even of a field that few records have" {
  // 1,000 records have the field, and 100 of those hold each digit.
  values: List<Int?> =
    List.filled_by(100_000, i => if i % 100 == 0 { some(i / 100 % 10) } else { none })
  others = compare("digit", values, values, pairs([]), 20_000, within_one).others()
  expect (others.scales.close - 50.0).abs() < 0.5
  expect others.counts.equal == 100_000.0
  expect (others.counts.close - 180_000.0).abs() < 8_000.0
}

test "`equal` rests on the sample only as far as the candidates are equal on unlike values" {
  values: List<Int?> = List.filled_by(100, i => some(i))
  (unlike, share) = each((0, 0.0), (1, 0.25), (4, 1.0))
  candidates = List.filled_by(4, i => (2 * i, if i < unlike { 2 * i + 1 } else { 2 * i }))
  column = compare("code", values, values, pairs(candidates), 50, (a, b) => {
    if a / 2 == b / 2 { :equal } else { :different }
  })

  scales = column.others(candidates).scales
  expect scales.different > 190.0 and scales.equal == 1.0 + (scales.different - 1.0) * share
}

test "a value that's only missing against itself stays in the sample, and a blank doesn't" {
  names: List<Int?> = [-1, 0, 7]
  expect compare("name", names, names, pairs([]), 4, by_name_or_initial).others()
    == exact(Counts { equal: 1.0, close: 1.0, different: 1.0 })
}

test "a value that's only missing on one side stays in the sample on the other" {
  values: List<Int?> = [0, 7]
  is_missing_on_left = each(true, false)
  column = compare("code", values, values, pairs([]), 2, (a, b) => {
    if (if is_missing_on_left { a } else { b }) == 0 { :missing } else { within_one(a, b) }
  })

  expect column.others() == exact(Counts { equal: 1.0, close: 0.0, different: 1.0 })
}

test "a comparison that grades every value missing against itself still gets a sample" {
  values: List<Int?> = [1, 2]
  column = compare("code", values, values, pairs([]), 4, (a, b) => if a == b {
    :missing
  } else {
    :different
  })

  expect column.others().counts.different == 2.0
}

test "pairs that the comparison grades missing aren't counted" {
  left: List<Int?> = [1, 1]
  right: List<Int?> = [2]
  column = compare("n", left, right, pairs([(0, 0)]), 9, (_, _) => :missing)
  expect column.others([(0, 0)]).counts == grades.no_counts
}

test "a random sample leaves out the candidates, and still estimates the other pairs" {
  // The 2,500 pairs that are equal are all candidates, and the other 2,500 differ.
  left: List<Int?> = List.filled_by(100, i => some(i / 50 * 10))
  right: List<Int?> = List.filled(50, some(0))
  candidates = all_pairs(50, 50).map(pair => (pair.left, pair.right))
  column = compare("code", left, right, pairs(candidates), 2000, within_one)
  expect column.sample.size == 2000
  expect column.others(candidates).counts == Counts { equal: 0.0, close: 0.0, different: 2500.0 }
}

type Few = Int where 0 <= it <= 5
type Values = List<Few?> where it.size <= 8
type SampleSize = Size where 1 <= it <= 70

test "the sample is as large as it may be, and stands for just the pairs that aren't candidates" (
  left: Values,
  right: Values,
  is_candidate: [Bool; 64],
  sample_size: SampleSize,
) {
  var candidates = List<(Int, Int)>(), alike = 0, unlike = 0
  for i, a in left {
    for j, b in right {
      if is_candidate[8 * i + j] {
        candidates.push((i, j))
      } else if a is not none and b is not none {
        if a == b { alike += 1 } else { unlike += 1 }
      }
    }
  }

  var calls = 0, unlike_calls = 0
  column = compare("n", left, right, pairs(candidates), sample_size, (a, b) => {
    calls += 1
    if a != b { unlike_calls += 1 }
    within_one(a, b)
  })

  // The other calls are for the candidates, and for each value against itself.
  sampled = calls - column.findings.count(each => each != :missing) - column.own_grades.size
  expect sampled == min(sample_size, alike + unlike)

  unlike_sampled = unlike_calls - column.findings.count(each => each is :close(_) | :different)
  others = column.others(candidates)
  expect others.counts.equal == F64(alike)
  expect others.scales.different == max(F64(unlike) / F64(max(unlike_sampled, 1)), 1.0)

  stood_for = if unlike_sampled == 0 { 0 } else { unlike }
  expect (others.counts.close + others.counts.different - F64(stood_for)).abs() < 1e-9
}
