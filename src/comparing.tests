import /tests/helpers { by_name_or_initial, pairs, within_one }

test "each candidate is graded, and an agreement says how common its values are" {
  left: List<Int?> = [10, 10, 20, none]
  right: List<Int?> = [10, 11, 20, none]
  candidates = pairs([(0, 0), (2, 2), (1, 1), (0, 2), (3, 0), (0, 3), (3, 3)])
  column = compare("year", left, right, candidates, 100, within_one)
  expect column.findings
    == [:equal(3), :equal(2), :close(4), :different, :missing, :missing, :missing]
}

test "a comparison may call two unlike values equal, or say that they're missing" {
  left: List<Int?> = [1, 1]
  right: List<Int?> = [2]
  expect compare("n", left, right, pairs([(0, 0)]), 9, (_, _) => :equal).findings == [:equal(3)]

  unknown = compare("n", left, right, pairs([(0, 0)]), 9, (_, _) => :missing)
  expect unknown.findings == [:missing] and unknown.sample.counts == grades.no_counts
}

fn one_later(a: Int, b: Int) -> Grade {
  if b == a + 1 { :close } else { :different }
}

test "a comparison gets the left value first, for a candidate and for any other pair" {
  left: List<Int?> = [10, 10, 10]
  right: List<Int?> = [11]

  // A sample of 3 visits every pair, and one of 2 is drawn at random.
  sample_size = each(2, 3)
  expect compare("year", left, right, pairs([(0, 0)]), sample_size, one_later).findings
    == [:close(4)]
  expect compare("year", left, right, pairs([]), sample_size, one_later).sample.counts
    == Counts { equal: 0.0, close: F64(sample_size), different: 0.0 }
}

test "a blank has no number, and a value that's only missing against itself has one" {
  names: List<Int?> = [-1, 0, 7]
  column = compare("name", names, names, pairs([]), 4, by_name_or_initial)
  expect column.left == [none, 1, 2] and column.right == column.left
}

test "where each record has its own placeholder, finding them takes at most two calls a record" {
  values: List<Int?> = List.filled_by(2000, i => some(if i % 100 == 99 { i } else { -1 - i }))
  var calls = 0
  column = compare("name", values[..1000], values[1000..], pairs([]), 100, (a, b) => {
    calls += 1
    by_name_or_initial(a, b)
  })

  expect present(column.left).size == 10 and present(column.right).size == 10
  expect column.sample
    == Sample { counts: Counts { equal: 0.0, close: 0.0, different: 100.0 }, size: 100 }
  expect calls <= 100 + 2 * values.size
}

test "a random sample reaches every record of both lists, and pairs them evenly" {
  (left_size, right_size) = each((200, 2000), (2000, 200))

  // The positions have gaps, as they do where records lack the field.
  lefts = List.filled_by(left_size, i => 2 * i)
  rights = List.filled_by(right_size, i => 3 * i)
  var drawn = List<Pair>()
  visit_sample(lefts, rights, pairs([]), 40_000, pair => drawn.push(pair))
  expect drawn.size == 40_000
  expect Set.of(drawn.map(pair => pair.left)) == Set.of(lefts)
  expect Set.of(drawn.map(pair => pair.right)) == Set.of(rights)

  // Each quarter of one list should meet each quarter of the other 2,500 times, give or take 48.
  var meetings = Map<(Int, Int), Int>()
  for pair in drawn {
    meetings.increment((pair.left / 2 * 4 / left_size, pair.right / 3 * 4 / right_size))
  }

  expect meetings.size == 16 and meetings.all((_, count) => (count - 2500).abs() < 200)
}
