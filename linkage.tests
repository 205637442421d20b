import ./tests/helpers { all_pairs, within_one }

// Each of a record's three fields is a number, or missing.
type Record = [Int?; 3]

fn linked(
  left: [Record],
  right: [Record],
  candidates: [Pair],
  options: Options = Options {},
) -> Linkage {
  var linker = Linker.new(left, right, candidates)
  for i in 0..3 {
    linker.compare("field {i}", record => record[i], record => record[i], within_one)
  }

  linker.link(options)
}

const twenty: List<Record> = List.filled_by(20, i => [some(i * 10), some(i * 20), some(i * 30)])

expect exactly("emma", "emma") == :equal
expect exactly("emma", "Emma") == :different

test "a list is linked with its own copy" {
  linkage = linked(twenty, twenty, all_pairs(20, 20))
  expect linkage.model.fields.map(field => field.name) == ["field 0", "field 1", "field 2"]
  for decision in linkage.decisions {
    expect decision.verdict
      == if decision.pair.left == decision.pair.right { :match } else { :nonmatch }
  }
}

test "records that agree on the only field go to review" {
  var linker = Linker.new(twenty, twenty, List.filled_by(20, i => Pair { left: i, right: i }))
  linker.compare("code", record => record[0], record => record[0], exactly)
  expect linker.link().with_verdict(:review).size == 20
}

// One value is common, so by the first guess the rare one would be 99% likely.
test "one field alone makes no match, however rare the value" {
  left = List.filled_by(2000, i => if i < 40 { 0 } else { i })
  right = List.filled_by(2000, i => if i < 40 { 0 } else { i + 1959 })
  candidates = all_pairs(40, 40) + [Pair { left: 1999, right: 40 }]
  var linker = Linker.new(left, right, candidates)
  linker.compare("code", a => some(a), b => some(b), exactly)
  linkage = linker.link()
  rare = linkage.decisions[1600]
  expect linkage.model.probability(rare.score) > 0.95 and rare.verdict == :review
}

type FieldKind = unique | blank | always_equal | always_different
type FieldKinds = List<FieldKind> where it.size <= 4
type ListSize = Size where 2 <= it <= 30

test "a record with a unique code is never a nonmatch for its own copy, whatever else is compared" (
  size: ListSize,
  other_fields: FieldKinds,
  tries_every_pair: Bool,
) {
  codes = List.filled_by(size, i => i)
  candidates = all_pairs(size, size).filter(pair => tries_every_pair or pair.left == pair.right)
  var linker = Linker.new(codes, codes, candidates)
  linker.compare("code", a => some(a), b => some(b), exactly)
  for i, kind in other_fields {
    linker.compare(
      "field {i}",
      a => some(a),
      b => some(b),
      (a, b) => match kind {
        :unique => exactly(a, b)
        :blank => :missing
        :always_equal => :equal
        :always_different => :different
      },
    )
  }

  for decision in linker.link().decisions {
    expect decision.verdict
      != if decision.pair.left == decision.pair.right { :nonmatch } else { :match }
  }
}

test "a pair that's given twice gets one verdict, and counts once" {
  once = all_pairs(20, 20)
  expect linked(twenty, twenty, once + once[..30]) == linked(twenty, twenty, once)
}

test "the decisions with one verdict are listed best first" {
  var right = copy twenty
  right[0][1] = none
  matches = linked(twenty, right, all_pairs(20, 20)).with_verdict(:match)
  expect matches.size == 20 and matches[19].pair == Pair { left: 0, right: 0 }
}

test "a decision is explained a field at a time" {
  var right = copy twenty
  right[0] = [some(0), none, some(1)]
  linkage = linked(twenty, right, all_pairs(20, 20))
  expect linkage.explain(linkage.decisions[0]).lines() == [
    "field 0   +9.54  equal, shared by 2 records",
    "field 1    0.00  missing",
    "field 2   +5.63  close, shared by 2 records",
    "score    +15.17  match, 99.948% likely",
  ]

  against = linkage.explain(linkage.decisions[1]).lines()
  expect against.size == 4 and against.all(line => line.contains(" -"))
  expect against[0].ends_with("  different") and against[3].ends_with("  nonmatch, 0.000% likely")
}

// With the imagined pairs, m is about 22 / 22.5 and u is about 0.5 / 381.
test "the table of weights leaves out grades that were never given" {
  table = linked(twenty, twenty, all_pairs(20, 20)).weight_table()
  expect table.lines().size == 7
  expect table.lines()[..3] == [
    "field    grade      among matches  by chance  weight",
    "field 0  equal            97.777%     0.131%   +9.54",
    "field 0  different         2.223%    99.869%   -5.49",
  ]
}

// With the imagined pairs, field 0's m is about 19, 3.5 and 0.5 in 23, and field 1's 21, 1.5 and
// 0.5.
test "the table of weights has each field's own rates and weight in the row for each grade" {
  var right = copy twenty
  for i in 0..3 { right[i][0] = some(i * 10 + 1) }
  right[3][1] = some(61)
  right[4][2] = some(5)
  expect linked(twenty, right, all_pairs(20, 20)).weight_table().lines()[1..7] == [
    "field 0  equal            82.606%     0.131%   +9.30",
    "field 0  close            15.217%     0.131%   +6.86",
    "field 0  different         2.177%    99.738%   -5.52",
    "field 1  equal            91.302%     0.131%   +9.44",
    "field 1  close             6.522%     0.131%   +5.64",
    "field 1  different         2.177%    99.738%   -5.52",
  ]
}

test "an explanation counts the holders of a value in both lists" {
  var right = copy twenty
  for i in 1..=3 { right[i][0] = some(0) }
  linkage = linked(twenty, right, all_pairs(20, 20))
  expect linkage.explain(linkage.decisions[0]).lines()[0].ends_with("equal, shared by 5 records")
}

test "the table of weights keeps a grade that hardly ever occurs by chance" {
  numbers = List.filled_by(400, i => i)
  var linker = Linker.new(numbers, numbers, numbers.map(i => Pair { left: i, right: i }))
  for name in ["a", "b", "c"] { linker.compare(name, a => some(a), b => some(b), exactly) }
  row = linker.link().weight_table().lines()[1].words().list()
  expect row[..2] == ["a", "equal"] and row[3] == "0.000%"
}

test "the options move the thresholds, and leave the scores alone" {
  usual = linked(twenty, twenty, all_pairs(20, 20))
  wary = linked(twenty, twenty, all_pairs(20, 20), Options {
    review_from: 1e-12,
    match_from: 1.0 - 1e-12,
  })

  expect wary.with_verdict(:review).size == 400
  expect wary.decisions.map(each => each.score) == usual.decisions.map(each => each.score)
  expect (usual.model.probability(usual.model.thresholds.match_from) - 0.95).abs() < 0.001
  expect (usual.model.probability(usual.model.thresholds.review_from) - 0.05).abs() < 0.001
}

test "a field that one list never has changes no score and no verdict" {
  var linker = Linker.new(twenty, twenty, all_pairs(20, 20))
  for i in 0..3 {
    linker.compare("field {i}", record => record[i], record => record[i], exactly)
  }

  before = linker.link().decisions.map(each => (each.score, each.verdict))
  linker.compare("absent", record => record[0], _ => none, exactly)
  expect linker.link().decisions.map(each => (each.score, each.verdict)) == before
}

test "records that are all blank settle at once, and none of them match" {
  blank: List<Record> = List.filled(44, [none, none, none])
  linkage = linked(blank, blank[..41], all_pairs(44, 41), Options { max_rounds: 2 })
  expect linkage.with_verdict(:nonmatch).size == 44 * 41
}

test "no candidates give no decisions" {
  size = each(0, 20)
  expect linked(twenty[..size], twenty, []).decisions.is_empty()
}

test "a candidate outside the lists is refused" {
  (left, right) = each((-1, 0), (0, -1), (20, 0), (0, 5))
  expect linked(twenty, twenty[..5], [Pair { left, right }]) fails :no_such_record(_)
}

test "there has to be a field, and none may be compared twice" {
  var linker = Linker.new(twenty, twenty, [])
  expect linker.link() fails :no_fields
  linker.compare("code", record => record[0], record => record[0], exactly)
  expect linker.compare(
    "code",
    record => record[0],
    record => record[0],
    exactly,
  ) fails :repeated_field("code")
}

test "weights that haven't settled give no verdicts" {
  expect linked(twenty, twenty, all_pairs(20, 20), Options { max_rounds: 1 }) fails :not_settled(1)
}

// A generated test found these lists. When `different` was only capped as the pairs were scored,
// the estimate went round in circles on them for over 10,000 rounds.
test "the weights settle where the likeliest matches differ on a field more than chance pairs do" {
  left = records("-22 -00 -20 -30 -01 -31 --- -01 -22 --- 001 --- -30 5-- 032 -22")
  right = records("--- --- -30 --- -30 -30 -30 -30 -30 -30 -30 -30 530 530 530 530")
  expect linked(left, right, all_pairs(16, 16), Options {
    max_rounds: 500,
    max_matches: 256,
  }) succeeds
}

// Each word is a record, with a digit or a dash for each field.
fn records(text: Str) -> List<Record> {
  text.words().map(word => [word[0..1].to_int(), word[1..2].to_int(), word[2..3].to_int()])
}

test "lists that are full of duplicates can be linked by raising max_matches" {
  thrice = twenty + twenty + twenty
  pairs = all_pairs(60, 60)
  expect linked(thrice, thrice, pairs) fails :too_many_matches(180)
  expect linked(thrice, thrice, pairs, Options { max_matches: 179 }) fails :too_many_matches(180)
  expect linked(thrice, thrice, pairs, Options { max_matches: 180 }).with_verdict(:match).size
    == 180
}

test "by default there may be as many matches as both lists have records, whichever is longer" {
  // Each record of a shorter list has four matches, so 12 of them make 48, and 13 make 52.
  long = twenty[..9].flat_map(record => List.filled(4, record))
  at_the_limit = twenty[..9] + twenty[..3]
  over_it = twenty[..9] + twenty[..4]
  is_left_longer = each(true, false)
  expect linked_either_way(long, at_the_limit, is_left_longer).with_verdict(:match).size == 36 + 12
  expect linked_either_way(long, over_it, is_left_longer) fails :too_many_matches(52)
}

fn linked_either_way(a: [Record], b: [Record], is_a_left: Bool) -> Linkage {
  (left, right) = if is_a_left { (a, b) } else { (b, a) }
  linked(left, right, all_pairs(left.size, right.size))
}

test "a comparison is run on as many other pairs as sample_size allows" {
  (sample_size, others) = each((1, 1), (50, 50), (399, 399), (400, 400), (401, 400))
  var linker = Linker.new(twenty, twenty, []), calls = 0
  linker.compare(
    "code",
    record => record[0],
    record => record[0],
    (a, b) => {
      calls += 1
      exactly(a, b)
    },
    sample_size,
  )

  expect calls == others + 20  // Each value is also graded against itself.
}

test "where every pair is a candidate, a small sample loses no matches" {
  var linker = Linker.new(twenty, twenty, all_pairs(20, 20))
  for i in 0..3 {
    linker.compare("field {i}", record => record[i], record => record[i], within_one, 1)
  }

  expect linker.link().with_verdict(:match).size == 20
  expect linker.link() == linked(twenty, twenty, all_pairs(20, 20))
}

test "by default the sample is 200,000 pairs" {
  numbers = List.filled_by(500, i => i)
  var linker = Linker.new(numbers, numbers, []), calls = 0
  linker.compare(
    "number",
    a => some(a),
    b => some(b),
    (a, b) => {
      calls += 1
      exactly(a, b)
    },
  )

  expect calls == 200_000 + 500  // Each value is also graded against itself.
}

test "the same input gives the same result, even where the sample is random" {
  numbers = List.filled_by(100, i => i)
  results = List.filled_by(2, _ => {
    var linker = Linker.new(numbers, numbers, numbers.map(i => Pair { left: i, right: i }))
    for divisor in [7, 11, 13] {
      linker.compare("{divisor}", a => some(a % divisor), b => some(b % divisor), exactly, 500)
    }

    linker.link()
  })

  expect results[0] == results[1]
}

test "each problem says what went wrong" {
  expect "{Problem.no_such_record(Pair { left: 3, right: -1 })}"
    == "the candidate (3, -1) is outside the lists"
  expect "{Problem.repeated_field("year")}" == "the field year has already been compared"
  expect "{Problem.too_few_names}" == "a group needs the names of at least two fields"
  expect "{Problem.no_such_field("town")}" == "the field town hasn't been compared"
  expect "{Problem.already_grouped("street")}"
    == "the field street is given twice, or is already in a group"
  expect "{Problem.no_fields}" == "no field has been compared"
  expect "{Problem.not_settled(7)}" == "the weights hadn't settled after max_rounds, which is 7"
  expect "{Problem.too_many_matches(52)}"
    == "52 pairs would match, which is more than max_matches. Two fields may say the same thing, "
      + "as a postcode and a town do. If so, declare them a group"
  expect "{Problem.equal_pairs_rejected(EqualPairs { count: 161, rejected: 159 })}"
    == "159 of the 161 candidates that are equal on every field would be rejected. "
      + "Compare whatever picked the candidates too, or turn off check_equal_pairs"
}

// With so few values, generated records often agree.
type Few = Int where 0 <= it <= 5

test "the rules hold for any lists and candidates" (
  left: List<[Few?; 3]>,
  right: List<[Few?; 3]>,
  dropped: List<u8>,
) {
  var candidates = all_pairs(left.size, right.size)
  for pick in dropped {
    if not candidates.is_empty() { _ = candidates.swap_remove(Int(pick) % candidates.size) }
  }

  var linker = Linker.new(left, right, candidates)
  for i in 0..3 {
    linker.compare(
      "field {i}",
      record => record[i],
      record => record[i],
      (a, b) => within_one(a, b),
    )
  }

  // These lists are full of duplicates, so any number of pairs may match, or be rejected.
  options = Options { max_matches: candidates.size, check_equal_pairs: false }
  decided = linker.link(options).decisions

  expect decided.map(decision => decision.pair) == candidates
  expect decided
    .sorted_by(decision => decision.score)
    .map(decision => decision.verdict.rank)
    .is_sorted()
  for decision in decided {
    expect decision.score == decision.evidence.sum(item => item.weight)
    expect decision.verdict != :match
      or decision.evidence.any(item => item.finding is :equal(_) | :close(_))
    for i, item in decision.evidence {
      is_missing = left[decision.pair.left][i] is none or right[decision.pair.right][i] is none
      expect is_missing == (item == Evidence { finding: :missing, weight: 0 })
    }
  }
}
