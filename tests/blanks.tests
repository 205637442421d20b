// Checks that a field is worth the same whether its blanks are none or are graded `missing`.
import linkage { Grade, Linkage, Linker, Options, Pair }

// Every negative number is a blank.
fn by_code(a: Int, b: Int) -> Grade {
  if a < 0 or b < 0 { :missing } else { linkage.exactly(a, b) }
}

// Links 20,000 records with themselves. One in a thousand has a code, and lacks two other fields.
fn linked_with_few_codes(blank: fn(Int) -> Int?) -> Linkage {
  records: List<[Int?; 4]> = List.filled_by(20_000, i => {
    if i % 1000 == 0 {
      [none, none, some(i / 2), some(i)]
    } else {
      [some(i % 7), some(i % 11), some(i / 2), blank(i)]
    }
  })

  candidates = List.filled_by(40_000, i => Pair { left: i / 2, right: i / 4 * 2 + i % 2 })
  var linker = Linker.new(records, records, candidates)
  for i in 0..3 {
    linker.compare("field {i}", a => a[i], b => b[i], linkage.exactly)
  }

  linker.compare("code", a => a[3], b => b[3], by_code)
  linker.link()
}

test "a code that one record in a thousand has is worth as much with placeholders as with none" {
  set_time_limit(120s)
  placeholders = each(0, 1, 2)
  linked =
    linked_with_few_codes(i => if placeholders == 0 { none } else { some(-1 - i % placeholders) })

  weights = linked.model.fields[3].weights
  expect 9.35 <= weights.equal <= 9.55
  expect -5.59 <= weights.different <= -5.39

  matches = linked.with_verdict(:match)
  expect matches.size == 20_000 and matches.all(each => each.pair.left == each.pair.right)
  expect linked.with_verdict(:review).size == 40
  expect linked.with_verdict(:nonmatch).size == 19_960
}

// Three of these values are blanks.
type Few = Int where -3 <= it <= 4
type Record = [Few?; 3]
type Records = List<Record> where it.size <= 10
type SampleSize = Size where 1 <= it <= 100

fn linked(
  left: [Record],
  right: [Record],
  candidates: [Pair],
  sample_size: Size,
  value: pure fn(Few?) -> Int?,
) -> Linkage {
  var linker = Linker.new(left, right, candidates)
  for i in 0..3 {
    linker.compare("field {i}", a => value(a[i]), b => value(b[i]), by_code, sample_size)
  }

  linker.link(Options { max_matches: candidates.size, check_equal_pairs: false })
}

test "the result is the same whichever blanks are returned as none, with any size of sample" (
  left: Records,
  right: Records,
  picks: List<(u8, u8)>,
  sample_size: SampleSize,
) {
  var candidates = List<Pair>()
  if not left.is_empty() and not right.is_empty() {
    candidates =
      picks.map(((a, b)) => Pair { left: Int(a) % left.size, right: Int(b) % right.size })
  }

  lowest_kept = each(-1, 0)
  as_they_are = linked(left, right, candidates, sample_size, held => held)
  as_none = linked(left, right, candidates, sample_size, held => {
    if held is some(value) and value >= lowest_kept { value } else { none }
  })

  expect as_they_are == as_none
}
