// Checks when `link` refuses to reject the candidates that are equal on every field.
import linkage { EqualPairs, Grade, Linkage, Linker, Options, Pair, Verdict }
import random
import ./helpers { Lists, all_pairs, people, within_one }

// A list of `size` people and its own copy. Each field is the remainder of the id by one divisor.
fn with_own_copy(size: Size, divisors: [Int], candidates: [Pair]) -> Lists {
  everyone = people(size, id => divisors.map(divisor => some(id % divisor)))
  Lists { left: everyone, right: everyone, candidates }
}

fn linked(
  size: Size,
  divisors: [Int],
  candidates: [Pair],
  options: Options = Options {},
) -> Linkage {
  with_own_copy(size, divisors, candidates).compared().link(options)
}

// The pairs of 2,002 records that share `i / 2`.
const sharing_half: List<Pair> =
  List.filled_by(4004, i => Pair { left: i / 2, right: i / 4 * 2 + i % 2 })

test "a list isn't rejected against its own copy because the candidates' key wasn't compared" {
  expect linked(2002, [7, 11, 13], sharing_half) fails :equal_pairs_rejected(EqualPairs {
    count: 2002,
    rejected: 2002,
  })

  unchecked = linked(2002, [7, 11, 13], sharing_half, Options { check_equal_pairs: false })
  expect unchecked.with_verdict(:nonmatch).size == 4004
}

test "with the candidates' key compared too, the list matches its own copy" {
  lists = with_own_copy(2002, [7, 11, 13], sharing_half)
  var linker = lists.compared()
  linker.compare("key", a => some(a.id / 2), b => some(b.id / 2), linkage.exactly)
  expect linker.link().decisions.map(decision => decision.verdict)
    == sharing_half.map(pair => if pair.left == pair.right { Verdict.match } else { :nonmatch })
}

test "a covered field still agrees, so a group doesn't keep the refusal from firing" {
  lists = with_own_copy(2002, [7, 11, 13], sharing_half)
  var linker = lists.compared()
  linker.group(["field 0", "field 1"])
  unchecked = linker.link(Options { check_equal_pairs: false })
  expect unchecked.model.covered_by(unchecked.decisions[0], 0) == 1
  expect linker.link() fails :equal_pairs_rejected(EqualPairs { count: 2002, rejected: 2002 })
}

// The pairs (i, i + gap), for each i below `count`.
fn apart_by(gap: Int, count: Size) -> List<Pair> {
  List.filled_by(count, i => Pair { left: i, right: i + gap })
}

test "a refusal takes more than a tenth of the candidates to agree on nothing, each counted once" {
  tenth = apart_by(0, 900) + apart_by(1, 100)
  allowed = linked(2002, [7, 11, 13], tenth)
  expect allowed.with_verdict(:nonmatch).size == 1000
  expect linked(2002, [7, 11, 13], tenth + [Pair { left: 0, right: 1 }]) == allowed

  more = tenth + [Pair { left: 100, right: 101 }]
  expect linked(2002, [7, 11, 13], more) fails :equal_pairs_rejected(EqualPairs {
    count: 900,
    rejected: 900,
  })
}

test "there's no refusal if no candidate is equal on every field" {
  expect linked(2002, [7, 11, 13], apart_by(1, 2001)).with_verdict(:nonmatch).size == 2001
}

test "there's no refusal if more than half of all the pairs are candidates" {
  half = all_pairs(150, 300)
  expect linked(300, [2, 3, 5], half) fails :equal_pairs_rejected(EqualPairs {
    count: 1500,
    rejected: 1500,
  })

  more = half + [Pair { left: 150, right: 0 }]
  expect linked(300, [2, 3, 5], more).with_verdict(:nonmatch).size == 45_001
}

test "weights that haven't settled are reported in place of the refusal" {
  expect linked(2002, [7, 11, 13], sharing_half, Options { max_rounds: 1 }) fails :not_settled(1)
}

// With so few values, records often agree.
fn drawn_records(edit rng: random.Rng) -> List<List<Int?>> {
  values: List<Int?> = [none, -1, 0, 0, 0, 1, 2, 2, 2]
  size = 1 + rng.below(12)
  List.filled_by(size, _ => List.filled_by(3, _ => values[rng.below(values.size)]))
}

test "a result is refused just when it meets the three conditions, and is otherwise unchanged" (
  seed: u32,
) {
  var rng = random.new(seed)
  left = drawn_records(edit rng)
  right = drawn_records(edit rng)
  field_count = 1 + rng.below(3)
  draws = rng.below(left.size * right.size)
  given =
    List.filled_by(draws, _ => Pair { left: rng.below(left.size), right: rng.below(right.size) })

  var linker = Linker.new(left, right, given)
  for field in 0..field_count {
    linker.compare("field {field}", a => a[field], b => b[field], within_one)
  }

  options = Options { review_from: each(0.05, 0.2, 0.9), max_matches: draws }
  unchecked = linker.link(Options { ..options, check_equal_pairs: false })

  var unlike = 0, equal = EqualPairs { count: 0, rejected: 0 }
  for decision in unchecked.decisions {
    grades = List.filled_by(field_count, field => {
      within_one(left[decision.pair.left][field] else -1, right[decision.pair.right][field] else -1)
    })

    if not grades.has(:equal) and not grades.has(:close) { unlike += 1 }
    if grades == List.filled(field_count, Grade.equal) {
      equal.count += 1
      if decision.verdict == :nonmatch { equal.rejected += 1 }
    }
  }

  distinct = Set.of(given).size
  if distinct <= left.size * right.size / 2
      and unlike > distinct / 10
      and equal.rejected > equal.count / 2 {
    expect linker.link(options) fails :equal_pairs_rejected(counts) and counts == equal
  } else {
    expect linker.link(options) == unchecked
  }
}
