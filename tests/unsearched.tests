// Checks that records that the search couldn't have found don't cost other people their matches.
import linkage { Linker, Options, Pair }
import ./helpers { Lists, Person, by_name_or_initial, drawn, people, searched }

test "people match by a postcode that only one in ten has" {
  set_time_limit(120s)
  var everyone = drawn(38_000, [5000, 2, 80])
  for edit person in everyone {
    if person.id % 10 != 0 { person.values[0] = none }
  }

  lists = searched(everyone[..20_000], everyone[18_000..], [0])
  linked = lists.link()
  matches = lists.tally(linked, :match)
  expect lists.candidates.size == 1014
  expect matches.true_pairs >= 175 and matches.others <= 10
  expect lists.tally(linked, :nonmatch).true_pairs == 0
}

test "18,000 blank records in each list change no decision" {
  set_time_limit(120s)
  everyone = drawn(3000, [1000, 80, 2])
  lists = searched(everyone[..2000], everyone[1000..], [0])
  linked = lists.link()
  expect lists.candidates.size == 4946
  expect lists.tally(linked, :match).true_pairs >= 970
  expect lists.tally(linked, :nonmatch).true_pairs == 0

  blanks = people(18_000, _ => [none, none, none])
  padded = Lists { ..lists, left: lists.left + blanks, right: lists.right + blanks }
  expect padded.link().decisions == linked.decisions
}

// With so few values, generated records often agree. The negative ones are blanks.
type Few = Int where -2 <= it <= 2
type Record = [Few?; 3]
type Records = List<Record> where it.size <= 6

fn as_people(records: [Record]) -> List<Person> {
  people(records.size, i => records[i].map(held => held.map(value => Int(value))))
}

test "what's learned is the same if the records that lack every key are dropped first" (
  left: Records,
  right: Records,
) {
  keys: List<Int> = each([0], [0, 1])
  (all_left, all_right) = (as_people(left), as_people(right))
  (kept_left, kept_right) = (with_a_key(all_left, keys), with_a_key(all_right, keys))
  lists = searched(all_left, all_right, keys)
  if lists.candidates.is_empty() { return }

  options = Options { max_matches: lists.candidates.size }
  whole = lists.compared().link(options).model
  kept = searched(kept_left, kept_right, keys).compared().link(options).model
  expect whole.prior == kept.prior
  expect whole.fields.map(field => field.weights) == kept.fields.map(field => field.weights)
}

fn with_a_key(everyone: [Person], keys: [Int]) -> List<Person> {
  everyone.filter(person => keys.any(key => person.values[key] is not none))
}

fn scored(
  left: [Record],
  right: [Record],
  candidates: [Pair],
  sample_size: Size,
) -> List<(linkage.Bits, linkage.Verdict)> {
  var linker = Linker.new(left, right, candidates)
  for i in 0..3 {
    linker.compare(
      "field {i}",
      a => a[i],
      b => b[i],
      (a, b) => by_name_or_initial(a, b),
      sample_size,
    )
  }

  linked = linker.link(Options { max_matches: candidates.size, check_equal_pairs: false })
  linked.decisions.map(decision => (decision.score, decision.verdict))
}

fn blanked(records: [Record]) -> List<Record> {
  records.map(record => [if_blank(record[0]), if_blank(record[1]), if_blank(record[2])])
}

fn if_blank(held: Few?) -> Few? {
  if held is some(value) and value < 0 { held } else { none }
}

type SampleSize = Size where 1 <= it <= 50

test "blank records that are in no candidate pair change no score or verdict" (
  left: Records,
  right: Records,
  picks: List<(u8, u8)>,
  before: Records,
  after: Records,
  sample_size: SampleSize,
) {
  if left.is_empty() or right.is_empty() { return }
  pairs = picks.map(((a, b)) => Pair { left: Int(a) % left.size, right: Int(b) % right.size })
  moved = pairs.map(pair => Pair { left: before.size + pair.left, right: after.size + pair.right })
  padded_left = blanked(before) + left + blanked(after)
  padded_right = blanked(after) + right + blanked(before)
  expect scored(padded_left, padded_right, moved, sample_size)
    == scored(left, right, pairs, sample_size)
}
