// Checks that the copies of a record don't change other people's verdicts.
import linkage { Options }
import ./helpers { Person, Tally, drawn, searched }

test "100 copies of one customer match each other, and don't make strangers match" {
  set_time_limit(120s)
  var everyone = drawn(40_000, [2000, 1000, 5000, 80])
  for edit person in everyone {
    if person.id % 5 == 0 { person.values[1] = none }
    if person.id % 7 == 0 { person.values[2] = none }
  }

  strangers = searched(everyone[..20_000], everyone[20_000..], [0])
  expect strangers.candidates.size == 199_881
  expect strangers.tally(strangers.link(), :match) == Tally { true_pairs: 0, others: 0 }

  copies = List.filled(100, Person { id: -1, values: [-1, -1, -1, -1] })
  lists = searched(strangers.left + copies, strangers.right + copies, [0])
  matches = lists.tally(lists.link(), :match)
  expect matches.true_pairs == 10_000 and matches.others <= 5
}

type Shared = Size where it <= 100
type Repeat { is_left: Bool, record: u8, times: Int where 1 <= it <= 30 }
type Repeats = List<Repeat> where it.size <= 6

test "repeating any records changes neither the prior nor what a grade is worth" (
  seed: u16,
  shared: Shared,
  repeats: Repeats,
) {
  everyone = drawn(200 - shared, [20, 50, 80], Int(seed) + 1)
  var left = copy everyone[..100], right = copy everyone[100 - shared..]
  before = searched(left, right, [0]).link().model

  for repeat in repeats {
    edit list = if repeat.is_left { left } else { right }
    list.grow_by(repeat.times, list[Int(repeat.record) % 100])
  }

  lists = searched(left, right, [0])
  after = lists.compared().link(Options { max_matches: lists.candidates.size }).model
  expect after.prior == before.prior
  expect after.fields.map(field => field.weights) == before.fields.map(field => field.weights)
}
