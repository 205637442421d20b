// Checks that the copies of a record don't change other people's verdicts.
import ./numbered { Person, Tally, drawn, searched }

test "100 copies of one customer match each other, and don't make strangers match" {
  set_time_limit(120s)
  var everyone = drawn(40_000, [2000, 1000, 5000, 80])
  for edit person in everyone {
    if person.id % 5 == 0 { person.values[1] = none }
    if person.id % 7 == 0 { person.values[2] = none }
  }

  strangers = searched(everyone[..20_000], everyone[20_000..], [0])
  expect strangers.candidates.size == 199_881
  expect strangers.tally(strangers.link(), :match) == Tally { true_pairs: 0, others: 0 }

  copies = List.filled(100, Person { id: -1, values: [-1, -1, -1, -1] })
  lists = searched(strangers.left + copies, strangers.right + copies, [0])
  matches = lists.tally(lists.link(), :match)
  expect matches.true_pairs == 10_000 and matches.others <= 5
}
