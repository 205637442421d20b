// Checks that records that the search couldn't have found don't cost other people their matches.
import ./numbered { Lists, Person, drawn, people, searched }

test "people match by a postcode that only one in ten has" {
  set_time_limit(120s)
  var everyone = drawn(38_000, [5000, 2, 80])
  for edit person in everyone {
    if person.id % 10 != 0 { person.values[0] = none }
  }

  lists = searched(everyone[..20_000], everyone[18_000..], [0])
  linked = lists.link()
  matches = lists.tally(linked, :match)
  expect lists.candidates.size == 1014
  expect matches.true_pairs >= 175 and matches.others <= 10
  expect lists.tally(linked, :nonmatch).true_pairs == 0
}

test "18,000 blank records in each list change no decision" {
  set_time_limit(120s)
  everyone = drawn(3000, [1000, 80, 2])
  lists = searched(everyone[..2000], everyone[1000..], [0])
  linked = lists.link()
  expect lists.candidates.size == 4946
  expect lists.tally(linked, :match).true_pairs >= 970
  expect lists.tally(linked, :nonmatch).true_pairs == 0

  blanks = people(18_000, _ => [none, none, none])
  padded = Lists { ..lists, left: lists.left + blanks, right: lists.right + blanks }
  expect padded.link().decisions == linked.decisions
}
