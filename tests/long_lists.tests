// Checks lists that have far more pairs than the sample does.
import ./helpers { Tally, drawn, people, searched }

test "the few people who are in two long lists match by a unique email, sex and year" {
  set_time_limit(120s)
  (size, shared) = each((500_000, 1000), (100_000, 100))
  everyone = people(2 * size - shared, i => [i, i % 2, i % 83])
  lists = searched(everyone[..size], everyone[size - shared..], [0])
  expect lists.tally(lists.link(), :match) == Tally { true_pairs: shared, others: 0 }
}

test "strangers who happen to share a rare code don't match" {
  set_time_limit(120s)
  everyone = drawn(200_000, [10_000_000, 2, 80])
  lists = searched(everyone[..100_000], everyone[100_000..], [0])
  expect lists.candidates.size == 972 and lists.link().with_verdict(:match).is_empty()
}

type ListSize = Size where 200 <= it <= 3000
type Shared = Size where 20 <= it <= 200
type SampleSize = Size where 100 <= it <= 2000

// A small sample does to short lists what the default one does to long ones.
test "people with a unique email match, however small a part of the pairs the sample is" (
  size: ListSize,
  shared: Shared,
  sample_size: SampleSize,
) {
  everyone = people(2 * size - shared, i => [i, i % 2, i % 83])
  lists = searched(everyone[..size], everyone[size - shared..], [0])
  linked = lists.compared(sample_size).link()
  expect lists.tally(linked, :match) == Tally { true_pairs: shared, others: 0 }
}
