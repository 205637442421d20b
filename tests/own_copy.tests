// Checks that a list isn't rejected against its own copy when only one field says much of a pair.
import ./helpers { Lists, Person, people, searched }

// Each person has a value of their own in one of the `keys`, so the candidates are the true pairs.
fn expect_none_rejected(everyone: [Person], keys: [Int]) {
  lists = searched(everyone, everyone, keys)
  expect lists.candidates.size == everyone.size
  expect lists.link().with_verdict(:nonmatch).size == 0
}

fn flag(is_set: Bool) -> Int? {
  if is_set { 1 } else { 0 }
}

test "a few people with another country or currency don't get everyone rejected" {
  (size, few) = each((200, 1), (2000, 3))
  everyone = people(size, i => [i, flag(i >= size - few), flag(size - 2 * few <= i < size - few)])
  expect_none_rejected(everyone, [0])
}

fn with_one_of(size: Size, fields: Size) -> List<Person> {
  people(size, i => List.filled_by(fields, field => if i % fields == field { i } else { none }))
}

test "people who each have just one of an email, a phone and a card number aren't rejected" {
  expect_none_rejected(with_one_of(300, 3), [0, 1, 2])
}

type ListSize = Size where 2 <= it <= 300
type Exceptions = List<u16> where it.size <= 5
type Fields = List<Exceptions> where it.size <= 4

test "no one with a unique email is rejected, however few people differ on the other fields" (
  size: ListSize,
  fields: Fields,
) {
  everyone = people(size, i => {
    [some(i)] + fields.map(exceptions => flag(exceptions.any(pick => Int(pick) % size == i)))
  })

  expect_none_rejected(everyone, [0])
}

type KeyCount = Size where 1 <= it <= 6

test "no one is rejected because people have their unique values in different fields" (
  each_has: ListSize,
  keys: KeyCount,
) {
  expect_none_rejected(with_one_of(each_has * keys, keys), List.filled_by(keys, i => i))
}

test "a field that hardly varies still counts if it shows matches" {
  everyone = people(200, i => [i, flag(i < 3), flag(3 <= i < 6)])
  expect searched(everyone, everyone, [0]).link().with_verdict(:match).size == 200
}

// One record in eight is abroad, so 78% of all pairs agree. With one in seven, 76% do, and with one
// in six, 72%.
test "strangers who share a code are only rejected if the other field varies widely" {
  (one_in, are_all_rejected) = each((8, false), (7, false), (6, true))
  size = one_in * one_in
  left = people(10 * size, i => [i, flag(i % one_in == 0)])
  right = people(10 * size, i => [if i < size { i } else { -i }, flag(i / one_in % one_in == 0)])
  linked = searched(left, right, [0]).link()
  expect linked.with_verdict(:match).is_empty()
  expect linked.with_verdict(:review).is_empty() == are_all_rejected
}
