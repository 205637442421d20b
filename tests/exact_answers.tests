// Pins the exact priors, weights and verdicts of small lists, at the edges of how `link` learns and
// fails.
import linkage { Bits, EqualPairs, Linkage, Options, Pair }
import ./helpers { Lists, Person, Tally, all_pairs, people, searched }

// Each person has an email, a region and a year. Persons 40 to 59 are in both lists.
const everyone: List<Person> = people(80, i => [i, i % 5, i % 17])
const by_year: Lists = searched(everyone[..60], everyone[40..], [2])

// What `equal` and `different` weigh, on each field.
fn weights(linked: Linkage) -> List<(Bits, Bits)> {
  linked.model.fields.map(field => (Bits(field.weights.equal), Bits(field.weights.different)))
}

test "swapping the lists and reversing the candidates changes no decision here" {
  linked = by_year.link()
  expect by_year.candidates.size == 141
  expect by_year.tally(linked, :match) == Tally { true_pairs: 20, others: 0 }
  expect by_year.tally(linked, :nonmatch) == Tally { true_pairs: 0, others: 121 }
  expect linked.model.prior == -6.89
  expect weights(linked) == [(12.17, -5.46), (2.34, -5.15), (4.26, -5.42)]
  expect by_year.decision(linked, 45, 45).score == 18.79

  candidates = by_year.candidates.reversed().map(swapped)
  mirrored = Lists { left: by_year.right, right: by_year.left, candidates }.link()
  expect mirrored.decisions.reversed()
    == linked.decisions.map(each => linkage.Decision { ..each, pair: swapped(each.pair) })
}

fn swapped(pair: Pair) -> Pair { Pair { left: pair.right, right: pair.left } }

// The candidates have a copy of person 45, at the end of the left list, in place of the original.
const with_stand_in = Lists {
  left: by_year.left + [everyone[45]],
  right: by_year.right,
  candidates: by_year.candidates.map(pair => {
    if pair.left == 45 { Pair { ..pair, left: 60 } } else { pair }
  }),
}

test "a copy can stand in for its original" {
  (usual, linked) = (by_year.link(), with_stand_in.link())
  expect linked.decisions.map(each => each.verdict) == usual.decisions.map(each => each.verdict)
  expect linked.model.prior == usual.model.prior and weights(linked) == weights(usual)

  own = with_stand_in.decision(linked, 45, 45)
  expect own.score == 17.55 and own.evidence[0].finding == :equal(3)
}

test "a field only tells a copy from its original if some candidate isn't missing it" {
  (right_has_phones, prior) = each((false, Bits(-6.89)), (true, Bits(-6.92)))
  var lists = copy with_stand_in
  for position, edit person in lists.left { person.values.push(position) }
  for edit person in lists.right {
    person.values.push(if right_has_phones { person.id } else { none })
  }

  expect lists.link().model.prior == prior
}

test "the guess goes by the shorter list, copies included, or by the candidates" {
  (left, right) = (by_year.left, by_year.right)
  (lists, true_pairs, prior) = each(
    (Lists { left, right, candidates: all_pairs(60, 40) }, 20, Bits(-6.89)),
    (searched(left, right, [0]), 20, Bits(-7.90)),
    (Lists { left, right: right + right, candidates: all_pairs(60, 80) }, 40, Bits(-7.31)),
  )

  linked = lists.compared_as(["email"], linkage.exactly).link(Options { match_from: 0.05 })
  expect linked.model.prior == prior
  expect lists.tally(linked, :review) == Tally { true_pairs, others: 0 }
  expect lists.tally(linked, :nonmatch)
    == Tally { true_pairs: 0, others: lists.candidates.size - true_pairs }
}

test "weights that don't settle on fields that hardly vary fall back on the guess" {
  list = people(200, i => [i, Int(i < 3), Int(3 <= i < 6)])
  lists = searched(list, list, [0])
  linker = lists.compared()

  counted = linker.link()
  expect counted.with_verdict(:match).size == 200 and counted.model.prior == -7.71

  guessed = linker.link(Options { max_rounds: 30 })
  expect guessed.with_verdict(:review).size == 200 and guessed.model.prior == -8.64

  expect linker.link(Options { max_rounds: 5 }) fails :not_settled(5)
}

// Tries every pair, with the last of four fields strict.
fn linked_strictly(left: [Person], right: [Person], options: Options = Options {}) -> Linkage {
  lists = Lists { left, right, candidates: all_pairs(left.size, right.size) }
  var linker = lists.compared()
  linker.mark_strict("field 3")
  linker.link(options)
}

fn matched_and_held(linked: Linkage) -> (Int, Int) {
  (linked.with_verdict(:match).size, linked.decisions.count(each => each.is_held_back))
}

test "matches and held pairs may together reach the default limit, but not pass it" {
  list = people(40, i => [i % 20, i % 20, i % 20, i / 20])
  expect matched_and_held(linked_strictly(list, list)) == (40, 40)

  longer = list + [list[0]]
  expect linked_strictly(longer, list) fails :too_many_matches(82)
  expect matched_and_held(linked_strictly(longer, list, Options { max_matches: 41 })) == (41, 41)
}

test "too many matches are reported in place of the refusal" {
  list = people(2003, i => if i == 2002 { [-1, -1, -1] } else { [i % 7, i % 11, i % 13] })
  keys = people(2003, i => [i / 2])
  lists = Lists { left: list, right: list, candidates: searched(keys, keys, [0]).candidates }
  linker = lists.compared()
  expect lists.candidates.size == 4005
  expect linker.link() fails :equal_pairs_rejected(EqualPairs { count: 2003, rejected: 2002 })

  unchecked = linker.link(Options { check_equal_pairs: false })
  expect unchecked.with_verdict(:match).map(each => lists.ids(each)) == [(2002, 2002)]

  expect linker.link(Options { max_matches: 0 }) fails :too_many_matches(1)
}

test "with no candidates, the weights come from every record" {
  linked = Lists { ..by_year, candidates: [] }.link()
  expect linked.decisions.is_empty() and linked.model.prior == -23.46
  expect weights(linked) == [(6.55, -2.31), (2.00, -2.00), (3.76, -2.23)]
}

test "two empty lists give a prior of 0, and a table of weights that's just its heading" {
  lists = Lists { left: [], right: [], candidates: [] }
  linked = lists.compared_as(["email", "region", "year"], linkage.exactly).link()
  expect linked.decisions.is_empty() and linked.model.prior == 0
  expect linked.weight_table() == "field  grade  among matches  by chance  weight\n"
}
