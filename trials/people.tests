import linkage { Decision, EqualPairs }

// These candidates are picked as they usually are, by sharing one key or another.
fn Lists.candidates(self) -> List<Pair> {
  @pairs_sharing(person => person.postcode) + @pairs_sharing(person => person.surname)
}

fn Lists.true_matches(self, decisions: [Decision]) -> Int {
  decisions.count(decision => @is_match(decision.pair))
}

type Search = one_key | two_keys | only_true_matches

test "five fields find nearly every match, and hardly a false one, with three kinds of search" {
  lists = generate(1, 1000, each(100, 500, 1000))
  linked = lists.link(match each(Search.all) {
    :one_key => lists.pairs_sharing(person => person.given)
    :two_keys => lists.candidates()
    :only_true_matches => lists.pairs_sharing(person => person.id)
  })

  matches = linked.with_verdict(:match)
  total = lists.true_matches(linked.decisions)
  expect lists.true_matches(matches) * 100 >= matches.size * 99
  expect lists.true_matches(matches) * 100 >= total * 95
  expect lists.true_matches(linked.with_verdict(:nonmatch)) * 100 <= total * 2
  expect linked.with_verdict(:review).size * 100 <= total * 10
}

test "three weak fields are refused alone, and find most matches with the candidates' key" {
  set_time_limit(120s)
  lists = generate(7, 20_000, 400)
  var linker = Linker.new(lists.left, lists.right, lists.pairs_sharing(person => person.postcode))
  linker.compare("given", a => a.given, b => b.given, by_spelling)
  linker.compare("surname", a => a.surname, b => b.surname, by_spelling)
  linker.compare("street", a => a.street, b => b.street, by_spelling)
  expect linker.link() fails :equal_pairs_rejected(EqualPairs { count: 161, rejected: 156 })

  linker.compare("postcode", a => a.postcode, b => b.postcode, by_spelling)
  linked = linker.link()

  matches = linked.with_verdict(:match)
  expect lists.true_matches(matches) * 100 >= matches.size * 99
  expect lists.true_matches(matches) * 100 >= lists.true_matches(linked.decisions) * 85
  expect linked.decisions.size == 160_049
  expect matches.size == 284 and lists.true_matches(matches) == 283
}

test "lists with nobody in common have no matches" {
  lists = generate(2, each(10, 100, 1000), 0)
  expect lists.link(lists.candidates()).with_verdict(:match).is_empty()
}

test "neighbors aren't returned as matches when two fields say the same thing" {
  lists = generate(5, 500, 20)
  var linker = Linker.new(lists.left, lists.right, lists.candidates())
  linker.compare("surname", a => a.surname, b => b.surname, by_spelling)
  linker.compare("born", a => a.born, b => b.born, by_spelling)
  linker.compare("postcode", a => a.postcode, b => b.postcode, by_spelling)
  linker.compare("town", town, town, linkage.exactly)
  expect linker.link() fails :too_many_matches(_)

  // The problem's message suggests this.
  linker.group(["postcode", "town"])
  matches = linker.link().with_verdict(:match)
  expect not matches.is_empty() and lists.true_matches(matches) == matches.size
}

fn town(person: Person) -> Int? { person.postcode.map(postcode => postcode / 10) }

test "housemates are most of the matches, until the fields that they share are a group" {
  set_time_limit(120s)
  lists = generate_households(1, 20_000, 10_000)
  candidates = lists.pairs_sharing(person => person.postcode)
  ungrouped = lists.link(candidates).with_verdict(:match)
  expect lists.true_matches(ungrouped) * 2 < ungrouped.size

  linked = lists.link(candidates, home_group)
  matches = linked.with_verdict(:match)
  expect lists.true_matches(matches) * 100 >= matches.size * 99
  expect lists.true_matches(matches) * 100 >= lists.true_matches(linked.decisions) * 85
}

test "a strict given name holds back twins, and also true pairs whose name has changed" {
  var lists = generate(1, 5000, 2500)
  for i in 0..100 {
    lists.right.push(Person { ..lists.left[i], id: 10_000 + i, given: 2 * (2000 + i) })
  }

  candidates = lists.pairs_sharing(person => person.postcode)
  usual = lists.link(candidates).with_verdict(:match)
  expect usual.size - lists.true_matches(usual) >= 80

  // Twins still match where a given name is missing, as 5% are.
  linked = lists.link(candidates, strict: ["given"])
  matches = linked.with_verdict(:match)
  expect matches.size - lists.true_matches(matches) <= 10

  held = linked.with_verdict(:review).filter(decision => decision.is_held_back)
  expect matches.size + held.size == usual.size and lists.true_matches(held) > 0
}

test "ten records on each side are enough to learn from" {
  lists = generate(each(0..5), 10, 5)
  matches = lists.link(lists.pairs_sharing(_ => 0)).with_verdict(:match)
  expect matches.size == 5 and lists.true_matches(matches) == 5
}

test "about as many of the doubtful pairs are matches as their probabilities say" {
  lists = generate(3, 5000, 5000)
  linked = lists.link(lists.candidates())
  doubtful = linked.with_verdict(:review)
  predicted = doubtful.sum(decision => linked.model.probability(decision.score))
  expect predicted > 30.0
  expect (F64(lists.true_matches(doubtful)) - predicted).abs() < 0.3 * predicted
}

test "a surname that more people have is never worth more" {
  lists = generate(4, 300, 200)
  everyone = lists.left + lists.right
  var worths = List<(Int, linkage.Bits)>()
  for decision in lists.link(lists.pairs_sharing(person => person.surname)).decisions {
    surname = lists.left[decision.pair.left].surname
    worths.push((everyone.count(person => person.surname == surname), decision.evidence[1].weight))
  }

  rarest_first = worths.sorted().map(((_, weight)) => weight)
  expect rarest_first.reversed().is_sorted()
  expect rarest_first[0] > rarest_first[rarest_first.size - 1] + 4
}
