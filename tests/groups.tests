// Checks groups of fields on 600 people who live in households of three.
import linkage { Bits, Decision, Linkage, Linker, Options }
import ./helpers { Lists, Person, Tally, is_near, people, searched }

const field_names: List<Text> = ["given", "born", "surname", "street", "postcode"]
const home_group: List<Text> = ["surname", "street", "postcode"]

// The positions of some of those fields.
const born = 1
const surname = 2
const street = 3
const postcode = 4

const everyone: List<Person> = people(600, id => {
  home = id / 3
  [id % 41, id % 101, home % 67, home, home / 10]
})

// One person of each household is in both lists.
const lefts: List<Person> = everyone.filter(person => person.id % 3 != 0)
const rights: List<Person> = everyone.filter(person => person.id % 3 != 1)
const households: Lists = searched(lefts, rights, [postcode])

fn compared(lists: Lists) -> Linker<Person, Person> {
  lists.compared_as(field_names, linkage.exactly)
}

fn linked_with(lists: Lists, group: [Text]) -> Linkage {
  var linker = compared(lists)
  linker.group(group)
  linker.link()
}

// A weight that's expected to be 0 has to be exactly that.
fn expect_weights(decision: Decision, expected: [Bits]) {
  expect decision.evidence.size == expected.size
  for field, item in decision.evidence {
    expect is_near(item.weight, expected[field]) and (item.weight == 0) == (expected[field] == 0)
  }
}

// Returns the name of the field that covers each one, or a dash.
fn covers(linked: Linkage, decision: Decision) -> List<Text> {
  List.filled_by(decision.evidence.size, field => {
    best = linked.model.covered_by(decision, field) else return "-"
    linked.model.fields[best].name
  })
}

test "with no group, housemates match" {
  matches = compared(households).link().with_verdict(:match)
  ids = matches.map(each => households.ids(each))
  expect ids.size == 800 and ids.count(((a, b)) => a != b and a / 3 == b / 3) == 600
}

test "with the home group, only the true pairs match" {
  linked = linked_with(households, home_group)
  expect households.tally(linked, :match) == Tally { true_pairs: 200, others: 0 }
  expect households.tally(linked, :nonmatch) == Tally { true_pairs: 0, others: 7800 }

  same = households.decision(linked, 2, 2)
  expect is_near(same.score, 20.28)
  expect_weights(same, [5.39, 6.83, 0, 8.05, 0])
  expect covers(linked, same) == ["-", "-", "street", "-", "street"]
  alone = linked.model.worth_alone(same, 2)
  expect is_near(alone, 6.18) and is_near(linked.model.worth_alone(same, 4), 4.35)
  expect linked.explain(same).lines()[2]
    == "surname     0.00  equal, shared by 12 records, covered by street (+{alone} alone)"

  housemates = households.decision(linked, 1, 0)
  expect is_near(housemates.score, -9.22)
  expect_weights(housemates, [-8.62, -8.64, 0, 8.05, 0])
}

fn with_rare_surname(take person: Person) -> Person {
  if person.id == 8 { person.values[surname] = 1000 }
  person
}

fn as_on_the_right(take person: Person) -> Person {
  if person.id == 2 { person.values[street] = none }
  if person.id % 30 == 5 {
    person.values[street] = 1000 + person.id
    person.values[postcode] = 1000 + person.id
  }

  with_rare_surname(person)
}

test "the field that counts is picked pair by pair, and every difference counts" {
  left = lefts.map(person => with_rare_surname(person))
  right = rights.map(person => as_on_the_right(person))
  lists = searched(left, right, [postcode, surname])
  linked = linked_with(lists, home_group)
  expect lists.tally(linked, :match) == Tally { true_pairs: 180, others: 0 }
  expect lists.tally(linked, :review) == Tally { true_pairs: 20, others: 0 }
  expect lists.tally(linked, :nonmatch) == Tally { true_pairs: 0, others: 9024 }
  expect linked.with_verdict(:review).all(each => lists.left[each.pair.left].id % 30 == 5)

  no_street = lists.decision(linked, 2, 2)
  expect no_street.evidence[3].finding == :missing and is_near(no_street.evidence[2].weight, 6.17)
  expect covers(linked, no_street) == ["-", "-", "-", "-", "surname"]

  moved = lists.decision(linked, 5, 5)
  for (field, weight) in [(2, Bits(6.17)), (3, -3.68), (4, -3.62)] {
    expect is_near(moved.evidence[field].weight, weight)
  }

  expect covers(linked, moved) == ["-", "-", "-", "-", "-"]

  rare = lists.decision(linked, 8, 8)
  expect is_near(rare.evidence[2].weight, 9.63) and is_near(linked.model.worth_alone(rare, 3), 7.99)
  expect covers(linked, rare) == ["-", "-", "-", "surname", "surname"]
}

test "with the home group, lists that only hold each other's housemates have no matches" {
  lists = searched(
    everyone.filter(person => person.id % 3 == 0),
    everyone.filter(person => person.id % 3 == 1),
    [postcode],
  )

  expect lists.tally(compared(lists).link(), :match) == Tally { true_pairs: 0, others: 200 }
  expect lists.tally(linked_with(lists, home_group), :nonmatch)
    == Tally { true_pairs: 0, others: 2000 }
}

test "a field that's compared twice, after a group, agrees once and differs twice" {
  var linker = compared(households)
  linker.group(home_group)
  verdicts = linker.link().decisions.map(each => each.verdict)
  linker.compare("again", a => a.values[born], b => b.values[born], linkage.exactly)
  linker.group(["again", "born"])
  linked = linker.link()
  expect linked.decisions.map(each => each.verdict) == verdicts

  same = households.decision(linked, 2, 2)
  expect linked.model.worth_alone(same, 5) == same.evidence[1].weight
  expect is_near(same.evidence[1].weight, 6.83)
  expect covers(linked, same) == ["-", "-", "street", "-", "street", "born"]

  housemates = households.decision(linked, 1, 0)
  expect is_near(housemates.evidence[each(1, 5)].weight, -8.65)
  expect linked.weight_table()
    .ends_with("\ntogether: surname, street, postcode\ntogether: born, again\n")
}

test "a group of all the fields is one field, which makes no match" {
  var linker = compared(households)
  linker.group(["given", "born"] + home_group)
  linked = linker.link(Options { match_from: 0.1 })
  expect households.tally(linked, :review) == Tally { true_pairs: 200, others: 0 }
  expect households.tally(linked, :nonmatch) == Tally { true_pairs: 0, others: 7800 }

  same = households.decision(linked, 2, 2)
  expect is_near(same.score, 7.70)
  expect_weights(same, [0, 0, 0, 7.70, 0])
}

test "a group tells pairs apart if any member does, and a field that never varies is no second" {
  var linker = Linker.new(lefts, rights, households.candidates)
  linker.compare("country", _ => some(1), _ => some(1), linkage.exactly)
  linker.compare("born", a => a.values[born], b => b.values[born], linkage.exactly)
  linker.compare("street", a => a.values[street], b => b.values[street], linkage.exactly)
  (names, matches) = each((["country", "street"], 200), (["born", "street"], 0))
  linker.group(names)
  linked = linker.link(Options { match_from: 0.5 })
  expect households.tally(linked, :match) == Tally { true_pairs: matches, others: 0 }
}

test "a birth date and its year don't make strangers match once they're a group" {
  strangers = people(800, i => [i % 41, i % 53, i % 301, i % 301 / 10])
  lists = searched(strangers[..400], strangers[400..], [3])
  var linker = lists.compared_as(["given", "surname", "born", "year"], linkage.exactly)
  expect linker.link().with_verdict(:match).size == 499

  linker.group(["born", "year"])
  expect lists.candidates.size == 4990 and linker.link().with_verdict(:nonmatch).size == 4990
}

test "the order of a group's names makes no difference" {
  usual = linked_with(households, home_group)
  shuffled = linked_with(households, ["postcode", "surname", "street"])
  expect shuffled == usual and shuffled.weight_table() == usual.weight_table()
  expect shuffled.explain(households.decision(shuffled, 2, 2))
    == usual.explain(households.decision(usual, 2, 2))
}

test "groups are listed in the order declared, each with its fields in the order compared" {
  var linker = compared(households)
  linker.group(["postcode", "street", "surname"])
  linker.group(["born", "given"])
  linked = linker.link()
  expect linked.model.groups == [[2, 3, 4], [0, 1]]

  table = linked.weight_table()
  expect table.starts_with("field     grade      among matches  by chance  weight\n")
  expect table.lines().size == 13
  expect table.ends_with("\ntogether: surname, street, postcode\ntogether: given, born\n")
}

test "a field's name can't break the line for its group" {
  var linker = compared(households)
  linker.compare("year\nborn", a => a.values[born], b => b.values[born], linkage.exactly)
  linker.group(["born", "year\nborn"])
  expect linker.link().weight_table().ends_with("\ntogether: born, year\u{fffd}born\n")
}

test "a group that's refused changes nothing" {
  var linker = compared(households)
  linker.group(home_group)
  expect linker.group([]) fails :too_few_names
  expect linker.group(["town"]) fails :too_few_names
  expect linker.group(["street", "town", "county"]) fails :no_such_field("town")
  expect linker.group(["given", "given"]) fails :already_grouped("given")
  expect linker.group(["given", "street", "postcode"]) fails :already_grouped("street")
  expect linker.link() == linked_with(households, home_group)
  expect linker.group(["given", "born"]) succeeds
}

test "each problem is looked for in all the names before the next, and gives the first at fault" {
  var linker = compared(households)
  linker.group(home_group)
  expect linker.group(["given", "given", "town"]) fails :no_such_field("town")
  expect linker.group(["postcode", "street"]) fails :already_grouped("postcode")
  expect linker.group(["street", "given", "given"]) fails :already_grouped("street")
  expect linker.group(["given", "street", "given"]) fails :already_grouped("given")
}
