// Checks groups of fields on 600 people who live in households of three.
import linkage { Bits, Decision, Linkage, Linker, Options, Pair, Verdict }

// No comparison sees the id.
data Person { id: Int, given: Int, born: Int, surname: Int, street: Int?, postcode: Int }

const everyone: List<Person> = List.filled_by(600, id => {
  home = id / 3
  Person {
    id,
    given: id % 41,
    born: id % 101,
    surname: home % 67,
    street: home,
    postcode: home / 10,
  }
})

// One person of each household is in both lists.
const lefts: List<Person> = everyone.filter(person => person.id % 3 != 0)
const rights: List<Person> = everyone.filter(person => person.id % 3 != 1)

const home_group: List<Text> = ["surname", "street", "postcode"]

fn pairs_where<T>(left: [T], right: [T], is_candidate: fn(T, T) -> Bool) -> List<Pair> {
  var pairs = List<Pair>()
  for i, a in left {
    for j, b in right {
      if is_candidate(a, b) { pairs.push(Pair { left: i, right: j }) }
    }
  }

  pairs
}

data Lists { left: List<Person>, right: List<Person>, candidates: List<Pair> }

fn by_postcode(left: [Person], right: [Person]) -> Lists {
  Lists { left, right, candidates: pairs_where(left, right, (a, b) => a.postcode == b.postcode) }
}

const households: Lists = by_postcode(lefts, rights)

fn Lists.compared(self) -> Linker<Person, Person> {
  var linker = Linker.new(@left, @right, @candidates)
  linker.compare("given", a => some(a.given), b => some(b.given), linkage.exactly)
  linker.compare("born", a => some(a.born), b => some(b.born), linkage.exactly)
  linker.compare("surname", a => some(a.surname), b => some(b.surname), linkage.exactly)
  linker.compare("street", a => a.street, b => b.street, linkage.exactly)
  linker.compare("postcode", a => some(a.postcode), b => some(b.postcode), linkage.exactly)
  linker
}

fn Lists.linked_with(self, names: [Text]) -> Linkage {
  var linker = @compared()
  linker.group(names)
  linker.link()
}

// Returns the decision for the two people with these ids.
fn Lists.decision(self, linked: Linkage, left: Int, right: Int) -> Decision {
  linked.decisions.first_where(each => {
    @left[each.pair.left].id == left and @right[each.pair.right].id == right
  }) else panic("they're a candidate")
}

// Returns how many candidates have a verdict, and how many of those are true pairs.
fn Lists.tally(self, linked: Linkage, verdict: Verdict) -> (Int, Int) {
  found = linked.with_verdict(verdict)
  (found.size, found.count(each => @left[each.pair.left].id == @right[each.pair.right].id))
}

fn is_near(found: Bits, expected: Bits) -> Bool { (found - expected).abs() <= 0.05 }

// A weight that's expected to be 0 has to be exactly that.
fn expect_weights(decision: Decision, expected: [Bits]) {
  expect decision.evidence.size == expected.size
  for field, item in decision.evidence {
    expect is_near(item.weight, expected[field]) and (item.weight == 0) == (expected[field] == 0)
  }
}

// Returns the name of the field that covers each one, or a dash.
fn covers(linked: Linkage, decision: Decision) -> List<Text> {
  List.filled_by(decision.evidence.size, field => {
    best = linked.model.covered_by(decision, field) else return "-"
    linked.model.fields[best].name
  })
}

test "with no group, housemates match" {
  matches = households.compared().link().with_verdict(:match)
  ids = matches.map(each => (lefts[each.pair.left].id, rights[each.pair.right].id))
  expect ids.size == 800 and ids.count(((a, b)) => a != b and a / 3 == b / 3) == 600
}

test "with the home group, only the true pairs match" {
  linked = households.linked_with(home_group)
  expect households.tally(linked, :match) == (200, 200)
  expect households.tally(linked, :nonmatch) == (7800, 0)

  same = households.decision(linked, 2, 2)
  expect is_near(same.score, 20.28)
  expect_weights(same, [5.39, 6.83, 0, 8.05, 0])
  expect covers(linked, same) == ["-", "-", "street", "-", "street"]
  alone = linked.model.worth_alone(same, 2)
  expect is_near(alone, 6.18) and is_near(linked.model.worth_alone(same, 4), 4.35)
  expect linked.explain(same).lines()[2]
    == "surname     0.00  equal, shared by 12 records, covered by street (+{alone} alone)"

  housemates = households.decision(linked, 1, 0)
  expect is_near(housemates.score, -9.22)
  expect_weights(housemates, [-8.62, -8.64, 0, 8.05, 0])
}

fn with_rare_surname(person: Person) -> Person {
  if person.id == 8 { Person { ..person, surname: 1000 } } else { person }
}

fn as_on_the_right(person: Person) -> Person {
  if person.id == 2 { return Person { ..person, street: none } }
  if person.id % 30 != 5 { return with_rare_surname(person) }
  Person { ..person, street: 1000 + person.id, postcode: 1000 + person.id }
}

test "the field that counts is picked pair by pair, and every difference counts" {
  (left, right) = (lefts.map(with_rare_surname), rights.map(as_on_the_right))
  candidates =
    pairs_where(left, right, (a, b) => a.postcode == b.postcode or a.surname == b.surname)
  lists = Lists { left, right, candidates }
  linked = lists.linked_with(home_group)
  expect lists.tally(linked, :match) == (180, 180)
  expect lists.tally(linked, :review) == (20, 20)
  expect lists.tally(linked, :nonmatch) == (9024, 0)
  expect linked.with_verdict(:review).all(each => lists.left[each.pair.left].id % 30 == 5)

  no_street = lists.decision(linked, 2, 2)
  expect no_street.evidence[3].finding == :missing and is_near(no_street.evidence[2].weight, 6.17)
  expect covers(linked, no_street) == ["-", "-", "-", "-", "surname"]

  moved = lists.decision(linked, 5, 5)
  for (field, weight) in [(2, Bits(6.17)), (3, -3.68), (4, -3.62)] {
    expect is_near(moved.evidence[field].weight, weight)
  }

  expect covers(linked, moved) == ["-", "-", "-", "-", "-"]

  rare = lists.decision(linked, 8, 8)
  expect is_near(rare.evidence[2].weight, 9.63) and is_near(linked.model.worth_alone(rare, 3), 7.99)
  expect covers(linked, rare) == ["-", "-", "-", "surname", "surname"]
}

test "with the home group, lists that only hold each other's housemates have no matches" {
  lists = by_postcode(
    everyone.filter(person => person.id % 3 == 0),
    everyone.filter(person => person.id % 3 == 1),
  )

  expect lists.tally(lists.compared().link(), :match) == (200, 0)
  expect lists.tally(lists.linked_with(home_group), :nonmatch) == (2000, 0)
}

test "a field that's compared twice, after a group, agrees once and differs twice" {
  var linker = households.compared()
  linker.group(home_group)
  verdicts = linker.link().decisions.map(each => each.verdict)
  linker.compare("again", a => some(a.born), b => some(b.born), linkage.exactly)
  linker.group(["again", "born"])
  linked = linker.link()
  expect linked.decisions.map(each => each.verdict) == verdicts

  same = households.decision(linked, 2, 2)
  expect linked.model.worth_alone(same, 5) == same.evidence[1].weight
  expect is_near(same.evidence[1].weight, 6.83)
  expect covers(linked, same) == ["-", "-", "street", "-", "street", "born"]

  housemates = households.decision(linked, 1, 0)
  expect is_near(housemates.evidence[each(1, 5)].weight, -8.65)
  expect linked.weight_table()
    .ends_with("\ntogether: surname, street, postcode\ntogether: born, again\n")
}

test "a group of all the fields is one field, which makes no match" {
  var linker = households.compared()
  linker.group(["given", "born"] + home_group)
  linked = linker.link(Options { match_from: 0.1 })
  expect households.tally(linked, :review) == (200, 200)
  expect households.tally(linked, :nonmatch) == (7800, 0)

  same = households.decision(linked, 2, 2)
  expect is_near(same.score, 7.70)
  expect_weights(same, [0, 0, 0, 7.70, 0])
}

test "a group tells pairs apart if any member does, and a field that never varies is no second" {
  var linker = Linker.new(lefts, rights, households.candidates)
  linker.compare("country", _ => some(1), _ => some(1), linkage.exactly)
  linker.compare("born", a => some(a.born), b => some(b.born), linkage.exactly)
  linker.compare("street", a => a.street, b => b.street, linkage.exactly)
  (names, matches) = each((["country", "street"], 200), (["born", "street"], 0))
  linker.group(names)
  expect households.tally(linker.link(Options { match_from: 0.5 }), :match) == (matches, matches)
}

test "a birth date and its year don't make strangers match once they're a group" {
  left = List.filled_by(400, i => i)
  right = List.filled_by(400, i => 400 + i)
  candidates = pairs_where(left, right, (a, b) => a % 301 / 10 == b % 301 / 10)
  var linker = Linker.new(left, right, candidates)
  linker.compare("given", a => some(a % 41), b => some(b % 41), linkage.exactly)
  linker.compare("surname", a => some(a % 53), b => some(b % 53), linkage.exactly)
  linker.compare("born", a => some(a % 301), b => some(b % 301), linkage.exactly)
  linker.compare("year", a => some(a % 301 / 10), b => some(b % 301 / 10), linkage.exactly)
  expect linker.link().with_verdict(:match).size == 499

  linker.group(["born", "year"])
  expect candidates.size == 4990 and linker.link().with_verdict(:nonmatch).size == 4990
}

test "the order of a group's names makes no difference" {
  usual = households.linked_with(home_group)
  shuffled = households.linked_with(["postcode", "surname", "street"])
  expect shuffled == usual and shuffled.weight_table() == usual.weight_table()
  expect shuffled.explain(households.decision(shuffled, 2, 2))
    == usual.explain(households.decision(usual, 2, 2))
}

test "groups are listed in the order declared, each with its fields in the order compared" {
  var linker = households.compared()
  linker.group(["postcode", "street", "surname"])
  linker.group(["born", "given"])
  linked = linker.link()
  expect linked.model.groups == [[2, 3, 4], [0, 1]]

  table = linked.weight_table()
  expect table.starts_with("field     grade      among matches  by chance  weight\n")
  expect table.lines().size == 13
  expect table.ends_with("\ntogether: surname, street, postcode\ntogether: given, born\n")
}

test "a field's name can't break the line for its group" {
  var linker = households.compared()
  linker.compare("year\nborn", a => some(a.born), b => some(b.born), linkage.exactly)
  linker.group(["born", "year\nborn"])
  expect linker.link().weight_table().ends_with("\ntogether: born, year\u{fffd}born\n")
}

test "a group that's refused changes nothing" {
  var linker = households.compared()
  linker.group(home_group)
  expect linker.group([]) fails :too_few_names
  expect linker.group(["town"]) fails :too_few_names
  expect linker.group(["street", "town", "county"]) fails :no_such_field("town")
  expect linker.group(["given", "given"]) fails :already_grouped("given")
  expect linker.group(["given", "street", "postcode"]) fails :already_grouped("street")
  expect linker.link() == households.linked_with(home_group)
  expect linker.group(["given", "born"]) succeeds
}

test "each problem is looked for in all the names before the next, and gives the first at fault" {
  var linker = households.compared()
  linker.group(home_group)
  expect linker.group(["given", "given", "town"]) fails :no_such_field("town")
  expect linker.group(["postcode", "street"]) fails :already_grouped("postcode")
  expect linker.group(["street", "given", "given"]) fails :already_grouped("street")
  expect linker.group(["given", "street", "given"]) fails :already_grouped("given")
}
