// Checks groups of fields on 600 people who live in households of three.
import linkage { Linkage, Linker, Pair }

// No comparison sees the id.
data Person { id: Int, given: Int, born: Int, surname: Int, street: Int?, postcode: Int }

const everyone: List<Person> = List.filled_by(600, id => {
  home = id / 3
  Person {
    id,
    given: id % 41,
    born: id % 101,
    surname: home % 67,
    street: home,
    postcode: home / 10,
  }
})

// One person of each household is in both lists.
const lefts: List<Person> = everyone.filter(person => person.id % 3 != 0)
const rights: List<Person> = everyone.filter(person => person.id % 3 != 1)

const home_group: List<Text> = ["surname", "street", "postcode"]

fn pairs_where<T>(left: [T], right: [T], is_candidate: fn(T, T) -> Bool) -> List<Pair> {
  var pairs = List<Pair>()
  for i, a in left {
    for j, b in right {
      if is_candidate(a, b) { pairs.push(Pair { left: i, right: j }) }
    }
  }

  pairs
}

data Lists { left: List<Person>, right: List<Person>, candidates: List<Pair> }

fn by_postcode(left: [Person], right: [Person]) -> Lists {
  Lists { left, right, candidates: pairs_where(left, right, (a, b) => a.postcode == b.postcode) }
}

const households: Lists = by_postcode(lefts, rights)

fn Lists.compared(self) -> Linker<Person, Person> {
  var linker = Linker.new(@left, @right, @candidates)
  linker.compare("given", a => some(a.given), b => some(b.given), linkage.exactly)
  linker.compare("born", a => some(a.born), b => some(b.born), linkage.exactly)
  linker.compare("surname", a => some(a.surname), b => some(b.surname), linkage.exactly)
  linker.compare("street", a => a.street, b => b.street, linkage.exactly)
  linker.compare("postcode", a => some(a.postcode), b => some(b.postcode), linkage.exactly)
  linker
}

fn Lists.linked_with(self, names: [Text]) -> Linkage {
  var linker = @compared()
  linker.group(names)
  linker.link()
}

test "the order of a group's names makes no difference" {
  usual = households.linked_with(home_group)
  shuffled = households.linked_with(["postcode", "surname", "street"])
  expect shuffled == usual and shuffled.weight_table() == usual.weight_table()
}

test "groups are listed in the order declared, each with its fields in the order compared" {
  var linker = households.compared()
  linker.group(["postcode", "street", "surname"])
  linker.group(["born", "given"])
  linked = linker.link()
  expect linked.model.groups == [[2, 3, 4], [0, 1]]

  table = linked.weight_table()
  expect table.starts_with("field     grade      among matches  by chance  weight\n")
  expect table.lines().size == 13
  expect table.ends_with("\ntogether: surname, street, postcode\ntogether: given, born\n")
}

test "a field's name can't break the line for its group" {
  var linker = households.compared()
  linker.compare("year\nborn", a => some(a.born), b => some(b.born), linkage.exactly)
  linker.group(["born", "year\nborn"])
  expect linker.link().weight_table().ends_with("\ntogether: born, year\u{fffd}born\n")
}

test "a group that's refused changes nothing" {
  var linker = households.compared()
  linker.group(home_group)
  expect linker.group([]) fails :too_few_names
  expect linker.group(["town"]) fails :too_few_names
  expect linker.group(["street", "town", "county"]) fails :no_such_field("town")
  expect linker.group(["given", "given"]) fails :already_grouped("given")
  expect linker.group(["given", "street", "postcode"]) fails :already_grouped("street")
  expect linker.link() == households.linked_with(home_group)
  expect linker.group(["given", "born"]) succeeds
}

test "each problem is looked for in all the names before the next, and gives the first at fault" {
  var linker = households.compared()
  linker.group(home_group)
  expect linker.group(["given", "given", "town"]) fails :no_such_field("town")
  expect linker.group(["postcode", "street"]) fails :already_grouped("postcode")
  expect linker.group(["street", "given", "given"]) fails :already_grouped("street")
  expect linker.group(["given", "street", "given"]) fails :already_grouped("given")
}
