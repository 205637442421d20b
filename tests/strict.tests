// Checks strict fields on 420 people, of whom the last 20 are the twins of the first 20.
import linkage { Grade, Linkage, Linker, Options, Pair }

// No comparison sees the id.
data Person { id: Int, given: Int?, surname: Int?, born: Int?, town: Int? }

const everyone: List<Person> = List.filled_by(420, id => {
  family = id % 400
  Person { id, given: id % 41, surname: family % 67, born: family % 307, town: family / 10 }
})

data Lists { left: List<Person>, right: List<Person>, candidates: List<Pair> }

fn by_town(people: [Person]) -> Lists {
  (left, right) = (people[..400], people[100..])
  var candidates = List<Pair>()
  for i, a in left {
    for j, b in right {
      if a.town == b.town { candidates.push(Pair { left: i, right: j }) }
    }
  }

  Lists { left, right, candidates }
}

const families: Lists = by_town(everyone)

fn by_name(a: Int, b: Int) -> Grade {
  if a == b { :equal } else if (a - b).abs() == 1000 { :close } else { :different }
}

fn Lists.compared(self) -> Linker<Person, Person> {
  var linker = Linker.new(@left, @right, @candidates)
  linker.compare("given", a => a.given, b => b.given, by_name)
  linker.compare("surname", a => a.surname, b => b.surname, linkage.exactly)
  linker.compare("born", a => a.born, b => b.born, linkage.exactly)
  linker.compare("town", a => a.town, b => b.town, linkage.exactly)
  linker
}

fn Lists.linked_with(self, strict: [Str], options: Options = Options {}) -> Linkage {
  var linker = @compared()
  for name in strict { linker.mark_strict(name) }
  linker.link(options)
}

test "a strict field changes nothing that's learned, and adds a line to the weight table" {
  (usual, strict) = (families.linked_with([]), families.linked_with(["given"]))
  expect strict.model == linkage.Model { ..usual.model, strict: [0] }
  expect strict.weight_table() == usual.weight_table() + "strict: given\n"
}

test "strict fields are listed once each, in the order compared" {
  linked = families.linked_with(["town", "given", "born", "town"])
  expect linked.model.strict == [0, 2, 3]
  expect linked.weight_table().ends_with("\nstrict: given, born, town\n")
}

test "a field's name can't break the line of strict fields" {
  var linker = families.compared()
  linker.compare("middle\nname", a => some(a.id % 7), b => some(b.id % 7), linkage.exactly)
  linker.mark_strict("middle\nname")
  expect linker.link().weight_table().ends_with("\nstrict: middle\u{fffd}name\n")
}

test "marking a field that hasn't been compared changes nothing, and nor does marking one again" {
  var linker = families.compared()
  expect linker.mark_strict("age") fails :no_such_field("age")
  expect linker.link() == families.linked_with([])

  linker.mark_strict("given")
  linker.mark_strict("given")
  (twice, once) = (linker.link(), families.linked_with(["given"]))
  expect twice == once and twice.weight_table() == once.weight_table()
}
