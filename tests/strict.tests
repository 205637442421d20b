// Checks strict fields on 420 people, of whom the last 20 are the twins of the first 20.
import linkage { Bits, Decision, Grade, Linkage, Linker, Options, Pair, Verdict }
import ./numbered

// No comparison sees the id.
data Person { id: Int, given: Int?, surname: Int?, born: Int?, town: Int? }

const everyone: List<Person> = List.filled_by(420, id => {
  family = id % 400
  Person { id, given: id % 41, surname: family % 67, born: family % 307, town: family / 10 }
})

data Lists { left: List<Person>, right: List<Person>, candidates: List<Pair> }

fn by_town(people: [Person]) -> Lists {
  (left, right) = (people[..400], people[100..])
  var candidates = List<Pair>()
  for i, a in left {
    for j, b in right {
      if a.town == b.town { candidates.push(Pair { left: i, right: j }) }
    }
  }

  Lists { left, right, candidates }
}

const families: Lists = by_town(everyone)

fn by_name(a: Int, b: Int) -> Grade {
  if a == b { :equal } else if (a - b).abs() == 1000 { :close } else { :different }
}

fn Lists.compared(self) -> Linker<Person, Person> {
  var linker = Linker.new(@left, @right, @candidates)
  linker.compare("given", a => a.given, b => b.given, by_name)
  linker.compare("surname", a => a.surname, b => b.surname, linkage.exactly)
  linker.compare("born", a => a.born, b => b.born, linkage.exactly)
  linker.compare("town", a => a.town, b => b.town, linkage.exactly)
  linker
}

fn Lists.linked_with(self, strict: [Str], options: Options = Options {}) -> Linkage {
  var linker = @compared()
  for name in strict { linker.mark_strict(name) }
  linker.link(options)
}

fn Lists.ids(self, decision: Decision) -> (Int, Int) {
  (@left[decision.pair.left].id, @right[decision.pair.right].id)
}

// Returns the decision for the two people with these ids.
fn Lists.decision(self, linked: Linkage, left: Int, right: Int) -> Decision {
  linked.decisions.first_where(each => @ids(each) == (left, right))
    else panic("they're a candidate")
}

fn Lists.with_verdict(self, linked: Linkage, verdict: Verdict) -> List<(Int, Int)> {
  linked.with_verdict(verdict).map(each => @ids(each)).sorted()
}

fn Lists.held_back(self, linked: Linkage) -> List<(Int, Int)> {
  linked.decisions.filter(each => each.is_held_back).map(each => @ids(each))
}

const true_pairs: List<(Int, Int)> = List.filled_by(300, i => (100 + i, 100 + i))
const twins: List<(Int, Int)> = List.filled_by(20, i => (i, 400 + i))

fn is_near(found: Bits, expected: Bits) -> Bool { (found - expected).abs() <= 0.05 }

test "twins match if no field that they differ on is strict" {
  strict: List<Text> = each([], ["surname", "born"])
  linked = families.linked_with(strict)
  expect families.with_verdict(linked, :match) == twins + true_pairs
  expect families.held_back(linked).is_empty()
}

test "with given strict, twins are held back for review" {
  linked = families.linked_with(["given"])
  expect families.with_verdict(linked, :match) == true_pairs
  expect families.with_verdict(linked, :review) == twins and families.held_back(linked) == twins
  expect linked.with_verdict(:nonmatch).size == 2880
  expect linked.explain(families.decision(linked, 0, 400))
    .lines()[0]
    .ends_with("  different, so held back")
}

test "a pair that isn't held back has the same decision and explanation as before" {
  (usual, strict) = (families.linked_with([]), families.linked_with(["given"]))
  (same, neighbors) = (families.decision(strict, 100, 100), families.decision(strict, 0, 401))
  expect is_near(same.score, 27.82) and same == families.decision(usual, 100, 100)
  expect is_near(neighbors.score, -17.12) and neighbors == families.decision(usual, 0, 401)
  expect neighbors.verdict == :nonmatch and not neighbors.is_held_back
  expect strict.explain(neighbors) == usual.explain(neighbors)
}

test "a strict field that's missing or close holds nothing back" {
  var people = copy everyone
  people[400].given = none
  people[401].given = 1001
  lists = by_town(people)
  linked = lists.linked_with(["given"])
  (missing, close) = (lists.decision(linked, 0, 400), lists.decision(linked, 1, 401))
  expect missing.verdict == :match and is_near(missing.score, 20.87)
  expect close.verdict == :match and is_near(close.score, 26.83)
  expect linked.with_verdict(:match).size == 302 and lists.held_back(linked) == twins[2..]
}

test "with equal thresholds, a pair that's held back is a nonmatch" {
  // Both of these round to the same score as match_from does.
  linked = families.linked_with(["given"], Options { review_from: each(0.95, 0.949_99) })
  expect families.with_verdict(linked, :match) == true_pairs
  expect linked.with_verdict(:review).is_empty() and linked.with_verdict(:nonmatch).size == 2900
  expect families.held_back(linked) == twins
}

test "equal probabilities still leave room for a review if the match threshold is raised above 0" {
  linked = families.linked_with(["given"], Options { review_from: 0.0001, match_from: 0.0001 })
  expect linked.model.thresholds.review_from < 0 and linked.model.thresholds.match_from == 0.01

  held = families.decision(linked, 0, 400)
  expect held.is_held_back and held.verdict == :review and held.score == 0
}

test "twins that would only go to review aren't held back" {
  options = Options { match_from: 0.999 }
  (usual, strict) = (families.linked_with([], options), families.linked_with(["given"], options))
  expect families.with_verdict(strict, :review) == twins and families.held_back(strict).is_empty()
  expect is_near(families.decision(strict, 0, 400).score, 16.92)
  expect strict.decisions == usual.decisions
  expect strict.decisions.all(each => strict.explain(each) == usual.explain(each))
}

test "pairs that are held back don't count toward a max_matches that the caller set" {
  options = Options { max_matches: 300 }
  expect families.linked_with([], options) fails :too_many_matches(320)
  expect families.linked_with(["given"], options) == families.linked_with(["given"])
  expect families.linked_with(["given"], Options { max_matches: 299 }) fails :too_many_matches(300)
}

test "a strict field doesn't silence the warning about fields that say the same thing" {
  var people = numbered.drawn(980, [100, 200, 3000, 50])
  for edit person in people {
    person.values.push(person.values[3].map(postcode => postcode / 10))
    if person.id % 20 == 0 { person.values[0] = none }
  }

  lists = numbered.searched(people[..500], people[480..], [3, 1])
  var linker = lists.compared()
  expect lists.candidates.size == 6289
  expect linker.link() fails :too_many_matches(5037)

  linker.mark_strict("field 0")
  expect linker.link() fails :too_many_matches(5037)
  expect linker.link(Options { max_matches: 1000 }).with_verdict(:match).size == 553

  linker.group(["field 3", "field 4"])
  expect lists.tally(linker.link(), :match) == numbered.Tally { true_pairs: 20, others: 0 }
}

test "each strict field that differs says so, in a group too, and the first lowers the score" {
  var linker = families.compared()
  linker.compare("middle", a => some(a.id % 7), b => some(b.id % 7), linkage.exactly)
  linker.mark_strict("middle")
  linker.mark_strict("given")
  linker.group(["middle", "given"])
  linked = linker.link()
  expect linked.decisions.map(each => each.verdict)
    == families.linked_with(["given"]).decisions.map(each => each.verdict)
  expect linked.weight_table().ends_with("\ntogether: given, middle\nstrict: given, middle\n")

  held = families.decision(linked, 0, 400)
  expect linked.explain(held).lines().map(line => line.ends_with("  different, so held back"))
    == [true, false, false, false, true, false]
  expect held.evidence[0].weight < linked.model.worth_alone(held, 0)
  expect held.evidence[4].weight == linked.model.worth_alone(held, 4)
}

test "twins that are held back don't outscore a weaker pair that matches" {
  var people = copy everyone
  people[200].surname = none
  people[200].given = none
  lists = by_town(people)
  options = Options { match_from: 0.5 }
  (usual, strict) = (lists.linked_with([], options), lists.linked_with(["given"], options))

  (weak, held) = (lists.decision(strict, 200, 200), lists.decision(strict, 0, 400))
  expect weak.verdict == :match and held.verdict == :review
  expect held.score < weak.score < lists.decision(usual, 0, 400).score
  expect held.score == strict.model.thresholds.match_from - 0.01
  expect held.score == held.evidence.sum(item => item.weight)
}

test "a strict field changes nothing that's learned, and adds a line to the weight table" {
  (usual, strict) = (families.linked_with([]), families.linked_with(["given"]))
  expect strict.model == linkage.Model { ..usual.model, strict: [0] }
  expect strict.weight_table() == usual.weight_table() + "strict: given\n"
}

test "strict fields are listed once each, in the order compared" {
  linked = families.linked_with(["town", "given", "born", "town"])
  expect linked.model.strict == [0, 2, 3]
  expect linked.weight_table().ends_with("\nstrict: given, born, town\n")
}

test "a field's name can't break the line of strict fields" {
  var linker = families.compared()
  linker.compare("middle\nname", a => some(a.id % 7), b => some(b.id % 7), linkage.exactly)
  linker.mark_strict("middle\nname")
  expect linker.link().weight_table().ends_with("\nstrict: middle\u{fffd}name\n")
}

test "marking a field that hasn't been compared changes nothing, and nor does marking one again" {
  var linker = families.compared()
  expect linker.mark_strict("age") fails :no_such_field("age")
  expect linker.link() == families.linked_with([])

  linker.mark_strict("given")
  linker.mark_strict("given")
  (twice, once) = (linker.link(), families.linked_with(["given"]))
  expect twice == once and twice.weight_table() == once.weight_table()
}
