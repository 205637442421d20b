// Checks strict fields on 420 people, of whom the last 20 are the twins of the first 20.
import linkage { Grade, Linkage, Linker, Options, Verdict }
import ./helpers { Lists, Person, Tally, drawn, is_near, searched }

const field_names: List<Text> = ["given", "surname", "born", "town"]

// The positions of some of those fields.
const given = 0
const surname = 1
const town = 3

const everyone: List<Person> = helpers.people(420, id => {
  family = id % 400
  [id % 41, family % 67, family % 307, family / 10]
})

fn by_town(people: [Person]) -> Lists { searched(people[..400], people[100..], [town]) }

const families: Lists = by_town(everyone)

// Every value is below 1,000, and a misspelling adds that much.
fn by_spelling(a: Int, b: Int) -> Grade {
  if a == b { :equal } else if (a - b).abs() == 1000 { :close } else { :different }
}

fn compared(lists: Lists) -> Linker<Person, Person> { lists.compared_as(field_names, by_spelling) }

fn linked_with(lists: Lists, strict: [Str], options: Options = Options {}) -> Linkage {
  var linker = compared(lists)
  for name in strict { linker.mark_strict(name) }
  linker.link(options)
}

fn ids_with(lists: Lists, linked: Linkage, verdict: Verdict) -> List<(Int, Int)> {
  linked.with_verdict(verdict).map(each => lists.ids(each)).sorted()
}

fn held_back(lists: Lists, linked: Linkage) -> List<(Int, Int)> {
  linked.decisions.filter(each => each.is_held_back).map(each => lists.ids(each))
}

const true_pairs: List<(Int, Int)> = List.filled_by(300, i => (100 + i, 100 + i))
const twins: List<(Int, Int)> = List.filled_by(20, i => (i, 400 + i))

test "twins match if no field that they differ on is strict" {
  strict: List<Text> = each([], ["surname", "born"])
  linked = linked_with(families, strict)
  expect ids_with(families, linked, :match) == twins + true_pairs
  expect held_back(families, linked).is_empty()
}

test "with given strict, twins are held back for review" {
  linked = linked_with(families, ["given"])
  expect ids_with(families, linked, :match) == true_pairs
  expect ids_with(families, linked, :review) == twins and held_back(families, linked) == twins
  expect linked.with_verdict(:nonmatch).size == 2880
  expect linked.explain(families.decision(linked, 0, 400))
    .lines()[0]
    .ends_with("  different, so held back")
}

test "a pair that isn't held back has the same decision and explanation as before" {
  (usual, strict) = (linked_with(families, []), linked_with(families, ["given"]))
  (same, neighbors) = (families.decision(strict, 100, 100), families.decision(strict, 0, 401))
  expect is_near(same.score, 27.82) and same == families.decision(usual, 100, 100)
  expect is_near(neighbors.score, -17.12) and neighbors == families.decision(usual, 0, 401)
  expect neighbors.verdict == :nonmatch and not neighbors.is_held_back
  expect strict.explain(neighbors) == usual.explain(neighbors)
}

test "a strict field that's missing or close holds nothing back" {
  var people = copy everyone
  people[400].values[given] = none
  people[401].values[given] = 1001
  lists = by_town(people)
  linked = linked_with(lists, ["given"])
  (missing, close) = (lists.decision(linked, 0, 400), lists.decision(linked, 1, 401))
  expect missing.verdict == :match and is_near(missing.score, 20.87)
  expect close.verdict == :match and is_near(close.score, 26.83)
  expect linked.with_verdict(:match).size == 302 and held_back(lists, linked) == twins[2..]
}

test "with equal thresholds, a pair that's held back is a nonmatch" {
  // Both of these round to the same score as match_from does.
  linked = linked_with(families, ["given"], Options { review_from: each(0.95, 0.949_99) })
  expect ids_with(families, linked, :match) == true_pairs
  expect linked.with_verdict(:review).is_empty() and linked.with_verdict(:nonmatch).size == 2900
  expect held_back(families, linked) == twins
}

test "equal probabilities still leave room for a review if the match threshold is raised above 0" {
  linked = linked_with(families, ["given"], Options { review_from: 0.0001, match_from: 0.0001 })
  expect linked.model.thresholds.review_from < 0 and linked.model.thresholds.match_from == 0.01

  held = families.decision(linked, 0, 400)
  expect held.is_held_back and held.verdict == :review and held.score == 0
}

test "twins that would only go to review aren't held back" {
  options = Options { match_from: 0.999 }
  (usual, strict) = (linked_with(families, [], options), linked_with(families, ["given"], options))
  expect ids_with(families, strict, :review) == twins and held_back(families, strict).is_empty()
  expect is_near(families.decision(strict, 0, 400).score, 16.92)
  expect strict.decisions == usual.decisions
  expect strict.decisions.all(each => strict.explain(each) == usual.explain(each))
}

test "pairs that are held back don't count toward a max_matches that the caller set" {
  options = Options { max_matches: 300 }
  expect linked_with(families, [], options) fails :too_many_matches(320)
  expect linked_with(families, ["given"], options) == linked_with(families, ["given"])
  expect linked_with(families, ["given"], Options { max_matches: 299 }) fails :too_many_matches(300)
}

test "a strict field doesn't silence the warning about fields that say the same thing" {
  var people = drawn(980, [100, 200, 3000, 50])
  for edit person in people {
    person.values.push(person.values[3].map(postcode => postcode / 10))
    if person.id % 20 == 0 { person.values[0] = none }
  }

  lists = searched(people[..500], people[480..], [3, 1])
  var linker = lists.compared()
  expect lists.candidates.size == 6289
  expect linker.link() fails :too_many_matches(5037)

  linker.mark_strict("field 0")
  expect linker.link() fails :too_many_matches(5037)
  expect linker.link(Options { max_matches: 1000 }).with_verdict(:match).size == 553

  linker.group(["field 3", "field 4"])
  expect lists.tally(linker.link(), :match) == Tally { true_pairs: 20, others: 0 }
}

test "each strict field that differs says so, in a group too, and the first lowers the score" {
  var linker = compared(families)
  linker.compare("middle", a => some(a.id % 7), b => some(b.id % 7), linkage.exactly)
  linker.mark_strict("middle")
  linker.mark_strict("given")
  linker.group(["middle", "given"])
  linked = linker.link()
  expect linked.decisions.map(each => each.verdict)
    == linked_with(families, ["given"]).decisions.map(each => each.verdict)
  expect linked.weight_table().ends_with("\ntogether: given, middle\nstrict: given, middle\n")

  held = families.decision(linked, 0, 400)
  expect linked.explain(held).lines().map(line => line.ends_with("  different, so held back"))
    == [true, false, false, false, true, false]
  expect held.evidence[0].weight < linked.model.worth_alone(held, 0)
  expect held.evidence[4].weight == linked.model.worth_alone(held, 4)
}

test "twins that are held back don't outscore a weaker pair that matches" {
  var people = copy everyone
  people[200].values[surname] = none
  people[200].values[given] = none
  lists = by_town(people)
  options = Options { match_from: 0.5 }
  (usual, strict) = (linked_with(lists, [], options), linked_with(lists, ["given"], options))

  (weak, held) = (lists.decision(strict, 200, 200), lists.decision(strict, 0, 400))
  expect weak.verdict == :match and held.verdict == :review
  expect held.score < weak.score < lists.decision(usual, 0, 400).score
  expect held.score == strict.model.thresholds.match_from - 0.01
  expect held.score == held.evidence.sum(item => item.weight)
}

test "a strict field changes nothing that's learned, and adds a line to the weight table" {
  (usual, strict) = (linked_with(families, []), linked_with(families, ["given"]))
  expect strict.model == linkage.Model { ..usual.model, strict: [0] }
  expect strict.weight_table() == usual.weight_table() + "strict: given\n"
}

test "strict fields are listed once each, in the order compared" {
  linked = linked_with(families, ["town", "given", "born", "town"])
  expect linked.model.strict == [0, 2, 3]
  expect linked.weight_table().ends_with("\nstrict: given, born, town\n")
}

test "a field's name can't break the line of strict fields" {
  var linker = compared(families)
  linker.compare("middle\nname", a => some(a.id % 7), b => some(b.id % 7), linkage.exactly)
  linker.mark_strict("middle\nname")
  expect linker.link().weight_table().ends_with("\nstrict: middle\u{fffd}name\n")
}

test "marking a field that hasn't been compared changes nothing, and nor does marking one again" {
  var linker = compared(families)
  expect linker.mark_strict("age") fails :no_such_field("age")
  expect linker.link() == linked_with(families, [])

  linker.mark_strict("given")
  linker.mark_strict("given")
  (twice, once) = (linker.link(), linked_with(families, ["given"]))
  expect twice == once and twice.weight_table() == once.weight_table()
}
