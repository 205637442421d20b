// What the tests share: lists of made-up people, and ways to search, compare and judge them.
// plain_model.tests has helpers of its own, so that it shares no slip with the other tests.
import linkage { Bits, Decision, Grade, Linkage, Linker, Pair, Verdict }

// No comparison sees the id.
pub data Person { id: Int, values: List<Int?> }

pub data Lists { left: List<Person>, right: List<Person>, candidates: List<Pair> }

pub fn people(count: Size, values_of: fn(Int) -> List<Int?>) -> List<Person> {
  List.filled_by(count, id => Person { id, values: values_of(id) })
}

// Each field is drawn from the numbers below its range.
pub fn drawn(count: Size, ranges: [Int], seed: Int = 1) -> List<Person> {
  var x = seed
  people(count, _ => ranges.map(range => {
    x = x * 48_271 % 2_147_483_647
    some(x % range)
  }))
}

pub fn pairs(positions: [(Int, Int)]) -> Set<Pair> {
  Set.of(positions.map(((left, right)) => Pair { left, right }))
}

pub fn all_pairs(left_size: Size, right_size: Size) -> List<Pair> {
  List.filled_by(left_size * right_size, i => Pair { left: i / right_size, right: i % right_size })
}

// The candidates are the pairs that share a value in any of the fields at these positions.
pub fn searched(left: [Person], right: [Person], keys: [Int]) -> Lists {
  var candidates = Set<Pair>()
  for key in keys {
    var holders = Map<Int, List<Int>>()
    for j, person in right {
      if person.values[key] is some(value) { holders.get_or_insert(value, []).push(j) }
    }

    for i, person in left {
      if person.values[key] is some(value) and holders.get(value) is some(found) {
        for j in found { candidates.add(Pair { left: i, right: j }) }
      }
    }
  }

  Lists { left, right, candidates: candidates.keys() }
}

// A negative number is a blank.
pub fn within_one(a: Int, b: Int) -> Grade {
  if a < 0 or b < 0 { return :missing }
  if a == b { :equal } else if (a - b).abs() == 1 { :close } else { :different }
}

// A negative number is a blank. 0 stands for an initial, which isn't a blank, though it says
// nothing against another. On the left it's close to any name, and on the right it differs.
pub fn by_name_or_initial(a: Int, b: Int) -> Grade {
  if a < 0 or b < 0 or (a == 0 and b == 0) { return :missing }
  if a == 0 { :close } else { linkage.exactly(a, b) }
}

// `names` has one for each of a person's values, and `grade` compares them all.
pub fn Lists.compared_as(
  self,
  names: [Text],
  grade: fn(Int, Int) -> Grade,
  sample_size: Size = 200_000,
) -> Linker<Person, Person> {
  from self

  var linker = Linker.new(@left, @right, @candidates)
  for i, name in names {
    linker.compare(name, a => a.values[i], b => b.values[i], grade, sample_size)
  }

  linker
}

// Each field is named by its position, and compared `exactly`.
pub fn Lists.compared(self, sample_size: Size = 200_000) -> Linker<Person, Person> {
  names = List.filled_by(@left[0].values.size, i => "field {i}")
  @compared_as(names, linkage.exactly, sample_size)
}

pub fn Lists.link(self) -> Linkage { @compared().link() }

pub fn Lists.ids(self, decision: Decision) -> (Int, Int) {
  (@left[decision.pair.left].id, @right[decision.pair.right].id)
}

// Returns the decision for the two people with these ids.
pub fn Lists.decision(self, linked: Linkage, left: Int, right: Int) -> Decision {
  linked.decisions.first_where(each => @ids(each) == (left, right))
    else panic("they're a candidate")
}

// The candidates that have one verdict. A true pair is one person's two records.
pub data Tally { true_pairs: Int, others: Int }

pub fn Lists.tally(self, linked: Linkage, verdict: Verdict) -> Tally {
  found = linked.decisions.filter(each => each.verdict == verdict).map(each => @ids(each))
  true_pairs = found.count(((left, right)) => left == right)
  Tally { true_pairs, others: found.size - true_pairs }
}

pub fn is_near(found: Bits, expected: Bits) -> Bool { (found - expected).abs() <= 0.05 }
