// Helps the other tests to link lists of numbered people, whose fields are all compared `exactly`.
import linkage { Linkage, Linker, Pair, Verdict }

// No comparison sees the id.
pub data Person { id: Int, values: List<Int?> }

pub data Lists { left: List<Person>, right: List<Person>, candidates: List<Pair> }

pub fn people(count: Size, values_of: fn(Int) -> List<Int?>) -> List<Person> {
  List.filled_by(count, id => Person { id, values: values_of(id) })
}

// Each field is drawn from the numbers below its range.
pub fn drawn(count: Size, ranges: [Int], seed: Int = 1) -> List<Person> {
  var x = seed
  people(count, _ => ranges.map(range => {
    x = x * 48_271 % 2_147_483_647
    some(x % range)
  }))
}

// The candidates are the pairs that share a value in any of the fields at these positions.
pub fn searched(left: [Person], right: [Person], keys: [Int]) -> Lists {
  var candidates = Set<Pair>()
  for key in keys {
    var holders = Map<Int, List<Int>>()
    for j, person in right {
      if person.values[key] is some(value) { holders.get_or_insert(value, []).push(j) }
    }

    for i, person in left {
      if person.values[key] is some(value) and holders.get(value) is some(found) {
        for j in found { candidates.add(Pair { left: i, right: j }) }
      }
    }
  }

  Lists { left, right, candidates: candidates.keys() }
}

// Each field is named by its position.
pub fn Lists.compared(self, sample_size: Size = 200_000) -> Linker<Person, Person> {
  var linker = Linker.new(@left, @right, @candidates)
  for i in 0..@left[0].values.size {
    linker.compare("field {i}", a => a.values[i], b => b.values[i], linkage.exactly, sample_size)
  }

  linker
}

pub fn Lists.link(self) -> Linkage { @compared().link() }

pub data Tally { true_pairs: Int, others: Int }

pub fn Lists.tally(self, linked: Linkage, verdict: Verdict) -> Tally {
  found = linked.decisions.filter(each => each.verdict == verdict)
  true_pairs = found.count(each => @left[each.pair.left].id == @right[each.pair.right].id)
  Tally { true_pairs, others: found.size - true_pairs }
}
