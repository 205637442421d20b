// Checks what `link` learns against the model as README.md gives it, worked out the slow way: pair
// by pair over the whole of both lists, with no patterns, sample or tables. It sees only what a
// caller does, and shares no code with the package.
import linkage { ByGrade, Grade, Linkage, Linker, Options, Pair }

// With so few values, generated records often agree.
type Few = Int where 0 <= it <= 5
type Record = [Few?; 4]
type Records = List<Record> where it.size <= 12

// It gives all four grades, and tells the left value from the right one.
fn lopsided(a: Int, b: Int) -> Grade {
  if a == b { :equal } else if b == a + 1 { :close } else if a == 5 { :missing } else { :different }
}

// The fields to compare, in sets. A set of two or more is declared a group.
const layouts: List<List<List<Int>>> = [
  [[0], [1], [2]],
  [[0, 2], [1]],
  [[0, 1, 2]],
  [[0], [3, 1, 2]],
  [[1, 3], [0, 2]],
]

data Case { left: List<Record>, right: List<Record>, candidates: List<Pair>, sets: List<List<Int>> }

fn positions<T>(items: [T]) -> List<Int> { List.filled_by(items.size, i => i) }

fn pairs_of(lefts: [Int], rights: [Int]) -> List<Pair> {
  lefts.flat_map(left => rights.map(right => Pair { left, right }))
}

// The fields on which some candidate isn't missing.
fn Case.graded_fields(self) -> List<Int> {
  @sets
    .flat_map(set => set)
    .filter(field => @candidates.any(pair => @grade(pair, field) != :missing))
}

// Whether a record has a value, and has every field that some one candidate agrees on.
fn Case.could_be_found(self, record: Record) -> Bool {
  if @candidates.is_empty() { return true }
  fields = @graded_fields()
  fields.any(field => record[field] is not none) and @candidates.any(pair => {
    fields.all(field => record[field] is not none or @grade(pair, field) is :different | :missing)
  })
}

fn Case.findable_lefts(self) -> List<Int> {
  positions(@left).filter(i => @candidates.any(pair => pair.left == i) or @could_be_found(@left[i]))
}

fn Case.findable_rights(self) -> List<Int> {
  positions(@right)
    .filter(i => @candidates.any(pair => pair.right == i) or @could_be_found(@right[i]))
}

// The pairs that the weights are learned from.
fn Case.pairs(self) -> List<Pair> { pairs_of(@findable_lefts(), @findable_rights()) }

fn Case.link(self, strict: [Int] = []) -> Linkage {
  var linker = Linker.new(@left, @right, @candidates)
  for field in 0..@sets.sum(set => set.size) {
    linker.compare("field {field}", a => a[field], b => b[field], (a, b) => lopsided(a, b))
    if strict.has(field) { linker.mark_strict("field {field}") }
  }

  for set in @sets {
    names = set.map(field => "field {field}")
    if names.size > 1 { linker.group(names) }
  }

  linker.link(Options { max_matches: @candidates.size, check_equal_pairs: false })
}

fn Case.grade(self, pair: Pair, field: Int) -> Grade {
  a = @left[pair.left][field] else return :missing
  b = @right[pair.right][field] else return :missing
  lopsided(a, b)
}

// How many records there are with one of a pair's values, not counting the pair's left one.
fn Case.other_holders(self, pair: Pair, field: Int) -> F64 {
  values = [@left[pair.left][field], @right[pair.right][field]]
  F64((@left + @right).count(record => values.has(record[field])) - 1)
}

fn rate(rates: ByGrade<F64>, grade: Grade) -> F64 {
  match grade {
    :equal => rates.equal
    :close => rates.close
    :different => rates.different
    :missing => 0.0
  }
}

// What a grade multiplies a pair's odds by, which is m / u.
fn ratio(field: linkage.Field, grade: Grade) -> F64 {
  if grade == :missing { return 1.0 }
  rate(field.among_matches, grade) / rate(field.by_chance, grade)
}

// How likely a pair is to be a match, by its grades alone.
fn Case.probability(self, linked: Linkage, pair: Pair) -> F64 {
  if not @candidates.has(pair) { return 0.0 }
  var odds = F64(linked.model.prior).exp2()
  ratios = List.filled_by(linked.model.fields.size, i => {
    ratio(linked.model.fields[i], @grade(pair, i))
  })

  worths = ratios.map(each => each.log2())
  for field in 0..ratios.size {
    if @covering(field, worths) is none { odds *= ratios[field] }
  }

  odds / (1.0 + odds)
}

// Returns the field that counts instead of this one, given each one's worth alone.
fn Case.covering(self, field: Int, worths: [F64]) -> Int? {
  if worths[field] <= 0.0 { return none }
  set = @sets.first_where(set => set.has(field)) else panic("every field is in a set")
  first = set.sorted_by(member => (-worths[member], member))[0]
  if first == field { none } else { first }
}

// Whether a pair isn't a candidate, and has two unlike values in this field.
fn Case.is_sampled(self, pair: Pair, field: Int) -> Bool {
  a = @left[pair.left][field] else return false
  b = @right[pair.right][field] else return false
  a != b and not @candidates.has(pair)
}

// Returns the pairs whose grades count for a field, with how much each does. The sampled pairs of
// the whole lists stand in for those that the weights are learned from.
fn Case.graded(self, field: Int) -> List<(Pair, F64)> {
  pairs = @pairs()
  exact = pairs.filter(pair => not @is_sampled(pair, field))
  if exact.size == pairs.size { return exact.map(pair => (pair, 1.0)) }

  sampled = pairs_of(positions(@left), positions(@right)).filter(pair => @is_sampled(pair, field))
  scale = F64(pairs.size - exact.size) / F64(sampled.size)
  exact.map(pair => (pair, 1.0)) + sampled.map(pair => (pair, scale))
}

// Counts one field's grades, with each pair counting by `share`. Each grade that occurs gets its
// imagined pairs.
fn Case.counts(self, field: Int, imagined: [F64], share: fn(Pair) -> F64) -> List<F64> {
  List.filled_by(3, i => {
    graded = @graded(field).filter(((pair, _)) => @grade(pair, field) == Grade.all[i])
    if graded.is_empty() { return 0.0 }
    imagined[i] + graded.sum(((pair, weight)) => weight * share(pair))
  })
}

// Returns the rates for one side's counts. If the matches differ more often than the chance pairs,
// both sides take the rate at which all pairs differ.
fn rates(side: [F64], matches: [F64], chance: [F64]) -> List<F64> {
  if matches[2] * chance.sum() <= chance[2] * matches.sum() or side[0] + side[1] == 0.0 {
    return side.map(count => if count == 0.0 { 0.0 } else { count / side.sum() })
  }

  differing = (matches[2] + chance[2]) / (matches.sum() + chance.sum())
  side[..2].map(count => (1.0 - differing) * count / (side[0] + side[1])) + [differing]
}

// The prior is rounded to a hundredth of a bit, which can move a count by 0.35%, and the last round
// may have moved one by 0.45%. A rate divides one count by another.
fn is_near(learned: ByGrade<F64>, plain: [F64]) -> Bool {
  [0, 1, 2].all(i => (rate(learned, Grade.all[i]) - plain[i]).abs() <= 0.016 * plain[i])
}

// Whether two or more fields give some pairs one grade and some another, apart from `missing`. A
// group is one field, which does if any member does.
fn Case.has_two_fields_that_vary(self) -> Bool {
  varying = @sets.count(set => set.any(field => {
    given = @graded(field).map(((pair, _)) => @grade(pair, field))
    Set.of(given.filter(grade => grade != :missing)).size > 1
  }))

  varying >= 2
}

// The estimate has settled if one more round would give the same rates and the same prior.
fn Case.expect_settled(self, linked: Linkage) {
  for i, field in linked.model.fields {
    matched = @counts(i, [2.0, 0.5, 0.5], pair => @probability(linked, pair))
    chance = @counts(i, [0.5, 0.5, 0.5], pair => 1.0 - @probability(linked, pair))
    expect is_near(field.among_matches, rates(matched, matched, chance))
    expect is_near(field.by_chance, rates(chance, matched, chance))
  }

  matches = if @has_two_fields_that_vary() {
    @pairs().sum(pair => @probability(linked, pair))
  } else {
    F64(min(@candidates.size, min(@findable_lefts().size, @findable_rights().size))) / 2.0
  }

  // One imagined pair is split between the matches and the rest.
  predicted = linked.model.probability(0) * F64(@pairs().size + 1)
  expect 0.984 * matches <= predicted <= 1.016 * (matches + 1.0)
}

fn Case.worth_alone(self, linked: Linkage, pair: Pair, field: Int) -> F64 {
  grade = @grade(pair, field)
  plain = ratio(linked.model.fields[field], grade).log2()
  if grade is :different | :missing { return plain }

  alike = @candidates.filter(other => @grade(other, field) == grade)
  usual = alike.sum(other => @probability(linked, other) * @other_holders(other, field))
    / alike.sum(other => @probability(linked, other))
  for_rarity = (usual / @other_holders(pair, field)).log2()
  if grade == :close and for_rarity > 0.0 { plain } else { plain + for_rarity }
}

fn Case.expect_plain_decisions(self, linked: Linkage) {
  expect linked.decisions.map(decision => decision.pair) == @candidates
  can_match = @has_two_fields_that_vary()
  for decision in linked.decisions {
    alone = List.filled_by(decision.evidence.size, i => F64(linked.model.worth_alone(decision, i)))

    // Three roundings go into a weight, and the prior's can move `usual` by as much as a fourth.
    for field, item in decision.evidence {
      expect item.finding.grade() == @grade(decision.pair, field)
      expect (alone[field] - @worth_alone(linked, decision.pair, field)).abs() <= 0.020_001

      covering = @covering(field, alone)
      expect linked.model.covered_by(decision, field) == covering
      expect F64(item.weight) == if covering is none { alone[field] } else { 0.0 }
    }

    expect decision.score == decision.evidence.sum(item => item.weight)

    // The odds of 95% are 19 to 1, which is 4.25 bits.
    log_odds = linked.model.prior + decision.score
    expect (decision.verdict == :match) == (can_match and log_odds >= 4.25 and decision.score > 0)
    expect (decision.verdict == :nonmatch) == (log_odds < -4.25)
  }
}

// `usual` is the result with no strict field, which has been checked against the plain model.
fn Case.expect_held_back(self, linked: Linkage, usual: Linkage, strict: [Int]) {
  expect linked.model == linkage.Model { ..usual.model, strict }
  expect linked.decisions.map(decision => decision.pair) == @candidates
  expect linked.decisions.sorted_by(each => each.score).map(each => each.verdict.rank).is_sorted()

  for i, decision in linked.decisions {
    before = usual.decisions[i]
    differs = strict.any(field => @grade(decision.pair, field) == :different)
    expect decision.is_held_back == (before.verdict == :match and differs)
    if decision.is_held_back {
      expect decision.verdict == :review
      expect decision.score == decision.evidence.sum(item => item.weight)
    } else {
      expect decision == before
    }
  }
}

test "the rates, weights and verdicts are those of the plain model" (
  left: Records,
  others: Records,
  shared: u8,
  dropped: List<u8>,
  is_strict: [Bool; 4],
  is_searched: Bool,
) {
  // The right list begins with some of the left one's records, so that there are matches to find.
  right = left.first_items(shared) + others
  var case = Case { left, right, candidates: [], sets: each(layouts) }
  case.candidates = pairs_of(positions(left), positions(right))
    .filter(pair => not is_searched or case.grade(pair, 0) is :equal | :close)
  for pick in dropped {
    if not case.candidates.is_empty() {
      _ = case.candidates.swap_remove(Int(pick) % case.candidates.size)
    }
  }

  linked = case.link()
  case.expect_settled(linked)
  case.expect_plain_decisions(linked)

  strict = List.filled_by(linked.model.fields.size, i => i).filter(field => is_strict[field])
  case.expect_held_back(case.link(strict), linked, strict)
}
