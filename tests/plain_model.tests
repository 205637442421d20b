// Checks what `link` learns against the model as README.md gives it, worked out the slow way: pair
// by pair over the whole of both lists, with no patterns, sample or tables. It sees only what a
// caller does, and shares no code with the package.
import linkage { ByGrade, Grade, Linkage, Linker, Options, Pair }

// With so few values, generated records often agree.
type Few = Int where 0 <= it <= 5
type Record = [Few?; 4]
type Records = List<Record> where it.size <= 12

// It gives all four grades, and tells the left value from the right one.
fn lopsided(a: Int, b: Int) -> Grade {
  if a == b { :equal } else if b == a + 1 { :close } else if a == 5 { :missing } else { :different }
}

// The fields to compare, in sets. A set of two or more is declared a group.
const layouts: List<List<List<Int>>> = [
  [[0], [1], [2]],
  [[0, 2], [1]],
  [[0, 1, 2]],
  [[0], [3, 1, 2]],
  [[1, 3], [0, 2]],
]

data Case { left: List<Record>, right: List<Record>, candidates: List<Pair>, sets: List<List<Int>> }

fn positions<T>(items: [T]) -> List<Int> { List.filled_by(items.size, i => i) }

fn pairs_of(lefts: [Int], rights: [Int]) -> List<Pair> {
  lefts.flat_map(left => rights.map(right => Pair { left, right }))
}

// The fields on which some candidate isn't missing.
fn Case.graded_fields(self) -> List<Int> {
  @sets
    .flat_map(set => set)
    .filter(field => @candidates.any(pair => @grade(pair, field) != :missing))
}

// Whether a record has a value, and has every field that some one candidate agrees on.
fn Case.could_be_found(self, record: Record) -> Bool {
  if @candidates.is_empty() { return true }
  fields = @graded_fields()
  fields.any(field => record[field] is not none) and @candidates.any(pair => {
    fields.all(field => record[field] is not none or @grade(pair, field) is :different | :missing)
  })
}

// The records that the weights are learned from. `candidates` stand for the pairs in `taken`.
data Basis { lefts: List<Int>, rights: List<Int>, candidates: List<Pair>, taken: List<Pair> }

fn Case.findable(self) -> Basis {
  Basis {
    lefts: positions(@left)
      .filter(i => @candidates.any(pair => pair.left == i) or @could_be_found(@left[i])),
    rights: positions(@right)
      .filter(i => @candidates.any(pair => pair.right == i) or @could_be_found(@right[i])),
    candidates: @candidates,
    taken: @candidates,
  }
}

fn Case.without_copies(self) -> Basis {
  (all, fields) = (@findable(), @graded_fields())
  taken = @candidates.map(pair => Pair {
    left: original(@left, all.lefts, fields, pair.left),
    right: original(@right, all.rights, fields, pair.right),
  })

  Basis {
    lefts: all.lefts.filter(i => original(@left, all.lefts, fields, i) == i),
    rights: all.rights.filter(i => original(@right, all.rights, fields, i) == i),
    candidates: positions(taken).filter(i => taken.find(taken[i]) == i).map(i => @candidates[i]),
    taken,
  }
}

// Returns the first of these records that has the same values as record i.
fn original(list: [Record], records: [Int], fields: [Int], i: Int) -> Int {
  records.first_where(other => fields.all(field => list[other][field] == list[i][field]))
    else panic("it's one of them")
}

fn Case.link(self, strict: [Int] = [], match_from: F64 = 0.95) -> Linkage {
  var linker = Linker.new(@left, @right, @candidates)
  for field in 0..@sets.sum(set => set.size) {
    linker.compare("field {field}", a => a[field], b => b[field], (a, b) => lopsided(a, b))
    if strict.has(field) { linker.mark_strict("field {field}") }
  }

  for set in @sets {
    names = set.map(field => "field {field}")
    if names.size > 1 { linker.group(names) }
  }

  linker.link(Options {
    review_from: min(match_from, 0.05),
    match_from,
    max_matches: @candidates.size,
    check_equal_pairs: false,
  })
}

fn Case.grade(self, pair: Pair, field: Int) -> Grade {
  a = @left[pair.left][field] else return :missing
  b = @right[pair.right][field] else return :missing
  lopsided(a, b)
}

// How many records there are with one of a pair's values, not counting the pair's left one.
fn Case.other_holders(self, pair: Pair, field: Int) -> F64 {
  values = [@left[pair.left][field], @right[pair.right][field]]
  F64((@left + @right).count(record => values.has(record[field])) - 1)
}

fn rate(rates: ByGrade<F64>, grade: Grade) -> F64 {
  match grade {
    :equal => rates.equal
    :close => rates.close
    :different => rates.different
    :missing => 0.0
  }
}

// What a grade multiplies a pair's odds by, which is m / u.
fn ratio(field: linkage.Field, grade: Grade) -> F64 {
  if grade == :missing { return 1.0 }
  rate(field.among_matches, grade) / rate(field.by_chance, grade)
}

// How likely a candidate is to be a match, by its grades alone.
fn Case.probability(self, linked: Linkage, pair: Pair) -> F64 {
  var odds = F64(linked.model.prior).exp2()
  ratios = List.filled_by(linked.model.fields.size, i => {
    ratio(linked.model.fields[i], @grade(pair, i))
  })

  worths = ratios.map(each => each.log2())
  for field in 0..ratios.size {
    if @covering(field, worths) is none { odds *= ratios[field] }
  }

  odds / (1.0 + odds)
}

// Returns the field that counts instead of this one, given each one's worth alone.
fn Case.covering(self, field: Int, worths: [F64]) -> Int? {
  if worths[field] <= 0.0 { return none }
  set = @sets.first_where(set => set.has(field)) else panic("every field is in a set")
  first = set.sorted_by(member => (-worths[member], member))[0]
  if first == field { none } else { first }
}

fn Case.is_unlike(self, pair: Pair, field: Int) -> Bool {
  a = @left[pair.left][field] else return false
  b = @right[pair.right][field] else return false
  a != b
}

// Returns the grades of the pairs that aren't candidates, with how much each counts. Those with
// unlike values are graded as such pairs are in the whole lists.
fn Case.other_grades(self, basis: Basis, field: Int) -> List<(Grade, F64)> {
  others = pairs_of(basis.lefts, basis.rights).filter(pair => not basis.taken.has(pair))
  exact = others.filter(pair => not @is_unlike(pair, field)).map(pair => (@grade(pair, field), 1.0))
  if exact.size == others.size { return exact }

  sampled = pairs_of(positions(@left), positions(@right))
    .filter(pair => @is_unlike(pair, field) and not @candidates.has(pair))
  scale = F64(others.size - exact.size) / F64(sampled.size)
  exact + sampled.map(pair => (@grade(pair, field), scale))
}

// Counts one field's grades, with each pair counting by the `share` for its probability. Each grade
// that occurs gets its imagined pairs.
fn Case.counts(
  self,
  linked: Linkage,
  basis: Basis,
  field: Int,
  imagined: [F64],
  share: fn(F64) -> F64,
) -> List<F64> {
  all = basis.candidates.map(pair => (@grade(pair, field), share(@probability(linked, pair))))
    + @other_grades(basis, field).map(((grade, pairs)) => (grade, pairs * share(0.0)))
  List.filled_by(3, i => {
    graded = all.filter(((grade, _)) => grade == Grade.all[i])
    if graded.is_empty() { 0.0 } else { imagined[i] + graded.sum(((_, pairs)) => pairs) }
  })
}

// Returns the rates for one side's counts. If the matches differ more often than the chance pairs,
// both sides take the rate at which all pairs differ.
fn rates(side: [F64], matches: [F64], chance: [F64]) -> List<F64> {
  if matches[2] * chance.sum() <= chance[2] * matches.sum() or side[0] + side[1] == 0.0 {
    return side.map(count => if count == 0.0 { 0.0 } else { count / side.sum() })
  }

  differing = (matches[2] + chance[2]) / (matches.sum() + chance.sum())
  side[..2].map(count => (1.0 - differing) * count / (side[0] + side[1])) + [differing]
}

// The prior is rounded to a hundredth of a bit, which can move a count by 0.35%, and the last round
// may have moved one by 0.45%. A rate divides one count by another.
fn is_near(learned: ByGrade<F64>, plain: [F64]) -> Bool {
  [0, 1, 2].all(i => (rate(learned, Grade.all[i]) - plain[i]).abs() <= 0.016 * plain[i])
}

// Whether some candidate has two fields that give some pairs one grade and some another, apart from
// `missing`, and on which at most this share of all pairs agree in the same way. A group is one
// field, which does if any member does.
fn Case.has_two_fields_that_vary(self, linked: Linkage, most_agreeing: F64) -> Bool {
  basis = @without_copies()
  varies = List.filled_by(linked.model.fields.size, field => {
    matched = @counts(linked, basis, field, [2.0, 0.5, 0.5], _ => 0.0)
    all = @counts(linked, basis, field, [0.5, 0.5, 0.5], _ => 1.0)
    all.count(pairs => pairs > 0.0) > 1
      and rates(all, matched, all)[..2].all(share => share <= most_agreeing)
  })

  @candidates.any(pair => {
    @sets.count(set => set.any(field => varies[field] and @grade(pair, field) != :missing)) >= 2
  })
}

// Whether the number of matches is the first guess. Where the second field hardly varies, that
// depends on what a count finds, which only shows in the result.
fn Case.is_guess(self, linked: Linkage) -> Bool {
  if not @has_two_fields_that_vary(linked, 1.0) { return true }
  if @has_two_fields_that_vary(linked, 0.749) { return false }

  // A guess keeps the match threshold out of reach, however little is asked for.
  eager = @link(match_from: 1e-300).model.thresholds.match_from
  if eager > 0.01 or not @is_settled(linked, false) { return true }

  found = @without_copies().candidates.sum(pair => @probability(linked, pair))
  expect found >= 0.49 or @has_two_fields_that_vary(linked, 0.751)
  false
}

// Copies are only counted once if the matches can be counted.
fn Case.basis(self, is_guess: Bool) -> Basis {
  if is_guess { @findable() } else { @without_copies() }
}

// The estimate has settled if one more round would give the same rates and the same prior.
fn Case.is_settled(self, linked: Linkage, is_guess: Bool) -> Bool {
  basis = @basis(is_guess)
  for i, field in linked.model.fields {
    matched = @counts(linked, basis, i, [2.0, 0.5, 0.5], probability => probability)
    chance = @counts(linked, basis, i, [0.5, 0.5, 0.5], probability => 1.0 - probability)
    if not is_near(field.among_matches, rates(matched, matched, chance)) { return false }
    if not is_near(field.by_chance, rates(chance, matched, chance)) { return false }
  }

  matches = if is_guess {
    F64(min(basis.candidates.size, min(basis.lefts.size, basis.rights.size))) / 2.0
  } else {
    basis.candidates.sum(pair => @probability(linked, pair))
  }

  // One imagined pair is split between the matches and the rest.
  predicted = linked.model.probability(0) * F64(basis.lefts.size * basis.rights.size + 1)
  0.984 * matches <= predicted <= 1.016 * (matches + 1.0)
}

fn Case.worth_alone(self, linked: Linkage, basis: Basis, pair: Pair, field: Int) -> F64 {
  grade = @grade(pair, field)
  plain = ratio(linked.model.fields[field], grade).log2()
  if grade is :different | :missing { return plain }

  alike = basis.candidates.filter(other => @grade(other, field) == grade)
  usual = alike.sum(other => @probability(linked, other) * @other_holders(other, field))
    / alike.sum(other => @probability(linked, other))
  for_rarity = (usual / @other_holders(pair, field)).log2()
  if grade == :close and for_rarity > 0.0 { plain } else { plain + for_rarity }
}

fn Case.expect_plain_decisions(self, linked: Linkage, is_guess: Bool) {
  expect linked.decisions.map(decision => decision.pair) == @candidates
  basis = @basis(is_guess)
  for decision in linked.decisions {
    alone = List.filled_by(decision.evidence.size, i => F64(linked.model.worth_alone(decision, i)))

    // Three roundings go into a weight, and the prior's can move `usual` by as much as a fourth.
    for field, item in decision.evidence {
      expect item.finding.grade() == @grade(decision.pair, field)
      expect (alone[field] - @worth_alone(linked, basis, decision.pair, field)).abs() <= 0.020_001

      covering = @covering(field, alone)
      expect linked.model.covered_by(decision, field) == covering
      expect F64(item.weight) == if covering is none { alone[field] } else { 0.0 }
    }

    expect decision.score == decision.evidence.sum(item => item.weight)

    // The odds of 95% are 19 to 1, which is 4.25 bits.
    log_odds = linked.model.prior + decision.score
    expect (decision.verdict == :match)
      == (not is_guess and log_odds >= 4.25 and decision.score > 0)
    expect (decision.verdict == :nonmatch) == (log_odds < -4.25)
  }
}

// `usual` is the result with no strict field, which has been checked against the plain model.
fn Case.expect_held_back(self, linked: Linkage, usual: Linkage, strict: [Int]) {
  expect linked.model == linkage.Model { ..usual.model, strict }
  expect linked.decisions.map(decision => decision.pair) == @candidates
  expect linked.decisions.sorted_by(each => each.score).map(each => each.verdict.rank).is_sorted()

  for i, decision in linked.decisions {
    before = usual.decisions[i]
    differs = strict.any(field => @grade(decision.pair, field) == :different)
    expect decision.is_held_back == (before.verdict == :match and differs)
    if decision.is_held_back {
      expect decision.verdict == :review
      expect decision.score == decision.evidence.sum(item => item.weight)
    } else {
      expect decision == before
    }
  }
}

test "the rates, weights and verdicts are those of the plain model" (
  left: Records,
  others: Records,
  shared: u8,
  dropped: List<u8>,
  is_strict: [Bool; 4],
  is_searched: Bool,
) {
  // The right list begins with some of the left one's records, so that there are matches to find.
  right = left.first_items(shared) + others
  var case = Case { left, right, candidates: [], sets: each(layouts) }
  case.candidates = pairs_of(positions(left), positions(right))
    .filter(pair => not is_searched or case.grade(pair, 0) is :equal | :close)
  for pick in dropped {
    if not case.candidates.is_empty() {
      _ = case.candidates.swap_remove(Int(pick) % case.candidates.size)
    }
  }

  linked = case.link()
  is_guess = case.is_guess(linked)
  expect case.is_settled(linked, is_guess)
  case.expect_plain_decisions(linked, is_guess)

  strict = List.filled_by(linked.model.fields.size, i => i).filter(field => is_strict[field])
  case.expect_held_back(case.link(strict), linked, strict)
}
