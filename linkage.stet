// Finds the records of two lists that describe the same thing, by the Fellegi-Sunter model. It
// needs no identifiers and no labeled examples.
//
// Make a Linker with the lists and the candidate pairs, call `compare` for each field, `group`
// for any that go together and `mark_strict` for any that a match mustn't differ on, and then call
// `link`.

pub module

import ./src/bits
import ./src/comparing { Column }
import ./src/decisions
import ./src/grades
import ./src/groups
import ./src/models
import ./src/refusal
import ./src/reports
import ./src/verdicts
import ./src/weights

pub type Bits = bits.Bits
pub type ByGrade<T> = grades.ByGrade<T>
pub type Decision = decisions.Decision
pub type EqualPairs = refusal.EqualPairs
pub type Evidence = decisions.Evidence
pub type Field = weights.Field
pub type Finding = grades.Finding
pub type Grade = grades.Grade
pub type Group = groups.Group
pub type Holders = grades.Holders
pub type Logarithm = bits.Logarithm
pub type Model = decisions.Model
pub type Pair = comparing.Pair
pub type Probability = verdicts.Probability
pub type Thresholds = verdicts.Thresholds
pub type Verdict = verdicts.Verdict

pub data Options {
  review_from: Probability = 0.05,  // A pair that's less likely than this is a nonmatch.
  match_from: Probability = 0.95,
  max_rounds: Size = 10_000,

  // By default, it's the number of records in both lists together, and pairs that are held back
  // count toward it too.
  max_matches: Size? = none,
  check_equal_pairs: Bool = true,  // Whether `link` may fail with :equal_pairs_rejected.
} where review_from <= match_from

pub type Problem =
  | no_such_record(Pair)
  | repeated_field(Text)
  | too_few_names
  | no_such_field(Text)
  | already_grouped(Text)
  | no_fields
  | not_settled(Size)
  | too_many_matches(Size)
  | equal_pairs_rejected(EqualPairs)

pub Problem is Shown {
  fn text(self) -> Text {
    match self {
      :no_such_record(pair) => "the candidate ({pair.left}, {pair.right}) is outside the lists"
      :repeated_field(name) => "the field {name} has already been compared"
      :too_few_names => "a group needs the names of at least two fields"
      :no_such_field(name) => "the field {name} hasn't been compared"
      :already_grouped(name) => "the field {name} is given twice, or is already in a group"
      :no_fields => "no field has been compared"
      :not_settled(rounds) => "the weights hadn't settled after max_rounds, which is {rounds}"
      :too_many_matches(count) => "{count} pairs would match, which is more than max_matches. "
        + "Two fields may say the same thing, as a postcode and a town do. "
        + "If so, declare them a group"
      :equal_pairs_rejected(pairs) => "{pairs.rejected} of the {pairs.count} candidates that are "
        + "equal on every field would be rejected. Compare whatever picked the candidates too, "
        + "or turn off check_equal_pairs"
    }
  }
}

// The decisions are in the order of the candidates.
pub data Linkage { model: Model, decisions: List<Decision> }

// Holds the candidates, and what the comparisons have shown so far. It borrows the two lists.
pub type Linker<Left, Right> {
  left: [Left],
  right: [Right],
  pub readonly candidates: Set<Pair>,
  columns: List<Column> = [],
  pub readonly groups: List<Group> = [],
  pub readonly strict: List<Int> = [],
}
  claim every column in @columns { column.findings.size == @candidates.size }
  claim @columns.all_distinct(column => column.name)
  claim groups.are_valid(@groups, @columns.size)
  claim @strict.is_sorted(), every field in @strict { 0 <= field < @columns.size }

// Whether these are the two lists that it links.
pub spec fn Linker.has_lists(self, left: [Left], right: [Right]) -> Bool {
  identical(@left, left) and identical(@right, right)
}

internal spec fn Linker.record_count(self) -> Int { @left.size + @right.size }

// The fields that have been compared, in order.
pub spec fn Linker.field_names(self) -> [Text] { @columns.map(column => column.name) }

// What a field's comparison found for a candidate. Both are given by their positions.
pub spec fn Linker.finding(self, field: Int, candidate: Int) -> Finding {
  require 0 <= field < @columns.size, 0 <= candidate < @candidates.size

  @columns[field].findings[candidate]
}

// A pair that's given twice is kept once, so the results of several searches can just be joined.
pub fn Linker.new(left: [Left], right: [Right], candidates: [Pair]) -> Linker<Left, Right>
    fails Problem {
  claim succeeds
    == every pair in candidates { 0 <= pair.left < left.size and 0 <= pair.right < right.size }

  claim if succeeds {
    every pair: Pair { result.candidates.has(pair) == candidates.has(pair) }
  }

  claim if succeeds {
    result.has_lists(left, right)
      and result.field_names().size == 0
      and result.groups.size == 0
      and result.strict.size == 0
  }

  for pair in candidates {
    if not (0 <= pair.left < left.size and 0 <= pair.right < right.size) {
      fail :no_such_record(pair)
    }
  }

  Linker { left, right, candidates: Set.of(candidates) }
}

// Adds a field. `of_left` and `of_right` return a record's value, or none if it's missing, and
// `grade` compares two values that are there. A value's rarity goes by `==`, so tidy up its case
// and spacing as you return it, and not in `grade`.
//
// To learn what happens by chance, `grade` is also called on up to `sample_size` pairs that aren't
// candidates. To keep blanks out of those, it's first called on each distinct value and itself.
pub fn Linker.compare<Left, Right, Value: Key + Copy + Owned>(
  edit self,
  name: Str,
  of_left: fn(Left) -> Value?,
  of_right: fn(Right) -> Value?,
  grade: fn(Value, Value) -> Grade,
  sample_size: Size = 200_000,
) fails Problem {
  require sample_size >= 1

  spec field = (old self).field_names().size

  claim fails == (old self).field_names().has(name)
  claim if fails { identical(self, old self) }
  claim if succeeds { @field_names() == (old self).field_names() + [name] }

  // What's found for a candidate is the grade of its own two records' values.
  claim if succeeds {
    every i, pair in @candidates.keys() {
      comparing.is_finding_for(
        @finding(field, i),
        pair,
        @left.map(of_left),
        @right.map(of_right),
        grade,
      )
    }
  }

  // The lists, the candidates, the groups, the marks and the earlier fields are left alone.
  claim @has_lists(old @left, old @right), identical(@candidates, old @candidates)
  claim @groups == old @groups, @strict == old @strict
  claim every earlier in 0..field {
    every i in 0..@candidates.size { @finding(earlier, i) == (old self).finding(earlier, i) }
  }

  // Its evidence would count twice.
  if @columns.any(column => column.name == name) { fail :repeated_field(name) }

  left = @left.map(of_left)
  right = @right.map(of_right)
  @columns.push(comparing.compare(name, left, right, @candidates, sample_size, grade))
}

// Declares that some fields go together, as a street and a postcode do. Of those that are worth
// more than 0 to a pair, only the best then counts. They have to have been compared already.
pub fn Linker.group(edit self, names: [Str]) fails Problem {
  spec before = old self

  // The three problems come in this order, and the last two give the first name at fault.
  spec are_compared = every name in names { before.field_names().has(name) }
  claim (fails :too_few_names) == (names.size < 2)
  claim (fails :no_such_field(_)) == (names.size >= 2 and not are_compared)
  claim (fails :already_grouped(_))
    == (names.size >= 2 and are_compared and any name in names { before.is_taken(name, names) })
  claim if fails {
    fails :too_few_names | :no_such_field(_) | :already_grouped(_)
  }

  claim if fails :no_such_field(name) {
    is_first(name, names, each => not before.field_names().has(each))
  }

  claim if fails :already_grouped(name) {
    is_first(name, names, each => before.is_taken(each, names))
  }

  claim if fails { identical(self, before) }

  // It adds one group, of just those fields, and changes nothing else.
  claim if succeeds {
    @groups.size == before.groups.size + 1
      and @groups[..before.groups.size] == before.groups
      and every field, name in @field_names() {
        @groups[before.groups.size].has(field) == names.has(name)
      }
  }

  claim @has_lists(old @left, old @right), identical(@candidates, old @candidates)
  claim identical(@columns, old @columns), @strict == old @strict

  if names.size < 2 { fail :too_few_names }

  compared = @columns.map(column => column.name)
  if names.first_where(name => not compared.has(name)) is some(name) { fail :no_such_field(name) }

  for at, name in names {
    invariant every i in 0..at { not before.is_taken(names[i], names) }

    is_grouped = @groups.any(group => group.any(field => compared[field] == name))
    prove before.is_taken(name, names) == (is_grouped or names.count(other => other == name) > 1)
    if is_grouped or names.count(other => other == name) > 1 { fail :already_grouped(name) }
  }

  var group = Group()
  for field, name in compared {
    invariant every i in 0..group.size {
      every j in 0..i { group[j] < group[i] }
    }

    invariant every member in group { 0 <= member < field and names.has(compared[member]) }
    invariant every done in 0..field {
      if names.has(compared[done]) { group.has(done) }
    }

    if names.has(name) { group.push(field) }
  }

  // The first two names differ, so the group has at least their two fields.
  prove names[0] != names[1]
  prove group.has(compared.find(names[0]) else -1) and group.has(compared.find(names[1]) else -1)
  prove group.size >= 2

  @groups.push(group)
}

// Whether a name is given twice among `names`, or is already in a group.
pub spec fn Linker.is_taken(self, name: Str, names: [Str]) -> Bool {
  names.count_of(name) > 1 or any field, compared in @field_names() {
    compared == name and any group in @groups { group.has(field) }
  }
}

spec fn is_first(name: Str, names: [Str], is_at_fault: fn(Str) -> Bool) -> Bool {
  any i in 0..names.size {
    names[i] == name and is_at_fault(names[i]) and every j in 0..i { not is_at_fault(names[j]) }
  }
}

// Makes a field strict, so that a pair that's `different` on it is held back from being a match. It
// has to have been compared already. Marking it again changes nothing.
pub fn Linker.mark_strict(edit self, name: Str) fails Problem {
  claim succeeds == @field_names().has(name)
  claim if fails {
    fails :no_such_field(unknown) and unknown == name and identical(self, old self)
  }

  // It marks just that field, and changes nothing else.
  claim every field, compared in @field_names() {
    @strict.has(field) == ((old @strict).has(field) or compared == name)
  }

  claim @differs_only_in_strict(old self)

  field = @columns.find_where(column => column.name == name) else fail :no_such_field(name)
  @strict.push_unique(field)
  @strict.sort()
}

// Whether two linkers are the same, apart from which of their fields are strict.
pub spec fn Linker.differs_only_in_strict(self, other: Linker<Left, Right>) -> Bool {
  @has_lists(other.left, other.right)
    and identical(@candidates, other.candidates)
    and identical(@columns, other.columns)
    and @groups == other.groups
}

// A comparison for a field whose values are either the same or not.
pub fn exactly<Value: Equal>(a: Value, b: Value) -> Grade {
  claim (result == :equal) == (a == b), result is :equal | :different

  if a == b { :equal } else { :different }
}

// Learns what each field is worth, and gives every candidate a verdict.
pub fn Linker.link(self, options: Options = Options {}) -> Linkage fails Problem {
  claim if succeeds {
    result.decisions.map(decision => decision.pair) == @candidates.keys()
  }

  claim if succeeds {
    result.model.fields.map(field => field.name) == @field_names()
      and result.model.groups == @groups
      and result.model.strict == @strict
  }

  claim if succeeds {
    every decision in result.decisions { decisions.follows(result.model, decision) }
  }

  // Each pair's evidence is what the comparisons found for that pair.
  claim if succeeds {
    every i, decision in result.decisions {
      every field in 0..@field_names().size {
        decision.evidence[field].finding == @finding(field, i)
      }
    }
  }

  claim (fails :no_fields) == (@field_names().size == 0)
  claim if fails {
    fails :no_fields | :not_settled(_) | :too_many_matches(_) | :equal_pairs_rejected(_)
  }

  // It never returns more matches than are allowed. That the count in :too_many_matches is the true
  // one is proved for the default limit, in proved.stet, and only tested for a limit that's set.
  spec allowed = options.max_matches else @record_count()
  claim if fails :too_many_matches(count) { count > allowed }
  claim if succeeds {
    result.decisions.count(decision => decision.verdict == :match) <= allowed
  }

  claim if succeeds and options.check_equal_pairs { not @calls_for_refusal(result.decisions) }

  if @columns.is_empty() { fail :no_fields }
  learned = models.learn(
    @columns, @candidates, @groups, options.max_rounds, options.review_from, options.match_from,
  ) else fail :not_settled(options.max_rounds)
  model = Model { ..learned, strict: @strict }
  decided = @decide_all(model)

  // The model takes fields to be independent unless they're a group. Given both a postcode and a
  // town, it can learn to find neighbors instead, and be sure of each one. The sign of that is more
  // matches than records. Holding pairs back would hide that sign, so they count too, unless the
  // limit is the caller's own.
  (matches, limit) = match options.max_matches {
    some(own) => (decided.count(each => each.verdict == :match), own)
    none =>
      (decided.count(each => each.verdict == :match or each.is_held_back), @left.size + @right.size)
  }

  if matches > limit { fail :too_many_matches(matches) }
  if options.check_equal_pairs
      and refusal.grounds(decided, @left.size, @right.size) is some(pairs) {
    fail :equal_pairs_rejected(pairs)
  }

  Linkage { model, decisions: decided }
}

fn Linker.decide_all(self, model: Model) -> List<Decision> {
  proved require groups.are_valid(model.groups, model.fields.size), model.strict.is_sorted()

  claim result.map(decision => decision.pair) == @candidates.keys()
  claim every i, decision in result {
    decisions.follows(model, decision)
      and every field in 0..@columns.size { decision.evidence[field].finding == @finding(field, i) }
  }

  pairs = @candidates.keys()
  List.filled_by(pairs.size, i => {
    decisions.decide(model, pairs[i], @columns.map(column => column.findings[i]))
  })
}

// Whether a result meets all three conditions for :equal_pairs_rejected.
pub spec fn Linker.calls_for_refusal(self, decided: [Decision]) -> Bool {
  refusal.is_called_for(decided, @candidates.size, @left.size * @right.size)
}

// Returns the decisions that have one verdict, with the highest score first.
pub fn Linkage.with_verdict(self, verdict: Verdict) -> List<Decision> {
  claim is_permutation(result, @decisions.filter(decision => decision.verdict == verdict))
  claim every i in 1..result.size { result[i - 1].score >= result[i].score }

  var found = @decisions.filter(decision => decision.verdict == verdict)
  found.sort_with((a, b) => a.score > b.score)
  found
}

// Returns a table of what was learned about each field, for a person to read.
pub fn Linkage.weight_table(self) -> Text { reports.weight_table(@model) }

// Returns the verdict and the evidence for one of this linkage's decisions, for a person to read.
pub fn Linkage.explain(self, decision: Decision) -> Text {
  require decision.evidence.size == @model.fields.size

  reports.explain(@model, decision)
}
