// Estimates how often each grade occurs among true matches and among chance pairs, with no labels.
//
// The method is expectation-maximization. Each round uses the rates to work out how likely each
// candidate is to be a match, and then counts the grades again, with each candidate shared between
// the matches and the chance pairs by that probability. A pair that isn't a candidate is always a
// chance pair, which keeps the two classes from trading places.
import ./bits
import ./census { Census, Copies }
import ./grades { ByGrade, Counts, Finding, Grade }
import ./groups { Group }

// The estimate has settled when a round moves the candidates' probabilities by no more than this
// `distance` in all. That's far less than the data can tell apart. A limit on each probability's
// own change wouldn't do, since where the data says little they drift for a million rounds.
const tolerance = 1e-5

// These imaginary pairs are added to the real ones, so that no grade is ever taken as certain
// proof. Those for matches are also the first guess, which is that matches mostly agree.
const imagined_matches = Counts { equal: 2.0, close: 0.5, different: 0.5 }
const imagined_chance_pairs = 0.5

// A field hardly varies if more than this share of all pairs agree on it in the same way.
const most_agreeing = 0.75

// If the candidates' probabilities add up to less than this, they round to no match at all.
const half_a_match = 0.5

// How the number of matches is arrived at, and how copies count toward it. Fields that say too
// little for a count are no sign that two records with the same values are one person either.
pub table Method | copies: Copies {
  counting       | :once
  guessing       | :each_time
}

// One field's m and u probabilities, among the pairs that aren't missing it. Both are 0 for a grade
// that its comparison never gave, and neither is for any other.
pub data Rates { among_matches: ByGrade<F64>, by_chance: ByGrade<F64> }
  where among_matches.different <= by_chance.different

pub data Estimate {
  rates: List<Rates>,  // There's one for each field.
  prior_odds: F64,  // The odds that two records match, if one is picked from each list at random.

  // How far each candidate counts as a match. That's its probability by its grades alone, or 0 if
  // it repeats another.
  probabilities: List<F64>,
  method: Method,
}

// Candidates that have the same grades have the same probability, so each round only has to visit
// the distinct patterns of grades. `pairs` is how many of the candidates that count have this one.
data Pattern { grades: List<Grade>, pairs: F64 = 0.0 }

// All that one method learns from.
type Observations {
  method: Method,
  field_count: Size,
  census: Census,
  patterns: List<Pattern>,
  pattern_of: List<Int>,  // The position of each candidate's pattern.
}

// `findings` has a list for each field, with one for each candidate. It returns none if the
// estimate hasn't settled after max_rounds.
pub fn estimate(
  findings: [[Finding]],
  census_with: fn(Copies) -> Census,
  max_rounds: Size,
  declared: [Group] = [],
) -> Estimate? {
  require not findings.is_empty()

  claim if result is some(learned) { learned.rates.size == findings.size }

  observed = observe(findings, census_with, :counting)
  overall = observed.overall_rates()

  // Matches only show themselves by agreeing on several fields at once. Without a second field, the
  // imagined pairs alone wear their number down to none, so the first guess has to stand. They can
  // do that against a second field that hardly varies too, so finding none there proves nothing.
  if observed.has_two_fields(declared, field => overall[field].tells_pairs_apart()) {
    is_sure = observed.has_two_fields(declared, field => overall[field].varies_widely())
    counted = observed.settle(declared, max_rounds)
    if is_sure or (counted is some(learned) and learned.has_a_match()) { return counted }
  }

  observe(findings, census_with, :guessing).settle(declared, max_rounds)
}

fn Estimate.has_a_match(self) -> Bool { @probabilities.sum() >= half_a_match }

fn observe(
  findings: [[Finding]],
  census_with: fn(Copies) -> Census,
  method: Method,
) -> Observations {
  claim result.field_count == findings.size

  counted = census_with(method.copies)
  var patterns = List<Pattern>(), pattern_of = List<Int>(), positions = Map<List<Grade>, Int>()
  var row = List.filled(findings.size, Grade.missing)
  for candidate, is_counted in counted.is_counted {
    for field, found in findings { row[field] = found[candidate].grade() }
    position = positions.get_or_insert(row, patterns.size)
    if position == patterns.size { patterns.push(Pattern { grades: row }) }
    if is_counted { patterns[position].pairs += 1.0 }
    pattern_of.push(position)
  }

  Observations { method, field_count: findings.size, census: counted, patterns, pattern_of }
}

// Returns none if the estimate hasn't settled after max_rounds.
fn Observations.settle(self, declared: [Group], max_rounds: Size) -> Estimate? {
  claim if result is some(learned) { learned.rates.size == @field_count }

  pair_count = F64(@census.left_size) * F64(@census.right_size)
  var matches = @first_guess()

  // One imagined pair keeps the odds from being 0 or infinite. It's split as the first guess is, so
  // that it doesn't move the odds where the data doesn't.
  imagined_share = (matches + 0.5) / (pair_count + 1.0)

  var probabilities = @no_matches()
  for round in 1..=max_rounds {
    rates = @rates_given(probabilities)
    prior_odds = (matches + imagined_share) / (pair_count - matches + 1.0 - imagined_share)
    change = @update_probabilities(edit probabilities, rates, declared, prior_odds)

    // The first round's rates are only a guess, however little it changes.
    if change <= tolerance and round > 1 {
      return Estimate {
        rates,
        prior_odds,
        probabilities: @by_candidate(probabilities),
        method: @method,
      }
    }

    if @method == :counting { matches = @count_matches(probabilities) }
  }

  none
}

// Returns half as many matches as there could be, if neither list had duplicates.
fn Observations.first_guess(self) -> F64 {
  candidates = @census.is_counted.count(is_counted => is_counted)
  F64(min(candidates, min(@census.left_size, @census.right_size))) / 2.0
}

// Returns each pattern's probability if no candidate is a match.
fn Observations.no_matches(self) -> List<F64> { List.filled(@patterns.size, 0.0) }

// With no matches, every pair is a chance pair, so `by_chance` has the rates of all pairs together.
fn Observations.overall_rates(self) -> List<Rates> { @rates_given(@no_matches()) }

fn Observations.count_matches(self, probabilities: [F64]) -> F64 {
  var matches = 0.0
  for i, pattern in @patterns { matches += pattern.pairs * probabilities[i] }
  matches
}

// Turns a probability for each pattern into one for each candidate.
fn Observations.by_candidate(self, probabilities: [F64]) -> List<F64> {
  List.filled_by(@pattern_of.size, i => {
    if @census.is_counted[i] { probabilities[@pattern_of[i]] } else { 0.0 }
  })
}

// Whether some candidate has two fields that pass a test, and isn't missing them. A group is one
// field, so the two can't be in the same one.
fn Observations.has_two_fields(self, declared: [Group], passes: fn(Int) -> Bool) -> Bool {
  @patterns.any(pattern => {
    fields = List
      .filled_by(pattern.grades.size, field => field)
      .filter(field => pattern.grades[field] != :missing and passes(field))
    fields.size >= 2 and not declared.any(group => fields.all(field => group.has(field)))
  })
}

fn Rates.tells_pairs_apart(self) -> Bool { @grades_given() >= 2 }

fn Rates.varies_widely(self) -> Bool {
  @tells_pairs_apart() and max(@by_chance.equal, @by_chance.close) <= most_agreeing
}

fn Rates.grades_given(self) -> Int {
  [@by_chance.equal, @by_chance.close, @by_chance.different].count(rate => rate > 0.0)
}

// This is the expectation step. It returns how far the patterns' probabilities moved in all.
fn Observations.update_probabilities(
  self,
  edit probabilities: [F64],
  rates: [Rates],
  declared: [Group],
  prior_odds: F64,
) -> F64 {
  weights = rates.map(field => Grade.all.map(grade => field.likelihood_ratio(grade).log2()))
  var change = 0.0
  for i, pattern in @patterns {
    // Logarithms are added, since the product of many fields' ratios could overflow.
    var log_odds = prior_odds.log2()
    for field, grade in pattern.grades { log_odds += weights[field][Int(grade)] }
    for group in declared {
      log_odds -= groups.covered_worth(group, field => weights[field][Int(pattern.grades[field])])
    }

    probability = bits.probability(log_odds)
    change += pattern.pairs * distance(probabilities[i], probability)
    probabilities[i] = probability
  }

  change
}

// The squared Hellinger distance. Added up over the candidates, it's about half of what the
// expectation step gained in log-likelihood.
fn distance(p: F64, q: F64) -> F64 {
  (p.sqrt() - q.sqrt()).powi(2) + ((1.0 - p).sqrt() - (1.0 - q).sqrt()).powi(2)
}

// Returns what a grade multiplies the odds of a match by.
pub fn Rates.likelihood_ratio(self, grade: Grade) -> F64 {
  match grade {
    :equal => ratio(@among_matches.equal, @by_chance.equal)
    :close => ratio(@among_matches.close, @by_chance.close)
    :different => ratio(@among_matches.different, @by_chance.different)
    :missing => 1.0
  }
}

// Nothing is known about a grade that was never given, so it leaves the odds alone.
fn ratio(among_matches: F64, by_chance: F64) -> F64 {
  if by_chance == 0.0 { 1.0 } else { among_matches / by_chance }
}

// This is the maximization step. `probabilities` has one for each pattern.
fn Observations.rates_given(self, probabilities: [F64]) -> List<Rates> {
  List.filled_by(@field_count, field => @count_rates(field, probabilities))
}

fn Observations.count_rates(self, field: Int, probabilities: [F64]) -> Rates {
  others = @census.others[field]
  var matches = grades.no_counts
  var chance = others.counts
  for i, pattern in @patterns {
    grades.add(edit matches, pattern.grades[field], pattern.pairs * probabilities[i])
    grades.add(edit chance, pattern.grades[field], pattern.pairs * (1.0 - probabilities[i]))
  }

  // The imagined chance pairs are scaled like the sample, so that a grade is never thought to be
  // rarer than the sample could show.
  imagined_chance = others.scales.map(scale => imagined_chance_pairs * scale)
  was_given = matches.zip(chance, (a, b) => a + b > 0.0)
  likeliest_rates(
    with_imagined(matches, imagined_matches, was_given),
    with_imagined(chance, imagined_chance, was_given),
  )
}

fn with_imagined(real: Counts, imagined: Counts, was_given: ByGrade<Bool>) -> Counts {
  real
    .zip(imagined, (a, b) => a + b)
    .zip(was_given, (count, given) => if given { count } else { 0.0 })
}

// Returns the rates that fit the counts best, of those by which a difference is no evidence for a
// match. If that were only capped as the pairs are scored, a round could make the fit worse, and
// the estimate could go round in circles.
fn likeliest_rates(matches: Counts, chance: Counts) -> Rates {
  (among_matches, by_chance) = (shares(matches), shares(chance))
  if among_matches.different <= by_chance.different { return Rates { among_matches, by_chance } }

  // The matches differ more often, as the imagined ones do on a field that hardly varies. The best
  // fit is then one rate of differing for both, with the rest shared out as each one's agreements
  // are.
  overall = shares(matches.zip(chance, (a, b) => a + b))
  Rates { among_matches: differing_as(overall, matches), by_chance: differing_as(overall, chance) }
}

fn differing_as(overall: ByGrade<F64>, counts: Counts) -> ByGrade<F64> {
  agreements = shares(Counts { ..counts, different: 0.0 })
  ByGrade {
    ..agreements.map(share => share * (overall.equal + overall.close)),
    different: overall.different,
  }
}

fn shares(counts: Counts) -> ByGrade<F64> {
  total = counts.equal + counts.close + counts.different
  counts.map(count => if count > 0.0 { count / total } else { 0.0 })
}
