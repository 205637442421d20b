import random
import ./census { Others }

// Each of these equal and different pairs stands for `scale` pairs.
fn sampled(equal: F64, different: F64, scale: F64) -> Others {
  Others {
    counts: Counts { equal: equal * scale, close: 0.0, different: different * scale },
    scales: ByGrade { equal: scale, close: scale, different: scale },
  }
}

const no_others: Others = sampled(0.0, 0.0, 1.0)

// The true rates of equal, close and different, for each of four fields.
const true_m = [[0.9, 0.07, 0.03], [0.6, 0.3, 0.1], [0.8, 0.05, 0.15], [0.5, 0.1, 0.4]]
const true_u = [[0.01, 0.04, 0.95], [0.002, 0.008, 0.99], [0.1, 0.2, 0.7], [0.01, 0.01, 0.98]]

// Draws the grades of 40,000 pairs straight from the model. The first 2,000 are matches.
fn drawn_fields(missing_rate: F64) -> List<List<Finding>> {
  var rng = random.new(7)
  choices: List<Finding> = [:equal(2), :close(2), :different]
  List.filled_by(4, field => {
    List.filled_by(40_000, pair => {
      rates = if pair < 2000 { true_m[field] } else { true_u[field] }
      if rng.chance(missing_rate) { return Finding.missing }
      choices[rng.weighted(rates) else panic("the rates are positive")]
    })
  })
}

fn estimated(fields: [List<Finding>], size: Size, others: Others, max_rounds: Size) -> Estimate? {
  counted = Census {
    left_size: size,
    right_size: size,
    is_counted: List.filled(fields[0].size, true),
    others: List.filled(fields.size, others),
  }

  estimate(fields.map(findings => findings[..]), _ => counted, max_rounds)
}

fn settled(fields: [List<Finding>], list_size: Size, others: Others = no_others) -> Estimate {
  estimated(fields, list_size, others, 10_000) else panic("it didn't settle")
}

fn is_near(rates: ByGrade<F64>, truth: [F64], margin: F64) -> Bool {
  (rates.equal - truth[0]).abs() < margin
    and (rates.close - truth[1]).abs() < margin
    and (rates.different - truth[2]).abs() < margin
}

test "the rates that made the data are recovered, even if some of it is missing" {
  learned = settled(drawn_fields(each(0.0, 0.3)), 200)
  expect (learned.probabilities.sum() - 2000.0).abs() < 100.0
  for field, rates in learned.rates {
    expect is_near(rates.among_matches, true_m[field], 0.04)
    expect is_near(rates.by_chance, true_u[field], 0.008)
  }
}

test "an estimate that hasn't settled isn't returned" {
  expect estimated(drawn_fields(0.0), 200, no_others, 3) is none
}

test "the first guess at the number of matches isn't kept when no candidate could be one" {
  others = sampled(10.0, 9980.0, 1.0)
  findings = List.filled(10, Finding.different)

  // The first guess is 5 of the 10,000 pairs.
  expect settled(List.filled(20, findings), 100, others).prior_odds * 10_000.0 < 0.01
}

test "the pairs that aren't candidates count as chance pairs" {
  others = sampled(100.0, 9900.0, 100.0)
  findings = List.filled(500, Finding.equal(2))
  learned = settled([findings, findings, findings], 1000, others)
  expect is_near(learned.rates[0].by_chance, [0.01, 0.0, 0.99], 0.0001)
  expect learned.probabilities.all(probability => probability > 0.99)
}

test "a field that always gets the same grade says nothing" {
  finding = each(Finding.equal(2), Finding.close(2), Finding.different, Finding.missing)
  findings = List.filled(9, finding)
  expect settled([findings], 3).rates[0].likelihood_ratio(each(Grade.all)) == 1.0
}

test "a difference in a field that hardly varies doesn't count for a match" {
  others = sampled(9990.0, 1.0, 1.0)
  findings: List<Finding> = [:equal(199), :different]
  expect settled([findings], 100, others).rates[0].likelihood_ratio(:different) == 1.0
}

test "where matches would differ more often than chance pairs, both differ at the overall rate" {
  rates = likeliest_rates(
    Counts { equal: 3.0, close: 1.0, different: 4.0 },
    Counts { equal: 10.0, close: 10.0, different: 4.0 },
  )

  expect rates.among_matches == ByGrade { equal: 0.5625, close: 0.1875, different: 0.25 }
  expect rates.by_chance == ByGrade { equal: 0.375, close: 0.375, different: 0.25 }
}

test "a thousand fields don't overflow the odds" {
  others = sampled(0.0, 9998.0, 1.0)
  findings: List<Finding> = [:equal(2), :different]
  expect settled(List.filled(1000, findings), 100, others).probabilities == [1.0, 0.0]
}

test "a grade that a sample never showed isn't thought rarer than half a pair in that sample" {
  (list_size, scale) = each((32, 1.0), (320, 100.0), (3200, 10_000.0))
  others = sampled(0.0, 999.0, scale)
  findings = List.filled(20, Finding.equal(2))
  by_chance = settled([findings, findings, findings], list_size, others).rates[0].by_chance
  expect is_near(by_chance, [0.0005, 0.0, 0.9995], 0.000_005)
}
