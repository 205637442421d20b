// What each finding on a field is worth.
import ./bits { Bits, Logarithm }
import ./grades { ByGrade, Finding, Grade, Holders }
import ./learning { Rates }

// What was learned about one field.
pub type Field {
  pub readonly name: Text,

  // How often each grade occurs, among the pairs that aren't missing the field. These are the
  // model's m and u probabilities.
  pub readonly among_matches: ByGrade<F64>,
  pub readonly by_chance: ByGrade<F64>,

  // What each grade is worth, for a value that's as common as the average match's.
  pub readonly weights: ByGrade<Logarithm>,

  // How common that is, on the scale of `commonness`.
  usual_if_equal: Logarithm,
  usual_if_close: Logarithm,
} where weights.different <= 0

// `findings` has one for each candidate, and `probabilities` says how likely each is to be a match.
pub fn learn(name: Str, findings: [Finding], rates: Rates, probabilities: [F64]) -> Field {
  Field {
    name,
    among_matches: rates.among_matches,
    by_chance: rates.by_chance,
    weights: ByGrade {
      equal: bits.of_ratio(rates.likelihood_ratio(:equal)),
      close: bits.of_ratio(rates.likelihood_ratio(:close)),
      different: bits.of_ratio(rates.likelihood_ratio(:different)),
    },
    usual_if_equal: usual_commonness(findings, :equal, probabilities),
    usual_if_close: usual_commonness(findings, :close, probabilities),
  }
}

// Returns a finding's worth alone, which it adds to a pair's score unless it's covered. An
// agreement gains one bit each time that the number of other records with its value is halved. But
// `close` never rises above its usual weight, since a value that few records hold, such as an odd
// price, can still be close to many.
pub fn Field.weigh(self, finding: Finding) -> Bits {
  claim if finding is :missing { result == 0 }
  claim if finding is :different { result <= 0 }

  match finding {
    :equal(holders) => @weights.equal + @usual_if_equal - commonness(holders)
    :close(holders) => @weights.close + min(@usual_if_close - commonness(holders), 0)
    :different => @weights.different
    :missing => 0
  }
}

// Returns the most that a field can add to a pair's score.
pub fn best_weight(field: Field) -> Bits {
  claim every finding: Finding { field.weigh(finding) <= result }

  max(max(field.weigh(:equal(2)), field.weigh(:close(2))), 0)
}

pub proof fn rare_is_worth_no_less(field: Field, rare: Holders, common: Holders) {
  require rare <= common

  claim field.weigh(:equal(rare)) >= field.weigh(:equal(common))
  claim field.weigh(:close(rare)) >= field.weigh(:close(common))

  bits.larger_count_has_no_fewer_bits(rare - 1, common - 1)
}

// A record could be confused with each of the other holders of its value.
fn commonness(holders: Holders) -> Logarithm { bits.of_count(holders - 1) }

// Returns the commonness of the average value on which matches get this grade.
fn usual_commonness(findings: [Finding], grade: Grade, probabilities: [F64]) -> Logarithm {
  var matches = 0.0, other_holders = 0.0
  for candidate, finding in findings {
    if finding.grade() == grade and finding is :equal(holders) | :close(holders) {
      matches += probabilities[candidate]
      other_holders += probabilities[candidate] * F64(holders - 1)
    }
  }

  // With no such matches to go by, take the rarest there can be, so that no value gets a bonus.
  if matches == 0.0 { commonness(2) } else { bits.of_ratio(other_holders / matches) }
}
