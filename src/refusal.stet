// Says when `link` refuses its own result with :equal_pairs_rejected.
//
// Being a candidate isn't evidence, so a key that picked the candidates only counts if it's
// compared. The sign that it wasn't is that the candidates are a selection, and yet many agree on
// nothing. That's refused if the fields that were compared are too weak to save even the pairs that
// are equal on them all.
import ./decisions { Decision }

// How many candidates are equal on every field, and how many of those would be nonmatches.
pub data EqualPairs { count: Size, rejected: Size }

// Returns the counts to refuse a result with, or none if it may stand. `decided` has one for each
// candidate.
pub fn grounds(decided: [Decision], left_size: Size, right_size: Size) -> EqualPairs? {
  claim (result is not none) == is_called_for(decided, decided.size, left_size * right_size)
  claim if result is some(pairs) { pairs.are_those_of(decided) }

  if 2 * decided.size > i128(left_size) * right_size { return none }
  if 10 * decided.count(agrees_on_nothing) <= decided.size { return none }

  count = decided.count(is_equal_on_every_field)
  rejected =
    decided.count(decision => decision.verdict == :nonmatch and is_equal_on_every_field(decision))
  if 2 * rejected > count { EqualPairs { count, rejected } } else { none }
}

fn agrees_on_nothing(decision: Decision) -> Bool {
  not decision.evidence.any(item => item.finding is :equal(_) | :close(_))
}

fn is_equal_on_every_field(decision: Decision) -> Bool {
  decision.evidence.all(item => item.finding is :equal(_))
}

// The rest of this file is for the proofs, and shares nothing with the code above.

// Whether a result meets all three conditions.
pub spec fn is_called_for(decided: [Decision], candidates: Int, all_pairs: Int) -> Bool {
  2 * candidates <= all_pairs
    and 10 * count_agreeing_on_nothing(decided) > candidates
    and 2 * count_equal_but_rejected(decided) > count_equal(decided)
}

// Whether these are a result's true counts.
pub spec fn EqualPairs.are_those_of(self, decided: [Decision]) -> Bool {
  @count == count_equal(decided) and @rejected == count_equal_but_rejected(decided)
}

pub spec fn count_agreeing_on_nothing(decided: [Decision]) -> Int {
  decided.count(decision => every item in decision.evidence {
    item.finding is :different | :missing
  })
}

pub spec fn count_equal(decided: [Decision]) -> Int {
  decided.count(decision => every item in decision.evidence { item.finding is :equal(_) })
}

pub spec fn count_equal_but_rejected(decided: [Decision]) -> Int {
  decided.count(decision => {
    decision.verdict == :nonmatch and every item in decision.evidence { item.finding is :equal(_) }
  })
}
