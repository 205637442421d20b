// The unit of evidence. One bit doubles the odds that a pair is a match, and minus one halves them.

// It's a decimal and not a float, so that a score is exactly the sum of the weights that are shown.
pub type Bits = Decimal(2)

// The logarithm of any positive float is in this range, so adding a few of them can't overflow.
pub type Logarithm = Bits where -1074 <= it <= 1024

// Item i is the smallest whole number whose logarithm rounds to more than i hundredths of a bit.
// They reach 2^56, which is the largest Size.
const steps: List<Int> = List.filled_by(5600, i => step_above(i))
const steps_are_sorted: Bool = steps.is_sorted()

fn step_above(hundredths: Int) -> Int {
  ((F64(hundredths) + 0.5) / 100.0).exp2().ceil().to_int() else panic("a step is below 2^56")
}

// Returns the base-2 logarithm of a count. It searches a table because F64.log2 doesn't promise
// that a larger number never has a smaller logarithm, and the rule about rare values rests on that.
pub fn of_count(count: Size) -> Logarithm {
  require count >= 1

  Bits.units(steps.partition_point(step => step <= count))
}

pub proof fn larger_count_has_no_fewer_bits(small: Size, large: Size) {
  require 1 <= small <= large

  claim of_count(small) <= of_count(large)

  prove steps_are_sorted
  prove steps.is_sorted()
}

// Returns the base-2 logarithm of a ratio, such as a pair's odds.
pub fn of_ratio(ratio: F64) -> Logarithm {
  require ratio > 0.0, ratio.is_finite()

  Bits.from_float(ratio.log2(), :half_even) else panic("a float's logarithm is small")
}

// Returns the probability whose odds have this base-2 logarithm.
pub fn probability(log_odds: F64) -> F64 { 1.0 / (1.0 + (-log_odds).exp2()) }
