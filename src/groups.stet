// Fields that go together, so that agreeing on several of them is one coincidence.
import ./bits { Bits }

// The positions of a group's fields, in the order that they were compared.
pub type Group = List<Int>

// Returns the field that's worth the most, which covers any others that are above 0. A tie goes to
// the one that was compared first.
pub fn best_field(group: Group, worth_alone: fn(Int) -> Bits) -> Int {
  group.max_by(field => worth_alone(field)) else panic("a group has fields")
}

// The same rule for the weights that are still being learned, which aren't rounded. It returns what
// the covered fields are worth together, so it makes no difference which wins a tie.
pub fn covered_worth(group: Group, worth_alone: fn(Int) -> F64) -> F64 {
  var best = 0.0, total = 0.0
  for field in group {
    gain = max(worth_alone(field), 0.0)
    best = max(best, gain)
    total += gain
  }

  total - best
}
