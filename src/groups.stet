// Fields that go together, so that agreeing on several of them is one coincidence.
import ./bits { Bits }

// The positions of a group's fields, in the order that they were compared.
pub type Group = List<Int>

// Returns the field that's worth the most, which covers any others that are above 0. A tie goes to
// the one that was compared first.
pub fn best_field(group: Group, worth_alone: fn(Int) -> Bits) -> Int {
  group.max_by(field => worth_alone(field)) else panic("a group has fields")
}
