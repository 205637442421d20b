// Fields that go together, so that agreeing on several of them is one coincidence.

// The positions of a group's fields, in the order that they were compared.
pub type Group = List<Int>
