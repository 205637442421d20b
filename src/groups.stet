// Fields that go together, so that agreeing on several of them is one coincidence.
import ./bits { Bits }

// The positions of a group's fields, in the order that they were compared.
pub type Group = List<Int>

// Returns the field that's worth the most, which covers any others that are above 0. A tie goes to
// the one that was compared first.
pub fn best_field(group: Group, worth_alone: fn(Int) -> Bits) -> Int {
  claim if is_in_order(group) { is_best(result, group, worth_alone) }

  group.max_by(field => worth_alone(field)) else panic("a group has fields")
}

// The same rule for the weights that are still being learned, which aren't rounded. It returns what
// the covered fields are worth together, so it makes no difference which wins a tie.
pub fn covered_worth(group: Group, worth_alone: fn(Int) -> F64) -> F64 {
  var best = 0.0, total = 0.0
  for field in group {
    gain = max(worth_alone(field), 0.0)
    best = max(best, gain)
    total += gain
  }

  total - best
}

// The rest of this file is for the proofs.

// Whether each group has two or more of these fields, in order, and no field is in two groups.
pub spec fn are_valid(declared: [Group], field_count: Int) -> Bool {
  every at, group in declared {
    group.size >= 2 and is_in_order(group) and every field in group {
      0 <= field < field_count and every earlier in 0..at { not declared[earlier].has(field) }
    }
  }
}

// Whether a field is above 0, and loses to another of its group. `worths` has each one's worth
// alone.
pub spec fn is_covered(declared: [Group], worths: [Bits], field: Int) -> Bool {
  require are_valid(declared, worths.size), 0 <= field < worths.size

  worths[field] > 0 and any group in declared {
    group.has(field) and any other in group { beats(other, field, each => worths[each]) }
  }
}

// Whether one field is worth more than another, or as much and was compared first.
pub spec fn beats(a: Int, b: Int, worth: fn(Int) -> Bits) -> Bool {
  worth(a) > worth(b) or (worth(a) == worth(b) and a < b)
}

pub spec fn is_best(best: Int, group: Group, worth: fn(Int) -> Bits) -> Bool {
  group.has(best) and every field in group { field == best or beats(best, field, worth) }
}

pub spec fn is_in_order(group: Group) -> Bool {
  every i in 0..group.size {
    every j in 0..i { group[j] < group[i] }
  }
}

// What each field adds to a pair's score.
pub spec fn added(declared: [Group], worths: [Bits]) -> [Bits] {
  require are_valid(declared, worths.size)

  claim result.size == worths.size
  claim every field, worth in worths {
    result[field] == if is_covered(declared, worths, field) { 0 } else { worth }
  }

  range_list(0, worths.size)
    .map(field => if is_covered(declared, worths, field) { 0 } else { worths[field] })
}

pub proof fn best_covers_the_rest(declared: [Group], worths: [Bits], group: Group, best: Int) {
  require are_valid(declared, worths.size), declared.has(group)
  require is_best(best, group, field => worths[field])

  claim every field in group {
    is_covered(declared, worths, field) == (field != best and worths[field] > 0)
  }
}

pub spec fn best_of(group: Group, worths: [Bits]) -> Int {
  require group.size >= 1, is_in_order(group), every field in group { 0 <= field < worths.size }

  claim is_best(result, group, field => worths[field])

  last = group[group.size - 1]
  if group.size == 1 { return last }
  earlier = best_of(group[..group.size - 1], worths)
  if worths[last] > worths[earlier] { last } else { earlier }
}

pub proof fn sum_is_at_most_one_term(group: Group, best: Int, weights: [Bits]) {
  require is_in_order(group)
  require every field in group {
    0 <= field < weights.size and (field == best or weights[field] <= 0)
  }

  claim sum_over(group, weights) <= if group.has(best) { weights[best] } else { 0 }

  if group.size > 0 {
    sum_is_at_most_one_term(group[..group.size - 1], best, weights)
  }
}

pub spec fn sum_over(group: Group, weights: [Bits]) -> Bits {
  require every field in group { 0 <= field < weights.size }

  group.sum(field => weights[field])
}

// Raising what fields are worth alone never lowers what they add together, though it may change
// which are covered.
pub proof fn more_worth_never_adds_less(declared: [Group], high: [Bits], low: [Bits]) {
  require are_valid(declared, high.size), low.size == high.size
  require every field, worth in high { worth >= low[field] }

  claim added(declared, high).sum() >= added(declared, low).sum()

  if declared.size > 0 {
    // The last group's best gain is no smaller in `high`, and nor is any worth that's left.
    (rest, last) = (declared[..declared.size - 1], declared[declared.size - 1])
    last_group_adds_its_best(declared, high)
    last_group_adds_its_best(declared, low)
    more_worth_never_adds_less(rest, without_gains(last, high), without_gains(last, low))
  }
}

// A group adds its best gain once, on top of all of its losses.
proof fn last_group_adds_its_best(declared: [Group], worths: [Bits]) {
  require are_valid(declared, worths.size), declared.size >= 1

  spec rest = declared[..declared.size - 1]
  spec last = declared[declared.size - 1]
  spec best = best_of(last, worths)
  spec others = added(rest, without_gains(last, worths))
  claim added(declared, worths).sum() == others.sum() + max(worths[best], 0)

  // With the last group's gains taken away, only its best field adds anything different.
  best_covers_the_rest(declared, worths, last, best)
  prove every field in 0..worths.size {
    is_covered(rest, without_gains(last, worths), field)
      == (not last.has(field) and is_covered(declared, worths, field))
  }

  prove added(declared, worths) == others[..best] + [worths[best]] + others[best + 1..]
}

spec fn without_gains(group: Group, worths: [Bits]) -> [Bits] {
  claim result.size == worths.size
  claim every field, worth in worths {
    result[field] == if group.has(field) { min(worth, 0) } else { worth }
  }

  range_list(0, worths.size)
    .map(field => if group.has(field) { min(worths[field], 0) } else { worths[field] })
}
