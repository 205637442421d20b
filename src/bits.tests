expect of_count(1) == 0
expect of_count(3) == 1.58
expect of_count(1024) == 10
expect of_count(1 << 56) == 56

expect of_ratio(0.25) == -2
expect of_ratio(19.0) == 4.25

expect probability(0.0) == 0.5
expect probability(2.0) == 0.8
expect probability(-5000.0) == 0.0 and probability(5000.0) == 1.0

test "the table gives the nearest hundredth of a bit" (count: Size) {
  if count == 0 { return }
  expect (F64(of_count(count)) - F64(count).log2()).abs() <= 0.005_000_001
}
