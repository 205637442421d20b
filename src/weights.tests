const rates = Rates {
  among_matches: ByGrade { equal: 0.8, close: 0.1, different: 0.1 },
  by_chance: ByGrade { equal: 0.0125, close: 0.0125, different: 0.975 },
}

fn surname(findings: [Finding], probabilities: [F64]) -> Field {
  learn("surname", findings, rates, probabilities)
}

test "a grade's weight is the logarithm of m over u" {
  field = surname([], [])
  expect field.weights == ByGrade<Logarithm> { equal: 6, close: 3, different: -3.29 }
  expect field.weigh(:equal(2)) == 6
  expect field.weigh(:different) == -3.29
  expect field.weigh(:missing) == 0
}

test "an equal value gains or loses by how common it is, and a close one only loses" {
  // The matches' equal values have 8 other holders on average, and their close ones have 16.
  field = surname([:equal(5), :equal(13), :equal(900), :close(17)], [1.0, 1.0, 0.0, 1.0])
  expect field.weigh(:equal(2)) == 9
  expect field.weigh(:equal(9)) == 6
  expect field.weigh(:equal(33)) == 4
  expect field.weigh(:close(5)) == 3
  expect field.weigh(:close(17)) == 3
  expect field.weigh(:close(65)) == 1
}
