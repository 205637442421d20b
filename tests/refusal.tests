// Checks when `link` refuses to reject the candidates that are equal on every field.
import linkage { Linkage, Linker, Options, Pair }

// Links the numbers below `size` with themselves. Each field is the remainder by one divisor.
fn linked(
  size: Size,
  divisors: [Int],
  candidates: [Pair],
  options: Options = Options {},
) -> Linkage {
  numbers = List.filled_by(size, i => i)
  var linker = Linker.new(numbers, numbers, candidates)
  for field, divisor in divisors {
    linker.compare("field {field}", a => some(a % divisor), b => some(b % divisor), linkage.exactly)
  }

  linker.link(options)
}

// The pairs of 2,002 records that share `i / 2`.
const sharing_half: List<Pair> =
  List.filled_by(4004, i => Pair { left: i / 2, right: i / 4 * 2 + i % 2 })

test "a list isn't rejected against its own copy because the candidates' key wasn't compared" {
  expect linked(2002, [7, 11, 13], sharing_half) fails _
}
