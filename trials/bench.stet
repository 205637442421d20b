// Links two made-up lists of 500,000 people. Time the built program to measure the package.
// Given the argument `households`, it puts them in households, and declares what they share a
// group. Given `strict`, it makes the given name strict.
import linkage { Verdict }
import ./people

fn main() {
  (lists, group) = if Env.args().any(arg => arg == "households") {
    (people.generate_households(1, 500_000, 250_000), people.home_group)
  } else {
    (people.generate(1, 500_000, 250_000), List<Text>())
  }

  strict: List<Text> = if Env.args().any(arg => arg == "strict") { ["given"] } else { [] }
  linked = lists.link(lists.pairs_sharing(person => person.postcode), group, strict)
  for verdict in Verdict.all {
    total = linked.decisions.count(decision => decision.verdict == verdict)
    real = linked.decisions.count(decision => {
      decision.verdict == verdict and lists.is_match(decision.pair)
    })

    Console.print("{verdict.name}: {total.with_commas()} pairs, {real.with_commas()} true matches")
  }
}
