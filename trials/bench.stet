// Links two made-up lists of 500,000 people. Time the built program to measure the package.
import linkage { Verdict }
import ./people

fn main() {
  lists = people.generate(1, 500_000, 250_000)
  linked = lists.link(lists.pairs_sharing(person => person.postcode))
  for verdict in Verdict.all {
    total = linked.decisions.count(decision => decision.verdict == verdict)
    real = linked.decisions.count(decision => {
      decision.verdict == verdict and lists.is_match(decision.pair)
    })

    Console.print("{verdict.name}: {total.with_commas()} pairs, {real.with_commas()} true matches")
  }
}
