import ./tests/helpers { all_pairs }

// The claims on link_lists only speak of calls that succeed, so this shows that there are some.
test "the function that the rules are proved of links a list with its own copy" {
  names: List<Text> = ["a", "b", "c"]
  records = List.filled_by(10, i => Map.of(names, name => (name, i)))
  candidates = all_pairs(10, 10)
  linked = link_lists(
    records,
    records,
    candidates,
    names,
    each([], [["c", "a"]]),
    each([], ["b"]),
    (_, a, b) => linkage.exactly(a, b),
    100,
    Options {},
  )
  expect linked.with_verdict(:match).map(decision => decision.pair)
    == candidates.filter(pair => pair.left == pair.right)
}
