# Notes

## Open questions
- **Should being a candidate count as evidence?** Here it doesn't, so whatever picked the candidates has to be compared too. With 20,000 made-up people a side, picked by postcode and compared by given name, surname and street, 310 of the 312 true pairs were nonmatches, with no warning. Comparing the postcode as well matched 280. The alternative is to count chance agreement among the candidates alone, which the next question gives the cost of.
- **Which pairs are the "chance pairs"?** Here they're all the pairs of the two lists that aren't matches, and not only those among the candidates. Candidates are picked for looking alike, so they'd make agreement by chance seem far commoner than it is. A comparison is therefore also called on some pairs that aren't candidates.
- **Should `link` look for fields that say the same thing?** Here it only notices when there are more matches than records. Given both a date of birth and its year, it made 105 matches between two lists of 2,000 that had nobody in common. It could instead refuse two fields whose values follow from each other, which would also refuse some callers who get good results today.
- **Where does review begin and end?** The spec doesn't say. By default a pair is a match from a probability of 95%, and goes to review from 5%. The caller can change both.
- **May a record match several others?** Here it may, since the spec gives each pair a verdict by its score alone. But a result with more matches than there are records is refused, unless the caller raises `max_matches`, because it usually means that the model learned the wrong thing.
- **May `close` be worth more than `equal`?** Here it may, if the data says so, as it would where one catalog's years are all one late. The rule about rare values compares pairs with the same grade on the same field.
- **May agreeing count against a pair?** Here it may, on a value that's common in the lists but rare among the matches. A publisher that 29% of the records had, and one match in 1,000, cost that match 2 bits. The alternative is a floor of 0, which would match more chance pairs that share such a value.
- **Should weights that never settle still give verdicts?** Here `link` fails. With six or seven weak fields and hardly any matches, 2 of 120 generated cases ran out of rounds, and with twelve fields one took 35 s for 490,000 candidates. The alternative is to return the last round's result, which in one of them sent most pairs to review.

## Rules that must always hold
1. Every pair that I supply gets exactly one verdict: match, review or nonmatch.
2. A higher score never gets a worse verdict.
3. A missing field counts neither for nor against a pair.
4. Agreeing on a rare value is worth at least as much as agreeing on a common one.
5. The evidence that I'm shown adds up to the score, exactly.
6. Two records that agree on nothing are never called a match.
7. With `check_equal_pairs` on, I never get a result that meets its three conditions, and I'm never refused for that reason unless the result would have met them.
8. That refusal never changes a weight, a score or a verdict in a result that I do get.
9. A field is worth the same whether its blanks are none or are graded `missing`.

## Other rules
- Weights, scores and thresholds are rounded to a hundredth of a bit. A score that's exactly on a threshold gets the better verdict.
- `different` never has a positive weight. If matches would differ on a field more often than chance pairs do, both are given the rate at which all pairs differ, so its weight is 0.
- A match needs a score above 0, however good the prior odds are.
- If fewer than two fields give more than one grade besides `missing`, no pair is a match, whatever `match_from` is. The number of matches is then taken to be half the shorter list, or half the candidates if they're fewer, and that decides who goes to review.
- A grade that a field's comparison never gave has rates of 0 and a weight of 0.
- A few imaginary pairs are added to every count, so no weight is infinite, and short lists get cautious weights.
- Where two unlike values are graded `equal` or `close`, the records that hold either one count toward how common they are.
- With no candidates, `link` succeeds and returns no decisions.
