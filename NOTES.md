# Notes

## Open questions
None.

## Rules that must always hold
1. Every pair that I supply gets exactly one verdict: match, review or nonmatch.
2. A higher score never gets a worse verdict, even if a pair is held back.
3. A missing field counts neither for nor against a pair. It never covers another, and is never covered.
4. Agreeing on a rare value is worth at least as much, alone, as agreeing on a common one.
5. The evidence that I'm shown adds up to the score, exactly, with groups and strict fields or without.
6. Two records that agree on nothing are never called a match.
7. With `check_equal_pairs` on, I never get a result that meets its three conditions, and I'm never refused for that reason unless the result would have met them.
8. That refusal never changes a weight, a score or a verdict in a result that I do get.
9. A field is worth the same whether its blanks are none or are graded `missing`.
10. A group never adds more to a score than its best field is worth alone, or 0 if that's larger.
11. A field is only ever covered by one in its own group that's worth at least as much, and that counts in full.
12. Of two pairs with the same grade on every field, one whose agreeing values are all at least as rare never scores lower.
13. A pair that's `different` on a strict field is never a match.
14. A pair that isn't held back has the same score, evidence and verdict as with no strict field.
15. Adding records that are blank on every field, and are in no candidate pair, changes no score or verdict in a result that I get.
16. With the default limit on matches, linking fails with strict fields just when it fails without them, and in the same way.

## Other rules
- A record may match several others.
- `close` may be worth more than `equal`, if the data says so. The rule about rare values compares pairs with the same grade on the same field.
- Agreeing on a value that's common in the lists, but rare among the matches, may count against a pair.
- Weights, scores and thresholds are rounded to a hundredth of a bit. A score that's exactly on a threshold gets the better verdict.
- `different` never has a positive weight. If matches would differ on a field more often than chance pairs do, both are given the rate at which all pairs differ, so its weight is 0.
- A match needs a score above 0, however good the prior odds are.
- Where README.md says that the number of matches is guessed, no pair is a match, whatever `match_from` is. The guess is half the shorter list's records that the weights are learned from, or half the candidates if they're fewer, and that decides who goes to review. A group counts as a field if any member does.
- With a second field that hardly varies, finding no match means that the candidates' probabilities, by their grades alone, add up to less than a half.
- A grade that a field's comparison never gave has rates of 0 and a weight of 0.
- A few imaginary pairs are added to every count, so no weight is infinite, and short lists get cautious weights.
- The imaginary chance pairs are scaled up like the sample. For `equal`, that goes only by the share of the `equal` candidates whose values are unlike.
- Where two unlike values are graded `equal` or `close`, the records that hold either one count toward how common they are.
- With no candidates, `link` succeeds and returns no decisions. The weights are then learned from every record.
- A field that every candidate is missing has no say in which records the weights are learned from, or in which are copies.
- The default `max_matches` and the conditions of `check_equal_pairs` go by the whole lists, including the records that the weights aren't learned from.
- While the weights are learned, a group's fields cover each other by grade alone, with no rarity or rounding. A covered field's grade still counts toward its own rates.
- A covered field still agrees, for the three conditions of `check_equal_pairs`.
- When a group is declared, a name that's given twice is at fault from its first place. So given, street, given fails on "given", even if street is already in a group.
- Whether a pair that's held back goes to review depends on the two thresholds as rounded scores, and not on the two probabilities. Probabilities that round to the same score leave no room for a review. Equal ones do leave room if the match threshold had to be raised above 0.
