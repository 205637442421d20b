# Notes

## Rules that must always hold
1. Every pair that I supply gets exactly one verdict: match, review or nonmatch.
2. A higher score never gets a worse verdict.
3. The evidence that I'm shown adds up to the score, exactly.
4. Two records that agree on nothing are never called a match.
5. A missing field counts neither for nor against a pair.
6. Agreeing on a rare value is worth at least as much, alone, as agreeing on a common one. Of two pairs with the same grade on every field, one whose agreeing values are all at least as rare never scores lower.
7. A group never adds more to a score than its best field is worth alone, or 0 if that's larger. A field is only ever covered by one in its own group that's worth at least as much and counts in full, and neither of the two is missing.
8. A pair that's `different` on a strict field is never a match, and a pair that isn't held back has the same score, evidence and verdict as with no strict field.
9. With the default limit on matches, linking fails with strict fields just when it fails without them, and in the same way.
10. `check_equal_pairs` refuses just the results that meet its three conditions, and changes no weight, score or verdict in any other.
11. A field is worth the same whether its blanks are none or are graded `missing`.
12. Adding records that are blank on every field, and are in no candidate pair, changes no score or verdict in a result that I get.

## Other rules

### Scores and verdicts
- Weights, scores and thresholds are rounded to a hundredth of a bit. A score that's exactly on a threshold gets the better verdict.
- A match needs a score above 0, however good the prior odds are.
- `close` may be worth more than `equal`, if the data says so.
- Agreeing on a value that's common in the lists, but rare among the matches, may count against a pair.
- Whether a pair that's held back goes to review depends on the two thresholds as rounded scores, and not on the two probabilities. Probabilities that round to the same score leave no room for a review. Equal ones do leave room if the match threshold had to be raised above 0.

### Learning
- A few imaginary pairs are added to every count, so no weight is infinite, and short lists get cautious weights. The imaginary chance pairs are scaled up like the sample. For `equal`, that goes only by the share of the `equal` candidates whose values are unlike.
- A grade that a field's comparison never gave has rates of 0 and a weight of 0.
- If matches would differ on a field more often than chance pairs do, both are given the rate at which all pairs differ, so `different` weighs 0.
- While the weights are learned, a group's fields cover each other by grade alone, with no rarity or rounding. A covered field's grade still counts toward its own rates.
- A field that every candidate is missing has no say in which records the weights are learned from, or in which are copies.
- With no candidates, `link` succeeds and returns no decisions. The weights are then learned from every record.

### Guessing the number of matches
- The guess is half of the shorter list's records that the weights are learned from, copies included, or half of the candidates if they're fewer. It decides who goes to review, and no pair is a match, whatever `match_from` is.
- A group counts as a field if any member does.
- With a second field that hardly varies, finding no match means that the candidates' probabilities, by their grades alone, add up to less than a half.

### Declaring a group
- A name that's given twice is at fault from its first place. So given, street, given fails on "given", even if street is already in a group.
