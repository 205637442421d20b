# Notes

## Open questions
- **Which pairs are the "chance pairs"?** Here they're all the pairs of the two lists that aren't matches, and not only those among the candidates. Candidates are picked for looking alike, so they'd make agreement by chance seem far commoner than it is. A comparison is therefore also called on some pairs that aren't candidates.
- **Where does review begin and end?** The spec doesn't say. By default a pair is a match from a probability of 95%, and goes to review from 5%. The caller can change both.
- **May a record match several others?** Here it may, since the spec gives each pair a verdict by its score alone.

## Rules that must always hold
1. Every pair that I supply gets exactly one verdict: match, review or nonmatch.
2. A higher score never gets a worse verdict.
3. A missing field counts neither for nor against a pair.
4. Agreeing on a rare value is worth at least as much as agreeing on a common one.
5. The evidence that I'm shown adds up to the score, exactly.
6. Two records that agree on nothing are never called a match.
