#!/bin/sh
# Links the benchmark's two lists of 500,000 people, where the sample is about a millionth of the
# pairs, and holds the result to the same accuracy as trials/people.tests does for 1,000.
set -eu

stet build trials/bench.stet -o tmp/full_size
tmp/full_size | tr -d ',:' | awk '
  { print; pairs[$1] = $2; real[$1] = $4; all_pairs += $2; all_real += $4 }
  END {
    exit !(NR == 3 && all_pairs > 4000000 &&
      real["match"] >= 0.99 * pairs["match"] && real["match"] >= 0.95 * all_real &&
      real["nonmatch"] <= 0.02 * all_real && pairs["review"] <= 0.10 * all_real)
  }'

# The same for people in households, with a group, which trials/people.tests tries at 20,000.
tmp/full_size households | tr -d ',:' | awk '
  { print; pairs[$1] = $2; real[$1] = $4; all_pairs += $2; all_real += $4 }
  END {
    exit !(NR == 3 && all_pairs > 4000000 &&
      real["match"] >= 0.99 * pairs["match"] && real["match"] >= 0.85 * all_real)
  }'

# With given strict, the 4% of true pairs that have a wrong given name on either side go to review.
tmp/full_size strict | tr -d ',:' | awk '
  { print; pairs[$1] = $2; real[$1] = $4; all_pairs += $2; all_real += $4 }
  END {
    exit !(NR == 3 && all_pairs > 4000000 &&
      real["match"] >= 0.99 * pairs["match"] && real["match"] >= 0.95 * all_real &&
      real["nonmatch"] <= 0.02 * all_real && real["review"] >= 0.03 * all_real)
  }'
