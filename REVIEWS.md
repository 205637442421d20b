# Reviews

Bugs 1 to 4 and gaps 1 and 7 have since been fixed, within the limits that README.md gives.

## 2027-01-07, at ab2e86c

Two bugs were found. Both give wrong verdicts with no warning, and neither involves a group or a strict field. Below, every comparison is `linkage.exactly`, and the options and `sample_size` are the defaults, unless it says otherwise.

**Tried:** generated lists with known answers, from 1 to 1,000,000 a side, lopsided or even, with none, a few or all in common. They had 1 to 20 fields, with skewed, wrong and missing values, groups, and one record repeated many times. Also twins, households, repeated candidates, empty lists, extreme options, odd field names, values that are texts, tuples or lists, mixed orders of `compare`, `group` and `mark_strict`, the demo, and the gaps that README.md and NOTES.md name. Nothing panicked. The slowest run took 36 s, for 2.25 million candidates with 15 weak fields.

### Bug 1: in long lists, identical records with a unique email are all rejected

**Input.** Person `i` has email `i`, sex `i % 2` and year `i % 83`, and all three are compared. The left list is persons 0 to 499,999, and the right is 499,000 to 998,999. The candidates are the 1,000 pairs that share an email.

**Right answer.** 1,000 matches, or at the least a review or a refusal. Each pair is equal on every field, and no other record has its email. The input follows all of README.md's advice: three independent fields, with the candidates' key among them, in lists of a size that it calls tested. The same 1,000 pairs all match in lists of 20,000, and also in these lists if email's `sample_size` is 20,000,000. README.md only suggests raising that for pairs that are `missing`.

**What it did.** `link` succeeded, with 1,000 nonmatches and nothing for review:

    email  +18.29  equal, shared by 2 records
    sex     +0.68  equal, shared by 500000 records
    year    +6.10  equal, shared by 12050 records
    score  +25.07  nonmatch, 0.000% likely

Every true pair is also a nonmatch in these cases:

- 100,000 a side, with 100 in common.
- 500,000 a side, with 200 in common and a fourth field, region `i % 9`.
- 500,000 people against their own copy, by email and sex. By email alone, all 500,000 go to review, so a second field that always agrees made it worse. linkage.tests has a test, on short lists, that "a record with a unique code is never a nonmatch for its own copy, whatever else is compared".
- The first input by email alone, though README.md says that with one field "the likelier pairs go to review".

### Bug 2: many copies of one record make unrelated people match

**Input.** With `random.new(1)`, draw 40,000 people. For each, draw postcode `below(2000)`, given `below(1000)`, surname `below(5000)` and year `below(80)`, in that order. Person `i`'s given is then none if `i % 5 == 0`, and their surname is none if `i % 7 == 0`. The left list is the first 20,000 and the right is the rest, so nobody is in both. Add to each list 100 copies of one more person, such as a regular customer, whose four values are all -1. The candidates are the pairs that share a postcode, and all four fields are compared.

**Right answer.** The copies match each other, and nobody else matches. Without the copies, there are no matches and 2 reviews. The copies share no value with anyone else, so they say nothing about whether two other people are the same. The fields are independent, and README.md allows duplicates.

**What it did.** `link` succeeded, with 46 matches and 246 reviews among the strangers. In 44 of those matches both names are `missing`, so all that the two have is a postcode and a year. A postcode that 27 records hold went from +10.42 to +13.88, and pair (0, 14959) went from 0.028% to 92.716% likely. Seeds 2, 3 and 4 gave 60, 62 and 48 false matches, and none without the copies. With 30 copies, seed 1 gave 2 false matches and 268 reviews.

### Gaps for the owner to decide

Each of these is documented or was asked for, but could hurt a user.

1. **A strict field can silence the warning about fields that say the same thing.** Take `generate(5, 500, 20)` from trials/people.stet, with the pairs that share a postcode or a surname. Compare given, surname, born, postcode, and a town of `postcode / 10`, as trials/people.tests does. `link` fails with `:too_many_matches(3930)`, and suggests a group. With given strict, 3,451 pairs are held back and don't count, so it returns 479 matches, of which 462 are false. README.md doesn't warn of this.
2. **Housemates match if their fields aren't declared a group.** `generate_households(1, 20_000, 10_000)`, searched by postcode, gave 26,617 matches, of which 18,712 were false, with no warning. With the group, 2 were false, but 345 of the 7,943 true candidates were rejected.
3. **One constant field defeats `check_equal_pairs`.** `generate(7, 20_000, 400)`, searched by postcode and compared by given, surname and street, is refused. Add a country that everyone shares, and 310 of the 312 true pairs are rejected with no warning.
4. **Raising `sample_size` doesn't always cure codes from different schemes.** Link persons 0 to 19,999 with their own copy, by code `i`, year `i % 83` and region `i % 9`, with only the true pairs as candidates. Two codes are `missing` unless they have the same `i % 2000`. All 20,000 were rejected, even with a sample of every pair. With 500 schemes, all went to review, and a sample of every pair did cure it.
5. **Held pairs can't be ranked by their scores,** which is NOTES.md's open question. With 100 twins among 5,000 people, 74 true pairs and 90 false ones were held back, all as "94.974% likely". Five pairs of twins still matched.
6. **Lists with nobody in common can get a few false matches, even with independent fields.** That happened in 10 of 60 runs with three or four fields, with 1 to 5 matches each. One run with 100,000 a side also sent 9,944 pairs to review.

## 2027-01-07, second review, at 02d2a90

Two more bugs were found, numbered on from those above. Both reject every true pair with no warning. Unlike bug 1, they don't need long lists, and a sample of every pair doesn't cure them. Below, every comparison is `linkage.exactly`, and the options and `sample_size` are the defaults, unless it says otherwise.

**Tried,** where the first review didn't look: swapping and shuffling the lists, joining two searches, linking a list with itself to find duplicates, a local list against a national one, a default value that fills much of a field, and times that are `close` within a tolerance and come in bursts. None of those went badly wrong. Also a key that many records lack, blank records, fields that hardly vary or are never filled in together, and 400 random setups with `close` grades, most of them with a group. Nothing panicked, and the weights always settled. The slowest run took 53 s, for 4 million candidates with 15 fields, most of them weak, and nobody in common.

### Bug 3: records that lack the candidates' key get other people's matches rejected

**Input.** With `random.new(1)`, draw 38,000 people. For each, draw postcode `below(5000)`, sex `below(2)` and year `below(80)`, in that order. Person `i`'s postcode is then none unless `i % 10 == 0`. The left list is persons 0 to 19,999, and the right is 18,000 to 37,999. The candidates are the 1,019 pairs that share a postcode, of which 200 are true. All three fields are compared.

**Right answer.** Nearly all of the 200 match, and none is rejected. Each is equal on every field, which only about 5 of the other 819 would be by chance. The input follows README.md's advice: three independent fields, the key among them, and none for a blank. A record with no postcode is in no candidate pair, and it's a fair draw from the same people, so it's no evidence against anyone else's pair. If those records are dropped from both lists first, the candidates are the same 1,019 pairs of people. Then 189 of the true pairs match, the other 11 go to review, and there's no false match.

**What it did.** `link` succeeded, with 1,019 nonmatches and nothing for review. This is person 18,000 against their own record, which is "+20.42, match, 98.747% likely" once the other records are dropped:

    postcode  +12.42  equal, shared by 2 records
    sex        +0.66  equal, shared by 20111 records
    year       +5.97  equal, shared by 495 records
    score     +19.05  nonmatch, 0.000% likely

Seeds 2 and 3 also reject all 200, and so does a `sample_size` of 400,000,000. It shows in these cases too:

- With a postcode for every fourth person, all 500 true pairs are rejected. With the other records dropped, none is.
- With stronger fields, postcode `below(500)` and surname `below(300)` in place of sex, all 200 go to review. With the other records dropped, all 200 match.
- Records that are blank on every field do the same. Two lists of 2,000, with 1,000 in common and fields of 1,000, 80 and 2 values, had 964 true matches. Adding 18,000 blank records to each list got all 1,000 true pairs rejected.

### Bug 4: a short list is rejected against its own copy, despite three fields and unique emails

**Input.** Link persons 0 to 199 with their own copy. Person `i` has email `i`. They all have the same country except person 199, and the same currency except person 198. All three fields are compared, and the candidates are the 200 pairs that share an email.

**Right answer.** 200 matches, or at the least 200 reviews. Every pair is equal on every field, and no other record has its email. If nobody has another country or currency, all 200 go to review at 49%. If three people have each, all 200 match. So one of each shouldn't reject everyone. linkage.tests has a test that "a record with a unique code is never a nonmatch for its own copy, whatever else is compared".

**What it did.** `link` succeeded, with 200 nonmatches:

    email     +7.32  equal, shared by 2 records
    country    0.00  equal, shared by 398 records
    currency   0.00  equal, shared by 398 records
    score     +7.32  nonmatch, 0.006% likely

Every pair is also a nonmatch in these cases:

- 2,000 people, of whom one, two or three have another country, and as many another currency.
- 300 people against their own copy, who each have just one of an email, a phone and a card number. Person `i` has the value `i` in field `i % 3`, and none in the other two, and the candidates are the 300 true pairs. If the same values are compared as one field, all 300 go to review.

### A gap for the owner to decide

7. **Two fields can be far worse than one.** README.md says that with two "matches may be missed", but they can all be rejected, with nothing left for review. Link 2,000 people with their own copy by a unique email and a country, with the true pairs as candidates. If they all share the country, all 2,000 go to review. If one lives abroad, all 2,000 are rejected. A group and one other field count as two, so declaring a group can lead here. In 24 of the 400 random setups, every true pair was rejected, out of at least 29, and 20 of those had just one field outside the group.
