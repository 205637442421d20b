# linkage

A Stet package that finds the records of two lists that describe the same thing, when the lists share no identifiers. You supply candidate pairs, and a comparison for each field. It learns what each field is worth by the Fellegi-Sunter model, with no labeled examples, and calls every pair a match, a nonmatch or a case for review.

## Using it

Add it to your project with `stet add DIR records/linkage`, where DIR is this folder.

```stet
import records/linkage { Grade, Linker, Pair }

data Book { title: Text, author: Text?, year: Int }

fn by_year(a: Int, b: Int) -> Grade {
  if a == b { :equal } else if (a - b).abs() == 1 { :close } else { :different }
}

fn main() {
  library = [
    Book { title: "emma", author: "austen", year: 1966 },
    Book { title: "dracula", author: "stoker", year: 1993 },
    Book { title: "walden", author: "thoreau", year: 2004 },
  ]

  shop = [
    Book { title: "walden", author: none, year: 2004 },
    Book { title: "emma", author: "austen", year: 1967 },
    Book { title: "ivanhoe", author: "scott", year: 1980 },
  ]

  // A pair is two positions. Lists as short as these can try all nine.
  candidates = List.filled_by(9, i => Pair { left: i / 3, right: i % 3 })

  var linker = Linker.new(library, shop, candidates)
  linker.compare("title", a => a.title, b => b.title, linkage.exactly)
  linker.compare("author", a => a.author, b => b.author, linkage.exactly)
  linker.compare("year", a => a.year, b => b.year, by_year)
  linked = linker.link()

  for decision in linked.with_verdict(:match) {
    Console.print(library[decision.pair.left].title)
    Console.print(linked.explain(decision))
  }
}
```

```text
emma
title   +3.74  equal, shared by 2 records
author  +3.35  equal, shared by 2 records
year    +2.34  close, shared by 2 records
score   +9.43  match, 99.484% likely

walden
title   +3.74  equal, shared by 2 records
author   0.00  missing
year    +3.27  equal, shared by 2 records
score   +7.01  match, 97.297% likely
```

demo/main.stet is a fuller start, with two CSV files of different shapes and a comparison that allows a typo. Build it with `stet build demo/main.stet -o tmp/demo`.

| Call | What it does |
|-|-|
| `Linker.new(left, right, candidates)` | Takes two lists, whose types may differ. A repeated pair is kept once. It fails if a pair is outside the lists. |
| `compare(name, of_left, of_right, grade)` | Adds a field. The first two functions return a record's value, or none if it's missing. `grade` returns `:equal`, `:close`, `:different` or `:missing`. A value has to be usable as a Map's key, so use a Decimal and not a float. |
| `group(names)` | Declares that some fields [go together](#fields-that-go-together). It fails, and changes nothing, with `:too_few_names` if there are fewer than two, then with `:no_such_field` if one hasn't been compared, and then with `:already_grouped` if one is given twice or is in another group. The last two hold the first name at fault. |
| `mark_strict(name)` | Makes a field [strict](#keeping-twins-apart). It fails with `:no_such_field`, and changes nothing, if the field hasn't been compared. Marking one again is harmless. |
| `link(options)` | Learns the weights and decides every pair. It fails if there are no fields, if the weights don't settle, if there are too many matches, or if it seems that [the candidates' key wasn't compared](#if-the-key-isnt-compared). |
| `linked.decisions` | Each candidate's `pair`, `verdict`, `is_held_back`, `score` and `evidence`, which has a `finding` for each field, and the `weight` that it added. |
| `linked.model` | The `fields`, each with its `weights` and its rates `among_matches` and `by_chance`. It also has the `thresholds`, the `prior` and `probability(score)`. Its `groups` are in the order declared, and each lists its fields' positions in the order compared. So does `strict`, for the strict fields. |
| `linked.model.worth_alone(decision, field)` | What the field at that position would add to the pair's score if no other covered it, and it weren't strict. |
| `linked.model.covered_by(decision, field)` | The position of the field that counted instead, or none if it isn't covered. |
| `linked.with_verdict(verdict)` | The decisions with one verdict, best first. |
| `linked.weight_table()`, `linked.explain(decision)` | The weights, or one pair's evidence, as text. |

| In `Options` | Default | Meaning |
|-|-|-|
| `match_from` | 0.95 | The probability from which a pair is a match |
| `review_from` | 0.05 | The probability from which it goes to review, which can't be above `match_from` |
| `max_rounds` | 10,000 | How many times the rates may be estimated |
| `max_matches` | The number of records in both lists | Raise it if both lists are full of duplicates. Pairs that are held back count toward the default, and in the number that its failure reports. They don't count toward a limit that you set |
| `check_equal_pairs` | true | Whether `link` may fail with `:equal_pairs_rejected` |

## How it scores

A grade's weight is log2(m / u) bits, where m is how often it occurs among matches, and u is how often among all other pairs of the two lists. Expectation-maximization estimates both. An `equal` then gains or loses by how many records share its value. A `close` can only lose, since a rare value may still be close to many. That gives a field's *worth alone*, which is its weight in a pair's evidence unless another field of its group covers it, or it holds the pair back. A pair's score is the sum of its fields' weights.

What happens by chance is learned from the pairs that aren't candidates too, so you can pick candidates by the same fields that you compare. Those with the same value are counted exactly. For those with unlike values, `compare` grades a sample of up to 200,000 pairs, which its `sample_size` argument changes. The sample's seed is fixed, so the same input always gives the same result.

An agreement between unlike values, such as a `close`, is never thought rarer than half a pair in that sample. So in long lists, an email with a typo is worth far less than the same email, unless you raise `sample_size`.

Two lists of 500,000 records, with 4.2 million candidates and five cheap comparisons, took about 3 seconds and 1.1 GB (trials/bench.stet). A group or a strict field adds little to either.

## Which records it learns from

The lists don't say how you searched, or whether identical records are one person, so `link` goes by two rules. They only decide what's learned. Every candidate still gets a verdict, and how common a value is still goes by all the records.

**A record that your search couldn't have found is left out.** A record counts if it's in a candidate pair, or if it has a value for every field on which some one candidate is `equal` or `close`. So if you search by postcode, or by postcode and again by phone, the records that have neither are left out. A blank record that's in no candidate pair never counts, so adding one changes no score or verdict.

- **The key has to be compared, and every candidate has to agree on a key.** One pair that you add by hand, and that agrees only on sex, makes every record with a sex count. If most of those lack the key, true pairs can be rejected with no warning, so drop such records first.
- It doesn't notice records that you left out of the search for another reason, such as their age.

**Copies count once.** Records of one list that have the same value in every compared field are taken for one record, and their candidate pairs for one pair. So 100 copies of a customer in each list are one match, and not 10,000. This doesn't apply where [the number of matches is guessed](#when-one-field-says-it-all).

- **Records that differ in any compared field aren't copies.** If a customer's orders each have their own date, and you compare it, they can still make strangers match. So merge such records first, or leave the field out.
- **A much copied record's values are common,** so its own pairs may go to review, or be rejected. If it's nearly the only match, everyone else's values seem rare beside them. Between two lists of 20,000 strangers, 100 copies a side made no strangers match, and 1,000 made 14 pairs match.

## Choosing fields

- **Compare whatever you picked the candidates by.** If they're the pairs that share a postcode, make the postcode a field. Being a candidate isn't evidence by itself, so without that field every true match may score too low.
- **Use fields that are independent, or [declare them a group](#fields-that-go-together).** A town and its postcode say the same thing, and would count twice. When such fields lead to more matches than records, `link` fails with `:too_many_matches`. Milder cases aren't detected, and can give false matches, even between lists with nobody in common.
- **Use at least three.** With two, the data can't determine the weights, and matches may be missed. With one, [nothing is a match](#when-one-field-says-it-all), and the likelier pairs go to review.
- **Tidy a value as you return it,** since rarity goes by `==`.
- **Return none for a blank or an "unknown", or [grade it `:missing`](#blanks).** Otherwise two of them will agree.
- **Grade a tolerance as `close`,** and keep `equal` for the same value. If prices within 10% are `equal`, an odd price gets a bonus that it hasn't earned.

## When one field says it all

A shared email may be a match or a coincidence, and only a second field can tell which. So **without a second field, `link` guesses** that there are half as many matches as there could be. Nothing is then a match, and the likelier pairs go to review. It does that in two cases:

- No candidate has two fields that aren't `missing`, as when each person has just one of an email, a phone and a card number. A field that gives every pair the same grade doesn't count, and a group counts as one.
- The same is true once the fields that hardly vary are set aside, and with them it found no match, or the weights didn't settle. A field *hardly varies* if more than three quarters of all pairs are `equal` on it, or more than three quarters are `close`.

This has limits:

- **Strangers who share a code go to review too,** if the only other field hardly varies.
- **People can still be rejected if their only field is one that fewer than a tenth of the records have,** or if a few other candidates do have two fields. So where each person has one of several identifiers, compare them as one field.

## Fields that go together

Housemates share a surname, a street and a postcode. That's one coincidence, and counting it three times makes them match. So compare those fields, and then declare them a group:

```stet
import records/linkage { Linker, Pair }

data Person { given: Text, born: Int, surname: Text, street: Text?, postcode: Text }

// Each household has three people.
fn person(id: Int) -> Person {
  home = id / 3
  Person {
    given: "given {id % 41}",
    born: 1925 + id % 101,
    surname: "surname {home % 67}",
    street: "street {home}",
    postcode: "postcode {home / 10}",
  }
}

fn main() {
  // One of each household is in both lists, so there are 200 true pairs.
  voters = List.filled_by(400, i => person(i / 2 * 3 + 1 + i % 2))
  patients = List.filled_by(400, i => person(i / 2 * 3 + 2 * (i % 2)))

  var candidates = List<Pair>()
  for left, voter in voters {
    for right, patient in patients {
      if voter.postcode == patient.postcode { candidates.push(Pair { left, right }) }
    }
  }

  var linker = Linker.new(voters, patients, candidates)
  linker.compare("given", a => a.given, b => b.given, linkage.exactly)
  linker.compare("born", a => a.born, b => b.born, linkage.exactly)
  linker.compare("surname", a => a.surname, b => b.surname, linkage.exactly)
  linker.compare("street", a => a.street, b => b.street, linkage.exactly)
  linker.compare("postcode", a => a.postcode, b => b.postcode, linkage.exactly)
  Console.print("{linker.link().with_verdict(:match).size} matches with no group")

  linker.group(["surname", "street", "postcode"])
  linked = linker.link()
  matches = linked.with_verdict(:match)
  Console.print("{matches.size} matches with it, such as:")
  Console.print(linked.explain(matches[0]))
}
```

```text
800 matches with no group
200 matches with it, such as:
given      +5.39  equal, shared by 20 records
born       +7.31  equal, shared by 6 records
surname     0.00  equal, shared by 12 records, covered by street (+6.17 alone)
street     +8.05  equal, shared by 4 records
postcode    0.00  equal, shared by 40 records, covered by street (+4.35 alone)
score     +20.75  match, 99.955% likely
```

Of a group's fields whose worth alone is above 0, only the largest counts, and a tie goes to the one that was compared first. The others above 0 are *covered*, and add 0. A field that's worth 0 or less counts as usual, so two differences both count. This is decided pair by pair, so if the street is missing, the surname can count instead. The same rule applies while the weights are learned.

You may declare several groups, and compare more fields afterwards. The weight table ends with a line for each, such as `together: surname, street, postcode`.

- **The package doesn't find groups for you.** Fields that go together and aren't declared can still give false matches with no warning.
- **A group is cautious, so some true pairs will score lower.** It gets credit for one agreement, and pays for every difference. On made-up lists of 500,000 people in households, 89% of the true pairs among the candidates were matched, 6% went to review and 5% were rejected.

## Keeping twins apart

Twins share a surname, a birth date and a home. That outweighs their different given names, so they match. To have a person look at such pairs first, compare the given name, and then mark it as strict:

```stet
import records/linkage { Linker, Pair }

data Person { given: Text, surname: Text, born: Int, town: Int }

// Persons 400 to 419 are the twins of persons 0 to 19.
fn person(id: Int) -> Person {
  family = id % 400
  Person {
    given: "given {id % 41}",
    surname: "surname {family % 67}",
    born: family % 307,
    town: family / 10,
  }
}

fn main() {
  // Persons 100 to 399 are in both lists, so there are 300 true pairs.
  voters = List.filled_by(400, i => person(i))
  patients = List.filled_by(320, i => person(100 + i))

  var candidates = List<Pair>()
  for left, voter in voters {
    for right, patient in patients {
      if voter.town == patient.town { candidates.push(Pair { left, right }) }
    }
  }

  var linker = Linker.new(voters, patients, candidates)
  linker.compare("given", a => a.given, b => b.given, linkage.exactly)
  linker.compare("surname", a => a.surname, b => b.surname, linkage.exactly)
  linker.compare("born", a => a.born, b => b.born, linkage.exactly)
  linker.compare("town", a => a.town, b => b.town, linkage.exactly)
  Console.print("{linker.link().with_verdict(:match).size} matches with no strict field")

  linker.mark_strict("given")
  linked = linker.link()
  held = linked.decisions.filter(decision => decision.is_held_back)
  Console.print("{linked.with_verdict(:match).size} with one, and {held.size} held back, such as:")
  Console.print(linked.explain(held[0]))
}
```

```text
320 matches with no strict field
300 with one, and 20 held back, such as:
given     -7.99  different, so held back
surname   +6.29  equal, shared by 11 records
born      +9.11  equal, shared by 4 records
town      +5.47  equal, shared by 20 records
score    +12.88  review, 94.974% likely
```

A pair that would be a match is *held back* if any strict field is `different`. It goes to review instead, or is a nonmatch if the two thresholds are equal. `close` and `missing` hold nothing back, and a pair that wouldn't have matched isn't held back. What's learned stays the same, and so does every other pair's decision.

You may mark several fields, in a group or not. The weight table's last line lists them, as in `strict: given, middle`.

- **A true pair whose name has changed is held back too,** and so is one with a typo that you grade `different`. On made-up lists of 500,000 people, a strict given name sent 3.5% of the true pairs from match to review. With equal thresholds, they'd be rejected, and only `is_held_back` would tell them from other nonmatches.
- **Twins still match if a given name is missing, or if their names are `close`.**
- **A held pair's score is lowered to 0.01 under the match threshold,** since a higher score never gets a worse verdict. The first strict field that differs takes off the extra, so the evidence still adds up, and `worth_alone` gives that field's usual weight. All held pairs therefore have the same score and probability, which don't say how alike the records are.

## Blanks

A blank is a value that your comparison grades `missing` against every value, itself included, on either side. There may be several. You get the same weights whether you return them as they are or as none, because both are left out of the sample.

To find them, `compare` grades each distinct value against itself. One that's `missing` is taken for a blank if it's also `missing` against the other list's first value that isn't `missing` against itself. If that list has none, its value in the first candidate that isn't `missing` is used. This only decides what the weights are learned from, and a candidate is always graded by its own two values.

There are limits if your comparison says `missing` in some other way:

- Pairs that are `missing` though neither value is a blank, such as codes from different schemes, still use up the sample. If most pairs are like that, the field can get far too little weight, so raise `sample_size`.
- A value that passes both of those tests is left out of the sample, even if it gets another grade against some other value.

## If the key isn't compared

`link` can't know how you picked the candidates, but it fails with `:equal_pairs_rejected` when all three of these hold:

- The candidates, each counted once, are at most half of all the pairs of the two lists.
- More than a tenth of the candidates have no field that's `equal` or `close`.
- Some candidates are `equal` on every field, and more than half of those would be nonmatches under your options.

The problem holds an `EqualPairs`, with the `count` of candidates that are equal on every field, and how many of them would be `rejected`. Any other failure comes first. The cure is to compare whatever picked the candidates. To get the result anyway, set `check_equal_pairs: false`.

**Leaving out the key can still lose matches with no warning.** For instance, there's no refusal if nine candidates in ten agree on a country, or if every candidate is missing some field.

## What's proved

These rules are about how pairs are scored and sorted. None of them says that a verdict is right, which is [only tested](#whats-only-tested).

Whenever `link` returns a result (proved.stet):

- Every candidate pair has exactly one verdict, and no other pair has one.
- A higher score never has a worse verdict.
- A pair's evidence for a field is what your comparison says of that pair's own two values, the left one first. An agreement shows the true number of records, in both lists, that hold either value.
- A field adds exactly 0 to the score if either record's value is none, or if your comparison says `missing`. One that's `different` never adds more than 0.
- Of two pairs that are both `equal` on a field, or both `close`, the one with the rarer values gets at least as much from that field, before any group is applied.
- Of two pairs with the same grade on every field, one whose agreeing values are all at least as rare never scores lower.
- A pair's evidence adds up to its score exactly, with groups and strict fields or without.
- Two records are only a match if your comparisons call them `equal` or `close` on at least one field.

Of groups, in any result (proved.stet):

- The model's groups have just the fields that you named, and are in the order declared.
- At most one of a group's fields adds more than 0. A group never adds more than its best field is worth alone, or 0 if that's larger.
- A field is only ever covered by one in its own group that's worth at least as much, and that counts in full. Neither of the two is missing.
- A covered field adds 0. Any other adds just its worth alone, except that in a pair that's held back, the first strict field that differs adds less.

Of strict fields, in any result (proved.stet):

- The model's strict fields are just those that you marked.
- Two records that your comparison calls `different` on a strict field are never a match.
- A pair is held back just when it's `different` on a strict field, and would otherwise score enough to match. It then scores 0.01 under the match threshold, and goes to review, or is a nonmatch if the model's two thresholds are equal.
- If `link` also returns a result with no strict field, then every pair that isn't held back has the same score, evidence and verdict in both, and what's learned is the same.
- With the default `max_matches`, `link` fails with strict fields just when it fails without them, and with the same problem.

Of `check_equal_pairs` (proved.stet):

- With it on, `link` fails with `:equal_pairs_rejected` just when the result that you'd get with it off meets [the three conditions](#if-the-key-isnt-compared), and the two counts are that result's.
- Any other result or failure is exactly the same with it on or off. With it off, you never get that refusal.

Of the calls themselves (linkage.stet):

- `Linker.new` fails just when a pair is outside the lists. `compare` fails just when its name has been used, and then changes nothing.
- `group` fails just for its three problems, in their order and with the first name at fault, and then changes nothing.
- `mark_strict` fails just when its name hasn't been compared, and then changes nothing. Otherwise it marks that field and no other.
- `link` fails with `:no_fields` just when there are none, and never returns more matches than `max_matches` allows.
- `with_verdict` lists all the decisions with that verdict and no others, with the highest score first.

**Where the proofs stop.** The rules in proved.stet are proved for fields whose values are whole numbers. Other values, such as texts, run through the same code, but are only tested. Those rules hold with any groups, strict fields, sample size and options, and with any comparison that has no effects and always gives the same grade for the same values. A rule that mentions your comparisons, or the fields that you named or marked, is proved for one order of calls: every `compare`, then every `group`, then every `mark_strict`. The proofs say nothing about a call that panics.

## What's only tested

- **How good the weights are.** The proofs would hold if every weight were 0. The tests recover known rates from generated data, and check the rates, weights and verdicts for small generated lists against a slow, plain model (tests/plain_model.tests). They also check, on generated catalogs, that no field makes chance pairs look like matches on average (tests/evidence.tests). On made-up lists of 1,000 and of 500,000 people, at least 99% of the matches have to be true, and 95% of the true pairs among the candidates have to be matched. For people in households, with a group, those are 99% and 85%, on lists of 20,000 and of 500,000. It hasn't been tried on real labeled data. The limits given above can still give wrong verdicts with no warning.
- **That groups apply while the weights are learned,** against the same plain model.
- **That pairs that are held back don't count toward a `max_matches` that you set,** and that marking a field then never turns a result into a failure (tests/strict.tests, tests/plain_model.tests).
- **The sample of other pairs:** that it's as large as `sample_size` allows, reaches all of both lists evenly, leaves out the candidates, and is the same each time.
- **That records that the search couldn't have found are left out,** and that adding blank ones changes no score or verdict, on generated lists (tests/unsearched.tests).
- **That copies count once,** on generated lists (tests/copies.tests), and against the plain model.
- **That blanks give the same result as none,** on generated lists and sample sizes (tests/blanks.tests).
- **That the thresholds stand for the probabilities in `Options`.**
- **That `link` returns a result at all.** The proofs would hold if it always failed with `:not_settled` or `:too_many_matches`. Many weak fields and few matches can keep the weights from settling.
- **When the number of matches is guessed,** that nothing then matches, and that lists with unique values aren't rejected against their own copy (tests/own_copy.tests).
- **That `close` gets no bonus.**
- **The text** of `weight_table` and `explain`, and the examples above.

The ranges of the options and of `sample_size`, and indexes and sums that aren't proved safe, are checked at run time.
