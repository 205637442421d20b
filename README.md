# linkage

This Stet package finds the records of two lists that describe the same thing, when the lists share no identifiers. They might be a library's books and a shop's, or a town's voters and a clinic's patients. You say which pairs of records to look at, and how to compare each field. The package learns from the lists themselves how much agreement on each field is worth, so it needs no labeled examples. It then calls each pair a match, a nonmatch or a case for a person to review, and shows its evidence.

Start with [linking two lists](#linking-two-lists) and [choosing candidates and fields](#choosing-candidates-and-fields). Before you act on a result, read [how a verdict can be wrong with no warning](#wrong-verdicts-with-no-warning), and what's [proved](#whats-proved) and what's [only tested](#whats-only-tested). The rest covers [fields that go together](#fields-that-go-together), [strict fields](#keeping-twins-apart), [the calls, options and failures](#reference), and [how it learns](#how-it-learns).

## Linking two lists

Add the package to your project with `stet add DIR records/linkage`, where DIR is this folder. Linking then takes three steps:

1. Make a `Linker` from the two lists and the *candidates*, which are the pairs of records that you want a verdict on.
2. Call `compare` for each field. It takes two functions that return the field's value from a left record and from a right one, or none if the record lacks it. It also takes a *comparison*, which *grades* two values as `:equal`, `:close`, `:different` or `:missing`. `linkage.exactly` is a comparison for values that are either the same or not.
3. Call `link`, which returns a decision for each candidate.

This is a whole program, followed by what it prints:

```stet
import records/linkage { Grade, Linker, Pair }

data Book { title: Text, author: Text?, year: Int }

fn by_year(a: Int, b: Int) -> Grade {
  if a == b { :equal } else if (a - b).abs() == 1 { :close } else { :different }
}

fn main() {
  library = [
    Book { title: "emma", author: "austen", year: 1966 },
    Book { title: "dracula", author: "stoker", year: 1993 },
    Book { title: "walden", author: "thoreau", year: 2004 },
  ]

  shop = [
    Book { title: "walden", author: none, year: 2004 },
    Book { title: "emma", author: "austen", year: 1967 },
    Book { title: "ivanhoe", author: "scott", year: 1980 },
  ]

  // A pair is two positions. Lists as short as these can try all nine.
  candidates = List.filled_by(9, i => Pair { left: i / 3, right: i % 3 })

  var linker = Linker.new(library, shop, candidates)
  linker.compare("title", a => a.title, b => b.title, linkage.exactly)
  linker.compare("author", a => a.author, b => b.author, linkage.exactly)
  linker.compare("year", a => a.year, b => b.year, by_year)
  linked = linker.link()

  for decision in linked.with_verdict(:match) {
    Console.print(library[decision.pair.left].title)
    Console.print(linked.explain(decision))
  }
}
```

```text
emma
title   +3.74  equal, shared by 2 records
author  +3.35  equal, shared by 2 records
year    +2.34  close, shared by 2 records
score   +9.43  match, 99.484% likely

walden
title   +3.74  equal, shared by 2 records
author   0.00  missing
year    +3.27  equal, shared by 2 records
score   +7.01  match, 97.297% likely
```

Each line gives a field's *weight* for that pair, in bits. One bit doubles the odds that the pair is a match, and minus one halves them. Two values *agree* if they're `equal` or `close`, and agreeing is worth more when few records share the value. A missing field counts neither for nor against.

The weights add up to the pair's *score*. The *prior* is the odds, also in bits, that two records match before any field is compared, and together with the score it gives the probability. By default, a pair is a match from 95%, goes to review from 5%, and is a nonmatch below that. Each pair is decided by itself, so a record may match several others.

demo/main.stet is a fuller start, with two CSV files of different shapes and a comparison that allows a typo. Build it with `stet build demo/main.stet -o tmp/demo`.

## Choosing candidates and fields

With short lists, every pair can be a candidate. Long lists have too many pairs, so take just those that share a value, such as a postcode. This page calls that your *search*, and the field that it goes by is its *key*. You can join the results of several searches, each with its own key. A pair that isn't a candidate gets no verdict.

- **Compare the key too.** If the candidates are the pairs that share a postcode, make the postcode a field. Being a candidate isn't evidence by itself, so without that field every true match may score too low.
- **Use fields that are independent, or [declare them a group](#fields-that-go-together).** A town and its postcode say the same thing, and would count twice.
- **Use at least three fields.** With two, the data can't determine the weights. With one, [nothing is a match](#when-one-field-says-it-all), and the likelier pairs go to review.
- **Tidy a value's case and spacing as you return it,** since how rare it is goes by `==`.
- **Return none for a blank or an "unknown", or [grade it `:missing`](#blanks).** Otherwise two of them will agree.
- **Grade a tolerance as `close`,** and keep `equal` for the same value. If prices within 10% are `equal`, an odd price gets a bonus that it hasn't earned.

Two lists of 500,000 records, with 4.2 million candidates and five cheap comparisons, took about 3 seconds and 1.1 GB (trials/bench.stet). A group or a strict field adds little to either. Many weak fields are slower: with 15 of them, trials of 4 million candidates took from 12 to 53 seconds.

## Wrong verdicts with no warning

`link` [fails](#failures) when it sees signs that its result is wrong, but it can't see them all. These are the known ways to get a wrong verdict from a call that succeeds, apart from ignoring the advice above. A *true pair* is two records that really describe the same thing, and a pair is *rejected* if it's called a nonmatch. The figures come from made-up lists, since the package hasn't been tried on real labeled data.

### Records can match when they shouldn't

- **Lists with nobody in common can get a few false matches, even with independent fields.**
- **Fields that go together count twice, unless you [declare them a group](#fields-that-go-together).** The package doesn't find groups for you, and only fails if they lead to more matches than records. In milder cases housemates match, even between lists with nobody in common.
- **Twins match,** unless a field that they differ on is [strict](#keeping-twins-apart). Even with a strict given name, they match if one's name is missing, or if their names are `close`.
- **Near copies can make strangers match.** Identical records [count once](#which-records-it-learns-from), but those that differ in any compared field don't, as when each of a customer's orders has its own date. So merge such records first, or leave that field out.
- **So can very many exact copies.** If a much copied record is nearly the only match, everyone else's values seem rare beside its own. Between two lists of 20,000 strangers, 100 copies a side made no strangers match, and 1,000 made 14 pairs match.

### True pairs can be lost because of the search

- **If the key isn't compared, true pairs can be rejected.** `link` [often notices](#failures), but not if nine candidates in ten agree on another field, such as a country, or if every candidate is missing some field.
- **One candidate that doesn't agree on a key can get true pairs rejected.** Say that you add a pair by hand, and it agrees only on sex. Then the package [learns from](#which-records-it-learns-from) every record that has a sex, and if most of those lack the key, matches seem rarer than they are. So drop the records that lack the key first.
- **Records that you left out of the search for another reason,** such as their age, make matches seem rarer too, since the package can't tell that you did.

### True pairs can be lost because of the fields

- **With very weak fields, every true pair can be rejected.** If many different people are identical in every field, they count as copies of one person. That happened to 500 people against their own copy, with fields drawn from 50, 2 and 2 values.
- **With just two fields, matches may be missed,** and if both are weak, every true pair can be rejected. A group and one other field count as two.
- **People who have only one usable field can be rejected,** if fewer than a tenth of the records have that field, or if a few other candidates have two. So where each person has one of several identifiers, compare them as one field.
- **A much copied record's values are common,** so its own pairs may go to review, or be rejected.
- **A group is cautious, so some true pairs score lower.** It gets credit for one agreement, and pays for every difference. On lists of 500,000 people in households, 89% of the true pairs among the candidates were matched, 6% went to review and 5% were rejected.
- **A strict field also holds back a true pair whose name has changed,** or that has a typo that you grade `different`. On lists of 500,000 people, a strict given name sent 3.5% of the true pairs from match to review. With equal thresholds they'd be rejected, and only `is_held_back` would tell them from other nonmatches.

### A field can get the wrong weight from the sample

What happens by chance is partly learned from [a sample of the pairs](#the-weights), whose size is `compare`'s `sample_size`.

- **In long lists, an agreement between unlike values is worth too little.** It's never thought rarer than half a pair in the sample. So an email with a typo is worth far less than the same email, unless you raise `sample_size`.
- **A field can get far too little weight if most pairs are `missing` though neither value is a [blank](#blanks),** as with codes from different schemes. Those pairs still use up the sample. Raising `sample_size` can help, but doesn't always. With codes from 2,000 schemes, 20,000 people were all rejected against their own copy, even with a sample of every pair.
- **A value can be taken for a blank when it isn't one.** If it passes [both tests for a blank](#blanks), it's left out of the sample, even if it gets another grade against some other value.

## What's proved

These rules are about how pairs are scored and sorted. None of them says that a verdict is right, which is [only tested](#whats-only-tested).

Whenever `link` returns a result, these hold (proved.stet):

- Every candidate pair has exactly one verdict, and no other pair has one.
- A higher score never has a worse verdict.
- A pair's evidence adds up to its score exactly.
- A pair's evidence for a field is what your comparison says of that pair's own two values, the left one first. An agreement shows the true number of records, in both lists, that hold either value.
- A field adds exactly 0 to the score if either record's value is none, or if your comparison says `missing`. One that's `different` never adds more than 0.
- Of two pairs that are both `equal` on a field, or both `close`, the one with the rarer values gets at least as much from that field, before any group is applied.
- Of two pairs with the same grade on every field, one whose agreeing values are all at least as rare never scores lower.
- Two records are only a match if your comparisons call them `equal` or `close` on at least one field.

These hold of [groups](#fields-that-go-together), whose section explains *covered* and *worth alone* (proved.stet):

- The model's groups have just the fields that you named, and are in the order declared.
- At most one of a group's fields adds more than 0. A group never adds more than its best field is worth alone, or 0 if that's larger.
- A field is only ever covered by one in its own group that's worth at least as much, and that counts in full. Neither of the two is missing.
- A covered field adds 0. Any other adds just its worth alone, except that in a pair that's held back, the first strict field that differs adds less.

These hold of [strict fields](#keeping-twins-apart) (proved.stet):

- The model's strict fields are just those that you marked.
- Two records that your comparison calls `different` on a strict field are never a match.
- A pair is held back just when it's `different` on a strict field, and would otherwise score enough to match. It then scores 0.01 under the match threshold, and goes to review, or is a nonmatch if the model's two thresholds are equal.
- If `link` also returns a result with no strict field, then every pair that isn't held back has the same score, evidence and verdict in both, and what's learned is the same.
- With the default `max_matches`, `link` fails with strict fields just when it fails without them, and with the same problem.

These hold of [`link`'s failures](#failures) (proved.stet):

- With the default `max_matches`, `link` fails with `:too_many_matches` if the result that you'd get with no checks has more matches and held pairs than the two lists have records, and it reports their true number. It doesn't fail that way if the result has no more than that.
- With `check_equal_pairs` on, `link` fails with `:equal_pairs_rejected` just when the result that you'd get with it off meets the three conditions, and the two counts are that result's.
- Any other result or failure is exactly the same with `check_equal_pairs` on or off. With it off, you never get that failure.

These hold of the calls themselves (linkage.stet):

- `Linker.new` fails just when a pair is outside the lists. `compare` fails just when its name has been used, and then changes nothing.
- `group` fails just for its three problems, in their order and with the first name at fault, and then changes nothing.
- `mark_strict` fails just when its name hasn't been compared, and then changes nothing. Otherwise it marks that field and no other.
- `link` fails with `:no_fields` just when there are none, and never returns more matches than `max_matches` allows.
- `with_verdict` lists all the decisions with that verdict and no others, with the highest score first.

**The proofs have limits.** The rules in proved.stet are proved for fields whose values are whole numbers. Other values, such as texts, run through the same code, but are only tested. Those rules hold with any groups, strict fields, sample size and options, and with any comparison that has no effects and always gives the same grade for the same values. A rule that mentions your comparisons, or the fields that you named or marked, is proved for one order of calls: every `compare`, then every `group`, then every `mark_strict`. The proofs say nothing about a call that panics.

## What's only tested

The proofs would hold if every weight were 0, so **how good the weights are is only tested**:

- Known rates are recovered from generated data, and the rates, weights and verdicts for small generated lists are those of a slow, plain model (tests/plain_model.tests). Some small lists have their exact answers pinned (tests/exact_answers.tests).
- On generated catalogs, no field makes chance pairs look like matches on average (tests/evidence.tests).
- On made-up lists of 1,000 and of 500,000 people, at least 99% of the matches are true, and 95% of the true pairs among the candidates are matched. For people in households, with a group, those are 99% and 85%, on lists of 20,000 and of 500,000.

These are only tested too:

- `link` returns a result at all. The proofs would hold if it always failed with `:not_settled`.
- The thresholds stand for the probabilities in `Options`.
- A `close` gets no bonus for a rare value.
- Groups apply while the weights are learned (tests/plain_model.tests).
- With a `max_matches` that you set, the count in `:too_many_matches` is the true one, pairs that are held back don't count, and marking a field never turns a result into a failure (tests/strict.tests, tests/plain_model.tests).
- The sample is as large as `sample_size` allows, reaches all of both lists evenly, leaves out the candidates, and is the same each time.
- Records that the search couldn't have found aren't learned from, and adding blank ones changes no score or verdict (tests/unsearched.tests).
- Copies count once (tests/copies.tests, tests/plain_model.tests).
- Blanks give the same result as none, with any size of sample (tests/blanks.tests).
- The number of matches is guessed just when this page says, nothing then matches, and lists with unique values aren't rejected against their own copy (tests/own_copy.tests, tests/plain_model.tests).
- `weight_table` and `explain` give the right text, and this page's examples print what it shows (test/readme.sh).

The ranges of the options and of `sample_size`, and indexes and sums that aren't proved safe, are checked at run time.

## Fields that go together

Housemates share a surname, a street and a postcode. That's one coincidence, and counting it three times makes them match. So compare those fields, and then declare them a *group*:

```stet
import records/linkage { Linker, Pair }

data Person { given: Text, born: Int, surname: Text, street: Text?, postcode: Text }

// Each household has three people.
fn person(id: Int) -> Person {
  home = id / 3
  Person {
    given: "given {id % 41}",
    born: 1925 + id % 101,
    surname: "surname {home % 67}",
    street: "street {home}",
    postcode: "postcode {home / 10}",
  }
}

fn main() {
  // One of each household is in both lists, so there are 200 true pairs.
  voters = List.filled_by(400, i => person(i / 2 * 3 + 1 + i % 2))
  patients = List.filled_by(400, i => person(i / 2 * 3 + 2 * (i % 2)))

  var candidates = List<Pair>()
  for left, voter in voters {
    for right, patient in patients {
      if voter.postcode == patient.postcode { candidates.push(Pair { left, right }) }
    }
  }

  var linker = Linker.new(voters, patients, candidates)
  linker.compare("given", a => a.given, b => b.given, linkage.exactly)
  linker.compare("born", a => a.born, b => b.born, linkage.exactly)
  linker.compare("surname", a => a.surname, b => b.surname, linkage.exactly)
  linker.compare("street", a => a.street, b => b.street, linkage.exactly)
  linker.compare("postcode", a => a.postcode, b => b.postcode, linkage.exactly)
  Console.print("{linker.link().with_verdict(:match).size} matches with no group")

  linker.group(["surname", "street", "postcode"])
  linked = linker.link()
  matches = linked.with_verdict(:match)
  Console.print("{matches.size} matches with it, such as:")
  Console.print(linked.explain(matches[0]))
}
```

```text
800 matches with no group
200 matches with it, such as:
given      +5.39  equal, shared by 20 records
born       +7.31  equal, shared by 6 records
surname     0.00  equal, shared by 12 records, covered by street (+6.17 alone)
street     +8.05  equal, shared by 4 records
postcode    0.00  equal, shared by 40 records, covered by street (+4.35 alone)
score     +20.75  match, 99.955% likely
```

A field's *worth alone* is what it would add to a pair's score if it were in no group, and weren't strict. Of a group's fields whose worth alone is above 0, only the largest counts, and a tie goes to the one that was compared first. The others above 0 are *covered*, and add 0. A field that's worth 0 or less counts as usual, so two differences both count. This is decided pair by pair, so if the street is missing, the surname can count instead. The same rule applies while the weights are learned.

You may declare several groups, and compare more fields afterwards. The weight table ends with a line for each, such as `together: surname, street, postcode`.

## Keeping twins apart

Twins share a surname, a birth date and a home. That outweighs their different given names, so they match. To have a person look at such pairs first, compare the given name, and then mark it as *strict*:

```stet
import records/linkage { Linker, Pair }

data Person { given: Text, surname: Text, born: Int, town: Int }

// Persons 400 to 419 are the twins of persons 0 to 19.
fn person(id: Int) -> Person {
  family = id % 400
  Person {
    given: "given {id % 41}",
    surname: "surname {family % 67}",
    born: family % 307,
    town: family / 10,
  }
}

fn main() {
  // Persons 100 to 399 are in both lists, so there are 300 true pairs.
  voters = List.filled_by(400, i => person(i))
  patients = List.filled_by(320, i => person(100 + i))

  var candidates = List<Pair>()
  for left, voter in voters {
    for right, patient in patients {
      if voter.town == patient.town { candidates.push(Pair { left, right }) }
    }
  }

  var linker = Linker.new(voters, patients, candidates)
  linker.compare("given", a => a.given, b => b.given, linkage.exactly)
  linker.compare("surname", a => a.surname, b => b.surname, linkage.exactly)
  linker.compare("born", a => a.born, b => b.born, linkage.exactly)
  linker.compare("town", a => a.town, b => b.town, linkage.exactly)
  Console.print("{linker.link().with_verdict(:match).size} matches with no strict field")

  linker.mark_strict("given")
  linked = linker.link()
  held = linked.decisions.filter(decision => decision.is_held_back)
  Console.print("{linked.with_verdict(:match).size} with one, and {held.size} held back, such as:")
  Console.print(linked.explain(held[0]))
}
```

```text
320 matches with no strict field
300 with one, and 20 held back, such as:
given     -7.99  different, so held back
surname   +6.29  equal, shared by 11 records
born      +9.11  equal, shared by 4 records
town      +5.47  equal, shared by 20 records
score    +12.88  review, 94.974% likely
```

A pair that would be a match is *held back* if any strict field is `different`. It goes to review instead, or is a nonmatch if the thresholds for a review and for a match are equal. `close` and `missing` hold nothing back, and a pair that wouldn't have matched isn't held back. What's learned stays the same, and so does every other pair's decision.

A held pair's score is lowered to 0.01 under the match threshold, since a higher score never gets a worse verdict. The first strict field that differs takes off the extra, so the evidence still adds up, and `worth_alone` gives that field's usual weight. All held pairs therefore have the same score and probability, which don't say how alike the records are.

You may mark several fields, in a group or not. The weight table's last line lists them, as in `strict: given, middle`.

## Reference

### Calls

| Call | What it does |
|-|-|
| `Linker.new(left, right, candidates)` | It takes two lists, whose types may differ. A repeated pair is kept once. It fails with `:no_such_record` if a pair is outside the lists. |
| `compare(name, of_left, of_right, grade, sample_size)` | It adds a field, or fails with `:repeated_field` if the name has been used. A value has to be usable as a Map's key, so use a Decimal and not a float. You can leave out [`sample_size`](#the-weights). |
| `group(names)` | It declares that some fields go together. It fails, and changes nothing, with `:too_few_names` if there are fewer than two, then with `:no_such_field` if one hasn't been compared, and then with `:already_grouped` if one is given twice or is in another group. The last two hold the first name at fault. |
| `mark_strict(name)` | It makes a field strict. It fails with `:no_such_field`, and changes nothing, if the field hasn't been compared. Marking one again is harmless. |
| `link(options)` | It learns the weights and decides every candidate, or [fails](#failures). You can leave out the options. |
| `linked.decisions` | It has each candidate's `pair`, `verdict`, `is_held_back`, `score` and `evidence`. The evidence has a `finding` for each field, and the `weight` that it added. |
| `linked.model` | It has the `fields`, each with its `weights` and its rates `among_matches` and `by_chance`. It also has the `prior`, `probability(score)`, and the `thresholds`, which are the lowest scores for a review and for a match. Its `groups` are in the order declared, and each lists its fields' positions in the order compared. So does `strict`, for the strict fields. |
| `linked.model.worth_alone(decision, field)` | It returns the worth alone of the field at that position. |
| `linked.model.covered_by(decision, field)` | It returns the position of the field that counted instead, or none if this one isn't covered. |
| `linked.with_verdict(verdict)` | It returns the decisions with one verdict, best first. |
| `linked.weight_table()`, `linked.explain(decision)` | They return the weights, or one pair's evidence, as text. |

### Options

| In `Options` | Default | Meaning |
|-|-|-|
| `match_from` | 0.95 | A pair is a match from this probability. |
| `review_from` | 0.05 | A pair goes to review from this probability, which can't be above `match_from`. |
| `max_rounds` | 10,000 | The rates may be estimated this many times. |
| `max_matches` | The number of all the records in both lists | There may be this many matches. Pairs that are held back count toward the default, and in the number that its failure reports. They don't count toward a limit that you set. |
| `check_equal_pairs` | true | If it's on, `link` may fail with `:equal_pairs_rejected`. |

### Failures

`link` fails with the first of these that applies:

1. `:no_fields` means that no field has been compared.
2. `:not_settled` means that the weights were still moving after `max_rounds`. Many weak fields and few matches can cause that.
3. `:too_many_matches` means that there would be more matches than `max_matches`. Two fields may say the same thing, and if so, declare them a group. If both lists really are full of duplicates, raise the limit.
4. `:equal_pairs_rejected` means that the key doesn't seem to have been compared. The cure is to compare it. To get the result anyway, set `check_equal_pairs: false`.

`link` can't know how you searched, so it gives that last failure when all three of these hold:

- The candidates, each counted once, are at most half of all the pairs of the two whole lists.
- More than a tenth of the candidates have no field that's `equal` or `close`.
- Some candidates are `equal` on every field, and more than half of those would be nonmatches under your options.

The failure holds an `EqualPairs`, with the `count` of candidates that are equal on every field, and how many of them would be `rejected`.

## How it learns

### The weights

The package uses the Fellegi-Sunter model. A grade's weight is log2(m / u) bits, where m is how often it occurs among matches, and u is how often it occurs by chance, among all other pairs of the two lists. Expectation-maximization estimates both, along with the number of matches, which gives the prior. An `equal` then gains or loses by how many records share its value. A `close` can only lose, since a rare value may still be close to many. That gives a field's worth alone, which is its weight in a pair's evidence unless another field of its group covers it, or it holds the pair back.

What happens by chance is learned from the pairs that aren't candidates too, so you can search by the same fields that you compare. Those with the same value are counted exactly. For those with unlike values, `compare` grades a sample of up to 200,000 pairs, which its `sample_size` argument changes. The sample's seed is fixed, so the same input always gives the same result.

### Which records it learns from

The lists don't say how you searched, or whether identical records are one person, so `link` goes by two rules. They only decide what's learned. Every candidate still gets a verdict, and how common a value is still goes by all the records.

**A record that your search couldn't have found is left out.** A record counts if it's in a candidate pair, or if it has a value for every field on which some one candidate is `equal` or `close`. So if you search by postcode, or by postcode and again by phone, the records that have neither are left out. That relies on the key being compared, and on every candidate agreeing on a key. A blank record that's in no candidate pair doesn't count, so adding one changes no score or verdict.

**Copies count once.** Records of one list that have the same value in every compared field are taken for one record, and their candidate pairs for one pair. So 100 copies of a customer in each list are one match, and not 10,000. This doesn't apply where the number of matches is guessed.

### When one field says it all

A shared email may be a match or a coincidence, and only a second field can tell which. So **without a second field, `link` guesses** that there are half as many matches as there could be. Nothing is then a match, and the likelier pairs go to review. It does that in two cases:

- No candidate has two fields that aren't `missing`, as when each person has just one of an email, a phone and a card number. A field that gives every pair the same grade doesn't count, and a group counts as one.
- The same is true once the fields that hardly vary are set aside, and with them it found no match, or the weights didn't settle. A field *hardly varies* if more than three quarters of all pairs are `equal` on it, or more than three quarters are `close`. So strangers who share a code go to review too, if the only other field hardly varies.

### Blanks

A blank is a value that your comparison grades `missing` against every value, itself included, on either side. There may be several. You get the same weights whether you return them as they are or as none, because both are left out of the sample.

To find them, `compare` makes two tests. It first grades each distinct value against itself. One that's `missing` is taken for a blank if it's also `missing` against the other list's first value that isn't `missing` against itself. If that list has none, its value in the first candidate that isn't `missing` is used. This only decides what the weights are learned from, and a candidate is always graded by its own two values.
