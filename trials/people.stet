// Made-up lists of people whose true matches are known, for measuring accuracy and speed.
import linkage { Grade, Linker, Pair }
import random { Rng }

// Names are even numbers, and a misspelling adds one. No comparison sees the id.
pub data Person { id: Int, given: Int?, surname: Int?, born: Int?, street: Int?, postcode: Int? }

pub data Lists { left: List<Person>, right: List<Person> }

// Returns two lists of `size` people, of whom `overlap` are in both.
pub fn generate(seed: Int, size: Size, overlap: Size) -> Lists {
  require overlap <= size

  var rng = random.new(seed)
  everyone = List.filled_by(2 * size - overlap, id => drawn(edit rng, id, size))
  dealt(edit rng, everyone, size, overlap)
}

// The fields that housemates share.
pub const home_group: List<Text> = ["surname", "street", "postcode"]

// The same, for people who live in households of three.
pub fn generate_households(seed: Int, size: Size, overlap: Size) -> Lists {
  require overlap <= size

  var rng = random.new(seed)
  apart = List.filled_by(2 * size - overlap, id => drawn(edit rng, id, size))
  var everyone = apart.map(person => {
    head = apart[person.id / 3 * 3]
    Person { ..person, surname: head.surname, street: head.street, postcode: head.postcode }
  })

  rng.shuffle(edit everyone)
  dealt(edit rng, everyone, size, overlap)
}

fn drawn(edit rng: Rng, id: Int, list_size: Size) -> Person {
  Person {
    id,
    given: 2 * skewed(edit rng, 1000),
    surname: 2 * skewed(edit rng, 20_000),
    born: 2 * rng.below(30_000),
    street: 2 * skewed(edit rng, 50_000),
    postcode: 2 * rng.below(list_size.ceil_div(10)),
  }
}

fn dealt(edit rng: Rng, everyone: [Person], size: Size, overlap: Size) -> Lists {
  left = everyone[..size].map(person => as_recorded(edit rng, person))
  right = everyone[size - overlap..].map(person => as_recorded(edit rng, person))
  Lists { left, right }
}

// As with real names, a few values are very common and most are rare.
fn skewed(edit rng: Rng, count: Size) -> Int {
  F64(count).pow(rng.float()).to_int() else panic("it's at most the count")
}

fn as_recorded(edit rng: Rng, person: Person) -> Person {
  Person {
    id: person.id,
    given: damaged(edit rng, person.given),
    surname: damaged(edit rng, person.surname),
    born: damaged(edit rng, person.born),
    street: damaged(edit rng, person.street),
    postcode: damaged(edit rng, person.postcode),
  }
}

// 5% of values are left out, 4% are misspelled, and 2% are wrong altogether.
fn damaged(edit rng: Rng, held: Int?) -> Int? {
  value = try held
  match rng.below(100) {
    0..=4 => none
    5..=8 => value + 1
    9..=10 => 2 * rng.below(1_000_000)
    else => value
  }
}

// Returns the pairs that have the same key.
pub fn Lists.pairs_sharing(self, key_of: fn(Person) -> Int?) -> List<Pair> {
  var rights = Map<Int, List<Int>>(), pairs = List<Pair>()
  for right, person in @right {
    if key_of(person) is some(key) { rights.get_or_insert(key, []).push(right) }
  }

  for left, person in @left {
    if key_of(person) is some(key) and rights.get(key) is some(found) {
      for right in found { pairs.push(Pair { left, right }) }
    }
  }

  pairs
}

pub fn Lists.is_match(self, pair: Pair) -> Bool { @left[pair.left].id == @right[pair.right].id }

pub fn Lists.link(
  self,
  candidates: [Pair],
  group: [Str] = [],
  strict: [Str] = [],
) -> linkage.Linkage {
  var linker = Linker.new(@left, @right, candidates)
  linker.compare("given", a => a.given, b => b.given, by_spelling)
  linker.compare("surname", a => a.surname, b => b.surname, by_spelling)
  linker.compare("born", a => a.born, b => b.born, by_spelling)
  linker.compare("street", a => a.street, b => b.street, by_spelling)
  linker.compare("postcode", a => a.postcode, b => b.postcode, by_spelling)
  if not group.is_empty() { linker.group(group) }
  for name in strict { linker.mark_strict(name) }
  linker.link()
}

fn by_spelling(a: Int, b: Int) -> Grade {
  if a == b { :equal } else if a / 2 == b / 2 { :close } else { :different }
}
