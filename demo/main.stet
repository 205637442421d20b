// Finds the books that a library and a shop both have. Their catalogs share no identifiers.
import csv
import linkage { Grade, Linker, Pair, Verdict }
import unicode

// The year is the edition's. A work's own year goes with its author, so it would count twice.
data Book { title: Text, author: Text?, year: Int?, pages: Int? }
Book is csv.Csv

data Listing { name: Text, writer: Text?, published: Int?, length: Int? }
Listing is csv.Csv

const library_csv: Str = embed "library.csv"
const shop_csv: Str = embed "shop.csv"

fn main() {
  books = csv.decode<Book>(library_csv, ',')
  listings = csv.decode<Listing>(shop_csv, ',')

  // These catalogs are so short that every pair can be a candidate. For long ones, take the pairs
  // that share an author, and add those that share a year.
  var candidates = List<Pair>()
  for left in 0..books.size {
    for right in 0..listings.size { candidates.push(Pair { left, right }) }
  }

  var linker = Linker.new(books, listings, candidates)
  linker.compare("title", book => tidy(book.title), listing => tidy(listing.name), by_spelling)
  linker.compare("author", book => tidy(book.author), listing => tidy(listing.writer), by_spelling)
  linker.compare("year", book => book.year, listing => listing.published, (x, y) => by_gap(x, y, 1))
  linker.compare("pages", book => book.pages, listing => listing.length, (x, y) => by_gap(x, y, 5))
  linked = linker.link()

  Console.print(linked.weight_table())
  for decision in linked.with_verdict(:match) + linked.with_verdict(:review) {
    book = books[decision.pair.left]
    Console.print(
      "{book.title} ({book.author else "anonymous"}) / {listings[decision.pair.right].name}"
    )
    Console.print(linked.explain(decision))
  }

  for verdict in Verdict.all {
    Console.print("{verdict.name}: {linked.with_verdict(verdict).size}")
  }
}

// Blank text counts as missing, or two blanks would agree.
fn tidy(text: Text?) -> Text? {
  key = unicode.name_key(try text)
  if key.is_empty() { none } else { key }
}

// Two texts are close if adding, dropping or changing one character makes them equal.
fn by_spelling(a: Text, b: Text) -> Grade {
  if a == b { return :equal }
  (xs, ys) = (a.char_list(), b.char_list())
  shorter = min(xs.size, ys.size)

  var start = 0, end = 0
  while start < shorter and xs[start] == ys[start] { start += 1 }
  while start + end < shorter and xs[xs.size - 1 - end] == ys[ys.size - 1 - end] { end += 1 }
  if max(xs.size, ys.size) - start - end <= 1 { :close } else { :different }
}

fn by_gap(a: Int, b: Int, close_within: Int) -> Grade {
  if a == b { :equal } else if (a - b).abs() <= close_within { :close } else { :different }
}
