// Checks that no finding is worth more than it can be, however the weights were worked out.
import linkage { Grade, Linkage, Linker }
import random
import ./helpers { all_pairs }

data Product { id: Int, name: Int?, code: Int?, brand: Int, price: Int }

fn within_percent(a: Int, b: Int, percent: Int) -> Grade {
  if a == b { :equal } else if (a - b).abs() * 100 <= a * percent { :close } else { :different }
}

fn linked(left: [Product], right: [Product], close_percent: Int) -> Linkage {
  var linker = Linker.new(left, right, all_pairs(left.size, right.size))
  linker.compare("name", a => a.name, b => b.name, linkage.exactly)
  linker.compare("code", a => a.code, b => b.code, linkage.exactly)
  linker.compare("brand", a => a.brand, b => b.brand, linkage.exactly)
  linker.compare("price", a => a.price, b => b.price, (a, b) => within_percent(a, b, close_percent))
  linker.link()
}

// The other shop charges a cent more for every second product.
fn repriced(products: [Product]) -> List<Product> {
  products.map(product => Product { ..product, price: product.price + product.id % 2 })
}

// In each shop, 7 products have the brand, and about 40 have a price within 10% of 50.00.
test "a brand and a similar price don't make a match, even where many products cost 9.99" {
  catalog = List.filled_by(300, id => {
    price = if id % 3 == 0 { 999 } else { 3000 + 17 * id }
    Product { id, name: id, code: id, brand: id % 50, price }
  })

  left = catalog + [Product { id: 300, name: none, code: none, brand: 0, price: 5000 }]
  right = repriced(catalog) + [Product { id: 301, name: none, code: none, brand: 0, price: 5400 }]
  matches = linked(left, right, 10).with_verdict(:match)
  expect matches.filter(each => left[each.pair.left].id != right[each.pair.right].id).size == 0
  expect matches.size == 300
}

type Percent = Int where 0 <= it <= 50

// A weight of w bits says that a finding is 2^w times as common among matches as by chance. So over
// the chance pairs, 2^w averages at most 1 if the weights are honest. Twice that allows for how
// far lists as short as these stray from their own rates.
test "no field makes chance pairs look like matches on average" (
  seed: u32,
  percent_at_one_price: Percent,
  close_percent: Percent,
) {
  var rng = random.new(seed)
  catalog = List.filled_by(50, id => {
    price = if rng.below(100) < percent_at_one_price { 999 } else { 2000 + rng.below(8000) }
    Product { id, name: id, code: id, brand: rng.below(5), price }
  })

  decided = linked(catalog, repriced(catalog), close_percent).decisions
  chance_pairs = decided.filter(decision => decision.pair.left != decision.pair.right)
  for field in 0..4 {
    total = chance_pairs.sum(decision => F64(decision.evidence[field].weight).exp2())
    expect total / F64(chance_pairs.size) <= 2.0
  }
}
