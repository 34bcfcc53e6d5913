import random
import ../pricing { Cart, Line }
import ../tests/plain
import ./block { Block, Catalog }

type ClassCount = Int where 1 <= it <= 40

test "each line's tax is the plain version's" (seed: u32, class_count: ClassCount) {
  var rng = random.new(seed)
  classes = List.filled_by(class_count, _ => TaxClass {
    rate: rng.below(30 * percent),
    is_included: rng.chance(0.5),
  })

  size = rng.below(12)
  carts = List.filled_by(1 + rng.below(width), _ => Cart {
    lines: List.filled_by(rng.below(size + 1), _ => Line {
      quantity: 1 + rng.below(6),
      unit_price: rng.below(5000),
      tax_class: rng.below(class_count),
    }),
  })

  var loaded = Block {}
  loaded.reset(size)
  for k, cart in carts { expect loaded.load(k, cart, Catalog.new([], class_count)) }

  taxes = TaxTable.new(classes)
  var lines = List.filled(size, LineRow {}), scratch = List.filled(size, Share {})
  var keys = List.filled(size + sorting.group_size, zero_words)
  survey = taxes.unpack(loaded.lines[..size], edit lines)
  listed = lines.map(line => line.listed)
  added = taxes.charge(edit lines, listed, edit scratch, edit keys).added
  for k, cart in carts {
    expected = plain.price(classes, [], cart)
    expect survey.subtotal[k] + added[k] == F32(expected.totals.total)
    for at, line in expected.lines { expect lines[at].tax[k] == F32(line.tax) }
  }
}
