// Up to sixteen carts side by side, with a cart in each lane and a row for each line.

import ../pricing { Cart, Cents, Line }
import ./cart_tags { CartTags, TagRow }
import ./layout { Department }
import ./rows {
  Lane, Mask, Row, Words, amount_bits, amount_mask, line_bits, max_lines, row, unreachable, width,
  words, zero_words,
}
import ./sorting { Pair }

// A line is packed into a pair of words, so that sorting brings each department's lines together.
// The key has its department, position and quantity, and the value has its tax class and price.
const quantity_bits = 16
const department_shift = quantity_bits + line_bits
pub const max_classes = 1 << (32 - amount_bits)

// A float can count all of a cart's units exactly.
claim max_lines << quantity_bits <= 1 << 24

// A department's number is that of its lowest tag.
pub const no_department = 64

pub inline fn department(line: Pair) -> Words { words(k => line.key[k] >> department_shift) }

pub inline fn position(line: Pair) -> Words {
  words(k => (line.key[k] >> quantity_bits) & (max_lines - 1))
}

pub inline fn quantity(line: Pair) -> Words { words(k => line.key[k] & ((1 << quantity_bits) - 1)) }
pub inline fn tax_class(line: Pair) -> Words { words(k => line.value[k] >> amount_bits) }
pub inline fn unit_price(line: Pair) -> Row { row(k => F32(line.value[k] & amount_mask)) }

// What packing needs to know about a store.
pub type Catalog {
  pub readonly class_count: Int where 0 <= it <= max_classes,
  promoted_tags: u64 = 0,

  // For each tag, its department as it appears in a key, and the tags of all the others.
  departments: [u32; no_department + 1] = [no_department << department_shift; no_department + 1],
  foreign_tags: [u64; no_department + 1] = [0; no_department + 1],
}

pub fn Catalog.new(departments: [Department], class_count: Size) -> Catalog {
  claim result.class_count <= class_count

  var catalog = Catalog { class_count: min(class_count, max_classes) }
  for Department { tags, .. } in departments { catalog.promoted_tags |= tags }
  for Department { tags, .. } in departments {
    for tag in 0..no_department {
      if ((tags >> tag) & 1) == 0 { continue }
      catalog.departments[tag] = u32(tags.trailing_zeros()) << department_shift
      catalog.foreign_tags[tag] = catalog.promoted_tags & ~tags
    }
  }

  catalog
}

pub data Block {
  lines: List<Pair> = [],  // It has room to be sorted. Padding has no units and costs nothing.
  size: Int where 0 <= it <= max_lines = 0,
  subtotals: [Cents; width] = [0; width],
  line_counts: Words = zero_words,
  tags: TagRow = TagRow.new(),
}

// Replaces the block with the carts at these positions. Returns the lanes that could be loaded.
pub inline fn Block.load_all(
  edit self,
  carts: [Cart],
  positions: [Size],
  catalog: Catalog,
  upcoming: [Size],
) -> Mask {
  require positions.size <= width
  claim @has_loaded(result, carts, positions, catalog)

  var longest = 0, loaded: Mask = 0
  for at in positions { longest = max(longest, carts[at].lines.size) }
  @reset(longest)
  for k, at in positions {
    invariant @has_loaded(loaded, carts, positions[..k], catalog)

    if @load(k, carts[at], catalog, carts[upcoming.get(k) else at].lines) { loaded |= Mask(1) << k }
  }

  loaded
}

// Each of these lanes has a valid cart, and its subtotal.
pub spec fn Block.has_loaded(
  self,
  lanes: Mask,
  carts: [Cart],
  positions: [Size],
  catalog: Catalog,
) -> Bool {
  every k in 0..width {
    if rows.has_lane(lanes, k) {
      positions.get(k) is some(at) and carts.get(at) is some(cart) and @holds(k, cart, catalog)
    }
  }
}

spec fn Block.holds(self, k: Lane, cart: Cart, catalog: Catalog) -> Bool {
  cart.is_valid(catalog.class_count)
    and @subtotals[k] == cart.list_cost()
    and @line_counts[k] == cart.lines.size
}

// Starts on a block whose carts have at most this many lines each.
pub inline fn Block.reset(edit self, size: Int) {
  @size = size
  rows.grow(edit @lines, size + sorting.group_size, Pair { key: zero_words, value: zero_words })
  for at, edit line in @lines[..size] {
    key = u32((no_department << department_shift) | (at << quantity_bits))
    line = Pair { key: [key; width], value: zero_words }
  }
}

// Puts a cart in a lane. Returns false if a line doesn't fit in its words, has an unknown tax class
// or is in two departments. It fetches the lines that the lane will have next as it goes.
pub inline fn Block.load(
  edit self,
  k: Lane,
  cart: Cart,
  catalog: Catalog,
  next: [Line] = [],
) -> Bool {
  require cart.lines.size <= @size
  claim if result { @holds(k, cart, catalog) }
  claim every other in 0..width {
    other == k
      or (@subtotals[other] == (old @subtotals)[other]
        and @line_counts[other] == (old @line_counts)[other])
  }

  @line_counts[k] = u32(cart.lines.size)
  @tags.set(k, CartTags.of(cart.tags))

  edit packed = @lines[..cart.lines.size]
  var foreign: u64 = 0, subtotal = 0
  for at, line in cart.lines {
    // Lines that fit in their words are too small, and too few, to reach `cart_limit`.
    invariant subtotal == cart.lines[..at].sum(each => each.quantity * each.unit_price)
    invariant subtotal <= at * (unreachable << quantity_bits)

    if line.quantity >= 1 << quantity_bits
        or line.unit_price >= unreachable
        or line.tax_class >= catalog.class_count {
      return false
    }

    next.prefetch(at)
    subtotal += line.quantity * line.unit_price
    tag = (line.tags & catalog.promoted_tags).trailing_zeros()
    foreign |= line.tags & catalog.foreign_tags[tag]
    packed[at].key[k] = catalog.departments[tag] | u32(at << quantity_bits) | u32(line.quantity)
    packed[at].value[k] = u32(line.tax_class << amount_bits) | u32(line.unit_price)
  }

  @subtotals[k] = subtotal
  foreign == 0
}

pub inline fn Block.has_tags(self, k: Lane, wanted: CartTags) -> Bool {
  @tags.get(k).has_all(wanted)
}
