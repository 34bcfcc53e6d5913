// A store's tax classes and promotions, and the carts that they can price.

part of pricing

// Rates are in millionths, so 20% is `20 * percent` and 8.875% is 88_750.
pub const percent = 10_000

pub type DiscountRate = Int where 0 <= it <= 100 * percent

// At the highest rate, the total of a cart at `cart_limit` is still exact.
pub type TaxRate = Int where 0 <= it <= 1000 * percent

// An included tax is already in the price, like VAT. Any other is added on top.
pub data TaxClass { rate: TaxRate, is_included: Bool }

// What a promotion takes off the lines that it covers. It never takes more than is left on them.
pub type Discount =
  | percent_off(DiscountRate)
  | amount_off(Cents)
  | amount_off_each(Cents)  // From each unit.
  | buy_get(MultiBuy)
  | mix_buy_get(MixBuyGet)
  | mix_for_price(MixForPrice)

// Within one line, each `buy` units that are paid for are followed by up to `free` that aren't.
pub data MultiBuy { buy: Quantity, free: Quantity }

// These two mix and match across lines. They line up the covered units by list price, dearest
// first, and take up to `max_sets` sets from the front. The amount is spread over all the units in
// sets.
//
// In this one, each `buy` units at full price are followed by up to `get` with `rate` off.
pub data MixBuyGet { buy: Quantity, get: Quantity, rate: DiscountRate, max_sets: Quantity? = none }

// Any `units` cost `price` together, if they list at more than that.
pub data MixForPrice { units: Quantity, price: Cents, max_sets: Quantity? = none }

// Two promotions may be in the same offer only if both allow it.
pub type Combines = with_any | with_none | except(List<Text>)

pub data Promotion {
  name: Text,
  discount: Discount,
  combines: Combines,
  line_tags: u64? = none,  // It covers the lines that have any of these, or every line if none.
  cart_tags: u64 = 0,      // The cart needs all of these.
  min_spend: Cents = 0,    // On the lines that it covers, at list prices.
  min_units: Size = 0,     // On the lines that it covers.
  max_discount: Cents? = none,
}

spec fn Promotion.allows(self, other: Promotion) -> Bool {
  match @combines {
    :with_any => true
    :with_none => false
    :except(names) => not names.has(other.name)
  }
}

spec fn both_allow(first: Promotion, second: Promotion) -> Bool {
  first.allows(second) and second.allows(first)
}

pub type Rules {
  pub readonly tax_classes: List<TaxClass>,
  pub readonly promotions: List<Promotion>,
  internal conditions: Conditions,
  internal readonly shortcut: Store,
  internal readonly pairs: Combinable,
  internal max_work: Int = work_limit,  // Only tests lower it.
}
  claim @pairs.count == @promotions.size and is_table_of(@promotions, @pairs.cells, @pairs.count)
  claim @shortcut.catalog.class_count <= @tax_classes.size

// The table has the exclusions that the first `done` promotions make, and no others.
spec fn is_table_of(promotions: [Promotion], combinable: [Bool], done: Int) -> Bool {
  every a, first in promotions {
    every b, second in promotions {
      combinable.get(a * promotions.size + b)
        == ((a >= done or first.allows(second)) and (b >= done or second.allows(first)))
    }
  }
}

pub type RulesError = duplicate_name(Text) | unknown_name(Text)

RulesError is Shown {
  fn text(self) -> Text {
    match self {
      :duplicate_name(name) => "two promotions are named {name}"
      :unknown_name(name) => "a promotion excludes {name}, but none has that name"
    }
  }
}

// The promotions of an offer apply in the order that they have here.
pub fn Rules.new(take tax_classes: List<TaxClass>, take promotions: List<Promotion>) -> Rules
    fails RulesError {
  claim succeeds == has_clear_names(old promotions)
  claim if succeeds {
    result.tax_classes == old tax_classes and result.promotions == old promotions
  }

  var positions = Map<Text, Int>()
  for at, promotion in promotions {
    invariant every i in 0..at { positions.get(promotions[i].name) == i }
    invariant every name, i in positions { 0 <= i < at and promotions[i].name == name }

    if positions.has(promotion.name) { fail :duplicate_name(promotion.name) }
    positions[promotion.name] = at
  }

  count = promotions.size
  var combinable = List.filled(count * count, true)
  for at, promotion in promotions {
    excluded: List<Int> = match promotion.combines {
      :with_any => []
      :with_none => List.filled_by(count, other => other)
      :except(names) =>
        names.map(name => positions.get(name) else fail RulesError.unknown_name(name))
    }

    prove every i, other in promotions { excluded.has(i) == not promotion.allows(other) }
    exclude(edit combinable, count, at, excluded)
  }

  conditions = Conditions.new(promotions)
  pairs = Combinable { count, cells: combinable }
  layout = Layout.new(promotions, pairs)
  shortcut = Store.new(tax_classes, promotions, layout)
  Rules { tax_classes, promotions, conditions, shortcut, pairs }
}

// No two have the same name, and each name that one of them excludes belongs to a promotion.
spec fn has_clear_names(promotions: [Promotion]) -> Bool {
  every at, promotion in promotions {
    (every earlier in 0..at { promotions[earlier].name != promotion.name })
      and (promotion.combines is not :except(names) or every name in names {
        any other in promotions { other.name == name }
      })
  }
}

// Keeps one promotion apart from some others.
fn exclude(edit combinable: [Bool], count: Size, at: Size, others: [Int]) {
  proved require combinable.size == count * count and at < count
  proved require every other in others { 0 <= other < count }
  claim is_excluded(old combinable, combinable, count, at, others)

  for other in others {
    combinable[at * count + other] = false
    combinable[other * count + at] = false
  }
}

spec fn is_excluded(before: [Bool], after: [Bool], count: Int, at: Int, others: [Int]) -> Bool {
  every a in 0..count {
    every b in 0..count {
      is_apart = (a == at and others.has(b)) or (b == at and others.has(a))
      after.get(a * count + b) == (before.get(a * count + b) == true and not is_apart)
    }
  }
}

pub spec fn Rules.allow_together(self, first: Int, second: Int) -> Bool {
  @promotions.get(first) is some(a) and @promotions.get(second) is some(b) and both_allow(a, b)
}

// Each two of an offer's promotions allow each other.
pub spec fn Rules.permits(self, offer: [Saving]) -> Bool {
  every later, saving in offer {
    every earlier in 0..later { @allow_together(saving.promotion, offer[earlier].promotion) }
  }
}

internal fn Rules.may_combine(self, first: Int, second: Int) -> Bool {
  claim if 0 <= first < @promotions.size and 0 <= second < @promotions.size {
    result == @allow_together(first, second)
  }

  @pairs.get(first, second)
}

// The first two make a cart invalid. One that's too hard is valid, but ran into `work_limit`.
pub type CartError = unknown_tax_class(Size) | too_large | too_hard

CartError is Shown {
  fn text(self) -> Text {
    match self {
      :unknown_tax_class(class) => "there's no tax class {class}"
      :too_large => "a cart can have at most {cart_limit.with_commas()} cents, and as many units"
      :too_hard => "the cart's cheapest offer is too hard to find"
    }
  }
}

pub spec fn Cart.list_cost(self) -> Int { @lines.sum(line => line.quantity * line.unit_price) }

pub spec fn Cart.is_valid(self, class_count: Int) -> Bool {
  @lines.all(line => line.tax_class < class_count)
    and @list_cost() <= cart_limit
    and @lines.sum(line => line.quantity) <= cart_limit
}

// The cart is valid, so it's priced unless it's too hard.
pub spec fn Rules.can_price(self, cart: Cart) -> Bool { cart.is_valid(@tax_classes.size) }

pub spec fn Rules.can_price_all(self, carts: [Cart]) -> Bool {
  every cart in carts { @can_price(cart) }
}

// The reason is true of the cart. Only a valid cart can be too hard.
pub spec fn Rules.refuses(self, cart: Cart, reason: CartError) -> Bool {
  match reason {
    :unknown_tax_class(class) =>
      class >= @tax_classes.size and cart.lines.any(line => line.tax_class == class)
    :too_large =>
      cart.list_cost() > cart_limit or cart.lines.sum(line => line.quantity) > cart_limit
    :too_hard =>
      @can_price(cart) and routes.route_of(self, cart, @conditions.met_by(cart)) is :too_hard
  }
}

pub spec fn Rules.is_first_invalid(self, carts: [Cart], at: Int, reason: CartError) -> Bool {
  0 <= at < carts.size and @refuses(carts[at], reason) and @can_price_all(carts[..at])
}

// Returns a cart's cost at list prices. It fails for just the carts that are invalid, and doesn't
// foresee that one is too hard.
pub fn Rules.subtotal(self, cart: Cart) -> Cents fails CartError {
  claim never panics
  claim if succeeds { result == cart.list_cost() }
  claim succeeds == @can_price(cart)
  claim if fails reason { @refuses(cart, reason) }

  var subtotal = 0, units = 0
  for at, line in cart.lines {
    invariant subtotal == cart.lines[..at].sum(each => each.quantity * each.unit_price)
    invariant units == cart.lines[..at].sum(each => each.quantity) and units <= cart_limit

    if line.tax_class >= @tax_classes.size { fail :unknown_tax_class(line.tax_class) }
    cost = line.quantity.checked_mul(line.unit_price) else fail :too_large
    if cost > cart_limit - subtotal or line.quantity > cart_limit - units { fail :too_large }
    subtotal += cost
    units += line.quantity
  }

  subtotal
}
