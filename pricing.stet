// Applies promotions and tax to batches of shopping carts, and spreads each discount across the
// lines so that refunds come out right.

pub module

import parallel
import ./engine/combinable { Combinable }
import ./engine/drafts { Page }
import ./engine/eligibility { Conditions }
import ./engine/pages { PageBits }
import ./engine/routes
import ./shortcut/layout { Layout }
import ./shortcut/store { Store }

part rules, receipts, refunds, proofs/refunds

// An amount of money, in the smallest unit of its currency.
pub type Cents = Int where it >= 0

pub type Quantity = Int where it >= 1

// The most that a cart may cost at list prices, and the most units that it may hold. That's a
// trillion dollars, and beyond it the vector arithmetic wouldn't be exact.
pub const cart_limit = 100_000_000_000_000

// The most steps of work that go into finding one cart's cheapest offer, before the cart is refused
// as too hard. engine/work.stet says what they count.
pub const work_limit = 3_000_000_000

pub data Line {
  quantity: Quantity = 1,
  unit_price: Cents,
  tax_class: Size,  // A position in the rules' tax classes.
  tags: u64 = 0,    // A bit for each group that the product is in, such as books or clearance.
}

pub data Cart {
  lines: List<Line>,
  tags: u64 = 0,  // A bit for each fact about the cart, such as a coupon or a membership.
}

// What one line of a cart came to. Save these with an order, since they're all that a refund needs.
pub data PricedLine {
  quantity: Quantity,
  discount: Cents,  // The line's share of all the cart's promotions.
  tax: Cents,       // The part of `paid` that's tax, whether it was included or added.
  paid: Cents,
} where tax <= paid

// A cart that the rules can't price, and its position in its batch.
pub data InvalidCart { position: Size, reason: CartError }

InvalidCart is Shown {
  fn text(self) -> Text { "cart {@position}: {@reason}" }
}

// Prices one cart, as at checkout.
pub fn Rules.price(self, cart: Cart) -> Receipt fails CartError {
  claim if succeeds { @can_price(cart) }
  claim if fails reason { @refuses(cart, reason) }
  claim if succeeds { adds_up(cart, result.totals, result.lines) }

  routes.price_cart(self, cart)
}

// Prices a batch of carts, on all cores. If any is refused, it fails with the first of those.
pub fn Rules.price_all(self, carts: [Cart]) -> Receipts fails InvalidCart {
  claim if succeeds { @can_price_all(carts) }
  claim if fails invalid { @is_first_invalid(carts, invalid.position, invalid.reason) }
  claim if succeeds { result.size == carts.size }
  claim if succeeds {
    every at, cart in carts { adds_up(cart, result.totals(at), result.lines(at)) }
  }

  page_bits = pages.page_bits_for(carts.size)
  page_size = 1 << page_bits
  priced = parallel.filled_by(carts.size.ceil_div(page_size), page => {
    first = page * page_size
    pages.price_page(self, carts[first..min(first + page_size, carts.size)], first)
  })

  prove every page, priced_page in priced {
    priced_page.carts == carts[page * page_size..min((page + 1) * page_size, carts.size)]
  }

  Receipts { pages: priced, page_bits, size: carts.size }
}
