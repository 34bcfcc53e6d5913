// Decides which way each cart is priced. Every way gives the same receipt, and a cart takes the
// first of these that applies:
//
// 1. The store's shortcut prices it, if it suits that. Any other cart is declined.
// 2. It's refused, if it's invalid.
// 3. A block's search chooses among the promotions that it qualifies for, if they make few enough
//    offers.
// 4. A shortcut of its own settles its offer, if it would suit a store with just those promotions.
// 5. The splitter settles its offer, if it can within the limit on work.
// 6. It's refused as too hard.
//
// `price_cart` and `price_sheet` take step 1, `price_declined` takes step 2, and `route_of` takes
// the rest. After steps 3 to 5, block_pricer.stet works out the receipt.

import ../pricing { Cart, CartError, InvalidCart, Receipt, Rules, adds_up }
import ../shortcut/layout { Layout }
import ../shortcut/store { Store }
import ../shortcut/trials { Trials }
import ./block_pricer { Tasks }
import ./drafts { Draft, Searched }
import ./shortlists

// Prices one cart, without the work of laying out a page.
pub fn price_cart(rules: Rules, cart: Cart) -> Receipt fails CartError {
  claim if succeeds { rules.can_price(cart) }
  claim if fails reason { rules.refuses(cart, reason) }
  claim if succeeds { adds_up(cart, result.totals, result.lines) }

  carts = [cart]
  var trials = Trials.new()
  _ = trials.price(rules.shortcut, carts)
  if trials.places[0] is some(place) { return trials.receipts.receipt(place) }

  searched = price_declined(rules, carts, [0]) catch invalid { fail invalid.reason }
  (_, place) = searched.carts[0]
  searched.page.receipt(place)
}

// Prices the next carts of a page.
pub fn price_sheet(rules: Rules, carts: [Cart], edit trials: Trials, edit draft: Draft)
    fails InvalidCart {
  claim if succeeds { draft.page.carts == old draft.page.carts + carts }
  claim if succeeds { rules.can_price_all(carts) }
  claim if fails invalid {
    rules.is_first_invalid(carts, invalid.position, invalid.reason)
  }

  declined = trials.price(rules.shortcut, carts)
  searched = price_declined(rules, carts, declined)
  draft.add_sheet(carts, trials.receipts, trials.places, searched)
}

// Prices the carts at these positions without the store's shortcut, or fails with the first that's
// refused.
pub fn price_declined(rules: Rules, carts: [Cart], positions: [Size]) -> Searched
    fails InvalidCart {
  claim if succeeds { result.is_for(carts) }
  claim if succeeds {
    every at in positions { can_price_at(rules, carts, at) }
  }

  claim if fails invalid {
    carts.get(invalid.position) is some(cart) and rules.refuses(cart, invalid.reason)
  }

  claim if fails invalid {
    if positions.is_sorted() {
      every at in positions { at >= invalid.position or can_price_at(rules, carts, at) }
    }
  }

  var tasks = Tasks.new(), qualified = List<Size>()
  for position in positions {
    // Each task has its own cart's subtotal, which its receipt will show.
    invariant tasks.are_for(carts)

    cart = carts[position]
    subtotal = rules.subtotal(cart) catch reason { fail InvalidCart { position, reason } }
    qualified.clear()
    rules.conditions.find_met(cart, edit qualified)
    match route_of(rules, cart, qualified) {
      :search => tasks.add_search(position, subtotal, qualified)
      :settled(offer) => tasks.add_settled(position, subtotal, offer)
      :too_hard => fail InvalidCart { position, reason: :too_hard }
    }
  }

  tasks.price(rules, carts)
}

spec fn can_price_at(rules: Rules, carts: [Cart], at: Int) -> Bool {
  carts.get(at) is some(cart) and rules.can_price(cart)
}

pub type Route = search | settled(List<Size>) | too_hard

// Routes a valid cart, given the promotions that it qualifies for. It goes by only those, so
// nothing else in the cart's batch or its store can get it refused.
pub fn route_of(rules: Rules, cart: Cart, qualified: [Size]) -> Route {
  if not shortlists.needs_split(rules, qualified) { return :search }
  if offer_by_own_shortcut(rules, cart, qualified) is some(offer) { return :settled(offer) }
  if shortlists.best_offer(rules, cart, qualified) is some(offer) { return :settled(offer) }
  :too_hard
}

// Tries a cart by itself, as if the store had only these promotions. The store's shortcut may have
// declined it only because other carts used up its sheet's retrials, or because other promotions
// kept these out of the layout.
fn offer_by_own_shortcut(rules: Rules, cart: Cart, qualified: [Size]) -> List<Size>? {
  if qualified.size > layout.max_promotions { return none }

  promotions = qualified.map(at => rules.promotions[at])
  own_layout = Layout.new(promotions, rules.pairs.among(qualified))
  if not own_layout.irregular.is_empty() { return none }

  var trials = Trials.new()
  _ = trials.price(Store.new(rules.tax_classes, promotions, own_layout), [cart])
  place = try trials.places[0]
  trials.receipts.promotions(place).map(at => qualified[at])
}
