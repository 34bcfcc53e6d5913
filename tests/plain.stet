// The plain version, which says what every cart should cost. It prices every permitted offer in
// full, in whole numbers, and shares no code with the package.

import pricing { Cart, Line, PricedLine, Promotion, Receipt, Saving, TaxClass, Totals }
import ../model/floors { are_cuts, are_weights }
import ../model/spreads { is_in_proportion }
import ./plain_mixes

const million = 1_000_000

pub fn price(classes: [TaxClass], promotions: [Promotion], cart: Cart) -> Receipt {
  // An offer counts only if each of its promotions takes something off.
  receipts = permitted_offers(promotions, cart)
    .map(offer => price_offer(classes, promotions, cart, offer))
    .filter(receipt => receipt.offer.all(saving => saving.amount > 0))

  best = receipts.min_by(
    receipt => (receipt.totals.total, receipt.offer.map(saving => saving.promotion))
  )
  best else panic("the empty offer is always permitted")
}

// Returns every combination of promotions that the cart may have, as lists of their positions.
pub fn permitted_offers(promotions: [Promotion], cart: Cart) -> List<List<Size>> {
  var offers: List<List<Size>> = [[]]
  for at, promotion in promotions {
    if not qualifies(cart, promotion) { continue }
    open = offers.filter(offer => offer.all(other => {
      allows(promotion, promotions[other]) and allows(promotions[other], promotion)
    }))

    for offer in open { offers.push(offer + [at]) }
  }

  offers
}

fn allows(promotion: Promotion, other: Promotion) -> Bool {
  match promotion.combines {
    :with_any => true
    :with_none => false
    :except(names) => not names.has(other.name)
  }
}

pub fn covers(promotion: Promotion, line: Line) -> Bool {
  tags = promotion.line_tags else return true
  (line.tags & tags) != 0
}

// plain_mixes.stet has these two kinds, and their floor.
pub fn is_mix(promotion: Promotion) -> Bool {
  promotion.discount is :mix_buy_get(_) | :mix_for_price(_)
}

pub fn qualifies(cart: Cart, promotion: Promotion) -> Bool {
  covered = cart.lines.filter(line => covers(promotion, line))
  (cart.tags & promotion.cart_tags) == promotion.cart_tags
    and not covered.is_empty()
    and covered.sum(line => line.quantity * line.unit_price) >= promotion.min_spend
    and covered.sum(line => line.quantity) >= promotion.min_units
}

pub fn price_offer(
  classes: [TaxClass],
  promotions: [Promotion],
  cart: Cart,
  offer: [Size],
) -> Receipt {
  listed: List<Int> = cart.lines.map(line => line.quantity * line.unit_price)
  var left = copy listed, savings = List<Saving>()
  for at in offer {
    cuts = discounts(promotions[at], cart.lines, left)
    for line, cut in cuts { left[line] -= cut }
    savings.push(Saving { promotion: at, amount: cuts.sum() })
  }

  var lines = List.filled_by(left.size, at => PricedLine {
    quantity: cart.lines[at].quantity,
    discount: listed[at] - left[at],
    tax: 0,
    paid: left[at],
  })

  for class_at, class in classes {
    taxed = List.filled_by(left.size, at => if cart.lines[at].tax_class == class_at {
      left[at]
    } else {
      0
    })

    divisor = if class.is_included { million + class.rate } else { million }
    for at, tax in spread(scale(taxed.sum(), class.rate, divisor, :half_up), taxed) {
      if not class.is_included { lines[at].paid += tax }
      lines[at].tax += tax
    }
  }

  totals = Totals {
    subtotal: listed.sum(),
    discount: lines.sum(line => line.discount),
    tax: lines.sum(line => line.tax),
    total: lines.sum(line => line.paid),
  }

  Receipt { totals, offer: savings, lines }
}

// Returns what a promotion takes off each line, given what earlier ones have left on them.
pub fn discounts(promotion: Promotion, lines: [Line], left: [Int]) -> List<Int> {
  require left.size == lines.size and left.all(amount => amount >= 0)
  claim is_mix(promotion) or are_cuts(result, promotion, weigh(promotion, lines, left))

  // No line goes below zero.
  claim result.size == left.size and every at, cut in result { 0 <= cut <= left[at] }

  if is_mix(promotion) { return plain_mixes.sets_of(promotion, lines).discounts(left) }

  weights = weigh(promotion, lines, left)
  amount = cap(promotion, uncapped(promotion, weights.sum()))
  proof floors.larger_takes_no_greater_part(promotion, 0, weights.sum())
  spread(amount, weights)
}

// Returns what the search's floor allows for a promotion to leave on each line.
pub fn least_left(promotion: Promotion, lines: [Line], low: [Int]) -> List<Int> {
  require low.size == lines.size and low.all(amount => amount >= 0)

  spec weighed = weigh(promotion, lines, low)
  claim result.size == low.size and every at, least in result {
    least == low[at] - floors.most_cut(promotion, weighed[at], weighed.sum())
  }

  weights = weigh(promotion, lines, low)
  whole = weights.sum()
  List.filled_by(low.size, at => low[at] - most_cut(promotion, weights[at], whole))
}

fn most_cut(promotion: Promotion, own: Int, whole: Int) -> Int {
  require own >= 0
  claim result == floors.most_cut(promotion, own, whole)

  if whole <= 0 { return 0 }
  most = cap(promotion, min(uncapped(promotion, whole) + 1, whole))
  Int((i128(most) * own + whole - 1) / whole)
}

// If earlier promotions left at least `low` on each line, this one leaves at least the floor.
pub fn keeps_to_floor(promotion: Promotion, lines: [Line], low: [Int], left: [Int]) -> Bool {
  require not is_mix(promotion)
  require low.size == left.size and every at, least in low { least <= left[at] }
  claim result

  floor = least_left(promotion, lines, low)
  cuts = discounts(promotion, lines, left)
  proof floors.floor_is_below(
    promotion,
    lines,
    low,
    weigh(promotion, lines, low),
    left,
    weigh(promotion, lines, left),
    cuts,
  )
  every at, least in floor { least <= left[at] - cuts[at] }
}

// Returns what the search's floor allows for a promotion to leave on all the lines together.
pub fn least_sum(promotion: Promotion, lines: [Line], low: [Int], high: [Int], sum: Int) -> Int {
  require low.size == lines.size and low.all(amount => amount >= 0)
  require high.size == lines.size and high.all(amount => amount >= 0)
  claim result == floors.least_sum(
    promotion,
    sum,
    low.sum(),
    weigh(promotion, lines, low).sum(),
    weigh(promotion, lines, high).sum(),
  )

  spare = max(sum - low.sum(), 0)
  whole = min(weigh(promotion, lines, low).sum() + spare, weigh(promotion, lines, high).sum())
  low.sum() + spare - cap(promotion, uncapped(promotion, whole))
}

// If earlier promotions left from `low` to `high` on each line, and at least `sum` in all, this one
// leaves at least the floor's sum.
pub fn keeps_to_sum(
  promotion: Promotion,
  lines: [Line],
  low: [Int],
  high: [Int],
  sum: Int,
  left: [Int],
) -> Bool {
  require not is_mix(promotion)
  require low.size == left.size and high.size == left.size and sum <= left.sum()
  require every at, amount in left { low[at] <= amount <= high[at] }
  claim result

  floor = least_sum(promotion, lines, low, high, sum)
  cuts = discounts(promotion, lines, left)
  proof floors.sum_is_below(
    promotion,
    lines,
    sum,
    low,
    weigh(promotion, lines, low),
    high,
    weigh(promotion, lines, high),
    left,
    weigh(promotion, lines, left),
    cuts,
  )
  floor <= left.sum() - cuts.sum()
}

fn weigh(promotion: Promotion, lines: [Line], left: [Int]) -> List<Int> {
  require left.size == lines.size and left.all(amount => amount >= 0)
  claim are_weights(result, promotion, lines, left)
  claim every at, each in result { 0 <= each <= left[at] }

  List.filled_by(lines.size, at => weight(promotion, lines[at], left[at]))
}

fn weight(promotion: Promotion, line: Line, left: Int) -> Int {
  require left >= 0
  claim result == floors.weight(promotion, line, left) and 0 <= result <= left

  if not covers(promotion, line) { return 0 }
  match promotion.discount {
    :percent_off(_) | :amount_off(_) => left
    :amount_off_each(cents) => Int(min(i128(left), i128(cents) * line.quantity))
    :buy_get(deal) => {
      group = i128(deal.buy) + deal.free
      free = line.quantity / group * deal.free + max(line.quantity % group - deal.buy, 0)
      scale(left, Int(free), line.quantity, :down)
    }

    :mix_buy_get(_) | :mix_for_price(_) => panic("a mix and match is weighed by its sets")
  }
}

fn uncapped(promotion: Promotion, whole: Int) -> Int {
  claim if whole >= 0 { result == floors.uncapped(promotion, whole) }

  match promotion.discount {
    :percent_off(rate) => scale(whole, rate, million, :half_up)
    :amount_off(_) | :amount_off_each(_) | :buy_get(_) => whole
    :mix_buy_get(_) | :mix_for_price(_) => panic("a mix and match goes by its sets")
  }
}

fn cap(promotion: Promotion, amount: Int) -> Int {
  limited = if promotion.discount is :amount_off(cents) { min(cents, amount) } else { amount }
  min(limited, promotion.max_discount else limited)
}

// Divides an amount in proportion to weights. Each share is rounded down, and the leftover cents go
// to the shares that lost the most, or to the earlier of two that lost the same.
pub fn spread(amount: Int, weights: [Int]) -> List<Int> {
  require amount >= 0 and weights.all(weight => weight >= 0)
  claim is_in_proportion(result, weights)
  claim weights.sum() == 0 or result.sum() == amount

  whole = weights.sum()
  if whole == 0 { return List.filled(weights.size, 0) }

  var shares = weights.map(weight => scale(amount, weight, whole, :down))
  losses = weights.map(weight => Int(i128(amount) * weight % whole))
  by_loss = List.filled_by(weights.size, at => at).sorted_by(at => -losses[at])
  leftover = amount - shares.sum()

  spec floors = shares
  prove every at, weight in weights {
    floors[at] >= 0
      and 0 <= losses[at] < whole
      and floors[at] * whole + losses[at] == amount * weight
  }

  prove every j in 0..by_loss.size {
    every i in 0..j {
      by_loss[i] != by_loss[j] and losses[by_loss[i]] >= losses[by_loss[j]]
    }
  }

  for done, at in by_loss[..leftover] {
    invariant every line, floor in floors {
      shares[line] == floor + if by_loss[..done].has(line) { 1 } else { 0 }
    }

    shares[at] += 1
  }

  proof spreads.largest_losses_win(amount, weights, floors, losses, by_loss, shares)
  shares
}

pub fn scale(amount: Int, numerator: Int, denominator: Int, rounding: Round) -> Int {
  amount.mul_div(numerator, denominator, rounding) else panic("the cart is within its limit")
}
