// A margin that's too narrow seldom changes a receipt, since the offer that looks best usually is.
// So these also price the offers that the margins rule out, and see how close each one came.

import ../pricing { Cart, Rules, TaxClass, percent }
import ../tests/builders { added, chosen, line, promotion, taxed, untaxed }
import ../tests/checked { price }
import ../tests/plain
import ../tests/shops { Scale, Shop }
import ./deals { no_deal }
import ./packed { Packed, Place }
import ./pricer { Pricer }
import ./rows { width }
import ./doubts

fn classes_at(rate: Int) -> List<TaxClass> { [added(0), added(rate)] }

// Takes one cart as far as its choice of deals, in the first lane.
fn load(rules: Rules, cart: Cart) -> Pricer? {
  var pricer = Pricer {}
  loaded = pricer.carts.load_all([cart], [0], rules.shortcut.catalog, [])
  if (loaded & pricer.choose_deals(rules.shortcut) & 1) == 0 { return none }
  pricer
}

fn margins_of(rules: Rules, edit pricer: Pricer) -> Margins {
  ranking = pricer.rank_plans(rules.shortcut)
  Margins.new(pricer.carts.line_counts, pricer.survey, ranking)
}

fn exact_total(rules: Rules, take pricer: Pricer, plan: Size) -> Int {
  var receipts = Packed.new()
  place = Place { ..receipts.next_place(), line_count: pricer.carts.line_counts[0] }
  _ = pricer.finish(rules.shortcut, [u32(plan); width], 1, edit receipts)
  receipts.total(place)
}

// Returns how far the worst of a cart's estimates is from the truth, as a part of what's allowed.
// Two estimates share a margin, so each may use half of it.
fn worst_error(rules: Rules, cart: Cart) -> F64 {
  var pricer = load(rules, cart) else return 0.0
  allowed = F64(margins_of(rules, edit pricer).plan[0]) / 2.0
  var worst = 0.0
  for plan in pricer.plans.open {
    estimate = F64(pricer.plans.cost(plan, 0))
    if not estimate.is_finite() { continue }
    worst = max(worst, (estimate - F64(exact_total(rules, pricer, plan))).abs() / allowed)
  }

  worst
}

// Wherever the margins rule out a deal, or going without one, it has to cost more under each plan.
fn expect_ruled_out_deals_dearer(rules: Rules, cart: Cart) {
  chosen = load(rules, cart) else return
  var best = copy chosen, found = List<doubts.Doubt>()
  margins = margins_of(rules, edit best)
  doubts.find(best.deals, best.carts.lines, margins, 0, edit found)
  if not found.is_empty() {
    expect (doubts.suspects(best.deals, best.carts.lines, margins) & 1) == 1
  }

  for at, choice in chosen.deals.choices {
    if choice.amount[0] == 0.0 { continue }
    contenders = found.first_where(doubt => doubt.last_row == at)?.contenders else 0
    for rival in 0..=no_deal {
      is_smaller = rival == no_deal
        or (rival < chosen.deals.rival_count
          and 0.0 < chosen.deals.bids_of(rival)[at].amount[0] < choice.amount[0])
      if not is_smaller or ((contenders >> rival) & 1) != 0 { continue }

      var other = copy chosen
      other.deals.overrule(0, at, rival)
      _ = other.rank_plans(rules.shortcut)
      for plan in best.plans.open {
        if plan >= rules.shortcut.plans.first_solo { continue }
        expect exact_total(rules, other, plan) > exact_total(rules, best, plan)
      }
    }
  }
}

fn any_shop(seed: u32, scale: Scale) -> Shop {
  each(
    shops.close_shop(seed, carts: 8, max_lines: 6),
    shops.regular_shop(seed, scale, carts: 4, max_lines: 8),
  )
}

test "every plan's estimate is within half a margin of its total" (seed: u32, scale: Scale) {
  shop = any_shop(seed, scale)
  rules = Rules.new(shop.classes, shop.promotions)
  for cart in shop.carts { expect worst_error(rules, cart) <= 1.0 }
}

test "a deal that's ruled out does cost more" (seed: u32, scale: Scale) {
  shop = any_shop(seed, scale)
  rules = Rules.new(shop.classes, shop.promotions)
  for cart in shop.carts { expect_ruled_out_deals_dearer(rules, cart) }
}

// The margins decide whether a cart takes the shortcut, and so whether it can be too hard.
test "a cart's margins don't depend on the other lanes" (seed: u32, scale: Scale) {
  shop = each(shops.crowded_shop(seed, carts: 4), shops.regular_shop(seed, scale, 4, max_lines: 8))
  rules = Rules.new(shop.classes, shop.promotions)
  var block = Pricer {}
  positions = List<Size>.filled_by(each(4, width), k => k % 4)
  _ = block.carts.load_all(shop.carts, positions, rules.shortcut.catalog, [])
  _ = block.choose_deals(rules.shortcut)
  together = margins_of(rules, edit block)
  for k, cart in shop.carts {
    var pricer = load(rules, cart) else continue
    alone = margins_of(rules, edit pricer)
    expect together.plan[k] == alone.plan[0] and together.deal[k] == alone.deal[0]
    expect together.slope[k] == alone.slope[0] and together.highest_rate[k] == alone.highest_rate[0]
  }
}

// The next three tests cover what proofs/margins.stet takes as given.
test "a cart's measures are no lower than the truth" (seed: u32, scale: Scale) {
  shop = any_shop(seed, scale)
  rules = Rules.new(shop.classes, shop.promotions)
  for cart in shop.carts {
    var pricer = load(rules, cart) else continue
    ranking = pricer.rank_plans(rules.shortcut)
    classes = Set.of(cart.lines.map(bought => bought.tax_class)).keys()
    rates = classes.map(class => added_rate(rules, class)).filter(rate => rate > 0)
    expect pricer.survey.highest_rate[0] == F32(rates.max() else 0) / 1e6
    expect pricer.survey.added_classes[0] == F32(rates.size)
    expect ranking.most_promotions[0] <= 8.0
    for sales in sales_open_to(rules, cart) { expect F32(sales.size) <= ranking.most_promotions[0] }
  }
}

test "the sales pass on as much of a larger sum as they're said to" (seed: u32, scale: Scale) {
  shop = any_shop(seed, scale)
  rules = Rules.new(shop.classes, shop.promotions)
  for cart in shop.carts {
    var pricer = load(rules, cart) else continue
    passed_on = F64(pricer.rank_plans(rules.shortcut).least_passed_on[0])
    expect 0.0 <= passed_on <= 1.0

    sum = Int(pricer.left.sum(left => F64(left[0])))
    for sales in sales_open_to(rules, cart) {
      for extra in [1, 7, 100, 100_000] {
        gap = left_after(rules, sales, sum + extra) - left_after(rules, sales, sum)
        expect F64(gap + sales.size) >= (passed_on - 1e-5) * F64(extra)
      }
    }
  }
}

test "floats move an estimate by no more than half the drift" (seed: u32) {
  (scale, max_lines) = each((Scale.costly, 4), (Scale.everyday, rows.max_lines))
  shop = shops.regular_shop(seed, scale, carts: 4, max_lines)
  rules = Rules.new(shop.classes, shop.promotions)
  for cart in shop.carts {
    var pricer = load(rules, cart) else continue
    _ = pricer.rank_plans(rules.shortcut)
    cost = F64(pricer.survey.subtotal[0] + pricer.survey.added_tax[0])
    allowed = cost * F64(cart.lines.size + 7) * F64(F32.epsilon()) / 2.0
    for plan in pricer.plans.open {
      estimate = F64(pricer.plans.cost(plan, 0))
      if not estimate.is_finite() { continue }
      expect (estimate - precise_estimate(rules, cart, pricer, plan)).abs() <= allowed
    }
  }
}

fn added_rate(rules: Rules, class: Size) -> Int {
  if rules.tax_classes[class].is_included { 0 } else { rules.tax_classes[class].rate }
}

// The combinations of sales that a cart may have after its deals.
fn sales_open_to(rules: Rules, cart: Cart) -> List<List<Size>> {
  plans = layout.Layout.new(rules.promotions, rules.pairs).plans
  plans.filter(sales => sales.all(sale => plain.qualifies(cart, rules.promotions[sale])))
}

fn left_after(rules: Rules, sales: [Size], sum: Int) -> Int {
  plain.price_offer([], rules.promotions, Cart { lines: [line(1, sum)] }, sales).totals.total
}

fn precise_estimate(rules: Rules, cart: Cart, take pricer: Pricer, plan: Size) -> F64 {
  var sum = 0.0, added_tax = 0.0
  for at, bought in cart.lines {
    is_solo = plan >= rules.shortcut.plans.first_solo
    before = if is_solo {
      F64(bought.quantity * bought.unit_price)
    } else {
      F64(pricer.left[at][0])
    }

    sum += before
    added_tax += before * F64(added_rate(rules, bought.tax_class)) / 1e6
  }

  var receipts = Packed.new()
  _ = pricer.finish(rules.shortcut, [u32(plan); width], 1, edit receipts)
  (sum + added_tax) * pricer.left.sum(left => F64(left[0])) / max(sum, 1.0)
}

// Every line's share of each voucher ends in half a cent, or nearly, and the first half of the
// lines get the leftover cents. They're in one class and the rest in the other.
test "the margin is only just wide enough for the worst spread" {
  size = each(8, 64, rows.max_lines)
  first_class = each(untaxed, taxed)
  lines = List.filled_by(
    size,
    at => line(1, 1000, if at < size / 2 { first_class } else { 1 - first_class }),
  )
  rules = Rules.new(classes_at(1000 * percent), [promotion("a", :amount_off(size / 2))])
  expect 0.9 < worst_error(rules, Cart { lines }) <= 1.0
}

test "the errors of two sales can add up to more than one sale's margin" {
  lines = List.filled(32, line(1, 1001)) + List.filled(32, line(1, 1000, taxed))
  vouchers = [promotion("a", :amount_off(32)), promotion("b", :amount_off(32))]
  expect 0.9 < worst_error(Rules.new(classes_at(1000 * percent), vouchers), Cart { lines }) <= 1.0
}

test "each class's rounding of tax can add half a cent" {
  count = each(1, 4, 9)
  classes = List.filled(count, added(50 * percent))
  lines = List.filled_by(count, class => line(1, 1, class))
  expect 0.9 < worst_error(Rules.new(classes, []), Cart { lines }) <= 1.0
}

// The sale alone happens to take the taxed cent. With the voucher too, the cart would cost 28.
test "a plan that looks six cents dearer wins by where its cents fall" {
  promotions = [promotion("voucher", :amount_off(8)), promotion("sale", :percent_off(363_609))]
  lines = [line(1, 23), line(1, 1, taxed), line(1, 12)]
  expect price(promotions, lines, classes: classes_at(1000 * percent)).totals.total == 23
}

// A float of this size is only good to a quarter of a cent, so the estimates are further apart than
// the rounding of tax could explain. The third promotion makes the second count as a deal.
test "an earlier offer wins a tie that the floats' own rounding hides" {
  (rate, cents, untaxed_price, taxed_price) =
    each((2 * percent, 101, 1_700_000, 1_882_777), (percent, 195, 900_000, 1_027_953))
  promotions = [
    promotion("a", :amount_off(cents), :with_none),
    promotion("b", :amount_off(cents + 2), line_tags: 1),
    promotion("c", :amount_off(1), line_tags: 4),
  ]

  receipt = price(
    promotions,
    [line(1, untaxed_price, tags: 1), line(1, taxed_price, taxed)],
    classes: classes_at(rate),
  )
  expect chosen(receipt) == [0]
}
