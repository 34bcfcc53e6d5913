// Chooses the promotions that cover a whole cart, for a cart in each lane.
//
// A plan is a permitted combination of sales, which follows the deals, or a solo, which replaces
// them. What it takes off depends only on the cart's sum, and comes off the lines in proportion. So
// its cost is known to within a few cents of tax, without looking at any line.

import ../pricing { Promotion, percent }
import ./block { Block }
import ./cart_tags { CartTags }
import ./layout { Layout }
import ./rows { Fraction, Row, Words, row, threshold, unreachable, width, words, zero_words, zeros }
import ./packed

const whole_rate = F32(100 * percent)
const barred = F32.infinity()

// A plan adds one promotion to its parent.
data Plan {
  parent: Size = 0,
  depth: Size = 0,  // How many promotions it has.
  end: Size = 0,    // The first plan after it that doesn't extend it.
  label: u32 = 0,
  needed_tags: CartTags = CartTags.of(0),
  min_spend: F32 = 0.0,
  min_units: F32 = 0.0,
  rate: F32 = 0.0,
  cap: F32 = 0.0,
}

// The first two plans are empty. One is the parent of the solos, and can't be chosen itself.
const list_prices = 0
const deals_only = 1

pub type PlanTable { plans: List<Plan>, pub readonly first_solo: u32 }

pub fn PlanTable.new(layout: Layout, promotions: [Promotion]) -> PlanTable {
  var plans: List<Plan> = [Plan {}, Plan {}], ancestors: List<Size> = [deals_only]
  for sales in layout.plans {
    sale = sales.last() else continue
    ancestors.truncate(sales.size)
    plans.push(Plan {
      ..adding(sale, promotions[sale]),
      parent: ancestors[sales.size - 1],
      depth: sales.size,
    })

    ancestors.push(plans.size - 1)
    for ancestor in ancestors { plans[ancestor].end = plans.size }
  }

  first_solo = u32(plans.size)
  for solo in layout.solos {
    plans.push(Plan {
      ..adding(solo, promotions[solo]),
      parent: list_prices,
      depth: 1,
      end: plans.size + 1,
    })
  }

  PlanTable { plans, first_solo }
}

fn adding(position: Size, promotion: Promotion) -> Plan {
  cap = promotion.max_discount else unreachable
  Plan {
    label: packed.label(position),
    needed_tags: CartTags.of(promotion.cart_tags),
    min_spend: F32(promotion.min_spend),
    min_units: F32(promotion.min_units),
    rate: if promotion.discount is :percent_off(rate) { F32(rate) } else { whole_rate },
    cap: threshold(if promotion.discount is :amount_off(amount) { min(cap, amount) } else { cap }),
  }
}

// A sum of lines, and about how much tax would be added to it.
pub data Bill { sum: Row, added_tax: Row }

// What a plan would do to each cart.
type Outcome {
  left: Row = zeros,
  amount: Row = zeros,  // What its last promotion takes off.
  markup: Row = zeros,  // What each cent that's left costs with tax, or 0 if the plan is barred.
  passed_on: Row = [1.0; width],  // How much of an extra cent on the cart it would leave, at least.
  cost: Row = [barred; width],  // About what the customer would pay.
}

inline fn outcome_of(bill: Bill) -> Outcome {
  divisor = rows.greater(bill.sum, [1.0; width])
  Outcome {
    left: bill.sum,
    markup: row(k => 1.0 + bill.added_tax[k] / divisor[k]),
    cost: row(k => bill.sum[k] + bill.added_tax[k]),
  }
}

// The plan that looks cheapest for each cart, and what's needed to tell whether it is.
pub data Ranking {
  plan: Words,
  cost: Row,
  runner_up: Row = [barred; width],
  least_passed_on: Row = [1.0; width],  // By any of the cart's plans that follow the deals.
  most_promotions: Row = zeros,         // In any of the cart's plans.
}

// A promotion of each lane's plan, and its amount, which is 0 where the plan has ended.
pub data Step { label: Words = zero_words, amount: Row = zeros }

// The working memory for a block's plans.
pub type Plans {
  outcomes: List<Outcome> = [],
  pub readonly open: List<Size> = [],  // The plans that some lane may have.
  pub readonly steps: List<Step> = [],
}

pub fn Plans.new() -> Plans { Plans {} }

pub inline fn Plans.cost(self, plan: Size, k: rows.Lane) -> F32 { @outcomes[plan].cost[k] }

pub simd fn Plans.rank(
  edit self,
  store: PlanTable,
  carts: Block,
  units: Row,
  listed: Bill,
  after_deals: Bill,
) -> Ranking {
  rows.grow(edit @outcomes, store.plans.size, Outcome {})
  @outcomes[list_prices] = outcome_of(listed)
  @outcomes[deals_only] = outcome_of(after_deals)
  @open.clear()
  @open.push(deals_only)

  var best = Ranking { plan: [deals_only; width], cost: @outcomes[deals_only].cost }
  var at = deals_only + 1
  while at < store.plans.size {
    plan = store.plans[at]
    before = @outcomes[plan.parent]
    markup = row(k => {
      qualifies = (listed.sum[k] >= plan.min_spend)
        & (units[k] >= plan.min_units)
        & carts.has_tags(k, plan.needed_tags)
      if qualifies { before.markup[k] } else { 0.0 }
    })

    if rows.mask(k => markup[k] > 0.0) == 0 {
      at = plan.end
      continue
    }

    outcome = plan.follow(before, markup)
    best.consider(u32(at), plan.depth, outcome)
    if at < store.first_solo {
      least = rows.lesser(best.least_passed_on, outcome.passed_on)
      best.least_passed_on =
        row(k => if markup[k] > 0.0 { least[k] } else { best.least_passed_on[k] })
    }

    @outcomes[at] = outcome
    @open.push(at)
    at += 1
  }

  best
}

inline fn Plan.follow(self, before: Outcome, markup: Row) -> Outcome {
  ratio = @rate / whole_rate
  fraction = Fraction {
    numerator: [@rate; width],
    denominator: [whole_rate; width],
    ratio: [ratio; width],
  }

  uncapped = fraction.rounded(before.left)
  amount = rows.lesser(uncapped, [@cap; width])
  left = row(k => before.left[k] - amount[k])
  Outcome {
    left,
    amount,
    markup,

    // A promotion that has reached its cap takes no more from a larger cart.
    passed_on: row(k => before.passed_on[k] * if uncapped[k] < @cap { 1.0 - ratio } else { 1.0 }),

    // If this promotion takes nothing off, the plan is just its parent again.
    cost: row(k => if (markup[k] > 0.0) & (amount[k] > 0.0) {
      left[k] * markup[k]
    } else {
      barred
    }),
  }
}

inline fn Ranking.consider(edit self, plan: u32, depth: Size, outcome: Outcome) {
  @plan = words(k => if outcome.cost[k] < @cost[k] { plan } else { @plan[k] })
  @runner_up = rows.lesser(@runner_up, rows.greater(@cost, outcome.cost))
  @cost = rows.lesser(@cost, outcome.cost)
  promotions = F32(depth)
  @most_promotions =
    rows.greater(@most_promotions, row(k => if outcome.markup[k] > 0.0 { promotions } else { 0.0 }))
}

// Lists the steps of each lane's plan, by going back through its parents.
pub simd fn Plans.trace_steps(edit self, store: PlanTable, chosen: Words) {
  @steps.clear()
  var current = chosen
  for at in reverse @open[1..] {
    number = u32(at)
    if rows.mask(k => current[k] == number) == 0 { continue }

    plan = store.plans[at]
    parent = u32(plan.parent)
    amount = @outcomes[at].amount
    rows.grow(edit @steps, plan.depth, Step {})
    edit step = @steps[plan.depth - 1]
    step.label = words(k => if current[k] == number { plan.label } else { step.label[k] })
    step.amount = row(k => if current[k] == number { amount[k] } else { step.amount[k] })
    current = words(k => if current[k] == number { parent } else { current[k] })
  }
}
