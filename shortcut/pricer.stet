// Prices one offer for each cart of a block, to the cent.

import ./block { Block }
import ./deals { Deals }
import ./packed { Packed }
import ./plans { Bill, Plans, Ranking }
import ./rows { Mask, Row, Words, amount_mask, mask, row, to_words, words, zero_words, zeros }
import ./shares { Share }
import ./sorting { last_word, last_words }
import ./store { Store }
import ./taxes { Charged, LineRow, Survey }

// The most that a cart may cost at list prices with tax. It's far enough below `unreachable` that
// an estimate can be compared with it.
pub const max_cost = 4_000_000

claim max_cost + max_cost / 100 < rows.unreachable

// The working memory for a block, which the next block reuses. Its methods are called in order.
pub data Pricer {
  carts: Block = Block {},
  survey: Survey = Survey {},
  deals: Deals = Deals.new(),
  plans: Plans = Plans.new(),
  lines: List<LineRow> = [],
  left: List<Row> = [],
  shares: List<Share> = [],
  keys: List<Words> = [],
  saved: List<Words> = [],
}

// Starts on the carts that have been loaded. Returns the lanes whose amounts fit.
pub simd fn Pricer.choose_deals(edit self, store: Store) -> Mask {
  claim @carts.subtotals == old @carts.subtotals and @carts.line_counts == old @carts.line_counts

  size = @carts.size
  rows.grow(edit @lines, size, LineRow {})
  rows.grow(edit @left, size, zeros)
  rows.grow(edit @shares, size, Share {})
  rows.grow(edit @keys, size + sorting.group_size, zero_words)

  @survey = store.taxes.unpack(@carts.lines[..size], edit @lines[..size])
  sorting.sort_pairs(edit @carts.lines, size)
  @deals.choose(store.deals, @carts)
  mask(k => @survey.subtotal[k] + @survey.added_tax[k] <= F32(max_cost))
}

// Takes off the deals that were chosen, and compares the plans.
pub simd fn Pricer.rank_plans(edit self, store: Store) -> Ranking {
  size = @carts.size
  @saved.clear()
  rows.grow(edit @saved, @deals.choices.size, last_words)
  @deals.apply(store.deals, @carts.lines[..size], edit @left[..size], edit @saved, edit @keys)

  var units = zeros, sum = zeros, added_tax = zeros
  for at, line in @lines[..size] {
    left = @left[at]
    units = row(k => units[k] + F32(line.quantity[k]))
    sum = row(k => sum[k] + left[k])
    added_tax = row(k => left[k].mul_add(line.added_rate[k], added_tax[k]))
  }

  listed = Bill { sum: @survey.subtotal, added_tax: @survey.added_tax }
  @plans.rank(store.plans, @carts, units, listed, Bill { sum, added_tax })
}

// Adds the receipts under these plans, and returns the size of each offer. Only the lanes in `used`
// hold a cart that fits.
pub simd fn Pricer.finish(
  edit self,
  store: Store,
  plan: Words,
  used: Mask,
  edit receipts: Packed,
) -> Words {
  @undo_deals_for_solos(plan, store.plans.first_solo)
  @plans.trace_steps(store.plans, plan)

  size = @carts.size
  edit left = @left[..size]
  var sum = zeros
  for amount in left { sum = row(k => sum[k] + amount[k]) }
  for step in @plans.steps {
    shares.spread([step.amount], [sum], left, edit @shares[..size], edit @keys, _ => zero_words)
    for at, share in @shares[..size] { left[at] = row(k => left[at][k] - share.amount[k]) }
    sum = row(k => sum[k] - step.amount[k])
    @saved.push(packed.saving(step.label, step.amount))
  }

  tax = store.taxes.charge(edit @lines[..size], left, edit @shares[..size], edit @keys)
  (sizes, discount) = @write_offers(edit receipts)
  @write_lines(discount, tax, used, edit receipts)
  sizes
}

inline fn Pricer.undo_deals_for_solos(edit self, plan: Words, first_solo: u32) {
  if mask(k => plan[k] >= first_solo) == 0 { return }
  for at, line in @lines[..@carts.size] {
    edit left = @left[at]
    left = row(k => if plan[k] >= first_solo { line.listed[k] } else { left[k] })
  }

  for edit saving in @saved {
    saving = words(k => if plan[k] >= first_solo { last_word } else { saving[k] })
  }
}

// Puts each offer in the rules' order, and returns its size and the sum of its savings.
inline fn Pricer.write_offers(edit self, edit receipts: Packed) -> (Words, Row) {
  size = @saved.size
  rows.grow(edit @saved, size.round_up(sorting.group_size), last_words)
  sorting.sort(edit @saved, size)

  var counts = zeros, sum = zeros
  for saving in @saved[..size] {
    if mask(k => saving[k] != last_word) == 0 { break }
    receipts.push_saving(saving)
    counts = row(k => if saving[k] != last_word { counts[k] + 1.0 } else { counts[k] })
    sum = row(k => if saving[k] != last_word {
      sum[k] + F32(saving[k] & amount_mask)
    } else {
      sum[k]
    })
  }

  (to_words(counts), sum)
}

inline fn Pricer.write_lines(self, discount: Row, tax: Charged, used: Mask, edit receipts: Packed) {
  var all_paid = zeros, all_taken = zeros, all_tax = zeros, lowest = zeros
  for at, line in @lines[..@carts.size] {
    left = @left[at]
    taken = row(k => line.listed[k] - left[k])
    paid = row(k => if line.added_rate[k] > 0.0 { left[k] + line.tax[k] } else { left[k] })
    receipts.push_line(
      quantity: line.quantity,
      discount: to_words(taken),
      tax: to_words(line.tax),
      paid: to_words(paid),
    )

    all_paid = row(k => all_paid[k] + paid[k])
    all_taken = row(k => all_taken[k] + taken[k])
    all_tax = row(k => all_tax[k] + line.tax[k])
    lowest = rows.lesser(lowest, rows.lesser(rows.lesser(left, taken), line.tax))
  }

  // These totals were worked out before any cent was placed, so this is an independent check.
  total = row(k => @survey.subtotal[k] - discount[k] + tax.added[k])
  sound = mask(
    k => (all_paid[k] == total[k])
      & (all_taken[k] == discount[k])
      & (all_tax[k] == tax.all[k])
      & (lowest[k] >= 0.0)
  )
  if (used & ~sound) != 0 {
    panic("a cart's lines don't add up to its totals, or go below zero")
  }
}
