// Why every receipt in a page adds up.

part of drafts

spec fn are_entries_for(carts: [Cart], entries: Entries, all_lines: [PricedLine]) -> Bool {
  entries.size() == carts.size + 1
    and entries.cell(carts.size, lines_column) == all_lines.size
    and every at, cart in carts { is_entry_for(cart, entries, at, all_lines) }
}

spec fn is_entry_for(cart: Cart, entries: Entries, at: Int, all_lines: [PricedLine]) -> Bool {
  from = entries.cell(at, lines_column)
  to = entries.cell(at + 1, lines_column)
  0 <= from
    and from + cart.lines.size == to
    and to <= all_lines.size
    and entries.cell(at + 1, subtotal_column) == cart.list_cost()
    and entries.cell(at + 1, discount_column) == all_lines[from..to].sum(line => line.discount)
    and entries.cell(at + 1, tax_column) == all_lines[from..to].sum(line => line.tax)
    and entries.cell(at + 1, total_column) == all_lines[from..to].sum(line => line.paid)
}

// One more receipt leaves the earlier ones as they were.
proof fn one_more_entry(
  carts: [Cart],
  cart: Cart,
  totals: Totals,
  before: Entries,
  after: Entries,
  earlier_lines: [PricedLine],
  all_lines: [PricedLine],
  numbers: Entry,
) {
  require are_entries_for(carts, before, earlier_lines) and earlier_lines.is_prefix_of(all_lines)
  require adds_up(cart, totals, all_lines[earlier_lines.size..])
  require after.follows(before, numbers)
  require numbers[subtotal_column] == totals.subtotal
    and numbers[discount_column] == totals.discount
    and numbers[tax_column] == totals.tax
    and numbers[total_column] == totals.total
    and numbers[lines_column] == all_lines.size
  claim are_entries_for(carts + [cart], after, all_lines)

  prove every at, each in carts { is_entry_for(each, after, at, all_lines) } by {
    from = before.cell(at, lines_column)
    to = before.cell(at + 1, lines_column)
    prove all_lines[from..to] == earlier_lines[from..to]
  }
}

pub proof fn receipts_add_up(page: Page, at: Size) {
  require at < page.carts.size
  claim adds_up(page.carts[at], page.totals(at), page.lines(at))
}
