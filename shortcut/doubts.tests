import ../pricing { Cart, Line, Promotion, Rules, TaxClass }
import ./pricer { Pricer }

// Three departments of one line each, whose chosen deals are all their first rivals.
fn chosen_deals() -> Deals {
  promotions = List.filled_by(3, at => Promotion {
    name: "p{at}",
    discount: :amount_off(1),
    combines: :with_any,
    line_tags: u64(1) << at,
  })

  store = Rules.new([TaxClass { rate: 0, is_included: false }], promotions).shortcut
  lines = List.filled_by(3, at => Line { unit_price: 100, tax_class: 0, tags: u64(1) << at })
  var pricer = Pricer {}
  _ = pricer.carts.load_all([Cart { lines }], [0], store.catalog, [])
  _ = pricer.choose_deals(store)
  pricer.deals
}

test "the variants settle some doubts in every way, each once" (first: u8, second: u8, third: u8) {
  // Each is a set of rivals other than the first, which may include going without a deal.
  found = List.filled_by(3, at => Doubt {
    last_row: at,
    contenders: (u64([first, second, third][at]) << 1) & 0b1_0010_1110,
  })

  chosen = chosen_deals()
  options = found.map(
    doubt => List
      .filled_by(no_deal + 1, rival => u32(rival))
      .filter(rival => rival == 0 or ((doubt.contenders >> rival) & 1) != 0)
  )
  expected = options[0].flat_map(a => options[1].flat_map(b => options[2].map(c => (a, b, c))))
  expect count_variants(found, expected.size) == expected.size
  expect count_variants(found, expected.size - 1) is none

  settled = List.filled_by(expected.size, variant => {
    var variant_deals = copy chosen
    settle(found, variant, 0, edit variant_deals)
    rivals = variant_deals.choices.map(choice => choice.rival[0])
    (rivals[0], rivals[1], rivals[2])
  })

  expect settled[0] == (0, 0, 0) and settled.sorted() == expected
}
