// Times a replay of made-up orders, and compares a sample of them with the plain version. Its
// argument is the number of carts.

import ../tests/plain
import ./orders

const sample_size = 100_000

fn main() -> u8 {
  count = match Env.args() {
    [] => 1_000_000
    [word] if word.to_int() is some(number) and number > 0 => number
    else => {
      Log.line("usage: bench [CARTS]")
      return 2
    }
  }

  rules = orders.rules()
  carts = orders.carts(count)
  Console.print(
    "{count.with_commas()} carts, {carts.sum(cart => cart.lines.size).with_commas()} lines"
  )

  var start = Clock.monotonic()
  receipts = rules.price_all(carts)
  report("batch", count, start)

  sample = carts.first_items(sample_size)
  start = Clock.monotonic()
  singles = sample.map(cart => rules.price(cart))
  report("one at a time", sample.size, start)

  start = Clock.monotonic()
  expected = sample.map(cart => plain.price(rules.tax_classes, rules.promotions, cart))
  report("plain", sample.size, start)

  for at, receipt in expected {
    if receipts.receipt(at) != receipt or singles[at] != receipt {
      Log.line("cart {at} differs from the plain version")
      return 1
    }
  }

  0
}

fn report(name: Str, carts: Int, start: MonotonicTime) {
  elapsed = Clock.monotonic() - start
  Console.print(
    "{name}: {elapsed.ms()} ms, {(elapsed.micros() * 1000 / carts).with_commas()} ns a cart"
  )
}
