// Times a replay of a supermarket's year, which reads every receipt and refunds a unit from one
// order in ten. Its argument is the number of carts.

import pricing { Receipts, Returns }
import ./supermarket

fn main() -> u8 {
  count = match Env.args() {
    [] => 5_000_000
    [word] if word.to_int() is some(number) and number > 0 => number
    else => {
      Log.line("usage: replay [CARTS]")
      return 2
    }
  }

  rules = supermarket.rules()
  carts = supermarket.carts(count)
  for _ in 0..5 {
    start = Clock.monotonic()
    receipts = rules.price_all(carts)
    priced = Clock.monotonic()
    Console.print("checksum {checksum(receipts)}")
    Log.line("priced in {priced - start}, and read in {Clock.monotonic() - priced}")
  }

  0
}

fn checksum(receipts: Receipts) -> Int {
  var hash = 0
  for at in 0..receipts.size {
    totals = receipts.totals(at)
    var sum = totals.subtotal + totals.discount + totals.tax + totals.total
    for saving in receipts.offer(at) { sum += saving.promotion + saving.amount }

    lines = receipts.lines(at)
    for line in lines { sum += line.quantity + line.discount + line.tax + line.paid }

    if at % 10 == 0 {
      var returns = Returns.new(lines)
      sum += returns.refund(0).amount
    }

    hash = hash *% 31 +% sum
  }

  hash
}
