// Times a replay of a supermarket's year, which reads every receipt and refunds a unit from one
// order in ten. Its arguments are the number of carts, and the kind of the store's multi-buys.

import pricing { Receipts, Returns }
import ./supermarket { MultiBuys }

fn main() -> u8 {
  args = Env.args()
  size = if args.get(0) is some(word) { word.to_int() } else { 5_000_000 }
  kind = if args.get(1) is some(word) { MultiBuys.from_name(word.utf8_lossy()) } else { :buy_get }
  if args.size <= 2 and size is some(count) and count > 0 and kind is some(multi_buys) {
    replay(count, multi_buys)
    return 0
  }

  Log.line("usage: replay [CARTS [buy_get | mix_buy_get | mix_for_price]]")
  2
}

fn replay(count: Size, multi_buys: MultiBuys) {
  rules = supermarket.rules(multi_buys)
  carts = supermarket.carts(count)
  for _ in 0..5 {
    start = Clock.monotonic()
    receipts = rules.price_all(carts)
    priced = Clock.monotonic()
    Console.print("checksum {checksum(receipts)}")
    Log.line("priced in {priced - start}, and read in {Clock.monotonic() - priced}")
  }
}

fn checksum(receipts: Receipts) -> Int {
  var hash = 0
  for at in 0..receipts.size {
    totals = receipts.totals(at)
    var sum = totals.subtotal + totals.discount + totals.tax + totals.total
    for saving in receipts.offer(at) { sum += saving.promotion + saving.amount }

    lines = receipts.lines(at)
    for line in lines { sum += line.quantity + line.discount + line.tax + line.paid }

    if at % 10 == 0 {
      var returns = Returns.new(lines)
      sum += returns.refund(0).amount
    }

    hash = hash *% 31 +% sum
  }

  hash
}
