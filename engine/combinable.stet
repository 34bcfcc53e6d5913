// Which of a store's promotions may be in the same offer.

// A square table, with a row and a column for each promotion.
pub data Combinable { count: Size, cells: List<Bool> }

pub inline fn Combinable.get(self, first: Int, second: Int) -> Bool {
  claim result == @allows(first, second)

  @cells[first * @count + second]
}

pub spec fn Combinable.allows(self, first: Int, second: Int) -> Bool {
  @cells.get(first * @count + second) == true
}
