// Which of a store's promotions may be in the same offer.

// A square table, with a row and a column for each promotion.
pub data Combinable { count: Size, cells: List<Bool> }

pub inline fn Combinable.get(self, first: Int, second: Int) -> Bool {
  claim result == @allows(first, second)

  @cells[first * @count + second]
}

pub spec fn Combinable.allows(self, first: Int, second: Int) -> Bool {
  @cells.get(first * @count + second) == true
}

// Returns the table for just the promotions at these positions.
pub fn Combinable.among(self, positions: [Size]) -> Combinable {
  var cells = List<Bool>()
  cells.reserve_exact(positions.size * positions.size)
  for first in positions {
    for second in positions { cells.push(@get(first, second)) }
  }

  Combinable { count: positions.size, cells }
}
