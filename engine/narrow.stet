// Stores rows of numbers in four bytes each, until one of them needs more.

// All the rows are in one of these lists, so a single test tells which, and checks an index too.
pub type NarrowTable<columns> { narrow: List<[u32; columns]>, wide: List<[Int; columns]> }

pub fn NarrowTable.with_room(rows: Size) -> NarrowTable<columns> {
  var narrow = List<[u32; columns]>()
  narrow.reserve_exact(rows)
  NarrowTable { narrow, wide: [] }
}

pub inline fn NarrowTable.get(self, at: Size, column: Size) -> Int {
  if at < @narrow.size { @narrow[at][column] } else { @wide[at][column] }
}

pub inline fn NarrowTable.prefetch(self, at: Int) { @narrow.prefetch(at) }

pub inline fn NarrowTable.push(edit self, numbers: [Int; columns]) {
  if @wide.is_empty() and numbers.all(number => 0 <= number <= 0xffff_ffff) {
    var row = [u32(0); columns]
    for column in 0..columns { row[column] = u32(numbers[column]) }
    @narrow.push(row)
  } else {
    @push_wide(numbers)
  }
}

fn NarrowTable.push_wide(edit self, numbers: [Int; columns]) {
  for row in @narrow.take() {
    var widened = [0; columns]
    for column in 0..columns { widened[column] = row[column] }
    @wide.push(widened)
  }

  @wide.push(numbers)
}
