// Stores rows of numbers in four bytes each, until one of them needs more.

// All the rows are in one of these lists, so a single test tells which, and checks an index too.
pub type NarrowTable<columns> { narrow: List<[u32; columns]>, wide: List<[Int; columns]> }
  claim @narrow.is_empty() or @wide.is_empty()

pub spec fn NarrowTable.size(self) -> Int { @narrow.size + @wide.size }

// It's 0 outside the table.
pub spec fn NarrowTable.cell(self, at: Int, column: Int) -> Int {
  if not (0 <= at < @size() and 0 <= column < columns) { return 0 }
  if at < @narrow.size { Int(@narrow[at][column]) } else { @wide[at - @narrow.size][column] }
}

// This table is an earlier one with one more row.
pub spec fn NarrowTable.follows(
  self,
  before: NarrowTable<columns>,
  numbers: [Int; columns],
) -> Bool {
  @size() == before.size() + 1
    and (every column, number in numbers { @cell(before.size(), column) == number })
    and every at in 0..before.size() {
      every column in 0..columns { @cell(at, column) == before.cell(at, column) }
    }
}

pub fn NarrowTable.with_room(rows: Size) -> NarrowTable<columns> {
  claim result.size() == 0

  var narrow = List<[u32; columns]>()
  narrow.reserve_exact(rows)
  NarrowTable { narrow, wide: [] }
}

pub inline fn NarrowTable.get(self, at: Size, column: Size) -> Int {
  claim at < @size() and result == @cell(at, column)

  if at < @narrow.size { @narrow[at][column] } else { @wide[at][column] }
}

pub inline fn NarrowTable.prefetch(self, at: Int) { @narrow.prefetch(at) }

pub inline fn NarrowTable.push(edit self, numbers: [Int; columns]) {
  claim @follows(old self, numbers)

  if @wide.is_empty() and numbers.all(number => 0 <= number <= 0xffff_ffff) {
    var row = [u32(0); columns]
    for column in 0..columns { row[column] = u32(numbers[column]) }
    @narrow.push(row)
  } else {
    @push_wide(numbers)
  }
}

fn NarrowTable.push_wide(edit self, numbers: [Int; columns]) {
  claim @follows(old self, numbers)

  for done, row in @narrow.take() {
    // Each row keeps its position as it moves.
    invariant @narrow.is_empty() and @wide.size == old @wide.size + done

    var widened = [0; columns]
    for column in 0..columns { widened[column] = row[column] }
    @wide.push(widened)
  }

  @wide.push(numbers)
}
