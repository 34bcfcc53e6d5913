// A cart's 64 tags don't fit in a lane's word, so they're held in two halves. Only this file cuts
// them up or compares them.

import ./columns { Column }
import ./rows { Lane, Words, zero_words }

pub type CartTags { low: u32, high: u32 }

pub inline fn CartTags.of(tags: u64) -> CartTags {
  CartTags { low: u32(tags & 0xffff_ffff), high: u32(tags >> 32) }
}

pub inline fn CartTags.has_all(self, wanted: CartTags) -> Bool {
  ((wanted.low & ~@low) | (wanted.high & ~@high)) == 0
}

// Some tags for each lane.
pub type TagRow { low: Words = zero_words, high: Words = zero_words }

pub inline fn TagRow.new() -> TagRow { TagRow {} }

pub inline fn TagRow.get(self, k: Lane) -> CartTags { CartTags { low: @low[k], high: @high[k] } }

pub inline fn TagRow.set(edit self, k: Lane, tags: CartTags) {
  @low[k] = tags.low
  @high[k] = tags.high
}

// Some tags for each department.
pub type TagColumn { low: Column<u32> = Column.filled(0), high: Column<u32> = Column.filled(0) }

pub fn TagColumn.new() -> TagColumn { TagColumn {} }

pub inline fn TagColumn.get(self, department: Words) -> TagRow {
  TagRow { low: @low.get(department), high: @high.get(department) }
}

pub fn TagColumn.set(edit self, department: Int, tags: CartTags) {
  @low.set(department, tags.low)
  @high.set(department, tags.high)
}
