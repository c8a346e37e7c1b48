// Words that the claims use for the region's bytes.

// The number that's stored at an address, or 0 if that's outside the region.
pub spec fn word(region: [u8], at: Int) -> Int {
  if 0 <= at <= region.size - 4 and region.size <= 1 << 32 { region.load_le32(at) } else { 0 }
}

pub spec fn long_word(region: [u8], at: Int) -> u64 {
  if 0 <= at <= region.size - 8 and region.size <= 1 << 32 { region.load_le64(at) } else { 0 }
}

pub spec fn same_between(region: [u8], before: [u8], from: Int, to: Int) -> Bool {
  region.size == before.size and every i in 0..region.size {
    if from <= i < to { region[i] == before[i] }
  }
}

pub spec fn same_outside(region: [u8], before: [u8], from: Int, to: Int) -> Bool {
  region.size == before.size and every i in 0..region.size {
    if i < from or to <= i { region[i] == before[i] }
  }
}

// The item at a position, or 0 if there's none.
pub spec fn item_at(items: [Int], position: Int) -> Int {
  if 0 <= position < items.size { items[position] } else { 0 }
}

pub spec fn zeros(size: Int) -> [Int] { range_list(0, size).map(_ => 0) }

pub proof fn sums_differ_at(size: Int, at: Int, term: fn(Int) -> Int, other: fn(Int) -> Int) {
  require size >= 0, every i in 0..size { i == at or term(i) == other(i) }
  claim range_list(0, size).sum(term) - range_list(0, size).sum(other)
    == if 0 <= at < size { term(at) - other(at) } else { 0 }

  if size > 0 { sums_differ_at(size - 1, at, term, other) }
}

pub proof fn sums_add(size: Int, one: fn(Int) -> Int, other: fn(Int) -> Int, both: fn(Int) -> Int) {
  require size >= 0, every i in 0..size { one(i) + other(i) == both(i) }
  claim range_list(0, size).sum(one) + range_list(0, size).sum(other)
    == range_list(0, size).sum(both)

  if size > 0 { sums_add(size - 1, one, other, both) }
}
