// What makes an index valid, and the lemmas about that.
part of index

// It has a table only while it has entries.
pub spec fn Index.is_valid(self, arena: Arena) -> Bool {
  @is_placed(arena) and (@count > 0 or @capacity == 0)
}

// Its table, if it has one, is the only chunk that belongs to it.
pub spec fn Index.is_placed(self, arena: Arena) -> Bool {
  opaque
  (every at: Int {
    (arena.owner(at) == :index(@kind)) == (@capacity > 0 and at == @table)
  })
    and if @capacity == 0 {
      @count == 0 and @entries.size == 0
    } else {
      arena.chunk_size(@table) == table_size(@capacity) and @is_table(arena.region)
    }
}

spec fn Index.is_table(self, region: [u8]) -> Bool {
  @is_stored_in(region)
    and @count == @capacity - @entries.count_of(0)
    and @count <= @capacity / 4 * 3
    and has_no_repeats(@entries)
    and can_be_found(@entries)
}

spec fn Index.end(self) -> Int { @table + table_size(@capacity) }

spec fn Index.is_stored_in(self, region: [u8]) -> Bool {
  @capacity.is_power_of_two()
    and @capacity >= min_capacity
    and @entries.size == @capacity
    and @end() <= region.size <= 1 << 32
    and has_entries(region, @table, @entries)
}

spec fn has_entries(region: [u8], table: Int, entries: [u64]) -> Bool {
  opaque
  every position in 0..entries.size {
    entries[position] == long_word(region, table + entries_offset + position * entry_size)
  }
}

spec fn Index.only_entries_differ(self, region: [u8], before: Index, was: [u8]) -> Bool {
  @kind == before.kind
    and @table == before.table
    and @capacity == before.capacity
    and same_outside(region, was, @table + entries_offset, @end())
}

spec fn has_no_repeats(entries: [u64]) -> Bool {
  every entry: u64 { entry == 0 or entries.count_of(entry) <= 1 }
}

spec fn home_in(capacity: Int, hash: u32) -> Int {
  opaque

  claim capacity <= 0 or 0 <= result < capacity

  if capacity > 0 { hash % capacity } else { 0 }
}

spec fn steps(start: Int, end: Int, capacity: Int) -> Int {
  if end >= start { end - start } else { end - start + capacity }
}

// A search that goes from `start` to `end` passes this position first.
spec fn is_between(position: Int, start: Int, end: Int) -> Bool {
  if start <= end { start <= position < end } else { position >= start or position < end }
}

spec fn is_passed_by(entries: [u64], position: Int, at: Int) -> Bool {
  0 <= at < entries.size
    and entries[at] != 0
    and is_between(position, home_in(entries.size, hash_in(entries[at])), at)
}

// No search meets a vacancy before it gets to its entry.
spec fn can_be_found(entries: [u64]) -> Bool {
  opaque
  every at in 0..entries.size {
    every position in 0..entries.size {
      if is_passed_by(entries, position, at) { entries[position] != 0 }
    }
  }
}

spec fn a_vacancy(entries: [u64]) -> Int {
  opaque

  claim if entries.count_of(0) > 0 { 0 <= result < entries.size and entries[result] == 0 }

  entries.find_where(entry => entry == 0) else 0
}

spec fn a_taken_position(entries: [u64]) -> Int {
  opaque

  claim if entries.count_of(0) < entries.size {
    0 <= result < entries.size and entries[result] != 0
  }

  entries.find_where(entry => entry != 0) else 0
}

spec fn vacant_entries(capacity: Int) -> [u64] { range_list(0, capacity).map(_ => u64(0)) }

proof fn has_an_entry(entries: [u64]) {
  require entries.count_of(0) < entries.size
  claim any entry: u64 { entry != 0 and entries.count_of(entry) > 0 }

  last = entries.size - 1
  if entries[last] == 0 { has_an_entry(entries[..last]) }
}

proof fn search_is_over(entries: [u64], hash: u32, position: Int) {
  require can_be_found(entries), 0 <= position < entries.size, entries[position] == 0
  claim every entry: u64 {
    if entry != 0 and entries.count_of(entry) > 0 and hash_in(entry) == hash {
      any at in 0..entries.size {
        entries[at] == entry and is_between(at, home_in(entries.size, hash), position)
      }
    }
  }
}

proof fn was_placed(entries: [u64], position: Int, entry: u64) {
  require can_be_found(entries), 0 <= position < entries.size, entries[position] == 0, entry != 0
  require every passed in 0..entries.size {
    if is_between(passed, home_in(entries.size, hash_in(entry)), position) { entries[passed] != 0 }
  }

  spec placed = entries.with_item_at(position, entry)
  claim can_be_found(placed)
  claim every other: u64 {
    placed.count_of(other) == entries.count_of(other) + Int(other == entry) - Int(other == 0)
  }
}

// Partway through a removal, the hole is still filled, and no entry before `later` needs it to be.
spec fn is_closing(entries: [u64], wanted: [u64], hole: Int, later: Int, vacancy: Int) -> Bool {
  opaque
  0 <= hole < entries.size
    and 0 <= later < entries.size
    and 0 <= vacancy < entries.size
    and entries[hole] != 0
    and entries[vacancy] == 0
    and hole != later
    and not is_between(vacancy, hole, later)
    and can_be_found(entries)
    and (every entry: u64 {
      entries.with_item_at(hole, 0).count_of(entry) == wanted.count_of(entry)
    })
    and every at in 0..entries.size {
      if is_between(at, hole, later) { not is_passed_by(entries, hole, at) }
    }
}

spec fn next_position(position: Int, capacity: Int) -> Int {
  if position + 1 == capacity { 0 } else { position + 1 }
}

proof fn keeps_closing(entries: [u64], wanted: [u64], hole: Int, later: Int, vacancy: Int) {
  require is_closing(entries, wanted, hole, later, vacancy),
    0 <= hole < entries.size,
    0 <= later < entries.size,
    entries[later] != 0

  spec next = next_position(later, entries.size)
  spec home = home_in(entries.size, hash_in(entries[later]))
  spec moved = entries.with_item_at(hole, entries[later])
  claim later != vacancy and 0 <= vacancy < entries.size
  claim if steps(home, later, entries.size) >= steps(hole, later, entries.size) {
    is_closing(moved, wanted, later, next, vacancy)
  } else {
    is_closing(entries, wanted, hole, next, vacancy)
  }
}

proof fn has_closed(entries: [u64], wanted: [u64], hole: Int, later: Int, vacancy: Int) {
  require is_closing(entries, wanted, hole, later, vacancy),
    0 <= hole < entries.size,
    0 <= later < entries.size,
    entries[later] == 0

  spec closed = entries.with_item_at(hole, 0)
  claim can_be_found(closed)
    and every entry: u64 { closed.count_of(entry) == wanted.count_of(entry) }
}

proof fn was_removed(entries: [u64], before: [u64], position: Int) {
  require 0 <= position < before.size, before[position] != 0
  require every entry: u64 {
    entries.count_of(entry) == before.with_item_at(position, 0).count_of(entry)
  }

  claim every entry: u64 {
    entries.count_of(entry)
      == before.count_of(entry) - Int(entry == before[position]) + Int(entry == 0)
  }

  claim before.count_of(0) < before.size
}

proof fn counts_one_more(entries: [u64], position: Int) {
  require 0 <= position < entries.size
  claim every entry: u64 {
    entries[..position + 1].count_of(entry)
      == entries[..position].count_of(entry) + Int(entry == entries[position])
  }

  claim entries[..position + 1].count_of(entries[position]) <= entries.count_of(entries[position])
  claim position + 1 - entries[..position + 1].count_of(0) <= entries.size - entries.count_of(0)
}

proof fn Index.is_searchable(self, arena: Arena) {
  require arena.is_valid(), @is_placed(arena)
  claim if @capacity == 0 {
    @count == 0 and @entries.size == 0
  } else {
    @is_table(arena.region) and @capacity <= 1 << 28
  }

  claim @count > 0 or @is_empty()
}

proof fn Index.stays_stored(self, region: [u8], was: [u8]) {
  require @is_stored_in(was), same_between(region, was, @table + entries_offset, @end())
  claim @is_stored_in(region)
}

proof fn Index.starts_empty(self, region: [u8]) {
  require @capacity.is_power_of_two(), @capacity >= min_capacity, @end() <= region.size <= 1 << 32
  require @count == 0, @entries == vacant_entries(@capacity)
  require every i in @table + entries_offset..@end() { region[i] == 0 }
  claim @is_table(region) and @is_empty()
}

proof fn Index.was_edited(self, arena: Arena, before: Index, was: Arena) {
  require was.is_valid(), before.is_placed(was), arena.has_layout_of(was)
  require @is_table(arena.region), @only_entries_differ(arena.region, before, was.region)
  claim arena.is_valid() and @is_placed(arena) and arena.changed_only_for(was, :index(@kind))

  arena.wrote_in(was, @table)
}

proof fn Index.was_cleared(self, arena: Arena, before: Index, was: Arena) {
  require was.is_valid(), arena.is_valid(), before.is_placed(was)
  require @kind == before.kind, @capacity == 0, @count == 0, @entries.size == 0
  require if before.capacity == 0 {
    identical(arena, was)
  } else {
    arena.changed_only(was, before.table) and arena.owner(before.table) == :nobody
  }

  claim @is_placed(arena) and arena.changed_only_for(was, :index(@kind))
}

// Making another table doesn't disturb this one.
proof fn Index.is_beside(self, region: [u8], allocated: Arena, was: Arena, table: Int) {
  require was.is_valid(), @is_placed(was), allocated.is_valid(), allocated.changed_only(was, table)
  require was.owner(table) == :nobody, allocated.owner(table) == :index(@kind)

  spec end = table + allocated.chunk_size(table)

  require same_outside(region, allocated.region, table, end)

  claim @entries.size == @capacity and (@capacity > 0 or @count == 0)
  claim if @capacity > 0 {
    @is_table(region)
      and (@end() <= table or end <= @table)
      and allocated.owner(@table) == :index(@kind)
  }

  if @capacity > 0 {
    prove allocated.keeps(was, @table)
    allocated.keeps_chunks_apart()
    @stays_stored(region, was.region)
  }
}

proof fn Index.has_replaced(
  self,
  arena: Arena,
  before: Index,
  was: Arena,
  allocated: Arena,
  filled: Arena,
) {
  require was.is_valid(), allocated.is_valid(), filled.is_valid(), arena.is_valid()
  require before.is_placed(was), @kind == before.kind, @is_table(filled.region)
  require allocated.changed_only(was, @table), was.owner(@table) == :nobody
  require allocated.owner(@table) == :index(@kind),
    allocated.chunk_size(@table) == table_size(@capacity)
  require filled.has_layout_of(allocated), filled.changed_only_for(allocated, :index(@kind))
  require if before.capacity == 0 {
    identical(arena, filled)
  } else {
    arena.changed_only(filled, before.table) and arena.owner(before.table) == :nobody
  }

  claim @is_placed(arena) and arena.changed_only_for(was, :index(@kind))

  allocated.changed_one(was, @table, :index(@kind))
  filled.changed_twice(allocated, was, :index(@kind))
  if before.capacity > 0 {
    arena.changed_one(filled, before.table, :index(@kind))
    prove arena.keeps(filled, @table)
    @stays_stored(arena.region, filled.region)
  }
}

// What the other owners do never reaches an index.
pub proof fn Index.is_kept(self, arena: Arena, was: Arena, owner: Owner) {
  require was.is_valid(),
    arena.is_valid(),
    @is_valid(was),
    arena.changed_only_for(was, owner),
    owner != :index(@kind)
  claim @is_valid(arena)

  unfold @is_placed(was)
  arena.keeps_other(was, owner, :index(@kind))
  if @capacity > 0 { prove arena.keeps(was, @table) }
}

// Its footprint is the size of the one chunk that it has, and with no entries it has none.
pub proof fn Index.is_accounted_for(self, arena: Arena) {
  require arena.is_valid(), @is_valid(arena)
  claim every at: Int {
    if arena.owner(at) == :index(@kind) { not @is_empty() }
  }

  claim (@footprint() == 0) == @is_empty()
  claim @footprint() == arena.used_by(:index(@kind))

  if @capacity > 0 { has_an_entry(@entries) }
  arena.uses_one(:index(@kind), if @capacity > 0 { @table } else { -1 })
}

// A new index for as many blocks as it can hold would have its size, and one for more is larger.
pub proof fn Index.is_grown_for(self, arena: Arena, count: BlockCount) {
  require arena.is_valid(), @is_valid(arena)
  claim @limit() <= 1 << 28 and footprint_for(@limit()) == max(@footprint(), min_footprint)
  claim if count <= @limit() {
    footprint_for(count) <= max(@footprint(), min_footprint)
  } else {
    footprint_for(count) > @footprint()
  }
}

// If no two entries have the same block, its count is the number of blocks that it has.
pub proof fn Index.counts_blocks(self, arena: Arena) {
  require arena.is_valid(), @is_valid(arena), are_for_different_blocks(@entries, arena.region.size)
  claim range_list(0, arena.region.size).sum(at => Int(@has_block(at))) == @count

  counts_listed_blocks(@entries, arena.region.size)
}

spec fn are_for_different_blocks(entries: [u64], size: Int) -> Bool {
  every one: u64 {
    if one != 0 and entries.count_of(one) > 0 {
      block_in(one) < size and every other: u64 {
        if other != 0 and entries.count_of(other) > 0 and block_in(other) == block_in(one) {
          hash_in(other) == hash_in(one)
        }
      }
    }
  }
}

spec fn lists_block(entries: [u64], block: Int) -> Bool {
  any entry: u64 {
    entry != 0 and entries.count_of(entry) > 0 and block_in(entry) == block
  }
}

proof fn counts_listed_blocks(entries: [u64], size: Int) {
  require size >= 0, has_no_repeats(entries), are_for_different_blocks(entries, size)
  claim range_list(0, size).sum(at => Int(lists_block(entries, at)))
    == entries.size - entries.count_of(0)

  if entries.size > 0 {
    last = entries[entries.size - 1]
    rest = entries[..entries.size - 1]

    counts_listed_blocks(rest, size)
    prove last == 0
      or (lists_block(entries, block_in(last)) and not lists_block(rest, block_in(last)))
    memory.sums_differ_at(
      size,
      if last == 0 { -1 } else { block_in(last) },
      at => Int(lists_block(entries, at)),
      at => Int(lists_block(rest, at)),
    )
  }
}

pub proof fn starts_valid(arena: Arena, kind: u16) {
  require every at: Int { arena.owner(at) != :index(kind) }
  claim Index.new(kind).is_valid(arena) and Index.new(kind).is_empty()
}
