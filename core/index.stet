// Finds a block by its bytes. It's a hash table with linear probing, in a chunk of the region.
//
//     table   | tag | unused | entry | entry | ...
//     entry   | block | hash |
//
// An entry has the hash, so a search only visits a block that's almost sure to match, and resizing
// visits none. The table shrinks as well as grows, since its size is held against its kind.

part proofs/index

import ./arena { Arena, Owner, is_quick_to_place }
import ./blocks
import ./links { Address, nowhere }
import ./memory { long_word, same_between, same_outside }

const entries_offset = 8
const entry_size = 8
const min_capacity = 8

// What the smallest table takes up. The claims use this, and the code works it out.
const min_footprint = 72

// How many entries are compared when one has to be given up.
const candidate_count = 8

// The first of those is from 0 to 7 places past the new block's home.
const offset_bits = 3

// A prime near 2^32 over the golden ratio. Multiplying by it spreads evenly spaced addresses over
// the product's top bits, as in Fibonacci hashing.
const golden_multiplier: u32 = 0x9e37_79b1

// A power of two, or 0 while there's no table.
type Capacity = Int where 0 <= it <= 1 << 29

// A block takes at least 16 bytes, so a region has no more than this.
pub type BlockCount = Int where 0 <= it <= 1 << 28

pub type Index {
  pub readonly kind: u16,
  table: Address = nowhere,
  capacity: Capacity = 0,
  pub readonly count: Size = 0,
  // What the table holds.
  entries: ProofOnly<List<u64>> = proof_only([]),
}

pub spec fn Index.has(self, entry: u64) -> Bool { entry != 0 and @entries.count_of(entry) > 0 }

pub spec fn Index.has_block(self, block: Int) -> Bool {
  any entry: u64 { @has(entry) and block_in(entry) == block }
}

pub spec fn Index.has_only_blocks(self, arena: Arena) -> Bool {
  every entry: u64 {
    if @has(entry) { blocks.is_block(arena, block_in(entry)) }
  }
}

// It has no table, and no gap would hold the smallest.
pub spec fn Index.cannot_start(self, arena: Arena) -> Bool {
  @footprint() == 0 and not arena.has_room(min_footprint)
}

// It's full, and no gap would hold a larger table.
pub spec fn Index.cannot_take_more(self, arena: Arena) -> Bool {
  @count == @limit() and not arena.has_room(@next_footprint())
}

// It's an eighth full or less, and some gap would hold a smaller table for its blocks.
pub spec fn Index.is_needlessly_large(self, arena: Arena) -> Bool {
  8 * @count <= @capacity
    and footprint_for(@count) < @footprint()
    and arena.has_room(footprint_for(@count))
}

// It's no larger than was planned, and only smaller for lack of room. It holds all of the blocks
// that were offered, or else it's full.
pub spec fn Index.is_filled(self, arena: Arena, offered: Int, planned: BlockCount) -> Bool {
  @footprint() <= footprint_for(planned)
    and (@count == offered or @cannot_take_more(arena) or planned <= @count < offered)
    and @count <= @limit()
}

// What it would take up if it grew.
pub spec fn Index.next_footprint(self) -> Int { footprint_after(@footprint()) }

// The next table has twice the entries, behind the same 8 bytes. With no table, it's the smallest.
spec fn footprint_after(footprint: Int) -> Int { max(2 * footprint - 8, min_footprint) }

pub spec fn are_different_blocks(addresses: [Address], arena: Arena) -> Bool {
  every at: Address {
    addresses.count_of(at) <= 1 and (not addresses.has(at) or blocks.is_block(arena, at))
  }
}

pub spec fn Index.is_empty(self) -> Bool {
  every entry: u64 { not @has(entry) }
}

pub spec fn Index.has_lost(self, before: Index, entry: u64) -> Bool {
  before.has(entry) and not @has(entry)
}

pub spec fn Index.has_lost_at_most_one(self, before: Index) -> Bool {
  every one: u64 {
    every other: u64 {
      if @has_lost(before, one) and @has_lost(before, other) { one == other }
    }
  }
}

// It's valid, and nothing outside it has changed.
pub spec fn Index.is_after(self, arena: Arena, before: Index, was: Arena) -> Bool {
  arena.is_valid()
    and @is_valid(arena)
    and @kind == before.kind
    and arena.changed_only_for(was, :index(@kind))
}

pub fn Index.new(kind: u16) -> Index { Index { kind } }

// How much of the region it takes up.
pub fn Index.footprint(self) -> Size {
  if @capacity == 0 { 0 } else { table_size(@capacity) }
}

// How much a new index takes up, once it has grown to hold this many blocks.
pub fn footprint_for(count: BlockCount) -> Size {
  // The entries take 8 bytes each, double from 8, and are at most three quarters used.
  claim result >= min_footprint and result % 8 == 0 and (result / 8 - 1).is_power_of_two()
  claim count <= result / 32 * 3 and (result == min_footprint or result / 64 * 3 < count)

  table_size(capacity_for(count))
}

// How many blocks it can hold without growing.
pub fn Index.limit(self) -> Size { limit_of(@capacity) }

pub fn Index.find(self, arena: Arena, hash: u32, content: [u8]) -> Address? {
  proved require arena.is_valid(), @is_valid(arena), @has_only_blocks(arena)
  claim if result is some(found) {
    blocks.content(arena, found) == content and @has_block(found)
  }

  // No block with this hash and these bytes is missed.
  claim if result is none {
    every entry: u64 {
      if @has(entry) and hash_in(entry) == hash {
        blocks.content(arena, block_in(entry)) != content
      }
    }
  }

  if @count == 0 { return none }
  var position = @home(hash)
  spec start = position
  spec vacancy = a_vacancy(@entries)
  loop {
    invariant every passed in 0..@capacity {
      if is_between(passed, start, position) {
        @entries[passed] != 0
          and (hash_in(@entries[passed]) != hash
            or blocks.content(arena, block_in(@entries[passed])) != content)
      }
    }

    decreases steps(position, vacancy, @capacity)

    entry = @entry(arena.region, position)
    if entry == 0 {
      proof search_is_over(@entries, hash, position)
      return none
    }

    prove @has(entry)
    block = block_in(entry)
    if hash_in(entry) == hash and blocks.bytes(arena, block) == content { return block }
    position = @after(position)
  }
}

// If the table is full and has no room to grow, the block takes the place of another. Returns false
// if that happens, or if the block is left out because there's no room for a table at all.
pub fn Index.add(edit self, edit arena: Arena, hash: u32, block: Address) -> Bool {
  proved require arena.is_valid(), @is_valid(arena), @has_only_blocks(arena), block != nowhere
  proved require every entry: u64 {
    if @has(entry) { block_in(entry) != block }
  }

  claim @is_after(arena, old self, old arena)
  claim @has_block(block) or @cannot_start(arena)
  claim every entry: u64 {
    if @has(entry) {
      (old self).has(entry) or (block_in(entry) == block and hash_in(entry) == hash)
    }
  }

  claim if result {
    @has_block(block) and every entry: u64 { not @has_lost(old self, entry) }
  } else {
    not (old arena).has_room((old self).next_footprint()) and @has_lost_at_most_one(old self)
  }

  proof @is_searchable(arena)
  is_full = @count >= @limit()
  fits = not is_full or @resize(edit arena, max(@capacity * 2, min_capacity))
  if @capacity == 0 { return false }
  spec (sized, was) = (self, arena)
  if not fits {
    position = @position_to_give_up(arena, hash, block)
    @vacate(edit arena.region, position)
  }

  @place(edit arena.region, entry_for(hash, block))
  proof @was_edited(arena, sized, was)
  fits
}

// Gives an index that has no table one for `planned` blocks, or else the largest that there's room
// for, and puts the candidates in it, each under the hash in its header. If it can't hold them all,
// it takes the most shared. Adding them one by one would need room for two tables at once.
pub fn Index.fill(
  edit self,
  edit arena: Arena,
  take candidates: List<Address>,
  planned: BlockCount,
) {
  proved require arena.is_valid(), @is_valid(arena), @is_empty()
  proved require are_different_blocks(candidates, arena)
  claim @is_after(arena, old self, old arena)
  claim every entry: u64 {
    if @has(entry) {
      (old candidates).has(block_in(entry))
        and hash_in(entry) == blocks.header(old arena, block_in(entry)).hash
    }
  }

  claim @is_filled(arena, (old candidates).size, planned)

  proof @is_accounted_for(arena)
  if candidates.is_empty() or not @start_largest(edit arena, planned) { return }
  proof blocks.are_kept(arena, old arena, :index(@kind))
  if candidates.size > @limit() {
    candidates = most_shared_first(candidates, arena)
    candidates.truncate(@limit())
  }

  prove are_different_blocks(candidates, old arena)
  for at, block in candidates {
    invariant @count == at and candidates.size <= @limit()
    invariant every entry: u64 {
      if @has(entry) {
        candidates[..at].has(block_in(entry))
          and hash_in(entry) == blocks.header(old arena, block_in(entry)).hash
      }
    }

    proof blocks.are_kept(arena, old arena, :index(@kind))
    proof blocks.is_in_bounds(arena, block)
    proof @is_searchable(arena)
    spec (placed, was) = (self, arena)
    entry = entry_for(blocks.hash(arena, block), block)
    @place(edit arena.region, entry)
    proof @was_edited(arena, placed, was)
  }
}

// Does nothing if the block isn't in the index.
pub fn Index.remove(edit self, edit arena: Arena, hash: u32, block: Address) {
  proved require arena.is_valid(), @is_valid(arena)
  proved require every entry: u64 {
    if @has(entry) and block_in(entry) == block { hash_in(entry) == hash }
  }

  claim @is_after(arena, old self, old arena)
  claim every entry: u64 {
    @has(entry) == ((old self).has(entry) and block_in(entry) != block)
  }

  if @count == 0 { return }
  position = @position_of(arena.region, hash, block) else return
  prove @has(@entries[position])
  @vacate(edit arena.region, position)
  proof @was_edited(arena, old self, old arena)
  spec vacated = arena
  if @count == 0 {
    @clear(edit arena)
  } else if @is_sparse() {
    // Blocks leave one at a time, so halving keeps up, and leaves plenty of room for them to come
    // back. If there's no gap to move to, it's left to the next removal or to `trim`.
    _ = @resize(edit arena, @capacity / 2)
  }

  proof arena.changed_twice(vacated, old arena, :index(@kind))
}

// Moves an index that had no room to shrink as it was emptied to the smallest table that holds it.
// Halving wouldn't do here. It may be many sizes too large, its kind is about to be weighed against
// it, and a gap that's too short for half of it may still hold the smallest.
pub inline fn Index.trim(edit self, edit arena: Arena) {
  proved require arena.is_valid(), @is_valid(arena)
  claim @is_after(arena, old self, old arena) and not @is_needlessly_large(arena)
  claim every entry: u64 { @has(entry) == (old self).has(entry) }
  claim if not (old self).is_needlessly_large(old arena) {
    identical(self, old self) and identical(arena, old arena)
  }

  if @is_sparse() { _ = @resize(edit arena, capacity_for(@count)) }
}

// Forgets every block, and gives the table back.
pub fn Index.clear(edit self, edit arena: Arena) {
  proved require arena.is_valid(), @is_placed(arena)
  claim @is_after(arena, old self, old arena) and @is_empty() and @footprint() == 0

  if @capacity > 0 { arena.free(@table) }
  self = Index { kind: @kind }
  proof @was_cleared(arena, old self, old arena)
}

fn Index.is_sparse(self) -> Bool { 8 * @count <= @capacity and @capacity > min_capacity }

fn table_size(capacity: Capacity) -> Size { entries_offset + capacity * entry_size }

// A table is kept at most three quarters full, so that a search soon meets a vacant entry.
fn limit_of(capacity: Capacity) -> Size {
  claim if capacity % 4 == 0 { 4 * result == 3 * capacity }

  capacity / 4 * 3
}

fn capacity_for(count: BlockCount) -> Capacity {
  claim result.is_power_of_two() and result >= min_capacity
  claim count <= limit_of(result) and (result == min_capacity or limit_of(result / 2) < count)

  var capacity = min_capacity
  while limit_of(capacity) < count {
    decreases (1 << 29) - capacity

    capacity *= 2
  }

  capacity
}

// The holders are read first. A sort that read them would need a claim that std only assumes.
fn most_shared_first(addresses: [Address], arena: Arena) -> List<Address> {
  proved require every block in addresses { blocks.is_block(arena, block) }
  claim is_permutation(result, addresses)

  var ranked = addresses.map(block => (blocks.holders(arena, block), block))
  spec unsorted = ranked
  prove unsorted.map(pair => pair.1) == addresses
  ranked.sort_by_int(pair => -Int(pair.0))
  ranked.map(pair => pair.1)
}

// No block is at address 0, so an entry of 0 is vacant.
pub fn block_in(entry: u64) -> Address { u32.wrap(entry) }
pub fn hash_in(entry: u64) -> u32 { u32(entry >> 32) }

fn entry_for(hash: u32, block: Address) -> u64 {
  claim every entry: u64 {
    (entry == result) == (block_in(entry) == block and hash_in(entry) == hash)
  }

  (u64(hash) << 32) | u64(block)
}

fn Index.home(self, hash: u32) -> Size {
  proved require @capacity.is_power_of_two()
  claim result == home_in(@capacity, hash) and result < @capacity

  Int(hash) & (@capacity - 1)
}

fn Index.after(self, position: Size) -> Size {
  proved require @capacity.is_power_of_two(), position < @capacity
  claim result == if position + 1 == @capacity { 0 } else { position + 1 }

  (position + 1) & (@capacity - 1)
}

fn Index.distance(self, start: Size, end: Size) -> Size {
  proved require @capacity.is_power_of_two(), start < @capacity, end < @capacity
  claim result == steps(start, end, @capacity)

  (end - start) & (@capacity - 1)
}

fn Index.entry(self, region: [u8], position: Size) -> u64 {
  proved require @is_stored_in(region), position < @capacity
  claim result == @entries[position]

  region.load_le64(@table + entries_offset + position * entry_size)
}

fn Index.set_entry(edit self, edit region: [u8], position: Size, entry: u64) {
  proved require @is_stored_in(region), position < @capacity
  claim @is_stored_in(region) and @only_entries_differ(region, old self, old region)
  claim @entries == (old @entries).with_item_at(position, entry) and @count == old @count

  region.store_le64(@table + entries_offset + position * entry_size, entry)
  @entries = proof_only(@entries.with_item_at(position, entry))
}

fn Index.position_of(self, region: [u8], hash: u32, block: Address) -> Size? {
  proved require @is_table(region)
  proved require every entry: u64 {
    if @has(entry) and block_in(entry) == block { hash_in(entry) == hash }
  }

  claim match result {
    some(found) => found < @capacity and @entries[found] != 0 and block_in(@entries[found]) == block
    none => every entry: u64 {
      if @has(entry) { block_in(entry) != block }
    }
  }

  var position = @home(hash)
  spec start = position
  spec vacancy = a_vacancy(@entries)
  loop {
    invariant every passed in 0..@capacity {
      if is_between(passed, start, position) {
        @entries[passed] != 0 and block_in(@entries[passed]) != block
      }
    }

    decreases steps(position, vacancy, @capacity)

    entry = @entry(region, position)
    if entry == 0 { return none }

    if block_in(entry) == block { return position }
    position = @after(position)
  }
}

// Picks the least shared of the few entries near where a block will go. Staying near keeps the
// table evenly filled. The start also depends on the block's address, which makes it less likely
// that two blocks with the same home go on replacing each other.
fn Index.position_to_give_up(self, arena: Arena, hash: u32, block: Address) -> Size {
  proved require @is_table(arena.region), @count > 0, @has_only_blocks(arena)
  claim result < @capacity and @entries[result] != 0

  offset = (u32(block) *% golden_multiplier) >> (32 - offset_bits)
  var position = @next_taken(arena.region, @home(hash +% offset))
  var least = position
  for _ in 1..candidate_count {
    position = @next_taken(arena.region, @after(position))
    if @holders_at(arena, position) < @holders_at(arena, least) { least = position }
  }

  least
}

fn Index.next_taken(self, region: [u8], start: Size) -> Size {
  proved require @is_table(region), @count > 0, start < @capacity
  claim result < @capacity and @entries[result] != 0

  var position = start
  spec taken = a_taken_position(@entries)
  while @entry(region, position) == 0 {
    decreases steps(position, taken, @capacity)

    position = @after(position)
  }

  position
}

fn Index.holders_at(self, arena: Arena, position: Size) -> u32 {
  proved require @is_stored_in(arena.region), @has_only_blocks(arena)
  proved require position < @capacity, @entries[position] != 0

  claim result == blocks.header(arena, block_in(@entries[position])).holders

  entry = @entry(arena.region, position)
  blocks.holders(arena, block_in(entry))
}

fn Index.place(edit self, edit region: [u8], entry: u64) {
  proved require @is_table(region), @count < @limit(), entry != 0, not @has(entry)
  claim @is_table(region) and @only_entries_differ(region, old self, old region)
  claim @count == old @count + 1
  claim every other: u64 { @has(other) == ((old self).has(other) or other == entry) }

  var position = @home(hash_in(entry))
  spec start = position
  spec vacancy = a_vacancy(@entries)
  while @entry(region, position) != 0 {
    // A later search for this entry will meet no vacancy on its way here.
    invariant every passed in 0..@capacity {
      if is_between(passed, start, position) { @entries[passed] != 0 }
    }

    decreases steps(position, vacancy, @capacity)

    position = @after(position)
  }

  proof was_placed(@entries, position, entry)
  @set_entry(edit region, position, entry)
  @count += 1
}

// A search ends at a vacant entry, so each later one whose search passes here has to move back.
fn Index.vacate(edit self, edit region: [u8], position: Size) {
  proved require @is_table(region), position < @capacity, @entries[position] != 0
  claim @is_table(region) and @only_entries_differ(region, old self, old region)
  claim @count == old @count - 1
  claim every other: u64 {
    @has(other) == ((old self).has(other) and other != (old @entries)[position])
  }

  spec wanted = @entries.with_item_at(position, 0)
  spec vacancy = a_vacancy(@entries)
  var hole = position, later = @after(position)
  loop {
    invariant @is_stored_in(region)
      and @only_entries_differ(region, old self, old region)
      and @count == old @count
    invariant is_closing(@entries, wanted, hole, later, vacancy)
    decreases steps(later, vacancy, @capacity)

    entry = @entry(region, later)
    if entry == 0 { break }
    proof keeps_closing(@entries, wanted, hole, later, vacancy)
    if @distance(@home(hash_in(entry)), later) >= @distance(hole, later) {
      @set_entry(edit region, hole, entry)
      hole = later
    }

    later = @after(later)
  }

  proof has_closed(@entries, wanted, hole, later, vacancy)
  @set_entry(edit region, hole, 0)
  proof was_removed(@entries, old @entries, position)
  @count -= 1
}

// Fills this empty table from another.
fn Index.place_all(edit self, edit region: [u8], source: Index) {
  proved require @is_table(region), @count == 0, @is_empty(), source.count <= @limit()
  proved require source.capacity == 0
    or (source.is_table(region) and (source.end() <= @table or @end() <= source.table))
  proved require source.entries.size == source.capacity, source.capacity > 0 or source.count == 0
  claim @is_table(region)
    and @only_entries_differ(region, old self, old region)
    and @count == source.count
  claim every entry: u64 { @has(entry) == source.has(entry) }

  for position in 0..source.capacity {
    invariant @is_table(region) and @only_entries_differ(region, old self, old region)
    invariant @count == position - source.entries[..position].count_of(0)
    invariant every entry: u64 {
      @has(entry) == (entry != 0 and source.entries[..position].count_of(entry) > 0)
    }

    proof source.stays_stored(region, old region)
    proof counts_one_more(source.entries, position)
    entry = source.entry(region, position)
    if entry != 0 { @place(edit region, entry) }
  }
}

// Makes an empty table for this many blocks, or else the largest that there's room for. Returns
// false if there's no room for any.
fn Index.start_largest(edit self, edit arena: Arena, planned: BlockCount) -> Bool {
  proved require arena.is_valid(), @is_placed(arena), @capacity == 0, @count == 0, @is_empty()
  claim arena.is_valid() and @is_placed(arena) and arena.changed_only_for(old arena, :index(@kind))
  claim @kind == old @kind and @count == 0 and @is_empty() and result == (@capacity > 0)
  claim (result and planned <= @limit()) or not arena.has_room(@next_footprint())
  claim @footprint() <= footprint_for(planned)

  var capacity = capacity_for(planned)
  loop {
    invariant identical(self, old self) and identical(arena, old arena)
    invariant capacity <= capacity_for(planned)
    invariant planned <= limit_of(capacity)
      or not arena.has_room(footprint_after(table_size(capacity)))
    decreases capacity

    if @resize(edit arena, capacity) { return true }
    if capacity == min_capacity { return false }
    capacity /= 2
  }
}

fn Index.resize(edit self, edit arena: Arena, capacity: Capacity) -> Bool {
  proved require arena.is_valid(), @is_placed(arena)
  proved require capacity.is_power_of_two(), capacity >= min_capacity, @count <= limit_of(capacity)
  claim result == (old arena).has_room(table_size(capacity))
  claim if old @capacity == 0 { arena.has_no_more_room(old arena) }
  claim if result {
    arena.is_valid()
      and @is_placed(arena)
      and arena.changed_only_for(old arena, :index(@kind))
      and @kind == old @kind
      and @capacity == capacity
      and @count == old @count
      and every entry: u64 { @has(entry) == (old self).has(entry) }
  } else {
    identical(self, old self) and identical(arena, old arena)
  }

  // A call may try this and fail each time, and still succeed, so failing has to be quick.
  prove is_quick_to_place(table_size(capacity))
  table = arena.allocate(table_size(capacity), :index(@kind)) else return false
  spec allocated = arena
  arena.region[table + entries_offset..table + table_size(capacity)].fill(0)
  var resized = Index {
    kind: @kind,
    table,
    capacity,
    entries: proof_only(vacant_entries(capacity)),
  }

  proof resized.starts_empty(arena.region)
  proof @is_beside(arena.region, allocated, old arena, table)
  resized.place_all(edit arena.region, self)
  spec filled = arena
  proof arena.wrote_in(allocated, table)
  if @capacity > 0 { arena.free(@table) }
  proof resized.has_replaced(arena, self, old arena, allocated, filled)
  self = resized
  true
}
