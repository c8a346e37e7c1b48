// Finds a block by its bytes. It's a hash table with linear probing, in a chunk of the region.
//
//     table   | tag | unused | entry | entry | ...
//     entry   | block | hash |
//
// An entry has the hash, so a search only visits a block that's almost sure to match, and resizing
// visits none. The table shrinks as well as grows, since its size is held against its kind.
import ./arena { Arena }
import ./blocks
import ./links { Address, nowhere }

const entries_offset = 8
const entry_size = 8
const min_capacity = 8

// A power of two, or 0 while there's no table.
type Capacity = Int where 0 <= it <= 1 << 29

pub type Index { table: Address = nowhere, capacity: Capacity = 0, count: Size = 0 }

pub fn Index.new() -> Index { Index {} }

// How much of the region it takes up.
pub fn Index.footprint(self) -> Size {
  if @capacity == 0 { 0 } else { table_size(@capacity) }
}

pub fn Index.find(self, arena: Arena, hash: u32, content: [u8]) -> Address? {
  claim if result is some(found) { blocks.bytes(arena, found) == content }

  if @count == 0 { return none }
  var position = @home(hash)
  loop {
    entry = @entry(arena.region, position)
    if entry == 0 { return none }
    block = block_in(entry)
    if hash_in(entry) == hash and blocks.bytes(arena, block) == content { return block }
    position = @after(position)
  }
}

// Returns false if the table is full, and the region has no room for a larger one.
pub fn Index.add(edit self, edit arena: Arena, hash: u32, block: Address) -> Bool {
  is_full = @count >= @capacity / 4 * 3
  if is_full and not @resize(edit arena, max(@capacity * 2, min_capacity)) { return false }
  @place(edit arena.region, (u64(hash) << 32) | u64(block))
  true
}

// Does nothing if the block isn't in the index.
pub fn Index.remove(edit self, edit arena: Arena, hash: u32, block: Address) {
  if @count == 0 { return }
  var position = @home(hash)
  loop {
    entry = @entry(arena.region, position)
    if entry == 0 { return }
    if block_in(entry) == block { break }
    position = @after(position)
  }

  @vacate(edit arena.region, position)
  if @count == 0 {
    @clear(edit arena)
  } else if @count <= @capacity / 8 and @capacity > min_capacity {
    // If there's no room to move to, the next removal tries again.
    _ = @resize(edit arena, @capacity / 2)
  }
}

// Forgets every block, and gives the table back.
pub fn Index.clear(edit self, edit arena: Arena) {
  if @capacity > 0 { arena.free(@table) }
  self = Index {}
}

fn table_size(capacity: Capacity) -> Size { entries_offset + capacity * entry_size }

// No block is at address 0, so an entry of 0 is vacant.
fn block_in(entry: u64) -> Address { u32.wrap(entry) }
fn hash_in(entry: u64) -> u32 { u32(entry >> 32) }

fn Index.home(self, hash: u32) -> Int { Int(hash) & (@capacity - 1) }
fn Index.after(self, position: Int) -> Int { (position + 1) & (@capacity - 1) }
fn Index.distance(self, start: Int, end: Int) -> Int { (end - start) & (@capacity - 1) }

fn Index.entry(self, region: [u8], position: Int) -> u64 {
  region.load_le64(@table + entries_offset + position * entry_size)
}

fn Index.set_entry(self, edit region: [u8], position: Int, entry: u64) {
  region.store_le64(@table + entries_offset + position * entry_size, entry)
}

fn Index.place(edit self, edit region: [u8], entry: u64) {
  var position = @home(hash_in(entry))
  while @entry(region, position) != 0 { position = @after(position) }
  @set_entry(edit region, position, entry)
  @count += 1
}

// A search ends at a vacant entry, so each later one whose search passes here has to move back.
fn Index.vacate(edit self, edit region: [u8], position: Int) {
  var hole = position, later = @after(position)
  loop {
    entry = @entry(region, later)
    if entry == 0 { break }
    if @distance(@home(hash_in(entry)), later) >= @distance(hole, later) {
      @set_entry(edit region, hole, entry)
      hole = later
    }

    later = @after(later)
  }

  @set_entry(edit region, hole, 0)
  @count -= 1
}

fn Index.resize(edit self, edit arena: Arena, capacity: Capacity) -> Bool {
  table = arena.allocate(table_size(capacity), :index(0)) else return false
  arena.region[table + entries_offset..table + table_size(capacity)].fill(0)
  var resized = Index { table, capacity }
  for position in 0..@capacity {
    entry = @entry(arena.region, position)
    if entry != 0 { resized.place(edit arena.region, entry) }
  }

  @clear(edit arena)
  self = resized
  true
}
