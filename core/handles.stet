// The table that leads from a handle to its block. It's kept in the region, in pages that are
// allocated as they're needed and freed when they empty.
//
//     directory   | a page's address, or a link to the next vacant entry | ...
//     page        | tag | next | previous | number | a bit for each vacant slot | slot | ...
//     slot        | block | serial |
//
// The directory is at the start of the region, and has an entry for every page that could fit.
import ./arena { Arena, RegionSize }
import ./links { Address, nowhere }

const slots_per_page = 64
const slot_size = 12
const serial_offset = 4

const number_offset = links.links_end
const vacant_offset = 16
const slots_offset = 24
const page_size = slots_offset + slots_per_page * slot_size

const entry_size = 4

// A page's address is even, so an odd entry is vacant.
const vacant_entry_flag: u32 = 1

// No two handles of a table have the same serial, and a vacant slot has 0.
pub type Handle { serial: u64, index: u32 } where serial > 0

pub Handle is Equal

pub type Handles {
  last_serial: u64 = 0,
  // The head of the list of pages that have a vacant slot.
  open_page: u32 = nowhere,
  open_pages: links.Members = proof_only([]),
  // How many entries have ever been used. The list of vacant entries ends at this number.
  entry_count: u32 = 0,
  vacant_entry: u32 = 0,
}

pub fn Handles.new() -> Handles { Handles {} }

pub fn directory_size(region_size: RegionSize) -> Size { region_size / page_size * entry_size }

// Returns none if it needs a new page, and there's no room for one.
pub fn Handles.add(edit self, edit arena: Arena, block: Address) -> Handle? {
  page: Address = if @open_page == nowhere { try @add_page(edit arena) } else { @open_page }
  edit region = arena.region[..]
  vacant = region.load_le64(page + vacant_offset)
  position = vacant.trailing_zeros()
  still_vacant = vacant & (vacant - 1)
  region.store_le64(page + vacant_offset, still_vacant)
  if still_vacant == 0 {
    @open_pages = links.remove(edit region, edit @open_page, @open_pages, page)
  }

  @last_serial += 1
  slot = slot_in(page, position)
  region.store_le32(slot, u32(block))
  region.store_le64(slot + serial_offset, @last_serial)
  number: Int = region.load_le32(page + number_offset)
  Handle { serial: @last_serial, index: u32(number * slots_per_page + position) }
}

// Returns none if the handle has been removed.
pub fn Handles.block_of(self, arena: Arena, handle: Handle) -> Address? {
  region = arena.region[..]
  if handle.index / slots_per_page >= @entry_count { return none }
  page = page_of(arena, handle)
  if (page & vacant_entry_flag) != 0 { return none }
  slot = slot_in(page, handle.index % slots_per_page)
  if region.load_le64(slot + serial_offset) != handle.serial { return none }
  region.load_le32(slot)
}

// The handle has to be one that `block_of` finds.
pub fn redirect(edit arena: Arena, handle: Handle, block: Address) {
  slot = slot_in(page_of(arena, handle), handle.index % slots_per_page)
  arena.region.store_le32(slot, u32(block))
}

// The handle has to be one that `block_of` finds.
pub fn Handles.remove(edit self, edit arena: Arena, handle: Handle) {
  page: Address = page_of(arena, handle)
  edit region = arena.region[..]
  position: Int = handle.index % slots_per_page
  region.store_le64(slot_in(page, position) + serial_offset, 0)

  was_vacant = region.load_le64(page + vacant_offset)
  vacant = was_vacant | (u64(1) << position)
  region.store_le64(page + vacant_offset, vacant)
  if was_vacant == 0 {
    @open_pages = links.push(edit region, edit @open_page, @open_pages, page)
  }

  if vacant == u64.max_value() { @remove_page(edit arena, page) }
}

fn page_of(arena: Arena, handle: Handle) -> u32 {
  arena.region.load_le32(handle.index / slots_per_page * entry_size)
}

fn slot_in(page: Address, position: Int) -> Int { page + slots_offset + position * slot_size }

fn Handles.add_page(edit self, edit arena: Arena) -> Address? {
  page = try arena.allocate(page_size, :pages)
  edit region = arena.region[..]
  number = @vacant_entry
  if number == @entry_count {
    @entry_count += 1
    @vacant_entry = @entry_count
  } else {
    @vacant_entry = region.load_le32(number * entry_size) >> 1
  }

  region.store_le32(number * entry_size, u32(page))
  region.store_le32(page + number_offset, number)
  region.store_le64(page + vacant_offset, u64.max_value())

  // What a block left here could otherwise pass for a removed handle's serial.
  region[page + slots_offset..page + page_size].fill(0)
  @open_pages = links.push(edit region, edit @open_page, @open_pages, page)
  page
}

fn Handles.remove_page(edit self, edit arena: Arena, page: Address) {
  @open_pages = links.remove(edit arena.region, edit @open_page, @open_pages, page)
  number = arena.region.load_le32(page + number_offset)
  arena.region.store_le32(number * entry_size, (@vacant_entry << 1) | vacant_entry_flag)
  @vacant_entry = number
  arena.free(page)
}
