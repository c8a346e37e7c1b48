// The table that leads from a handle to its block. It's kept in the region, in pages that are
// allocated as they're needed and freed when they empty.
//
//     directory   | a page's address, or a link to the next vacant entry | ...
//     page        | tag | next | previous | number | a bit for each vacant slot | slot | ...
//     slot        | block | serial |
//
// If no gap would hold a page, it's split into short chunks. Its head has links in place of slots,
// and each row is allocated when its first slot is needed. The rows are freed with their page.
//
//     head        | tag | next | previous | number | a bit for each vacant slot | row | ...
//     row         | tag | unused | slot | ...
//
// The directory is at the start of the region, and has an entry for every whole page that could
// fit. A split page takes more room by the time it's full, so it needs no more entries. A flag in
// each entry says whether its page is split, and the code has no other way to tell.

part proofs/handles/valid, proofs/handles/lookup, proofs/handles/writes, proofs/handles/slots
part proofs/handles/rows, proofs/handles/directory, proofs/handles/heap

import ./arena { Arena, Owner, RegionSize }
import ./bits { Position, has_bit, lowest_bit, with_bit, without_lowest_bit }
import ./links { Address, is_list, last_of, links_end, nowhere }
import ./memory { item_at, long_word, same_between, same_outside, word, zeros }

const slots_per_page = 64
const slot_size = 12
const serial_offset = 4

const number_offset = links_end
const vacant_offset = 16
const slots_offset = 24
pub const page_size = slots_offset + slots_per_page * slot_size

const slots_per_row = 8
const rows_per_page = slots_per_page / slots_per_row
const link_size = 4
const row_slots_offset = 8
pub const head_size = slots_offset + rows_per_page * link_size
pub const row_size = row_slots_offset + slots_per_row * slot_size

const entry_size = 4

// A page's address is a multiple of 8, which leaves an entry's low bits for these.
const vacant_entry_flag: u32 = 1
const split_entry_flag: u32 = 2

// No two handles of a table have the same serial, and a vacant slot has 0.
pub type Handle { serial: u64, index: u32 } where serial > 0

pub Handle is Equal

pub type Handles {
  last_serial: u64 = 0,
  // The head of the list of pages that have a vacant slot.
  open_page: u32 = nowhere,
  // How many entries have been used since the table was made or cleared. The list of vacant entries
  // ends at this number, and the later ones may hold anything.
  entry_count: u32 = 0,
  vacant_entry: u32 = 0,
  // What the region holds: the two lists, each entry's page and whether it's split, each row's
  // address, and each slot's block and serial.
  open_pages: links.Members = proof_only([]),
  vacant_entries: ProofOnly<List<Int>> = proof_only([]),
  pages: ProofOnly<List<Int>> = proof_only([]),
  splits: ProofOnly<List<Bool>> = proof_only([]),
  rows: ProofOnly<List<Int>> = proof_only([]),
  targets: ProofOnly<List<Int>> = proof_only([]),
  serials: ProofOnly<List<u64>> = proof_only([]),
}

// The block that a handle leads to, or nowhere.
pub spec fn Handles.target(self, handle: Handle) -> Int {
  opaque
  if @serial_at(handle.index) == handle.serial { item_at(@targets, handle.index) } else { nowhere }
}

// How many handles lead to a block.
pub spec fn Handles.holders(self, block: Int) -> Int {
  opaque
  if block == nowhere { 0 } else { @targets.count_of(block) }
}

// A handle that's new is never one for which this was true.
pub spec fn Handles.has_given(self, handle: Handle) -> Bool { handle.serial <= @last_serial }

// Every slot that the region has is taken, so another handle needs a new page or a new row.
pub spec fn Handles.is_out_of_slots(self) -> Bool {
  opaque
  every index: Int { @slot_at(index) == nowhere or @serial_at(index) != 0 }
}

// It has 64 handles for each page that the region could hold.
pub spec fn Handles.is_full(self, region_size: Int) -> Bool {
  opaque
  every index in 0..region_size / page_size * slots_per_page { @serial_at(index) != 0 }
}

// There's room to start a split page, in one gap or in two.
pub spec fn Handles.can_split(self, arena: Arena) -> Bool {
  not @is_full(arena.region.size)
    and (arena.has_room(head_size + row_size) or arena.gaps_that_hold(row_size) >= 2)
}

pub spec fn Handles.can_add(self, arena: Arena) -> Bool {
  not @is_out_of_slots() or arena.has_room(page_size) or @can_split(arena)
}

// It's like a new table, apart from the serials that it has given.
pub spec fn Handles.is_blank(self) -> Bool {
  identical(self, Handles { last_serial: @last_serial })
}

// Nothing has changed but where this handle leads.
pub spec fn Handles.moved_only(self, before: Handles, handle: Handle, to: Int) -> Bool {
  from = before.target(handle)
  @target(handle) == to
    and (every other: Handle { other == handle or @target(other) == before.target(other) })
    and (every other: Handle { @has_given(other) or not before.has_given(other) })
    and every block: Int {
      block == nowhere
        or @holders(block) == before.holders(block) + Int(block == to) - Int(block == from)
    }
}

pub spec fn Handles.is_valid_after(self, arena: Arena, was: Arena) -> Bool {
  arena.is_valid() and @is_valid(arena) and arena.changed_only_for(was, :pages)
}

pub fn Handles.new() -> Handles { Handles {} }

pub fn directory_size(region_size: RegionSize) -> Size { region_size / page_size * entry_size }

// Returns none if every slot is taken, and there's no room for more.
pub fn Handles.add(edit self, edit arena: Arena, block: Address) -> Handle? {
  proved require arena.is_valid(), @is_valid(arena), block != nowhere
  claim @is_valid_after(arena, old arena)
  claim if result is some(handle) {
    @moved_only(old self, handle, block)
      and (old self).target(handle) == nowhere
      and not (old self).has_given(handle)
  } else {
    identical(self, old self)
      and arena.free_bytes == old arena.free_bytes
      and not @can_add(old arena)
  }

  proof arena.counts_gaps(row_size, row_size)
  if @open_page == nowhere and not @add_page(edit arena) { return none }
  spec with_page = arena
  index = @first_vacant(arena)
  proof @can_find(arena, index)
  slot = slot_of(arena, index) else try @add_row(edit arena, index)
  spec (opened, was) = (self, arena)
  proof arena.changed_twice(with_page, old arena, :pages)
  handle = @fill_slot(edit arena, index, slot, block)
  proof @stays_in_order(arena, opened)
  proof @was_added(opened, old self, was, old arena, handle, block)
  handle
}

// Returns none if the handle has been removed.
pub fn Handles.block_of(self, arena: Arena, handle: Handle) -> Address? {
  proved require arena.is_valid(), @is_valid(arena)
  claim match result {
    some(block) => block == @target(handle) and block != nowhere
    none => @target(handle) == nowhere
  }

  proof @can_look_up(arena, handle)
  region = arena.region[..]
  if handle.index / slots_per_page >= @entry_count { return none }
  slot = try slot_of(arena, handle.index)
  if region.load_le64(slot + serial_offset) != handle.serial { return none }
  region.load_le32(slot)
}

// Returns every handle that hasn't been removed.
pub fn Handles.list(self, arena: Arena) -> List<Handle> {
  proved require arena.is_valid(), @is_valid(arena)
  claim every handle: Handle { result.has(handle) == (@target(handle) != nowhere) }

  var found = List<Handle>()
  for number in 0..Int(@entry_count) {
    // The handles of all the earlier pages have been found.
    invariant @are_listed_below(found, number * slots_per_page)

    proof @can_skip(arena, found, number)
    if not @has_page(arena, u32(number)) { continue }
    for position in 0..slots_per_page {
      invariant @are_listed_below(found, number * slots_per_page + position)

      index = u32(number * slots_per_page + position)
      serial = @serial_of(arena, index)
      if serial != 0 { found.push(Handle { serial, index }) }
    }
  }

  found
}

pub fn Handles.redirect(edit self, edit arena: Arena, handle: Handle, block: Address) {
  proved require arena.is_valid(), @is_valid(arena), @target(handle) != nowhere, block != nowhere
  claim @is_valid_after(arena, old arena) and @moved_only(old self, handle, block)

  proof @can_look_up(arena, handle)
  proof @has_slot(arena, handle.index)
  slot = slot_of(arena, handle.index) else never
  arena.region.store_le32(slot, u32(block))
  @targets = proof_only(@targets.with_item_at(handle.index, block))
  proof @changed_slot(arena, old self, old arena, (old arena).region, handle.index)
  proof @was_moved(old self, old arena, handle, block)
  proof @keeps_pages_in_use(old self, handle.index)
  proof @stays_in_order(arena, old self)
}

pub fn Handles.remove(edit self, edit arena: Arena, handle: Handle) {
  proved require arena.is_valid(), @is_valid(arena), @target(handle) != nowhere
  claim @is_valid_after(arena, old arena) and @moved_only(old self, handle, nowhere)

  proof @can_look_up(arena, handle)
  number = handle.index / slots_per_page
  proof @has_entry(arena, number)
  page = page_of(arena, number)
  is_empty = @vacate_slot(edit arena, page, handle.index)
  spec (vacated, was) = (self, arena)
  proof @was_moved(old self, old arena, handle, nowhere)
  proof @keeps_pages_in_use(old self, handle.index)
  proof @stays_in_order(arena, old self)
  proof @can_tell_if_in_use(arena, number)
  if is_empty {
    proof @has_entry(arena, number)
    if is_split_entry(entry_of(arena, number)) { @remove_rows(edit arena, page, number) }
    spec without_rows = arena
    proof @has_same_handles(vacated)
    @remove_page(edit arena, page, number)
    proof {
      @has_same_handles(vacated)
      @stays_in_order(arena, vacated)
      without_rows.is_unchanged(:pages)
      without_rows.changed_twice(was, old arena, :pages)
    }
  }
}

// Removes every handle. The caller clears the arena, which takes the pages back. The serials go on
// from where they were, or an old handle would pass for the new one in its slot.
pub fn Handles.clear(edit self) {
  claim @is_blank() and every handle: Handle { @has_given(handle) == (old self).has_given(handle) }

  self = Handles { last_serial: @last_serial }
}

fn entry_of(arena: Arena, number: u32) -> u32 {
  proved require number * entry_size + entry_size <= arena.region.size <= 1 << 32
  claim result == word(arena.region, number * entry_size)

  arena.region.load_le32(number * entry_size)
}

fn is_vacant_entry(entry: u32) -> Bool { (entry & vacant_entry_flag) != 0 }
fn is_split_entry(entry: u32) -> Bool { (entry & split_entry_flag) != 0 }

// Every lookup starts with this, so it tests both flags at once.
fn is_whole_entry(entry: u32) -> Bool { (entry & (vacant_entry_flag | split_entry_flag)) == 0 }

fn page_of(arena: Arena, number: u32) -> Address {
  proved require number * entry_size + entry_size <= arena.region.size <= 1 << 32
  claim result == without_flag(word(arena.region, number * entry_size))

  entry_of(arena, number) & ~split_entry_flag
}

// Where a head keeps the address of one of its rows. Rows are numbered across all the pages.
fn link_in(head: Address, row_number: Size) -> Size {
  head + slots_offset + row_number % rows_per_page * link_size
}

// Returns none if the slot's page or its row isn't there.
inline fn slot_of(arena: Arena, index: u32) -> Size? {
  proved require can_follow(arena.region, index)
  claim (result else nowhere) == slot_found(arena.region, index) and result != nowhere

  entry = entry_of(arena, index / slots_per_page)
  if is_whole_entry(entry) {
    return Int(entry) + slots_offset + index % slots_per_page * slot_size
  }

  if is_vacant_entry(entry) { return none }
  row: Int = arena.region.load_le32(link_in(entry & ~split_entry_flag, index / slots_per_row))
  if row == nowhere { return none }
  row + row_slots_offset + index % slots_per_row * slot_size
}

fn Handles.has_page(self, arena: Arena, number: u32) -> Bool {
  proved require arena.is_valid(), @is_stored_in(arena), number < @entry_count
  claim result == (item_at(@pages, number) != nowhere) and @fits(arena)

  proof @has_entry(arena, number)
  not is_vacant_entry(entry_of(arena, number))
}

// Returns 0 if the slot is vacant, or isn't there.
fn Handles.serial_of(self, arena: Arena, index: u32) -> u64 {
  proved require arena.is_valid(), @is_stored_in(arena), index / slots_per_page < @entry_count
  claim result == @serial_at(index)

  proof @can_find(arena, index)
  slot = slot_of(arena, index) else return 0
  arena.region.load_le64(slot + serial_offset)
}

// The first vacant slot of the first open page.
inline fn Handles.first_vacant(self, arena: Arena) -> u32 {
  proved require arena.is_valid(), @is_stored_in(arena), @open_page != nowhere
  claim @is_first_vacant(result)

  proof @has_open_page(arena)
  page: Address = @open_page
  position = lowest_bit(arena.region.load_le64(page + vacant_offset))
  arena.region.load_le32(page + number_offset) * slots_per_page + u32(position)
}

// Takes the slot that `first_vacant` gave.
fn Handles.fill_slot(
  edit self,
  edit arena: Arena,
  index: u32,
  slot: Size,
  block: Address,
) -> Handle {
  proved require arena.is_valid(), @is_stored_in(arena), @is_first_vacant(index), block != nowhere
  proved require slot == @slot_at(index), slot != nowhere
  claim arena.is_valid() and @is_stored_in(arena) and arena.changed_only_for(old arena, :pages)
  claim @has_new_slot(old self, index, block, result.serial) and @keeps_last_open(old self)
  claim result.index == index and result.serial == @last_serial and @last_serial > old @last_serial

  page: Address = @open_page
  proof @has_open_page(arena)
  proof @has_slot(arena, index)
  proof @is_lowest(arena, index)
  edit region = arena.region[..]
  still_vacant = without_lowest_bit(region.load_le64(page + vacant_offset))
  if still_vacant == 0 {
    @open_pages = links.remove(edit region, edit @open_page, @open_pages, page)
  }

  spec linked = region

  @last_serial += 1
  region.store_le64(page + vacant_offset, still_vacant)
  region.store_le64(slot + serial_offset, @last_serial)
  region.store_le32(slot, u32(block))
  @targets = proof_only(@targets.with_item_at(index, block))
  @serials = proof_only(@serials.with_item_at(index, @last_serial))
  proof @changed_slot(arena, old self, old arena, linked, index)
  Handle { serial: @last_serial, index }
}

// Returns true if that leaves the page empty.
fn Handles.vacate_slot(edit self, edit arena: Arena, page: Address, index: u32) -> Bool {
  proved require arena.is_valid(), @is_stored_in(arena), @serial_at(index) != 0
  proved require page == item_at(@pages, index / slots_per_page)
  claim arena.is_valid() and @is_stored_in(arena) and arena.changed_only_for(old arena, :pages)
  claim @has_new_slot(old self, index, nowhere, 0) and @last_serial == old @last_serial
  claim result == (vacancies(arena.region, page) == u64.max_value()) and @keeps_last_open(old self)

  proof @has_slot(arena, index)
  proof @can_find(arena, index)
  proof @can_open(arena, page)
  slot = slot_of(arena, index) else never
  edit region = arena.region[..]
  position: Position = index % slots_per_page
  was_vacant = region.load_le64(page + vacant_offset)
  if was_vacant == 0 {
    @open_pages = links.push(edit region, edit @open_page, @open_pages, page)
  }

  spec linked = region

  vacant = with_bit(was_vacant, position)
  region.store_le64(page + vacant_offset, vacant)
  region.store_le64(slot + serial_offset, 0)
  @targets = proof_only(@targets.with_item_at(index, nowhere))
  @serials = proof_only(@serials.with_item_at(index, 0))
  proof @changed_slot(arena, old self, old arena, linked, index)
  vacant == u64.max_value()
}

// Returns false if there's no room for it.
fn Handles.add_page(edit self, edit arena: Arena) -> Bool {
  proved require arena.is_valid(), @is_valid(arena), @open_page == nowhere
  claim arena.is_valid() and arena.changed_only_for(old arena, :pages)
  claim if result {
    @is_stored_in(arena)
      and @is_in_order()
      and @has_slots_of(old self)
      and @open_page != nowhere
      and (arena.has_room(row_size) or every number: Int { not @lacks_row(number) })
      and every other: Int {
        item_at(@pages, other) == item_at(old @pages, other) or item_at(@pages, other) == @open_page
      }
  } else {
    identical(self, old self)
      and @is_valid(arena)
      and arena.free_bytes == old arena.free_bytes
      and not @can_add(old arena)
  }

  proof @has_no_vacancy(arena)

  // A page is only split if no gap would hold it whole.
  if arena.allocate(page_size, :pages) is some(page) {
    proof @can_add_page(arena, old arena, page)
    @start_page(edit arena, page, is_split: false)
  } else {
    head = @allocate_head(edit arena) else return false
    proof @can_add_page(arena, old arena, head)
    @start_page(edit arena, head, is_split: true)
  }

  proof @starts_in_order(arena, old self, old @vacant_entry)
  true
}

// Returns none unless the directory has an entry for the page, and there's room for its first row.
fn Handles.allocate_head(self, edit arena: Arena) -> Address? {
  proved require arena.is_valid(), @is_valid(arena), @open_page == nowhere
  claim arena.is_valid()
  claim if result is some(head) {
    has_new_chunk(arena, old arena, head, head_size)
      and arena.has_room(row_size)
      and @vacant_entry != arena.region.size / page_size
  } else {
    @is_valid_after(arena, old arena)
      and arena.free_bytes == old arena.free_bytes
      and not @can_split(old arena)
  }

  proof @has_no_vacancy(arena)
  proof arena.counts_gaps(head_size, row_size)
  if @vacant_entry == arena.region.size / page_size { return none }
  head = try arena.allocate(head_size, :pages)
  if arena.can_allocate(row_size) { return head }
  spec allocated = arena
  proof arena.counts_gaps(row_size, row_size)
  arena.free(head)
  proof arena.was_put_back(allocated, old arena, head)
  proof @is_kept(arena, old arena, :blocks)
  none
}

// Makes an empty page, or the head of a split one, out of a chunk that was just allocated.
inline fn Handles.start_page(edit self, edit arena: Arena, page: Address, is_split: Bool) {
  proved require arena.is_valid(), @has_spare(arena, page), @open_page == nowhere
  proved require arena.chunk_size(page) == size_of_page(is_split)
  proved require @vacant_entry < arena.region.size / page_size
  claim arena.is_valid() and @is_stored_in(arena) and arena.changed_only_for(old arena, :pages)
  claim arena.has_layout_of(old arena) and @has_slots_of(old self)
  claim @has_new_page(old self, old @vacant_entry, page, is_split)

  size: Size = if is_split { head_size } else { page_size }
  write_empty_page(edit arena.region, page, size, @vacant_entry)
  proof @wrote_in_spare(arena, old arena, page)
  @list_page(edit arena, page, is_split)
}

fn write_empty_page(edit region: [u8], page: Address, size: Size, number: u32) {
  proved require slots_offset <= size, page + size <= region.size <= 1 << 32
  claim is_new_page(region, page, size, number)
    and same_outside(region, old region, page + links_end, page + size)

  region.store_le32(page + number_offset, number)
  region.store_le64(page + vacant_offset, u64.max_value())

  // What a block left here could otherwise pass for a removed handle's serial, or for a row.
  region[page + slots_offset..page + size].fill(0)
}

// Gives a new page the first vacant entry, and opens it.
inline fn Handles.list_page(edit self, edit arena: Arena, page: Address, is_split: Bool) {
  proved require arena.is_valid(), @has_spare(arena, page), @open_page == nowhere
  proved require @can_list(arena, page, is_split)
  claim arena.is_valid() and @is_stored_in(arena) and arena.changed_only_for(old arena, :pages)
  claim arena.has_layout_of(old arena) and @has_slots_of(old self)
  claim @has_new_page(old self, old @vacant_entry, page, is_split)

  proof @has_vacant_entry(arena, page)
  edit region = arena.region[..]
  number = @vacant_entry
  if number == @entry_count {
    @entry_count += 1
    @vacant_entry = @entry_count
    @pages = proof_only(@pages + [Int(page)])
    @splits = proof_only(@splits + [is_split])
    @rows = proof_only(@rows + zeros(rows_per_page))
    @targets = proof_only(@targets + zeros(slots_per_page))
    @serials = proof_only(@serials + vacant_serials())
  } else {
    @vacant_entry = region.load_le32(number * entry_size) >> 1
    @vacant_entries = proof_only(@vacant_entries[1..])
    @pages = proof_only(@pages.with_item_at(number, page))
    @splits = proof_only(@splits.with_item_at(number, is_split))
  }

  @open_pages = links.push(edit region, edit @open_page, @open_pages, page)
  spec linked = region
  region.store_le32(number * entry_size, u32(page + if is_split { split_entry_flag } else { 0 }))
  proof @page_was_added(arena, old self, old arena, linked, page, is_split)
}

// Adds the row that has this slot, and returns where the slot is, or none if there's no room.
fn Handles.add_row(edit self, edit arena: Arena, index: u32) -> Size? {
  proved require arena.is_valid(), @is_stored_in(arena), @is_in_order()
  proved require @is_first_vacant(index), @slot_at(index) == nowhere
  claim (old self).is_out_of_slots() and (old self).lacks_row(index / slots_per_row)
  claim (result is not none) == (old arena).has_room(row_size)
  claim if result is some(slot) {
    arena.is_valid()
      and @is_stored_in(arena)
      and @is_in_order()
      and arena.changed_only_for(old arena, :pages)
      and @has_only_new_rows(old self, index / slots_per_page)
      and slot == @slot_at(index)
      and slot != nowhere
  } else {
    identical(self, old self) and identical(arena, old arena)
  }

  proof @needs_row(arena, index)
  row = try arena.allocate(row_size, :pages)
  spec allocated = arena
  arena.region[row + row_slots_offset..row + row_size].fill(0)
  proof @took_chunk(arena, allocated, old arena, row)
  spec started = arena
  @link_row(edit arena, index / slots_per_row, row)
  proof {
    arena.changed_twice(started, old arena, :pages)
    @row_was_added(arena, old self, started, index, row)
    @can_find(arena, index)
  }

  slot_of(arena, index)
}

inline fn Handles.remove_rows(edit self, edit arena: Arena, head: Address, number: u32) {
  proved require arena.is_valid(), @is_stored_in(arena), @is_split(number), not @is_in_use(number)
  proved require head != nowhere, head == item_at(@pages, number)
  claim arena.is_valid() and @is_stored_in(arena) and arena.changed_only_for(old arena, :pages)
  claim @has_only_new_rows(old self, number) and @has_no_rows(number, rows_per_page)

  proof @is_unused(number)
  for position in 0..rows_per_page {
    // The page's earlier rows have gone, and nothing else in the table has changed.
    invariant @has_only_new_rows(old self, number) and @has_no_rows(number, position)

    row_number = Int(number) * rows_per_page + position
    proof @has_link(arena, row_number)
    row = arena.region.load_le32(link_in(head, row_number))
    if row == nowhere { continue }
    spec (before, was) = (self, arena)
    @link_row(edit arena, row_number, nowhere)
    spec unlinked = arena
    proof @row_was_removed(arena, before, was, row_number)
    arena.free(row)
    proof @gave_chunk(arena, unlinked, row)
  }
}

// The row's slots are all vacant. It's a new one, or nowhere to take the old one out.
inline fn Handles.link_row(edit self, edit arena: Arena, row_number: Size, row: Address) {
  proved require arena.is_valid(), @has_contents(arena), @can_link(arena, row_number, row)
  claim arena.is_valid() and @has_contents(arena) and arena.changed_only_for(old arena, :pages)
  claim arena.has_layout_of(old arena) and @has_new_row(old self, row_number, row)

  proof @has_link(arena, row_number)
  head = page_of(arena, u32(row_number / rows_per_page))
  arena.region.store_le32(link_in(head, row_number), u32(row))
  @rows = proof_only(@rows.with_item_at(row_number, row))
  proof @changed_link(arena, old self, old arena, row_number, row)
}

fn Handles.remove_page(edit self, edit arena: Arena, page: Address, number: u32) {
  proved require arena.is_valid(),
    @is_stored_in(arena),
    page != nowhere,
    page == item_at(@pages, number)
  proved require not @is_in_use(number), @has_no_rows(number, rows_per_page)
  claim arena.is_valid() and @is_stored_in(arena) and arena.changed_only_for(old arena, :pages)
  claim @has_slots_of(old self) and @keeps_other_pages(old self, number)
  claim item_at(@pages, number) == nowhere and @keeps_last_open(old self)

  proof @can_tell_if_in_use(arena, number)
  @open_pages = links.remove(edit arena.region, edit @open_page, @open_pages, page)
  spec linked = arena.region
  arena.region.store_le32(number * entry_size, (@vacant_entry << 1) | vacant_entry_flag)
  @vacant_entry = number
  @vacant_entries = proof_only([Int(number)] + @vacant_entries)
  @pages = proof_only(@pages.with_item_at(number, nowhere))
  spec unlisted = arena
  proof @page_was_removed(arena, old self, old arena, linked, page)
  arena.free(page)
  proof @gave_chunk(arena, unlisted, page)
}
