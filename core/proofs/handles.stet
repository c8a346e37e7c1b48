// What makes a table of handles valid, and the lemmas about that.
part of handles

// The region holds the table, and no page is kept without a handle in it. Unless this is opaque,
// the proof of `survey` gets lost in a program that imports the package.
pub spec fn Handles.is_valid(self, arena: Arena) -> Bool {
  opaque
  @is_stored_in(arena)
    and @is_in_order()
    and every number: Int { item_at(@pages, number) == nowhere or @is_in_use(number) }
}

spec fn Handles.is_in_use(self, number: Int) -> Bool {
  opaque
  any index: Int { @is_taken(index) and index / slots_per_page == number }
}

spec fn Handles.is_taken(self, index: Int) -> Bool {
  opaque
  @serial_at(index) != 0
}

spec fn Handles.serial_at(self, index: Int) -> Int {
  if 0 <= index < @serials.size { @serials[index] } else { 0 }
}

spec fn Handles.is_split(self, number: Int) -> Bool {
  0 <= number < @splits.size and @splits[number]
}

// The page or the row that has a slot, or nowhere.
spec fn Handles.chunk_of(self, index: Int) -> Int {
  number = index / slots_per_page
  if index < 0 or item_at(@pages, number) == nowhere { return nowhere }
  if @is_split(number) { item_at(@rows, index / slots_per_row) } else { item_at(@pages, number) }
}

spec fn Handles.slot_at(self, index: Int) -> Int {
  opaque
  if @chunk_of(index) == nowhere { return nowhere }
  if @is_split(index / slots_per_page) {
    @chunk_of(index) + row_slots_offset + index % slots_per_row * slot_size
  } else {
    @chunk_of(index) + slots_offset + index % slots_per_page * slot_size
  }
}

spec fn Handles.lacks_row(self, row_number: Int) -> Bool {
  row_number >= 0
    and item_at(@pages, row_number / rows_per_page) != nowhere
    and @is_split(row_number / rows_per_page)
    and item_at(@rows, row_number) == nowhere
}

// Only the last open page lacks any rows, and those are its last. So they're needed last.
spec fn Handles.is_in_order(self) -> Bool {
  opaque
  every row_number: Int {
    number = row_number / rows_per_page
    if @lacks_row(row_number) {
      item_at(@pages, number) == last_of(@open_pages)
        and every later in row_number..(number + 1) * rows_per_page {
          item_at(@rows, later) == nowhere
        }
    }
  }
}

spec fn Handles.is_stored_in(self, arena: Arena) -> Bool {
  @has_contents(arena) and @uses_all_but(arena, nowhere)
}

// It's stored, but for a chunk that it's about to use or to free.
spec fn Handles.has_spare(self, arena: Arena, chunk: Int) -> Bool {
  @has_contents(arena)
    and @uses_all_but(arena, chunk)
    and arena.owner(chunk) == :pages
    and not @uses(chunk)
}

spec fn Handles.uses(self, chunk: Int) -> Bool {
  opaque
  chunk != nowhere and (@pages.has(chunk) or @rows.has(chunk))
}

spec fn Handles.uses_all_but(self, arena: Arena, spare: Int) -> Bool {
  opaque
  every chunk: Int {
    if arena.owner(chunk) == :pages { @uses(chunk) or (chunk == spare and spare != nowhere) }
  }
}

spec fn Handles.has_contents(self, arena: Arena) -> Bool {
  opaque
  @fits(arena)
    and @has_valid_slots()
    and @has_directory(arena.region)
    and is_list(arena.region, @open_page, @open_pages)
    and @has_chunks(arena)
    and (every number: Int { @has_header(arena.region, number) })
    and every index: Int { @has_slot_in(arena.region, index) }
}

spec fn Handles.fits(self, arena: Arena) -> Bool {
  most = arena.region.size / page_size
  arena.region.size <= 1 << 32
    and @entry_count <= most
    and most * entry_size <= arena.start
    and @pages.size == @entry_count
    and @splits.size == @entry_count
    and @rows.size == @entry_count * rows_per_page
    and @targets.size == @entry_count * slots_per_page
    and @serials.size == @entry_count * slots_per_page
}

spec fn Handles.has_valid_slots(self) -> Bool {
  every index: Int {
    @serial_at(index) <= @last_serial
      and (@serial_at(index) == 0) == (item_at(@targets, index) == nowhere)
  }
}

spec fn Handles.vacant_entry_at(self, position: Int) -> Int {
  if 0 <= position < @vacant_entries.size { @vacant_entries[position] } else { @entry_count }
}

spec fn Handles.entry_for(self, number: Int) -> Int {
  item_at(@pages, number) + if @is_split(number) { Int(split_entry_flag) } else { 0 }
}

spec fn Handles.has_directory(self, region: [u8]) -> Bool {
  opaque
  @vacant_entry == @vacant_entry_at(0)
    and (every position in 0..@vacant_entries.size {
      number = @vacant_entries[position]
      0 <= number < @entry_count
        and item_at(@pages, number) == nowhere
        and word(region, number * entry_size) == @vacant_entry_at(position + 1) * 2 + 1
    })
    and (every later in 0..@vacant_entries.size {
      every position in 0..later { @vacant_entries[position] != @vacant_entries[later] }
    })
    and every number in 0..@entry_count {
      if item_at(@pages, number) == nowhere {
        @vacant_entries.has(number)
      } else {
        word(region, number * entry_size) == @entry_for(number)
      }
    }
}

// Each page and each row is a chunk of its own, and only a split page has rows.
spec fn Handles.has_chunks(self, arena: Arena) -> Bool {
  opaque
  (every number: Int {
    page = item_at(@pages, number)
    page == nowhere or is_chunk(arena, page, size_of_page(@is_split(number)))
  })
    and (every row_number: Int {
      row = item_at(@rows, row_number)
      number = row_number / rows_per_page
      row == nowhere
        or (is_chunk(arena, row, row_size)
          and item_at(@pages, number) != nowhere
          and @is_split(number))
    })
    and are_different(@pages)
    and are_different(@rows)
    and every page in @open_pages { page != nowhere and @pages.has(page) }
}

spec fn is_chunk(arena: Arena, chunk: Int, size: Int) -> Bool {
  arena.owner(chunk) == :pages and arena.chunk_size(chunk) == size
}

spec fn is_page(arena: Arena, chunk: Int) -> Bool {
  is_chunk(arena, chunk, page_size) or is_chunk(arena, chunk, head_size)
}

spec fn are_different(chunks: [Int]) -> Bool {
  every one: Int {
    every other: Int {
      one == other
        or item_at(chunks, one) == nowhere
        or item_at(chunks, one) != item_at(chunks, other)
    }
  }
}

// A head's links count as part of its header.
spec fn header_end(page: Int, is_split: Bool) -> Int {
  page + if is_split { head_size } else { slots_offset }
}

// The same, for the lemmas that range over an arena's chunks, and so have no directory to ask.
spec fn header_end_in(arena: Arena, page: Int) -> Int {
  header_end(page, arena.chunk_size(page) == head_size)
}

spec fn holds_slot(arena: Arena, chunk: Int, slot: Int) -> Bool {
  slot + slot_size <= chunk + arena.chunk_size(chunk)
    and ((is_chunk(arena, chunk, page_size) and chunk + slots_offset <= slot)
      or (is_chunk(arena, chunk, row_size) and chunk + row_slots_offset <= slot))
}

spec fn vacancies(region: [u8], page: Int) -> u64 { long_word(region, page + vacant_offset) }

spec fn link_at(head: Int, row_number: Int) -> Int {
  head + slots_offset + row_number % rows_per_page * link_size
}

spec fn Handles.has_header(self, region: [u8], number: Int) -> Bool {
  opaque
  page = item_at(@pages, number)
  page == nowhere
    or (word(region, page + number_offset) == number
      and @open_pages.has(page) == (vacancies(region, page) != 0)
      and @has_bits(vacancies(region, page), number)
      and (not @is_split(number) or @has_links(region, page, number)))
}

spec fn Handles.has_bits(self, vacant: u64, number: Int) -> Bool {
  opaque
  every position in 0..slots_per_page {
    has_bit(vacant, position) == (@serial_at(number * slots_per_page + position) == 0)
  }
}

spec fn Handles.has_links(self, region: [u8], head: Int, number: Int) -> Bool {
  opaque
  every position in 0..rows_per_page {
    word(region, head + slots_offset + position * link_size)
      == item_at(@rows, number * rows_per_page + position)
  }
}

spec fn Handles.has_slot_in(self, region: [u8], index: Int) -> Bool {
  opaque
  slot = @slot_at(index)
  if slot == nowhere { return @serial_at(index) == 0 }
  long_word(region, slot + serial_offset) == @serial_at(index)
    and (@serial_at(index) == 0 or word(region, slot) == item_at(@targets, index))
}

spec fn vacant_serials() -> [u64] { range_list(0, slots_per_page).map(_ => u64(0)) }

spec fn is_zeroed(region: [u8], from: Int, to: Int) -> Bool {
  every i in 0..region.size {
    if from <= i < to { region[i] == 0 }
  }
}

spec fn is_new_page(region: [u8], page: Int, size: Int, number: Int) -> Bool {
  word(region, page + number_offset) == number
    and vacancies(region, page) == u64.max_value()
    and is_zeroed(region, page + slots_offset, page + size)
}

spec fn has_new_chunk(arena: Arena, was: Arena, chunk: Int, size: Int) -> Bool {
  arena.changed_only(was, chunk) and was.owner(chunk) == :nobody and is_chunk(arena, chunk, size)
}

spec fn Handles.has_slots_of(self, before: Handles) -> Bool {
  @last_serial == before.last_serial
    and (every index: Int {
      @serial_at(index) == before.serial_at(index)
        and item_at(@targets, index) == item_at(before.targets, index)
    })
    and every block: Int {
      block == nowhere or @targets.count_of(block) == before.targets.count_of(block)
    }
}

// Apart from the list of open pages, it's `before` with one slot changed.
spec fn Handles.has_new_slot(self, before: Handles, index: Int, block: Int, serial: u64) -> Bool {
  0 <= index < before.targets.size
    and index < before.serials.size
    and @targets == before.targets.with_item_at(index, block)
    and @serials == before.serials.with_item_at(index, serial)
    and @pages == before.pages
    and @splits == before.splits
    and @rows == before.rows
    and @vacant_entries == before.vacant_entries
    and @vacant_entry == before.vacant_entry
    and @entry_count == before.entry_count
}

spec fn Handles.keeps_other_pages(self, before: Handles, number: Int) -> Bool {
  (every other: Int {
    other == number
      or (item_at(@pages, other) == item_at(before.pages, other)
        and @is_split(other) == before.is_split(other))
  })
    and every row_number: Int {
      row_number / rows_per_page == number
        or item_at(@rows, row_number) == item_at(before.rows, row_number)
    }
}

spec fn Handles.keeps_last_open(self, before: Handles) -> Bool {
  last = last_of(before.open_pages)
  last == nowhere or not @open_pages.has(last) or last_of(@open_pages) == last
}

spec fn Handles.has_no_rows(self, number: Int, count: Int) -> Bool {
  every row_number in number * rows_per_page..number * rows_per_page + count {
    item_at(@rows, row_number) == nowhere
  }
}

spec fn Handles.is_vacant_between(self, from: Int, to: Int) -> Bool {
  every index in from..to { @serial_at(index) == 0 }
}

spec fn Handles.is_first_vacant(self, index: Int) -> Bool {
  index >= 0
    and @open_page != nowhere
    and item_at(@pages, index / slots_per_page) == @open_page
    and @serial_at(index) == 0
    and every earlier in index / slots_per_page * slots_per_page..index { @serial_at(earlier) != 0 }
}

spec fn without_flag(entry: Int) -> Int { entry - entry % 4 + entry % 2 }

// Where the directory and a head's links say that a slot is, or nowhere.
spec fn slot_found(region: [u8], index: Int) -> Int {
  entry = word(region, index / slots_per_page * entry_size)
  if entry % 2 == 1 { return nowhere }
  if entry % 4 == 0 {
    return entry + slots_offset + index % slots_per_page * slot_size
  }

  row = word(region, link_at(without_flag(entry), index / slots_per_row))
  if row == nowhere { nowhere } else { row + row_slots_offset + index % slots_per_row * slot_size }
}

spec fn can_follow(region: [u8], index: Int) -> Bool {
  at = index / slots_per_page * entry_size
  at + entry_size <= region.size <= 1 << 32
    and (word(region, at) % 4 != 2 or without_flag(word(region, at)) + head_size <= region.size)
}

proof fn Handles.has_entry(self, arena: Arena, number: Int) {
  require arena.is_valid(), @has_contents(arena), 0 <= number < @pages.size

  spec page = item_at(@pages, number)
  spec entry = word(arena.region, number * entry_size)
  spec size = size_of_page(@is_split(number))
  claim @fits(arena) and arena.start < arena.region.size and @vacant_entry <= @entry_count
  claim is_list(arena.region, @open_page, @open_pages) and @has_header(arena.region, number)
  claim @is_split(number) or @has_no_rows(number, rows_per_page)
  claim if page == nowhere {
    entry % 2 == 1
  } else {
    entry == @entry_for(number)
      and page % 8 == 0
      and arena.start <= page
      and page + size <= arena.region.size
      and is_chunk(arena, page, size)
      and word(arena.region, page) / 8 * 8 == size
      and word(arena.region, page + number_offset) == number
      and @open_pages.has(page) == (vacancies(arena.region, page) != 0)
      and @has_bits(vacancies(arena.region, page), number)
  }

  unfold @has_contents(arena)
  if page != nowhere { arena.holds(page) }
}

proof fn Handles.has_link(self, arena: Arena, row_number: Int) {
  spec number = row_number / rows_per_page
  spec head = item_at(@pages, number)

  require arena.is_valid(), @has_contents(arena), row_number >= 0
  require head != nowhere, @is_split(number)

  spec row = item_at(@rows, row_number)
  claim @fits(arena) and arena.start <= head and head + head_size <= arena.region.size
  claim head == without_flag(word(arena.region, number * entry_size))
  claim word(arena.region, link_at(head, row_number)) == row
  claim row == nowhere or is_chunk(arena, row, row_size)

  @has_entry(arena, number)
}

proof fn Handles.is_placed(self, arena: Arena, index: Int) {
  require @fits(arena), @has_chunks(arena)
  claim (@slot_at(index) == nowhere) == (@chunk_of(index) == nowhere)
  claim @slot_at(index) == nowhere
    or (holds_slot(arena, @chunk_of(index), @slot_at(index)) and @uses(@chunk_of(index)))
}

proof fn Handles.slots_are_apart(self, arena: Arena, one: Int, other: Int) {
  require arena.is_valid(), @fits(arena), @has_chunks(arena), one != other
  require @slot_at(one) != nowhere, @slot_at(other) != nowhere
  claim @slot_at(one) + slot_size <= @slot_at(other) or @slot_at(other) + slot_size <= @slot_at(one)

  if @chunk_of(one) != @chunk_of(other) { arena.keeps_chunks_apart() }
}

proof fn Handles.has_slot(self, arena: Arena, index: Int) {
  require arena.is_valid(), @has_contents(arena), 0 <= index < @serials.size

  spec page = item_at(@pages, index / slots_per_page)
  spec slot = @slot_at(index)
  claim @fits(arena) and is_list(arena.region, @open_page, @open_pages)
  claim (@serial_at(index) == 0) == (item_at(@targets, index) == nowhere)
  claim if slot == nowhere {
    @serial_at(index) == 0
  } else {
    page != nowhere
      and 0 < slot <= arena.region.size - slot_size
      and (slot + slot_size <= page or page + slots_offset <= slot)
      and long_word(arena.region, slot + serial_offset) == @serial_at(index)
      and (@serial_at(index) == 0 or word(arena.region, slot) == item_at(@targets, index))
  }

  claim if page != nowhere {
    0 < page <= arena.region.size - head_size
      and @open_pages.has(page) == (vacancies(arena.region, page) != 0)
      and has_bit(vacancies(arena.region, page), index % slots_per_page) == (@serial_at(index) == 0)
  }

  prove @fits(arena) and @has_valid_slots() and @has_chunks(arena)
  prove @has_slot_in(arena.region, index)
  @has_entry(arena, index / slots_per_page)
  if slot != nowhere {
    arena.holds(@chunk_of(index))
    arena.keeps_chunks_apart()
  }
}

// `slot_of` finds the slot, which has what the table says it has.
proof fn Handles.can_find(self, arena: Arena, index: Int) {
  require arena.is_valid(), @has_contents(arena), 0 <= index, index / slots_per_page < @pages.size

  spec slot = @slot_at(index)
  claim can_follow(arena.region, index) and slot_found(arena.region, index) == slot
  claim (@serial_at(index) == 0) == (item_at(@targets, index) == nowhere)
  claim if slot == nowhere {
    @serial_at(index) == 0
  } else {
    0 < slot <= arena.region.size - slot_size
      and item_at(@pages, index / slots_per_page) != nowhere
      and long_word(arena.region, slot + serial_offset) == @serial_at(index)
      and (@serial_at(index) == 0 or word(arena.region, slot) == item_at(@targets, index))
  }

  spec number = index / slots_per_page
  @has_entry(arena, number)
  @has_slot(arena, index)
}

proof fn Handles.can_look_up(self, arena: Arena, handle: Handle) {
  require arena.is_valid(), @has_contents(arena)

  spec slot = @slot_at(handle.index)
  claim @fits(arena)
  claim if handle.index / slots_per_page >= @entry_count {
    @target(handle) == nowhere
  } else {
    can_follow(arena.region, handle.index)
      and slot_found(arena.region, handle.index) == slot
      and (slot == nowhere or 0 < slot <= arena.region.size - slot_size)
      and if slot != nowhere and long_word(arena.region, slot + serial_offset) == handle.serial {
        @target(handle) == word(arena.region, slot)
          and @target(handle) != nowhere
          and @serial_at(handle.index) == handle.serial
          and item_at(@pages, handle.index / slots_per_page) != nowhere
      } else {
        @target(handle) == nowhere
      }
  }

  if handle.index / slots_per_page < @entry_count { @can_find(arena, handle.index) }
}

proof fn Handles.has_open_page(self, arena: Arena) {
  require arena.is_valid(), @has_contents(arena), @open_page != nowhere

  spec number = word(arena.region, @open_page + number_offset)
  spec vacant = vacancies(arena.region, @open_page)
  claim @fits(arena) and @open_page + head_size <= arena.region.size and @open_pages.has(@open_page)
  claim number < @entry_count and item_at(@pages, number) == @open_page and vacant != 0
  claim every index in number * slots_per_page..(number + 1) * slots_per_page {
    has_bit(vacant, index - number * slots_per_page) == (@serial_at(index) == 0)
  }

  @has_entry(arena, @pages.find_where(page => page == @open_page) else never)
}

proof fn Handles.is_lowest(self, arena: Arena, index: Int) {
  require arena.is_valid(), @has_contents(arena), @is_first_vacant(index)

  spec vacant = vacancies(arena.region, @open_page)
  claim vacant != 0 and lowest_bit(vacant) == index % slots_per_page

  @has_open_page(arena)
}

proof fn Handles.can_open(self, arena: Arena, page: Int) {
  require arena.is_valid(), @has_contents(arena), @pages.has(page), page != nowhere
  claim every other in @open_pages { other == page or links.are_apart(other, page) }

  @uses_pages(arena)
  arena.keeps_chunks_apart()
}

proof fn Handles.uses_pages(self, arena: Arena) {
  require @has_contents(arena)
  claim every page in @open_pages { is_page(arena, page) and @uses(page) }
  claim every page in @pages { page == nowhere or (is_page(arena, page) and @uses(page)) }
  claim every row in @rows {
    row == nowhere or (is_chunk(arena, row, row_size) and @uses(row))
  }

  claim every chunk: Int {
    if @uses(chunk) { arena.owner(chunk) == :pages }
  }

  prove @has_chunks(arena)
}

proof fn Handles.header_is_kept(self, region: [u8], before: Handles, was: [u8], number: Int) {
  spec page = item_at(before.pages, number)

  require before.has_header(was, number), item_at(@pages, number) == page
  require @is_split(number) == before.is_split(number)
  require every index in number * slots_per_page..(number + 1) * slots_per_page {
    @serial_at(index) == before.serial_at(index)
  }

  require every row_number in number * rows_per_page..(number + 1) * rows_per_page {
    item_at(@rows, row_number) == item_at(before.rows, row_number)
  }

  require page == nowhere
    or (same_between(region, was, page + links_end, header_end(page, @is_split(number)))
      and @open_pages.has(page) == before.open_pages.has(page))

  claim @has_header(region, number)
}

proof fn Handles.directory_is_kept(self, region: [u8], before: Handles, was: [u8]) {
  require before.has_directory(was), same_between(region, was, 0, @entry_count * entry_size)
  require @pages == before.pages, @splits == before.splits, @vacant_entries == before.vacant_entries
  require @vacant_entry == before.vacant_entry, @entry_count == before.entry_count
  claim @has_directory(region)
}

// Nothing matters but the reserved bytes and the chunks that it uses.
proof fn Handles.keeps_contents(self, arena: Arena, was: Arena) {
  require was.is_valid(), @has_contents(was), arena.has_shape_of(was), arena.keeps_reserved(was)
  require every chunk: Int {
    if @uses(chunk) { arena.keeps(was, chunk) }
  }

  claim @has_contents(arena)

  unfold arena.keeps_reserved(was)
  @uses_pages(was)
  prove every page in @open_pages {
    same_between(arena.region, was.region, page + links.next_offset, page + links_end)
  }

  links.list_is_kept(arena.region, was.region, @open_page, @open_pages)
  @keeps_chunks(arena, was)
  prove every number: Int { @has_header(arena.region, number) } by {
    @header_is_kept(arena.region, self, was.region, number)
  }

  prove every index: Int { @has_slot_in(arena.region, index) } by {
    @is_placed(was, index)
    if @slot_at(index) != nowhere { unfold arena.keeps(was, @chunk_of(index)) }
  }
}

proof fn Handles.keeps_chunks(self, arena: Arena, was: Arena) {
  require @has_chunks(was),
    every chunk: Int {
      if @uses(chunk) { arena.keeps(was, chunk) }
    }

  claim @has_chunks(arena)
}

proof fn Handles.ignores(self, arena: Arena, was: Arena, chunk: Int) {
  require was.is_valid(), @has_contents(was), arena.changed_only(was, chunk), not @uses(chunk)
  claim @has_contents(arena)

  @uses_pages(was)
  @keeps_contents(arena, was)
}

// A chunk has been allocated and written to, but isn't in the table yet.
proof fn Handles.took_chunk(self, arena: Arena, allocated: Arena, was: Arena, chunk: Int) {
  spec size = allocated.chunk_size(chunk)

  require was.is_valid(), @is_stored_in(was), allocated.is_valid()
  require has_new_chunk(allocated, was, chunk, size), arena.has_layout_of(allocated)
  require same_outside(arena.region, allocated.region, chunk + 4, chunk + size)

  claim arena.is_valid() and @has_spare(arena, chunk) and arena.changed_only_for(was, :pages)

  @uses_pages(was)
  allocated.holds(chunk)
  @ignores(allocated, was, chunk)
  arena.wrote_in(allocated, chunk)
  allocated.changed_one(was, chunk, :pages)
}

proof fn Handles.wrote_in_spare(self, arena: Arena, was: Arena, chunk: Int) {
  require was.is_valid(), @has_spare(was, chunk), arena.has_layout_of(was)
  require same_outside(arena.region, was.region, chunk + 4, chunk + was.chunk_size(chunk))
  claim arena.is_valid() and @has_spare(arena, chunk) and arena.changed_only_for(was, :pages)

  arena.wrote_in(was, chunk)
  @ignores(arena, was, chunk)
}

proof fn Handles.gave_chunk(self, arena: Arena, was: Arena, chunk: Int) {
  require was.is_valid(), @has_spare(was, chunk), arena.is_valid()
  require arena.changed_only(was, chunk), arena.owner(chunk) == :nobody
  claim @is_stored_in(arena) and arena.changed_only_for(was, :pages)

  @ignores(arena, was, chunk)
}

// Since it was relinked, nothing was written but one entry of the directory, one page's header and
// one slot, if that isn't nowhere.
spec fn wrote_to_page(arena: Arena, linked: [u8], page: Int, number: Int, slot: Int) -> Bool {
  end = header_end_in(arena, page)
  arena.region.size == linked.size and every i in 0..linked.size {
    arena.region[i] == linked[i]
      or page + links_end <= i < end
      or number * entry_size <= i < (number + 1) * entry_size
      or (slot != nowhere and slot <= i < slot + slot_size)
  }
}

spec fn keeps_headers(region: [u8], was: Arena, page: Int) -> Bool {
  every other: Int {
    end = header_end_in(was, other)
    if is_page(was, other) and other != page {
      same_between(region, was.region, other + links_end, end)
    }
  }
}

spec fn keeps_slots(region: [u8], was: Arena, slot: Int) -> Bool {
  every chunk: Int {
    every other: Int {
      is_apart = slot == nowhere or other + slot_size <= slot or slot + slot_size <= other
      if holds_slot(was, chunk, other) and is_apart {
        same_between(region, was.region, other, other + slot_size)
      }
    }
  }
}

proof fn wrote_to_pages(
  arena: Arena,
  was: Arena,
  linked: [u8],
  open: [Int],
  page: Int,
  number: Int,
  chunk: Int,
  slot: Int,
) {
  require was.is_valid(), arena.has_layout_of(was), is_page(was, page)
  require (number + 1) * entry_size <= was.start, slot == nowhere or holds_slot(was, chunk, slot)
  require every other in open { is_page(was, other) }
  require links.only_links_differ(linked, was.region, open),
    wrote_to_page(arena, linked, page, number, slot)
  claim arena.is_valid() and arena.changed_only_for(was, :pages)
  claim keeps_headers(arena.region, was, page) and keeps_slots(arena.region, was, slot)
  claim every other in open {
    same_between(arena.region, linked, other + links.next_offset, other + links_end)
  }

  claim same_between(linked, was.region, 0, was.start)
  claim same_between(linked, was.region, page + links_end, header_end_in(was, page))
  claim same_between(arena.region, was.region, 0, number * entry_size)
  claim same_between(arena.region, was.region, (number + 1) * entry_size, was.start)

  was.keeps_chunks_apart()

  arena.wrote_in_pages(was)
}

// All that one entry's change leaves alone is still stored.
proof fn Handles.changed_entry(
  self,
  arena: Arena,
  before: Handles,
  was: Arena,
  number: Int,
  page: Int,
) {
  require was.is_valid(), before.has_contents(was), arena.has_layout_of(was)
  require @fits(was), @has_valid_slots(), @has_directory(arena.region), @has_chunks(was)
  require is_list(arena.region, @open_page, @open_pages), @has_header(arena.region, number)
  require every index: Int { @has_slot_in(arena.region, index) }
  require @keeps_other_pages(before, number), keeps_headers(arena.region, was, page)
  require every index: Int {
    index / slots_per_page == number or @serial_at(index) == before.serial_at(index)
  }

  require every other: Int {
    other == page or @open_pages.has(other) == before.open_pages.has(other)
  }

  require page != nowhere, page == item_at(@pages, number) or page == item_at(before.pages, number)
  claim @has_contents(arena)

  prove @has_chunks(arena)
  prove every other: Int { @has_header(arena.region, other) } by {
    if other != number and item_at(@pages, other) != nowhere {
      @header_is_kept(arena.region, before, was.region, other)
    }
  }
}

// One page's slots have come, gone or stayed, and all that have come are zeros.
proof fn Handles.changed_places(self, region: [u8], before: Handles, was: Arena, number: Int) {
  require before.has_contents(was), @fits(was), @has_chunks(was), keeps_slots(region, was, nowhere)
  require @has_slots_of(before), @keeps_other_pages(before, number), number >= 0
  require every index in number * slots_per_page..(number + 1) * slots_per_page {
    slot = @slot_at(index)
    slot == before.slot_at(index)
      or (@serial_at(index) == 0
        and (slot == nowhere or is_zeroed(was.region, slot, slot + slot_size)))
  }

  claim every index: Int { @has_slot_in(region, index) } by {
    spec slot = @slot_at(index)
    @is_placed(was, index)
    prove slot == nowhere or same_between(region, was.region, slot, slot + slot_size)
    if index < 0 or index / slots_per_page != number {
      unfold before.slot_at(index)
      prove slot == before.slot_at(index)
    }
  }
}

proof fn Handles.changed_slot(
  self,
  arena: Arena,
  before: Handles,
  was: Arena,
  linked: [u8],
  index: Int,
) {
  spec number = index / slots_per_page
  spec position = index % slots_per_page
  spec page = item_at(before.pages, number)
  spec slot = before.slot_at(index)
  spec serial = @serial_at(index)

  require was.is_valid(), before.is_stored_in(was), arena.has_layout_of(was), slot != nowhere
  require 0 <= index < @serials.size,
    @has_new_slot(before, index, item_at(@targets, index), @serials[index])
  require before.last_serial <= @last_serial,
    serial <= @last_serial,
    (serial == 0) == (item_at(@targets, index) == nowhere)
  require is_list(linked, @open_page, @open_pages),
    links.only_links_differ(linked, was.region, @open_pages)
  require every other: Int {
    other == page or @open_pages.has(other) == before.open_pages.has(other)
  }

  require @open_pages.has(page) == (vacancies(arena.region, page) != 0)
  require every i in 0..linked.size {
    arena.region[i] == linked[i]
      or slot <= i < slot + slot_size
      or page + vacant_offset <= i < page + slots_offset
  }

  require every other in 0..slots_per_page {
    has_bit(vacancies(arena.region, page), other)
      == if other == position { serial == 0 } else { has_bit(vacancies(was.region, page), other) }
  }

  require long_word(arena.region, slot + serial_offset) == serial,
    serial == 0 or word(arena.region, slot) == item_at(@targets, index)

  claim arena.is_valid() and @is_stored_in(arena) and arena.changed_only_for(was, :pages)

  before.has_entry(was, number)
  before.uses_pages(was)
  @keeps_places(arena, before, was, page)
  wrote_to_pages(arena, was, linked, @open_pages, page, number, before.chunk_of(index), slot)
  links.list_is_kept(arena.region, linked, @open_page, @open_pages)
  slot_spares_header(was, page, before.chunk_of(index), slot)
  @directory_is_kept(arena.region, before, was.region)
  @changed_bit(arena.region, before, was.region, index)
  @changed_one_slot(arena.region, before, was, index)
  @changed_entry(arena, before, was, number, page)
}

proof fn slot_spares_header(arena: Arena, page: Int, chunk: Int, slot: Int) {
  require arena.is_valid(), is_page(arena, page), holds_slot(arena, chunk, slot)
  claim arena.start <= slot
  claim slot + slot_size <= page or header_end_in(arena, page) <= slot
}

proof fn Handles.keeps_places(self, arena: Arena, before: Handles, was: Arena, page: Int) {
  require before.has_chunks(was), before.uses_all_but(was, nowhere), arena.has_layout_of(was)
  require @pages == before.pages, @splits == before.splits, @rows == before.rows
  require page != nowhere,
    @pages.has(page),
    every other in @open_pages { other == page or before.open_pages.has(other) }

  claim @has_chunks(was) and @uses_all_but(arena, nowhere)
  claim every index: Int { @slot_at(index) == before.slot_at(index) }
}

proof fn Handles.changed_bit(self, region: [u8], before: Handles, was: [u8], index: Int) {
  spec number = index / slots_per_page
  spec page = item_at(before.pages, number)

  require index >= 0, before.has_header(was, number), page != nowhere
  require @pages == before.pages, @splits == before.splits, @rows == before.rows
  require every other: Int {
    other == index or @serial_at(other) == before.serial_at(other)
  }

  require same_between(region, was, page + number_offset, page + vacant_offset)
  require same_between(region, was, page + slots_offset, header_end(page, @is_split(number)))
  require every other in 0..slots_per_page {
    has_bit(vacancies(region, page), other)
      == if other == index % slots_per_page {
        @serial_at(index) == 0
      } else {
        has_bit(vacancies(was, page), other)
      }
  }

  require @open_pages.has(page) == (vacancies(region, page) != 0)

  claim @has_header(region, number)
}

proof fn Handles.changed_one_slot(self, region: [u8], before: Handles, was: Arena, index: Int) {
  require was.is_valid(), before.has_contents(was), before.slot_at(index) != nowhere
  require keeps_slots(region, was, before.slot_at(index)), @has_slot_in(region, index)
  require every other: Int {
    other == index
      or (@slot_at(other) == before.slot_at(other)
        and @serial_at(other) == before.serial_at(other)
        and item_at(@targets, other) == item_at(before.targets, other))
  }

  claim every other: Int { @has_slot_in(region, other) } by {
    if other != index {
      prove before.has_chunks(was) and before.has_slot_in(was.region, other)
      before.is_placed(was, other)
      if before.slot_at(other) != nowhere { before.slots_are_apart(was, index, other) }
    }
  }
}

spec fn Handles.can_link(self, arena: Arena, row_number: Int, row: Int) -> Bool {
  number = row_number / rows_per_page
  item_at(@pages, number) != nowhere
    and @is_split(number)
    and @is_vacant_between(row_number * slots_per_row, (row_number + 1) * slots_per_row)
    and (row == nowhere
      or (is_chunk(arena, row, row_size)
        and not @uses(row)
        and is_zeroed(arena.region, row + row_slots_offset, row + row_size)))
}

spec fn Handles.has_new_row(self, before: Handles, row_number: Int, row: Int) -> Bool {
  0 <= row_number < before.rows.size
    and @rows == before.rows.with_item_at(row_number, row)
    and identical(self, Handles { ..before, rows: @rows })
}

spec fn Handles.has_only_new_rows(self, before: Handles, number: Int) -> Bool {
  identical(self, Handles { ..before, rows: @rows }) and @keeps_other_pages(before, number)
}

proof fn Handles.changed_link(
  self,
  arena: Arena,
  before: Handles,
  was: Arena,
  row_number: Int,
  row: Int,
) {
  spec number = row_number / rows_per_page
  spec head = item_at(before.pages, number)
  spec link = link_at(head, row_number)

  require was.is_valid(), before.has_contents(was), arena.has_layout_of(was)
  require before.can_link(was, row_number, row), @has_new_row(before, row_number, row)
  require same_outside(arena.region, was.region, link, link + link_size),
    word(arena.region, link) == row

  claim arena.is_valid() and @has_contents(arena) and arena.changed_only_for(was, :pages)

  before.has_entry(was, number)
  before.uses_pages(was)
  wrote_to_pages(arena, was, was.region, @open_pages, head, number, nowhere, nowhere)
  links.list_is_kept(arena.region, was.region, @open_page, @open_pages)
  @directory_is_kept(arena.region, before, was.region)
  @row_has_chunk(was, before, row_number, row)
  @link_is_in_header(arena.region, before, was.region, row_number, row)
  @changed_places(arena.region, before, was, number)
  @changed_entry(arena, before, was, number, head)
}

proof fn Handles.row_has_chunk(self, arena: Arena, before: Handles, row_number: Int, row: Int) {
  require before.has_chunks(arena), before.can_link(arena, row_number, row)
  require @has_new_row(before, row_number, row)
  claim @has_chunks(arena) and @keeps_other_pages(before, row_number / rows_per_page)
  claim every index: Int {
    slot = @slot_at(index)
    slot == before.slot_at(index)
      or (@serial_at(index) == 0
        and (slot == nowhere or is_zeroed(arena.region, slot, slot + slot_size)))
  }
}

proof fn Handles.link_is_in_header(
  self,
  region: [u8],
  before: Handles,
  was: [u8],
  row_number: Int,
  row: Int,
) {
  spec number = row_number / rows_per_page
  spec head = item_at(before.pages, number)
  spec link = link_at(head, row_number)

  require before.has_header(was, number), head != nowhere, @is_split(number)
  require @has_new_row(before, row_number, row)
  require same_outside(region, was, link, link + link_size), word(region, link) == row

  claim @has_header(region, number)
}

// A page that lacks a row has vacant slots, so it's open.
proof fn Handles.is_open_if_short(self, arena: Arena, row_number: Int) {
  require arena.is_valid(), @has_contents(arena), @lacks_row(row_number)
  claim @open_pages.has(item_at(@pages, row_number / rows_per_page))
  claim @is_vacant_between(row_number * slots_per_row, (row_number + 1) * slots_per_row)

  prove @fits(arena)
  prove every index in row_number * slots_per_row..(row_number + 1) * slots_per_row {
    @serial_at(index) == 0
  } by {
    unfold @slot_at(index)
  }

  @has_slot(arena, row_number * slots_per_row)
}

// A page may have gone, but each one that's left is where it was, and has the same rows.
spec fn Handles.has_only_pages_of(self, before: Handles) -> Bool {
  every row_number: Int {
    number = row_number / rows_per_page
    item_at(@pages, number) == nowhere
      or (item_at(@pages, number) == item_at(before.pages, number)
        and @is_split(number) == before.is_split(number)
        and item_at(@rows, row_number) == item_at(before.rows, row_number))
  }
}

proof fn Handles.stays_in_order(self, arena: Arena, before: Handles) {
  require arena.is_valid(), @has_contents(arena), before.is_in_order(), @keeps_last_open(before)
  require @has_only_pages_of(before)
  claim @is_in_order()

  prove every row_number: Int {
    if @lacks_row(row_number) {
      before.lacks_row(row_number) and @open_pages.has(item_at(@pages, row_number / rows_per_page))
    }
  } by {
    @is_open_if_short(arena, row_number)
  }
}

// The first vacant slot only lacks its row if every other slot is taken.
proof fn Handles.needs_row(self, arena: Arena, index: Int) {
  spec row_number = index / slots_per_row

  require arena.is_valid(), @has_contents(arena), @is_in_order()
  require @is_first_vacant(index), @slot_at(index) == nowhere

  claim @is_out_of_slots() and @lacks_row(row_number)
  claim @is_vacant_between(row_number * slots_per_row, (row_number + 1) * slots_per_row)

  spec number = index / slots_per_page
  @is_placed(arena, index)
  prove row_number / rows_per_page == number and @lacks_row(row_number)
  @is_open_if_short(arena, row_number)
  prove @open_pages.size == 1
  prove are_different(@pages)
  prove every other: Int { @slot_at(other) == nowhere or @serial_at(other) != 0 } by {
    @is_placed(arena, other)
    if @slot_at(other) != nowhere {
      if other / slots_per_page == number { prove other < index } else { @has_slot(arena, other) }
    }
  }
}

proof fn Handles.row_was_added(
  self,
  arena: Arena,
  before: Handles,
  was: Arena,
  index: Int,
  row: Int,
) {
  spec row_number = index / slots_per_row

  require was.is_valid(), before.has_spare(was, row), arena.has_layout_of(was)
  require before.is_in_order(), before.is_first_vacant(index), before.lacks_row(row_number)
  require @has_new_row(before, row_number, row)

  claim @uses_all_but(arena, nowhere) and @is_in_order() and @slot_at(index) != nowhere
  claim @has_only_new_rows(before, index / slots_per_page)

  was.holds(row)
  prove every earlier in index / slots_per_page * rows_per_page..row_number {
    not before.lacks_row(earlier)
  } by {
    prove before.serial_at(earlier * slots_per_row) != 0
    if before.lacks_row(earlier) { before.is_open_if_short(was, earlier) }
  }
}

proof fn Handles.row_was_removed(self, arena: Arena, before: Handles, was: Arena, row_number: Int) {
  spec row = item_at(before.rows, row_number)

  require before.is_stored_in(was), @has_contents(arena), arena.has_layout_of(was)
  require @has_new_row(before, row_number, nowhere), row != nowhere

  claim @has_spare(arena, row)

  before.uses_pages(was)
}

// With no open page, every page is full.
proof fn Handles.has_no_vacancy(self, arena: Arena) {
  require arena.is_valid(), @has_contents(arena), @open_page == nowhere
  claim @is_out_of_slots() and @open_pages.size == 0 and @fits(arena)
  claim every row_number: Int { not @lacks_row(row_number) }
  claim if @vacant_entry == arena.region.size / page_size { @is_full(arena.region.size) }

  prove @open_pages.size == 0
  prove every index: Int {
    if index >= 0 and item_at(@pages, index / slots_per_page) != nowhere { @serial_at(index) != 0 }
  } by {
    @has_slot(arena, index)
  }

  prove every row_number: Int { not @lacks_row(row_number) } by {
    if @lacks_row(row_number) { @is_open_if_short(arena, row_number) }
  }
}

// A full page, whole or split, covers eight stretches of this size that no other does.
const stretch_size = page_size / rows_per_page

// The chunk that has one of those stretches. The last eight are of a page that's not in the table
// yet.
spec fn Handles.stretch_chunk(self, page: Int, stretch: Int) -> Int {
  number = stretch / rows_per_page
  if number == @entry_count { return page }
  if @is_split(number) { item_at(@rows, stretch) } else { item_at(@pages, number) }
}

spec fn Handles.stretch_start(self, page: Int, stretch: Int) -> Int {
  opaque
  offset = if @is_split(stretch / rows_per_page) {
    0
  } else {
    stretch % rows_per_page * stretch_size
  }

  @stretch_chunk(page, stretch) + offset
}

spec fn Handles.has_only_full_pages(self, arena: Arena, page: Int) -> Bool {
  @fits(arena)
    and @has_chunks(arena)
    and is_chunk(arena, page, page_size)
    and not @uses(page)
    and (every number in 0..@entry_count { item_at(@pages, number) != nowhere })
    and every row_number: Int { not @lacks_row(row_number) }
}

proof fn Handles.stretches_are_apart(self, arena: Arena, page: Int, one: Int, other: Int) {
  require arena.is_valid(), @has_only_full_pages(arena, page)
  require 0 <= one < other < (@entry_count + 1) * rows_per_page
  claim @stretch_start(page, one) / stretch_size != @stretch_start(page, other) / stretch_size

  if @stretch_chunk(page, one) != @stretch_chunk(page, other) { arena.keeps_chunks_apart() }
}

// So the directory has an entry for a whole page whenever the region has room for one.
proof fn Handles.has_spare_entry(self, arena: Arena, page: Int) {
  require arena.is_valid(), @has_only_full_pages(arena, page)
  claim @entry_count < arena.region.size / page_size

  spec count = (@entry_count + 1) * rows_per_page
  spec most = arena.region.size / stretch_size
  spec cells = range_list(0, count).map(stretch => @stretch_start(page, stretch) / stretch_size)
  prove every other in 0..count {
    every one in 0..other { cells[one] != cells[other] }
  } by {
    @stretches_are_apart(arena, page, one, other)
  }

  pigeonhole_in_range(cells, cell => cell, 0, most)
}

proof fn Handles.can_add_page(self, arena: Arena, was: Arena, page: Int) {
  spec size = arena.chunk_size(page)

  require was.is_valid(), @is_stored_in(was), @open_page == nowhere
  require arena.is_valid(), has_new_chunk(arena, was, page, size)
  require size == page_size or (size == head_size and @vacant_entry != was.region.size / page_size)

  claim 0 < page and page + size <= arena.region.size <= 1 << 32
  claim @vacant_entry < arena.region.size / page_size
  claim @has_spare(arena, page) and arena.changed_only_for(was, :pages)

  arena.holds(page)
  @took_chunk(arena, arena, was, page)
  @has_no_vacancy(was)
  @uses_pages(was)
  @ignores(arena, was, page)
  prove @has_directory(was.region) and @has_chunks(arena)
  if @vacant_entry == @entry_count and size == page_size { @has_spare_entry(arena, page) }
}

spec fn Handles.can_list(self, arena: Arena, page: Int, is_split: Bool) -> Bool {
  arena.chunk_size(page) == size_of_page(is_split)
    and is_new_page(arena.region, page, size_of_page(is_split), @vacant_entry)
    and @vacant_entry < arena.region.size / page_size
}

proof fn Handles.has_vacant_entry(self, arena: Arena, page: Int) {
  require arena.is_valid(), @has_spare(arena, page), @open_page == nowhere
  claim @fits(arena) and arena.start <= page and 0 < page and page % 8 == 0
  claim page + arena.chunk_size(page) <= arena.region.size
  claim @open_pages.size == 0 and is_list(arena.region, @open_page, @open_pages)
  claim @vacant_entry <= @entry_count and item_at(@pages, @vacant_entry) == nowhere
  claim (@vacant_entry == @entry_count) == (@vacant_entries.size == 0)
  claim if @vacant_entry < @entry_count {
    word(arena.region, @vacant_entry * entry_size) == @vacant_entry_at(1) * 2 + 1
  }
}

// It's `before` with this page in the first vacant entry, or else in a new one.
spec fn Handles.took_entry(self, before: Handles, page: Int, is_split: Bool) -> Bool {
  number = before.vacant_entry
  number <= before.pages.size
    and before.splits.size == before.pages.size
    and @last_serial == before.last_serial
    and if number == before.pages.size {
      @entry_count == number + 1
        and @vacant_entry == number + 1
        and @vacant_entries.size == 0
        and before.vacant_entries.size == 0
        and @pages == before.pages + [page]
        and @splits == before.splits + [is_split]
        and @rows == before.rows + zeros(rows_per_page)
        and @targets == before.targets + zeros(slots_per_page)
        and @serials == before.serials + vacant_serials()
    } else {
      @entry_count == before.entry_count
        and @vacant_entry == before.vacant_entry_at(1)
        and before.vacant_entries.size > 0
        and @vacant_entries == before.vacant_entries[1..]
        and @pages == before.pages.with_item_at(number, page)
        and @splits == before.splits.with_item_at(number, is_split)
        and @rows == before.rows
        and @targets == before.targets
        and @serials == before.serials
    }
}

// The new page has no rows yet, and is the only one that's open.
spec fn Handles.has_new_page(
  self,
  before: Handles,
  number: Int,
  page: Int,
  is_split: Bool,
) -> Bool {
  item_at(before.pages, number) == nowhere
    and item_at(@pages, number) == page
    and @is_split(number) == is_split
    and @keeps_other_pages(before, number)
    and @has_no_rows(number, rows_per_page)
    and @open_page == page
    and page != nowhere
    and every other: Int { @open_pages.has(other) == (other == page) }
}

proof fn Handles.lists_were_extended(self, before: Handles, was: Arena, page: Int, is_split: Bool) {
  spec number = before.vacant_entry

  require before.fits(was),
    @took_entry(before, page, is_split),
    number < was.region.size / page_size

  claim @fits(was) and @has_slots_of(before)
  claim every other: Int {
    item_at(@pages, other) == if other == number { page } else { item_at(before.pages, other) }
  }

  claim every other: Int {
    @is_split(other) == if other == number { is_split } else { before.is_split(other) }
  }

  claim every row_number: Int {
    item_at(@rows, row_number) == item_at(before.rows, row_number)
  }
}

proof fn Handles.entry_was_taken(
  self,
  region: [u8],
  before: Handles,
  was: [u8],
  page: Int,
  is_split: Bool,
) {
  spec number = before.vacant_entry

  require before.has_directory(was),
    @took_entry(before, page, is_split),
    page != nowhere,
    before.pages.size == before.entry_count
  require word(region, number * entry_size) == @entry_for(number)
  require same_between(region, was, 0, number * entry_size)
  require same_between(region, was, (number + 1) * entry_size, @entry_count * entry_size)

  claim @has_directory(region)
}

proof fn Handles.page_has_chunk(
  self,
  arena: Arena,
  before: Handles,
  number: Int,
  page: Int,
  is_split: Bool,
) {
  require before.fits(arena), @fits(arena), before.has_chunks(arena)
  require @has_new_page(before, number, page, is_split)
  require is_chunk(arena, page, size_of_page(is_split)), not before.uses(page)
  require every row_number: Int {
    item_at(@rows, row_number) == item_at(before.rows, row_number)
  }

  claim @has_chunks(arena)
  claim every chunk: Int {
    if before.uses(chunk) or chunk == page { @uses(chunk) }
  }
}

proof fn Handles.page_was_added(
  self,
  arena: Arena,
  before: Handles,
  was: Arena,
  linked: [u8],
  page: Int,
  is_split: Bool,
) {
  spec number = before.vacant_entry

  require was.is_valid(), before.has_spare(was, page), before.can_list(was, page, is_split)
  require arena.has_layout_of(was), before.open_page == nowhere, @took_entry(before, page, is_split)
  require is_list(linked, @open_page, @open_pages), @open_page == page
  require links.only_links_differ(linked, was.region, @open_pages)
  require every other: Int { @open_pages.has(other) == (other == page) }
  require same_outside(arena.region, linked, number * entry_size, (number + 1) * entry_size)
  require word(arena.region, number * entry_size)
    == page + if is_split { Int(split_entry_flag) } else { 0 }

  claim arena.is_valid() and @is_stored_in(arena) and arena.changed_only_for(was, :pages)
  claim @has_slots_of(before) and @has_new_page(before, number, page, is_split)

  before.has_vacant_entry(was, page)
  prove before.has_directory(was.region) and before.has_valid_slots() and before.has_chunks(was)
  before.has_nothing_for(was, number)
  @lists_were_extended(before, was, page, is_split)
  @page_has_chunk(was, before, number, page, is_split)
  wrote_to_pages(arena, was, linked, @open_pages, page, number, nowhere, nowhere)
  links.list_is_kept(arena.region, linked, @open_page, @open_pages)
  @entry_was_taken(arena.region, before, was.region, page, is_split)
  @has_new_header(arena.region, was.region, number)
  @changed_places(arena.region, before, was, number)
  @changed_entry(arena, before, was, number, page)
}

proof fn Handles.has_nothing_for(self, arena: Arena, number: Int) {
  require @has_contents(arena), item_at(@pages, number) == nowhere, number >= 0
  claim @has_no_rows(number, rows_per_page)
  claim every index in number * slots_per_page..(number + 1) * slots_per_page {
    @serial_at(index) == 0
  }
}

proof fn Handles.has_new_header(self, region: [u8], was: [u8], number: Int) {
  spec page = item_at(@pages, number)
  spec first = number * slots_per_page

  require number >= 0, page > 0, @open_pages.has(page), @has_no_rows(number, rows_per_page)
  require is_new_page(was, page, size_of_page(@is_split(number)), number)
  require same_between(region, was, page + links_end, header_end(page, @is_split(number)))
  require @is_vacant_between(first, first + slots_per_page)

  claim @has_header(region, number)
  claim every index in first..first + slots_per_page {
    slot = @slot_at(index)
    slot == nowhere or is_zeroed(was, slot, slot + slot_size)
  }
}

proof fn Handles.starts_in_order(self, arena: Arena, before: Handles, number: Int) {
  require @has_new_page(before, number, @open_page, @is_split(number))
  require every row_number: Int { not before.lacks_row(row_number) }
  claim @is_in_order()
  claim @is_split(number) or every row_number: Int { not @lacks_row(row_number) }

  prove @open_pages.has(@open_page)
}

// It's `before` with one entry made the first vacant one.
spec fn Handles.gave_up_entry(self, before: Handles) -> Bool {
  @vacant_entry < before.pages.size
    and @entry_count == before.entry_count
    and @last_serial == before.last_serial
    and @vacant_entries == [Int(@vacant_entry)] + before.vacant_entries
    and @pages == before.pages.with_item_at(@vacant_entry, nowhere)
    and @splits == before.splits
    and @rows == before.rows
    and @targets == before.targets
    and @serials == before.serials
}

proof fn Handles.entry_was_given_up(self, region: [u8], before: Handles, was: [u8]) {
  spec number = @vacant_entry

  require before.has_directory(was),
    @gave_up_entry(before),
    item_at(before.pages, number) != nowhere
  require before.pages.size == before.entry_count
  require word(region, number * entry_size) == before.vacant_entry * 2 + 1
  require same_between(region, was, 0, number * entry_size)
  require same_between(region, was, (number + 1) * entry_size, @entry_count * entry_size)

  claim @has_directory(region)
}

proof fn Handles.page_lost_chunk(self, arena: Arena, before: Handles, page: Int) {
  spec number = @vacant_entry

  require before.has_chunks(arena),
    @gave_up_entry(before),
    before.has_no_rows(number, rows_per_page)
  require before.fits(arena), page != nowhere, page == item_at(before.pages, number)
  require every other: Int {
    @open_pages.has(other) == (before.open_pages.has(other) and other != page)
  }

  claim @has_chunks(arena) and @keeps_other_pages(before, number)
  claim every chunk: Int { @uses(chunk) == (before.uses(chunk) and chunk != page) }
}

proof fn Handles.page_was_removed(
  self,
  arena: Arena,
  before: Handles,
  was: Arena,
  linked: [u8],
  page: Int,
) {
  spec number = @vacant_entry

  require was.is_valid(), before.is_stored_in(was), arena.has_layout_of(was), @gave_up_entry(before)
  require page != nowhere, page == item_at(before.pages, number), not before.is_in_use(number)
  require before.has_no_rows(number, rows_per_page)
  require is_list(linked, @open_page, @open_pages),
    links.only_links_differ(linked, was.region, @open_pages)
  require every other: Int {
    @open_pages.has(other) == (before.open_pages.has(other) and other != page)
  }

  require same_outside(arena.region, linked, number * entry_size, (number + 1) * entry_size)
  require word(arena.region, number * entry_size) == before.vacant_entry * 2 + 1

  claim arena.is_valid() and @has_spare(arena, page) and arena.changed_only_for(was, :pages)
  claim @keeps_other_pages(before, number)

  prove before.has_directory(was.region) and before.has_valid_slots() and before.has_chunks(was)
  before.has_entry(was, number)
  before.uses_pages(was)
  @page_lost_chunk(was, before, page)
  wrote_to_pages(arena, was, linked, @open_pages, page, number, nowhere, nowhere)
  links.list_is_kept(arena.region, linked, @open_page, @open_pages)
  @entry_was_given_up(arena.region, before, was.region)

  @changed_places(arena.region, before, was, number)
  @changed_entry(arena, before, was, number, page)
}

proof fn Handles.is_unused(self, number: u32) {
  require not @is_in_use(number)
  claim every index in number * slots_per_page..(number + 1) * slots_per_page {
    @serial_at(index) == 0
  }
}

proof fn Handles.can_tell_if_in_use(self, arena: Arena, number: Int) {
  require arena.is_valid(), @has_contents(arena), item_at(@pages, number) != nowhere

  spec page = item_at(@pages, number)
  spec first = number * slots_per_page
  claim @is_in_use(number) == (vacancies(arena.region, page) != u64.max_value())

  @has_entry(arena, number)
  bits.all_bits(vacancies(arena.region, page))
  prove every index in first..first + slots_per_page {
    has_bit(vacancies(arena.region, page), index - first) == (@serial_at(index) == 0)
  }
}

proof fn Handles.keeps_pages_in_use(self, before: Handles, index: u32) {
  require every other: Int {
    other == index or @serial_at(other) == before.serial_at(other)
  }

  claim every number: Int {
    if before.is_in_use(number) and number != index / slots_per_page { @is_in_use(number) }
  }

  claim if @serial_at(index) != 0 { @is_in_use(index / slots_per_page) }
}

proof fn Handles.has_same_handles(self, before: Handles) {
  require @has_slots_of(before)
  claim every handle: Handle { @target(handle) == before.target(handle) }
  claim every block: Int { @holders(block) == before.holders(block) }
  claim every number: Int { @is_in_use(number) == before.is_in_use(number) }
}

proof fn Handles.was_moved(self, before: Handles, was: Arena, handle: Handle, block: Int) {
  require before.is_stored_in(was), before.last_serial <= @last_serial
  require @has_new_slot(
    before,
    handle.index,
    block,
    if block == nowhere { 0 } else { handle.serial },
  )
  require before.serial_at(handle.index) == handle.serial or before.serial_at(handle.index) == 0
  claim @moved_only(before, handle, block)
}

proof fn Handles.was_added(
  self,
  opened: Handles,
  before: Handles,
  arena: Arena,
  was: Arena,
  handle: Handle,
  block: Int,
) {
  require before.is_valid(was),
    opened.is_stored_in(arena),
    opened.has_slots_of(before),
    block != nowhere
  require @has_new_slot(opened, handle.index, block, handle.serial),
    opened.serial_at(handle.index) == 0
  require opened.last_serial <= @last_serial,
    item_at(@pages, handle.index / slots_per_page) == opened.open_page
  require every other: Int {
    item_at(@pages, other) == item_at(before.pages, other)
      or item_at(@pages, other) == opened.open_page
  }

  require arena.is_valid(), opened.open_page != nowhere
  claim @moved_only(before, handle, block) and before.target(handle) == nowhere
  claim every number: Int { item_at(@pages, number) == nowhere or @is_in_use(number) }

  opened.has_same_handles(before)
}

// The list has just the handles in the slots before `end`.
spec fn Handles.are_listed_below(self, list: [Handle], end: Int) -> Bool {
  every handle: Handle {
    list.has(handle) == (handle.index < end and @serial_at(handle.index) == handle.serial)
  }
}

proof fn Handles.can_skip(self, arena: Arena, list: [Handle], number: Int) {
  require @has_contents(arena), number >= 0, @are_listed_below(list, number * slots_per_page)
  claim if item_at(@pages, number) == nowhere {
    @are_listed_below(list, (number + 1) * slots_per_page)
  }
}

// What the other owners do never reaches the handles.
pub proof fn Handles.is_kept(self, arena: Arena, was: Arena, owner: Owner) {
  require was.is_valid(),
    arena.is_valid(),
    @is_valid(was),
    arena.changed_only_for(was, owner),
    owner != :pages
  claim @is_valid(arena)

  arena.keeps_other(was, owner, :pages)
  @uses_pages(was)
  @keeps_contents(arena, was)
}

// A handle counts among its block's holders, and two handles count twice.
pub proof fn Handles.counts(self, arena: Arena, handle: Handle) {
  require @is_valid(arena), @target(handle) != nowhere

  spec block = @target(handle)
  claim @has_given(handle) and @holders(block) >= 1
  claim every other: Handle {
    if other != handle and @target(other) == block { @holders(block) >= 2 }
  }
}

// A block only has holders if some handle leads to it.
pub proof fn Handles.has_holder(self, arena: Arena, block: Int) {
  require @is_valid(arena), @holders(block) > 0
  claim any handle: Handle { @target(handle) == block }

  index = @targets.find_where(target => target == block) else never
  prove @target(Handle { serial: @serials[index], index: u32(index) }) == block
}

pub proof fn Handles.has_few_holders(self, arena: Arena) {
  require @is_valid(arena)
  claim every block: Int { 0 <= @holders(block) < 1 << 29 }
}

pub proof fn Handles.is_empty_without_handles(self, arena: Arena) {
  require arena.is_valid(), @is_valid(arena), every handle: Handle { @target(handle) == nowhere }
  claim every block: Int { @holders(block) == 0 }
  claim every at: Int { arena.owner(at) != :pages }

  prove every index in 0..@serials.size { @serial_at(index) == 0 } by {
    prove @target(Handle { serial: @serials[index], index: u32(index) }) == item_at(@targets, index)
  }

  prove every number: Int { not @is_in_use(number) }
}

pub proof fn Handles.starts_valid(self, arena: Arena) {
  require arena.region.size <= 1 << 32, arena.region.size / page_size * entry_size <= arena.start
  require @is_blank(), every at: Int { arena.owner(at) == :nobody }
  claim @is_valid(arena) and every block: Int { @holders(block) == 0 }
  claim every handle: Handle { @target(handle) == nowhere }
}
