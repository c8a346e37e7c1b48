// Finding a slot through the directory and a head's links, and listing the handles.
part of handles

spec fn without_flag(entry: Int) -> Int { entry - entry % 4 + entry % 2 }

// Where the directory and a head's links say that a slot is, or nowhere.
spec fn slot_found(region: [u8], index: Int) -> Int {
  entry = word(region, index / slots_per_page * entry_size)
  if entry % 2 == 1 { return nowhere }
  if entry % 4 == 0 {
    return entry + slots_offset + index % slots_per_page * slot_size
  }

  row = word(region, link_at(without_flag(entry), index / slots_per_row))
  if row == nowhere { nowhere } else { row + row_slots_offset + index % slots_per_row * slot_size }
}

spec fn can_follow(region: [u8], index: Int) -> Bool {
  at = index / slots_per_page * entry_size
  at + entry_size <= region.size <= 1 << 32
    and (word(region, at) % 4 != 2 or without_flag(word(region, at)) + head_size <= region.size)
}

proof fn Handles.has_entry(self, arena: Arena, number: Int) {
  require arena.is_valid(), @has_contents(arena), 0 <= number < @pages.size

  spec page = item_at(@pages, number)
  spec entry = word(arena.region, number * entry_size)
  spec size = size_of_page(@is_split(number))
  claim @fits(arena) and arena.start < arena.region.size and @vacant_entry <= @entry_count
  claim is_list(arena.region, @open_page, @open_pages) and @has_header(arena.region, number)
  claim @is_split(number) or @has_no_rows(number, rows_per_page)
  claim if page == nowhere {
    entry % 2 == 1
  } else {
    entry == @entry_for(number)
      and page % 8 == 0
      and arena.start <= page
      and page + size <= arena.region.size
      and is_chunk(arena, page, size)
      and word(arena.region, page) / 8 * 8 == size
      and word(arena.region, page + number_offset) == number
      and @open_pages.has(page) == (vacancies(arena.region, page) != 0)
      and @has_bits(vacancies(arena.region, page), number)
  }

  unfold @has_contents(arena)
  if page != nowhere { arena.holds(page) }
}

proof fn Handles.has_link(self, arena: Arena, row_number: Int) {
  spec number = row_number / rows_per_page
  spec head = item_at(@pages, number)

  require arena.is_valid(), @has_contents(arena), row_number >= 0
  require head != nowhere, @is_split(number)

  spec row = item_at(@rows, row_number)
  claim @fits(arena) and arena.start <= head and head + head_size <= arena.region.size
  claim head == without_flag(word(arena.region, number * entry_size))
  claim word(arena.region, link_at(head, row_number)) == row
  claim row == nowhere or is_chunk(arena, row, row_size)

  @has_entry(arena, number)
}

proof fn Handles.is_placed(self, arena: Arena, index: Int) {
  require @fits(arena), @has_chunks(arena)
  claim (@slot_at(index) == nowhere) == (@chunk_of(index) == nowhere)
  claim @slot_at(index) == nowhere
    or (holds_slot(arena, @chunk_of(index), @slot_at(index)) and @uses(@chunk_of(index)))
}

proof fn Handles.slots_are_apart(self, arena: Arena, one: Int, other: Int) {
  require arena.is_valid(), @fits(arena), @has_chunks(arena), one != other
  require @slot_at(one) != nowhere, @slot_at(other) != nowhere
  claim @slot_at(one) + slot_size <= @slot_at(other) or @slot_at(other) + slot_size <= @slot_at(one)

  if @chunk_of(one) != @chunk_of(other) { arena.keeps_chunks_apart() }
}

proof fn Handles.has_slot(self, arena: Arena, index: Int) {
  require arena.is_valid(), @has_contents(arena), 0 <= index < @serials.size

  spec page = item_at(@pages, index / slots_per_page)
  spec slot = @slot_at(index)
  claim @fits(arena) and is_list(arena.region, @open_page, @open_pages)
  claim (@serial_at(index) == 0) == (item_at(@targets, index) == nowhere)
  claim if slot == nowhere {
    @serial_at(index) == 0
  } else {
    page != nowhere
      and 0 < slot <= arena.region.size - slot_size
      and (slot + slot_size <= page or page + slots_offset <= slot)
      and long_word(arena.region, slot + serial_offset) == @serial_at(index)
      and (@serial_at(index) == 0 or word(arena.region, slot) == item_at(@targets, index))
  }

  claim if page != nowhere {
    0 < page <= arena.region.size - head_size
      and @open_pages.has(page) == (vacancies(arena.region, page) != 0)
      and has_bit(vacancies(arena.region, page), index % slots_per_page) == (@serial_at(index) == 0)
  }

  prove @fits(arena) and @has_valid_slots() and @has_chunks(arena)
  prove @has_slot_in(arena.region, index)
  @has_entry(arena, index / slots_per_page)
  if slot != nowhere {
    arena.holds(@chunk_of(index))
    arena.keeps_chunks_apart()
  }
}

// `slot_of` finds the slot, which has what the table says it has.
proof fn Handles.can_find(self, arena: Arena, index: Int) {
  require arena.is_valid(), @has_contents(arena), 0 <= index, index / slots_per_page < @pages.size

  spec slot = @slot_at(index)
  claim can_follow(arena.region, index) and slot_found(arena.region, index) == slot
  claim (@serial_at(index) == 0) == (item_at(@targets, index) == nowhere)
  claim if slot == nowhere {
    @serial_at(index) == 0
  } else {
    0 < slot <= arena.region.size - slot_size
      and item_at(@pages, index / slots_per_page) != nowhere
      and long_word(arena.region, slot + serial_offset) == @serial_at(index)
      and (@serial_at(index) == 0 or word(arena.region, slot) == item_at(@targets, index))
  }

  spec number = index / slots_per_page
  @has_entry(arena, number)
  @has_slot(arena, index)
}

proof fn Handles.can_look_up(self, arena: Arena, handle: Handle) {
  require arena.is_valid(), @has_contents(arena)

  spec slot = @slot_at(handle.index)
  claim @fits(arena)
  claim if handle.index / slots_per_page >= @entry_count {
    @target(handle) == nowhere
  } else {
    can_follow(arena.region, handle.index)
      and slot_found(arena.region, handle.index) == slot
      and (slot == nowhere or 0 < slot <= arena.region.size - slot_size)
      and if slot != nowhere and long_word(arena.region, slot + serial_offset) == handle.serial {
        @target(handle) == word(arena.region, slot)
          and @target(handle) != nowhere
          and @serial_at(handle.index) == handle.serial
          and item_at(@pages, handle.index / slots_per_page) != nowhere
      } else {
        @target(handle) == nowhere
      }
  }

  if handle.index / slots_per_page < @entry_count { @can_find(arena, handle.index) }
}

// The list has just the handles in the slots before `end`.
spec fn Handles.are_listed_below(self, list: [Handle], end: Int) -> Bool {
  every handle: Handle {
    list.has(handle) == (handle.index < end and @serial_at(handle.index) == handle.serial)
  }
}

proof fn Handles.can_skip(self, arena: Arena, list: [Handle], number: Int) {
  require @has_contents(arena), number >= 0, @are_listed_below(list, number * slots_per_page)
  claim if item_at(@pages, number) == nowhere {
    @are_listed_below(list, (number + 1) * slots_per_page)
  }
}
