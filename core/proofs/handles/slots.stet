// Filling, redirecting and vacating one slot, and what that does to the handles.
part of handles

// Apart from the list of open pages, it's `before` with one slot changed.
spec fn Handles.has_new_slot(self, before: Handles, index: Int, block: Int, serial: u64) -> Bool {
  0 <= index < before.targets.size
    and index < before.serials.size
    and @targets == before.targets.with_item_at(index, block)
    and @serials == before.serials.with_item_at(index, serial)
    and @pages == before.pages
    and @splits == before.splits
    and @rows == before.rows
    and @vacant_entries == before.vacant_entries
    and @vacant_entry == before.vacant_entry
    and @entry_count == before.entry_count
}

spec fn Handles.is_vacant_between(self, from: Int, to: Int) -> Bool {
  every index in from..to { @serial_at(index) == 0 }
}

spec fn Handles.is_first_vacant(self, index: Int) -> Bool {
  index >= 0
    and @open_page != nowhere
    and item_at(@pages, index / slots_per_page) == @open_page
    and @serial_at(index) == 0
    and every earlier in index / slots_per_page * slots_per_page..index { @serial_at(earlier) != 0 }
}

proof fn Handles.has_open_page(self, arena: Arena) {
  require arena.is_valid(), @has_contents(arena), @open_page != nowhere

  spec number = word(arena.region, @open_page + number_offset)
  spec vacant = vacancies(arena.region, @open_page)
  claim @fits(arena) and @open_page + head_size <= arena.region.size and @open_pages.has(@open_page)
  claim number < @entry_count and item_at(@pages, number) == @open_page and vacant != 0
  claim every index in number * slots_per_page..(number + 1) * slots_per_page {
    has_bit(vacant, index - number * slots_per_page) == (@serial_at(index) == 0)
  }

  @has_entry(arena, @pages.find_where(page => page == @open_page) else never)
}

proof fn Handles.is_lowest(self, arena: Arena, index: Int) {
  require arena.is_valid(), @has_contents(arena), @is_first_vacant(index)

  spec vacant = vacancies(arena.region, @open_page)
  claim vacant != 0 and lowest_bit(vacant) == index % slots_per_page

  @has_open_page(arena)
}

proof fn Handles.can_open(self, arena: Arena, page: Int) {
  require arena.is_valid(), @has_contents(arena), @pages.has(page), page != nowhere
  claim every other in @open_pages { other == page or links.are_apart(other, page) }

  @uses_pages(arena)
  arena.keeps_chunks_apart()
}

proof fn Handles.changed_slot(
  self,
  arena: Arena,
  before: Handles,
  was: Arena,
  linked: [u8],
  index: Int,
) {
  spec number = index / slots_per_page
  spec position = index % slots_per_page
  spec page = item_at(before.pages, number)
  spec slot = before.slot_at(index)
  spec serial = @serial_at(index)

  require was.is_valid(), before.is_stored_in(was), arena.has_layout_of(was), slot != nowhere
  require 0 <= index < @serials.size,
    @has_new_slot(before, index, item_at(@targets, index), @serials[index])
  require before.last_serial <= @last_serial,
    serial <= @last_serial,
    (serial == 0) == (item_at(@targets, index) == nowhere)
  require is_list(linked, @open_page, @open_pages),
    links.only_links_differ(linked, was.region, @open_pages)
  require every other: Int {
    other == page or @open_pages.has(other) == before.open_pages.has(other)
  }

  require @open_pages.has(page) == (vacancies(arena.region, page) != 0)
  require every i in 0..linked.size {
    arena.region[i] == linked[i]
      or slot <= i < slot + slot_size
      or page + vacant_offset <= i < page + slots_offset
  }

  require every other in 0..slots_per_page {
    has_bit(vacancies(arena.region, page), other)
      == if other == position { serial == 0 } else { has_bit(vacancies(was.region, page), other) }
  }

  require long_word(arena.region, slot + serial_offset) == serial,
    serial == 0 or word(arena.region, slot) == item_at(@targets, index)

  claim arena.is_valid() and @is_stored_in(arena) and arena.changed_only_for(was, :pages)

  before.has_entry(was, number)
  before.uses_pages(was)
  @keeps_places(arena, before, was, page)
  wrote_to_pages(arena, was, linked, @open_pages, page, number, before.chunk_of(index), slot)
  links.list_is_kept(arena.region, linked, @open_page, @open_pages)
  slot_spares_header(was, page, before.chunk_of(index), slot)
  @directory_is_kept(arena.region, before, was.region)
  @changed_bit(arena.region, before, was.region, index)
  @changed_one_slot(arena.region, before, was, index)
  @changed_entry(arena, before, was, number, page)
}

proof fn slot_spares_header(arena: Arena, page: Int, chunk: Int, slot: Int) {
  require arena.is_valid(), is_page(arena, page), holds_slot(arena, chunk, slot)
  claim arena.start <= slot
  claim slot + slot_size <= page or header_end_in(arena, page) <= slot
}

proof fn Handles.keeps_places(self, arena: Arena, before: Handles, was: Arena, page: Int) {
  require before.has_chunks(was), before.uses_all_but(was, nowhere), arena.has_layout_of(was)
  require @pages == before.pages, @splits == before.splits, @rows == before.rows
  require page != nowhere,
    @pages.has(page),
    every other in @open_pages { other == page or before.open_pages.has(other) }

  claim @has_chunks(was) and @uses_all_but(arena, nowhere)
  claim every index: Int { @slot_at(index) == before.slot_at(index) }
}

proof fn Handles.changed_bit(self, region: [u8], before: Handles, was: [u8], index: Int) {
  spec number = index / slots_per_page
  spec page = item_at(before.pages, number)

  require index >= 0, before.has_header(was, number), page != nowhere
  require @pages == before.pages, @splits == before.splits, @rows == before.rows
  require every other: Int {
    other == index or @serial_at(other) == before.serial_at(other)
  }

  require same_between(region, was, page + number_offset, page + vacant_offset)
  require same_between(region, was, page + slots_offset, header_end(page, @is_split(number)))
  require every other in 0..slots_per_page {
    has_bit(vacancies(region, page), other)
      == if other == index % slots_per_page {
        @serial_at(index) == 0
      } else {
        has_bit(vacancies(was, page), other)
      }
  }

  require @open_pages.has(page) == (vacancies(region, page) != 0)

  claim @has_header(region, number)
}

proof fn Handles.changed_one_slot(self, region: [u8], before: Handles, was: Arena, index: Int) {
  require was.is_valid(), before.has_contents(was), before.slot_at(index) != nowhere
  require keeps_slots(region, was, before.slot_at(index)), @has_slot_in(region, index)
  require every other: Int {
    other == index
      or (@slot_at(other) == before.slot_at(other)
        and @serial_at(other) == before.serial_at(other)
        and item_at(@targets, other) == item_at(before.targets, other))
  }

  claim every other: Int { @has_slot_in(region, other) } by {
    if other != index {
      prove before.has_chunks(was) and before.has_slot_in(was.region, other)
      before.is_placed(was, other)
      if before.slot_at(other) != nowhere { before.slots_are_apart(was, index, other) }
    }
  }
}

proof fn Handles.is_unused(self, number: u32) {
  require not @is_in_use(number)
  claim every index in number * slots_per_page..(number + 1) * slots_per_page {
    @serial_at(index) == 0
  }
}

proof fn Handles.can_tell_if_in_use(self, arena: Arena, number: Int) {
  require arena.is_valid(), @has_contents(arena), item_at(@pages, number) != nowhere

  spec page = item_at(@pages, number)
  spec first = number * slots_per_page
  claim @is_in_use(number) == (vacancies(arena.region, page) != u64.max_value())

  @has_entry(arena, number)
  bits.all_bits(vacancies(arena.region, page))
  prove every index in first..first + slots_per_page {
    has_bit(vacancies(arena.region, page), index - first) == (@serial_at(index) == 0)
  }
}

proof fn Handles.keeps_pages_in_use(self, before: Handles, index: u32) {
  require every other: Int {
    other == index or @serial_at(other) == before.serial_at(other)
  }

  claim every number: Int {
    if before.is_in_use(number) and number != index / slots_per_page { @is_in_use(number) }
  }

  claim if @serial_at(index) != 0 { @is_in_use(index / slots_per_page) }
}

proof fn Handles.has_same_handles(self, before: Handles) {
  require @has_slots_of(before)
  claim every handle: Handle { @target(handle) == before.target(handle) }
  claim every block: Int { @holders(block) == before.holders(block) }
  claim every number: Int { @is_in_use(number) == before.is_in_use(number) }
}

proof fn Handles.was_moved(self, before: Handles, was: Arena, handle: Handle, block: Int) {
  require before.is_stored_in(was), before.last_serial <= @last_serial
  require @has_new_slot(
    before,
    handle.index,
    block,
    if block == nowhere { 0 } else { handle.serial },
  )
  require before.serial_at(handle.index) == handle.serial or before.serial_at(handle.index) == 0
  claim @moved_only(before, handle, block)
}

proof fn Handles.was_added(
  self,
  opened: Handles,
  before: Handles,
  arena: Arena,
  was: Arena,
  handle: Handle,
  block: Int,
) {
  require before.is_valid(was),
    opened.is_stored_in(arena),
    opened.has_slots_of(before),
    block != nowhere
  require @has_new_slot(opened, handle.index, block, handle.serial),
    opened.serial_at(handle.index) == 0
  require opened.last_serial <= @last_serial,
    item_at(@pages, handle.index / slots_per_page) == opened.open_page
  require every other: Int {
    item_at(@pages, other) == item_at(before.pages, other)
      or item_at(@pages, other) == opened.open_page
  }

  require arena.is_valid(), opened.open_page != nowhere
  claim @moved_only(before, handle, block) and before.target(handle) == nowhere
  claim every number: Int { item_at(@pages, number) == nowhere or @is_in_use(number) }

  opened.has_same_handles(before)
}
