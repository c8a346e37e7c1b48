// What makes a table of handles valid, and the lemmas about that.
part of handles

// The region holds the table, and no page is kept without a handle in it.
pub spec fn Handles.is_valid(self, arena: Arena) -> Bool {
  @is_stored_in(arena)
    and every number: Int { item_at(@pages, number) == nowhere or @is_in_use(number) }
}

spec fn Handles.is_in_use(self, number: Int) -> Bool {
  opaque
  any index: Int { @is_taken(index) and index / slots_per_page == number }
}

spec fn Handles.is_taken(self, index: Int) -> Bool {
  opaque
  @serial_at(index) != 0
}

spec fn Handles.serial_at(self, index: Int) -> Int {
  if 0 <= index < @serials.size { @serials[index] } else { 0 }
}

spec fn Handles.is_stored_in(self, arena: Arena) -> Bool {
  opaque
  @fits(arena)
    and @has_valid_slots()
    and @has_directory(arena.region)
    and is_list(arena.region, @open_page, @open_pages)
    and (every page in @open_pages { arena.owner(page) == :pages })
    and (every number in 0..@entry_count { @has_page(arena, number) })
    and (every page: Int {
      if arena.owner(page) == :pages { @pages.has(page) }
    })
}

spec fn Handles.fits(self, arena: Arena) -> Bool {
  most = arena.region.size / page_size
  arena.region.size <= 1 << 32
    and @entry_count <= most
    and most * entry_size <= arena.start
    and @pages.size == @entry_count
    and @targets.size == @entry_count * slots_per_page
    and @serials.size == @entry_count * slots_per_page
}

spec fn Handles.has_valid_slots(self) -> Bool {
  every index: Int {
    @serial_at(index) <= @last_serial
      and (@serial_at(index) == 0) == (item_at(@targets, index) == nowhere)
  }
}

spec fn Handles.vacant_entry_at(self, position: Int) -> Int {
  if 0 <= position < @vacant_entries.size { @vacant_entries[position] } else { @entry_count }
}

spec fn Handles.has_directory(self, region: [u8]) -> Bool {
  opaque
  @vacant_entry == @vacant_entry_at(0)
    and (every position in 0..@vacant_entries.size {
      number = @vacant_entries[position]
      0 <= number < @entry_count
        and item_at(@pages, number) == nowhere
        and word(region, number * entry_size) == @vacant_entry_at(position + 1) * 2 + 1
    })
    and (every later in 0..@vacant_entries.size {
      every position in 0..later { @vacant_entries[position] != @vacant_entries[later] }
    })
    and every number in 0..@entry_count {
      page = item_at(@pages, number)
      if page == nowhere {
        @vacant_entries.has(number)
      } else {
        word(region, number * entry_size) == page
      }
    }
}

spec fn vacancies(region: [u8], page: Int) -> u64 { long_word(region, page + vacant_offset) }

spec fn Handles.has_page(self, arena: Arena, number: Int) -> Bool {
  opaque
  page = item_at(@pages, number)
  first = number * slots_per_page
  if page == nowhere {
    every index in first..first + slots_per_page { @serial_at(index) == 0 }
  } else {
    arena.owner(page) == :pages
      and arena.chunk_size(page) == page_size
      and word(arena.region, page + number_offset) == number
      and @open_pages.has(page) == (vacancies(arena.region, page) != 0)
      and every index in first..first + slots_per_page {
        @has_slot_in(arena.region, page, index, index - first)
      }
  }
}

spec fn Handles.has_slot_in(self, region: [u8], page: Int, index: Int, position: Int) -> Bool {
  opaque
  slot = page + slots_offset + position * slot_size
  long_word(region, slot + serial_offset) == @serial_at(index)
    and has_bit(vacancies(region, page), position) == (@serial_at(index) == 0)
    and (@serial_at(index) == 0 or word(region, slot) == item_at(@targets, index))
}

spec fn vacant_serials() -> [u64] { range_list(0, slots_per_page).map(_ => u64(0)) }

spec fn is_new_page(region: [u8], page: Int, number: Int) -> Bool {
  word(region, page + number_offset) == number
    and vacancies(region, page) == u64.max_value()
    and every i in 0..region.size {
      if page + slots_offset <= i < page + page_size { region[i] == 0 }
    }
}

spec fn Handles.has_slots_of(self, before: Handles) -> Bool {
  @last_serial == before.last_serial
    and (every index: Int {
      @serial_at(index) == before.serial_at(index)
        and item_at(@targets, index) == item_at(before.targets, index)
    })
    and every block: Int {
      block == nowhere or @targets.count_of(block) == before.targets.count_of(block)
    }
}

// Apart from the list of open pages, it's `before` with one slot changed.
spec fn Handles.has_new_slot(self, before: Handles, index: Int, block: Int, serial: u64) -> Bool {
  0 <= index < before.targets.size
    and index < before.serials.size
    and @targets == before.targets.with_item_at(index, block)
    and @serials == before.serials.with_item_at(index, serial)
    and @pages == before.pages
    and @vacant_entries == before.vacant_entries
    and @vacant_entry == before.vacant_entry
    and @entry_count == before.entry_count
}

proof fn Handles.has_entry(self, arena: Arena, number: Int) {
  require arena.is_valid(), @is_stored_in(arena), 0 <= number < @pages.size

  spec page = item_at(@pages, number)
  spec entry = word(arena.region, number * entry_size)
  claim @fits(arena) and arena.start < arena.region.size and @vacant_entry <= @entry_count
  claim is_list(arena.region, @open_page, @open_pages) and @has_page(arena, number)
  claim if page == nowhere {
    entry % 2 == 1
  } else {
    entry == page
      and page % 2 == 0
      and arena.start <= page
      and page + page_size <= arena.region.size
      and arena.owner(page) == :pages
      and arena.chunk_size(page) == page_size
      and word(arena.region, page + number_offset) == number
      and @open_pages.has(page) == (vacancies(arena.region, page) != 0)
  }

  unfold @is_stored_in(arena)
  unfold @has_page(arena, number)
  if page != nowhere { arena.holds(page) }
}

proof fn Handles.has_slot(self, arena: Arena, index: Int) {
  require arena.is_valid(), @is_stored_in(arena), 0 <= index < @serials.size

  spec page = item_at(@pages, index / slots_per_page)
  claim @fits(arena) and is_list(arena.region, @open_page, @open_pages)
  claim (@serial_at(index) == 0) == (item_at(@targets, index) == nowhere)
  claim if page == nowhere {
    @serial_at(index) == 0
  } else {
    0 < page
      and page + page_size <= arena.region.size
      and @open_pages.has(page) == (vacancies(arena.region, page) != 0)
      and @has_slot_in(arena.region, page, index, index % slots_per_page)
  }

  @has_entry(arena, index / slots_per_page)
}

proof fn Handles.can_look_up(self, arena: Arena, handle: Handle) {
  require arena.is_valid(), @is_stored_in(arena)

  spec number = handle.index / slots_per_page
  spec page = word(arena.region, number * entry_size)
  spec slot = page + slots_offset + handle.index % slots_per_page * slot_size
  claim @fits(arena)
    and (number >= @entry_count or number * entry_size + entry_size <= arena.region.size)
  claim if number >= @entry_count or page % 2 == 1 {
    @target(handle) == nowhere
  } else {
    page == item_at(@pages, number)
      and page != nowhere
      and page + page_size <= arena.region.size
      and if long_word(arena.region, slot + serial_offset) == handle.serial {
        @target(handle) == word(arena.region, slot)
          and @target(handle) != nowhere
          and @serial_at(handle.index) == handle.serial
      } else {
        @target(handle) == nowhere
      }
  }

  if number < @entry_count {
    @has_entry(arena, number)
    @has_slot(arena, handle.index)
  }
}

proof fn Handles.has_open_page(self, arena: Arena) {
  require arena.is_valid(), @is_stored_in(arena), @open_page != nowhere

  spec number = word(arena.region, @open_page + number_offset)
  claim @fits(arena) and @open_page + page_size <= arena.region.size and @open_pages.has(@open_page)
  claim number < @entry_count
    and item_at(@pages, number) == @open_page
    and vacancies(arena.region, @open_page) != 0

  unfold @is_stored_in(arena)
  prove @open_pages.has(@open_page)
  prove arena.owner(@open_page) == :pages
  @has_entry(arena, @pages.find_where(page => page == @open_page) else never)
}

proof fn Handles.can_open(self, arena: Arena, page: Int) {
  require arena.is_valid(), @is_stored_in(arena), @pages.has(page), page != nowhere
  claim every other in @open_pages { other == page or links.are_apart(other, page) }

  arena.keeps_chunks_apart()
}

proof fn Handles.pages_are_apart(self, arena: Arena) {
  require arena.is_valid(), @is_stored_in(arena)
  claim @fits(arena) and every page in @open_pages { arena.owner(page) == :pages }
  claim every page: Int {
    if arena.owner(page) == :pages {
      arena.chunk_size(page) == page_size
        and arena.start <= page
        and page + page_size <= arena.region.size
    }
  }

  claim every page: Int {
    every later: Int {
      if arena.owner(page) == :pages and arena.owner(later) == :pages and page < later {
        page + page_size <= later
      }
    }
  }

  unfold @is_stored_in(arena)
}

proof fn Handles.page_is_kept(self, arena: Arena, before: Handles, was: Arena, number: Int) {
  spec page = item_at(before.pages, number)
  spec first = number * slots_per_page

  require before.has_page(was, number), item_at(@pages, number) == page
  require every index in first..first + slots_per_page {
    @serial_at(index) == before.serial_at(index)
      and item_at(@targets, index) == item_at(before.targets, index)
  }

  require page == nowhere
    or (keeps_page(arena, was, page) and @open_pages.has(page) == before.open_pages.has(page))

  claim @has_page(arena, number)
}

spec fn keeps_page(arena: Arena, was: Arena, page: Int) -> Bool {
  arena.owner(page) == was.owner(page)
    and arena.chunk_size(page) == was.chunk_size(page)
    and same_between(arena.region, was.region, page + links_end, page + page_size)
}

proof fn Handles.slot_is_kept(
  self,
  region: [u8],
  before: Handles,
  was: [u8],
  page: Int,
  index: Int,
  position: Int,
) {
  spec slot = page + slots_offset + position * slot_size

  require before.has_slot_in(was, page, index, position),
    same_between(region, was, slot, slot + slot_size)
  require @serial_at(index) == before.serial_at(index),
    item_at(@targets, index) == item_at(before.targets, index)
  require has_bit(vacancies(region, page), position) == has_bit(vacancies(was, page), position)

  claim @has_slot_in(region, page, index, position)
}

// All that one entry's change leaves alone is still stored.
proof fn Handles.changed_entry(
  self,
  arena: Arena,
  before: Handles,
  was: Arena,
  number: Int,
  page: Int,
) {
  require was.is_valid(), before.is_stored_in(was)
  require @fits(arena), @has_valid_slots(), @has_directory(arena.region), @has_page(arena, number)
  require is_list(arena.region, @open_page, @open_pages)
  require 0 <= number < @entry_count,
    @entry_count == max(before.entry_count, number + 1),
    number <= before.entry_count
  require every other: Int {
    other == number or item_at(@pages, other) == item_at(before.pages, other)
  }

  require every index: Int {
    number * slots_per_page <= index < (number + 1) * slots_per_page
      or (@serial_at(index) == before.serial_at(index)
        and item_at(@targets, index) == item_at(before.targets, index))
  }

  require every other: Int {
    other == page or @open_pages.has(other) == before.open_pages.has(other)
  }

  require every other: Int {
    other == page or (arena.owner(other) == :pages) == (was.owner(other) == :pages)
  }

  require every other: Int {
    if other != page and was.owner(other) == :pages { keeps_page(arena, was, other) }
  }

  require item_at(before.pages, number) == if was.owner(page) == :pages { page } else { nowhere }
  require item_at(@pages, number) == if arena.owner(page) == :pages { page } else { nowhere }
  require page != nowhere, arena.owner(page) == :pages or not @open_pages.has(page)
  claim @is_stored_in(arena)

  prove every other in 0..@entry_count { @has_page(arena, other) } by {
    if other != number {
      if number < before.entry_count { before.has_entry(was, number) }
      @page_is_kept(arena, before, was, other)
    }
  }

  prove every other: Int {
    if arena.owner(other) == :pages { @pages.has(other) }
  }
}

// Since it was relinked, nothing was written but one entry of the directory and one page's body.
spec fn wrote_to_page(region: [u8], linked: [u8], page: Int, number: Int) -> Bool {
  region.size == linked.size and every i in 0..region.size {
    region[i] == linked[i]
      or page + links_end <= i < page + page_size
      or number * entry_size <= i < (number + 1) * entry_size
  }
}

proof fn wrote_to_pages(
  arena: Arena,
  was: Arena,
  linked: [u8],
  open: [Int],
  page: Int,
  number: Int,
) {
  require was.is_valid(), arena.has_layout_of(was)
  require was.owner(page) == :pages,
    was.chunk_size(page) == page_size,
    (number + 1) * entry_size <= was.start
  require every other in open { was.owner(other) == :pages }
  require links.only_links_differ(linked, was.region, open),
    wrote_to_page(arena.region, linked, page, number)
  claim arena.is_valid() and arena.changed_only_for(was, :pages)
  claim every other: Int {
    if was.owner(other) == :pages and was.chunk_size(other) == page_size {
      same_between(linked, was.region, other + links_end, other + page_size)
        and (other == page or keeps_page(arena, was, other))
    }
  }

  claim every other in open {
    same_between(arena.region, linked, other + links.next_offset, other + links_end)
  }

  claim same_between(linked, was.region, 0, was.start)
  claim same_between(arena.region, was.region, 0, number * entry_size)
  claim same_between(arena.region, was.region, (number + 1) * entry_size, was.start)

  was.keeps_chunks_apart()
  arena.wrote_in_pages(was)
}

proof fn only_wrote_to_pages(
  arena: Arena,
  before: Handles,
  was: Arena,
  linked: [u8],
  open: [Int],
  page: Int,
  number: Int,
) {
  require was.is_valid(),
    before.is_stored_in(was),
    arena.has_layout_of(was),
    page != nowhere,
    page == item_at(before.pages, number)
  require every other in open { before.open_pages.has(other) }
  require links.only_links_differ(linked, was.region, open),
    wrote_to_page(arena.region, linked, page, number)
  claim arena.is_valid() and arena.owner(page) == :pages

  before.has_entry(was, number)
  wrote_to_pages(arena, was, linked, open, page, number)
}

proof fn Handles.directory_is_kept(self, region: [u8], before: Handles, was: [u8]) {
  require before.has_directory(was), same_between(region, was, 0, @entry_count * entry_size)
  require @pages == before.pages, @vacant_entries == before.vacant_entries
  require @vacant_entry == before.vacant_entry, @entry_count == before.entry_count
  claim @has_directory(region)
}

proof fn Handles.changed_slot(
  self,
  arena: Arena,
  before: Handles,
  was: Arena,
  linked: [u8],
  index: Int,
) {
  spec number = index / slots_per_page
  spec position = index % slots_per_page
  spec page = item_at(before.pages, number)
  spec slot = page + slots_offset + position * slot_size
  spec serial = @serial_at(index)

  require was.is_valid(), before.is_stored_in(was), arena.has_layout_of(was), page != nowhere
  require 0 <= index < @serials.size,
    @has_new_slot(before, index, item_at(@targets, index), @serials[index])
  require before.last_serial <= @last_serial,
    serial <= @last_serial,
    (serial == 0) == (item_at(@targets, index) == nowhere)
  require is_list(linked, @open_page, @open_pages),
    links.only_links_differ(linked, was.region, @open_pages)
  require every other: Int {
    other == page or @open_pages.has(other) == before.open_pages.has(other)
  }

  require @open_pages.has(page) == (vacancies(arena.region, page) != 0)
  require every i in 0..linked.size {
    arena.region[i] == linked[i]
      or slot <= i < slot + slot_size
      or page + vacant_offset <= i < page + slots_offset
  }

  require every other in 0..slots_per_page {
    other == position
      or has_bit(vacancies(arena.region, page), other)
        == has_bit(vacancies(was.region, page), other)
  }

  require @has_slot_in(arena.region, page, index, position)

  claim arena.is_valid() and @is_stored_in(arena) and arena.changed_only_for(was, :pages)

  before.has_entry(was, number)
  before.pages_are_apart(was)
  wrote_to_pages(arena, was, linked, @open_pages, page, number)
  links.list_is_kept(arena.region, linked, @open_page, @open_pages)
  @directory_is_kept(arena.region, before, was.region)

  @changed_page(arena, before, was, index, page)
  @changed_entry(arena, before, was, number, page)
}

proof fn Handles.changed_page(
  self,
  arena: Arena,
  before: Handles,
  was: Arena,
  index: Int,
  page: Int,
) {
  spec number = index / slots_per_page
  spec first = number * slots_per_page
  spec slot = page + slots_offset + (index - first) * slot_size

  require index >= 0, before.has_page(was, number), arena.has_layout_of(was)
  require page != nowhere, item_at(@pages, number) == page, item_at(before.pages, number) == page
  require every other: Int {
    other == index
      or (@serial_at(other) == before.serial_at(other)
        and item_at(@targets, other) == item_at(before.targets, other))
  }

  require same_between(arena.region, was.region, page + number_offset, page + vacant_offset)
  require same_between(arena.region, was.region, page + slots_offset, slot)
  require same_between(arena.region, was.region, slot + slot_size, page + page_size)
  require every other in 0..slots_per_page {
    other == index - first
      or has_bit(vacancies(arena.region, page), other)
        == has_bit(vacancies(was.region, page), other)
  }

  require @open_pages.has(page) == (vacancies(arena.region, page) != 0)
  require @has_slot_in(arena.region, page, index, index - first)

  claim @has_page(arena, number)

  prove every other in first..first + slots_per_page {
    @has_slot_in(arena.region, page, other, other - first)
  } by {
    if other != index {
      @slot_is_kept(arena.region, before, was.region, page, other, other - first)
    }
  }
}

// Pages don't overlap, so the directory has an entry for one more whenever the region has room for
// it.
proof fn Handles.has_spare_entry(self, arena: Arena, was: Arena, page: Int) {
  require was.is_valid(), @is_stored_in(was), arena.is_valid(), arena.changed_only(was, page)
  require was.owner(page) == :nobody,
    arena.owner(page) == :pages,
    arena.chunk_size(page) == page_size
  require every number in 0..@entry_count { item_at(@pages, number) != nowhere }
  claim @entry_count < arena.region.size / page_size

  spec all = @pages + [page]
  prove every number in 0..@entry_count {
    other = item_at(@pages, number)
    other != page
      and arena.owner(other) == :pages
      and arena.chunk_size(other) == page_size
      and word(was.region, other + number_offset) == number
  } by {
    prove arena.keeps(was, item_at(@pages, number))
  }

  pages_fit(arena, all)
}

proof fn pages_fit(arena: Arena, pages: [Int]) {
  require arena.is_valid()
  require every page in pages {
    arena.owner(page) == :pages and arena.chunk_size(page) == page_size
  }

  require every later in 0..pages.size {
    every number in 0..later { pages[number] != pages[later] }
  }

  claim pages.size <= arena.region.size / page_size

  pigeonhole_in_range(pages, page => page / page_size, 0, arena.region.size / page_size)
}

proof fn Handles.can_add_page(self, arena: Arena, was: Arena, page: Int) {
  require was.is_valid(),
    @is_stored_in(was),
    arena.is_valid(),
    arena.changed_only(was, page),
    @open_page == nowhere
  require was.owner(page) == :nobody,
    arena.owner(page) == :pages,
    arena.chunk_size(page) == page_size
  claim @fits(was) and arena.start <= page and 0 < page and page + page_size <= arena.region.size
  claim @open_pages.size == 0 and is_list(arena.region, @open_page, @open_pages)
  claim @vacant_entry <= @entry_count and @vacant_entry < arena.region.size / page_size
  claim (@vacant_entry == @entry_count) == (@vacant_entries.size == 0)
  claim if @vacant_entry < @entry_count {
    word(arena.region, @vacant_entry * entry_size) == @vacant_entry_at(1) * 2 + 1
  }

  if @vacant_entry == @entry_count { @has_spare_entry(arena, was, page) }
}

// It's `before` with this page in the first vacant entry, or else in a new one.
spec fn Handles.took_entry(self, before: Handles, page: Int) -> Bool {
  number = before.vacant_entry
  number <= before.pages.size
    and @last_serial == before.last_serial
    and if number == before.pages.size {
      @entry_count == number + 1
        and @vacant_entry == number + 1
        and @vacant_entries.size == 0
        and before.vacant_entries.size == 0
        and @pages == before.pages + [page]
        and @targets == before.targets + zeros(slots_per_page)
        and @serials == before.serials + vacant_serials()
    } else {
      @entry_count == before.entry_count
        and @vacant_entry == before.vacant_entry_at(1)
        and before.vacant_entries.size > 0
        and @vacant_entries == before.vacant_entries[1..]
        and @pages == before.pages.with_item_at(number, page)
        and @targets == before.targets
        and @serials == before.serials
    }
}

proof fn Handles.entry_was_taken(self, region: [u8], before: Handles, was: [u8], page: Int) {
  spec number = before.vacant_entry

  require before.has_directory(was),
    @took_entry(before, page),
    page != nowhere,
    before.pages.size == before.entry_count
  require word(region, number * entry_size) == page
  require same_between(region, was, 0, number * entry_size)
  require same_between(region, was, (number + 1) * entry_size, @entry_count * entry_size)

  claim @has_directory(region) and item_at(before.pages, number) == nowhere
  claim every other: Int {
    item_at(@pages, other) == if other == number { page } else { item_at(before.pages, other) }
  }
}

proof fn Handles.page_was_added(
  self,
  arena: Arena,
  before: Handles,
  was: Arena,
  allocated: Arena,
  linked: [u8],
  page: Int,
) {
  spec number = before.vacant_entry
  spec first = number * slots_per_page

  require was.is_valid(),
    before.is_stored_in(was),
    allocated.is_valid(),
    allocated.changed_only(was, page)
  require was.owner(page) == :nobody,
    allocated.owner(page) == :pages,
    allocated.chunk_size(page) == page_size
  require arena.has_layout_of(allocated), before.open_page == nowhere, @took_entry(before, page)
  require is_list(linked, @open_page, @open_pages),
    links.only_links_differ(linked, allocated.region, @open_pages)
  require every other: Int { @open_pages.has(other) == (other == page) }
  require wrote_to_page(arena.region, linked, page, number)
  require word(arena.region, number * entry_size) == page, is_new_page(arena.region, page, number)

  claim arena.is_valid()
    and @is_stored_in(arena)
    and arena.changed_only_for(was, :pages)
    and @has_slots_of(before)
  claim every other: Int {
    item_at(@pages, other) == item_at(before.pages, other) or item_at(@pages, other) == page
  }

  before.can_add_page(allocated, was, page)
  before.pages_are_apart(was)
  allocated.changed_one(was, page, :pages)
  wrote_to_pages(arena, allocated, linked, @open_pages, page, number)
  arena.changed_twice(allocated, was, :pages)
  links.list_is_kept(arena.region, linked, @open_page, @open_pages)
  prove before.has_directory(was.region) and before.has_valid_slots()
  @entry_was_taken(arena.region, before, was.region, page)
  prove every index in first..first + slots_per_page { before.serial_at(index) == 0 } by {
    if number < before.entry_count { before.has_slot(was, index) }
  }

  @has_new_page(arena, number, page)

  @changed_entry(arena, before, was, number, page)
}

proof fn Handles.has_new_page(self, arena: Arena, number: Int, page: Int) {
  spec first = number * slots_per_page

  require item_at(@pages, number) == page,
    0 < page,
    page + page_size <= arena.region.size <= 1 << 32
  require arena.owner(page) == :pages, arena.chunk_size(page) == page_size, @open_pages.has(page)
  require is_new_page(arena.region, page, number),
    every index in first..first + slots_per_page { @serial_at(index) == 0 }

  claim @has_page(arena, number)
}

// It's `before` with one entry made the first vacant one.
spec fn Handles.gave_up_entry(self, before: Handles) -> Bool {
  @vacant_entry < before.pages.size
    and @entry_count == before.entry_count
    and @last_serial == before.last_serial
    and @vacant_entries == [Int(@vacant_entry)] + before.vacant_entries
    and @pages == before.pages.with_item_at(@vacant_entry, nowhere)
    and @targets == before.targets
    and @serials == before.serials
}

proof fn Handles.entry_was_given_up(self, region: [u8], before: Handles, was: [u8]) {
  spec number = @vacant_entry

  require before.has_directory(was),
    @gave_up_entry(before),
    item_at(before.pages, number) != nowhere
  require before.pages.size == before.entry_count
  require word(region, number * entry_size) == before.vacant_entry * 2 + 1
  require same_between(region, was, 0, number * entry_size)
  require same_between(region, was, (number + 1) * entry_size, @entry_count * entry_size)

  claim @has_directory(region)
}

proof fn Handles.page_was_removed(
  self,
  arena: Arena,
  before: Handles,
  was: Arena,
  unlisted: Arena,
  linked: [u8],
  page: Int,
) {
  spec number = @vacant_entry

  require was.is_valid(),
    before.is_stored_in(was),
    unlisted.has_layout_of(was),
    @gave_up_entry(before)
  require page != nowhere, page == item_at(before.pages, number), not before.is_in_use(number)
  require arena.is_valid(), arena.changed_only(unlisted, page), arena.owner(page) == :nobody
  require is_list(linked, @open_page, @open_pages),
    links.only_links_differ(linked, was.region, @open_pages)
  require every other: Int {
    @open_pages.has(other) == (before.open_pages.has(other) and other != page)
  }

  require wrote_to_page(unlisted.region, linked, page, number)
  require word(unlisted.region, number * entry_size) == before.vacant_entry * 2 + 1

  claim @is_stored_in(arena) and arena.changed_only_for(was, :pages)

  before.has_entry(was, number)
  before.pages_are_apart(was)
  wrote_to_pages(unlisted, was, linked, @open_pages, page, number)
  arena.changed_one(unlisted, page, :pages)
  arena.changed_twice(unlisted, was, :pages)
  prove every other: Int {
    if other != page and was.owner(other) == :pages {
      keeps_page(arena, was, other)
        and same_between(
          arena.region,
          unlisted.region,
          other + links.next_offset,
          other + links_end,
        )
    }
  }

  links.list_is_kept(arena.region, unlisted.region, @open_page, @open_pages)
  unfold arena.keeps_reserved(unlisted)
  @entry_was_given_up(unlisted.region, before, was.region)
  prove @has_page(arena, number)
  @changed_entry(arena, before, was, number, page)
}

proof fn Handles.can_tell_if_in_use(self, arena: Arena, number: Int) {
  require arena.is_valid(), @is_stored_in(arena), item_at(@pages, number) != nowhere

  spec page = item_at(@pages, number)
  spec first = number * slots_per_page
  claim @is_in_use(number) == (vacancies(arena.region, page) != u64.max_value())

  @has_entry(arena, number)
  bits.all_bits(vacancies(arena.region, page))
  prove every index in first..first + slots_per_page {
    has_bit(vacancies(arena.region, page), index - first) == (@serial_at(index) == 0)
  }
}

proof fn Handles.keeps_pages_in_use(self, before: Handles, index: u32) {
  require every other: Int {
    other == index or @serial_at(other) == before.serial_at(other)
  }

  claim every number: Int {
    if before.is_in_use(number) and number != index / slots_per_page { @is_in_use(number) }
  }

  claim if @serial_at(index) != 0 { @is_in_use(index / slots_per_page) }
}

proof fn Handles.has_same_handles(self, before: Handles) {
  require @has_slots_of(before)
  claim every handle: Handle { @target(handle) == before.target(handle) }
  claim every block: Int { @holders(block) == before.holders(block) }
  claim every number: Int { @is_in_use(number) == before.is_in_use(number) }
}

proof fn Handles.was_moved(self, before: Handles, was: Arena, handle: Handle, block: Int) {
  require before.is_stored_in(was), before.last_serial <= @last_serial
  require @has_new_slot(
    before,
    handle.index,
    block,
    if block == nowhere { 0 } else { handle.serial },
  )
  require before.serial_at(handle.index) == handle.serial or before.serial_at(handle.index) == 0
  claim @moved_only(before, handle, block)
}

proof fn Handles.was_added(
  self,
  opened: Handles,
  before: Handles,
  arena: Arena,
  was: Arena,
  handle: Handle,
  block: Int,
) {
  require before.is_valid(was),
    opened.is_stored_in(arena),
    opened.has_slots_of(before),
    block != nowhere
  require @has_new_slot(opened, handle.index, block, handle.serial),
    opened.serial_at(handle.index) == 0
  require opened.last_serial <= @last_serial,
    item_at(@pages, handle.index / slots_per_page) == opened.open_page
  require every other: Int {
    item_at(@pages, other) == item_at(before.pages, other)
      or item_at(@pages, other) == opened.open_page
  }

  require arena.is_valid(), opened.open_page != nowhere
  claim @moved_only(before, handle, block) and before.target(handle) == nowhere
  claim every number: Int { item_at(@pages, number) == nowhere or @is_in_use(number) }

  opened.has_same_handles(before)
  @keeps_pages_in_use(opened, handle.index)
  prove every number: Int {
    number == handle.index / slots_per_page or item_at(@pages, number) != opened.open_page
  } by {
    opened.has_entry(arena, number)
    opened.has_entry(arena, handle.index / slots_per_page)
  }
}

// The list has just the handles in the slots before `end`.
spec fn Handles.are_listed_below(self, list: [Handle], end: Int) -> Bool {
  every handle: Handle {
    list.has(handle) == (handle.index < end and @serial_at(handle.index) == handle.serial)
  }
}

proof fn Handles.can_skip(self, arena: Arena, list: [Handle], number: Int) {
  require @has_page(arena, number), @are_listed_below(list, number * slots_per_page)
  claim if item_at(@pages, number) == nowhere {
    @are_listed_below(list, (number + 1) * slots_per_page)
  }
}

// What the other owners do never reaches the handles.
pub proof fn Handles.is_kept(self, arena: Arena, was: Arena, owner: Owner) {
  require was.is_valid(),
    arena.is_valid(),
    @is_valid(was),
    arena.changed_only_for(was, owner),
    owner != :pages
  claim @is_valid(arena)

  arena.keeps_other(was, owner, :pages)
  @directory_is_kept(arena.region, self, was.region)

  links.list_is_kept(arena.region, was.region, @open_page, @open_pages)
  prove every number in 0..@entry_count { @has_page(arena, number) } by {
    @page_is_kept(arena, self, was, number)
  }
}

// A handle counts among its block's holders, and two handles count twice.
pub proof fn Handles.counts(self, arena: Arena, handle: Handle) {
  require @is_valid(arena), @target(handle) != nowhere

  spec block = @target(handle)
  claim @has_given(handle) and @holders(block) >= 1
  claim every other: Handle {
    if other != handle and @target(other) == block { @holders(block) >= 2 }
  }
}

// A block only has holders if some handle leads to it.
pub proof fn Handles.has_holder(self, arena: Arena, block: Int) {
  require @is_valid(arena), @holders(block) > 0
  claim any handle: Handle { @target(handle) == block }

  index = @targets.find_where(target => target == block) else never
  prove @target(Handle { serial: @serials[index], index: u32(index) }) == block
}

pub proof fn Handles.has_few_holders(self, arena: Arena) {
  require @is_valid(arena)
  claim every block: Int { 0 <= @holders(block) < 1 << 29 }
}

pub proof fn Handles.is_empty_without_handles(self, arena: Arena) {
  require arena.is_valid(), @is_valid(arena), every handle: Handle { @target(handle) == nowhere }
  claim every block: Int { @holders(block) == 0 }
  claim every at: Int { arena.owner(at) != :pages }

  prove every index in 0..@serials.size { @serial_at(index) == 0 } by {
    prove @target(Handle { serial: @serials[index], index: u32(index) }) == item_at(@targets, index)
  }

  prove every number: Int { not @is_in_use(number) }
}

pub proof fn Handles.starts_valid(self, arena: Arena) {
  require arena.region.size <= 1 << 32, arena.region.size / page_size * entry_size <= arena.start
  require @is_blank(), every at: Int { arena.owner(at) == :nobody }
  claim @is_valid(arena) and every block: Int { @holders(block) == 0 }
  claim every handle: Handle { @target(handle) == nowhere }
}
