// Giving a page an entry in the directory and taking it back, and why the entries don't run out.
part of handles

spec fn vacant_serials() -> [u64] { range_list(0, slots_per_page).map(_ => u64(0)) }

spec fn is_new_page(region: [u8], page: Int, size: Int, number: Int) -> Bool {
  word(region, page + number_offset) == number
    and vacancies(region, page) == u64.max_value()
    and is_zeroed(region, page + slots_offset, page + size)
}

// With no open page, every page is full.
proof fn Handles.has_no_vacancy(self, arena: Arena) {
  require arena.is_valid(), @has_contents(arena), @open_page == nowhere
  claim @is_out_of_slots() and @open_pages.size == 0 and @fits(arena)
  claim every row_number: Int { not @lacks_row(row_number) }
  claim if @vacant_entry == arena.region.size / page_size { @is_full(arena.region.size) }

  prove every index: Int {
    if index >= 0 and item_at(@pages, index / slots_per_page) != nowhere { @serial_at(index) != 0 }
  } by {
    @has_slot(arena, index)
  }

  prove every row_number: Int { not @lacks_row(row_number) } by {
    if @lacks_row(row_number) { @is_open_if_short(arena, row_number) }
  }
}

// A full page, whole or split, covers eight stretches of this size that no other does.
const stretch_size = page_size / rows_per_page

// The chunk that has one of those stretches. The last eight are of a page that's not in the table
// yet.
spec fn Handles.stretch_chunk(self, page: Int, stretch: Int) -> Int {
  number = stretch / rows_per_page
  if number == @entry_count { return page }
  if @is_split(number) { item_at(@rows, stretch) } else { item_at(@pages, number) }
}

spec fn Handles.stretch_start(self, page: Int, stretch: Int) -> Int {
  opaque
  offset = if @is_split(stretch / rows_per_page) {
    0
  } else {
    stretch % rows_per_page * stretch_size
  }

  @stretch_chunk(page, stretch) + offset
}

spec fn Handles.has_only_full_pages(self, arena: Arena, page: Int) -> Bool {
  @fits(arena)
    and @has_chunks(arena)
    and is_chunk(arena, page, page_size)
    and not @uses(page)
    and (every number in 0..@entry_count { item_at(@pages, number) != nowhere })
    and every row_number: Int { not @lacks_row(row_number) }
}

proof fn Handles.stretches_are_apart(self, arena: Arena, page: Int, one: Int, other: Int) {
  require arena.is_valid(), @has_only_full_pages(arena, page)
  require 0 <= one < other < (@entry_count + 1) * rows_per_page
  claim @stretch_start(page, one) / stretch_size != @stretch_start(page, other) / stretch_size

  if @stretch_chunk(page, one) != @stretch_chunk(page, other) { arena.keeps_chunks_apart() }
}

// So the directory has an entry for a whole page whenever the region has room for one.
proof fn Handles.has_spare_entry(self, arena: Arena, page: Int) {
  require arena.is_valid(), @has_only_full_pages(arena, page)
  claim @entry_count < arena.region.size / page_size

  spec count = (@entry_count + 1) * rows_per_page
  spec most = arena.region.size / stretch_size
  spec cells = range_list(0, count).map(stretch => @stretch_start(page, stretch) / stretch_size)
  prove every other in 0..count {
    every one in 0..other { cells[one] != cells[other] }
  } by {
    @stretches_are_apart(arena, page, one, other)
  }

  pigeonhole_in_range(cells, cell => cell, 0, most)
}

proof fn Handles.can_add_page(self, arena: Arena, was: Arena, page: Int) {
  spec size = arena.chunk_size(page)

  require was.is_valid(), @is_stored_in(was), @open_page == nowhere
  require arena.is_valid(), has_new_chunk(arena, was, page, size)
  require size == page_size or (size == head_size and @vacant_entry != was.region.size / page_size)

  claim 0 < page and page + size <= arena.region.size <= 1 << 32
  claim @vacant_entry < arena.region.size / page_size
  claim @has_spare(arena, page) and arena.changed_only_for(was, :pages)

  @took_chunk(arena, arena, was, page)
  @has_no_vacancy(was)
  if @vacant_entry == @entry_count and size == page_size { @has_spare_entry(arena, page) }
}

spec fn Handles.can_list(self, arena: Arena, page: Int, is_split: Bool) -> Bool {
  arena.chunk_size(page) == size_of_page(is_split)
    and is_new_page(arena.region, page, size_of_page(is_split), @vacant_entry)
    and @vacant_entry < arena.region.size / page_size
}

proof fn Handles.has_vacant_entry(self, arena: Arena, page: Int) {
  require arena.is_valid(), @has_spare(arena, page), @open_page == nowhere
  claim @fits(arena) and arena.start <= page and 0 < page and page % 8 == 0
  claim page + arena.chunk_size(page) <= arena.region.size
  claim @open_pages.size == 0 and is_list(arena.region, @open_page, @open_pages)
  claim @vacant_entry <= @entry_count and item_at(@pages, @vacant_entry) == nowhere
  claim (@vacant_entry == @entry_count) == (@vacant_entries.size == 0)
  claim if @vacant_entry < @entry_count {
    word(arena.region, @vacant_entry * entry_size) == @vacant_entry_at(1) * 2 + 1
  }
}

// It's `before` with this page in the first vacant entry, or else in a new one.
spec fn Handles.took_entry(self, before: Handles, page: Int, is_split: Bool) -> Bool {
  number = before.vacant_entry
  number <= before.pages.size
    and before.splits.size == before.pages.size
    and @last_serial == before.last_serial
    and if number == before.pages.size {
      @entry_count == number + 1
        and @vacant_entry == number + 1
        and @vacant_entries.size == 0
        and before.vacant_entries.size == 0
        and @pages == before.pages + [page]
        and @splits == before.splits + [is_split]
        and @rows == before.rows + zeros(rows_per_page)
        and @targets == before.targets + zeros(slots_per_page)
        and @serials == before.serials + vacant_serials()
    } else {
      @entry_count == before.entry_count
        and @vacant_entry == before.vacant_entry_at(1)
        and before.vacant_entries.size > 0
        and @vacant_entries == before.vacant_entries[1..]
        and @pages == before.pages.with_item_at(number, page)
        and @splits == before.splits.with_item_at(number, is_split)
        and @rows == before.rows
        and @targets == before.targets
        and @serials == before.serials
    }
}

// The new page has no rows yet, and is the only one that's open.
spec fn Handles.has_new_page(
  self,
  before: Handles,
  number: Int,
  page: Int,
  is_split: Bool,
) -> Bool {
  item_at(before.pages, number) == nowhere
    and item_at(@pages, number) == page
    and @is_split(number) == is_split
    and @keeps_other_pages(before, number)
    and @has_no_rows(number, rows_per_page)
    and @open_page == page
    and page != nowhere
    and every other: Int { @open_pages.has(other) == (other == page) }
}

proof fn Handles.lists_were_extended(self, before: Handles, was: Arena, page: Int, is_split: Bool) {
  spec number = before.vacant_entry

  require before.fits(was),
    @took_entry(before, page, is_split),
    number < was.region.size / page_size

  claim @fits(was) and @has_slots_of(before)
  claim every other: Int {
    item_at(@pages, other) == if other == number { page } else { item_at(before.pages, other) }
  }

  claim every other: Int {
    @is_split(other) == if other == number { is_split } else { before.is_split(other) }
  }

  claim every row_number: Int {
    item_at(@rows, row_number) == item_at(before.rows, row_number)
  }
}

proof fn Handles.entry_was_taken(
  self,
  region: [u8],
  before: Handles,
  was: [u8],
  page: Int,
  is_split: Bool,
) {
  spec number = before.vacant_entry

  require before.has_directory(was),
    @took_entry(before, page, is_split),
    page != nowhere,
    before.pages.size == before.entry_count
  require word(region, number * entry_size) == @entry_for(number)
  require same_between(region, was, 0, number * entry_size)
  require same_between(region, was, (number + 1) * entry_size, @entry_count * entry_size)

  claim @has_directory(region)
}

proof fn Handles.page_has_chunk(
  self,
  arena: Arena,
  before: Handles,
  number: Int,
  page: Int,
  is_split: Bool,
) {
  require before.fits(arena), @fits(arena), before.has_chunks(arena)
  require @has_new_page(before, number, page, is_split)
  require is_chunk(arena, page, size_of_page(is_split)), not before.uses(page)
  require every row_number: Int {
    item_at(@rows, row_number) == item_at(before.rows, row_number)
  }

  claim @has_chunks(arena)
  claim every chunk: Int {
    if before.uses(chunk) or chunk == page { @uses(chunk) }
  }
}

proof fn Handles.page_was_added(
  self,
  arena: Arena,
  before: Handles,
  was: Arena,
  linked: [u8],
  page: Int,
  is_split: Bool,
) {
  spec number = before.vacant_entry

  require was.is_valid(), before.has_spare(was, page), before.can_list(was, page, is_split)
  require arena.has_layout_of(was), before.open_page == nowhere, @took_entry(before, page, is_split)
  require is_list(linked, @open_page, @open_pages), @open_page == page
  require links.only_links_differ(linked, was.region, @open_pages)
  require every other: Int { @open_pages.has(other) == (other == page) }
  require same_outside(arena.region, linked, number * entry_size, (number + 1) * entry_size)
  require word(arena.region, number * entry_size)
    == page + if is_split { Int(split_entry_flag) } else { 0 }

  claim arena.is_valid() and @is_stored_in(arena) and arena.changed_only_for(was, :pages)
  claim @has_slots_of(before) and @has_new_page(before, number, page, is_split)

  before.has_vacant_entry(was, page)
  prove before.has_directory(was.region) and before.has_valid_slots() and before.has_chunks(was)
  before.has_nothing_for(was, number)
  @lists_were_extended(before, was, page, is_split)
  @page_has_chunk(was, before, number, page, is_split)
  wrote_to_pages(arena, was, linked, @open_pages, page, number, nowhere, nowhere)
  links.list_is_kept(arena.region, linked, @open_page, @open_pages)
  @entry_was_taken(arena.region, before, was.region, page, is_split)
  @has_new_header(arena.region, was.region, number)
  @changed_places(arena.region, before, was, number)
  @changed_entry(arena, before, was, number, page)
}

proof fn Handles.has_nothing_for(self, arena: Arena, number: Int) {
  require @has_contents(arena), item_at(@pages, number) == nowhere, number >= 0
  claim @has_no_rows(number, rows_per_page)
  claim every index in number * slots_per_page..(number + 1) * slots_per_page {
    @serial_at(index) == 0
  }
}

proof fn Handles.has_new_header(self, region: [u8], was: [u8], number: Int) {
  spec page = item_at(@pages, number)
  spec first = number * slots_per_page

  require number >= 0, page > 0, @open_pages.has(page), @has_no_rows(number, rows_per_page)
  require is_new_page(was, page, size_of_page(@is_split(number)), number)
  require same_between(region, was, page + links_end, header_end(page, @is_split(number)))
  require @is_vacant_between(first, first + slots_per_page)

  claim @has_header(region, number)
  claim every index in first..first + slots_per_page {
    slot = @slot_at(index)
    slot == nowhere or is_zeroed(was, slot, slot + slot_size)
  }
}

// It's `before` with one entry made the first vacant one.
spec fn Handles.gave_up_entry(self, before: Handles) -> Bool {
  @vacant_entry < before.pages.size
    and @entry_count == before.entry_count
    and @last_serial == before.last_serial
    and @vacant_entries == [Int(@vacant_entry)] + before.vacant_entries
    and @pages == before.pages.with_item_at(@vacant_entry, nowhere)
    and @splits == before.splits
    and @rows == before.rows
    and @targets == before.targets
    and @serials == before.serials
}

proof fn Handles.entry_was_given_up(self, region: [u8], before: Handles, was: [u8]) {
  spec number = @vacant_entry

  require before.has_directory(was),
    @gave_up_entry(before),
    item_at(before.pages, number) != nowhere
  require before.pages.size == before.entry_count
  require word(region, number * entry_size) == before.vacant_entry * 2 + 1
  require same_between(region, was, 0, number * entry_size)
  require same_between(region, was, (number + 1) * entry_size, @entry_count * entry_size)

  claim @has_directory(region)
}

proof fn Handles.page_lost_chunk(self, arena: Arena, before: Handles, page: Int) {
  spec number = @vacant_entry

  require before.has_chunks(arena),
    @gave_up_entry(before),
    before.has_no_rows(number, rows_per_page)
  require before.fits(arena), page != nowhere, page == item_at(before.pages, number)
  require every other: Int {
    @open_pages.has(other) == (before.open_pages.has(other) and other != page)
  }

  claim @has_chunks(arena) and @keeps_other_pages(before, number)
  claim every chunk: Int { @uses(chunk) == (before.uses(chunk) and chunk != page) }
}

proof fn Handles.page_was_removed(
  self,
  arena: Arena,
  before: Handles,
  was: Arena,
  linked: [u8],
  page: Int,
) {
  spec number = @vacant_entry

  require was.is_valid(), before.is_stored_in(was), arena.has_layout_of(was), @gave_up_entry(before)
  require page != nowhere, page == item_at(before.pages, number), not before.is_in_use(number)
  require before.has_no_rows(number, rows_per_page)
  require is_list(linked, @open_page, @open_pages),
    links.only_links_differ(linked, was.region, @open_pages)
  require every other: Int {
    @open_pages.has(other) == (before.open_pages.has(other) and other != page)
  }

  require same_outside(arena.region, linked, number * entry_size, (number + 1) * entry_size)
  require word(arena.region, number * entry_size) == before.vacant_entry * 2 + 1

  claim arena.is_valid() and @has_spare(arena, page) and arena.changed_only_for(was, :pages)
  claim @keeps_other_pages(before, number)

  before.has_entry(was, number)
  before.uses_pages(was)
  @page_lost_chunk(was, before, page)
  wrote_to_pages(arena, was, linked, @open_pages, page, number, nowhere, nowhere)
  links.list_is_kept(arena.region, linked, @open_page, @open_pages)
  @entry_was_given_up(arena.region, before, was.region)

  @changed_places(arena.region, before, was, number)
  @changed_entry(arena, before, was, number, page)
}
