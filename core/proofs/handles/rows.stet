// Adding and removing the rows of a split page, and the order in which they're needed.
part of handles

spec fn Handles.has_no_rows(self, number: Int, count: Int) -> Bool {
  every row_number in number * rows_per_page..number * rows_per_page + count {
    item_at(@rows, row_number) == nowhere
  }
}

spec fn Handles.can_link(self, arena: Arena, row_number: Int, row: Int) -> Bool {
  number = row_number / rows_per_page
  item_at(@pages, number) != nowhere
    and @is_split(number)
    and @is_vacant_between(row_number * slots_per_row, (row_number + 1) * slots_per_row)
    and (row == nowhere
      or (is_chunk(arena, row, row_size)
        and not @uses(row)
        and is_zeroed(arena.region, row + row_slots_offset, row + row_size)))
}

spec fn Handles.has_new_row(self, before: Handles, row_number: Int, row: Int) -> Bool {
  0 <= row_number < before.rows.size
    and @rows == before.rows.with_item_at(row_number, row)
    and identical(self, Handles { ..before, rows: @rows })
}

spec fn Handles.has_only_new_rows(self, before: Handles, number: Int) -> Bool {
  identical(self, Handles { ..before, rows: @rows }) and @keeps_other_pages(before, number)
}

proof fn Handles.changed_link(
  self,
  arena: Arena,
  before: Handles,
  was: Arena,
  row_number: Int,
  row: Int,
) {
  spec number = row_number / rows_per_page
  spec head = item_at(before.pages, number)
  spec link = link_at(head, row_number)

  require was.is_valid(), before.has_contents(was), arena.has_layout_of(was)
  require before.can_link(was, row_number, row), @has_new_row(before, row_number, row)
  require same_outside(arena.region, was.region, link, link + link_size),
    word(arena.region, link) == row

  claim arena.is_valid() and @has_contents(arena) and arena.changed_only_for(was, :pages)

  before.has_entry(was, number)
  before.uses_pages(was)
  wrote_to_pages(arena, was, was.region, @open_pages, head, number, nowhere, nowhere)
  links.list_is_kept(arena.region, was.region, @open_page, @open_pages)
  @directory_is_kept(arena.region, before, was.region)
  @row_has_chunk(was, before, row_number, row)
  @link_is_in_header(arena.region, before, was.region, row_number, row)
  @changed_places(arena.region, before, was, number)
  @changed_entry(arena, before, was, number, head)
}

proof fn Handles.row_has_chunk(self, arena: Arena, before: Handles, row_number: Int, row: Int) {
  require before.has_chunks(arena), before.can_link(arena, row_number, row)
  require @has_new_row(before, row_number, row)
  claim @has_chunks(arena) and @keeps_other_pages(before, row_number / rows_per_page)
  claim every index: Int {
    slot = @slot_at(index)
    slot == before.slot_at(index)
      or (@serial_at(index) == 0
        and (slot == nowhere or is_zeroed(arena.region, slot, slot + slot_size)))
  }
}

proof fn Handles.link_is_in_header(
  self,
  region: [u8],
  before: Handles,
  was: [u8],
  row_number: Int,
  row: Int,
) {
  spec number = row_number / rows_per_page
  spec head = item_at(before.pages, number)
  spec link = link_at(head, row_number)

  require before.has_header(was, number), head != nowhere, @is_split(number)
  require @has_new_row(before, row_number, row)
  require same_outside(region, was, link, link + link_size), word(region, link) == row

  claim @has_header(region, number)
}

// A page that lacks a row has vacant slots, so it's open.
proof fn Handles.is_open_if_short(self, arena: Arena, row_number: Int) {
  require arena.is_valid(), @has_contents(arena), @lacks_row(row_number)
  claim @open_pages.has(item_at(@pages, row_number / rows_per_page))
  claim @is_vacant_between(row_number * slots_per_row, (row_number + 1) * slots_per_row)

  prove @fits(arena)
  prove every index in row_number * slots_per_row..(row_number + 1) * slots_per_row {
    @serial_at(index) == 0
  } by {
    unfold @slot_at(index)
  }

  @has_slot(arena, row_number * slots_per_row)
}

// A page may have gone, but each one that's left is where it was, and has the same rows.
spec fn Handles.has_only_pages_of(self, before: Handles) -> Bool {
  every row_number: Int {
    number = row_number / rows_per_page
    item_at(@pages, number) == nowhere
      or (item_at(@pages, number) == item_at(before.pages, number)
        and @is_split(number) == before.is_split(number)
        and item_at(@rows, row_number) == item_at(before.rows, row_number))
  }
}

proof fn Handles.stays_in_order(self, arena: Arena, before: Handles) {
  require arena.is_valid(), @has_contents(arena), before.is_in_order(), @keeps_last_open(before)
  require @has_only_pages_of(before)
  claim @is_in_order()

  prove every row_number: Int {
    if @lacks_row(row_number) {
      before.lacks_row(row_number) and @open_pages.has(item_at(@pages, row_number / rows_per_page))
    }
  } by {
    @is_open_if_short(arena, row_number)
  }
}

// The first vacant slot only lacks its row if every other slot is taken.
proof fn Handles.needs_row(self, arena: Arena, index: Int) {
  spec row_number = index / slots_per_row

  require arena.is_valid(), @has_contents(arena), @is_in_order()
  require @is_first_vacant(index), @slot_at(index) == nowhere

  claim @is_out_of_slots() and @lacks_row(row_number)
  claim @is_vacant_between(row_number * slots_per_row, (row_number + 1) * slots_per_row)

  spec number = index / slots_per_page
  prove row_number / rows_per_page == number and @lacks_row(row_number)
  @is_open_if_short(arena, row_number)
  prove @open_pages.size == 1
  prove are_different(@pages)
  prove every other: Int { @slot_at(other) == nowhere or @serial_at(other) != 0 } by {
    if @slot_at(other) != nowhere {
      if other / slots_per_page == number { prove other < index } else { @has_slot(arena, other) }
    }
  }
}

proof fn Handles.row_was_added(
  self,
  arena: Arena,
  before: Handles,
  was: Arena,
  index: Int,
  row: Int,
) {
  spec row_number = index / slots_per_row

  require was.is_valid(), before.has_spare(was, row), arena.has_layout_of(was)
  require before.is_in_order(), before.is_first_vacant(index), before.lacks_row(row_number)
  require @has_new_row(before, row_number, row)

  claim @uses_all_but(arena, nowhere) and @is_in_order() and @slot_at(index) != nowhere
  claim @has_only_new_rows(before, index / slots_per_page)

  was.holds(row)
  prove every earlier in index / slots_per_page * rows_per_page..row_number {
    not before.lacks_row(earlier)
  } by {
    if before.lacks_row(earlier) { before.is_open_if_short(was, earlier) }
  }
}

proof fn Handles.row_was_removed(self, arena: Arena, before: Handles, was: Arena, row_number: Int) {
  spec row = item_at(before.rows, row_number)

  require before.is_stored_in(was), @has_contents(arena), arena.has_layout_of(was)
  require @has_new_row(before, row_number, nowhere), row != nowhere

  claim @has_spare(arena, row)

  before.uses_pages(was)
}

proof fn Handles.starts_in_order(self, arena: Arena, before: Handles, number: Int) {
  require @has_new_page(before, number, @open_page, @is_split(number))
  require every row_number: Int { not before.lacks_row(row_number) }
  claim @is_in_order()
  claim @is_split(number) or every row_number: Int { not @lacks_row(row_number) }

  prove @open_pages.has(@open_page)
}
