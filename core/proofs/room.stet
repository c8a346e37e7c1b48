// The promise of room, which says when `allocate` and `store` can't be refused.
part of twinheap

// A new block needs a gap, and its handle needs a slot. If every slot is taken, that means a whole
// page, or at the least the head and first row of a split one. So any of these is enough:
// - One gap holds the block, along with a whole page if every slot is taken.
// - One gap holds the block, a head and a row.
// - There's a gap for each of those three pieces, whichever order they're taken in.
//
// The last two don't help a heap that has all the handles that its directory can list.
spec fn State.is_sure_to_fit(self, size: Size) -> Bool {
  fits_whole = @arena.has_room(@room_needed(size))
  fits_split = @arena.has_room(blocks.footprint(size) + handles.head_size + handles.row_size)
  fits_in_pieces = @arena.gaps_that_hold(gap_for_any_piece(size)) >= 3
  fits_whole or ((fits_split or fits_in_pieces) and not @handles.is_full(@arena.region.size))
}

spec fn State.room_needed(self, size: Size) -> Int {
  blocks.footprint(size) + if @handles.is_out_of_slots() { handles.page_size } else { 0 }
}

// A gap this long holds the block, a row or a head, which is shorter than a row.
spec fn gap_for_any_piece(size: Size) -> Int { max(blocks.footprint(size), handles.row_size) }

// README.md gives the promise in these figures, so a change of layout mustn't quietly move them.
// A block of 81 bytes is the smallest that leaves a gap for a row when it's freed.
claim handles.head_size + handles.row_size == 160 and handles.row_size == 104
claim blocks.footprint(80) < handles.row_size and handles.row_size == blocks.footprint(81)
