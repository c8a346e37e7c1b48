// Lemmas about which changes to the region leave a block as it was.
part of blocks

pub proof fn is_in_bounds(arena: Arena, block: Int) {
  require is_block(arena, block)

  spec found = header(arena, block)
  spec start = block + header_size
  claim arena.owner(block) == :blocks and arena.chunk_size(block) == found.footprint
  claim 0 < block and block + found.footprint < arena.region.size <= 1 << 32
  claim found.footprint % alignment == 0
    and word(arena.region, block) / alignment * alignment == found.footprint
  claim content(arena, block) == arena.region[start..start + found.size()]
}

pub proof fn have_one_footprint(arena: Arena, one: Int, other: Int) {
  require is_block(arena, one), is_block(arena, other), content(arena, one) == content(arena, other)
  claim header(arena, one).footprint == header(arena, other).footprint
}

proof fn others_are_kept(arena: Arena, before: Arena, block: Int) {
  require arena.is_valid(), before.is_valid(), arena.changed_only(before, block)
  require arena.is_open_to(:blocks, block), before.is_open_to(:blocks, block)
  claim changed_only(arena, before, block)
}

// What the pages and the indexes do never reaches a block.
pub proof fn are_kept(arena: Arena, before: Arena, owner: Owner) {
  require arena.is_valid(),
    before.is_valid(),
    arena.changed_only_for(before, owner),
    owner != :blocks
  claim every at: Int { is_same(arena, before, at) }

  arena.keeps_chunks_apart()
  unfold arena.changed_only_for(before, owner)
}

proof fn wrote_in(arena: Arena, before: Arena, block: Int) {
  require before.is_valid(), before.owner(block) == :blocks, arena.has_layout_of(before)
  require same_outside(
    arena.region,
    before.region,
    block + holders_offset,
    block + before.chunk_size(block),
  )
  claim changed_only(arena, before, block)

  arena.wrote_in(before, block)
}

proof fn wrote_header(arena: Arena, before: Arena, block: Int) {
  require is_block(before, block), arena.has_layout_of(before)
  require same_outside(arena.region, before.region, block + holders_offset, block + header_size)
  require header(arena, block).padding == header(before, block).padding
  claim changed_only(arena, before, block) and content(arena, block) == content(before, block)

  wrote_in(arena, before, block)
}

// Nothing differs but the block's bytes, as after a write through `bytes`.
pub spec fn only_bytes_differ(arena: Arena, before: Arena, block: Int) -> Bool {
  start = block + header_size
  arena.has_layout_of(before)
    and same_outside(arena.region, before.region, start, start + header(before, block).size())
}

pub proof fn wrote_bytes(arena: Arena, before: Arena, block: Int) {
  require is_block(before, block), only_bytes_differ(arena, before, block)

  spec start = block + header_size
  spec end = start + header(before, block).size()
  claim has_new_bytes(arena, before, block)
  claim 0 <= start <= end <= arena.region.size and content(arena, block) == arena.region[start..end]

  wrote_in(arena, before, block)
}
