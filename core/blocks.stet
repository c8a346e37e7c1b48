// The layout of a block, which is a chunk that holds a caller's bytes.
//
//     | tag | holders | hash | kind | padding | is sealed | the bytes | the padding |
//     0     4         8      12     14        15          16
//
// The holders are the handles that lead to the block. Only a sealed block can have more than one.

part proofs/blocks

import ./arena { Arena, Owner, alignment }
import ./links { Address }
import ./memory { same_outside, word }

const holders_offset = 4
const hash_offset = 8
const kind_offset = 12
const padding_offset = 14
const sealed_offset = 15
pub const header_size = 16

// A block's header, as the claims see it. Where there's no block, it has these defaults.
pub spec data Header {
  footprint: Int = 0,
  padding: Int = 0,
  holders: Int = 0,
  hash: Int = 0,
  kind: Int = 0,
  is_sealed: Bool = false,
}

pub spec fn Header.is_block(self) -> Bool {
  0 <= @padding < alignment and header_size + @padding <= @footprint
}

pub spec fn Header.size(self) -> Int { @footprint - header_size - @padding }

pub spec fn header(arena: Arena, at: Int) -> Header {
  opaque
  region = arena.region
  if arena.owner(at) != :blocks
      or at + header_size > region.size
      or arena.chunk_size(at) < header_size {
    return Header {}
  }

  Header {
    footprint: arena.chunk_size(at),
    padding: region[at + padding_offset],
    holders: word(region, at + holders_offset),
    hash: word(region, at + hash_offset),
    kind: region.load_le16(at + kind_offset),
    is_sealed: region[at + sealed_offset] != 0,
  }
}

pub spec fn content(arena: Arena, at: Int) -> [u8] {
  opaque
  start = at + header_size
  end = start + header(arena, at).size()
  if header(arena, at).is_block() and 0 <= start and end <= arena.region.size {
    arena.region[start..end]
  } else {
    []
  }
}

pub spec fn is_block(arena: Arena, at: Int) -> Bool {
  arena.is_valid() and header(arena, at).is_block()
}

pub spec fn is_same(arena: Arena, before: Arena, at: Int) -> Bool {
  header(arena, at) == header(before, at) and content(arena, at) == content(before, at)
}

// Nothing has changed but this block, which may have been made or freed.
pub spec fn changed_only(arena: Arena, before: Arena, block: Int) -> Bool {
  arena.is_valid()
    and arena.changed_only_for(before, :blocks)
    and every at: Int { at == block or is_same(arena, before, at) }
}

pub spec fn has_new_header(arena: Arena, before: Arena, block: Int, expected: Header) -> Bool {
  changed_only(arena, before, block)
    and header(arena, block) == expected
    and content(arena, block) == content(before, block)
}

pub spec fn has_new_bytes(arena: Arena, before: Arena, block: Int) -> Bool {
  changed_only(arena, before, block)
    and header(arena, block) == header(before, block)
    and arena.free_bytes == before.free_bytes
    and content(arena, block).size == header(arena, block).size()
}

// The block is new, unsealed and has one holder.
pub spec fn was_created(arena: Arena, before: Arena, block: Int, kind: Int, size: Int) -> Bool {
  made = header(arena, block)
  changed_only(arena, before, block)
    and header(before, block) == Header {}
    and arena.free_bytes == before.free_bytes - made.footprint
    and made.is_block()
    and made.size() == size
    and made.kind == kind
    and made.holders == 1
    and not made.is_sealed
}

// How much of the region a block of this many bytes takes up.
pub fn footprint(size: Size) -> Int { header_size + size.round_up(alignment) }

// Makes an unsealed block with one holder. Its bytes are whatever was there before, so the caller
// has to overwrite them all.
pub fn create(edit arena: Arena, kind: u16, size: Size) -> Address? {
  proved require arena.is_valid()
  claim (result is not none) == (old arena).has_room(footprint(size))
  claim arena.has_lost_a_gap_at_most(old arena)
  claim every rest: Size {
    if (old arena).has_room(footprint(size) + rest) { arena.has_room(rest) }
  }

  claim if result is some(block) {
    was_created(arena, old arena, block, kind, size)
  } else {
    identical(arena, old arena)
  }

  chunk_size = try Size.of(footprint(size))
  block = try arena.allocate(chunk_size, :blocks)
  spec allocated = arena
  proof arena.holds(block)
  edit fields = arena.region[block..block + header_size]
  fields.store_le32(holders_offset, 1)
  fields.store_le16(kind_offset, kind)
  fields[padding_offset] = u8(chunk_size - header_size - size)
  fields[sealed_offset] = 0
  proof {
    others_are_kept(allocated, old arena, block)
    wrote_in(arena, allocated, block)
    arena.changed_twice(allocated, old arena, :blocks)
  }

  block
}

// Makes an unsealed block with one holder, and with another's kind and bytes.
pub fn duplicate(edit arena: Arena, original: Address) -> Address? {
  proved require is_block(arena, original)
  spec model = header(old arena, original)
  claim (result is not none) == (old arena).has_room(model.footprint)
  claim if result is some(block) {
    was_created(arena, old arena, block, model.kind, model.size())
      and content(arena, block) == content(old arena, original)
  } else {
    identical(arena, old arena)
  }

  size = bytes(arena, original).size
  proof is_in_bounds(arena, original)
  block = try create(edit arena, kind(arena, original), size)
  spec created = arena
  proof is_in_bounds(arena, original)
  arena.region.copy_items(original + header_size, block + header_size, size)
  proof wrote_bytes(arena, created, block)
  proof arena.changed_twice(created, old arena, :blocks)
  block
}

pub fn destroy(edit arena: Arena, block: Address) {
  proved require is_block(arena, block)
  claim changed_only(arena, old arena, block) and header(arena, block) == Header {}
  claim arena.free_bytes == old arena.free_bytes + header(old arena, block).footprint

  proof is_in_bounds(arena, block)
  arena.free(block)
  proof others_are_kept(arena, old arena, block)
}

// Where in the region a block's bytes are.
pub data Span { start: Address, end: Address }

pub spec fn is_span_of(span: Span, arena: Arena, block: Int) -> Bool {
  span.start == block + header_size
    and span.end == span.start + header(arena, block).size()
    and span.start <= span.end <= arena.region.size
    and arena.region[span.start..span.end] == content(arena, block)
}

pub fn span(arena: Arena, block: Address) -> Span {
  proved require is_block(arena, block)
  claim is_span_of(result, arena, block)
  claim result.start <= result.end <= arena.region.size

  end = block + arena.size_of(block) - arena.region[block + padding_offset]

  // Guards that end up in an importer's code can only use a claim that's quick to prove. Taking the
  // size from the range itself makes the second claim so.
  start = block + header_size
  Span { start, end: start + arena.region[start..end].size }
}

pub fn bytes(arena: Arena, block: Address) -> [u8] {
  proved require is_block(arena, block)
  claim result == content(arena, block) and result.size == header(arena, block).size()

  Span { start, end } = span(arena, block)
  arena.region[start..end]
}

pub fn write(edit arena: Arena, block: Address, source: [u8]) {
  proved require is_block(arena, block), source.size == header(arena, block).size()
  claim has_new_bytes(arena, old arena, block) and content(arena, block) == source

  Span { start, end } = span(arena, block)
  arena.region[start..end].copy_from(source)
  proof wrote_bytes(arena, old arena, block)
}

pub fn zero(edit arena: Arena, block: Address) {
  proved require is_block(arena, block)
  claim has_new_bytes(arena, old arena, block) and content(arena, block).all(byte => byte == 0)

  Span { start, end } = span(arena, block)
  arena.region[start..end].fill(0)
  proof wrote_bytes(arena, old arena, block)
}

pub fn footprint_of(arena: Arena, block: Address) -> Size {
  proved require is_block(arena, block)
  claim result == header(arena, block).footprint

  arena.size_of(block)
}

pub fn kind(arena: Arena, block: Address) -> u16 {
  proved require is_block(arena, block)
  claim result == header(arena, block).kind

  arena.region.load_le16(block + kind_offset)
}

pub fn holders(arena: Arena, block: Address) -> u32 {
  proved require is_block(arena, block)
  claim result == header(arena, block).holders

  arena.region.load_le32(block + holders_offset)
}

pub fn set_holders(edit arena: Arena, block: Address, count: u32) {
  proved require is_block(arena, block)
  claim has_new_header(arena, old arena, block, Header {
    ..header(old arena, block),
    holders: count,
  })

  proof is_in_bounds(arena, block)
  arena.region.store_le32(block + holders_offset, count)
  proof wrote_header(arena, old arena, block)
}

pub fn is_sealed(arena: Arena, block: Address) -> Bool {
  proved require is_block(arena, block)
  claim result == header(arena, block).is_sealed

  arena.region[block + sealed_offset] != 0
}

// The hash is kept so that the block can leave its index without being read again.
pub fn seal(edit arena: Arena, block: Address, hash: u32) {
  proved require is_block(arena, block)
  claim has_new_header(arena, old arena, block, Header {
    ..header(old arena, block),
    hash,
    is_sealed: true,
  })

  proof is_in_bounds(arena, block)
  arena.region.store_le32(block + hash_offset, hash)
  arena.region[block + sealed_offset] = 1
  proof wrote_header(arena, old arena, block)
}

pub fn unseal(edit arena: Arena, block: Address) {
  proved require is_block(arena, block)
  claim has_new_header(arena, old arena, block, Header {
    ..header(old arena, block),
    is_sealed: false,
  })

  arena.region[block + sealed_offset] = 0
  proof wrote_header(arena, old arena, block)
}

pub fn set_hash(edit arena: Arena, block: Address, hash: u32) {
  proved require is_block(arena, block)
  claim has_new_header(arena, old arena, block, Header { ..header(old arena, block), hash })

  proof is_in_bounds(arena, block)
  arena.region.store_le32(block + hash_offset, hash)
  proof wrote_header(arena, old arena, block)
}

// The hash that the block was last given, by `seal` or `set_hash`.
pub fn hash(arena: Arena, block: Address) -> u32 {
  proved require is_block(arena, block)
  claim result == header(arena, block).hash

  arena.region.load_le32(block + hash_offset)
}
