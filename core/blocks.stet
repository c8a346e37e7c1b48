// The layout of a block, which is a chunk that holds a caller's bytes.
//
//     | tag | holders | hash | kind | padding | is sealed | the bytes | the padding |
//     0     4         8      12     14        15          16
import ./arena { Arena, alignment }
import ./links { Address }

const padding_offset = 14
const header_size = 16

// How much of the region a block of this many bytes takes up.
pub fn footprint(size: Size) -> Int { header_size + size.round_up(alignment) }

// The block's bytes are whatever was there before, so the caller has to overwrite them all.
pub fn create(edit arena: Arena, size: Size) -> Address? {
  chunk_size = try Size.of(footprint(size))
  block = try arena.allocate(chunk_size)
  arena.region[block + padding_offset] = u8(chunk_size - header_size - size)
  block
}

pub fn bytes(arena: Arena, block: Address) -> edit [u8] {
  end = block + arena.size_of(block) - arena.region[block + padding_offset]
  arena.region[block + header_size..end]
}
