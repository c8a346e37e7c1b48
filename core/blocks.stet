// The layout of a block, which is a chunk that holds a caller's bytes.
//
//     | tag | holders | hash | kind | padding | is sealed | the bytes | the padding |
//     0     4         8      12     14        15          16
//
// The holders are the handles that lead to the block. Only a sealed block can have more than one.
import ./arena { Arena, alignment }
import ./links { Address }

const holders_offset = 4
const hash_offset = 8
const kind_offset = 12
const padding_offset = 14
const sealed_offset = 15
const header_size = 16

// How much of the region a block of this many bytes takes up.
pub fn footprint(size: Size) -> Int { header_size + size.round_up(alignment) }

// Makes an unsealed block with one holder. Its bytes are whatever was there before, so the caller
// has to overwrite them all.
pub fn create(edit arena: Arena, kind: u16, size: Size) -> Address? {
  chunk_size = try Size.of(footprint(size))
  block = try arena.allocate(chunk_size, :blocks)
  edit header = arena.region[block..block + header_size]
  header.store_le32(holders_offset, 1)
  header.store_le16(kind_offset, kind)
  header[padding_offset] = u8(chunk_size - header_size - size)
  header[sealed_offset] = 0
  block
}

// Makes an unsealed block with one holder, and with another's kind and bytes.
pub fn duplicate(edit arena: Arena, original: Address) -> Address? {
  size = bytes(arena, original).size
  block = try create(edit arena, kind(arena, original), size)
  arena.region.copy_items(original + header_size, block + header_size, size)
  block
}

pub fn bytes(arena: Arena, block: Address) -> edit [u8] {
  end = block + arena.size_of(block) - arena.region[block + padding_offset]
  arena.region[block + header_size..end]
}

pub fn kind(arena: Arena, block: Address) -> u16 { arena.region.load_le16(block + kind_offset) }

pub fn holders(arena: Arena, block: Address) -> u32 {
  arena.region.load_le32(block + holders_offset)
}

pub fn set_holders(edit arena: Arena, block: Address, count: u32) {
  arena.region.store_le32(block + holders_offset, count)
}

pub fn is_sealed(arena: Arena, block: Address) -> Bool { arena.region[block + sealed_offset] != 0 }

// The hash is kept so that the block can leave its index without being read again.
pub fn seal(edit arena: Arena, block: Address, hash: u32) {
  arena.region.store_le32(block + hash_offset, hash)
  arena.region[block + sealed_offset] = 1
}

pub fn unseal(edit arena: Arena, block: Address) { arena.region[block + sealed_offset] = 0 }

// The hash that the block was sealed with.
pub fn hash(arena: Arena, block: Address) -> u32 { arena.region.load_le32(block + hash_offset) }
