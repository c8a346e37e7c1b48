// Doubly linked lists whose links are stored in the region, in the chunks that they join.

// An offset into the region. It's stored in four bytes, which limits a region to 4 GiB.
pub type Address = Int where 0 <= it < 1 << 32

// No chunk starts at 0, so that address can mark the end of a list or an empty place.
pub const nowhere = 0

// The links come after a chunk's tag.
const next_offset = 4
const previous_offset = 8
pub const links_end = 12

pub fn next(region: [u8], chunk: Address) -> Address { region.load_le32(chunk + next_offset) }

pub fn push(edit region: [u8], edit head: u32, chunk: Address) {
  region.store_le32(chunk + next_offset, head)
  region.store_le32(chunk + previous_offset, nowhere)
  if head != nowhere { region.store_le32(Int(head) + previous_offset, u32(chunk)) }
  head = u32(chunk)
}

pub fn remove(edit region: [u8], edit head: u32, chunk: Address) {
  following = region.load_le32(chunk + next_offset)
  previous = region.load_le32(chunk + previous_offset)
  if following != nowhere {
    region.store_le32(Int(following) + previous_offset, previous)
  }

  if previous == nowhere {
    head = following
  } else {
    region.store_le32(Int(previous) + next_offset, following)
  }
}
