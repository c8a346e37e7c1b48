// Doubly linked lists whose links are stored in the region, in the chunks that they join.
//
// Each list's owner keeps its members in order for the proofs, and passes them to these functions.

part proofs/links

import ./memory { item_at, word }

// An offset into the region. It's stored in four bytes, which limits a region to 4 GiB.
pub type Address = Int where 0 <= it < 1 << 32

// No chunk starts at 0, so that address can mark the end of a list or an empty place.
pub const nowhere = 0

// The links come after a chunk's tag.
pub const next_offset = 4
const previous_offset = 8
pub const links_end = 12

pub type Members = ProofOnly<List<Int>>

pub spec fn are_apart(one: Int, other: Int) -> Bool {
  one + links_end <= other or other + links_end <= one
}

// The links lead from the head through just these chunks, in both directions.
pub spec fn is_list(region: [u8], head: Int, members: [Int]) -> Bool {
  opaque
  region.size <= 1 << 32
    and head == item_at(members, 0)
    and (every i in 0..members.size {
      nowhere < members[i] <= region.size - links_end
        and word(region, members[i] + next_offset) == item_at(members, i + 1)
        and word(region, members[i] + previous_offset) == item_at(members, i - 1)
    })
    and (every j in 0..members.size {
      every i in 0..j { are_apart(members[i], members[j]) }
    })
}

pub spec fn last_of(members: [Int]) -> Int { item_at(members, members.size - 1) }

pub spec fn is_in_links(member: Int, at: Int) -> Bool {
  member + next_offset <= at < member + links_end
}

pub spec fn only_links_differ(region: [u8], before: [u8], members: [Int]) -> Bool {
  region.size == before.size and every i in 0..region.size {
    region[i] == before[i] or any member in members { is_in_links(member, i) }
  }
}

pub fn next(region: [u8], chunk: Address) -> Address {
  proved require chunk + links_end <= region.size <= 1 << 32
  claim result == word(region, chunk + next_offset)

  region.load_le32(chunk + next_offset)
}

// Returns the new members.
pub fn push(edit region: [u8], edit head: u32, members: Members, chunk: Address) -> Members {
  proved require is_list(region, head, members), nowhere < chunk <= region.size - links_end
  proved require every member in members { are_apart(member, chunk) }
  claim is_list(region, head, result) and head == chunk
  claim every member: Int {
    result.has(member) == (members.has(member) or member == chunk)
  }

  claim only_links_differ(region, old region, result)
  claim members.is_empty() or last_of(result) == last_of(members)

  region.store_le32(chunk + next_offset, head)
  region.store_le32(chunk + previous_offset, nowhere)
  if head != nowhere { region.store_le32(Int(head) + previous_offset, u32(chunk)) }
  head = u32(chunk)
  proof_only([Int(chunk)] + members)
}

// Returns the members that are left.
pub fn remove(edit region: [u8], edit head: u32, members: Members, chunk: Address) -> Members {
  proved require is_list(region, head, members), members.has(chunk)
  claim is_list(region, head, result)
  claim every member: Int {
    result.has(member) == (members.has(member) and member != chunk)
  }

  claim only_links_differ(region, old region, result)
  claim last_of(members) == chunk or last_of(result) == last_of(members)

  spec position = members.find_where(member => member == chunk) else never
  following = region.load_le32(chunk + next_offset)
  previous = region.load_le32(chunk + previous_offset)
  proof has_neighbors(region, head, members, position)
  if following != nowhere {
    region.store_le32(Int(following) + previous_offset, previous)
  }

  if previous == nowhere {
    head = following
  } else {
    region.store_le32(Int(previous) + next_offset, following)
  }

  proof was_unlinked(region, head, old region, old head, members, position)
  proof_only(members.without(position))
}
