// Lemmas about which changes to the region leave a list as it was.
part of links

proof fn has_neighbors(region: [u8], head: Int, members: [Int], position: Int) {
  require is_list(region, head, members), 0 <= position < members.size

  spec (previous, chunk, following) =
    (item_at(members, position - 1), members[position], item_at(members, position + 1))
  claim word(region, chunk + next_offset) == following
    and word(region, chunk + previous_offset) == previous
  claim max(chunk, max(previous, following)) + links_end <= region.size <= 1 << 32
  claim previous == nowhere or following == nowhere or are_apart(previous, following)
}

proof fn was_unlinked(
  region: [u8],
  head: Int,
  before: [u8],
  old_head: Int,
  members: [Int],
  position: Int,
) {
  spec (previous, following) = (item_at(members, position - 1), item_at(members, position + 1))

  require is_list(before, old_head, members),
    0 <= position < members.size,
    region.size == before.size
  require if previous == nowhere {
    head == following
  } else {
    head == old_head and word(region, previous + next_offset) == following
  }

  require following == nowhere or word(region, following + previous_offset) == previous
  require every i in 0..region.size {
    region[i] == before[i]
      or (previous != nowhere and previous + next_offset <= i < previous + previous_offset)
      or (following != nowhere and following + previous_offset <= i < following + links_end)
  }

  spec left = members.without(position)
  claim is_list(region, head, left) and only_links_differ(region, before, left)

  prove every i in 0..members.size {
    i == position - 1 or word(region, members[i] + next_offset) == item_at(members, i + 1)
  }

  prove every i in 0..members.size {
    i == position + 1 or word(region, members[i] + previous_offset) == item_at(members, i - 1)
  }
}

pub proof fn list_is_kept(region: [u8], before: [u8], head: Int, members: [Int]) {
  require is_list(before, head, members), region.size == before.size
  require every member in members {
    memory.same_between(region, before, member + next_offset, member + links_end)
  }

  claim is_list(region, head, members)
}

pub proof fn other_list_is_kept(
  region: [u8],
  before: [u8],
  changed: [Int],
  head: Int,
  members: [Int],
) {
  require is_list(before, head, members), only_links_differ(region, before, changed)
  require every one in changed {
    every other in members { are_apart(one, other) }
  }

  claim is_list(region, head, members)
}
