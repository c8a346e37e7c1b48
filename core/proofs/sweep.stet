// What a sweep's plan and its steps keep to, and the lemmas about that.
part of twinheap

// Everything that a sweep does, in terms of the heap before and after.
spec fn State.was_swept(self, before: State, kind: Int, outcome: SweepOutcome) -> Bool {
  @is_merged(before, kind)
    and outcome.freed_blocks == @blocks_freed_since(before)
    and outcome.freed_room == @room_freed_since(before)
    and outcome.is_searched
      == (before.stopped_at(kind) is none or pays_for(@savings(kind), @sealed_count(kind)))
    and if outcome.is_searched {
      @was_reindexed(before, kind) and @has_right_index(before, kind)
    } else {
      @keeps_accounts(before, kind)
    }
}

spec fn State.is_merged(self, before: State, kind: Int) -> Bool {
  @reads_as(before)
    and @has_no_twins(kind)
    and @spares_others(before, kind)
    and @savings(kind) == before.savings(kind) + @room_freed_since(before)
}

spec fn State.are_twins(self, one: Int, other: Int) -> Bool {
  one != other
    and @has_block(one)
    and @has_block(other)
    and @header(one).is_sealed
    and is_sealed_in(@header(other), @header(one).kind)
    and @content(one) == @content(other)
}

spec fn State.has_no_twins(self, kind: Int) -> Bool {
  every one: Int {
    every other: Int {
      if one != other and is_sealed_in(@header(one), kind) and is_sealed_in(@header(other), kind) {
        @content(one) != @content(other)
      }
    }
  }
}

// The kind's sealed handles are still sealed. Every other has the same block, with the same header.
spec fn State.spares_others(self, before: State, kind: Int) -> Bool {
  every handle: Handle {
    block = before.target(handle)
    if is_sealed_in(before.header(block), kind) {
      is_sealed_in(@header(@target(handle)), kind)
    } else {
      @target(handle) == block and @header(block) == before.header(block)
    }
  }
}

spec fn State.has_freed(self, before: State, at: Int) -> Bool {
  before.header(at).is_block() and not @header(at).is_block()
}

spec fn State.blocks_freed_since(self, before: State) -> Int {
  opaque
  range_list(0, before.arena.region.size).sum(at => Int(@has_freed(before, at)))
}

spec fn State.room_freed_since(self, before: State) -> Int {
  opaque
  range_list(0, before.arena.region.size).sum(at => before.room_if(@has_freed(before, at), at))
}

spec fn State.room_if(self, counts: Bool, at: Int) -> Int {
  if counts { @header(at).footprint } else { 0 }
}

// These savings are at least the room that a new index of this many blocks would grow to.
spec fn pays_for(saved: Int, count: Int) -> Bool {
  0 < count <= 1 << 28 and saved >= index.footprint_for(count)
}

// These savings cover the index, but wouldn't cover one of this many blocks.
spec fn keeps_size(was: Index, saved: Int, count: Int) -> Bool {
  0 < was.footprint() <= saved and count > 0 and not pays_for(saved, count)
}

// The index holds all of the kind's sealed blocks, or as many as the old one could if it's to keep
// its size. It only holds fewer if it's full and has no room to grow.
spec fn State.has_right_index(self, before: State, kind: Int) -> Bool {
  if not @keeps_counts(before, kind) { return false }
  (now, was) = (@kinds[kind].index, before.kinds[kind].index)
  if keeps_size(was, @savings(kind), @sealed_count(kind)) {
    now.footprint() <= was.footprint()
      and (now.count == was.limit() or now.cannot_take_more(@arena))
  } else {
    now.footprint() <= max(was.footprint(), index.footprint_for(@kinds[kind].sealed))
      and (@unindexed_count(kind) == 0 or now.cannot_take_more(@arena))
  }
}

// The kind is searched, with all of its patience if it had stopped. Any of its sealed blocks that
// aren't in its index were counted.
spec fn State.was_reindexed(self, before: State, kind: Int) -> Bool {
  if not @keeps_counts(before, kind) { return false }
  (now, was) = (@kinds[kind], before.kinds[kind])
  now.ledger.stopped_at is none
    and now.ledger.losing_streak
      == (if was.ledger.stopped_at is none { was.ledger.losing_streak } else { 0 })
    and now.left_out == was.left_out + @unindexed_count(kind)
}

// A block's keeper, or nowhere if the plan doesn't have it.
spec fn Plan.keeper(self, at: Int) -> Int {
  if 0 <= at < 1 << 32 and @keeper_of.get(at) is some(keeper) { keeper } else { nowhere }
}

spec fn Plan.keeps(self, at: Int) -> Bool { at != nowhere and @keeper(at) == at }
spec fn Plan.frees(self, at: Int) -> Bool { @keeper(at) != nowhere and @keeper(at) != at }

spec fn Plan.has_real_keepers(self) -> Bool {
  every at: Address { @keeper_of.has(at) == (@keeper(at) != nowhere) }
}

// The plan is right about the blocks that it has so far.
spec fn State.is_plan(self, plan: Plan, kind: Int) -> Bool {
  opaque
  @has_right_keepers(plan, kind) and @has_right_totals(plan)
}

spec fn State.has_right_keepers(self, plan: Plan, kind: Int) -> Bool {
  (every at: Int {
    if plan.keeper(at) != nowhere {
      @has_block(at)
        and is_sealed_in(@header(at), kind)
        and plan.keeps(plan.keeper(at))
        and @content(plan.keeper(at)) == @content(at)
    }
  })
    and plan.keeper(nowhere) == nowhere
    and plan.has_real_keepers()
    and (every at: Address { plan.keepers.count_of(at) == Int(plan.keeps(at)) })
    and every one: Int {
      every other: Int {
        if one != other and plan.keeps(one) and plan.keeps(other) {
          @content(one) != @content(other)
        }
      }
    }
}

spec fn State.has_right_totals(self, plan: Plan) -> Bool {
  all = range_list(0, @arena.region.size)
  plan.keepers.size == all.sum(at => Int(plan.keeps(at)))
    and plan.keeper_of.size - plan.keepers.size == all.sum(at => Int(plan.frees(at)))
    and plan.room == all.sum(at => @room_if(plan.frees(at), at))
}

spec fn State.is_planned(self, plan: Plan, kind: Int, at: Int) -> Bool {
  if is_sealed_in(@header(at), kind) { plan.keeper(at) != nowhere }
}

spec fn State.is_whole_plan(self, plan: Plan, kind: Int) -> Bool {
  @is_plan(plan, kind) and every at: Int { @is_planned(plan, kind, at) }
}

spec fn is_filed_in(by_hash: KeepersByHash, block: Int) -> Bool {
  any key: (u32, u32) { by_hash.get(key) is some(found) and found == block }
}

// Each keeper is under its hash, and those with one hash are numbered from 0 with no gaps.
spec fn State.is_filed(self, by_hash: KeepersByHash) -> Bool {
  every hash: u32 {
    every number: u32 {
      if by_hash.get((hash, number)) is some(block) {
        @has_block(block)
          and @content(block).size <= 1 << 32
          and hash_of(@content(block), @seed) == hash
          and number < by_hash.size
          and every earlier: u32 {
            if earlier < number { by_hash.has((hash, earlier)) }
          }
      }
    }
  }
}

spec fn State.has_keepers_of(self, by_hash: KeepersByHash, plan: Plan) -> Bool {
  @is_filed(by_hash) and every at: Address { is_filed_in(by_hash, at) == plan.keeps(at) }
}

proof fn State.starts_plan(self, plan: Plan, kind: Int) {
  require plan.keeper_of.size == 0, plan.keepers.size == 0, plan.room == 0
  claim @is_plan(plan, kind)

  prove every at: Int { plan.keeper(at) == nowhere }
}

proof fn State.extends_plan(
  self,
  plan: Plan,
  before: Plan,
  kind: Int,
  block: Address,
  keeper: Address,
) {
  require plan.has_real_keepers(),
    @is_plan(before, kind),
    @has_block(block),
    is_sealed_in(@header(block), kind)
  require before.keeper(block) == nowhere, plan.keeper_of.size == before.keeper_of.size + 1
  require every at: Int {
    plan.keeper(at) == if at == block { keeper } else { before.keeper(at) }
  }

  require if keeper == block {
    plan.keepers == before.keepers + [block] and plan.room == before.room and every at: Address {
      if before.keeps(at) { @content(at) != @content(block) }
    }
  } else {
    plan.keepers == before.keepers
      and plan.room == before.room + @header(block).footprint
      and before.keeps(keeper)
      and @content(keeper) == @content(block)
  }

  claim @is_plan(plan, kind)

  spec size = @arena.region.size
  blocks.is_in_bounds(@arena, block)
  prove @has_right_keepers(before, kind) and @has_right_totals(before)
  prove @has_right_keepers(plan, kind)
  memory.sums_differ_at(size, block, at => Int(plan.keeps(at)), at => Int(before.keeps(at)))
  memory.sums_differ_at(size, block, at => Int(plan.frees(at)), at => Int(before.frees(at)))
  memory.sums_differ_at(
    size,
    block,
    at => @room_if(plan.frees(at), at),
    at => @room_if(before.frees(at), at),
  )
}

// Every block has a handle, so going through the handles misses none.
proof fn State.ends_plan(self, plan: Plan, kind: Int, all: [Handle]) {
  require @is_valid(), every handle: Handle { all.has(handle) == (@target(handle) != nowhere) }
  require every handle in all { @is_planned(plan, kind, @target(handle)) }
  claim every at: Int { @is_planned(plan, kind, at) } by { @is_held(at) }
}

proof fn State.is_held(self, at: Int) {
  require @is_valid()
  claim @header(at) == Header {}
    or (at != nowhere and @has_block(at) and any handle: Handle { @target(handle) == at })

  prove @has_valid_parts() and @has_valid_blocks()

  if @header(at) != Header {} { @handles.has_holder(@arena, at) }
}

proof fn State.knows_plan(self, plan: Plan, kind: Int) {
  require @is_consistent(), 0 <= kind < @kinds.size, @is_plan(plan, kind)
  claim plan.keepers.size < 1 << 28 and 0 <= plan.room < 1 << 32 and plan.has_real_keepers()

  spec all = range_list(0, @arena.region.size)
  @has_few_blocks(kind)
  @arena.is_bounded()
  sum_le(all, at => Int(plan.keeps(at)), at => Int(is_sealed_in(@header(at), kind)))
  @frees_little_below(plan, @arena.region.size)
}

proof fn State.frees_little_below(self, plan: Plan, end: Int) {
  require @arena.is_valid(), 0 <= end <= @arena.chunk_sizes.size <= 1 << 32
  claim 0
    <= range_list(0, end).sum(at => @room_if(plan.frees(at), at))
    <= @arena.chunk_sizes[..end].sum()

  if end > 0 {
    @frees_little_below(plan, end - 1)
    prove 0 <= @header(end - 1).footprint <= @arena.chunk_size(end - 1)
  }
}

// One handle has left its block for an equal one, and the block has gone if that was its last.
spec fn State.joined(self, before: State, handle: Handle, keeper: Int) -> Bool {
  block = before.target(handle)
  was = before.header(block)
  @handles.moved_only(before.handles, handle, keeper)
    and (every at: Int {
      at == block or at == keeper or blocks.is_same(@arena, before.arena, at)
    })
    and @has_only_new_holders(before, keeper)
    and (if was.holders == 1 {
      @header(block) == Header {}
    } else {
      @has_only_new_holders(before, block)
    })
    and @savings(was.kind) == before.savings(was.kind) + before.room_if(was.holders == 1, block)
}

spec fn State.has_only_new_holders(self, before: State, at: Int) -> Bool {
  @header(at) == Header { ..before.header(at), holders: @header(at).holders }
    and @content(at) == before.content(at)
}

// Some handles have moved to their keepers, and the savings have risen by the room that was freed.
spec fn State.is_merging(self, before: State, plan: Plan, kind: Int) -> Bool {
  opaque
  @follows_plan(before, plan) and @savings(kind) == before.savings(kind) + @room_freed_since(before)
}

spec fn State.follows_plan(self, before: State, plan: Plan) -> Bool {
  (every handle: Handle {
    block = before.target(handle)
    @target(handle) == block or (plan.frees(block) and @target(handle) == plan.keeper(block))
  })
    and every at: Int {
      if plan.keeper(at) == nowhere {
        blocks.is_same(@arena, before.arena, at)
      } else {
        @has_only_new_holders(before, at) or (plan.frees(at) and @header(at) == Header {})
      }
    }
}

// The keeper saves one block's room more, and the block saves that much less unless it has gone.
proof fn saves_what_is_freed(block: Header, keeper: Header, left: Header, joined: Header) {
  require block.holders >= 1,
    keeper.holders >= 1,
    block.kind == keeper.kind,
    block.footprint == keeper.footprint
  require joined == Header { ..keeper, holders: keeper.holders + 1 }
  require left
    == if block.holders == 1 { Header {} } else { Header { ..block, holders: block.holders - 1 } }
  claim saving(joined, block.kind) - saving(keeper, block.kind) == block.footprint
  claim saving(block, block.kind) - saving(left, block.kind)
    == if block.holders == 1 { 0 } else { block.footprint }
}

proof fn State.starts_merging(self, before: State, plan: Plan, kind: Int) {
  require @has_blocks_of(before), identical(@handles, before.handles)
  require @savings(kind) == before.savings(kind)
  claim @is_merging(before, plan, kind)

  memory.sums_differ_at(
    before.arena.region.size,
    -1,
    at => before.room_if(@has_freed(before, at), at),
    _ => 0,
  )
}

proof fn State.can_join(self, before: State, plan: Plan, kind: Int, handle: Handle) {
  spec block = @target(handle)

  require @has_block(block), plan.frees(block)
  require before.is_plan(plan, kind), @is_merging(before, plan, kind)

  claim @are_twins(block, plan.keeper(block)) and @header(block).kind == kind
  claim not plan.frees(plan.keeper(block))

  prove before.has_right_keepers(plan, kind) and @follows_plan(before, plan)
  prove plan.keeps(plan.keeper(block))
}

proof fn State.goes_on_merging(
  self,
  was: State,
  before: State,
  plan: Plan,
  kind: Int,
  handle: Handle,
) {
  spec block = was.target(handle)

  require was.has_block(block), plan.frees(block), @joined(was, handle, plan.keeper(block))
  require before.is_plan(plan, kind), was.is_merging(before, plan, kind)

  claim @is_merging(before, plan, kind)

  prove before.has_right_keepers(plan, kind) and was.follows_plan(before, plan)
  prove plan.keeps(plan.keeper(block)) and was.has_only_new_holders(before, block)
  prove before.target(handle) == block
  prove @follows_plan(before, plan)
  blocks.is_in_bounds(before.arena, block)
  memory.sums_differ_at(
    before.arena.region.size,
    block,
    at => before.room_if(@has_freed(before, at), at),
    at => before.room_if(was.has_freed(before, at), at),
  )
}

// Once no handle leads to a block that the plan frees, the keepers are all that's left.
proof fn State.has_merged(self, before: State, plan: Plan, kind: u16) {
  require before.is_valid(), @is_valid(), @arena.has_shape_of(before.arena), kind < @kinds.size
  require before.is_whole_plan(plan, kind), @is_merging(before, plan, kind)
  require every handle: Handle { not plan.frees(@target(handle)) }
  claim @is_merged(before, kind)
  claim @blocks_freed_since(before) == plan.keeper_of.size - plan.keepers.size
  claim @room_freed_since(before) == plan.room
  claim @sealed_count(kind) == plan.keepers.size and @kinds[kind].sealed == plan.keepers.size
  claim index.are_different_blocks(plan.keepers, @arena)
  claim every block in plan.keepers { @has_block(block) and is_sealed_in(@header(block), kind) }

  @knows_kind(kind)
  prove before.has_right_keepers(plan, kind) and before.has_right_totals(plan)
  prove @follows_plan(before, plan)
  prove every at: Int {
    if plan.frees(at) { @header(at) == Header {} }
  } by {
    @is_held(at)
  }

  prove every at: Int { @has_freed(before, at) == plan.frees(at) }
  prove every at: Int { is_sealed_in(@header(at), kind) == plan.keeps(at) }
  prove @reads_as(before)
  prove @has_no_twins(kind)
  prove @spares_others(before, kind)
}

// No handle or block differs, but for the hashes of the kind's sealed blocks.
spec fn State.has_only_new_hashes(self, before: State, kind: Int) -> Bool {
  identical(@handles, before.handles) and @arena.has_shape_of(before.arena) and every at: Int {
    was = before.header(at)
    hash = if is_sealed_in(was, kind) { @header(at).hash } else { was.hash }
    @header(at) == Header { ..was, hash } and @content(at) == before.content(at)
  }
}

proof fn State.stays_merged(self, merged: State, before: State, kind: Int) {
  require merged.is_merged(before, kind), @has_only_new_hashes(merged, kind)
  claim @is_merged(before, kind)
  claim @blocks_freed_since(before) == merged.blocks_freed_since(before)
  claim @room_freed_since(before) == merged.room_freed_since(before)
  claim @savings(kind) == merged.savings(kind) and @sealed_count(kind) == merged.sealed_count(kind)

  spec size = @arena.region.size
  spec old_size = before.arena.region.size
  memory.sums_differ_at(
    size,
    -1,
    at => saving(@header(at), kind),
    at => saving(merged.header(at), kind),
  )
  memory.sums_differ_at(
    old_size,
    -1,
    at => Int(@has_freed(before, at)),
    at => Int(merged.has_freed(before, at)),
  )
  memory.sums_differ_at(
    old_size,
    -1,
    at => before.room_if(@has_freed(before, at), at),
    at => before.room_if(merged.has_freed(before, at), at),
  )
  prove @reads_as(before)
  prove @has_no_twins(kind)
}
