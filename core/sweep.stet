// Finds and merges the duplicates that a kind's searches missed.
//
// A plan is worked out first, outside the region, so it needs no room there. A survey only gives
// the plan's outcome, and a sweep also carries the plan out.
part of twinheap

// One block is kept of each set of equal ones, and it's called their keeper.
type Plan {
  // Every sealed block of the kind has a keeper, which may be itself.
  keeper_of: Map<Address, Address> = Map(),
  keepers: List<Address> = [],
  // What the other blocks take up.
  room: Int = 0,
}

// The keepers, by their hash and by how many earlier ones had that hash too.
type KeepersByHash = Map<(u32, u32), Address>

fn State.survey(self, kind: u16) -> SweepOutcome {
  proved require @is_valid(), kind < @kinds.size

  @outcome_of(@plan_sweep(kind), kind)
}

fn State.sweep(edit self, kind: u16) -> SweepOutcome {
  proved require @is_valid(), kind < @kinds.size
  claim result == (old self).survey(kind)
  claim @is_valid() and @follows(old self) and @was_swept(old self, kind, result)
  claim if 0 < (old @arena).used_by(:index(kind)) <= (old self).savings(kind) {
    @arena.used_by(:index(kind)) <= @savings(kind)
  }

  plan = @plan_sweep(kind)
  outcome = @outcome_of(plan, kind)
  proof @knows_kind(kind)
  proof @knows_plan(plan, kind)
  proof @kinds[kind].index.is_accounted_for(@arena)
  proof @kinds[kind].index.is_grown_for(@arena, plan.keepers.size)

  // The new index's size depends on the old one's, which merging frees.
  planned = @blocks_to_index(plan, kind)
  @merge(plan, kind)
  spec merged = self
  proof @has_merged(old self, plan, kind)

  // The index is built again last, when there's the most room.
  if outcome.is_searched {
    @rehash(plan.keepers, kind)
    @reindex(plan.keepers, kind, planned)
  }

  proof @stays_merged(merged, old self, kind)
  proof @knows_kind(kind)
  outcome
}

fn State.plan_sweep(self, kind: u16) -> Plan {
  proved require @is_valid(), kind < @kinds.size
  claim @is_whole_plan(result, kind)

  var plan = Plan {}, by_hash = KeepersByHash()
  proof @starts_plan(plan, kind)
  proof @knows_kind(kind)
  all = @handles.list(@arena)
  for done, handle in all {
    invariant @is_plan(plan, kind) and @has_keepers_of(by_hash, plan)
    invariant every earlier in all[..done] { @is_planned(plan, kind, @target(earlier)) }

    prove all.has(handle)
    proof @knows_plan(plan, kind)
    proof @leads_to_block(handle)
    block = @handles.block_of(@arena, handle) else never
    if blocks.kind(@arena, block) != kind or not blocks.is_sealed(@arena, block) { continue }

    // A block's bytes are only read once, however many holders it has.
    if plan.keeper_of.has(block) { continue }
    spec before = plan
    proof blocks.is_in_bounds(@arena, block)
    keeper = @find_keeper(edit by_hash, block)
    plan.keeper_of[block] = keeper
    if keeper == block {
      plan.keepers.push(block)
    } else {
      plan.room += blocks.footprint_of(@arena, block)
    }

    proof @extends_plan(plan, before, kind, block, keeper)
  }

  proof @ends_plan(plan, kind, all)
  plan
}

// Returns the keeper that has this block's bytes. If there's none yet, the block becomes one.
fn State.find_keeper(self, edit by_hash: KeepersByHash, block: Address) -> Address {
  proved require @has_block(block), @is_filed(by_hash), not is_filed_in(by_hash, block)
  claim @is_filed(by_hash) and is_filed_in(by_hash, result) and @content(result) == @content(block)
  claim every at: Address {
    is_filed_in(by_hash, at) == (is_filed_in(old by_hash, at) or at == result)
  }

  claim if result == block {
    every at: Address {
      if is_filed_in(old by_hash, at) { @content(at) != @content(block) }
    }
  } else {
    is_filed_in(old by_hash, result)
  }

  content = blocks.bytes(@arena, block)
  hash = hash_of(content, @seed)
  var passed: u32 = 0
  while by_hash.get((hash, passed)) is some(keeper) {
    invariant passed <= by_hash.size
    invariant every earlier: u32 {
      if earlier < passed {
        by_hash.get((hash, earlier)) is some(other) and @content(other) != content
      }
    }

    decreases by_hash.size - passed

    if blocks.bytes(@arena, keeper) == content { return keeper }
    passed += 1
  }

  by_hash[(hash, passed)] = block
  block
}

fn State.outcome_of(self, plan: Plan, kind: u16) -> SweepOutcome {
  proved require @is_valid(), kind < @kinds.size, @is_plan(plan, kind)
  claim result.freed_blocks == plan.keeper_of.size - plan.keepers.size
  claim result.freed_room == plan.room
  claim result.is_searched
    == (@stopped_at(kind) is none
      or pays_for(@kinds[kind].ledger.saved + plan.room, plan.keepers.size))

  proof @knows_plan(plan, kind)
  proof @saves_little(kind)
  account = @kinds[kind].ledger
  kept = plan.keepers.size
  would_pay = kept > 0 and account.saved + plan.room >= index.footprint_for(kept)
  SweepOutcome {
    freed_blocks: plan.keeper_of.size - kept,
    freed_room: plan.room,
    is_searched: account.is_searching() or would_pay,
  }
}

// How many blocks the new index is made for. It's never smaller than the old one. Nor is it larger,
// if that would turn a kind that pays into one that doesn't.
fn State.blocks_to_index(self, plan: Plan, kind: u16) -> index.BlockCount {
  proved require @is_valid(), kind < @kinds.size, @is_plan(plan, kind)
  spec was = @kinds[kind].index
  claim if keeps_size(was, @savings(kind) + plan.room, plan.keepers.size) {
    result == was.limit() and index.footprint_for(result) == was.footprint()
  } else {
    result >= plan.keepers.size
      and index.footprint_for(result)
        == max(was.footprint(), index.footprint_for(plan.keepers.size))
  }

  proof @knows_plan(plan, kind)
  proof @knows_kind(kind)
  proof @saves_little(kind)
  proof was.is_grown_for(@arena, plan.keepers.size)
  state = @kinds[kind]
  saved = state.ledger.saved + plan.room
  kept = plan.keepers.size
  if 0 < state.index.footprint() <= saved < index.footprint_for(kept) { return state.index.limit() }
  max(kept, state.index.limit())
}

// Empties the kind's index, and moves every handle to its block's keeper. The other blocks go with
// their last holders.
fn State.merge(edit self, plan: Plan, kind: u16) {
  proved require @is_valid(), kind < @kinds.size, @is_plan(plan, kind)
  claim @is_valid() and @follows(old self) and @keeps_accounts(old self, kind)
  claim @kinds[kind].index.is_empty() and @is_merging(old self, plan, kind)
  claim every handle: Handle { not plan.frees(@target(handle)) }

  proof @knows_plan(plan, kind)
  @kinds[kind].index.clear(edit @arena)
  proof @changed_index(old self, kind)
  proof @knows_kind(kind)
  proof @starts_merging(old self, plan, kind)
  all = @handles.list(@arena)
  for done, handle in all {
    // The heap is whole after each handle has moved.
    invariant @is_valid() and @follows(old self) and @keeps_accounts(old self, kind)

    // Each handle leads to the block that it did, or to the keeper of that block.
    invariant @kinds[kind].index.is_empty() and @is_merging(old self, plan, kind)
    invariant every earlier in all[..done] { not plan.frees(@target(earlier)) }

    proof @leads_to_block(handle)
    block = @handles.block_of(@arena, handle) else never
    if plan.keeper_of.get(block) is some(keeper) and keeper != block {
      spec was = self
      proof @can_join(old self, plan, kind, handle)
      @join(handle, block, keeper)
      proof @goes_on_merging(was, old self, plan, kind, handle)
    }
  }
}

// Moves a handle from its block to an equal one.
fn State.join(edit self, handle: Handle, block: Address, keeper: Address) {
  proved require @is_valid(), @target(handle) == block, @are_twins(block, keeper)
  claim @is_valid() and @follows(old self) and @joined(old self, handle, keeper)
  claim @keeps_accounts(old self, (old self).header(block).kind)

  proof @has_few_holders()
  proof @knows(block)
  proof @knows(keeper)
  proof blocks.have_one_footprint(@arena, block, keeper)
  proof blocks.is_in_bounds(@arena, keeper)
  @move_handle(handle, block, keeper)
  spec moved = self
  proof @keeps_totals(old self, block)
  @add_holder(keeper)
  proof @keeps_totals(moved, keeper)
  proof saves_what_is_freed(
    (old self).header(block),
    moved.header(keeper),
    moved.header(block),
    @header(keeper),
  )
  proof @was_replaced(old self, handle, keeper)
}

// A block that was sealed while its kind was stopped has no hash yet.
fn State.rehash(edit self, keepers: [Address], kind: u16) {
  proved require @is_consistent(), kind < @kinds.size, @kinds[kind].index.is_empty()
  proved require every block in keepers { @has_block(block) and is_sealed_in(@header(block), kind) }
  claim @is_consistent() and @has_only_new_hashes(old self, kind) and identical(@kinds, old @kinds)

  for block in keepers {
    invariant @is_consistent() and @has_only_new_hashes(old self, kind)

    spec was = self
    hash = hash_of(blocks.bytes(@arena, block), @seed)
    blocks.set_hash(edit @arena, block, hash)
    proof @changed_block(was, block)
  }
}

// Has the kind searched, with an index for `planned` of its keepers, or as many as there's room
// for.
fn State.reindex(edit self, keepers: [Address], kind: u16, planned: index.BlockCount) {
  proved require @is_consistent(), kind < @kinds.size, @kinds[kind].index.is_empty()
  proved require keepers.size == @kinds[kind].sealed
  proved require index.are_different_blocks(keepers, @arena)
  proved require every block in keepers { is_sealed_in(@header(block), kind) }
  claim @follows(old self) and @has_blocks_of(old self) and identical(@handles, old @handles)
  claim @was_reindexed(old self, kind)
    and @kinds[kind].index.is_filled(@arena, keepers.size, planned)
  claim @unindexed_count(kind) == keepers.size - @kinds[kind].index.count

  @kinds[kind].ledger.resume()
  proof @changed_index(old self, kind)
  spec resumed = self
  edit state = @kinds[kind]
  state.index.fill(edit @arena, keepers, planned)
  state.left_out = state.left_out.checked_add(keepers.size - state.index.count)
    else panic("fewer than 2^63 blocks are ever left out")
  proof @changed_index(resumed, kind)
  proof @counts_unindexed(kind)
}
