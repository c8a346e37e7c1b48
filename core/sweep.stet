// Finds and merges the duplicates that a kind's searches missed.
//
// A plan is worked out first, outside the region, so it needs no room there. A survey only gives
// the plan's outcome, and a sweep also carries the plan out.
part of twinheap

// One block is kept of each set of equal ones, and it's called their keeper.
type Plan {
  // Every sealed block of the kind has a keeper, which may be itself.
  keeper_of: Map<Address, Address> = Map(),
  keepers: List<Address> = [],
  // What the other blocks take up.
  room: Int = 0,
}

// The keepers, by their hash and by how many earlier ones had that hash too.
type KeepersByHash = Map<(u32, u32), Address>

fn State.sweep(edit self, kind: u16) -> SweepOutcome {
  proved require @is_valid(), kind < @kinds.size

  plan = @plan_sweep(kind)
  outcome = @outcome_of(plan, kind)

  // The index is built again at the end, when there's the most room, and at no less than its size.
  planned = max(plan.keepers.size, @kinds[kind].index.limit())
  @kinds[kind].index.clear(edit @arena)
  @merge(plan)
  if outcome.is_searched {
    @kinds[kind].ledger.resume()
    @rehash(plan.keepers)
    edit state = @kinds[kind]
    state.index.fill(edit @arena, plan.keepers, planned)
    state.left_out += state.sealed - state.index.count
  }

  outcome
}

fn State.plan_sweep(self, kind: u16) -> Plan {
  proved require @is_valid(), kind < @kinds.size

  var plan = Plan {}, by_hash = KeepersByHash()
  for handle in @handles.list(@arena) {
    block = @handles.block_of(@arena, handle) else never
    if blocks.kind(@arena, block) != kind or not blocks.is_sealed(@arena, block) { continue }

    // A block's bytes are only read once, however many holders it has.
    if plan.keeper_of.has(block) { continue }
    keeper = @find_keeper(edit by_hash, block)
    plan.keeper_of[block] = keeper
    if keeper == block {
      plan.keepers.push(block)
    } else {
      plan.room += blocks.footprint_of(@arena, block)
    }
  }

  plan
}

// Returns the keeper that has this block's bytes. If there's none yet, the block becomes one.
fn State.find_keeper(self, edit by_hash: KeepersByHash, block: Address) -> Address {
  proved require @has_block(block)

  content = blocks.bytes(@arena, block)
  hash = hash_of(content, @seed)
  var passed: u32 = 0
  while by_hash.get((hash, passed)) is some(keeper) {
    if blocks.bytes(@arena, keeper) == content { return keeper }
    passed += 1
  }

  by_hash[(hash, passed)] = block
  block
}

fn State.outcome_of(self, plan: Plan, kind: u16) -> SweepOutcome {
  proved require kind < @kinds.size

  account = @kinds[kind].ledger
  kept = plan.keepers.size
  would_pay = kept > 0 and account.saved + plan.room >= index.footprint_for(kept)
  SweepOutcome {
    freed_blocks: plan.keeper_of.size - kept,
    freed_room: plan.room,
    is_searched: account.is_searching() or would_pay,
  }
}

// Moves every handle to its block's keeper. The other blocks go with their last holders.
fn State.merge(edit self, plan: Plan) {
  proved require @is_valid()

  for handle in @handles.list(@arena) {
    block = @handles.block_of(@arena, handle) else never
    if plan.keeper_of.get(block) is some(keeper) and keeper != block {
      @move_handle(handle, block, keeper)
      @add_holder(keeper)
    }
  }
}

// A block that was sealed while its kind was stopped has no hash yet.
fn State.rehash(edit self, keepers: [Address]) {
  proved require @is_valid()

  for block in keepers {
    hash = hash_of(blocks.bytes(@arena, block), @seed)
    blocks.seal(edit @arena, block, hash)
  }
}
