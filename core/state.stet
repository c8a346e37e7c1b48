// The steps that the heap's calls are made of. A heap has to be valid whenever it's passed to a
// function, so these take its state, which may be partway through a change.
part of twinheap

type KindState {
  ledger: Ledger,
  index: Index,
  searches: Int = 0,
  merges: Int = 0,
  left_out: Int = 0,
}

type State { arena: Arena, seed: u64, handles: Handles = Handles(), kinds: List<KindState> = [] }

fn State.block_of(self, handle: Handle) -> Address {
  @handles.block_of(@arena, handle) else fail FreedHandle {}
}

// Returns an unsealed block that only this handle holds.
fn State.make_private(edit self, handle: Handle) -> Address {
  claim never allocates
  claim if fails { identical(self, old self) }

  block = @block_of(handle)
  if blocks.holders(@arena, block) == 1 {
    @unseal(block)
    return block
  }

  private = blocks.duplicate(edit @arena, block) else fail OutOfRoom {}
  @move_handle(handle, block, private)
  private
}

// A search that misses keeps the hash, for the index's new entry.
type Search = found(Address) | missed(u32) | skipped

fn State.search(self, kind: u16, content: [u8]) -> Search {
  claim (result is :skipped) == (@kinds[kind].ledger.stopped_at is not none)
  claim if result is :found(found) { blocks.bytes(@arena, found) == content }

  state = @kinds[kind]
  if not state.ledger.is_searching() { return :skipped }
  hash = u32.wrap(xxh.xxh64(content, @seed))
  if state.index.find(@arena, hash, content) is some(twin) { :found(twin) } else { :missed(hash) }
}

// Gives a new block its handle, or frees the block if there's no room for one.
fn State.first_handle(edit self, block: Address) -> Handle {
  @handles.add(edit @arena, block) else {
    blocks.destroy(edit @arena, block)
    fail OutOfRoom {}
  }
}

// Seals a block that has no twin. If its kind is searched, later blocks can then find it.
fn State.seal_alone(edit self, block: Address, search: Search) {
  :missed(hash) = search else {
    blocks.seal(edit @arena, block, 0)
    return
  }

  blocks.seal(edit @arena, block, hash)
  edit state = @kinds[blocks.kind(@arena, block)]
  if not state.index.add(edit @arena, hash, block) { state.left_out += 1 }
  state.end_search(edit @arena)
}

// Counts one more holder of the block that a search found.
fn State.share(edit self, twin: Address) {
  blocks.set_holders(edit @arena, twin, blocks.holders(@arena, twin) + 1)
  edit state = @kinds[blocks.kind(@arena, twin)]
  state.ledger.saved += blocks.footprint_of(@arena, twin)
  state.merges += 1
  state.end_search(edit @arena)
}

// A kind that stops gives its index back to the region. Its shared blocks stay shared.
fn KindState.end_search(edit self, edit arena: Arena) {
  // It's judged by the index that it really has, and keeps that index unless it falls short.
  claim match @ledger.stopped_at {
    none => identical(@index, old @index)
    some(balance) => balance.saved == old @ledger.saved
      and balance.overhead == (old @index).footprint()
      and balance.saved < balance.overhead
  }

  @searches += 1
  @ledger.weigh(@index.footprint())
  if not @ledger.is_searching() { @index.clear(edit arena) }
}

// The caller counts the handle among the new block's holders.
fn State.move_handle(edit self, handle: Handle, old_block: Address, new_block: Address) {
  @handles.redirect(edit @arena, handle, new_block)
  @release(old_block)
}

// Counts one holder fewer, and frees the block if that was its last.
fn State.release(edit self, block: Address) {
  holders = blocks.holders(@arena, block)
  if holders > 1 {
    blocks.set_holders(edit @arena, block, holders - 1)
    @kinds[blocks.kind(@arena, block)].ledger.saved -= blocks.footprint_of(@arena, block)
  } else {
    @unseal(block)
    blocks.destroy(edit @arena, block)
  }
}

// Takes a block with one holder out of its index, so that nothing merges with it as it changes.
fn State.unseal(edit self, block: Address) {
  if not blocks.is_sealed(@arena, block) { return }
  blocks.unseal(edit @arena, block)
  kind = blocks.kind(@arena, block)
  hash = blocks.hash(@arena, block)
  @kinds[kind].index.remove(edit @arena, hash, block)
}
