// The steps that the heap's calls are made of. A heap has to be valid whenever it's passed to a
// function, so these take its state, which may be partway through a change.
part of twinheap

type KindState {
  ledger: Ledger,
  index: Index,
  // How many sealed blocks it has, in its index or not.
  sealed: index.BlockCount = 0,
  searches: Int = 0,
  merges: Int = 0,
  left_out: Int = 0,
}

fn KindState.new(number: u16, patience: Patience) -> KindState {
  KindState { ledger: Ledger(patience), index: Index(number) }
}

type State { arena: Arena, seed: u64?, handles: Handles = Handles(), kinds: List<KindState> = [] }

fn State.block_of(self, handle: Handle) -> Address {
  proved require @is_valid()
  claim fails == (@target(handle) == nowhere)
  claim if succeeds { result == @target(handle) and @has_block(result) }

  proof @leads_to_block(handle)
  @handles.block_of(@arena, handle) else fail FreedHandle {}
}

// Returns an unsealed block that only this handle holds.
fn State.make_private(edit self, handle: Handle) -> Address {
  proved require @is_valid()
  spec was = (old self).header((old self).target(handle))
  claim never allocates
  claim if fails { identical(self, old self) }
  claim (fails FreedHandle(_)) == ((old self).target(handle) == nowhere)
  claim (fails OutOfRoom(_)) == (was.holders > 1 and not (old @arena).has_room(was.footprint))
  claim @is_valid() and @follows(old self) and @has_verdicts_of(old self) and @reads_as(old self)
  claim if succeeds { result == @target(handle) and @is_private(result) }

  block = @block_of(handle)
  proof @knows(block)
  if blocks.holders(@arena, block) == 1 {
    @unseal(block)
    return block
  }

  private = @duplicate(block)
  @move_handle(handle, block, private)
  proof @was_replaced(old self, handle, private)
  private
}

// xxHash is faster, but it has collisions that hold for every seed.
fn hash_of(content: [u8], seed: u64?) -> u32 {
  secret = seed else return u32.wrap(xxh.xxh64(content))
  var key = [u8(0); 16]
  key.store_le64(0, secret)
  u32.wrap(siphash.siphash13(key, 0, content))
}

// A search that misses keeps the hash, for the index's new entry.
type Search = found(Address) | missed(u32) | skipped

fn State.search(self, kind: u16, content: [u8]) -> Search {
  proved require @is_consistent(), kind < @kinds.size
  claim (result is :skipped) == (@stopped_at(kind) is not none)
  claim if result is :found(found) {
    @content(found) == content
      and @has_block(found)
      and @header(found).is_sealed
      and @header(found).kind == kind
      and @kinds[kind].index.has_block(found)
  }

  state = @kinds[kind]
  if not state.ledger.is_searching() { return :skipped }
  hash = hash_of(content, @seed)
  if state.index.find(@arena, hash, content) is some(twin) { :found(twin) } else { :missed(hash) }
}

// Makes a block and its handle, or neither. The caller has to overwrite all of its bytes.
fn State.create(edit self, kind: u16, size: Size) -> (Address, Handle) {
  proved require @is_valid(), kind < @kinds.size
  claim @is_valid() and @follows(old self) and @has_verdicts_of(old self)
  claim if fails {
    @looks_like(old self) and not (old self).is_sure_to_fit(size)
  }

  claim if succeeds {
    (block, handle) = result
    @gave(old self, handle)
      and @target(handle) == block
      and @is_private(block)
      and @header(block).size() == size
      and @header(block).kind == kind
  }

  proof @arena.counts_gaps(blocks.footprint(size), gap_for_any_piece(size))
  block = blocks.create(edit @arena, kind, size) else fail OutOfRoom {}
  proof @changed_block(old self, block)
  proof @arena.counts_gaps(handles.row_size, gap_for_any_piece(size))
  handle = @add_handle(block) else {
    @discard(block)
    fail OutOfRoom {}
  }

  proof @was_added(old self, handle, block)
  (block, handle)
}

// The caller gives the copy its handle, or discards it.
fn State.duplicate(edit self, original: Address) -> Address {
  proved require @is_consistent(), @has_block(original)
  spec was = (old self).header(original)
  claim fails == not (old @arena).has_room(was.footprint)
  claim if fails {
    identical(self, old self)
  } else {
    @changed_only(old self, result)
      and identical(@kinds, old @kinds)
      and blocks.was_created(@arena, old @arena, result, was.kind, was.size())
      and @content(result) == (old self).content(original)
  }

  block = blocks.duplicate(edit @arena, original) else fail OutOfRoom {}
  proof @changed_block(old self, block)
  block
}

// Frees a block that no handle or index leads to.
fn State.discard(edit self, block: Address) {
  proved require @is_consistent(), @is_private(block)
  claim @changed_only(old self, block)
    and @header(block) == Header {}
    and identical(@kinds, old @kinds)
  claim @arena.free_bytes == old @arena.free_bytes + (old self).header(block).footprint

  blocks.destroy(edit @arena, block)
  proof @changed_block(old self, block)
}

// The caller counts the handle among the block's holders.
inline fn State.add_handle(edit self, block: Address) -> Handle? {
  proved require @is_consistent(), @has_block(block)
  claim @follows(old self) and @has_blocks_of(old self) and identical(@kinds, old @kinds)
  claim if result is some(handle) {
    @handles.moved_only(old @handles, handle, block)
      and (old self).target(handle) == nowhere
      and not (old @handles).has_given(handle)
  } else {
    @looks_like(old self) and not @handles.can_add(old @arena)
  }

  handle = @handles.add(edit @arena, block)
  proof @changed_handles(old self)
  handle
}

// Seals a block that has no twin. If its kind is searched, later blocks can then find it.
inline fn State.seal_alone(edit self, block: Address, kind: u16, search: Search) {
  proved require @is_consistent(), @is_private(block), @header(block).kind == kind
  proved require (search is :missed(_)) == (@stopped_at(kind) is none)
  claim @follows(old self) and identical(@handles, old @handles) and @judged_fairly(old self)
  claim @has_same_sharing(old self) and @header(block).is_sealed and @is_indexed_if_due(block)

  proof @knows(block)
  proof @has_few_blocks(kind)
  @kinds[kind].sealed += 1
  :missed(hash) = search else {
    blocks.seal(edit @arena, block, 0)
    proof @changed_block(old self, block)
    return
  }

  blocks.seal(edit @arena, block, hash)
  proof @changed_block(old self, block)
  spec sealed = self
  edit state = @kinds[kind]
  if not state.index.add(edit @arena, hash, block) { state.left_out += 1 }
  proof @changed_index(sealed, kind)
  @end_search(kind)
}

// Counts one more holder of the block that a search found.
fn State.share(edit self, twin: Address) {
  proved require @is_consistent(),
    @has_block(twin),
    @header(twin).is_sealed,
    @header(twin).holders < 1 << 29
  proved require @stopped_at(@header(twin).kind) is none
  spec was = (old self).header(twin)
  claim @follows(old self) and identical(@handles, old @handles) and @judged_fairly(old self)
  claim @has_blocks_but(old self, twin) and @content(twin) == (old self).content(twin)
  claim @header(twin) == Header { ..was, holders: was.holders + 1 }
  claim if (old @kinds)[was.kind].index.has_block(twin) { @is_indexed_if_due(twin) }

  kind = blocks.kind(@arena, twin)
  @add_holder(twin)
  spec held = self
  @kinds[kind].merges += 1
  proof @changed_index(held, kind)
  @end_search(kind)
}

fn State.add_holder(edit self, block: Address) {
  proved require @is_consistent(),
    @has_block(block),
    @header(block).is_sealed,
    @header(block).holders < 1 << 29
  spec was = (old self).header(block)
  claim @changed_only(old self, block) and @content(block) == (old self).content(block)
  claim @header(block) == Header { ..was, holders: was.holders + 1 }
  claim @keeps_accounts(old self, was.kind)
  claim identical(@kinds[was.kind].index, (old @kinds)[was.kind].index)

  proof @knows(block)
  proof @saves_little(@header(block).kind)
  blocks.set_holders(edit @arena, block, blocks.holders(@arena, block) + 1)
  @kinds[blocks.kind(@arena, block)].ledger.saved += blocks.footprint_of(@arena, block)
  proof @changed_block(old self, block)
}

// Room may have come free since the kind's index last tried to shrink, so it tries again first.
inline fn State.end_search(edit self, kind: u16) {
  proved require @is_consistent(), kind < @kinds.size, @stopped_at(kind) is none
  spec was = (old @kinds)[kind].index
  claim @follows(old self) and identical(@handles, old @handles) and @has_blocks_of(old self)
  claim @judged_fairly(old self)
  claim if @stopped_at(kind) is none {
    (every entry: u64 { @kinds[kind].index.has(entry) == was.has(entry) })
      and (@kinds[kind].index.cannot_start(@arena) or not was.cannot_start(old @arena))
  }

  @kinds[kind].index.trim(edit @arena)
  proof @changed_index(old self, kind)
  @weigh(kind)
}

// A kind that stops gives its index back to the region. Its shared blocks stay shared.
inline fn State.weigh(edit self, kind: u16) {
  proved require @is_consistent(), kind < @kinds.size, @stopped_at(kind) is none
  proved require not @kinds[kind].index.is_needlessly_large(@arena)
  claim @follows(old self) and identical(@handles, old @handles) and @has_blocks_of(old self)
  claim @judged_fairly(old self)

  // It's judged by what it really saves and by the room that its index really has, and it keeps
  // that index unless it falls short.
  claim match @stopped_at(kind) {
    none =>
      identical(@kinds[kind].index, (old @kinds)[kind].index) and identical(@arena, old @arena)
    some(balance) => balance.saved == (old self).savings(kind)
      and balance.overhead == (old @arena).used_by(:index(kind))
      and balance.saved < balance.overhead
  }

  proof @knows_kind(kind)
  edit state = @kinds[kind]
  state.searches += 1
  state.ledger.weigh(state.index.footprint())
  if not state.ledger.is_searching() { state.index.clear(edit @arena) }
  proof @changed_index(old self, kind)
}

// The caller counts the handle among the new block's holders.
fn State.move_handle(edit self, handle: Handle, old_block: Address, new_block: Address) {
  proved require @is_consistent(),
    @target(handle) == old_block,
    @has_block(old_block),
    @has_block(new_block)
  claim @released(old self, old_block) and @handles.moved_only(old @handles, handle, new_block)
  claim @keeps_accounts(old self, (old self).header(old_block).kind)
  claim if (old self).is_private(old_block) { identical(@kinds, old @kinds) }

  proof @knows(old_block)
  proof @knows(new_block)
  @handles.redirect(edit @arena, handle, new_block)
  proof @changed_handles(old self)
  @release(old_block)
}

// Counts one holder fewer, and frees the block if that was its last.
fn State.release(edit self, block: Address) {
  proved require @is_consistent(), @has_block(block)
  claim @released(old self, block) and identical(@handles, old @handles)
  claim @keeps_accounts(old self, (old self).header(block).kind)
  claim if (old self).is_private(block) { identical(@kinds, old @kinds) }

  proof @knows(block)
  holders = blocks.holders(@arena, block)
  if holders > 1 {
    proof @saves_little(@header(block).kind)
    blocks.set_holders(edit @arena, block, holders - 1)
    @kinds[blocks.kind(@arena, block)].ledger.saved -= blocks.footprint_of(@arena, block)
    proof @changed_block(old self, block)
  } else {
    @unseal(block)
    @discard(block)
  }
}

// Takes a block with one holder out of its index, so that nothing merges with it as it changes.
fn State.unseal(edit self, block: Address) {
  proved require @is_consistent(), @has_block(block), @header(block).holders == 1
  claim @changed_only(old self, block) and @is_private(block) and @keeps_block(old self, block)
  claim @keeps_accounts(old self, (old self).header(block).kind)
  claim if (old self).is_private(block) { identical(self, old self) }

  proof @knows(block)
  if not blocks.is_sealed(@arena, block) { return }
  kind = blocks.kind(@arena, block)
  hash = blocks.hash(@arena, block)
  edit state = @kinds[kind]
  state.index.remove(edit @arena, hash, block)
  proof @changed_index(old self, kind)
  spec removed = self
  proof @counts_sealed(block, kind)
  blocks.unseal(edit @arena, block)
  state.sealed -= 1
  proof @changed_block(removed, block)
}

// Forgets every block, page and index without visiting any.
fn State.clear(edit self) {
  proved require @is_valid()
  claim @is_valid() and @follows(old self) and @is_empty() and @seed == old @seed
  claim every kind in 0..@kinds.size { @is_restarted(old self, kind) }

  @arena.clear()
  @handles.clear()
  for edit state in @kinds { state = KindState(state.index.kind, state.ledger.patience) }
  proof @starts_valid()
}
