// An allocator that keeps one copy of equal blocks.
//
// Allocate a block, fill it and seal it. If a sealed block of its kind has the same bytes, the two
// handles share that one from then on, until either is edited. Blocks, handles and indexes are all
// kept in one region, whose size never changes. A kind whose index costs more than sharing saves it
// stops being searched.

pub module

import xxh
import ./core/arena { Arena }
import ./core/blocks
import ./core/handles { Handles }
import ./core/index { Index }
import ./core/ledger { Ledger }
import ./core/links { Address }

// From 1 KiB, which holds one page of handles and a few blocks, to 4 GiB.
pub type RegionSize = arena.RegionSize

// Refers to a block until it's freed, and to nothing afterward. A copy of a handle is the same
// handle. Nothing ties it to one heap, so use it only with the heap that it came from.
pub type Handle = handles.Handle

// A family of blocks, such as shipping notices. A block is only compared with those of its kind.
// Use it only with the heap that it came from.
pub type Kind { number: u16 }

pub Kind is Equal

// A kind stops once this many searches in a row have each left its savings below its overhead.
pub type Patience = ledger.Patience

pub const default_patience = 1024

pub type Balance = ledger.Balance

pub data Report {
  // What sharing saves now, and what the kind's index takes up now, in bytes of the region.
  balance: Balance,
  // The balance that stopped the kind, if it has stopped.
  stopped_at: Balance?,
  // Since the kind was added: the blocks that were looked up, those of them that found a twin, and
  // those that can't be found by later ones, because the index had no room to grow.
  searches: Int,
  merges: Int,
  left_out: Int,
}

pub fn Report.is_worth_searching(self) -> Bool { @stopped_at is none }

// No run of free bytes in the region is long enough.
pub data OutOfRoom {}

OutOfRoom is Shown {
  fn text(self) -> Text { "the heap's region has no room left" }
}

pub data FreedHandle {}

FreedHandle is Shown {
  fn text(self) -> Text { "the handle has been freed" }
}

pub data TooManyKinds {}

TooManyKinds is Shown {
  fn text(self) -> Text { "a heap can have at most 65,536 kinds" }
}

type KindState {
  ledger: Ledger,
  index: Index,
  searches: Int = 0,
  merges: Int = 0,
  left_out: Int = 0,
}

pub type TwinHeap {
  arena: Arena,
  seed: u64,
  handles: Handles = Handles(),
  kinds: List<KindState> = [],
}

// The seed is for the index's hash. It can change how long a search takes, but not what it finds.
pub fn TwinHeap.new(size: RegionSize, seed: u64 = 0) -> TwinHeap {
  TwinHeap { arena: Arena.new(size, reserved: handles.directory_size(size)), seed }
}

pub fn TwinHeap.add_kind(edit self, patience: Patience = default_patience) -> Kind
    fails TooManyKinds {
  number = u16.of(@kinds.size) else fail TooManyKinds {}
  @kinds.push(KindState { ledger: Ledger(patience), index: Index(number) })
  Kind { number }
}

// The free bytes may not all be in one run.
pub fn TwinHeap.free_bytes(self) -> Int { @arena.free_bytes }

pub fn TwinHeap.has_kind(self, kind: Kind) -> Bool { kind.number < @kinds.size }

pub fn TwinHeap.report(self, kind: Kind) -> Report {
  require @has_kind(kind)

  claim if result.stopped_at is some(balance) { balance.saved < balance.overhead }

  state = @kinds[kind.number]
  Report {
    balance: Balance { saved: state.ledger.saved, overhead: state.index.footprint() },
    stopped_at: state.ledger.stopped_at,
    searches: state.searches,
    merges: state.merges,
    left_out: state.left_out,
  }
}

// Has a stopped kind searched again, as when its data has changed. Its index starts out empty, so
// new blocks won't merge with those that are already sealed.
pub fn TwinHeap.resume(edit self, kind: Kind) {
  require @has_kind(kind)

  @kinds[kind.number].ledger.resume()
}

// Returns a handle to a new, unsealed block of zeros.
pub fn TwinHeap.allocate(edit self, kind: Kind, size: Size) -> Handle fails OutOfRoom {
  require @has_kind(kind)

  claim never allocates

  block = blocks.create(edit @arena, kind.number, size) else fail OutOfRoom {}
  handle = @first_handle(block)
  blocks.zero(edit @arena, block)
  handle
}

// Allocates a block, fills it and seals it. A duplicate is never written to the region, so it only
// needs room for its handle.
pub fn TwinHeap.store(edit self, kind: Kind, content: [u8]) -> Handle fails OutOfRoom {
  require @has_kind(kind)

  claim never allocates

  // The handle only joins a block that has these very bytes.
  claim before TwinHeap.share(_, twin) { blocks.bytes(old @arena, twin) == content }

  search = @search(kind.number, content)
  if search is :found(twin) {
    handle = @handles.add(edit @arena, twin) else fail OutOfRoom {}
    @share(twin)
    return handle
  }

  block = blocks.create(edit @arena, kind.number, content.size) else fail OutOfRoom {}
  handle = @first_handle(block)
  blocks.write(edit @arena, block, content)
  @seal_alone(block, search)
  handle
}

pub fn TwinHeap.bytes(self, handle: Handle) -> [u8] fails FreedHandle {
  blocks.bytes(@arena, @block_of(handle))
}

// How many handles share this one's block, counting itself.
pub fn TwinHeap.holders(self, handle: Handle) -> Int fails FreedHandle {
  blocks.holders(@arena, @block_of(handle))
}

pub fn TwinHeap.is_sealed(self, handle: Handle) -> Bool fails FreedHandle {
  blocks.is_sealed(@arena, @block_of(handle))
}

// Returns the block's bytes, to fill or change in place, and leaves it unsealed. A shared block is
// copied first, and only that needs room.
pub fn TwinHeap.writable(edit self, handle: Handle) -> edit [u8] fails FreedHandle | OutOfRoom {
  block = @make_private(handle)
  span = blocks.span(@arena, block)
  @arena.region[span.start..span.end]
}

// Edits all or nothing. `change` works on a copy, which replaces the handle's block only if it
// succeeds, and is then unsealed. So this needs room even if the block isn't shared.
pub fn TwinHeap.revise<E>(edit self, handle: Handle, change: fn(edit [u8]) fails E)
    fails FreedHandle | OutOfRoom | E {
  block = @block_of(handle)
  draft = blocks.duplicate(edit @arena, block) else fail OutOfRoom {}
  span = blocks.span(@arena, draft)
  change(edit @arena.region[span.start..span.end]) catch failure {
    blocks.destroy(edit @arena, draft)
    fail failure
  }

  @move_handle(handle, block, draft)
}

// Says that the block is finished, so that it can be shared. It needs no room, and does nothing to
// a block that's already sealed.
pub fn TwinHeap.seal(edit self, handle: Handle) fails FreedHandle {
  claim never allocates

  // The handle only moves to a block that has the bytes that it reads now.
  claim before TwinHeap.move_handle(heap, moved, _, twin) {
    blocks.bytes(heap.arena, twin) == heap.bytes(moved)
  }

  block = @block_of(handle)
  if blocks.is_sealed(@arena, block) { return }
  search = @search(blocks.kind(@arena, block), blocks.bytes(@arena, block))
  if search is :found(twin) {
    @move_handle(handle, block, twin)
    @share(twin)
  } else {
    @seal_alone(block, search)
  }
}

// The block's memory comes back once its last holder is freed.
pub fn TwinHeap.free(edit self, handle: Handle) fails FreedHandle {
  claim never allocates

  block = @block_of(handle)
  @handles.remove(edit @arena, handle)
  @release(block)
}

fn TwinHeap.block_of(self, handle: Handle) -> Address {
  @handles.block_of(@arena, handle) else fail FreedHandle {}
}

// Returns an unsealed block that only this handle holds.
fn TwinHeap.make_private(edit self, handle: Handle) -> Address {
  claim never allocates
  claim if fails { identical(self, old self) }

  block = @block_of(handle)
  if blocks.holders(@arena, block) == 1 {
    @unseal(block)
    return block
  }

  private = blocks.duplicate(edit @arena, block) else fail OutOfRoom {}
  @move_handle(handle, block, private)
  private
}

// A search that misses keeps the hash, for the index's new entry.
type Search = found(Address) | missed(u32) | skipped

fn TwinHeap.search(self, kind: u16, content: [u8]) -> Search {
  claim (result is :skipped) == (@kinds[kind].ledger.stopped_at is not none)
  claim if result is :found(found) { blocks.bytes(@arena, found) == content }

  state = @kinds[kind]
  if not state.ledger.is_searching() { return :skipped }
  hash = u32.wrap(xxh.xxh64(content, @seed))
  if state.index.find(@arena, hash, content) is some(twin) { :found(twin) } else { :missed(hash) }
}

// Gives a new block its handle, or frees the block if there's no room for one.
fn TwinHeap.first_handle(edit self, block: Address) -> Handle {
  @handles.add(edit @arena, block) else {
    blocks.destroy(edit @arena, block)
    fail OutOfRoom {}
  }
}

// Seals a block that has no twin. If its kind is searched, later blocks can then find it.
fn TwinHeap.seal_alone(edit self, block: Address, search: Search) {
  :missed(hash) = search else {
    blocks.seal(edit @arena, block, 0)
    return
  }

  blocks.seal(edit @arena, block, hash)
  edit state = @kinds[blocks.kind(@arena, block)]
  if not state.index.add(edit @arena, hash, block) { state.left_out += 1 }
  state.end_search(edit @arena)
}

// Counts one more holder of the block that a search found.
fn TwinHeap.share(edit self, twin: Address) {
  blocks.set_holders(edit @arena, twin, blocks.holders(@arena, twin) + 1)
  edit state = @kinds[blocks.kind(@arena, twin)]
  state.ledger.saved += blocks.footprint_of(@arena, twin)
  state.merges += 1
  state.end_search(edit @arena)
}

// A kind that stops gives its index back to the region. Its shared blocks stay shared.
fn KindState.end_search(edit self, edit arena: Arena) {
  // It's judged by the index that it really has, and keeps that index unless it falls short.
  claim match @ledger.stopped_at {
    none => identical(@index, old @index)
    some(balance) => balance.saved == old @ledger.saved
      and balance.overhead == (old @index).footprint()
      and balance.saved < balance.overhead
  }

  @searches += 1
  @ledger.weigh(@index.footprint())
  if not @ledger.is_searching() { @index.clear(edit arena) }
}

// The caller counts the handle among the new block's holders.
fn TwinHeap.move_handle(edit self, handle: Handle, old_block: Address, new_block: Address) {
  @handles.redirect(edit @arena, handle, new_block)
  @release(old_block)
}

// Counts one holder fewer, and frees the block if that was its last.
fn TwinHeap.release(edit self, block: Address) {
  holders = blocks.holders(@arena, block)
  if holders > 1 {
    blocks.set_holders(edit @arena, block, holders - 1)
    @kinds[blocks.kind(@arena, block)].ledger.saved -= blocks.footprint_of(@arena, block)
  } else {
    @unseal(block)
    blocks.destroy(edit @arena, block)
  }
}

// Takes a block with one holder out of its index, so that nothing merges with it as it changes.
fn TwinHeap.unseal(edit self, block: Address) {
  if not blocks.is_sealed(@arena, block) { return }
  blocks.unseal(edit @arena, block)
  kind = blocks.kind(@arena, block)
  hash = blocks.hash(@arena, block)
  @kinds[kind].index.remove(edit @arena, hash, block)
}
