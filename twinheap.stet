// An allocator that keeps one copy of equal blocks.
//
// Allocate a block, fill it and seal it. If a sealed block of its kind has the same bytes, the two
// handles share that one from then on, until either is edited. Blocks, handles and indexes are all
// kept in one region, whose size never changes. A kind whose index costs more than sharing saves it
// stops being searched.

pub module

must only panic explicitly

part core/state, core/sweep, core/proofs/room, core/proofs/state, core/proofs/sweep

import siphash
import xxh
import ./core/arena { Arena, Owner }
import ./core/blocks { Header }
import ./core/handles { Handles }
import ./core/index { Index, block_in, hash_in }
import ./core/ledger { Ledger }
import ./core/links { Address, nowhere }
import ./core/memory

// Only `State.weigh` can stop a kind. Its claims say that it does so by the true figures, and never
// by an index that's needlessly large.
claim never uses Ledger.weigh except [State.weigh]

// From 1 KiB, which holds one page of handles and a few blocks, to 4 GiB.
pub type RegionSize = arena.RegionSize

// Refers to a block until it's freed, and to nothing afterward. A copy of a handle is the same
// handle. Nothing ties it to one heap, so use it only with the heap that it came from.
pub type Handle = handles.Handle

// A family of blocks, such as shipping notices. A block is only compared with those of its kind.
// Use it only with the heap that it came from.
pub type Kind { number: u16 }

pub Kind is Equal

// A kind stops once this many searches in a row have each left its savings below its overhead.
pub type Patience = ledger.Patience

pub const default_patience = 1024

pub type Balance = ledger.Balance

pub data Report {
  // What sharing saves now, and what the kind's index takes up now, in bytes of the region.
  balance: Balance,
  // The balance that stopped the kind, if it has stopped.
  stopped_at: Balance?,
  // Since the kind was added or the heap was cleared: the blocks that were looked up, and those of
  // them that found a twin.
  searches: Int,
  merges: Int,
  // Since then too: the times that a block lost its place in the index or got none, because the
  // index had no room to start or grow, or because a sweep kept it at its size.
  left_out: Int,
  // The kind's sealed blocks that aren't in its index now. A shared block counts once.
  unindexed: Int,
}

pub fn Report.is_worth_searching(self) -> Bool { @stopped_at is none }

// What a sweep did, or what a survey found that one would do.
pub data SweepOutcome {
  // The blocks that were merged into others, and the bytes of the region that they took up.
  freed_blocks: Int,
  freed_room: Int,
  // Whether the kind is searched afterward.
  is_searched: Bool,
}

// No run of free bytes in the region is long enough.
pub data OutOfRoom {}

OutOfRoom is Shown {
  fn text(self) -> Text { "the heap's region has no room left" }
}

pub data FreedHandle {}

FreedHandle is Shown {
  fn text(self) -> Text { "the handle has been freed" }
}

pub data TooManyKinds {}

TooManyKinds is Shown {
  fn text(self) -> Text { "a heap can have at most 65,536 kinds" }
}

pub type TwinHeap {
  state: State,
  // What `writable` lent, if it was the last call to change the heap. It's only for proofs.
  loan: ProofOnly<Loan?> = proof_only(none),
}
  claim if @loan is none { @state.is_valid() }
  // Code that writes through `writable` has to prove the heap's claims, in whatever program it is.
  // So it's only asked to show that nothing else changed, which needs no help even in a loop.
  claim if @loan is some(loan) { loan.is_safe() and @state.differs_only_in(loan) }
  // This also covers any method that's added later. `writable` lends a place, so it can't have
  // claims, and proved.stet has them instead.
  claim every pub method except [writable] { @keeps_rules_since(old self) }

// If other people choose the blocks' bytes, pass a random seed and keep it secret. The indexes then
// use a slower hash, for which they can't make blocks collide.
pub fn TwinHeap.new(size: RegionSize, seed: u64? = none) -> TwinHeap {
  claim every handle: Handle { not result.is_live(handle) }
  claim result.capacity() == size / 8 * 8 - 8 - (size / 792 * 4).round_up(8)

  state = State { arena: Arena.new(size, reserved: handles.directory_size(size)), seed }
  proof state.starts_valid()
  TwinHeap { state }
}

pub fn TwinHeap.add_kind(edit self, patience: Patience = default_patience) -> Kind
    fails TooManyKinds {
  claim @all_read_same(old self)
  claim fails == (old @state.kinds.size >= 65_536)
  claim if succeeds { @has_kind(result) and not (old self).has_kind(result) }
  claim if succeeds { @is_searched(result) and @searches_left(result) == patience }
  claim if succeeds { @is_as_added(result, patience) }

  @end_loan()
  number = u16.of(@state.kinds.size) else fail TooManyKinds {}
  @state.kinds.push(KindState(number, patience))
  proof @state.added_kind(old @state, number)
  Kind { number }
}

// The free bytes may not all be in one run.
pub fn TwinHeap.free_bytes(self) -> Int { @state.arena.free_bytes }

pub fn TwinHeap.has_kind(self, kind: Kind) -> Bool { kind.number < @state.kinds.size }

pub fn TwinHeap.report(self, kind: Kind) -> Report {
  require @has_kind(kind)

  claim if result.stopped_at is some(balance) { balance.saved < balance.overhead }
  claim result.stopped_at == @state.stopped_at(kind.number)
  claim result.is_worth_searching() == @is_searched(kind)

  // The figures are what the kind's blocks really save, and what its index really takes up.
  claim result.balance.saved == @state.savings(kind.number)
  claim result.balance.overhead == @state.arena.used_by(:index(kind.number))
  claim result.unindexed == @state.unindexed_count(kind.number)

  proof @has_valid_state()
  proof @state.counts_unindexed(kind.number)
  proof @state.knows_kind(kind.number)
  found = @state.kinds[kind.number]
  Report {
    balance: Balance { saved: found.ledger.saved, overhead: found.index.footprint() },
    stopped_at: found.ledger.stopped_at,
    searches: found.searches,
    merges: found.merges,
    left_out: found.left_out,
    unindexed: found.sealed - found.index.count,
  }
}

// Has a stopped kind searched again, as when its data has changed. Its index starts out empty, so
// new blocks won't merge with those that are already sealed.
pub fn TwinHeap.resume(edit self, kind: Kind) {
  require @has_kind(kind)

  claim @all_read_same(old self) and @is_searched(kind)
  claim @searches_left(kind)
    == if (old self).is_searched(kind) {
      (old self).searches_left(kind)
    } else {
      (old @state.kinds)[kind.number].ledger.patience
    }

  @end_loan()
  @state.kinds[kind.number].ledger.resume()
}

// Merges all of the kind's sealed blocks that have equal bytes, even in a full region. A stopped
// kind is searched again if its savings would then pay for an index of all its sealed blocks. A
// kind that's searched has them all indexed, or the most shared if there's no room for more, or if
// its savings cover the index that it has but wouldn't cover one of them all.
pub fn TwinHeap.sweep(edit self, kind: Kind) -> SweepOutcome {
  require @has_kind(kind)

  claim terminates
  claim result == (old self).survey(kind)
  claim @all_read_same(old self) and @has_no_duplicates(kind)
  claim result.is_searched == @is_searched(kind)
  claim @state.was_swept(old @state, kind.number, result)

  // A sweep never turns a kind that pays for its index into one that doesn't.
  spec was = (old self).report(kind).balance
  claim if 0 < was.overhead <= was.saved {
    @report(kind).balance.overhead <= @report(kind).balance.saved
  }

  @end_loan()
  @state.sweep(kind.number)
}

// Returns what `sweep` would return now, and changes nothing.
pub fn TwinHeap.survey(self, kind: Kind) -> SweepOutcome {
  require @has_kind(kind)

  claim terminates

  proof @has_valid_state()
  @state.survey(kind.number)
}

// Returns a handle to a new, unsealed block of zeros.
pub fn TwinHeap.allocate(edit self, kind: Kind, size: Size) -> Handle fails OutOfRoom {
  require @has_kind(kind)

  claim never allocates
  claim terminates
  claim if succeeds {
    @has_added(old self, result) and @is_of_kind(result, kind)
  } else {
    @is_unchanged(old self)
  }

  claim if succeeds {
    @content(result).size == size and @content(result).all(byte => byte == 0)
  }

  claim if (old self).is_sure_to_fit(size) { succeeds }

  @end_loan()
  (block, handle) = @state.create(kind.number, size)
  spec created = @state
  blocks.zero(edit @state.arena, block)
  proof @state.wrote_through(created, handle)
  handle
}

// Allocates a block, fills it and seals it. A duplicate is never written to the region, so it only
// needs room for its handle.
pub fn TwinHeap.store(edit self, kind: Kind, content: [u8]) -> Handle fails OutOfRoom {
  require @has_kind(kind)

  claim never allocates
  claim terminates
  claim if succeeds {
    @has_added(old self, result) and @is_of_kind(result, kind)
  } else {
    @is_unchanged(old self)
  }

  claim if succeeds { @content(result) == content and @is_indexed_if_due(result) }
  claim if (old self).is_sure_to_fit(content.size) { succeeds }

  // The handle only joins a block that has these very bytes.
  claim before State.share(_, twin) { blocks.content(old @state.arena, twin) == content }

  @end_loan()
  search = @state.search(kind.number, content)
  if search is :found(twin) {
    proof @state.has_few_holders()
    proof @state.arena.counts_gaps(handles.row_size, gap_for_any_piece(content.size))
    handle = @state.add_handle(twin) else fail OutOfRoom {}
    @state.share(twin)
    proof @state.was_added(old @state, handle, twin)
    return handle
  }

  (block, handle) = @state.create(kind.number, content.size)
  spec created = @state
  blocks.write(edit @state.arena, block, content)
  proof @state.wrote_through(created, handle)
  spec filled = @state
  @state.seal_alone(block, kind.number, search)
  proof @state.still_gave(filled, old @state, handle)
  handle
}

pub fn TwinHeap.bytes(self, handle: Handle) -> [u8] fails FreedHandle {
  claim succeeds == @is_live(handle)
  claim if succeeds { result == @content(handle) }

  proof @has_valid_state()
  blocks.bytes(@state.arena, @state.block_of(handle))
}

// How many handles share this one's block, counting itself.
pub fn TwinHeap.holders(self, handle: Handle) -> Int fails FreedHandle {
  claim succeeds == @is_live(handle)
  claim if succeeds { result == @state.handles.holders(@state.target(handle)) }

  proof @has_valid_state()
  blocks.holders(@state.arena, @state.block_of(handle))
}

pub fn TwinHeap.is_sealed(self, handle: Handle) -> Bool fails FreedHandle {
  claim succeeds == @is_live(handle)

  proof @has_valid_state()
  blocks.is_sealed(@state.arena, @state.block_of(handle))
}

// Returns the block's bytes, to fill or change in place, and leaves it unsealed. A shared block is
// copied first, and only that needs room.
pub fn TwinHeap.writable(edit self, handle: Handle) -> edit [u8] fails FreedHandle | OutOfRoom {
  span = @lend(handle)
  @state.arena.region[span.start..span.end]
}

// Says where the bytes are that `writable` hands out.
fn TwinHeap.lend(edit self, handle: Handle) -> blocks.Span {
  claim if succeeds { result.start <= result.end <= @state.arena.region.size }
  claim if succeeds {
    identical(@loan, some(Loan { state: @state, handle, span: result }))
  }

  claim if succeeds {
    @is_live(handle) and @state.arena.region[result.start..result.end] == @content(handle)
  }

  claim terminates
  claim @all_read_same(old self) and @keeps_rules_since(old self)
  claim (fails FreedHandle(_)) == not (old self).is_live(handle)
  claim (fails OutOfRoom(_))
    == ((old self).is_shared(handle) and not (old self).has_room_for_copy(handle))
  claim if fails { @is_unchanged(old self) }

  @end_loan()
  block = @state.make_private(handle)
  span = blocks.span(@state.arena, block)
  @loan = proof_only(some(Loan { state: @state, handle, span }))
  span
}

fn TwinHeap.end_loan(edit self) {
  claim @loan is none and identical(@state, old @state) and @state.is_valid()

  proof @has_valid_state()
  @loan = proof_only(none)
}

// Edits all or nothing. `change` works on a copy, which replaces the handle's block only if it
// succeeds, and is then unsealed. So this needs room even if the block isn't shared.
pub fn TwinHeap.revise<E>(edit self, handle: Handle, change: fn(edit [u8]) fails E)
    fails FreedHandle | OutOfRoom | E {
  claim @others_read_same(old self, handle)
  claim if fails { @is_unchanged(old self) }
  claim (fails OutOfRoom(_))
    == ((old self).is_live(handle) and not (old self).has_room_for_copy(handle))
  claim (fails FreedHandle(_)) == not (old self).is_live(handle)
  claim if succeeds {
    @is_live(handle) and @content(handle).size == (old self).content(handle).size
  }

  @end_loan()
  block = @state.block_of(handle)
  draft = @state.duplicate(block)
  spec copied = @state
  span = blocks.span(@state.arena, draft)
  change(edit @state.arena.region[span.start..span.end]) catch failure {
    proof blocks.wrote_bytes(@state.arena, copied.arena, draft)
    proof @state.wrote_bytes(copied, draft)
    @state.discard(draft)
    proof @state.was_restored(old @state)
    fail failure
  }

  proof blocks.wrote_bytes(@state.arena, copied.arena, draft)
  proof @state.wrote_bytes(copied, draft)
  @state.move_handle(handle, block, draft)
  proof @state.was_replaced(old @state, handle, draft)
}

// Says that the block is finished, so that it can be shared. It needs no room, and does nothing to
// a block that's already sealed.
pub fn TwinHeap.seal(edit self, handle: Handle) fails FreedHandle {
  claim never allocates
  claim terminates
  claim succeeds == (old self).is_live(handle)
  claim @all_read_same(old self)
  claim if succeeds and not (old @state).header((old @state).target(handle)).is_sealed {
    @is_indexed_if_due(handle)
  }

  // The handle only moves to a block that has the bytes that it reads now.
  claim before State.move_handle(state, moved, _, twin) {
    blocks.content(state.arena, twin) == blocks.content(state.arena, state.handles.target(moved))
  }

  @end_loan()
  block = @state.block_of(handle)
  if blocks.is_sealed(@state.arena, block) { return }
  proof @state.knows(block)
  proof @state.has_few_holders()
  kind = blocks.kind(@state.arena, block)
  search = @state.search(kind, blocks.bytes(@state.arena, block))
  if search is :found(twin) {
    @state.move_handle(handle, block, twin)
    @state.share(twin)
    proof @state.was_replaced(old @state, handle, twin)
  } else {
    @state.seal_alone(block, kind, search)
  }
}

// The block's memory comes back once its last holder is freed.
pub fn TwinHeap.free(edit self, handle: Handle) fails FreedHandle {
  claim never allocates
  claim terminates
  claim succeeds == (old self).is_live(handle)
  claim if succeeds {
    @was_freed(handle) and @others_read_same(old self, handle)
  } else {
    @is_unchanged(old self)
  }

  @end_loan()
  block = @state.block_of(handle)
  @state.handles.remove(edit @state.arena, handle)
  proof @state.changed_handles(old @state)
  @state.release(block)
  proof @state.was_replaced(old @state, handle, nowhere)
}

// Frees every handle, and starts each kind again with the patience that it was given. Its time
// depends only on the number of kinds. The old bytes aren't wiped, but no handle can read them.
pub fn TwinHeap.clear(edit self) {
  claim never allocates
  claim terminates
  claim every handle: Handle {
    not @is_live(handle) and (@was_freed(handle) or not (old self).is_live(handle))
  }

  claim every at: Int { not @state.has_block(at) }
  claim @free_bytes() == @capacity() and @has_room(@capacity())
  claim @state.seed == old @state.seed
  claim every kind: Kind {
    @has_kind(kind) == (old self).has_kind(kind)
      and (not @has_kind(kind) or @is_as_added(kind, (old self).patience(kind)))
  }

  @end_loan()
  proof @state.can_clear()
  @state.clear()
}

// The words that the claims use. The claims on `bytes`, `holders` and `report` tie them to what a
// caller sees.
pub spec fn TwinHeap.is_live(self, handle: Handle) -> Bool { @state.target(handle) != nowhere }

pub spec fn TwinHeap.was_freed(self, handle: Handle) -> Bool {
  @state.handles.has_given(handle) and not @is_live(handle)
}

pub spec fn TwinHeap.content(self, handle: Handle) -> [u8] { @state.content(@state.target(handle)) }

pub spec fn TwinHeap.is_of_kind(self, handle: Handle, kind: Kind) -> Bool {
  @state.kind_of(handle) == kind.number
}

// A handle reads what it did before, or it finds nothing, as it did before.
pub spec fn TwinHeap.reads_same(self, before: TwinHeap, handle: Handle) -> Bool {
  @is_live(handle) == before.is_live(handle)
    and (not @is_live(handle) or @content(handle) == before.content(handle))
}

pub spec fn TwinHeap.all_read_same(self, before: TwinHeap) -> Bool {
  every handle: Handle { @reads_same(before, handle) }
}

pub spec fn TwinHeap.others_read_same(self, before: TwinHeap, handle: Handle) -> Bool {
  every other: Handle { other == handle or @reads_same(before, other) }
}

pub spec fn TwinHeap.has_added(self, before: TwinHeap, handle: Handle) -> Bool {
  @is_live(handle)
    and not before.is_live(handle)
    and not before.was_freed(handle)
    and @others_read_same(before, handle)
}

// Every handle leads to the block that it did, and every block, index, report and count is as it
// was.
pub spec fn TwinHeap.is_unchanged(self, before: TwinHeap) -> Bool {
  @state.looks_like(before.state)
}

// The room that an empty heap has, which is all but its directory of handles and its last tag.
pub spec fn TwinHeap.capacity(self) -> Int { @state.arena.capacity() }

// Some run of free bytes is this long.
pub spec fn TwinHeap.has_room(self, size: Int) -> Bool { @state.arena.has_room(size) }

// The promise of room: `allocate` and `store` succeed if this holds. core/proofs/room.stet says
// when it does. It's always enough if `@has_room(@room_needed(size))`.
pub spec fn TwinHeap.is_sure_to_fit(self, size: Size) -> Bool { @state.is_sure_to_fit(size) }

// The room that a block of this size takes, with a whole page for its handle if every slot is
// taken.
pub spec fn TwinHeap.room_needed(self, size: Size) -> Int { @state.room_needed(size) }

pub spec fn TwinHeap.is_shared(self, handle: Handle) -> Bool {
  @state.handles.holders(@state.target(handle)) > 1
}

pub spec fn TwinHeap.has_room_for_copy(self, handle: Handle) -> Bool {
  @has_room(@state.header(@state.target(handle)).footprint)
}

pub spec fn TwinHeap.is_searched(self, kind: Kind) -> Bool {
  @state.stopped_at(kind.number) is none
}

// Sealed handles of this kind that read the same bytes all lead to the same block.
pub spec fn TwinHeap.has_no_duplicates(self, kind: Kind) -> Bool {
  every one: Handle {
    every other: Handle {
      if @is_sealed_as(one, kind)
          and @is_sealed_as(other, kind)
          and @content(one) == @content(other) {
        @state.target(one) == @state.target(other)
      }
    }
  }
}

pub spec fn TwinHeap.is_sealed_as(self, handle: Handle, kind: Kind) -> Bool {
  @is_live(handle) and is_sealed_in(@state.header(@state.target(handle)), kind.number)
}

pub spec fn TwinHeap.patience(self, kind: Kind) -> Patience {
  if @has_kind(kind) { @state.kinds[kind.number].ledger.patience } else { default_patience }
}

// All that the heap keeps about the kind is what `add_kind` starts it with. So it's searched, it
// has all of its patience left, and every figure in its report is 0.
pub spec fn TwinHeap.is_as_added(self, kind: Kind, patience: Patience) -> Bool {
  @has_kind(kind)
    and identical(@state.kinds[kind.number], KindState(kind.number, patience))
    and @searches_left(kind) == patience
    and @report(kind) == Report {
      balance: Balance { saved: 0, overhead: 0 },
      stopped_at: none,
      searches: 0,
      merges: 0,
      left_out: 0,
      unindexed: 0,
    }
}

// The kind stops if this many more searches in a row leave its savings below its overhead.
pub spec fn TwinHeap.searches_left(self, kind: Kind) -> Int {
  if not @has_kind(kind) { return 0 }
  found = @state.kinds[kind.number].ledger
  found.patience - found.losing_streak
}

// The handle's block is in its kind's index, unless that kind has stopped, or has no index at all
// and no room for the smallest.
pub spec fn TwinHeap.is_indexed_if_due(self, handle: Handle) -> Bool {
  @state.is_indexed_if_due(@state.target(handle))
}

pub spec fn TwinHeap.keeps_rules_since(self, before: TwinHeap) -> Bool {
  @capacity() == before.capacity()
    and (every handle: Handle {
      if before.was_freed(handle) { @was_freed(handle) }
    })
    and @state.keeps_kinds(before.state)
    and @state.keeps_patience(before.state)
    and @state.judged_fairly(before.state)
}

// Once every handle has been freed, all of the room is back, in one run.
pub proof fn TwinHeap.loses_no_room(self) {
  require every handle: Handle { not @is_live(handle) }
  claim @free_bytes() == @capacity() and @has_room(@capacity())

  @state.is_empty_without_handles()
}
