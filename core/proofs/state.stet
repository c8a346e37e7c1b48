// What makes a heap valid, and the lemmas about that.
part of twinheap

// Each block's count of holders is the number of handles that lead to it.
spec fn State.is_valid(self) -> Bool {
  @is_consistent() and every at: Int { @header(at).holders == @handles.holders(at) }
}

// All the rest, which also holds between the steps of a call.
spec fn State.is_consistent(self) -> Bool {
  opaque
  @has_valid_parts() and @has_valid_blocks() and @has_valid_entries() and @has_true_totals()
}

spec fn State.has_valid_parts(self) -> Bool {
  @arena.is_valid()
    and @handles.is_valid(@arena)
    and (every kind in 0..@kinds.size {
      @kinds[kind].index.kind == kind and @kinds[kind].index.is_valid(@arena)
    })
    and every at: Int {
      if @arena.owner(at) is :index(kind) { kind < @kinds.size }
    }
}

spec fn State.has_valid_blocks(self) -> Bool {
  opaque
  every at: Int { @allows(@header(at)) }
}

// Only a sealed block is shared.
spec fn State.allows(self, header: Header) -> Bool {
  header == Header {}
    or (header.is_block()
      and 0 <= header.kind < @kinds.size
      and (header.holders == 1 or (1 < header.holders <= 1 << 29 and header.is_sealed)))
}

// An index only has sealed blocks of its own kind, and has none once that kind has stopped.
spec fn State.has_valid_entries(self) -> Bool {
  opaque
  every kind in 0..@kinds.size {
    every entry: u64 {
      if @kinds[kind].index.has(entry) { @may_index(kind, entry) }
    }
  }
}

spec fn State.may_index(self, kind: Int, entry: u64) -> Bool {
  header = @header(block_in(entry))
  header.is_block()
    and header.is_sealed
    and header.kind == kind
    and header.hash == hash_in(entry)
    and @stopped_at(kind) is none
}

spec fn State.has_true_totals(self) -> Bool {
  opaque
  every kind in 0..@kinds.size {
    @kinds[kind].ledger.saved == @savings(kind) and @kinds[kind].sealed == @sealed_count(kind)
  }
}

// The room that a kind's duplicates would take up, if each had a block of its own.
spec fn State.savings(self, kind: Int) -> Int {
  opaque
  range_list(0, @arena.region.size).sum(at => saving(@header(at), kind))
}

spec fn saving(header: Header, kind: Int) -> Int {
  if header.kind == kind and header.holders > 1 {
    (header.holders - 1) * header.footprint
  } else {
    0
  }
}

spec fn State.sealed_count(self, kind: Int) -> Int {
  opaque
  range_list(0, @arena.region.size).sum(at => Int(is_sealed_in(@header(at), kind)))
}

spec fn State.unindexed_count(self, kind: Int) -> Int {
  opaque
  range_list(0, @arena.region.size).sum(at => Int(@is_unindexed(at, kind)))
}

spec fn is_sealed_in(header: Header, kind: Int) -> Bool { header.is_sealed and header.kind == kind }

spec fn State.is_unindexed(self, at: Int, kind: Int) -> Bool {
  0 <= kind < @kinds.size
    and is_sealed_in(@header(at), kind)
    and not @kinds[kind].index.has_block(at)
}

spec fn State.header(self, at: Int) -> Header { blocks.header(@arena, at) }
spec fn State.content(self, at: Int) -> [u8] { blocks.content(@arena, at) }
spec fn State.target(self, handle: Handle) -> Int { @handles.target(handle) }
spec fn State.kind_of(self, handle: Handle) -> Int { @header(@target(handle)).kind }
spec fn State.has_block(self, at: Int) -> Bool { blocks.is_block(@arena, at) }

spec fn State.is_private(self, at: Int) -> Bool {
  @has_block(at) and @header(at).holders == 1 and not @header(at).is_sealed
}

spec fn State.stopped_at(self, kind: Int) -> Balance? {
  if 0 <= kind < @kinds.size { @kinds[kind].ledger.stopped_at } else { none }
}

spec fn State.is_indexed_if_due(self, block: Int) -> Bool {
  kind = @header(block).kind
  0 <= kind < @kinds.size
    and (@stopped_at(kind) is not none
      or @kinds[kind].index.has_block(block)
      or @kinds[kind].index.cannot_start(@arena))
}

// There's no handle and no block, and all the room is in one run.
spec fn State.is_empty(self) -> Bool {
  (every handle: Handle { @target(handle) == nowhere })
    and (every at: Int { not @has_block(at) })
    and @arena.free_bytes == @arena.capacity()
    and @arena.has_room(@arena.capacity())
}

// The kind is as a new one would be, with the patience that it had.
spec fn State.is_restarted(self, before: State, kind: Int) -> Bool {
  0 <= kind < min(@kinds.size, before.kinds.size)
    and u16.of(kind) is some(number)
    and identical(@kinds[kind], KindState(number, before.kinds[kind].ledger.patience))
}

// What every step keeps to.
spec fn State.follows(self, before: State) -> Bool {
  @is_consistent()
    and @arena.has_shape_of(before.arena)
    and @kinds.size == before.kinds.size
    and @keeps_patience(before)
    and every handle: Handle {
      if before.handles.has_given(handle) {
        @handles.has_given(handle)
          and (before.target(handle) != nowhere or @target(handle) == nowhere)
      }
    }
}

spec fn State.keeps_patience(self, before: State) -> Bool {
  @kinds.size >= before.kinds.size and every kind in 0..before.kinds.size {
    @kinds[kind].ledger.patience == before.kinds[kind].ledger.patience
  }
}

spec fn State.has_blocks_of(self, before: State) -> Bool {
  every at: Int { blocks.is_same(@arena, before.arena, at) }
}

spec fn State.has_blocks_but(self, before: State, block: Int) -> Bool {
  every at: Int { at == block or blocks.is_same(@arena, before.arena, at) }
}

spec fn State.keeps_block(self, before: State, at: Int) -> Bool {
  @content(at) == before.content(at) and @header(at).kind == before.header(at).kind
}

spec fn State.has_same_sharing(self, before: State) -> Bool {
  every at: Int {
    @header(at).holders == before.header(at).holders and @keeps_block(before, at)
  }
}

spec fn State.has_verdicts_of(self, before: State) -> Bool {
  every kind in 0..@kinds.size { @stopped_at(kind) == before.stopped_at(kind) }
}

// The other kinds are as they were, and this one has the same patience, searches and merges.
spec fn State.keeps_counts(self, before: State, kind: Int) -> Bool {
  0 <= kind < @kinds.size
    and @kinds.size == before.kinds.size
    and (every other in 0..@kinds.size {
      other == kind or identical(@kinds[other], before.kinds[other])
    })
    and @kinds[kind].ledger.patience == before.kinds[kind].ledger.patience
    and @kinds[kind].searches == before.kinds[kind].searches
    and @kinds[kind].merges == before.kinds[kind].merges
}

// Nor has the kind been weighed, or had a block added to its index or left out.
spec fn State.keeps_accounts(self, before: State, kind: Int) -> Bool {
  if not @keeps_counts(before, kind) { return false }
  (now, was) = (@kinds[kind], before.kinds[kind])
  now.ledger.stopped_at == was.ledger.stopped_at
    and now.ledger.losing_streak == was.ledger.losing_streak
    and now.left_out == was.left_out
    and every entry: u64 { was.index.has(entry) or not now.index.has(entry) }
}

// Any kind that has stopped since then did so with what it saves now, which was below its overhead.
spec fn State.judged_fairly(self, before: State) -> Bool {
  every kind in 0..@kinds.size {
    if before.stopped_at(kind) is none and @stopped_at(kind) is some(balance) {
      balance.saved == @savings(kind) and balance.saved < balance.overhead
    }
  }
}

spec fn State.changed_only(self, before: State, block: Int) -> Bool {
  @follows(before)
    and @has_blocks_but(before, block)
    and @has_verdicts_of(before)
    and identical(@handles, before.handles)
    and block > 0
}

spec fn State.released(self, before: State, block: Int) -> Bool {
  was = before.header(block)
  @follows(before)
    and @has_blocks_but(before, block)
    and @has_verdicts_of(before)
    and if was.holders == 1 {
      @header(block) == Header {}
    } else {
      @header(block) == Header { ..was, holders: was.holders - 1 }
        and @content(block) == before.content(block)
    }
}

spec fn State.reads_same(self, before: State, handle: Handle) -> Bool {
  (@target(handle) == nowhere) == (before.target(handle) == nowhere)
    and (@target(handle) == nowhere
      or (@content(@target(handle)) == before.content(before.target(handle))
        and @kind_of(handle) == before.kind_of(handle)))
}

spec fn State.reads_as(self, before: State) -> Bool {
  every handle: Handle { @reads_same(before, handle) }
}

spec fn State.others_read_as(self, before: State, handle: Handle) -> Bool {
  every other: Handle { other == handle or @reads_same(before, other) }
}

spec fn State.keeps_kinds(self, before: State) -> Bool {
  every handle: Handle {
    if @target(handle) != nowhere and before.target(handle) != nowhere {
      @kind_of(handle) == before.kind_of(handle)
    }
  }
}

// The handle is new, and the others read what they did.
spec fn State.gave(self, before: State, handle: Handle) -> Bool {
  before.target(handle) == nowhere
    and not before.handles.has_given(handle)
    and @others_read_as(before, handle)
}

// Nothing differs but the bytes in gaps, and the order of the gaps in their lists.
spec fn State.looks_like(self, before: State) -> Bool {
  @has_blocks_of(before)
    and identical(@handles, before.handles)
    and identical(@kinds, before.kinds)
    and @arena.free_bytes == before.arena.free_bytes
}

proof fn State.knows_kind(self, kind: u16) {
  require @is_consistent(), kind < @kinds.size

  spec state = @kinds[kind]
  claim @arena.is_valid()
    and @handles.is_valid(@arena)
    and state.index.is_valid(@arena)
    and state.index.kind == kind
  claim every entry: u64 {
    if state.index.has(entry) { @may_index(kind, entry) }
  }

  claim state.ledger.saved == @savings(kind)
    and state.sealed == @sealed_count(kind)
    and state.index.footprint() == @arena.used_by(:index(kind))

  state.index.is_accounted_for(@arena)
}

proof fn State.knows(self, block: Int) {
  require @is_consistent(), @has_block(block)

  spec header = @header(block)
  claim block > 0
    and @allows(header)
    and 0 <= header.kind < @kinds.size
    and @handles.is_valid(@arena)
  claim @kinds[header.kind].index.is_valid(@arena) and @kinds[header.kind].index.kind == header.kind
  claim every entry: u64 {
    if @kinds[header.kind].index.has(entry) { @may_index(header.kind, entry) }
  }
}

proof fn State.leads_to_block(self, handle: Handle) {
  require @is_valid()

  spec block = @target(handle)
  claim @arena.is_valid() and @handles.is_valid(@arena)
  claim if block == nowhere {
    @header(block) == Header {}
  } else {
    @has_block(block)
      and @handles.has_given(handle)
      and 1 <= @header(block).holders < 1 << 29
      and every other: Handle {
        if other != handle and @target(other) == block { @header(block).holders > 1 }
      }
  }

  prove @allows(@header(block))
}

proof fn State.has_few_holders(self) {
  require @is_valid()
  claim every at: Int { @header(at).holders < 1 << 29 } and @handles.holders(nowhere) == 0

  @handles.has_few_holders(@arena)
}

proof fn State.saves_little(self, kind: Int) {
  require @is_consistent(), 0 <= kind < @kinds.size
  claim 0 <= @kinds[kind].ledger.saved <= 1 << 61

  prove @has_valid_parts() and @has_valid_blocks() and @has_true_totals()

  @arena.is_bounded()
  @saves_little_below(kind, @arena.region.size)
}

proof fn State.saves_little_below(self, kind: Int, end: Int) {
  require @arena.is_valid(), @has_valid_blocks(), 0 <= end <= @arena.chunk_sizes.size <= 1 << 32
  claim 0
    <= range_list(0, end).sum(at => saving(@header(at), kind))
    <= (1 << 29) * @arena.chunk_sizes[..end].sum()

  if end > 0 {
    @saves_little_below(kind, end - 1)
    prove @allows(@header(end - 1))
    prove 0 <= saving(@header(end - 1), kind) <= (1 << 29) * @arena.chunk_size(end - 1)
  }
}

proof fn State.has_few_blocks(self, kind: Int) {
  require @is_consistent(), 0 <= kind < @kinds.size
  claim 0 <= @kinds[kind].sealed < 1 << 28 and @kinds[kind].sealed == @sealed_count(kind)

  prove @has_valid_parts() and @has_true_totals()

  @arena.is_bounded()
  @has_few_blocks_below(kind, @arena.region.size)
}

proof fn State.has_few_blocks_below(self, kind: Int, end: Int) {
  require @arena.is_valid(), 0 <= end <= @arena.chunk_sizes.size <= 1 << 32
  claim 0
    <= 16 * range_list(0, end).sum(at => Int(is_sealed_in(@header(at), kind)))
    <= @arena.chunk_sizes[..end].sum()

  if end > 0 {
    @has_few_blocks_below(kind, end - 1)
    @arena.keeps_chunks_apart()
  }
}

proof fn State.counts_sealed(self, block: Int, kind: u16) {
  require @is_consistent(),
    kind < @kinds.size,
    @has_block(block),
    is_sealed_in(@header(block), kind)
  claim @kinds[kind].sealed >= 1

  @knows_kind(kind)
  memory.sums_differ_at(
    @arena.region.size,
    block,
    at => Int(is_sealed_in(@header(at), kind)),
    at => Int(at != block and is_sealed_in(@header(at), kind)),
  )
}

// Each entry of an index is a different one of the kind's sealed blocks.
proof fn State.counts_unindexed(self, kind: u16) {
  require @is_consistent(), kind < @kinds.size

  spec state = @kinds[kind]
  claim @unindexed_count(kind) == state.sealed - state.index.count and 0 <= state.sealed < 1 << 28

  spec size = @arena.region.size
  spec table = state.index
  @knows_kind(kind)
  @has_few_blocks(kind)

  state.index.counts_blocks(@arena)
  memory.sums_add(
    size,
    at => Int(@is_unindexed(at, kind)),
    at => Int(table.has_block(at)),
    at => Int(is_sealed_in(@header(at), kind)),
  )
}

proof fn State.keeps_totals(self, before: State, block: Int) {
  require @arena.region.size == before.arena.region.size, @arena.region.size <= 1 << 32
  require every at: Int { at == block or @header(at) == before.header(at) }
  claim every kind: Int {
    @savings(kind) - before.savings(kind)
      == if 0 <= block < @arena.region.size {
        saving(@header(block), kind) - saving(before.header(block), kind)
      } else {
        0
      }
  } by {
    memory.sums_differ_at(
      @arena.region.size,
      block,
      at => saving(@header(at), kind),
      at => saving(before.header(at), kind),
    )
  }

  claim every kind: Int {
    @sealed_count(kind) - before.sealed_count(kind)
      == if 0 <= block < @arena.region.size {
        Int(is_sealed_in(@header(block), kind)) - Int(is_sealed_in(before.header(block), kind))
      } else {
        0
      }
  } by {
    memory.sums_differ_at(
      @arena.region.size,
      block,
      at => Int(is_sealed_in(@header(at), kind)),
      at => Int(is_sealed_in(before.header(at), kind)),
    )
  }
}

// The parts that weren't changed are still valid.
proof fn State.keeps_parts(self, before: State, owner: Owner) {
  require before.has_valid_parts(),
    @arena.is_valid(),
    @arena.changed_only_for(before.arena, owner),
    @kinds.size == before.kinds.size
  require if owner == :pages {
    @handles.is_valid(@arena)
  } else {
    identical(@handles, before.handles)
  }

  require if owner is :index(kind) { kind < @kinds.size }
  require every kind in 0..@kinds.size {
    index = @kinds[kind].index
    if owner is :index(changed) and changed == kind {
      index.kind == kind and index.is_valid(@arena)
    } else {
      identical(index, before.kinds[kind].index)
    }
  }

  claim @has_valid_parts() and @arena.has_shape_of(before.arena) and @arena.region.size <= 1 << 32

  @arena.is_bounded()
  prove @arena.has_shape_of(before.arena)
  if owner != :pages { before.handles.is_kept(@arena, before.arena, owner) }
  prove every kind in 0..@kinds.size { @kinds[kind].index.is_valid(@arena) } by {
    if owner != :index(before.kinds[kind].index.kind) {
      before.kinds[kind].index.is_kept(@arena, before.arena, owner)
    }
  }
}

proof fn State.changed_block(self, before: State, block: Int) {
  spec (now, was) = (@header(block), before.header(block))

  require before.is_consistent(),
    blocks.changed_only(@arena, before.arena, block),
    now.is_block() or was.is_block()
  require identical(@handles, before.handles), @kinds.size == before.kinds.size, @allows(now)
  require @keeps_patience(before)
  require every kind in 0..@kinds.size {
    identical(@kinds[kind].index, before.kinds[kind].index)
      and @stopped_at(kind) == before.stopped_at(kind)
      and @kinds[kind].ledger.saved - before.kinds[kind].ledger.saved
        == saving(now, kind) - saving(was, kind)
      and @kinds[kind].sealed - before.kinds[kind].sealed
        == Int(is_sealed_in(now, kind)) - Int(is_sealed_in(was, kind))
  }

  require not was.is_sealed
    or (now.is_sealed and now.kind == was.kind and now.hash == was.hash)
    or (0 <= was.kind < @kinds.size and every entry: u64 {
      if @kinds[was.kind].index.has(entry) { block_in(entry) != block }
    })

  claim @changed_only(before, block)

  prove before.has_valid_parts()
    and before.has_valid_blocks()
    and before.has_valid_entries()
    and before.has_true_totals()
  @keeps_parts(before, :blocks)
  if now.is_block() {
    blocks.is_in_bounds(@arena, block)
  } else {
    blocks.is_in_bounds(before.arena, block)
  }

  @keeps_totals(before, block)
  prove @has_valid_blocks()
  prove @has_valid_entries()
}

proof fn State.changed_handles(self, before: State) {
  require before.is_consistent(),
    @handles.is_valid_after(@arena, before.arena),
    identical(@kinds, before.kinds)
  claim @is_consistent() and @has_blocks_of(before) and @arena.has_shape_of(before.arena)

  @keeps_parts(before, :pages)
  blocks.are_kept(@arena, before.arena, :pages)
  @keeps_totals(before, -1)
}

proof fn State.changed_index(self, before: State, kind: u16) {
  require before.is_consistent(),
    identical(@handles, before.handles),
    kind < @kinds.size,
    @kinds.size == before.kinds.size
  require every other in 0..@kinds.size {
    other == kind or identical(@kinds[other], before.kinds[other])
  }

  require @kinds[kind].index.is_after(@arena, before.kinds[kind].index, before.arena)
  require @kinds[kind].ledger.saved == before.kinds[kind].ledger.saved
  require @kinds[kind].sealed == before.kinds[kind].sealed, @keeps_patience(before)
  require every entry: u64 {
    if @kinds[kind].index.has(entry) { before.may_index(kind, entry) and @stopped_at(kind) is none }
  }

  claim @follows(before) and @has_blocks_of(before)

  @keeps_parts(before, :index(kind))
  blocks.are_kept(@arena, before.arena, :index(kind))
  @keeps_totals(before, -1)
  prove @has_valid_blocks()
  prove @has_valid_entries()
}

proof fn State.was_added(self, before: State, handle: Handle, block: Int) {
  require before.is_valid(), @is_consistent(), @has_blocks_but(before, block), block > 0
  require @header(block).holders == before.header(block).holders + 1
  require not before.has_block(block) or @keeps_block(before, block)
  require before.target(handle) == nowhere, @handles.moved_only(before.handles, handle, block)
  claim @is_valid() and @others_read_as(before, handle)
}

proof fn State.still_gave(self, middle: State, before: State, handle: Handle) {
  require middle.gave(before, handle),
    identical(@handles, middle.handles),
    @has_same_sharing(middle)
  claim @gave(before, handle) and @keeps_kinds(before)
}

// A handle has left its block for a new one, or for none.
proof fn State.was_replaced(self, before: State, handle: Handle, block: Int) {
  spec left = before.target(handle)
  spec was = before.header(left)

  require before.is_valid(), @is_consistent(), left != nowhere, block != left
  require @handles.moved_only(before.handles, handle, block)
  require every at: Int {
    at == block or at == left or blocks.is_same(@arena, before.arena, at)
  }

  require @header(left).holders == was.holders - 1, was.holders == 1 or @keeps_block(before, left)
  require @header(block).holders == before.header(block).holders + Int(block != nowhere)
  require not before.has_block(block) or @keeps_block(before, block)

  claim @is_valid() and @others_read_as(before, handle)

  prove every other: Handle { other == handle or @reads_same(before, other) }
}

// Whatever is written in a private block, the heap stays consistent.
proof fn State.wrote_bytes(self, before: State, block: Int) {
  require before.is_consistent(),
    before.has_block(block),
    blocks.has_new_bytes(@arena, before.arena, block)
  require identical(@handles, before.handles), identical(@kinds, before.kinds)
  claim @changed_only(before, block)

  @changed_block(before, block)
}

// No other handle sees a write to a block that has one holder.
proof fn State.wrote_through(self, before: State, handle: Handle) {
  spec block = before.target(handle)

  require before.is_valid(),
    before.is_private(block),
    blocks.has_new_bytes(@arena, before.arena, block)
  require identical(@handles, before.handles), identical(@kinds, before.kinds)

  claim @is_valid() and @changed_only(before, block) and @others_read_as(before, handle)

  before.leads_to_block(handle)
  @wrote_bytes(before, block)
}

// The state as it was when `writable` handed out these bytes.
spec data Loan { state: State, handle: Handle, span: blocks.Span }

spec fn Loan.is_safe(self) -> Bool {
  opaque
  block = @state.target(@handle)
  @state.is_valid() and @state.is_private(block) and blocks.is_span_of(@span, @state.arena, block)
}

spec fn State.differs_only_in(self, loan: Loan) -> Bool {
  @arena.has_layout_of(loan.state.arena)
    and identical(@handles, loan.state.handles)
    and identical(@kinds, loan.state.kinds)
    and memory.same_outside(@arena.region, loan.state.arena.region, loan.span.start, loan.span.end)
}

// Whatever was written to a loan, its handle reads that, and the others read what they did.
pub proof fn TwinHeap.shows_what_was_written(self) {
  claim if @loan is some(loan) {
    @state.is_valid()
      and @state.others_read_as(loan.state, loan.handle)
      and loan.span.start <= loan.span.end <= @state.arena.region.size
      and @content(loan.handle) == @state.arena.region[loan.span.start..loan.span.end]
  }

  if @loan is some(loan) {
    blocks.wrote_bytes(@state.arena, loan.state.arena, loan.state.target(loan.handle))
    @state.wrote_through(loan.state, loan.handle)
  }
}

proof fn TwinHeap.has_valid_state(self) {
  claim @state.is_valid()

  @shows_what_was_written()
}

proof fn State.was_restored(self, before: State) {
  require before.is_valid(), @is_consistent(), @looks_like(before)
  claim @is_valid() and @reads_as(before)
}

proof fn State.is_empty_without_handles(self) {
  require @is_valid(), every handle: Handle { @target(handle) == nowhere }
  claim @arena.free_bytes == @arena.capacity() and @arena.has_room(@arena.capacity())

  @handles.is_empty_without_handles(@arena)
  prove every at: Int { @header(at) == Header {} } by { prove @allows(@header(at)) }
  prove every at in 0..@arena.region.size { @arena.owner(at) == :nobody } by {
    if @arena.owner(at) is :index(kind) {
      @knows_kind(kind)
      @kinds[kind].index.is_accounted_for(@arena)
    }
  }

  @arena.is_whole()
}

proof fn State.starts_valid(self) {
  require @arena.is_valid(), every at: Int { @arena.owner(at) == :nobody }
  require @arena.region.size / handles.page_size * 4 <= @arena.start
  require @handles.is_blank(), every kind in 0..@kinds.size { @is_restarted(self, kind) }
  claim @is_valid() and @is_empty()

  @arena.is_whole()
  @handles.starts_valid(@arena)
  prove every at: Int { @header(at) == Header {} }
  prove every kind: Int { @savings(kind) == 0 and @sealed_count(kind) == 0 }
  prove @has_valid_parts()
  prove @has_valid_entries()
}

proof fn State.can_clear(self) {
  require @is_valid()
  claim @arena.has_valid_bounds() and @arena.region.size / handles.page_size * 4 <= @arena.start
  claim every kind in 0..@kinds.size { @kinds[kind].index.kind == kind }
  claim every handle: Handle { @target(handle) == nowhere or @handles.has_given(handle) }
}

proof fn State.added_kind(self, before: State, kind: u16) {
  require before.is_consistent(),
    identical(@arena, before.arena),
    identical(@handles, before.handles)
  require before.kinds.size == kind,
    @kinds.size == kind + 1,
    every other in 0..kind { identical(@kinds[other], before.kinds[other]) }
  require identical(@kinds[kind].index, Index.new(kind)), @kinds[kind].ledger.saved == 0
  require @kinds[kind].sealed == 0
  claim @is_consistent()

  @arena.is_bounded()
  @keeps_totals(before, -1)
  prove @savings(kind) == 0 and @sealed_count(kind) == 0 by {
    prove every at: Int { before.allows(@header(at)) }
  }

  prove @has_valid_entries()
}
