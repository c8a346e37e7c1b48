// A plain model of the heap, which makes each call on a real one too, and compares all that a
// caller can see. It gives every handle its own bytes, so nothing in it can reach another's.
import random { Rng }
import /twinheap {
  Balance, FreedHandle, Handle, Kind, OutOfRoom, RegionSize, Report, SweepOutcome, TwinHeap,
  can_find, chunk_sizes, gap_sizes, region_size,
}

pub data Entry {
  handle: Handle,
  kind: Int,
  content: List<u8>,
  // Entries have the same number if they should be sharing a block.
  group: Int,
  is_sealed: Bool = false,
  is_findable: Bool = false,
}

// `was_behind` has an item for each search since the kind was started, resumed or cleared.
pub data Account { kind: Kind, patience: Int, was_behind: List<Bool> = [], left_out: Int = 0 }

pub data World {
  heap: TwinHeap,
  room: Int,
  accounts: List<Account>,
  entries: List<Entry> = [],
  freed: List<Handle> = [],
  last_group: Int = 0,
  max_handles: Int,
  sizes: List<Size>,
}

pub type Step = allocate | store | seal | write | revise | give_up | free | resume | survey | sweep
data GaveUp {}

const page_size = 792
const handles_per_page = 64

// A page that's split has a head, and up to eight rows.
const head_size = 56
const row_size = 104
const handles_per_row = 8

fn footprint(content: [u8]) -> Int { 16 + content.size.round_up(8) }

pub data Pages { whole: Int, heads: Int, rows: Int }

fn Pages.slots(self) -> Int { @whole * handles_per_page + @rows * handles_per_row }
fn Pages.room(self) -> Int { @whole * page_size + @heads * head_size + @rows * row_size }

// No index has one of these sizes, so the chunks that aren't blocks hold handles.
pub fn World.pages(self) -> Pages {
  chunks = chunk_sizes(@heap)
  counts = [page_size, head_size, row_size].map(size => {
    alike = @entries.filter(entry => footprint(entry.content) == size)
    chunks.count(chunk => chunk == size) - Set.of(alike.map(entry => entry.group)).size
  })

  Pages { whole: counts[0], heads: counts[1], rows: counts[2] }
}

// The least room that one more handle needs. No gap is enough if the directory is full.
fn World.handle_needs(self) -> List<Int> {
  pages = @pages()
  if @entries.size < pages.slots() { return [] }
  if pages.rows * handles_per_row < pages.heads * handles_per_page { return [row_size] }
  size = region_size(@heap)
  if pages.whole + pages.heads == size / page_size { [size] } else { [head_size, row_size] }
}

// Whether these gaps excuse an OutOfRoom, from a call that needs a chunk of each of these sizes. A
// block may take the one gap that its page would have fitted in.
fn may_refuse(gaps: [Int], needs: [Int]) -> Bool {
  need = needs.first() else return false
  if gaps.all(gap => gap < need) { return true }
  for at, gap in gaps {
    var left = copy gaps
    left[at] -= need
    if gap >= need and may_refuse(left, needs[1..]) { return true }
  }

  false
}

expect not may_refuse([], []) and not may_refuse([8, 24], [24]) and may_refuse([16, 16], [24])
expect may_refuse([24, 800], [24, 792]) and not may_refuse([816], [24, 792])

// Returns none if the call was refused, which it may only be for want of room that it needs.
fn World.attempt<T>(
  edit self,
  needs: [Int],
  call: fn(edit TwinHeap) -> T fails FreedHandle | OutOfRoom,
) -> T? {
  gaps = gap_sizes(@heap)
  call(edit @heap) catch OutOfRoom(_) {
    expect may_refuse(gaps, needs)
    expect gap_sizes(@heap) == gaps
    return none
  }
}

fn Account.is_stopped(self) -> Bool {
  @was_behind.size >= @patience and @was_behind.last_items(@patience).all(behind => behind)
}

fn World.new_group(edit self) -> Int {
  @last_group += 1
  @last_group
}

fn World.saved(self, kind: Int) -> Int {
  var seen = Set<Int>(), total = 0
  for entry in @entries {
    if entry.kind == kind and seen.has(entry.group) { total += footprint(entry.content) }
    seen.add(entry.group)
  }

  total
}

fn World.indexed(self, kind: Int) -> Int {
  found = @entries.filter(entry => entry.kind == kind and entry.is_findable)
  Set.of(found.map(entry => entry.group)).size
}

fn World.unindexed(self, kind: Int) -> Int {
  missed =
    @entries.filter(entry => entry.kind == kind and entry.is_sealed and not entry.is_findable)
  Set.of(missed.map(entry => entry.group)).size
}

fn World.twin(self, kind: Int, content: [u8]) -> Int? {
  @entries.find_where(
    other => other.is_findable and other.kind == kind and other.content == content
  )
}

// The groups that a sweep would merge into an earlier one, and the number that it would leave.
fn World.duplicates(self, kind: Int) -> (Map<Int, Entry>, Int) {
  var merged = Map<Int, Entry>(), kept = List<Entry>()
  for entry in @entries {
    if entry.kind != kind or not entry.is_sealed { continue }
    match kept.find_where(other => other.content == entry.content) {
      none => kept.push(entry)
      some(at) => if kept[at].group != entry.group { merged[entry.group] = kept[at] }
    }
  }

  (merged, kept.size)
}

// The most blocks that a table of this size holds. It has 8 bytes for each entry, and 8 more.
fn blocks_held_by(size: Int) -> Int { size / 32 * 3 }

// The size of the table that follows this one, or of the first if this is 0.
fn next_index_size(size: Int) -> Int { max(2 * size - 8, 72) }

fn index_size_for(count: Int) -> Int {
  var size = 72
  while blocks_held_by(size) < count { size = next_index_size(size) }
  size
}

fn World.outcome(self, kind: Int) -> SweepOutcome {
  (merged, kept) = @duplicates(kind)
  freed_room = merged.values().sum(entry => footprint(entry.content))
  pays = kept > 0 and @saved(kind) + freed_room >= index_size_for(kept)
  is_searched = pays or not @accounts[kind].is_stopped()
  SweepOutcome { freed_blocks: merged.size, freed_room, is_searched }
}

fn World.holders(self, at: Int) -> Int {
  @entries.count(other => other.group == @entries[at].group)
}

fn World.heap_can_find(self, at: Int) -> Bool {
  entry = @entries[at]
  can_find(@heap, @accounts[entry.kind].kind, entry.content)
}

// The heap chooses which block makes way for a new one. Returns how many it gave up.
fn World.record_given_up(edit self, kind: Int) -> Int {
  var lost = Set<Int>()
  for at in 0..@entries.size {
    if @entries[at].kind != kind or not @entries[at].is_findable or @heap_can_find(at) { continue }
    @entries[at].is_findable = false
    lost.add(@entries[at].group)
  }

  lost.size
}

data SearchOutcome { has_twin: Bool, lacked_room: Bool, given_up: Int }

// What the kind's last search was weighed by.
fn weighed(report: Report) -> Balance { report.stopped_at else report.balance }

// Call this once the heap has sealed the entry's block.
fn World.sealed(edit self, at: Int) {
  entry = @entries[at]
  if entry.is_sealed { return }
  @entries[at].is_sealed = true
  if @accounts[entry.kind].is_stopped() { return }

  report = @heap.report(@accounts[entry.kind].kind)
  search = @record_search(at, report)
  @judge_search(entry.kind, search, report)
}

// The heap tells the model whether the index had room, and how large it is. `compare` checks that
// size against the region.
fn World.record_search(edit self, at: Int, report: Report) -> SearchOutcome {
  kind = @entries[at].kind
  twin = @twin(kind, @entries[at].content)
  if twin is some(found) { @entries[at].group = @entries[found].group }
  overhead = weighed(report).overhead
  lacked_room = report.left_out != @accounts[kind].left_out
  given_up = if lacked_room { @record_given_up(kind) } else { 0 }
  @entries[at].is_findable = not lacked_room or overhead > 0

  saved = @saved(kind)
  edit account = @accounts[kind]
  account.left_out = report.left_out
  account.was_behind.push(saved < overhead)
  if account.is_stopped() {
    for edit other in @entries {
      if other.kind == kind { other.is_findable = false }
    }
  }

  SearchOutcome { has_twin: twin is not none, lacked_room, given_up }
}

fn World.judge_search(self, kind: Int, search: SearchOutcome, report: Report) {
  Balance { saved, overhead } = weighed(report)
  expect saved == @saved(kind)
  if not report.is_worth_searching() { return }

  if search.lacked_room {
    expect not search.has_twin and may_refuse(gap_sizes(@heap), [next_index_size(overhead)])
    if overhead > 0 { expect search.given_up == 1 }
  }

  // The index that was weighed has 8 bytes for each entry, so this one was an eighth full or less.
  indexed = @indexed(kind)
  if overhead > max(64 * indexed, 72) {
    expect may_refuse(gap_sizes(@heap), [index_size_for(indexed)])
  }
}

pub fn World.sweep(edit self, kind: Int) {
  real_kind = @accounts[kind].kind
  before = @heap.report(real_kind)
  expected = @outcome(kind)
  (merged, kept) = @duplicates(kind)
  expect @heap.survey(real_kind) == expected and @heap.sweep(real_kind) == expected
  @record_sweep(kind, merged, expected.is_searched)

  after = @heap.report(real_kind)
  expect after.searches == before.searches and after.merges == before.merges
  if expected.is_searched {
    @judge_swept_index(kind, kept, before, after)
  } else {
    expect after.stopped_at == before.stopped_at and after.left_out == before.left_out
    expect after.balance.overhead == 0
  }
}

// The heap tells the model which blocks are in the new index.
fn World.record_sweep(edit self, kind: Int, merged: Map<Int, Entry>, is_searched: Bool) {
  for edit entry in @entries {
    if merged.get(entry.group) is some(keeper) { entry.group = keeper.group }
  }

  if not is_searched { return }
  for at in 0..@entries.size {
    if @entries[at].kind != kind or not @entries[at].is_sealed { continue }
    @entries[at].is_findable = @heap_can_find(at)
  }

  left_out = @unindexed(kind)
  edit account = @accounts[kind]
  account.left_out += left_out
  if account.is_stopped() { account.was_behind.clear() }
}

// If the index can't hold every block, the heap chooses among those that are equally shared.
fn World.judge_swept_index(self, kind: Int, kept: Int, before: Report, after: Report) {
  (was, overhead) = (before.balance.overhead, after.balance.overhead)
  held = min(kept, blocks_held_by(overhead))
  expect overhead >= was
  if 0 < was <= @saved(kind) < index_size_for(kept) {
    expect overhead == was
  } else if held < kept {
    expect may_refuse(gap_sizes(@heap), [next_index_size(overhead)])
  } else {
    expect overhead == if kept == 0 { 0 } else { max(was, index_size_for(kept)) }
  }

  var least_held = @entries.size, most_left_out = 0
  for at, entry in @entries {
    if entry.kind != kind or not entry.is_sealed { continue }
    if entry.is_findable {
      least_held = min(least_held, @holders(at))
    } else {
      most_left_out = max(most_left_out, @holders(at))
    }
  }

  expect @unindexed(kind) == kept - held and least_held >= most_left_out
  expect after.left_out == @accounts[kind].left_out
}

pub fn World.free(edit self, at: Int) {
  @heap.free(@entries[at].handle)
  @freed.push(@entries.swap_remove(at).handle)
}

pub fn World.resume(edit self, kind: Int) {
  edit account = @accounts[kind]
  @heap.resume(account.kind)
  if account.is_stopped() { account.was_behind.clear() }
}

// This isn't a Step, since a heap that was cleared that often would never fill up.
pub fn World.clear(edit self) {
  @heap.clear()
  for entry in @entries { @freed.push(entry.handle) }
  @entries.clear()
  for edit account in @accounts {
    account = Account { kind: account.kind, patience: account.patience }
  }

  expect gap_sizes(@heap) == [@room]
}

fn World.edited(edit self, at: Int, byte: u8) {
  group = @new_group()
  edit entry = @entries[at]
  entry = Entry { ..entry, group, is_sealed: false, is_findable: false }
  set_last(edit entry.content, byte)
}

fn set_last(edit bytes: [u8], byte: u8) {
  if edit bytes.last() is some(last) { last = byte }
}

pub fn World.add(edit self, kind: Int, content: [u8], is_stored: Bool) {
  if @entries.size == @max_handles { return }
  var needs = List<Int>()
  if not is_stored or @twin(kind, content) is none { needs.push(footprint(content)) }
  needs.append(@handle_needs())
  real_kind = @accounts[kind].kind
  handle = @attempt(needs, (edit heap) => {
    if is_stored { heap.store(real_kind, content) } else { heap.allocate(real_kind, content.size) }
  }) else return

  group = @new_group()
  @entries.push(Entry { handle, kind, content, group })
  if is_stored { @sealed(@entries.size - 1) }
}

// The heap goes first, so the model is left as it was by a call that's refused.
pub fn World.take_step(edit self, step: Step, edit rng: Rng) {
  at = rng.below(max(@entries.size, 1))
  kind = rng.below(@accounts.size)
  size = @sizes[rng.below(@sizes.size)]
  byte = u8(rng.below(4))
  match if @entries.is_empty() { Step.store } else { step } {
    :allocate => @add(kind, List.filled(size, u8(0)), is_stored: false)
    :store => {
      var content = List.filled(size, u8(rng.below(2)))
      set_last(edit content, byte)
      @add(kind, content, is_stored: true)
    }
    :seal => {
      @heap.seal(@entries[at].handle)
      @sealed(at)
    }
    :write => {
      handle = @entries[at].handle
      needs: List<Int> = if @holders(at) > 1 { [footprint(@entries[at].content)] } else { [] }
      done = @attempt(needs, (edit heap) => set_last(edit heap.writable(handle), byte))
      if done is not none { @edited(at, byte) }
    }
    :revise | :give_up => {
      handle = @entries[at].handle
      is_kept = @attempt([footprint(@entries[at].content)], (edit heap) => {
        heap.revise(handle, (edit bytes) => {
          if step == :revise { return set_last(edit bytes, byte) }
          bytes.fill(0xff)
          fail GaveUp {}
        }) catch GaveUp(_) {
          return false
        }

        true
      })

      expect is_kept is none or is_kept == (step == :revise)
      if is_kept == true { @edited(at, byte) }
    }
    :free => @free(at)
    :resume => @resume(kind)
    :survey => { expect @heap.survey(@accounts[kind].kind) == @outcome(kind) }
    :sweep => @sweep(kind)
  }
}

pub fn World.compare(self) {
  pages = @pages()
  expect pages.whole + pages.heads <= @entries.size <= pages.slots()
  expect pages.heads <= pages.rows <= pages.heads * handles_per_page / handles_per_row

  var used = pages.room(), holders = Map<Int, Int>()
  for entry in @entries { holders.increment(entry.group) }
  for entry in @entries {
    expect @heap.bytes(entry.handle) == entry.content
    expect @heap.is_sealed(entry.handle) == entry.is_sealed
    expect @heap.holders(entry.handle) == holders[entry.group]
    used += footprint(entry.content)
  }

  for number, account in @accounts {
    report = @heap.report(account.kind)
    expect report.is_worth_searching() == not account.is_stopped()
    expect report.balance.saved == @saved(number) and report.unindexed == @unindexed(number)
    used += report.balance.overhead - report.balance.saved
  }

  expect @heap.free_bytes() == @room - used and gap_sizes(@heap).sum() == @room - used
  for handle in @freed { expect @heap.bytes(handle) fails FreedHandle {} }
}

// Once all is freed, a single block can have the whole region.
pub fn World.finish(edit self) {
  for entry in @entries { @heap.free(entry.handle) }
  _ = @heap.allocate(@accounts[0].kind, @room - page_size - 16)
  expect @heap.free_bytes() == 0
}

// The first and last kinds' numbers only differ in their high byte.
pub fn World.new(
  edit rng: Rng,
  size: RegionSize,
  max_handles: Int,
  take sizes: List<Size>,
) -> World {
  var heap = TwinHeap.new(size, if rng.chance(0.5) { rng.next() } else { none })
  patiences = List.filled_by(257, number => if number == 0 { 1 + rng.below(8) } else { 1000 })
  all = patiences.map(patience => Account { kind: heap.add_kind(patience), patience })
  World { room: heap.free_bytes(), heap, accounts: [all[0], all[1], all[256]], max_handles, sizes }
}
