// Runs random calls on a heap and on a plain model, and compares all that a caller can see after
// each. The model gives every handle its own bytes, so nothing in it can reach another's.
import random { Rng }
import twinheap { FreedHandle, Handle, Kind, OutOfRoom, TwinHeap }

data Entry {
  handle: Handle,
  kind: Int,
  content: List<u8>,
  // Entries have the same number if they should be sharing a block.
  group: Int,
  is_sealed: Bool = false,
  is_findable: Bool = false,
}

// `was_behind` has an item for each search since the kind was started or resumed.
data Account { kind: Kind, patience: Int, was_behind: List<Bool> = [], left_out: Int = 0 }

data World {
  heap: TwinHeap,
  room: Int,
  accounts: List<Account>,
  entries: List<Entry> = [],
  freed: List<Handle> = [],
  last_group: Int = 0,
}

type Step = allocate | store | seal | write | revise | give_up | free | resume
data GaveUp {}

// With no more than this many, the handles always fit in one page.
const max_handles = 64
const page_size = 792

fn footprint(entry: Entry) -> Int { 16 + entry.content.size.round_up(8) }

fn Account.is_stopped(self) -> Bool {
  @was_behind.size >= @patience and @was_behind.last_items(@patience).all(behind => behind)
}

fn World.new_group(edit self) -> Int {
  @last_group += 1
  @last_group
}

fn World.saved(self, kind: Int) -> Int {
  var seen = Set<Int>(), total = 0
  for entry in @entries {
    if entry.kind == kind and seen.has(entry.group) { total += footprint(entry) }
    seen.add(entry.group)
  }

  total
}

// The model doesn't know the layout, so the heap tells it whether the index had room, and how large
// it is. `compare` checks that size against the region.
fn World.sealed(edit self, at: Int) {
  entry = @entries[at]
  if entry.is_sealed { return }
  @entries[at].is_sealed = true
  if @accounts[entry.kind].is_stopped() { return }

  report = @heap.report(@accounts[entry.kind].kind)
  twin = @entries.find_where(other => {
    other.is_findable and other.kind == entry.kind and other.content == entry.content
  })

  if twin is some(found) { @entries[at].group = @entries[found].group }
  @entries[at].is_findable = twin is not none or report.left_out == @accounts[entry.kind].left_out

  balance = report.stopped_at else report.balance
  saved = @saved(entry.kind)
  expect balance.saved == saved
  edit account = @accounts[entry.kind]
  account.left_out = report.left_out
  account.was_behind.push(saved < balance.overhead)
  if account.is_stopped() {
    for edit other in @entries {
      if other.kind == entry.kind { other.is_findable = false }
    }
  }
}

fn World.edited(edit self, at: Int, byte: u8) {
  group = @new_group()
  edit entry = @entries[at]
  entry = Entry { ..entry, group, is_sealed: false, is_findable: false }
  set_last(edit entry.content, byte)
}

fn set_last(edit bytes: [u8], byte: u8) {
  if edit bytes.last() is some(last) { last = byte }
}

fn World.add(edit self, edit rng: Rng, is_stored: Bool) {
  if @entries.size == max_handles { return }
  kind = rng.below(@accounts.size)
  var content = List.filled([0, 1, 8, 9, 60, 200][rng.below(6)], u8(0))
  if is_stored { set_last(edit content, u8(rng.below(4))) }
  handle = if is_stored {
    @heap.store(@accounts[kind].kind, content)
  } else {
    @heap.allocate(@accounts[kind].kind, content.size)
  }

  group = @new_group()
  @entries.push(Entry { handle, kind, content, group })
  if is_stored { @sealed(@entries.size - 1) }
}

// The heap goes first, so the model is left as it was by a call that fails.
fn World.take_step(edit self, edit rng: Rng) {
  step = if @entries.is_empty() { Step.store } else { Step.all[rng.below(Step.all.size)] }
  at = rng.below(max(@entries.size, 1))
  byte = u8(rng.below(4))
  match step {
    :allocate => @add(edit rng, is_stored: false)
    :store => @add(edit rng, is_stored: true)
    :seal => {
      @heap.seal(@entries[at].handle)
      @sealed(at)
    }
    :write => {
      set_last(edit @heap.writable(@entries[at].handle), byte)
      @edited(at, byte)
    }
    :revise => {
      @heap.revise(@entries[at].handle, (edit bytes) => set_last(edit bytes, byte))
      @edited(at, byte)
    }
    :give_up => @heap.revise(@entries[at].handle, (edit bytes) => {
      bytes.fill(0xff)
      fail GaveUp {}
    })
    :free => {
      @heap.free(@entries[at].handle)
      @freed.push(@entries.swap_remove(at).handle)
    }
    :resume => {
      edit account = @accounts[rng.below(@accounts.size)]
      @heap.resume(account.kind)
      if account.is_stopped() { account.was_behind.clear() }
    }
  }
}

fn World.compare(self) {
  var used = if @entries.is_empty() { 0 } else { page_size }
  for entry in @entries {
    expect @heap.bytes(entry.handle) == entry.content
    expect @heap.is_sealed(entry.handle) == entry.is_sealed
    expect @heap.holders(entry.handle) == @entries.count(other => other.group == entry.group)
    used += footprint(entry)
  }

  for number, account in @accounts {
    report = @heap.report(account.kind)
    expect report.is_worth_searching() == not account.is_stopped()
    expect report.balance.saved == @saved(number)
    used += report.balance.overhead - report.balance.saved
  }

  expect @heap.free_bytes() == @room - used
  for handle in @freed { expect @heap.bytes(handle) fails FreedHandle {} }
}

test "the heap agrees with a model in which nothing is shared" (seed: u32, is_crowded: Bool) {
  set_time_limit(120s)
  var rng = random.new(seed)
  var heap = TwinHeap.new(if is_crowded { 1024 + rng.below(2000) } else { 1 << 16 }, seed)
  accounts = [1 + rng.below(8), 1000].map(patience => {
    Account { kind: heap.add_kind(patience), patience }
  })

  var world = World { room: heap.free_bytes(), heap, accounts }
  for _ in 0..300 {
    world.take_step(edit rng) catch failure {
      expect failure is GaveUp(_) or (is_crowded and failure is OutOfRoom(_))
    }

    world.compare()
  }

  if not is_crowded { expect world.accounts.all(account => account.left_out == 0) }

  // Once all is freed, a single block can have the whole region.
  for entry in world.entries { world.heap.free(entry.handle) }
  _ = world.heap.allocate(accounts[0].kind, world.room - page_size - 16)
  expect world.heap.free_bytes() == 0
}
