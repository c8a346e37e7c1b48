// Times the heap on a million blocks, beside a List that gives every block its own allocation.
import random
import twinheap { Handle, TwinHeap }

const block_count = 1_000_000
const block_size = 200

// Prints the time for each block, and a number that depends on all the work.
fn time<E>(name: Str, work: fn() -> Int fails E) {
  start = Clock.monotonic()
  answer = work()
  nanoseconds = (Clock.monotonic() - start).micros() * 1000 / block_count
  Console.print("  {name.pad_end(28)}{"{nanoseconds}".pad_start(5)} ns  {answer.with_commas()}")
}

// Calls `visit` with each block's bytes. `distinct` says how many different ones there are.
fn each_block<E>(distinct: Int, visit: fn([u8]) fails E) {
  var rng = random.new(1)
  var content = rng.bytes(block_size)
  for number in 0..block_count {
    content.store_le32(block_size / 2, u32(number % distinct))
    visit(content)
  }
}

fn time_heap(distinct: Int) {
  var heap = TwinHeap.new(1 << 28), listing = List<Handle>()
  listing.reserve(block_count)
  kind = heap.add_kind(patience: if distinct < block_count { block_count } else { 1024 })
  room = heap.free_bytes()
  time("allocate, fill and seal", () => {
    each_block(distinct, content => {
      handle = heap.allocate(kind, content.size)
      heap.writable(handle).copy_from(content)
      heap.seal(handle)
      listing.push(handle)
    })

    room - heap.free_bytes()
  })

  time("read", () => listing.sum(handle => Int(heap.bytes(handle)[block_size / 2])))
  time("free", () => {
    for handle in listing { heap.free(handle) }
    room - heap.free_bytes()
  })

  listing.clear()
  time("store", () => {
    each_block(distinct, content => listing.push(heap.store(kind, content)))
    room - heap.free_bytes()
  })

  time("edit", () => {
    for handle in listing { heap.writable(handle)[0] = 1 }
    room - heap.free_bytes()
  })
}

// The kind stops at its first search, so every block is a copy of its own.
fn time_sweep(distinct: Int) {
  var heap = TwinHeap.new(1 << 28)
  kind = heap.add_kind(patience: 1)
  each_block(distinct, content => { _ = heap.store(kind, content) })
  time("survey", () => heap.survey(kind).freed_room)
  time("sweep", () => heap.sweep(kind).freed_room)
}

// A clear is timed as a whole, since its time doesn't depend on the blocks.
fn time_clear(kind_count: Size, count: Size) {
  var heap = TwinHeap.new(1 << 28), content = [u8(0); block_size]
  kinds = List.filled_by(kind_count, _ => heap.add_kind())
  for number in 0..count {
    content.store_le32(0, u32(number))
    _ = heap.store(kinds[number % kind_count], content)
  }

  start = Clock.monotonic()
  heap.clear()
  elapsed = Clock.monotonic() - start
  name = "{count.with_noun("handle", "handles")}, {kind_count.with_noun("kind", "kinds")}"
  Console.print("  {name.pad_end(34)}{elapsed}  {heap.free_bytes().with_commas()}")
}

fn time_list() {
  var listing = List<List<u8>>()
  listing.reserve(block_count)
  time("copy", () => {
    each_block(block_count, content => listing.push(copy content))
    listing.size
  })

  time("read", () => listing.sum(block => Int(block[block_size / 2])))
  time("free", () => {
    listing.clear()
    listing.size
  })
}

fn main() {
  for distinct in [1000, block_count / 2, block_count] {
    Console.print("The heap, with {distinct.with_commas()} different blocks")
    time_heap(distinct)
    time_sweep(distinct)
  }

  Console.print("Clearing the heap")
  for kind_count in [1, 65_536] {
    for count in [10, block_count] { time_clear(kind_count, count) }
  }

  Console.print("A List of Lists")
  time_list()
}
