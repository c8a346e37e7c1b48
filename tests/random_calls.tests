// Runs random calls on a heap and on the model, which compares the two as it goes.
import random { Rng }
import /twinheap { gap_sizes }
import ./model { Step, World }

fn any_step(edit rng: Rng) -> Step { Step.all[rng.below(Step.all.size)] }

test "the heap agrees with a model in which nothing is shared" (seed: u32, is_crowded: Bool) {
  set_time_limit(120s)
  var rng = random.new(seed)
  size = if is_crowded { 1024 + rng.below(2000) } else { 1 << 16 }
  var world = World.new(edit rng, size, 64, [0, 1, 8, 9, 60, 200])
  for _ in 0..300 {
    world.take_step(any_step(edit rng), edit rng)
    world.compare()
  }

  if not is_crowded { expect world.accounts.all(account => account.left_out == 0) }
  world.finish()
}

test "it agrees with large blocks, as pages of handles come and go" (seed: u32, is_crowded: Bool) {
  set_time_limit(120s)
  var rng = random.new(seed)
  size = if is_crowded { 3000 + rng.below(9000) } else { 1 << 18 }
  var world = World.new(edit rng, size, 200, [0, 3, 9, 24, 24, 60, 257, 1100])
  for (usual, count) in [(Step.store, 260), (:free, 300), (:store, 100)] {
    for done in 0..count {
      world.take_step(if rng.chance(0.7) { usual } else { any_step(edit rng) }, edit rng)
      if done % 20 == 19 { world.compare() }
    }

    if not is_crowded and count == 260 { expect world.pages().whole >= 3 }
    if not is_crowded { expect world.pages().heads == 0 }
  }

  world.finish()
}

// Blocks that are sealed while a kind is stopped stay out of the index that it's resumed with.
test "it agrees when a sweep finds far more blocks than were indexed" (seed: u32) {
  set_time_limit(120s)
  var rng = random.new(seed)
  var world = World.new(edit rng, 1 << 16, 200, [0, 9, 60])
  for number in 0..8 + rng.below(60) { world.add(0, "{number}", is_stored: true) }
  world.resume(0)
  notices = List.filled_by(1 + rng.below(8), number => number.zero_pad(rng.below(200)))
  for done in 0..rng.below(30) {
    world.add(0, notices[done / 4 % notices.size], is_stored: true)
  }

  world.sweep(0)
  for _ in 0..60 {
    world.compare()
    world.take_step(any_step(edit rng), edit rng)
  }

  world.finish()
}

// The other kind's blocks keep the gaps short, until some of them are freed too.
test "it agrees when an index is emptied with no room to shrink" (seed: u32) {
  set_time_limit(120s)
  var rng = random.new(seed)
  var world = World.new(edit rng, 3000 + rng.below(5000), 400, [0, 9, 60])
  for number in 0..120 {
    world.add(1, "{number}", is_stored: true)
    world.add(2, [], is_stored: false)
  }

  for (kind, chance) in [(1, 0.95), (2, rng.float())] {
    for at in reverse 0..world.entries.size {
      if world.entries[at].kind == kind and rng.chance(chance) { world.free(at) }
    }
  }

  for _ in 0..30 {
    world.take_step(if rng.chance(0.5) { Step.store } else { any_step(edit rng) }, edit rng)
    world.compare()
  }

  world.finish()
}

test "a cleared heap agrees with the model, and with a new heap" (seed: u32, is_crowded: Bool) {
  set_time_limit(120s)
  var rng = random.new(seed)
  size = if is_crowded { 1024 + rng.below(6000) } else { 1 << 16 }
  unused = World.new(edit rng, size, 200, [0, 1, 9, 24, 60, 257])
  var world = copy unused
  for _ in 0..3 {
    var fresh = copy unused
    for done in 0..rng.below(200) {
      step = if rng.chance(0.5) { Step.store } else { any_step(edit rng) }
      var same_rng = copy rng
      world.take_step(step, edit rng)
      fresh.take_step(step, edit same_rng)
      expect gap_sizes(world.heap) == gap_sizes(fresh.heap)
      expect world.accounts.all(one => world.heap.report(one.kind) == fresh.heap.report(one.kind))
      if done % 20 == 0 { world.compare() }
    }

    world.clear()
    world.compare()
  }

  world.finish()
}

// Returns how many of `most` blocks were stored before one was refused.
fn World.store_until_refused(edit self, most: Size, content_of: fn(Int) -> (Int, List<u8>)) -> Int {
  for done in 0..most {
    (kind, content) = content_of(done)
    count = @entries.size
    @add(kind, content, is_stored: true)
    if @entries.size == count { return done }
  }

  most
}

test "the gaps that a sweep leaves take blocks no larger than it freed, with handles" (seed: u32) {
  set_time_limit(120s)
  var rng = random.new(seed)
  size = 100 + rng.below(300)
  var world = World.new(edit rng, 4000 + rng.below(20_000), 2000, [0, 9, 60, 100])

  // The first kind stops before its repeats begin, and the other's blocks keep them apart.
  for number in 0..8 { world.add(0, "{number}", is_stored: true) }
  _ = world.store_until_refused(2000, done => {
    if done % 2 == 0 { (0, List.filled(size, u8(done % 3))) } else { (1, copy "{done}".bytes) }
  })

  world.sweep(0)
  sizes = [size, rng.below(size), rng.below(10)]
  stored = world.store_until_refused(300, done => {
    (done % 3, copy (done / 9).zero_pad(size).bytes.last_items(sizes[done % 3]))
  })

  expect stored == 300 or gap_sizes(world.heap).count(gap => gap >= 16 + size) < 3
  world.compare()
  for _ in 0..100 { world.take_step(any_step(edit rng), edit rng) }
  world.compare()
  world.finish()
}
