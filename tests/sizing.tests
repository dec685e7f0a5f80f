// Checks README.md's rule for choosing a pool's size.
import random
import treadmill { Handle, PoolDry, Treadmill }

type Count = Int where 1 <= it <= 40

fn safe_capacity(reachable: Int, per_block: Int, dose: Int, root_count: Int = 1) -> Int {
  blocks_per_cycle = (root_count + reachable + 1).ceil_div(dose)
  reachable + 2 * per_block * blocks_per_cycle
}

// Keeps a queue of events, adding to its end and dropping from its front in each block.
fn play_queue(capacity: Int, reachable: Int, per_block: Int, dose: Int) {
  var pool = Treadmill<Int, 1>.new(capacity, 1, 0)
  var newest = pool.allocate(0), length = 1
  pool.set_root(0, newest)
  while pool.completed_cycles() < 6 {
    for _ in 0..per_block + reachable - length {
      event = pool.allocate(0)
      pool.set_link(newest, 0, event)
      newest = event
    }

    for _ in 0..per_block {
      pool.set_root(0, pool.link(pool.root(0) else panic("the queue is empty"), 0))
    }

    length = reachable
    _ = pool.collect(dose)
  }
}

test "a pool of the advised size never runs dry" (reachable: Count, per_block: Count, dose: Count) {
  expect play_queue(safe_capacity(reachable, per_block, dose), reachable, per_block, dose) succeeds
}

test "a pool that's half that size can run dry" {
  expect play_queue(safe_capacity(40, 8, 4) / 2, 40, 8, 4) fails PoolDry {}
}

// Trees of events, numbered level by level. The first are held by the roots, and the rest by links.
type Forest { pool: Treadmill<Int, 2>, events: List<Handle> = [] }

// Puts a new event in a place. If another was there, it's now garbage that refers to live events.
fn Forest.plant(edit self, place: Size) {
  event = @pool.allocate(0)
  if @events.get(place) is some(replaced) {
    for slot in 0..2 { @pool.set_link(event, slot, @pool.link(replaced, slot)) }
    @events[place] = event
  } else {
    @events.push(event)
  }

  below = place - @pool.root_count()
  if below < 0 {
    @pool.set_root(place, event)
  } else {
    @pool.set_link(@events[below / 2], below % 2, event)
  }
}

// Replaces events at random, both behind the collector and ahead of it.
fn play_forest(edit forest: Forest, reachable: Int, per_block: Int, dose: Int, seed: u32) {
  var rng = random.new(seed)
  for place in 0..reachable { forest.plant(place) }
  while forest.pool.completed_cycles() < 6 {
    for _ in 0..per_block { forest.plant(rng.below(reachable)) }
    _ = forest.pool.collect(dose)
  }
}

data Load { reachable: Count, per_block: Count, dose: Count, root_count: Count }

test "the advised size is enough for many roots, and edits at random" (load: Load, seed: u32) {
  Load { reachable, per_block, dose, root_count } = load
  capacity = safe_capacity(reachable, per_block, dose, root_count)
  var forest = Forest { pool: Treadmill<Int, 2>.new(capacity, root_count, 0) }
  expect play_forest(edit forest, reachable, per_block, dose, seed) succeeds
}

test "with one event fewer, such a pool can run dry" {
  var forest = Forest { pool: Treadmill<Int, 2>.new(safe_capacity(9, 3, 100, 4) - 1, 4, 0) }
  expect play_forest(edit forest, 9, 3, 100, 1) fails PoolDry {}
}

test "the rule needs its limit on what's allocated before the first dose" {
  capacity = safe_capacity(0, 1, 2)
  var pool = Treadmill<Int, 1>.new(capacity, 1, 0)
  for _ in 0..capacity { _ = pool.allocate(0) }
  _ = pool.collect(2)
  expect pool.allocate(0) fails PoolDry {}
}
