// Checks README.md's rules for choosing a pool's size, and its room for watches.
import random
import treadmill { Handle, NoRoom, PoolDry, Treadmill }

type Count = Int where 1 <= it <= 40

fn safe_capacity(reachable: Int, per_block: Int, dose: Int, root_count: Int = 1) -> Int {
  blocks_per_cycle = (root_count + reachable + 1).ceil_div(dose)
  reachable + 2 * per_block * blocks_per_cycle
}

// Keeps a queue of events, adding to its end and dropping from its front in each block.
fn play_queue(capacity: Int, reachable: Int, per_block: Int, dose: Int) {
  var pool = Treadmill<Int, 1>.new(capacity, 1, 0)
  var newest = pool.allocate(0), length = 1
  pool.set_root(0, newest)
  while pool.completed_cycles() < 6 {
    for _ in 0..per_block + reachable - length {
      event = pool.allocate(0)
      pool.set_link(newest, 0, event)
      newest = event
    }

    for _ in 0..per_block {
      pool.set_root(0, pool.link(pool.root(0) else panic("the queue is empty"), 0))
    }

    length = reachable
    _ = pool.collect(dose)
  }
}

test "a pool of the advised size never runs dry" (reachable: Count, per_block: Count, dose: Count) {
  expect play_queue(safe_capacity(reachable, per_block, dose), reachable, per_block, dose) succeeds
}

test "a pool that's half that size can run dry" {
  expect play_queue(safe_capacity(40, 8, 4) / 2, 40, 8, 4) fails PoolDry {}
}

// Trees of events, numbered level by level. The first are held by the roots, and the rest by links.
type Forest { pool: Treadmill<Int, 2>, events: List<Handle> = [] }

// Puts a new event in a place. If another was there, it's now garbage that refers to live events.
fn Forest.plant(edit self, place: Size) {
  event = @pool.allocate(0)
  if @events.get(place) is some(replaced) {
    for slot in 0..2 { @pool.set_link(event, slot, @pool.link(replaced, slot)) }
    @events[place] = event
  } else {
    @events.push(event)
  }

  below = place - @pool.root_count()
  if below < 0 {
    @pool.set_root(place, event)
  } else {
    @pool.set_link(@events[below / 2], below % 2, event)
  }
}

// Replaces events at random, both behind the collector and ahead of it.
fn play_forest(edit forest: Forest, reachable: Int, per_block: Int, dose: Int, seed: u32) {
  var rng = random.new(seed)
  for place in 0..reachable { forest.plant(place) }
  while forest.pool.completed_cycles() < 6 {
    for _ in 0..per_block { forest.plant(rng.below(reachable)) }
    _ = forest.pool.collect(dose)
  }
}

data Load { reachable: Count, per_block: Count, dose: Count, root_count: Count }

test "the advised size is enough for many roots, and edits at random" (load: Load, seed: u32) {
  Load { reachable, per_block, dose, root_count } = load
  capacity = safe_capacity(reachable, per_block, dose, root_count)
  var forest = Forest { pool: Treadmill<Int, 2>.new(capacity, root_count, 0) }
  expect play_forest(edit forest, reachable, per_block, dose, seed) succeeds
}

test "with one event fewer, such a pool can run dry" {
  var forest = Forest { pool: Treadmill<Int, 2>.new(safe_capacity(9, 3, 100, 4) - 1, 4, 0) }
  expect play_forest(edit forest, 9, 3, 100, 1) fails PoolDry {}
}

test "the rule needs its limit on what's allocated before the first dose" {
  capacity = safe_capacity(0, 1, 2)
  var pool = Treadmill<Int, 1>.new(capacity, 1, 0)
  for _ in 0..capacity { _ = pool.allocate(0) }
  _ = pool.collect(2)
  expect pool.allocate(0) fails PoolDry {}
}

data WatchedLoad { reachable: Count, per_block: Count, blocks_per_cycle: Count, root_count: Count }

fn safe_room(watched: Int, watches_per_block: Int, blocks_per_cycle: Int) -> Int {
  watched + watches_per_block * (3 * blocks_per_cycle + 1)
}

type Taking = before_the_dose | after_the_dose

// Replaces events at random, with the advised size and dose. It watches all the events that it
// starts with, and the first few of each block.
fn play_watched(load: WatchedLoad, watches_per_block: Int, room: Int, taking: Taking, seed: u32) {
  WatchedLoad { reachable, per_block, blocks_per_cycle, root_count } = load
  capacity = reachable + 2 * per_block * blocks_per_cycle
  dose = (root_count + reachable + room + 1).ceil_div(blocks_per_cycle)
  var forest = Forest { pool: Treadmill<Int, 2>.new(capacity, root_count, 0, room) }
  var rng = random.new(seed)
  for place in 0..reachable { forest.plant(place) }
  for event in forest.events { forest.pool.watch(event) }
  while forest.pool.completed_cycles() < 8 {
    for made in 0..per_block {
      place = rng.below(reachable)
      forest.plant(place)
      if made < watches_per_block { forest.pool.watch(forest.events[place]) }
    }

    while taking == :before_the_dose and forest.pool.take_notice() is not none {}
    _ = forest.pool.collect(dose)
    while taking == :after_the_dose and forest.pool.take_notice() is not none {}
  }
}

test "with the advised room, size and dose, nothing is refused" (load: WatchedLoad, seed: u32) {
  watches_per_block = each(1, load.per_block)
  room = safe_room(load.reachable, watches_per_block, load.blocks_per_cycle)
  expect play_watched(load, watches_per_block, room, each(Taking.all), seed) succeeds
}

// Each block completes a cycle, and watches events that are garbage from the start. The pool has
// objects to spare, since reusing one makes its notice ready sooner.
fn watch_garbage(room: Int, per_block: Int) {
  var pool = Treadmill<Int, 0>.new(100, 0, 0, room)
  for _ in 0..8 {
    for _ in 0..per_block { pool.watch(pool.allocate(0)) }
    while pool.take_notice() is not none {}
    _ = pool.collect(room + 1)
  }
}

test "with room for one watch fewer, a watch can be refused" {
  expect watch_garbage(safe_room(0, 3, 1), 3) succeeds
  expect watch_garbage(safe_room(0, 3, 1) - 1, 3) fails NoRoom {}
}
