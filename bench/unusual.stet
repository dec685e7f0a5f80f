// Times loads that are unlike a live-coding host's, so that tuning for that one doesn't harm them.
// Each prints a checksum of the pool's answers, and logs its time.
import random
import treadmill { Handle, Treadmill }

// Makes many pools of four events, and uses each once.
fn many_pools() -> Int {
  var freed = 0
  for count in 0..1_000_000 {
    var pool = Treadmill<Int, 2>.new(4, 1, 0)
    for pitch in 0..count % 5 { pool.set_root(0, pool.allocate(pitch)) }
    for _ in 0..2 { freed += pool.collect(9).freed }
  }

  freed
}

// Completes a cycle every few steps, with the smallest dose.
fn tiny_pool() -> Int {
  var pool = Treadmill<Int, 1>.new(8, 1, 0), freed = 0
  for pitch in 0..10_000_000 {
    pool.set_root(0, pool.allocate(pitch))
    for _ in 0..3 { freed += pool.collect(1).freed }
  }

  freed
}

// Only one event is ever waiting.
fn one_long_chain() -> Int {
  var pool = Treadmill<Int, 1>.new(100_000, 1, 0), steps = 0
  for pitch in 0..100_000 {
    event = pool.allocate(pitch)
    pool.set_link(event, 0, pool.root(0))
    pool.set_root(0, event)
  }

  while pool.completed_cycles() < 300 { steps += pool.collect(1024).steps }
  steps
}

// Most of a large pool is waiting at once, and most links lead to an event that's been visited.
fn dense_graph() -> Int {
  size = 500_000
  var pool = Treadmill<Int, 8>.new(size, 1, 0), rng = random.new(1), events = List<Handle>()
  for pitch in 0..size { events.push(pool.allocate(pitch)) }
  for event in events {
    for slot in 0..8 { pool.set_link(event, slot, events[rng.below(size)]) }
  }

  pool.set_root(0, events[0])
  var waiting = 0
  while pool.completed_cycles() < 8 {
    _ = pool.collect(1024)
    waiting += pool.census().waiting
  }

  waiting
}

fn timed<E>(name: Str, load: fn() -> Int fails E) fails E {
  start = Clock.monotonic()
  Console.print("{name}: {load()}")
  Log.line("{name} took {(Clock.monotonic() - start).ms()} ms")
}

fn main() {
  timed("many pools", () => many_pools())
  timed("tiny pool", () => tiny_pool())
  timed("one long chain", () => one_long_chain())
  timed("dense graph", () => dense_graph())
}
