// Compares every answer with a plain collector's. That one has no ring, never reuses an event's
// number and scans one event at a time, but takes the same steps in the same order.
//
// It shares no code with the collector in plain.stet, which the proofs use, so that one slip can't
// change both.
import random
import treadmill { Census, Handle, PoolDry, Progress, Reclaimed, Treadmill }

type PlainPool {
  capacity: Int,
  roots: List<Int?>,
  links: List<List<Int?>> = [],
  unvisited: Set<Int> = Set(),
  waiting: Deque<Int> = Deque(),
  visited: Set<Int> = Set(),
  roots_scanned: Int = 0,
}

fn PlainPool.has(self, event: Int) -> Bool { @unvisited.has(event) or @visited.has(event) }

fn PlainPool.census(self) -> Census {
  Census {
    free: @capacity - @unvisited.size - @visited.size,
    unvisited: @unvisited.size,
    waiting: @waiting.size,
    scanned: @visited.size - @waiting.size,
  }
}

fn PlainPool.allocate(edit self, link_count: Size) {
  @visited.add(@links.size)
  @links.push(List<Int?>.filled(link_count, none))
}

fn PlainPool.shade(edit self, target: Int?) {
  if target is some(event) and @unvisited.has(event) {
    _ = @unvisited.swap_remove(event)
    @visited.add(event)
    @waiting.push_back(event)
  }
}

fn PlainPool.set_root(edit self, slot: Size, target: Int?) {
  if slot < @roots_scanned { @shade(target) }
  @roots[slot] = target
}

fn PlainPool.set_link(edit self, source: Int, slot: Size, target: Int?) {
  if @visited.has(source) { @shade(target) }
  @links[source][slot] = target
}

fn PlainPool.copy(edit self, original: Int) {
  links = copy @links[original]
  for target in links { @shade(target) }
  @visited.add(@links.size)
  @links.push(links)
}

fn PlainPool.collect(edit self, dose: Size) -> Progress {
  for step in 0..dose {
    if @roots_scanned < @roots.size {
      @shade(@roots[@roots_scanned])
      @roots_scanned += 1
    } else if @waiting.pop_front() is some(event) {
      for target in copy @links[event] { @shade(target) }
    } else {
      freed = @unvisited.size
      @unvisited = replace(edit @visited, Set())
      @roots_scanned = 0
      return Progress { steps: step + 1, completed_cycle: true, freed }
    }
  }

  Progress { steps: dose, completed_cycle: false, freed: 0 }
}

// Both collectors, and the pool's handle for each of the plain one's events. An event's value is
// its number.
type Pair<n> { pool: Treadmill<Int, n>, plain: PlainPool, handles: List<Handle> = [] }

fn Pair.new(capacity: Size, root_count: Size) -> Pair<n> {
  Pair {
    pool: Treadmill<Int, n>.new(capacity, root_count, 0),
    plain: PlainPool { capacity, roots: List<Int?>.filled(root_count, none) },
  }
}

fn Pair.handle(self, target: Int?) -> Handle? { @handles[try target] }

fn Pair.accepts(self, target: Int?) -> Bool { target is not some(event) or @plain.has(event) }

// Returns the new event, or none if the pool is dry.
fn Pair.allocate(edit self) -> Int? {
  event = @handles.size
  if @plain.census().free == 0 {
    expect @pool.allocate(event) fails PoolDry {}
    return none
  }

  @handles.push(@pool.allocate(event))
  @plain.allocate(n)
  event
}

fn Pair.copy(edit self, original: Int) {
  handle = @handles[original]
  if not @plain.has(original) {
    expect @pool.copy(handle) fails Reclaimed { handle }
  } else if @plain.census().free == 0 {
    expect @pool.copy(handle) fails PoolDry {}
  } else {
    event = @pool.copy(handle)
    expect @pool.get(event) == original
    if edit @pool.get(event) is some(number) { number = @handles.size }
    @handles.push(event)
    @plain.copy(original)
  }
}

fn Pair.set_root(edit self, slot: Size, target: Int?) {
  if @accepts(target) {
    @pool.set_root(slot, @handle(target))
    @plain.set_root(slot, target)
  } else {
    expect @pool.set_root(slot, @handle(target)) fails Reclaimed { .. }
  }
}

fn Pair.set_link(edit self, source: Int, slot: Size, target: Int?) {
  if @accepts(source) and @accepts(target) {
    @pool.set_link(@handles[source], slot, @handle(target))
    @plain.set_link(source, slot, target)
  } else {
    handle = @handle(if @accepts(source) { target } else { source }) else panic("it's refused")
    expect @pool.set_link(@handles[source], slot, @handle(target)) fails Reclaimed { handle }
  }
}

fn Pair.collect(edit self, dose: Size) {
  expect @pool.census() == @plain.census()
  expect @pool.collect(dose) == @plain.collect(dose)
  expect @pool.census() == @plain.census()
}

fn Pair.expect_same_contents(self) {
  for slot, target in @plain.roots { expect @pool.root(slot) == @handle(target) }
  for event, handle in @handles {
    expect @pool.get(handle) == if @plain.has(event) { some(event) } else { none }
    if not @plain.has(event) { continue }
    for slot, target in @plain.links[event] { expect @pool.link(handle, slot) == @handle(target) }
  }
}

// Picks one of the latest events, which may have been reclaimed, or sometimes none.
fn Pair.pick(self, edit rng: random.Rng) -> Int? {
  if @handles.is_empty() or rng.below(8) == 0 { return none }
  @handles.size - 1 - rng.below(min(@handles.size, 2 * @plain.capacity))
}

// Makes bursts of random edits, with a dose of a random size after each.
fn random_session<n>(edit pair: Pair<n>, seed: u32, is_copying: Bool = false) {
  var rng = random.new(seed)
  capacity = pair.plain.capacity
  for _ in 0..24 {
    for _ in 0..rng.below(capacity + 1) {
      if pair.allocate() is some(event) {
        for slot in 0..n { pair.set_link(event, slot, pair.pick(edit rng)) }
      }

      if is_copying and pair.pick(edit rng) is some(original) { pair.copy(original) }
      pair.set_root(rng.below(pair.pool.root_count()), pair.pick(edit rng))
      if n > 0 and pair.pick(edit rng) is some(source) {
        pair.set_link(source, rng.below(n), pair.pick(edit rng))
      }
    }

    for _ in 0..3 { pair.collect(rng.below(1 + rng.below(2 * capacity))) }
  }

  pair.expect_same_contents()
}

test "random graphs with two links get the plain collector's answers" (seed: u32) {
  var pair = Pair<2>.new(each(1, 7, 100), each(1, 40))
  random_session(edit pair, seed)
}

test "random graphs with 0, 1 or 9 links get the plain collector's answers" (seed: u32) {
  var bare = Pair<0>.new(40, 30), chained = Pair<1>.new(60, 40), dense = Pair<9>.new(60, 2)
  random_session(edit bare, seed)
  random_session(edit chained, seed)
  random_session(edit dense, seed)
}

test "random graphs whose events are copied get the plain collector's answers" (seed: u32) {
  var bare = Pair<0>.new(7, 1), paired = Pair<2>.new(100, 10), dense = Pair<9>.new(60, 2)
  random_session(edit bare, seed, is_copying: true)
  random_session(edit paired, seed, is_copying: true)
  random_session(edit dense, seed, is_copying: true)
}

// With more than 256 links, events aren't scanned in batches. With more than 2,048, nor are roots.
test "graphs with as many links as a batch can hold, and more, get the plain collector's answers" {
  set_time_limit(120s)
  var batched = Pair<256>.new(20, 12), single = Pair<257>.new(20, 12), huge = Pair<2049>.new(10, 12)
  random_session(edit batched, 1)
  random_session(edit single, 2)
  random_session(edit huge, 3)
}

test "a graph with thousands of events waiting at once gets the plain collector's answers" {
  set_time_limit(120s)
  var pair = Pair<2>.new(3000, 1500)
  random_session(edit pair, 1)
}

// This is bench/live_coding.stet's load at a tenth of its size, with every voice a loop.
test "a live-coding session gets the plain collector's answers" {
  set_time_limit(120s)
  var pair = Pair<2>.new(10_000, 200), rng = random.new(1)
  for voice in 0..200 { retype_loop(edit pair, voice, 4 + rng.below(53)) }
  for _ in 0..100 {
    retype_loop(edit pair, rng.below(200), 4 + rng.below(53))
    for _ in 0..226 {
      voice = rng.below(200)
      newest = pair.plain.roots[voice] else panic("a voice is empty")
      oldest = pair.plain.links[newest][0] else panic("a loop is broken")
      second = pair.plain.links[oldest][0] else panic("a loop is broken")
      note = pair.allocate() else panic("the pool is dry")
      join(edit pair, newest, note)
      join(edit pair, note, second)
      pair.set_root(voice, note)
    }

    pair.collect(1024)
  }

  pair.expect_same_contents()
}

fn join(edit pair: Pair<2>, first: Int, second: Int) {
  pair.set_link(first, 0, second)
  pair.set_link(second, 1, first)
}

fn retype_loop(edit pair: Pair<2>, voice: Size, length: Size) {
  var notes = List<Int>()
  for _ in 0..length { notes.push(pair.allocate() else panic("the pool is dry")) }
  for at, note in notes { join(edit pair, note, notes[(at + 1) % length]) }
  pair.set_root(voice, notes.last())
}
