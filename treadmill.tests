import ./queue { are_same_queues }
import ./ring { are_same_rings, checked_stretches, nearly_fill_stamps }
import ./stamps { has_object }

// Only test code may copy a pool, which these tests do to compare its states. This leaves out only
// the scratch space, and what's there for proofs.
fn are_same_pools<n>(a: Treadmill<Int, n>, b: Treadmill<Int, n>) -> Bool {
  are_same_rings(a.ring, b.ring)
    and a.watches == b.watches
    and are_same_queues(a.notices, b.notices)
    and (a.values, a.links, a.roots, a.roots_scanned)
      == (b.values, b.links, b.roots, b.roots_scanned)
}

test "an event holds its value, which can be changed in place" {
  var pool = Pool.new(2, 0, 0)
  low = pool.allocate(48)
  high = pool.allocate(72)
  if edit pool.get(low) is some(pitch) { pitch += 7 }
  expect pool.get(low) == 55 and pool.get(high) == 72
}

test "an event whose value is none can be told from one that's been reclaimed" {
  var pool = Treadmill<Int?, 0>.new(1, 0, 60)
  rest = pool.allocate(none)
  expect pool.get(rest) is some(none)
  for _ in 0..2 { _ = pool.collect(1) }
  expect pool.get(rest) is none
}

test "roots and links start empty, and hold what they're given" {
  var pool = Pool.new(2, 2, 0)
  first = pool.allocate(60)
  second = pool.allocate(64)
  expect pool.root(1) is none and pool.link(first, 1) is none

  pool.set_root(1, first)
  pool.set_link(first, 1, second)
  expect pool.root(0) is none and pool.root(1) == first
  expect pool.link(first, 0) is none and pool.link(first, 1) == second

  pool.set_root(1, none)
  pool.set_link(first, 1, none)
  expect pool.root(1) is none and pool.link(first, 1) is none
}

test "a pool holds exactly its capacity, and then says that it's dry and changes nothing" {
  capacity = each(0, 1, 5)
  var pool = Pool.new(capacity, 1, 0)
  for pitch in 0..capacity { _ = pool.allocate(pitch) }
  before = copy pool
  expect pool.allocate(99) fails PoolDry {}
  expect are_same_pools(pool, before)
}

test "a handle from beyond the end of the pool is refused" {
  var large = Pool.new(9, 0, 0), small = Pool.new(1, 1, 0)
  for pitch in 0..8 { _ = large.allocate(pitch) }
  stray = large.allocate(8)
  expect small.get(stray) is none
  expect small.set_root(0, stray) fails Reclaimed { .. }
}

// Runs the collector to the end of the current cycle, and returns how many events it freed.
fn finish_cycle(edit pool: Pool) -> Size {
  progress = pool.collect(1_000_000)
  expect progress.completed_cycle
  progress.freed
}

// Adds events that each lead to the next by link 0, and puts the first in root 0.
fn add_phrase(edit pool: Pool, length: Size) -> List<Handle> {
  var phrase = List<Handle>()
  for pitch in 0..length {
    event = pool.allocate(pitch)
    if phrase.last() is some(last) {
      pool.set_link(last, 0, event)
    } else {
      pool.set_root(0, event)
    }

    phrase.push(event)
  }

  phrase
}

test "a loop of events is kept while a root holds it, and then freed all at once" {
  var pool = Pool.new(4, 1, 0)
  phrase = add_phrase(edit pool, 4)
  pool.set_link(phrase[3], 0, phrase[0])
  for _ in 0..5 { expect finish_cycle(edit pool) == 0 }
  for pitch, event in phrase {
    expect pool.get(event) == pitch and pool.link(event, 0) == phrase[(pitch + 1) % 4]
  }

  // The loop is dropped after the collector has found it, so it lasts for the full two cycles.
  _ = pool.collect(1)
  pool.set_root(0, none)
  expect finish_cycle(edit pool) == 0
  expect finish_cycle(edit pool) == 4
  expect pool.census() == Census { free: 4, unvisited: 0, waiting: 0, scanned: 0 }
  expect pool.completed_cycles() == 7
}

test "a cycle takes a step for each root and each reachable event, and one to finish" {
  var pool = Pool.new(50, 3, 0)
  _ = add_phrase(edit pool, 10)
  for pitch in 0..40 { _ = pool.allocate(pitch) }
  _ = finish_cycle(edit pool)

  expect pool.collect(0) == Progress { steps: 0, completed_cycle: false, freed: 0 }
  expect pool.collect(5) == Progress { steps: 5, completed_cycle: false, freed: 0 }
  expect pool.census() == Census { free: 0, unvisited: 47, waiting: 1, scanned: 2 }
  expect pool.collect(8) == Progress { steps: 8, completed_cycle: false, freed: 0 }
  expect pool.collect(8) == Progress { steps: 1, completed_cycle: true, freed: 40 }
}

type HidingPlace = first_root | first_event | new_event

test "an event survives when its only reference moves behind the collector" {
  var pool = Pool.new(5, 2, 0)
  phrase = add_phrase(edit pool, 4)
  pool.set_root(1, phrase[0])
  _ = finish_cycle(edit pool)
  _ = pool.collect(each(0..8))

  match each(HidingPlace.all) {
    :first_root => pool.set_root(0, phrase[3])
    :first_event => pool.set_link(phrase[0], 1, phrase[3])
    :new_event => {
      holder = pool.allocate(99)
      pool.set_link(holder, 0, phrase[3])
      pool.set_link(phrase[0], 1, holder)
    }
  }

  pool.set_link(phrase[2], 0, none)
  for _ in 0..3 { _ = finish_cycle(edit pool) }
  expect pool.get(phrase[3]) == 3
}

test "garbage that's stored again before it's collected comes back whole" {
  var pool = Pool.new(3, 1, 0)
  phrase = add_phrase(edit pool, 3)
  pool.set_root(0, none)
  _ = finish_cycle(edit pool)
  _ = pool.collect(each(0, 1))

  pool.set_root(0, phrase[0])
  for _ in 0..3 { expect finish_cycle(edit pool) == 0 }
  expect phrase.all(event => pool.has(event))
}

test "a phrase with no root runs the pool dry if it gains a note in each cycle" {
  capacity = each(4, 1000)
  var pool = Pool.new(capacity, 1, 0, watch_room: 2), last = pool.allocate(0)
  for pitch in 1..capacity {
    note = pool.allocate(pitch)
    pool.set_link(note, 0, last)
    last = note
    expect finish_cycle(edit pool) == 0
  }

  expect pool.census().free == 0
  expect finish_cycle(edit pool) == capacity
}

test "a reclaimed event's handle finds nothing, even once its memory is reused" {
  var pool = Pool.new(2, 1, 0)
  keeper = add_phrase(edit pool, 1)[0]
  gone = pool.allocate(1)
  for pitch in 2..8 {
    for _ in 0..2 { _ = finish_cycle(edit pool) }
    expect not pool.has(gone)
    _ = pool.allocate(pitch)

    before = copy pool
    expect not pool.has(gone) and pool.get(gone) is none
    expect pool.link(gone, 0) fails Reclaimed { handle: gone }
    expect pool.set_link(gone, 0, keeper) fails Reclaimed { handle: gone }
    expect pool.set_link(keeper, 0, gone) fails Reclaimed { handle: gone }
    expect pool.set_root(0, gone) fails Reclaimed { handle: gone }
    expect are_same_pools(pool, before)
  }
}

test "handles work as before once their objects have been reused millions of times" {
  var pool = Pool.new(20, 1, 0), gone = List<Handle>()
  nearly_fill_stamps(edit pool.ring)
  for _ in 0..5 {
    phrase = add_phrase(edit pool, 20)
    for _ in 0..2 { expect finish_cycle(edit pool) == 0 }
    expect pool.root(0) == phrase[0] and gone.all(event => not pool.has(event))
    for pitch, event in phrase {
      expect pool.get(event) == pitch and pool.link(event, 0) == phrase.get(pitch + 1)
    }

    pool.set_root(0, none)
    expect finish_cycle(edit pool) == 20
    gone.extend(phrase)
    expect gone.all(event => not pool.has(event))
  }

  expect gone[0].generation < 0 and gone[gone.size - 1].generation > 0
}

test "a dry pool recovers once the host lets go, and new events don't inherit old links" {
  var pool = Pool.new(3, 1, 0)
  _ = add_phrase(edit pool, 3)
  for _ in 0..3 { _ = finish_cycle(edit pool) }
  expect pool.allocate(9) fails PoolDry {}

  pool.set_root(0, none)
  expect finish_cycle(edit pool) == 3
  for pitch in 0..3 {
    event = pool.allocate(pitch)
    expect pool.link(event, 0) is none
  }
}

test "a call on a watch changes nothing if it fails, or has nothing to do" {
  var pool = Pool.new(3, 1, 0, watch_room: 2)
  [watched, unwatched] = add_phrase(edit pool, 2) else panic("the phrase has two events")
  gone = pool.allocate(9)
  for event in [watched, gone] { pool.watch(event) }

  // The notice is due after two cycles, and ready after three.
  for _ in 0..each(2, 3) { _ = finish_cycle(edit pool) }
  before = copy pool
  expect pool.watch(gone) fails Reclaimed { handle: gone }
  expect pool.cancel_watch(gone) fails Reclaimed { handle: gone }
  expect pool.watch(unwatched) fails NoRoom {}
  pool.watch(watched)
  pool.cancel_watch(unwatched)
  _ = pool.collect(0)
  expect are_same_pools(pool, before)
}

test "a notice has its own handle once its object has been reused millions of times" {
  var pool = Pool.new(1, 0, 0, watch_room: 8), due = List<Notice<Int>>()
  nearly_fill_stamps(edit pool.ring)
  for value in 0..8 {
    handle = pool.allocate(value)
    pool.watch(handle)
    due.push(Notice { handle, value })
    for _ in 0..2 { _ = finish_cycle(edit pool) }
  }

  _ = finish_cycle(edit pool)
  for notice in due { expect pool.take_notice() == notice }
  expect due[0].handle.generation < 0 and due[7].handle.generation > 0
}

test "a copy that fails changes nothing, at any point in a cycle" {
  var pool = Pool.new(3, 1, 0, watch_room: 2)
  original = add_phrase(edit pool, 2)[0]
  gone = pool.allocate(9)
  for event in [original, gone] { pool.watch(event) }
  for _ in 0..2 { _ = finish_cycle(edit pool) }
  _ = pool.collect(each(0..6))

  before = copy pool
  expect pool.copy(gone) fails Reclaimed { handle: gone }
  expect are_same_pools(pool, before)

  _ = pool.allocate(10)
  dry = copy pool
  expect pool.copy(gone) fails Reclaimed { handle: gone }
  expect pool.copy(original) fails PoolDry {}
  expect are_same_pools(pool, dry)
}

// A tiny pool has few enough states to visit them all, which covers histories of any length.
// The counts only show that the search didn't stop early.
test "every state of a pool of three events with one link keeps the rules" {
  set_time_limit(120s)
  expect explore(Treadmill<Int, 1>.new(3, 2, 0)) > 10_000
}

test "every state of a pool of two events with two links keeps the rules" {
  set_time_limit(120s)
  expect explore(Treadmill<Int, 2>.new(2, 2, 0)) > 5_000
}

// Tries every action in every state that a host can bring about, and returns the number of states.
fn explore<n>(take start: Treadmill<Int, n>) -> Size {
  var seen = Set.of([shape(start)]), pending: List<Treadmill<Int, n>> = [start]
  while pending.pop() is some(pool) {
    expect_only_garbage_is_collected(pool)
    for next in take successors(pool) {
      key = shape(next)
      if not seen.has(key) {
        seen.add(key)
        pending.push(next)
      }
    }
  }

  seen.size
}

// Two more cycles leave exactly the reachable events, as they were.
fn expect_only_garbage_is_collected<n>(pool: Treadmill<Int, n>) {
  var reachable = Set.of(pool.roots)
  for _ in pool.values {
    for index in reachable.keys() {
      if index != no_event { reachable.extend(links_of(pool, index)) }
    }
  }

  var later = copy pool
  while later.completed_cycles() < pool.completed_cycles() + 2 { _ = later.collect(1) }
  expect later.values == pool.values and later.links == pool.links and later.roots == pool.roots
  for index in 1..u32(pool.values.size) {
    expect has_object(later.ring.stamps, index) == reachable.has(index)
  }
}

fn successors<n>(pool: Treadmill<Int, n>) -> List<Treadmill<Int, n>> {
  targets = (in_use(pool) + [no_event]).map(index => pool.handle_of(index))
  var found = List<Treadmill<Int, n>>()
  found.push(changed(pool, (edit next) => { _ = next.collect(1) }))
  if pool.census().free > 0 {
    found.push(changed(pool, (edit next) => { _ = next.allocate(0) }))
    for original in targets.filter_map(handle => handle) {
      found.push(changed(pool, (edit next) => { _ = next.copy(original) }))
    }
  }

  for target in targets {
    for slot in 0..pool.root_count() {
      found.push(changed(pool, (edit next) => next.set_root(slot, target)))
    }

    for source in targets.filter_map(handle => handle) {
      for slot in 0..n {
        found.push(changed(pool, (edit next) => next.set_link(source, slot, target)))
      }
    }
  }

  found
}

fn changed<n, E>(
  pool: Treadmill<Int, n>,
  change: fn(edit Treadmill<Int, n>) fails E,
) -> Treadmill<Int, n> fails E {
  var next = copy pool
  change(edit next)
  next
}

// Describes a state by positions on the ring, leaving out which objects and cycle those happen to
// be.
fn shape<n>(pool: Treadmill<Int, n>) -> List<Int> {
  order = in_use(pool)
  references = pool.roots + order.flat_map(index => links_of(pool, index))
  expect references.all(index => index == no_event or order.has(index))

  census = pool.census()
  counts: List<Int> = [census.unvisited, census.waiting, census.scanned, pool.roots_scanned]
  counts + references.map(index => Int(order.find(index) else order.size))
}

fn links_of<n>(pool: Treadmill<Int, n>, index: u32) -> List<u32> {
  List.filled_by(n, slot => pool.links[place_of<n>(index, slot)])
}

fn in_use<n>(pool: Treadmill<Int, n>) -> List<u32> {
  stretches = checked_stretches(pool.ring)
  stretches.unvisited + stretches.waiting + stretches.scanned
}
