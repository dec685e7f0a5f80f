// Examples of making events, reading and linking them, and using their handles.
import treadmill {
  Handle, PoolDry, Reclaimed, Treadmill, are_same_pools, generation_of, nearly_fill_stamps,
}
import ./helpers { Pool, add_phrase, finish_cycle, new_pool, run_cycles }

test "an event holds its value, which can be changed in place" {
  var pool = Pool.new(2, 0, 0)
  low = pool.allocate(48)
  high = pool.allocate(72)
  if edit pool.get(low) is some(pitch) { pitch += 7 }
  expect pool.get(low) == 55 and pool.get(high) == 72
}

test "an event whose value is none can be told from one that's been reclaimed" {
  var pool = Treadmill<Int?, 0>.new(1, 0, 60)
  rest = pool.allocate(none)
  expect pool.get(rest) is some(none)
  for _ in 0..2 { _ = finish_cycle(edit pool, dose: 1) }
  expect pool.get(rest) is none
}

test "roots and links start empty, and hold what they're given" {
  var pool = Pool.new(2, 2, 0)
  first = pool.allocate(60)
  second = pool.allocate(64)
  expect pool.root(1) is none and pool.link(first, 1) is none

  pool.set_root(1, first)
  pool.set_link(first, 1, second)
  expect pool.root(0) is none and pool.root(1) == first
  expect pool.link(first, 0) is none and pool.link(first, 1) == second

  pool.set_root(1, none)
  pool.set_link(first, 1, none)
  expect pool.root(1) is none and pool.link(first, 1) is none
}

test "a pool holds exactly its capacity, and then says that it's dry and changes nothing" {
  capacity = each(0, 1, 5)
  var pool = Pool.new(capacity, 1, 0)
  for pitch in 0..capacity { _ = pool.allocate(pitch) }
  before = copy pool
  expect pool.allocate(99) fails PoolDry {}
  expect are_same_pools(pool, before)
}

test "a dry pool recovers once the host lets go, and new events don't inherit old links" {
  var pool = Pool.new(3, 1, 0)
  _ = add_phrase(edit pool, 3)
  run_cycles(edit pool, 3)
  expect pool.allocate(9) fails PoolDry {}

  pool.set_root(0, none)
  expect finish_cycle(edit pool) == 3
  for pitch in 0..3 {
    event = pool.allocate(pitch)
    expect pool.link(event, 0) is none
  }
}

test "a handle from beyond the end of the pool is refused" {
  var large = Pool.new(9, 0, 0), small = Pool.new(1, 1, 0)
  for pitch in 0..8 { _ = large.allocate(pitch) }
  stray = large.allocate(8)
  expect small.get(stray) is none
  expect small.set_root(0, stray) fails Reclaimed { .. }
}

test "a reclaimed event's handle finds nothing, even once its memory is reused" {
  var pool = Pool.new(2, 1, 0)
  keeper = add_phrase(edit pool, 1)[0]
  gone = pool.allocate(1)
  for pitch in 2..8 {
    run_cycles(edit pool, 2)
    expect not pool.has(gone)
    _ = pool.allocate(pitch)

    before = copy pool
    expect not pool.has(gone) and pool.get(gone) is none
    expect pool.link(gone, 0) fails Reclaimed { handle: gone }
    expect pool.set_link(gone, 0, keeper) fails Reclaimed { handle: gone }
    expect pool.set_link(keeper, 0, gone) fails Reclaimed { handle: gone }
    expect pool.set_root(0, gone) fails Reclaimed { handle: gone }
    expect are_same_pools(pool, before)
  }
}

test "handles work as before once their objects have been reused millions of times" {
  var pool = Pool.new(20, 1, 0), gone = List<Handle>()
  nearly_fill_stamps(edit pool)
  for _ in 0..5 {
    phrase = add_phrase(edit pool, 20)
    for _ in 0..2 { expect finish_cycle(edit pool) == 0 }
    expect pool.root(0) == phrase[0] and gone.all(event => not pool.has(event))
    for pitch, event in phrase {
      expect pool.get(event) == pitch and pool.link(event, 0) == phrase.get(pitch + 1)
    }

    pool.set_root(0, none)
    expect finish_cycle(edit pool) == 20
    gone.extend(phrase)
    expect gone.all(event => not pool.has(event))
  }

  expect generation_of(gone[0]) < 0 and generation_of(gone[gone.size - 1]) > 0
}

test "each failure says in words what went wrong" {
  var pool = Pool.new(1, 1, 0), texts = List<Text>()
  event = pool.allocate(60)
  pool.watch(event) catch failure { texts.push("{failure}") }
  _ = pool.allocate(61) catch failure { texts.push("{failure}") }
  run_cycles(edit pool, 2)
  pool.set_root(0, event) catch failure { texts.push("{failure}") }
  expect texts == [
    "the pool has no room for another watch",
    "the pool has no free events",
    "the event has been reclaimed",
  ]
}

test "a stale handle can't change the value of the event that took its place" {
  var pool = new_pool()
  stale = [1, 2, 3, 4].map(value => pool.allocate(value))
  run_cycles(edit pool, 2)
  events = [5, 6, 7, 8].map(value => pool.allocate(value))

  var found = 0
  for handle in stale {
    if edit pool.get(handle) is some(value) {
      value = 99
      found += 1
    }
  }

  expect found == 0
  for at, event in events { expect pool.get(event) == 5 + at }
}
