// Examples of copying an event.
import treadmill { Handle, Notice, PoolDry, Reclaimed, Treadmill, are_same_pools }
import ./helpers { add_phrase, add_watched, finish_cycle, new_pool, run_cycles, take_values }

fn links_of<n>(pool: Treadmill<Int, n>, event: Handle) -> List<Handle?> {
  var links = List<Handle?>()
  for slot in 0..n { links.push(pool.link(event, slot)) }
  links
}

test "a copy starts with its original's value and links, and is then separate" {
  var pool = new_pool()
  original = pool.allocate(60)
  next = pool.allocate(67)
  pool.set_link(original, 1, next)
  echo = pool.copy(original)
  expect echo != original and echo != next
  expect pool.get(echo) == 60 and links_of(pool, echo) == [none, next]
  expect pool.census().free == 1 and pool.root(0) is none and pool.completed_cycles() == 0

  if edit pool.get(echo) is some(pitch) { pitch = 72 }
  pool.set_link(echo, 1, none)
  pool.set_link(original, 0, next)
  expect pool.get(original) == 60 and links_of(pool, original) == [next, next]
  expect pool.get(echo) == 72 and links_of(pool, echo) == [none, none]
}

test "if the original links to itself, its copies link to the original" {
  var pool = new_pool()
  original = pool.allocate(60)
  pool.set_link(original, 0, original)
  first = pool.copy(original)
  second = pool.copy(first)
  expect Set.of([original, first, second]).size == 3
  for event in [original, first, second] { expect pool.link(event, 0) == original }
  expect pool.census().free == 1
}

test "a copy isn't watched, and doesn't keep its original" {
  var pool = new_pool()
  original = pool.allocate(5)
  pool.watch(original)
  echo = pool.copy(original)
  pool.set_root(0, echo)
  expect pool.room_left() == 1
  for freed in [0, 1] { expect finish_cycle(edit pool) == freed }
  expect pool.get(original) is none and pool.root(0) == echo and pool.get(echo) == 5

  run_cycles(edit pool, 1)
  expect pool.take_notice() == Notice { handle: original, value: 5 }
  expect pool.take_notice() is none

  pool.set_root(0, none)
  for freed in [1, 0] { expect finish_cycle(edit pool) == freed }
  expect pool.take_notice() is none and pool.room_left() == 2
}

test "copying fails in a dry pool" {
  var pool = new_pool(capacity: 2)
  first = pool.allocate(1)
  second = pool.allocate(2)
  pool.set_link(first, 0, second)
  census = pool.census()
  expect pool.copy(first) fails PoolDry {}
  expect pool.census() == census and pool.get(first) == 1 and pool.get(second) == 2
  expect links_of(pool, first) == [second, none] and links_of(pool, second) == [none, none]
}

test "copying with a stale handle fails as reclaimed, even in a dry pool" {
  var pool = new_pool(capacity: 2)
  gone = pool.allocate(1)
  run_cycles(edit pool, 2)
  expect pool.copy(gone) fails Reclaimed { handle: gone }
  expect pool.census().free == 2

  kept = pool.allocate(2)
  _ = pool.allocate(3)
  expect pool.copy(gone) fails Reclaimed { handle: gone }
  expect pool.copy(kept) fails PoolDry {}
}

test "an event with no links can be copied" {
  var pool = Treadmill<Int, 0>.new(4, 1, 0)
  echo = pool.copy(pool.allocate(9))
  expect pool.get(echo) == 9
}

test "an event with nine links can be copied" {
  var pool = Treadmill<Int, 9>.new(4, 1, 0, watch_room: 2)
  original = pool.allocate(1)
  next = pool.allocate(2)
  for slot in [0, 8] { pool.set_link(original, slot, next) }
  echo = pool.copy(original)
  expect links_of(pool, echo) == [next, none, none, none, none, none, none, none, next]
}

test "a copy that's made mid-cycle keeps what it leads to, once its original no longer does" {
  var pool = new_pool()
  original = pool.allocate(60)
  next = pool.allocate(64)
  last = pool.allocate(67)
  slot = each(0, 1)
  pool.set_link(original, slot, next)
  pool.set_link(next, 0, last)
  pool.set_root(0, original)
  run_cycles(edit pool, 1)
  _ = pool.collect(each(0..5))

  echo = pool.copy(original)
  pool.set_root(0, echo)
  pool.set_link(original, slot, none)
  run_cycles(edit pool, 2)
  expect not pool.has(original)
  expect pool.link(echo, slot) == next and pool.get(next) == 64 and pool.get(last) == 67
}

test "copying garbage starts two cycles again for what it links to, but not for itself" {
  var pool = new_pool()
  original = pool.allocate(60)
  next = pool.allocate(67)
  pool.set_link(original, 0, next)
  run_cycles(edit pool, 1)
  _ = pool.collect(each(0, 1))

  echo = pool.copy(original)
  expect finish_cycle(edit pool) == 1 and not pool.has(original)
  expect pool.link(echo, 0) == next and pool.get(next) == 67
  expect finish_cycle(edit pool) == 2
}

test "a copy that reuses a watched event's object leaves its notice whole" {
  var pool = new_pool(capacity: 3)
  original = pool.allocate(60)
  pool.set_root(0, original)
  var due = List<Notice<Int>>()
  for value in [1, 2] { due.push(Notice { handle: pool.allocate(value), value }) }
  for notice in due { pool.watch(notice.handle) }
  for freed in [0, 2] { expect finish_cycle(edit pool) == freed }

  for _ in 0..2 { _ = pool.copy(original) }
  run_cycles(edit pool, 3)
  var taken = List<Notice<Int>>()
  while pool.take_notice() is some(notice) { taken.push(notice) }
  expect taken.sorted_by(notice => notice.value) == due
}

test "a copy that fails changes nothing, at any point in a cycle" {
  var pool = new_pool(capacity: 3)
  original = add_phrase(edit pool, 2)[0]
  gone = pool.allocate(9)
  for event in [original, gone] { pool.watch(event) }
  run_cycles(edit pool, 2)
  _ = pool.collect(each(0..6))

  before = copy pool
  expect pool.copy(gone) fails Reclaimed { handle: gone }
  expect are_same_pools(pool, before)

  _ = pool.allocate(10)
  dry = copy pool
  expect pool.copy(gone) fails Reclaimed { handle: gone }
  expect pool.copy(original) fails PoolDry {}
  expect are_same_pools(pool, dry)
}

test "an unreachable event that links to itself is kept for as long as it's copied" {
  var pool = new_pool()
  original = add_watched(edit pool, 7)
  pool.set_link(original, 0, original)
  for freed in [0, 1, 1, 1, 1] {
    _ = pool.copy(original)
    expect finish_cycle(edit pool) == freed
  }

  expect pool.get(original) == 7 and pool.take_notice() is none
  for freed in [2, 0] { expect finish_cycle(edit pool) == freed }
  expect take_values(edit pool) == [7]
}
