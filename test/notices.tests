// Examples of watches and their notices.
import treadmill {
  Handle, NoRoom, Notice, Progress, Reclaimed, are_same_pools, generation_of, nearly_fill_stamps,
}
import ./helpers { Pool, add_phrase, add_watched, finish_cycle, new_pool, run_cycles, take_values }

test "a watched event gives one notice, which takes up room until it's taken" {
  var pool = new_pool()
  event = add_watched(edit pool, 60)
  _ = pool.allocate(61)
  expect finish_cycle(edit pool) == 0 and pool.take_notice() is none
  expect finish_cycle(edit pool) == 2 and pool.census().free == 4

  run_cycles(edit pool, 1)
  expect pool.room_left() == 1
  expect pool.take_notice() == Notice { handle: event, value: 60 } and pool.get(event) is none
  expect pool.take_notice() is none and pool.room_left() == 2
}

test "notices keep their last values and their order, while their objects are reused" {
  var pool = Pool.new(2, 1, 0, watch_room: 3)
  event = add_watched(edit pool, 60)
  _ = add_watched(edit pool, 61)
  if edit pool.get(event) is some(pitch) { pitch = 72 }
  run_cycles(edit pool, 2)
  _ = pool.allocate(80)
  _ = add_watched(edit pool, 81)

  run_cycles(edit pool, 300)
  expect take_values(edit pool) is [72, 61, 81] | [61, 72, 81]
}

test "with no room a new watch fails, and a stale handle fails as reclaimed" {
  var pool = Pool.new(4, 1, 0, watch_room: 1)
  dropped = pool.allocate(1)
  kept = pool.allocate(2)
  pool.set_root(0, kept)
  for _ in 0..2 { pool.watch(dropped) }
  expect pool.watch(kept) fails NoRoom {}

  run_cycles(edit pool, 3)
  expect pool.watch(kept) fails NoRoom {}
  expect pool.watch(dropped) fails Reclaimed { handle: dropped }
  expect pool.cancel_watch(dropped) fails Reclaimed { handle: dropped }
  expect take_values(edit pool) == [1]
  expect pool.watch(kept) succeeds
}

test "a cancelled watch gives its room back, and no notice" {
  var pool = new_pool()
  event = add_watched(edit pool, 5)
  for _ in 0..2 { pool.cancel_watch(event) }
  expect pool.room_left() == 2
  for freed in [0, 1, 0] { expect finish_cycle(edit pool) == freed }
  expect pool.take_notice() is none
}

test "a watched loop gives no notice until it's dropped" {
  var pool = new_pool()
  low = pool.allocate(60)
  high = pool.allocate(67)
  pool.set_link(low, 0, high)
  pool.set_link(high, 0, low)
  pool.set_root(0, low)
  for event in [low, high] { pool.watch(event) }
  for _ in 0..300 {
    expect finish_cycle(edit pool) == 0 and pool.take_notice() is none
  }

  pool.set_root(0, none)
  expect finish_cycle(edit pool) == 2
  run_cycles(edit pool, 1)
  expect take_values(edit pool).sorted() == [60, 67]
}

test "watched garbage that's stored again mid-cycle gives no notice" {
  var pool = new_pool()
  kept = pool.allocate(7)
  dropped = pool.allocate(8)
  run_cycles(edit pool, 1)
  for event in [kept, dropped] { pool.watch(event) }
  _ = pool.collect(1)
  pool.set_root(0, kept)
  expect finish_cycle(edit pool) == 1

  run_cycles(edit pool, 2)
  expect take_values(edit pool) == [8] and pool.room_left() == 1
  expect pool.root(0) == kept and pool.get(kept) == 7
}

test "starting over in the same pool gives every notice, and old handles find nothing" {
  var pool = new_pool()
  event = add_watched(edit pool, 60)
  pool.set_root(0, event)
  _ = pool.collect(1)

  pool.set_root(0, none)
  run_cycles(edit pool, 3)
  expect take_values(edit pool) == [60]
  expect pool.census().free == 4 and pool.room_left() == 2
  for _ in 0..4 { _ = pool.allocate(72) }
  expect pool.get(event) is none
}

test "a pool that's made without room watches nothing, and takes no more steps" {
  var pool = Pool.new(4, 1, 0)
  event = pool.allocate(9)
  expect pool.watch(event) fails NoRoom {}
  expect pool.cancel_watch(event) succeeds
  expect pool.room_left() == 0
  for freed in [0, 1, 0] {
    expect pool.collect(1000) == Progress { steps: 2, completed_cycle: true, freed }
    expect pool.take_notice() is none
  }
}

test "each watch takes one step of a dose, and room that isn't used takes none" {
  var pool = Pool.new(10, 1, 0, watch_room: 500)
  for pitch in 0..10 { _ = add_watched(edit pool, pitch) }
  expect pool.collect(1000) == Progress { steps: 2, completed_cycle: true, freed: 0 }
  expect pool.collect(1000) == Progress { steps: 12, completed_cycle: true, freed: 10 }
  for dose in 0..=4 {
    expect pool.collect(dose) == Progress { steps: dose, completed_cycle: false, freed: 0 }
    expect take_values(edit pool).size == dose
  }

  expect pool.collect(1000) == Progress { steps: 2, completed_cycle: true, freed: 0 }
}

test "a call on a watch changes nothing if it fails, or has nothing to do" {
  var pool = Pool.new(3, 1, 0, watch_room: 2)
  [watched, unwatched] = add_phrase(edit pool, 2) else panic("the phrase has two events")
  gone = pool.allocate(9)
  for event in [watched, gone] { pool.watch(event) }

  // The notice is due after two cycles, and ready after three.
  run_cycles(edit pool, each(2, 3))
  before = copy pool
  expect pool.watch(gone) fails Reclaimed { handle: gone }
  expect pool.cancel_watch(gone) fails Reclaimed { handle: gone }
  expect pool.watch(unwatched) fails NoRoom {}
  pool.watch(watched)
  pool.cancel_watch(unwatched)
  _ = pool.collect(0)
  expect are_same_pools(pool, before)
}

test "a notice has its own handle once its object has been reused millions of times" {
  var pool = Pool.new(1, 0, 0, watch_room: 8), due = List<Notice<Int>>()
  nearly_fill_stamps(edit pool)
  for value in 0..8 {
    handle = pool.allocate(value)
    pool.watch(handle)
    due.push(Notice { handle, value })
    run_cycles(edit pool, 2)
  }

  run_cycles(edit pool, 1)
  for notice in due { expect pool.take_notice() == notice }
  expect generation_of(due[0].handle) < 0 and generation_of(due[7].handle) > 0
}

test "an event that's watched again after a cancel gives one notice, with its last value" {
  var pool = new_pool()
  event = add_watched(edit pool, 60)
  run_cycles(edit pool, 1)
  pool.cancel_watch(event)
  if edit pool.get(event) is some(pitch) { pitch = 72 }
  pool.watch(event)
  expect pool.room_left() == 1

  for freed in [1, 0] { expect finish_cycle(edit pool) == freed }
  expect take_values(edit pool) == [72] and pool.room_left() == 2
}

test "a notice's handle finds its own entry in a map, after its object has been reused" {
  var pool = new_pool(), serials = Map<Handle, Int>()
  serials[add_watched(edit pool, 60)] = 1
  run_cycles(edit pool, 2)
  for serial in 2..=5 { serials[pool.allocate(60)] = serial }
  expect serials.size == 5

  run_cycles(edit pool, 1)
  expect pool.take_notice() is some(notice) and serials.get(notice.handle) == 1
}
