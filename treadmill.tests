type Pool = Treadmill<Int, 2>

test "an event holds its value, which can be changed in place" {
  var pool = Pool.new(2, 0, 0)
  low = pool.allocate(48)
  high = pool.allocate(72)
  if edit pool.get(low) is some(pitch) { pitch += 7 }
  expect pool.get(low) == 55 and pool.get(high) == 72
}

test "roots and links start empty, and hold what they're given" {
  var pool = Pool.new(2, 2, 0)
  first = pool.allocate(60)
  second = pool.allocate(64)
  expect pool.root(1) is none and pool.link(first, 1) is none

  pool.set_root(1, first)
  pool.set_link(first, 1, second)
  expect pool.root(0) is none and pool.root(1) == first
  expect pool.link(first, 0) is none and pool.link(first, 1) == second

  pool.set_root(1, none)
  pool.set_link(first, 1, none)
  expect pool.root(1) is none and pool.link(first, 1) is none
}

test "a pool holds exactly its capacity, and then says that it's dry and changes nothing" {
  capacity = each(0, 1, 5)
  var pool = Pool.new(capacity, 1, 0)
  for pitch in 0..capacity { _ = pool.allocate(pitch) }
  before = pool
  expect pool.allocate(99) fails PoolDry {}
  expect pool == before
}

test "a handle from beyond the end of the pool is refused" {
  var large = Pool.new(9, 0, 0), small = Pool.new(1, 1, 0)
  for pitch in 0..8 { _ = large.allocate(pitch) }
  stray = large.allocate(8)
  expect small.get(stray) is none
  expect small.set_root(0, stray) fails Reclaimed { .. }
}
