// Checks README.md's rule for choosing a pool's size.
import treadmill { PoolDry, Treadmill }

type Count = Int where 1 <= it <= 40

fn safe_capacity(reachable: Int, per_block: Int, dose: Int) -> Int {
  root_count = 1
  blocks_per_cycle = (root_count + reachable + 1).ceil_div(dose)
  reachable + 2 * per_block * blocks_per_cycle
}

// Keeps a queue of events, adding to its end and dropping from its front in each block.
fn play_queue(capacity: Int, reachable: Int, per_block: Int, dose: Int) {
  var pool = Treadmill<Int, 1>.new(capacity, 1, 0)
  var newest = pool.allocate(0), length = 1
  pool.set_root(0, newest)
  while pool.completed_cycles() < 6 {
    for _ in 0..per_block + reachable - length {
      event = pool.allocate(0)
      pool.set_link(newest, 0, event)
      newest = event
    }

    for _ in 0..per_block {
      pool.set_root(0, pool.link(pool.root(0) else panic("the queue is empty"), 0))
    }

    length = reachable
    _ = pool.collect(dose)
  }
}

test "a pool of the advised size never runs dry" (reachable: Count, per_block: Count, dose: Count) {
  expect play_queue(safe_capacity(reachable, per_block, dose), reachable, per_block, dose) succeeds
}

test "a pool that's half that size can run dry" {
  expect play_queue(safe_capacity(40, 8, 4) / 2, 40, 8, 4) fails PoolDry {}
}
