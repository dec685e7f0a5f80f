// What the tests of single examples share. The models use none of it.
import treadmill { Handle, Treadmill }

pub type Pool = Treadmill<Int, 2>

// Makes a pool with one root, and room for two watches.
pub fn new_pool(capacity: Int = 4) -> Pool { Pool.new(capacity, 1, 0, watch_room: 2) }

// Completes the current cycle in one dose, and returns how many events it freed.
pub fn finish_cycle<T: Plain, n>(edit pool: Treadmill<T, n>, dose: Size = 1000) -> Size {
  progress = pool.collect(dose)
  expect progress.completed_cycle
  progress.freed
}

pub fn run_cycles<T: Plain, n>(edit pool: Treadmill<T, n>, count: Size) {
  for _ in 0..count { _ = finish_cycle(edit pool) }
}

// Adds events that each lead to the next by link 0, and puts the first in root 0.
pub fn add_phrase(edit pool: Pool, length: Size) -> List<Handle> {
  var phrase = List<Handle>()
  for pitch in 0..length {
    event = pool.allocate(pitch)
    if phrase.last() is some(last) {
      pool.set_link(last, 0, event)
    } else {
      pool.set_root(0, event)
    }

    phrase.push(event)
  }

  phrase
}

pub fn add_watched(edit pool: Pool, value: Int) -> Handle {
  event = pool.allocate(value)
  pool.watch(event)
  event
}

// Takes every ready notice, and returns their values.
pub fn take_values(edit pool: Pool) -> List<Int> {
  var values = List<Int>()
  while pool.take_notice() is some(notice) { values.push(notice.value) }
  values
}
