// Examples of what a cycle keeps, what it frees and how many steps it takes.
import treadmill { Census, Progress }
import ./helpers { Pool, add_phrase, finish_cycle, run_cycles }

test "a loop of events is kept while a root holds it, and then freed all at once" {
  var pool = Pool.new(4, 1, 0)
  phrase = add_phrase(edit pool, 4)
  pool.set_link(phrase[3], 0, phrase[0])
  for _ in 0..5 { expect finish_cycle(edit pool) == 0 }
  for pitch, event in phrase {
    expect pool.get(event) == pitch and pool.link(event, 0) == phrase[(pitch + 1) % 4]
  }

  // The loop is dropped after the collector has found it, so it lasts for the full two cycles.
  _ = pool.collect(1)
  pool.set_root(0, none)
  expect finish_cycle(edit pool) == 0
  expect finish_cycle(edit pool) == 4
  expect pool.census() == Census { free: 4, unvisited: 0, waiting: 0, scanned: 0 }
  expect pool.completed_cycles() == 7
}

test "a cycle takes a step for each root and each reachable event, and one to finish" {
  var pool = Pool.new(50, 3, 0)
  _ = add_phrase(edit pool, 10)
  for pitch in 0..40 { _ = pool.allocate(pitch) }
  run_cycles(edit pool, 1)

  expect pool.collect(0) == Progress { steps: 0, completed_cycle: false, freed: 0 }
  expect pool.collect(5) == Progress { steps: 5, completed_cycle: false, freed: 0 }
  expect pool.census() == Census { free: 0, unvisited: 47, waiting: 1, scanned: 2 }
  expect pool.collect(8) == Progress { steps: 8, completed_cycle: false, freed: 0 }
  expect pool.collect(8) == Progress { steps: 1, completed_cycle: true, freed: 40 }
}

type HidingPlace = first_root | first_event | new_event

test "an event survives when its only reference moves behind the collector" {
  var pool = Pool.new(5, 2, 0)
  phrase = add_phrase(edit pool, 4)
  pool.set_root(1, phrase[0])
  run_cycles(edit pool, 1)
  _ = pool.collect(each(0..8))

  match each(HidingPlace.all) {
    :first_root => pool.set_root(0, phrase[3])
    :first_event => pool.set_link(phrase[0], 1, phrase[3])
    :new_event => {
      holder = pool.allocate(99)
      pool.set_link(holder, 0, phrase[3])
      pool.set_link(phrase[0], 1, holder)
    }
  }

  pool.set_link(phrase[2], 0, none)
  run_cycles(edit pool, 3)
  expect pool.get(phrase[3]) == 3
}

test "garbage that's stored again before it's collected comes back whole" {
  var pool = Pool.new(3, 1, 0)
  phrase = add_phrase(edit pool, 3)
  pool.set_root(0, none)
  run_cycles(edit pool, 1)
  _ = pool.collect(each(0, 1))

  pool.set_root(0, phrase[0])
  for _ in 0..3 { expect finish_cycle(edit pool) == 0 }
  expect phrase.all(event => pool.has(event))
}

test "a phrase with no root runs the pool dry if it gains a note in each cycle" {
  capacity = each(4, 1000)
  var pool = Pool.new(capacity, 1, 0, watch_room: 2), last = pool.allocate(0)
  for pitch in 1..capacity {
    note = pool.allocate(pitch)
    pool.set_link(note, 0, last)
    last = note
    expect finish_cycle(edit pool, dose: 2000) == 0
  }

  expect pool.census().free == 0
  expect finish_cycle(edit pool) == capacity
}

test "an event with several references is scanned once, and kept until the last has gone" {
  var pool = Pool.new(4, 2, 0, watch_room: 2)
  low = pool.allocate(60)
  high = pool.allocate(67)
  for slot in 0..2 {
    pool.set_root(slot, low)
    pool.set_link(low, slot, high)
  }

  expect pool.collect(1000) == Progress { steps: 3, completed_cycle: true, freed: 0 }
  expect pool.collect(1000) == Progress { steps: 5, completed_cycle: true, freed: 0 }

  pool.set_root(0, none)
  pool.set_link(low, 0, none)
  expect pool.collect(1000) == Progress { steps: 5, completed_cycle: true, freed: 0 }

  pool.set_root(1, none)
  expect pool.collect(1000) == Progress { steps: 3, completed_cycle: true, freed: 2 }
}

test "with no events and no roots, a cycle takes one step of any dose but 0" {
  var pool = Pool.new(0, 0, 0, watch_room: 2)
  expect pool.collect(0) == Progress { steps: 0, completed_cycle: false, freed: 0 }
  for dose in [1, 1 << 40] {
    expect pool.collect(dose) == Progress { steps: 1, completed_cycle: true, freed: 0 }
  }

  expect pool.completed_cycles() == 2
  expect pool.census() == Census { free: 0, unvisited: 0, waiting: 0, scanned: 0 }
  expect pool.room_left() == 2 and pool.take_notice() is none
}
