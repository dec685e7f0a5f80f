// Tests README.md's example of releasing samples, which test/samples.sh puts beside this file.
import random

const root_count = 2

// A number picks any note that was ever made, even one that's been reclaimed.
type Action =
  | add(Sample)
  | copy(u8)
  | set_root(Bool, u8?)
  | set_link(u8, u8?)
  | collect(u8)
  | release

// A host that never counts. It loads a sample for a note that needs it, and looks in the pool to
// see whether one is still held.
type Host { sampler: Sampler, notes: List<Handle> = [], loaded: Set<Sample> = Set() }

fn Host.new(capacity: Int, watch_room: Size) -> Host {
  blank = Note { pitch: 0, sample: 0 }
  Host {
    sampler: Sampler { pool: Treadmill<Note, 2>.new(capacity, root_count, blank, watch_room) },
  }
}

fn Host.act(edit self, action: Action) {
  can_add = @sampler.pool.census().free > 0 and @sampler.pool.room_left() > 0
  match action {
    :add(sample) => {
      note = some(@sampler.add_note(Note { pitch: 60, sample })) catch _ { none }
      if note is some(added) {
        @notes.push(added)
        @loaded.add(sample)
      } else {
        expect not can_add
      }
    }
    :copy(pick) => if @picked(pick) is some(original) {
      echo = some(@sampler.copy_note(original)) catch _ { none }
      if echo is some(added) {
        @notes.push(added)
      } else {
        expect not can_add or not @sampler.pool.has(original)
      }
    }
    :set_root(is_second, pick) => @sampler.pool.set_root(Int(is_second), @picked(pick)) catch _ {}
    :set_link(source_pick, pick) => if @picked(source_pick) is some(source) {
      @sampler.pool.set_link(source, 0, @picked(pick)) catch _ {}
    }
    :collect(dose) => _ = @sampler.pool.collect(Int(dose))
    :release => _ = @release_one()
  }

  // The host knows of every note in the pool, and none holds a sample that's been released.
  held = @notes.filter_map(note => @sampler.pool.get(note)?.sample)
  census = @sampler.pool.census()
  expect held.size == census.unvisited + census.waiting + census.scanned
  expect held.all(sample => @loaded.has(sample))
}

fn Host.release_one(edit self) -> Bool {
  sample = @sampler.next_unused_sample() else return false
  expect @loaded.has(sample)
  _ = @loaded.swap_remove(sample)
  true
}

// This favours the latest notes, since most of the older ones have gone.
fn Host.picked(self, pick: u8?) -> Handle? {
  latest = @notes.last_items(6)
  if latest.is_empty() { none } else { latest[Int(try pick) % latest.size] }
}

fn Host.expect_every_sample_back(edit self) {
  for slot in 0..root_count { @sampler.pool.set_root(slot, none) }
  for _ in 0..3 { expect @sampler.pool.collect(1000).completed_cycle }
  while @release_one() {}
  expect @loaded.is_empty()
}

fn random_action(edit rng: random.Rng) -> Action {
  pick = u8(rng.below(256))
  target = if rng.below(3) == 0 { none } else { some(u8(rng.below(256))) }
  match rng.below(10) {
    0 => :add([0, 7, sample_count - 1][rng.below(3)])
    1 | 2 => :copy(pick)
    3 => :set_root(rng.below(2) == 0, target)
    4 => :set_link(pick, target)
    5 | 6 => :release
    else => :collect(pick % 8)
  }
}

test "each sample is released exactly once, and never while a note holds it" (seed: u32) {
  var rng = random.new(seed), host = Host.new(each(1, 6), watch_room: each(2, 20))
  for _ in 0..300 { host.act(random_action(edit rng)) }
  host.expect_every_sample_back()
}
