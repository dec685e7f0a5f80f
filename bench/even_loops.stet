// Passes fifty million events through a pool of a hundred thousand, and prints how long that took.
// Each voice is a loop of notes, linked both ways. The host edits voices at random, which scatters
// the ring across memory, and checks each note that it replaces.
//
// It differs from live_coding.stet in that every voice is a loop of the same length, one is retyped
// in every block, no notes are swapped, and a note takes 16 bytes and not 8.
import random
import treadmill { Handle, Treadmill }
import ./dose_times { DoseTimes }

const capacity = 100_000
const total_events = 50_000_000
const voice_count = 2000
const loop_length = 32
const events_per_block = 256

// By the rule in README.md, this needs a pool of 97,280, so the pool must never run dry.
const dose = 1024

const forward = 0
const backward = 1

// A voice's notes are numbered in the order that they were made, and its root holds the newest.
type Note { voice: Int, number: Int }
type Pool = Treadmill<Note, 2>

fn join(edit pool: Pool, first: Handle, second: Handle) {
  pool.set_link(first, forward, second)
  pool.set_link(second, backward, first)
}

// Gives a voice a new loop, which leaves its old one as a cycle of garbage.
fn retype_loop(edit pool: Pool, voice: Size) {
  oldest = pool.allocate(Note { voice, number: 0 })
  var newest = oldest
  for number in 1..loop_length {
    note = pool.allocate(Note { voice, number })
    join(edit pool, newest, note)
    newest = note
  }

  join(edit pool, newest, oldest)
  pool.set_root(voice, newest)
}

fn replace_oldest_note(edit pool: Pool, voice: Size) {
  newest = pool.root(voice) else panic("a voice lost its loop")
  oldest = pool.link(newest, forward) else panic("a loop is broken")
  second = pool.link(oldest, forward) else panic("a loop is broken")
  number = (pool.get(newest) else panic("a reachable note was reclaimed")).number + 1
  if pool.get(oldest) != Note { voice, number: number - loop_length } {
    panic("a note was altered")
  }

  note = pool.allocate(Note { voice, number })
  join(edit pool, newest, note)
  join(edit pool, note, second)
  pool.set_root(voice, note)
}

fn main() {
  var pool = Pool.new(capacity, voice_count, Note { voice: 0, number: 0 }), rng = random.new(1)
  for voice in 0..voice_count { retype_loop(edit pool, voice) }

  var doses = DoseTimes.new(), freed = 0
  start = Clock.monotonic()
  for _ in 0..total_events.ceil_div(events_per_block) {
    retype_loop(edit pool, rng.below(voice_count))
    for _ in loop_length..events_per_block {
      replace_oldest_note(edit pool, rng.below(voice_count))
    }

    dose_start = Clock.monotonic()
    freed += pool.collect(dose).freed
    doses.add(Clock.monotonic() - dose_start)
  }

  elapsed = Clock.monotonic() - start
  Console.print(
    "{freed.with_commas()} events freed in {pool.completed_cycles()} cycles, in {elapsed}"
  )
  Console.print("{doses.summary()}")

  last_cycle = pool.completed_cycles() + 2
  while pool.completed_cycles() < last_cycle { _ = pool.collect(dose) }
  if pool.census().free != capacity - voice_count * loop_length { panic("garbage was left behind") }
}
