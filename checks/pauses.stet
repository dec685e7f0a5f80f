// Checks that no audio block pays for the size of the pool. The claims count a dose in steps, and
// would all still hold if a step, an edit or an allocation went over every object.
import treadmill { Handle, Treadmill }

const capacity = 1 << 22
const events_per_block = 16
const dose = 64

// The pool fills up and runs dry. Then all of it is let go at once, and each block completes a
// cycle until the stamps' colors have come round again.
const blocks_held = 400_000
const block_count = 800_000

// A second session watches nearly every event, and takes a notice only when it needs the room. So
// millions of watched events die together, and their notices pile up.
const watch_room = capacity + capacity / 8

// Every run does the same work in each block, so its best time leaves out the machine's noise.
const run_count = 5

type Pool = Treadmill<Int, 2>

// A third session is like the first, but makes each event by copying the one before it.
type Session = plain | watching | copying

fn new_event(edit pool: Pool, pitch: Int, session: Session) -> Handle {
  if session == :copying and pool.root(0) is some(newest) { return pool.copy(newest) }
  pool.allocate(pitch)
}

fn audio_block(edit pool: Pool, block: Int, session: Session) -> Size {
  if block >= blocks_held { pool.set_root(0, none) }
  for pitch in 0..events_per_block {
    event = new_event(edit pool, pitch, session) catch _ { break }
    pool.set_link(event, pitch % 2, pool.root(0))
    pool.set_root(0, event)
    if session == :watching {
      if pool.room_left() == 0 { _ = pool.take_notice() }
      pool.watch(event)
      if pitch == 0 { pool.cancel_watch(event) }
    }
  }

  pool.collect(dose).freed
}

// Plays the whole session, and lowers each block's time if this run beats it.
fn time_blocks(edit best: [Duration], session: Session) {
  is_watching = session == :watching
  var pool = Pool.new(capacity, 1, 0, if is_watching { watch_room } else { 0 }), most_freed = 0
  for block, edit time in best {
    start = Clock.monotonic()
    most_freed = max(most_freed, audio_block(edit pool, block, session))
    time = min(time, Clock.monotonic() - start)
  }

  if most_freed != capacity { panic("no cycle freed the whole pool") }
  if is_watching {
    if pool.room_left() > 0 { panic("the notices didn't fill the room") }
  } else if pool.completed_cycles() < capacity / 16 {
    panic("the colors didn't come round again")
  }
}

// The least that it could cost to look at every object: one read of 4 bytes for each.
fn time_one_pass() -> Duration {
  var words = List.filled_by(capacity, index => u32(index)), total = u32(0)
  start = Clock.monotonic()
  for word in words { total +%= word }
  took = Clock.monotonic() - start
  if total == 0 { panic("the pass read nothing") }
  took
}

fn main() {
  var best = List.filled(Session.all.size * block_count, 1h), one_pass = 1h
  for _ in 0..run_count {
    for at, session in Session.all {
      time_blocks(edit best[at * block_count..(at + 1) * block_count], session)
    }

    one_pass = min(one_pass, time_one_pass())
  }

  slowest = best.max() else panic("no block was timed")
  Console.print("the slowest block took {slowest}, and one pass over the pool takes {one_pass}")
  if slowest > one_pass / 4 { panic("a block's time depends on the size of the pool") }
}
