// Passes twenty million watched notes through 64 queues in a pool of a hundred thousand. It checks
// that each one's serial number comes back exactly once, and never while the note is queued.
import treadmill { Treadmill }
import ./dose_times { DoseTimes }

const capacity = 100_000
const total_notes = 20_000_000
const queue_count = 64
const root_count = 2 * queue_count
const reachable = 500 * queue_count
const per_block = 2 * queue_count

// These follow the rule in README.md, so nothing may be refused.
const blocks_per_cycle = 256
const watch_room = reachable + per_block * (3 * blocks_per_cycle + 1)
const dose = (root_count + reachable + watch_room + 1).ceil_div(blocks_per_cycle)

// The queues take turns, so the serial numbers in dropped..added are those that are queued.
type Host { pool: Treadmill<Int, 2>, has_come_back: List<Bool>, added: Int = 0, dropped: Int = 0 }

fn oldest_root(serial: Int) -> Size { 2 * (serial % queue_count) }
fn newest_root(serial: Int) -> Size { oldest_root(serial) + 1 }

fn Host.add_note(edit self) {
  note = @pool.allocate(@added)
  @pool.watch(note)
  if @pool.root(newest_root(@added)) is some(newest) {
    @pool.set_link(newest, 0, note)
  } else {
    @pool.set_root(oldest_root(@added), note)
  }

  @pool.set_root(newest_root(@added), note)
  @added += 1
}

fn Host.drop_note(edit self) {
  oldest = @pool.root(oldest_root(@dropped)) else panic("a queue is empty")
  if @pool.get(oldest) != @dropped { panic("a note was altered") }
  @pool.set_root(oldest_root(@dropped), @pool.link(oldest, 0))
  @dropped += 1
}

fn Host.take_notices(edit self) {
  while @pool.take_notice() is some(notice) {
    if notice.value >= @dropped or @pool.has(notice.handle) { panic("a notice came too soon") }
    if @has_come_back[notice.value] { panic("a notice came twice") }
    @has_come_back[notice.value] = true
  }
}

fn main() {
  var host = Host {
    pool: Treadmill<Int, 2>.new(capacity, root_count, 0, watch_room),
    has_come_back: List.filled(total_notes, false),
  }

  var doses = DoseTimes.new()
  start = Clock.monotonic()
  for _ in 0..reachable { host.add_note() }
  while host.added < total_notes {
    for _ in 0..per_block {
      host.add_note()
      host.drop_note()
    }

    dose_start = Clock.monotonic()
    steps = host.pool.collect(dose).steps
    doses.add(Clock.monotonic() - dose_start)
    if steps > dose { panic("the collector went over its dose") }
    host.take_notices()
  }

  for slot in 0..root_count { host.pool.set_root(slot, none) }
  host.dropped = host.added
  last_cycle = host.pool.completed_cycles() + 3
  while host.pool.completed_cycles() < last_cycle {
    _ = host.pool.collect(dose)
    host.take_notices()
  }

  if host.has_come_back.has(false) { panic("a notice never came") }
  if host.pool.room_left() != watch_room { panic("some room was never given back") }

  Console.print("{total_notes.with_commas()} notices in {Clock.monotonic() - start}")
  Console.print("{doses.summary()}")
}
