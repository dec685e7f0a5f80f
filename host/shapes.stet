// Uses a pool whose values hold floats and handles.
import synth/treadmill { Handle, Treadmill }

// test/shapes.sh tries several numbers here.
const link_count = 0

data Note { hertz: F32, echo: Handle? = none }

fn main() {
  var pool = Treadmill<Note, link_count>.new(100, 2, Note { hertz: 0.0 }, watch_room: 2)
  echo = pool.allocate(Note { hertz: 880.0 })
  event = pool.allocate(Note { hertz: 440.0, echo })
  for slot in 0..link_count { pool.set_link(event, slot, pool.link(echo, slot)) }
  pool.set_root(0, event)
  if edit pool.get(event) is some(note) { note.hertz = 220.0 }
  for watched in [echo, event] { pool.watch(watched) }
  pool.cancel_watch(event)
  for _ in 0..2 { _ = pool.collect(8) }
  Console.print("{pool.root(0) == event} {pool.get(event)?.hertz else 0.0} {pool.has(echo)}")
  _ = pool.collect(8)
  Console.print("{pool.take_notice()?.value.hertz else 0.0}")
  repeat = pool.copy(event)
  Console.print("{pool.get(repeat)?.hertz else 0.0}")
}
