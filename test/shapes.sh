#!/bin/sh
# A user's proof repeats some of the package's for its own pool, so those have to pass for others
# too: here with floats, handles in the values, and any number of links.
set -e
. test/host/setup.sh

for links in 0 1 9; do
  cat > src/main.stet <<END
import synth/treadmill { Handle, Treadmill }

data Note { hertz: F32, echo: Handle? = none }

fn main() {
  var pool = Treadmill<Note, $links>.new(100, 2, Note { hertz: 0.0 }, watch_room: 2)
  echo = pool.allocate(Note { hertz: 880.0 })
  event = pool.allocate(Note { hertz: 440.0, echo })
  for slot in 0..$links { pool.set_link(event, slot, pool.link(echo, slot)) }
  pool.set_root(0, event)
  if edit pool.get(event) is some(note) { note.hertz = 220.0 }
  for watched in [echo, event] { pool.watch(watched) }
  pool.cancel_watch(event)
  for _ in 0..2 { _ = pool.collect(8) }
  Console.print("{pool.root(0) == event} {pool.get(event)?.hertz else 0.0} {pool.has(echo)}")
  _ = pool.collect(8)
  Console.print("{pool.take_notice()?.value.hertz else 0.0}")
  repeat = pool.copy(event)
  Console.print("{pool.get(repeat)?.hertz else 0.0}")
}
END
  stet prove
  stet build -o tmp/shape

  # A handle inside a value doesn't keep its event.
  test "$(tmp/shape)" = "$(printf 'true 220 false\n880\n220')"
done
