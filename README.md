# treadmill
This Stet package is a garbage collector for a synthesiser's note events. Live coding leaves behind events that refer to one another, even in loops, and a long pause to clear them would be heard as a click. So you keep your events in a fixed pool, and grant a small dose of work between audio blocks. Those that you've let go of become free again, a little work at a time.

## Using it
Add the package with `stet add DIR synth/treadmill`, where DIR is this folder. Your first `stet prove` or release then repeats some of the package's proofs for your own type of pool, which can take half a minute.

Each event holds a value of your own type, and a fixed number of *links* to other events. You refer to an event by its *handle*, and keep it by storing it in one of the pool's *roots*, or in a link of an event that's kept. The collector works in *cycles*, which may take many doses, and frees garbage at the end of each.

```stet
import synth/treadmill { Treadmill }

data Note { pitch: u8 }

fn main() {
  // Each event holds a Note and has two links.
  var pool = Treadmill<Note, 2>.new(capacity: 1000, root_count: 16, blank: Note { pitch: 0 })

  // Two notes that refer to each other, held by root 0.
  low = pool.allocate(Note { pitch: 60 })
  high = pool.allocate(Note { pitch: 67 })
  pool.set_link(low, 0, high)
  pool.set_link(high, 0, low)
  pool.set_root(0, low)

  for block in 0..100 {
    if block == 50 { pool.set_root(0, none) }
    progress = pool.collect(8)  // Do this after each audio block.
    if progress.freed > 0 { Console.print("block {block} freed {progress.freed} events") }
  }
}
```

This prints `block 53 freed 2 events`, three blocks after the root is cleared.

**Only roots and links keep an event.** A handle in a variable, or inside an event's value, doesn't. So link each new event from a root before the next `collect`. You can change roots and links at any point in a cycle, and an event that you let go of is free within two completed cycles, unless you store it again.

| Call | What it does |
|-|-|
| `allocate(value)` | Makes an event with empty links and returns its handle, or fails with `PoolDry`. |
| `copy(handle)` | Makes an event with the same value and links, and returns its handle. It fails with `Reclaimed` if the original has gone, or else with `PoolDry` if the pool is dry. |
| `get(handle)`, `has(handle)` | Return the event's value, which you can change in place, and whether it's still there. |
| `root(slot)`, `set_root(slot, target)` | Read and write a root. A target is a handle or `none`. |
| `link(source, slot)`, `set_link(source, slot, target)` | Read and write one of an event's links. |
| `collect(dose)` | Does up to `dose` steps, and stops early if it completes a cycle. A step checks one watch (see "Releasing samples"), scans one root, scans one event or completes the cycle. |
| `census()` | Returns how many events are free, unvisited, waiting and scanned, which add up to the capacity. |
| `completed_cycles()`, `root_count()` | Return the number of cycles so far, and the number of roots. |

Once an event is reclaimed its handle is *stale*, which is harmless: `get` returns none, and the calls on roots and links fail with `Reclaimed`. You can compare handles with `==`, and use them as a Map's keys.

demo/main.stet is a short live-coding session that draws the pool after each block. Build it with `stet build demo/main.stet -o tmp/demo`, and run `tmp/demo`.

## Choosing a size and a dose
Suppose that at most `reachable` events are reachable at any `collect`, that you allocate at most `per_block` between calls and `reachable + per_block` before the first, and that you don't store an event again once a `collect` has run while it was unreachable. Then a pool of this capacity, with no watches, never runs dry:

    blocks_per_cycle = (root_count + reachable + 1) / dose, rounded up
    capacity         = reachable + 2 * per_block * blocks_per_cycle

A copy counts as allocating one event, and as storing each that it links to.

## Releasing samples
If a note holds something that you have to release, such as a sample's number, make the pool with room for watches, and *watch* the note. Once it's reclaimed you get one *notice*, with its stale handle and the value that it last held.

Several notes may hold one sample, as a note and its copy do. So watch every note, count each sample's users, and release a sample after the last of their notices. This example prints `released sample 7` once, after both its notes have gone. Its counts are in an array, since a Map could take memory from the heap in the middle of a block.

```stet
import synth/treadmill { Handle, NoRoom, Treadmill }

const sample_count = 128
const watch_room = 1000

type Sample = Int where 0 <= it < sample_count

data Note { pitch: u8, sample: Sample }

// Make every note with `add_note` or `copy_note`, so that it's counted.
type Sampler {
  pool: Treadmill<Note, 2>,
  // How many notes use each sample. A note counts until its notice is taken.
  users: [Int; sample_count] = [0; sample_count],
}

fn Sampler.add_note(edit self, note: Note) -> Handle {
  claim never allocates

  // This comes first, or a note that can't be watched would be left in the pool uncounted.
  if @pool.room_left() == 0 { fail NoRoom {} }

  @count_user(@pool.allocate(note))
}

fn Sampler.copy_note(edit self, original: Handle) -> Handle {
  claim never allocates

  if @pool.room_left() == 0 { fail NoRoom {} }

  @count_user(@pool.copy(original))
}

fn Sampler.count_user(edit self, event: Handle) -> Handle {
  @pool.watch(event)
  note = @pool.get(event) else panic("a watched note is in the pool")
  @users[note.sample] += 1
  event
}

// Takes notices until one leaves its sample with no users, and returns that sample.
fn Sampler.next_unused_sample(edit self) -> Sample? {
  claim never allocates

  // There can't be more ready notices than there's room for.
  for _ in 0..watch_room {
    notice = @pool.take_notice() else break
    sample = notice.value.sample
    @users[sample] -= 1
    if @users[sample] == 0 { return sample }
  }

  none
}

fn release_sample(sample: Sample) { Console.print("released sample {sample}") }

fn main() {
  blank = Note { pitch: 0, sample: 0 }
  pool = Treadmill<Note, 2>.new(capacity: 1000, root_count: 16, blank, watch_room)
  var sampler = Sampler { pool }

  note = sampler.add_note(Note { pitch: 60, sample: 7 })
  echo = sampler.copy_note(note)
  sampler.pool.set_root(0, note)
  sampler.pool.set_root(1, echo)

  for block in 0..100 {
    if block == 50 { sampler.pool.set_root(0, none) }
    if block == 70 { sampler.pool.set_root(1, none) }
    _ = sampler.pool.collect(8)
    for _ in 0..sample_count {
      sample = sampler.next_unused_sample() else break
      release_sample(sample)
    }
  }
}
```

If you build on this, keep its counts true. Don't change a note's sample through `get`, since its notice would then name the wrong one, but make a new note instead. Don't cancel a counted note's watch, or take a notice anywhere else. Once a sample is released, load it again before you give it to another note. If its first note is refused, no notice will come, so it's still yours to release.

| Call | What it does |
|-|-|
| `watch(handle)` | Watches an event, or fails with `NoRoom`. If it's watched already, this does nothing. |
| `cancel_watch(handle)` | Ends an event's watch, if it has one. |
| `take_notice()` | Returns the next `Notice { handle, value }`, or none if none is ready. |
| `room_left()` | Returns how many more events you can watch. |

A watch doesn't keep its event. Once that's reclaimed, `watch` and `cancel_watch` fail with `Reclaimed`, and its notice stays due. The notice can be a cycle late: it's ready by the end of the cycle after the one that reclaimed its event, and those from earlier cycles come first. It then waits for as long as you leave it, even if its event's memory is reused.

### Choosing the room for watches
A watch takes up room until it's cancelled or its notice is taken. `watch_room` may exceed the capacity, and is 0 if you leave it out. Each watch adds a step to a cycle, and a longer cycle needs more room, so it's easiest to choose `blocks_per_cycle` and work out the rest.

Suppose, as well as the limits above, that at most `watched` of the reachable events are watched at any `collect`, that you start at most `watches_per_block` watches between calls and `watched + watches_per_block` before the first, and that you take every ready notice after each block, before its dose or after it. Then no allocation or watch is refused:

    capacity   = reachable + 2 * per_block * blocks_per_cycle
    watch_room = watched + watches_per_block * (3 * blocks_per_cycle + 1)
    dose       = (root_count + reachable + watch_room + 1) / blocks_per_cycle, rounded up

For example, take 128 roots, 32,000 reachable notes and 128 new ones in each block, all watched. At 256 blocks to a cycle, they need a capacity of 97,536, room for 130,432 and a dose of 636. More of any of those three does no harm.

## Limits and traps
- **A value can't own memory,** as a Text or a List does.
- **A slot that's out of range panics.**
- **Storing garbage delays its freeing.** Storing an event, even in other garbage, starts the two cycles again for it and all that it leads to. So a phrase with no root is never freed while you link a new note to it in each cycle, and it runs the pool dry. When you clear a voice's root, stop that voice's recording too.
- **A copy is one new event.** It isn't watched, and nothing refers to it until you store it. Its links lead to the same events as its original's, so if that links to itself, the copy links to the original. Copying counts as storing those events, even if they were garbage.
- **A handle belongs to its own pool,** but nothing checks that. In another pool it can find an unrelated event.
- **On a reload, start over in the same pool.** If you replace it, its watched notes never give their notices, and an old handle can find a new note. So clear every root, call `collect` with your usual doses until `completed_cycles()` has risen by three (a notice can be a cycle late), and then take every notice. Don't store or copy an old event meanwhile. Every sample has then come back, and every old handle finds nothing.
- **A pool can't be duplicated,** even for undo, since the duplicate would give the same notices and handles again. A program isn't built if it copies a pool or anything that holds one, or uses a pool's old name after storing it. Only your tests may say `copy pool`. You can move a pool, return it, lend it, and share it among tasks through a `shared port` or a `locked port`, but not through `shared_state`, which copies its state.

## What's proved
These rules are proved for a pool of Ints with two links, of any capacity and with any number of roots and any room for watches, whatever you've done to it so far. The second is in ring.stet, and the others are in proved.stet.
- Nothing reachable is reclaimed or altered. After a `collect`, every path from a root leads to the same event as before, with the same value.
- Every object is on the collector's ring exactly once, as free, unvisited, waiting or scanned.
- A new event, whether allocated or copied, outlives the cycle in which it was made.
- Changing a value through `get` changes no other value, link or root.
- Garbage is free within two completed cycles, as long as you don't store any of it again or copy an event that links to it. Watches and untaken notices make no difference.
- However you edit the pool, a cycle ends once your doses add up to more than the number of roots, unchecked watches and unscanned events, garbage included.
- A stale handle never finds anything again in its own pool, however often the event's memory is reused.
- Each event that's reclaimed while watched gives exactly one notice, with its own handle and last value, and you get no other. It's ready once the next cycle has completed, and is taken before that of any event that's reclaimed in a later cycle.
- No call panics, unless its slot is out of range, memory runs out, or a count of cycles or reuses reaches 2^63.
- Once a pool is made, no call allocates or frees heap memory, or loops forever.

The calls that change a pool have their own claims too, in treadmill.stet. Those say when a call fails, that a failure changes nothing, what a success does, and that `collect` never takes more steps than its dose. They're also proved for the calls that the demo and the benchmarks make, on pools with other values and with one, two or eight links.

A pool of your own notes runs the same generic code, but your `stet prove` repeats only some of the proofs for it. A build keeps some checks on the pool's own indexes and counts, so a bug there would panic and not read outside the pool.

## What's only tested
- The rules for choosing a size, a room and a dose are tested on generated queues and trees, and in the benchmarks.
- The proofs count a dose in steps, and not in time. A test checks that small doses, edits and copies stay short while a pool of four million fills up, runs dry and is freed.
- A test checks that a pool has all its memory from the system once it's made.
- Both examples above are built and run as they're shown. Random sessions check that the second releases each sample exactly once, and never while a note in the pool holds it. That its counting never uses the heap is proved, by the claims that it shows.
- Tests check that the compiler refuses a program which duplicates a pool, forges a handle, reaches the pool's private fields or stores a value that owns memory. Others prove and run programs with 0, 1 and 9 links, and move and share a pool.

The proved rules are tested as well, in case a claim says the wrong thing. The tests compare the pool with a plain graph and a plain collector after generated actions, try every state of two tiny pools, and pin the benchmarks' answers at full size.

## Speed and memory
The collector is a Baker treadmill. Every object sits on one circular list, the *ring*, and is relinked but never moved. The end of a cycle frees all the garbage at once by shifting boundaries. It scans in batches, so it's fastest with a dose of hundreds of steps and many voices. With a small dose, or a single chain, it scans one event at a time.

bench/live_coding.stet passes 50 million notes through a pool of 100,000, while 60,000 stay reachable and are edited at random. On a shared Xeon virtual machine that takes about 4 seconds and 4 MB, and over half of that time is the host's edits. A dose of 1,024 steps typically takes 9 µs, and one in a thousand takes over 25 µs. When the machine is busy it takes twice as long, and those slowest doses take over 100 µs. bench/notices.stet watches 20 million notes in about 2 seconds, and its dose of 636 typically takes 7 µs.

An event takes 20 bytes, plus 4 for each link, plus its value. A root takes 4. The collector's buffers add up to one byte for each event, and up to 16 KB more. If the pool has room for watches, an event takes 8 bytes more, and room for one watch takes 16 plus a value, rounded up to a multiple of 8. Room that you don't use costs no steps. `new` writes to all of that memory, so that no later call has to wait for the system to supply it.

A pool slows down after very long use. Each object counts its reuses, and that count outgrows its 32-bit stamp after 8 million in a small pool, half a million in the benchmark's, and fewer in a larger one. In the benchmark's, that's 12 days of sound at 48,000 events a second, or less if most objects are held for good. Every answer stays the same, but the pool then uses 8 bytes of each event that were idle, and the benchmark takes about a third longer.
