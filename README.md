# treadmill
An incremental garbage collector for a synthesiser's note events, as a Stet package. Events live in a fixed pool and may refer to one another, even in loops. You grant a small dose of work between audio blocks, and those that no root leads to become free again, with no long pause.

It's a Baker treadmill. Every object sits on one circular list, in a free, unvisited, waiting or scanned stretch. Recoloring an object relinks it and never moves it, and the end of a cycle frees all the garbage at once by shifting boundaries.

## Using it
Add the package with `stet add DIR synth/treadmill`, where DIR is this folder. Your first `stet prove` or release then repeats some of the package's proofs for your own type of pool, which takes about half a minute.

```stet
import synth/treadmill { Treadmill }

data Note { pitch: u8 }

fn main() {
  // Each event holds a Note and has two links.
  var pool = Treadmill<Note, 2>.new(capacity: 1000, root_count: 16, blank: Note { pitch: 0 })

  // Two notes that refer to each other, held by root 0.
  low = pool.allocate(Note { pitch: 60 })
  high = pool.allocate(Note { pitch: 67 })
  pool.set_link(low, 0, high)
  pool.set_link(high, 0, low)
  pool.set_root(0, low)

  for block in 0..100 {
    if block == 50 { pool.set_root(0, none) }
    progress = pool.collect(8)  // Do this after each audio block.
    if progress.freed > 0 { Console.print("block {block} freed {progress.freed} events") }
  }
}
```

| Call | What it does |
|-|-|
| `allocate(value)` | Makes an event and returns its handle, or fails with `PoolDry`. |
| `copy(handle)` | Makes an event with the same value and links, and returns its handle. It fails with `Reclaimed` if the handle is stale, or else with `PoolDry` if the pool is dry. |
| `get(handle)`, `has(handle)` | Return the event's value, which you can change in place, and whether it's still there. |
| `root(slot)`, `set_root(slot, target)` | Read and write a root. A target is a handle or `none`. |
| `link(source, slot)`, `set_link(source, slot, target)` | Read and write one of an event's links. |
| `collect(dose)` | Does up to `dose` steps, and stops early if it completes a cycle. A step checks one watch, scans one root, scans one event or completes the cycle. |
| `census()`, `completed_cycles()`, `root_count()` | Return each stretch's length, the number of cycles so far, and the number of roots. |

- **Only roots and links keep an event.** A handle in a variable, or inside an event's value, doesn't. So link a new event from a root before the next `collect`. The barrier is built into `set_root`, `set_link` and `copy`, and you can call them at any point in a cycle.
- **Garbage is free within two completed cycles, unless you store it again.** Storing an event, even in garbage, starts the two cycles again for it and all that it leads to. So a phrase with no root is never freed while you link a new note to it in each cycle, and it runs the pool dry, though none of it is reachable. When you clear a voice's root, stop that voice's recording too.
- **A stale handle is harmless.** Once its event is reclaimed, `get` returns none, and the calls on roots and links fail with `Reclaimed`. But nothing ties a handle to its pool, and in another it can find an unrelated event.
- **On a reload, start over in the same pool.** If you replace it, its watched notes never give their notices (see below), and an old handle can find a new note. So clear every root, call `collect` until `completed_cycles()` has risen by three, and then take every notice. Don't store or copy an old event meanwhile. Every sample has then come back, and every old handle finds nothing. You can spread those cycles over your usual doses.
- **A copy is one new event.** Its links lead to the same events as its original's, so if that links to itself, the copy links to the original. It isn't watched, and nothing refers to it until you store it. Copying counts as storing the events that it links to, even if they were garbage.
- **A pool can't be duplicated,** since the duplicate would give the same notices and handles again. A program that copies a pool or anything that holds one, or uses a pool's old name after storing it, is refused when it's built. So you can't save a pool for undo. You can move it into or out of a record or a list, return it, lend it, and share it among tasks through a `shared port` or a `locked port`. `shared_state` can't hold one, because it copies its state for each change.
- You can compare handles with `==`, and use them as a Map's keys.
- A value can be of any type that owns no memory. A slot that's out of range is a bug in the caller, and panics.

demo/main.stet is a short live-coding session that draws the ring after each block. Build it with `stet build demo/main.stet -o tmp/demo`, and run `tmp/demo`.

## Releasing samples
If a note holds something that you have to release, such as a sample's number, make the pool with room for watches, and watch the note. Once it's reclaimed you get one notice, with its handle, now stale, and the value that it last held.

A notice is about a note, and several notes may hold one sample, as a note and its copy do. So watch every note, count each sample's users, and release a sample after the last of their notices. This example releases sample 7 once, after both its notes have gone. Its counts are in an array, since a Map could take memory from the heap in the middle of a block.

```stet
import synth/treadmill { Handle, NoRoom, Treadmill }

const sample_count = 128
const watch_room = 1000

type Sample = Int where 0 <= it < sample_count

data Note { pitch: u8, sample: Sample }

// Make every note with `add_note` or `copy_note`, so that it's counted.
type Sampler {
  pool: Treadmill<Note, 2>,
  // How many notes use each sample. A note counts until its notice is taken.
  users: [Int; sample_count] = [0; sample_count],
}

fn Sampler.add_note(edit self, note: Note) -> Handle {
  claim never allocates

  // This comes first, or a note that can't be watched would be left in the pool uncounted.
  if @pool.room_left() == 0 { fail NoRoom {} }

  @count_user(@pool.allocate(note))
}

fn Sampler.copy_note(edit self, original: Handle) -> Handle {
  claim never allocates

  if @pool.room_left() == 0 { fail NoRoom {} }

  @count_user(@pool.copy(original))
}

fn Sampler.count_user(edit self, event: Handle) -> Handle {
  @pool.watch(event)
  note = @pool.get(event) else panic("a watched note is in the pool")
  @users[note.sample] += 1
  event
}

// Takes notices until one leaves its sample with no users, and returns that sample.
fn Sampler.next_unused_sample(edit self) -> Sample? {
  claim never allocates

  // There can't be more ready notices than there's room for.
  for _ in 0..watch_room {
    notice = @pool.take_notice() else break
    sample = notice.value.sample
    @users[sample] -= 1
    if @users[sample] == 0 { return sample }
  }

  none
}

fn release_sample(sample: Sample) { Console.print("released sample {sample}") }

fn main() {
  blank = Note { pitch: 0, sample: 0 }
  pool = Treadmill<Note, 2>.new(capacity: 1000, root_count: 16, blank, watch_room)
  var sampler = Sampler { pool }

  note = sampler.add_note(Note { pitch: 60, sample: 7 })
  echo = sampler.copy_note(note)
  sampler.pool.set_root(0, note)
  sampler.pool.set_root(1, echo)

  for block in 0..100 {
    if block == 50 { sampler.pool.set_root(0, none) }
    if block == 70 { sampler.pool.set_root(1, none) }
    _ = sampler.pool.collect(8)
    for _ in 0..sample_count {
      sample = sampler.next_unused_sample() else break
      release_sample(sample)
    }
  }
}
```

| Call | What it does |
|-|-|
| `watch(handle)` | Watches an event, or fails with `NoRoom`. If it's watched already, this does nothing. |
| `cancel_watch(handle)` | Ends an event's watch, if it has one. |
| `take_notice()` | Returns the next `Notice { handle, value }`, or none if none is ready. |
| `room_left()` | Returns how many more events you can watch. |

- **Keep the counts true.** Don't change a note's sample through `get`, since its notice would then name the wrong one. Make a new note instead. Don't cancel a counted note's watch, or take a notice anywhere else. Once a sample is released, load it again before you give it to another note. If its first note is refused, no notice will come, so it's still yours to release.
- **A watch takes up room until it's cancelled or its notice is taken.** `watch_room` may exceed the capacity, and is 0 if you leave it out.
- **A watch doesn't keep its event.** Once that's reclaimed, `watch` and `cancel_watch` fail with `Reclaimed`, and its notice stays due.
- **A notice can be a cycle late.** It's ready by the end of the cycle after the one that reclaimed its event, and those from earlier cycles come first. That's why starting over takes three cycles, and not two.
- **A copy isn't watched,** though it holds the same sample as its original. That's why `copy_note` watches and counts it.
- A notice waits for as long as you leave it, even if its event's memory is reused.

## Choosing a size and a dose
Suppose that at most `reachable` events are reachable at any `collect`, that you allocate at most `per_block` between calls and `reachable + per_block` before the first, and that you don't store an event again once a `collect` has run while it was unreachable. Then a pool of this capacity, with no watches, never runs dry:

    blocks_per_cycle = (root_count + reachable + 1) / dose, rounded up
    capacity         = reachable + 2 * per_block * blocks_per_cycle

A copy counts as allocating one event, and as storing each that it links to.

Each watch adds a step to a cycle, so with watches, count `watch_room` in that sum too. The room that you need depends in turn on the cycle's length, so it's easiest to choose `blocks_per_cycle` and work out the rest.

Suppose too that at most `watched` of the reachable events are watched at any `collect`, that you start at most `watches_per_block` watches between calls and `watched + watches_per_block` before the first, and that you take every ready notice after each block, before its dose or after it. Then no allocation or watch is refused:

    capacity   = reachable + 2 * per_block * blocks_per_cycle
    watch_room = watched + watches_per_block * (3 * blocks_per_cycle + 1)
    dose       = (root_count + reachable + watch_room + 1) / blocks_per_cycle, rounded up

For example, take 128 roots, 32,000 reachable notes and 128 new ones in each block, all watched. At 256 blocks to a cycle, they need a capacity of 97,536, room for 130,432 and a dose of 636. More of any of those three does no harm.

An event takes 20 bytes, plus 4 for each link, plus its value. A root takes 4. The collector's buffers add up to one byte for each event, and up to 16 KB more. If the pool has room for watches, an event takes 8 bytes more, and room for one watch takes 16 plus a value, rounded up to a multiple of 8. `new` writes to all of that memory, so that no later call has to wait for the system to supply it.

## Speed
bench/live_coding.stet passes 50 million notes through a pool of 100,000, while 60,000 stay reachable in loops and queues that are edited at random. On a shared Xeon virtual machine that takes about 4 seconds and 4 MB, and over half of that time is the host's edits. A dose of 1,024 steps typically takes 9 µs, and one in a thousand takes over 25 µs. When the machine is busy it takes twice as long, and those slowest doses take over 100 µs. bench/even_loops.stet is a similar load with larger values, and bench/unusual.stet has tiny pools, a long chain and a dense graph.

The collector scans in batches, so that its cache misses overlap. It's fastest with a dose of hundreds of steps and many voices. With a small dose, or a single chain, it scans one event at a time.

bench/notices.stet watches every one of 20 million notes, with the room of 130,432 and the dose of 636 from above. That takes about 2 seconds, and a dose typically takes 7 µs. Room that you don't use costs memory, but no steps.

Each object counts how often it's been reused, so that a stale handle finds nothing. That count outgrows its 32-bit stamp after 8 million reuses in a small pool, half a million in the benchmark's, and fewer in a larger one. If all of a large pool's objects take turns, that's tens of billions of events, or 12 days of sound at 48,000 events a second in the benchmark's. It comes sooner if most of them are held for good. Every answer stays the same, but the pool then uses 8 bytes of each event that were idle, and the benchmark takes about a third longer.

## What's proved
These hold for a pool of Ints with two links, of any capacity and with any number of roots and any room for watches, whatever you've done to it so far. The names are those of the claims' functions in proved.stet.
- **Nothing reachable is reclaimed or altered.** After a `collect`, every path from a root leads to the same event as before, with the same value (`reachable_events_survive`). Each root, and each link of an event that's still there, returns the same handle.
- **Every object is on the ring exactly once,** in one of the four stretches (`has_each_object_once`, in ring.stet).
- **Garbage is free within two completed cycles.** That's proved for any group of events that nothing else refers to, such as all that are unreachable (`garbage_is_freed`). It holds as long as you don't store one of them again, even in other garbage, or copy an event that links to one. Watches and untaken notices make no difference.
- **Cycles do complete.** However you edit the pool, a cycle ends once your doses add up to more than the number of roots, unchecked watches and unscanned events, garbage included (`cycles_complete`).
- **A stale handle never finds anything again,** however long the pool runs and however often the event's memory is reused (`stale_handles_stay_stale`).
- **Each event that's reclaimed while watched gives exactly one notice,** with its own handle and last value, and you get no other. It's ready once the next cycle has completed (`notices_come_exactly_once`).
- A notice is taken before that of any event that's reclaimed in a later cycle (`earlier_notices_come_first`).
- A new event outlives the cycle in which it was made (`new_events_outlive_their_cycle`).
- Changing a value through `get` changes no other value, link or root (`retuning_changes_one_value`).
- No call panics, unless its slot is out of range, memory runs out, or a count of cycles or reuses reaches 2^63 (`nothing_panics`, and `counts_last_until_their_limit` in proofs/stamps.stet).
- Once a pool is made, no call allocates or frees heap memory, or loops forever (`audio_block`).

Each call has its own claims too, in treadmill.stet. Those are also proved for the calls that the demo and the benchmarks make, on pools with other values and with one, two or eight links.
- `allocate` fails exactly when the census shows no free events, and then changes nothing. Otherwise it takes an object that no event was using, and its handle finds the value that it was given and no links. Every other event, link and root stays as it was.
- `copy` fails with `Reclaimed` exactly when `has` rejects the handle, and otherwise with `PoolDry` exactly when the census shows no free events. A failure changes nothing. A success returns a new handle, which finds the original's value and links, and isn't watched. Every other value, link, root and watch stays as it was.
- `set_root` and `set_link` fail exactly when given a handle that `has` rejects, and then change nothing. Otherwise they store the target, and every value and every other root and link stays as it was.
- `root` and `link` never return a stale handle.
- `watch` and `cancel_watch` fail with `Reclaimed` exactly when `has` rejects the handle. Otherwise `watch` fails exactly when the event isn't watched and no room is left. A failure changes nothing, and a success changes only that event's watch. A new event is never watched.
- The room left starts at `watch_room`. It only falls by one for each new watch, and only rises by one for each that's cancelled or whose notice is taken.
- `collect` first spends one step on each watch that the cycle has yet to check, and those are never more than `watch_room`. Then it takes exactly the steps of the plain collector in plain.stet, which scans one root or event at a time, so batches make no difference. It takes as many as its dose, or stops at the one that completes the cycle. A dose of 0 changes nothing.
- The census adds up to the capacity. Its free count only falls by one for each allocation or copy, and only rises by the `freed` that `collect` reports.

### Where the proofs stop
- The first list is only proved for Ints with two links, and the second for those and the demo's and benchmarks' pools. A pool of your own notes runs the same generic code, but your `stet prove` repeats only some of the proofs for it.
- A dose is counted in steps. The time that a step takes is only tested and measured.
- The rules about handles are for the pool that made them. In another pool, even one that replaces it, a handle can find an unrelated event.

## What's only tested
- The rules for choosing a size, a room and a dose, on generated queues and trees, and in the benchmarks.
- That small doses, edits and copies stay short however large the pool is. test/pauses.sh times every block while a pool of four million fills up, runs dry and is freed, with no watches, with nearly every event watched and with nearly every event a copy.
- That a pool has all its memory once it's made, even when it has watches or its stamps fill up (test/memory.sh).
- What a program that imports the package can do. test/importer.sh builds, proves and runs the examples above with no warnings. It also checks that such a program can't forge a handle, go round the barrier or store a value that owns memory. test/shapes.sh proves and runs programs with 0, 1 and 9 links.
- That the example releases each sample exactly once, and never while a note in the pool holds it. test/samples.sh runs its functions in random sessions, with dry pools and full room among them. That its counting never uses the heap is proved, by the claims that it shows.
- That a program can't duplicate a pool, and can still move and share one (test/duplicates.sh, test/moving.sh). The pool is a `unique` type, so the compiler enforces that. It makes an exception for your tests, where `copy pool` is allowed.

The proved rules are tested as well, in case a claim says the wrong thing. The tests compare the pool with a plain graph and a plain collector after generated actions, try every state of two tiny pools, and pin the benchmarks' answers at full size.

## What's checked at run time
A slot's range is checked on each call, unless the compiler can see that it's right. A build also keeps some checks on the pool's own indexes and counts, so in a pool that the proofs don't cover, a bug would panic and not read outside the pool.
