# treadmill
An incremental garbage collector for a synthesiser's note events, as a Stet package. Events live in a fixed pool and may refer to one another, even in loops. You grant a small dose of work between audio blocks, and those that no root leads to become free again, with no long pause.

It's a Baker treadmill. Every object sits on one circular list, in a free, unvisited, waiting or scanned stretch. Recoloring an object relinks it and never moves it, and the end of a cycle frees all the garbage at once by shifting boundaries.

## Using it
Add the package with `stet add DIR synth/treadmill`, where DIR is this folder.

```stet
import synth/treadmill { Treadmill }

data Note { pitch: u8 }

fn main() {
  // Each event holds a Note and has two links.
  var pool = Treadmill<Note, 2>.new(capacity: 1000, root_count: 16, blank: Note { pitch: 0 })

  // Two notes that refer to each other, held by root 0.
  low = pool.allocate(Note { pitch: 60 })
  high = pool.allocate(Note { pitch: 67 })
  pool.set_link(low, 0, high)
  pool.set_link(high, 0, low)
  pool.set_root(0, low)

  for block in 0..100 {
    if block == 50 { pool.set_root(0, none) }
    progress = pool.collect(8)  // Do this after each audio block.
    if progress.freed > 0 { Console.print("block {block} freed {progress.freed} events") }
  }
}
```

| Call | What it does |
|-|-|
| `allocate(value)` | Makes an event and returns its handle, or fails with `PoolDry`. |
| `get(handle)`, `has(handle)` | Return the event's value, which you can change in place, and whether it's still there. |
| `root(slot)`, `set_root(slot, target)` | Read and write a root. A target is a handle or `none`. |
| `link(source, slot)`, `set_link(source, slot, target)` | Read and write one of an event's links. |
| `collect(dose)` | Does up to `dose` steps, and stops early if it completes a cycle. A step scans one root, scans one event or completes the cycle. |
| `census()`, `completed_cycles()`, `root_count()` | Return each stretch's length, the number of cycles so far, and the number of roots. |

- **Only roots and links keep an event.** A handle in a variable, or inside an event's value, doesn't. So link a new event from a root before the next `collect`. The barrier is built into `set_root` and `set_link`, and you can call them at any point in a cycle.
- **A stale handle is harmless.** Once its event is reclaimed, `get` returns none, and the calls on roots and links fail with `Reclaimed`. But nothing ties a handle to its pool, so don't use it with another.
- A value can be of any type that owns no memory. A slot that's out of range is a bug in the caller, and panics.

demo/main.stet is a short live-coding session that draws the ring after each block. Build it with `stet build demo/main.stet -o tmp/demo`, and run `tmp/demo`.

## Choosing a size and a dose
Suppose that at most `reachable` events are reachable at any `collect`, that you allocate at most `per_block` between calls, and that you don't store an event again once a `collect` has run while it was unreachable. Then a pool of this capacity never runs dry:

    blocks_per_cycle = (root_count + reachable + 1) / dose, rounded up
    capacity         = reachable + 2 * per_block * blocks_per_cycle

An event takes 12 bytes, plus 4 for each link, plus its value. The collector's buffers add up to one byte for each event, and up to 16 KB more.

## Speed
bench/live_coding.stet passes 50 million notes through a pool of 100,000, while 60,000 stay reachable in loops and queues that are edited at random. On a shared Xeon virtual machine that takes about 4 seconds and 3 MB, and over half of that time is the host's edits. A dose of 1,024 steps typically takes 9 µs, and one in a thousand takes over 25 µs. When the machine is busy it takes twice as long, and those slowest doses take over 100 µs. bench/main.stet is a similar load with larger values, and bench/unusual.stet has tiny pools, a long chain and a dense graph.

The collector scans in batches, so that its cache misses overlap. It's fastest with a dose of hundreds of steps and many voices. With a small dose, or a single chain, it scans one event at a time.

Each object counts how often it's been reused, so that a stale handle finds nothing. That count outgrows its 32-bit stamp after tens of billions of events in a large pool, which is 12 days of sound at 48,000 events a second in the benchmark's, or after 8 million reuses of an object in a small one. Every answer stays the same, but the pool then touches another 8 bytes for each event, which were reserved when it was made, and the benchmark takes about a third longer.

## What's proved
These are proved for the calls that return, on a pool of Ints with two links. The first four are also proved for the benchmarks' pools.
- Allocation fails exactly when the census shows no free events, and then changes nothing. Otherwise its handle finds the value that it was given.
- `set_root` and `set_link` fail exactly when given a handle that `has` rejects, and then change nothing.
- `collect` never changes an event's value, a link, a root, or the count of reuses that an event's handle is made from. Which events it frees is only tested.
- A `collect` that doesn't complete a cycle advances the count of scanned roots and events by exactly its dose, and none reports more steps than its dose.
- Once a pool is made, no call allocates or frees heap memory, or loops forever.

## What's only tested
- Nothing reachable is reclaimed, garbage is free within two completed cycles unless you store it again, and a stale handle finds nothing. These are compared with a plain graph after each of many generated actions. The first is also checked in every state that two tiny pools can reach (three events with one link, and two with two), as is that two undisturbed cycles free all the garbage.
- Every object is on the ring exactly once, in the stretch that the census says. The ring is compared with four plain lists, and walked in each of those states.
- Scanning in batches gives the same answers as scanning one event at a time. Each `collect` and census is compared with a plain collector's, on generated graphs and a live-coding session, and test/live_coding.sh pins the answers at full size.
- A stale handle still finds nothing after the stamps' colors have repeated or their counts have filled up. The stamps are compared with plain numbers.
- The rule for choosing a size, on generated queues and in the benchmarks.

Indexes and counts are checked at run time, so a bug in the ring would panic and not read outside the pool.
