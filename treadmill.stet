// An incremental garbage collector for a synthesiser's note events: a Baker treadmill over a fixed
// pool. Events may refer to one another, even in loops, and are kept while a root leads to them.
//
// The collector only runs inside `collect`. Between calls, an insertion barrier (Dijkstra's) keeps
// one rule true: nothing that the collector has already scanned refers to an unvisited event. So
// when no root is left to scan and no event is waiting, all that's still unvisited is garbage.

pub module

import hint
import ./ring { Ring, no_object }
import ./stamps { Stamps }

pub type Capacity = ring.Capacity
pub type Census = ring.Census

// Refers to an event, but doesn't keep it alive. Once the event is reclaimed, its handle never
// finds anything again. Nothing ties a handle to one pool, so use it only with its own.
pub type Handle { index: u32, generation: Int } where index != no_event

// A root or a link is a bare index, since the event that it leads to can't be reclaimed.
const no_event = no_object

type Event<T: Plain, link_count> { links: [u32; link_count], value: T }

// A pool of events, each of which holds a T and has link_count links to other events.
pub type Treadmill<T: Plain, link_count> {
  ring: Ring,
  events: List<Event<T, link_count>>,
  roots: List<u32>,
  roots_scanned: Size = 0,
  // These are scratch space for a batch of waiting events, and for those that they lead to.
  batch: List<u32>,
  found: List<u32>,
} where events.size == ring.stamps.size()

// Fewer roots or events than this are scanned one at a time.
const min_batch = 8

// A batch's scratch space should stay in the processor's nearest cache.
const max_batch = 1024

// What one call of `collect` did. Events are only freed by the call that completes a cycle.
pub data Progress { steps: Size, completed_cycle: Bool, freed: Size }

// Every event in the pool is in use, or is garbage that hasn't been collected yet.
pub data PoolDry {}

PoolDry is Shown {
  fn text(self) -> Text { "the pool has no free events" }
}

// A handle's event has been reclaimed.
pub data Reclaimed { handle: Handle }

Reclaimed is Shown {
  fn text(self) -> Text { "the event has been reclaimed" }
}

// Makes a pool of free events and empty roots. This is the only call that uses the heap. The blank
// value fills the memory of events that haven't been used yet, and is never returned.
pub fn Treadmill.new(capacity: Capacity, root_count: Size, blank: T) -> Treadmill<T, link_count> {
  unused = Event { links: [no_event; link_count], value: blank }
  batch_size = min(capacity, max_batch)
  Treadmill {
    ring: Ring.new(capacity),
    events: List.filled_by(capacity + 2, _ => unused),
    roots: List.filled_by(root_count, _ => no_event),
    batch: List.filled(batch_size, no_event),
    found: List.filled(batch_size * link_count, no_event),
  }
}

// Makes an event with no links. It never starts a collection, even if the pool is dry.
//
// The event outlives the current cycle, but link it from a root before the next `collect` to be
// sure of keeping it.
pub fn Treadmill.allocate(edit self, value: T) -> Handle fails PoolDry {
  tested claim fails == ((old self).census().free == 0)
  tested claim if fails { identical(self, old self) }
  tested claim if succeeds { identical(@get(result), some(value)) }

  index = @ring.acquire() else fail PoolDry {}
  @events[index] = Event { links: [no_event; link_count], value }
  Handle { index, generation: @ring.stamps.generation(index) }
}

// Whether a handle's event is still in the pool. Garbage is, until it's collected.
pub fn Treadmill.has(self, handle: Handle) -> Bool {
  @ring.stamps.has(handle.index, handle.generation)
}

// Returns an event's value itself, so "if edit pool.get(handle) is some(note)" changes it in place.
pub fn Treadmill.get(self, handle: Handle) -> edit T? {
  if @has(handle) { @events[handle.index].value } else { none }
}

// Returns the event that a root holds.
pub fn Treadmill.root(self, slot: Size) -> Handle? {
  require slot < @root_count()

  @handle_of(@roots[slot])
}

// Makes a root hold an event, or with none, lets go of the one that it held.
pub fn Treadmill.set_root(edit self, slot: Size, target: Handle?) fails Reclaimed {
  require slot < @root_count()
  tested claim fails == (target is some(handle) and not (old self).has(handle))
  tested claim if succeeds { @root(slot) == target } else { identical(self, old self) }

  index = @index_of(target)
  if slot < @roots_scanned { @ring.shade(index) }  // This is the barrier.
  @roots[slot] = index
}

// Returns the event that one of an event's links leads to.
pub fn Treadmill.link(self, source: Handle, slot: Size) -> Handle? fails Reclaimed {
  require slot < link_count

  @handle_of(@events[@index_of(source)].links[slot])
}

// Points one of an event's links at an event, or with none, clears it.
pub fn Treadmill.set_link(edit self, source: Handle, slot: Size, target: Handle?) fails Reclaimed {
  require slot < link_count
  tested claim fails
    == (not (old self).has(source) or (target is some(handle) and not (old self).has(handle)))
  tested claim if succeeds { @link(source, slot) == target } else { identical(self, old self) }

  from = @index_of(source)
  to = @index_of(target)
  if not @ring.stamps.is_unvisited(from) { @ring.shade(to) }  // This is the barrier.
  @events[from].links[slot] = to
}

// Does at most `dose` steps of work. A step scans one root, scans one event's links, or completes
// the cycle, and takes the same time however large the pool is. The call ends early if it completes
// the cycle, so that a large dose isn't spent on scanning the same events again.
pub fn Treadmill.collect(edit self, dose: Size) -> Progress {
  tested claim identical(@events, old @events) and @roots == old @roots
  tested claim @completed_cycles() == (old self).completed_cycles() + Int(result.completed_cycle)
  tested claim result.steps <= dose

  // Until the cycle ends, each step of the dose scans exactly one root or event.
  tested claim result.completed_cycle or @scanned_so_far() == (old self).scanned_so_far() + dose

  var left = dose
  while left > 0 and @roots_scanned < @roots.size {
    count = min(left, @roots.size - @roots_scanned)
    if count >= min_batch {
      @ring.shade_all(@roots[@roots_scanned..@roots_scanned + count])
      @roots_scanned += count
      left -= count
    } else {
      @ring.shade(@roots[@roots_scanned])
      @roots_scanned += 1
      left -= 1
    }
  }

  while left > 0 {
    count = min(min(left, @ring.waiting), @batch.size)
    if count >= min_batch {
      @scan_batch(count)
      left -= count
    } else if @ring.next_to_scan() is some(index) {
      for target in @events[index].links { @ring.shade(target) }
      left -= 1
    } else {
      @roots_scanned = 0
      return Progress { steps: dose - left + 1, completed_cycle: true, freed: @ring.flip() }
    }
  }

  Progress { steps: dose, completed_cycle: false, freed: 0 }
}

// Does the same as scanning that many events one at a time. But nothing here branches on a color or
// waits for the read before it, so many cache misses overlap.
fn Treadmill.scan_batch(edit self, count: Size) {
  hint.no_inline()

  @ring.next_batch(edit @batch[..count])
  kept = find_unvisited(@batch[..count], @events, @ring.stamps, edit @found)
  @ring.shade_all(@found[..kept])
}

fn find_unvisited<T: Plain, n>(
  batch: [u32],
  events: [Event<T, n>],
  stamps: Stamps,
  edit found: [u32],
) -> Size {
  var kept = 0
  for at, index in batch {
    if batch.get(at + 32) is some(later) { events.prefetch(later) }
    for target in events[index].links {
      found[kept] = target
      kept += Int(stamps.is_unvisited(target))
    }
  }

  kept
}

pub fn Treadmill.root_count(self) -> Size { @roots.size }

// How many events are in each stretch of the ring.
pub fn Treadmill.census(self) -> Census { @ring.census() }

pub fn Treadmill.completed_cycles(self) -> Int { @ring.stamps.cycle }

spec fn Treadmill.scanned_so_far(self) -> Int { @roots_scanned + @census().scanned }

fn Treadmill.index_of(self, target: Handle?) -> u32 fails Reclaimed {
  handle = target else return no_event
  if not @has(handle) { fail Reclaimed { handle } }
  handle.index
}

fn Treadmill.handle_of(self, index: u32) -> Handle? {
  if index == no_event {
    none
  } else {
    Handle { index, generation: @ring.stamps.generation(index) }
  }
}
