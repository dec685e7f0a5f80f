// An incremental garbage collector for a synthesiser's note events: a Baker treadmill over a fixed
// pool. Events may refer to one another, even in loops, and are kept while a root leads to them.
//
// The collector only runs inside `collect`. Between calls, an insertion barrier (Dijkstra's) keeps
// one rule true: nothing that the collector has already scanned refers to an unvisited event. So
// when no root is left to scan and no event is waiting, all that's still unvisited is garbage.
//
// This file has the types and the public calls. The steps that `collect` takes are in
// pool/scanning.stet and pool/watch_checks.stet, and the claims' terms are in pool/terms.stet.

pub module

part pool/scanning, pool/watch_checks, pool/terms, proofs/garbage

import ./plain {
  Collector, Marks, are_in_use, is_in_use, shade_all_visits, shading_frees_nothing, targets_of,
}
import ./queue { Queue }
import ./resident { resident_list }
import ./ring { Ring, no_object }
import ./stamps { is_generation }
import ./watches { Watches }

pub type Capacity = ring.Capacity
pub type Census = ring.Census

// Refers to an event, but doesn't keep it alive. Once the event is reclaimed, its handle never
// finds anything again. Nothing ties a handle to one pool, so use it only with its own.
pub type Handle { index: u32, generation: Int } where index != no_object
  claim is_generation(@generation)

// Without this, another package couldn't tell whether a link leads to a given event.
Handle is Equal

// A pool of events, each of which holds a T and has link_count links to other events.
// It's unique because a duplicate would give the same notices and handles again.
pub unique type Treadmill<T: Plain, link_count> {
  ring: Ring,
  values: List<T>,
  // A link or a root is a bare index, since the event that it leads to can't be reclaimed. An empty
  // one holds `no_object`. Links are kept apart from the values, which the collector then never
  // brings into the cache.
  links: List<u32>,
  roots: List<u32>,
  roots_scanned: Size = 0,
  // These are scratch space for a batch of waiting events, and for those that they lead to.
  batch: List<u32>,
  targets: List<u32>,
  // A watch stays on its object until it's cancelled, or becomes a notice that's ready to be taken.
  watches: Watches,
  notices: Queue<Notice<T>>,
  // The links again, with a list for each object.
  link_lists: ProofOnly<List<List<u32>>>,
} where values.size == ring.stamps.size(), links.size == values.size * link_count
  claim @targets.size == @batch.size * link_count
  claim @link_lists.size == @values.size, are_link_lists<link_count>(@link_lists, @links)
  claim @as_plain().is_sound()
  // Each watch has room for its notice.
  claim @watches.count + @notices.count <= @notices.capacity()
  claim @watches.size() == if @notices.capacity() > 0 { @values.size } else { 0 }
  // A watch that's been checked is on an event that's still there.
  claim not @watches.has(no_object)
  claim every index: u32 {
    if @watches.has(index) {
      @watches.is_unchecked(index) or is_in_use(@ring.stamps.colors, index)
    }
  }
  // Once a handle's event has been reclaimed, no call makes the handle find anything again.
  claim every pub method except [get] {
    every handle: Handle {
      if (old self).has_issued(handle) {
        @has_issued(handle) and ((old self).has(handle) or not @has(handle))
      }
    }
  }
  // The census always adds up to the capacity, and the room for watches is fixed.
  claim every pub method except [get] { @census_total() == (old self).census_total() }
  claim every pub method except [get] { @notices.capacity() == (old @notices).capacity() }
  // No other call starts or ends a watch, or changes which notices are due.
  claim every pub method except [get, collect, watch, cancel_watch, take_notice] {
    @has_same_watches(old self)
  }
  // The host's edits never make a cycle longer, and never complete one.
  claim every pub method except [get, collect] {
    @most_steps_left() == (old self).most_steps_left()
      and @watches_to_check() <= (old self).watches_to_check()
      and @completed_cycles() == (old self).completed_cycles()
  }

// What one call of `collect` did. Events are only freed by the call that completes a cycle.
pub data Progress { steps: Size, completed_cycle: Bool, freed: Size }

// Every event in the pool is in use, or is garbage that hasn't been collected yet.
pub data PoolDry {}

PoolDry is Shown {
  fn text(self) -> Text { "the pool has no free events" }
}

// A handle's event has been reclaimed.
pub data Reclaimed { handle: Handle }

Reclaimed is Shown {
  fn text(self) -> Text { "the event has been reclaimed" }
}

// All of the pool's room for watches is taken up, by watches or by their untaken notices.
pub data NoRoom {}

NoRoom is Shown {
  fn text(self) -> Text { "the pool has no room for another watch" }
}

// A watched event has been reclaimed. This has its handle, now stale, and the value it last held.
pub data Notice<T: Plain> { handle: Handle, value: T }

// Makes a pool of free events and empty roots. This is the only call that uses the heap. The blank
// value fills the memory of events that haven't been used yet, and is never returned.
// `watch_room` is how many watches and untaken notices it can hold between them.
pub fn Treadmill.new(
  capacity: Capacity,
  root_count: Size,
  blank: T,
  watch_room: Size = 0,
) -> Treadmill<T, link_count> {
  claim result.census() == Census { free: capacity, unvisited: 0, waiting: 0, scanned: 0 }
  claim result.root_count() == root_count, result.completed_cycles() == 0
  claim every slot in 0..root_count { result.root(slot) is none }
  claim every handle: Handle { not result.has(handle) }
  claim result.room_left() == watch_room, result.notices.capacity() == watch_room
  claim every notice: Notice<T> { result.times_due(notice) == 0 }

  batch_size = min(capacity, max_targets / max(link_count, 1))
  blank_notice = Notice { handle: Handle { index: 1, generation: 0 }, value: blank }

  Treadmill {
    ring: Ring.new(capacity),
    values: resident_list(capacity + 2, blank),
    links: resident_list((capacity + 2) * link_count, no_object),
    roots: resident_list(root_count, no_object),
    batch: resident_list(batch_size, no_object),
    targets: resident_list(batch_size * link_count, no_object),
    watches: Watches.new(if watch_room > 0 { capacity + 2 } else { 0 }),
    notices: Queue<Notice<T>>.new(watch_room, blank_notice),
    link_lists: proof_only(range_list(0, capacity + 2).map(_ => no_links(link_count))),
  }
}

// Makes an event with no links. It never starts a collection, even if the pool is dry.
//
// The event outlives the current cycle, but link it from a root before the next `collect` to be
// sure of keeping it.
pub inline fn Treadmill.allocate(edit self, value: T) -> Handle fails PoolDry {
  claim fails == ((old self).census().free == 0)
  claim if fails { identical(self, old self) }
  claim if succeeds { identical(@get(result), some(value)) }
  claim if succeeds {
    every slot in 0..link_count { @link(result, slot) is none }
  }

  claim if succeeds { @census().free == (old self).census().free - 1 }

  // No event was using its object, and every other event and root stays as it was.
  claim if succeeds {
    every other: Handle { other.index != result.index or not (old self).has(other) }
  }

  claim if succeeds { @only_adds(old self, result) }
  claim if succeeds {
    @as_plain() == (old self).as_plain().with_object(result.index, no_links(link_count))
  }

  if @watches.unchecked > 0 { @check_next_free() }

  spec before = @as_plain()
  index = @ring.acquire() else fail PoolDry {}
  proof before.new_object_is_sound(index, no_links(link_count))
  @values[index] = value
  for slot in 0..link_count {
    // The links matched their lists before this loop, and it only clears the new event's.
    invariant are_link_lists<link_count>(old @link_lists, old @links)
    invariant every place in 0..@links.size {
      @links[place]
        == if 0 <= place - Int(index) * link_count < slot { no_object } else { (old @links)[place] }
    }

    @links[place_of<link_count>(index, slot)] = no_object
  }

  @link_lists = proof_only(@link_lists.with_item_at(index, no_links(link_count)))
  Handle { index, generation: @ring.stamps.generation(index) }
}

// Makes an unwatched event with another's value and links. That allocates one event, and counts as
// storing those that the original links to.
pub fn Treadmill.copy(edit self, original: Handle) -> Handle fails Reclaimed | PoolDry {
  claim if not (old self).has(original) {
    fails Reclaimed
  } else if (old self).census().free == 0 {
    fails PoolDry
  } else {
    succeeds and @census().free == (old self).census().free - 1
  }

  claim if fails { identical(self, old self) }
  claim if succeeds {
    identical(@get(result), (old self).get(original)) and not @is_watched(result)
  }

  claim if succeeds {
    every slot in 0..link_count { @link(result, slot) == (old self).link(original, slot) }
  }

  // Every other event and root stays as it was, and the type's claims say the same of the watches.
  claim if succeeds { @only_adds(old self, result) }
  claim if succeeds {
    @as_plain() == (old self).as_plain().with_copy(result.index, original.index)
  }

  value = @get(original) else fail Reclaimed { handle: original }
  event = @allocate(value)
  spec bare = self
  spec links = @link_lists[original.index]

  // This cycle won't scan a new event, so its links have to go through the barrier.
  for slot in 0..link_count {
    invariant @ring.marks() == bare.ring.marks().shade_all(links[..slot])
    invariant @link_lists
      == bare.link_lists.with_item_at(event.index, links[..slot] + no_links(link_count - slot))

    target = @link(original, slot)
    spec marks = @ring.marks()

    // Without these steps the proof takes a long search, which each importer would have to repeat.
    proof {
      shade_all_visits(bare.ring.marks(), links[..slot])
      prove marks.colors[event.index] == :visited
      prove object_of(target) == links[slot]
    }

    @set_link(event, slot, target)
    prove @ring.marks() == marks.shade(links[slot])
  }

  event
}

// Whether a handle's event is still in the pool. Garbage is, until it's collected.
pub inline fn Treadmill.has(self, handle: Handle) -> Bool {
  @ring.stamps.has(handle.index, handle.generation)
}

// Returns an event's value itself, so "if edit pool.get(handle) is some(note)" changes it in place.
pub inline fn Treadmill.get(self, handle: Handle) -> edit T? {
  if @has(handle) { @values[handle.index] } else { none }
}

pub fn Treadmill.root_count(self) -> Size { @roots.size }

// Returns the event that a root holds.
pub inline fn Treadmill.root(self, slot: Size) -> Handle? {
  require slot < @root_count()
  claim if result is some(target) { @has(target) }

  @handle_of(@roots[slot])
}

// Makes a root hold an event, or with none, lets go of the one that it held.
pub inline fn Treadmill.set_root(edit self, slot: Size, target: Handle?) fails Reclaimed {
  require slot < @root_count()
  claim fails == (target is some(handle) and not (old self).has(handle))
  claim if succeeds { @root(slot) == target } else { identical(self, old self) }
  claim @census().free == (old self).census().free

  // Every event and every other root stays as it was.
  claim every handle: Handle { @has_same_event(old self, handle) }
  claim every other in 0..@root_count() { other == slot or @root(other) == (old self).root(other) }
  claim if succeeds {
    @as_plain() == (old self).as_plain().with_root(slot, object_of(target))
  }

  index = @index_of(target)
  proof @as_plain().new_root_is_sound(slot, index)
  if @ring.stamps.is_unvisited(index) and slot < @roots_scanned { barrier(edit @ring, index) }

  @roots[slot] = index
}

// Returns the event that one of an event's links leads to.
pub inline fn Treadmill.link(self, source: Handle, slot: Size) -> Handle? fails Reclaimed {
  require slot < link_count
  claim fails == not @has(source)
  claim if succeeds and result is some(target) { @has(target) }

  @handle_of(@links[place_of<link_count>(@index_of(source), slot)])
}

// Points one of an event's links at an event, or with none, clears it.
pub inline fn Treadmill.set_link(edit self, source: Handle, slot: Size, target: Handle?)
    fails Reclaimed {
  require slot < link_count
  claim fails
    == (not (old self).has(source) or (target is some(handle) and not (old self).has(handle)))
  claim if succeeds { @link(source, slot) == target } else { identical(self, old self) }
  claim @census().free == (old self).census().free

  // Every value, every root and every other link stays as it was.
  claim every other: Handle { other == source or @has_same_event(old self, other) }
  claim if succeeds {
    identical(@get(source), (old self).get(source)) and every other in 0..link_count {
      other == slot or @link(source, other) == (old self).link(source, other)
    }
  }

  claim every other in 0..@root_count() { @root(other) == (old self).root(other) }
  claim if succeeds {
    @as_plain() == (old self).as_plain().with_link(source.index, slot, object_of(target))
  }

  from = @index_of(source)
  to = @index_of(target)
  proof @as_plain().new_link_is_sound(from, slot, to)
  if @ring.stamps.is_ahead_of(from, to) { barrier(edit @ring, to) }

  @links[place_of<link_count>(from, slot)] = to
  @link_lists = proof_only(@link_lists.with_item_at(from, @link_lists[from].with_item_at(slot, to)))
}

// Asks for a notice once an event is reclaimed, unless it's watched already. That doesn't keep it.
pub fn Treadmill.watch(edit self, event: Handle) fails Reclaimed | NoRoom {
  spec needs_room = not (old self).is_watched(event)
  claim if not (old self).has(event) {
    fails Reclaimed
  } else if needs_room and (old self).room_left() == 0 {
    fails NoRoom
  } else {
    succeeds and @is_watched(event) and @room_left() == (old self).room_left() - Int(needs_room)
  }

  claim if fails or not needs_room { identical(self, old self) }
  claim @differs_only_in_watch(old self, event)

  index = @index_of(event)
  if @watches.has(index) { return }
  if @room_left() == 0 { fail NoRoom {} }

  @watches.add(index)
}

// Ends an event's watch, if it has one. Once it's reclaimed that's too late, and the notice is due.
pub fn Treadmill.cancel_watch(edit self, event: Handle) fails Reclaimed {
  claim fails == not (old self).has(event)
  claim if (old self).is_watched(event) {
    not @is_watched(event) and @room_left() == (old self).room_left() + 1
  } else {
    identical(self, old self)
  }

  claim @differs_only_in_watch(old self, event)

  index = @index_of(event)
  if @watches.has(index) { @watches.remove(index) }
}

// Returns the next notice, or none if none is ready. One is ready by the end of the cycle after the
// one that reclaimed its event, and those from earlier cycles come first.
pub fn Treadmill.take_notice(edit self) -> Notice<T>? {
  claim identical(result, (old self).ready_notices().first())
  claim if result is none {
    identical(self, old self)
  } else {
    identical(@ready_notices(), (old self).ready_notices()[1..])
      and @room_left() == (old self).room_left() + 1
  }

  claim every notice: Notice<T> {
    @times_due(notice) == (old self).times_due(notice) - Int(identical(result, some(notice)))
  }

  // Every event and root stays as it was.
  claim @as_plain() == (old self).as_plain()
  claim every handle: Handle { @has_same_event(old self, handle) }

  @notices.pop()
}

// How many more events can be watched. A watch takes up room until it's cancelled or its notice is
// taken.
pub fn Treadmill.room_left(self) -> Size { @notices.capacity() - @notices.count - @watches.count }

// Does at most `dose` steps of work. A step checks one watch, scans one root, scans one event's
// links, or completes the cycle, and takes the same time however large the pool is. The call ends
// early if it completes the cycle, so that a large dose isn't spent on the same events again.
pub fn Treadmill.collect(edit self, dose: Size) -> Progress {
  claim identical(@values, old @values) and @links == old @links and @roots == old @roots
  claim @completed_cycles() == (old self).completed_cycles() + Int(result.completed_cycle)
  claim @ring.stamps.generations == old @ring.stamps.generations
  claim result.steps <= dose, dose > 0 or identical(self, old self)
  claim @census().free == (old self).census().free + result.freed

  // Each root gives the same handle as before, and so does each link of an event that's still here.
  // Those always find their events, so nothing reachable has gone. Only a cycle's end frees any.
  claim every slot in 0..@root_count() { @root(slot) == (old self).root(slot) }
  claim every handle: Handle {
    @has_same_event(old self, handle) or (result.completed_cycle and not @has(handle))
  }

  // Checking a watch takes a step of the dose, and a cycle checks each one only once.
  spec checks = min(dose, (old self).watches_to_check())
  claim result.completed_cycle or @watches_to_check() == (old self).watches_to_check() - checks
  claim @watches_to_check() <= @notices.capacity()

  claim @room_left() == (old self).room_left()

  // A notice falls due when its event is reclaimed, and is ready by the end of the next cycle.
  claim every handle: Handle {
    @is_watched(handle) == ((old self).is_watched(handle) and @has(handle))
  }

  claim every notice: Notice<T> {
    @times_due(notice) == (old self).times_due(notice) + Int(@fell_due(old self, notice))
  }

  claim is_prefix((old self).ready_notices(), @ready_notices())
  claim if result.completed_cycle {
    every notice: Notice<T> { @times_ready(notice) == (old self).times_due(notice) }
  }

  // However it batches them, its other steps are exactly the plain collector's.
  claim @as_plain() == (old self).as_plain().after(result.steps - checks)
  claim if result.completed_cycle {
    result.steps > checks
      and (old self).as_plain().after(result.steps - checks - 1).cycles
        == (old self).completed_cycles()
  } else {
    result.steps == dose and result.freed == 0
  }

  // Until the cycle ends, each of those scans exactly one root or event.
  claim result.completed_cycle or @scanned_so_far() == (old self).scanned_so_far() + dose - checks

  spec start = @as_plain()
  prove every steps in 0..dose + 1 { start.only_frees(start.after(steps)) } by {
    start.steps_only_free(steps)
  }

  var left = dose
  if @watches.unchecked > 0 { left -= @check_watches(dose) }
  while left > 0 {
    invariant left <= dose - checks, @as_plain() == start.after(dose - checks - left)
    invariant @scanned_so_far() == (old self).scanned_so_far() + dose - checks - left
    invariant @census().free == (old self).census().free

    spec done = dose - checks - left
    if @roots_scanned < @roots.size {
      left -= @scan_roots(min(left, @roots.size - @roots_scanned))
    } else if @ring.waiting > 0 {
      left -= @scan_events(min(left, @ring.waiting))
    } else {
      return Progress { steps: dose - left + 1, completed_cycle: true, freed: @complete_cycle() }
    }

    proof start.steps_add_up(done, dose - checks - left - done)
  }

  Progress { steps: dose, completed_cycle: false, freed: 0 }
}

// How many events are in each stretch of the ring.
pub fn Treadmill.census(self) -> Census { @ring.census() }

pub fn Treadmill.completed_cycles(self) -> Int { @ring.stamps.cycle }

// The rest are the calls' private helpers.

// Shades an unvisited event that's being stored where the collector has already looked. That's
// rare, and a `simd` function is never inlined, which keeps this code out of the host's loops.
simd fn barrier(edit ring: Ring, index: u32) {
  proved require is_in_use(ring.stamps.colors, index)
  claim ring.marks() == (old ring).marks().shade(index)

  ring.shade(index)
}

// Where one of an event's links is in `links`.
inline fn place_of<n>(index: u32, slot: Size) -> Int { Int(index) * n + slot }

inline fn Treadmill.index_of(self, target: Handle?) -> u32 fails Reclaimed {
  handle = target else return no_object
  if not @has(handle) { fail Reclaimed { handle } }
  handle.index
}

inline fn Treadmill.handle_of(self, index: u32) -> Handle? {
  proved require is_in_use(@ring.stamps.colors, index)

  if index == no_object { return none }
  if index >= @ring.stamps.size() { panic("a root or a link leads outside the pool") }

  Handle { index, generation: @ring.stamps.generation(index) }
}
