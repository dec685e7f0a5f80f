// The terms that the pool's claims are written in. None is compiled, and a host's own claims can
// use those that are `pub`.

part of treadmill

// These are about events and their handles.

// Whether a handle finds nothing in both pools, or else the same value and the same links.
pub spec fn Treadmill.has_same_event(
  self,
  other: Treadmill<T, link_count>,
  handle: Handle,
) -> Bool {
  @has(handle) == other.has(handle)
    and identical(@get(handle), other.get(handle))
    and (not @has(handle)
      or every slot in 0..link_count { @link(handle, slot) == other.link(handle, slot) })
}

// Whether an event's handle has never been returned before, and every other event and every root is
// as it was.
spec fn Treadmill.only_adds(self, before: Treadmill<T, link_count>, event: Handle) -> Bool {
  event.index < @values.size
    and not before.has_issued(event)
    and @ring.stamps.generations
      == before.ring.stamps.generations.with_item_at(event.index, event.generation)
    and (every other: Handle { other == event or @has_same_event(before, other) })
    and @root_count() == before.root_count()
    and every slot in 0..@root_count() { @root(slot) == before.root(slot) }
}

// Whether some events are all in the pool, and no root or other event refers to any of them.
pub spec fn Treadmill.is_cut_off(self, events: [Handle]) -> Bool {
  (every event in events { @has(event) })
    and (every slot in 0..@root_count() {
      @root(slot) is not some(target) or not events.has(target)
    })
    and every other: Handle {
      not @has(other) or events.has(other) or every slot in 0..link_count {
        (@link(other, slot) catch _ { never }) is not some(target) or not events.has(target)
      }
    }
}

// Whether a handle's object has reached its generation, so that it can't be a later event's.
internal spec fn Treadmill.has_issued(self, handle: Handle) -> Bool {
  handle.index < @values.size and handle.generation <= @ring.stamps.generations[handle.index]
}

// The last cycle that an event is sure to be in the pool for. If it's gone, that's already ended.
internal spec fn Treadmill.last_safe_cycle(self, handle: Handle) -> Int {
  if not @has(handle) { return @completed_cycles() - 1 }
  @completed_cycles() + Int(@ring.stamps.colors.get(handle.index) == :visited)
}

// These are about watches and notices.

pub spec fn Treadmill.is_watched(self, event: Handle) -> Bool {
  @has(event) and @watches.has(event.index)
}

// What `take_notice` would return, in order.
pub spec fn Treadmill.ready_notices(self) -> List<Notice<T>> { @notices.items }

// How many times the host has yet to be given a notice, whether or not it's ready.
pub spec fn Treadmill.times_due(self, notice: Notice<T>) -> Int {
  @times_ready(notice) + Int(@is_pending(notice))
}

internal spec fn Treadmill.times_ready(self, notice: Notice<T>) -> Int {
  @ready_notices().count(ready => identical(ready, notice))
}

// Whether a notice is due, but is still a watch on a free object.
spec fn Treadmill.is_pending(self, notice: Notice<T>) -> Bool {
  index = notice.handle.index
  @watches.has(index)
    and @ring.stamps.colors[index] == :free
    and @ring.stamps.generations[index] == notice.handle.generation
    and identical(@values[index], notice.value)
}

// Whether a notice's event was watched and held its value, and has now been reclaimed.
internal spec fn Treadmill.fell_due(
  self,
  before: Treadmill<T, link_count>,
  notice: Notice<T>,
) -> Bool {
  before.is_watched(notice.handle)
    and identical(before.get(notice.handle), some(notice.value))
    and not @has(notice.handle)
}

// Whether the same events are watched and the same notices are due, though more may be ready.
spec fn Treadmill.has_same_watches(self, before: Treadmill<T, link_count>) -> Bool {
  @room_left() == before.room_left()
    and (every event: Handle { @is_watched(event) == before.is_watched(event) })
    and (every notice: Notice<T> { @times_due(notice) == before.times_due(notice) })
    and is_prefix(before.ready_notices(), @ready_notices())
}

spec fn Treadmill.differs_only_in_watch(
  self,
  before: Treadmill<T, link_count>,
  event: Handle,
) -> Bool {
  @as_plain() == before.as_plain()
    and (every other: Handle { @has_same_event(before, other) })
    and identical(@ready_notices(), before.ready_notices())
    and (every other: Handle {
      other == event or @is_watched(other) == before.is_watched(other)
    })
    and every notice: Notice<T> { @times_due(notice) == before.times_due(notice) }
}

internal spec fn is_prefix<T: Exact>(start: [T], whole: [T]) -> Bool {
  start.size <= whole.size and identical(whole[..start.size], start)
}

// These count a cycle's work, and the pool's events.

internal spec fn Treadmill.watches_to_check(self) -> Int { @watches.unchecked }

// After those, the cycle can't take more steps than this, even if every unvisited event is found.
internal spec fn Treadmill.most_steps_left(self) -> Int {
  @root_count() - @roots_scanned + @census().unvisited + @census().waiting + 1
}

spec fn Treadmill.scanned_so_far(self) -> Int { @roots_scanned + @census().scanned }

spec fn Treadmill.census_total(self) -> Int {
  census = @census()
  census.free + census.unvisited + census.waiting + census.scanned
}

// These tie the pool to the plain collector in plain.stet.

internal spec fn Treadmill.as_plain(self) -> Collector {
  Collector {
    marks: @ring.marks(),
    roots: @roots,
    links: @link_lists,
    roots_scanned: @roots_scanned,
    cycles: @ring.stamps.cycle,
  }
}

spec fn are_link_lists<n>(lists: [List<u32>], links: [u32]) -> Bool {
  links.size == lists.size * n and every index, list in lists {
    list.size == n and every slot, target in list { target == links[index * n + slot] }
  }
}

spec fn no_links(count: Int) -> List<u32> { range_list(0, count).map(_ => no_object) }

spec fn object_of(target: Handle?) -> u32 { target?.index else no_object }
