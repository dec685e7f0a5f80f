// This file is only here for its proofs, and the package's users can't import it. The pool is
// generic, so its claims are proved for the type that's named here.
import ./stamps
import ./treadmill { Capacity, Handle, Notice, Treadmill, is_prefix }

const link_count = 2

type Pool = Treadmill<Int, link_count>

// Most of the rules hold for any list of actions, so first comes what one action does.

// All that a host can do to a pool.
pub type Action =
  | allocate(Int)
  | copy(Handle)
  | retune(Handle, Int)
  | set_root(Size, Handle?)
  | set_link(Handle, Size, Handle?)
  | collect(Size)
  | watch(Handle)
  | cancel_watch(Handle)
  | take_notice

// The host carries on if an action is refused, and leaves out one whose slot doesn't exist.
fn act(edit pool: Pool, action: Action) {
  claim pool.keeps_doomed(old pool, stored_by(old pool, action))
  claim pool.completed_cycles() >= (old pool).completed_cycles()
  spec checks = min(dose_of(action), (old pool).watches_to_check())
  claim pool.completed_cycles() > (old pool).completed_cycles()
    or (pool.watches_to_check() <= (old pool).watches_to_check() - checks
      and pool.most_steps_left() == (old pool).most_steps_left() - (dose_of(action) - checks))
  claim every event: Handle {
    pool.last_safe_cycle(event) >= (old pool).last_safe_cycle(event)
  }

  claim keeps_notices(old pool, action, pool)
  claim never panics except [stamps.counted]

  spec before = pool
  match action {
    :allocate(value) => {
      _event = pool.allocate(value) catch _ { return }
      proof pool.doomed_after_allocate(before, _event)
    }
    :copy(original) => {
      _event = pool.copy(original) catch _ { return }
      proof pool.doomed_after_copy(before, original, _event, stored_by(before, action))
    }
    :retune(handle, value) => if edit pool.get(handle) is some(held) { held = value }
    :set_root(slot, target) => if slot < pool.root_count() {
      pool.set_root(slot, target) catch _ { return }

      // Only the group that has the target can be saved by this.
      proof pool.doomed_after_set_root(before, slot, target)
    }
    :set_link(source, slot, target) => if slot < link_count {
      pool.set_link(source, slot, target) catch _ { return }
      proof pool.doomed_after_set_link(before, source, slot, target)
    }
    :collect(dose) => {
      _progress = pool.collect(dose)
      proof pool.doomed_after_collect(before, _progress.steps - checks)
      proof before.as_plain().visited_objects_last(_progress.steps - checks)
    }
    :watch(event) => pool.watch(event) catch _ { return }
    :cancel_watch(event) => pool.cancel_watch(event) catch _ { return }
    :take_notice => _ = pool.take_notice()
  }
}

// What an action would store in roots or links. A copy stores its original's links.
fn stored_by(pool: Pool, action: Action) -> [Handle?; link_count] {
  match action {
    :set_root(_, target) | :set_link(_, _, target) => [target, none]
    :copy(original) => ([pool.link(original, 0), pool.link(original, 1)]) catch _ { [none, none] }
    else => [none, none]
  }
}

spec fn dose_of(action: Action) -> Int {
  if action is :collect(dose) { dose } else { 0 }
}

// What an action does to the watches and the notices.
spec fn keeps_notices(before: Pool, action: Action, pool: Pool) -> Bool {
  opaque

  taken = taken_by(before, action)
  (every event: Handle {
    pool.is_watched(event)
      == (pool.has(event) and is_watched_after(before, action, event, before.is_watched(event)))
  })
    and is_prefix(before.ready_notices()[Int(taken is not none)..], pool.ready_notices())
    and every notice: Notice<Int> {
      pool.times_due(notice)
          == before.times_due(notice) + Int(pool.fell_due(before, notice)) - Int(taken == notice)
        and (pool.completed_cycles() == before.completed_cycles()
          or pool.times_ready(notice) == before.times_due(notice))
        and (pool.completed_cycles() > before.completed_cycles()
          or not pool.fell_due(before, notice))
    }
}

spec fn taken_by(pool: Pool, action: Action) -> Notice<Int>? {
  if action is :take_notice { pool.ready_notices().first() } else { none }
}

spec fn is_watched_after(pool: Pool, action: Action, event: Handle, was_watched: Bool) -> Bool {
  if was_watched {
    action != :cancel_watch(event)
  } else {
    action == :watch(event) and pool.room_left() > 0
  }
}

// These rules are about the events that are kept.

// The event that's reached from a root by following the links in these slots.
pub spec fn reached(pool: Pool, root: Size, path: [Size]) -> Handle? {
  claim if result is some(event) { pool.has(event) }

  last = path.last() else return if root < pool.root_count() { pool.root(root) } else { none }
  source = try reached(pool, root, path[..path.size - 1])
  if last < link_count {
    pool.link(source, last) catch _ { never }
  } else {
    none
  }
}

// Nothing reachable is reclaimed or altered. This starts from any pool, so it doesn't matter what
// the host has done so far in the cycle.
pub fn reachable_events_survive(edit pool: Pool, dose: Size, root: Size, path: [Size]) {
  claim reached(pool, root, path) == reached(old pool, root, path)
  claim if reached(old pool, root, path) is some(event) {
    pool.has(event) and pool.get(event) == (old pool).get(event)
  }

  spec before = pool
  _ = pool.collect(dose)
  proof same_path(before, pool, root, path)
}

proof fn same_path(before: Pool, after: Pool, root: Size, path: [Size]) {
  require after.root_count() == before.root_count()
  require every slot in 0..after.root_count() { after.root(slot) == before.root(slot) }
  require every handle: Handle {
    not after.has(handle) or after.has_same_event(before, handle)
  }

  claim reached(after, root, path) == reached(before, root, path)

  if path.size > 0 { same_path(before, after, root, path[..path.size - 1]) }
}

pub type Origin = allocated(Int) | copy_of(Handle)

// A new event outlives the cycle in which it was made, even if nothing refers to it.
pub fn new_events_outlive_their_cycle(
  edit pool: Pool,
  origin: Origin,
  actions: [Action],
) -> Handle {
  spec next_cycle = (old pool).completed_cycles() + 1
  spec is_stale = origin is :copy_of(original) and not (old pool).has(original)
  claim fails == (is_stale or (old pool).census().free == 0)
  claim if succeeds and pool.completed_cycles() <= next_cycle { pool.has(result) }

  event = match origin {
    :allocated(value) => pool.allocate(value)
    :copy_of(original) => pool.copy(original)
  }

  for action in actions {
    invariant pool.last_safe_cycle(event) >= next_cycle

    act(edit pool, action)
  }

  event
}

// No two events share their memory, so changing one's value in place changes nothing else.
pub fn retuning_changes_one_value(edit pool: Pool, event: Handle, value: Int) {
  claim pool.get(event) == if (old pool).has(event) { some(value) } else { none }
  claim every other: Handle { other == event or pool.has_same_event(old pool, other) }
  claim pool.as_plain() == (old pool).as_plain(), pool.room_left() == (old pool).room_left()

  if edit pool.get(event) is some(held) { held = value }
}

// These are about the events that are freed.

// Garbage is free within two completed cycles, whatever the host does short of storing it again.
pub fn garbage_is_freed(edit pool: Pool, garbage: [Handle], actions: [Action]) {
  proved require pool.is_cut_off(garbage)
  claim if pool.completed_cycles() >= (old pool).completed_cycles() + 2 {
    every event in garbage { not pool.has(event) }
  }

  spec since = pool.completed_cycles()
  proof pool.cut_off_is_doomed(garbage)
  for action in actions {
    invariant pool.has_doomed(garbage, since)

    if stored_by(pool, action).any(target => target is some(event) and garbage.has(event)) {
      continue
    }

    act(edit pool, action)
  }
}

// `garbage_is_freed` applies to all the events that no root leads to, loops included.
pub proof fn unreachable_events_are_cut_off(pool: Pool, garbage: [Handle]) {
  require every event: Handle {
    garbage.has(event) == (pool.has(event) and not is_reachable(pool, event))
  }

  claim pool.is_cut_off(garbage)

  prove every root in 0..pool.root_count() {
    pool.root(root) is not some(event) or is_reachable(pool, event)
  } by {
    route_counts(pool, Route { root, path: [] })
  }

  prove every route: Route {
    if reached(pool, route.root, route.path) is some(source) {
      every slot in 0..link_count {
        pool.link(source, slot) is not some(event) or is_reachable(pool, event)
      }
    }
  } by {
    route_counts(pool, Route { ..route, path: route.path + [0] })
    route_counts(pool, Route { ..route, path: route.path + [1] })
  }
}

spec data Route { root: Size, path: List<Size> }

spec fn is_reachable(pool: Pool, event: Handle) -> Bool {
  any route: Route { reached(pool, route.root, route.path) == event }
}

proof fn route_counts(pool: Pool, route: Route) {
  claim if reached(pool, route.root, route.path) is some(event) { is_reachable(pool, event) }
}

// Cycles do get completed. However the host edits the pool meanwhile, a cycle ends once its
// doses add up to more than the roots, and the watches and events that it had yet to look at.
pub fn cycles_complete(edit pool: Pool, actions: [Action]) {
  spec start = old pool
  spec work = start.watches_to_check()
    + start.root_count()
    + start.census().unvisited
    + start.census().waiting
  claim if actions.sum(dose_of) > work { pool.completed_cycles() > start.completed_cycles() }

  for at, action in actions {
    invariant pool.completed_cycles() >= start.completed_cycles()
    invariant pool.completed_cycles() > start.completed_cycles()
      or pool.watches_to_check() + pool.most_steps_left()
        <= start.watches_to_check() + start.most_steps_left() - actions[..at].sum(dose_of)

    act(edit pool, action)
  }
}

// If a handle once found an event and later doesn't, then it never finds one again.
pub fn stale_handles_stay_stale(
  edit pool: Pool,
  handle: Handle,
  first: [Action],
  then: [Action],
) -> Bool {
  claim result

  if not pool.has(handle) { return true }
  for action in first {
    invariant pool.has_issued(handle)

    act(edit pool, action)
  }

  if pool.has(handle) { return true }
  for action in then {
    invariant pool.has_issued(handle) and not pool.has(handle)

    act(edit pool, action)
  }

  pool.get(handle) is none
}

// These are about notices.

// Each event that's reclaimed while watched gives exactly one notice, on time, and there's no
// other. The host keeps its own record of whether it's owed some notice, from the pool's answers
// alone.
pub fn notices_come_exactly_once(
  capacity: Capacity,
  root_count: Size,
  watch_room: Size,
  actions: [Action],
  notice: Notice<Int>,
) -> Bool {
  claim result

  event = notice.handle
  var pool = Pool.new(capacity, root_count, 0, watch_room)
  var is_watched = false, is_owed = false, owed_since = 0
  for action in actions {
    invariant is_watched == pool.is_watched(event), pool.times_due(notice) == Int(is_owed)
    invariant if is_owed { pool.has_issued(event) and not pool.has(event) }
    invariant if is_owed and pool.completed_cycles() > owed_since { pool.times_ready(notice) == 1 }

    if action is :take_notice {
      taken = pool.take_notice()
      if taken is none and is_owed and pool.completed_cycles() > owed_since { return false }
      if taken == notice {
        if not is_owed { return false }
        is_owed = false
      }

      continue
    }

    last_value = pool.get(event)
    if action == :watch(event) and pool.has(event) and pool.room_left() > 0 { is_watched = true }
    if action == :cancel_watch(event) { is_watched = false }
    spec ready = pool.ready_notices()
    act(edit pool, action)
    proof still_ready(ready, pool.ready_notices(), notice)
    if is_watched and not pool.has(event) {
      is_watched = false
      is_owed = last_value == notice.value
      owed_since = pool.completed_cycles()
    }
  }

  true
}

proof fn still_ready(before: [Notice<Int>], after: [Notice<Int>], notice: Notice<Int>) {
  require is_prefix(before, after)
  claim before.count(ready => identical(ready, notice))
    <= after.count(ready => identical(ready, notice))
}

// A notice that's due is taken before that of any event that's reclaimed later.
pub fn earlier_notices_come_first(
  edit pool: Pool,
  earlier: Notice<Int>,
  later: Notice<Int>,
  actions: [Action],
) -> Bool {
  proved require pool.times_due(earlier) > 0, pool.times_due(later) == 0
  claim result

  for action in actions {
    invariant (pool.times_due(earlier) > 0 and pool.times_due(later) == 0)
      or comes_first(pool.ready_notices(), earlier, later)

    if action is :take_notice {
      taken = pool.take_notice()
      if taken == later { return false }
      if taken == earlier { return true }
    } else {
      act(edit pool, action)
    }
  }

  true
}

spec fn comes_first(notices: [Notice<Int>], earlier: Notice<Int>, later: Notice<Int>) -> Bool {
  notices.find(earlier) is some(at) and not notices[..at + 1].has(later)
}

// These are about what no call does.

// No call panics, with any handle, unless its slot doesn't exist or a count has reached 2^63.
pub fn nothing_panics(
  capacity: Capacity,
  root_count: Size,
  watch_room: Size,
  actions: [Action],
  handle: Handle,
  slot: Size,
) {
  claim never panics except [stamps.counted]

  var pool = Pool.new(capacity, root_count, 0, watch_room)
  for action in actions { act(edit pool, action) }
  _ = (pool.has(handle), pool.get(handle), pool.census(), pool.completed_cycles(), pool.room_left())
  if slot < pool.root_count() { _ = pool.root(slot) }
  if slot < link_count {
    _ = pool.link(handle, slot) catch _ { return }
  }
}

// Makes every call that a host might make on its audio thread.
pub fn audio_block(edit pool: Pool, handle: Handle, slot: Size, dose: Size) {
  claim never allocates
  claim never frees
  claim terminates

  event = pool.allocate(pool.get(handle) else 0)
  _ = pool.copy(handle)
  pool.set_link(event, slot, pool.link(handle, slot))
  pool.set_root(slot, pool.root(slot))
  pool.watch(event)
  pool.cancel_watch(handle)
  _ = pool.collect(dose)
  _ = (pool.take_notice(), pool.room_left())
  _ = (pool.has(event), pool.census(), pool.completed_cycles(), pool.root_count())
}
