// The search of every state of a tiny pool, which needs the pool's private fields. The other tests
// of a whole pool are in test/, and the `pub` helpers here let them look inside one.
import ./queue { are_same_queues }
import ./ring { are_same_rings, checked_stretches }
import ./stamps { has_object }

// Only test code may copy a pool, which tests do to compare its states. This leaves out only the
// scratch space, and what's there for proofs.
pub fn are_same_pools<n>(a: Treadmill<Int, n>, b: Treadmill<Int, n>) -> Bool {
  are_same_rings(a.ring, b.ring)
    and a.watches == b.watches
    and are_same_queues(a.notices, b.notices)
    and (a.values, a.links, a.roots, a.roots_scanned)
      == (b.values, b.links, b.roots, b.roots_scanned)
}

pub fn nearly_fill_stamps(edit pool: Treadmill<Int, 2>) { ring.nearly_fill_stamps(edit pool.ring) }

// This is negative until the stamp of the handle's object is full.
pub fn generation_of(handle: Handle) -> Int { handle.generation }

// A tiny pool has few enough states to visit them all, which covers histories of any length.
// The counts only show that the search didn't stop early.
test "every state of a pool of three events with one link keeps the rules" {
  set_time_limit(120s)
  expect explore(Treadmill<Int, 1>.new(3, 2, 0)) > 10_000
}

test "every state of a pool of two events with two links keeps the rules" {
  set_time_limit(120s)
  expect explore(Treadmill<Int, 2>.new(2, 2, 0)) > 5_000
}

// Tries every action in every state that a host can bring about, and returns the number of states.
fn explore<n>(take start: Treadmill<Int, n>) -> Size {
  var seen = Set.of([shape(start)]), pending: List<Treadmill<Int, n>> = [start]
  while pending.pop() is some(pool) {
    expect_only_garbage_is_collected(pool)
    for next in take successors(pool) {
      key = shape(next)
      if not seen.has(key) {
        seen.add(key)
        pending.push(next)
      }
    }
  }

  seen.size
}

// Two more cycles leave exactly the reachable events, as they were.
fn expect_only_garbage_is_collected<n>(pool: Treadmill<Int, n>) {
  var reachable = Set.of(pool.roots)
  for _ in pool.values {
    for index in reachable.keys() {
      if index != no_object { reachable.extend(linked_objects(pool, index)) }
    }
  }

  var later = copy pool
  while later.completed_cycles() < pool.completed_cycles() + 2 { _ = later.collect(1) }
  expect later.values == pool.values and later.links == pool.links and later.roots == pool.roots
  for index in 1..u32(pool.values.size) {
    expect has_object(later.ring.stamps, index) == reachable.has(index)
  }
}

fn successors<n>(pool: Treadmill<Int, n>) -> List<Treadmill<Int, n>> {
  targets = (in_use(pool) + [no_object]).map(index => pool.handle_of(index))
  var found = List<Treadmill<Int, n>>()
  found.push(changed(pool, (edit next) => { _ = next.collect(1) }))
  if pool.census().free > 0 {
    found.push(changed(pool, (edit next) => { _ = next.allocate(0) }))
    for original in targets.filter_map(handle => handle) {
      found.push(changed(pool, (edit next) => { _ = next.copy(original) }))
    }
  }

  for target in targets {
    for slot in 0..pool.root_count() {
      found.push(changed(pool, (edit next) => next.set_root(slot, target)))
    }

    for source in targets.filter_map(handle => handle) {
      for slot in 0..n {
        found.push(changed(pool, (edit next) => next.set_link(source, slot, target)))
      }
    }
  }

  found
}

fn changed<n, E>(
  pool: Treadmill<Int, n>,
  change: fn(edit Treadmill<Int, n>) fails E,
) -> Treadmill<Int, n> fails E {
  var next = copy pool
  change(edit next)
  next
}

// Describes a state by positions on the ring, leaving out which objects and cycle those happen to
// be.
fn shape<n>(pool: Treadmill<Int, n>) -> List<Int> {
  order = in_use(pool)
  references = pool.roots + order.flat_map(index => linked_objects(pool, index))
  expect references.all(index => index == no_object or order.has(index))

  census = pool.census()
  counts: List<Int> = [census.unvisited, census.waiting, census.scanned, pool.roots_scanned]
  counts + references.map(index => Int(order.find(index) else order.size))
}

fn linked_objects<n>(pool: Treadmill<Int, n>, index: u32) -> List<u32> {
  List.filled_by(n, slot => pool.links[place_of<n>(index, slot)])
}

fn in_use<n>(pool: Treadmill<Int, n>) -> List<u32> {
  stretches = checked_stretches(pool.ring)
  stretches.unvisited + stretches.waiting + stretches.scanned
}
