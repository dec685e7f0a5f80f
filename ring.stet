// The circular list that every object of the pool sits on. It knows each object's color, and
// nothing about what an object holds or refers to.
//
// Following `next` leads through four stretches, any of which but the first may be empty:
//
//     first_free              first_waiting   first_scanned
//     v                       v               v
//     free ... unvisited ...  waiting ...     scanned ... (and back to first_free)
//
// An empty stretch's boundary rests on whatever follows it. Nothing needs to find the boundary
// between free and unvisited, so that one is only kept as the free stretch's length.
//
// The ring has one more object than it will hand out, so the free stretch is never empty. That's
// why no index ever rests on an unvisited object, and why `shade` can unlink one without
// looking at the boundaries.

import ./recent { Recent }
import ./stamps { Stamps }

// Objects are linked by 32-bit indexes. One goes to the spare, and one is left to mean "no object".
pub type Capacity = Int where 0 <= it <= 0xffff_fffe

// This index isn't on the ring. Its stamp is always visited, so shading it does nothing.
pub const no_object: u32 = 0

// How many objects are in each stretch. The spare isn't counted, so they add up to the capacity.
pub data Census { free: Size, unvisited: Size, waiting: Size, scanned: Size }

type Node { next: u32, previous: u32 }

pub type Ring {
  nodes: List<Node>,
  pub readonly stamps: Stamps,
  first_free: u32 = 1,
  first_waiting: u32 = 1,
  first_scanned: u32 = 1,
  // These are the stretches' lengths. The scanned stretch has the rest.
  free: u32,
  unvisited: u32 = 0,
  pub readonly waiting: u32 = 0,
  // The objects that were shaded last. Reading the waiting stretch from here is much faster than
  // following its links, where each read has to wait for the one before it.
  shaded: Recent,
} where nodes.size == stamps.size()
  claim Int(@free) + @unvisited + @waiting <= @nodes.size - 2

// How many objects ahead `relink_all` asks for memory.
const lookahead = 12

pub fn Ring.new(capacity: Capacity) -> Ring {
  last = capacity + 1
  nodes = List.filled_by(last + 1, index => Node {
    next: u32(if index == last { 1 } else { index + 1 }),
    previous: u32(if index <= 1 { last } else { index - 1 }),
  })

  var stamps = Stamps.new(nodes.size)
  stamps.reuse(no_object)

  // It's rare for more than an eighth of a pool to be waiting at once.
  shaded = Recent.new(capacity / 8)
  Ring { nodes, stamps, free: u32(capacity), shaded }
}

pub fn Ring.census(self) -> Census {
  scanned = @nodes.size - 2 - @free - @unvisited - @waiting
  Census { free: @free, unvisited: @unvisited, waiting: @waiting, scanned }
}

// Makes the first free object the last scanned one, and returns it.
pub inline fn Ring.acquire(edit self) -> u32? {
  if @free == 0 { return none }

  index = @first_free
  @stamps.reuse(index)
  @first_free = @nodes[index].next
  @free -= 1

  // The free stretch is scattered across memory, so the next call's object is fetched now.
  @nodes.prefetch(@first_free)
  @stamps.prefetch(@first_free)
  index
}

// Relinks an unvisited object at the start of the waiting stretch. Any other that's in use stays
// where it is.
//
// Objects are scanned from the other end, so the search is breadth first. That's faster than depth
// first, where each step has to wait for the memory that the one before it asked for.
pub fn Ring.shade(edit self, index: u32) {
  claim @stamps.generations == old @stamps.generations

  if not @stamps.is_unvisited(index) { return }

  @stamps.visit(index)
  unlink(edit @nodes, index)
  previous = @nodes[@first_waiting].previous
  @nodes[index] = Node { next: @first_waiting, previous }
  @nodes[previous].next = index
  @nodes[@first_waiting].previous = index
  @first_waiting = index
  @shaded.add(index)
  @unvisited -= 1
  @waiting += 1
}

// Does the same as shading each object in turn, but overlaps their cache misses. It overwrites the
// list of objects.
pub fn Ring.shade_all(edit self, edit objects: [u32]) {
  claim @census().scanned == (old self).census().scanned
  claim @stamps.generations == old @stamps.generations

  count = @stamps.visit_all(edit objects)
  if count == 0 { return }

  relink_all(edit @nodes, objects[..count], @first_waiting)
  @first_waiting = objects[count - 1]
  @shaded.add_all(objects[..count])
  @unvisited -= u32(count)
  @waiting += u32(count)
}

// Moves some different objects to just before another, in reverse order.
fn relink_all(edit nodes: [Node], objects: [u32], before: u32) {
  require objects.size > 0

  var next = before
  for at, index in objects {
    if objects.get(at + 2 * lookahead) is some(later) { nodes.prefetch(later) }
    if objects.get(at + lookahead) is some(soon) {
      nodes.prefetch(nodes[soon].next)
      nodes.prefetch(nodes[soon].previous)
    }

    unlink(edit nodes, index)
    nodes[index] = Node { next, previous: objects.get(at + 1) else no_object }
    next = index
  }

  // The objects now form a chain of their own, whose ends are joined to the ring.
  previous = nodes[before].previous
  nodes[previous].next = next
  nodes[next].previous = previous
  nodes[before].previous = objects[0]
}

inline fn unlink(edit nodes: [Node], index: u32) {
  node = nodes[index]
  nodes[node.previous].next = node.next
  nodes[node.next].previous = node.previous
}

// Makes the last waiting object the first scanned one, and returns it.
pub fn Ring.next_to_scan(edit self) -> u32? {
  if @waiting == 0 { return none }

  @first_scanned = @nodes[@first_scanned].previous
  @waiting -= 1
  @first_scanned
}

// Fills a batch with the objects that next_to_scan would return.
pub fn Ring.next_batch(edit self, edit batch: [u32]) {
  require 1 <= batch.size <= @waiting
  claim @census().scanned == (old self).census().scanned + batch.size

  if @waiting <= @shaded.size() {
    @shaded.read(@waiting, edit batch)
    @first_scanned = batch[batch.size - 1]
  } else {
    for edit index in batch {
      @first_scanned = @nodes[@first_scanned].previous
      index = @first_scanned
    }
  }

  @waiting -= u32(batch.size)
}

// Ends the cycle by shifting boundaries: the unvisited stretch joins the free one, and the scanned
// stretch becomes the unvisited one. Returns how many objects that freed.
pub fn Ring.flip(edit self) -> Size {
  require @waiting == 0
  claim @stamps.cycle == old @stamps.cycle + 1
  claim @stamps.generations == old @stamps.generations

  freed = @unvisited
  @unvisited = u32(@census().scanned)
  @free += freed
  @first_waiting = @first_free
  @first_scanned = @first_free
  @stamps.next_cycle()
  @stamps.visit(no_object)
  freed
}
