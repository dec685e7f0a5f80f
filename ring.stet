// The circular list that every object of the pool sits on. It knows each object's color, and
// nothing about what an object holds or refers to.
//
// Following `next` leads through four stretches, any of which but the first may be empty:
//
//     first_free              first_waiting   first_scanned
//     v                       v               v
//     free ... unvisited ...  waiting ...     scanned ... (and back to first_free)
//
// An empty stretch's boundary rests on whatever follows it. Nothing needs to find the boundary
// between free and unvisited, so that one is only kept as the free stretch's length.
//
// The ring has one more object than it will hand out, so the free stretch is never empty. That's
// why no index ever rests on an unvisited object, and why `shade` can unlink one without
// looking at the boundaries.

import hint
import ./stamps { Stamps }

// Objects are linked by 32-bit indexes. One goes to the spare, and one is left to mean "no object".
pub type Capacity = Int where 0 <= it <= 0xffff_fffe

// This index isn't on the ring. Its stamp is always visited, so shading it does nothing.
pub const no_object: u32 = 0

// How many objects are in each stretch. The spare isn't counted, so they add up to the capacity.
pub data Census { free: Size, unvisited: Size, waiting: Size, scanned: Size }

type Node { next: u32, previous: u32 }

pub type Ring {
  nodes: List<Node>,
  pub readonly stamps: Stamps,
  first_free: u32 = 1,
  first_waiting: u32 = 1,
  first_scanned: u32 = 1,
  // These are the stretches' lengths. The scanned stretch has the rest.
  free: u32,
  unvisited: u32 = 0,
  pub readonly waiting: u32 = 0,
  // The objects that were shaded last, in a circular buffer. Reading the waiting stretch from here
  // is much faster than following its links, where each read has to wait for the one before it.
  shaded: List<u32>,
  shaded_end: u32 = 0,
} where nodes.size == stamps.size(), shaded.size.is_power_of_two()
  claim Int(@free) + @unvisited + @waiting <= @nodes.size - 2

// How many passes ahead a loop asks for memory.
const lookahead = 12

pub fn Ring.new(capacity: Capacity) -> Ring {
  last = capacity + 1
  nodes = List.filled_by(last + 1, index => Node {
    next: u32(if index == last { 1 } else { index + 1 }),
    previous: u32(if index <= 1 { last } else { index - 1 }),
  })

  var stamps = Stamps.new(nodes.size)
  stamps.reuse(no_object)

  // It's rare for more than an eighth of a pool to be waiting at once.
  shaded = List.filled_by(1 << (capacity / 8).bit_width(), _ => no_object)
  Ring { nodes, stamps, free: u32(capacity), shaded }
}

pub fn Ring.census(self) -> Census {
  scanned = @nodes.size - 2 - @free - @unvisited - @waiting
  Census { free: @free, unvisited: @unvisited, waiting: @waiting, scanned }
}

// Makes the first free object the last scanned one, and returns it.
pub fn Ring.acquire(edit self) -> u32? {
  if @free == 0 { return none }

  index = @first_free
  @stamps.reuse(index)
  @first_free = @nodes[index].next
  @free -= 1
  index
}

// Relinks an unvisited object at the start of the waiting stretch. Any other that's in use stays
// where it is.
//
// Objects are scanned from the other end, so the search is breadth first. That's faster than depth
// first, where each step has to wait for the memory that the one before it asked for.
pub fn Ring.shade(edit self, index: u32) {
  if not @stamps.is_unvisited(index) { return }

  @stamps.visit(index)
  unlink(edit @nodes, index)
  previous = @nodes[@first_waiting].previous
  @nodes[index] = Node { next: @first_waiting, previous }
  @nodes[previous].next = index
  @nodes[@first_waiting].previous = index
  @first_waiting = index
  @shaded[@shaded_end & (@shaded.size - 1)] = index
  @shaded_end +%= 1
  @unvisited -= 1
  @waiting += 1
}

// Does the same as shading each object in turn, but overlaps their cache misses.
pub fn Ring.shade_all(edit self, objects: [u32]) {
  hint.no_inline()

  // The shaded objects form a chain of their own, which joins the ring at the end. Until then it
  // hangs from the node of no_object.
  var newest = no_object, end = @shaded_end
  for at, index in objects {
    if objects.get(at + 2 * lookahead) is some(later) { @nodes.prefetch(later) }
    if objects.get(at + lookahead) is some(soon) {
      @nodes.prefetch(@nodes[soon].next)
      @nodes.prefetch(@nodes[soon].previous)
    }

    if not @stamps.is_unvisited(index) { continue }
    @stamps.visit(index)
    unlink(edit @nodes, index)
    @nodes[index].next = newest
    @nodes[newest].previous = index
    newest = index
    @shaded[end & (@shaded.size - 1)] = index
    end +%= 1
  }

  if newest == no_object { return }

  oldest = @nodes[no_object].previous
  previous = @nodes[@first_waiting].previous
  @nodes[previous].next = newest
  @nodes[newest].previous = previous
  @nodes[oldest].next = @first_waiting
  @nodes[@first_waiting].previous = oldest
  @first_waiting = newest
  @unvisited -= end -% @shaded_end
  @waiting += end -% @shaded_end
  @shaded_end = end
}

inline fn unlink(edit nodes: [Node], index: u32) {
  node = nodes[index]
  nodes[node.previous].next = node.next
  nodes[node.next].previous = node.previous
}

// Makes the last waiting object the first scanned one, and returns it.
pub fn Ring.next_to_scan(edit self) -> u32? {
  if @waiting == 0 { return none }

  @first_scanned = @nodes[@first_scanned].previous
  @waiting -= 1
  @first_scanned
}

// Fills a batch with the objects that next_to_scan would return.
pub fn Ring.next_batch(edit self, edit batch: [u32]) {
  require 1 <= batch.size <= @waiting

  if @waiting <= @shaded.size {
    start = (@shaded_end -% @waiting) & (@shaded.size - 1)
    split = min(batch.size, @shaded.size - start)
    batch[..split].copy_from(@shaded[start..start + split])
    batch[split..].copy_from(@shaded[..batch.size - split])
    @first_scanned = batch[batch.size - 1]
  } else {
    for edit index in batch {
      @first_scanned = @nodes[@first_scanned].previous
      index = @first_scanned
    }
  }

  @waiting -= u32(batch.size)
}

// Ends the cycle by shifting boundaries: the unvisited stretch joins the free one, and the scanned
// stretch becomes the unvisited one. Returns how many objects that freed.
pub fn Ring.flip(edit self) -> Size {
  require @waiting == 0

  freed = @unvisited
  @unvisited = u32(@census().scanned)
  @free += freed
  @first_waiting = @first_free
  @first_scanned = @first_free
  @stamps.next_cycle()
  @stamps.visit(no_object)
  freed
}
