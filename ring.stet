// The circular list that every object of the pool sits on. It knows each object's color, and
// nothing about what an object holds or refers to.
//
// Following `next` leads through four stretches, any of which but the first may be empty:
//
//     first_free              first_waiting   first_scanned
//     v                       v               v
//     free ... unvisited ...  waiting ...     scanned ... (and back to first_free)
//
// An empty stretch's boundary rests on whatever follows it. Nothing needs to find the boundary
// between free and unvisited, so that one is only kept as the free stretch's length.
//
// The ring has one more object than it will hand out, so the free stretch is never empty. That's
// why no index ever rests on an unvisited object, and why `shade` can unlink one without
// looking at the boundaries.

import ./stamps { Stamps }

// Objects are linked by 32-bit indexes. One goes to the spare, and one is left to mean "no object".
pub type Capacity = Int where 0 <= it <= 0xffff_fffe

// How many objects are in each stretch. The spare isn't counted, so they add up to the capacity.
pub data Census { free: Size, unvisited: Size, waiting: Size, scanned: Size }

type Node { next: u32, previous: u32 }

pub type Ring {
  nodes: List<Node>,
  first_free: u32,
  first_waiting: u32,
  first_scanned: u32,
  pub readonly census: Census,
  pub readonly stamps: Stamps,
}

pub fn Ring.new(capacity: Capacity) -> Ring {
  nodes = List.filled_by(capacity + 1, index => Node {
    next: u32(if index == capacity { 0 } else { index + 1 }),
    previous: u32(if index == 0 { capacity } else { index - 1 }),
  })

  census = Census { free: capacity, unvisited: 0, waiting: 0, scanned: 0 }
  stamps = Stamps.new(nodes.size)
  Ring { nodes, first_free: 0, first_waiting: 0, first_scanned: 0, census, stamps }
}

// Makes the first free object the last scanned one, and returns it.
pub fn Ring.acquire(edit self) -> u32? {
  if @census.free == 0 { return none }

  index = @first_free
  @stamps.reuse(index)
  @first_free = @nodes[index].next
  @census.free -= 1
  @census.scanned += 1
  index
}

// Relinks an unvisited object at the start of the waiting stretch. Any other that's in use stays
// where it is.
//
// Objects are scanned from the other end, so the search is breadth first. That's faster than depth
// first, where each step has to wait for the memory that the one before it asked for.
pub fn Ring.shade(edit self, index: u32) {
  if not @stamps.is_unvisited(index) { return }

  @stamps.visit(index)
  node = @nodes[index]
  @nodes[node.previous].next = node.next
  @nodes[node.next].previous = node.previous

  previous = @nodes[@first_waiting].previous
  @nodes[index] = Node { next: @first_waiting, previous }
  @nodes[previous].next = index
  @nodes[@first_waiting].previous = index
  @first_waiting = index
  @census.unvisited -= 1
  @census.waiting += 1
}

// Makes the last waiting object the first scanned one, and returns it.
pub fn Ring.next_to_scan(edit self) -> u32? {
  if @census.waiting == 0 { return none }

  @first_scanned = @nodes[@first_scanned].previous
  @census.waiting -= 1
  @census.scanned += 1
  @first_scanned
}

// Ends the cycle by shifting boundaries: the unvisited stretch joins the free one, and the scanned
// stretch becomes the unvisited one. Returns how many objects that freed.
pub fn Ring.flip(edit self) -> Size {
  require @census.waiting == 0

  freed = @census.unvisited
  @census = Census {
    free: @census.free + freed,
    unvisited: @census.scanned,
    waiting: 0,
    scanned: 0,
  }

  @first_waiting = @first_free
  @first_scanned = @first_free
  @stamps.next_cycle()
  freed
}
