// The circular list that every object of the pool sits on. It knows each object's color, and
// nothing about what an object holds or refers to.
//
// Following `next` leads through four stretches, any of which but the first may be empty:
//
//     first_free              first_waiting   first_scanned
//     v                       v               v
//     free ... unvisited ...  waiting ...     scanned ... (and back to first_free)
//
// An empty stretch's boundary rests on whatever follows it. Nothing needs to find the boundary
// between free and unvisited, so that one is only kept as the free stretch's length.
//
// The ring has one more object than it will hand out, so the free stretch is never empty. That's
// why no index ever rests on an unvisited object, and why `shade` can unlink one without
// looking at the boundaries.

part proofs/ring

import ./plain { Color, Marks, are_in_use, flipped, is_in_use, shade_all_adds }
import ./recent { Recent }
import ./stamps { Stamps }

// Objects are linked by 32-bit indexes. One goes to the spare, and one is left to mean "no object".
pub type Capacity = Int where 0 <= it <= 0xffff_fffe

// This index isn't on the ring. Its stamp is always visited, so shading it does nothing.
pub const no_object: u32 = 0

// How many objects are in each stretch. The spare isn't counted, so they add up to the capacity.
pub data Census { free: Size, unvisited: Size, waiting: Size, scanned: Size }

type Node { next: u32, previous: u32 }

pub type Ring {
  nodes: List<Node>,
  pub readonly stamps: Stamps,
  first_free: u32 = 1,
  first_waiting: u32 = 1,
  first_scanned: u32 = 1,
  // These are the stretches' lengths. The scanned stretch has the rest.
  free: u32,
  unvisited: u32 = 0,
  pub readonly waiting: u32 = 0,
  // The objects that were shaded last. Reading the waiting stretch from here is much faster than
  // following its links, where each read has to wait for the one before it.
  shaded: Recent,
  // How far each object is from first_free, and the waiting objects in the order of their scans.
  positions: ProofOnly<List<Int>>,
  queue: ProofOnly<List<u32>> = proof_only([]),
} where nodes.size == stamps.size()
  claim Int(@free) + @unvisited + @waiting <= @nodes.size - 2
  // Every object has a position of its own, and is linked to those on each side of it.
  claim @positions.size == @nodes.size, is_numbering(@positions), is_ring(@nodes, @positions)
  // The boundaries are where the stretches' lengths put them.
  claim is_at(@positions, @first_free, 0)
  claim is_at(@positions, @first_waiting, Int(@free) + 1 + @unvisited)
  claim is_at(@positions, @first_scanned, Int(@free) + 1 + @unvisited + @waiting)
  // Each object has the color of its stretch.
  claim @stamps.colors[no_object] == :visited
  claim every index in 1..@nodes.size {
    @stamps.colors[index] == color_at(@positions[index], @free, @unvisited)
  }
  // The waiting stretch holds the objects that were shaded last, with the oldest at its end.
  claim @waiting <= @shaded.added.size, @queue == @shaded.added[@shaded.added.size - @waiting..]
  claim every at, index in @queue {
    1 <= index < @nodes.size and @positions[index] == Int(@free) + @unvisited + @waiting - at
  }

// How many objects ahead `relink_all` asks for memory.
const lookahead = 12

pub fn Ring.new(capacity: Capacity) -> Ring {
  claim result.stamps.size() == capacity + 2, result.stamps.cycle == 0
  claim result.census() == Census { free: capacity, unvisited: 0, waiting: 0, scanned: 0 }
  claim every index in 1..capacity + 2 { result.stamps.colors[index] == :free }

  last = capacity + 1
  nodes = List.filled_by(last + 1, index => Node {
    next: u32(if index == last { 1 } else { index + 1 }),
    previous: u32(if index <= 1 { last } else { index - 1 }),
  })

  var stamps = Stamps.new(nodes.size)
  stamps.reuse(no_object)

  // It's rare for more than an eighth of a pool to be waiting at once.
  shaded = Recent.new(capacity / 8)
  Ring { nodes, stamps, free: u32(capacity), shaded, positions: proof_only(range_list(-1, last)) }
}

// The object that's reached by following `next` from the first free one.
spec fn Ring.walk(self, steps: Int) -> u32 {
  claim if 0 <= steps < @nodes.size { is_at(@positions, result, steps) }

  if steps <= 0 { @first_free } else { @nodes.get(@walk(steps - 1))?.next else no_object }
}

// One lap of the ring meets each object exactly once, in the stretch that its color says.
pub proof fn Ring.has_each_object_once(self, index: u32) {
  require no_object < index < @stamps.size()

  spec lap = @stamps.size() - 1
  claim @walk(lap) == @walk(0)
  claim 0 <= @positions[index] < lap
  claim every steps in 0..lap { (@walk(steps) == index) == (steps == @positions[index]) }
  claim @stamps.colors[index] == color_at(@positions[index], @census().free, @census().unvisited)
}

// All that the ring means to the collector.
pub spec fn Ring.marks(self) -> Marks { Marks { colors: @stamps.colors, waiting: @queue } }

pub fn Ring.census(self) -> Census {
  scanned = @nodes.size - 2 - @free - @unvisited - @waiting
  Census { free: @free, unvisited: @unvisited, waiting: @waiting, scanned }
}

// The object that `acquire` would return.
pub fn Ring.next_free(self) -> u32? {
  if @free == 0 { none } else { @first_free }
}

// Makes the first free object the last scanned one, and returns it.
pub inline fn Ring.acquire(edit self) -> u32? {
  claim (result is none) == (old @free == 0), result == (old self).next_free()
  claim if result is none { identical(self, old self) }
  claim if result is some(index) {
    no_object < index < @stamps.size()
      and (old @stamps.colors)[index] == :free
      and @stamps.colors == (old @stamps.colors).with_item_at(index, :visited)
      and @stamps.generations
        == (old @stamps.generations).with_item_at(index, @stamps.generations[index])
      and @stamps.generations[index] > (old @stamps.generations)[index]
      and @free == old @free - 1
  }

  if @free == 0 { return none }

  index = @first_free
  if not (no_object < index < @nodes.size) { panic("the free stretch has left the pool") }
  @stamps.reuse(index)
  @first_free = @nodes[index].next
  @free -= 1
  proof rotate(@nodes, @positions)
  @positions = proof_only(rotated(@positions))

  // The free stretch is scattered across memory, so the next call's object is fetched now.
  @nodes.prefetch(@first_free)
  @stamps.prefetch(@first_free)
  index
}

// Relinks an unvisited object at the start of the waiting stretch. Any other that's in use stays
// where it is.
//
// Objects are scanned from the other end, so the search is breadth first. That's faster than depth
// first, where each step has to wait for the memory that the one before it asked for.
pub fn Ring.shade(edit self, index: u32) {
  proved require is_in_use(@stamps.colors, index)
  claim @marks() == (old self).marks().shade(index)
  claim @census().scanned == (old self).census().scanned

  if not @stamps.is_unvisited(index) { return }

  spec end = Int(@free) + 1 + @unvisited
  @stamps.visit(index)
  unlink(edit @nodes, index, proof_only(Gap { positions: @positions, start: end, end }))
  @positions = proof_only(moved(@positions, index, end - 1))
  previous = @nodes[@first_waiting].previous
  @nodes[index] = Node { next: @first_waiting, previous }
  @nodes[previous].next = index
  @nodes[@first_waiting].previous = index
  @first_waiting = index
  @queue = proof_only(@queue + [index])
  @shaded.add(index)
  @unvisited -= 1
  @waiting += 1
}

// Does the same as shading each object in turn, but overlaps their cache misses. It overwrites the
// list of objects.
pub fn Ring.shade_all(edit self, edit objects: [u32]) {
  proved require are_in_use(@stamps.colors, objects)
  claim @marks() == (old self).marks().shade_all(old objects)
  claim @census().scanned == (old self).census().scanned

  proof shade_all_adds(@marks(), objects)
  count = @stamps.visit_all(edit objects)
  if count == 0 { return }

  spec end = Int(@free) + 1 + @unvisited
  relink_all(
    edit @nodes,
    objects[..count],
    @first_waiting,
    edit @positions,
    proof_only(Int(@free) + 1),
    proof_only(end),
  )
  @queue = proof_only(@queue + objects[..count])
  @first_waiting = objects[count - 1]
  @shaded.add_all(objects[..count])
  @unvisited -= u32(count)
  @waiting += u32(count)
}

// Moves some different objects to just before another, in reverse order. That one is at `end`, and
// they come from the positions in start..end.
fn relink_all(
  edit nodes: [Node],
  objects: [u32],
  before: u32,
  edit positions: ProofOnly<List<Int>>,
  start: ProofOnly<Int>,
  end: ProofOnly<Int>,
) {
  require objects.size > 0
  proved require positions.size == nodes.size, is_numbering(positions), is_ring(nodes, positions)
  proved require 0 < start <= end < nodes.size, is_at(positions, before, end)
  proved require objects.all_distinct(index => index)
  proved require every index in objects {
    1 <= index < nodes.size and start <= positions[index] < end
  }

  claim positions.size == nodes.size, is_numbering(positions), is_ring(nodes, positions)
  claim are_gathered(old positions, positions, objects, objects.size, start, end)
  claim every index in 1..nodes.size {
    if end - objects.size <= positions[index] < end { objects[end - 1 - positions[index]] == index }
  }

  var next = before
  for at, index in objects {
    // Every object keeps a position of its own.
    invariant positions.size == nodes.size, is_numbering(positions)
    invariant Gap { positions, start: end - at, end }.fits(nodes)
    invariant next == if at == 0 { before } else { objects[at - 1] }

    // Those that are done have their final positions, in a gap that the ring skips.
    invariant are_gathered(old positions, positions, objects, at, start, end)

    // They're already linked to one another.
    invariant is_chain(nodes, objects, at, before)

    if objects.get(at + 2 * lookahead) is some(later) { nodes.prefetch(later) }
    if objects.get(at + lookahead) is some(soon) {
      nodes.prefetch(nodes[soon].next)
      nodes.prefetch(nodes[soon].previous)
    }

    proof gather(old positions, positions, objects, at, start, end)
    unlink(edit nodes, index, proof_only(Gap { positions, start: end - at, end }))
    positions = proof_only(moved(positions, index, end - at - 1))
    nodes[index] = Node { next, previous: objects.get(at + 1) else no_object }
    next = index
  }

  // The objects now form a chain of their own, whose ends are joined to the ring.
  proof join_chain(nodes, Gap { positions, start: end - objects.size, end }, objects, before)
  previous = nodes[before].previous
  nodes[previous].next = next
  nodes[next].previous = previous
  nodes[before].previous = objects[0]
}

inline fn unlink(edit nodes: [Node], index: u32, gap: ProofOnly<Gap>) {
  proved require gap.fits(nodes), is_numbering(gap.positions)
  proved require 1 <= index < nodes.size, 0 < gap.positions[index] < gap.start
  claim gap.widened(index).fits(nodes)
  claim every other in 1..nodes.size {
    if gap.has(other) { nodes[other] == (old nodes)[other] }
  }

  node = nodes[index]
  nodes[node.previous].next = node.next
  nodes[node.next].previous = node.previous
}

// Makes the last waiting object the first scanned one, and returns it.
pub fn Ring.next_to_scan(edit self) -> u32? {
  claim result == (old self).marks().waiting.first()
  claim if result is not none {
    @marks().waiting == (old self).marks().waiting[1..]
      and @census().scanned == (old self).census().scanned + 1
  }

  if @waiting == 0 { return none }

  @first_scanned = @nodes[@first_scanned].previous
  @waiting -= 1
  @queue = proof_only(@queue[1..])
  @first_scanned
}

// Fills a batch with the objects that next_to_scan would return.
pub fn Ring.next_batch(edit self, edit batch: [u32]) {
  require 1 <= batch.size <= @waiting
  claim (old self).marks().waiting == batch + @marks().waiting
  claim @census().scanned == (old self).census().scanned + batch.size

  if @waiting <= @shaded.size() {
    @shaded.read(@waiting, edit batch)
    @first_scanned = batch[batch.size - 1]
  } else {
    for at, edit index in batch {
      invariant every done in 0..at { batch[done] == @queue[done] }
      invariant is_at(@positions, @first_scanned, Int(@free) + 1 + @unvisited + @waiting - at)

      @first_scanned = @nodes[@first_scanned].previous
      index = @first_scanned
    }
  }

  @waiting -= u32(batch.size)
  @queue = proof_only(@queue[batch.size..])
}

// Ends the cycle by shifting boundaries: the unvisited stretch joins the free one, and the scanned
// stretch becomes the unvisited one. Returns how many objects that freed.
pub fn Ring.flip(edit self) -> Size {
  require @waiting == 0
  claim @stamps.cycle == old @stamps.cycle + 1
  claim result == old @unvisited, @free == old @free + result
  claim @stamps.colors == flipped(old @stamps.colors)

  freed = @unvisited
  @unvisited = u32(@census().scanned)
  @free += freed
  @first_waiting = @first_free
  @first_scanned = @first_free
  @stamps.next_cycle()
  @stamps.visit(no_object)
  freed
}
