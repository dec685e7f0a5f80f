import ./recent { are_same_buffers }
import ./stamps { are_same_stamps, has_object, nearly_fill }

pub fn nearly_fill_stamps(edit ring: Ring) { nearly_fill(edit ring.stamps) }

pub fn are_same_rings(a: Ring, b: Ring) -> Bool {
  are_same_stamps(a.stamps, b.stamps)
    and are_same_buffers(a.shaded, b.shaded)
    and (a.nodes, a.census()) == (b.nodes, b.census())
    and (a.first_free, a.first_waiting, a.first_scanned)
      == (b.first_free, b.first_waiting, b.first_scanned)
}

// The objects of each stretch, in the ring's order. The free ones include the spare.
pub data Stretches { free: List<u32>, unvisited: List<u32>, waiting: List<u32>, scanned: List<u32> }

// Walks once around the ring, and expects to meet every object exactly once, linked both ways and
// stamped with the color of its stretch.
pub fn checked_stretches(ring: Ring) -> Stretches {
  var order = List<u32>(), at = ring.first_free
  for _ in ring.nodes[1..] {
    order.push(at)
    expect ring.nodes[ring.nodes[at].next].previous == at
    at = ring.nodes[at].next
  }

  expect at == ring.first_free
  expect order.sorted() == List.filled_by(ring.nodes.size - 1, index => u32(index + 1))
  expect has_object(ring.stamps, no_object) and not ring.stamps.is_unvisited(no_object)

  unvisited_from = ring.census().free + 1
  waiting_from = unvisited_from + ring.census().unvisited
  scanned_from = waiting_from + ring.census().waiting
  expect scanned_from + ring.census().scanned == order.size
  expect ring.first_waiting == order[waiting_from % order.size]
  expect ring.first_scanned == order[scanned_from % order.size]
  for position, index in order {
    expect has_object(ring.stamps, index) == (position >= unvisited_from)
    if position >= unvisited_from {
      expect ring.stamps.is_unvisited(index) == (position < waiting_from)
    }
  }

  Stretches {
    free: order[..unvisited_from],
    unvisited: order[unvisited_from..waiting_from],
    waiting: order[waiting_from..scanned_from],
    scanned: order[scanned_from..],
  }
}

test "an object goes from free to scanned, unvisited, waiting and scanned again" {
  var ring = Ring.new(3)
  expect ring.acquire() == 1 and ring.acquire() == 2
  expect checked_stretches(ring)
    == Stretches { free: [3, 4], unvisited: [], waiting: [], scanned: [1, 2] }

  expect ring.flip() == 0
  ring.shade(1)
  expect checked_stretches(ring)
    == Stretches { free: [3, 4], unvisited: [2], waiting: [1], scanned: [] }

  expect ring.next_to_scan() == 1 and ring.next_to_scan() is none
  expect ring.flip() == 1
  expect checked_stretches(ring)
    == Stretches { free: [3, 4, 2], unvisited: [1], waiting: [], scanned: [] }
}

test "ending a cycle frees all the garbage without touching an object" {
  var ring = Ring.new(100)
  while ring.acquire() is not none {}
  before = ring.nodes
  expect ring.flip() == 0 and ring.flip() == 100
  expect ring.nodes == before and checked_stretches(ring).free.size == 101
}

// Picks an object that's in use, or no object.
fn Stretches.picked(self, pick: u8) -> u32 {
  choices = @unvisited + @waiting + @scanned + [no_object]
  choices[Int(pick) % choices.size]
}

fn Stretches.shade(edit self, index: u32) {
  if @unvisited.find(index) is some(at) { @waiting.insert(0, @unvisited.remove(at)) }
}

type Step = acquire | shade(u8) | shade_all(List<u8>) | scan | scan_batch(u8) | flip

test "the ring agrees with four plain lists" (steps: List<Step>) {
  capacity = each(0, 1, 2, 6, 40)
  var ring = Ring.new(capacity)
  var lists = Stretches {
    free: List.filled_by(capacity + 1, index => u32(index + 1)),
    unvisited: [],
    waiting: [],
    scanned: [],
  }

  for step in steps {
    match step {
      :acquire => {
        expected = if lists.free.size > 1 { some(lists.free.remove(0)) } else { none }
        expect ring.acquire() == expected
        if expected is some(index) { lists.scanned.push(index) }
      }
      :shade(pick) => {
        index = lists.picked(pick)
        ring.shade(index)
        lists.shade(index)
      }
      :shade_all(picks) => {
        var objects = picks.map(pick => lists.picked(pick))
        for index in objects { lists.shade(index) }
        ring.shade_all(edit objects)
      }
      :scan => {
        expected = lists.waiting.pop()
        expect ring.next_to_scan() == expected
        if expected is some(index) { lists.scanned.insert(0, index) }
      }
      :scan_batch(pick) => if not lists.waiting.is_empty() {
        var batch = List.filled(1 + Int(pick) % lists.waiting.size, no_object)
        ring.next_batch(edit batch)
        for index in batch {
          expect lists.waiting.pop() == index
          lists.scanned.insert(0, index)
        }
      }
      :flip => if lists.waiting.is_empty() {
        expect ring.flip() == lists.unvisited.size
        free = lists.free + lists.unvisited
        lists = Stretches { free, unvisited: lists.scanned, waiting: [], scanned: [] }
      }
    }

    expect checked_stretches(ring) == lists
  }
}
