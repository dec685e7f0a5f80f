// What it means for the nodes to form one ring, and how each relinking renumbers the objects.

part of ring

// No two objects have the same position. There are as many positions as objects, so none is left.
spec fn is_numbering(positions: [Int]) -> Bool {
  (every index in 1..positions.size { 0 <= positions[index] < positions.size - 1 })
    and every a in 1..positions.size {
      every b in 1..positions.size { a == b or positions[a] != positions[b] }
    }
}

// The position after the last one is the first.
spec fn on_ring(position: Int, length: Int) -> Int {
  if position == length { 0 } else { position }
}

spec fn is_at(positions: [Int], index: Int, position: Int) -> Bool {
  1 <= index < positions.size and positions[index] == on_ring(position, positions.size - 1)
}

spec fn color_at(position: Int, free: Int, unvisited: Int) -> Color {
  if position <= free {
    :free
  } else if position <= free + unvisited {
    :unvisited
  } else {
    :visited
  }
}

spec fn is_ring(nodes: [Node], positions: [Int]) -> Bool {
  Gap { positions, start: 1, end: 1 }.fits(nodes)
}

// While objects are being relinked, the ring skips the positions that they're going to.
spec data Gap { positions: List<Int>, start: Int, end: Int }

spec fn Gap.has(self, index: Int) -> Bool {
  1 <= index < @positions.size and @start <= @positions[index] < @end
}

spec fn Gap.after(self, position: Int) -> Int {
  on_ring(if position + 1 == @start { @end } else { position + 1 }, @positions.size - 1)
}

spec fn Gap.before(self, position: Int) -> Int {
  from = if position == 0 { @positions.size - 1 } else { position }
  if from == @end { @start - 1 } else { from - 1 }
}

// Whether the objects outside the gap are linked both ways, in the order of their positions.
spec fn Gap.fits(self, nodes: [Node]) -> Bool {
  nodes.size == @positions.size
    and 0 < @start <= @end < nodes.size
    and every index in 1..nodes.size {
      @has(index)
        or (1 <= nodes[index].next < nodes.size
          and 1 <= nodes[index].previous < nodes.size
          and every other in 1..nodes.size {
            (nodes[index].next == other) == (@positions[other] == @after(@positions[index]))
              and (nodes[index].previous == other)
                == (@positions[other] == @before(@positions[index]))
          })
    }
}

spec fn Gap.widened(self, index: u32) -> Gap {
  require index < @positions.size

  Gap { positions: moved(@positions, index, @start - 1), start: @start - 1, end: @end }
}

// Moves an object forward to a position, and those that it passes back by one.
spec fn moved(positions: [Int], index: u32, to: Int) -> List<Int> {
  opaque

  require index < positions.size
  claim result.size == positions.size
  claim every other in 0..positions.size {
    result[other]
      == if other == index {
        to
      } else if positions[index] < positions[other] <= to {
        positions[other] - 1
      } else {
        positions[other]
      }
  }

  claim if is_numbering(positions) and index > 0 and positions[index] <= to < positions.size - 1 {
    is_numbering(result)
  }

  positions.map(at => if positions[index] < at <= to { at - 1 } else { at }).with_item_at(index, to)
}

// Makes the first object the last.
spec fn rotated(positions: [Int]) -> List<Int> {
  opaque

  claim result.size == positions.size
  claim every index in 0..positions.size {
    result[index] == if positions[index] <= 0 { positions.size - 2 } else { positions[index] - 1 }
  }

  positions.map(at => if at <= 0 { positions.size - 2 } else { at - 1 })
}

proof fn rotate(nodes: [Node], positions: [Int]) {
  require is_numbering(positions), is_ring(nodes, positions)
  claim is_numbering(rotated(positions)), is_ring(nodes, rotated(positions))
}

// Whether the first `count` objects have been moved to the end of start..end, in reverse order, and
// nothing has entered or left that range.
spec fn are_gathered(
  was: [Int],
  now: [Int],
  objects: [u32],
  count: Int,
  start: Int,
  end: Int,
) -> Bool {
  was.size == now.size
    and 0 <= count <= min(objects.size, end - start)
    and (every at in 0..count { objects[at] < now.size and now[objects[at]] == end - 1 - at })
    and every index in 1..now.size {
      if start <= was[index] < end { start <= now[index] < end } else { now[index] == was[index] }
    }
}

proof fn gather(was: [Int], now: [Int], objects: [u32], at: Int, start: Int, end: Int) {
  require are_gathered(was, now, objects, at, start, end), is_numbering(now), at < objects.size
  require objects.all_distinct(index => index)
  require every index in objects { 1 <= index < was.size and start <= was[index] < end }
  claim start <= now[objects[at]] < end - at
  claim are_gathered(was, moved(now, objects[at], end - at - 1), objects, at + 1, start, end)

  spec position = now[objects[at]]
  prove if position >= end - at { now[objects[end - 1 - position]] == position }
}

// Whether the first `count` objects are linked to one another in reverse order, and lead on to
// `before`.
spec fn is_chain(nodes: [Node], objects: [u32], count: Int, before: u32) -> Bool {
  count <= objects.size and every at in 0..count {
    objects[at] < nodes.size
      and nodes[objects[at]].next == if at == 0 { before } else { objects[at - 1] }
      and (at == objects.size - 1 or nodes[objects[at]].previous == objects[at + 1])
  }
}

// The last four writes of `relink_all`.
spec fn joined(nodes: [Node], first: u32, last: u32, before: u32) -> List<Node> {
  require first < nodes.size, before < nodes.size, nodes[before].previous < nodes.size

  var after = copy nodes
  after[nodes[before].previous].next = first
  after[first].previous = nodes[before].previous
  after[before].previous = last
  after
}

proof fn join_chain(nodes: [Node], gap: Gap, objects: [u32], before: u32) {
  require gap.fits(nodes), is_numbering(gap.positions), is_at(gap.positions, before, gap.end)
  require objects.size == gap.end - gap.start > 0, is_chain(nodes, objects, objects.size, before)
  require every at, index in objects {
    1 <= index < nodes.size and gap.positions[index] == gap.end - 1 - at
  }

  claim nodes[before].previous < nodes.size
  claim every index in 1..nodes.size {
    if gap.has(index) { objects[gap.end - 1 - gap.positions[index]] == index }
  }

  claim is_ring(joined(nodes, objects[objects.size - 1], objects[0], before), gap.positions)

  spec positions = gap.positions
  prove every index in 1..nodes.size {
    if gap.has(index) { objects[gap.end - 1 - positions[index]] == index }
  }

  prove every index in 1..nodes.size {
    if gap.has(index) { is_at(positions, nodes[index].next, positions[index] + 1) }
  }

  prove every index in 1..nodes.size {
    if gap.has(index) and positions[index] > gap.start {
      is_at(positions, nodes[index].previous, positions[index] - 1)
    }
  }

  prove is_at(positions, nodes[before].previous, gap.start - 1)
}
