// A plain collector, which the real one is proved to agree with. It has no ring, stamps or batches,
// and is never compiled.

part proofs/plain

// A visited object is either waiting or scanned.
pub type Color = free | unvisited | visited

// Each object's color, and those that are waiting, in the order that they'll be scanned.
pub spec data Marks { colors: List<Color>, waiting: List<u32> }

pub spec fn is_in_use(colors: [Color], index: Int) -> Bool {
  0 <= index < colors.size and colors[index] != :free
}

pub spec fn are_in_use(colors: [Color], objects: [u32]) -> Bool {
  every index in objects { is_in_use(colors, index) }
}

pub spec fn Marks.shade(self, index: u32) -> Marks {
  if index < @colors.size and @colors[index] == :unvisited {
    Marks { colors: @colors.with_item_at(index, :visited), waiting: @waiting + [index] }
  } else {
    self
  }
}

pub spec fn Marks.shade_all(self, objects: [u32]) -> Marks {
  last = objects.last() else return self
  @shade_all(objects[..objects.size - 1]).shade(last)
}

// Objects are numbered from 1. Number 0 stands for no object, and always counts as visited.
pub spec data Collector {
  marks: Marks,
  roots: List<u32>,
  links: List<List<u32>>,
  roots_scanned: Int,
  cycles: Int,
}

// Scans one root, or else scans one object, or else completes the cycle.
pub spec fn Collector.step(self) -> Collector {
  if @roots.get(@roots_scanned) is some(root) {
    Collector { ..self, marks: @marks.shade(root), roots_scanned: @roots_scanned + 1 }
  } else if @marks.waiting.first() is some(index) {
    rest = Marks { ..@marks, waiting: @marks.waiting[1..] }
    Collector { ..self, marks: rest.shade_all(@links_of(index)) }
  } else {
    marks = Marks { colors: flipped(@marks.colors), waiting: [] }
    Collector { ..self, marks, roots_scanned: 0, cycles: @cycles + 1 }
  }
}

pub spec fn Collector.after(self, steps: Int) -> Collector {
  if steps <= 0 { self } else { @after(steps - 1).step() }
}

pub spec fn Collector.links_of(self, index: u32) -> List<u32> { @links.get(index) else [] }

pub spec fn flipped(colors: [Color]) -> List<Color> {
  opaque

  claim result.size == colors.size
  claim every index in 0..colors.size {
    result[index]
      == if index == 0 {
        Color.visited
      } else if colors[index] == :visited {
        Color.unvisited
      } else {
        Color.free
      }
  }

  if colors.size == 0 { return [] }
  colors
    .map(color => if color == :visited { Color.unvisited } else { Color.free })
    .with_item_at(0, :visited)
}

// No root or object in use refers to a free object, and nothing that's been scanned refers to an
// unvisited one.
pub spec fn Collector.is_sound(self) -> Bool {
  colors = @marks.colors
  0 < colors.size <= 1 << 32
    and @links.size == colors.size
    and colors[0] == :visited
    and 0 <= @roots_scanned <= @roots.size
    and (every index in @marks.waiting { 0 < index < colors.size and colors[index] == :visited })
    and (every slot, root in @roots {
      is_in_use(colors, root) and (slot >= @roots_scanned or colors[root] == :visited)
    })
    and every index in 1..colors.size {
      colors[index] == :free or every target in @links[index] {
        is_in_use(colors, target)
          and (colors[target] == :visited
            or colors[index] == :unvisited
            or @marks.waiting.has(u32(index)))
      }
    }
}

// The host's edits. A new object counts as scanned, and one that's stored where the collector has
// already looked is shaded.

pub spec fn Collector.with_object(self, index: u32, links: List<u32>) -> Collector {
  require index < @marks.colors.size, index < @links.size

  marks = Marks { ..@marks, colors: @marks.colors.with_item_at(index, :visited) }
  Collector { ..self, marks, links: @links.with_item_at(index, links) }
}

pub spec fn Collector.with_copy(self, index: u32, original: u32) -> Collector {
  require index < @marks.colors.size, index < @links.size
  claim result.marks.colors.get(index) == :visited

  added = @with_object(index, @links_of(original))
  proof shade_all_visits(added.marks, @links_of(original))
  Collector { ..added, marks: added.marks.shade_all(@links_of(original)) }
}

pub spec fn Collector.with_root(self, slot: Int, target: u32) -> Collector {
  require 0 <= slot < @roots.size

  marks = if slot < @roots_scanned { @marks.shade(target) } else { @marks }
  Collector { ..self, marks, roots: @roots.with_item_at(slot, target) }
}

pub spec fn Collector.with_link(self, source: u32, slot: Int, target: u32) -> Collector {
  require source < @marks.colors.size, source < @links.size, 0 <= slot < @links[source].size

  marks = if @marks.colors[source] == :visited { @marks.shade(target) } else { @marks }
  Collector {
    ..self,
    marks,
    links: @links.with_item_at(source, @links[source].with_item_at(slot, target)),
  }
}
