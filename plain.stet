// A plain collector, which the real one is proved to agree with. It has no ring, stamps or batches,
// and is never compiled.

// A visited object is either waiting or scanned.
pub type Color = free | unvisited | visited

// Each object's color, and those that are waiting, in the order that they'll be scanned.
pub spec data Marks { colors: List<Color>, waiting: List<u32> }

pub spec fn is_in_use(colors: [Color], index: Int) -> Bool {
  0 <= index < colors.size and colors[index] != :free
}

pub spec fn are_in_use(colors: [Color], objects: [u32]) -> Bool {
  every index in objects { is_in_use(colors, index) }
}

pub spec fn Marks.shade(self, index: u32) -> Marks {
  if index < @colors.size and @colors[index] == :unvisited {
    Marks { colors: @colors.with_item_at(index, :visited), waiting: @waiting + [index] }
  } else {
    self
  }
}

pub spec fn Marks.shade_all(self, objects: [u32]) -> Marks {
  last = objects.last() else return self
  @shade_all(objects[..objects.size - 1]).shade(last)
}
