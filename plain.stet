// A plain collector, which the real one is proved to agree with. It has no ring, stamps or batches,
// and is never compiled.

// A visited object is either waiting or scanned.
pub type Color = free | unvisited | visited

// Each object's color, and those that are waiting, in the order that they'll be scanned.
pub spec data Marks { colors: List<Color>, waiting: List<u32> }

pub spec fn is_in_use(colors: [Color], index: Int) -> Bool {
  0 <= index < colors.size and colors[index] != :free
}

pub spec fn are_in_use(colors: [Color], objects: [u32]) -> Bool {
  every index in objects { is_in_use(colors, index) }
}

pub spec fn Marks.shade(self, index: u32) -> Marks {
  if index < @colors.size and @colors[index] == :unvisited {
    Marks { colors: @colors.with_item_at(index, :visited), waiting: @waiting + [index] }
  } else {
    self
  }
}

pub spec fn Marks.shade_all(self, objects: [u32]) -> Marks {
  last = objects.last() else return self
  @shade_all(objects[..objects.size - 1]).shade(last)
}

// Shading adds the same objects to the queue whatever was in it. Each was unvisited, none is added
// twice, and no other changes its color.
pub proof fn shade_all_adds(marks: Marks, objects: [u32]) {
  spec alone = Marks { colors: marks.colors, waiting: [] }.shade_all(objects)
  claim marks.shade_all(objects)
    == Marks { colors: alone.colors, waiting: marks.waiting + alone.waiting }
  claim alone.colors.size == marks.colors.size, alone.waiting.all_distinct(index => index)
  claim every index in alone.waiting {
    index < marks.colors.size
      and marks.colors[index] == :unvisited
      and alone.colors[index] == :visited
  }

  claim every index in 0..marks.colors.size {
    alone.colors[index] == marks.colors[index] or any added in alone.waiting { added == index }
  }

  if objects.size > 0 { shade_all_adds(marks, objects[..objects.size - 1]) }
}
