// Lemmas about the plain collector.

part of plain

// Shading adds the same objects to the queue whatever was in it. Each was unvisited, none is added
// twice, and no other changes its color.
pub proof fn shade_all_adds(marks: Marks, objects: [u32]) {
  spec alone = Marks { colors: marks.colors, waiting: [] }.shade_all(objects)
  claim marks.shade_all(objects)
    == Marks { colors: alone.colors, waiting: marks.waiting + alone.waiting }
  claim alone.colors.size == marks.colors.size, alone.waiting.all_distinct(index => index)
  claim every index in alone.waiting {
    index < marks.colors.size
      and marks.colors[index] == :unvisited
      and alone.colors[index] == :visited
  }

  claim every index in 0..marks.colors.size {
    alone.colors[index] == marks.colors[index] or any added in alone.waiting { added == index }
  }

  if objects.size > 0 { shade_all_adds(marks, objects[..objects.size - 1]) }
}

proof fn shade_all_joins(marks: Marks, first: [u32], second: [u32]) {
  claim marks.shade_all(first + second) == marks.shade_all(first).shade_all(second)

  if second.size > 0 { shade_all_joins(marks, first, second[..second.size - 1]) }
}

// Whether shading, and nothing else, has happened between two sets of marks.
spec fn is_shaded(was: Marks, now: Marks) -> Bool {
  now.colors.size == was.colors.size
    and (every index in was.waiting { now.waiting.has(index) })
    and (every index in now.waiting {
      was.waiting.has(index)
        or (index < was.colors.size
          and was.colors[index] == :unvisited
          and now.colors[index] == :visited)
    })
    and every index in 0..min(was.colors.size, 1 << 32) {
      now.colors[index] == was.colors[index]
        or (was.colors[index] == :unvisited
          and now.colors[index] == :visited
          and now.waiting.has(u32(index)))
    }
}

pub proof fn shade_all_visits(marks: Marks, objects: [u32]) {
  spec now = marks.shade_all(objects)
  claim is_shaded(marks, now)
  claim every index in objects {
    index >= marks.colors.size or now.colors[index] != :unvisited
  }

  claim every index in 0..min(marks.colors.size, 1 << 32) {
    now.colors[index] == marks.colors[index] or objects.has(u32(index))
  }

  if objects.size > 0 { shade_all_visits(marks, objects[..objects.size - 1]) }
}

proof fn Collector.step_is_sound(self) {
  require @is_sound()
  claim @step().is_sound()

  if @roots_scanned == @roots.size and @marks.waiting.size > 0 {
    shade_all_visits(Marks { ..@marks, waiting: @marks.waiting[1..] }, @links_of(@marks.waiting[0]))
  }
}

pub proof fn Collector.stays_sound(self, steps: Int) {
  require @is_sound()
  claim @after(steps).is_sound()

  if steps > 0 {
    @stays_sound(steps - 1)
    @after(steps - 1).step_is_sound()
  }
}

pub proof fn Collector.steps_add_up(self, first: Int, second: Int) {
  require first >= 0, second >= 0
  claim @after(first).after(second) == @after(first + second)

  if second > 0 { @steps_add_up(first, second - 1) }
}

// Shading several roots at once is the same as taking that many steps.
pub proof fn Collector.root_batch(self, count: Int) {
  require 0 <= @roots_scanned, 0 <= count <= @roots.size - @roots_scanned

  spec end = @roots_scanned + count
  claim @after(count) == Collector {
    ..self,
    marks: @marks.shade_all(@roots[@roots_scanned..end]),
    roots_scanned: end,
  }

  if count > 0 { @root_batch(count - 1) }
}

// All that some objects refer to, in order.
pub spec fn targets_of(links: [List<u32>], batch: [u32]) -> List<u32> {
  last = batch.last() else return []
  targets_of(links, batch[..batch.size - 1]) + (links.get(last) else [])
}

// So is taking several objects off the queue, and only then shading all that they refer to.
pub proof fn Collector.object_batch(self, count: Int) {
  require @roots_scanned == @roots.size, 0 <= count <= @marks.waiting.size

  spec rest = Marks { ..@marks, waiting: @marks.waiting[count..] }
  claim @after(count)
    == Collector { ..self, marks: rest.shade_all(targets_of(@links, @marks.waiting[..count])) }

  if count > 0 {
    spec earlier = targets_of(@links, @marks.waiting[..count - 1])
    @object_batch(count - 1)
    shade_all_adds(Marks { ..@marks, waiting: @marks.waiting[count - 1..] }, earlier)
    shade_all_adds(rest, earlier)
    shade_all_joins(rest, earlier, @links_of(@marks.waiting[count - 1]))
  }
}

pub proof fn Collector.targets_are_in_use(self, count: Int) {
  require @is_sound(), 0 <= count <= @marks.waiting.size
  claim are_in_use(@marks.colors, targets_of(@links, @marks.waiting[..count]))

  if count > 0 { @targets_are_in_use(count - 1) }
}

pub proof fn Collector.new_object_is_sound(self, index: u32, links: List<u32>) {
  require @is_sound(), index < @marks.colors.size, @marks.colors[index] == :free
  require every target in links { target == 0 }
  claim @with_object(index, links).is_sound()
}

pub proof fn Collector.new_root_is_sound(self, slot: Int, target: u32) {
  require @is_sound(), 0 <= slot < @roots.size, is_in_use(@marks.colors, target)
  claim @with_root(slot, target).is_sound()
}

pub proof fn Collector.new_link_is_sound(self, source: u32, slot: Int, target: u32) {
  require @is_sound(), is_in_use(@marks.colors, source), is_in_use(@marks.colors, target)
  require 0 <= slot < @links[source].size
  claim @with_link(source, slot, target).is_sound()
}

pub proof fn shading_frees_nothing(marks: Marks, objects: [u32]) {
  claim marks.shade_all(objects).colors.size == marks.colors.size
  claim every index in 0..marks.colors.size {
    is_in_use(marks.shade_all(objects).colors, index) == is_in_use(marks.colors, index)
  }
}

// Whether no object has come back, and none has been freed unless a cycle was completed.
pub spec fn Collector.only_frees(self, later: Collector) -> Bool {
  later.marks.colors.size == @marks.colors.size
    and later.cycles >= @cycles
    and every index in 1..@marks.colors.size {
      (@marks.colors[index] != :free and later.cycles > @cycles)
        or is_in_use(later.marks.colors, index) == is_in_use(@marks.colors, index)
    }
}

pub proof fn Collector.steps_only_free(self, steps: Int) {
  claim @only_frees(@after(steps))

  if steps > 0 {
    spec last = @after(steps - 1)
    @steps_only_free(steps - 1)
    if last.marks.waiting.size > 0 {
      shading_frees_nothing(
        Marks { ..last.marks, waiting: last.marks.waiting[1..] },
        last.links_of(last.marks.waiting[0]),
      )
    }
  }
}

// A visited object stays so for the rest of its cycle, and is in use for all of the next.
pub proof fn Collector.visited_objects_last(self, steps: Int) {
  spec later = @after(steps)
  claim later.marks.colors.size == @marks.colors.size, later.cycles >= @cycles
  claim every index in 1..min(@marks.colors.size, 1 << 32) {
    if @marks.colors[index] == :visited {
      (later.cycles > @cycles or later.marks.colors[index] == :visited)
        and (later.cycles > @cycles + 1 or later.marks.colors[index] != :free)
    }
  }

  if steps > 0 {
    spec last = @after(steps - 1)
    @visited_objects_last(steps - 1)
    if last.marks.waiting.first() is some(index) {
      shade_all_visits(
        Marks { ..last.marks, waiting: last.marks.waiting[1..] },
        last.links_of(index),
      )
    }
  }
}
