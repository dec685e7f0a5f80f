// Why garbage is free within two cycles. A group that nothing else refers to is never found, so the
// end of one cycle leaves it unvisited at best, and the end of the next frees it.

part of treadmill

// Whether nothing outside a group refers to it, and it's as far gone as it should be if that's been
// so from the cycle `since`. The group has a Bool for each object.
spec fn is_doomed(plain: Collector, group: [Bool], since: Int) -> Bool {
  colors = plain.marks.colors
  group.size == colors.size
    and plain.links.size == colors.size
    and not is_among(group, no_object)
    and since <= plain.cycles
    and (every root in plain.roots { not is_among(group, root) })
    and every index in 1..colors.size {
      if group[index] {
        (plain.cycles <= since or colors[index] != :visited)
          and (plain.cycles <= since + 1 or colors[index] == :free)
      } else {
        colors[index] == :free or every target in plain.links[index] { not is_among(group, target) }
      }
    }
}

spec fn is_among(group: [Bool], index: u32) -> Bool { index < group.size and group[index] }

proof fn doomed_after_step(plain: Collector, group: [Bool], since: Int) {
  require plain.is_sound(), is_doomed(plain, group, since)
  claim is_doomed(plain.step(), group, since)

  if plain.roots_scanned == plain.roots.size and plain.marks.waiting.first() is some(index) {
    shade_all_visits(
      Marks { ..plain.marks, waiting: plain.marks.waiting[1..] },
      plain.links_of(index),
    )
  }
}

proof fn doomed_after_steps(plain: Collector, group: [Bool], since: Int, steps: Int) {
  require plain.is_sound(), is_doomed(plain, group, since)
  claim is_doomed(plain.after(steps), group, since)

  if steps > 0 {
    doomed_after_steps(plain, group, since, steps - 1)
    plain.stays_sound(steps - 1)
    doomed_after_step(plain.after(steps - 1), group, since)
  }
}

proof fn doomed_with_copy(plain: Collector, group: [Bool], since: Int, index: u32, original: u32) {
  require plain.is_sound(), is_doomed(plain, group, since), no_object < index < group.size
  require every target in plain.links_of(original) { not is_among(group, target) }
  claim is_doomed(plain.with_copy(index, original), group.with_item_at(index, false), since)

  spec links = plain.links_of(original)
  shade_all_visits(plain.with_object(index, links).marks, links)
}

// The objects that some events have, or had last. One leaves the group when it's reused.
spec fn objects_of(generations: [Int], events: [Handle]) -> List<Bool> {
  opaque

  claim result.size == generations.size
  claim every index in 0..generations.size {
    result[index] == any event in events {
      event.index == index and event.generation == generations[index]
    }
  }

  range_list(0, generations.size).map(
    index => events.any(
      event => event.index == index and generations.get(index) == event.generation
    )
  )
}

internal spec fn Treadmill.has_doomed(self, events: [Handle], since: Int) -> Bool {
  (every event in events { @has_issued(event) })
    and is_doomed(@as_plain(), objects_of(@ring.stamps.generations, events), since)
}

internal proof fn Treadmill.cut_off_is_doomed(self, events: [Handle]) {
  require @is_cut_off(events)
  claim @has_doomed(events, @completed_cycles())

  spec group = objects_of(@ring.stamps.generations, events)
  prove every index in 1..group.size {
    if not group[index] and is_in_use(@ring.stamps.colors, index) {
      every target in @link_lists[index] { not is_among(group, target) }
    }
  } by {
    if @handle_of(u32(index)) is some(source) {
      prove every slot in 0..link_count {
        @link(source, slot) == @handle_of(@link_lists[index][slot])
      }
    }
  }
}

// Whether every group that was doomed still is, unless it has an event that was just stored.
internal spec fn Treadmill.keeps_doomed(
  self,
  before: Treadmill<T, link_count>,
  stored: [Handle?],
) -> Bool {
  every events: List<Handle> {
    every since: Int {
      not before.has_doomed(events, since)
        or (any target in stored { target is some(event) and events.has(event) })
        or @has_doomed(events, since)
    }
  }
}

// Each of the lemmas below requires what its call claims.

internal proof fn Treadmill.doomed_after_collect(
  self,
  before: Treadmill<T, link_count>,
  steps: Int,
) {
  require @ring.stamps.generations == before.ring.stamps.generations
  require @as_plain() == before.as_plain().after(steps)
  claim @keeps_doomed(before, [])

  prove every events: List<Handle> {
    every since: Int {
      if before.has_doomed(events, since) { @has_doomed(events, since) }
    }
  } by {
    doomed_after_steps(
      before.as_plain(),
      objects_of(@ring.stamps.generations, events),
      since,
      steps,
    )
  }
}

internal proof fn Treadmill.doomed_after_set_root(
  self,
  before: Treadmill<T, link_count>,
  slot: Size,
  target: Handle?,
) {
  require @ring.stamps.generations == before.ring.stamps.generations
  require slot < before.root_count(), target is not some(event) or before.has(event)
  require @as_plain() == before.as_plain().with_root(slot, object_of(target))
  claim @keeps_doomed(before, [target])
}

internal proof fn Treadmill.doomed_after_set_link(
  self,
  before: Treadmill<T, link_count>,
  source: Handle,
  slot: Size,
  target: Handle?,
) {
  require @ring.stamps.generations == before.ring.stamps.generations
  require slot < link_count, before.has(source), target is not some(event) or before.has(event)
  require @as_plain() == before.as_plain().with_link(source.index, slot, object_of(target))
  claim @keeps_doomed(before, [target])
}

internal proof fn Treadmill.doomed_after_allocate(
  self,
  before: Treadmill<T, link_count>,
  event: Handle,
) {
  require event.index < before.values.size, not before.has_issued(event)
  require @ring.stamps.generations
    == before.ring.stamps.generations.with_item_at(event.index, event.generation)
  require @as_plain() == before.as_plain().with_object(event.index, no_links(link_count))
  claim @keeps_doomed(before, [])

  prove every events: List<Handle> {
    every since: Int {
      if before.has_doomed(events, since) { @has_doomed(events, since) }
    }
  } by {
    prove objects_of(@ring.stamps.generations, events)
      == objects_of(before.ring.stamps.generations, events).with_item_at(event.index, false)
  }
}

internal proof fn Treadmill.doomed_after_copy(
  self,
  before: Treadmill<T, link_count>,
  original: Handle,
  event: Handle,
  links: [Handle?],
) {
  require before.has(original), event.index < before.values.size, not before.has_issued(event)
  require @ring.stamps.generations
    == before.ring.stamps.generations.with_item_at(event.index, event.generation)
  require @as_plain() == before.as_plain().with_copy(event.index, original.index)
  require links.size == link_count,
    every slot, target in links { target == before.link(original, slot) }
  claim @keeps_doomed(before, links)

  prove every events: List<Handle> {
    every since: Int {
      if before.has_doomed(events, since) and every slot in 0..link_count {
        before.link(original, slot) is not some(target) or not events.has(target)
      } {
        @has_doomed(events, since)
      }
    }
  } by {
    spec group = objects_of(before.ring.stamps.generations, events)
    prove objects_of(@ring.stamps.generations, events) == group.with_item_at(event.index, false)
    doomed_with_copy(before.as_plain(), group, since, event.index, original.index)
  }
}
