// Runs the package beside a plain graph that knows nothing of colors, rings or barriers, and checks
// the rules in NOTES.md after every action.
import random
import treadmill { Handle, NoRoom, PoolDry, Reclaimed, Treadmill }

const root_count = 2
const link_count = 2

// A number picks one of the events still in the pool, whether it's reachable or garbage.
type Action =
  | allocate
  | copy(u8)
  | set_root(Bool, u8?)
  | set_link(u8, Bool, u8?)
  | retune(u8)
  | collect(Dose)
  | watch(u8)
  | cancel_watch(u8)
  | take_notice

type Dose = Int where 0 <= it <= 6

// `needed_in` is the last cycle in which the event was new, reachable or stored by the host.
type ModelEvent { pitch: Int, links: [Handle?; link_count], needed_in: Int }

type DueNotice { pitch: Int, reclaimed_at: Int }

type Trial {
  pool: Treadmill<Int, link_count>,
  capacity: Int,
  events: Map<Handle, ModelEvent> = Map(),
  roots: [Handle?; root_count] = [none; root_count],
  reclaimed: Set<Handle> = Set(),
  cycles: Int = 0,
  last_pitch: Int = 0,
  room: Int,
  watched: Set<Handle> = Set(),
  due: Map<Handle, DueNotice> = Map(),
  steps_in_cycle: Int = 0,
}

fn Trial.new(capacity: Int, room: Int = 0) -> Trial {
  Trial { pool: Treadmill<Int, link_count>.new(capacity, root_count, 0, room), capacity, room }
}

fn Trial.act(edit self, action: Action) {
  match action {
    :allocate => @allocate()
    :copy(pick) => if @picked(pick) is some(original) { @copy(original) }
    :set_root(is_second, pick) => {
      target = @picked(pick)
      @pool.set_root(Int(is_second), target)
      @roots[Int(is_second)] = target
      @note_needed([target])
    }
    :set_link(source_pick, is_second, pick) => if @picked(source_pick) is some(source) {
      target = @picked(pick)
      @pool.set_link(source, Int(is_second), target)
      @event(source).links[Int(is_second)] = target
      @note_needed([target])
    }
    :retune(pick) => if @picked(pick) is some(handle) {
      @last_pitch += 1
      if edit @pool.get(handle) is some(pitch) { pitch = @last_pitch }
      @event(handle).pitch = @last_pitch
    }
    :collect(dose) => @collect(dose)
    :watch(pick) => if @picked(pick) is some(handle) { @watch(handle) }
    :cancel_watch(pick) => if @picked(pick) is some(handle) {
      @pool.cancel_watch(handle)
      _ = @watched.swap_remove(handle)
    }
    :take_notice => @take_notice()
  }

  @note_needed(@roots)
  @expect_same_contents()
}

fn Trial.allocate(edit self) {
  if @events.size == @capacity {
    expect @pool.allocate(0) fails PoolDry {}
    return
  }

  @last_pitch += 1
  handle = @pool.allocate(@last_pitch)
  expect not @events.has(handle) and not @reclaimed.has(handle)
  @events[handle] = ModelEvent { pitch: @last_pitch, links: [none; link_count], needed_in: @cycles }
}

fn Trial.copy(edit self, original: Handle) {
  for handle in @due.keys() { expect @pool.copy(handle) fails Reclaimed { handle } }
  if @events.size == @capacity {
    expect @pool.copy(original) fails PoolDry {}
    return
  }

  handle = @pool.copy(original)
  expect not @events.has(handle) and not @reclaimed.has(handle)
  @events[handle] = ModelEvent { ..@event(original), needed_in: @cycles }
  @note_needed(@event(handle).links)
}

fn Trial.watch(edit self, handle: Handle) {
  if not @watched.has(handle) and @watched.size + @due.size == @room {
    expect @pool.watch(handle) fails NoRoom {}
    return
  }

  @pool.watch(handle)
  @watched.add(handle)
}

fn Trial.take_notice(edit self) {
  for handle in @due.keys() {
    expect @pool.watch(handle) fails Reclaimed { handle }
    expect @pool.cancel_watch(handle) fails Reclaimed { handle }
  }

  notice = @pool.take_notice() else {
    expect @due.all((_, due) => due.reclaimed_at == @cycles)
    return
  }

  taken = @due.swap_remove(notice.handle) else panic("that notice wasn't due")
  expect notice.value == taken.pitch
  expect @due.all((_, due) => due.reclaimed_at >= taken.reclaimed_at)
}

fn Trial.collect(edit self, dose: Dose) {
  progress = @pool.collect(dose)
  expect if progress.completed_cycle { 0 < progress.steps <= dose } else { progress.steps == dose }
  if progress.completed_cycle { @cycles += 1 }

  reachable = @reachable_from(@roots)
  freed = @events.keys().filter(handle => not @pool.has(handle))
  expect progress.freed == freed.size
  for handle in freed {
    expect progress.completed_cycle and not reachable.has(handle)
    if @watched.has(handle) {
      _ = @watched.swap_remove(handle)
      @due[handle] = DueNotice { pitch: @event(handle).pitch, reclaimed_at: @cycles }
    }

    _ = @events.swap_remove(handle)
    @reclaimed.add(handle)
  }

  // Garbage is free within two completed cycles.
  expect @events.all((_, event) => @cycles < event.needed_in + 2)

  // Beyond the roots, the survivors and its last step, a cycle takes at most the room.
  @steps_in_cycle += progress.steps
  expect @steps_in_cycle <= root_count + @events.size + 1 + min(@room, @capacity)
  if progress.completed_cycle { @steps_in_cycle = 0 }
}

// This covers uncollected garbage too, since the host may still read it or store it again.
fn Trial.expect_same_contents(self) {
  for slot, target in @roots { expect @pool.root(slot) == target }
  for handle, event in @events {
    expect @pool.get(handle) == event.pitch
    for slot, target in event.links {
      expect @pool.link(handle, slot) == target
      if target is some(linked) { expect @pool.has(linked) }
    }
  }

  expect @reclaimed.all(handle => not @pool.has(handle))
  census = @pool.census()
  expect census.free == @capacity - @events.size
  expect census.unvisited + census.waiting + census.scanned == @events.size
  expect @pool.completed_cycles() == @cycles
  expect @pool.room_left() == @room - @watched.size - @due.size
}

fn Trial.event(self, handle: Handle) -> edit ModelEvent {
  @events.get(handle) else panic("a link leads to a reclaimed event")
}

fn Trial.picked(self, pick: u8?) -> Handle? {
  if @events.is_empty() { none } else { @events.keys()[Int(try pick) % @events.size] }
}

fn Trial.note_needed(edit self, starts: [Handle?]) {
  for handle in @reachable_from(starts) { @event(handle).needed_in = @cycles }
}

fn Trial.reachable_from(self, starts: [Handle?]) -> Set<Handle> {
  var seen = Set<Handle>(), pending = copy starts
  while pending.pop() is some(next) {
    if next is some(handle) and not seen.has(handle) {
      seen.add(handle)
      pending.extend(@event(handle).links)
    }
  }

  seen
}

test "any list of actions keeps the rules" (actions: List<Action>) {
  var trial = Trial.new(each(0, 1, 3), room: each(0, 2))
  for action in actions { trial.act(action) }
}

// Generated lists are short, and seldom build a graph that takes several doses to scan.
test "a long session keeps the rules" (seed: u32) {
  var rng = random.new(seed), trial = Trial.new(12)
  for _ in 0..400 { trial.act(random_action(edit rng)) }
  expect trial.cycles >= 2
}

test "a long session with watches keeps the rules" (seed: u32) {
  var rng = random.new(seed), trial = Trial.new(each(2, 12), room: each(3, 20))
  for _ in 0..400 {
    trial.act(match rng.below(16) {
      0..=2 => :watch(u8(rng.below(256)))
      3 => :cancel_watch(u8(rng.below(256)))
      4 => :take_notice
      else => random_action(edit rng)
    })
  }

  // Once the host lets go of everything, every watch ends in a notice, and no event is left.
  for is_second in [false, true] { trial.act(:set_root(is_second, none)) }
  last_cycle = trial.cycles + 3
  while trial.cycles < last_cycle { trial.act(:collect(6)) }
  for _ in 0..trial.room { trial.act(:take_notice) }
  expect trial.watched.is_empty() and trial.due.is_empty() and trial.events.is_empty()
}

fn random_action(edit rng: random.Rng) -> Action {
  target = if rng.below(4) == 0 { none } else { some(u8(rng.below(256))) }
  match rng.below(13) {
    0 | 1 => :allocate
    2 => :set_root(rng.below(2) == 0, target)
    3 => :retune(u8(rng.below(256)))
    4..=7 => :set_link(u8(rng.below(256)), rng.below(2) == 0, target)
    8 => :copy(u8(rng.below(256)))
    else => :collect(rng.below(4))
  }
}
