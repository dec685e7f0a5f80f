// How a watch becomes a notice.
//
// A cycle's end frees watched events like any others, without looking at them. The next cycle
// begins by checking each watch, and posts a notice if its event has gone. Until then the value is
// still in the free object, so `allocate` posts the notice itself if it gets there first.

part of treadmill

// Checks as many watches as a dose allows, and returns how many.
fn Treadmill.check_watches(edit self, dose: Size) -> Size {
  claim result == min(dose, old @watches.unchecked), result > 0 or identical(self, old self)
  claim @watches.unchecked == old @watches.unchecked - result, @has_same_watches(old self)

  count = min(dose, @watches.unchecked)
  for _ in 0..count { @check_watch(@watches.next_unchecked()) }

  count
}

// Checks any watch on the object that `allocate` is about to reuse. Like `barrier`, it's `simd` so
// that it stays out of the host's loops.
simd fn Treadmill.check_next_free(edit self) {
  claim @has_same_watches(old self)
  claim if @ring.next_free() is some(index) {
    not @watches.has(index)
  } else {
    identical(self, old self)
  }

  if @ring.next_free() is some(index) and @watches.is_unchecked(index) { @check_watch(index) }
}

// Turns a watch into a notice if its event has been reclaimed.
fn Treadmill.check_watch(edit self, index: u32) {
  proved require @watches.is_unchecked(index)
  claim @watches.unchecked == old @watches.unchecked - 1, @has_same_watches(old self)

  handle = Handle { index, generation: @ring.stamps.last_generation(index) }
  if @has(handle) {
    @watches.mark_checked(index)
  } else {
    @watches.remove(index)
    @notices.push(Notice { handle, value: @values[index] })
  }
}
