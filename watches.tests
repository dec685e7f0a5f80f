type Object = u32 where it < 5
type Step = add(Object) | remove(Object) | check(Object) | check_next | uncheck_all

test "watches agree with two plain sets" (steps: List<Step>) {
  var watches = Watches.new(5), watched = Set<u32>(), unchecked = Set<u32>()
  for step in steps {
    match step {
      :add(index) => if not watched.has(index) {
        watches.add(index)
        watched.add(index)
      }
      :remove(index) => if watched.has(index) {
        watches.remove(index)
        _ = watched.swap_remove(index)
        _ = unchecked.swap_remove(index)
      }
      :check(index) => if unchecked.has(index) {
        watches.mark_checked(index)
        _ = unchecked.swap_remove(index)
      }
      :check_next => if not unchecked.is_empty() {
        index = watches.next_unchecked()
        expect unchecked.has(index)
        watches.mark_checked(index)
        _ = unchecked.swap_remove(index)
      }
      :uncheck_all => {
        watches.uncheck_all()
        unchecked = copy watched
      }
    }

    expect watches.count == watched.size and watches.unchecked == unchecked.size
    for index in 0..u32(6) {
      expect watches.has(index) == watched.has(index)
      expect watches.is_unchecked(index) == unchecked.has(index)
    }
  }
}
