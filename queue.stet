// A first-in, first-out queue. Unlike a Deque, it has all of its memory from the start.
pub type Queue<T: Plain> { slots: List<T>, first: Size = 0, pub readonly count: Size = 0 }
  claim @count <= @slots.size, @first < max(@slots.size, 1)

pub fn Queue.new(capacity: Size, blank: T) -> Queue<T> {
  // `List.filled` can leave zeros unwritten, which would cause page faults on the audio thread.
  Queue { slots: List.filled_by(capacity, _ => blank) }
}

pub fn Queue.capacity(self) -> Size { @slots.size }

pub fn Queue.push(edit self, item: T) {
  proved require @count < @capacity()

  @slots[wrapped(@first + @count, @slots.size)] = item
  @count += 1
}

pub fn Queue.pop(edit self) -> T? {
  if @count == 0 { return none }

  item = @slots[@first]
  @first = wrapped(@first + 1, @slots.size)
  @count -= 1
  some(item)
}

fn wrapped(place: Int, size: Size) -> Int {
  if place < size { place } else { place - size }
}
