import ./resident { resident_list }

// A first-in, first-out queue. Unlike a Deque, it has all of its memory from the start.
pub type Queue<T: Plain> {
  slots: List<T>,
  first: Size = 0,
  pub readonly count: Size = 0,
  pub readonly items: ProofOnly<List<T>> = proof_only([]),
}
  claim @count <= @slots.size, @first < max(@slots.size, 1), @items.size == @count
  claim every at in 0..@count {
    identical(@items[at], @slots[wrapped_past_end(@first + at, @slots.size)])
  }

pub fn Queue.new(capacity: Size, blank: T) -> Queue<T> {
  claim result.capacity() == capacity, result.count == 0

  Queue { slots: resident_list(capacity, blank) }
}

pub fn Queue.capacity(self) -> Size { @slots.size }

pub fn Queue.push(edit self, item: T) {
  proved require @count < @capacity()
  claim identical(@items, old @items + [item])

  @slots[wrapped_past_end(@first + @count, @slots.size)] = item
  @count += 1
  @items = proof_only(@items + [item])
}

pub fn Queue.pop(edit self) -> T? {
  claim identical(result, (old @items).first())
  claim if result is none {
    identical(self, old self)
  } else {
    identical(@items, (old @items)[1..])
  }

  if @count == 0 { return none }

  item = @slots[@first]
  @first = wrapped_past_end(@first + 1, @slots.size)
  @count -= 1
  @items = proof_only(@items[1..])
  some(item)
}

fn wrapped_past_end(place: Int, size: Size) -> Int {
  if place < size { place } else { place - size }
}
