pub fn are_same_queues<T: Plain + Equal>(a: Queue<T>, b: Queue<T>) -> Bool {
  (a.slots, a.first, a.count) == (b.slots, b.first, b.count)
}

type Step = push(Int) | pop

test "a queue agrees with a Deque" (steps: List<Step>) {
  capacity = each(0, 1, 3)
  var queue = Queue<Int>.new(capacity, 0), plain = Deque<Int>()
  for step in steps {
    match step {
      :push(item) => if plain.size < capacity {
        queue.push(item)
        plain.push_back(item)
      }
      :pop => expect queue.pop() == plain.pop_front()
    }

    expect queue.count == plain.size and queue.capacity() == capacity
  }
}
