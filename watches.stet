// The set of objects that are watched, and which of them have yet to be checked in this cycle.
//
// It keeps every object in one list, and each change takes a swap or two:
//
//     0               unchecked       count
//     v               v               v
//     unchecked ...   checked ...     not watched ...
pub type Watches {
  objects: List<u32>,
  // Where each object is in that list.
  places: List<u32>,
  pub readonly unchecked: Size = 0,
  pub readonly count: Size = 0,
} where places.size == objects.size
  claim @unchecked <= @count <= @objects.size <= 1 << 32
  claim undoes(@places, @objects), undoes(@objects, @places)

// Makes an empty set, for the objects in 0..size.
pub fn Watches.new(size: Size) -> Watches {
  require size <= 1 << 32
  claim result.size() == size, result.count == 0

  Watches {
    objects: List.filled_by(size, place => u32(place)),
    places: List.filled_by(size, index => u32(index)),
  }
}

pub fn Watches.size(self) -> Size { @objects.size }

pub fn Watches.has(self, index: u32) -> Bool { index < @size() and @places[index] < @count }

pub fn Watches.is_unchecked(self, index: u32) -> Bool {
  index < @size() and @places[index] < @unchecked
}

// A new watch counts as checked, so it doesn't make this cycle longer.
pub fn Watches.add(edit self, index: u32) {
  proved require index < @size(), not @has(index)
  claim @has(index), not @is_unchecked(index), @has_same_others(old self, index)

  @move(index, @count)
  @count += 1
}

pub fn Watches.remove(edit self, index: u32) {
  proved require @has(index)
  claim not @has(index), @has_same_others(old self, index)
  claim @count == old @count - 1, @unchecked == old @unchecked - Int((old self).is_unchecked(index))

  if @is_unchecked(index) { @mark_checked(index) }
  @move(index, @count - 1)
  @count -= 1
}

pub fn Watches.next_unchecked(self) -> u32 {
  proved require @unchecked > 0
  claim @is_unchecked(result)

  @objects[@unchecked - 1]
}

pub fn Watches.mark_checked(edit self, index: u32) {
  proved require @is_unchecked(index)
  claim @has(index), not @is_unchecked(index), @has_same_others(old self, index)

  @move(index, @unchecked - 1)
  @unchecked -= 1
}

pub inline fn Watches.uncheck_all(edit self) { @unchecked = @count }

// Swaps an object with the one that's in a place.
fn Watches.move(edit self, index: u32, place: Size) {
  proved require index < @size(), place < @size()

  (other, from) = (@objects[place], @places[index])
  @objects[from] = other
  @places[other] = from
  @objects[place] = index
  @places[index] = u32(place)
}

pub spec fn Watches.has_same_others(self, before: Watches, index: u32) -> Bool {
  every other: u32 {
    other == index
      or (@has(other) == before.has(other) and @is_unchecked(other) == before.is_unchecked(other))
  }
}

spec fn undoes(backward: [u32], forward: [u32]) -> Bool {
  every from, to in forward { to < backward.size and backward[to] == from }
}
