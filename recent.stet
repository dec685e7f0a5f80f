import ./resident { resident_list }

// The last few indexes that were added, in a circular buffer.
pub type Recent {
  items: List<u32>,
  end: u32 = 0,
  pub readonly added: ProofOnly<List<u32>> = proof_only([]),
} where items.size.is_power_of_two()
  claim @items.size <= 1 << 30
  claim every at in max(0, @added.size - @items.size)..@added.size {
    @items[wrapped_before_start((@end & (@items.size - 1)) - @added.size + at, @items.size)]
      == @added[at]
  }

// Makes a buffer that keeps more than `count`.
pub fn Recent.new(count: Size) -> Recent {
  require count < 1 << 30

  Recent { items: resident_list(1 << count.bit_width(), u32(0)) }
}

pub fn Recent.size(self) -> Size { @items.size }

pub fn Recent.add(edit self, index: u32) {
  claim @added == old @added + [index]

  @items[@place_of(@end)] = index
  @end +%= 1
  @added = proof_only(@added + [index])
}

pub fn Recent.add_all(edit self, indexes: [u32]) {
  claim @added == old @added + indexes

  start = @place_of(@end)
  if start + indexes.size <= @items.size {
    proof move_end(@end, u32(indexes.size), @items.size)
    @items[start..start + indexes.size].copy_from(indexes)
    @end +%= u32(indexes.size)
    @added = proof_only(@added + indexes)
  } else {
    for index in indexes { @add(index) }
  }
}

// Fills a batch with the oldest of the last `count` indexes, in the order that they were added.
pub fn Recent.read(self, count: u32, edit batch: [u32]) {
  require batch.size <= count <= @size()
  proved require count <= @added.size
  claim batch == @added[@added.size - count..][..batch.size]

  proof move_end(@end, count, @items.size)
  start = @place_of(@end -% count)
  split = min(batch.size, @items.size - start)
  batch[..split].copy_from(@items[start..start + split])
  batch[split..].copy_from(@items[..batch.size - split])
}

fn Recent.place_of(self, position: u32) -> Size { position & (@items.size - 1) }

spec fn wrapped_before_start(place: Int, size: Int) -> Int {
  if place < 0 { place + size } else { place }
}

// It does no harm that `end` wraps at 2^32, since the buffer's size divides that.
proof fn move_end(end: u32, count: u32, size: Size) {
  require size.is_power_of_two(), size <= 1 << 30, count <= size

  spec place = end & (size - 1)
  claim 0 <= place < size
  claim (end +% count) & (size - 1) == wrapped_before_start(place + count - size, size) by bits
  claim (end -% count) & (size - 1) == wrapped_before_start(place - count, size) by bits
}
