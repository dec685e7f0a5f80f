// The last few indexes that were added, in a circular buffer.
pub type Recent { items: List<u32>, end: u32 = 0 } where items.size.is_power_of_two()

// Makes a buffer that keeps more than `count`.
pub fn Recent.new(count: Size) -> Recent {
  Recent { items: List.filled_by(1 << count.bit_width(), _ => u32(0)) }
}

pub fn Recent.size(self) -> Size { @items.size }

pub fn Recent.add(edit self, index: u32) {
  @items[@place_of(@end)] = index
  @end +%= 1
}

pub fn Recent.add_all(edit self, indexes: [u32]) {
  start = @place_of(@end)
  if start + indexes.size <= @items.size {
    @items[start..start + indexes.size].copy_from(indexes)
    @end +%= u32(indexes.size)
  } else {
    for index in indexes { @add(index) }
  }
}

// Fills a batch with the oldest of the last `count` indexes, in the order that they were added.
pub fn Recent.read(self, count: u32, edit batch: [u32]) {
  require batch.size <= count <= @size()

  start = @place_of(@end -% count)
  split = min(batch.size, @items.size - start)
  batch[..split].copy_from(@items[start..start + split])
  batch[split..].copy_from(@items[..batch.size - split])
}

fn Recent.place_of(self, position: u32) -> Size { position & (@items.size - 1) }
