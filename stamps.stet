// Each object's color and generation, in one 32-bit stamp, so that a single read checks a handle.
//
// The low bits name the last cycle in which the object was visited. It's waiting or scanned if
// that's this cycle, unvisited if it's the last one, and otherwise free. So counting a cycle
// recolors every object without touching any. The high bits count how often it's been handed out.
//
// Both parts run out, and neither is allowed to give a wrong answer when it does. `refresh` keeps a
// free object's color from coming round again, and a full count carries on in `overflow`.

import hint

pub type Stamps {
  words: List<u32>,
  // These stay zero for billions of events, and until then the system gives them no memory.
  overflow: List<Int>,
  color_mask: u32,
  // Colors follow a Gray code, so those of this cycle and the last differ only in `unvisited_bit`.
  visited_color: u32,
  unvisited_bit: u32,
  // The number of the current cycle, which is also how many have been completed.
  pub readonly cycle: Int,
} where cycle >= 0
  claim @color_mask < is_full and @color_mask & (@color_mask + 1) == 0
  claim (@visited_color | @unvisited_bit) & ~@color_mask == 0

// How many stamps a cycle refreshes. With more, fewer colors would do, but a flip would be slower.
const refresh_size = 64

// Small pools have bits to spare, and with more colors they seldom need refreshing.
const min_color_bits = 8

// The count is full once it carries into this bit.
const is_full: u32 = 1 << 31

// Makes stamps for free objects.
pub fn Stamps.new(count: Size) -> Stamps {
  // There are enough colors to refresh every stamp twice before they repeat.
  with_color_bits(count, max(min_color_bits, 1 + (count / refresh_size).bit_width()))
}

fn with_color_bits(count: Size, color_bits: Int) -> Stamps {
  color_mask = u32((1 << color_bits) - 1)
  Stamps {
    words: List.filled(count, color_of(-2, color_mask)),
    overflow: List.filled(count, 0),
    color_mask,
    visited_color: color_of(0, color_mask),
    unvisited_bit: color_of(0, color_mask) ^ color_of(-1, color_mask),
    cycle: 0,
  }
}

fn color_of(cycle: Int, color_mask: u32) -> u32 {
  low_bits = u32.wrap(cycle) & color_mask
  low_bits ^ (low_bits >> 1)
}

pub fn Stamps.size(self) -> Size { @words.size }

pub inline fn Stamps.prefetch(self, index: u32) { @words.prefetch(index) }

pub fn Stamps.is_in_use(self, index: u32) -> Bool {
  (@words[index] ^ @visited_color) & @color_mask & ~@unvisited_bit == 0
}

// Whether an object that's in use has yet to be found in this cycle.
pub inline fn Stamps.is_unvisited(self, index: u32) -> Bool {
  (@words[index] ^ @visited_color) & @unvisited_bit != 0
}

// Recolors an unvisited object.
pub inline fn Stamps.visit(edit self, index: u32) { @words[index] ^= @unvisited_bit }

// A number that's different each time that the object is handed out.
pub inline fn Stamps.generation(self, index: u32) -> Int {
  word = @words[index]
  if word < is_full { return word & ~@color_mask }

  hint.cold_path()
  Int(is_full) + @overflow[index]
}

// Whether there's such an object, and it's in use in that generation.
pub inline fn Stamps.has(self, index: u32, generation: Int) -> Bool {
  word = @words.get(index) else return false

  // If the object is in use, this clears its color and leaves its count.
  count = (word ^ @visited_color) & ~@unvisited_bit
  if Int(count) == generation and count & (@color_mask | is_full) == 0 { return true }

  hint.cold_path()
  @is_in_use(index) and @generation(index) == generation
}

// Makes a free object a visited one, in a new generation.
pub inline fn Stamps.reuse(edit self, index: u32) {
  word = @words[index]
  if word < is_full {
    @words[index] = ((word | @color_mask) + 1) | @visited_color
  } else {
    hint.cold_path()
    @words[index] = is_full | @visited_color
    @overflow[index] += 1
  }
}

// Makes the unvisited objects free, and the visited ones unvisited.
pub fn Stamps.next_cycle(edit self) {
  @cycle += 1
  color = color_of(@cycle, @color_mask)
  @unvisited_bit = color ^ @visited_color
  @visited_color = color
  @refresh()
}

// Gives a few free objects the color that has just become free, which is the furthest from coming
// round again. Each object gets a turn whenever half of the colors have gone by.
fn Stamps.refresh(edit self) {
  first = (@cycle & Int(@color_mask >> 1)) * refresh_size
  for index in first..min(first + refresh_size, @words.size) {
    if not @is_in_use(u32(index)) {
      @words[index] = (@words[index] & ~@color_mask) | color_of(@cycle - 2, @color_mask)
    }
  }
}
