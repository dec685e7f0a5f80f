// Each object's color and generation, in one 32-bit stamp, so that a single read checks a handle.
//
// The low bits name the last cycle in which the object was visited. It's waiting or scanned if
// that's this cycle, unvisited if it's the last one, and otherwise free. So counting a cycle
// recolors every object without touching any. The high bits count how often it's been handed out.
//
// Both parts run out, and neither is allowed to give a wrong answer when it does. `refresh` keeps a
// free object's color from coming round again, and a full count carries on in `overflow`.

pub type Stamps {
  words: List<u32>,
  // These stay zero for billions of events, and until then the system gives them no memory.
  overflow: List<Count>,
  color_mask: u32,
  // The low half is this cycle's color. The high half is negative, and differs between pools whose
  // masks do, so that one's generations can't be taken for another's colors.
  key: Int,
  // Colors follow a Gray code, so those of this cycle and the last differ only in this bit.
  unvisited_bit: Int,
  // This has every other bit.
  other_bits: Int,
  // The number of the current cycle, which is also how many have been completed.
  pub readonly cycle: Count,
} where overflow.size == words.size
  claim @color_mask < is_full and @color_mask & (@color_mask + 1) == 0
  claim @key < 0 and u32.wrap(@key) <= @color_mask
  claim 0 <= @unvisited_bit <= @color_mask and @other_bits == ~@unvisited_bit

type Count = Int where it >= 0

// How many stamps a cycle refreshes. With more, fewer colors would do, but a flip would be slower.
const refresh_size = 64

// Small pools have bits to spare, and with more colors they seldom need refreshing.
const min_color_bits = 8

// The count is full once it carries into this bit.
const is_full: u32 = 1 << 31

// How many objects ahead `visit_all` asks for memory.
const lookahead = 24

// Makes stamps for free objects.
pub fn Stamps.new(count: Size) -> Stamps {
  // There are enough colors to refresh every stamp twice before they repeat.
  with_color_bits(count, max(min_color_bits, 1 + (count / refresh_size).bit_width()))
}

fn with_color_bits(count: Size, color_bits: Int) -> Stamps {
  require 3 <= color_bits <= 30

  color_mask = u32((1 << color_bits) - 1)
  Stamps {
    words: List.filled(count, color_of(-2, color_mask)),
    overflow: List.filled(count, 0),
    color_mask,
    key: -(color_bits << 32),
    unvisited_bit: color_of(-1, color_mask),
    other_bits: ~Int(color_of(-1, color_mask)),
    cycle: 0,
  }
}

// Whether a number could be a generation, in this pool or another.
pub spec fn is_generation(number: Int) -> Bool { number >= 0 or u32.wrap(number) < is_full }

fn color_of(cycle: Int, color_mask: u32) -> u32 {
  low_bits = u32.wrap(cycle) & color_mask
  low_bits ^ (low_bits >> 1)
}

pub fn Stamps.size(self) -> Size { @words.size }

pub inline fn Stamps.prefetch(self, index: u32) { @words.prefetch(index) }

// If a stamp's object is in use, this clears its color and leaves its count.
inline fn Stamps.decoded(self, word: u32) -> Int { (Int(word) ^ @key) & @other_bits }

pub fn Stamps.is_in_use(self, index: u32) -> Bool { @decoded(@words[index]) & @color_mask == 0 }

// Whether an object that's in use has yet to be found in this cycle.
pub inline fn Stamps.is_unvisited(self, index: u32) -> Bool {
  (Int(@words[index]) ^ @key) & @unvisited_bit != 0
}

// Whether, of two objects in use, the first is visited and the second isn't. Together those take
// one branch, which is easier to predict than either.
pub inline fn Stamps.is_ahead_of(self, first: u32, second: u32) -> Bool {
  ~(Int(@words[first]) ^ @key) & (Int(@words[second]) ^ @key) & @unvisited_bit != 0
}

// Recolors an unvisited object.
pub inline fn Stamps.visit(edit self, index: u32) {
  claim @has_same_objects(old self) and @has_same_counts(old self)

  @words[index] ^= u32.wrap(@unvisited_bit)
}

// Whether the same objects are in use, in the same generations.
pub spec fn Stamps.has_same_objects(self, other: Stamps) -> Bool {
  @words.size == other.words.size
    and @overflow == other.overflow
    and every index in 0..@words.size {
      @decoded(@words[index]) == other.decoded(other.words[index])
        and (@words[index] < is_full) == (other.words[index] < is_full)
    }
}

// Whether each object has been handed out as many times, whatever its color.
pub spec fn Stamps.has_same_counts(self, other: Stamps) -> Bool {
  @words.size == other.words.size
    and @color_mask == other.color_mask
    and @overflow == other.overflow
    and every index in 0..@words.size {
      @words[index] & ~@color_mask == other.words[index] & ~@color_mask
    }
}

// Visits those of some objects in use that are unvisited. It moves them to the front of the list,
// in order and once each, and returns how many there are. No branch depends on a color.
pub fn Stamps.visit_all(edit self, edit objects: [u32]) -> Size {
  claim @has_same_counts(old self)

  (color, unvisited_bit) = (u32.wrap(@key), u32.wrap(@unvisited_bit))
  var count = 0
  for at in 0..objects.size {
    invariant @has_same_counts(old self)

    if objects.get(at + lookahead) is some(later) { @prefetch(later) }
    index = objects[at]
    change = (@words[index] ^ color) & unvisited_bit
    @words[index] ^= change
    objects[count] = index
    count += Int(change != 0)
  }

  count
}

// Returns a number for an object in use, which is different each time that it's handed out. It's
// negative until the stamp is full.
pub inline fn Stamps.generation(self, index: u32) -> Int {
  claim is_generation(result)

  word = @words[index]
  if word < is_full { return @decoded(word) }

  @overflow[index]
}

// Whether there's such an object, and it's in use in that generation.
pub inline fn Stamps.has(self, index: u32, generation: Int) -> Bool {
  claim if result and is_generation(generation) { @generation(index) == generation }

  word = @words.get(index) else return false
  if @decoded(word) == generation { return true }

  u32.wrap(@decoded(word)) == is_full and @overflow[index] == generation
}

// Makes a free object a visited one, in a new generation.
pub inline fn Stamps.reuse(edit self, index: u32) {
  word = @words[index]
  if word < is_full {
    @words[index] = ((word | @color_mask) + 1) | u32.wrap(@key)
  } else {
    @words[index] = is_full | u32.wrap(@key)
    @overflow[index] += 1
  }
}

// Makes the unvisited objects free, and the visited ones unvisited.
pub fn Stamps.next_cycle(edit self) {
  claim @cycle == old @cycle + 1
  claim @has_same_counts(old self)

  @cycle += 1
  @unvisited_bit = color_of(@cycle, @color_mask) ^ u32.wrap(@key)
  @other_bits = ~@unvisited_bit
  @key ^= @unvisited_bit

  // Each object gets a turn whenever half of the colors have gone by.
  first = (@cycle & Int(@color_mask >> 1)) * refresh_size
  if first < @words.size { @refresh(first) }
}

// Gives a few free objects the color that has just become free, which is the furthest from coming
// round again.
fn Stamps.refresh(edit self, first: Size) {
  claim @has_same_counts(old self)

  for index in first..min(first + refresh_size, @words.size) {
    invariant @has_same_counts(old self)

    if not @is_in_use(u32(index)) {
      @words[index] = (@words[index] & ~@color_mask) | color_of(@cycle - 2, @color_mask)
    }
  }
}
