// Each object's color and generation, in one 32-bit stamp, so that a single read checks a handle.
//
// The low bits name the last cycle in which the object was visited. It's waiting or scanned if
// that's this cycle, unvisited if it's the last one, and otherwise free. So counting a cycle
// recolors every object without touching any. The high bits count how often it's been handed out.
//
// Both parts run out, and neither is allowed to give a wrong answer when it does. `next_cycle`
// refreshes a few stamps each time, so that a free object's color never comes round again, and a
// full count carries on in `overflow`. So the claims here are about plain colors and generations,
// and no other proof has to look at a bit.

part proofs/stamps

import ./plain { Color, Marks, are_in_use, is_in_use }
import ./resident { resident_list }

pub type Stamps {
  words: List<u32>,
  // These stay zero, and out of the cache, until a stamp is full.
  overflow: List<Count>,
  color_mask: Mask,
  // The low half is this cycle's color. The high half is the mask's complement, so it's negative,
  // and one pool's generations can't be taken for the colors of a pool with another mask.
  key: Int,
  // Colors follow a Gray code, so those of this cycle and the last differ only in this bit.
  unvisited_bit: Int,
  // This has every other bit.
  other_bits: Int,
  // The number of the current cycle, which is also how many have been completed.
  pub readonly cycle: Count,
  // What the stamps stand for. A free object keeps the generation that it last had.
  pub readonly colors: ProofOnly<List<Color>>,
  pub readonly generations: ProofOnly<List<Int>>,
  // The cycle that each stamp's low bits name.
  dates: ProofOnly<List<Int>>,
} where overflow.size == words.size
  claim @colors.size == @words.size, @generations.size == @words.size, @dates.size == @words.size
  claim @words.size <= 1 << 32, @words.size <= refresh_size * ((Int(@color_mask) + 1) / 2)
  claim is_key(@key, @unvisited_bit, @color_mask, @cycle), @other_bits == ~@unvisited_bit
  claim every index in 0..@words.size {
    is_stamp(@words[index], @overflow[index], @color_mask, @dates[index], @generations[index])
      and @colors[index] == color_at_age(@cycle - @dates[index])
  }
  // No stamp gets old enough for its color to come round again.
  claim every index in 0..@words.size {
    0 <= @cycle - @dates[index] <= 2 + since_turn(index, turn_of(@cycle, @color_mask), @color_mask)
  }

type Mask = u32 where it < full_bit
type Count = Int where it >= 0

// At a billion a second, a count would last for 292 years.
inline fn counted(count: Count) -> Count {
  count.checked_add(1) else panic("a count has reached 2^63")
}

// How many stamps a cycle refreshes. With more, fewer colors would do, but a flip would be slower.
const refresh_size = 64

// Small pools have bits to spare, and with more colors they seldom need refreshing.
const min_color_bits = 8

// The count is full once it carries into this bit.
const full_bit: u32 = 1 << 31

// How many objects ahead `visit_all` asks for memory.
const lookahead = 24

// Makes stamps for free objects.
pub fn Stamps.new(count: Size) -> Stamps {
  require count <= 1 << 32
  claim result.size() == count, result.cycle == 0
  claim every color in result.colors { color == :free }

  // There are enough colors to refresh every stamp twice before they repeat.
  with_color_bits(count, max(min_color_bits, 1 + (count / refresh_size).bit_width()))
}

fn with_color_bits(count: Size, color_bits: Int) -> Stamps {
  require 3 <= color_bits <= 30
  proved require count <= 1 << 32, count <= refresh_size << (color_bits - 1)
  claim result.size() == count, result.cycle == 0
  claim every color in result.colors { color == :free }

  color_mask = u32((1 << color_bits) - 1)
  proof first_stamp(color_bits, color_mask)

  Stamps {
    // This color is never zero, so `List.filled` does write it.
    words: List.filled(count, color_of(-2, color_mask)),
    overflow: resident_list(count, 0),
    color_mask,
    key: ~Int(color_mask) << 32,
    unvisited_bit: color_of(-1, color_mask),
    other_bits: ~Int(color_of(-1, color_mask)),
    cycle: 0,
    colors: proof_only(range_list(0, count).map(_ => Color.free)),
    generations: proof_only(range_list(0, count).map(_ => tag_of(color_mask))),
    dates: proof_only(range_list(0, count).map(_ => -2)),
  }
}

// Whether a number could be a generation, in this pool or another.
pub spec fn is_generation(number: Int) -> Bool {
  opaque

  number >= 0 or u32.wrap(number) & (full_bit | ~u32.wrap(number >> 32)) == 0
}

fn color_of(cycle: Int, color_mask: u32) -> u32 {
  low_bits = u32.wrap(cycle) & color_mask
  low_bits ^ (low_bits >> 1)
}

pub fn Stamps.size(self) -> Size { @words.size }

pub inline fn Stamps.prefetch(self, index: u32) { @words.prefetch(index) }

// If a stamp's object is in use, this clears its color and leaves its count.
inline fn decoded(word: u32, key: Int, other_bits: Int) -> Int { (Int(word) ^ key) & other_bits }

// Whether an object that's in use has yet to be found in this cycle.
pub inline fn Stamps.is_unvisited(self, index: u32) -> Bool {
  proved require index < @size(), @colors[index] != :free
  claim result == (@colors[index] == :unvisited)

  proof read_color(self, index)
  (Int(@words[index]) ^ @key) & @unvisited_bit != 0
}

// Whether, of two objects in use, the first is visited and the second isn't. Together those take
// one branch, which is easier to predict than either.
pub inline fn Stamps.is_ahead_of(self, first: u32, second: u32) -> Bool {
  proved require first < @size(), @colors[first] != :free
  proved require second < @size(), @colors[second] != :free
  claim result == (@colors[first] == :visited and @colors[second] == :unvisited)

  proof {
    read_color(self, first)
    read_color(self, second)
  }

  ~(Int(@words[first]) ^ @key) & (Int(@words[second]) ^ @key) & @unvisited_bit != 0
}

// Recolors an unvisited object.
pub inline fn Stamps.visit(edit self, index: u32) {
  proved require index < @size(), @colors[index] == :unvisited
  claim @colors == (old @colors).with_item_at(index, :visited)

  proof visit_stamp(self, index)
  @words[index] ^= u32.wrap(@unvisited_bit)
  @colors = proof_only(@colors.with_item_at(index, :visited))
  @dates = proof_only(@dates.with_item_at(index, @cycle))
}

// Visits those of some objects in use that are unvisited. It moves them to the front of the list,
// in order and once each, and returns how many there are. No branch depends on a color.
pub fn Stamps.visit_all(edit self, edit objects: [u32]) -> Size {
  proved require are_in_use(@colors, objects)
  claim result <= objects.size
  claim Marks { colors: @colors, waiting: objects[..result] }
    == Marks { colors: old @colors, waiting: [] }.shade_all(old objects)

  (color, unvisited_bit) = (u32.wrap(@key), u32.wrap(@unvisited_bit))
  var count = 0
  for at in 0..objects.size {
    invariant 0 <= count <= at,
      every later in at..objects.size { objects[later] == (old objects)[later] }
    invariant Marks { colors: @colors, waiting: objects[..count] }
      == Marks { colors: old @colors, waiting: [] }.shade_all((old objects)[..at])

    if objects.get(at + lookahead) is some(later) { @prefetch(later) }
    index = objects[at]
    proof visit_stamp(self, index)
    change = (@words[index] ^ color) & unvisited_bit
    @words[index] ^= change
    @colors = proof_only(@colors.with_item_at(index, :visited))
    @dates = proof_only(@dates.with_item_at(index, @cycle))
    objects[count] = index
    count += Int(change != 0)
  }

  count
}

// Returns a number for an object in use, which is greater each time that it's handed out. It's
// negative until the stamp is full.
pub inline fn Stamps.generation(self, index: u32) -> Int {
  require index < @size()
  proved require @colors[index] != :free
  claim result == @generations[index], is_generation(result)

  proof read_generation(self, index)
  word = @words[index]
  if word < full_bit { return decoded(word, @key, @other_bits) }

  @overflow[index]
}

// The same number, but a free object has one too: that of its last use. It takes a little longer.
pub fn Stamps.last_generation(self, index: u32) -> Int {
  require index < @size()
  claim result == @generations[index], is_generation(result)

  proof read_last_generation(self, index)
  word = @words[index]
  if word < full_bit { (@key | word) & ~Int(@color_mask) } else { @overflow[index] }
}

// Whether there's such an object, and it's in use in that generation.
pub inline fn Stamps.has(self, index: u32, generation: Int) -> Bool {
  claim if is_generation(generation) {
    result == (index < @size() and @colors[index] != :free and @generations[index] == generation)
  }

  word = @words.get(index) else return false
  proof match_stamp(self, index, generation)
  if decoded(word, @key, @other_bits) == generation { return true }

  u32.wrap(decoded(word, @key, @other_bits)) == full_bit and @overflow[index] == generation
}

// Makes a free object a visited one, in a new generation.
pub inline fn Stamps.reuse(edit self, index: u32) {
  require index < @size()
  claim @colors == (old @colors).with_item_at(index, :visited)
  claim @generations == (old @generations).with_item_at(index, @generations[index])
  claim @generations[index] > (old @generations)[index]

  proof reuse_stamp(self, index)
  word = @words[index]
  if word < full_bit {
    @words[index] = ((word | @color_mask) + 1) | u32.wrap(@key)
  } else {
    @words[index] = full_bit | u32.wrap(@key)
    @overflow[index] = counted(@overflow[index])
  }

  spec generation = generation_of(@words[index], @overflow[index], @color_mask)
  @colors = proof_only(@colors.with_item_at(index, :visited))
  @generations = proof_only(@generations.with_item_at(index, generation))
  @dates = proof_only(@dates.with_item_at(index, @cycle))
}

// Makes the unvisited objects free, and the visited ones unvisited. Those that are free stay so.
pub fn Stamps.next_cycle(edit self) {
  claim @cycle == old @cycle + 1
  claim every index in 0..@size() {
    @colors[index] == if (old @colors)[index] == :visited { Color.unvisited } else { Color.free }
  }

  @cycle = counted(@cycle)
  proof next_key(@key, @unvisited_bit, @color_mask, @cycle - 1)
  proof next_turn(@cycle - 1, @color_mask)
  @unvisited_bit = color_of(@cycle, @color_mask) ^ u32.wrap(@key)
  @other_bits = ~@unvisited_bit
  @key ^= @unvisited_bit
  @colors = proof_only(@dates.map(date => color_at_age(@cycle - date)))

  // The rest refreshes some stamps. Each object gets a turn whenever half of the colors have gone
  // by. If it's free, it gets the color that has just become free, which is the furthest from
  // coming round again.
  first = (@cycle & Int(@color_mask >> 1)) * refresh_size
  if first >= @words.size { return }

  for index in first..min(first + refresh_size, @words.size) {
    // Without this the proof takes a long search, which each importer would have to repeat.
    invariant @dates.size == @words.size
    invariant every other in 0..@words.size {
      is_stamp(@words[other], @overflow[other], @color_mask, @dates[other], @generations[other])
        and @dates[other]
          == if first <= other < index {
            max((old @dates)[other], @cycle - 2)
          } else {
            (old @dates)[other]
          }
    }

    proof refresh_stamp(
      @words[index],
      @overflow[index],
      @color_mask,
      @dates[index],
      @generations[index],
      @key,
      @unvisited_bit,
      @cycle,
    )
    if decoded(@words[index], @key, @other_bits) & @color_mask != 0 {
      @words[index] = (@words[index] & ~@color_mask) | color_of(@cycle - 2, @color_mask)
      @dates = proof_only(@dates.with_item_at(index, @cycle - 2))
    }
  }
}
