// What a stamp's bits mean, and the lemmas that tie each operation on them to plain numbers.

part of stamps

spec fn color_at_age(age: Int) -> Color {
  if age == 0 { :visited } else if age == 1 { :unvisited } else { :free }
}

spec fn is_mask(mask: u32) -> Bool { 7 <= mask < 1 << 30 and mask & (mask + 1) == 0 }

// The high half of the key.
spec fn tag_of(mask: u32) -> Int { ~Int(mask) << 32 }

// Whether the key has the right shape, for some cycle.
spec fn is_layout(key: Int, unvisited_bit: Int, mask: u32) -> Bool {
  is_mask(mask)
    and Int.min_value() <= key < 0
    and key - u32.wrap(key) == tag_of(mask)
    and u32.wrap(key) <= mask
    and 0 < unvisited_bit <= mask
    and unvisited_bit & (unvisited_bit - 1) == 0
}

spec fn is_key(key: Int, unvisited_bit: Int, mask: u32, cycle: Int) -> Bool {
  opaque

  is_layout(key, unvisited_bit, mask)
    and 0 <= cycle <= Int.max_value()
    and u32.wrap(key) == color_of(cycle, mask)
    and u32.wrap(key) ^ u32.wrap(unvisited_bit) == color_of(cycle - 1, mask)
}

spec fn generation_of(word: u32, overflow: Int, mask: u32) -> Int {
  if word < full_bit { tag_of(mask) + (word & ~mask) } else { overflow }
}

spec fn is_stamp(word: u32, overflow: Int, mask: u32, date: Int, generation: Int) -> Bool {
  opaque

  -2 <= date <= Int.max_value()
    and word & mask == color_of(date, mask)
    and (word < full_bit or word & ~mask == full_bit)
    and generation == generation_of(word, overflow, mask)
}

// Which stamps a cycle refreshes.
spec fn turn_of(cycle: Int, mask: u32) -> Int {
  opaque

  claim 0 <= result <= mask / 2

  u32.wrap(cycle) & (mask >> 1)
}

// How many cycles ago a stamp had its turn.
spec fn since_turn(index: Int, turn: Int, mask: u32) -> Int {
  own = index / refresh_size
  if own <= turn { turn - own } else { turn - own + (Int(mask) + 1) / 2 }
}

// `nothing_panics` lets off every panic in `counted`, so this says that it has only the one.
pub fn counts_last_until_their_limit(count: Count) -> Count {
  require count < (1 << 63) - 1
  claim never panics
  claim result == count + 1

  counted(count)
}

// These lemmas are about cycles and their colors.

proof fn colors_differ(first: Int, second: Int, mask: u32) {
  require is_mask(mask), -mask <= first - second <= mask
  require -2 <= first <= Int.max_value(), -2 <= second <= Int.max_value()
  claim (color_of(first, mask) == color_of(second, mask)) == (first == second)
}

proof fn next_color(cycle: Int, mask: u32) {
  require is_mask(mask), -1 <= cycle < Int.max_value()

  spec bit = color_of(cycle + 1, mask) ^ color_of(cycle, mask)
  claim color_of(cycle, mask) <= mask, color_of(cycle + 1, mask) <= mask
  claim 0 < bit <= mask, bit & (bit - 1) == 0
}

proof fn next_turn(cycle: Int, mask: u32) {
  require is_mask(mask), 0 <= cycle < Int.max_value()
  claim mask % 2 == 1
  claim turn_of(cycle + 1, mask) == (cycle + 1) & Int(mask >> 1)
  claim turn_of(cycle + 1, mask)
    == if turn_of(cycle, mask) == mask / 2 { 0 } else { turn_of(cycle, mask) + 1 }
}

// These are about one word's bits, whatever the cycle is.

spec fn has_live_color(word: u32, key: Int, bit: Int, mask: u32) -> Bool {
  word & mask == u32.wrap(key) or word & mask == u32.wrap(key) ^ u32.wrap(bit)
}

// The low half of a decoded stamp. Proofs by bits are only quick if they take a half at a time.
spec fn low_half(word: u32, key: Int, bit: Int) -> u32 { (word ^ u32.wrap(key)) & ~u32.wrap(bit) }

proof fn halves(word: u32, key: Int, bit: Int, mask: u32) {
  require Int.min_value() <= key < 0, 0 <= bit < full_bit
  claim decoded(word, key, ~bit) == key - u32.wrap(key) + low_half(word, key, bit)
  claim u32.wrap(decoded(word, key, ~bit)) == low_half(word, key, bit)
  claim decoded(word, key, ~bit) & mask == low_half(word, key, bit) & mask
  claim (Int(word) ^ key) & bit == (word ^ u32.wrap(key)) & u32.wrap(bit)
  claim key ^ Int(word ^ u32.wrap(key)) == key - u32.wrap(key) + word
}

proof fn tagged(low: u32, mask: u32) {
  require is_mask(mask)
  claim tag_of(mask) + low < 0, u32.wrap(tag_of(mask) + low) == low
  claim is_generation(tag_of(mask) + low) == (low < full_bit and low & mask == 0)
}

proof fn low_bits(word: u32, color: u32, bit: u32, mask: u32) {
  require is_mask(mask), color <= mask, 0 < bit <= mask, bit & (bit - 1) == 0

  spec low = (word ^ color) & ~bit
  spec is_live = word & mask == color or word & mask == color ^ bit
  claim (low & mask == 0) == is_live, (low < full_bit) == (word < full_bit)
  claim if is_live {
    low == word & ~mask and ((word ^ color) & bit == 0) == (word & mask == color)
  }

  claim if low == full_bit { is_live }
}

proof fn decode_bits(word: u32, key: Int, bit: Int, mask: u32) {
  require is_layout(key, bit, mask), word < full_bit or word & ~mask == full_bit

  spec found = decoded(word, key, ~bit)
  spec is_live = has_live_color(word, key, bit, mask)
  claim (found & mask == 0) == is_live
  claim if is_live {
    ((Int(word) ^ key) & bit == 0) == (word & mask == u32.wrap(key))
  }

  claim found < 0, tag_of(mask) + (word & ~mask) < 0
  claim if is_live { found == tag_of(mask) + (word & ~mask) }
  claim is_generation(found) == (is_live and word < full_bit)
  claim (u32.wrap(found) == full_bit) == (is_live and word >= full_bit)

  halves(word, key, bit, mask)
  low_bits(word, u32.wrap(key), u32.wrap(bit), mask)
  tagged(low_half(word, key, bit), mask)
}

proof fn count_alone(word: u32, key: Int, mask: u32) {
  require Int.min_value() <= key < 0, is_mask(mask), u32.wrap(key) <= mask
  claim (key | word) & ~Int(mask) == key - u32.wrap(key) + (word & ~mask)
}

proof fn visit_bits(word: u32, key: Int, bit: Int, mask: u32) {
  require is_layout(key, bit, mask), has_live_color(word, key, bit, mask)

  spec change = (word ^ u32.wrap(key)) & u32.wrap(bit)
  claim u32.wrap(bit) != 0, change == if word & mask == u32.wrap(key) { 0 } else { u32.wrap(bit) }
  claim word ^ change == (word & ~mask) | u32.wrap(key), u32.wrap(key) <= mask
}

proof fn recolor_bits(word: u32, color: u32, mask: u32) {
  require is_mask(mask), color <= mask

  spec next = (word & ~mask) | color
  claim next & mask == color, next & ~mask == word & ~mask, (next < full_bit) == (word < full_bit)
}

proof fn count_bits(word: u32, color: u32, mask: u32) {
  require is_mask(mask), color <= mask
  claim (full_bit | color) & mask == color, (full_bit | color) & ~mask == full_bit
  claim full_bit | color >= full_bit
  claim if word < full_bit {
    word | mask < full_bit and {
      next = u32((word | mask) + 1) | color
      next & mask == color
        and next & ~mask > word & ~mask
        and (next < full_bit or next & ~mask == full_bit)
    }
  }
}

// The rest put those together, for the operation that each is named after.

proof fn first_stamp(bits: Int, mask: u32) {
  require 3 <= bits <= 30, mask == (1 << bits) - 1
  claim is_key(tag_of(mask), color_of(-1, mask), mask, 0)
  claim is_stamp(color_of(-2, mask), 0, mask, -2, tag_of(mask))
  claim refresh_size << (bits - 1) == refresh_size * ((Int(mask) + 1) / 2)
}

proof fn next_key(key: Int, bit: Int, mask: u32, cycle: Int) {
  require is_key(key, bit, mask, cycle), cycle < Int.max_value()

  spec next_bit = Int(color_of(cycle + 1, mask) ^ u32.wrap(key))
  claim is_key(key ^ next_bit, next_bit, mask, cycle + 1), is_mask(mask)

  next_color(cycle, mask)
  halves(color_of(cycle + 1, mask), key, bit, mask)
  tagged(color_of(cycle + 1, mask), mask)
}

proof fn refresh_stamp(
  word: u32,
  overflow: Int,
  mask: u32,
  date: Int,
  generation: Int,
  key: Int,
  bit: Int,
  cycle: Int,
) {
  require is_key(key, bit, mask, cycle), is_stamp(word, overflow, mask, date, generation)
  require cycle - mask <= date <= cycle, cycle > 0
  claim (decoded(word, key, ~bit) & mask != 0) == (date < cycle - 1)
  claim is_stamp((word & ~mask) | color_of(cycle - 2, mask), overflow, mask, cycle - 2, generation)

  colors_differ(date, cycle, mask)
  colors_differ(date, cycle - 1, mask)
  decode_bits(word, key, bit, mask)
  recolor_bits(word, color_of(cycle - 2, mask), mask)
}

proof fn read_stamp(stamps: Stamps, index: u32) {
  require index < stamps.words.size

  spec (word, mask, key, bit) =
    (stamps.words[index], stamps.color_mask, stamps.key, stamps.unvisited_bit)
  claim is_layout(key, bit, mask), u32.wrap(key) == color_of(stamps.cycle, mask)
  claim has_live_color(word, key, bit, mask) == (stamps.colors[index] != :free)
  claim (word & mask == u32.wrap(key)) == (stamps.colors[index] == :visited)
  claim word < full_bit or word & ~mask == full_bit
  claim stamps.generations[index] == generation_of(word, stamps.overflow[index], mask)

  prove 0 <= stamps.cycle - stamps.dates[index] <= mask
  colors_differ(stamps.dates[index], stamps.cycle, mask)
  colors_differ(stamps.dates[index], stamps.cycle - 1, mask)
}

proof fn read_color(stamps: Stamps, index: u32) {
  require is_in_use(stamps.colors, index)
  claim ((Int(stamps.words[index]) ^ stamps.key) & stamps.unvisited_bit != 0)
    == (stamps.colors[index] == :unvisited)
  claim is_layout(stamps.key, stamps.unvisited_bit, stamps.color_mask)

  read_stamp(stamps, index)
}

proof fn read_generation(stamps: Stamps, index: u32) {
  require is_in_use(stamps.colors, index)

  spec word = stamps.words[index]
  claim stamps.generations[index]
    == if word < full_bit {
      decoded(word, stamps.key, stamps.other_bits)
    } else {
      stamps.overflow[index]
    }

  claim is_generation(stamps.generations[index])

  decode_bits(word, stamps.key, stamps.unvisited_bit, stamps.color_mask)
}

proof fn read_last_generation(stamps: Stamps, index: u32) {
  require index < stamps.words.size

  spec (word, mask) = (stamps.words[index], stamps.color_mask)
  claim stamps.generations[index]
    == if word < full_bit { (stamps.key | word) & ~Int(mask) } else { stamps.overflow[index] }
  claim is_generation(stamps.generations[index])

  read_stamp(stamps, index)
  count_alone(word, stamps.key, mask)
  tagged(word & ~mask, mask)
}

proof fn match_stamp(stamps: Stamps, index: u32, generation: Int) {
  require index < stamps.words.size

  spec found = decoded(stamps.words[index], stamps.key, stamps.other_bits)
  claim if is_generation(generation) {
    (found == generation or (u32.wrap(found) == full_bit and stamps.overflow[index] == generation))
      == (stamps.colors[index] != :free and stamps.generations[index] == generation)
  }

  read_stamp(stamps, index)
  decode_bits(stamps.words[index], stamps.key, stamps.unvisited_bit, stamps.color_mask)
}

proof fn visit_stamp(stamps: Stamps, index: u32) {
  require is_in_use(stamps.colors, index)

  spec word = stamps.words[index]
  spec bit = u32.wrap(stamps.unvisited_bit)
  spec change = (word ^ u32.wrap(stamps.key)) & bit
  claim bit != 0, change == if stamps.colors[index] == :unvisited { bit } else { 0 }
  claim is_stamp(
    word ^ change,
    stamps.overflow[index],
    stamps.color_mask,
    stamps.cycle,
    stamps.generations[index],
  )

  read_stamp(stamps, index)
  visit_bits(word, stamps.key, stamps.unvisited_bit, stamps.color_mask)
  recolor_bits(word, u32.wrap(stamps.key), stamps.color_mask)
}

proof fn reuse_stamp(stamps: Stamps, index: u32) {
  require index < stamps.words.size

  spec (word, mask, color) = (stamps.words[index], stamps.color_mask, u32.wrap(stamps.key))
  claim if word < full_bit { word | mask < full_bit }
  spec next = if word < full_bit { u32((word | mask) + 1) | color } else { full_bit | color }
  spec overflow = stamps.overflow[index] + Int(word >= full_bit)
  claim is_stamp(next, overflow, mask, stamps.cycle, generation_of(next, overflow, mask))
  claim generation_of(next, overflow, mask) > stamps.generations[index]

  count_bits(word, color, mask)
}
