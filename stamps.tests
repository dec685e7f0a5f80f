// Whether an object is in use, in any generation.
pub fn has_object(stamps: Stamps, index: u32) -> Bool {
  decoded(stamps.words[index], stamps.key, stamps.other_bits) & stamps.color_mask == 0
}

// Code can't compare a record that has proof-only fields, so this compares all the others.
pub fn are_same_stamps(a: Stamps, b: Stamps) -> Bool {
  (a.words, a.overflow, a.color_mask, a.key, a.unvisited_bit, a.other_bits, a.cycle)
    == (b.words, b.overflow, b.color_mask, b.key, b.unvisited_bit, b.other_bits, b.cycle)
}

type Step = reuse(u8) | visit(u8) | next_cycle | wait(u8)

// With 3 bits of color they repeat every 8 cycles, and with 30 the second generation overflows.
test "stamps agree with plain numbers that never run out" (steps: List<Step>) {
  count = each(1, 3, 255)
  var stamps = with_color_bits(count, each(3, 30))
  var visited_in = List.filled(count, -2), generations = List.filled(count, List<Int>())
  for step in steps {
    match step {
      :reuse(pick) => {
        index = u32(Int(pick) % count)
        if visited_in[index] < stamps.cycle - 1 {
          stamps.reuse(index)
          visited_in[index] = stamps.cycle
          generations[index].push(stamps.generation(index))
        }
      }
      :visit(pick) => {
        index = u32(Int(pick) % count)
        if visited_in[index] == stamps.cycle - 1 {
          stamps.visit(index)
          visited_in[index] = stamps.cycle
        }
      }
      :next_cycle => stamps.next_cycle()
      :wait(cycles) => for _ in 0..cycles % 20 { stamps.next_cycle() }
    }

    for index in 0..u32(count) {
      is_in_use = visited_in[index] >= stamps.cycle - 1
      expect has_object(stamps, index) == is_in_use
      if is_in_use {
        expect stamps.is_unvisited(index) == (visited_in[index] < stamps.cycle)
      }

      if generations[index].last() is some(last) { expect stamps.last_generation(index) == last }
      for at, generation in generations[index] {
        expect stamps.has(index, generation) == (is_in_use and at == generations[index].size - 1)
      }
    }
  }
}

test "an object's generations stay apart after its stamp is full" {
  var stamps = with_color_bits(1, 29), generations = List<Int>()
  for _ in 0..20 {
    stamps.reuse(0)
    expect generations.all(generation => not stamps.has(0, generation))
    latest = stamps.generation(0)
    generations.push(latest)
    for is_in_use in [true, true, false] {
      expect stamps.has(0, latest) == is_in_use
      stamps.next_cycle()
    }
  }

  expect stamps.overflow[0] > 10
}

// The counts are on each side of one that needs another bit of color.
test "a free object stays free however many cycles go by" {
  count = each(1, 8191, 8192, 16_383, 16_384)
  var stamps = Stamps.new(count)
  ends = [u32(0), u32(count - 1)]
  stamps.reuse(each(ends))
  for _ in 0..each(0, 1) { stamps.next_cycle() }
  stamps.next_cycle()
  for _ in 0..3 * stamps.color_mask {
    stamps.next_cycle()
    expect ends.all(index => not has_object(stamps, index))
  }
}

test "a generation from a pool with fewer or more colors never finds a free object" {
  var other = with_color_bits(1, each(3..9)), generations = List<Int>()
  for _ in 0..70 {
    other.reuse(0)
    generations.push(other.generation(0))
    for _ in 0..2 { other.next_cycle() }
  }

  var stamps = with_color_bits(1, each(3..9))
  for _ in 0..20 {
    expect generations.all(generation => not stamps.has(0, generation))
    for generation in 0..1024 { expect not stamps.has(0, generation) }
    stamps.next_cycle()
  }
}

// Skips ahead to when each object can be handed out just once more before its stamp is full.
pub fn nearly_fill(edit stamps: Stamps) {
  count = full_bit - 2 * (stamps.color_mask + 1)
  for edit word in stamps.words { word = count | (word & stamps.color_mask) }
}
