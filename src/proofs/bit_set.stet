// Why the loops over lanes and bits do what the claims on sets say.
part of bit_set

// The members from `from` on are those in the word, then the lanes, and then the blocks to come.
spec fn is_left(set: [Block], from: Int, blocks: Int, occupied: u16, base: Int, word: u32) -> Bool {
  opaque
  0 <= blocks <= set.size
    and 0 <= from <= blocks * block_bits
    and (blocks > 0 or occupied == 0 and word == 0)
    and (word == 0 or base % lane_bits == 0 and base / block_bits == blocks - 1 and base >= 0)
    and (every lane in 0..lanes {
      not has_bit(occupied, lane)
        or (word == 0 or base < (blocks - 1) * block_bits + lane * lane_bits)
          and from <= (blocks - 1) * block_bits + lane * lane_bits
    })
    and every number in 0..blocks * block_bits {
      (number >= from and has(set, number))
        == (has_bit32(word, number - base)
          or number / block_bits == blocks - 1
            and has_bit(occupied, number / lane_bits % lanes)
            and has(set, number))
    }
}

proof fn begins_block(set: [Block], from: Int, blocks: Int, base: Int, occupied: u16) {
  require is_left(set, from, blocks, 0, base, 0), 0 <= blocks < set.size
  require every lane in 0..lanes { has_bit(occupied, lane) == (set[blocks][lane] != 0) }
  claim is_left(set, from, blocks + 1, occupied, base, 0)
}

proof fn begins_lane(set: [Block], from: Int, blocks: Int, occupied: u16, base: Int) {
  require is_left(set, from, blocks, occupied, base, 0), occupied != 0

  spec lane = occupied.trailing_zeros()
  claim 0 < blocks <= set.size and lane < lanes
  claim is_left(
    set,
    from,
    blocks,
    occupied & (occupied - 1),
    (blocks - 1) * block_bits + lane * lane_bits,
    set[blocks - 1][lane],
  )
}

proof fn takes_bit(set: [Block], from: Int, blocks: Int, occupied: u16, base: Int, word: u32) {
  require is_left(set, from, blocks, occupied, base, word), word != 0

  spec number = base + word.trailing_zeros()
  claim from <= number and has(set, number) and has_gap(set, from, number)
  claim is_left(set, number + 1, blocks, occupied, base, word & (word - 1))

  bits.lowest_bit(word)
  prove has_bit32(word, number - base) and 0 <= number < blocks * block_bits
}

proof fn empty_lanes_are_gaps(set: [Block]) {
  claim has_gap(set, 0, room(set)) == every at in 0..set.size {
    every lane in 0..lanes { set[at][lane] == 0 }
  }

  prove every at in 0..set.size {
    every lane in 0..lanes {
      set[at][lane] == 0
        or has(set, at * block_bits + lane * lane_bits + set[at][lane].trailing_zeros())
    }
  }
}

spec fn block_has(block: Block, number: Int) -> Bool {
  0 <= number < block_bits and has_bit32(block[number / lane_bits], number % lane_bits)
}

proof fn lane_is_counted(set: [Block], a: [Block], b: [Block], at: Int, lane: Int) {
  require a.size == set.size, b.size == set.size, 0 <= at < set.size, 0 <= lane < lanes

  spec start = at * block_bits + lane * lane_bits
  spec word = set[at][lane] & (a[at][lane] | b[at][lane])
  claim size_of_either(set, a, b, start + lane_bits)
    == size_of_either(set, a, b, start) + word.count_ones()

  bits.ones_are_counted(word)

  word_is_counted(set, a, b, word, start, lane_bits)
}

proof fn word_is_counted(set: [Block], a: [Block], b: [Block], word: u32, start: Int, end: Int) {
  require 0 <= start, 0 <= end <= lane_bits
  require every k in 0..lane_bits {
    has_bit32(word, k) == (has(set, start + k) and (has(a, start + k) or has(b, start + k)))
  }

  claim size_of_either(set, a, b, start + end)
    == size_of_either(set, a, b, start) + range_list(0, end).count(k => has_bit32(word, k))

  if end > 0 { word_is_counted(set, a, b, word, start, end - 1) }
}

// A write from `start` up to `end` leaves alone the sets that are outside it.
pub proof fn other_sets_stay(before: [Block], after: [Block], width: Int, start: Int, end: Int) {
  require 0 <= start <= end, width >= 0, before.size <= after.size
  require every at in 0..before.size {
    start * width <= at < end * width or before[at] == after[at]
  }

  claim every number in 0..1 << 56 {
    if not (start <= number < end) and (number + 1) * width <= before.size {
      nth(after, number, width) == nth(before, number, width)
    }
  }
}

pub proof fn front_has_the_same(set: [Block], width: Int) {
  require 0 <= width <= set.size
  claim every number in 0..width * block_bits { has(set[..width], number) == has(set, number) }
}

// What's left of a set's size after its overlap counts the members that the other lacks.
pub proof fn overlap_leaves_the_rest(a: [Block], b: [Block]) {
  spec rest = size_of(a) - size_of_both(a, b)
  claim rest >= 0 and (rest == 0) == is_within(a, b)
  claim if rest == 1 {
    every j in 0..room(a) {
      every i in 0..j { not has(a, i) or has(b, i) or not has(a, j) or has(b, j) }
    }
  }

  numbers = range_list(0, room(a))
  prove rest == numbers.count(at => has(a, at) and not has(b, at))
  prove every at in 0..room(a) { numbers[at] == at }
  if rest == 1 {
    prove every j in 0..room(a) {
      every i in 0..j { not has(a, i) or has(b, i) or not has(a, j) or has(b, j) }
    } by {
      count_range(numbers, at => at != j and has(a, at) and not has(b, at))
    }
  }
}

pub proof fn common_member_is_counted(a: [Block], b: [Block], number: Int) {
  require has(a, number), has(b, number)
  claim size_of_both(a, b) > 0

  prove range_list(0, room(a))[number] == number
}
