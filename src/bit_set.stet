// Sets of small numbers, with a bit for each. A set is a slice of blocks, so that many can lie side
// by side in one list, and those that are used together have the same number of blocks. The loops
// over a block's lanes become vector instructions once they're inlined into a `simd fn`.
part proofs/bit_set

import masks
import ./bits

// With 64-bit lanes, counting bits would be vector code only on AVX-512, and not on AVX2.
pub const lane_bits = 32
pub const lanes = 16
pub const block_bits = lane_bits * lanes

// 512 numbers, which is one AVX-512 vector or two of AVX2's.
pub type Block = [u32; lanes]

pub const empty_block = [u32(0); lanes]

pub spec fn has(set: [Block], number: Int) -> Bool {
  opaque

  claim if result { 0 <= number < room(set) }

  0 <= number < room(set)
    and has_bit32(set[number / block_bits][number / lane_bits % lanes], number % lane_bits)
}

pub spec fn room(set: [Block]) -> Int { set.size * block_bits }

// It has no member from `start` up to `end`.
pub spec fn has_gap(set: [Block], start: Int, end: Int) -> Bool {
  every number in start..end { not has(set, number) }
}

pub spec fn is_below(set: [Block], end: Int) -> Bool { has_gap(set, end, room(set)) }

pub spec fn is_within(set: [Block], other: [Block]) -> Bool {
  every number in 0..room(set) {
    if has(set, number) { has(other, number) }
  }
}

// One of the sets that lie side by side in a list.
pub spec fn nth(sets: [Block], number: Int, width: Int) -> [Block] {
  opaque
  start = number * width
  if 0 <= start <= start + width <= sets.size { sets[start..start + width] } else { [] }
}

// Returns how many blocks a set needs for the numbers below `capacity`.
pub fn width_for(capacity: Size) -> Size { capacity.ceil_div(block_bits) }

// Makes this a set of numbers below `capacity`, given a lane of 32 of them at a time.
pub inline fn fill(edit set: [Block], capacity: Size, lane_at: fn(Size) -> u32) {
  claim every number in 0..room(set) {
    has(set, number)
      == (number / lane_bits < capacity.ceil_div(lane_bits)
        and has_bit32(lane_at(number / lane_bits), number % lane_bits))
  }

  set.fill(empty_block)
  for at in 0..capacity.ceil_div(lane_bits) {
    invariant every done in 0..set.size * lanes {
      set[done / lanes][done % lanes] == if done < at { lane_at(done) } else { 0 }
    }

    set[at / lanes][at % lanes] = lane_at(at)
  }
}

// Makes this the set of all the numbers below `count`.
pub inline fn fill_below(edit set: [Block], count: Size) {
  claim every number in 0..room(set) { has(set, number) == (number < count) }

  fill(edit set, count, at => u32.max_value() >> max((at + 1) * lane_bits - count, 0))
}

// Adds a number that's missing, or removes one that's there. It writes a whole block, because a
// vector that's read just after one of its lanes was written has to wait for it.
pub inline fn flip(edit set: [Block], number: Size) {
  claim number < room(set)
  claim every other in 0..room(set) {
    has(set, other) == (has(old set, other) != (other == number))
  }

  (own_lane, bit) = (u32(number / lane_bits % lanes), u32(1) << (number % lane_bits))
  var block = set[number / block_bits]
  for lane in 0..lanes {
    block[lane] ^= if u32(lane) == own_lane { bit } else { 0 }
  }

  set[number / block_bits] = block
}

// The same for one of the sets that lie side by side in a list.
pub inline fn flip_in(edit sets: [Block], which: Size, width: Size, number: Size) {
  claim nth(sets, which, width).size == width and number < width * block_bits
  claim every other in 0..width * block_bits {
    has(nth(sets, which, width), other)
      == (has(nth(old sets, which, width), other) != (other == number))
  }

  claim every other in 0..1 << 56 {
    other == which or nth(sets, other, width) == nth(old sets, other, width)
  }

  flip(edit sets.chunk(which, width), number)
}

pub inline fn is_empty(set: [Block]) -> Bool {
  claim result == has_gap(set, 0, room(set))

  var any_of = empty_block
  for at, block in set {
    invariant every lane in 0..lanes {
      (any_of[lane] == 0) == every done in 0..at { set[done][lane] == 0 }
    }

    for lane in 0..lanes { any_of[lane] |= block[lane] }
  }

  proof empty_lanes_are_gaps(set)
  occupied_lanes(any_of) == 0
}

// Counts are exact for sets of up to this many numbers, which is more species than a ranking takes.
pub const max_room = 1 << 31

pub spec fn size_of(set: [Block]) -> Int {
  opaque

  claim 0 <= result <= room(set)

  range_list(0, room(set)).count(number => has(set, number))
}

pub spec fn size_of_both(a: [Block], b: [Block]) -> Int {
  opaque

  claim 0 <= result <= room(a)

  range_list(0, room(a)).count(number => has(a, number) and has(b, number))
}

// How many of the numbers below `end` are in `set` and in at least one of the others.
pub spec fn size_of_either(set: [Block], a: [Block], b: [Block], end: Int) -> Int {
  opaque
  range_list(0, end).count(number => has(set, number) and (has(a, number) or has(b, number)))
}

pub inline fn count(set: [Block]) -> Size {
  claim if room(set) <= max_room { result == size_of(set) }

  overlap(set, set)
}

// Returns how many numbers are in both sets.
pub inline fn overlap(a: [Block], b: [Block]) -> Size {
  require a.size == b.size
  claim if room(a) <= max_room { result == size_of_both(a, b) }

  overlap_either(a, b, b)
}

// Returns how many numbers are in `set` and in at least one of the others.
pub inline fn overlap_either(set: [Block], a: [Block], b: [Block]) -> Size {
  require a.size == set.size, b.size == set.size
  claim if room(set) <= max_room { result == size_of_either(set, a, b, room(set)) }

  spec is_exact = room(set) <= max_room
  var counts = empty_block
  for at in 0..set.size {
    invariant if is_exact {
      every lane in 0..lanes { counts[lane] <= at * lane_bits }
    }

    for lane in 0..lanes {
      invariant if is_exact {
        counts.sum() == size_of_either(set, a, b, at * block_bits + lane * lane_bits)
      }

      proof lane_is_counted(set, a, b, at, lane)
      word = set[at][lane] & (a[at][lane] | b[at][lane])
      counts[lane] = counts[lane] +% u32(word.count_ones())
    }
  }

  var total: u32 = 0
  for lane in 0..lanes {
    invariant if is_exact {
      total == counts[..lane].sum() and total <= lane * set.size * lane_bits
    }

    total = total +% counts[lane]
  }

  total
}

// Makes `set` what's left of `from` without some of the sets that lie side by side in `sets`.
pub inline fn set_to_remainder(edit set: [Block], from: [Block], sets: [Block], chosen: [u16]) {
  require from.size == set.size
  claim every number in 0..room(set) {
    has(set, number)
      == (has(from, number) and every one in chosen { not has(sets, one * room(set) + number) })
  }

  for at in 0..set.size {
    invariant every number in 0..at * block_bits {
      has(set, number)
        == (has(from, number) and every one in chosen { not has(sets, one * room(set) + number) })
    }

    var block = from[at]
    for done, number in chosen {
      invariant every k in 0..block_bits {
        block_has(block, k)
          == (has(from, at * block_bits + k) and every one in chosen[..done] {
            not has(sets, one * room(set) + at * block_bits + k)
          })
      }

      other = sets[number * set.size + at]
      for lane in 0..lanes { block[lane] &= ~other[lane] }
    }

    set[at] = block
  }
}

pub inline fn set_to(edit set: [Block], other: [Block]) {
  claim set == other

  update(edit set, other, (_, y) => y)
}

pub inline fn keep_only(edit set: [Block], other: [Block]) {
  claim set.size == other.size
  claim every number in 0..room(set) {
    has(set, number) == (has(old set, number) and has(other, number))
  }

  update(edit set, other, (x, y) => x & y)
}

pub inline fn remove_all(edit set: [Block], other: [Block]) {
  claim set.size == other.size
  claim every number in 0..room(set) {
    has(set, number) == (has(old set, number) and not has(other, number))
  }

  update(edit set, other, (x, y) => x & ~y)
}

inline fn update(edit set: [Block], other: [Block], operation: fn(u32, u32) -> u32) {
  require other.size == set.size
  claim every at in 0..set.size {
    every lane in 0..lanes {
      set[at][lane] == operation((old set)[at][lane], other[at][lane])
    }
  }

  for at in 0..set.size {
    var block = empty_block
    for lane in 0..lanes { block[lane] = operation(set[at][lane], other[at][lane]) }
    set[at] = block
  }
}

pub inline fn first(set: [Block]) -> Size? {
  claim if result is some(number) { has(set, number) }

  for at, block in set {
    occupied = occupied_lanes(block)
    if occupied == 0 { continue }
    lane = occupied.trailing_zeros()
    return at * block_bits + lane * lane_bits + block[lane].trailing_zeros()
  }

  none
}

// Goes through a set's members in ascending order.
pub type Members {
  pub readonly set: [Block],
  // The members below this number have been visited.
  pub readonly from: ProofOnly<Int> = proof_only(0),
  // How many blocks have been begun, the lanes that are left of the last, and the bits that are
  // left of the lane that starts at `base`.
  blocks: Size = 0,
  occupied: u16 = 0,
  base: Size = 0,
  word: u32 = 0,
}
  claim 0 <= @from <= room(@set)
  claim is_left(@set, @from, @blocks, @occupied, @base, @word)

pub inline fn members(set: [Block]) -> Members {
  claim result.set == set and result.from == 0

  Members { set }
}

pub Members is Iterator {
  inline fn next(edit self) -> Size? {
    claim @set == old @set
    claim if result is some(number) {
      old @from <= number
        and has(@set, number)
        and has_gap(@set, old @from, number)
        and @from == number + 1
    } else {
      has_gap(@set, old @from, room(@set)) and @from == old @from
    }

    while @word == 0 {
      while @occupied == 0 {
        if @blocks >= @set.size { return none }
        @occupied = occupied_lanes(@set[@blocks])
        proof begins_block(@set, @from, @blocks, @base, @occupied)
        @blocks += 1
      }

      proof begins_lane(@set, @from, @blocks, @occupied, @base)
      lane = @occupied.trailing_zeros()
      @occupied &= @occupied - 1
      @base = (@blocks - 1) * block_bits + lane * lane_bits
      @word = @set[@blocks - 1][lane]
    }

    proof takes_bit(@set, @from, @blocks, @occupied, @base, @word)
    number = @base + @word.trailing_zeros()
    @word &= @word - 1
    @from = proof_only(number + 1)
    number
  }
}

// Returns a bit for each lane that isn't 0, so that the empty parts of a sparse set cost nothing.
inline fn occupied_lanes(block: Block) -> u16 {
  claim every lane in 0..lanes { has_bit(result, lane) == (block[lane] != 0) }
  claim (result == 0) == every lane in 0..lanes { block[lane] == 0 }

  masks.bitmask_x16(lane => block[lane] != 0)
}
