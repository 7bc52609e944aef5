// Sets of small numbers, with a bit for each. A set is a slice of blocks, so that many can lie side
// by side in one list, and those that are used together have the same number of blocks. The loops
// over a block's lanes become vector instructions once they're inlined into a `simd fn`.
import masks

// With 64-bit lanes, counting bits would be vector code only on AVX-512, and not on AVX2.
pub const lane_bits = 32
pub const lanes = 16
const block_bits = lane_bits * lanes

// 512 numbers, which is one AVX-512 vector or two of AVX2's.
pub type Block = [u32; lanes]

pub const empty_block = [u32(0); lanes]

// Returns how many blocks a set needs for the numbers below `capacity`.
pub fn width_for(capacity: Size) -> Size { capacity.ceil_div(block_bits) }

// Makes this a set of numbers below `capacity`, given a lane of 32 of them at a time.
pub inline fn fill(edit set: [Block], capacity: Size, lane_at: fn(Size) -> u32) {
  set.fill(empty_block)
  for at in 0..capacity.ceil_div(lane_bits) { set[at / lanes][at % lanes] = lane_at(at) }
}

// Makes this the set of all the numbers below `count`.
pub inline fn fill_below(edit set: [Block], count: Size) {
  fill(edit set, count, at => u32.max_value() >> max((at + 1) * lane_bits - count, 0))
}

// Adds a number that's missing, or removes one that's there. It writes a whole block, because a
// vector that's read just after one of its lanes was written has to wait for it.
pub inline fn flip(edit set: [Block], number: Size) {
  (own_lane, bit) = (u32(number / lane_bits % lanes), u32(1) << (number % lane_bits))
  var block = set[number / block_bits]
  for lane in 0..lanes {
    block[lane] ^= if u32(lane) == own_lane { bit } else { 0 }
  }

  set[number / block_bits] = block
}

pub inline fn is_empty(set: [Block]) -> Bool {
  var bits = empty_block
  for block in set {
    for lane in 0..lanes { bits[lane] |= block[lane] }
  }

  occupied_lanes(bits) == 0
}

pub inline fn count(set: [Block]) -> Size { overlap(set, set) }

// Returns how many numbers are in both sets.
pub inline fn overlap(a: [Block], b: [Block]) -> Size {
  require a.size == b.size

  count_lanes(a.size, (at, lane) => a[at][lane] & b[at][lane])
}

// Returns how many numbers are in `set` and in at least one of the others.
pub inline fn overlap_either(set: [Block], a: [Block], b: [Block]) -> Size {
  require a.size == set.size, b.size == set.size

  count_lanes(set.size, (at, lane) => set[at][lane] & (a[at][lane] | b[at][lane]))
}

inline fn count_lanes(width: Size, bits: fn(Size, Size) -> u32) -> Size {
  // These sums could wrap only with 2^32 species, which is more than a `Position` can number.
  var counts = empty_block
  for at in 0..width {
    for lane in 0..lanes {
      counts[lane] = counts[lane] +% u32(bits(at, lane).count_ones())
    }
  }

  var total: u32 = 0
  for lane in 0..lanes { total = total +% counts[lane] }
  total
}

// Makes `set` what's left of `from` without some of the sets that lie side by side in `sets`.
pub inline fn set_to_remainder(edit set: [Block], from: [Block], sets: [Block], chosen: [u16]) {
  require from.size == set.size

  for at in 0..set.size {
    var block = from[at]
    for number in chosen {
      other = sets[number * set.size + at]
      for lane in 0..lanes { block[lane] &= ~other[lane] }
    }

    set[at] = block
  }
}

pub inline fn set_to(edit set: [Block], other: [Block]) { update(edit set, other, (_, y) => y) }

pub inline fn keep_only(edit set: [Block], other: [Block]) {
  update(edit set, other, (x, y) => x & y)
}

pub inline fn remove_all(edit set: [Block], other: [Block]) {
  update(edit set, other, (x, y) => x & ~y)
}

inline fn update(edit set: [Block], other: [Block], operation: fn(u32, u32) -> u32) {
  require other.size == set.size

  for at in 0..set.size {
    var block = empty_block
    for lane in 0..lanes { block[lane] = operation(set[at][lane], other[at][lane]) }
    set[at] = block
  }
}

pub inline fn first(set: [Block]) -> Size? {
  for at, block in set {
    occupied = occupied_lanes(block)
    if occupied == 0 { continue }
    lane = occupied.trailing_zeros()
    return at * block_bits + lane * lane_bits + block[lane].trailing_zeros()
  }

  none
}

// Calls `visit` on the members in ascending order, for as long as it returns true.
pub inline fn visit_while(set: [Block], visit: fn(Size) -> Bool) {
  for at, block in set {
    var occupied = occupied_lanes(block)
    while occupied != 0 {
      lane = occupied.trailing_zeros()
      occupied &= occupied - 1
      var word = block[lane]
      while word != 0 {
        if not visit(at * block_bits + lane * lane_bits + word.trailing_zeros()) { return }
        word &= word - 1
      }
    }
  }
}

pub inline fn visit_all(set: [Block], visit: fn(Size)) {
  visit_while(set, number => {
    visit(number)
    true
  })
}

// Returns a bit for each lane that isn't 0, so that the empty parts of a sparse set cost nothing.
inline fn occupied_lanes(block: Block) -> u16 { masks.bitmask_x16(lane => block[lane] != 0) }
