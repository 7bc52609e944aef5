// Sets of small numbers, with a bit for each. The loops over a block's lanes become vector
// instructions once they're inlined into a `simd fn`.

// With 64-bit lanes, counting bits would be vector code only on AVX-512, and not on AVX2.
const lane_bits = 32
const lanes = 16
const block_bits = lane_bits * lanes

// 512 numbers, which is one AVX-512 vector or two of AVX2's.
type Block = [u32; lanes]

// Sets that are used together have to have been made with the same capacity.
pub type BitSet { blocks: List<Block> }

// Returns an empty set with room for the numbers below `capacity`.
pub fn BitSet.new(capacity: Size) -> BitSet {
  BitSet { blocks: List.filled(capacity.ceil_div(block_bits), [u32(0); lanes]) }
}

// Returns the set of the numbers below `capacity` that pass the test.
pub fn BitSet.of(capacity: Size, is_member: fn(Size) -> Bool) -> BitSet {
  var set = BitSet.new(capacity)
  for number in 0..capacity {
    if is_member(number) { set.add(number) }
  }

  set
}

pub inline fn BitSet.add(edit self, number: Size) {
  @blocks[number / block_bits][number / lane_bits % lanes] |= u32(1) << (number % lane_bits)
}

pub inline fn BitSet.remove(edit self, number: Size) {
  @blocks[number / block_bits][number / lane_bits % lanes] &= ~(u32(1) << (number % lane_bits))
}

pub inline fn BitSet.is_empty(self) -> Bool {
  var bits: u32 = 0
  for block in @blocks {
    for lane in 0..lanes { bits |= block[lane] }
  }

  bits == 0
}

pub inline fn BitSet.count(self) -> Int { @overlap(self) }

// Returns how many numbers are in both sets.
pub inline fn BitSet.overlap(self, other: BitSet) -> Int {
  require @blocks.size == other.blocks.size

  // These sums could wrap only with 2^32 species, whose graph no memory could hold.
  var counts = [u32(0); lanes]
  for at, block in @blocks {
    for lane in 0..lanes {
      counts[lane] = counts[lane] +% u32((block[lane] & other.blocks[at][lane]).count_ones())
    }
  }

  var total: u32 = 0
  for lane in 0..lanes { total = total +% counts[lane] }
  total
}

pub inline fn BitSet.set_to(edit self, other: BitSet) { @combine(other, other, (x, _) => x) }

pub inline fn BitSet.remove_all(edit self, other: BitSet) {
  require other.blocks.size == @blocks.size

  for at in 0..@blocks.size {
    var block = [u32(0); lanes]
    for lane in 0..lanes { block[lane] = @blocks[at][lane] & ~other.blocks[at][lane] }
    @blocks[at] = block
  }
}

// Makes this the set of the numbers that are in both `a` and `b`.
pub inline fn BitSet.set_to_intersection(edit self, a: BitSet, b: BitSet) {
  @combine(a, b, (x, y) => x & y)
}

// Makes this the set of the numbers that are in `a` and not in `b`.
pub inline fn BitSet.set_to_difference(edit self, a: BitSet, b: BitSet) {
  @combine(a, b, (x, y) => x & ~y)
}

inline fn BitSet.combine(edit self, a: BitSet, b: BitSet, operation: fn(u32, u32) -> u32) {
  require a.blocks.size == @blocks.size, b.blocks.size == @blocks.size

  for at in 0..@blocks.size {
    var block = [u32(0); lanes]
    for lane in 0..lanes {
      block[lane] = operation(a.blocks[at][lane], b.blocks[at][lane])
    }

    @blocks[at] = block
  }
}

pub inline fn BitSet.first(self) -> Size? {
  for at, block in @blocks {
    occupied = occupied_lanes(block)
    if occupied == 0 { continue }
    lane = occupied.trailing_zeros()
    return at * block_bits + lane * lane_bits + block[lane].trailing_zeros()
  }

  none
}

pub inline fn BitSet.last(self) -> Size? {
  for at, block in reverse @blocks {
    occupied = occupied_lanes(block)
    if occupied == 0 { continue }
    lane = occupied.bit_width() - 1
    return at * block_bits + lane * lane_bits + block[lane].bit_width() - 1
  }

  none
}

// Calls `visit` on the members in ascending order, for as long as it returns true.
pub inline fn BitSet.visit_while(self, visit: fn(Size) -> Bool) {
  for at, block in @blocks {
    var occupied = occupied_lanes(block)
    while occupied != 0 {
      lane = occupied.trailing_zeros()
      occupied &= occupied - 1
      var word = block[lane]
      while word != 0 {
        if not visit(at * block_bits + lane * lane_bits + word.trailing_zeros()) { return }
        word &= word - 1
      }
    }
  }
}

pub fn BitSet.members(self) -> List<Size> {
  var members = List<Size>()
  @visit_while(number => {
    members.push(number)
    true
  })

  members
}

// Returns a bit for each lane that isn't 0, so that the empty parts of a sparse set cost nothing.
inline fn occupied_lanes(block: Block) -> u16 {
  var occupied: u16 = 0
  for lane in 0..lanes {
    occupied |= if block[lane] != 0 { u16(1) << lane } else { 0 }
  }

  occupied
}
