// Lemmas about the bits of a 32-bit mask. Nothing here is compiled.

pub proof fn ones_are_counted(mask: u32) {
  claim mask.count_ones() == range_list(0, 32).count(k => has_bit32(mask, k))
}

pub proof fn lowest_bit(mask: u32) {
  require mask != 0

  claim has_bit32(mask, mask.trailing_zeros())
  claim every k in 0..mask.trailing_zeros() { not has_bit32(mask, k) }
  claim every k in 0..32 {
    has_bit32(mask & (mask - 1), k) == (has_bit32(mask, k) and k != mask.trailing_zeros())
  }
}
