// Counts communities by their size, to know how large one has to be to get on the list.
part proofs/tally

// All that may be listed is held in memory until the search ends.
pub const max_top = 1_000_000

pub type Top = Int where it >= 1, "must be at least 1", it <= max_top, "must be at most 1,000,000"

// Both rules at once, for a number that's too long to be compared with either limit.
pub const top_range = "must be at most {max_top.with_commas()}, and at least 1"

pub type Tally {
  pub readonly top: Top,
  // The smallest size that can still be listed or tie with the last place. It only rises.
  pub readonly min_size: Size = 1,
  // How many communities of at least `min_size` there are, in all and by size.
  pub readonly count: Int = 0,
  count_by_size: List<Int> = [],
}
  claim @min_size >= 1 and every count in @count_by_size { count >= 0 }
  claim @count == total_from(@count_by_size, @min_size)

// How many it has counted that have at least this size.
pub spec fn Tally.count_from(self, size: Int) -> Int { total_from(@count_by_size, size) }

spec fn total_from(counts: [Int], size: Int) -> Int {
  opaque
  counts[min(max(size, 0), counts.size)..].sum()
}

pub fn Tally.new(top: Top) -> Tally {
  claim result.top == top and result.min_size == 1
  claim every size: Size { result.count_from(size) == 0 }

  Tally { top }
}

pub inline fn Tally.add(edit self, size: Size, count: Int) {
  proved require count >= 0
  claim @top == old @top and @min_size >= old @min_size
  claim @min_size == old @min_size or @count_from(@min_size) >= @top
  claim every least: Size {
    @count_from(least)
      == (old self).count_from(least) + if size >= max(least, old @min_size) { count } else { 0 }
  }

  if size < @min_size { return }

  if size >= @count_by_size.size { @count_by_size.grow_to(size + 1, 0) }
  @count_by_size[size] += count
  @count += count
  proof totals_rise(old @count_by_size, @count_by_size, size, count)
  while @count - @count_by_size[@min_size] >= @top {
    @count -= @count_by_size[@min_size]
    @min_size += 1
  }
}

// This is for when enough communities of that size have been counted elsewhere.
pub fn Tally.raise_min_size(edit self, size: Size) {
  claim @min_size == max(old @min_size, size) and @top == old @top
  claim every least: Size { @count_from(least) == (old self).count_from(least) }

  for dropped in @min_size..min(size, @count_by_size.size) { @count -= @count_by_size[dropped] }

  @min_size = max(@min_size, size)
}

// Adds a tally of other communities, for the same `top`.
pub fn Tally.include(edit self, other: Tally) {
  claim @top == old @top
  claim @min_size == max(old @min_size, other.min_size) or @count_from(@min_size) >= @top
  claim every least: Size {
    @count_from(least) <= (old self).count_from(least) + other.count_from(least)
  }

  @raise_min_size(other.min_size)
  proof totals_fall(other.count_by_size)
  for size in @min_size..other.count_by_size.size {
    invariant every least: Size {
      @count_from(least) + other.count_from(max(least, size))
        <= (old self).count_from(least) + other.count_from(least)
    }

    proof total_has_its_first(other.count_by_size, size)
    @add(size, other.count_by_size[size])
  }
}
