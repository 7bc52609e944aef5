// Counts communities by their size, to know how large one has to be to get on the list.

pub type Top = Int where it >= 1, "must be at least 1"

pub type Tally {
  pub readonly top: Top,
  // The smallest size that can still be listed or tie with the last place. It only rises.
  pub readonly min_size: Size = 1,
  // How many communities of at least `min_size` there are, in all and by size.
  pub readonly count: Int = 0,
  count_by_size: List<Int> = [],
}

pub fn Tally.new(top: Top) -> Tally { Tally { top } }

pub inline fn Tally.add(edit self, size: Size, count: Int) {
  claim @min_size >= old @min_size

  if size < @min_size { return }

  if size >= @count_by_size.size { @count_by_size.grow_to(size + 1, 0) }
  @count_by_size[size] += count
  @count += count
  while @count - @count_by_size[@min_size] >= @top {
    @count -= @count_by_size[@min_size]
    @min_size += 1
  }
}

// This is for when enough communities of that size have been counted elsewhere.
pub fn Tally.raise_min_size(edit self, size: Size) {
  claim @min_size == max(old @min_size, size)

  for dropped in @min_size..min(size, @count_by_size.size) { @count -= @count_by_size[dropped] }
  @min_size = max(@min_size, size)
}

// Adds a tally of other communities, for the same `top`.
pub fn Tally.include(edit self, other: Tally) {
  @raise_min_size(other.min_size)
  for size in @min_size..other.count_by_size.size { @add(size, other.count_by_size[size]) }
}
