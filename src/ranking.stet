// Keeps the largest communities of those that a search finds, in whatever order it finds them.

// The positions of a community's species in the catalog, in ascending order.
pub type Community = List<Size>

pub type Top = Int where it >= 1, "must be at least 1"

// `unlisted_ties` counts the communities that are as large as the last of these, but didn't fit.
pub data Largest { communities: List<Community>, unlisted_ties: Int }

pub type Ranking {
  top: Top,
  // The smallest size that can still be listed or tie with the last place. It only rises.
  pub readonly min_size: Size = 1,
  // How many communities of at least `min_size` were offered, by size and in all.
  count_by_size: List<Int> = [],
  count: Int = 0,
  // The best `top` of them, among others that haven't been weeded out yet.
  kept: List<Community> = [],
}

pub fn Ranking.new(top: Top) -> Ranking { Ranking { top } }

// Each community may be offered only once.
pub fn Ranking.offer(edit self, take community: Community) {
  if community.size < @min_size { return }

  @count_by_size.grow_to(community.size + 1, 0)
  @count_by_size[community.size] += 1
  @count += 1
  while @count - @count_by_size[@min_size] >= @top {
    @count -= @count_by_size[@min_size]
    @min_size += 1
  }

  // Sorting only when the list has doubled spreads the cost over many offers.
  @kept.push(community)
  if @kept.size / 2 >= @top { @keep_best() }
}

pub fn Ranking.finish(take self) -> Largest {
  @keep_best()
  unlisted_ties = @count - @kept.size
  Largest { communities: @kept, unlisted_ties }
}

// Larger communities come first, and ties go by the catalog's order, which is alphabetical.
fn Ranking.keep_best(edit self) {
  @kept.sort_with((a, b) => a.size > b.size or (a.size == b.size and a < b))
  @kept.truncate(@top)
}
