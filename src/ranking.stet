// Keeps the largest communities of those that a search finds, in whatever order it finds them.
import hint
import ./archive { Archive, Trail }
import ./catalog { Position }
import ./listing { Listing }

// Weeding has a fixed cost, so it waits for at least this many communities that it can drop.
const weeding_slack = 2048

pub type Top = Int where it >= 1, "must be at least 1"

// Counts communities by their size.
type Tally {
  top: Top,
  // The smallest size that can still be listed or tie with the last place. It only rises.
  min_size: Size = 1,
  // How many communities of at least `min_size` there are, by size and in all.
  count_by_size: List<Int> = [],
  count: Int = 0,
}

inline fn Tally.add(edit self, size: Size, count: Int) {
  if size < @min_size { return }

  if size >= @count_by_size.size { @count_by_size.grow_to(size + 1, 0) }
  @count_by_size[size] += count
  @count += count
  while @count - @count_by_size[@min_size] >= @top {
    @count -= @count_by_size[@min_size]
    @min_size += 1
  }
}

pub type Ranking {
  tally: Tally,
  // The best `top` communities, among others that haven't been weeded out yet.
  archive: Archive,
}

pub fn Ranking.new(top: Top, species_count: Size) -> Ranking {
  Ranking { tally: Tally { top }, archive: Archive.new(max(species_count.bit_width(), 1)) }
}

pub inline fn Ranking.min_size(self) -> Size { @tally.min_size }

// Each community may be offered only once, and the trail has to be the last one or a new one.
pub inline fn Ranking.offer(edit self, edit trail: Trail) {
  if trail.members.size < @min_size() { return }

  @tally.add(trail.members.size, 1)
  @archive.add(edit trail)

  // Weeding only when the archive has doubled spreads the cost over many offers.
  if (@archive.count - weeding_slack) / 2 >= @tally.top { @weed() }
}

fn Ranking.weed(edit self) {
  hint.no_inline()
  archives = [replace(edit @archive, Archive.new(@archive.position_bits))]
  var trail = Trail.new()
  each_community(archives, @tally.top, members => {
    trail.truncate(trail.members[..].common_prefix(members).size)
    for member in members[trail.members.size..] { trail.push(member) }
    @archive.add(edit trail)
  })

  @archive.forget_trail()
}

// The best `count` communities in the archives are those to list. `unlisted_ties` counts those that
// are as large as the last of them, but didn't fit.
pub data Largest { archives: List<Archive>, count: Int, unlisted_ties: Int, tie_size: Size }

pub fn Ranking.finish(take self) -> Largest {
  count = min(@tally.count, @tally.top)
  Largest {
    count,
    unlisted_ties: @tally.count - count,
    tie_size: @min_size(),
    archives: [take @archive],
  }
}

pub fn each_community(archives: [Archive], count: Int, visit: fn([Position])) {
  var listing = Listing.new(archives, count)
  while listing.next(archives) is some(batch) {
    communities = batch.unpack(archives)
    for at in 0..communities.count() { visit(communities.get(at)) }
  }
}
