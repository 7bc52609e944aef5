// Keeps the largest communities of those that a search finds, in whatever order it finds them.
import ./archive { Archive, Trail }
import ./catalog { Position }
import ./groups { Group, is_distinct, is_same }
import ./listing
import ./tally { Tally, Top }

// Weeding holds up a whole round, so it waits until it can drop this many communities that have
// become too small, or this many ties. Ties are unpacked to be compared, so their members count
// too.
const spare_outgrown = 32_768
const spare_ties = 8192
const spare_tied_members = 262_144

const offers_between_checks = 256

// Each worker has its own, for the communities that it finds.
pub type Ranking {
  pub readonly tally: Tally,
  // The best `top` communities, among others that haven't been weeded out yet.
  archive: Archive,
  // All that have been counted in the tally and added to the archive.
  pub readonly found: ProofOnly<List<Group>> = proof_only([]),
}
  claim every size: Size { @tally.count_from(size) == found_from(@found, size) }

// How many of those that it has found have at least this size.
pub spec fn Ranking.count_from(self, size: Int) -> Int { found_from(@found, size) }

spec fn found_from(found: [List<Position>], size: Int) -> Int {
  opaque

  claim 0 <= result <= found.size

  found.count(members => members.size >= size)
}

// It has forgotten nothing, and has ruled out more sizes only if it found enough that are larger.
pub spec fn Ranking.follows(self, before: Ranking) -> Bool {
  @tally.top == before.tally.top
    and (every size: Size { @count_from(size) >= before.count_from(size) })
    and @min_size() >= before.min_size()
    and (@min_size() == before.min_size() or @count_from(@min_size()) >= @tally.top)
}

pub spec fn Ranking.times_found(self, group: [Position]) -> Int { times_in(@found, group) }

spec fn times_in(found: [List<Position>], group: [Position]) -> Int {
  opaque

  claim 0 <= result <= found.size

  found.count(members => is_same(members, group))
}

pub fn Ranking.new(top: Top, species_count: Size) -> Ranking {
  Ranking { tally: Tally.new(top), archive: Archive.new(max(species_count.bit_width(), 1)) }
}

// Returns an empty ranking for the same search.
pub fn Ranking.sibling(self) -> Ranking {
  Ranking { tally: Tally.new(@tally.top), archive: Archive.new(@archive.position_bits) }
}

pub inline fn Ranking.min_size(self) -> Size { @tally.min_size }

pub fn Ranking.raise_min_size(edit self, size: Size) {
  claim @min_size() == max((old self).min_size(), size)
  claim @tally.top == old @tally.top and @found == old @found

  @tally.raise_min_size(size)
}

// Each community may be offered only once, and the trail has to be the last one or a new one.
pub inline fn Ranking.offer(edit self, edit trail: Trail) {
  claim trail.members == old trail.members and @follows(old self)
  claim every group: Group {
    if is_distinct(group) and group.size >= @min_size() {
      @times_found(group) == (old self).times_found(group) + Int(is_same(trail.members, group))
    }
  }

  prove every group: Group {
    if is_distinct(group) and is_same(trail.members, group) { group.size <= trail.members.size }
  } by {
    groups.part_is_no_larger(group, trail.members)
  }

  if trail.members.size < @min_size() { return }

  @found = proof_only(@found + [trail.members])
  @tally.add(trail.members.size, 1)
  @archive.add(edit trail)
  if @archive.count % offers_between_checks == 0 { @weed_if_crowded() }
}

// Weeding only when the archive has doubled spreads the cost over many offers.
fn Ranking.weed_if_crowded(edit self) {
  large_enough = @archive.count_from(@min_size())
  slack = min(spare_ties, spare_tied_members / @min_size())
  has_many_ties = (large_enough - slack) / 2 >= @tally.top
  has_many_outgrown = (@archive.count - spare_outgrown) / 2 >= large_enough
  if has_many_ties or has_many_outgrown { @keep_best(min(large_enough, @tally.top)) }
}

fn Ranking.keep_best(edit self, count: Int) {
  // Weeding is there to save memory, so it never leaves the archive larger.
  claim @archive.link_count() <= (old self).archive.link_count()

  var archives = [Archive.new(@archive.position_bits)]
  swap(edit @archive, edit archives[0])
  links = listing.best_links(archives, count)
  swap(edit @archive, edit archives[0])
  @archive.keep_only(links)
}

// The best `count` communities in the archives are those to list. `unlisted_ties` counts those that
// are as large as the last of them, but didn't fit.
pub data Largest { archives: List<Archive>, count: Int, unlisted_ties: Int, tie_size: Size }

// The rankings are of different communities, for the same `top`.
pub fn Largest.of(take rankings: List<Ranking>) -> Largest {
  claim result.count >= 0

  var total = Tally.new(rankings[0].tally.top), archives = List<Archive>()
  for one in take rankings {
    total.include(one.tally)
    archives.push(take one.archive)
  }

  count = min(total.count, total.top)
  Largest { archives, count, unlisted_ties: total.count - count, tie_size: total.min_size }
}

pub fn Largest.only(members: [Position], species_count: Size) -> Largest {
  claim result.count == 1

  var ranking = Ranking.new(1, species_count), trail = Trail.new()
  for member in members { trail.push(member) }
  ranking.offer(edit trail)
  Largest { archives: [take ranking.archive], count: 1, unlisted_ties: 0, tie_size: members.size }
}
