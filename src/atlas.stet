// Lays species out along axes, such as temperature, and cuts each axis in several places. Every
// species that's wholly above a cut clashes with every one that's wholly below it.
import ./bit_set { Block, empty_block }
import ./catalog { Position }
import ./niche { Niche, Niches, range_count, rivalries }

// An axis that has one cut, with traits on each side. A species that has both counts as above.
// `shunned` is a trait that's shunned by just the species that are above.
type Divide { above: u16, below: u16, shunned: u16 }

const divides = [
  Divide { above: niche.brackish | niche.marine, below: niche.fresh, shunned: niche.fresh },
  Divide { above: niche.fresh | niche.marine, below: niche.brackish, shunned: niche.brackish },
  Divide {
    above: niche.timid,
    below: niche.nippy | niche.territorial | niche.aggressive,
    shunned: niche.territorial,
  },
  Divide { above: niche.aggressive, below: niche.timid | niche.peaceful, shunned: niche.peaceful },
  Divide { above: niche.nippy, below: niche.long_fins, shunned: niche.long_fins },
]

// The ranges of a niche come first.
pub const axis_count = range_count + divides.size

// With this many for each range, a byte can number all the cuts.
const max_cuts = 62

// Sets here hold places in `species`, and each takes `width` blocks.
pub type Atlas {
  // Those that could join the favorites.
  pub readonly species: List<Position>,
  pub readonly niches: Niches,
  pub readonly width: Size,
  // Where each axis's cuts start in the lists below, and then where they end.
  pub readonly first_cut: [Size; axis_count + 1] = [0; axis_count + 1],
  // For each cut, an imaginary species that clashes with just those that are above it.
  pub readonly phantoms: List<Niche> = [],
  // For each cut, those above it and then those below it.
  sides: List<Block> = [],
  // Everyone, then all the rivals, and then those in each rivalry.
  groups: List<Block> = [],
}

// Each range is cut about once for every `species_per_cut`.
pub simd fn Atlas.of(catalog: Niches, favorites: [Position], species_per_cut: Size) -> Atlas {
  var shared = niche.vacant
  for favorite in favorites { shared = shared.joined(catalog.each[favorite]) }

  var companions = List.filled(bit_set.width_for(catalog.each.size), empty_block)
  bit_set.fill(edit companions, catalog.each.size, lane => catalog.fitting(lane, shared))
  var species = List<Position>(), niches = Niches.with_room(bit_set.count(companions))
  species.reserve_exact(bit_set.count(companions))
  for at in bit_set.members(companions) {
    if favorites.has(Position(at)) { continue }

    species.push(Position(at))
    niches.push(catalog.each[at])
  }

  cut_count = min(species.size / species_per_cut, max_cuts)
  var atlas = Atlas { width: bit_set.width_for(species.size), species, niches }
  atlas.sides.reserve_exact(2 * (range_count * cut_count + divides.size) * atlas.width)
  for range in 0..range_count {
    for value in cut_values(atlas.niches.each, range, cut_count) { atlas.cut_range(range, value) }
    atlas.first_cut[range + 1] = atlas.phantoms.size
  }

  for at, divide in divides {
    atlas.cut_traits(divide)
    atlas.first_cut[range_count + at + 1] = atlas.phantoms.size
  }

  atlas.find_groups()
  atlas
}

// Returns up to `count` rising values, with about as many ends of ranges between each two. An end
// counts only if it could keep some pair apart.
inline fn cut_values(niches: [Niche], range: Size, count: Size) -> List<i16> {
  var shared = niche.vacant
  for one in niches { shared = shared.joined(one) }

  // `ends[at]` counts those that a cut at `lowest + at` would only just put above or below it.
  (lowest, highest) = (Int(shared.high(range)) + 1, Int(shared.low(range)))
  var values = List<i16>(), ends = List.filled(max(highest + 1 - lowest, 0), u32(0))
  for one in niches {
    if one.low(range) >= lowest { ends[one.low(range) - lowest] += 1 }
    if one.high(range) < highest { ends[one.high(range) + 1 - lowest] += 1 }
  }

  total = ends.sum(tally => Int(tally))
  var passed = 0, share = 0
  for at, tally in ends {
    passed += tally
    if passed * count > share * total {
      values.push(i16(lowest + at))
      share = (passed * count).ceil_div(total)
    }
  }

  values
}

// Those that need `value` or more are above the cut, and those that can't reach it are below.
inline fn Atlas.cut_range(edit self, range: Size, value: i16) {
  @phantoms.push(Niche.up_to(range, value - 1))
  add_set(edit @sides, @niches, shoal => shoal.starting_from(range, value))
  add_set(edit @sides, @niches, shoal => shoal.ending_before(range, value))
}

inline fn Atlas.cut_traits(edit self, divide: Divide) {
  @phantoms.push(Niche.of_traits(traits: divide.shunned, shuns: divide.above))
  add_set(edit @sides, @niches, shoal => shoal.having(divide.above))
  add_set(edit @sides, @niches, shoal => shoal.having(divide.below) & ~shoal.having(divide.above))
}

inline fn Atlas.find_groups(edit self) {
  add_set(edit @groups, @niches, shoal => shoal.fitting(niche.vacant))
  @groups.grow_by((1 + rivalries.size) * @width, empty_block)
  for at, own in @niches.each {
    if own.rivalry() == 0 { continue }

    number = rivalries.find(own.rivalry()) else panic("every rivalry is listed")
    bit_set.flip(edit @groups.chunk(1, @width), at)
    bit_set.flip(edit @groups.chunk(2 + number, @width), at)
  }
}

inline fn add_set(edit sets: List<Block>, niches: Niches, members: fn(niche.Shoal) -> u32) {
  start = sets.size
  sets.grow_by(bit_set.width_for(niches.each.size), empty_block)
  bit_set.fill(edit sets[start..], niches.each.size, lane => members(niches.shoals[lane]))
}

pub inline fn Atlas.above(self, cut: Size) -> [Block] { @sides.chunk(2 * cut, @width) }

// This may have numbers past the last species too.
pub inline fn Atlas.below(self, cut: Size) -> [Block] { @sides.chunk(2 * cut + 1, @width) }

// Makes `set` what's left of `from` without those on some sides of cuts. The side above a cut has
// twice its number, and the side below has the next.
pub inline fn Atlas.remove_sides(self, edit set: [Block], from: [Block], sides: [u16]) {
  bit_set.set_to_remainder(edit set, from, @sides, sides)
}

pub inline fn Atlas.everyone(self) -> [Block] { @groups.chunk(0, @width) }

pub inline fn Atlas.rivals(self) -> [Block] { @groups.chunk(1, @width) }

// Returns how many rivals a community of these species could have.
pub inline fn Atlas.rivalries_among(self, species: [Block]) -> Size {
  var count = 0
  for number in 0..rivalries.size {
    count += Int(bit_set.overlap(species, @groups.chunk(2 + number, @width)) > 0)
  }

  count
}
