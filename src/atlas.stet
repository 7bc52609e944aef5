// Lays species out along axes, such as temperature, and cuts each axis in several places. Every
// species that's wholly above a cut clashes with every one that's wholly below it.
part proofs/atlas

import ./bit_set { Block, block_bits, empty_block, has, lane_bits, nth }
import ./catalog { Position }
import ./groups { Group, is_distinct, is_part_of, place_in }
import ./niche { Niche, Niches, RangeNumber, range_count, rivalries }
import ./species { Profile }

// An axis that has one cut, with traits on each side. A species that has both counts as above.
// `shunned` is a trait that's shunned by just the species that are above.
type Divide { above: u16, below: u16, shunned: u16 }

const divides = [
  Divide { above: niche.brackish | niche.marine, below: niche.fresh, shunned: niche.fresh },
  Divide { above: niche.fresh | niche.marine, below: niche.brackish, shunned: niche.brackish },
  Divide {
    above: niche.timid,
    below: niche.nippy | niche.territorial | niche.aggressive,
    shunned: niche.territorial,
  },
  Divide { above: niche.aggressive, below: niche.timid | niche.peaceful, shunned: niche.peaceful },
  Divide { above: niche.nippy, below: niche.long_fins, shunned: niche.long_fins },
]

// The ranges of a niche come first.
pub const axis_count = range_count + divides.size

// With this many for each range, a byte can number all the cuts.
const max_cuts = 62

// Sets here hold places in `species`, and each takes `width` blocks.
pub type Atlas {
  pub readonly favorites: ProofOnly<List<Position>>,
  // Those that could join the favorites.
  pub readonly species: List<Position>,
  pub readonly niches: Niches,
  pub readonly width: Size,
  // Where each axis's cuts start in the lists below, and then where they end.
  pub readonly first_cut: [Size; axis_count + 1],
  // For each cut, an imaginary species that clashes with just those that are above it.
  pub readonly phantoms: List<Niche>,
  // For each cut, those above it and then those below it.
  sides: List<Block>,
  // Everyone, then all the rivals, and then those in each rivalry.
  groups: List<Block>,
}
  claim @species.size == @niches.each.size and @width == bit_set.width_for(@species.size)
  claim @width * block_bits <= bit_set.max_room
  claim lists_companions(@species, @niches.each, @favorites)
  claim are_cuts(@phantoms, @sides, @niches.each, @width)
  claim @first_cut[0] == 0 and @first_cut[axis_count] == @phantoms.size
  claim are_axes(@first_cut, @phantoms)
  claim are_groups(@groups, @niches.each, @width)

// It's -1 for a species that the atlas leaves out, such as a favorite.
pub spec fn Atlas.place_of(self, member: Position) -> Int { place_in(@species, member) }

// Everyone here fits the favorites, so their niches count as vacant.
pub spec fn Atlas.niche_of(self, member: Position) -> Niche {
  @niches.each.get(@place_of(member)) else niche.vacant
}

// What being a community of the whole catalog comes to, among the species here.
pub spec fn Atlas.is_community(self, group: [Position]) -> Bool {
  opaque
  is_distinct(group)
    and is_part_of(@favorites, group)
    and (every member in group { @favorites.has(member) or @species.has(member) })
    and (every a in group {
      every b in group { a == b or @niche_of(a).fits(@niche_of(b)) }
    })
    and every place, other in @species {
      group.has(other) or any member in group { not @niches.each[place].fits(@niche_of(member)) }
    }
}

// One of its members is.
pub spec fn Atlas.is_above(self, group: [Position], cut: Int) -> Bool {
  opaque
  @phantoms.get(cut) is some(phantom)
    and any member in group { not @niche_of(member).fits(phantom) }
}

// All of it but the favorites is in the set.
pub spec fn Atlas.is_drawn_from(self, group: [Position], set: [Block]) -> Bool {
  every member in group { @place_of(member) < 0 or has(set, @place_of(member)) }
}

// The set above a cut has twice its number, and the set below has the next.
pub spec fn Atlas.side(self, number: Int) -> [Block] { nth(@sides, number, @width) }

// Each range is cut about once for every `species_per_cut`.
pub simd fn Atlas.of(catalog: Niches, favorites: [Position], species_per_cut: Size) -> Atlas {
  require catalog.each.size <= bit_set.max_room
  proved require every own in catalog.each { own.is_real() }
  claim result.favorites == favorites
  claim every group: Group {
    if groups.is_community(catalog.each, favorites, group) { result.is_community(group) }
  }

  (species, niches) = companions_of(favorites, catalog)
  width = bit_set.width_for(species.size)
  cut_count = min(species.size / species_per_cut, max_cuts)
  var cuts = Cuts {}, first_cut = [Size(0); axis_count + 1]
  cuts.sides.reserve_exact(2 * (range_count * cut_count + divides.size) * width)
  for axis in 0..axis_count {
    invariant first_cut[0] == 0 and first_cut[axis] == cuts.phantoms.size
    invariant are_axes(first_cut[..axis + 1], cuts.phantoms)

    if axis < range_count {
      cuts.cut_range(niches, axis, cut_count)
    } else {
      cuts.cut_traits(niches, divides[axis - range_count])
    }

    first_cut[axis + 1] = cuts.phantoms.size
  }

  sets = groups_of(niches)
  Cuts { phantoms, sides } = take cuts
  atlas = Atlas {
    favorites: proof_only(favorites),
    species,
    niches,
    width,
    first_cut,
    phantoms,
    sides,
    groups: sets,
  }

  proof communities_carry_over(catalog.each, atlas)
  atlas
}

// Returns the species that could join the favorites, and their niches.
inline fn companions_of(favorites: [Position], catalog: Niches) -> (List<Position>, Niches) {
  claim are_companions(result.0, result.1.each, favorites, catalog.each, catalog.each.size)
  claim result.0.size <= catalog.each.size

  var shared = niche.vacant
  for at, favorite in favorites {
    invariant shared.is_joint_of(catalog.each, favorites[..at])

    own = catalog.each[favorite]
    proof shared.joins_next(catalog.each, favorites, at)
    shared = shared.joined(own)
  }

  var companions = List.filled(bit_set.width_for(catalog.each.size), empty_block)
  bit_set.fill(edit companions, catalog.each.size, lane => catalog.fitting(lane, shared))
  prove every at in 0..bit_set.room(companions) {
    has(companions, at) == (catalog.each.get(at) is some(own) and own.fits(shared))
  }

  prove every at, own in catalog.each {
    has(companions, at) == fits_all(own, favorites, catalog.each)
  }

  var species = List<Position>(), niches = Niches.with_room(bit_set.count(companions))
  species.reserve_exact(bit_set.count(companions))
  for at in bit_set.members(companions) {
    invariant _rest.set == companions and species.size <= _rest.from <= catalog.each.size
    invariant are_companions(species, niches.each, favorites, catalog.each, _rest.from)

    if favorites.has(Position(at)) { continue }

    species.push(Position(at))
    niches.push(catalog.each[at])
  }

  (species, niches)
}

// Returns up to `count` rising values, with about as many ends of ranges between each two. An end
// counts only if it could keep some pair apart.
inline fn cut_values(niches: [Niche], range: RangeNumber, count: Size) -> List<i16> {
  claim every j in 0..result.size {
    every i in 0..j { result[i] < result[j] }
  }

  var shared = niche.vacant
  for one in niches { shared = shared.joined(one) }

  // `ends[at]` counts those that a cut at `lowest + at` would only just put above or below it.
  (lowest, highest) = (Int(shared.high(range)) + 1, Int(shared.low(range)))
  var values = List<i16>(), ends = List.filled(max(highest + 1 - lowest, 0), u32(0))
  for one in niches {
    if one.low(range) >= lowest { ends[one.low(range) - lowest] += 1 }
    if one.high(range) < highest { ends[one.high(range) + 1 - lowest] += 1 }
  }

  total = ends.sum(tally => Int(tally))
  var passed = 0, share = 0
  for at, tally in ends {
    invariant every value in values { value < lowest + at }

    passed += tally
    if passed * count > share * total {
      values.push(i16(lowest + at))
      share = (passed * count).ceil_div(total)
    }
  }

  values
}

// An atlas's cuts, while they're being made.
type Cuts { phantoms: List<Niche> = [], sides: List<Block> = [] }

// They're still cuts, and the new ones make an axis.
spec fn Cuts.add_an_axis_to(self, before: Cuts, niches: [Niche]) -> Bool {
  are_cuts(@phantoms, @sides, niches, niches.size.ceil_div(block_bits))
    and before.phantoms.is_prefix_of(@phantoms)
    and is_axis(@phantoms, before.phantoms.size, @phantoms.size)
}

// Those that need a cut's value or more are above it, and those that can't reach it are below.
inline fn Cuts.cut_range(edit self, niches: Niches, range: RangeNumber, count: Size) {
  spec width = bit_set.width_for(niches.each.size)
  proved require are_cuts(@phantoms, @sides, niches.each, width)
  proved require every own in niches.each { own.is_real() }
  claim @add_an_axis_to(old self, niches.each)

  values = cut_values(niches.each, range, count)
  for at, value in values {
    invariant (old @phantoms).is_prefix_of(@phantoms) and @phantoms.size == old @phantoms.size + at
    invariant every cut in old @phantoms.size..@phantoms.size {
      every own: Niche {
        own.fits(@phantoms[cut]) == (own.low(range) < values[cut - old @phantoms.size])
      }
    }

    spec before = self
    phantom = Niche.up_to(range, value - 1)
    @phantoms.push(phantom)
    add_set(edit @sides, niches, shoal => niches.starting_from(shoal, range, value))
    spec above = @sides[before.sides.size..]
    add_set(edit @sides, niches, shoal => niches.ending_before(shoal, range, value))
    spec below = @sides[before.sides.size + width..]
    proof range_is_cut(niches.each, range, value, phantom, above, below)
    proof cut_is_added(before, self, niches.each, width, phantom, above, below)
  }
}

inline fn Cuts.cut_traits(edit self, niches: Niches, divide: Divide) {
  spec width = bit_set.width_for(niches.each.size)
  proved require are_cuts(@phantoms, @sides, niches.each, width), divides.has(divide)
  proved require every own in niches.each { own.is_real() }
  claim @add_an_axis_to(old self, niches.each)

  phantom = Niche.of_traits(traits: divide.shunned, shuns: divide.above)
  @phantoms.push(phantom)
  add_set(edit @sides, niches, shoal => niches.having(shoal, divide.above))
  spec above = @sides[old @sides.size..]
  add_set(edit @sides, niches, shoal => niches.having(shoal, divide.below, none_of: divide.above))
  spec below = @sides[old @sides.size + width..]
  proof traits_are_cut(niches.each, divide, phantom, above, below)
  proof cut_is_added(old self, self, niches.each, width, phantom, above, below)
}

inline fn add_set(edit sets: List<Block>, niches: Niches, members: fn(Size) -> u32) {
  claim sets.size == old sets.size + bit_set.width_for(niches.each.size)
  claim sets[..old sets.size] == old sets
  claim every at in 0..niches.each.size {
    has(sets[old sets.size..], at) == has_bit32(members(at / lane_bits), at % lane_bits)
  }

  start = sets.size
  sets.grow_by(bit_set.width_for(niches.each.size), empty_block)
  bit_set.fill(edit sets[start..], niches.each.size, members)
}

inline fn groups_of(niches: Niches) -> List<Block> {
  claim are_groups(result, niches.each, bit_set.width_for(niches.each.size))

  width = bit_set.width_for(niches.each.size)
  var sets = List.filled((2 + rivalries.size) * width, empty_block)
  bit_set.fill_below(edit sets[..width], niches.each.size)
  for at, own in niches.each {
    invariant are_groups_up_to(at, sets, niches.each, width)

    if own.rivalry() == 0 { continue }

    number = rivalries.find(own.rivalry()) else panic("every rivalry is listed")
    bit_set.flip_in(edit sets, 1, width, at)
    bit_set.flip_in(edit sets, 2 + number, width, at)
  }

  sets
}

pub inline fn Atlas.above(self, cut: Size) -> [Block] {
  claim result == @side(2 * cut)

  @sides.chunk(2 * cut, @width)
}

// This may have numbers past the last species too.
pub inline fn Atlas.below(self, cut: Size) -> [Block] {
  claim result == @side(2 * cut + 1)

  @sides.chunk(2 * cut + 1, @width)
}

// Makes `set` what's left of `from` without those on some sides of cuts.
pub inline fn Atlas.remove_sides(self, edit set: [Block], from: [Block], sides: [u16]) {
  claim set.size == from.size
  claim if from.size == @width and every side in sides { side < 2 * @phantoms.size } {
    every at in 0..bit_set.room(set) {
      has(set, at) == (has(from, at) and every side in sides { not has(@side(side), at) })
    }
  }

  prove every side in 0..2 * @phantoms.size {
    every at in 0..@width * block_bits {
      has(@side(side), at) == has(@sides, side * (@width * block_bits) + at)
    }
  }

  bit_set.set_to_remainder(edit set, from, @sides, sides)
}

pub inline fn Atlas.everyone(self) -> [Block] {
  claim result.size == @width
  claim every at in 0..@width * block_bits { has(result, at) == (at < @species.size) }

  @groups.chunk(0, @width)
}

pub spec fn Atlas.rival_set(self) -> [Block] { nth(@groups, 1, @width) }

pub inline fn Atlas.rivals(self) -> [Block] {
  claim result == @rival_set()

  @groups.chunk(1, @width)
}

// Returns how many rivals a community of these species could have.
pub inline fn Atlas.rivalries_among(self, species: [Block]) -> Size {
  claim every group: Group {
    if @is_community(group) and @is_drawn_from(group, species) {
      groups.share(group, @species, @rival_set()) <= result
    }
  }

  var count = 0
  for number in 0..rivalries.size {
    invariant every group: Group {
      if @is_community(group) and @is_drawn_from(group, species) {
        @rivals_in(group, number) <= count
      }
    }

    shared = bit_set.overlap(species, @groups.chunk(2 + number, @width))
    proof @rivalry_has_one_member(number, species)
    count += Int(shared > 0)
  }

  proof @rivals_are_all_counted()
  count
}
