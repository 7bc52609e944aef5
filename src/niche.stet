// The rules of compatibility.stet as a few small numbers, which vectors can compare and which add
// up: a whole group has one niche, and a species fits it if it gets along with every member.
part proofs/niche

import masks
import ./bits
import ./compatibility { are_rivals, does_harm, gets_along }
import ./species { Measure, Profile, Range, Salinity, Species, Temperament, Tenths, Zone }

// Temperature, pH and hardness, numbered as in `Measure`, and then length.
pub const range_count = 4
const end_count = 2 * range_count
const unlimited = i16.max_value()

pub type RangeNumber = Int where 0 <= it < range_count

// Two niches fit if each of their ranges overlap, and neither shuns a trait of the other's.
pub type Niche {
  // The low end of each range, and then the high ends negated. That makes one small vector, in
  // which the larger of two numbers is always the stricter.
  ends: [i16; end_count],
  pub readonly traits: u16,
  pub readonly shuns: u16,
}
  // No range reaches below 0, so adding a low end to a negated high end can't wrap.
  claim every range in 0..range_count {
    @ends[range] >= 0 and -unlimited <= @ends[range_count + range] <= 0
  }

pub const fresh: u16 = 1 << 0
pub const brackish: u16 = 1 << 1
pub const marine: u16 = 1 << 2
pub const timid: u16 = 1 << 3
pub const peaceful: u16 = 1 << 4
pub const nippy: u16 = 1 << 5
pub const territorial: u16 = 1 << 6
pub const aggressive: u16 = 1 << 7
pub const long_fins: u16 = 1 << 8
pub const holds_top: u16 = 1 << 9
pub const holds_middle: u16 = 1 << 10
pub const holds_bottom: u16 = 1 << 11

// The niche of a group with no members, which every species fits.
pub const vacant = Niche {
  ends: [0, 0, 0, 0, -unlimited, -unlimited, -unlimited, -unlimited],
  traits: 0,
  shuns: 0,
}

// A species fits its own niche unless it would clash with its twin.
pub fn Niche.of(fish: Profile) -> Niche {
  // The range of length runs from the shortest fish that it can't swallow up to its own length.
  shortest_safe: i16 = match fish.diet {
    :herbivore => 0
    :omnivore => fish.length / 4 + 1
    :predator => fish.length / 2 + 1
  }

  water = salinity_trait(fish.salinity)
  ground = if fish.temperament is :territorial | :aggressive { zone_trait(fish.zone) } else { 0 }
  (fins, nippers) = if fish.fins is :long { (long_fins, nippy) } else { (u16(0), u16(0)) }
  Niche {
    ends: [
      fish.low[0],
      fish.low[1],
      fish.low[2],
      shortest_safe,
      -fish.high[0],
      -fish.high[1],
      -fish.high[2],
      -fish.length,
    ],
    traits: water | temperament_trait(fish.temperament) | fins | ground,
    shuns: ((fresh | brackish | marine) ^ water) | shunned_by(fish.temperament) | nippers | ground,
  }
}

table salinity_trait(salinity: Salinity) -> u16 {
  :fresh    => fresh
  :brackish => brackish
  :marine   => marine
}

table zone_trait(zone: Zone) -> u16 {
  :top    => holds_top
  :middle => holds_middle
  :bottom => holds_bottom
}

table temperament_trait(temperament: Temperament) -> u16 {
  :timid       => timid
  :peaceful    => peaceful
  :nippy       => nippy
  :territorial => territorial
  :aggressive  => aggressive
}

// A bully shuns its victims as they shun it, so that a pair need only be compared one way.
fn shunned_by(temperament: Temperament) -> u16 {
  match temperament {
    :timid => nippy | territorial | aggressive
    :peaceful => aggressive
    :nippy => timid | long_fins
    :territorial => timid
    :aggressive => timid | peaceful
  }
}

pub inline fn Niche.shuns_any_of(self, other: Niche) -> Bool { (@shuns & other.traits) != 0 }

// A community can have only one species that both has and shuns one of these.
pub const rivalries = [holds_top, holds_middle, holds_bottom, long_fins]

// Returns the one of those that a species is in, or 0 if it would get along with its twin.
pub inline fn Niche.rivalry(self) -> u16 { @traits & @shuns & ~nippy }

pub inline fn Niche.low(self, range: RangeNumber) -> i16 { @ends[range] }

pub inline fn Niche.high(self, range: RangeNumber) -> i16 { 0 -% @ends[range_count + range] }

pub fn Niche.up_to(range: RangeNumber, high: i16) -> Niche {
  require high >= 0
  claim every own: Niche {
    own.fits(result) == (own.low(range) <= high) and result.fits(own) == own.fits(result)
  }

  var niche = vacant
  niche.ends[range_count + range] = -high
  niche
}

pub fn Niche.of_traits(traits: u16, shuns: u16) -> Niche {
  claim every own: Niche {
    own.fits(result) == ((own.traits & shuns) == 0)
      and result.fits(own) == ((own.shuns & traits) == 0)
  }

  Niche { ..vacant, traits, shuns }
}

pub inline fn Niche.overlaps(self, other: Niche) -> Bool {
  claim result == every range in 0..range_count {
    @low(range) <= other.high(range) and other.low(range) <= @high(range)
  }

  var widest_gap = i16.min_value()
  for end in 0..end_count {
    widest_gap = max(widest_gap, @ends[end] +% other.ends[end ^ range_count])
  }

  widest_gap <= 0
}

pub inline fn Niche.fits(self, other: Niche) -> Bool {
  @overlaps(other) & (not other.shuns_any_of(self))
}

// Returns the niche of both together.
pub inline fn Niche.joined(self, other: Niche) -> Niche {
  var ends = [i16(0); end_count]
  for end in 0..end_count { ends[end] = max(@ends[end], other.ends[end]) }
  Niche { ends, traits: @traits | other.traits, shuns: @shuns | other.shuns }
}

// Returns a niche that fits whatever fits either of them.
pub inline fn Niche.widened(self, other: Niche) -> Niche {
  claim every own: Niche {
    if own.fits(self) or own.fits(other) { own.fits(result) }
  }

  var ends = [i16(0); end_count]
  for end in 0..end_count { ends[end] = min(@ends[end], other.ends[end]) }
  Niche { ends, traits: @traits & other.traits, shuns: @shuns & other.shuns }
}

pub inline fn Niche.range(self, measure: Measure) -> Range {
  Range { low: Tenths.units(@low(Int(measure))), high: Tenths.units(@high(Int(measure))) }
}

// This is for a group that gets along, and so has just one salinity.
pub inline fn Niche.salinity(self) -> Salinity {
  if (@traits & fresh) != 0 {
    :fresh
  } else if (@traits & marine) != 0 {
    :marine
  } else {
    :brackish
  }
}

pub proof fn fitting_is_getting_along(a: Species, b: Species) {
  claim Niche.of(a.profile()).fits(Niche.of(b.profile())) == gets_along(a, b)

  // The ranges cover water and who eats whom, which the prover sees by itself.
  traits_tell_the_rest(a, b)
}

pub proof fn joining_keeps_both(a: Niche, b: Niche, other: Niche) {
  claim other.fits(a.joined(b)) == (other.fits(a) and other.fits(b))
}

// It's some species' niche, and not a group's or an imaginary one's.
pub spec fn Niche.is_real(self) -> Bool {
  opaque
  any fish: Profile { self == Niche.of(fish) }
}

// It's what joining all of those niches gives, in every way that a niche is used.
pub spec fn Niche.is_joint_of(self, niches: [Niche], members: [u32]) -> Bool {
  opaque
  (every member in members { member < niches.size })
    and (every other: Niche {
      other.overlaps(self) == every member in members { other.overlaps(niches[member]) }
    })
    and (every mask: u16 {
      ((@traits & mask) == 0) == every member in members { (niches[member].traits & mask) == 0 }
    })
    and (every mask: u16 {
      ((@shuns & mask) == 0) == every member in members { (niches[member].shuns & mask) == 0 }
    })
    and every member in members {
      every range in 0..range_count {
        niches[member].low(range) <= @low(range) and @high(range) <= niches[member].high(range)
      }
    }
}

pub const shoal_size = 32

// 32 niches, with each of their numbers side by side in a vector.
type Shoal {
  low: [[i16; shoal_size]; range_count],
  high: [[i16; shoal_size]; range_count],
  traits: [u16; shoal_size],
}

// Place `k` has that niche, or is empty if there's none.
spec fn Shoal.holds(self, k: Int, niche: Niche?) -> Bool {
  require 0 <= k < shoal_size

  @traits[k] == (niche?.traits else 0) and every range in 0..range_count {
    @low[range][k] == (niche?.low(range) else 0) and @high[range][k] == (niche?.high(range) else -1)
  }
}

spec fn Shoal.overlaps(self, k: Int, niche: Niche, range: Int) -> Bool {
  require 0 <= k < shoal_size, 0 <= range < range_count

  niche.high(range) -% @low[range][k] >= 0 and @high[range][k] -% niche.low(range) >= 0
}

// Its ranges end below 0, so nothing fits them.
const empty_shoal = Shoal {
  low: [[0; shoal_size]; range_count],
  high: [[-1; shoal_size]; range_count],
  traits: [0; shoal_size],
}

inline fn Shoal.put(edit self, k: Size, niche: Niche) {
  require k < shoal_size
  claim @holds(k, niche)
  claim every j in 0..shoal_size {
    j == k
      or (@traits[j] == (old self).traits[j] and every range in 0..range_count {
        @low[range][j] == (old self).low[range][j] and @high[range][j] == (old self).high[range][j]
      })
  }

  @traits[k] = niche.traits
  for range in 0..range_count {
    @low[range][k] = niche.low(range)
    @high[range][k] = niche.high(range)
  }
}

// Returns a bit for each of the 32 that fits.
inline fn Shoal.fitting(self, niche: Niche) -> u32 {
  claim every k in 0..shoal_size {
    has_bit32(result, k)
      == ((@traits[k] & niche.shuns) == 0
        and every range in 0..range_count { @overlaps(k, niche, range) })
  }

  // It's negative wherever there's a gap between two ranges. Subtracting can use more of a
  // processor's units at once than comparing can.
  var slack = [i16(0); shoal_size]
  for range in 0..range_count {
    invariant every k in 0..shoal_size {
      (slack[k] >= 0) == every done in 0..range { @overlaps(k, niche, done) }
    }

    spec earlier = slack
    (low, high) = (niche.low(range), niche.high(range))
    for k in 0..shoal_size {
      invariant every j in 0..shoal_size {
        (slack[j] >= 0) == (earlier[j] >= 0 and (j >= k or @overlaps(j, niche, range)))
      }

      slack[k] |= (high -% @low[range][k]) | (@high[range][k] -% low)
    }
  }

  masks.bitmask_x32(k => (slack[k] >= 0) & ((@traits[k] & niche.shuns) == 0))
}

// A list of niches, which is kept both ways: to read one, and to compare many.
pub type Niches { pub readonly each: List<Niche> = [], shoals: List<Shoal> = [] }
  claim @shoals.size == @each.size.ceil_div(shoal_size)
  claim every at, shoal in @shoals {
    every k in 0..shoal_size { shoal.holds(k, @each.get(at * shoal_size + k)) }
  }

pub fn Niches.with_room(count: Size) -> Niches {
  claim result.each.is_empty()

  var niches = Niches {}
  niches.each.reserve_exact(count)
  niches.shoals.reserve_exact(count.ceil_div(shoal_size))
  niches
}

pub fn Niches.of(species: [Profile]) -> Niches {
  claim result.each.size == species.size
  claim every at in 0..species.size { result.each[at] == Niche.of(species[at]) }

  var niches = Niches.with_room(species.size)
  for one in species { niches.push(Niche.of(one)) }
  niches
}

pub inline fn Niches.clear(edit self) {
  claim @each.is_empty()

  @each.clear()
  @shoals.clear()
}

pub inline fn Niches.push(edit self, niche: Niche) {
  claim @each == old @each + [niche]

  k = @each.size % shoal_size
  if k == 0 { @shoals.push(empty_shoal) }

  @shoals[@each.size / shoal_size].put(k, niche)
  @each.push(niche)
}

// Returns a bit for each niche of a shoal that fits.
pub inline fn Niches.fitting(self, shoal: Size, niche: Niche) -> u32 {
  claim every k in 0..shoal_size {
    has_bit32(result, k) == (@each.get(shoal * shoal_size + k) is some(own) and own.fits(niche))
  }

  @shoals[shoal].fitting(niche)
}

pub inline fn Niches.starting_from(self, shoal: Size, range: RangeNumber, value: i16) -> u32 {
  claim every k in 0..shoal_size {
    if @each.get(shoal * shoal_size + k) is some(own) {
      has_bit32(result, k) == (own.low(range) >= value)
    }
  }

  lows = @shoals[shoal].low[range]
  masks.bitmask_x32(k => lows[k] >= value)
}

// This includes the places that have no niche.
pub inline fn Niches.ending_before(self, shoal: Size, range: RangeNumber, value: i16) -> u32 {
  claim every k in 0..shoal_size {
    if @each.get(shoal * shoal_size + k) is some(own) {
      has_bit32(result, k) == (own.high(range) < value)
    }
  }

  highs = @shoals[shoal].high[range]
  masks.bitmask_x32(k => highs[k] < value)
}

// Returns a bit for each niche of a shoal that has one of some traits, and none of some others.
pub inline fn Niches.having(self, shoal: Size, any_of: u16, none_of: u16 = 0) -> u32 {
  claim every k in 0..shoal_size {
    if @each.get(shoal * shoal_size + k) is some(own) {
      has_bit32(result, k) == ((own.traits & any_of) != 0 and (own.traits & none_of) == 0)
    }
  }

  traits = @shoals[shoal].traits
  masks.bitmask_x32(k => ((traits[k] & any_of) != 0) & ((traits[k] & none_of) == 0))
}

pub inline fn Niches.count_fitting(self, niche: Niche) -> Int {
  claim result == @each.count(own => own.fits(niche))

  var count = 0
  for shoal in 0..@shoals.size {
    invariant count == @each[..min(shoal * shoal_size, @each.size)].count(own => own.fits(niche))

    mask = @fitting(shoal, niche)
    proof shoal_is_counted(@each, shoal * shoal_size, niche, mask)
    count += mask.count_ones()
  }

  count
}

pub inline fn Niches.only_fitting(self, niche: Niche) -> Niches {
  claim result.each == @each.filter(own => own.fits(niche))

  var kept = Niches.with_room(@count_fitting(niche))
  for shoal in 0..@shoals.size {
    invariant kept.each
      == @each[..min(shoal * shoal_size, @each.size)].filter(own => own.fits(niche))

    start = shoal * shoal_size
    var left = @fitting(shoal, niche)
    spec mask = left
    spec var from = 0
    while left != 0 {
      invariant 0 <= from <= shoal_size and start + from <= @each.size
      invariant every k in 0..shoal_size {
        has_bit32(left, k) == (k >= from and has_bit32(mask, k))
      }

      invariant kept.each == @each[..start + from].filter(own => own.fits(niche))

      at = start + left.trailing_zeros()
      proof misfits_add_nothing(@each, start + from, at, niche)
      kept.push(@each[at])
      spec from = at + 1 - start
      left &= left - 1
    }

    proof misfits_add_nothing(@each, start + from, min(start + shoal_size, @each.size), niche)
  }

  kept
}
