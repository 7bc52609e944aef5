// What an atlas's lists mean, and why they still do as it's made.
part of atlas

spec fn fits_all(own: Niche, favorites: [Position], catalog: [Niche]) -> Bool {
  every favorite in favorites { catalog.get(favorite) is some(other) and own.fits(other) }
}

// They're the species before `end` that could join the favorites, in order.
spec fn are_companions(
  species: [Position],
  niches: [Niche],
  favorites: [Position],
  catalog: [Niche],
  end: Int,
) -> Bool {
  species.size == niches.size
    and end <= catalog.size
    and (every j in 0..species.size {
      every i in 0..j { species[i] < species[j] }
    })
    and (every place, at in species {
      at < end
        and niches[place] == catalog[at]
        and not favorites.has(at)
        and fits_all(catalog[at], favorites, catalog)
    })
    and every at: Position {
      if at < end and not favorites.has(at) and fits_all(catalog[at], favorites, catalog) {
        species.has(at)
      }
    }
}

spec fn lists_companions(species: [Position], niches: [Niche], favorites: [Position]) -> Bool {
  opaque
  is_distinct(species)
    and (every own in niches { own.is_real() })
    and every one in species { not favorites.has(one) }
}

pub proof fn Atlas.places_are_sound(self) {
  claim every place, one in @species { @place_of(one) == place and not @favorites.has(one) }
  claim every own in @niches.each { own.is_real() }
}

pub proof fn Atlas.niches_are_mutual(self) {
  claim every a in @niches.each {
    every b in @niches.each { a.fits(b) == b.fits(a) }
  } by {
    niche.real_niches_are_mutual(a, b)
  }
}

proof fn communities_carry_over(catalog: [Niche], atlas: Atlas) {
  require are_companions(atlas.species, atlas.niches.each, atlas.favorites, catalog, catalog.size)
  claim every group: Group {
    if groups.is_community(catalog, atlas.favorites, group) { atlas.is_community(group) }
  } by {
    prove every member in group { atlas.favorites.has(member) or atlas.species.has(member) }
  }
}

// Just those above it clash with its phantom, and they clash with all that are below it.
spec fn is_cut(niches: [Niche], phantom: Niche, above: [Block], below: [Block]) -> Bool {
  opaque
  (every a, own in niches {
    has(above, a) != own.fits(phantom) and phantom.fits(own) == own.fits(phantom)
  })
    and every a, own in niches {
      every b, other in niches {
        if has(above, a) and has(below, b) { a != b and not own.fits(other) }
      }
    }
}

spec fn are_cuts(phantoms: [Niche], sides: [Block], niches: [Niche], width: Int) -> Bool {
  opaque
  sides.size == 2 * phantoms.size * width and every cut, phantom in phantoms {
    is_cut(niches, phantom, nth(sides, 2 * cut, width), nth(sides, 2 * cut + 1, width))
  }
}

// Whoever is above one of these cuts is above those before it.
spec fn is_axis(phantoms: [Niche], start: Int, end: Int) -> Bool {
  0 <= start <= end <= phantoms.size and every later in start..end {
    every earlier in start..later {
      every own: Niche {
        if own.fits(phantoms[earlier]) { own.fits(phantoms[later]) }
      }
    }
  }
}

spec fn are_axes(first_cut: [Size], phantoms: [Niche]) -> Bool {
  opaque
  every axis in 0..first_cut.size - 1 { is_axis(phantoms, first_cut[axis], first_cut[axis + 1]) }
}

proof fn cut_is_added(
  before: Cuts,
  after: Cuts,
  niches: [Niche],
  width: Int,
  phantom: Niche,
  above: [Block],
  below: [Block],
) {
  require are_cuts(before.phantoms, before.sides, niches, width),
    is_cut(niches, phantom, above, below)
  require after.phantoms == before.phantoms + [phantom], after.sides == before.sides + above + below
  require above.size == width, below.size == width
  claim are_cuts(after.phantoms, after.sides, niches, width)

  count = before.phantoms.size
  bit_set.other_sets_stay(before.sides, after.sides, width, 2 * count, 2 * count + 2)
}

proof fn range_is_cut(
  niches: [Niche],
  range: RangeNumber,
  value: Int,
  phantom: Niche,
  above: [Block],
  below: [Block],
) {
  require every own in niches { own.is_real() }
  require every a, own in niches {
    own.fits(phantom) == (own.low(range) < value)
      and phantom.fits(own) == own.fits(phantom)
      and has(above, a) == (own.low(range) >= value)
      and has(below, a) == (own.high(range) < value)
  }

  claim is_cut(niches, phantom, above, below)
}

proof fn traits_are_cut(
  niches: [Niche],
  divide: Divide,
  phantom: Niche,
  above: [Block],
  below: [Block],
) {
  require divides.has(divide), every own in niches { own.is_real() }
  require every a, own in niches {
    own.fits(phantom) == ((own.traits & divide.above) == 0)
      and phantom.fits(own) == ((own.shuns & divide.shunned) == 0)
      and has(above, a) == ((own.traits & divide.above) != 0)
      and has(below, a) == ((own.traits & divide.below) != 0 and (own.traits & divide.above) == 0)
  }

  claim is_cut(niches, phantom, above, below)

  prove every own in niches {
    every other in niches { divide.parts(own, other) }
  } by {
    divide_parts_real_niches(divide, own, other)
  }
}

spec fn Divide.parts(self, own: Niche, other: Niche) -> Bool {
  ((own.shuns & @shunned) == 0) == ((own.traits & @above) == 0)
    and ((own.traits & @above) == 0 or (other.traits & @below) == 0 or other.shuns_any_of(own))
}

proof fn divide_parts_real_niches(divide: Divide, own: Niche, other: Niche) {
  require divides.has(divide), own.is_real(), other.is_real()
  claim divide.parts(own, other)

  prove every a: Profile {
    every b: Profile { divide.parts(Niche.of(a), Niche.of(b)) }
  } by {
    divide_parts_species(divide, a, b)
  }
}

proof fn divide_parts_species(divide: Divide, a: Profile, b: Profile) {
  require divides.has(divide)
  claim divide.parts(Niche.of(a), Niche.of(b))
}

// Everyone is in the first set, and those before `end` are in their rivalries' sets.
spec fn are_groups_up_to(end: Int, sets: [Block], niches: [Niche], width: Int) -> Bool {
  (every at in 0..width * block_bits { has(nth(sets, 0, width), at) == (at < niches.size) })
    and every at, own in niches {
      has(nth(sets, 1, width), at) == (at < end and own.rivalry() != 0)
        and every number in 0..rivalries.size {
          has(nth(sets, 2 + number, width), at) == (at < end and own.rivalry() == rivalries[number])
        }
    }
}

spec fn are_groups(sets: [Block], niches: [Niche], width: Int) -> Bool {
  opaque
  are_groups_up_to(niches.size, sets, niches, width)
}

spec fn Atlas.is_rival(self, member: Position, number: Int) -> Bool {
  rivalries.get(number) is some(rivalry) and @niche_of(member).rivalry() == rivalry
}

// How many of the group are in the first few rivalries.
spec fn Atlas.rivals_in(self, group: [Position], count: Int) -> Int {
  group.count(member => any number in 0..count { @is_rival(member, number) })
}

proof fn Atlas.rivalry_has_one_member(self, number: Int, species: [Block]) {
  require 0 <= number < rivalries.size
  claim every group: Group {
    if @is_community(group) and @is_drawn_from(group, species) {
      @rivals_in(group, number + 1)
        <= @rivals_in(group, number)
          + Int(bit_set.size_of_both(species, nth(@groups, 2 + number, @width)) > 0)
    }
  } by {
    unfold @is_community(group)
    @places_are_sound()
    if group.find_where(member => @is_rival(member, number)) is some(at) {
      rival = group[at]
      prove rivalries[number] != 0 and @place_of(rival) >= 0
      bit_set.common_member_is_counted(species, nth(@groups, 2 + number, @width), @place_of(rival))
      prove every member in group { member == rival or not @is_rival(member, number) } by {
        if member != rival and @is_rival(member, number) {
          prove @place_of(member) >= 0
          prove (@niche_of(member).rivalry() & @niche_of(rival).rivalry()) != 0
          niche.real_niches_are_mutual(@niche_of(rival), @niche_of(member))
        }
      }
    }
  }
}

proof fn Atlas.rivals_are_all_counted(self) {
  claim every group: Group {
    groups.share(group, @species, @rival_set()) <= @rivals_in(group, rivalries.size)
  } by {
    prove every member in group {
      not has(@rival_set(), @place_of(member))
        or any number in 0..rivalries.size { @is_rival(member, number) }
    } by {
      if @place_of(member) >= 0 { niche.real_niche_fits_itself(@niche_of(member)) }
    }
  }
}

// A community with a member above a cut has none below it.
pub proof fn Atlas.cut_parts_communities(self, group: [Position], cut: Int) {
  require 0 <= cut < @phantoms.size

  claim @is_above(group, cut) == any member in group { has(@side(2 * cut), @place_of(member)) }
  claim if @is_community(group) and @is_above(group, cut) {
    every member in group { not has(@side(2 * cut + 1), @place_of(member)) }
  }
}

pub proof fn Atlas.cuts_are_in_order(self, axis: Int) {
  require 0 <= axis < axis_count

  claim @first_cut[axis] <= @first_cut[axis + 1] <= @phantoms.size
  claim every group: Group {
    every later in @first_cut[axis]..@first_cut[axis + 1] {
      every earlier in @first_cut[axis]..later {
        if @is_above(group, later) { @is_above(group, earlier) }
      }
    }
  }
}

pub proof fn Atlas.phantom_is_mutual(self, cut: Int) {
  require 0 <= cut < @phantoms.size
  claim every own in @niches.each { @phantoms[cut].fits(own) == own.fits(@phantoms[cut]) }
}
