// Why a summary of a group's niches decides whether it's a community.
part of community_check

spec fn is_verdict(
  verdict: SharedWater?,
  catalog: Catalog,
  favorites: [Position],
  members: [Position],
) -> Bool {
  (every member in members { member < catalog.size() })
    and (verdict is not none) == is_community(catalog, favorites, members)
    and if verdict is some(water) {
      is_home(water, catalog, members) and is_within_limits(water, catalog, members)
    } else {
      true
    }
}

spec fn Summary.sums_up(self, niches: [Niche], favorites: [Position], members: [Position]) -> Bool {
  opaque
  (every member in members { member < niches.size })
    and @shared.is_joint_of(niches, members)
    and @is_sound
      == (members.size > 0
        and ascend(members)
        and all_fit(niches, members)
        and favorites.all(favorite => members.has(favorite)))
    and if @is_sound {
      @shared.overlaps(@shared)
        and @fitting_members == members.count(member => fits_at(niches, member, @shared))
    } else {
      true
    }
}

spec fn fits_at(niches: [Niche], at: Int, other: Niche) -> Bool {
  niches.get(at) is some(own) and own.fits(other)
}

spec fn is_rival_at(niches: [Niche], at: Int) -> Bool {
  niches.get(at) is some(own) and own.rivalry() != 0
}

spec fn all_fit(niches: [Niche], members: [Position]) -> Bool {
  require every member in members { member < niches.size }

  every i in 0..members.size {
    every j in 0..members.size { i == j or niches[members[i]].fits(niches[members[j]]) }
  }
}

spec fn nobody_is_shunned(niches: [Niche], members: [Position]) -> Bool {
  require every member in members { member < niches.size }

  every j in 0..members.size {
    every i in 0..j { not niches[members[j]].shuns_any_of(niches[members[i]]) }
  }
}

// Each rival has a bit of its own.
spec fn are_rivalries_of(rivalries: u16, niches: [Niche], members: [Position]) -> Bool {
  require every member in members { member < niches.size }

  rivalries.count_ones() == members.count(member => is_rival_at(niches, member))
    and every mask: u16 {
      (rivalries & mask) == 0 or any member in members { (niches[member].rivalry() & mask) != 0 }
    }
}

spec fn covers(wide: Niche, narrow: Niche) -> Bool {
  every own: Niche {
    if own.fits(narrow) { own.fits(wide) }
  }
}

proof fn next_member_is_compared(
  shared: Niche,
  rivalries: u16,
  niches: [Niche],
  members: [Position],
  at: Int,
) {
  require 0 <= at < members.size, every member in members[..at + 1] { member < niches.size }
  require every own in niches { own.is_real() }, shared.is_joint_of(niches, members[..at])

  claim nobody_is_shunned(niches, members[..at + 1])
    == (nobody_is_shunned(niches, members[..at]) and not niches[members[at]].shuns_any_of(shared))
  claim if are_rivalries_of(rivalries, niches, members[..at])
      and not niches[members[at]].shuns_any_of(shared) {
    are_rivalries_of(rivalries | niches[members[at]].rivalry(), niches, members[..at + 1])
  }

  own = niches[members[at]]
  niche.real_niche_fits_itself(own)
  if are_rivalries_of(rivalries, niches, members[..at]) and not own.shuns_any_of(shared) {
    prove every member in members[..at] { (niches[member].rivalry() & own.rivalry()) == 0 } by {
      niche.real_niches_are_mutual(own, niches[member])
    }

    new_rivalry_is_counted(rivalries, own.rivalry())
    prove every mask: u16 {
      ((rivalries | own.rivalry()) & mask) == 0
        or (rivalries & mask) != 0
        or (own.rivalry() & mask) != 0
    }
  }
}

proof fn new_rivalry_is_counted(rivalries: u16, own: u16) {
  require (rivalries & own) == 0, own == 0 or niche.rivalries.has(own)
  claim (rivalries | own).count_ones() == rivalries.count_ones() + Int(own != 0)
}

proof fn shunning_is_clashing(niches: [Niche], members: [Position]) {
  require every member in members { member < niches.size }, not nobody_is_shunned(niches, members)
  claim not all_fit(niches, members)
}

proof fn ranges_decide(shared: Niche, rivalries: u16, niches: [Niche], members: [Position]) {
  require every member in members { member < niches.size }, every own in niches { own.is_real() }
  require shared.is_joint_of(niches, members), nobody_is_shunned(niches, members)
  require are_rivalries_of(rivalries, niches, members)

  claim shared.overlaps(shared) == all_fit(niches, members)
  claim if shared.overlaps(shared) {
    members.size - rivalries.count_ones()
      == members.count(member => fits_at(niches, member, shared))
  }

  shared.joint_fits_all(niches, members, shared)
  prove every i in 0..members.size {
    every j in 0..members.size {
      i == j
        or niches[members[i]].fits(niches[members[j]])
          == niches[members[i]].overlaps(niches[members[j]])
    }
  } by {
    niche.real_niches_are_mutual(niches[members[i]], niches[members[j]])
  }

  prove every i in 0..members.size {
    own = niches[members[i]]
    own.overlaps(own)
      and shared.overlaps(own) == every j in 0..members.size { own.overlaps(niches[members[j]]) }
  } by {
    niche.real_niche_fits_itself(niches[members[i]])
    shared.joint_fits_all(niches, members, niches[members[i]])
  }

  prove shared.overlaps(shared) == all_fit(niches, members)
  if all_fit(niches, members) {
    prove every i in 0..members.size {
      fits_at(niches, members[i], shared) != is_rival_at(niches, members[i])
    } by {
      niche.real_niche_fits_itself(niches[members[i]])
      shared.joint_fits_all(niches, members, niches[members[i]])
    }
  }
}

pub proof fn ascending_members_differ(members: [Position]) {
  require ascend(members)
  claim every j in 0..members.size {
    every i in 0..j { members[i] < members[j] }
  }
}

// The species that fit are the members that do, and the others that do.
proof fn fitting_are_parted(niches: [Niche], members: [Position], shared: Niche) {
  require every member in members { member < niches.size }
  require every j in 0..members.size {
    every i in 0..j { members[i] < members[j] }
  }

  claim niches.count(own => own.fits(shared))
    == members.count(member => fits_at(niches, member, shared))
      + range_list(0, niches.size).count(at => could_join(niches, members, shared, at))

  if members.last() is some(last) {
    rest = members[..members.size - 1]
    fitting_are_parted(niches, rest, shared)
    count_differs_at(
      range_list(0, niches.size),
      last,
      at => could_join(niches, members, shared, at),
      at => could_join(niches, rest, shared, at),
    )
  }
}

spec fn could_join(niches: [Niche], members: [Position], shared: Niche, at: Int) -> Bool {
  fits_at(niches, at, shared) and every member in members { member != at }
}

proof fn summary_decides(
  summary: Summary,
  catalog: Catalog,
  favorites: [Position],
  members: [Position],
  verdict: SharedWater?,
) {
  require summary.sums_up(catalog.niches.each, favorites, members)
  require (verdict is not none)
    == (summary.is_sound
      and catalog.niches.each.count(own => own.fits(summary.shared)) == summary.fitting_members)
  require verdict is none or verdict == SharedWater.of(summary.shared)
  claim is_verdict(verdict, catalog, favorites, members)

  (niches, shared) = (catalog.niches.each, summary.shared)
  unfold summary.sums_up(catalog.niches.each, favorites, members)
  fitting_is_getting_along(catalog)
  if ascend(members) {
    ascending_members_differ(members)
    prove all_fit(niches, members) == all_get_along(catalog, members)
  }

  if summary.is_sound {
    fitting_are_parted(niches, members, shared)
    count_range(range_list(0, niches.size), at => could_join(niches, members, shared, at))
    prove every at in 0..niches.size {
      could_join(niches, members, shared, at) == every member in members {
        member != at and gets_along(catalog.fish(at), catalog.fish(member))
      }
    } by {
      shared.joint_fits_all(niches, members, niches[at])
    }

    prove (verdict is not none) == nobody_could_join(catalog, members)
    water_suits_all(shared, catalog, members)
  }
}

proof fn water_suits_all(shared: Niche, catalog: Catalog, members: [Position]) {
  require every member in members { member < catalog.size() }, all_get_along(catalog, members)
  require shared.is_joint_of(catalog.niches.each, members), shared.overlaps(shared)
  claim is_home(SharedWater.of(shared), catalog, members)
  claim is_within_limits(SharedWater.of(shared), catalog, members)

  unfold shared.is_joint_of(catalog.niches.each, members)
  prove every member in members {
    shows_water(catalog.niches.each[member], catalog.fish(member))
  } by {
    niche_shows_water(catalog.fish(member))
  }

  prove ((shared.traits & niche.fresh) == 0)
    == every member in members { catalog.fish(member).salinity != :fresh }
  prove ((shared.traits & niche.marine) == 0)
    == every member in members { catalog.fish(member).salinity != :marine }
}

spec fn shows_water(own: Niche, fish: Species) -> Bool {
  ((own.traits & niche.fresh) == 0) == (fish.salinity != :fresh)
    and ((own.traits & niche.marine) == 0) == (fish.salinity != :marine)
    and own.low(0) == fish.min_temp_c.units
    and own.high(0) == fish.max_temp_c.units
    and own.low(1) == fish.min_ph.units
    and own.high(1) == fish.max_ph.units
    and own.low(2) == fish.min_dgh.units
    and own.high(2) == fish.max_dgh.units
}

proof fn niche_shows_water(fish: Species) { claim shows_water(Niche.of(fish.profile()), fish) }

pub proof fn fitting_is_getting_along(catalog: Catalog) {
  claim every a, own in catalog.niches.each {
    every b, other in catalog.niches.each {
      own.fits(other) == gets_along(catalog.fish(a), catalog.fish(b))
    }
  } by {
    niche.fitting_is_getting_along(catalog.fish(a), catalog.fish(b))
  }
}
