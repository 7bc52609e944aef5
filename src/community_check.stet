// Checks a community against the whole catalog before it's shown, without the search's bit sets,
// and works out the water that suits all of it.
part proofs/community_check

import ./catalog { Catalog, Position }
import ./compatibility { gets_along }
import ./niche { Niche }
import ./species { Measure, Range, Salinity, Species }

// The water that every member of a community can live in.
pub type SharedWater {
  pub readonly salinity: Salinity,
  pub readonly temperature: Range,
  pub readonly ph: Range,
  pub readonly hardness: Range,
}

spec fn ascend(members: [Position]) -> Bool {
  every at in 1..members.size { members[at - 1] < members[at] }
}

spec fn all_get_along(catalog: Catalog, members: [Position]) -> Bool {
  every a in members {
    every b in members { a == b or gets_along(catalog.fish(a), catalog.fish(b)) }
  }
}

spec fn nobody_could_join(catalog: Catalog, members: [Position]) -> Bool {
  every other in 0..catalog.size() {
    any member in members {
      member == other or not gets_along(catalog.fish(other), catalog.fish(member))
    }
  }
}

// Some water is in the range, and all of it suits every member.
spec fn is_livable(range: Range, catalog: Catalog, members: [Position], measure: Measure) -> Bool {
  range.low <= range.high and every member in members {
    catalog.fish(member).range(measure).low <= range.low
      and range.high <= catalog.fish(member).range(measure).high
  }
}

pub spec fn is_community(catalog: Catalog, favorites: [Position], members: [Position]) -> Bool {
  members.size > 0
    and ascend(members)
    and all_get_along(catalog, members)
    and nobody_could_join(catalog, members)
    and favorites.all(favorite => members.has(favorite))
}

spec fn is_home(water: SharedWater, catalog: Catalog, members: [Position]) -> Bool {
  members.all(member => catalog.fish(member).salinity == water.salinity)
    and is_livable(water.temperature, catalog, members, :temperature)
    and is_livable(water.ph, catalog, members, :ph)
    and is_livable(water.hardness, catalog, members, :hardness)
}

// The same from the catalog's columns, in case `Species.range` mixes them up.
spec fn is_within_limits(water: SharedWater, catalog: Catalog, members: [Position]) -> Bool {
  every member in members {
    fish = catalog.fish(member)
    fish.min_temp_c <= water.temperature.low
      and water.temperature.high <= fish.max_temp_c
      and fish.min_ph <= water.ph.low
      and water.ph.high <= fish.max_ph
      and fish.min_dgh <= water.hardness.low
      and water.hardness.high <= fish.max_dgh
  }
}

// Returns the shared water of each group that's a community, in ascending order, with all of the
// favorites, and none for any other. It's quickest if the groups are alike.
pub simd fn waters_for(
  catalog: Catalog,
  favorites: [Position],
  groups: [[Position]],
) -> List<SharedWater?> {
  claim result.size == groups.size and every at in 0..groups.size {
    (result[at] is not none) == is_community(catalog, favorites, groups[at])
  }

  claim every at in 0..groups.size {
    if result[at] is some(water) { is_home(water, catalog, groups[at]) }
  }

  claim every at in 0..groups.size {
    if result[at] is some(water) { is_within_limits(water, catalog, groups[at]) }
  }

  var summaries = List<Summary>()
  summaries.reserve_exact(groups.size)
  for done, members in groups {
    invariant summaries.size == done
    invariant every at in 0..done {
      summaries[at].sums_up(catalog.niches.each, favorites, groups[at])
    }

    summaries.push(summarize(catalog.niches.each, favorites, members))
  }

  // Most of the catalog fits none of the groups, and one pass shows that for all of them.
  var of_any = summaries.first()?.shared else niche.vacant
  for done, summary in summaries {
    invariant every at in 0..done { covers(of_any, summaries[at].shared) }

    of_any = of_any.widened(summary.shared)
  }

  nearby = catalog.niches.only_fitting(of_any)

  var verdicts = List<SharedWater?>()
  verdicts.reserve_exact(groups.size)
  for done, summary in summaries {
    invariant verdicts.size == done
    invariant every at in 0..done { is_verdict(verdicts[at], catalog, favorites, groups[at]) }

    // Any species that fits the group's niche, and isn't a member, could join.
    is_full = nearby.count_fitting(summary.shared) == summary.fitting_members
    verdict: SharedWater? = if summary.is_sound and is_full {
      SharedWater.of(summary.shared)
    } else {
      none
    }

    proof summary_decides(summary, catalog, favorites, groups[done], verdict)
    verdicts.push(verdict)
  }

  verdicts
}

type Summary {
  shared: Niche,
  // It's all that a community has to be, except that there may be room for more.
  is_sound: Bool,
  // If it's sound, its members fit its niche, apart from those that would clash with a twin.
  fitting_members: Int,
}

inline fn summarize(niches: [Niche], favorites: [Position], members: [Position]) -> Summary {
  proved require every own in niches { own.is_real() }
  claim result.sums_up(niches, favorites, members)

  var shared = niche.vacant, clashes: u16 = 0, rivalries: u16 = 0, previous = -1, least_rise = 1
  for at, member in members {
    invariant previous == if at == 0 { -1 } else { members[at - 1] }
    invariant (least_rise > 0) == ascend(members[..at])
    invariant (clashes == 0) == nobody_is_shunned(niches, members[..at])
    invariant if clashes == 0 { are_rivalries_of(rivalries, niches, members[..at]) }

    own = niches[member]
    proof shared.joins_next(niches, members, at)
    proof next_member_is_compared(shared, rivalries, niches, members, at)
    clashes |= own.shuns & shared.traits
    rivalries |= own.rivalry()
    least_rise = min(least_rise, member - previous)
    (shared, previous) = (shared.joined(own), member)
  }

  proof if clashes == 0 { ranges_decide(shared, rivalries, niches, members) }
  proof if clashes != 0 { shunning_is_clashing(niches, members) }

  // Ranges that overlap in pairs all overlap, since the highest low end is one species' and the
  // lowest high end is another's.
  is_sound = members.size > 0
    and least_rise > 0
    and clashes == 0
    and shared.overlaps(shared)
    and favorites.all(favorite => members.has(favorite))
  Summary { shared, is_sound, fitting_members: members.size - rivalries.count_ones() }
}

inline fn SharedWater.of(shared: Niche) -> SharedWater {
  SharedWater {
    salinity: shared.salinity(),
    temperature: shared.range(:temperature),
    ph: shared.range(:ph),
    hardness: shared.range(:hardness),
  }
}
