// Checks a community against the whole catalog before it's shown, without the search's bit sets,
// and works out the water that suits all of it.
import ./catalog { Catalog, Position }
import ./compatibility { gets_along }
import ./niche
import ./species { Measure, Range, Salinity }

pub type Tank {
  pub readonly salinity: Salinity,
  pub readonly temperature: Range,
  pub readonly ph: Range,
  pub readonly hardness: Range,
}

spec fn ascend(members: [Position]) -> Bool {
  every at in 1..members.size { members[at - 1] < members[at] }
}

spec fn all_get_along(catalog: Catalog, members: [Position]) -> Bool {
  every a in members {
    every b in members { a == b or gets_along(catalog.species(a), catalog.species(b)) }
  }
}

spec fn nobody_could_join(catalog: Catalog, members: [Position]) -> Bool {
  every other in 0..catalog.size() {
    any member in members {
      member == other or not gets_along(catalog.species(other), catalog.species(member))
    }
  }
}

// Some water is in the range, and all of it suits every member.
spec fn suits(range: Range, catalog: Catalog, members: [Position], measure: Measure) -> Bool {
  range.low <= range.high and every member in members {
    catalog.species(member).range(measure).low <= range.low
      and range.high <= catalog.species(member).range(measure).high
  }
}

// Returns none unless the members are a community, in ascending order, that has all the favorites.
pub inline fn Tank.of(catalog: Catalog, favorites: [Position], members: [Position]) -> Tank? {
  require members.size > 0, members.all(member => member < catalog.size())

  tested claim (result is not none)
    == (ascend(members)
      and all_get_along(catalog, members)
      and nobody_could_join(catalog, members)
      and favorites.all(favorite => members.has(favorite)))
  tested claim if result is some(tank) {
    members.all(member => catalog.species(member).salinity == tank.salinity)
      and suits(tank.temperature, catalog, members, :temperature)
      and suits(tank.ph, catalog, members, :ph)
      and suits(tank.hardness, catalog, members, :hardness)
  }

  // The same from the catalog's columns, in case `Species.range` mixes them up.
  tested claim if result is some(tank) {
    every member in members {
      fish = catalog.species(member)
      fish.min_temp_c <= tank.temperature.low
        and tank.temperature.high <= fish.max_temp_c
        and fish.min_ph <= tank.ph.low
        and tank.ph.high <= fish.max_ph
        and fish.min_dgh <= tank.hardness.low
        and tank.hardness.high <= fish.max_dgh
    }
  }

  var shared = niche.vacant, is_sound = true, previous = -1, rival_count = 0
  for member in members {
    own = catalog.niches.each[member]
    is_sound = is_sound & (previous < member) & (not own.shuns_any_of(shared))
    rival_count += Int(own.shuns_any_of(own))
    (shared, previous) = (shared.joined(own), member)
  }

  // Ranges that overlap in pairs all overlap, since the highest low end is one species' and the
  // lowest high end is another's.
  if not is_sound or shared.has_empty_range() { return none }
  if not favorites.all(favorite => members.has(favorite)) { return none }

  // The members fit the group's niche, apart from those that would clash with a twin. Any other
  // species that fits could join.
  if catalog.niches.count_fitting(shared) != members.size - rival_count { return none }

  Tank {
    salinity: shared.salinity(),
    temperature: shared.range(:temperature),
    ph: shared.range(:ph),
    hardness: shared.range(:hardness),
  }
}
