// Checks a community against the catalog itself before it's shown, without the search's bit sets,
// and works out the water that suits all of it.
import ./compatibility { gets_along }
import ./species { Measure, Range, Salinity, Species }

pub type Tank {
  // Positions in the catalog.
  pub readonly members: List<Size>,
  pub readonly salinity: Salinity,
  pub readonly temperature: Range,
  pub readonly ph: Range,
  pub readonly hardness: Range,
}

spec fn are_listed(catalog: [Species], members: [Size]) -> Bool {
  every member in members { member < catalog.size }
}

spec fn all_get_along(catalog: [Species], members: [Size]) -> Bool {
  every a in members {
    every b in members { a == b or gets_along(catalog[a], catalog[b]) }
  }
}

spec fn nobody_could_join(catalog: [Species], members: [Size]) -> Bool {
  every other in 0..catalog.size {
    any member in members {
      member == other or not gets_along(catalog[other], catalog[member])
    }
  }
}

// Some water is in the range, and all of it suits every member.
spec fn suits(range: Range, catalog: [Species], members: [Size], measure: Measure) -> Bool {
  range.low <= range.high and every member in members {
    catalog[member].range(measure).low <= range.low
      and range.high <= catalog[member].range(measure).high
  }
}

// Returns none unless the members are a community that has all of the favorites.
pub fn Tank.of(catalog: [Species], favorites: [Size], members: [Size]) -> Tank? {
  require members.size > 0, members.all(member => member < catalog.size)

  claim (result is not none)
    == (all_get_along(catalog, members)
      and nobody_could_join(catalog, members)
      and favorites.all(favorite => members.has(favorite)))
  claim if result is some(tank) {
    tank.members == members
      and members.all(member => catalog[member].salinity == tank.salinity)
      and suits(tank.temperature, catalog, members, :temperature)
      and suits(tank.ph, catalog, members, :ph)
      and suits(tank.hardness, catalog, members, :hardness)
  }

  // The same from the catalog's columns, in case `Species.range` mixes them up.
  claim if result is some(tank) {
    every member in members {
      fish = catalog[member]
      fish.min_temp_c <= tank.temperature.low
        and tank.temperature.high <= fish.max_temp_c
        and fish.min_ph <= tank.ph.low
        and tank.ph.high <= fish.max_ph
        and fish.min_dgh <= tank.hardness.low
        and tank.hardness.high <= fish.max_dgh
    }
  }

  if not favorites.all(favorite => members.has(favorite)) { return none }
  if not is_peaceful(catalog, members) or has_room(catalog, members) { return none }

  Tank {
    members,
    salinity: catalog[members[0]].salinity,
    temperature: shared_range(catalog, members, :temperature),
    ph: shared_range(catalog, members, :ph),
    hardness: shared_range(catalog, members, :hardness),
  }
}

fn is_peaceful(catalog: [Species], members: [Size]) -> Bool {
  proved require are_listed(catalog, members)
  claim result == all_get_along(catalog, members)

  members.all(a => members.all(b => a == b or gets_along(catalog[a], catalog[b])))
}

fn has_room(catalog: [Species], members: [Size]) -> Bool {
  proved require are_listed(catalog, members)
  claim result == not nobody_could_join(catalog, members)

  for other, species in catalog {
    if members.all(member => member != other and gets_along(species, catalog[member])) {
      return true
    }
  }

  false
}

// Ranges that overlap in pairs all overlap, since the highest low end is one species' and the
// lowest high end is another's.
fn shared_range(catalog: [Species], members: [Size], measure: Measure) -> Range {
  proved require members.size > 0, are_listed(catalog, members), all_get_along(catalog, members)
  claim suits(result, catalog, members, measure)

  floor =
    members.max_by(member => catalog[member].range(measure).low) else panic("there are members")
  ceiling =
    members.min_by(member => catalog[member].range(measure).high) else panic("there are members")
  Range { low: catalog[floor].range(measure).low, high: catalog[ceiling].range(measure).high }
}
