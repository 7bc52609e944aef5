// The rules for whether a species suits the tank that a hobbyist has.
import ./catalog { Catalog, Position }
import ./compatibility { gets_along }
import ./species { Length, Measure, Range, Salinity, Tenths }
import ./community_check { is_community }

// What isn't given rules out no species.
pub data MyTank {
  salinity: Salinity? = none,
  temperature: Range? = none,
  ph: Range? = none,
  hardness: Range? = none,
  max_length: Length? = none,
  // These are positions in the whole catalog.
  left_out: Set<Position> = Set(),
}

// A reason why a species doesn't suit, with what the tank has.
pub type Misfit = salinity(Salinity) | water(Measure, Range) | length(Length) | left_out

pub fn MyTank.suits(self, catalog: Catalog, at: Position) -> Bool {
  @misfits(catalog, at).is_empty()
}

// Returns the positions of the species that suit, in ascending order.
pub fn MyTank.suitable(self, catalog: Catalog) -> List<Position> {
  claim @is_suited_by_just(catalog, result)

  List.filled_by(catalog.size(), at => Position(at)).filter(at => @suits(catalog, at))
}

// Returns every reason why the species doesn't suit.
pub fn MyTank.misfits(self, catalog: Catalog, at: Position) -> List<Misfit> {
  claim result.is_empty() == @is_suited_by(catalog, at)

  fish = catalog.species(at)
  var found = List<Misfit>()
  if @salinity is some(kind) and fish.salinity != kind { found.push(:salinity(kind)) }
  for measure in Measure.all {
    if @range(measure) is some(drift) and not fish.range(measure).covers(drift) {
      found.push(:water(measure, drift))
    }
  }

  if @max_length is some(limit) and fish.length_cm > limit { found.push(:length(limit)) }
  if @left_out.has(at) { found.push(:left_out) }
  found
}

fn MyTank.range(self, measure: Measure) -> Range? {
  match measure {
    :temperature => @temperature
    :ph => @ph
    :hardness => @hardness
  }
}

// README.md's rules, from the catalog's columns and without the helpers above.
pub spec fn MyTank.is_suited_by(self, catalog: Catalog, at: Position) -> Bool {
  if at >= catalog.size() { return false }

  fish = catalog.fish(at)
  (@salinity is none or @salinity == fish.salinity)
    and is_between(@temperature, fish.min_temp_c, fish.max_temp_c)
    and is_between(@ph, fish.min_ph, fish.max_ph)
    and is_between(@hardness, fish.min_dgh, fish.max_dgh)
    and fish.length_cm <= (@max_length else fish.length_cm)
    and not @left_out.has(at)
}

spec fn is_between(given: Range?, low: Tenths, high: Tenths) -> Bool {
  drift = given else return true
  low <= drift.low and drift.high <= high
}

// `kept` has each species that suits, once and in order, and no other.
pub spec fn MyTank.is_suited_by_just(self, catalog: Catalog, kept: [Position]) -> Bool {
  (every at: Position { kept.has(at) == @is_suited_by(catalog, at) })
    and every at in 1..kept.size { kept[at - 1] < kept[at] }
}

// What a hobbyist fears is that the water drifts to where a fish can't live.
pub proof fn drifting_is_safe(tank: MyTank, catalog: Catalog, at: Position, reading: Tenths) {
  require tank.is_suited_by(catalog, at)

  claim if tank.temperature is some(drift) and drift.low <= reading <= drift.high {
    catalog.fish(at).min_temp_c <= reading <= catalog.fish(at).max_temp_c
  }

  claim if tank.ph is some(drift) and drift.low <= reading <= drift.high {
    catalog.fish(at).min_ph <= reading <= catalog.fish(at).max_ph
  }

  claim if tank.hardness is some(drift) and drift.low <= reading <= drift.high {
    catalog.fish(at).min_dgh <= reading <= catalog.fish(at).max_dgh
  }
}

// The search and its check see only the suitable species. This says what one of their communities
// is in the whole catalog: all of it suits, and no species that suits could join it.
pub proof fn community_fills_my_tank(
  tank: MyTank,
  whole: Catalog,
  kept: [Position],
  searched: Catalog,
  members: [Position],
) {
  require tank.is_suited_by_just(whole, kept), searched.is_part_of(whole, kept)
  require members.all(member => member < searched.size()), is_community(searched, [], members)

  claim every member in members { tank.is_suited_by(whole, kept[member]) }
  claim every other: Position {
    if tank.is_suited_by(whole, other) {
      any member in members {
        kept[member] == other or not gets_along(whole.fish(other), whole.fish(kept[member]))
      }
    }
  }
}
