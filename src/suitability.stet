// The rules for whether a species suits the tank that a hobbyist has.
import ./catalog { Catalog, Position }
import ./species { Length, Measure, Range, Salinity }

// What isn't given rules out no species.
pub data MyTank {
  salinity: Salinity? = none,
  temperature: Range? = none,
  ph: Range? = none,
  hardness: Range? = none,
  max_length: Length? = none,
  // These are positions in the whole catalog.
  left_out: Set<Position> = Set(),
}

// A reason why a species doesn't suit, with what the tank has.
pub type Misfit = salinity(Salinity) | water(Measure, Range) | length(Length) | left_out

pub fn MyTank.suits(self, catalog: Catalog, at: Position) -> Bool {
  @misfits(catalog, at).is_empty()
}

// Returns the positions of the species that suit, in ascending order.
pub fn MyTank.suitable(self, catalog: Catalog) -> List<Position> {
  List.filled_by(catalog.size(), at => Position(at)).filter(at => @suits(catalog, at))
}

// Returns every reason why the species doesn't suit.
pub fn MyTank.misfits(self, catalog: Catalog, at: Position) -> List<Misfit> {
  fish = catalog.species(at)
  var found = List<Misfit>()
  if @salinity is some(kind) and fish.salinity != kind { found.push(:salinity(kind)) }
  for measure in Measure.all {
    if @range(measure) is some(mine) and not fish.range(measure).covers(mine) {
      found.push(:water(measure, mine))
    }
  }

  if @max_length is some(limit) and fish.length_cm > limit { found.push(:length(limit)) }
  if @left_out.has(at) { found.push(:left_out) }
  found
}

fn MyTank.range(self, measure: Measure) -> Range? {
  match measure {
    :temperature => @temperature
    :ph => @ph
    :hardness => @hardness
  }
}
