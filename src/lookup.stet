// Finds the species that the command line names, and refuses a name that the catalog lacks.
import ./catalog { Catalog, Position }
import ./output { BadInput }
import ./species
import ./suitability { MyTank }
import ./tank_options { TankOptions }

pub fn look_up(catalog: Catalog, typed: Str) -> Position {
  name = species.with_plain_spaces(typed)
  catalog.find(name) else fail BadInput { message: "the catalog has no species named \"{name}\"" }
}

pub fn look_up_tank(catalog: Catalog, options: TankOptions) -> MyTank {
  MyTank {
    salinity: options.salinity,
    temperature: options.temp?.range,
    ph: options.ph?.range,
    hardness: options.dgh?.range,
    max_length: options.max_length,
    left_out: Set.of(options.without.map(name => look_up(catalog, name))),
  }
}
