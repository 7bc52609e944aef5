// Finds the species that the command line names, and refuses a name that the catalog lacks.
import ./catalog { Catalog, Position }
import ./naming { with_plain_spaces }
import ./output { BadInput }
import ./suitability { MyTank }
import ./tank_options { TankOptions }

pub fn look_up(catalog: Catalog, typed: Str) -> Position {
  if catalog.find(typed) is some(position) { return position }
  fail BadInput { message: "the catalog has no species named \"{with_plain_spaces(typed)}\"" }
}

pub fn look_up_tank(catalog: Catalog, options: TankOptions) -> MyTank {
  MyTank {
    salinity: options.salinity,
    temperature: options.temp?.range,
    ph: options.ph?.range,
    hardness: options.dgh?.range,
    max_length: options.max_length,
    left_out: Set.of(options.without.map(name => look_up(catalog, name))),
  }
}
