// The `catalog` command: prints the species that suit the tank, as CSV.
import ./catalog { Catalog }
import ./lookup { look_up_tank }
import ./output { print }
import ./tank_options { TankOptions }

pub fn run_catalog(catalog: Catalog, options: TankOptions) {
  if not options.has_any() { return print(catalog.to_csv()) }

  print(catalog.only(look_up_tank(catalog, options).suitable(catalog)).to_csv())
}
