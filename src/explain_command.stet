// The `explain` command: says whether one species suits the tank, or two get along.
import ./catalog { Catalog }
import ./explanation
import ./lookup { look_up, look_up_tank }
import ./output { BadInput, print }
import ./tank_options { TankOptions }

pub fn run_explain(catalog: Catalog, name: Str, other_name: Text?, options: TankOptions) {
  first = look_up(catalog, name)
  other = other_name.map(given => look_up(catalog, given))
  tank = look_up_tank(catalog, options)
  second = other else return print(explanation.explain_fit(tank, catalog, first))
  if first == second { fail BadInput { message: "name two different species" } }

  var blocks = explanation.explain_unsuited(tank, catalog, [first, second])
  blocks.push(explanation.explain(catalog.species(first), catalog.species(second)))
  print(blocks.join("\n"))
}
