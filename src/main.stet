// The command line: reads the arguments and the catalog, and prints the answer.
import cli
import io
import ./catalog { Catalog, Position }
import ./closing
import ./command_line { Find, Options }
import ./explanation
import ./find
import ./invented
import ./output { BadInput, Exit, OutputLost, complain, print }
import ./printer { print_report }
import ./report { Census }
import ./species
import ./suitability { MyTank }
import ./tank_options { TankOptions }

// After a search, the code is 3 if it was cut short and 0 if not, unless output was lost. Nothing
// else exits with 3.
spec fn tells_how_search_ended(code: Int) -> Bool {
  (code != 3 or find.largest returned _) and every find.largest returned report {
    code == 4 or code == if report.cutoff is none { 0 } else { 3 }
  }
}

// All output goes through `print`, which notices if it's lost. cli would print only the help.
claim never uses Stdout except [print, cli.read, cli.report]
claim never uses Console except [print, cli.read, cli.report]
claim before cli.read<Options>(_, _, _, _, prints_help) { not prints_help }
claim before cli.report(refusal) { refusal.reason is not :help }

fn main() -> u8 {
  claim tells_how_search_ended(result)
  claim before run_search(_, _, _, _) { not print called }

  options = cli.read<Options>("aquarium", prints_help: false) catch e {
    return if e.reason is :help { print_help(e.help) } else { refuse(e) }
  }

  exit = run(options) catch failure {
    return match failure {
      BadInput(problem) => complain(:bad_input, problem.message)
      OutputLost(problem) => complain(:output_lost, problem.message)
    }
  }

  exit.code
}

fn print_help(lines: [LogLine]) -> u8 {
  text = lines.map(line => "{line}\n").join("")
  print(text) catch problem { return complain(:output_lost, problem.message) }
  Exit.done.code
}

fn refuse(mistake: cli.Error) -> u8 {
  message = command_line.reworded(mistake) else return cli.report(mistake)
  complain(:bad_input, "{message} (see --help)")
}

fn run(options: Options) -> Exit {
  claim if succeeds { tells_how_search_ended(result.code) }
  claim if fails BadInput(_) { find.largest never returned _ }

  file = options.catalog else return obey(invented.built_in, options)
  obey(read_catalog(file), options)
}

fn obey(catalog: Catalog, options: Options) -> Exit {
  claim if succeeds { tells_how_search_ended(result.code) }
  claim if fails BadInput(_) { find.largest never returned _ }

  match options.command {
    :find(request) => return run_find(catalog, request, options.tank)
    :explain(name, other_name) => run_explain(catalog, name, other_name, options.tank)
    :catalog => run_catalog(catalog, options.tank)
  }

  :done
}

fn run_find(catalog: Catalog, request: Find, options: TankOptions) -> Exit {
  claim if succeeds { tells_how_search_ended(result.code) }
  claim if fails BadInput(_) { find.largest never returned _ }

  // After a search, its own report is printed, and nothing before it.
  claim before print_report(report, _, _, _, _) {
    not print called and any find.largest returned found { identical(found, report) }
  }

  claim if succeeds { print_report returned _ or result is :bad_favorites }
  claim never uses Stdout except [print]
  claim never uses Console except [print]

  // With a tank, the search is given just the species that suit it.
  claim before run_search(searched, _, _, _) {
    not options.has_any()
      or any MyTank.suitable(mine, _) returned positions {
        mine.is_suited_by_just(catalog, positions) and searched.is_part_of(catalog, positions)
      }
  }

  var favorites = List<Position>()
  for name in request.favorites { favorites.push_unique(look_up(catalog, name)) }
  if not options.has_any() { return run_search(catalog, favorites, request, census: none) }

  tank = my_tank(catalog, options)
  unsuited = explanation.explain_unsuited(tank, catalog, favorites)
  if not unsuited.is_empty() {
    return refuse_favorites(catalog, unsuited, find.clashing_pairs(catalog, favorites))
  }

  // The suitable species are searched as a catalog of their own, where they have new positions.
  kept = tank.suitable(catalog)
  renumbered = favorites.map(at => Position(kept.find(at) else panic("every favorite suits")))
  census = Census { suitable: kept.size, total: catalog.size() }
  run_search(catalog.only(kept), renumbered, request, census)
}

fn run_search(catalog: Catalog, favorites: [Position], request: Find, census: Census?) -> Exit {
  claim if succeeds { tells_how_search_ended(result.code) }

  limits = find.Limits { max_steps: request.max_steps, time: request.time_limit }
  report = find.largest(catalog, favorites, request.top, limits) catch clash {
    return refuse_favorites(catalog, unsuited: [], pairs: clash.pairs)
  }

  // A signal still ends the program, but first the report has a while to say that it's cut short.
  closing.with_time_to_close(watch => print_report(report, catalog, census, request.brief, watch))

  if report.cutoff is none { :done } else { :cut_short }
}

fn refuse_favorites(catalog: Catalog, unsuited: [Text], pairs: [(Position, Position)]) -> Exit {
  clashes = pairs.map(((a, b)) => explanation.explain(catalog.species(a), catalog.species(b)))
  print("No community can have all of these favorites.\n\n{(unsuited + clashes).join("\n")}")
  :bad_favorites
}

fn run_explain(catalog: Catalog, name: Str, other_name: Text?, options: TankOptions) {
  first = look_up(catalog, name)
  other = other_name.map(given => look_up(catalog, given))
  tank = my_tank(catalog, options)
  second = other else return print(explanation.explain_fit(tank, catalog, first))
  if first == second { fail BadInput { message: "name two different species" } }

  var blocks = explanation.explain_unsuited(tank, catalog, [first, second])
  blocks.push(explanation.explain(catalog.species(first), catalog.species(second)))
  print(blocks.join("\n"))
}

fn run_catalog(catalog: Catalog, options: TankOptions) {
  if not options.has_any() { return print(catalog.to_csv()) }

  print(catalog.only(my_tank(catalog, options).suitable(catalog)).to_csv())
}

fn my_tank(catalog: Catalog, options: TankOptions) -> MyTank {
  MyTank {
    salinity: options.salinity,
    temperature: options.temp?.range,
    ph: options.ph?.range,
    hardness: options.dgh?.range,
    max_length: options.max_length,
    left_out: Set.of(options.without.map(name => look_up(catalog, name))),
  }
}

fn read_catalog(file: cli.File) -> Catalog {
  text = io.read_text(file.path()) catch e { fail BadInput { message: "{e}" } }
  Catalog.from_csv(text) catch e { fail BadInput { message: "{file}: {e}" } }
}

fn look_up(catalog: Catalog, typed: Str) -> Position {
  name = species.with_plain_spaces(typed)
  catalog.find(name) else fail BadInput { message: "the catalog has no species named \"{name}\"" }
}
