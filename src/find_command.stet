// The `find` command: picks the species that suit, searches among them and prints the list.
import ./catalog { Catalog, Position }
import ./closing
import ./command_line { Find }
import ./explanation
import ./find
import ./lookup { look_up, look_up_tank }
import ./output { BadInput, Exit, print }
import ./printer { print_report }
import ./report { Census }
import ./suitability { MyTank }
import ./tank_options { TankOptions }

// After a search, the code is 3 if it was cut short and 0 if not, unless output was lost. Nothing
// else exits with 3.
pub spec fn tells_how_search_ended(code: Int) -> Bool {
  (code != 3 or find.largest returned _) and every find.largest returned report {
    code == 4 or code == if report.cutoff is none { 0 } else { 3 }
  }
}

pub fn run_find(catalog: Catalog, request: Find, options: TankOptions) -> Exit {
  claim if succeeds { tells_how_search_ended(result.code) }
  claim if fails BadInput(_) { find.largest never returned _ }

  // After a search, its own report is printed, and nothing before it.
  claim before print_report(report, _, _, _, _) {
    not print called and any find.largest returned found { identical(found, report) }
  }

  claim if succeeds { print_report returned _ or result is :bad_favorites }
  claim never uses Stdout except [print]
  claim never uses Console except [print]

  // With a tank, the search is given just the species that suit it.
  claim before run_search(searched, _, _, _) {
    not options.has_any()
      or any MyTank.suitable(tank, _) returned positions {
        tank.is_suited_by_just(catalog, positions) and searched.is_part_of(catalog, positions)
      }
  }

  var favorites = List<Position>()
  for name in request.favorites { favorites.push_unique(look_up(catalog, name)) }
  if not options.has_any() { return run_search(catalog, favorites, request, census: none) }

  tank = look_up_tank(catalog, options)
  unsuited = explanation.explain_unsuited(tank, catalog, favorites)
  if not unsuited.is_empty() {
    return refuse_favorites(catalog, unsuited, find.clashing_pairs(catalog, favorites))
  }

  // The suitable species are searched as a catalog of their own, where they have new positions.
  kept = tank.suitable(catalog)
  renumbered = favorites.map(at => Position(kept.find(at) else panic("every favorite suits")))
  census = Census { suitable: kept.size, total: catalog.size() }
  run_search(catalog.only(kept), renumbered, request, census)
}

fn run_search(catalog: Catalog, favorites: [Position], request: Find, census: Census?) -> Exit {
  claim if succeeds { tells_how_search_ended(result.code) }

  limits = find.Limits { max_steps: request.max_steps, time: request.time_limit }
  report = find.largest(catalog, favorites, request.top, limits) catch clash {
    return refuse_favorites(catalog, unsuited: [], pairs: clash.pairs)
  }

  // A signal still ends the program, but first the report has a while to say that it's cut short.
  closing.with_time_to_close(watch => print_report(report, catalog, census, request.brief, watch))

  if report.cutoff is none { :done } else { :cut_short }
}

fn refuse_favorites(catalog: Catalog, unsuited: [Text], pairs: [(Position, Position)]) -> Exit {
  clashes = pairs.map(((a, b)) => explanation.explain(catalog.species(a), catalog.species(b)))
  print("No community can have all of these favorites.\n\n{(unsuited + clashes).join("\n")}")
  :bad_favorites
}
