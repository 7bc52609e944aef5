// The `find` command: runs the search on a catalog.
import sockets
import ./catalog { Catalog, Position }
import ./compatibility { gets_along }
import ./report { Cutoff, Report }
import ./search { Search, Tuning }
import ./tally { Top }

pub data Limits { max_steps: Int?, time: Duration }

pub data FavoritesClash { pairs: List<(Position, Position)> }

// The favorites are different positions in the catalog.
pub fn largest(catalog: Catalog, favorites: [Position], top: Top, limits: Limits) -> Report {
  claim if succeeds {
    any Search.finish(search) returned _ { search.is_complete() == (result.cutoff is none) }
  }

  pairs = clashing_pairs(catalog, favorites)
  if not pairs.is_empty() { fail FavoritesClash { pairs } }

  proof catalog.niches_are_real()
  var search = Search.new(catalog.niches, favorites, top, Tuning.usual(catalog.size(), top))
  cutoff = sockets.receive_signals([:int], signals => {
    run(edit search, limits, () => signals.next(wait: 0s) is not none)
  })

  Report { cutoff, steps: search.steps(), favorites, largest: search.finish() }
}

fn run(edit search: Search, limits: Limits, is_interrupted: fn() -> Bool) -> Cutoff? {
  claim (result is none) == search.is_complete()

  start = Clock.monotonic()
  while not search.is_complete() {
    steps_left = (limits.max_steps else Int.max_value()) - search.steps()
    if steps_left <= 0 { return :step_limit }
    if Clock.monotonic() - start >= limits.time { return :time_limit }
    if is_interrupted() { return :interrupt }
    search.advance(steps_left)
  }

  none
}

fn clashing_pairs(catalog: Catalog, group: [Position]) -> List<(Position, Position)> {
  var pairs = List<(Position, Position)>()
  for at, a in group {
    for b in group[at + 1..] {
      if not gets_along(catalog.species(a), catalog.species(b)) { pairs.push((a, b)) }
    }
  }

  pairs
}
