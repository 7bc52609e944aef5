// Runs the search on a catalog, until it completes or a limit or a signal cuts it short.
part proofs/find

import sockets
import tasks
import ./catalog { Catalog, Position }
import ./compatibility { gets_along }
import ./groups { Group }
import ./niche { Niche }
import ./ranking { Largest }
import ./report { Cutoff, Report }
import ./search { Search, Tuning }
import ./tally { Top }
import ./community_check

// `timeout` and a closing terminal send their signal more than once. The search goes on catching
// signals for this long after the first, so that a repeat doesn't stop the printing too.
const echo_time = 100ms

pub data Limits { max_steps: Int?, time: Duration }

pub data FavoritesClash { pairs: List<(Position, Position)> }

// The favorites are different positions in the catalog.
pub fn largest(catalog: Catalog, favorites: [Position], top: Top, limits: Limits) -> Report {
  claim if succeeds { result.favorites == favorites }

  // The report has a cutoff exactly if the search had work left.
  claim if succeeds {
    any Search.finish(search) returned _ { search.is_complete() == (result.cutoff is none) }
  }

  // However soon it's cut short, there's something to list.
  claim if succeeds {
    result.cutoff is none or catalog.size() == 0 or result.largest.count > 0
  }

  claim before Search.finish(search) { has_missed_nothing(search, catalog, favorites, top) }

  pairs = clashing_pairs(catalog, favorites)
  if not pairs.is_empty() { fail FavoritesClash { pairs } }

  var search = Search.new(catalog.niches, favorites, top, Tuning.usual(catalog.size(), top))
  cutoff =
    sockets.receive_signals([:int, :term, :hup], signals => run(edit search, limits, signals))

  proof search_misses_nothing(search, catalog, favorites, top)
  steps = search.steps()
  var best = search.finish()
  if cutoff is not none and best.count == 0 and catalog.size() > 0 {
    best = Largest.only(first_community(catalog, favorites), catalog.size())
  }

  Report { cutoff, steps, favorites, largest: best }
}

// Begins with the favorites, and adds in alphabetical order each species that gets along with all
// so far. The members come out in that order too.
fn first_community(catalog: Catalog, favorites: [Position]) -> List<Position> {
  proved require catalog.size() > 0, are_at_peace(catalog, favorites)
  claim community_check.is_community(catalog, favorites, result)
  claim skips_only_clashes(catalog, favorites, result, catalog.size())

  niches = catalog.niches.each
  var shared = niche.vacant, members = List<Position>()
  for done, favorite in favorites {
    own = niches[favorite]
    proof shared.joins_next(niches, favorites, done)
    shared = shared.joined(own)
  }

  proof favorites_make_niche(shared, catalog, favorites)
  for at, own in niches {
    // One niche stands for the favorites and all the members so far, so a species needs one test.
    invariant is_niche_of(shared, catalog, favorites, members)
    invariant is_chosen_up_to(catalog, favorites, members, at)

    position = Position(at)
    proof next_is_judged(shared, catalog, favorites, members, position)
    if own.fits(shared) or favorites.has(position) {
      members.push(position)
      shared = shared.joined(own)
    }
  }

  proof all_are_judged(catalog, favorites, members)
  members
}

// Unless it has found `top` groups that are larger, a search has found no community twice, and one
// that's complete has found each once.
spec fn has_missed_nothing(
  search: Search,
  catalog: Catalog,
  favorites: [Position],
  top: Top,
) -> Bool {
  every group: Group {
    if group.all(member => member < catalog.size())
        and community_check.is_community(catalog, favorites, group)
        and search.count_above(group.size) < top {
      if search.is_complete() {
        search.times_found(group) == 1
      } else {
        search.times_found(group) <= 1
      }
    }
  }
}

proof fn search_misses_nothing(search: Search, catalog: Catalog, favorites: [Position], top: Top) {
  require search.is_for(catalog.niches.each, favorites, top)
  claim has_missed_nothing(search, catalog, favorites, top)

  community_check.fitting_is_getting_along(catalog)
  prove every group: Group {
    if group.all(member => member < catalog.size())
        and community_check.is_community(catalog, favorites, group)
        and search.count_above(group.size) < top {
      if search.is_complete() {
        search.times_found(group) == 1
      } else {
        search.times_found(group) <= 1
      }
    }
  } by {
    community_check.ascending_members_differ(group)
    unfold groups.is_community(catalog.niches.each, favorites, group)
    search.finds_each_once(catalog.niches.each, favorites, top, group)
  }
}

fn run(edit search: Search, limits: Limits, signals: sockets.SignalQueue) -> Cutoff? {
  claim (result is none) == search.is_complete()

  start = Clock.monotonic()
  while not search.is_complete() {
    steps_left = (limits.max_steps else Int.max_value()) - search.steps()
    if steps_left <= 0 { return :step_limit }
    if Clock.monotonic() - start >= limits.time { return :time_limit }
    if signals.next(wait: 0s) is some(signal) {
      _ = tasks.sleep(echo_time)
      return if signal is :int { :interrupt } else { :signal }
    }

    search.advance(steps_left)
  }

  none
}

pub fn clashing_pairs(catalog: Catalog, group: [Position]) -> List<(Position, Position)> {
  claim if result.is_empty() { are_at_peace(catalog, group) }

  var pairs = List<(Position, Position)>()
  for at, a in group {
    invariant if pairs.is_empty() {
      every i in 0..at {
        every j in i + 1..group.size {
          are_friends(catalog, group[i], group[j]) and are_friends(catalog, group[j], group[i])
        }
      }
    }

    for done, b in group[at + 1..] {
      invariant if pairs.is_empty() {
        every j in at + 1..at + 1 + done {
          are_friends(catalog, a, group[j]) and are_friends(catalog, group[j], a)
        }
      }

      if not gets_along(catalog.species(a), catalog.species(b)) { pairs.push((a, b)) }
    }
  }

  pairs
}
