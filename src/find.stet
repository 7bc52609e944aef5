// Runs the search on a catalog, until it completes or a limit or a signal cuts it short.
part proofs/find

import sockets
import tasks
import ./alphabetical { alphabetical_community }
import ./catalog { Catalog, Position }
import ./community_check
import ./compatibility { gets_along }
import ./groups { Group, are_at_peace, are_friends }
import ./ranking { Largest }
import ./report { Cutoff, Report }
import ./search { Search, Tuning }
import ./tally { Top }

// `timeout` and a closing terminal send their signal more than once. The search goes on catching
// signals for this long after the first, so that a repeat doesn't stop the printing too.
const echo_time = 100ms

pub data Limits { max_steps: Int?, time: Duration }

pub data FavoritesClash { pairs: List<(Position, Position)> }

// The favorites are different positions in the catalog.
pub fn largest(catalog: Catalog, favorites: [Position], top: Top, limits: Limits) -> Report {
  claim if succeeds { result.favorites == favorites }

  // The report has a cutoff exactly if the search had work left.
  claim if succeeds {
    any Search.finish(search) returned _ { search.is_complete() == (result.cutoff is none) }
  }

  // However soon it's cut short, there's something to list.
  claim if succeeds {
    result.cutoff is none or catalog.size() == 0 or result.largest.count > 0
  }

  claim before Search.finish(search) { has_missed_nothing(search, catalog, favorites, top) }

  pairs = clashing_pairs(catalog, favorites)
  if not pairs.is_empty() { fail FavoritesClash { pairs } }

  var search = Search.new(catalog.niches, favorites, top, Tuning.usual(catalog.size(), top))
  cutoff =
    sockets.receive_signals([:int, :term, :hup], signals => run(edit search, limits, signals))

  proof search_misses_nothing(search, catalog, favorites, top)
  steps = search.steps()
  found = search.finish()
  Report { cutoff, steps, favorites, largest: to_list(found, cutoff, catalog, favorites) }
}

// A search that's cut short before it finds a community lists the alphabetical one.
fn to_list(
  take found: Largest,
  cutoff: Cutoff?,
  catalog: Catalog,
  favorites: [Position],
) -> Largest {
  proved require are_at_peace(catalog, favorites)

  if cutoff is none or found.count != 0 or catalog.size() == 0 { return found }
  Largest.only(alphabetical_community(catalog, favorites), catalog.size())
}

fn run(edit search: Search, limits: Limits, signals: sockets.SignalQueue) -> Cutoff? {
  claim (result is none) == search.is_complete()

  start = Clock.monotonic()
  while not search.is_complete() {
    steps_left = (limits.max_steps else Int.max_value()) - search.steps()
    if steps_left <= 0 { return :step_limit }
    if Clock.monotonic() - start >= limits.time { return :time_limit }
    if signals.next(wait: 0s) is some(signal) {
      _ = tasks.sleep(echo_time)
      return if signal is :int { :interrupt } else { :signal }
    }

    search.advance(steps_left)
  }

  none
}

pub fn clashing_pairs(catalog: Catalog, group: [Position]) -> List<(Position, Position)> {
  claim if result.is_empty() { are_at_peace(catalog, group) }

  var pairs = List<(Position, Position)>()
  for at, a in group {
    invariant if pairs.is_empty() {
      every i in 0..at {
        every j in i + 1..group.size {
          are_friends(catalog, group[i], group[j]) and are_friends(catalog, group[j], group[i])
        }
      }
    }

    for done, b in group[at + 1..] {
      invariant if pairs.is_empty() {
        every j in at + 1..at + 1 + done {
          are_friends(catalog, a, group[j]) and are_friends(catalog, group[j], a)
        }
      }

      if not gets_along(catalog.species(a), catalog.species(b)) { pairs.push((a, b)) }
    }
  }

  pairs
}
