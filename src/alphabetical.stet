// The community to list when a search is cut short before it has found one. It takes no search.
part proofs/alphabetical

import ./catalog { Catalog, Position }
import ./community_check
import ./groups { are_at_peace, are_friends }
import ./niche { Niche }

// Begins with the favorites, and adds in alphabetical order each species that gets along with all
// so far. The members come out in that order too.
pub fn alphabetical_community(catalog: Catalog, favorites: [Position]) -> List<Position> {
  proved require catalog.size() > 0, are_at_peace(catalog, favorites)
  claim community_check.is_community(catalog, favorites, result)
  claim skips_only_clashes(catalog, favorites, result, catalog.size())

  niches = catalog.niches.each
  var shared = niche.vacant, members = List<Position>()
  for done, favorite in favorites {
    own = niches[favorite]
    proof shared.joins_next(niches, favorites, done)
    shared = shared.joined(own)
  }

  proof favorites_make_niche(shared, catalog, favorites)
  for at, own in niches {
    // One niche stands for the favorites and all the members so far, so a species needs one test.
    invariant is_niche_of(shared, catalog, favorites, members)
    invariant is_chosen_up_to(catalog, favorites, members, at)

    position = Position(at)
    proof next_is_judged(shared, catalog, favorites, members, position)
    if own.fits(shared) or favorites.has(position) {
      members.push(position)
      shared = shared.joined(own)
    }
  }

  proof all_are_judged(catalog, favorites, members)
  members
}
