// The `find` command: runs the search on a catalog, and checks what it found.
import parallel
import ./compatibility { gets_along }
import ./ranking { Top }
import ./report { Report }
import ./search { Search }
import ./species { Species }
import ./tank { Tank }

pub data FavoritesClash { pairs: List<(Size, Size)> }

// The favorites are different positions in the catalog.
pub fn largest(catalog: [Species], favorites: [Size], top: Top) -> Report {
  pairs = clashing_pairs(catalog, favorites)
  if not pairs.is_empty() { fail FavoritesClash { pairs } }

  var search =
    Search.new(catalog.size, favorites, top, (a, b) => gets_along(catalog[a], catalog[b]))
  while not search.is_complete() { search.advance() }

  steps = search.steps
  found = search.finish()
  tanks = parallel.map(found.communities, members => {
    Tank.of(catalog, favorites, members)
      else panic("the search found a group that isn't a community")
  })

  Report { tanks, unlisted_ties: found.unlisted_ties, steps }
}

fn clashing_pairs(catalog: [Species], group: [Size]) -> List<(Size, Size)> {
  var pairs = List<(Size, Size)>()
  for at, a in group {
    for b in group[at + 1..] {
      if not gets_along(catalog[a], catalog[b]) { pairs.push((a, b)) }
    }
  }

  pairs
}
