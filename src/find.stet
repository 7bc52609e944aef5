// The `find` command: runs the search on a catalog, and checks what it found.
import parallel
import ./compatibility { gets_along }
import ./ranking { Top }
import ./report { Report }
import ./search { Search }
import ./species { Species }
import ./tank { Tank }

pub fn largest(catalog: [Species], top: Top) -> Report {
  var search = Search.new(catalog.size, top, (a, b) => gets_along(catalog[a], catalog[b]))
  while not search.is_complete() { search.advance() }

  steps = search.steps
  found = search.finish()
  tanks = parallel.map(found.communities, members => {
    Tank.of(catalog, members) else panic("the search found a group that isn't a community")
  })

  Report { tanks, unlisted_ties: found.unlisted_ties, steps }
}
