// What it means for a search to miss no community, and why it misses none.
part of find

// Unless it has found `top` groups that are larger, a search has found no community twice, and one
// that's complete has found each once.
spec fn has_missed_nothing(
  search: Search,
  catalog: Catalog,
  favorites: [Position],
  top: Top,
) -> Bool {
  every group: Group {
    if group.all(member => member < catalog.size())
        and community_check.is_community(catalog, favorites, group)
        and search.count_above(group.size) < top {
      if search.is_complete() {
        search.times_found(group) == 1
      } else {
        search.times_found(group) <= 1
      }
    }
  }
}

proof fn search_misses_nothing(search: Search, catalog: Catalog, favorites: [Position], top: Top) {
  require search.is_for(catalog.niches.each, favorites, top)
  claim has_missed_nothing(search, catalog, favorites, top)

  community_check.fitting_is_getting_along(catalog)
  prove every group: Group {
    if group.all(member => member < catalog.size())
        and community_check.is_community(catalog, favorites, group)
        and search.count_above(group.size) < top {
      if search.is_complete() {
        search.times_found(group) == 1
      } else {
        search.times_found(group) <= 1
      }
    }
  } by {
    community_check.ascending_members_differ(group)
    unfold groups.is_community(catalog.niches.each, favorites, group)
    search.finds_each_once(catalog.niches.each, favorites, top, group)
  }
}
