// Why adding each species that fits gives a community.
part of alphabetical

// Each species before `end` that's left out clashes with a favorite, or with an earlier member.
spec fn skips_only_clashes(
  catalog: Catalog,
  favorites: [Position],
  members: [Position],
  end: Int,
) -> Bool {
  every other in 0..end {
    (any member in members { member == other })
      or (any favorite in favorites {
        favorite != other and not are_friends(catalog, other, favorite)
      })
      or any member in members { member < other and not are_friends(catalog, other, member) }
  }
}

spec fn is_chosen_up_to(
  catalog: Catalog,
  favorites: [Position],
  members: [Position],
  end: Int,
) -> Bool {
  opaque
  (every member in members { member < end })
    and (every at in 1..members.size { members[at - 1] < members[at] })
    and (every favorite in favorites { favorite >= end or members.has(favorite) })
    and are_at_peace(catalog, members)
    and (every member in members {
      every favorite in favorites { member == favorite or are_friends(catalog, member, favorite) }
    })
    and skips_only_clashes(catalog, favorites, members, end)
}

// A species fits the niche exactly if it gets along with all of both groups.
spec fn is_niche_of(
  shared: Niche,
  catalog: Catalog,
  favorites: [Position],
  members: [Position],
) -> Bool {
  opaque
  every at, own in catalog.niches.each {
    own.fits(shared)
      == ((every favorite in favorites { are_friends(catalog, at, favorite) })
        and every member in members { are_friends(catalog, at, member) })
  }
}

proof fn favorites_make_niche(shared: Niche, catalog: Catalog, favorites: [Position]) {
  require shared.is_joint_of(catalog.niches.each, favorites)
  claim is_niche_of(shared, catalog, favorites, [])

  community_check.fitting_is_getting_along(catalog)
  prove every at, own in catalog.niches.each {
    own.fits(shared) == every favorite in favorites { are_friends(catalog, at, favorite) }
  }
}

proof fn next_is_judged(
  shared: Niche,
  catalog: Catalog,
  favorites: [Position],
  members: [Position],
  at: Position,
) {
  require at < catalog.size(), are_at_peace(catalog, favorites)
  require is_niche_of(shared, catalog, favorites, members),
    is_chosen_up_to(catalog, favorites, members, at)

  spec own = catalog.niches.each[at]
  claim is_niche_of(shared.joined(own), catalog, favorites, members + [at])
  claim if own.fits(shared) or favorites.has(at) {
    is_chosen_up_to(catalog, favorites, members + [at], at + 1)
  } else {
    is_chosen_up_to(catalog, favorites, members, at + 1)
  }

  community_check.fitting_is_getting_along(catalog)
  prove every place, other in catalog.niches.each {
    other.fits(shared.joined(own)) == (other.fits(shared) and are_friends(catalog, place, at))
  } by {
    niche.joining_keeps_both(shared, own, other)
  }

  prove every member in members {
    are_friends(catalog, at, member) == are_friends(catalog, member, at)
  }
}

proof fn all_are_judged(catalog: Catalog, favorites: [Position], members: [Position]) {
  require catalog.size() > 0, every favorite in favorites { favorite < catalog.size() }
  require is_chosen_up_to(catalog, favorites, members, catalog.size())
  claim community_check.is_community(catalog, favorites, members)
  claim skips_only_clashes(catalog, favorites, members, catalog.size())
}
