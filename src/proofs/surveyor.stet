// Why the graph that a surveyor makes has just its region's communities.
part of region

// They're the set's members below `end`, in order.
spec fn are_members(places: [u32], set: [Block], end: Int) -> Bool {
  (every j in 0..places.size {
    every i in 0..j { places[i] < places[j] }
  })
    and (every place in places { place < end and has(set, place) })
    and every place in 0..end {
      if has(set, place) {
        any one in places { one == place }
      }
    }
}

spec fn gets_along_with_all(member: Position, residents: [Block], atlas: Atlas) -> Bool {
  every place, other in atlas.niches.each {
    if has(residents, place) { atlas.niche_of(member).fits(other) }
  }
}

spec fn stands_for(of_settled: Niche, settled: [Position], atlas: Atlas) -> Bool {
  opaque
  every other: Niche {
    other.fits(of_settled) == every member in settled { other.fits(atlas.niche_of(member)) }
  }
}

spec fn are_parted(
  residents: [Block],
  settled: [Position],
  of_settled: Niche,
  candidates: [Position],
  niches: [Niche],
  atlas: Atlas,
) -> Bool {
  opaque
  groups.is_distinct(candidates)
    and niches.size == candidates.size
    and (every at, member in candidates {
      has(residents, atlas.place_of(member))
        and niches[at] == atlas.niche_of(member)
        and not settled.has(member)
    })
    and (every member in settled {
      has(residents, atlas.place_of(member)) and gets_along_with_all(member, residents, atlas)
    })
    and (every place, member in atlas.species {
      if has(residents, place) { settled.has(member) or candidates.has(member) }
    })
    and stands_for(of_settled, settled, atlas)
}

// The same, for the residents before `places[at]`.
spec fn are_parted_up_to(
  at: Int,
  places: [u32],
  residents: [Block],
  settled: [Position],
  of_settled: Niche,
  candidates: [Position],
  niches: [Niche],
  atlas: Atlas,
) -> Bool {
  opaque
  0 <= at <= places.size
    and groups.is_distinct(candidates)
    and niches.size == candidates.size
    and (every number, member in candidates {
      has(residents, atlas.place_of(member))
        and (at == places.size or atlas.place_of(member) < places[at])
        and niches[number] == atlas.niche_of(member)
        and not settled.has(member)
    })
    and (every member in settled {
      has(residents, atlas.place_of(member))
        and (at == places.size or atlas.place_of(member) < places[at])
        and gets_along_with_all(member, residents, atlas)
    })
    and (every done in 0..at {
      atlas.species.get(places[done]) is some(member)
        and (settled.has(member) or candidates.has(member))
    })
    and stands_for(of_settled, settled, atlas)
}

proof fn next_is_parted(
  at: Int,
  places: [u32],
  residents: [Block],
  of_residents: Niche,
  settled: [Position],
  of_settled: Niche,
  candidates: [Position],
  niches: [Niche],
  atlas: Atlas,
) {
  spec own = atlas.niches.each[places[at]]
  spec member = atlas.species[places[at]]

  require 0 <= at < places.size, places[at] < atlas.species.size
  require are_members(places, residents, bit_set.room(residents)),
    of_residents.is_joint_of(atlas.niches.each, places)
  require are_parted_up_to(at, places, residents, settled, of_settled, candidates, niches, atlas)

  claim if own.fits(of_residents) {
    are_parted_up_to(
      at + 1,
      places,
      residents,
      settled + [member],
      of_settled.joined(own),
      candidates,
      niches,
      atlas,
    )
  } else {
    are_parted_up_to(
      at + 1,
      places,
      residents,
      settled,
      of_settled,
      candidates + [member],
      niches + [own],
      atlas,
    )
  }

  prove atlas.place_of(member) == places[at] and atlas.niche_of(member) == own
  if own.fits(of_residents) {
    joining_stands_for_one_more(of_settled, settled, member, atlas)
  }
}

proof fn joining_stands_for_one_more(
  of_settled: Niche,
  settled: [Position],
  member: Position,
  atlas: Atlas,
) {
  spec own = atlas.niche_of(member)

  require stands_for(of_settled, settled, atlas)

  claim stands_for(of_settled.joined(own), settled + [member], atlas)

  prove every other: Niche {
    other.fits(of_settled.joined(own)) == (other.fits(of_settled) and other.fits(own))
  }
}

// A species from outside the region that fits the settled ones.
spec fn is_stranger(own: Niche, residents: [Block], of_settled: Niche, atlas: Atlas) -> Bool {
  opaque
  own.fits(of_settled)
    and any place, other in atlas.niches.each { not has(residents, place) and own == other }
}

// The phantom of the last cut that the region is above on an axis, if it fits the settled species.
spec fn Region.phantom_at(self, axis: Int, of_settled: Niche, atlas: Atlas) -> Niche? {
  opaque
  if 0 <= axis < axis_count
      and @start[axis] > atlas.first_cut[axis]
      and atlas.phantoms.get(@start[axis] - 1) is some(phantom)
      and phantom.fits(of_settled) {
    phantom
  } else {
    none
  }
}

// It fits the settled species, but couldn't join any of the region's communities.
spec fn is_outsider(own: Niche, of_settled: Niche, region: Region, atlas: Atlas) -> Bool {
  opaque
  own.fits(of_settled)
    and (every other in atlas.niches.each { own.fits(other) == other.fits(own) })
    and every group: Group {
      if atlas.is_community(group) and region.has(group, atlas) {
        any member in group { not own.fits(atlas.niche_of(member)) }
      }
    }
}

spec fn are_outsiders(niches: [Niche], of_settled: Niche, region: Region, atlas: Atlas) -> Bool {
  opaque
  (every own in niches { is_outsider(own, of_settled, region, atlas) })
    and every axis in 0..axis_count {
      if region.phantom_at(axis, of_settled, atlas) is some(phantom) { niches.has(phantom) }
    }
}

proof fn outsiders_are_added(
  niches: [Niche],
  residents: [Block],
  of_settled: Niche,
  region: Region,
  atlas: Atlas,
) {
  require region.is_sound(atlas), are_residents(residents, region, atlas)
  require every own in niches {
    is_stranger(own, residents, of_settled, atlas)
      or any axis in 0..axis_count { region.phantom_at(axis, of_settled, atlas) == own }
  }

  require every axis in 0..axis_count {
    if region.phantom_at(axis, of_settled, atlas) is some(phantom) { niches.has(phantom) }
  }

  claim are_outsiders(niches, of_settled, region, atlas)

  prove every place, own in atlas.niches.each {
    if not has(residents, place) and own.fits(of_settled) {
      is_outsider(own, of_settled, region, atlas)
    }
  } by {
    stranger_is_outsider(place, residents, of_settled, region, atlas)
  }

  prove every axis in 0..axis_count {
    if region.phantom_at(axis, of_settled, atlas) is some(phantom) {
      is_outsider(phantom, of_settled, region, atlas)
    }
  } by {
    phantom_is_outsider(axis, of_settled, region, atlas)
  }
}

proof fn stranger_is_outsider(
  place: Int,
  residents: [Block],
  of_settled: Niche,
  region: Region,
  atlas: Atlas,
) {
  spec own = atlas.niches.each[place]

  require 0 <= place < atlas.species.size, not has(residents, place), own.fits(of_settled)
  require are_residents(residents, region, atlas)

  claim is_outsider(own, of_settled, region, atlas)

  atlas.places_are_sound()
  atlas.niches_are_mutual()
}

proof fn phantom_is_outsider(axis: Int, of_settled: Niche, region: Region, atlas: Atlas) {
  claim if region.phantom_at(axis, of_settled, atlas) is some(phantom) {
    is_outsider(phantom, of_settled, region, atlas)
  }

  if region.phantom_at(axis, of_settled, atlas) is some(phantom) {
    prove every group: Group {
      if region.has(group, atlas) {
        any member in group { not phantom.fits(atlas.niche_of(member)) }
      }
    }
  }
}

spec fn is_graph_of(graph: Graph, niches: [Niche]) -> Bool {
  opaque
  graph.size == niches.size and every a in 0..graph.size {
    every b in 0..if a < graph.candidates.size { graph.size } else { graph.candidates.size } {
      graph.are_mates(a, b) == (a != b and niches[b].fits(niches[a]))
    }
  }
}

// What `has_settled` and `is_shown_by` say of each species and vertex.
proof fn candidates_are_vertices(surveyor: Surveyor, graph: Graph, atlas: Atlas) {
  spec niches = surveyor.vertices.each

  require surveyor.has_settled(atlas), surveyor.is_shown_by(graph)

  claim groups.is_distinct(graph.candidates)
  claim every vertex, member in graph.candidates {
    graph.vertex_of(member) == vertex
      and has(surveyor.residents, atlas.place_of(member))
      and niches[vertex] == atlas.niche_of(member)
      and not surveyor.settled.has(member)
  }

  claim every a, member in graph.candidates {
    every b in 0..graph.size {
      graph.are_mates(a, b) == (a != b and niches[b].fits(atlas.niche_of(member)))
    }
  }
}

proof fn settled_fit_all(surveyor: Surveyor, atlas: Atlas) {
  require surveyor.has_settled(atlas)

  claim every member in surveyor.settled {
    has(surveyor.residents, atlas.place_of(member))
      and gets_along_with_all(member, surveyor.residents, atlas)
  }

  claim every member: Position {
    has(surveyor.residents, atlas.place_of(member))
      == (surveyor.settled.has(member) or surveyor.candidates.has(member))
  }

  claim every other: Niche {
    other.fits(surveyor.of_settled)
      == every member in surveyor.settled { other.fits(atlas.niche_of(member)) }
  }
}

proof fn community_is_made_of_residents(
  group: Group,
  surveyor: Surveyor,
  region: Region,
  atlas: Atlas,
) {
  require surveyor.has_entered(region, atlas), surveyor.has_settled(atlas)
  require atlas.is_community(group), region.has(group, atlas)

  claim groups.is_distinct(group) and atlas.is_drawn_from(group, surveyor.residents)
  claim groups.is_part_of(atlas.favorites + surveyor.settled, group)
  claim every member in group {
    (atlas.favorites + surveyor.settled).has(member) or surveyor.candidates.has(member)
  }

  unfold atlas.is_community(group)
  settled_fit_all(surveyor, atlas)
}

proof fn community_is_counted(group: Group, surveyor: Surveyor, region: Region, atlas: Atlas) {
  require surveyor.has_entered(region, atlas), surveyor.has_settled(atlas)
  require atlas.is_community(group), region.has(group, atlas)
  claim group.size
    <= atlas.favorites.size
      + surveyor.settled.size
      + group.count(member => surveyor.candidates.has(member))

  members = atlas.favorites + surveyor.settled
  community_is_made_of_residents(group, surveyor, region, atlas)
  groups.listed_are_few(group, members)
}

proof fn outsiders_are_vertices(surveyor: Surveyor, region: Region, atlas: Atlas) {
  spec niches = surveyor.vertices.each

  require surveyor.has_outsiders(region, atlas)

  claim every vertex in surveyor.candidates.size..niches.size {
    is_outsider(niches[vertex], surveyor.of_settled, region, atlas)
  }

  claim every axis in 0..axis_count {
    if region.phantom_at(axis, surveyor.of_settled, atlas) is some(phantom) {
      any vertex in surveyor.candidates.size..niches.size { niches[vertex] == phantom }
    }
  }
}

proof fn graph_is_sound(surveyor: Surveyor, graph: Graph, region: Region, atlas: Atlas) {
  require surveyor.has_settled(atlas),
    surveyor.has_outsiders(region, atlas),
    surveyor.is_shown_by(graph)
  claim graph.is_sound()
    and every member in atlas.favorites + surveyor.settled { graph.vertex_of(member) < 0 }

  niches = surveyor.vertices.each
  candidates_are_vertices(surveyor, graph, atlas)
  outsiders_are_vertices(surveyor, region, atlas)
  atlas.places_are_sound()
  atlas.niches_are_mutual()
  unfold is_graph_of(graph, niches)
  prove every a in 0..graph.candidates.size {
    every b in 0..graph.size { niches[a].fits(niches[b]) == niches[b].fits(niches[a]) }
  }
}

proof fn own_community_is_full(
  group: Group,
  surveyor: Surveyor,
  graph: Graph,
  region: Region,
  atlas: Atlas,
) {
  require surveyor.has_entered(region, atlas), surveyor.has_settled(atlas)
  require surveyor.has_outsiders(region, atlas), surveyor.is_shown_by(graph)
  require atlas.is_community(group), region.has(group, atlas)
  claim graph.completes(atlas.favorites + surveyor.settled, group)

  community_is_made_of_residents(group, surveyor, region, atlas)
  prove every vertex in 0..graph.size { not graph.could_join(vertex, group) } by {
    vertex_is_kept_out(vertex, group, surveyor, graph, region, atlas)
  }
}

proof fn vertex_is_kept_out(
  vertex: Int,
  group: Group,
  surveyor: Surveyor,
  graph: Graph,
  region: Region,
  atlas: Atlas,
) {
  require surveyor.has_settled(atlas),
    surveyor.has_outsiders(region, atlas),
    surveyor.is_shown_by(graph)
  require atlas.is_community(group),
    region.has(group, atlas),
    atlas.is_drawn_from(group, surveyor.residents)
  require 0 <= vertex < graph.size
  claim not graph.could_join(vertex, group)

  own = surveyor.vertices.each[vertex]
  candidates_are_vertices(surveyor, graph, atlas)
  settled_fit_all(surveyor, atlas)
  niche.vacant_fits_all()
  if vertex < graph.candidates.size {
    place = atlas.place_of(graph.candidates[vertex])
    prove own == atlas.niches.each[place] and atlas.species[place] == graph.candidates[vertex]
    if group.has(graph.candidates[vertex]) { return }

    atlas.niches_are_mutual()
    unfold atlas.is_community(group)
    prove every member in surveyor.settled { own.fits(atlas.niche_of(member)) }
    prove any member in group { not own.fits(atlas.niche_of(member)) }
  } else {
    outsiders_are_vertices(surveyor, region, atlas)
    unfold is_outsider(own, surveyor.of_settled, region, atlas)
    prove every member in surveyor.settled { own.fits(atlas.niche_of(member)) }
    prove any member in group { not own.fits(atlas.niche_of(member)) }
  }

  prove every member in group {
    own.fits(atlas.niche_of(member)) or graph.vertex_of(member) >= 0
  }
}

proof fn full_group_is_own(
  group: Group,
  surveyor: Surveyor,
  graph: Graph,
  region: Region,
  atlas: Atlas,
) {
  require region.is_sound(atlas), surveyor.has_entered(region, atlas), surveyor.has_settled(atlas)
  require surveyor.has_outsiders(region, atlas), surveyor.is_shown_by(graph)
  require graph.completes(atlas.favorites + surveyor.settled, group)
  claim region.has(group, atlas)

  unfold are_residents(surveyor.residents, region, atlas)
  settled_fit_all(surveyor, atlas)
  prove atlas.is_drawn_from(group, surveyor.residents)
  prove region.ends_above(group, atlas)
  prove every axis in 0..axis_count {
    every cut in atlas.first_cut[axis]..Int(region.start[axis]) { atlas.is_above(group, cut) }
  } by {
    phantom_is_kept_out(axis, group, surveyor, graph, region, atlas)
  }
}

proof fn phantom_is_kept_out(
  axis: Int,
  group: Group,
  surveyor: Surveyor,
  graph: Graph,
  region: Region,
  atlas: Atlas,
) {
  require 0 <= axis < axis_count, atlas.first_cut[axis] < region.start[axis] <= atlas.phantoms.size
  require surveyor.has_settled(atlas),
    surveyor.has_outsiders(region, atlas),
    surveyor.is_shown_by(graph)
  require graph.is_full(group), groups.is_part_of(surveyor.settled, group)
  claim atlas.is_above(group, region.start[axis] - 1)

  cut = region.start[axis] - 1
  phantom = atlas.phantoms[cut]
  if atlas.is_above(group, cut) { return }

  atlas.phantom_is_mutual(cut)
  niche.vacant_fits_all()
  prove phantom.fits(surveyor.of_settled)
  outsiders_are_vertices(surveyor, region, atlas)
  candidates_are_vertices(surveyor, graph, atlas)
}
