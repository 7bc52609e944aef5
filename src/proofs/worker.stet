// What a worker relies on when it takes the next region, or drops some.
part of worker

spec fn is_queue(regions: [Region], atlas: Atlas) -> Bool {
  are_sound(regions, atlas) and is_heap(regions, is_more_promising)
}

spec fn is_walk(walker: Walker, graph: Graph, atlas: Atlas) -> Bool {
  walker.is_done()
    or graph.is_sound() and walker.is_sound(graph) and every group: Group {
      if atlas.is_community(group) { graph.is_peaceful(group) }
    }
}

proof fn order_is_ignored(all: [Region], rest: [Region], one: Region, atlas: Atlas) {
  require is_permutation(all, rest + [one]) or is_permutation(rest + [one], all)
  claim every group: Group {
    count_having(all, group, atlas) == count_having(rest, group, atlas) + Int(one.has(group, atlas))
  }
}

proof fn small_region_has_none(region: Region, atlas: Atlas) {
  require region.is_sound(atlas)
  claim region.is_bounded_by(region.bound, atlas)

  unfold region.is_sound(atlas)
}

proof fn small_regions_have_none(regions: [Region], bound: Int, atlas: Atlas) {
  require are_sound(regions, atlas), every region in regions { region.bound <= bound }
  claim every group: Group {
    if atlas.is_community(group) and group.size > atlas.favorites.size + bound {
      count_having(regions, group, atlas) == 0
    }
  } by {
    prove every region in regions { not region.has(group, atlas) } by {
      small_region_has_none(region, atlas)
    }
  }
}
