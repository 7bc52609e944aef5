// What a worker relies on when it takes the next region, or drops some.
part of worker

spec fn is_queue(regions: [Region], atlas: Atlas) -> Bool {
  are_sound(regions, atlas) and is_heap(regions, is_more_promising)
}

spec fn is_walk(walker: Walker, graph: Graph, atlas: Atlas) -> Bool {
  walker.is_done()
    or graph.is_sound() and walker.is_sound(graph) and every group: Group {
      if atlas.is_community(group) { graph.is_peaceful(group) }
    }
}

proof fn small_region_has_none(region: Region, atlas: Atlas) {
  require region.is_sound(atlas)
  claim region.is_bounded_by(region.bound, atlas)
}

proof fn small_regions_have_none(regions: [Region], bound: Int, atlas: Atlas) {
  require are_sound(regions, atlas), every region in regions { region.bound <= bound }
  claim every group: Group {
    if atlas.is_community(group) and group.size > atlas.favorites.size + bound {
      count_having(regions, group, atlas) == 0
    }
  }
}
