// Why halving a region loses no community, and counts none twice.
part of region

spec fn Region.is_on_the_axes(self, atlas: Atlas) -> Bool {
  every axis in 0..axis_count {
    atlas.first_cut[axis]
      <= @start[axis]
      <= @end[axis]
      <= atlas.first_cut[axis + 1]
      <= atlas.phantoms.size
  }
}

proof fn whole_has_all(whole: Region, atlas: Atlas) {
  require whole.bound == atlas.species.size,
    every axis in 0..axis_count {
      whole.start[axis] == atlas.first_cut[axis] and whole.end[axis] == atlas.first_cut[axis + 1]
    }

  claim whole.is_sound(atlas) and every group: Group { whole.has(group, atlas) }

  prove every group: Group {
    if atlas.is_community(group) { group.size <= atlas.favorites.size + atlas.species.size }
  } by {
    community_is_within_the_atlas(group, atlas)
  }
}

proof fn community_is_within_the_atlas(group: [Position], atlas: Atlas) {
  require atlas.is_community(group)
  claim group.size <= atlas.favorites.size + atlas.species.size

  groups.part_is_no_larger(group, atlas.favorites + atlas.species)
}

pub proof fn Region.closer_bound_is_sound(self, bound: Size, atlas: Atlas) {
  require @is_sound(atlas), @is_bounded_by(bound, atlas)
  claim @with_final_bound(bound).is_sound(atlas)
  claim every group: Group {
    @with_final_bound(bound).has(group, atlas) == @has(group, atlas)
  }
}

spec fn Region.is_below_start(self, side: Int, axis: Int, atlas: Atlas) -> Bool {
  0 <= axis < axis_count and @start[axis] > atlas.first_cut[axis] and side == 2 * @start[axis] - 1
}

spec fn Region.is_above_end(self, side: Int, axis: Int, atlas: Atlas) -> Bool {
  0 <= axis < axis_count and @end[axis] < atlas.first_cut[axis + 1] and side == 2 * @end[axis]
}

// They're all that the region's communities need, and none is above a cut from the region's end on.
spec fn are_residents(residents: [Block], region: Region, atlas: Atlas) -> Bool {
  opaque
  residents.size == atlas.width
    and bit_set.is_below(residents, atlas.species.size)
    and (every group: Group {
      if atlas.is_community(group) and region.has(group, atlas) {
        atlas.is_drawn_from(group, residents)
      }
    })
    and every group: Group {
      if atlas.is_drawn_from(group, residents) { region.ends_above(group, atlas) }
    }
}

spec fn Region.ends_above(self, group: [Position], atlas: Atlas) -> Bool {
  every axis in 0..axis_count {
    every cut in Int(@end[axis])..atlas.first_cut[axis + 1] { not atlas.is_above(group, cut) }
  }
}

proof fn remainder_is_residents(
  residents: [Block],
  region: Region,
  atlas: Atlas,
  starts: [u16],
  ends: [u16],
) {
  require region.is_on_the_axes(atlas), residents.size == atlas.width
  require every side in starts {
    any axis in 0..axis_count { region.is_below_start(side, axis, atlas) }
  }

  require every side in ends {
    any axis in 0..axis_count { region.is_above_end(side, axis, atlas) }
  }

  require every axis in 0..axis_count {
    region.end[axis] >= atlas.first_cut[axis + 1] or ends.has(2 * u16(region.end[axis]))
  }

  require every at in 0..bit_set.room(residents) {
    has(residents, at)
      == (at < atlas.species.size
        and (every side in starts { not has(atlas.side(side), at) })
        and every side in ends { not has(atlas.side(side), at) })
  }

  claim are_residents(residents, region, atlas)

  prove every group: Group {
    if atlas.is_community(group) and region.has(group, atlas) {
      atlas.is_drawn_from(group, residents)
    }
  } by {
    prove every side in starts {
      every member in group { not has(atlas.side(side), atlas.place_of(member)) }
    } by {
      atlas.cut_parts_communities(group, side / 2)
    }

    prove every side in ends {
      every member in group { not has(atlas.side(side), atlas.place_of(member)) }
    } by {
      atlas.cut_parts_communities(group, side / 2)
    }
  }

  prove every group: Group {
    if atlas.is_drawn_from(group, residents) { region.ends_above(group, atlas) }
  } by {
    prove every axis in 0..axis_count {
      every cut in Int(region.end[axis])..atlas.first_cut[axis + 1] {
        not atlas.is_above(group, cut)
      }
    } by {
      atlas.cut_parts_communities(group, region.end[axis])
    }
  }
}

spec fn Choice.is_in(self, region: Region, counted: [Block], atlas: Atlas) -> Bool {
  @axis < axis_count
    and region.start[@axis] <= @cut < region.end[@axis]
    and @gain == bit_set.size_of_either(
      counted,
      atlas.side(2 * @cut),
      atlas.side(2 * @cut + 1),
      bit_set.room(counted),
    )
}

proof fn cut_parts_the_region(
  region: Region,
  lower: Region,
  upper: Region,
  axis: Int,
  cut: Int,
  atlas: Atlas,
) {
  require region.is_on_the_axes(atlas),
    0 <= axis < axis_count,
    region.start[axis] <= cut < region.end[axis]
  require lower.start == region.start, upper.end == region.end
  require every other in 0..axis_count {
    lower.end[other] == (if other == axis { cut } else { Int(region.end[other]) })
      and upper.start[other] == if other == axis { cut + 1 } else { Int(region.start[other]) }
  }

  claim lower.is_on_the_axes(atlas) and upper.is_on_the_axes(atlas)
  claim every group: Group {
    lower.has(group, atlas) == (region.has(group, atlas) and not atlas.is_above(group, cut))
      and upper.has(group, atlas) == (region.has(group, atlas) and atlas.is_above(group, cut))
  } by {
    atlas.cuts_are_in_order(axis)
  }
}

// `counted` is the residents that aren't rivals.
proof fn halves_are_bounded(
  region: Region,
  lower: Region,
  upper: Region,
  best: Choice,
  residents: [Block],
  counted: [Block],
  rivals: Int,
  atlas: Atlas,
) {
  spec above = bit_set.size_of_both(counted, atlas.side(2 * best.cut))

  require are_residents(residents, region, atlas),
    best.is_in(region, counted, atlas),
    best.cut < atlas.phantoms.size
  require lower.is_on_the_axes(atlas), upper.is_on_the_axes(atlas)
  require every at in 0..bit_set.room(residents) {
    not has(residents, at) or has(counted, at) or has(atlas.rival_set(), at)
  }

  require lower.bound == bit_set.size_of(counted) + rivals - above
  require upper.bound == bit_set.size_of(counted) + rivals - (best.gain - above)
  require every group: Group {
    if atlas.is_community(group) and atlas.is_drawn_from(group, residents) {
      share(group, atlas.species, atlas.rival_set()) <= rivals
    }
  }

  require every group: Group {
    lower.has(group, atlas) == (region.has(group, atlas) and not atlas.is_above(group, best.cut))
      and upper.has(group, atlas) == (region.has(group, atlas) and atlas.is_above(group, best.cut))
  }

  claim lower.is_sound(atlas) and upper.is_sound(atlas)

  prove every group: Group {
    if atlas.is_community(group) and region.has(group, atlas) {
      group.size
        <= atlas.favorites.size
          + if atlas.is_above(group, best.cut) { Int(upper.bound) } else { Int(lower.bound) }
    }
  } by {
    atlas.cut_parts_communities(group, best.cut)
    groups.size_is_bounded(group, atlas.favorites, atlas.species, residents)
    groups.share_is_split(group, atlas.species, residents, counted, atlas.rival_set())
    groups.share_is_at_most_rest(
      group,
      atlas.species,
      counted,
      atlas.side(2 * best.cut),
      atlas.side(2 * best.cut + 1),
    )
  }
}
