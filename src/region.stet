// Divides a search into parts, most of which can be ruled out just by counting their species.
//
// A community either has a member that's above a cut or it doesn't. If it does, it has none that's
// below. So each cut parts the communities in two, and leaves each half fewer species to draw on.
part proofs/region, proofs/surveyor

import ./atlas { Atlas, axis_count }
import ./bit_set { Block, empty_block, has }
import ./catalog { Position }
import ./graph { Graph }
import ./groups { Group, share }
import ./niche { Niche, Niches }

// The communities that, on each axis, have a member above every cut before `start`, and none above
// any cut from `end` on.
pub type Region {
  start: [u8; axis_count],
  end: [u8; axis_count],
  // None of them has more species than this, apart from the favorites.
  pub readonly bound: u32,
  // It's been divided as far as it will be.
  pub readonly is_final: Bool = false,
}

pub spec fn Region.has(self, group: [Position], atlas: Atlas) -> Bool {
  opaque
  every axis in 0..axis_count {
    (every cut in atlas.first_cut[axis]..Int(@start[axis]) { atlas.is_above(group, cut) })
      and every cut in Int(@end[axis])..atlas.first_cut[axis + 1] { not atlas.is_above(group, cut) }
  }
}

// Its cuts are the atlas's, and its bound isn't too low for any of its communities.
pub spec fn Region.is_sound(self, atlas: Atlas) -> Bool {
  opaque
  @is_on_the_axes(atlas) and @is_bounded_by(@bound, atlas)
}

pub spec fn Region.is_bounded_by(self, bound: Int, atlas: Atlas) -> Bool {
  every group: Group {
    if atlas.is_community(group) and @has(group, atlas) {
      group.size <= atlas.favorites.size + bound
    }
  }
}

pub spec fn are_sound(regions: [Region], atlas: Atlas) -> Bool {
  every region in regions { region.is_sound(atlas) }
}

pub spec fn count_having(regions: [Region], group: [Position], atlas: Atlas) -> Int {
  regions.count(region => region.has(group, atlas))
}

pub fn Region.whole(atlas: Atlas) -> Region {
  claim result.is_sound(atlas) and every group: Group { result.has(group, atlas) }

  var whole = Region {
    start: [0; axis_count],
    end: [0; axis_count],
    bound: u32(atlas.species.size),
  }

  for axis in 0..axis_count {
    (whole.start[axis], whole.end[axis]) =
      (u8(atlas.first_cut[axis]), u8(atlas.first_cut[axis + 1]))
  }

  proof whole_has_all(whole, atlas)
  whole
}

pub fn Region.with_final_bound(self, bound: Size) -> Region {
  Region { ..self, bound: u32(min(bound, @bound)), is_final: true }
}

// Looks into one region at a time. It's kept between them so that it needn't allocate.
pub type Surveyor {
  // The species that aren't below a cut that the region is above, and those of them that its
  // communities can have.
  within_reach: List<Block>,
  residents: List<Block>,
  scratch: List<Block>,
  places: List<u32> = [],
  // The residents that get along with all the others, and so are in each of its communities.
  pub readonly settled: List<Position> = [],
  of_settled: Niche = niche.vacant,
  // The other residents, and the niches of those and then of any outsiders.
  candidates: List<Position> = [],
  vertices: Niches = Niches.with_room(0),
}

// Each of the region's communities is drawn from the residents.
pub spec fn Surveyor.has_entered(self, region: Region, atlas: Atlas) -> Bool {
  are_residents(@residents, region, atlas)
}

// The residents have been parted into `settled` and candidates.
pub spec fn Surveyor.has_settled(self, atlas: Atlas) -> Bool {
  @candidates.size <= @vertices.each.size
    and are_parted(
      @residents,
      @settled,
      @of_settled,
      @candidates,
      @vertices.each[..@candidates.size],
      atlas,
    )
}

pub spec fn Surveyor.has_no_outsiders(self) -> Bool { @vertices.each.size == @candidates.size }

pub spec fn Surveyor.has_outsiders(self, region: Region, atlas: Atlas) -> Bool {
  @candidates.size <= @vertices.each.size
    and are_outsiders(@vertices.each[@candidates.size..], @of_settled, region, atlas)
}

pub fn Surveyor.new(atlas: Atlas) -> Surveyor {
  empty = List.filled(atlas.width, empty_block)
  Surveyor { within_reach: empty, residents: empty, scratch: empty }
}

// Works out which species the region has. The methods below are about the last region entered.
pub inline fn Surveyor.enter(edit self, region: Region, atlas: Atlas) {
  claim if region.is_sound(atlas) { @has_entered(region, atlas) }

  var sides = [u16(0); axis_count], count = 0
  for axis, cut in region.start {
    if cut > atlas.first_cut[axis] {
      sides[count] = 2 * u16(cut) - 1
      count += 1
    }
  }

  spec starts = sides[..count]
  atlas.remove_sides(edit @within_reach, atlas.everyone(), sides[..count])
  count = 0
  for axis, cut in region.end {
    invariant 0 <= count <= axis

    if cut < atlas.first_cut[axis + 1] {
      sides[count] = 2 * u16(cut)
      count += 1
    }
  }

  atlas.remove_sides(edit @residents, @within_reach, sides[..count])
  proof if region.is_sound(atlas) {
    remainder_is_residents(@residents, region, atlas, starts, sides[..count])
  }
}

// Cuts the region that was entered through the middle of the axis where that rules out the most
// residents. Returns none if the middles of all its axes together rule out fewer than `min_gain`.
pub inline fn Surveyor.halves(
  edit self,
  region: Region,
  atlas: Atlas,
  min_gain: Size,
) -> [Region; 2]? {
  // Each of its communities is in exactly one half, and neither half's bound is too low.
  claim if region.is_sound(atlas)
      and (old self).has_entered(region, atlas)
      and result is some([lower, upper]) {
    lower.is_sound(atlas) and upper.is_sound(atlas) and every group: Group {
      Int(lower.has(group, atlas)) + Int(upper.has(group, atlas)) == Int(region.has(group, atlas))
    }
  }

  // A community has only a few rivals however many there are, so they aren't counted one by one.
  bit_set.set_to(edit @scratch, @residents)
  bit_set.remove_all(edit @scratch, atlas.rivals())

  var best = Choice { axis: 0, cut: 0, gain: 0 }, gain = 0
  for axis in 0..axis_count {
    invariant if best.gain > 0 and region.is_on_the_axes(atlas) and @scratch.size == atlas.width {
      best.is_in(region, @scratch, atlas)
    }

    if region.start[axis] == region.end[axis] { continue }

    cut = (Int(region.start[axis]) + region.end[axis]) / 2
    own_gain = bit_set.overlap_either(@scratch, atlas.above(cut), atlas.below(cut))
    if own_gain > best.gain { best = Choice { axis, cut, gain: own_gain } }
    gain += own_gain
  }

  if gain < max(min_gain, 1) { return none }

  rivals = atlas.rivalries_among(@residents)
  bound = bit_set.count(@scratch) + rivals
  above = bit_set.overlap(@scratch, atlas.above(best.cut))
  var lower = Region { ..region, bound: u32(bound - above) }
  var upper = Region { ..region, bound: u32(bound - (best.gain - above)) }
  lower.end[best.axis] = u8(best.cut)
  upper.start[best.axis] = u8(best.cut + 1)
  proof if region.is_sound(atlas) and @has_entered(region, atlas) {
    cut_parts_the_region(region, lower, upper, best.axis, best.cut, atlas)
    halves_are_bounded(region, lower, upper, best, @residents, @scratch, rivals, atlas)
  }

  [lower, upper]
}

// `gain` counts the residents that are above or below the cut.
type Choice { axis: Size, cut: Size, gain: Size }

// Parts the residents of the region that was entered into `settled` and candidates.
pub inline fn Surveyor.settle(edit self, atlas: Atlas) {
  claim @has_settled(atlas) and @has_no_outsiders() and @residents == old @residents

  @places.clear()
  for place in bit_set.members(@residents) {
    invariant _rest.set == @residents and are_members(@places, @residents, _rest.from)

    @places.push(u32(place))
  }

  spec niches = atlas.niches.each
  var of_residents = niche.vacant
  for at, place in @places {
    own = atlas.niches.each[place]
    proof of_residents.joins_next(niches, @places, at)
    of_residents = of_residents.joined(own)
  }

  var of_settled = niche.vacant
  @settled.clear()
  @vertices.clear()
  @candidates.clear()
  for at, place in @places {
    invariant are_parted_up_to(
      at, @places, @residents, @settled, of_settled, @candidates, @vertices.each, atlas,
    )

    own = atlas.niches.each[place]
    proof next_is_parted(
      at, @places, @residents, of_residents, @settled, of_settled, @candidates, @vertices.each,
      atlas,
    )
    if own.fits(of_residents) {
      @settled.push(atlas.species[place])
      of_settled = of_settled.joined(own)
    } else {
      @candidates.push(atlas.species[place])
      @vertices.push(own)
    }
  }

  @of_settled = of_settled
}

// Returns a graph of the candidates, and of the outsiders if they've been added.
pub inline fn Surveyor.graph(self) -> Graph {
  claim @is_shown_by(result)

  Graph.of(@candidates, @vertices.each.size, (vertex, lane) => {
    @vertices.fitting(lane, @vertices.each[vertex])
  })
}

// A group isn't a community if a species from outside the region could join it. After this, the
// graph's communities with `settled` added are the region's, among those of at least `needed`
// species.
pub inline fn Surveyor.add_outsiders(edit self, region: Region, atlas: Atlas, needed: Int) {
  claim @settled == old @settled
  claim if region.is_sound(atlas)
      and (old self).has_entered(region, atlas)
      and (old self).has_settled(atlas)
      and (old self).has_no_outsiders() {
    @has_entered(region, atlas) and @has_settled(atlas) and @has_outsiders(region, atlas)
  }

  // An outsider matters only if it fits the settled species, and this many of the candidates.
  min_mates = max(needed - @settled.size, min(@candidates.size, 1))
  var of_any = @vertices.each.first() else niche.vacant
  for own in @vertices.each { of_any = of_any.widened(own) }
  sieve = @of_settled.joined(of_any)
  bit_set.fill(edit @scratch, atlas.species.size, lane => atlas.niches.fitting(lane, sieve))

  prove every own: Niche {
    if own.fits(sieve) { own.fits(@of_settled) }
  }

  bit_set.keep_only(edit @scratch, @within_reach)
  bit_set.remove_all(edit @scratch, @residents)
  @places.clear()
  for place in bit_set.members(@scratch) {
    invariant _rest.set == @scratch and every one in @places { has(@scratch, one) }

    if @vertices.count_fitting(atlas.niches.each[place]) >= min_mates { @places.push(u32(place)) }
  }

  spec count = @vertices.each.size
  for place in @places {
    invariant every own in @vertices.each[count..] {
      is_stranger(own, @residents, @of_settled, atlas)
    }

    @vertices.push(atlas.niches.each[place])
  }

  // If a cut's phantom could join it, it has no member above the cut, and is another region's.
  for axis, cut in region.start {
    invariant every done in 0..axis {
      if region.phantom_at(done, @of_settled, atlas) is some(phantom) {
        @vertices.each[count..].has(phantom)
      }
    }

    if cut > atlas.first_cut[axis] and atlas.phantoms[cut - 1].fits(@of_settled) {
      prove region.phantom_at(axis, @of_settled, atlas) == atlas.phantoms[cut - 1]
      @vertices.push(atlas.phantoms[cut - 1])
    }
  }

  proof if region.is_sound(atlas) and @has_entered(region, atlas) {
    outsiders_are_added(@vertices.each[count..], @residents, @of_settled, region, atlas)
  }
}

// The graph has a vertex for each candidate and outsider, and those whose niches fit are mates.
pub spec fn Surveyor.is_shown_by(self, graph: Graph) -> Bool {
  graph.candidates == @candidates
    and graph.size == @vertices.each.size
    and is_graph_of(graph, @vertices.each)
}

// So a bound on the graph's groups, with `settled` added, is a bound on the region's communities.
pub proof fn Surveyor.graph_has_the_rest(self, graph: Graph, region: Region, atlas: Atlas) {
  require @has_entered(region, atlas), @has_settled(atlas), @is_shown_by(graph)

  claim every group: Group {
    if atlas.is_community(group) { graph.is_peaceful(group) }
  }

  claim every group: Group {
    if atlas.is_community(group) and region.has(group, atlas) {
      group.size
        <= atlas.favorites.size
          + @settled.size
          + group.count(member => graph.candidates.has(member))
    }
  } by {
    community_is_counted(group, self, region, atlas)
  }
}

// Of all the communities, a search of the graph is to find just the region's.
pub proof fn Surveyor.graph_has_the_region(self, graph: Graph, region: Region, atlas: Atlas) {
  require region.is_sound(atlas), @has_entered(region, atlas), @has_settled(atlas)
  require @has_outsiders(region, atlas), @is_shown_by(graph)

  spec members = atlas.favorites + @settled

  claim graph.is_sound() and every member in members { graph.vertex_of(member) < 0 } by {
    graph_is_sound(self, graph, region, atlas)
  }

  claim every group: Group {
    if atlas.is_community(group) { graph.completes(members, group) == region.has(group, atlas) }
  } by {
    if region.has(group, atlas) { own_community_is_full(group, self, graph, region, atlas) }
    if graph.completes(members, group) { full_group_is_own(group, self, graph, region, atlas) }
  }
}
