// Works through regions, always taking next the one that could have the largest communities.
part proofs/worker

import ./atlas { Atlas }
import ./budget {
  Budget, effort_to_add_outsiders, effort_to_halve, effort_to_make_graph, effort_to_settle,
}
import ./catalog { Position }
import ./coloring
import ./graph { Graph }
import ./groups { Group }
import ./ranking { Ranking }
import ./region { Region, Surveyor, are_sound, count_having }
import ./walker { Walker }

// What all the workers of a search read.
pub data Task { atlas: Atlas, favorites: List<Position>, min_gain: Size }

// How many regions a worker puts up for sharing after each round. It's odd, so that dealing out
// full parcels doesn't give the best of each to the same worker.
const parcel_size = 257

pub type Worker {
  regions: Heap<Region> = Heap(),
  // Between rounds, its most promising regions are here, in order, and can be swapped for others.
  pub parcel: List<Region> = [],
  surveyor: Surveyor,
  // What the walker is searching. Other workers may be helping.
  graph: Frozen<Graph>,
  walker: Walker = Walker.new(),
  pub ranking: Ranking,
  pub readonly steps: Int = 0,
}

// Its regions' bounds aren't too low, and its walk is of a graph that's true to the atlas.
pub spec fn Worker.is_sound(self, atlas: Atlas) -> Bool {
  is_queue(@regions.items(), atlas)
    and are_sound(@parcel, atlas)
    and is_walk(@walker, @graph, atlas)
}

// In how many places it has the group: in a region to come, in the rest of its walk, or found.
pub spec fn Worker.holdings(self, group: [Position], atlas: Atlas) -> Int {
  count_having(@regions.items(), group, atlas)
    + count_having(@parcel, group, atlas)
    + Int(@walker.owes(group, @graph))
    + @ranking.times_found(group)
}

// It has neither lost nor gained a community that's large enough for its ranking.
pub spec fn Worker.keeps_holdings_of(self, before: Worker, atlas: Atlas) -> Bool {
  @ranking.min_size() >= before.ranking.min_size() and every group: Group {
    if atlas.is_community(group) and group.size >= @ranking.min_size() {
      @holdings(group, atlas) == before.holdings(group, atlas)
    }
  }
}

pub fn Worker.new(task: Task, take ranking: Ranking) -> Worker {
  claim result.is_idle() and result.is_sound(task.atlas) and result.ranking == ranking

  Worker {
    surveyor: Surveyor.new(task.atlas),
    graph: Frozen.of(Graph.of([], 0, (_, _) => 0)),
    ranking,
  }
}

pub fn Worker.is_idle(self) -> Bool {
  @walker.is_done() and @regions.is_empty() and @parcel.is_empty()
}

// Here and below, a `ProofOnly` atlas is just for the claims, and a build drops it.
inline fn accept(edit regions: Heap<Region>, region: Region, atlas: ProofOnly<Atlas>) {
  proved require is_queue(regions.items(), atlas), region.is_sound(atlas)
  claim is_queue(regions.items(), atlas)
  claim every group: Group {
    count_having(regions.items(), group, atlas)
      == count_having((old regions).items(), group, atlas) + Int(region.has(group, atlas))
  }

  regions.push(region, is_more_promising)
}

inline fn take_best(edit regions: Heap<Region>, atlas: ProofOnly<Atlas>) -> Region? {
  proved require is_queue(regions.items(), atlas)
  claim is_queue(regions.items(), atlas)
  claim if result is some(best) {
    best.is_sound(atlas)
      and (every region in regions.items() { region.bound <= best.bound })
      and every group: Group {
        count_having((old regions).items(), group, atlas)
          == count_having(regions.items(), group, atlas) + Int(best.has(group, atlas))
      }
  } else {
    regions.items() == (old regions).items()
  }

  regions.pop(is_more_promising)
}

fn is_more_promising(a: Region, b: Region) -> Bool { a.bound > b.bound }

pub fn Worker.can_share_walk(self) -> Bool { @walker.can_share() }

pub fn Worker.share_walk(edit self, edit helper: Worker, atlas: ProofOnly<Atlas>) {
  require @can_share_walk(), helper.is_idle()
  proved require @is_sound(atlas), helper.is_sound(atlas)
  claim @is_sound(atlas) and helper.is_sound(atlas)
  claim @ranking == old @ranking and helper.ranking == old helper.ranking
  claim every group: Group {
    @holdings(group, atlas) + helper.holdings(group, atlas)
      == (old self).holdings(group, atlas) + (old helper).holdings(group, atlas)
  }

  helper.walker = @walker.share(@graph)
  helper.graph = @graph
}

// A step looks at one region, or one partial community.
pub fn Worker.work(edit self, task: Task, allowance: Budget) {
  proved require task.favorites == task.atlas.favorites, @is_sound(task.atlas)
  claim @is_sound(task.atlas) and @keeps_holdings_of(old self, task.atlas)
  claim @ranking.follows(old @ranking)

  atlas: ProofOnly<Atlas> = proof_only(task.atlas)
  for at, region in @parcel {
    invariant every group: Group {
      count_having(@regions.items(), group, atlas)
        == count_having((old self).regions.items(), group, atlas)
          + count_having(@parcel[..at], group, atlas)
    }

    accept(edit @regions, region, atlas)
  }

  @parcel.clear()

  var budget = allowance
  while not budget.is_spent() and not @is_idle() {
    if @walker.is_done() {
      budget.take_step(effort: @explore(task))
    } else {
      @walker.walk(@graph, edit budget, edit @ranking)
    }
  }

  @steps += allowance.steps - budget.steps
  for _ in 0..parcel_size { @parcel.push(take_best(edit @regions, atlas) else break) }
}

// Rules out the next region, or halves it, or starts to walk it. Returns the effort that it took.
simd fn Worker.explore(edit self, task: Task) -> Int {
  proved require task.favorites == task.atlas.favorites, @is_sound(task.atlas), @walker.is_done()
  claim @is_sound(task.atlas) and @keeps_holdings_of(old self, task.atlas)
  claim @ranking.follows(old @ranking)

  atlas: ProofOnly<Atlas> = proof_only(task.atlas)
  needed = @ranking.min_size() - task.favorites.size
  region = take_best(edit @regions, atlas) else panic("a worker that isn't idle has work")
  proof small_region_has_none(region, atlas)
  if region.bound < needed {
    proof small_regions_have_none(@regions.items(), region.bound, atlas)
    @regions.clear()
    return 0
  }

  @surveyor.enter(region, task.atlas)
  if not region.is_final
      and @surveyor.halves(region, task.atlas, task.min_gain) is some([lower, upper]) {
    proof small_region_has_none(lower, atlas)
    proof small_region_has_none(upper, atlas)
    if lower.bound >= needed { accept(edit @regions, lower, atlas) }
    if upper.bound >= needed { accept(edit @regions, upper, atlas) }
    return effort_to_halve(task.atlas.width)
  }

  @surveyor.settle(task.atlas)
  var effort = effort_to_settle(task.atlas.width, @surveyor.settled.size)

  // Coloring gives a much closer bound. If another region then looks better, it goes first, in case
  // this one has millions of communities that the other's would push off the list.
  if not region.is_final {
    candidates = @surveyor.graph()
    effort += effort_to_make_graph(candidates)
    bound = @surveyor.settled.size + coloring.color_count(candidates)
    closer = region.with_final_bound(bound)
    proof @surveyor.graph_has_the_rest(candidates, region, atlas)
    proof region.closer_bound_is_sound(bound, atlas)
    proof small_region_has_none(closer, atlas)
    if closer.bound < needed { return effort }
    if @regions.peek() is some(next) and is_more_promising(next, closer) {
      accept(edit @regions, closer, atlas)
      return effort
    }
  }

  @surveyor.add_outsiders(region, task.atlas, needed)
  @graph = Frozen.of(@surveyor.graph())
  proof @surveyor.graph_has_the_rest(@graph, region, atlas)
  proof @surveyor.graph_has_the_region(@graph, region, atlas)
  @walker.start(@graph, task.favorites + @surveyor.settled)
  effort + effort_to_add_outsiders(task.atlas.width) + effort_to_make_graph(@graph)
}
