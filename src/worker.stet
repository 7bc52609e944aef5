// Works through regions, always taking next the one that could have the largest communities.
import ./atlas { Atlas }
import ./budget { Budget }
import ./catalog { Position }
import ./coloring
import ./graph { Graph }
import ./ranking { Ranking }
import ./region { Region, Surveyor }
import ./walker { Walker }

// What all the workers of a search read.
pub data Task { atlas: Atlas, favorites: List<Position>, min_gain: Size }

// How many regions a worker puts up for sharing after each round. It's odd, so that dealing out
// full parcels doesn't give the best of each to the same worker.
const parcel_size = 257

pub type Worker {
  regions: Heap<Region> = Heap(),
  // Between rounds, its most promising regions are here, in order, and can be swapped for others.
  pub parcel: List<Region> = [],
  surveyor: Surveyor,
  // What the walker is searching. Other workers may be helping.
  graph: Frozen<Graph>,
  walker: Walker = Walker.new(),
  pub ranking: Ranking,
  pub readonly steps: Int = 0,
}

pub fn Worker.new(task: Task, take ranking: Ranking) -> Worker {
  Worker {
    surveyor: Surveyor.new(task.atlas),
    graph: Frozen.of(Graph.of([], 0, (_, _) => 0)),
    ranking,
  }
}

pub fn Worker.is_idle(self) -> Bool {
  @walker.is_done() and @regions.is_empty() and @parcel.is_empty()
}

inline fn Worker.accept(edit self, region: Region) { @regions.push(region, is_more_promising) }

fn is_more_promising(a: Region, b: Region) -> Bool { a.bound > b.bound }

pub fn Worker.can_share_walk(self) -> Bool { @walker.can_share() }

pub fn Worker.share_walk(edit self, edit helper: Worker) {
  require @can_share_walk(), helper.is_idle()

  helper.walker = @walker.share(@graph)
  helper.graph = @graph
}

// A step looks at one region, or one partial community.
pub fn Worker.work(edit self, task: Task, allowance: Budget) {
  for region in @parcel { @regions.push(region, is_more_promising) }
  @parcel.clear()

  var budget = allowance
  while not budget.is_spent() and not @is_idle() {
    if @walker.is_done() {
      budget.take_step(effort: @explore(task))
    } else {
      @walker.walk(@graph, edit budget, edit @ranking)
    }
  }

  @steps += allowance.steps - budget.steps
  for _ in 0..parcel_size { @parcel.push(@regions.pop(is_more_promising) else break) }
}

// Rules out the next region, or halves it, or starts to walk it. Returns the effort that it took.
simd fn Worker.explore(edit self, task: Task) -> Int {
  needed = @ranking.min_size() - task.favorites.size
  region = @regions.pop(is_more_promising) else panic("a worker that isn't idle has work")
  if region.bound < needed {
    @regions.clear()
    return 0
  }

  @surveyor.enter(region, task.atlas)
  if not region.is_final and @surveyor.halves(region, task.atlas, task.min_gain) is some(halves) {
    for half in halves {
      if half.bound >= needed { @accept(half) }
    }

    return 150 + 40 * task.atlas.width
  }

  @surveyor.settle(task.atlas)
  var effort = 100 * task.atlas.width + 8 * @surveyor.settled.size

  // Coloring gives a much closer bound. If another region then looks better, it goes first, in case
  // this one has millions of communities that the other's would push off the list.
  if not region.is_final {
    candidates = @surveyor.graph()
    effort += effort_to_make(candidates)
    closer = region.with_final_bound(@surveyor.settled.size + coloring.color_count(candidates))
    if closer.bound < needed { return effort }
    if @regions.peek() is some(next) and is_more_promising(next, closer) {
      @accept(closer)
      return effort
    }
  }

  @surveyor.add_outsiders(region, task.atlas, needed)
  @graph = Frozen.of(@surveyor.graph())
  @walker.start(@graph, task.favorites + @surveyor.settled)
  effort + 100 * task.atlas.width + effort_to_make(@graph)
}

fn effort_to_make(graph: Graph) -> Int { graph.size * (40 + graph.candidates.size / 4) }
