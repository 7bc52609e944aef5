// Works through regions, always taking next the one that could have the largest communities.
import ./atlas { Atlas }
import ./catalog { Position }
import ./coloring
import ./graph { Graph }
import ./ranking { Ranking }
import ./region { Region, Surveyor }
import ./walker { Walker }

// What all the workers of a search read.
pub data Task { atlas: Atlas, favorites: List<Position>, min_gain: Size }

pub type Worker {
  regions: Heap<Region> = Heap(),
  surveyor: Surveyor,
  graph: Graph = Graph.of([], 0, (_, _) => 0),
  walker: Walker = Walker.new(),
  pub ranking: Ranking,
}

pub fn Worker.new(task: Task, take ranking: Ranking) -> Worker {
  Worker { surveyor: Surveyor.new(task.atlas), ranking }
}

pub fn Worker.is_idle(self) -> Bool { @walker.is_done() and @regions.is_empty() }

pub inline fn Worker.accept(edit self, region: Region) { @regions.push(region, is_more_promising) }

fn is_more_promising(a: Region, b: Region) -> Bool { a.bound > b.bound }

// Returns how many steps it took. A step looks at one region, or one partial community.
pub fn Worker.work(edit self, task: Task, max_steps: Int) -> Int {
  var steps = 0
  while steps < max_steps and not @is_idle() {
    if @walker.is_done() {
      @explore(task)
      steps += 1
    } else {
      steps += @walker.walk(@graph, max_steps - steps, edit @ranking)
    }
  }

  steps
}

// Rules out the next region, or halves it, or starts to walk it.
simd fn Worker.explore(edit self, task: Task) {
  needed = @ranking.min_size() - task.favorites.size
  region = @regions.pop(is_more_promising) else panic("a worker that isn't idle has work")
  if region.bound < needed { return @regions.clear() }

  @surveyor.enter(region, task.atlas)
  if not region.is_final and @surveyor.halves(region, task.atlas, task.min_gain) is some(halves) {
    for half in halves {
      if half.bound >= needed { @accept(half) }
    }

    return
  }

  @graph = @surveyor.draw(region, task.atlas, needed)

  // Coloring gives a much closer bound. If another region then looks better, it goes first, in case
  // this one has millions of communities that the other's would push off the list.
  if not region.is_final {
    closer = region.with_final_bound(@surveyor.settled.size + coloring.color_count(@graph))
    if closer.bound < needed { return }
    if @regions.peek() is some(next) and is_more_promising(next, closer) { return @accept(closer) }
  }

  @walker.start(@graph, task.favorites + @surveyor.settled)
}
