// The search for the largest communities, which goes a round at a time.
import ./archive { Trail }
import ./catalog { Position }
import ./graph { Graph }
import ./niche { Niches }
import ./ranking { Largest, Ranking, Top }
import ./walker { Walker }

const steps_per_round = 1024

pub type Search { graph: Graph, walker: Walker, ranking: Ranking, pub readonly steps: Int = 0 }

// The favorites have to be different species that all get along.
pub simd fn Search.new(catalog: Niches, favorites: [Position], top: Top) -> Search {
  var shared = niche.vacant
  for favorite in favorites { shared = shared.joined(catalog.each[favorite]) }

  // A species that clashes with a favorite can't join any community, so the graph leaves it out.
  var companions = List<Position>(), niches = Niches.new()
  for at, other in catalog.each {
    if other.fits(shared) and not favorites.has(Position(at)) {
      companions.push(Position(at))
      niches.push(other)
    }
  }

  var graph = Graph.new(), walker = Walker.new(), ranking = Ranking.new(top, catalog.each.size)
  if companions.is_empty() {
    var trail = Trail.new()
    for favorite in favorites { trail.push(favorite) }
    ranking.offer(edit trail)
  } else {
    graph.fill(
      companions,
      companions.size,
      (vertex, lane) => niches.shoals[lane].fitting(niches.each[vertex]),
    )
    walker.start(graph, favorites)
  }

  Search { graph, walker, ranking }
}

pub fn Search.is_complete(self) -> Bool { @walker.is_done() }

// Searches for a short while, and for no more than `max_steps` steps.
pub fn Search.advance(edit self, max_steps: Int) {
  @steps += @walker.walk(@graph, min(max_steps, steps_per_round), edit @ranking)
}

pub fn Search.finish(take self) -> Largest { @ranking.finish() }
