// The search for the largest communities, which goes a round at a time.
import ./graph { Graph }
import ./ranking { Community, Largest, Ranking, Top }
import ./walker { Walker }

const steps_per_round = 1024

pub type Search { graph: Graph, walker: Walker, ranking: Ranking, pub readonly steps: Int = 0 }

// `gets_along` takes two positions in the catalog, and has to ignore their order.
pub fn Search.new(
  species_count: Size,
  top: Top,
  gets_along: pure fn(Size, Size) -> Bool,
) -> Search {
  graph = Graph.of(List.filled_by(species_count, at => Size(at)), gets_along)
  walker = Walker.at_root(graph)
  Search { graph, walker, ranking: Ranking.new(top) }
}

pub fn Search.is_complete(self) -> Bool { @walker.is_done() }

pub fn Search.advance(edit self) {
  var found = List<Community>()
  @steps += @walker.walk(@graph, steps_per_round, edit found)
  for community in take found { @ranking.offer(community) }
}

pub fn Search.finish(take self) -> Largest { @ranking.finish() }
