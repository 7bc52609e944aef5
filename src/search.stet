// The search for the largest communities, which goes a round at a time.
import ./archive { Trail }
import ./catalog { Position }
import ./graph { Graph }
import ./ranking { Largest, Ranking, Top }
import ./walker { Walker }

const steps_per_round = 1024

pub type Search { graph: Graph, walker: Walker, ranking: Ranking, pub readonly steps: Int = 0 }

// Species are positions in the catalog. `gets_along` has to ignore the order of its two, and the
// favorites have to be different species that all get along.
pub fn Search.new(
  species_count: Size,
  favorites: [Size],
  top: Top,
  gets_along: pure fn(Size, Size) -> Bool,
) -> Search {
  // A species that clashes with a favorite can't join any community, so the graph leaves it out.
  var companions = List.filled_by(species_count, at => Size(at))
  companions.retain(
    other => favorites.all(favorite => other != favorite and gets_along(other, favorite))
  )

  var ranking = Ranking.new(top, species_count)
  if companions.is_empty() and not favorites.is_empty() {
    var trail = Trail.new()
    for favorite in favorites { trail.push(Position(favorite)) }
    ranking.offer(edit trail)
  }

  graph = Graph.of(companions, gets_along)
  walker = Walker.at_root(graph, favorites)
  Search { graph, walker, ranking }
}

pub fn Search.is_complete(self) -> Bool { @walker.is_done() }

// Searches for a short while, and for no more than `max_steps` steps.
pub fn Search.advance(edit self, max_steps: Int) {
  @steps += @walker.walk(@graph, min(max_steps, steps_per_round), edit @ranking)
}

pub fn Search.finish(take self) -> Largest { @ranking.finish() }
