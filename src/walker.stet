// Bron-Kerbosch with pivots. It has a stack of its own, so it can pause after any step.
import ./archive { Trail }
import ./bit_set { BitSet }
import ./catalog { Position }
import ./coloring { Coloring }
import ./graph { Graph }
import ./ranking { Ranking }

// What's left to try for one partial community.
type Frame {
  // The vertices that get along with every member, and may still be added.
  candidates: BitSet,
  // Those that get along with every member, but whose communities another branch finds.
  excluded: BitSet,
  // The candidates that are still to be tried. Each large enough community has one of them.
  branches: BitSet,
}

pub type Walker {
  // The frames from `depth` on aren't in use, and are kept so that a step needn't allocate.
  frames: List<Frame>,
  depth: Size,
  // The deepest frame's partial community. Each frame but the first added one of its species.
  trail: Trail,
  coloring: Coloring,
}

fn Frame.new(graph: Graph) -> Frame {
  empty = BitSet.new(graph.size())
  Frame { candidates: empty, excluded: empty, branches: empty }
}

// Returns a walker that has the whole graph to search, and starts each community with `favorites`.
pub fn Walker.at_root(graph: Graph, favorites: [Size]) -> Walker {
  all = BitSet.of(graph.size(), _ => true)
  root = Frame { ..Frame.new(graph), candidates: all, branches: all }
  var walker = Walker {
    frames: [root],
    depth: 1,
    trail: Trail.new(),
    coloring: Coloring.new(graph),
  }

  for favorite in favorites { walker.trail.push(Position(favorite)) }
  walker.leave_finished_frames()
  walker
}

pub fn Walker.is_done(self) -> Bool { @depth == 0 }

// Offers the communities that it meets to the ranking, and returns how many steps it took. A step
// tries adding one species to a partial community.
pub simd fn Walker.walk(edit self, graph: Graph, max_steps: Int, edit ranking: Ranking) -> Int {
  var steps = 0
  while steps < max_steps and not @is_done() {
    steps += 1
    if @frames.size == @depth { @frames.push(Frame.new(graph)) }

    vertex = branch(edit @frames[@depth - 1], edit @frames[@depth], graph)
    edit frame = @frames[@depth]

    @trail.push(Position(graph.species[vertex]))
    if not frame.candidates.is_empty() {
      frame.choose_branches(graph, ranking.min_size() - @trail.members.size, edit @coloring)
    } else if frame.excluded.is_empty() {
      ranking.offer(edit @trail)
    }

    @depth += 1
    @leave_finished_frames()
  }

  steps
}

inline fn Walker.leave_finished_frames(edit self) {
  while @depth > 0 and @frames[@depth - 1].branches.is_empty() {
    @depth -= 1
    if @depth > 0 { @trail.truncate(@trail.members.size - 1) }
  }
}

// Takes the parent's next branch, narrows its sets into the child's, and returns the new member.
inline fn branch(edit parent: Frame, edit child: Frame, graph: Graph) -> Size {
  vertex = parent.branches.last() else panic("the deepest frame always has a branch")
  child.candidates.set_to_intersection(parent.candidates, graph.neighbors[vertex])
  child.excluded.set_to_intersection(parent.excluded, graph.neighbors[vertex])
  parent.branches.remove(vertex)
  parent.candidates.remove(vertex)
  parent.excluded.add(vertex)
  vertex
}

// Chooses few branches, or none, for a partial community that needs `needed` more members.
//
// There are two sets that every such community has a member of, and either will do. One is the
// candidates that aren't the pivot's neighbors, since the pivot could join a community of its
// neighbors. The other is what's left uncolored by `needed - 1` colors.
inline fn Frame.choose_branches(edit self, graph: Graph, needed: Int, edit coloring: Coloring) {
  if @candidates.count() < needed { return }

  coloring.paint(@candidates, needed - 1, graph)
  uncolored_count = coloring.uncolored.count()
  if uncolored_count == 0 { return }

  @branches.set_to_difference(@candidates, graph.neighbors[@pivot(graph)])
  if uncolored_count < @branches.count() { @branches.set_to(coloring.uncolored) }
}

// Returns a vertex that gets along with as many of the candidates as any does.
inline fn Frame.pivot(self, graph: Graph) -> Size {
  candidate_count = @candidates.count()
  var best = Pivot { vertex: 0, overlap: -1 }
  best.improve(@excluded, @candidates, graph, enough: candidate_count)
  best.improve(@candidates, @candidates, graph, enough: candidate_count - 1)
  best.vertex
}

type Pivot { vertex: Size, overlap: Int }

// Looks for a better pivot among `choices`, none of which can overlap more than `enough`.
inline fn Pivot.improve(edit self, choices: BitSet, candidates: BitSet, graph: Graph, enough: Int) {
  if @overlap >= enough { return }

  choices.visit_while(vertex => {
    overlap = candidates.overlap(graph.neighbors[vertex])
    if overlap > @overlap { self = Pivot { vertex, overlap } }
    overlap < enough
  })
}
