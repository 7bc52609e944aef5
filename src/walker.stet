// Bron-Kerbosch with pivots. It has a stack of its own, so it can pause after any step.
import ./archive { Trail }
import ./bit_set { Block, empty_block }
import ./catalog { Position }
import ./coloring
import ./graph { Graph }
import ./ranking { Ranking }

// A vertex that's still to be tried in the partial community at some depth, which is the first
// `member_count` of the trail.
type Branch { vertex: u32, depth: u32, member_count: u32 }

pub type Walker {
  trail: Trail = Trail.new(),
  // The deepest are last.
  branches: List<Branch> = [],
  // Two sets for each depth, of vertices that get along with every member. Candidates may still be
  // added, and the excluded ones' communities are found elsewhere.
  candidates: List<Block> = [],
  excluded: List<Block> = [],
  is_at_root: Bool = false,
}

pub fn Walker.new() -> Walker { Walker {} }

// Begins a search of the graph, for communities that start with `members`.
pub fn Walker.start(edit self, graph: Graph, members: [Position]) {
  @trail.truncate(0)
  for member in members { @trail.push(member) }

  @candidates.grow_to(graph.width, empty_block)
  @excluded.grow_to(graph.width, empty_block)
  bit_set.fill_below(edit @candidates[..graph.width], graph.candidates.size)
  bit_set.fill_below(edit @excluded[..graph.width], graph.size)
  bit_set.remove_all(edit @excluded[..graph.width], @candidates[..graph.width])
  @is_at_root = true
}

pub fn Walker.is_done(self) -> Bool { @branches.is_empty() and not @is_at_root }

// Offers the communities that it meets to the ranking, and returns how many steps it took. A step
// looks at one partial community.
pub simd fn Walker.walk(edit self, graph: Graph, max_steps: Int, edit ranking: Ranking) -> Int {
  // The usual widths each get a copy of the code, which has no loops over blocks.
  match graph.width {
    1 => {
      var sets = [empty_block; 4]
      @walk_with(edit sets, graph, max_steps, edit ranking)
    }
    2 => {
      var sets = [empty_block; 8]
      @walk_with(edit sets, graph, max_steps, edit ranking)
    }
    else => {
      var sets = List.filled(4 * graph.width, empty_block)
      @walk_with(edit sets, graph, max_steps, edit ranking)
    }
  }
}

// `sets` is room for the four sets that a step works on.
inline fn Walker.walk_with(
  edit self,
  edit sets: [Block],
  graph: Graph,
  max_steps: Int,
  edit ranking: Ranking,
) -> Int {
  width = sets.size / 4
  var steps = 0
  while steps < max_steps and not @is_done() {
    steps += 1
    sets.edit_split(2 * width, (edit node, edit spare) => {
      @step(
        edit node[..width],
        edit node[width..],
        edit spare[..width],
        edit spare[width..],
        graph,
        edit ranking,
      )
    })
  }

  steps
}

inline fn Walker.step(
  edit self,
  edit candidates: [Block],
  edit excluded: [Block],
  edit choices: [Block],
  edit scratch: [Block],
  graph: Graph,
  edit ranking: Ranking,
) {
  depth = @enter_next(edit candidates, edit excluded, graph)
  count = bit_set.count(candidates)
  if @trail.members.size + count < ranking.min_size() { return }

  var pivot = @absorb(edit candidates, edit excluded, count, graph, edit scratch)
  if pivot.branch_count == no_pivot {
    if bit_set.is_empty(excluded) { ranking.offer(edit @trail) }
    return
  }

  pivot.improve(excluded, candidates, graph)
  if pivot.branch_count == 0 { return }

  // There are two sets that every large enough community has a member of, and either will do. One
  // is what's left uncolored by one color fewer than it needs. The other is the candidates that
  // aren't the pivot's neighbors, since the pivot could join a community of its neighbors.
  colors = ranking.min_size() - @trail.members.size - 1
  bit_set.set_to(edit choices, candidates)
  if colors > 0 {
    _ = coloring.paint(edit choices, colors, graph, edit scratch)
  }

  if colors <= 0 or bit_set.count(choices) >= pivot.branch_count {
    bit_set.set_to(edit choices, candidates)
    bit_set.remove_all(edit choices, graph.neighbors(pivot.vertex, candidates.size))
  }

  @push_branches(depth, candidates, excluded, choices)
}

// Moves to the next partial community, narrows its parent's sets into these, and returns its depth.
inline fn Walker.enter_next(
  edit self,
  edit candidates: [Block],
  edit excluded: [Block],
  graph: Graph,
) -> Size {
  width = candidates.size
  branch = @branches.pop() else {
    @is_at_root = false
    bit_set.set_to(edit candidates, @candidates[..width])
    bit_set.set_to(edit excluded, @excluded[..width])
    return 0
  }

  edit parent_candidates = @candidates.chunk(branch.depth, width)
  edit parent_excluded = @excluded.chunk(branch.depth, width)
  bit_set.set_to(edit candidates, parent_candidates)
  bit_set.set_to(edit excluded, parent_excluded)
  bit_set.keep_only(edit candidates, graph.neighbors(branch.vertex, width))
  bit_set.keep_only(edit excluded, graph.neighbors(branch.vertex, width))
  bit_set.flip(edit parent_candidates, branch.vertex)
  bit_set.flip(edit parent_excluded, branch.vertex)

  @trail.truncate(branch.member_count)
  @trail.push(graph.candidates[branch.vertex])
  branch.depth + 1
}

// A candidate that gets along with all the others is in every community from here on, so this adds
// those at once. It returns the best pivot among the rest.
inline fn Walker.absorb(
  edit self,
  edit candidates: [Block],
  edit excluded: [Block],
  count: Size,
  graph: Graph,
  edit scratch: [Block],
) -> Pivot {
  var pivot = Pivot { vertex: 0, branch_count: no_pivot }
  bit_set.set_to(edit scratch, candidates)
  bit_set.visit_all(scratch, vertex => {
    neighbors = graph.neighbors(vertex, scratch.size)
    branch_count = count - bit_set.overlap(scratch, neighbors)
    if branch_count == 1 {
      @trail.push(graph.candidates[vertex])
      bit_set.keep_only(edit candidates, neighbors)
      bit_set.keep_only(edit excluded, neighbors)
    } else {
      pivot.consider(vertex, branch_count)
    }
  })

  pivot
}

inline fn Walker.push_branches(
  edit self,
  depth: Size,
  candidates: [Block],
  excluded: [Block],
  choices: [Block],
) {
  width = candidates.size
  if @candidates.size < (depth + 1) * width {
    @candidates.grow_to((depth + 1) * width, empty_block)
    @excluded.grow_to((depth + 1) * width, empty_block)
  }

  bit_set.set_to(edit @candidates.chunk(depth, width), candidates)
  bit_set.set_to(edit @excluded.chunk(depth, width), excluded)
  member_count = u32(@trail.members.size)
  bit_set.visit_all(choices, vertex => {
    @branches.push(Branch { vertex: u32(vertex), depth: u32(depth), member_count })
  })
}

// `branch_count` is how many candidates aren't the vertex's neighbors.
type Pivot { vertex: Size, branch_count: Int }

const no_pivot = Int.max_value()

inline fn Pivot.consider(edit self, vertex: Size, branch_count: Int) {
  @vertex = if branch_count < @branch_count { vertex } else { @vertex }
  @branch_count = min(@branch_count, branch_count)
}

inline fn Pivot.improve(edit self, excluded: [Block], candidates: [Block], graph: Graph) {
  count = bit_set.count(candidates)
  bit_set.visit_while(excluded, vertex => {
    @consider(vertex, count - bit_set.overlap(candidates, graph.neighbors(vertex, candidates.size)))
    @branch_count > 0
  })
}
