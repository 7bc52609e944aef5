// Bron-Kerbosch with pivots. It has a stack of its own, so it can pause after any step.
import ./archive { Trail }
import ./bit_set { Block, empty_block }
import ./budget { Budget }
import ./catalog { Position }
import ./coloring
import ./graph { Graph, Widths }
import ./ranking { Ranking }

// A vertex that's still to be tried in the partial community at some depth, which is the first
// `member_count` of the trail.
type Branch { vertex: u32, depth: u32, member_count: u32 }

pub type Walker {
  trail: Trail = Trail.new(),
  // The deepest are last.
  branches: List<Branch> = [],
  // Two sets for each depth, of vertices that get along with every member. Candidates may still be
  // added, and the excluded ones' communities are found elsewhere.
  candidates: List<Block> = [],
  excluded: List<Block> = [],
  is_at_root: Bool = false,
}

pub fn Walker.new() -> Walker { Walker {} }

// Begins a search of the graph, for communities that start with `members`.
pub fn Walker.start(edit self, graph: Graph, members: [Position]) {
  @trail.truncate(0)
  for member in members { @trail.push(member) }

  Widths { narrow, wide } = graph.widths
  @candidates.grow_to(narrow, empty_block)
  @excluded.grow_to(wide, empty_block)
  bit_set.fill_below(edit @candidates[..narrow], graph.candidates.size)
  bit_set.fill_below(edit @excluded[..wide], graph.size)
  bit_set.remove_all(edit @excluded[..narrow], @candidates[..narrow])
  @is_at_root = true
}

pub fn Walker.is_done(self) -> Bool { @branches.is_empty() and not @is_at_root }

pub fn Walker.can_share(self) -> Bool { @branches.size >= 2 }

// Hands over half of its shallowest branches, which are likely to be the largest. It carries on as
// if it had already been through them.
pub fn Walker.share(edit self, graph: Graph) -> Walker {
  require @can_share()

  Branch { depth, member_count, .. } = @branches[0]
  edit candidates = @candidates.chunk(depth, graph.widths.narrow)
  edit excluded = @excluded.chunk(depth, graph.widths.wide)
  var other = Walker { candidates: copy candidates[..], excluded: copy excluded[..] }
  for member in @trail.members[..member_count] { other.trail.push(member) }

  var kept = List<Branch>()
  for at, branch in @branches {
    if branch.depth == depth and at % 2 == 0 {
      other.branches.push(Branch { ..branch, depth: 0 })
      bit_set.flip(edit candidates, branch.vertex)
      bit_set.flip(edit excluded, branch.vertex)
    } else {
      kept.push(branch)
    }
  }

  @branches = kept
  other
}

// Offers the communities that it meets to the ranking. A step looks at one partial community.
pub simd fn Walker.walk(edit self, graph: Graph, edit budget: Budget, edit ranking: Ranking) {
  // The usual widths each get a copy of the code, which has no loops over blocks.
  widths = graph.widths
  if widths.wide == 1 {
    var sets = [empty_block; 4]
    @walk_with(edit sets, graph, Widths { narrow: 1, wide: 1 }, edit budget, edit ranking)
  } else if widths.narrow == 1 and widths.wide == 2 {
    var sets = [empty_block; 5]
    @walk_with(edit sets, graph, Widths { narrow: 1, wide: 2 }, edit budget, edit ranking)
  } else {
    var sets = List.filled(3 * widths.narrow + widths.wide, empty_block)
    @walk_with(edit sets, graph, widths, edit budget, edit ranking)
  }
}

// `sets` is room for the four sets that a step works on.
inline fn Walker.walk_with(
  edit self,
  edit sets: [Block],
  graph: Graph,
  widths: Widths,
  edit budget: Budget,
  edit ranking: Ranking,
) {
  narrow = widths.narrow
  while not budget.is_spent() and not @is_done() {
    scanned = sets.edit_split(2 * narrow, (edit spare, edit node) => {
      @step(
        edit node[..narrow],
        edit node[narrow..],
        edit spare[..narrow],
        edit spare[narrow..],
        graph,
        edit ranking,
      )
    })

    budget.take_step(effort: (32 + 12 * scanned) * narrow)
  }
}

// Returns how many candidates it looked at.
inline fn Walker.step(
  edit self,
  edit candidates: [Block],
  edit excluded: [Block],
  edit choices: [Block],
  edit scratch: [Block],
  graph: Graph,
  edit ranking: Ranking,
) -> Size {
  widths = widths_of(candidates, excluded)
  depth = @enter_next(edit candidates, edit excluded, graph)
  count = bit_set.count(candidates)
  if @trail.members.size + count < ranking.min_size() { return 0 }

  var pivot = @absorb(edit candidates, edit excluded, count, graph, edit scratch)
  if pivot.branch_count == no_pivot {
    if bit_set.is_empty(excluded) { ranking.offer(edit @trail) }
    return count
  }

  pivot.improve(excluded, candidates, graph)
  if pivot.branch_count == 0 { return count }

  // There are two sets that every large enough community has a member of, and either will do. One
  // is what's left uncolored by one color fewer than it needs. The other is the candidates that
  // aren't the pivot's neighbors, since the pivot could join a community of its neighbors.
  colors = ranking.min_size() - @trail.members.size - 1
  bit_set.set_to(edit choices, candidates)
  if colors > 0 {
    _ = coloring.paint(edit choices, colors, graph, widths, edit scratch)
  }

  if colors <= 0 or bit_set.count(choices) >= pivot.branch_count {
    bit_set.set_to(edit choices, candidates)
    bit_set.remove_all(edit choices, graph.candidate_neighbors(pivot.vertex, widths))
  }

  @push_branches(depth, candidates, excluded, choices)
  count
}

inline fn widths_of(candidates: [Block], excluded: [Block]) -> Widths {
  Widths { narrow: candidates.size, wide: excluded.size }
}

// Moves to the next partial community, narrows its parent's sets into these, and returns its depth.
inline fn Walker.enter_next(
  edit self,
  edit candidates: [Block],
  edit excluded: [Block],
  graph: Graph,
) -> Size {
  widths = widths_of(candidates, excluded)
  branch = @branches.pop() else {
    @is_at_root = false
    bit_set.set_to(edit candidates, @candidates[..widths.narrow])
    bit_set.set_to(edit excluded, @excluded[..widths.wide])
    return 0
  }

  edit parent_candidates = @candidates.chunk(branch.depth, widths.narrow)
  edit parent_excluded = @excluded.chunk(branch.depth, widths.wide)
  bit_set.set_to(edit candidates, parent_candidates)
  bit_set.set_to(edit excluded, parent_excluded)
  keep_neighbors(edit candidates, edit excluded, graph.neighbors(branch.vertex, widths))
  bit_set.flip(edit parent_candidates, branch.vertex)
  bit_set.flip(edit parent_excluded, branch.vertex)

  @trail.truncate(branch.member_count)
  @trail.push(graph.candidates[branch.vertex])
  branch.depth + 1
}

inline fn keep_neighbors(edit candidates: [Block], edit excluded: [Block], neighbors: [Block]) {
  bit_set.keep_only(edit candidates, neighbors[..candidates.size])
  bit_set.keep_only(edit excluded, neighbors)
}

// A candidate that gets along with all the others is in every community from here on, so this adds
// those at once. It returns the best pivot among the rest.
inline fn Walker.absorb(
  edit self,
  edit candidates: [Block],
  edit excluded: [Block],
  count: Size,
  graph: Graph,
  edit scratch: [Block],
) -> Pivot {
  var pivot = Pivot { vertex: 0, branch_count: no_pivot }
  bit_set.set_to(edit scratch, candidates)
  for vertex in bit_set.members(scratch) {
    neighbors = graph.neighbors(vertex, widths_of(candidates, excluded))
    branch_count = count - bit_set.overlap(scratch, neighbors[..scratch.size])
    if branch_count == 1 {
      @trail.push(graph.candidates[vertex])
      keep_neighbors(edit candidates, edit excluded, neighbors)
    } else {
      pivot.consider(vertex, branch_count)
    }
  }

  pivot
}

inline fn Walker.push_branches(
  edit self,
  depth: Size,
  candidates: [Block],
  excluded: [Block],
  choices: [Block],
) {
  keep_at(edit @candidates, depth, candidates)
  keep_at(edit @excluded, depth, excluded)
  member_count = u32(@trail.members.size)
  for vertex in bit_set.members(choices) {
    @branches.push(Branch { vertex: u32(vertex), depth: u32(depth), member_count })
  }
}

inline fn keep_at(edit stack: List<Block>, depth: Size, set: [Block]) {
  if stack.size < (depth + 1) * set.size { stack.grow_to((depth + 1) * set.size, empty_block) }
  bit_set.set_to(edit stack.chunk(depth, set.size), set)
}

// `branch_count` is how many candidates aren't the vertex's neighbors.
type Pivot { vertex: Size, branch_count: Int }

const no_pivot = Int.max_value()

inline fn Pivot.consider(edit self, vertex: Size, branch_count: Int) {
  @vertex = if branch_count < @branch_count { vertex } else { @vertex }
  @branch_count = min(@branch_count, branch_count)
}

inline fn Pivot.improve(edit self, excluded: [Block], candidates: [Block], graph: Graph) {
  count = bit_set.count(candidates)
  for vertex in bit_set.members(excluded) {
    neighbors = graph.candidate_neighbors(vertex, widths_of(candidates, excluded))
    @consider(vertex, count - bit_set.overlap(candidates, neighbors))
    if @branch_count <= 0 { break }
  }
}
