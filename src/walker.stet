// Bron-Kerbosch with pivots. It has a stack of its own, so it can pause after any step.
part proofs/walker, proofs/sharing

import ./archive { Trail }
import ./bit_set { Block, empty_block, has, nth, room }
import ./budget { Budget, effort_to_step }
import ./catalog { Position }
import ./coloring
import ./graph { Graph, Widths }
import ./groups { Group, is_part_of, share }
import ./ranking { Ranking }

// A vertex that's still to be tried in the partial community at some depth, which is the first
// `member_count` of the trail.
type Branch { vertex: u32, depth: u32, member_count: u32 }

pub type Walker {
  trail: Trail = Trail.new(),
  // The deepest are last.
  branches: List<Branch> = [],
  // Two sets for each depth, of vertices that get along with every member. Candidates may still be
  // added, and the excluded ones' communities are found elsewhere.
  candidates: List<Block> = [],
  excluded: List<Block> = [],
  is_at_root: Bool = false,
}

pub fn Walker.new() -> Walker { Walker {} }

// Its sets are those of the partial communities on its trail.
pub spec fn Walker.is_sound(self, graph: Graph) -> Bool {
  opaque
  if @is_at_root {
    @branches.is_empty()
      and is_node(graph, @trail.members, @candidates_at(0, graph), @excluded_at(0, graph))
  } else {
    @has_open_branches(graph)
  }
}

// The group is a community of the graph that it has yet to get to.
pub spec fn Walker.owes(self, group: [Position], graph: Graph) -> Bool {
  opaque

  claim if @is_done() { not result }

  graph.is_full(group)
    and if @is_at_root {
      leads_to(graph, @trail.members, @candidates_at(0, graph), group)
    } else {
      @has_branch_to(group, graph)
    }
}

// No community that's large enough has been dropped or found twice: any that it no longer owes has
// been found once, and no other has been found.
pub spec fn is_accounted_for(
  graph: Graph,
  before: Walker,
  ranking_before: Ranking,
  after: Walker,
  ranking: Ranking,
) -> Bool {
  ranking.follows(ranking_before) and every group: Group {
    if graph.is_peaceful(group) and group.size >= ranking.min_size() {
      Int(after.owes(group, graph)) + ranking.times_found(group)
        == Int(before.owes(group, graph)) + ranking_before.times_found(group)
    }
  }
}

// Begins a search of the graph, for communities that start with `members`.
pub fn Walker.start(edit self, graph: Graph, members: [Position]) {
  proved require @is_done(), every member in members { graph.vertex_of(member) < 0 }
  claim @is_sound(graph)
  claim every group: Group { @owes(group, graph) == graph.completes(members, group) }

  @trail.truncate(0)
  for member in members { @trail.push(member) }

  Widths { narrow, wide } = graph.widths
  @candidates.grow_to(narrow, empty_block)
  @excluded.grow_to(wide, empty_block)
  bit_set.fill_below(edit @candidates[..narrow], graph.candidates.size)
  bit_set.fill_below(edit @excluded[..wide], graph.size)
  bit_set.remove_all(edit @excluded[..narrow], @candidates[..narrow])
  @is_at_root = true
  prove @candidates_at(0, graph) == @candidates[..narrow]
    and @excluded_at(0, graph) == @excluded[..wide]
  proof bit_set.front_has_the_same(@excluded[..wide], narrow)
  proof root_owes_all(self, graph)
}

pub fn Walker.is_done(self) -> Bool { @branches.is_empty() and not @is_at_root }

pub fn Walker.can_share(self) -> Bool { @branches.size >= 2 }

// Hands over half of its shallowest branches, which are likely to be the largest. It carries on as
// if it had already been through them.
pub fn Walker.share(edit self, graph: Graph) -> Walker {
  require @can_share()
  proved require graph.is_sound(), @is_sound(graph)
  claim @is_sound(graph) and result.is_sound(graph)
  claim every group: Group {
    Int(@owes(group, graph)) + Int(result.owes(group, graph)) == Int((old self).owes(group, graph))
  }

  Branch { depth, member_count, .. } = @branches[0]
  Widths { narrow, wide } = graph.widths
  var other = Walker {
    candidates: copy @candidates.chunk(depth, narrow),
    excluded: copy @excluded.chunk(depth, wide),
  }

  for member in @trail.members[..member_count] { other.trail.push(member) }

  var kept = List<Branch>()
  for at, branch in @branches {
    invariant is_parted(at, old self, kept, other.branches, @candidates, @excluded, graph)

    spec (was_kept, was_given, candidates, excluded) =
      (kept, other.branches, @candidates, @excluded)
    if branch.depth == depth and at % 2 == 0 {
      other.branches.push(Branch { ..branch, depth: 0 })
      bit_set.flip_in(edit @candidates, depth, narrow, branch.vertex)
      bit_set.flip_in(edit @excluded, depth, wide, branch.vertex)
      proof branch_is_given(
        at,
        old self,
        kept,
        was_given,
        candidates,
        excluded,
        @candidates,
        @excluded,
        graph,
      )
    } else {
      kept.push(branch)
      proof branch_is_kept(at, old self, was_kept, was_given, candidates, excluded, graph)
    }
  }

  @branches = kept
  proof sharing_parts_the_walk(old self, self, other, graph)
  other
}

// Offers the communities that it meets to the ranking. A step looks at one partial community.
pub simd fn Walker.walk(edit self, graph: Graph, edit budget: Budget, edit ranking: Ranking) {
  proved require graph.is_sound(), @is_sound(graph)
  claim @is_sound(graph) and is_accounted_for(graph, old self, old ranking, self, ranking)

  // The usual widths each get a copy of the code, which has no loops over blocks.
  widths = graph.widths
  if widths.wide == 1 {
    var sets = [empty_block; 4]
    @walk_with(edit sets, graph, Widths { narrow: 1, wide: 1 }, edit budget, edit ranking)
  } else if widths.narrow == 1 and widths.wide == 2 {
    var sets = [empty_block; 5]
    @walk_with(edit sets, graph, Widths { narrow: 1, wide: 2 }, edit budget, edit ranking)
  } else {
    var sets = List.filled(3 * widths.narrow + widths.wide, empty_block)
    @walk_with(edit sets, graph, widths, edit budget, edit ranking)
  }
}

// `sets` is room for the four sets that a step works on. Its choices, its scratch set and its
// candidates are narrow, and come first. The rest is for the excluded vertices, which is wide.
inline fn Walker.walk_with(
  edit self,
  edit sets: [Block],
  graph: Graph,
  widths: Widths,
  edit budget: Budget,
  edit ranking: Ranking,
) {
  proved require widths == graph.widths, sets.size == 3 * widths.narrow + widths.wide
  proved require graph.is_sound(), @is_sound(graph)
  claim @is_sound(graph) and is_accounted_for(graph, old self, old ranking, self, ranking)

  narrow = widths.narrow
  while not budget.is_spent() and not @is_done() {
    scanned = sets.edit_split(2 * narrow, (edit spare, edit node) => {
      @step(
        edit node[..narrow],
        edit node[narrow..],
        edit spare[..narrow],
        edit spare[narrow..],
        graph,
        edit ranking,
      )
    })

    budget.take_step(effort: effort_to_step(narrow, scanned))
  }
}

// Returns how many candidates it looked at.
inline fn Walker.step(
  edit self,
  edit candidates: [Block],
  edit excluded: [Block],
  edit choices: [Block],
  edit scratch: [Block],
  graph: Graph,
  edit ranking: Ranking,
) -> Size {
  proved require widths_of(candidates, excluded) == graph.widths, not @is_done()
  proved require graph.is_sound(), @is_sound(graph)
  claim @is_sound(graph) and is_accounted_for(graph, old self, old ranking, self, ranking)

  widths = widths_of(candidates, excluded)
  depth = @enter_next(edit candidates, edit excluded, graph)
  count = bit_set.count(candidates)
  proof rest_is_sound(self, depth, graph)
  proof node_is_bounded(graph, @trail.members, candidates)
  if @trail.members.size + count < ranking.min_size() { return 0 }

  spec entered = self
  var pivot = absorb(edit @trail, edit candidates, edit excluded, count, graph, edit scratch)
  proof branches_stay_as_trail_grows(entered, self, depth, graph)
  prove every group: Group {
    if graph.is_peaceful(group) {
      Int((old self).owes(group, graph))
        == Int(@owes(group, graph))
          + Int(graph.is_full(group) and leads_to(graph, @trail.members, candidates, group))
    }
  }

  if pivot.branch_count == no_pivot {
    spec absorbed = self
    proof leaf_is_its_community(graph, @trail.members, candidates, excluded)
    if bit_set.is_empty(excluded) { ranking.offer(edit @trail) }
    proof branches_stay_as_trail_grows(absorbed, self, depth, graph)
    proof rest_is_sound(self, depth, graph)
    return count
  }

  pivot.improve(excluded, candidates, graph)
  proof pivot_is_avoided(graph, @trail.members, candidates, excluded, pivot.vertex)
  if pivot.branch_count == 0 { return count }

  // There are two sets that every large enough community has a member of, and either will do. One
  // is what's left uncolored by one color fewer than it needs. The other is the candidates that
  // aren't the pivot's neighbors, since the pivot could join a community of its neighbors.
  colors = ranking.min_size() - @trail.members.size - 1
  bit_set.set_to(edit choices, candidates)
  if colors > 0 {
    _ = coloring.paint(edit choices, colors, graph, widths, edit scratch)
  }

  if colors <= 0 or bit_set.count(choices) >= pivot.branch_count {
    bit_set.set_to(edit choices, candidates)
    bit_set.remove_all(edit choices, graph.candidate_neighbors(pivot.vertex, widths))
  }

  proof node_is_bounded(graph, @trail.members, candidates)

  // Whichever set it chose, no community that's wanted avoids it.
  prove every group: Group {
    if graph.is_peaceful(group)
        and graph.is_full(group)
        and group.size >= ranking.min_size()
        and leads_to(graph, @trail.members, candidates, group) {
      share(group, graph.candidates, choices) > 0
    }
  }

  spec branching = self
  @push_branches(depth, candidates, excluded, choices)
  proof branches_cover_the_choices(branching, self, depth, candidates, excluded, choices, graph)
  count
}

inline fn widths_of(candidates: [Block], excluded: [Block]) -> Widths {
  Widths { narrow: candidates.size, wide: excluded.size }
}

// Moves to the next partial community, narrows its parent's sets into these, and returns its depth.
inline fn Walker.enter_next(
  edit self,
  edit candidates: [Block],
  edit excluded: [Block],
  graph: Graph,
) -> Size {
  proved require widths_of(candidates, excluded) == graph.widths, not @is_done()
  proved require graph.is_sound(), @is_sound(graph)
  claim @is_inside(result, graph) and is_node(graph, @trail.members, candidates, excluded)
  claim is_entered(old self, self, candidates, graph)

  widths = widths_of(candidates, excluded)
  branch = @branches.pop() else {
    @is_at_root = false
    bit_set.set_to(edit candidates, @candidates[..widths.narrow])
    bit_set.set_to(edit excluded, @excluded[..widths.wide])
    prove candidates == @candidates_at(0, graph) and excluded == @excluded_at(0, graph)
    return 0
  }

  proof last_branch_is_open(old self, graph)
  bit_set.set_to(edit candidates, @candidates.chunk(branch.depth, widths.narrow))
  bit_set.set_to(edit excluded, @excluded.chunk(branch.depth, widths.wide))
  keep_neighbors(edit candidates, edit excluded, graph, branch.vertex)
  bit_set.flip_in(edit @candidates, branch.depth, widths.narrow, branch.vertex)
  bit_set.flip_in(edit @excluded, branch.depth, widths.wide, branch.vertex)

  @trail.truncate(branch.member_count)
  @trail.push(graph.candidates[branch.vertex])
  proof branch_is_entered(old self, self, candidates, excluded, graph)
  branch.depth + 1
}

inline fn keep_neighbors(
  edit candidates: [Block],
  edit excluded: [Block],
  graph: Graph,
  vertex: Size,
) {
  proved require widths_of(candidates, excluded) == graph.widths, vertex < graph.candidates.size
  claim are_mates_in(candidates, old candidates, vertex, graph)
  claim are_mates_in(excluded, old excluded, vertex, graph)

  neighbors = graph.neighbors(vertex, widths_of(candidates, excluded))
  proof bit_set.front_has_the_same(neighbors, candidates.size)
  bit_set.keep_only(edit candidates, neighbors[..candidates.size])
  bit_set.keep_only(edit excluded, neighbors)
}

// A candidate that gets along with all the others is in every community from here on, so this adds
// those at once. It returns the best pivot among the rest.
inline fn absorb(
  edit trail: Trail,
  edit candidates: [Block],
  edit excluded: [Block],
  count: Size,
  graph: Graph,
  edit scratch: [Block],
) -> Pivot {
  proved require graph.is_sound(), is_node(graph, trail.members, candidates, excluded)
  proved require count == bit_set.size_of(candidates)
  claim is_node(graph, trail.members, candidates, excluded)
  claim is_shortcut(graph, old trail.members, old candidates, trail.members, candidates)
  claim if result.branch_count == no_pivot {
    bit_set.is_below(candidates, 0)
  } else {
    result.branch_count > 0 and has(candidates, result.vertex)
  }

  var pivot = Pivot { vertex: 0, branch_count: no_pivot }
  bit_set.set_to(edit scratch, candidates)
  for vertex in bit_set.members(scratch) {
    invariant bit_set.is_within(candidates, scratch)
    invariant every later in _rest.from..room(scratch) {
      has(candidates, later) == has(scratch, later)
    }

    invariant if pivot.branch_count == no_pivot {
      bit_set.has_gap(candidates, 0, _rest.from)
    } else {
      pivot.branch_count > 0 and pivot.vertex < _rest.from and has(candidates, pivot.vertex)
    }

    neighbors = graph.neighbors(vertex, widths_of(candidates, excluded))
    branch_count = count - bit_set.overlap(scratch, neighbors[..scratch.size])
    proof strangers_are_counted(graph, vertex, scratch, neighbors)
    if branch_count == 1 {
      spec (members, were_candidates, were_excluded) = (trail.members, candidates, excluded)
      trail.push(graph.candidates[vertex])
      keep_neighbors(edit candidates, edit excluded, graph, vertex)
      proof child_is_a_node(
        graph, members, were_candidates, were_excluded, vertex, candidates, excluded,
      )
      proof everyones_mate_is_a_shortcut(
        graph, members, were_candidates, were_excluded, vertex, candidates,
      )
    } else {
      pivot.consider(vertex, branch_count)
    }
  }

  pivot
}

inline fn Walker.push_branches(
  edit self,
  depth: Size,
  candidates: [Block],
  excluded: [Block],
  choices: [Block],
) {
  claim @trail.members == old @trail.members and @is_at_root == old @is_at_root
  claim is_kept_at(depth, candidates, old @candidates, @candidates)
  claim is_kept_at(depth, excluded, old @excluded, @excluded)
  claim are_pushed(old @branches, @branches, depth, @trail.members.size, choices, room(choices))

  keep_at(edit @candidates, depth, candidates)
  keep_at(edit @excluded, depth, excluded)
  member_count = u32(@trail.members.size)
  for vertex in bit_set.members(choices) {
    invariant are_pushed(old @branches, @branches, depth, member_count, choices, _rest.from)

    @branches.push(Branch { vertex: u32(vertex), depth: u32(depth), member_count })
  }
}

inline fn keep_at(edit stack: List<Block>, depth: Size, set: [Block]) {
  claim is_kept_at(depth, set, old stack, stack)

  if stack.size < (depth + 1) * set.size { stack.grow_to((depth + 1) * set.size, empty_block) }
  bit_set.set_to(edit stack.chunk(depth, set.size), set)
}

// `branch_count` is how many candidates aren't the vertex's neighbors.
type Pivot { vertex: Size, branch_count: Int }

const no_pivot = Int.max_value()

inline fn Pivot.consider(edit self, vertex: Size, branch_count: Int) {
  @vertex = if branch_count < @branch_count { vertex } else { @vertex }
  @branch_count = min(@branch_count, branch_count)
}

inline fn Pivot.improve(edit self, excluded: [Block], candidates: [Block], graph: Graph) {
  proved require widths_of(candidates, excluded) == graph.widths, @branch_count > 0
  proved require bit_set.is_below(candidates, graph.candidates.size),
    bit_set.is_below(excluded, graph.size)
  claim self == old self or has(excluded, @vertex)
  claim if @branch_count == 0 { is_mate_of_all(graph, @vertex, candidates) }

  count = bit_set.count(candidates)
  for vertex in bit_set.members(excluded) {
    neighbors = graph.candidate_neighbors(vertex, widths_of(candidates, excluded))
    proof bit_set.overlap_leaves_the_rest(candidates, neighbors)
    @consider(vertex, count - bit_set.overlap(candidates, neighbors))
    if @branch_count <= 0 { break }
  }
}
