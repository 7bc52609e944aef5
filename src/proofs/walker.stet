// Why a walk gets to each of its graph's communities once.
//
// A node is a partial community with its two sets. It leads to the groups that have its members,
// and otherwise only its candidates.
part of walker

spec fn is_node(graph: Graph, members: [Position], candidates: [Block], excluded: [Block]) -> Bool {
  opaque

  claim if result {
    candidates.size == graph.widths.narrow
      and excluded.size == graph.widths.wide
      and bit_set.is_below(candidates, graph.candidates.size)
      and bit_set.is_below(excluded, graph.size)
  }

  candidates.size == graph.widths.narrow
    and excluded.size == graph.widths.wide
    and bit_set.is_below(candidates, graph.candidates.size)
    and every vertex in 0..room(excluded) {
      Int(has(candidates, vertex)) + Int(has(excluded, vertex))
        == Int(graph.could_join(vertex, members))
    }
}

spec fn reaches(graph: Graph, members: [Position], candidates: [Block], member: Position) -> Bool {
  members.has(member) or has(candidates, graph.vertex_of(member))
}

spec fn leads_to(
  graph: Graph,
  members: [Position],
  candidates: [Block],
  group: [Position],
) -> Bool {
  opaque
  is_part_of(members, group)
    and every member in group { reaches(graph, members, candidates, member) }
}

spec fn are_mates_in(mates: [Block], set: [Block], vertex: Int, graph: Graph) -> Bool {
  mates.size == set.size and every other in 0..room(set) {
    has(mates, other) == (has(set, other) and graph.are_mates(vertex, other))
  }
}

spec fn is_mate_of_all(graph: Graph, vertex: Int, set: [Block]) -> Bool {
  every other in 0..room(set) {
    if has(set, other) { graph.are_mates(vertex, other) }
  }
}

proof fn vertices_are_sound(graph: Graph) {
  require graph.is_sound()
  claim every vertex, member in graph.candidates {
    graph.vertex_of(member) == vertex and not graph.are_mates(vertex, vertex)
  }
}

proof fn candidate_is_new(
  graph: Graph,
  members: [Position],
  candidates: [Block],
  excluded: [Block],
  vertex: Int,
) {
  require graph.is_sound(), is_node(graph, members, candidates, excluded), has(candidates, vertex)
  claim vertex < graph.candidates.size and graph.vertex_of(graph.candidates[vertex]) == vertex
  claim not members.has(graph.candidates[vertex]) and not has(excluded, vertex)
  claim graph.could_join(vertex, members) and not graph.are_mates(vertex, vertex)
}

proof fn child_is_a_node(
  graph: Graph,
  members: [Position],
  were_candidates: [Block],
  were_excluded: [Block],
  vertex: Int,
  candidates: [Block],
  excluded: [Block],
) {
  require graph.is_sound(),
    is_node(graph, members, were_candidates, were_excluded),
    has(were_candidates, vertex)
  require are_mates_in(candidates, were_candidates, vertex, graph),
    are_mates_in(excluded, were_excluded, vertex, graph)
  claim is_node(graph, members + [graph.candidates[vertex]], candidates, excluded)
}

// A child leads to those of its parent's groups that have its vertex.
proof fn child_leads_on(
  graph: Graph,
  members: [Position],
  were_candidates: [Block],
  were_excluded: [Block],
  vertex: Int,
  candidates: [Block],
  group: [Position],
) {
  require graph.is_sound(),
    is_node(graph, members, were_candidates, were_excluded),
    has(were_candidates, vertex)
  require are_mates_in(candidates, were_candidates, vertex, graph), graph.is_peaceful(group)
  claim leads_to(graph, members + [graph.candidates[vertex]], candidates, group)
    == (leads_to(graph, members, were_candidates, group) and group.has(graph.candidates[vertex]))

  candidate_is_new(graph, members, were_candidates, were_excluded, vertex)
}

// Each of a node's communities has a candidate that isn't the pivot's mate, or the pivot could
// join.
proof fn pivot_is_avoided(
  graph: Graph,
  members: [Position],
  candidates: [Block],
  excluded: [Block],
  pivot: Int,
) {
  require graph.is_sound(),
    is_node(graph, members, candidates, excluded),
    has(candidates, pivot) or has(excluded, pivot)
  claim every group: Group {
    if graph.is_full(group) and leads_to(graph, members, candidates, group) {
      any member in group {
        has(candidates, graph.vertex_of(member))
          and not graph.are_mates(pivot, graph.vertex_of(member))
      }
    }
  }
}

proof fn node_is_bounded(graph: Graph, members: [Position], candidates: [Block]) {
  claim every group: Group {
    if graph.is_peaceful(group) and leads_to(graph, members, candidates, group) {
      group.size <= members.size + share(group, graph.candidates, candidates)
        and share(group, graph.candidates, candidates) <= bit_set.size_of(candidates)
    }
  } by {
    groups.size_is_bounded(group, members, graph.candidates, candidates)
    groups.share_is_at_most_all(group, graph.candidates, candidates)
  }
}

proof fn leaf_is_its_community(
  graph: Graph,
  members: [Position],
  candidates: [Block],
  excluded: [Block],
) {
  require is_node(graph, members, candidates, excluded), bit_set.is_below(candidates, 0)
  claim every group: Group {
    (graph.is_full(group) and leads_to(graph, members, candidates, group))
      == (bit_set.is_below(excluded, 0) and groups.is_same(members, group))
  }
}

// The later node has the same communities as the earlier one.
spec fn is_shortcut(
  graph: Graph,
  members: [Position],
  candidates: [Block],
  later_members: [Position],
  later_candidates: [Block],
) -> Bool {
  members.is_prefix_of(later_members) and every group: Group {
    if graph.is_peaceful(group) and graph.is_full(group) {
      leads_to(graph, later_members, later_candidates, group)
        == leads_to(graph, members, candidates, group)
    }
  }
}

proof fn strangers_are_counted(graph: Graph, vertex: Int, set: [Block], neighbors: [Block]) {
  spec strangers = bit_set.size_of(set) - bit_set.size_of_both(set, neighbors[..set.size])

  require graph.is_sound(),
    has(set, vertex),
    vertex < graph.candidates.size,
    set.size <= neighbors.size
  require every other in 0..room(neighbors) {
    has(neighbors, other) == graph.are_mates(vertex, other)
  }

  claim strangers >= 1 and not graph.are_mates(vertex, vertex)
  claim if strangers == 1 {
    every other in 0..room(set) {
      if has(set, other) and other != vertex { graph.are_mates(vertex, other) }
    }
  }

  bit_set.front_has_the_same(neighbors, set.size)
  bit_set.overlap_leaves_the_rest(set, neighbors[..set.size])
}

proof fn everyones_mate_is_a_shortcut(
  graph: Graph,
  members: [Position],
  were_candidates: [Block],
  were_excluded: [Block],
  vertex: Int,
  candidates: [Block],
) {
  require graph.is_sound(),
    is_node(graph, members, were_candidates, were_excluded),
    has(were_candidates, vertex)
  require are_mates_in(candidates, were_candidates, vertex, graph)
  require every other in 0..room(were_candidates) {
    if has(were_candidates, other) and other != vertex { graph.are_mates(vertex, other) }
  }

  claim is_shortcut(
    graph,
    members,
    were_candidates,
    members + [graph.candidates[vertex]],
    candidates,
  )

  pivot_is_avoided(graph, members, were_candidates, were_excluded, vertex)
  prove every group: Group {
    if graph.is_peaceful(group) and graph.is_full(group) {
      leads_to(graph, members + [graph.candidates[vertex]], candidates, group)
        == leads_to(graph, members, were_candidates, group)
    }
  }
}

spec fn Walker.candidates_at(self, depth: Int, graph: Graph) -> [Block] {
  nth(@candidates, depth, graph.widths.narrow)
}

spec fn Walker.excluded_at(self, depth: Int, graph: Graph) -> [Block] {
  nth(@excluded, depth, graph.widths.wide)
}

// It's a candidate of its node. If the trail goes on past that node, it's by a vertex that the node
// no longer has, which is why nothing is found twice.
spec fn Branch.is_open(
  self,
  trail: [Position],
  candidates: [Block],
  excluded: [Block],
  graph: Graph,
) -> Bool {
  opaque
  @member_count <= trail.size
    and is_node(graph, trail[..@member_count], candidates, excluded)
    and has(candidates, @vertex)
    and (@member_count == trail.size
      or not reaches(graph, trail[..@member_count], candidates, trail[@member_count]))
}

spec fn Branch.goes_to(
  self,
  group: [Position],
  trail: [Position],
  candidates: [Block],
  graph: Graph,
) -> Bool {
  opaque
  @member_count <= trail.size
    and leads_to(graph, trail[..@member_count], candidates, group)
    and graph.candidates.get(@vertex) is some(member)
    and group.has(member)
}

spec fn Branch.may_precede(self, later: Branch) -> Bool {
  if @depth == later.depth {
    @member_count == later.member_count and @vertex != later.vertex
  } else {
    @depth < later.depth and @member_count < later.member_count
  }
}

spec fn are_in_order(branches: [Branch]) -> Bool {
  every j in 0..branches.size {
    every i in 0..j { branches[i].may_precede(branches[j]) }
  }
}

spec fn Walker.is_open(self, branch: Branch, graph: Graph) -> Bool {
  branch.is_open(
    @trail.members,
    @candidates_at(branch.depth, graph),
    @excluded_at(branch.depth, graph),
    graph,
  )
}

spec fn Walker.goes_to(self, group: [Position], branch: Branch, graph: Graph) -> Bool {
  branch.goes_to(group, @trail.members, @candidates_at(branch.depth, graph), graph)
}

spec fn Walker.has_open_branches(self, graph: Graph) -> Bool {
  are_in_order(@branches) and every branch in @branches { @is_open(branch, graph) }
}

spec fn Walker.has_branch_to(self, group: [Position], graph: Graph) -> Bool {
  any branch in @branches { @goes_to(group, branch, graph) }
}

// It's partway through a step, at a node that's deeper than all of its branches.
spec fn Walker.is_inside(self, depth: Int, graph: Graph) -> Bool {
  opaque
  not @is_at_root and @has_open_branches(graph) and every branch in @branches {
    branch.depth < depth and branch.member_count < @trail.members.size
  }
}

// What it owed is now owed by its branches, or by the node that it's at.
spec fn is_entered(before: Walker, after: Walker, candidates: [Block], graph: Graph) -> Bool {
  every group: Group {
    if graph.is_peaceful(group) {
      Int(before.owes(group, graph))
        == Int(after.owes(group, graph))
          + Int(graph.is_full(group) and leads_to(graph, after.trail.members, candidates, group))
    }
  }
}

proof fn rest_is_sound(walker: Walker, depth: Int, graph: Graph) {
  require walker.is_inside(depth, graph)
  claim walker.is_sound(graph)
}

// No branch leads to a group that has the whole trail.
proof fn branch_leads_elsewhere(walker: Walker, branch: Branch, group: [Position], graph: Graph) {
  spec trail = walker.trail.members

  require walker.is_open(branch, graph),
    branch.member_count < trail.size,
    group.has(trail[branch.member_count])

  claim not leads_to(
    graph,
    trail[..branch.member_count],
    walker.candidates_at(branch.depth, graph),
    group,
  )
  claim not walker.goes_to(group, branch, graph)
}

proof fn branches_stay_as_trail_grows(before: Walker, after: Walker, depth: Int, graph: Graph) {
  require before.is_inside(depth, graph), before.trail.members.is_prefix_of(after.trail.members)
  require after.branches == before.branches, after.is_at_root == before.is_at_root
  require after.candidates == before.candidates, after.excluded == before.excluded

  claim after.is_inside(depth, graph)
  claim every group: Group { after.owes(group, graph) == before.owes(group, graph) }
}

proof fn root_owes_all(walker: Walker, graph: Graph) {
  spec members = walker.trail.members
  spec candidates = walker.candidates_at(0, graph)
  spec excluded = walker.excluded_at(0, graph)

  require walker.is_at_root,
    walker.branches.is_empty(),
    every member in members { graph.vertex_of(member) < 0 }
  require candidates.size == graph.widths.narrow, excluded.size == graph.widths.wide
  require every vertex in 0..room(candidates) {
    has(candidates, vertex) == (vertex < graph.candidates.size)
  }

  require every vertex in 0..room(excluded) {
    has(excluded, vertex) == (graph.candidates.size <= vertex < graph.size)
  }

  claim walker.is_sound(graph)

  claim every group: Group { walker.owes(group, graph) == graph.completes(members, group) }
}

proof fn last_branch_is_open(walker: Walker, graph: Graph) {
  require graph.is_sound(), walker.is_sound(graph), walker.branches.size > 0

  spec last = walker.branches[walker.branches.size - 1]
  claim not walker.is_at_root and walker.has_open_branches(graph)
  claim last.vertex < graph.candidates.size and last.member_count <= walker.trail.members.size
}

// One of a stack's sets has had a number flipped.
spec fn is_flipped(before: [Block], after: [Block], depth: Int, width: Int, vertex: Int) -> Bool {
  nth(after, depth, width).size == width
    and (every other in 0..width * bit_set.block_bits {
      has(nth(after, depth, width), other)
        == (has(nth(before, depth, width), other) != (other == vertex))
    })
    and every other in 0..1 << 56 {
      other == depth or nth(after, other, width) == nth(before, other, width)
    }
}

// Moving some candidates to the excluded leaves a node that leads to the groups without them.
proof fn node_sheds_candidates(
  graph: Graph,
  members: [Position],
  were_candidates: [Block],
  were_excluded: [Block],
  candidates: [Block],
  excluded: [Block],
) {
  require graph.is_sound(), is_node(graph, members, were_candidates, were_excluded)
  require candidates.size == were_candidates.size,
    excluded.size == were_excluded.size,
    bit_set.is_within(candidates, were_candidates)
  require every vertex in 0..room(excluded) {
    has(excluded, vertex)
      == (has(were_excluded, vertex)
        or has(were_candidates, vertex) and not has(candidates, vertex))
  }

  claim is_node(graph, members, candidates, excluded)

  claim every group: Group {
    leads_to(graph, members, candidates, group)
      == (leads_to(graph, members, were_candidates, group) and every member in group {
        has(candidates, graph.vertex_of(member)) == has(were_candidates, graph.vertex_of(member))
      })
  }
}

// The last branch has been taken off the stack, and its vertex put on the trail.
spec fn has_taken_last(before: Walker, after: Walker, graph: Graph) -> Bool {
  last = before.branches.last() else return false
  graph.is_sound()
    and not before.is_at_root
    and not after.is_at_root
    and before.has_open_branches(graph)
    and last.vertex < graph.candidates.size
    and last.member_count <= before.trail.members.size
    and after.branches == before.branches[..before.branches.size - 1]
    and after.trail.members
      == before.trail.members[..last.member_count] + [graph.candidates[last.vertex]]
    and is_flipped(
      before.candidates, after.candidates, last.depth, graph.widths.narrow, last.vertex,
    )
    and is_flipped(before.excluded, after.excluded, last.depth, graph.widths.wide, last.vertex)
}

proof fn other_branch_stays_open(before: Walker, after: Walker, at: Int, graph: Graph) {
  require has_taken_last(before, after, graph), 0 <= at < after.branches.size

  spec branch = before.branches[at]
  spec last = before.branches[before.branches.size - 1]

  claim after.is_open(branch, graph)
  claim every group: Group {
    after.goes_to(group, branch, graph)
      == (before.goes_to(group, branch, graph)
        and not (branch.depth == last.depth and group.has(graph.candidates[last.vertex])))
  }

  (trail, later_trail) = (before.trail.members, after.trail.members)
  (were_candidates, were_excluded) =
    (before.candidates_at(branch.depth, graph), before.excluded_at(branch.depth, graph))
  (candidates, excluded) =
    (after.candidates_at(branch.depth, graph), after.excluded_at(branch.depth, graph))
  prove branch.may_precede(last) and before.is_open(branch, graph) and before.is_open(last, graph)
  if branch.depth < last.depth {} else {
    members = trail[..last.member_count]
    candidate_is_new(graph, members, were_candidates, were_excluded, last.vertex)
    node_sheds_candidates(graph, members, were_candidates, were_excluded, candidates, excluded)
  }
}

proof fn branch_is_entered(
  before: Walker,
  after: Walker,
  candidates: [Block],
  excluded: [Block],
  graph: Graph,
) {
  spec last = before.branches[before.branches.size - 1]

  require has_taken_last(before, after, graph)
  require are_mates_in(candidates, before.candidates_at(last.depth, graph), last.vertex, graph)
  require are_mates_in(excluded, before.excluded_at(last.depth, graph), last.vertex, graph)

  claim after.is_inside(last.depth + 1, graph)
    and is_node(graph, after.trail.members, candidates, excluded)
  claim is_entered(before, after, candidates, graph)

  members = before.trail.members[..last.member_count]
  (were_candidates, were_excluded) =
    (before.candidates_at(last.depth, graph), before.excluded_at(last.depth, graph))
  child_is_a_node(graph, members, were_candidates, were_excluded, last.vertex, candidates, excluded)
  prove every at, branch in after.branches {
    after.is_open(branch, graph) and branch.may_precede(last)
  } by {
    other_branch_stays_open(before, after, at, graph)
  }

  prove every group: Group {
    if graph.is_peaceful(group) {
      Int(before.owes(group, graph))
        == Int(after.owes(group, graph))
          + Int(graph.is_full(group) and leads_to(graph, after.trail.members, candidates, group))
    }
  } by {
    child_leads_on(graph, members, were_candidates, were_excluded, last.vertex, candidates, group)
    last_branch_takes_its_own(before, after, group, graph)
  }
}

proof fn last_branch_takes_its_own(before: Walker, after: Walker, group: Group, graph: Graph) {
  spec last = before.branches[before.branches.size - 1]

  require has_taken_last(before, after, graph)

  claim Int(before.has_branch_to(group, graph))
    == Int(after.has_branch_to(group, graph)) + Int(before.goes_to(group, last, graph))

  prove every at, branch in after.branches {
    after.goes_to(group, branch, graph)
      == (before.goes_to(group, branch, graph) and not before.goes_to(group, last, graph))
  } by {
    other_branch_stays_open(before, after, at, graph)
    prove branch == before.branches[at] and branch.may_precede(last)
    if branch.depth == last.depth {} else {
      if before.goes_to(group, last, graph) { branch_leads_elsewhere(before, branch, group, graph) }
    }
  }
}

spec fn is_kept_at(depth: Int, set: [Block], before: [Block], after: [Block]) -> Bool {
  nth(after, depth, set.size) == set and every other in 0..depth {
    nth(before, other, set.size).is_empty()
      or nth(after, other, set.size) == nth(before, other, set.size)
  }
}

// A branch has been pushed for each choice below `end`.
spec fn are_pushed(
  before: [Branch],
  after: [Branch],
  depth: Int,
  member_count: Int,
  choices: [Block],
  end: Int,
) -> Bool {
  before.is_prefix_of(after)
    and (every j in before.size..after.size {
      after[j].depth == depth
        and after[j].member_count == member_count
        and after[j].vertex < end
        and has(choices, after[j].vertex)
        and every i in before.size..j { after[i].vertex < after[j].vertex }
    })
    and every vertex in 0..end {
      if has(choices, vertex) {
        any at in before.size..after.size { after[at].vertex == vertex }
      }
    }
}

proof fn branches_cover_the_choices(
  before: Walker,
  after: Walker,
  depth: Int,
  candidates: [Block],
  excluded: [Block],
  choices: [Block],
  graph: Graph,
) {
  spec trail = before.trail.members

  require graph.is_sound(),
    before.is_inside(depth, graph),
    is_node(graph, trail, candidates, excluded)
  require after.trail.members == trail,
    after.is_at_root == before.is_at_root,
    bit_set.is_within(choices, candidates)
  require is_kept_at(depth, candidates, before.candidates, after.candidates),
    is_kept_at(depth, excluded, before.excluded, after.excluded)
  require are_pushed(before.branches, after.branches, depth, trail.size, choices, room(choices))

  claim after.is_sound(graph)
  claim every group: Group {
    after.owes(group, graph)
      == (before.owes(group, graph)
        or graph.is_full(group)
          and leads_to(graph, trail, candidates, group)
          and share(group, graph.candidates, choices) > 0)
  }

  prove every branch in before.branches {
    after.candidates_at(branch.depth, graph) == before.candidates_at(branch.depth, graph)
      and after.excluded_at(branch.depth, graph) == before.excluded_at(branch.depth, graph)
  }

  prove every at in 0..after.branches.size { after.is_open(after.branches[at], graph) }

  vertices_are_sound(graph)
  prove every group: Group {
    after.owes(group, graph)
      == (before.owes(group, graph)
        or graph.is_full(group)
          and leads_to(graph, trail, candidates, group)
          and share(group, graph.candidates, choices) > 0)
  } by {
    prove every at in 0..before.branches.size {
      after.goes_to(group, after.branches[at], graph)
        == before.goes_to(group, before.branches[at], graph)
    }

    prove every at in before.branches.size..after.branches.size {
      after.goes_to(group, after.branches[at], graph)
        == (leads_to(graph, trail, candidates, group)
          and group.has(graph.candidates[after.branches[at].vertex]))
    }
  }
}
