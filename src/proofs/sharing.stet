// Why sharing a walk leaves each community with just one of the two walkers.
part of walker

spec fn has_vertex(branches: [Branch], vertex: Int) -> Bool {
  any branch in branches { branch.vertex == vertex }
}

// The branches before `end` have each been kept or given, and the stacks show which.
spec fn is_parted(
  end: Int,
  before: Walker,
  kept: [Branch],
  given: [Branch],
  candidates: [Block],
  excluded: [Block],
  graph: Graph,
) -> Bool {
  opaque
  first = before.branches.first() else return false
  Widths { narrow, wide } = graph.widths
  0 <= end <= before.branches.size
    and are_in_order(kept)
    and are_in_order(given)
    and (every branch in kept {
      (any at in 0..end { before.branches[at] == branch })
        and not (branch.depth == first.depth and has_vertex(given, branch.vertex))
    })
    and (every branch in given {
      branch.depth == 0 and branch.member_count == first.member_count and any at in 0..end {
        before.branches[at].depth == first.depth and before.branches[at].vertex == branch.vertex
      }
    })
    and (every at in 0..end {
      kept.has(before.branches[at])
        or before.branches[at].depth == first.depth
          and has_vertex(given, before.branches[at].vertex)
    })
    and are_flipped(before.candidates, candidates, first.depth, narrow, given)
    and are_flipped(before.excluded, excluded, first.depth, wide, given)
}

spec fn are_flipped(
  before: [Block],
  after: [Block],
  depth: Int,
  width: Int,
  given: [Branch],
) -> Bool {
  opaque
  nth(after, depth, width).size == nth(before, depth, width).size
    and (every vertex in 0..width * bit_set.block_bits {
      has(nth(after, depth, width), vertex)
        == (has(nth(before, depth, width), vertex) != has_vertex(given, vertex))
    })
    and every other in 0..1 << 56 {
      other == depth or nth(after, other, width) == nth(before, other, width)
    }
}

proof fn branch_is_kept(
  at: Int,
  before: Walker,
  kept: [Branch],
  given: [Branch],
  candidates: [Block],
  excluded: [Block],
  graph: Graph,
) {
  require before.is_sound(graph), 0 <= at < before.branches.size
  require is_parted(at, before, kept, given, candidates, excluded, graph)
  claim is_parted(at + 1, before, kept + [before.branches[at]], given, candidates, excluded, graph)
}

proof fn branch_is_given(
  at: Int,
  before: Walker,
  kept: [Branch],
  given: [Branch],
  were_candidates: [Block],
  were_excluded: [Block],
  candidates: [Block],
  excluded: [Block],
  graph: Graph,
) {
  spec branch = before.branches[at]

  require before.is_sound(graph),
    0 <= at < before.branches.size,
    branch.depth == before.branches[0].depth
  require is_parted(at, before, kept, given, were_candidates, were_excluded, graph)
  require is_flipped(were_candidates, candidates, branch.depth, graph.widths.narrow, branch.vertex)
  require is_flipped(were_excluded, excluded, branch.depth, graph.widths.wide, branch.vertex)

  claim is_parted(
    at + 1,
    before,
    kept,
    given + [Branch { ..branch, depth: 0 }],
    candidates,
    excluded,
    graph,
  )

  gift = Branch { ..branch, depth: 0 }
  prove branch.member_count == before.branches[0].member_count
    and not has_vertex(given, branch.vertex)
  prove every vertex: u32 {
    has_vertex(given + [gift], vertex) == (has_vertex(given, vertex) or vertex == gift.vertex)
  }
}

// `other` starts at the shallowest node, with the branches that were given.
spec fn is_shared(before: Walker, after: Walker, other: Walker, graph: Graph) -> Bool {
  first = before.branches.first() else return false
  graph.is_sound()
    and before.is_sound(graph)
    and is_parted(
      before.branches.size, before, after.branches, other.branches, after.candidates,
      after.excluded, graph,
    )
    and after.trail.members == before.trail.members
    and after.is_at_root == before.is_at_root
    and not other.is_at_root
    and first.member_count <= before.trail.members.size
    and other.trail.members == before.trail.members[..first.member_count]
    and other.candidates_at(0, graph) == before.candidates_at(first.depth, graph)
    and other.excluded_at(0, graph) == before.excluded_at(first.depth, graph)
}

spec fn meets_branch(group: [Position], branches: [Branch], graph: Graph) -> Bool {
  opaque
  any member in group { has_vertex(branches, graph.vertex_of(member)) }
}

proof fn given_branches_are_open(before: Walker, after: Walker, other: Walker, graph: Graph) {
  spec candidates = other.candidates_at(0, graph)

  require is_shared(before, after, other, graph)

  claim other.is_sound(graph)
    and is_node(graph, other.trail.members, candidates, other.excluded_at(0, graph))
  claim every branch in other.branches { has(candidates, branch.vertex) }
  claim every group: Group {
    other.has_branch_to(group, graph)
      == (leads_to(graph, other.trail.members, candidates, group)
        and meets_branch(group, other.branches, graph))
  }

  (members, excluded) = (other.trail.members, other.excluded_at(0, graph))
  unfold before.is_sound(graph)
  unfold before.branches[0].is_open(before.trail.members, candidates, excluded, graph)

  vertices_are_sound(graph)
  prove every group: Group {
    other.has_branch_to(group, graph)
      == (leads_to(graph, members, candidates, group)
        and meets_branch(group, other.branches, graph))
  } by {
    prove every branch in other.branches {
      other.goes_to(group, branch, graph)
        == (leads_to(graph, members, candidates, group)
          and group.has(graph.candidates[branch.vertex]))
    }
  }
}

proof fn shallowest_node_sheds_the_given(
  before: Walker,
  after: Walker,
  other: Walker,
  graph: Graph,
) {
  spec depth = before.branches[0].depth
  spec members = other.trail.members
  spec were_candidates = before.candidates_at(depth, graph)
  spec candidates = after.candidates_at(depth, graph)

  require is_shared(before, after, other, graph)

  claim is_node(graph, members, candidates, after.excluded_at(depth, graph))
  claim every vertex in 0..room(candidates) {
    has(candidates, vertex)
      == (has(were_candidates, vertex) and not has_vertex(other.branches, vertex))
  }

  claim every group: Group {
    leads_to(graph, members, candidates, group)
      == (leads_to(graph, members, were_candidates, group)
        and not meets_branch(group, other.branches, graph))
  }

  claim every deeper in depth + 1..1 << 56 {
    after.candidates_at(deeper, graph) == before.candidates_at(deeper, graph)
      and after.excluded_at(deeper, graph) == before.excluded_at(deeper, graph)
  }

  were_excluded = before.excluded_at(depth, graph)
  given_branches_are_open(before, after, other, graph)
  unfold is_parted(
    before.branches.size, before, after.branches, other.branches, after.candidates, after.excluded,
    graph,
  )

  node_sheds_candidates(
    graph,
    members,
    were_candidates,
    were_excluded,
    candidates,
    after.excluded_at(depth, graph),
  )
}

// A branch that's kept goes where it did, unless the other walker does. One that's given is the
// other walker's.
proof fn branch_is_one_walkers(
  at: Int,
  before: Walker,
  after: Walker,
  other: Walker,
  graph: Graph,
) {
  spec branch = before.branches[at]
  spec is_given =
    branch.depth == before.branches[0].depth and has_vertex(other.branches, branch.vertex)

  require is_shared(before, after, other, graph), 0 <= at < before.branches.size

  claim is_given or after.is_open(branch, graph)
  claim every group: Group {
    if is_given {
      not before.goes_to(group, branch, graph) or other.has_branch_to(group, graph)
    } else {
      after.goes_to(group, branch, graph)
        == (before.goes_to(group, branch, graph) and not other.has_branch_to(group, graph))
    }
  }

  (first, trail) = (before.branches[0], before.trail.members)
  (candidates, excluded) =
    (after.candidates_at(branch.depth, graph), after.excluded_at(branch.depth, graph))
  prove (at == 0 or first.may_precede(branch))
    and before.is_open(branch, graph)
    and before.is_open(first, graph)
  given_branches_are_open(before, after, other, graph)
  shallowest_node_sheds_the_given(before, after, other, graph)
  if branch.depth > first.depth {
    prove every group: Group {
      not before.goes_to(group, branch, graph) or not other.has_branch_to(group, graph)
    } by {
      unfold branch.goes_to(group, trail, candidates, graph)
      branch_leads_elsewhere(before, first, group, graph)
    }
  }
}

// What the other walker goes to, the branch that it was given went to.
proof fn given_branch_went_there(
  before: Walker,
  after: Walker,
  other: Walker,
  group: Group,
  graph: Graph,
) {
  require is_shared(before, after, other, graph), other.has_branch_to(group, graph)
  claim before.has_branch_to(group, graph)
}

proof fn sharing_parts_the_walk(before: Walker, after: Walker, other: Walker, graph: Graph) {
  require is_shared(before, after, other, graph)
  claim after.is_sound(graph) and other.is_sound(graph)
  claim every group: Group {
    Int(after.owes(group, graph)) + Int(other.owes(group, graph)) == Int(before.owes(group, graph))
  }

  depth = before.branches[0].depth
  prove every at, branch in before.branches {
    branch.depth == depth and has_vertex(other.branches, branch.vertex)
      or after.is_open(branch, graph)
  } by {
    branch_is_one_walkers(at, before, after, other, graph)
  }

  prove every group: Group {
    Int(after.owes(group, graph)) + Int(other.owes(group, graph)) == Int(before.owes(group, graph))
  } by {
    if other.has_branch_to(group, graph) {
      given_branch_went_there(before, after, other, group, graph)
    }

    prove every at, branch in before.branches {
      if branch.depth == depth and has_vertex(other.branches, branch.vertex) {
        not before.goes_to(group, branch, graph) or other.has_branch_to(group, graph)
      } else {
        after.goes_to(group, branch, graph)
          == (before.goes_to(group, branch, graph) and not other.has_branch_to(group, graph))
      }
    } by {
      branch_is_one_walkers(at, before, after, other, graph)
    }
  }
}
