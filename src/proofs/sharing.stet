// Why sharing a walk leaves each community with just one of the two walkers.
part of walker

spec fn has_vertex(branches: [Branch], vertex: Int) -> Bool {
  any branch in branches { branch.vertex == vertex }
}

// The branches before `end` have each been kept or given, and the stacks show which.
spec fn is_parted(
  end: Int,
  before: Walker,
  kept: [Branch],
  given: [Branch],
  candidates: [Block],
  excluded: [Block],
  graph: Graph,
) -> Bool {
  opaque
  first = before.branches.first() else return false
  Widths { narrow, wide } = graph.widths
  0 <= end <= before.branches.size
    and are_in_order(kept)
    and are_in_order(given)
    and (every branch in kept {
      (any at in 0..end { before.branches[at] == branch })
        and not (branch.depth == first.depth and has_vertex(given, branch.vertex))
    })
    and (every branch in given {
      branch.depth == 0 and branch.member_count == first.member_count and any at in 0..end {
        before.branches[at].depth == first.depth and before.branches[at].vertex == branch.vertex
      }
    })
    and (every at in 0..end {
      kept.has(before.branches[at])
        or before.branches[at].depth == first.depth
          and has_vertex(given, before.branches[at].vertex)
    })
    and are_flipped(before.candidates, candidates, first.depth, narrow, given)
    and are_flipped(before.excluded, excluded, first.depth, wide, given)
}

spec fn are_flipped(
  before: [Block],
  after: [Block],
  depth: Int,
  width: Int,
  given: [Branch],
) -> Bool {
  opaque
  nth(after, depth, width).size == nth(before, depth, width).size
    and (every vertex in 0..width * bit_set.block_bits {
      has(nth(after, depth, width), vertex)
        == (has(nth(before, depth, width), vertex) != has_vertex(given, vertex))
    })
    and every other in 0..1 << 56 {
      other == depth or nth(after, other, width) == nth(before, other, width)
    }
}

proof fn none_is_given_yet(walker: Walker, graph: Graph) {
  require walker.branches.size > 0
  claim is_parted(0, walker, [], [], walker.candidates, walker.excluded, graph)

  unfold is_parted(0, walker, [], [], walker.candidates, walker.excluded, graph)
}

proof fn branch_is_kept(
  at: Int,
  before: Walker,
  kept: [Branch],
  given: [Branch],
  candidates: [Block],
  excluded: [Block],
  graph: Graph,
) {
  require before.is_sound(graph), 0 <= at < before.branches.size
  require is_parted(at, before, kept, given, candidates, excluded, graph)
  claim is_parted(at + 1, before, kept + [before.branches[at]], given, candidates, excluded, graph)

  branch = before.branches[at]
  unfold before.is_sound(graph)
  unfold is_parted(at, before, kept, given, candidates, excluded, graph)
  prove every other in kept { other.may_precede(branch) }
  prove not (branch.depth == before.branches[0].depth and has_vertex(given, branch.vertex))
  unfold is_parted(at + 1, before, kept + [branch], given, candidates, excluded, graph)
}

proof fn one_more_is_flipped(
  first: [Block],
  before: [Block],
  after: [Block],
  depth: Int,
  width: Int,
  given: [Branch],
  branch: Branch,
) {
  require are_flipped(first, before, depth, width, given),
    is_flipped(before, after, depth, width, branch.vertex)
  require nth(first, depth, width).size == width, not has_vertex(given, branch.vertex)
  claim are_flipped(first, after, depth, width, given + [branch])

  prove every vertex in 0..width * bit_set.block_bits {
    has_vertex(given + [branch], vertex) == (has_vertex(given, vertex) or vertex == branch.vertex)
  }

  unfold are_flipped(first, before, depth, width, given)
  unfold are_flipped(first, after, depth, width, given + [branch])
}

proof fn branch_is_given(
  at: Int,
  before: Walker,
  kept: [Branch],
  given: [Branch],
  were_candidates: [Block],
  were_excluded: [Block],
  candidates: [Block],
  excluded: [Block],
  graph: Graph,
) {
  spec branch = before.branches[at]

  require before.is_sound(graph),
    0 <= at < before.branches.size,
    branch.depth == before.branches[0].depth
  require is_parted(at, before, kept, given, were_candidates, were_excluded, graph)
  require is_flipped(were_candidates, candidates, branch.depth, graph.widths.narrow, branch.vertex)
  require is_flipped(were_excluded, excluded, branch.depth, graph.widths.wide, branch.vertex)

  claim is_parted(
    at + 1,
    before,
    kept,
    given + [Branch { ..branch, depth: 0 }],
    candidates,
    excluded,
    graph,
  )

  gift = Branch { ..branch, depth: 0 }
  unfold before.is_sound(graph)
  unfold branch.is_open(
    before.trail.members,
    before.candidates_at(branch.depth, graph),
    before.excluded_at(branch.depth, graph),
    graph,
  )
  unfold is_parted(at, before, kept, given, were_candidates, were_excluded, graph)
  prove branch.member_count == before.branches[0].member_count
    and not has_vertex(given, branch.vertex)
  prove every other in kept { other.may_precede(branch) }
  prove every vertex: u32 {
    has_vertex(given + [gift], vertex) == (has_vertex(given, vertex) or vertex == gift.vertex)
  }

  one_more_is_flipped(
    before.candidates, were_candidates, candidates, branch.depth, graph.widths.narrow, given, gift,
  )
  one_more_is_flipped(
    before.excluded, were_excluded, excluded, branch.depth, graph.widths.wide, given, gift,
  )
  unfold is_parted(at + 1, before, kept, given + [gift], candidates, excluded, graph)
}

// `other` starts at the shallowest node, with the branches that were given.
spec fn is_shared(before: Walker, after: Walker, other: Walker, graph: Graph) -> Bool {
  first = before.branches.first() else return false
  graph.is_sound()
    and before.is_sound(graph)
    and is_parted(
      before.branches.size, before, after.branches, other.branches, after.candidates,
      after.excluded, graph,
    )
    and after.trail.members == before.trail.members
    and after.is_at_root == before.is_at_root
    and not other.is_at_root
    and first.member_count <= before.trail.members.size
    and other.trail.members == before.trail.members[..first.member_count]
    and other.candidates_at(0, graph) == before.candidates_at(first.depth, graph)
    and other.excluded_at(0, graph) == before.excluded_at(first.depth, graph)
}

spec fn meets_branch(group: [Position], branches: [Branch], graph: Graph) -> Bool {
  opaque
  any member in group { has_vertex(branches, graph.vertex_of(member)) }
}

proof fn given_branches_are_open(before: Walker, after: Walker, other: Walker, graph: Graph) {
  spec candidates = other.candidates_at(0, graph)

  require is_shared(before, after, other, graph)

  claim other.is_sound(graph)
    and is_node(graph, other.trail.members, candidates, other.excluded_at(0, graph))
  claim every branch in other.branches { has(candidates, branch.vertex) }
  claim every group: Group {
    other.has_branch_to(group, graph)
      == (leads_to(graph, other.trail.members, candidates, group)
        and meets_branch(group, other.branches, graph))
  }

  (members, excluded) = (other.trail.members, other.excluded_at(0, graph))
  unfold before.is_sound(graph)
  unfold is_parted(
    before.branches.size, before, after.branches, other.branches, after.candidates, after.excluded,
    graph,
  )
  unfold before.branches[0].is_open(before.trail.members, candidates, excluded, graph)
  prove every branch in before.branches {
    branch.depth != before.branches[0].depth or has(candidates, branch.vertex)
  } by {
    unfold branch.is_open(before.trail.members, candidates, excluded, graph)
  }

  prove members[..members.size] == members
  prove every branch in other.branches {
    has(candidates, branch.vertex) and other.is_open(branch, graph)
  } by {
    unfold branch.is_open(members, candidates, excluded, graph)
  }

  unfold other.is_sound(graph)
  vertices_are_sound(graph)
  prove every group: Group {
    other.has_branch_to(group, graph)
      == (leads_to(graph, members, candidates, group)
        and meets_branch(group, other.branches, graph))
  } by {
    prove every branch in other.branches {
      other.goes_to(group, branch, graph)
        == (leads_to(graph, members, candidates, group)
          and group.has(graph.candidates[branch.vertex]))
    } by {
      unfold branch.goes_to(group, members, candidates, graph)
    }

    unfold meets_branch(group, other.branches, graph)
  }
}

proof fn shallowest_node_sheds_the_given(
  before: Walker,
  after: Walker,
  other: Walker,
  graph: Graph,
) {
  spec depth = before.branches[0].depth
  spec members = other.trail.members
  spec were_candidates = before.candidates_at(depth, graph)
  spec candidates = after.candidates_at(depth, graph)

  require is_shared(before, after, other, graph)

  claim is_node(graph, members, candidates, after.excluded_at(depth, graph))
  claim every vertex in 0..room(candidates) {
    has(candidates, vertex)
      == (has(were_candidates, vertex) and not has_vertex(other.branches, vertex))
  }

  claim every group: Group {
    leads_to(graph, members, candidates, group)
      == (leads_to(graph, members, were_candidates, group)
        and not meets_branch(group, other.branches, graph))
  }

  claim every deeper in depth + 1..1 << 56 {
    after.candidates_at(deeper, graph) == before.candidates_at(deeper, graph)
      and after.excluded_at(deeper, graph) == before.excluded_at(deeper, graph)
  }

  were_excluded = before.excluded_at(depth, graph)
  given_branches_are_open(before, after, other, graph)
  unfold is_parted(
    before.branches.size, before, after.branches, other.branches, after.candidates, after.excluded,
    graph,
  )
  unfold are_flipped(
    before.candidates, after.candidates, depth, graph.widths.narrow, other.branches,
  )
  unfold are_flipped(before.excluded, after.excluded, depth, graph.widths.wide, other.branches)
  prove every branch in other.branches { not has(were_excluded, branch.vertex) } by {
    candidate_is_new(graph, members, were_candidates, were_excluded, branch.vertex)
  }

  node_sheds_candidates(
    graph,
    members,
    were_candidates,
    were_excluded,
    candidates,
    after.excluded_at(depth, graph),
  )
  prove every group: Group {
    leads_to(graph, members, candidates, group)
      == (leads_to(graph, members, were_candidates, group)
        and not meets_branch(group, other.branches, graph))
  } by {
    unfold meets_branch(group, other.branches, graph)
  }
}

// A branch that's kept goes where it did, unless the other walker does. One that's given is the
// other walker's.
proof fn branch_is_one_walkers(
  at: Int,
  before: Walker,
  after: Walker,
  other: Walker,
  graph: Graph,
) {
  spec branch = before.branches[at]
  spec is_given =
    branch.depth == before.branches[0].depth and has_vertex(other.branches, branch.vertex)

  require is_shared(before, after, other, graph), 0 <= at < before.branches.size

  claim is_given or after.is_open(branch, graph)
  claim every group: Group {
    if is_given {
      not before.goes_to(group, branch, graph) or other.has_branch_to(group, graph)
    } else {
      after.goes_to(group, branch, graph)
        == (before.goes_to(group, branch, graph) and not other.has_branch_to(group, graph))
    }
  }

  (first, trail) = (before.branches[0], before.trail.members)
  (were_candidates, were_excluded) =
    (before.candidates_at(branch.depth, graph), before.excluded_at(branch.depth, graph))
  (candidates, excluded) =
    (after.candidates_at(branch.depth, graph), after.excluded_at(branch.depth, graph))
  unfold before.is_sound(graph)
  prove (at == 0 or first.may_precede(branch))
    and before.is_open(branch, graph)
    and before.is_open(first, graph)
  given_branches_are_open(before, after, other, graph)
  shallowest_node_sheds_the_given(before, after, other, graph)
  unfold branch.is_open(trail, were_candidates, were_excluded, graph)
  if branch.depth > first.depth {
    prove candidates == were_candidates and excluded == were_excluded
    prove every group: Group {
      not before.goes_to(group, branch, graph) or not other.has_branch_to(group, graph)
    } by {
      unfold branch.goes_to(group, trail, candidates, graph)
      unfold leads_to(graph, trail[..branch.member_count], candidates, group)
      prove trail[..branch.member_count][first.member_count] == trail[first.member_count]
      branch_leads_elsewhere(before, first, group, graph)
    }
  } else {
    candidate_is_new(graph, other.trail.members, were_candidates, were_excluded, branch.vertex)
    unfold branch.is_open(trail, candidates, excluded, graph)
    prove every group: Group {
      if is_given {
        not before.goes_to(group, branch, graph) or other.has_branch_to(group, graph)
      } else {
        after.goes_to(group, branch, graph)
          == (before.goes_to(group, branch, graph) and not other.has_branch_to(group, graph))
      }
    } by {
      unfold branch.goes_to(group, trail, were_candidates, graph)
      unfold branch.goes_to(group, trail, candidates, graph)
      unfold meets_branch(group, other.branches, graph)
    }
  }
}

// What the other walker goes to, the branch that it was given went to.
proof fn given_branch_went_there(
  before: Walker,
  after: Walker,
  other: Walker,
  group: Group,
  graph: Graph,
) {
  require is_shared(before, after, other, graph), other.has_branch_to(group, graph)
  claim before.has_branch_to(group, graph)

  (members, candidates) = (other.trail.members, other.candidates_at(0, graph))
  unfold before.is_sound(graph)
  unfold is_parted(
    before.branches.size, before, after.branches, other.branches, after.candidates, after.excluded,
    graph,
  )
  prove members[..members.size] == members
  prove every gift in other.branches {
    every at, branch in before.branches {
      if other.goes_to(group, gift, graph)
          and branch.depth == before.branches[0].depth
          and branch.vertex == gift.vertex {
        before.goes_to(group, branch, graph)
      }
    }
  } by {
    prove at == 0 or before.branches[0].may_precede(branch)
    unfold gift.goes_to(group, members, candidates, graph)
    unfold branch.goes_to(group, before.trail.members, candidates, graph)
  }
}

proof fn sharing_parts_the_walk(before: Walker, after: Walker, other: Walker, graph: Graph) {
  require is_shared(before, after, other, graph)
  claim after.is_sound(graph) and other.is_sound(graph)
  claim every group: Group {
    Int(after.owes(group, graph)) + Int(other.owes(group, graph)) == Int(before.owes(group, graph))
  }

  depth = before.branches[0].depth
  prove other.is_sound(graph) by { given_branches_are_open(before, after, other, graph) }
  prove not before.is_at_root by { unfold before.is_sound(graph) }
  unfold is_parted(
    before.branches.size, before, after.branches, other.branches, after.candidates, after.excluded,
    graph,
  )
  prove every at, branch in before.branches {
    branch.depth == depth and has_vertex(other.branches, branch.vertex)
      or after.is_open(branch, graph)
  } by {
    branch_is_one_walkers(at, before, after, other, graph)
  }

  unfold after.is_sound(graph)
  prove every group: Group {
    Int(after.owes(group, graph)) + Int(other.owes(group, graph)) == Int(before.owes(group, graph))
  } by {
    if other.has_branch_to(group, graph) {
      given_branch_went_there(before, after, other, group, graph)
    }

    prove every at, branch in before.branches {
      if branch.depth == depth and has_vertex(other.branches, branch.vertex) {
        not before.goes_to(group, branch, graph) or other.has_branch_to(group, graph)
      } else {
        after.goes_to(group, branch, graph)
          == (before.goes_to(group, branch, graph) and not other.has_branch_to(group, graph))
      }
    } by {
      branch_is_one_walkers(at, before, after, other, graph)
    }

    unfold before.owes(group, graph)
    unfold after.owes(group, graph)
    unfold other.owes(group, graph)
  }
}
