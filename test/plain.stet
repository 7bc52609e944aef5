// The plain search that the real one is compared with. It checks species one by one, finds every
// community, and sorts them all. It shares no code with the real one, and should stay that way.

// pairs[a][b] says whether species a and b get along.
pub type Pairs = List<List<Bool>>

pub data Answer { communities: List<List<Size>>, unlisted_ties: Int }

pub fn largest(pairs: Pairs, top: Int, favorites: [Size] = []) -> Answer {
  best_of(all_communities(pairs), top, favorites)
}

pub fn best_of(found: [List<Size>], top: Int, favorites: [Size]) -> Answer {
  wanted = found.filter(community => favorites.all(favorite => community.has(favorite)))
  all = wanted.sorted().sorted_by(community => -community.size)
  communities = copy all.first_items(top)
  last = communities.last() else return Answer { communities, unlisted_ties: 0 }
  unlisted_ties = all[communities.size..].count(community => community.size == last.size)
  Answer { communities, unlisted_ties }
}

pub fn all_communities(pairs: Pairs) -> List<List<Size>> {
  var found = List<List<Size>>()
  if pairs.size > 0 {
    grow(pairs, [], List.filled_by(pairs.size, at => Size(at)), [], edit found)
  }

  found
}

fn grow(
  pairs: Pairs,
  members: List<Size>,
  take candidates: List<Size>,
  take tried: List<Size>,
  edit found: List<List<Size>>,
) {
  joiners = candidates + tried
  pivot = joiners.max_by(
    joiner => candidates.count(other => are_mates(pairs, joiner, other))
  ) else {
    found.push(members.sorted())
    return
  }

  for next in candidates.filter(other => not are_mates(pairs, pivot, other)) {
    grow(
      pairs,
      (copy members) + [next],
      candidates.filter(other => are_mates(pairs, next, other)),
      tried.filter(other => are_mates(pairs, next, other)),
      edit found,
    )
    candidates.retain(other => other != next)
    tried.push(next)
  }
}

// Goes through the others in order, and adds each that gets along with all so far.
pub fn add_each_that_fits(pairs: Pairs, start: [Size], others: [Size]) -> List<Size> {
  var group = copy start
  for other in others {
    if group.all(member => are_mates(pairs, member, other)) { group.push(other) }
  }

  group
}

fn are_mates(pairs: Pairs, a: Size, b: Size) -> Bool { a != b and pairs[a][b] }
