type SmallTop = Int where 1 <= it <= 6

fn rank(communities: [Community], top: Top) -> Ranking {
  var ranking = Ranking.new(top)
  for community in communities { ranking.offer(community) }
  ranking
}

test "larger communities come first, and ties go by their members" {
  offered: List<Community> = [[5], [2, 3], [1, 9], [4, 6, 7], [1, 8]]
  expect rank(offered, 3).finish()
    == Largest { communities: [[4, 6, 7], [1, 8], [1, 9]], unlisted_ties: 1 }
  expect rank(offered, 1).finish() == Largest { communities: [[4, 6, 7]], unlisted_ties: 0 }
  expect rank(offered, Int.max_value()).finish().communities.size == 5
}

test "a ranking agrees with sorting everything" (masks: List<u8>, top: SmallTop) {
  var offered = List<Community>()
  for mask in masks {
    members = List.filled_by(8, bit => Size(bit)).filter(bit => ((mask >> bit) & 1) == 1)
    if mask != 0 { offered.push_unique(members) }
  }

  best = copy offered.sorted().sorted_by(community => -community.size).first_items(top)
  last_size = best.last()?.size else 0
  unlisted_ties = offered.count(other => other.size == last_size and not best.has(other))

  ranking = rank(offered, top)
  expect ranking.min_size == if best.size == top { last_size } else { 1 }
  expect ranking.finish() == Largest { communities: best, unlisted_ties }
}
