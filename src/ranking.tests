import tasks
import ./samples { communities_of, each_community }

type SmallTop = Int where 1 <= it <= 6

type Community = List<Position>

fn rank(communities: [Community], top: Top) -> Ranking {
  var ranking = Ranking.new(top, species_count: 64), trail = Trail.new()
  for community in communities {
    trail.truncate(trail.members[..].common_prefix(community).size)
    for member in community[trail.members.size..] { trail.push(member) }
    ranking.offer(edit trail)
  }

  ranking
}

fn outcome(take ranking: Ranking) -> (List<Community>, Int) {
  largest = Largest.of([ranking])
  (communities_of(largest), largest.unlisted_ties)
}

fn bits_of(mask: Int) -> Community {
  List.filled_by(16, bit => Position(bit)).filter(bit => ((mask >> bit) & 1) == 1)
}

test "larger communities come first, and ties go by their members" {
  offered: List<Community> = [[5], [2, 3], [1, 9], [4, 6, 7], [1, 8]]
  expect outcome(rank(offered, 3)) == ([[4, 6, 7], [1, 8], [1, 9]], 1)
  expect outcome(rank(offered, 1)) == ([[4, 6, 7]], 0)
  expect outcome(rank(offered, tally.max_top)).0.size == 5
}

fn subsets_of_size(size: Int) -> List<Community> {
  List.filled_by(1 << 16, mask => mask).filter(mask => mask.count_ones() == size).map(bits_of)
}

test "many ties are weeded out, and still counted" {
  common = List.filled_by(each(0, 40), at => Position(16 + at))
  offered = subsets_of_size(7).map(members => common + members)
  ranking = rank(offered, 40)
  expect ranking.archive.count < 7000
  best = copy subsets_of_size(7).sorted()[..40]
  expect outcome(ranking) == (best.map(members => members + common), 11_440 - 40)
}

test "communities that have become too small are weeded out" {
  outgrown = subsets_of_size(5)
    + subsets_of_size(6)
    + subsets_of_size(7)
    + subsets_of_size(8)
    + subsets_of_size(9)
  ranking = rank(outgrown + subsets_of_size(10), 4000)
  expect ranking.archive.count < outgrown.size
  expect outcome(ranking) == (copy subsets_of_size(10).sorted()[..4000], 8008 - 4000)
}

// Each has 200 easygoing species, and one rival for each of two zones. Unpacked, they'd take 18 MB.
test "large communities that tie and begin alike are weeded and listed in little memory" {
  rivals = tasks.isolated(limits: tasks.Limits { memory: 6 << 20 }, () => {
    var ranking = Ranking.new(top: 10_000, species_count: 500), trail = Trail.new()
    for at in 0..200 {
      trail.push(Position(if at < 3 { at } else { 300 + at }))
    }

    for first in reverse 3..153 {
      for second in reverse 153..303 {
        trail.truncate(200)
        trail.push(Position(first))
        trail.push(Position(second))
        ranking.offer(edit trail)
      }
    }

    var listed = List<(Int, Int)>()
    each_community(Largest.of([ranking]), members => {
      listed.push((Int(members[3]), Int(members[4])))
    })

    listed
  })

  expect rivals == List.filled_by(10_000, at => (3 + at / 150, 153 + at % 150))
}

test "a ranking agrees with sorting everything" (masks: List<u8>, top: SmallTop) {
  var offered = List<Community>()
  for mask in masks {
    if mask != 0 { offered.push_unique(bits_of(mask)) }
  }

  best = copy offered.sorted().sorted_by(community => -community.size).first_items(top)
  last_size = best.last()?.size else 0
  unlisted_ties = offered.count(other => other.size == last_size and not best.has(other))

  ranking = rank(offered, top)
  expect ranking.min_size() == if best.size == top { last_size } else { 1 }
  expect outcome(ranking) == (best, unlisted_ties)
}

test "rankings that share the offers add up to one that had them all" (
  masks: List<u8>,
  top: SmallTop,
) {
  offered = Set.of(masks.filter(mask => mask != 0)).keys().map(mask => bits_of(mask))
  half = offered.size / 2
  joint = Largest.of([rank(offered[..half], top), rank(offered[half..], top)])
  expect (communities_of(joint), joint.unlisted_ties) == outcome(rank(offered, top))
}
