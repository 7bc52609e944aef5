import random
import /test/plain { Answer, Pairs }
import ./samples { communities_of }

type Percent = Int where 0 <= it <= 100
type Tiny = Int where 0 <= it <= 9
type Small = Int where 0 <= it <= 32
type SmallTop = Int where 1 <= it <= 20

const everything = Int.max_value()

fn pairs_where(count: Size, gets_along: fn(Int, Int) -> Bool) -> Pairs {
  List.filled_by(count, a => List.filled_by(count, b => gets_along(a, b)))
}

fn random_pairs(seed: Int, count: Size, percent: Percent) -> Pairs {
  var rng = random.new(seed)
  draws = pairs_where(count, (_, _) => rng.below(100) < percent)
  pairs_where(count, (a, b) => draws[min(a, b)][max(a, b)])
}

fn start(pairs: Pairs, top: Top, favorites: [Size] = []) -> Search {
  Search.new(pairs.size, favorites, top, (a, b) => pairs[a][b])
}

fn complete(take search: Search) -> Answer {
  while not search.is_complete() { search.advance(max_steps: 3) }
  answer(search.finish())
}

fn answer(found: Largest) -> Answer {
  communities = communities_of(found).map(members => members.map(member => Size(member)))
  Answer { communities, unlisted_ties: found.unlisted_ties }
}

// The spec's words: every pair gets along, and no other species could join.
fn is_community(pairs: Pairs, group: [Size]) -> Bool {
  for species in 0..pairs.size {
    fits = group.all(member => member == species or pairs[member][species])
    if fits != group.has(species) { return false }
  }

  true
}

test "the plain search agrees with trying every subset" (seed: Int, count: Tiny, percent: Percent) {
  pairs = random_pairs(seed, count, percent)
  var expected = List<List<Size>>()
  for subset in 1..1 << count {
    group = List.filled_by(count, at => Size(at)).filter(at => ((subset >> at) & 1) == 1)
    if is_community(pairs, group) { expected.push(group) }
  }

  expect plain.all_communities(pairs).sorted() == expected.sorted()
}

test "the search agrees with the plain one" (
  seed: Int,
  count: Small,
  percent: Percent,
  top: SmallTop,
) {
  pairs = random_pairs(seed, count, percent)
  expect complete(start(pairs, top)) == plain.largest(pairs, top)
  expect complete(start(pairs, everything)) == plain.largest(pairs, everything)
}

test "the search agrees with the plain one about favorites" (
  seed: Int,
  count: Small,
  percent: Percent,
  top: SmallTop,
  wishes: List<Small>,
) {
  pairs = random_pairs(seed, count, percent)
  var favorites = List<Size>()
  for wish in wishes {
    if wish < count and favorites.all(favorite => pairs[favorite][wish]) {
      favorites.push_unique(wish)
    }
  }

  expect complete(start(pairs, top, favorites)) == plain.largest(pairs, top, favorites)
}

test "the search agrees with the plain one at the edges of words and blocks" {
  count = each(31, 32, 33, 63, 64, 65, 511, 512, 513, 1025)
  pairs = random_pairs(count, count, if count < 100 { 50 } else { 4 })
  expect complete(start(pairs, 10)) == plain.largest(pairs, 10)
  expect complete(start(pairs, everything)) == plain.largest(pairs, everything)
}

test "the search agrees with the plain one on dense graphs that span two blocks" (seed: Int) {
  set_time_limit(120s)

  // The first 36 species mix at random. The other 492 form 12 closed groups, and have more
  // neighbors, so the 36 become the vertices on both sides of 512.
  sociable = random_pairs(seed, 36, 75)
  pairs = pairs_where(528, (a, b) => if max(a, b) < 36 {
    sociable[a][b]
  } else {
    min(a, b) >= 36 and (a - 36) / 41 == (b - 36) / 41
  })

  expect complete(start(pairs, 20)) == plain.largest(pairs, 20)
}

test "if everyone gets along there's one community, and if nobody does each is alone" {
  expect complete(start(pairs_where(600, (_, _) => true), 10))
    == Answer { communities: [List.filled_by(600, at => Size(at))], unlisted_ties: 0 }
  expect complete(start(pairs_where(600, (_, _) => false), 2))
    == Answer { communities: [[0], [1]], unlisted_ties: 598 }
}

test "seven trios of rivals make 3^7 communities that all tie" {
  expect complete(start(pairs_where(21, (a, b) => a / 3 != b / 3), 1))
    == Answer { communities: [[0, 3, 6, 9, 12, 15, 18]], unlisted_ties: 2186 }
}

test "a search that's stopped early has only real communities, each once" (
  seed: Int,
  count: Small,
  percent: Percent,
  max_steps: u8,
) {
  pairs = random_pairs(seed, count, percent)
  var search = start(pairs, everything)
  while not search.is_complete() and search.steps < max_steps {
    search.advance(max_steps - search.steps)
  }

  expect search.steps <= max_steps

  is_complete = search.is_complete()
  found = answer(search.finish()).communities
  expect found.all(community => is_community(pairs, community))
  expect Set.of(found).size == found.size
  if is_complete { expect found == plain.largest(pairs, everything).communities }
}
