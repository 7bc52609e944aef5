import random
import /test/plain { Answer, Pairs }
import ./tally { Top }
import ./ranking { Largest }
import ./samples { answer_of, graph_of }

type Percent = Int where 0 <= it <= 100
type Tiny = Int where 0 <= it <= 9
type Small = Int where 0 <= it <= 32
type SmallTop = Int where 1 <= it <= 20

const everything = tally.max_top
const unlimited = Int.max_value()

fn pairs_where(count: Size, gets_along: fn(Int, Int) -> Bool) -> Pairs {
  List.filled_by(count, a => List.filled_by(count, b => gets_along(a, b)))
}

fn random_pairs(seed: Int, count: Size, percent: Percent) -> Pairs {
  var rng = random.new(seed)
  draws = pairs_where(count, (_, _) => rng.below(100) < percent)
  pairs_where(count, (a, b) => draws[min(a, b)][max(a, b)])
}

type Search { graph: Graph, walker: Walker, ranking: Ranking }

fn start(pairs: Pairs, top: Top) -> Search {
  graph = graph_of(pairs.size, (a, b) => pairs[a][b])
  var walker = Walker.new()
  walker.start(graph, [])
  Search { graph, walker, ranking: Ranking.new(top, pairs.size) }
}

// Returns how many steps it took.
fn Search.advance(edit self, max_steps: Int) -> Int {
  var budget = Budget { steps: max_steps, effort: unlimited }
  @walker.walk(@graph, edit budget, edit @ranking)
  max_steps - budget.steps
}

fn complete(take search: Search) -> Answer {
  while not search.walker.is_done() { _ = search.advance(max_steps: 3) }
  answer_of(Largest.of([search.ranking]))
}

// The spec's words: every pair gets along, and no other species could join.
fn is_community(pairs: Pairs, group: [Size]) -> Bool {
  for species in 0..pairs.size {
    fits = group.all(member => member == species or pairs[member][species])
    if fits != group.has(species) { return false }
  }

  true
}

test "the plain search agrees with trying every subset" (seed: Int, count: Tiny, percent: Percent) {
  pairs = random_pairs(seed, count, percent)
  var expected = List<List<Size>>()
  for subset in 1..1 << count {
    group = List.filled_by(count, at => Size(at)).filter(at => ((subset >> at) & 1) == 1)
    if is_community(pairs, group) { expected.push(group) }
  }

  expect plain.all_communities(pairs).sorted() == expected.sorted()
}

test "the search agrees with the plain one on any graph" (
  seed: Int,
  count: Small,
  percent: Percent,
  top: SmallTop,
) {
  pairs = random_pairs(seed, count, percent)
  expect complete(start(pairs, top)) == plain.largest(pairs, top)
  expect complete(start(pairs, everything)) == plain.largest(pairs, everything)
}

test "the search agrees with the plain one at the edges of words and blocks" {
  count = each(31, 32, 33, 63, 64, 65, 511, 512, 513, 1025)
  pairs = random_pairs(count, count, if count < 100 { 50 } else { 4 })
  expect complete(start(pairs, 10)) == plain.largest(pairs, 10)
  expect complete(start(pairs, everything)) == plain.largest(pairs, everything)
}

test "the search agrees with the plain one on dense graphs that span two blocks" (seed: Int) {
  set_time_limit(120s)

  // The last 36 species mix at random, on both sides of 512. The other 492 form 12 closed groups.
  sociable = random_pairs(seed, 36, 75)
  pairs = pairs_where(528, (a, b) => if min(a, b) >= 492 {
    sociable[a - 492][b - 492]
  } else {
    max(a, b) < 492 and a / 41 == b / 41
  })

  expect complete(start(pairs, 20)) == plain.largest(pairs, 20)
}

test "if everyone gets along there's one community, and if nobody does each is alone" {
  expect complete(start(pairs_where(600, (_, _) => true), 10))
    == Answer { communities: [List.filled_by(600, at => Size(at))], unlisted_ties: 0 }
  expect complete(start(pairs_where(600, (_, _) => false), 2))
    == Answer { communities: [[0], [1]], unlisted_ties: 598 }
}

test "seven trios of rivals make 3^7 communities that all tie" {
  expect complete(start(pairs_where(21, (a, b) => a / 3 != b / 3), 1))
    == Answer { communities: [[0, 3, 6, 9, 12, 15, 18]], unlisted_ties: 2186 }
}

test "a search that's stopped early has only real communities, each once" (
  seed: Int,
  count: Small,
  percent: Percent,
  max_steps: u8,
) {
  pairs = random_pairs(seed, count, percent)
  var search = start(pairs, everything)
  expect search.advance(max_steps) <= max_steps

  is_complete = search.walker.is_done()
  found = answer_of(Largest.of([search.ranking])).communities
  expect found.all(community => is_community(pairs, community))
  expect Set.of(found).size == found.size
  if is_complete { expect found == plain.largest(pairs, everything).communities }
}

test "outsiders rule out just the communities that they could join, in any block" (
  seed: Int,
  count: Small,
  percent: Percent,
) {
  // Of the outsiders, only the last three get along with any candidate.
  size = count + each(3, 520, 1030)
  pairs = random_pairs(seed, count + 3, percent)
  row = List.filled_by(size, at => if at < count {
    some(at)
  } else {
    Size.of(at + 3 - size).map(last => count + last)
  })

  graph = graph_of(
    size,
    (a, b) => row[a] is some(x) and row[b] is some(y) and pairs[x][y],
    outsiders: size - count,
  )
  var walker = Walker.new()
  walker.start(graph, [])
  found = complete(Search { graph, walker, ranking: Ranking.new(everything, size) }).communities
  all = plain.largest(pairs, everything).communities
  expect found == all.filter(community => community.all(member => member < count))
}
