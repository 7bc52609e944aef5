import /test/plain { Answer, Pairs }
import ./catalog { Catalog }
import ./samples { answer_of, pairs_of, random_catalog, spread_catalog }

type Small = Int where 0 <= it <= 40
type SmallTop = Int where 1 <= it <= 20
type Variety = Int where 1 <= it <= 30
type Tiny = Int where 1 <= it <= 6

data FineTuning { species_per_cut: Tiny, min_gain: Tiny, steps_per_round: Tiny }

fn FineTuning.tuning(self) -> Tuning {
  Tuning {
    species_per_cut: @species_per_cut,
    min_gain: @min_gain,
    round: Budget { steps: @steps_per_round, effort: unlimited },
    first_round: Budget { steps: 1, effort: unlimited },
  }
}

const everything = tally.max_top
const unlimited = Int.max_value()

fn complete(take search: Search) -> Answer {
  while not search.is_complete() { search.advance(max_steps: unlimited) }
  answer_of(search.finish())
}

// Returns those of the wishes that are in the catalog, and get along with the ones before.
fn favorites_among(wishes: [Small], pairs: Pairs) -> List<Size> {
  var favorites = List<Size>()
  for wish in wishes {
    if wish < pairs.size and favorites.all(favorite => pairs[favorite][wish]) {
      favorites.push_unique(wish)
    }
  }

  favorites
}

test "the search agrees with the plain one, with and without favorites" (
  seed: Int,
  count: Small,
  variety: Variety,
  small_top: SmallTop,
  wishes: List<Small>,
  tuning: FineTuning,
) {
  catalog = random_catalog(seed, count, variety)
  pairs = pairs_of(catalog)
  favorites = favorites_among(wishes.first_items(each(0, 1, wishes.size)), pairs)
  top = each(small_top, everything)
  search = Search.new(catalog.niches, favorites.map(at => Position(at)), top, tuning.tuning())
  expect complete(search) == plain.largest(pairs, top, favorites)
}

fn expect_plain_answers(catalog: Catalog, top: Top, wishes: [Small], tuning: Tuning) {
  pairs = pairs_of(catalog)
  all = plain.all_communities(pairs)
  for favorites in [List<Size>(), favorites_among(wishes, pairs)] {
    for wanted in [top, everything] {
      search = Search.new(catalog.niches, favorites.map(at => Position(at)), wanted, tuning)
      expect complete(search) == plain.best_of(all, wanted, favorites)
    }
  }
}

test "the search agrees with the plain one on values up to the columns' limits" (
  seed: Int,
  count: Small,
  top: SmallTop,
  wishes: [Small; 2],
  tuning: FineTuning,
) {
  expect_plain_answers(spread_catalog(seed, 2 * count), top, wishes, tuning.tuning())
}

test "the search agrees with the plain one when every range has all the cuts that it can" {
  set_time_limit(120s)

  // With some seeds, so many species tie on one pH that two of its cuts fall together.
  catalog = spread_catalog(seed: each(1, 3), count: 300, edges: 0.0)
  tuning = Tuning { ..Tuning.usual(catalog.size(), 10), species_per_cut: 1, min_gain: 3 }
  expect Atlas.of(catalog.niches, [], tuning.species_per_cut).phantoms.size == 253
  expect_plain_answers(catalog, 10, [7], tuning)
}

fn within(catalog: Catalog, tuning: FineTuning, limit: Int) -> Search {
  var search = Search.new(catalog.niches, [], everything, tuning.tuning())
  while not search.is_complete() and search.steps() < limit {
    search.advance(limit - search.steps())
  }

  search
}

test "workers keep to a step limit, and one that's just enough changes nothing" (
  seed: Int,
  count: Small,
  tuning: FineTuning,
  shortfall: Tiny,
) {
  catalog = random_catalog(seed, count)
  all = plain.largest(pairs_of(catalog), everything)
  needed = within(catalog, tuning, unlimited).steps()
  just_enough = within(catalog, tuning, needed)
  expect just_enough.is_complete() and answer_of(just_enough.finish()) == all

  limit = needed - shortfall
  if limit < 0 { return }
  cut_short = within(catalog, tuning, limit)
  expect cut_short.steps() == limit and not cut_short.is_complete()
  found = answer_of(cut_short.finish()).communities
  expect found == all.communities.filter(community => found.has(community))
}
