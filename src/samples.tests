// Species and helpers that several modules' tests share.
import masks
import random { Rng }
import /test/plain { Answer, Pairs }
import ./catalog { Catalog, Position }
import ./compatibility { gets_along }
import ./graph { Graph }
import ./listing { Listing }
import ./ranking { Largest }
import ./species { Diet, Fins, Salinity, Species, Temperament, Tenths, Zone }

// A generated count or position, for a catalog that the plain search gets through quickly.
pub type Few = Int where 0 <= it <= 30

// An easygoing fish. Tests change the fields that they're about.
pub fn fish(name: Str) -> Species {
  Species {
    name,
    length_cm: 5,
    temperament: :peaceful,
    diet: :herbivore,
    fins: :short,
    zone: :middle,
    salinity: :fresh,
    min_temp_c: 22,
    max_temp_c: 26,
    min_ph: 6,
    max_ph: 7.5,
    min_dgh: 4,
    max_dgh: 12,
  }
}

pub fn catalog_of(species: [Species]) -> Catalog {
  Catalog.of(species) catch _ { panic("the names differ") }
}

// The lower the `variety`, the more of the species' numbers tie or just touch.
pub fn random_catalog(seed: Int, count: Size, variety: Int = 8) -> Catalog {
  var rng = random.new(seed)
  catalog_of(List.filled_by(count, at => random_fish(edit rng, "Fish {at.zero_pad(6)}", variety)))
}

fn random_fish(edit rng: Rng, name: Str, variety: Int) -> Species {
  (min_temp_c, max_temp_c) = random_range(edit rng, variety)
  (min_ph, max_ph) = random_range(edit rng, min(variety, 60))
  (min_dgh, max_dgh) = random_range(edit rng, variety)
  Species {
    name,
    length_cm: Tenths.units(rng.between(1, variety + 1)),
    temperament: mostly(edit rng, Temperament.peaceful, Temperament.all),
    diet: mostly(edit rng, Diet.herbivore, Diet.all),
    fins: mostly(edit rng, Fins.short, Fins.all),
    zone: mostly(edit rng, Zone.middle, Zone.all),
    salinity: if rng.chance(0.8) {
      :fresh
    } else {
      mostly(edit rng, Salinity.marine, Salinity.all)
    },
    min_temp_c,
    max_temp_c,
    min_ph,
    max_ph,
    min_dgh,
    max_dgh,
  }
}

fn random_range(edit rng: Rng, variety: Int) -> (Tenths, Tenths) {
  low = rng.between(0, variety)
  (Tenths.units(low), Tenths.units(low + rng.between(0, variety)))
}

// Its numbers are spread over all that the columns allow. `edges` is the share of them that are put
// at a limit or next to one.
pub fn spread_catalog(seed: Int, count: Size, edges: F64 = 0.2) -> Catalog {
  var rng = random.new(seed)
  catalog_of(List.filled_by(count, at => spread_fish(edit rng, "Fish {at.zero_pad(6)}", edges)))
}

fn spread_fish(edit rng: Rng, name: Str, edges: F64) -> Species {
  (min_temp_c, max_temp_c) = spread_range(edit rng, 50, edges)
  (min_ph, max_ph) = spread_range(edit rng, 14, edges)
  (min_dgh, max_dgh) = spread_range(edit rng, 1000, edges)

  // The longest fish can only just swallow one of a half or a quarter of its length.
  longest = Tenths.units((20_000 >> rng.below(3)) + 1)
  Species {
    ..random_fish(edit rng, name, variety: 1),
    length_cm: spread_number(edit rng, longest, edges).clamp(0.1, 2000),
    min_temp_c,
    max_temp_c,
    min_ph,
    max_ph,
    min_dgh,
    max_dgh,
  }
}

fn spread_range(edit rng: Rng, limit: Tenths, edges: F64) -> (Tenths, Tenths) {
  (a, b) = (spread_number(edit rng, limit, edges), spread_number(edit rng, limit, edges))
  (min(a, b), max(a, b))
}

fn spread_number(edit rng: Rng, limit: Tenths, edges: F64) -> Tenths {
  if not rng.chance(edges) { return Tenths.units(rng.below(limit.units)) }
  Tenths.units([0, 1, limit.units - 1, limit.units][rng.below(4)])
}

fn mostly<T: Copy + Owned>(edit rng: Rng, usual: T, all: [T]) -> T {
  if rng.chance(0.4) { usual } else { all[rng.below(all.size)] }
}

pub fn each_community(largest: Largest, visit: fn([Position])) {
  var listing = Listing.new(largest.archives, largest.count)
  while listing.next(largest.archives) is some(batch) {
    for members in batch.unpack(largest.archives).in_order() { visit(members) }
  }
}

pub fn communities_of(largest: Largest) -> List<List<Position>> {
  var all = List<List<Position>>()
  each_community(largest, members => all.push(members))
  all
}

pub fn answer_of(largest: Largest) -> Answer {
  communities = communities_of(largest).map(members => members.map(member => Size(member)))
  Answer { communities, unlisted_ties: largest.unlisted_ties }
}

pub fn pairs_of(catalog: Catalog) -> Pairs {
  species = catalog.all_species()
  species.map(a => species.map(b => gets_along(a, b)))
}

pub fn graph_of(count: Size, are_mates: fn(Size, Size) -> Bool, outsiders: Size = 0) -> Graph {
  Graph.of(List.filled_by(count - outsiders, at => Position(at)), count, (vertex, lane) => {
    masks.bitmask_x32(bit => lane * 32 + bit < count and are_mates(vertex, lane * 32 + bit))
  })
}
