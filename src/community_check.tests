import /test/plain
import ./samples { catalog_of, fish, pairs_of, random_catalog }
import ./species { Species }

const four = catalog_of([
  fish("0 Easygoing"),
  Species { ..fish("1 Warm"), min_temp_c: 25, max_temp_c: 30, max_ph: 7 },
  Species { ..fish("2 Cool"), min_temp_c: 18, max_temp_c: 24 },
  Species { ..fish("3 Hard"), min_dgh: 12, max_dgh: 20 },
])

fn water_for(favorites: [Position], members: [Position]) -> SharedWater? {
  waters_for(four, favorites, [members])[0]
}

test "a community gets the widest ranges that suit all of it" {
  expect water_for([], [0, 1, 3]) == SharedWater {
    salinity: :fresh,
    temperature: Range { low: 25, high: 26 },
    ph: Range { low: 6, high: 7 },
    hardness: Range { low: 12, high: 12 },
  }
}

test "a group with a clash, or with room for another species, isn't a community" {
  expect water_for([], [0, 1, 2, 3]) is none
  expect water_for([], [0, 1]) is none
}

test "a community has to have the favorites" {
  expect water_for([3, 1], [0, 1, 3]) is not none
  expect water_for([3, 2], [0, 1, 3]) is none
}

test "a member can't be listed twice, or out of order" {
  expect water_for([], [0, 1, 1]) is none
  expect water_for([], [1, 0, 3]) is none
}

test "of all the subsets of a catalog, just the plain search's communities pass" (seed: Int) {
  catalog = random_catalog(seed, 7, variety: 3)
  expected = plain.all_communities(pairs_of(catalog))
  groups = List.filled_by(1 << 7, subset => {
    List.filled_by(7, at => Position(at)).filter(at => ((subset >> at) & 1) == 1)
  })

  for batch in groups.chunks(each(1, 3, groups.size)) {
    for at, found in waters_for(catalog, [], batch.map(group => group[..])) {
      expect (found is not none) == expected.has(batch[at].map(member => Size(member)))
    }
  }
}
