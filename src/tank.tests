import /test/plain
import ./samples { catalog_of, fish, pairs_of, random_catalog }
import ./species { Species }

const four = catalog_of([
  fish("0 Easygoing"),
  Species { ..fish("1 Warm"), min_temp_c: 25, max_temp_c: 30, max_ph: 7 },
  Species { ..fish("2 Cool"), min_temp_c: 18, max_temp_c: 24 },
  Species { ..fish("3 Hard"), min_dgh: 12, max_dgh: 20 },
])

test "a community gets the widest ranges that suit all of it" {
  expect Tank.of(four, [], [0, 1, 3]) == Tank {
    salinity: :fresh,
    temperature: Range { low: 25, high: 26 },
    ph: Range { low: 6, high: 7 },
    hardness: Range { low: 12, high: 12 },
  }
}

test "a group with a clash, or with room for another species, isn't a community" {
  expect Tank.of(four, [], [0, 1, 2, 3]) is none
  expect Tank.of(four, [], [0, 1]) is none
}

test "a community has to have the favorites" {
  expect Tank.of(four, [3, 1], [0, 1, 3]) is not none
  expect Tank.of(four, [3, 2], [0, 1, 3]) is none
}

test "a member can't be listed twice, or out of order" {
  expect Tank.of(four, [], [0, 1, 1]) is none
  expect Tank.of(four, [], [1, 0, 3]) is none
}

test "of all the subsets of a catalog, just the plain search's communities pass" (seed: Int) {
  catalog = random_catalog(seed, 7, variety: 3)
  expected = plain.all_communities(pairs_of(catalog))
  for subset in 1..1 << 7 {
    group = List.filled_by(7, at => Size(at)).filter(at => ((subset >> at) & 1) == 1)
    expect (Tank.of(catalog, [], group.map(at => Position(at))) is not none) == expected.has(group)
  }
}
