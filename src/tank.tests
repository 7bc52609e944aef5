import ./samples { fish }

const catalog = [
  fish("Easygoing"),
  Species { ..fish("Warm"), min_temp_c: 25, max_temp_c: 30, max_ph: 7 },
  Species { ..fish("Cool"), min_temp_c: 18, max_temp_c: 24 },
  Species { ..fish("Hard"), min_dgh: 12, max_dgh: 20 },
]

test "a community gets the widest ranges that suit all of it" {
  expect Tank.of(catalog, [], [0, 1, 3]) == Tank {
    members: [0, 1, 3],
    salinity: :fresh,
    temperature: Range { low: 25, high: 26 },
    ph: Range { low: 6, high: 7 },
    hardness: Range { low: 12, high: 12 },
  }
}

test "a group with a clash, or with room for another species, isn't a community" {
  expect Tank.of(catalog, [], [0, 1, 2, 3]) is none
  expect Tank.of(catalog, [], [0, 1]) is none
}

test "a community has to have the favorites" {
  expect Tank.of(catalog, [3, 1], [0, 1, 3]) is not none
  expect Tank.of(catalog, [3, 2], [0, 1, 3]) is none
}
