import ./samples { fish, random_catalog }

test "niches fit exactly when their species get along, one at a time and in shoals" (seed: Int) {
  catalog = random_catalog(seed, 40)
  (species, niches) = (catalog.all_species(), catalog.niches)
  for a, niche in niches.each {
    expect niches.count_fitting(niche) == species.count(other => gets_along(species[a], other))
    for b, other in niches.each {
      expected = gets_along(species[a], species[b])
      expect niche.fits(other) == expected
      expect ((niches.fitting(b / shoal_size, niche) >> (b % shoal_size)) & 1) == u32(expected)
    }
  }
}

test "a vacant niche fits the most extreme species, and no empty place in a shoal" {
  giant = Species {
    ..fish("Giant"),
    length_cm: 2000,
    diet: :predator,
    min_dgh: 1000,
    max_dgh: 1000,
  }

  speck = Species { ..fish("Speck"), length_cm: 0.1, min_temp_c: 0, max_temp_c: 0 }
  expect Niches.of([giant.profile(), speck.profile()]).count_fitting(vacant) == 2
}
