import ./samples { random_catalog }

fn is_in(set: [Block], number: Size) -> Bool {
  ((set[number / 512][number / 32 % 16] >> (number % 32)) & 1) == 1
}

test "those above a cut clash with its phantom, and with all that are below it" (seed: Int) {
  atlas = Atlas.of(random_catalog(seed, 20).niches, [], species_per_cut: 4)
  for cut, phantom in atlas.phantoms {
    for a, own in atlas.niches.each {
      is_above = is_in(atlas.above(cut), a)
      expect own.fits(phantom) != is_above and phantom.fits(own) != is_above
      for b, other in atlas.niches.each {
        if is_above and is_in(atlas.below(cut), b) { expect a != b and not own.fits(other) }
      }
    }
  }
}

test "an atlas has the species that could join the favorites" (seed: Int) {
  niches = random_catalog(seed, 70).niches
  expected = List
    .filled_by(70, at => Position(at))
    .filter(at => at != 40 and niches.each[at].fits(niches.each[40]))
  expect Atlas.of(niches, [40], species_per_cut: 4).species == expected
}
