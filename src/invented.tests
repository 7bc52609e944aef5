import ./compatibility { gets_along }

test "the catalog has a thousand species, and about a tenth of its pairs get along" {
  species = built_in.all_species()
  expect species.size == 1000

  peaceful_pairs = species.sum(a => species.count(b => a.name < b.name and gets_along(a, b)))
  expect peaceful_pairs == 50_873  // of 499,500
}
