import ./samples { fish }

const easygoing = fish("Easygoing")

test "easygoing fish get along" { expect gets_along(easygoing, fish("Other")) }

test "ranges that only touch still overlap" {
  expect gets_along(easygoing, Species { ..easygoing, min_temp_c: 26, max_temp_c: 30 })
  expect gets_along(easygoing, Species { ..easygoing, min_ph: 5, max_ph: 6 })
  expect gets_along(easygoing, Species { ..easygoing, min_dgh: 12, max_dgh: 12 })
}

test "each need for different water is a clash" {
  expect clashes(easygoing, Species { ..easygoing, salinity: :marine }) == [:salinity]
  expect clashes(easygoing, Species { ..easygoing, min_temp_c: 26.1, max_temp_c: 30 })
    == [:water(:temperature)]
  expect clashes(easygoing, Species { ..easygoing, min_ph: 5, max_ph: 5.9 }) == [:water(:ph)]
  expect clashes(easygoing, Species { ..easygoing, min_dgh: 12.1, max_dgh: 20 })
    == [:water(:hardness)]
}

test "a predator eats fish of half its length, and an omnivore those of a quarter" {
  expect gets_along(easygoing, Species { ..easygoing, diet: :predator, length_cm: 9.9 })
  expect clashes(easygoing, Species { ..easygoing, diet: :predator, length_cm: 10 })
    == [:harm(:eats, :second)]
  expect gets_along(easygoing, Species { ..easygoing, diet: :omnivore, length_cm: 19.9 })
  expect clashes(Species { ..easygoing, diet: :omnivore, length_cm: 20 }, easygoing)
    == [:harm(:eats, :first)]
  expect gets_along(easygoing, Species { ..easygoing, length_cm: 2000 })
}

test "which temperaments mix, in different zones and in the same one" {
  // The rows and columns are timid, peaceful, nippy, territorial and aggressive.
  apart = ["yy---", "yyyy-", "-yyyy", "-yyyy", "--yyy"]
  together = ["yy---", "yyyy-", "-yyyy", "-yy--", "--y--"]
  a = Species { ..easygoing, temperament: each(Temperament.all) }
  b = Species { ..easygoing, temperament: each(Temperament.all) }
  (row, column) = (Int(a.temperament), Int(b.temperament))
  expect gets_along(a, Species { ..b, zone: :top }) == (apart[row][column] == 'y')
  expect gets_along(a, b) == (together[row][column] == 'y')
}

test "only a nippy fish minds long fins" {
  veiled = Species { ..easygoing, fins: :long }
  expect gets_along(easygoing, veiled)
  expect clashes(Species { ..easygoing, temperament: :nippy }, veiled)
    == [:harm(:nips_fins, :first)]
}
