import ./samples { catalog_of, fish }
import ./species { Species }

const one = catalog_of([fish("Tetra")])

test "a species' range has to cover all of the tank's, ends included" {
  measure = each(Measure.all)
  own = fish("Tetra").range(measure)
  (drift, is_covered) = each(
    (own, true),
    (Range { low: own.low, high: own.low }, true),
    (Range { low: own.high, high: own.high }, true),
    (Range { low: own.low - 0.1, high: own.high }, false),
    (Range { low: own.low, high: own.high + 0.1 }, false),
    (Range { low: own.high + 0.1, high: own.high + 0.1 }, false),
  )
  tank = match measure {
    :temperature => MyTank { temperature: drift }
    :ph => MyTank { ph: drift }
    :hardness => MyTank { hardness: drift }
  }

  expect tank.suits(one, 0) == is_covered
}

test "a species may be just as long as the limit" {
  expect MyTank { max_length: 5 }.suits(one, 0)
  expect MyTank { max_length: 4.9 }.misfits(one, 0) == [:length(4.9)]
}

test "a species has to pass all that's given" {
  catalog = catalog_of([
    fish("A"),
    Species { ..fish("B"), salinity: :brackish },
    fish("C"),
    Species { ..fish("D"), length_cm: 9 },
    fish("E"),
  ])
  expect MyTank {}.suitable(catalog) == [0, 1, 2, 3, 4]

  tank = MyTank { salinity: :fresh, max_length: 8, left_out: Set.of([Position(2)]) }
  expect tank.suitable(catalog) == [0, 4]
}
