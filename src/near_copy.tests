test "a near copy shares at least three species" {
  expect difference([1, 2, 3, 5], above: [0, 1, 2, 3]) == Difference { added: [5], dropped: [0] }
  expect difference([1, 2, 5], above: [0, 1, 2]) is none
  expect difference([1, 2, 5, 6], above: [0, 1, 2, 3]) is none
}

test "each of the two has at most two species that the other lacks" {
  five: List<Position> = [0, 2, 4, 6, 8]
  expect difference([1, 2, 4, 6, 7], above: five) == Difference { added: [1, 7], dropped: [0, 8] }
  expect difference([0, 2, 4, 9], above: five) == Difference { added: [9], dropped: [6, 8] }
  expect difference([0, 1, 2, 3, 4, 5], above: five) is none
  expect difference(five, above: [0, 1, 2, 3, 4, 5]) is none
}

test "a community with nothing above it is no near copy" {
  expect difference(List.filled_by(each(1..=6), at => Position(at)), above: []) is none
}
