fn uncolored(colors: Int, gets_along: pure fn(Size, Size) -> Bool) -> Int {
  graph = Graph.of(List.filled_by(12, at => Size(at)), gets_along)
  var coloring = Coloring.new(graph)
  coloring.paint(BitSet.of(12, _ => true), colors, graph)
  coloring.uncolored.count()
}

test "each color takes one trio of rivals" {
  colors = each(0..=4)
  expect uncolored(colors, (a, b) => a / 3 != b / 3) == 12 - 3 * colors
}

test "vertices that get along never share a color, and those that all clash do" {
  expect uncolored(11, (_, _) => true) == 1
  expect uncolored(1, (_, _) => false) == 0
}
