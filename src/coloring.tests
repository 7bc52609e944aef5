import ./samples { graph_of }

fn uncolored(colors: Int, gets_along: fn(Size, Size) -> Bool) -> Int {
  var vertices = [bit_set.empty_block], scratch = [bit_set.empty_block]
  bit_set.fill_below(edit vertices, 12)
  graph = graph_of(12, gets_along)
  expect paint(edit vertices, colors, graph, graph.widths, edit scratch) <= colors
  bit_set.count(vertices)
}

test "each color takes one trio of rivals" {
  colors = each(0..=4)
  expect uncolored(colors, (a, b) => a / 3 != b / 3) == 12 - 3 * colors
}

test "vertices that get along never share a color, and those that all clash do" {
  expect uncolored(11, (_, _) => true) == 1
  expect uncolored(1, (_, _) => false) == 0
}
