// A bound on how large a community can grow. Vertices that all clash with each other share a color,
// and a community can have only one vertex of each color.
import ./bit_set { Block }
import ./graph { Graph, Widths }

// Colors vertices greedily until they or the colors run out, removes them from `uncolored`, and
// returns how many colors it used. Any larger group that gets along has a vertex that's left.
pub inline fn paint(
  edit uncolored: [Block],
  colors: Int,
  graph: Graph,
  widths: Widths,
  edit scratch: [Block],
) -> Int {
  var used = 0
  while used < colors and not bit_set.is_empty(uncolored) {
    used += 1

    // It holds the uncolored vertices that clash with all that have this color.
    bit_set.set_to(edit scratch, uncolored)
    while bit_set.first(scratch) is some(vertex) {
      bit_set.flip(edit uncolored, vertex)
      bit_set.keep_only(edit scratch, uncolored)
      bit_set.remove_all(edit scratch, graph.neighbors(vertex, widths)[..widths.narrow])
    }
  }

  used
}

// Returns a number that no group of the graph's candidates that gets along is larger than.
pub inline fn color_count(graph: Graph) -> Int {
  width = graph.widths.narrow
  var sets = List.filled(2 * width, bit_set.empty_block)
  bit_set.fill_below(edit sets[..width], graph.candidates.size)
  paint(edit sets[..width], Int.max_value(), graph, graph.widths, edit sets[width..])
}
