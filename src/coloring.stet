// A bound on how large a community can grow. Vertices that all clash with each other share a color,
// and a community can have only one vertex of each color.
import ./bit_set { BitSet }
import ./graph { Graph }

// It's kept between calls so that they needn't allocate.
pub type Coloring {
  pub readonly uncolored: BitSet,
  // The uncolored vertices that clash with all that have the current color.
  available: BitSet,
}

pub fn Coloring.new(graph: Graph) -> Coloring {
  Coloring { uncolored: BitSet.new(graph.size()), available: BitSet.new(graph.size()) }
}

// Colors the vertices greedily until the colors run out. Afterward, any group of more than `colors`
// of them that gets along has a vertex that's uncolored.
pub inline fn Coloring.paint(edit self, vertices: BitSet, colors: Int, graph: Graph) {
  @uncolored.set_to(vertices)
  for _ in 0..colors {
    if @uncolored.is_empty() { return }

    @available.set_to(@uncolored)
    while @available.first() is some(vertex) {
      @available.remove_all(graph.neighbors[vertex])
      @available.remove(vertex)
      @uncolored.remove(vertex)
    }
  }
}
