// Which species get along, as a bit set for each.
import parallel
import ./bit_set { BitSet }

// A vertex stands for a species. Those with the most neighbors have the lowest numbers.
pub type Graph {
  // Each vertex's position in the catalog.
  pub readonly species: List<Size>,
  // The vertices that each one gets along with, which never include itself.
  pub readonly neighbors: List<BitSet>,
}

// `gets_along` takes two of `species`, and has to ignore their order.
pub fn Graph.of(species: [Size], gets_along: pure fn(Size, Size) -> Bool) -> Graph {
  rows = parallel.filled_by(species.size, a => {
    BitSet.of(species.size, b => a != b and gets_along(species[a], species[b]))
  })

  degrees = rows.map(row => row.count())
  order = List.filled_by(rows.size, row => Size(row)).sorted_by(row => -degrees[row])
  var vertex_of = List.filled(order.size, Size(0))
  for vertex, row in order { vertex_of[row] = vertex }

  neighbors = parallel.map(order, row => {
    var renumbered = BitSet.new(order.size)
    for other in rows[row].members() { renumbered.add(vertex_of[other]) }
    renumbered
  })

  Graph { species: order.map(row => species[row]), neighbors }
}

pub fn Graph.size(self) -> Size { @species.size }
