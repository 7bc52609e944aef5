// Which species get along, as a bit set for each.
import ./bit_set { Block }
import ./catalog { Position }

// A vertex stands for a species. The candidates for a community come first. The rest are outsiders,
// which only rule out the groups that they could join, so how they get along with each other isn't
// kept.
pub type Graph {
  pub readonly candidates: List<Position>,
  pub readonly size: Size,
  pub readonly widths: Widths,
  // A wide set for each candidate, and then a narrow one for each outsider.
  rows: List<Block>,
}

// How many blocks there are in a set of candidates, and in a set of any vertices.
pub data Widths { narrow: Size, wide: Size }

// `mates(vertex, lane)` says which of 32 vertices get along with one. It has to be symmetric.
pub inline fn Graph.of(
  take candidates: List<Position>,
  size: Size,
  mates: fn(Size, Size) -> u32,
) -> Graph {
  require candidates.size <= size

  widths = Widths {
    narrow: bit_set.width_for(max(candidates.size, 1)),
    wide: bit_set.width_for(max(size, 1)),
  }

  var rows = List.filled(
    candidates.size * widths.wide + (size - candidates.size) * widths.narrow,
    bit_set.empty_block,
  )
  var start = 0
  for vertex in 0..size {
    (width, count) = if vertex < candidates.size {
      (widths.wide, size)
    } else {
      (widths.narrow, candidates.size)
    }

    own_lane = vertex / bit_set.lane_bits
    bit_set.fill(edit rows[start..start + width], count, lane => {
      mates(vertex, lane) & ~(u32(lane == own_lane) << (vertex % bit_set.lane_bits))
    })

    start += width
  }

  Graph { candidates, size, widths, rows }
}

// These take the graph's own widths, from a caller that may know them as constants. No vertex is
// its own neighbor.
pub inline fn Graph.neighbors(self, candidate: Size, widths: Widths) -> [Block] {
  @rows.chunk(candidate, widths.wide)
}

// Returns a narrow set that has the candidates that any vertex gets along with.
pub inline fn Graph.candidate_neighbors(self, vertex: Size, widths: Widths) -> [Block] {
  start = vertex * widths.narrow + min(vertex, @candidates.size) * (widths.wide - widths.narrow)
  @rows[start..][..widths.narrow]
}
