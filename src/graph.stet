// Which species get along, as a bit set for each.
import ./bit_set { Block }
import ./catalog { Position }

// A vertex stands for a species. A graph is filled again for each search, and keeps its memory.
pub type Graph {
  // The vertices that may be added to a community come first, and these are their species. Any
  // others only rule out the communities that they could join.
  pub readonly candidates: List<Position> = [],
  pub readonly size: Size = 0,
  // How many blocks a set of vertices has.
  pub readonly width: Size = 0,
  rows: List<Block> = [],
}

pub fn Graph.new() -> Graph { Graph {} }

// `mates(vertex, lane)` says which of 32 vertices get along with one. It has to be symmetric.
pub inline fn Graph.fill(
  edit self,
  candidates: [Position],
  size: Size,
  mates: fn(Size, Size) -> u32,
) {
  require candidates.size <= size

  @candidates.clear()
  @candidates.extend(candidates)
  (@size, @width) = (size, bit_set.width_for(size))
  @rows.grow_to(size * @width, bit_set.empty_block)
  for vertex in 0..size {
    own_lane = vertex / bit_set.lane_bits
    bit_set.fill(edit @rows.chunk(vertex, @width), size, lane => {
      mates(vertex, lane) & ~(u32(lane == own_lane) << (vertex % bit_set.lane_bits))
    })
  }
}

// Returns the vertices that one gets along with, which never include itself. `width` is the
// graph's, from a caller that may know it as a constant.
pub inline fn Graph.neighbors(self, vertex: Size, width: Size) -> [Block] {
  @rows.chunk(vertex, width)
}
