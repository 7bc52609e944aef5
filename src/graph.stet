// Which species get along, as a bit set for each.
import ./bit_set { Block, block_bits, has, lane_bits }
import ./catalog { Position }
import ./groups { is_distinct, is_part_of, place_in }

// A vertex stands for a species. The candidates for a community come first. The rest are outsiders,
// which only rule out the groups that they could join, so how they get along with each other isn't
// kept.
pub type Graph {
  pub readonly candidates: List<Position>,
  pub readonly size: Size,
  pub readonly widths: Widths,
  // A wide set for each candidate, and then a narrow one for each outsider.
  rows: List<Block>,
}
  claim 1 <= @widths.narrow <= @widths.wide and @candidates.size <= @size
  claim @candidates.size <= @widths.narrow * block_bits and @size <= @widths.wide * block_bits
  claim @widths.wide * block_bits <= bit_set.max_room
  claim @rows.size == row_start(@size, @candidates.size, @widths)

// How many blocks there are in a set of candidates, and in a set of any vertices.
pub data Widths { narrow: Size, wide: Size }

spec fn row_start(vertex: Int, candidate_count: Int, widths: Widths) -> Int {
  vertex * widths.narrow + min(vertex, candidate_count) * (widths.wide - widths.narrow)
}

spec fn row_of(rows: [Block], vertex: Int, candidate_count: Int, widths: Widths) -> [Block] {
  opaque
  start = row_start(vertex, candidate_count, widths)
  end = start + if vertex < candidate_count { widths.wide } else { widths.narrow }
  if 0 <= start <= end <= rows.size { rows[start..end] } else { [] }
}

// What `a`'s row says of `b`.
pub spec fn Graph.are_mates(self, a: Int, b: Int) -> Bool {
  opaque
  has(row_of(@rows, a, @candidates.size, @widths), b)
}

// A species' vertex, or -1 if it isn't a candidate.
pub spec fn Graph.vertex_of(self, member: Position) -> Int { place_in(@candidates, member) }

// What a search needs of a graph.
pub spec fn Graph.is_sound(self) -> Bool {
  opaque
  is_distinct(@candidates)
    and (every a in 0..@candidates.size { not @are_mates(a, a) })
    and every a in 0..@candidates.size {
      every b in 0..@size { @are_mates(a, b) == @are_mates(b, a) }
    }
}

// Those of the group that are candidates all get along.
pub spec fn Graph.is_peaceful(self, group: [Position]) -> Bool {
  opaque
  is_distinct(group) and every a in group {
    every b in group {
      if a != b and @vertex_of(a) >= 0 and @vertex_of(b) >= 0 {
        @are_mates(@vertex_of(a), @vertex_of(b))
      }
    }
  }
}

// It gets along with those of the members that are candidates, and so isn't one of them.
pub spec fn Graph.could_join(self, vertex: Int, members: [Position]) -> Bool {
  0 <= vertex < @size and every member in members {
    @vertex_of(member) < 0 or @are_mates(@vertex_of(member), vertex)
  }
}

pub spec fn Graph.is_full(self, group: [Position]) -> Bool {
  opaque
  every vertex in 0..@size { not @could_join(vertex, group) }
}

// The group is those members and some candidates, and has no room for another vertex.
pub spec fn Graph.completes(self, members: [Position], group: [Position]) -> Bool {
  opaque
  is_part_of(members, group)
    and (every member in group { members.has(member) or @vertex_of(member) >= 0 })
    and @is_full(group)
}

// `mates(vertex, lane)` says which of 32 vertices get along with one. It has to be symmetric.
pub inline fn Graph.of(
  take candidates: List<Position>,
  size: Size,
  mates: fn(Size, Size) -> u32,
) -> Graph {
  require candidates.size <= size <= bit_set.max_room
  claim result.candidates == candidates and result.size == size
  claim every a in 0..size {
    every b in 0..if a < candidates.size { size } else { candidates.size } {
      result.are_mates(a, b) == (a != b and has_bit32(mates(a, b / lane_bits), b % lane_bits))
    }
  }

  widths = Widths {
    narrow: bit_set.width_for(max(candidates.size, 1)),
    wide: bit_set.width_for(max(size, 1)),
  }

  var rows = List.filled(
    candidates.size * widths.wide + (size - candidates.size) * widths.narrow,
    bit_set.empty_block,
  )
  var start = 0
  for vertex in 0..size {
    invariant start == row_start(vertex, candidates.size, widths)
    invariant every a in 0..vertex {
      every b in 0..if a < candidates.size { size } else { candidates.size } {
        has(row_of(rows, a, candidates.size, widths), b)
          == (a != b and has_bit32(mates(a, b / lane_bits), b % lane_bits))
      }
    }

    spec before = rows
    (width, count) = if vertex < candidates.size {
      (widths.wide, size)
    } else {
      (widths.narrow, candidates.size)
    }

    own_lane = vertex / lane_bits
    bit_set.fill(edit rows[start..start + width], count, lane => {
      mates(vertex, lane) & ~(u32(lane == own_lane) << (vertex % lane_bits))
    })

    proof row_is_written(before, rows, vertex, candidates.size, widths)
    start += width
  }

  Graph { candidates, size, widths, rows }
}

proof fn row_is_written(before: [Block], after: [Block], vertex: Int, count: Int, widths: Widths) {
  spec start = row_start(vertex, count, widths)
  spec end = start + if vertex < count { widths.wide } else { widths.narrow }

  require vertex >= 0, count >= 0, 1 <= widths.narrow <= widths.wide, before.size == after.size
  require 0 <= start, end <= after.size, every at in 0..start { before[at] == after[at] }

  claim end == row_start(vertex + 1, count, widths)
  claim row_of(after, vertex, count, widths) == after[start..end]
  claim every a in 0..vertex {
    row_of(after, a, count, widths) == row_of(before, a, count, widths)
  }
}

// These take the graph's own widths, from a caller that may know them as constants. No vertex is
// its own neighbor.
pub inline fn Graph.neighbors(self, candidate: Size, widths: Widths) -> [Block] {
  claim result.size == widths.wide
  claim if candidate < @candidates.size and widths == @widths {
    every b in 0..widths.wide * block_bits { has(result, b) == @are_mates(candidate, b) }
  }

  @rows.chunk(candidate, widths.wide)
}

// Returns a narrow set that has the candidates that any vertex gets along with.
pub inline fn Graph.candidate_neighbors(self, vertex: Size, widths: Widths) -> [Block] {
  claim result.size == widths.narrow
  claim if vertex < @size and widths == @widths {
    every b in 0..@candidates.size { has(result, b) == @are_mates(vertex, b) }
  }

  start = vertex * widths.narrow + min(vertex, @candidates.size) * (widths.wide - widths.narrow)
  @rows[start..][..widths.narrow]
}
