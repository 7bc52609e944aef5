// A bound on how large a community can grow. Vertices that all clash with each other share a color,
// and a community can have only one vertex of each color.
import ./bit_set { Block, has, room }
import ./graph { Graph, Widths }
import ./groups { Group, share }

// Colors vertices greedily until they or the colors run out, removes them from `uncolored`, and
// returns how many colors it used. Any larger group that gets along has a vertex that's left.
pub inline fn paint(
  edit uncolored: [Block],
  colors: Int,
  graph: Graph,
  widths: Widths,
  edit scratch: [Block],
) -> Int {
  spec are_candidates =
    widths == graph.widths and bit_set.is_below(old uncolored, graph.candidates.size)
  claim 0 <= result <= max(colors, 0)
  claim result == max(colors, 0) or bit_set.is_below(uncolored, 0)
  claim bit_set.is_within(uncolored, old uncolored)
  claim every group: Group {
    if are_candidates and graph.is_peaceful(group) {
      share(group, graph.candidates, old uncolored)
        <= result + share(group, graph.candidates, uncolored)
    }
  }

  var used = 0
  while used < colors and not bit_set.is_empty(uncolored) {
    invariant 0 <= used <= max(colors, 0) and bit_set.is_within(uncolored, old uncolored)

    used += 1

    // It holds the uncolored vertices that clash with all that have this color.
    bit_set.set_to(edit scratch, uncolored)
    while bit_set.first(scratch) is some(vertex) {
      invariant bit_set.is_within(uncolored, old uncolored)
        and bit_set.is_within(scratch, uncolored)

      // Once one of a group has this color, none of the others can get it.
      invariant every group: Group {
        if are_candidates and graph.is_peaceful(group) {
          share(group, graph.candidates, old uncolored)
              + Int(share(group, graph.candidates, scratch) > 0)
            <= used + share(group, graph.candidates, uncolored)
        }
      }

      spec (was_uncolored, were_eligible) = (uncolored, scratch)
      bit_set.flip(edit uncolored, vertex)
      bit_set.keep_only(edit scratch, uncolored)
      bit_set.remove_all(edit scratch, graph.neighbors(vertex, widths)[..widths.narrow])
      proof bit_set.front_has_the_same(graph.neighbors(vertex, widths), widths.narrow)
      proof if are_candidates {
        color_takes_one(graph, vertex, was_uncolored, uncolored, were_eligible, scratch)
      }
    }
  }

  used
}

proof fn color_takes_one(
  graph: Graph,
  vertex: Int,
  was_uncolored: [Block],
  uncolored: [Block],
  were_eligible: [Block],
  eligible: [Block],
) {
  require has(were_eligible, vertex)
  require every at in 0..room(was_uncolored) {
    at == vertex or not has(was_uncolored, at) or has(uncolored, at)
  }

  require every at in 0..room(eligible) {
    if has(eligible, at) {
      has(were_eligible, at) and at != vertex and not graph.are_mates(vertex, at)
    }
  }

  claim every group: Group {
    if graph.is_peaceful(group) {
      share(group, graph.candidates, was_uncolored)
          + Int(share(group, graph.candidates, eligible) > 0)
        <= share(group, graph.candidates, uncolored)
          + Int(share(group, graph.candidates, were_eligible) > 0)
    }
  } by {
    unfold graph.is_peaceful(group)
    groups.share_loses_one(group, graph.candidates, was_uncolored, uncolored, vertex)
  }
}

// Returns a number that no group of the graph's candidates that gets along is larger than.
pub inline fn color_count(graph: Graph) -> Int {
  claim every group: Group {
    if graph.is_peaceful(group) {
      group.count(member => graph.candidates.has(member)) <= result
    }
  }

  width = graph.widths.narrow
  var sets = List.filled(2 * width, bit_set.empty_block)
  bit_set.fill_below(edit sets[..width], graph.candidates.size)
  spec all = sets[..width]
  prove every group: Group {
    group.count(member => graph.candidates.has(member)) == share(group, graph.candidates, all)
  }

  paint(edit sets[..width], Int.max_value(), graph, graph.widths, edit sets[width..])
}
