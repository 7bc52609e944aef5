// Sorts for many communities of one size: of each one's members, and of the communities themselves.
import sorted/numbers
import ./archive { PositionBits }
import ./catalog { Position }

pub const lanes = 16

// Sorts each lane by Batcher's merge exchange (Knuth's Algorithm 5.2.2M), whose comparisons don't
// depend on the values.
pub inline fn sort_lanes(edit columns: [[Position; lanes]]) {
  if columns.size < 2 { return }

  widest = 1 << ((columns.size - 1).bit_width() - 1)
  var run = widest
  while run > 0 {
    exchange_runs(edit columns, first: 0, run, distance: run)
    var span = widest
    while span > run {
      exchange_runs(edit columns, first: run, run, distance: span - run)
      span /= 2
    }

    run /= 2
  }
}

// Orders each column of every other run with the one that's `distance` after it.
inline fn exchange_runs(edit columns: [[Position; lanes]], first: Size, run: Size, distance: Size) {
  var at = first
  while at + distance < columns.size {
    (a, b) = (columns[at], columns[at + distance])
    var low = [Position(0); lanes], high = [Position(0); lanes]
    for lane in 0..lanes {
      (low[lane], high[lane]) = (min(a[lane], b[lane]), max(a[lane], b[lane]))
    }

    (columns[at], columns[at + distance]) = (low, high)
    at += 1
    at += (at ^ first) & run
  }
}

// Returns the numbers of the rows in ascending order of their contents. Each row has `size`
// members.
//
// It packs a few members into one number along with the row's own, and sorts those. Rows that tie
// are then sorted by the next few.
pub fn order_of_rows(members: [Position], size: Size, position_bits: PositionBits) -> List<u64> {
  var order = List.filled_by(members.size / size, row => u64(row))
  row_bits = order.size.bit_width()
  members_per_key = (64 - row_bits) / position_bits

  var pending: List<Tie> = [Tie { start: 0, end: order.size, column: 0 }]
  while pending.pop() is some(tie) {
    edit keys = order[tie.start..tie.end]
    next_column = min(tie.column + members_per_key, size)
    for edit key in keys {
      var packed: u64 = 0
      for member in members.chunk(Int(key), size)[tie.column..next_column] {
        packed = (packed <<% position_bits) | member
      }

      key |= packed <<% row_bits
    }

    numbers.sort_u64s(edit keys)
    var start = 0
    for end in 1..=keys.size {
      if end < keys.size and (keys[end] >> row_bits) == (keys[start] >> row_bits) { continue }
      if end - start > 1 and next_column < size {
        pending.push(Tie { start: tie.start + start, end: tie.start + end, column: next_column })
      }

      start = end
    }

    for edit key in keys { key &= (u64(1) << row_bits) - 1 }
  }

  order
}

// A run of the order whose rows are the same before `column`.
type Tie { start: Size, end: Size, column: Size }
