// Says whether a community is a near copy of the one listed above it, and how the two differ.
import ./catalog { Position }

const min_shared = 3
const max_lacked = 2

// The species that only this community has, and those that only the one above has.
pub data Difference { added: List<Position>, dropped: List<Position> }

// Returns none unless it's a near copy. The members of each are in ascending order.
pub fn difference(members: [Position], above: [Position]) -> Difference? {
  added = lacked_by(above, members)
  if added.size > max_lacked or members.size - added.size < min_shared { return none }

  dropped = lacked_by(members, above)
  if dropped.size > max_lacked { return none }
  Difference { added, dropped }
}

fn lacked_by(other: [Position], members: [Position]) -> List<Position> {
  var lacked = List<Position>(), at = 0
  for member in members {
    while at < other.size and other[at] < member { at += 1 }
    if other.get(at) != member { lacked.push(member) }
  }

  lacked
}
