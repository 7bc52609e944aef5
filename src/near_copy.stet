// Says whether a community is a near copy of the one listed above it, and how the two differ.
import ./catalog { Position }

const min_shared = 3
const max_lacked = 2

// The species that only this community has, and those that only the one above has.
pub data Difference { added: List<Position>, dropped: List<Position> }

spec fn is_near_copy(members: [Position], above: [Position]) -> Bool {
  members.count(member => above.has(member)) >= 3
    and members.count(member => not above.has(member)) <= 2
    and above.count(member => not members.has(member)) <= 2
}

// Returns none unless it's a near copy.
pub fn difference(members: [Position], above: [Position]) -> Difference? {
  require members.is_sorted(), above.is_sorted()
  claim (result is not none) == is_near_copy(members, above)
  claim if result is some(found) {
    found.added == members.filter(member => not above.has(member))
      and found.dropped == above.filter(member => not members.has(member))
  }

  // Whoever makes that swap in the community above gets this one, with no fish extra or missing.
  claim if result is some(found) {
    every fish: Position {
      members.has(fish)
        == (found.added.has(fish) or (above.has(fish) and not found.dropped.has(fish)))
    }
  }

  added = lacked_by(above, members)
  if added.size > max_lacked or members.size - added.size < min_shared { return none }

  dropped = lacked_by(members, above)
  if dropped.size > max_lacked { return none }
  Difference { added, dropped }
}

fn lacked_by(other: [Position], members: [Position]) -> List<Position> {
  proved require other.is_sorted(), members.is_sorted()
  claim result == members.filter(member => not other.has(member))

  var lacked = List<Position>(), at = 0
  for done, member in members {
    invariant lacked == members[..done].filter(one => not other.has(one))
    invariant at == 0 or done == members.size or other[at - 1] < members[done]

    while at < other.size and other[at] < member { at += 1 }
    if other.get(at) != member { lacked.push(member) }
  }

  lacked
}
