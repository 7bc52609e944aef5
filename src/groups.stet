// Words for claims about a group of species. Nothing here is compiled.
//
// A bit set doesn't hold species, but places in some list of them, which is `species` here.
import ./bit_set { Block, has, room, size_of }
import ./catalog { Catalog, Position }
import ./compatibility { gets_along }
import ./niche { Niche }

// A claim about `every group: Group` is about any list of species at all.
pub type Group = List<Position>

pub spec fn is_distinct(species: [Position]) -> Bool {
  every j in 0..species.size {
    every i in 0..j { species[i] != species[j] }
  }
}

pub spec fn is_part_of(some_of: [Position], all: [Position]) -> Bool {
  every member in some_of { all.has(member) }
}

// They have the same members, in any order.
pub spec fn is_same(a: [Position], b: [Position]) -> Bool {
  opaque
  is_part_of(a, b) and is_part_of(b, a)
}

pub spec fn are_at_peace(catalog: Catalog, group: [Position]) -> Bool {
  every a in group {
    every b in group { a == b or are_friends(catalog, a, b) }
  }
}

pub spec fn are_friends(catalog: Catalog, a: Int, b: Int) -> Bool {
  0 <= a < catalog.size()
    and 0 <= b < catalog.size()
    and gets_along(catalog.fish(a), catalog.fish(b))
}

// Every pair fits, nobody else could join, and it has the favorites.
pub spec fn is_community(niches: [Niche], favorites: [Position], group: [Position]) -> Bool {
  opaque
  is_distinct(group)
    and is_part_of(favorites, group)
    and (every member in group { member < niches.size })
    and (every a in group {
      every b in group { a == b or niches[a].fits(niches[b]) }
    })
    and every other in 0..niches.size {
      any member in group { member == other or not niches[other].fits(niches[member]) }
    }
}

// It's -1 if the list doesn't have it.
pub spec fn place_in(species: [Position], member: Position) -> Int {
  opaque

  claim -1 <= result < species.size and (result >= 0) == species.has(member)
  claim if result >= 0 { species[result] == member }

  species.find(member) else -1
}

// How many of the group are in the set.
pub spec fn share(group: [Position], species: [Position], set: [Block]) -> Int {
  opaque

  claim 0 <= result <= group.size
  claim (result > 0) == any member in group { has(set, place_in(species, member)) }

  group.count(member => has(set, place_in(species, member)))
}

pub proof fn share_is_at_most_all(group: [Position], species: [Position], set: [Block]) {
  require is_distinct(group)
  claim share(group, species, set) <= size_of(set)

  share_counts_places(group, species, set)
}

// The same for a group that has nobody in `a`, or nobody in `b`.
pub proof fn share_is_at_most_rest(
  group: [Position],
  species: [Position],
  set: [Block],
  a: [Block],
  b: [Block],
) {
  require is_distinct(group)

  spec in_a = bit_set.size_of_both(set, a)
  spec only_in_b = bit_set.size_of_either(set, a, b, room(set)) - in_a
  claim if share(group, species, a) == 0 { share(group, species, set) <= size_of(set) - in_a }
  claim if share(group, species, b) == 0 { share(group, species, set) <= size_of(set) - only_in_b }

  share_counts_places(group, species, set)
  unfold bit_set.size_of_either(set, a, b, room(set))
}

spec fn is_taken(group: [Position], species: [Position], at: Int) -> Bool {
  any member in group { place_in(species, member) == at }
}

proof fn share_counts_places(group: [Position], species: [Position], set: [Block]) {
  require is_distinct(group)
  claim share(group, species, set)
    == range_list(0, room(set)).count(at => has(set, at) and is_taken(group, species, at))

  if group.last() is some(last) {
    rest = group[..group.size - 1]
    place = place_in(species, last)
    share_counts_places(rest, species, set)
    unfold share(group, species, set)
    unfold share(rest, species, set)
    if has(set, place) {
      count_differs_at(
        range_list(0, room(set)),
        place,
        at => has(set, at) and is_taken(group, species, at),
        at => has(set, at) and is_taken(rest, species, at),
      )
    }
  }
}

// A group that's drawn from a list and a set is no larger than the list and its share of the set.
pub proof fn size_is_bounded(
  group: [Position],
  members: [Position],
  species: [Position],
  set: [Block],
) {
  require is_distinct(group)
  require every member in group { members.has(member) or has(set, place_in(species, member)) }
  claim group.size <= members.size + share(group, species, set)

  listed_are_few(group, members)
}

pub proof fn listed_are_few(group: [Position], members: [Position]) {
  require is_distinct(group)
  claim group.count(member => members.has(member)) <= members.size

  listed = group.filter(member => members.has(member))
  pigeonhole(listed, member => member, members)
}

pub proof fn part_is_no_larger(group: [Position], all: [Position]) {
  require is_distinct(group), is_part_of(group, all)
  claim group.size <= all.size

  listed_are_few(group, all)
}

pub proof fn share_is_split(
  group: [Position],
  species: [Position],
  set: [Block],
  a: [Block],
  b: [Block],
) {
  require every at in 0..room(set) { not has(set, at) or has(a, at) or has(b, at) }
  claim share(group, species, set) <= share(group, species, a) + share(group, species, b)
}

// Taking one place out of a set takes at most that species out of its share.
pub proof fn share_loses_one(
  group: [Position],
  species: [Position],
  before: [Block],
  after: [Block],
  place: Int,
) {
  require is_distinct(group)
  require every at in 0..room(before) { at == place or not has(before, at) or has(after, at) }
  claim share(group, species, before)
    <= share(group, species, after)
      + Int(any member in group { place_in(species, member) == place and place >= 0 })

  if group.size > 0 {
    rest = group[..group.size - 1]
    share_loses_one(rest, species, before, after, place)
  }
}
