const capacity = 1025  // The last block has just one number.

type Member = Int where 0 <= it < capacity

fn set_of(members: [Member]) -> List<Block> {
  var set = List.filled(width_for(capacity), empty_block)
  fill(edit set, capacity, lane => masks.bitmask_x32(bit => members.any(m => m == lane * 32 + bit)))
  set
}

fn members_of(set: [Block]) -> List<Size> {
  var found = List<Size>()
  for number in members(set) { found.push(number) }
  found
}

fn numbers_where(keep: fn(Member) -> Bool) -> List<Size> {
  var numbers = List<Size>()
  for number in 0..capacity {
    if keep(number) { numbers.push(number) }
  }

  numbers
}

test "sets agree with plain lists" (
  only_a: List<Member>,
  only_b: List<Member>,
  both: List<Member>,
) {
  (xs, ys) = (only_a + both, only_b + both)
  (a, b) = (set_of(xs), set_of(ys))
  expected = numbers_where(n => xs.has(n))
  expect members_of(a) == expected
  expect count(a) == expected.size
  expect is_empty(a) == expected.is_empty()
  expect first(a) == expected.first()

  var result = copy a
  keep_only(edit result, b)
  expect members_of(result) == numbers_where(n => xs.has(n) and ys.has(n))
  expect overlap(a, b) == members_of(result).size
  set_to(edit result, b)
  remove_all(edit result, a)
  expect members_of(result) == numbers_where(n => ys.has(n) and not xs.has(n))
}

test "every position can be added, found and removed" {
  var set = set_of([])
  for number in 0..capacity {
    flip(edit set, number)
    expect members_of(set) == [number] and count(set) == 1 and first(set) == number
    flip(edit set, number)
    expect is_empty(set)
  }
}

test "a set can be filled up to any number" {
  var set = set_of([5, 1024])
  end = each(0, 1, 31, 32, 33, 512, capacity)
  fill_below(edit set, end)
  expect members_of(set) == numbers_where(n => n < end)
}

test "a visit stops when it's told to" {
  var visited = List<Size>()
  set = set_of([3, 64, 600, 1024])
  for number in members(set) {
    visited.push(number)
    if number >= 64 { break }
  }

  expect visited == [3, 64]
}
