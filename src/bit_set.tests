const capacity = 1025  // The last block has just one number.

type Member = Int where 0 <= it < capacity

fn set_of(members: [Member]) -> BitSet {
  BitSet.of(capacity, number => members.any(m => m == number))
}

fn numbers_where(keep: fn(Member) -> Bool) -> List<Size> {
  var numbers = List<Size>()
  for number in 0..capacity {
    if keep(number) { numbers.push(number) }
  }

  numbers
}

test "sets agree with plain lists" (
  only_a: List<Member>,
  only_b: List<Member>,
  both: List<Member>,
) {
  (xs, ys) = (only_a + both, only_b + both)
  (a, b) = (set_of(xs), set_of(ys))
  members = numbers_where(n => xs.has(n))
  expect a.members() == members
  expect a.count() == members.size
  expect a.is_empty() == members.is_empty()
  expect a.first() == members.first()
  expect a.last() == members.last()

  var result = BitSet.of(capacity, _ => true)
  result.set_to_intersection(a, b)
  expect result.members() == numbers_where(n => xs.has(n) and ys.has(n))
  expect a.overlap(b) == result.members().size
  result.set_to_difference(a, b)
  expect result.members() == numbers_where(n => xs.has(n) and not ys.has(n))
  result.set_to(b)
  result.remove_all(a)
  expect result.members() == numbers_where(n => ys.has(n) and not xs.has(n))
}

test "every position can be added, found and removed" {
  var set = BitSet.new(capacity)
  for number in 0..capacity {
    set.add(number)
    expect set.members() == [number] and set.count() == 1
    expect set.first() == number and set.last() == number
    set.remove(number)
    expect set.is_empty()
  }

  expect BitSet.of(capacity, _ => true).count() == capacity
}

test "a visit stops when it's told to" {
  var visited = List<Size>()
  set_of([3, 64, 600, 1024]).visit_while(number => {
    visited.push(number)
    number < 64
  })

  expect visited == [3, 64]
}
