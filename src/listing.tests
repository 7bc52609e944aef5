import random
import ./archive { PositionBits, Trail }

type Count = Int where 0 <= it <= 150

fn listed(archives: [Archive], count: Int, batch_size: Size) -> List<List<Position>> {
  var listing = Listing.new(archives, count, batch_size, sample_members: batch_size)
  var all = List<List<Position>>()
  while listing.next(archives) is some(batch) {
    expect batch.rank == all.size
    expect batch.members_above(archives) == (all.last() else [])
    for members in batch.unpack(archives).in_order() { all.push(members) }
  }

  all
}

// With many bits for a position, keys tie more often and links can't reach as far.
test "archives give back what was added, in order" (
  seed: Int,
  bits: PositionBits,
  count: Count,
  top: Count,
  batch_size: u8,
) {
  var rng = random.new(seed), added = List<List<Position>>()
  var archives = List.filled(rng.between(1, max_archives), Archive.new(bits))
  for edit archive in archives {
    var trail = Trail.new()
    for _ in 0..count {
      trail.truncate(rng.below(4))
      for _ in 0..=rng.below(3) {
        member = Position(rng.below(min(1 << bits, 9)) << rng.below(max(bits - 3, 1)))
        if not trail.members.has(member) { trail.push(member) }
      }

      archive.add(edit trail)
      added.push(trail.members.sorted())
    }
  }

  expected = copy added.sorted().sorted_by(members => -members.size).first_items(top)
  expect listed(archives, expected.size, batch_size) == expected
}

test "an archive that keeps its best gives those back, and can be added to" (
  seed: Int,
  bits: PositionBits,
  rounds: [(Count, Count); 3],
) {
  var rng = random.new(seed), held = List<List<Position>>()
  var archive = Archive.new(bits), trail = Trail.new()
  for (count, top) in rounds {
    for _ in 0..count {
      trail.truncate(rng.below(6))
      for _ in 0..=rng.below(3) {
        member = Position(rng.below(min(1 << bits, 12)))
        if not trail.members.has(member) { trail.push(member) }
      }

      if held.has(trail.members.sorted()) { continue }
      archive.add(edit trail)
      held.push(trail.members.sorted())
    }

    held = held.sorted().sorted_by(members => -members.size).first_items(top)
    archive.keep_only(best_links([archive], held.size))
    expect archive.count == held.size and archive.count_from(0) == held.size
    expect listed([archive], held.size, batch_members) == held
  }
}

// A sample here has 32, so these are sorted by samples of samples.
test "communities that all begin alike are listed in order, up to any place" (seed: Int) {
  var rng = random.new(seed), added = List<List<Position>>(), archives = List<Archive>()
  for _ in 0..rng.between(1, 4) {
    var archive = Archive.new(10)
    for _ in 0..500 {
      var trail = Trail.new()
      for at in 0..9 {
        trail.push(Position(if at < 3 { at } else { 4 * at + rng.below(4) }))
      }

      archive.add(edit trail)
      added.push(trail.members)
    }

    archives.push(archive)
  }

  count = rng.between(1, added.size)
  expect listed(archives, count, batch_size: 0) == added.sorted()[..count]
}

test "members are sorted, however many there are" {
  size = each(1, 2, 3, 5, 16, 17, 31, 32, 33, 47, 100, 589)
  ascending = List.filled_by(size, at => Position(at))
  var rng = random.new(size), archive = Archive.new(10)
  for _ in 0..17 {
    var members = copy ascending, trail = Trail.new()
    rng.shuffle(edit members)
    for member in members { trail.push(member) }
    archive.add(edit trail)
  }

  expect listed([archive], 17, batch_members) == List.filled(17, ascending)
}
