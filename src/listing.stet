// Reads communities back from archives in the order in which they're listed, a batch at a time.
// Larger communities come first, and ties go by the catalog's order, which is alphabetical.
import sorted/numbers
import ./archive { Archive, Chain, Entry }
import ./catalog { Position }
import ./sorting { lanes }

// A batch has about this many members in all, so that its text fits in a core's cache.
pub const batch_members = 12_288

// However many communities tie, no more members than this are unpacked together, unless the
// communities are so large that `min_unpacked` of them have more.
const max_unpacked_members = 262_144
const min_unpacked = 2 * lanes

const archive_bits = 3

pub const max_archives = 1 << archive_bits

// An entry as one number, which vectors can sort. The last bits of its key give way to the number
// of its archive.
type Reference = u64

const key_shift = 32 + archive_bits

inline fn reference_to(entry: Entry, archive: Size) -> Reference {
  (u64(entry.key >> archive_bits) << key_shift) | (u64(archive) << 32) | entry.link
}

inline fn key_of(reference: Reference) -> u64 { reference >> key_shift }

inline fn with_key(reference: Reference, key: Size) -> Reference {
  (u64(key) << key_shift) | (reference & ((1 << key_shift) - 1))
}

inline fn chain_of(reference: Reference, archives: [Archive]) -> Chain {
  archives[Int(reference >> 32) % max_archives].chain(u32.wrap(reference))
}

// Communities of one size that are next to each other in the listing, and are yet to be unpacked.
pub type Batch {
  // How many communities come before it.
  pub readonly rank: Int,
  pub readonly size: Size,
  references: List<Reference>,
  previous: Tail,
}

// The communities that share a batch's last key. Only unpacking them tells which is listed last.
type Tail { size: Size, references: List<Reference> }

pub type Listing {
  pub readonly count: Int,
  batch_members: Size,
  sample_members: Size,
  // How many communities have been put in batches.
  pub readonly rank: Int = 0,
  // The communities of the size that's being listed, by their keys. Those before `at` are done.
  size: Size,
  references: List<Reference> = [],
  at: Size = 0,
  // How many of those just before `at` are the last batch's tail.
  tail_count: Size = 0,
  // The ends of the runs around `at` that have been given new keys, with the innermost last. Keys
  // can be compared only within one run.
  run_ends: List<Size> = [],
}

// The archives have to hold at least `count` communities. The sizes don't change what's listed.
pub fn Listing.new(
  archives: [Archive],
  count: Int,
  batch_size: Size = batch_members,
  sample_members: Size = max_unpacked_members,
) -> Listing {
  require archives.size <= max_archives

  largest_size = archives.map(archive => archive.largest_size()).max() else 0
  Listing { count, batch_members: batch_size, sample_members, size: largest_size + 1 }
}

// Says whether it's too short to be worth starting threads for.
pub fn Listing.is_short(self) -> Bool { @count <= 2 * @batch_members / @size }

// This leaves most of the sorting to `Batch.unpack`, which other cores can do. But many large ties
// can still take many seconds, so it calls `pause` often while it sorts those.
pub fn Listing.next(edit self, archives: [Archive], pause: fn() = carry_on) -> Batch? {
  if @rank == @count { return none }

  previous = Tail { size: @size, references: copy @references[@at - @tail_count..@at] }
  while @at == @references.size { @load_next_size(archives) }

  count = @prepare_batch(archives, pause)
  references = copy @references[@at..@at + count]
  last_key = key_of(references[count - 1])
  @tail_count = count - references.partition_point(other => key_of(other) < last_key)

  batch = Batch { rank: @rank, size: @size, references, previous }
  @rank += count
  @at += count
  batch
}

pub fn carry_on() {}

// Returns how many communities go in the next batch. Those with equal keys go in the same one, so
// if there are too many of them, they're given keys that tell them apart.
fn Listing.prepare_batch(edit self, archives: [Archive], pause: fn()) -> Size {
  left = @count - @rank
  wanted = min(max(@batch_members / @size / lanes, 1) * lanes, left)
  while @run_ends.last() == @at { _ = @run_ends.pop() }

  loop {
    edit run = @references[@at..@run_ends.last() else @references.size]
    key = key_of(run[min(wanted, run.size) - 1])
    ties_end = run.partition_point(other => key_of(other) <= key)
    if ties_end <= min(wanted + wanted / 4, left) { return ties_end }

    ties_start = run.partition_point(other => key_of(other) < key)
    if ties_start > 0 { return ties_start }

    sample_size = max(@sample_members / @size, min_unpacked)
    sort_by_sample(edit run[..ties_end], @size, archives, sample_size, pause)
    @run_ends.push(@at + ties_end)
  }
}

fn Listing.load_next_size(edit self, archives: [Archive]) {
  @size -= 1
  @at = 0
  @run_ends.clear()
  @references.clear()
  for number, archive in archives {
    archive.visit_entries(@size, entry => @references.push(reference_to(entry, number)))
  }

  numbers.sort_u64s(edit @references)
}

// Gives communities new keys, and sorts them by those. There may be too many to unpack together, so
// a key is a place in a sorted sample of them: odd for one of the sample, and even for the gaps.
fn sort_by_sample(
  edit run: [Reference],
  size: Size,
  archives: [Archive],
  sample_size: Size,
  pause: fn(),
) {
  count = min(sample_size, run.size)
  for at in 0..count { run.swap(at, at * run.size / count) }

  sample = Communities.of(run[..count], size, archives)
  for place, at in sample.order { run[Int(at)] = with_key(run[Int(at)], 2 * place + 1) }

  landmarks = sample.in_order()
  for start in count..run.size by count {
    pause()
    edit part = run[start..min(start + count, run.size)]
    members = members_of(part, size, archives)
    for at, edit reference in part {
      community = members.chunk(at, size)
      reference = with_key(reference, 2 * landmarks.partition_point(other => other < community))
    }
  }

  numbers.sort_u64s(edit run)
}

// Returns the links of an archive's first `count` communities, in no order. With no limit on a
// batch, only the ties for the last place have to be unpacked.
pub fn best_links(archives: [Archive; 1], count: Int) -> List<u32> {
  var listing = Listing.new(archives, count, batch_size: Size.max_items()), links = List<u32>()
  links.reserve_exact(count)
  while listing.next(archives) is some(batch) {
    for reference in batch.references { links.push(u32.wrap(reference)) }
  }

  links
}

pub fn Batch.unpack(self, archives: [Archive]) -> Communities {
  Communities.of(@references, @size, archives)
}

// Returns the members of the community that's listed directly above the batch, if there is one.
pub fn Batch.members_above(self, archives: [Archive]) -> List<Position> {
  if @rank == 0 { return [] }

  tail = Communities.of(@previous.references, @previous.size, archives)
  tail.in_order().last() else panic("no batch is empty")
}

// Communities of one size, each with its members in ascending order.
pub type Communities { size: Size, members: List<Position>, order: List<u64> }

fn Communities.of(references: [Reference], size: Size, archives: [Archive]) -> Communities {
  members = members_of(references, size, archives)
  Communities {
    size,
    members,
    order: sorting.order_of_rows(members, size, archives[0].position_bits),
  }
}

pub fn Communities.in_order(self) -> List<[Position]> {
  @order.map(at => @members.chunk(Int(at), @size))
}

// It works on 16 communities side by side, so that their reads overlap and a vector can sort them.
simd fn members_of(references: [Reference], size: Size, archives: [Archive]) -> List<Position> {
  require references.size <= min_unpacked or references.size * size <= max_unpacked_members

  var members = List.filled(references.size * size, Position(0))
  position_bits = archives[0].position_bits
  var columns = List.filled(size, [Position(0); lanes])
  for start in 0..references.size by lanes {
    group = references[start..].first_items(lanes)
    var chains = [archives[0].chain(0); lanes]
    for lane in 0..lanes {
      chains[lane] = chain_of(group[min(lane, group.size - 1)], archives)
    }

    for edit column in columns {
      for lane in 0..lanes { column[lane] = chains[lane].next(position_bits) }
    }

    sorting.sort_lanes(edit columns)
    for lane in 0..group.size {
      for at, edit member in members.chunk(start + lane, size) { member = columns[at][lane] }
    }
  }

  members
}
