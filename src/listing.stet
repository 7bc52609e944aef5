// Reads communities back from archives in the order in which they're listed, a batch at a time.
// Larger communities come first, and ties go by the catalog's order, which is alphabetical.
import sorted/numbers
import ./archive { Archive, Chain, Entry }
import ./catalog { Position }
import ./sorting { lanes }

// A batch has about this many members in all, so that its text fits in a core's cache.
pub const batch_members = 12_288

// However many communities tie, no more members than this are unpacked together, unless the
// communities are so large that `min_unpacked` of them have more.
const max_unpacked_members = 262_144
const min_unpacked = 2 * lanes

const archive_bits = 3

pub const max_archives = 1 << archive_bits

// An entry as one number, which vectors can sort. The last bits of its key give way to the number
// of its archive.
type Reference = u64

inline fn reference_to(entry: Entry, archive: Size) -> Reference {
  (u64(entry.key >> archive_bits) << (32 + archive_bits)) | (u64(archive) << 32) | entry.link
}

inline fn key_of(reference: Reference) -> u64 { reference >> (32 + archive_bits) }

inline fn chain_of(reference: Reference, archives: [Archive]) -> Chain {
  archives[Int(reference >> 32) % max_archives].chain(u32.wrap(reference))
}

// Communities of one size that are next to each other in the listing, and are yet to be unpacked.
pub type Batch {
  // How many communities come before it.
  pub readonly rank: Int,
  pub readonly size: Size,
  references: List<Reference>,
}

pub type Listing {
  count: Int,
  batch_members: Size,
  rank: Int = 0,
  // The communities of the size that's being listed, by their keys. Those before `at` are done.
  size: Size,
  references: List<Reference> = [],
  at: Size = 0,
  // Up to here they're in their final order, so a batch can end anywhere.
  sorted_end: Size = 0,
}

// The archives have to hold at least `count` communities.
pub fn Listing.new(archives: [Archive], count: Int, batch_size: Size = batch_members) -> Listing {
  require archives.size <= max_archives

  largest_size = archives.map(archive => archive.largest_size()).max() else 0
  Listing { count, batch_members: batch_size, size: largest_size + 1 }
}

// Says whether it's too short to be worth starting threads for.
pub fn Listing.is_short(self) -> Bool { @count <= 2 * @batch_members / @size }

// This leaves most of the sorting to `Batch.unpack`, which other cores can do.
pub fn Listing.next(edit self, archives: [Archive]) -> Batch? {
  if @rank == @count { return none }
  while @at == @references.size { @load_next_size(archives) }

  wanted = max(@batch_members / @size / lanes, 1) * lanes
  limit = @at + min(@count - @rank, @references.size - @at)
  var end = min(@at + wanted, limit)

  // Those with equal keys go in one batch, unless there are too many, and they're put in order now.
  if end > @sorted_end {
    key = key_of(@references[end - 1])
    ties_end = @references.partition_point(other => key_of(other) <= key)
    if ties_end <= min(end + wanted / 4, limit) {
      end = ties_end
    } else {
      ties_start = @references.partition_point(other => key_of(other) < key)
      sort_fully(edit @references[ties_start..ties_end], @size, archives)
      @sorted_end = ties_end
    }
  }

  batch = Batch { rank: @rank, size: @size, references: copy @references[@at..end] }
  @rank += end - @at
  @at = end
  batch
}

fn Listing.load_next_size(edit self, archives: [Archive]) {
  @size -= 1
  (@at, @sorted_end) = (0, 0)
  @references.clear()
  for number, archive in archives {
    archive.visit_entries(@size, entry => @references.push(reference_to(entry, number)))
  }

  numbers.sort_u64s(edit @references)
}

fn sort_fully(edit references: [Reference], size: Size, archives: [Archive]) {
  order = Communities.of(references, size, archives).order
  references.copy_from(order.map(at => references[Int(at)]))
}

pub fn Batch.unpack(self, archives: [Archive]) -> Communities {
  Communities.of(@references, @size, archives)
}

// Communities of one size, each with its members in ascending order.
pub type Communities { size: Size, members: List<Position>, order: List<u64> }

fn Communities.of(references: [Reference], size: Size, archives: [Archive]) -> Communities {
  members = members_of(references, size, archives)
  Communities {
    size,
    members,
    order: sorting.order_of_rows(members, size, archives[0].position_bits),
  }
}

pub fn Communities.in_order(self) -> List<[Position]> {
  @order.map(at => @members.chunk(Int(at), @size))
}

// It works on 16 communities side by side, so that their reads overlap and a vector can sort them.
simd fn members_of(references: [Reference], size: Size, archives: [Archive]) -> List<Position> {
  require references.size <= min_unpacked or references.size * size <= max_unpacked_members

  var members = List.filled(references.size * size, Position(0))
  position_bits = archives[0].position_bits
  var columns = List.filled(size, [Position(0); lanes])
  for start in 0..references.size by lanes {
    group = references[start..].first_items(lanes)
    var chains = [archives[0].chain(0); lanes]
    for lane in 0..lanes {
      chains[lane] = chain_of(group[min(lane, group.size - 1)], archives)
    }

    for edit column in columns {
      for lane in 0..lanes { column[lane] = chains[lane].next(position_bits) }
    }

    sorting.sort_lanes(edit columns)
    for lane in 0..group.size {
      for at, edit member in members.chunk(start + lane, size) { member = columns[at][lane] }
    }
  }

  members
}
