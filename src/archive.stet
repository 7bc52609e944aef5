// Holds many communities in little memory. One that a search finds has most of its members in
// common with the one before, so they're kept as a tree, and each costs about 18 bytes.
import ./catalog { Position }

// A partial community, whose members are in the order in which a search added them.
pub type Trail {
  pub readonly members: List<Position> = [],
  // How many members have stayed since an archive last saw it.
  unchanged: Size = 0,
}

pub fn Trail.new() -> Trail { Trail {} }

pub inline fn Trail.push(edit self, member: Position) { @members.push(member) }

pub inline fn Trail.truncate(edit self, size: Size) {
  @members.truncate(size)
  @unchanged = min(@unchanged, size)
}

pub data Entry {
  // The first bits of its members in ascending order. Of two communities of one size, that with the
  // lower key is listed first.
  key: u32,
  // Where its chain of links starts.
  link: u32,
}

// The lowest three positions in a group, in ascending order.
type Lowest = [Position; 3]

// A member of the last community that was added, with the lowest of those up to it.
type Mark { link: u32, lowest: Lowest }

// A list that never moves much, since the memory that it left behind would seldom be used again.
type Pages { full: List<List<Entry>> = [], last: List<Entry> = [] }

const page_size = 256

inline fn Pages.push(edit self, entry: Entry) {
  if @last.size == page_size {
    @full.push(@last.take())
    @last.reserve_exact(page_size)
  }

  @last.push(entry)
}

pub type PositionBits = Int where 1 <= it <= 31

pub type Archive {
  pub readonly position_bits: PositionBits,
  // Each has a member in its low bits, and above those, how far back the link of the one before is.
  links: List<u32> = [],
  entries_by_size: List<Pages> = [],
  pub readonly count: Int = 0,
  marks: List<Mark> = [],
}

pub fn Archive.new(position_bits: PositionBits) -> Archive { Archive { position_bits } }

// The trail has to be the one that was last added, or a new one.
pub inline fn Archive.add(edit self, edit trail: Trail) {
  @marks.truncate(trail.unchanged)
  if @marks.last() is some(last) and ((@links.size - last.link) >> (32 - @position_bits)) != 0 {
    @marks.clear()  // It's too far back for a link to reach, so the chain starts afresh.
  }

  var mark = @marks.last() else Mark { link: u32(@links.size), lowest: [u32.max_value(); 3] }
  for member in trail.members[@marks.size..] {
    link = u32(@links.size)
    @links.push(((link - mark.link) << @position_bits) | member)
    [a, b, c] = mark.lowest
    mark = Mark { link, lowest: [min(a, member), min(b, max(a, member)), min(c, max(b, member))] }
    @marks.push(mark)
  }

  size = trail.members.size
  trail.unchanged = size
  if size >= @entries_by_size.size { @entries_by_size.grow_to(size + 1, Pages {}) }
  @entries_by_size[size].push(Entry { key: @key_of(mark.lowest), link: mark.link })
  @count += 1
}

// Drops all but the communities whose chains start at these links. Those go on sharing the members
// that they did, and links only come closer together, so each can still reach the one before.
pub fn Archive.keep_only(edit self, starts: [u32]) {
  claim @link_count() <= (old self).link_count()

  var is_start = List.filled(@links.size, false)
  for link in starts { is_start[link] = true }

  var is_used = copy is_start
  for at, bits in reverse @links {
    if is_used[at] { is_used[at - (bits >> @position_bits)] = true }
  }

  var moved_to = List.filled(@links.size, u32(0)), link_count = 0
  for at in 0..@links.size {
    if not is_used[at] { continue }

    (before, member) = (at - (@links[at] >> @position_bits), member_of(@links[at], @position_bits))
    moved_to[at] = u32(link_count)
    @links[link_count] = ((moved_to[at] - moved_to[before]) << @position_bits) | member
    link_count += 1
  }

  @links.truncate(link_count)
  for size in 0..@entries_by_size.size {
    var kept = Pages {}
    @visit_entries(size, entry => {
      if is_start[entry.link] { kept.push(Entry { ..entry, link: moved_to[entry.link] }) }
    })

    @entries_by_size[size] = kept
  }

  @count = starts.size
  @marks.clear()
}

inline fn Archive.key_of(self, lowest: Lowest) -> u32 {
  var key: u32 = 0
  for position in reverse lowest {
    key = (position <<% (32 - @position_bits)) | (key >> @position_bits)
  }

  key
}

// Most of its memory is in its links.
pub spec fn Archive.link_count(self) -> Int { @links.size }

pub fn Archive.largest_size(self) -> Size { max(@entries_by_size.size - 1, 0) }

// Returns how many of its communities have at least this size.
pub fn Archive.count_from(self, size: Size) -> Int {
  @entries_by_size[min(size, @entries_by_size.size)..].sum(
    pages => pages.full.size * page_size + pages.last.size
  )
}

pub inline fn Archive.visit_entries(self, size: Size, visit: fn(Entry)) {
  pages = @entries_by_size.get(size) else return
  for page in pages.full {
    for entry in page { visit(entry) }
  }

  for entry in pages.last { visit(entry) }
}

// Reads a community's members, from the last that was added to the first.
pub type Chain { links: [u32], at: u32 }

pub inline fn Archive.chain(self, link: u32) -> Chain { Chain { links: @links, at: link } }

pub inline fn Chain.next(edit self, position_bits: PositionBits) -> Position {
  bits = @links[@at]
  @at -= bits >> position_bits
  member_of(bits, position_bits)
}

inline fn member_of(bits: u32, position_bits: PositionBits) -> Position {
  bits & ((u32(1) << position_bits) - 1)
}
