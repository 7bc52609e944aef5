// How a tally's totals change with one of its counts.
part of tally

proof fn total_has_its_first(counts: [Int], size: Int) {
  require 0 <= size < counts.size
  claim total_from(counts, size) == counts[size] + total_from(counts, size + 1)
}

proof fn totals_rise(before: [Int], after: [Int], size: Int, count: Int) {
  require 0 <= size < after.size, before.size <= after.size
  require every at, total in after {
    total == (before.get(at) else 0) + if at == size { count } else { 0 }
  }

  claim every least: Size {
    total_from(after, least) == total_from(before, least) + if size >= least { count } else { 0 }
  } by {
    total_rises(before, after, size, count, least)
  }
}

proof fn total_rises(before: [Int], after: [Int], size: Int, count: Int, least: Int) {
  require 0 <= size < after.size, before.size <= after.size, least >= 0
  require every at, total in after {
    total == (before.get(at) else 0) + if at == size { count } else { 0 }
  }

  decreases max(after.size - least, 0)
  claim total_from(after, least)
    == total_from(before, least) + if size >= least { count } else { 0 }

  if least < after.size { total_rises(before, after, size, count, least + 1) }
}

proof fn totals_fall(counts: [Int]) {
  require every count in counts { count >= 0 }
  claim every least: Size {
    every size: Size {
      0 <= total_from(counts, max(least, size)) <= total_from(counts, least)
    }
  }
}
