// Why the workers, between them, always hold each community just once.
part of search

spec fn holdings(workers: [Worker], group: [Position], atlas: Atlas) -> Int {
  workers.sum(worker => worker.holdings(group, atlas))
}

spec fn is_large_enough(group: [Position], workers: [Worker]) -> Bool {
  every worker in workers { group.size >= worker.ranking.min_size() }
}

// What a search claims of its workers.
spec fn are_accountable(workers: [Worker], atlas: Atlas) -> Bool {
  (every worker in workers { worker.is_sound(atlas) }) and every group: Group {
    if atlas.is_community(group) and is_large_enough(group, workers) {
      holdings(workers, group, atlas) == 1
    }
  }
}

spec fn has_communities_of(atlas: Atlas, catalog: [Niche], favorites: [Position]) -> Bool {
  every group: Group {
    if groups.is_community(catalog, favorites, group) { atlas.is_community(group) }
  }
}

spec fn count_from(workers: [Worker], size: Int) -> Int {
  workers.sum(worker => worker.ranking.count_from(size))
}

spec fn is_earned(min_size: Int, workers: [Worker], top: Top) -> Bool {
  min_size == 1 or count_from(workers, min_size) >= top
}

spec fn are_rightly_choosy(workers: [Worker], top: Top) -> Bool {
  every worker in workers {
    worker.ranking.tally.top == top and is_earned(worker.ranking.min_size(), workers, top)
  }
}

spec fn is_raised(ranking: Ranking, before: Ranking, size: Size) -> Bool {
  ranking.found == before.found
    and ranking.tally.top == before.tally.top
    and ranking.min_size() == max(before.min_size(), size)
}

proof fn fewer_are_larger(workers: [Worker], size: Int, larger: Int) {
  claim if size <= larger { count_from(workers, larger) <= count_from(workers, size) }
}

proof fn some_have_found_fewer(workers: [Worker], done: Int) {
  require 0 <= done < workers.size
  claim every size: Size {
    count_from(workers[..done + 1], size)
        == count_from(workers[..done], size) + workers[done].ranking.count_from(size)
      and count_from(workers[..done + 1], size) <= count_from(workers, size)
  }
}

proof fn work_keeps_them_right(workers: [Worker], before: [Worker], top: Top) {
  require are_rightly_choosy(before, top), workers.size == before.size
  require every at, worker in workers { worker.ranking.follows(before[at].ranking) }
  claim are_rightly_choosy(workers, top)

  prove every size: Size { count_from(workers, size) >= count_from(before, size) }
}

proof fn favorites_are_all(atlas: Atlas) {
  require atlas.species.is_empty()
  claim every group: Group {
    if atlas.is_community(group) {
      groups.is_distinct(group) and groups.is_same(atlas.favorites, group)
    }
  }
}

// Those before `done` have worked, and the rest are as they were.
spec fn have_worked(workers: [Worker], before: [Worker], done: Int, atlas: Atlas) -> Bool {
  workers.size == before.size and every at, worker in workers {
    if at < done {
      worker.is_sound(atlas) and worker.keeps_holdings_of(before[at], atlas)
    } else {
      identical(worker, before[at])
    }
  }
}

proof fn work_keeps_holdings(workers: [Worker], before: [Worker], atlas: Atlas) {
  require are_accountable(before, atlas), have_worked(workers, before, workers.size, atlas)
  claim are_accountable(workers, atlas)

  prove every group: Group {
    if atlas.is_community(group) and is_large_enough(group, workers) {
      holdings(workers, group, atlas) == 1
    }
  }
}

// They're sound, and have ruled out the same sizes.
spec fn are_as_choosy(workers: [Worker], before: [Worker], atlas: Atlas) -> Bool {
  workers.size == before.size and every at, worker in workers {
    worker.is_sound(atlas) and worker.ranking == before[at].ranking
  }
}

spec fn hold_the_same(workers: [Worker], before: [Worker], atlas: Atlas) -> Bool {
  are_as_choosy(workers, before, atlas) and every group: Group {
    holdings(workers, group, atlas) == holdings(before, group, atlas)
  }
}

proof fn two_have_traded(workers: [Worker], before: [Worker], a: Int, b: Int, atlas: Atlas) {
  require 0 <= a < before.size, 0 <= b < before.size, a != b, workers.size == before.size
  require every at, worker in workers { at == a or at == b or identical(worker, before[at]) }
  require every group: Group {
    workers[a].holdings(group, atlas) + workers[b].holdings(group, atlas)
      == before[a].holdings(group, atlas) + before[b].holdings(group, atlas)
  }

  claim every group: Group {
    holdings(workers, group, atlas) == holdings(before, group, atlas)
  }

  prove identical(workers, before.with_item_at(a, workers[a]).with_item_at(b, workers[b]))
}

spec fn is_undealt(at: Int, hand: Int, next: Int) -> Bool {
  at % worker_count > hand or at % worker_count == hand and at >= next
}

// How many regions have the group, of those in later hands, or in this one from `next` on.
spec fn count_undealt(
  pool: [Region],
  hand: Int,
  next: Int,
  group: [Position],
  atlas: Atlas,
) -> Int {
  opaque

  claim if hand >= worker_count { result == 0 }

  range_list(0, pool.size).count(
    at => is_undealt(at, hand, next) and pool.get(at) is some(region) and region.has(group, atlas)
  )
}

proof fn hand_is_the_same(
  pool: [Region],
  hand: Int,
  next: Int,
  other_hand: Int,
  other_next: Int,
  atlas: Atlas,
) {
  require every at in 0..pool.size {
    is_undealt(at, hand, next) == is_undealt(at, other_hand, other_next)
  }

  claim every group: Group {
    count_undealt(pool, hand, next, group, atlas)
      == count_undealt(pool, other_hand, other_next, group, atlas)
  }
}

proof fn one_is_dealt(pool: [Region], hand: Int, next: Int, atlas: Atlas) {
  require 0 <= next < pool.size, next % worker_count == hand
  claim every group: Group {
    count_undealt(pool, hand, next, group, atlas)
      == count_undealt(pool, hand, next + worker_count, group, atlas)
        + Int(pool[next].has(group, atlas))
  } by {
    count_differs_at(
      range_list(0, pool.size),
      next,
      at => is_undealt(at, hand, next)
        and pool.get(at) is some(region)
        and region.has(group, atlas),
      at => is_undealt(at, hand, next + worker_count)
        and pool.get(at) is some(region)
        and region.has(group, atlas),
    )
  }
}
