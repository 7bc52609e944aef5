// The search for the largest communities, which goes a round at a time. Workers run side by side in
// a round, and only hear from each other between rounds, so no result depends on their timing.
part proofs/search

import ./archive { Trail }
import ./atlas { Atlas }
import ./budget { Budget }
import ./catalog { Position }
import ./groups { Group }
import ./listing
import ./niche { Niche, Niches }
import ./ranking { Largest, Ranking }
import ./region { Region, are_sound, count_having }
import ./tally { Tally, Top }
import ./worker { Task, Worker }

// That's eight, each with an archive. It doesn't depend on the machine, so that a search takes the
// same steps on any.
const worker_count = listing.max_archives

// These change how long a search takes, and never its answer. Tests set them low, so that a small
// catalog takes the paths that a large one does.
pub data Tuning {
  species_per_cut: Size,
  // A region is halved only if that rules out about this many species.
  min_gain: Size,
  // One worker has the first round to itself, so that a small search starts no threads.
  first_round: Budget,
  // This is for each worker.
  round: Budget,
}

pub fn Tuning.usual(species_count: Size, top: Top) -> Tuning {
  round = Budget { steps: 4096, effort: 150_000 }
  Tuning {
    species_per_cut: 16,
    // Small regions pay only if most are ruled out, which fewer are for a long list. They also cost
    // more in a large catalog.
    min_gain: 12 + min(top.isqrt() / 8, 100) + species_count / 2048,
    first_round: if species_count <= 1024 {
      Budget { steps: 16_384, effort: 600_000 }
    } else {
      round
    },
    round,
  }
}

pub type Search { task: Task, top: Top, tuning: Tuning, workers: List<Worker> }
  claim @task.favorites == @task.atlas.favorites and 1 <= @workers.size <= worker_count
  claim every worker in @workers { worker.is_sound(@task.atlas) }

  // No community is dropped or done twice: it's in just one region or walk, or was found just once.
  claim every group: Group {
    if @task.atlas.is_community(group) and is_large_enough(group, @workers) {
      holdings(@workers, group, @task.atlas) == 1
    }
  }

  // A size is ruled out only once enough that are larger have been found to fill the list.
  claim are_rightly_choosy(@workers, @top)

pub spec fn Search.is_for(self, catalog: [Niche], favorites: [Position], top: Top) -> Bool {
  @top == top and has_communities_of(@task.atlas, catalog, favorites)
}

pub spec fn Search.times_found(self, group: [Position]) -> Int {
  @workers.sum(worker => worker.ranking.times_found(group))
}

// How many of the groups that it has found have more species than this.
pub spec fn Search.count_above(self, size: Int) -> Int { count_from(@workers, size + 1) }

pub proof fn Search.finds_each_once(
  self,
  catalog: [Niche],
  favorites: [Position],
  top: Top,
  group: Group,
) {
  require @is_for(catalog, favorites, top),
    groups.is_community(catalog, favorites, group),
    group.size > 0

  claim @count_above(group.size) >= top or @times_found(group) <= 1
  claim @count_above(group.size) >= top or @times_found(group) == 1 or not @is_complete()

  prove every worker in @workers {
    group.size >= worker.ranking.min_size() or @count_above(group.size) >= top
  } by {
    fewer_are_larger(@workers, group.size + 1, worker.ranking.min_size())
  }
}

// The favorites have to be different species that all get along.
pub fn Search.new(catalog: Niches, favorites: [Position], top: Top, tuning: Tuning) -> Search {
  proved require every own in catalog.each { own.is_real() }
  claim result.is_for(catalog.each, favorites, top)

  atlas = Atlas.of(catalog, favorites, tuning.species_per_cut)
  task = Task { atlas, favorites, min_gain: tuning.min_gain }
  var worker = Worker.new(task, Ranking.new(top, catalog.each.size))
  if task.atlas.species.is_empty() {
    var trail = Trail.new()
    for favorite in favorites { trail.push(favorite) }
    proof favorites_are_all(task.atlas)
    worker.ranking.offer(edit trail)
  } else {
    worker.parcel.push(Region.whole(task.atlas))
  }

  Search { task, top, tuning, workers: [worker] }
}

pub fn Search.is_complete(self) -> Bool { @workers.all(worker => worker.is_idle()) }

pub fn Search.steps(self) -> Int { @workers.sum(worker => worker.steps) }

// Searches for a short while, and for no more than `max_steps` steps.
pub fn Search.advance(edit self, max_steps: Int) {
  claim @task == old @task and @top == old @top

  is_first = @steps() == 0
  if not is_first { @confer() }

  spec conferred = @workers
  budget = if is_first { @tuning.first_round } else { @tuning.round }
  if not is_first and max_steps / worker_count >= budget.steps {
    @workers.parallel_each((done, edit worker) => {
      invariant have_worked(@workers, conferred, done, @task.atlas)
      invariant every at in 0..done { @workers[at].ranking.follows(conferred[at].ranking) }

      worker.work(@task, budget)
    })

    proof work_keeps_holdings(@workers, conferred, @task.atlas)
    proof work_keeps_them_right(@workers, conferred, @top)
    return
  }

  // They take turns, which comes to the same thing unless the steps run out.
  var steps_left = max_steps
  for done, edit worker in @workers {
    invariant have_worked(@workers, conferred, done, @task.atlas)
    invariant every at in 0..done { @workers[at].ranking.follows(conferred[at].ranking) }

    before = worker.steps
    worker.work(@task, Budget { ..budget, steps: min(budget.steps, steps_left) })
    steps_left -= worker.steps - before
  }

  proof work_keeps_holdings(@workers, conferred, @task.atlas)
  proof work_keeps_them_right(@workers, conferred, @top)
}

// Tells each worker how large a community now has to be, and evens out their work.
fn Search.confer(edit self) {
  spec atlas = @task.atlas
  while @workers.size < worker_count {
    invariant @workers.size >= 1
      and @workers.size <= worker_count
      and are_accountable(@workers, atlas)
    invariant are_rightly_choosy(@workers, @top)

    @workers.push(Worker.new(@task, @workers[0].ranking.sibling()))
  }

  var total = Tally.new(@top)
  for done, worker in @workers {
    invariant total.top == @top and is_earned(total.min_size, @workers, @top)
    invariant every size: Size { total.count_from(size) <= count_from(@workers[..done], size) }

    total.include(worker.ranking.tally)
    proof some_have_found_fewer(@workers, done)
  }

  spec before = @workers
  for done, edit worker in @workers {
    invariant have_worked(@workers, before, done, atlas)
    invariant every at in 0..done {
      is_raised(@workers[at].ranking, before[at].ranking, total.min_size)
    }

    worker.ranking.raise_min_size(total.min_size)
  }

  @deal_regions()
  @share_walks()
}

// Deals each parcel out like cards, so that every worker gets some of its best and some of its
// worst.
fn Search.deal_regions(edit self) {
  proved require @workers.size == worker_count

  spec atlas = @task.atlas
  var pool = List<Region>()
  for edit worker in @workers {
    invariant every group: Group {
      holdings(@workers, group, atlas) + count_having(pool, group, atlas)
        == holdings(old @workers, group, atlas)
    }

    pool.extend(worker.parcel)
    worker.parcel.clear()
  }

  for first, edit worker in @workers {
    invariant are_as_choosy(@workers, old @workers, atlas)
    invariant every group: Group {
      holdings(@workers, group, atlas) + count_undealt(pool, first, 0, group, atlas)
        == holdings(old @workers, group, atlas)
    }

    deal_hand(edit worker.parcel, pool, first, proof_only(atlas))
  }
}

inline fn deal_hand(
  edit parcel: List<Region>,
  pool: [Region],
  first: Size,
  atlas: ProofOnly<Atlas>,
) {
  proved require first < worker_count, are_sound(parcel, atlas), are_sound(pool, atlas)
  claim are_sound(parcel, atlas)
  claim every group: Group {
    count_having(parcel, group, atlas) + count_undealt(pool, first + 1, 0, group, atlas)
      == count_having(old parcel, group, atlas) + count_undealt(pool, first, 0, group, atlas)
  }

  var at = first
  while at < pool.size {
    invariant every group: Group {
      count_having(parcel, group, atlas) + count_undealt(pool, first, at, group, atlas)
        == count_having(old parcel, group, atlas) + count_undealt(pool, first, 0, group, atlas)
    }

    proof one_is_dealt(pool, first, at, atlas)
    parcel.push(pool[at])
    at += worker_count
  }

  proof hand_is_the_same(pool, first, at, first + 1, 0, atlas)
}

// Has each idle worker help the next one that has some of a walk to spare.
fn Search.share_walks(edit self) {
  atlas: ProofOnly<Atlas> = proof_only(@task.atlas)
  var next = 0
  for helper in 0..worker_count {
    if not @workers[helper].is_idle() { continue }

    for _ in 0..worker_count {
      invariant hold_the_same(@workers, old @workers, atlas)

      next = (next + 1) % worker_count
      if @workers[next].can_share_walk() {
        spec before = @workers
        @workers.edit_two(next, helper, (edit busy, edit idle) => busy.share_walk(edit idle, atlas))
        proof two_have_traded(@workers, before, next, helper, atlas)
        break
      }
    }
  }
}

pub fn Search.finish(take self) -> Largest {
  claim result.count >= 0

  var rankings = List<Ranking>()
  for worker in take @workers { rankings.push(take worker.ranking) }
  Largest.of(rankings)
}
