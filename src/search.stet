// The search for the largest communities, which goes a round at a time. Workers run side by side in
// a round, and only hear from each other between rounds, so no result depends on their timing.
import ./archive { Trail }
import ./atlas { Atlas }
import ./budget { Budget }
import ./catalog { Position }
import ./listing
import ./niche { Niches }
import ./ranking { Largest, Ranking }
import ./region { Region }
import ./tally { Tally, Top }
import ./worker { Task, Worker }

// That's eight, each with an archive. It doesn't depend on the machine, so that a search takes the
// same steps on any.
const worker_count = listing.max_archives

// These change how long a search takes, and never its answer. Tests set them low, so that a small
// catalog takes the paths that a large one does.
pub data Tuning {
  species_per_cut: Size,
  // A region is halved only if that rules out about this many species.
  min_gain: Size,
  // One worker has the first round to itself, so that a small search starts no threads.
  first_round: Budget,
  // This is for each worker.
  round: Budget,
}

pub fn Tuning.usual(species_count: Size, top: Top) -> Tuning {
  round = Budget { steps: 4096, effort: 150_000 }
  Tuning {
    species_per_cut: 16,
    // Small regions pay only if most are ruled out, which fewer are for a long list. They also cost
    // more in a large catalog.
    min_gain: 12 + min(top.isqrt() / 8, 100) + species_count / 2048,
    first_round: if species_count <= 1024 {
      Budget { steps: 16_384, effort: 600_000 }
    } else {
      round
    },
    round,
  }
}

pub type Search { task: Task, tuning: Tuning, workers: List<Worker> }

// The favorites have to be different species that all get along.
pub fn Search.new(catalog: Niches, favorites: [Position], top: Top, tuning: Tuning) -> Search {
  proved require every own in catalog.each { own.is_real() }

  atlas = Atlas.of(catalog, favorites, tuning.species_per_cut)
  task = Task { atlas, favorites, min_gain: tuning.min_gain }
  var worker = Worker.new(task, Ranking.new(top, catalog.each.size))
  if task.atlas.species.is_empty() {
    var trail = Trail.new()
    for favorite in favorites { trail.push(favorite) }
    worker.ranking.offer(edit trail)
  } else {
    worker.parcel.push(Region.whole(task.atlas))
  }

  Search { task, tuning, workers: [worker] }
}

pub fn Search.is_complete(self) -> Bool { @workers.all(worker => worker.is_idle()) }

pub fn Search.steps(self) -> Int { @workers.sum(worker => worker.steps) }

// Searches for a short while, and for no more than `max_steps` steps.
pub fn Search.advance(edit self, max_steps: Int) {
  is_first = @steps() == 0
  if not is_first { @confer() }

  budget = if is_first { @tuning.first_round } else { @tuning.round }
  if not is_first and max_steps / worker_count >= budget.steps {
    @workers.parallel_each((_, edit worker) => worker.work(@task, budget))
    return
  }

  // They take turns, which comes to the same thing unless the steps run out.
  var steps_left = max_steps
  for edit worker in @workers {
    before = worker.steps
    worker.work(@task, Budget { ..budget, steps: min(budget.steps, steps_left) })
    steps_left -= worker.steps - before
  }
}

// Tells each worker how large a community now has to be, and evens out their work.
fn Search.confer(edit self) {
  while @workers.size < worker_count {
    @workers.push(Worker.new(@task, @workers[0].ranking.sibling()))
  }

  var total = Tally.new(@workers[0].ranking.tally.top)
  for worker in @workers { total.include(worker.ranking.tally) }
  for edit worker in @workers { worker.ranking.raise_min_size(total.min_size) }

  @deal_regions()
  @share_walks()
}

// Deals each parcel out like cards, so that every worker gets some of its best and some of its
// worst.
fn Search.deal_regions(edit self) {
  var pool = List<Region>()
  for edit worker in @workers {
    pool.extend(worker.parcel)
    worker.parcel.clear()
  }

  for first, edit worker in @workers {
    for at in first..pool.size by worker_count { worker.parcel.push(pool[at]) }
  }
}

// Has each idle worker help the next one that has some of a walk to spare.
fn Search.share_walks(edit self) {
  var next = 0
  for helper in 0..worker_count {
    if not @workers[helper].is_idle() { continue }

    for _ in 0..worker_count {
      next = (next + 1) % worker_count
      if @workers[next].can_share_walk() {
        @workers.edit_two(next, helper, (edit busy, edit idle) => busy.share_walk(edit idle))
        break
      }
    }
  }
}

pub fn Search.finish(take self) -> Largest {
  var rankings = List<Ranking>()
  for worker in take @workers { rankings.push(take worker.ranking) }
  Largest.of(rankings)
}
