// The search for the largest communities, which goes a round at a time.
import ./archive { Trail }
import ./atlas { Atlas }
import ./catalog { Position }
import ./niche { Niches }
import ./ranking { Largest, Ranking, Top }
import ./region { Region }
import ./worker { Task, Worker }

// These change how long a search takes, and never its answer. Tests set them low, so that a small
// catalog takes the paths that a large one does.
pub data Tuning {
  species_per_cut: Size = 16,
  // A region is halved only if that rules out about this many species.
  min_gain: Size = 24,
  steps_per_round: Size = 1024,
}

pub type Search { task: Task, tuning: Tuning, worker: Worker, pub readonly steps: Int = 0 }

// The favorites have to be different species that all get along.
pub fn Search.new(
  catalog: Niches,
  favorites: [Position],
  top: Top,
  tuning: Tuning = Tuning {},
) -> Search {
  atlas = Atlas.of(catalog, favorites, tuning.species_per_cut)
  task = Task { atlas, favorites, min_gain: tuning.min_gain }
  var worker = Worker.new(task, Ranking.new(top, catalog.each.size))
  if task.atlas.species.is_empty() {
    var trail = Trail.new()
    for favorite in favorites { trail.push(favorite) }
    worker.ranking.offer(edit trail)
  } else {
    worker.accept(Region.whole(task.atlas))
  }

  Search { task, tuning, worker }
}

pub fn Search.is_complete(self) -> Bool { @worker.is_idle() }

// Searches for a short while, and for no more than `max_steps` steps.
pub fn Search.advance(edit self, max_steps: Int) {
  @steps += @worker.work(@task, min(max_steps, @tuning.steps_per_round))
}

pub fn Search.finish(take self) -> Largest { @worker.ranking.finish() }
