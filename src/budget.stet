// How much a worker may still do in one round, and what each kind of step counts for.
import ./graph { Graph }

// `effort` is an estimate in nanoseconds, so that workers end a round at about the same time. It's
// worked out from the sizes of things and not from a clock, so that every run takes the same steps.
pub data Budget { steps: Int, effort: Int }

pub inline fn Budget.is_spent(self) -> Bool { @steps <= 0 or @effort <= 0 }

pub inline fn Budget.take_step(edit self, effort: Int) {
  @steps -= 1
  @effort -= effort
}

// The estimates below decide where each round ends, and so when the workers hear how large a
// community has to be. Changing one never changes the list of a search that completes. But it does
// change step counts, which are printed, and what a search that's cut short has found.
//
// A `width` is how many blocks a bit set has. Most of the work is a few passes over such sets.

// Halving a region: a fixed cost for queueing its halves, and the passes that choose the cut.
pub inline fn effort_to_halve(width: Size) -> Int { 150 + 40 * width }

// Going through a region's residents, with a little more for each that's in all its communities.
pub inline fn effort_to_settle(width: Size, settled: Size) -> Int { 100 * width + 8 * settled }

// Sifting the whole atlas for the species outside a region that could join one of its groups.
pub inline fn effort_to_add_outsiders(width: Size) -> Int { 100 * width }

// Making a graph: a fixed cost for each vertex, and a quarter for each candidate that it's compared
// with, since vectors compare many at once.
pub inline fn effort_to_make_graph(graph: Graph) -> Int {
  graph.size * (40 + graph.candidates.size / 4)
}

// One step of a walk: narrowing its sets, and then a pass for each candidate that it scanned.
pub inline fn effort_to_step(width: Size, scanned: Size) -> Int { (32 + 12 * scanned) * width }
