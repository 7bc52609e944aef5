import tasks
import unix
import /test/plain
import ./invented
import ./samples { Few, answer_of, pairs_of, random_catalog }

with Signals = sockets.FakeSignals.new()

fn search_built_in() -> Report {
  largest(invented.built_in, [], top: 10, Limits { max_steps: none, time: 30s })
}

test "every request to stop cuts a search short, and its report says so at both ends" {
  signal = each(unix.SignalKind.int, :term, :hup)
  Signals.after(0s, signal)
  report = search_built_in()

  cause = if signal is :int { "Ctrl-C" } else { "a signal" }
  expect report.opening() == "Search CUT SHORT by {cause} after 0 steps.\n"
  expect report.largest.count == 1
  expect report.ending() == """

    The search was cut short, so it may have missed larger or equal communities.
    Let it run longer, or narrow the search with --with.

    """
}

test "a signal that's sent twice at once stops only the search, and a later one the printing" {
  signal = each(unix.SignalKind.int, :term, :hup)
  gap = each(1ms, 50ms, 300ms)
  Signals.after(0s, signal)
  Signals.after(gap, signal)
  expect search_built_in().cutoff is not none

  (_, received) = sockets.until_signal([signal], 5s, () => tasks.sleep(1s))
  expect (received is not none) == (gap == 300ms)
}

test "wherever a search is cut short, it lists real communities, and at first the alphabetical one" (
  seed: Int,
  size: Few,
  wishes: [Few?; 3],
) {
  catalog = random_catalog(seed, size + 1)
  pairs = pairs_of(catalog)
  favorites = plain.add_each_that_fits(pairs, [], wishes.filter_map(at => (try at) % pairs.size))
  real = plain.largest(pairs, top: Int.max_value(), favorites).communities
  first = plain.add_each_that_fits(pairs, favorites, List.filled_by(pairs.size, at => Size(at)))

  for steps in 0..Int.max_value() {
    limits = Limits { max_steps: steps, time: 30s }
    report = largest(catalog, favorites.map(at => Position(at)), top: 3, limits)
    if report.cutoff is none { break }

    answer = answer_of(report.largest)
    expect report.steps == steps and not answer.communities.is_empty()
    expect answer.communities.all(community => real.has(community))
    if steps == 0 {
      expect answer == plain.Answer { communities: [first.sorted()], unlisted_ties: 0 }
    }
  }
}
