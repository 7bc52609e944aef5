import tasks
import unix
import ./invented

with Signals = sockets.FakeSignals.new()

fn search_built_in() -> Report {
  largest(invented.built_in, [], top: 10, Limits { max_steps: none, time: 30s })
}

test "every request to stop cuts a search short, and its report says so at both ends" {
  signal = each(unix.SignalKind.int, :term, :hup)
  Signals.after(0s, signal)
  report = search_built_in()

  cause = if signal is :int { "Ctrl-C" } else { "a signal" }
  expect report.opening() == "Search CUT SHORT by {cause} after 0 steps.\n"
  expect report.largest.count == 1
  expect report.ending() == """

    The search was cut short, so it may have missed larger or equal communities.
    Let it run longer, or narrow the search with --with.

    """
}

test "a signal that's sent twice at once stops only the search, and a later one the printing" {
  signal = each(unix.SignalKind.int, :term, :hup)
  gap = each(1ms, 50ms, 300ms)
  Signals.after(0s, signal)
  Signals.after(gap, signal)
  expect search_built_in().cutoff is not none

  (_, received) = sockets.until_signal([signal], 5s, () => tasks.sleep(1s))
  expect (received is not none) == (gap == 300ms)
}
