// Gives a list a while to close itself after a signal, and then ends the program by that signal.
import sockets { Signals }
import tasks

// When its grace period runs out, the runtime ends the program with a trace of every task. So this
// ends it a little sooner, which `sockets.until_signal` can't do.
const grace = 5s
const time_to_close = 4.5s

// `level` is none if the system wouldn't let signals be caught.
pub type Watch { level: Int? }

pub fn Watch.has_seen_signal(self) -> Bool {
  @level is some(level) and Signals.received(level, 0) is :ok(_)
}

// The timer is a task on this core, so `print` mustn't block, or compute for long without yielding.
pub fn with_time_to_close<E>(print: fn(Watch) fails E) fails E {
  :held(level, _) =
    Signals.catch([:int, :term, :hup], false, grace.ms()) else return print(Watch { level: none })

  tasks.cancel_when(() => print(Watch { level }), () => quit_when_late(level)) catch e {
    _ = Signals.release(level, true)  // Any signal then takes the place of the exit code.
    fail e
  }

  if Signals.release(level, false) is some(signal) { Signals.exit_with_signal(signal) }
}

fn quit_when_late(level: Int) {
  :ok(signal) = Signals.received(level, forever.ms()) else return
  if tasks.sleep(time_to_close) is :woke {
    Signals.exit_with_signal(signal)
    tasks.quit(signal.exit_code())
  }
}
