// What a run gives back: its standard output, its complaints and its exit code.
import io
import sockets { Signals }
import system
import tasks

pub table Exit  | code: u8 {
  done          | 0
  bad_favorites | 1
  bad_input     | 2
  cut_short     | 3
  output_lost   | 4
}

pub data BadInput { message: Text }
pub data OutputLost { message: Text }

// It waits for a slow reader without blocking, so that a signal can still end the program cleanly.
pub fn print(text: [u8]) {
  io.write_stdout(text) catch e {
    // A reader such as `head` has had enough. While signals are caught, that isn't fatal by itself.
    if e.reason is :closed {
      Signals.exit_with_signal(:pipe)
      tasks.quit(Exit.output_lost.code)
    }

    fail OutputLost { message: "the output is incomplete: {e}" }
  }
}

pub fn complain(exit: Exit, message: Str) -> u8 {
  io.report(exit.code, "aquarium: {system.unquoted_line(message)}")
}
