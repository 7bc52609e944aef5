// How much a worker may still do in one round.

// `effort` is an estimate in nanoseconds, so that workers end a round at about the same time. It's
// worked out from the sizes of things and not from a clock, so that every run takes the same steps.
pub data Budget { steps: Int, effort: Int }

pub inline fn Budget.is_spent(self) -> Bool { @steps <= 0 or @effort <= 0 }

pub inline fn Budget.take_step(edit self, effort: Int) {
  @steps -= 1
  @effort -= effort
}
