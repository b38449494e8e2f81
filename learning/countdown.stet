// Picks the objects to sample. The gaps are random, since a fixed one could fall in step with the
// program, and see only one of two callers that take turns.
import random { Rng }
import /settings { Positive }

// `left` is how many objects go by before the next sample.
pub type Countdown { pub readonly left: Size = 0 }

pub fn Countdown.new() -> Countdown { Countdown {} }

// Whether to sample the next object. On average, it's true once in each `interval` calls.
pub fn Countdown.tick(edit self, edit rng: Rng, interval: Positive) -> Bool {
  claim result == (old @left == 0)
  claim if result { @left <= 2 * interval - 2 } else { @left == old @left - 1 }

  if @left > 0 {
    @left -= 1
    return false
  }

  @left = rng.below(2 * interval - 1)
  true
}

// The harm to rule out is a run of objects that goes on and on with no sample.
pub fn samples_soon(edit countdown: Countdown, edit rng: Rng, interval: Positive) -> Bool {
  claim if old countdown.left <= 2 * interval - 2 { result }

  for ticks in 0..2 * interval - 1 {
    invariant countdown.left == old countdown.left - ticks

    if countdown.tick(edit rng, interval) { return true }
  }

  false
}
