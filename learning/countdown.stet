// Picks the objects to sample. The gaps are random, since a fixed one could fall in step with the
// program, and see only one of two callers that take turns.
import random { Rng }

import ../settings { Positive }

// `left` is how many objects go by before the next sample.
pub type Countdown { pub readonly interval: Positive, pub readonly left: Size = 0 }
  claim @left <= 2 * @interval - 2

pub fn Countdown.new(interval: Positive) -> Countdown {
  claim result.interval == interval

  Countdown { interval }
}

// Whether to sample the next object. On average, it's true once in each `interval` calls.
pub fn Countdown.tick(edit self, edit rng: Rng) -> Bool {
  claim result == (old @left == 0)
  claim result or @left == old @left - 1
  claim @interval == old @interval

  if @left > 0 {
    @left -= 1
    return false
  }

  @left = rng.below(2 * @interval - 1)
  true
}
