// Picks the objects to sample. The gaps are random, since a fixed one could fall in step with the
// program, and see only one of two callers that take turns.
import random { Rng }

import ../settings { Positive }

// `left` is how many objects go by before the next sample.
pub type Countdown { pub readonly left: Size = 0 }

pub fn Countdown.new() -> Countdown { Countdown {} }

// Lets the next object go by and returns true, unless it's the one to sample.
pub inline fn Countdown.skip(edit self) -> Bool {
  claim result == (old @left > 0)
  claim @left == old @left - Int(result)

  if @left == 0 { return false }
  @left -= 1
  true
}

// Draws the gap that follows a sample.
pub fn Countdown.restart(edit self, interval: Positive, edit rng: Rng) {
  claim @left <= 2 * interval - 2

  @left = rng.below(2 * interval - 1)
}

// Whether to sample the next object. On average, it's true once in each `interval` calls.
pub fn Countdown.tick(edit self, interval: Positive, edit rng: Rng) -> Bool {
  claim result == (old @left == 0)
  claim if result { @left <= 2 * interval - 2 } else { @left == old @left - 1 }

  if @skip() { return false }
  @restart(interval, edit rng)
  true
}

// The same, at a `close` interval. The gap is still drawn for the `usual` one, and only its
// remainder counts. So it's random for both, and a change between them singles out no object.
pub fn Countdown.tick_closely(edit self, close: Positive, usual: Positive, edit rng: Rng) -> Bool {
  require close <= usual
  claim result == (old @left % (2 * close - 1) == 0)
  claim if result { @left <= 2 * usual - 2 } else { @left == old @left - 1 }

  period = 2 * close - 1
  if @left % period != 0 {
    @left -= 1
    return false
  }

  // With a whole number of periods to draw from, each remainder is as likely as any other.
  @left = rng.below((2 * usual - 1) / period * period)
  true
}
