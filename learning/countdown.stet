// Picks the objects to sample. The gaps are random, since a fixed one could fall in step with the
// program, and see only one of two callers that take turns.
import random { Rng }

import ../settings { Positive }

// A gap between two samples, in objects or in bytes. `left` is how much of it has yet to go by.
pub type Countdown { pub readonly length: Size, pub readonly left: Size }
  claim @left <= @length

pub fn Countdown.new(length: Size = 0) -> Countdown { Countdown { length, left: length } }

// Lets the next object go by and returns true, unless it's the one to sample. It takes up
// `amount` of the gap.
pub inline fn Countdown.skip(edit self, amount: Size = 1) -> Bool {
  claim result == (old @left >= amount)
  claim @has_skipped(old self, if result { amount } else { 0 })

  if @left < amount { return false }
  @left -= amount
  true
}

// Whether to sample the next object. On average, it's true once in each `interval` calls.
pub fn Countdown.tick(edit self, interval: Positive, edit rng: Rng) -> Bool {
  claim result == (old @left == 0)
  claim if result { @length <= 2 * interval - 2 } else { @has_skipped(old self, 1) }

  if @skip() { return false }
  self = Countdown.new(rng.below(2 * interval - 1))
  true
}

// How much of the gap has gone by.
pub fn Countdown.passed(self) -> Size { @length - @left }

// Lets a lasting object go by. That lengthens the gap and leaves the others' turns as they were,
// until the gap is `longest`. From then on, it brings their next sample nearer.
pub fn Countdown.stretch(edit self, amount: Size, longest: Size) {
  require @passed() + amount <= longest
  claim @has_stretched(old self, amount, longest)

  passed = @passed() + amount
  @left = min(@left, longest - passed)
  @length = passed + @left
}

// The gap that follows a lasting sample. The next unmarked object still has its turn. Some of the
// gap counts as gone, since lasting objects alone would otherwise make every gap `longest`.
pub fn Countdown.after_lasting(longest: Size, edit rng: Rng) -> Countdown {
  Countdown { length: rng.below(longest + 1), left: 0 }
}

pub spec fn Countdown.has_skipped(self, before: Countdown, amount: Int) -> Bool {
  @left == before.left - amount and @length == before.length
}

pub spec fn Countdown.has_stretched(self, before: Countdown, amount: Int, longest: Int) -> Bool {
  @passed() == before.passed() + amount and @length == min(before.length + amount, longest)
}
