// Chooses which of a band's objects are samples. Those that are bound for old memory have a gap to
// themselves, so that other callers' objects can't take all of their turns.
part rules/sampler

import random { Rng }

import ./countdown { Countdown }
import ./evidence { Placement }
import ./wariness { Wariness }
import ../band { Band }
import ../settings { Settings }

pub type Sampler {
  young_countdown: Countdown = Countdown.new(),
  // What's left of the gap among the objects that are bound for old memory. In a larger band, it
  // ends when either the objects or the bytes run out.
  old_countdown: Countdown = Countdown.new(),
  pub readonly old_bytes_left: Size = 0,
  // Only a larger band counts or judges this.
  wariness: Wariness = Wariness.new(),
}

pub fn Sampler.new() -> Sampler { Sampler {} }

// Lets an object with this placement go by and returns true, unless it's the one to sample. This is
// all that `tick` does for most objects of the small band.
pub inline fn Sampler.skip(edit self, placement: Placement) -> Bool {
  claim result == ((old self).gap(placement) > 0)
  claim @old_countdown.left == old @old_countdown.left - Int(result and placement == :old)
  claim @young_countdown.left == old @young_countdown.left - Int(result and placement == :young)

  match placement {
    :young => @young_countdown.skip()
    :old => @old_countdown.skip()
  }
}

// Whether to sample the band's next object, which has this placement and size.
pub fn Sampler.tick(
  edit self,
  band: Band,
  placement: Placement,
  size: Size,
  settings: Settings,
  edit rng: Rng,
) -> Bool {
  claim result == @is_due(old self, band, placement, size, settings)
  claim @has_counted_down(old self, band, placement, size, settings)
  claim if (old self).has_short_gaps(settings) { @has_short_gaps(settings) }

  match placement {
    :young => {
      // Finding the interval takes a division, so that's left until there's a sample.
      if @young_countdown.skip() { return false }
      @young_countdown.restart(band.close_interval(settings), edit rng)
      true
    }
    :old if band.is_small() => @old_countdown.tick(settings.sample_interval, edit rng)
    :old => @tick_larger_old(band, size, settings, edit rng)
  }
}

// The same, for an object of a larger band that's bound for old memory.
fn Sampler.tick_larger_old(
  edit self,
  band: Band,
  size: Size,
  settings: Settings,
  edit rng: Rng,
) -> Bool {
  claim result == @is_larger_old_due(old self, band, size, settings)
  claim if result {
    @old_bytes_left <= settings.gap_bytes
      and @old_countdown.left <= max(old @old_countdown.left, 2 * settings.sample_interval - 2)
  } else {
    @old_bytes_left == old @old_bytes_left - size
      and @old_countdown.left == old @old_countdown.left - 1
  }

  claim @wariness.is_wary == old @wariness.is_wary

  is_turn = if @wariness.is_wary {
    @old_countdown.tick_closely(band.close_interval(settings), settings.sample_interval, edit rng)
  } else {
    @old_countdown.tick(settings.sample_interval, edit rng)
  }

  if is_turn or size > @old_bytes_left {
    // Any narrower range would give some size of object a fixed gap, which could fall in step with
    // callers that take turns.
    @old_bytes_left = rng.below(settings.gap_bytes + 1)
    return true
  }

  @old_bytes_left -= size
  false
}

// These two are for a larger band. The sample is one that was bound for old memory.
pub fn Sampler.count_for_wariness(edit self, survived: Bool) {
  claim @has_countdowns_of(old self)

  @wariness.count(survived)
}

pub fn Sampler.judge_wariness(edit self, settings: Settings) {
  claim @has_countdowns_of(old self)

  @wariness.judge(settings)
}
