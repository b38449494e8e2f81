// Watches the objects that a larger band sends to old memory. Each mistake there wastes many bytes,
// so they may be sampled sooner than a small band's would be.
import random { Rng }

import ./countdown { Countdown }
import ./tally { Tally }
import ../band { Band }
import ../settings { Settings }

pub type Watch {
  // The samples that were bound for old memory, since `is_wary` was last decided.
  latest: Tally = Tally.new(),
  pub readonly is_wary: Bool = false,
  // How much more may be placed in old memory before the next sample.
  pub readonly bytes_left: Size = 0,
}

pub fn Watch.new() -> Watch { Watch {} }

pub fn Watch.count(edit self, survived: Bool) { @latest.count(survived) }

// One sample can make a band wary, but it takes a whole batch to calm it. Otherwise a few survivors
// would all be sampled, and would then hide the deaths that came after them.
pub fn Watch.judge(edit self, settings: Settings) {
  claim @bytes_left == old @bytes_left

  enough = if @is_wary { settings.min_samples } else { 1 }
  if @latest.samples < enough { return }
  @is_wary = 100 * @latest.survivors < settings.old_percent * @latest.samples
  @latest = Tally.new()
}

// Whether to sample the band's next object that's bound for old memory.
pub fn Watch.tick(
  edit self,
  edit countdown: Countdown,
  band: Band,
  size: Size,
  settings: Settings,
  edit rng: Rng,
) -> Bool {
  claim result == is_due(old countdown.left, old @bytes_left, @is_wary, band, size, settings)
  claim if result {
    @bytes_left <= settings.gap_bytes
      and countdown.left <= max(old countdown.left, 2 * settings.sample_interval - 2)
  } else {
    @bytes_left == old @bytes_left - size and countdown.left == old countdown.left - 1
  }

  claim @is_wary == old @is_wary

  is_turn = if @is_wary {
    countdown.tick_closely(band.close_interval(settings), settings.sample_interval, edit rng)
  } else {
    countdown.tick(settings.sample_interval, edit rng)
  }

  if is_turn or size > @bytes_left {
    // Any narrower range would give some size of object a fixed gap, which could fall in step with
    // callers that take turns.
    @bytes_left = rng.below(settings.gap_bytes + 1)
    return true
  }

  @bytes_left -= size
  false
}

// Whether an object is a sample, given how many objects and bytes were left of the gap.
pub spec fn is_due(
  left: Int,
  bytes_left: Int,
  is_wary: Bool,
  band: Band,
  size: Int,
  settings: Settings,
) -> Bool {
  is_turn = if is_wary { left % (2 * band.close_interval(settings) - 1) == 0 } else { left == 0 }
  is_turn or size > bytes_left
}
