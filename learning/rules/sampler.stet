// The terms that claims about sampling are written in.
part of sampler

// How many more objects with this placement may go by before one is sampled.
pub spec fn Sampler.gap(self, placement: Placement) -> Int {
  if placement == :old { @old_countdown.left } else { @young_countdown.left }
}

// Whether each placement's next sample is as near as the settings ask.
pub spec fn Sampler.has_short_gaps(self, settings: Settings) -> Bool {
  max(@gap(:old), @gap(:young)) <= 2 * settings.sample_interval - 2
    and @old_bytes_left <= settings.gap_bytes
}

pub spec fn Sampler.has_countdowns_of(self, before: Sampler) -> Bool {
  identical(@old_countdown, before.old_countdown)
    and identical(@young_countdown, before.young_countdown)
    and @old_bytes_left == before.old_bytes_left
}

// Whether an object has to be a sample, by the countdowns of `before`. A collection may have come
// since, so it's the present wariness that counts.
pub spec fn Sampler.is_due(
  self,
  before: Sampler,
  band: Band,
  placement: Placement,
  size: Int,
  settings: Settings,
) -> Bool {
  if placement == :young or band.is_small() { return before.gap(placement) == 0 }
  @is_larger_old_due(before, band, size, settings)
}

spec fn Sampler.is_larger_old_due(
  self,
  before: Sampler,
  band: Band,
  size: Int,
  settings: Settings,
) -> Bool {
  left = before.gap(:old)
  is_turn = if @wariness.is_wary {
    left % (2 * band.close_interval(settings) - 1) == 0
  } else {
    left == 0
  }

  is_turn or size > before.old_bytes_left
}

// Whether just this placement's countdowns have changed, and are one object nearer to their sample,
// unless that object was it.
pub spec fn Sampler.has_counted_down(
  self,
  before: Sampler,
  band: Band,
  placement: Placement,
  size: Int,
  settings: Settings,
) -> Bool {
  is_sample = @is_due(before, band, placement, size, settings)
  (is_sample or @gap(placement) == before.gap(placement) - 1)
    and @gap(placement.opposite()) == before.gap(placement.opposite())
    and if placement == :young or band.is_small() {
      @old_bytes_left == before.old_bytes_left
    } else {
      is_sample or @old_bytes_left == before.old_bytes_left - size
    }
}
