// Watches the objects that a larger band sends to old memory. Each mistake there wastes many bytes,
// so they may be sampled sooner than a small band's would be.
import random { Rng }

import ./countdown { Countdown }
import ./tally { Tally }
import ../band { Band }
import ../settings { Settings }

pub type Watch {
  // The samples that were bound for old memory, of the collection that's being counted.
  latest: Tally = Tally.new(),
  pub readonly is_wary: Bool = false,
}

pub fn Watch.new() -> Watch { Watch {} }

pub fn Watch.count(edit self, survived: Bool) { @latest.count(survived) }

// A collection that counted none of them leaves the band as wary as it was.
pub fn Watch.judge(edit self, settings: Settings) {
  if @latest.samples == 0 { return }
  @is_wary = 100 * @latest.survivors < settings.old_percent * @latest.samples
  @latest = Tally.new()
}

// Whether to sample the band's next object that's bound for old memory.
pub fn Watch.tick(
  edit self,
  edit countdown: Countdown,
  band: Band,
  settings: Settings,
  edit rng: Rng,
) -> Bool {
  interval = if @is_wary { band.close_interval(settings) } else { settings.sample_interval }

  // A gap that was chosen before the band became wary may be too long now.
  if countdown.left > 2 * interval - 2 { countdown = Countdown.new() }
  countdown.tick(interval, edit rng)
}
