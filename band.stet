// A site learns about each band of sizes separately. The small band has the objects up to
// `small_bytes`, and each larger one reaches eight times as far as the one before.
import ./origin { Site }
import ./settings { Positive, Settings }

const ratio = 8

// How many times as far a band reaches as the small one: 1, 8, 64 and so on.
pub type Scale = Int where it >= 1

pub data Band { site: Site, scale: Scale }

pub fn Band.small(site: Site) -> Band { Band { site, scale: 1 } }

pub fn Band.is_small(self) -> Bool { @scale == 1 }

// The band that has this site's objects of this size.
pub fn Band.of(site: Site, size: Size, settings: Settings) -> Band {
  claim result.site == site and result.scale == scale_for(size, settings.small_bytes)
  claim result.least_size(settings) <= size <= result.greatest_size(settings)

  var scale = 1
  while size > scale * settings.small_bytes {
    invariant scale_for(size, settings.small_bytes)
      == scale * scale_for(size, scale * settings.small_bytes)

    scale *= ratio
  }

  Band { site, scale }
}

pub fn Band.least_size(self, settings: Settings) -> Int {
  if @is_small() { 0 } else { @greatest_size(settings) / ratio + 1 }
}

pub fn Band.greatest_size(self, settings: Settings) -> Int { @scale * settings.small_bytes }

// Larger objects are fewer, so they have to be sampled more often for a batch to fill as soon. For
// the small band, this is `sample_interval` itself.
pub fn Band.close_interval(self, settings: Settings) -> Positive {
  settings.sample_interval.ceil_div(@scale)
}

// The scale of the first band that reaches this size, if the small one has this reach.
pub spec fn scale_for(size: Int, reach: Int) -> Int {
  decreases size - reach
  claim result >= 1 and (reach < 1 or (result == 1) == (size <= reach))

  if reach < 1 or size <= reach { 1 } else { 8 * scale_for(size, 8 * reach) }
}
