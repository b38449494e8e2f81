// How often the larger bands are sampled.
import pretenure { Placement, Settings, Shape, Tally }
import random

import ./model { Few }
import ../test/shop { Shop }

// By default, the close interval for this is 1.
const page = Shape { bytes: 8000 }

// That of the site's first larger band.
fn Shop.tally(self) -> Tally { @heap.report().sites[0].larger_bands[0].tally }

fn Shop.lose_a_sample(edit self) {
  while @tally().survivors == @tally().samples { @round(10, page, lives: false) }
}

test "objects that are bound for young memory are sampled at their band's close interval" {
  (bytes, interval) = each((504, 65), (505, 9), (4089, 2), (32_761, 1))
  var shop = Shop.new(Settings { sample_interval: 65 })
  shop.make(shop.a, 1000 * interval, Shape { bytes }, lives: false)
  site = shop.finish().sites[0]
  samples = site.tally.samples + site.larger_bands.sum(band => band.tally.samples)
  expect if interval == 1 { samples == 1000 } else { 940 <= samples <= 1060 }
}

test "a larger band's objects that are bound for old memory are sampled at the usual interval" {
  var shop = Shop.new(Settings { sample_interval: 16, min_samples: 1, seed: each(0..3) })
  shop.round(1, Shape { bytes: 600 }, lives: true)
  expect 940 <= 16_000 - shop.make(shop.a, 16_000, Shape { bytes: 600 }, lives: true) <= 1060
  shop.finish()
}

test "a dead sample makes a band wary, until a whole batch of samples has lived" {
  var shop = Shop.new(Settings {})
  shop.round(99, page, lives: true)
  expect shop.tally().samples == 99 and shop.placement(shop.a, page) == :young
  shop.round(1, page, lives: true)
  expect shop.placement(shop.a, page) == :old

  shop.lose_a_sample()
  expect shop.placement(shop.a, page) == :old
  for count in [10, 89, 1] { expect shop.round(count, page, lives: true) == 0 }
  expect shop.round(100, page, lives: true) > 80
  shop.finish()
}

test "a band stays wary while fewer than old_percent of a batch's samples survive" {
  survivors = each(89, 90)
  var shop = Shop.new(Settings {})
  shop.round(400, page, lives: true)
  shop.lose_a_sample()
  shop.make(shop.a, 100 - survivors, page, lives: false)
  if each(false, true) { shop.heap.collect_young() }
  shop.round(survivors, page, lives: true)
  expect (shop.round(100, page, lives: true) > 0) == (survivors == 90)
  shop.finish()
}

test "a collection that counts none of a band's samples leaves it wary" {
  var shop = Shop.new(Settings {})
  shop.round(100, page, lives: true)
  shop.lose_a_sample()
  shop.make(shop.a, 1000, Shape { bytes: 8 }, lives: true)
  shop.heap.collect_all()
  expect shop.round(10, page, lives: true) == 0
  shop.finish()
}

test "the deaths of samples that were bound for young memory don't make a band wary" {
  var shop = Shop.new(Settings { young_bytes: 1 << 22 })
  shop.make(shop.b, 100, page, lives: false)
  shop.round(100, page, lives: true)
  for _ in 0..3 {
    shop.make(shop.b, 50, page, lives: false)
    expect shop.round(100, page, lives: true) > 80
  }

  shop.finish()
}

test "a switch doesn't end a band's wariness" {
  var shop = Shop.new(Settings {})
  for (count, lives, placement) in [
    (100, true, Placement.old),
    (1, false, Placement.old),
    (99, false, Placement.young),
    (100, true, Placement.old),
    (1, true, Placement.old),
    (100, true, Placement.old),
  ] {
    expect shop.round(count, page, lives) == 0
    expect shop.placement(shop.a, page) == placement
    expect shop.heap.report().sites[0].larger_bands[0].placement == placement
  }

  expect shop.round(100, page, lives: true) > 80
  shop.finish()
}

test "a young band can be wary for a caller that's old" {
  var shop = Shop.new(Settings {})
  shop.make(shop.b, 100, page, lives: false)
  shop.heap.collect_young()
  for _ in 0..2 {
    shop.make(shop.a, 60, page, lives: true)
    shop.make(shop.b, 60, page, lives: false)
    shop.heap.collect_young()
  }

  expect shop.heap.report().sites[0].larger_bands[0].placement == :young
  expect shop.placement(shop.a, page) == :old and shop.placement(shop.b, page) == :young

  lives = each(false, true)
  shop.round(1, page, lives)
  placed_old = shop.round(50, page, lives: true)
  expect if lives { placed_old > 40 } else { placed_old == 0 }
  shop.finish()
}

test "a wary band is sampled at its close interval, and the small band is never wary" {
  (bytes, interval) = each((8, 32), (600, 4))
  var shop = Shop.new(Settings { young_bytes: 1 << 23, sample_interval: 32, min_samples: 50 })
  shop.round(4000, Shape { bytes }, lives: true)
  shop.round(100, Shape { bytes }, lives: false)
  samples = 1000 * interval - shop.make(shop.a, 1000 * interval, Shape { bytes }, lives: true)
  expect 940 <= samples <= 1060
  shop.finish()
}

// Larger bands of small objects, which are quick to make. Those of 8 bytes have a close interval of
// 8, and those of 100 bytes have one of 1.
const narrow = Settings { small_bytes: 8 }

type RoundSize = Int where 1 <= it <= 20

test "a band soon goes young when most objects die, however the survivors are bunched" (
  seed: Int,
  living_rounds: Few,
  living: RoundSize,
  more_dying: u8,
) {
  (bytes, close_interval) = each((8, 8), (100, 1))
  batch = narrow.min_samples * close_interval
  var shop = Shop.new(Settings { ..narrow, seed }), made = 0
  while shop.placement(shop.a, Shape { bytes }) == :young {
    shop.round(batch, Shape { bytes }, lives: true)
  }

  dying = 2 * living_rounds * living + more_dying
  while made < 4 * batch + 20 * narrow.sample_interval {
    shop.round(dying, Shape { bytes }, lives: false)
    for _ in 0..living_rounds { shop.round(living, Shape { bytes }, lives: true) }
    made += dying + living_rounds * living
  }

  expect shop.placement(shop.a, Shape { bytes }) == :young
  shop.finish()
}

// Makes objects up to the next sample, and then collects. Returns how many came before it.
fn Shop.gap(edit self, bytes: Size, lives: Bool) -> Size {
  var gap = 0
  while @make_one(@a, Shape { bytes }, lives) { gap += 1 }
  @heap.collect_young()
  gap
}

type Interval = Int where 9 <= it <= 80

test "no object is singled out for a sample when a band becomes wary, or stops being so" (
  seed: Int,
  sample_interval: Interval,
) {
  (bytes, scale) = each((8, 8), (100, 64))
  settings = Settings { ..narrow, sample_interval, min_samples: 2, young_percent: 1, seed }
  var shop = Shop.new(settings), wary_gaps = List<Size>(), calm_gaps = List<Size>()
  while shop.placement(shop.a, Shape { bytes }) == :young {
    shop.round(1, Shape { bytes }, lives: true)
  }

  // One sample dies, which makes the band wary, and a batch of two survive, which calms it.
  for _ in 0..200 {
    calm_gaps.push(shop.gap(bytes, lives: false))
    wary_gaps.push(shop.gap(bytes, lives: true))
    _ = shop.gap(bytes, lives: true)
  }

  close_interval = sample_interval.ceil_div(scale)
  for (gaps, interval) in [(calm_gaps, sample_interval), (wary_gaps, close_interval)] {
    expect gaps.all(gap => gap <= 2 * interval - 2)
    for length in 0..2 * interval {
      expect gaps.count(gap => gap == length) <= 300 / interval + 20
    }
  }

  shop.finish()
}

test "an object that would exceed gap_bytes is a sample" {
  gap_bytes = each(16_016, 8007)
  var shop = Shop.new(Settings { gap_bytes })
  shop.round(100, page, lives: true)
  were_old = List.filled_by(300, _ => shop.make_one(shop.a, page, lives: true))
  shop.heap.collect_young()
  expect shop.placement(shop.a, page) == :old
  if gap_bytes == 8007 {
    expect not were_old.has(true)
  } else {
    expect were_old.count(is_old => is_old) >= 50
    expect not any at in 2..300 { were_old[at - 2] and were_old[at - 1] and were_old[at] }
  }

  shop.finish()
}

test "the small band pays no heed to gap_bytes" {
  var shop = Shop.new(Settings { min_samples: 1, gap_bytes: 1 })
  shop.round(1, Shape { bytes: 504 }, lives: true)
  expect shop.make(shop.a, 1000, Shape { bytes: 504 }, lives: true) > 950
  shop.finish()
}

test "gap_bytes doesn't fall in step with callers that take turns" {
  turns = each(2, 3, 4)
  gap_bytes = 1008 * each(1, 2, 3, 4) + each(0, 500)
  var shop = Shop.new(Settings { sample_interval: 1 << 48, min_samples: 1, gap_bytes })
  callers = shop.add_callers(turns)
  shop.round(1, Shape { bytes: 1000 }, lives: true)

  var samples = List.filled(turns, 0)
  for _ in 0..1000 {
    for at, caller in callers {
      samples[at] += Int(not shop.make_one(caller, Shape { bytes: 1000 }, lives: true))
    }
  }

  expect samples.all(count => 0.8 < F64(count * turns) / F64(samples.sum()) < 1.2)
  shop.finish()
}

test "whatever their sizes and fates, no more than gap_bytes go to old memory between samples" (
  seed: Int,
  gap: u16,
) {
  gap_bytes = 1 + Int(gap)
  var shop = Shop.new(Settings { young_bytes: 16_384, min_samples: 3, gap_bytes, seed })
  var rng = random.new(seed), placed = 0
  for _ in 0..1000 {
    caller = if rng.below(2) == 0 { shop.a } else { shop.b }
    size = 520 + 8 * rng.below(448)
    if shop.make_one(
      caller,
      Shape { bytes: size - 8 },
      lives: caller == shop.a or rng.below(4) > 0,
    ) {
      placed += size
      expect placed <= gap_bytes
    } else if shop.placement(caller, Shape { bytes: size - 8 }) == :old {
      placed = 0
    }
  }

  shop.finish()
}

test "the settings for bands and sampling work at each end of their range" {
  most = 1 << 48
  (small_bytes, gap_bytes, sample_interval) = (each(1, most), each(1, most), each(1, most))
  var shop = Shop.new(Settings { small_bytes, gap_bytes, sample_interval, min_samples: 1 })
  shop.round(3, Shape { bytes: (1 << 20) - 8 }, lives: true)
  expect shop.placement(shop.a, Shape { bytes: (1 << 20) - 8 }) == :old
  bands = shop.finish().sites[0].larger_bands.map(band => (band.least_size, band.greatest_size))
  expect bands == if small_bytes == 1 { [(262_145, 2_097_152)] } else { [] }
}
