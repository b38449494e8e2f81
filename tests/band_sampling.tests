// How often the larger bands are sampled.
import pretenure { Settings }

import ./shop { Shop }

test "objects that are bound for young memory are sampled at their band's close interval" {
  (bytes, interval) = each((504, 65), (505, 9), (4089, 2), (32_761, 1))
  var shop = Shop.new(Settings { sample_interval: 65 })
  shop.make(shop.a, 1000 * interval, bytes, lives: false)
  shop.heap.collect_young()
  site = shop.finish().sites[0]
  samples = site.tally.samples + site.larger_bands.sum(band => band.tally.samples)
  expect if interval == 1 { samples == 1000 } else { 940 <= samples <= 1060 }
}

test "those that are bound for old memory are sampled at the usual interval" {
  var shop = Shop.new(Settings { sample_interval: 16, min_samples: 1, seed: each(0..3) })
  shop.make(shop.a, 1, 600, lives: true)
  shop.heap.collect_young()
  expect 940 <= shop.make(shop.a, 16_000, 600, lives: true).count(is_old => not is_old) <= 1060
  shop.finish()
}
