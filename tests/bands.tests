// A site learns about each band of sizes separately.
import pretenure { Placement, Settings, Shape }

import ./shop { Shop }

const eager = Settings { sample_interval: 1, min_samples: 4 }

test "the small band ends at 512 bytes, with the header, links and padding" {
  var shop = Shop.new(eager)
  shop.make(shop.a, 4, 504, lives: true)
  shop.make(shop.a, 4, 505, lives: false)
  shop.heap.collect_young()

  expect shop.heap.placement(shop.site, shop.a) == :old
  expect shop.heap.placement(shop.site, shop.a, Shape { links: 63 }) == :old
  expect shop.heap.placement(shop.site, shop.a, Shape { links: 64 }) == :young
  expect shop.placement(shop.a, 5000) == :young
  expect shop.placement(shop.a, 2_000_000) == :old
  site = shop.finish().sites[0]
  expect site.placement == :old and site.tally.samples == 4 and site.tally.survivors == 4
}

test "each larger band waits for enough samples of its own" {
  var shop = Shop.new(eager)
  shop.make(shop.a, 3, 4088, lives: true)
  shop.make(shop.a, 3, 4089, lives: true)
  shop.heap.collect_young()
  expect shop.placement(shop.a, 4088) == :young and shop.placement(shop.a, 4089) == :young

  shop.make(shop.a, 1, 505, lives: true)
  shop.heap.collect_young()
  expect shop.placement(shop.a, 4088) == :old and shop.placement(shop.a, 4089) == :young
  shop.finish()
}

test "callers pool their samples only within a band" {
  var shop = Shop.new(eager)
  callers = [shop.a, shop.b]
  for caller in callers {
    for bytes in [8, 1000] { shop.make(caller, 4, bytes, lives: true) }
  }

  shop.heap.collect_young()
  shop.make(shop.a, 2, 8, lives: false)
  shop.make(shop.b, 2, 1000, lives: false)
  shop.heap.collect_young()
  for caller in callers {
    expect shop.placement(caller, 8) == :old and shop.placement(caller, 1000) == :old
  }

  shop.make(shop.b, 2, 8, lives: false)
  shop.heap.collect_young()
  for caller in callers {
    expect shop.placement(caller, 8) == :young and shop.placement(caller, 1000) == :old
  }

  site = shop.finish().sites[0]
  expect site.placement == :young and site.tally.samples == 12 and site.tally.survivors == 8
}

test "without a shape the answer is the small band's, even if no object is that small" {
  var shop = Shop.new(Settings { ..eager, small_bytes: each(1, 7) })
  shop.make(shop.a, 4, 0, lives: true)
  shop.heap.collect_young()
  expect shop.heap.placement(shop.site, shop.a) == :young and shop.placement(shop.a, 0) == :old
  shop.finish()
}

test "a shape is old if it's too large for young memory, whatever its band says" {
  small_bytes = each(1, 512, 1 << 48)
  var shop = Shop.new(Settings { young_bytes: 1001, small_bytes, learns: each(true, false) })
  bytes = each(1000, 1001)
  expect shop.placement(shop.a, bytes) == if bytes > 1000 { Placement.old } else { :young }
  expect shop.make(shop.a, 1, bytes, lives: true) == [bytes > 1000]
  shop.finish()
}
