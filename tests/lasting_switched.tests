// Lasting objects in a band that has switched, and so has to keep sampling.
import pretenure { Placement, Settings }
import random

import ./model { Few, Tuning }
import ./shop { Shop }

// A shop whose first caller's objects of this size go to old memory.
fn switched_shop(settings: Settings, bytes: Size) -> Shop {
  var shop = Shop.new(Settings { ..settings, min_samples: 1 })
  shop.make(shop.a, 1, bytes, lives: true)
  shop.heap.collect_young()
  expect shop.placement(shop.a, bytes) == :old
  shop
}

// The callers keep changing job, so their bands switch both ways, even during an allocation.
test "leaving out the marks where the placement is old changes no placement and no figure" (
  seed: Int,
  tuning: Tuning,
) {
  var marked = Shop.new(tuning.settings()), twin = Shop.new(tuning.settings())
  var rng = random.new(seed)
  for _ in 0..60 {
    caller = if rng.below(2) == 0 { marked.a } else { marked.b }
    (bytes, lives, lasting) = (rng.below(100), rng.below(3) > 0, rng.below(2) == 0)
    for _ in 0..rng.below(20) {
      were_old = marked.make(caller, 1, bytes, lives, lasting)
      is_young = marked.placement(caller, bytes) == :young
      expect twin.make(caller, 1, bytes, lives, lasting: lasting and is_young) == were_old
    }

    expect marked.heap.report() == twin.heap.report()
  }

  marked.finish()
  twin.finish()
}

test "a switched band switches back when its objects die, though they're all marked" {
  bytes = each(40, 1000)
  var shop = switched_shop(Settings {}, bytes)
  shop.make(shop.a, 200, bytes, lives: false, lasting: true)
  shop.heap.collect_young()
  expect shop.placement(shop.a, bytes) == :young
  expect not shop.make(shop.a, 1000, bytes, lives: false, lasting: true).has(false)
  shop.finish()
}

test "a young caller's lasting objects are never samples, though its band is old" {
  var shop = switched_shop(Settings { sample_interval: 1 }, 40)
  shop.make(shop.a, 20, 40, lives: true)
  shop.make(shop.b, 1, 40, lives: false)
  shop.heap.collect_young()
  expect shop.placement(shop.b, 40) == :young
  expect not shop.make(shop.b, 100, 40, lives: true, lasting: true).has(false)
  expect shop.finish().sites[0].placement == :old
}

test "when allocate collects first, the placement after that decides whether the mark counts" {
  var shop = Shop.new(Settings { young_bytes: 64, sample_interval: 1, min_samples: 4 })
  expect not shop.make(shop.a, 4, 8, lives: true).has(true)
  expect not shop.make(shop.a, 4, 8, lives: false, lasting: true).has(true)
  expect shop.make(shop.a, 1, 8, lives: true, lasting: true) == [true]

  site = shop.heap.report().sites[0]
  expect site.placement == :young and site.switches == 2
  expect site.tally.samples == 8 and site.tally.survivors == 4
  shop.finish()
}

test "an old caller's lasting survivors can hold it there while its unmarked objects die" {
  (marked, placement, samples, survivors) =
    each((6, Placement.old, 14, 10), (5, Placement.young, 13, 9))
  var shop = Shop.new(Settings { sample_interval: 1, min_samples: 4 })
  shop.make(shop.a, 4, 8, lives: true)
  shop.heap.collect_young()
  shop.make(shop.a, marked, 8, lives: true, lasting: true)
  shop.make(shop.a, 4, 8, lives: false)
  shop.heap.collect_young()

  site = shop.heap.report().sites[0]
  expect shop.placement(shop.a, 8) == placement and site.placement == placement
  expect site.tally.samples == samples and site.tally.survivors == survivors
  shop.finish()
}

test "lasting samples don't fall in step with callers that take turns" {
  // With either limit, a gap that was always the longest would sample every third object.
  settings =
    each(Settings { sample_interval: 2 }, Settings { sample_interval: 1 << 48, gap_bytes: 2500 })
  var shop = switched_shop(settings, 1000), samples = [0, 0, 0]
  callers = [shop.a, shop.b, shop.heap.add_caller("C")]
  for _ in 0..1000 {
    for at, caller in callers {
      samples[at] += Int(shop.make(caller, 1, 1000, lives: true, lasting: true) == [false])
    }
  }

  expect samples.all(count => 0.8 < F64(3 * count) / F64(samples.sum()) < 1.2)
  shop.finish()
}

test "marked and unmarked objects together keep to the limits on a gap" (
  seed: Int,
  sample_interval: Few,
  gap: u16,
) {
  gap_bytes = 1 + Int(gap)
  var shop = switched_shop(Settings { sample_interval, gap_bytes, seed }, 1000)
  var rng = random.new(seed), objects = 0, placed = 0
  for _ in 0..500 {
    size = 520 + 8 * rng.below(448)
    is_old = shop.make(shop.a, 1, size - 8, lives: true, lasting: rng.below(4) > 0) == [true]
    (objects, placed) = if is_old { (objects + 1, placed + size) } else { (0, 0) }
    expect objects <= 2 * sample_interval - 2 and placed <= gap_bytes
  }

  shop.finish()
}
