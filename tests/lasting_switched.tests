// Lasting objects in a band that has switched, and so has to keep sampling.
import pretenure { Placement, Settings, Shape }
import random

import ./model { Few, Tuning }
import ../test/shop { Shop }

const record = Shape { bytes: 40 }

// A shop whose first caller's objects of this size go to old memory.
fn switched_shop(settings: Settings, bytes: Size) -> Shop {
  var shop = Shop.new(Settings { ..settings, min_samples: 1 })
  shop.round(1, Shape { bytes }, lives: true)
  expect shop.placement(shop.a, Shape { bytes }) == :old
  shop
}

// The callers keep changing job, so their bands switch both ways, even during an allocation.
test "leaving out the marks where the placement is old changes no placement and no figure" (
  seed: Int,
  tuning: Tuning,
) {
  var marked = Shop.new(tuning.settings()), twin = Shop.new(tuning.settings())
  var rng = random.new(seed)
  for _ in 0..60 {
    caller = if rng.below(2) == 0 { marked.a } else { marked.b }
    (bytes, lives, lasting) = (rng.below(100), rng.below(3) > 0, rng.below(2) == 0)
    for _ in 0..rng.below(20) {
      is_old = marked.make_one(caller, Shape { bytes }, lives, lasting)
      is_young = marked.placement(caller, Shape { bytes }) == :young
      expect twin.make_one(caller, Shape { bytes }, lives, lasting: lasting and is_young) == is_old
    }

    expect marked.heap.report() == twin.heap.report()
  }

  marked.finish()
  twin.finish()
}

test "a switched band switches back when its objects die, though they're all marked" {
  bytes = each(40, 1000)
  var shop = switched_shop(Settings {}, bytes)
  shop.make(shop.a, 200, Shape { bytes }, lives: false, lasting: true)
  shop.heap.collect_young()
  expect shop.placement(shop.a, Shape { bytes }) == :young
  expect shop.make(shop.a, 1000, Shape { bytes }, lives: false, lasting: true) == 1000
  shop.finish()
}

test "a young caller's lasting objects are never samples, though its band is old" {
  var shop = switched_shop(Settings { sample_interval: 1 }, 40)
  shop.make(shop.a, 20, record, lives: true)
  shop.make(shop.b, 1, record, lives: false)
  shop.heap.collect_young()
  expect shop.placement(shop.b, record) == :young
  expect shop.make(shop.b, 100, record, lives: true, lasting: true) == 100
  expect shop.finish().sites[0].placement == :old
}

test "when allocate collects first, the placement after that decides whether the mark counts" {
  var shop = Shop.new(Settings { young_bytes: 64, sample_interval: 1, min_samples: 4 })
  expect shop.make(shop.a, 4, Shape { bytes: 8 }, lives: true) == 0
  expect shop.make(shop.a, 4, Shape { bytes: 8 }, lives: false, lasting: true) == 0
  expect shop.make_one(shop.a, Shape { bytes: 8 }, lives: true, lasting: true)

  site = shop.heap.report().sites[0]
  expect site.placement == :young and site.switches == 2
  expect site.tally.samples == 8 and site.tally.survivors == 4
  shop.finish()
}

test "an old caller's lasting survivors can hold it there while its unmarked objects die" {
  (marked, placement, samples, survivors) =
    each((6, Placement.old, 14, 10), (5, Placement.young, 13, 9))
  var shop = Shop.new(Settings { sample_interval: 1, min_samples: 4 })
  shop.round(4, Shape { bytes: 8 }, lives: true)
  shop.make(shop.a, marked, Shape { bytes: 8 }, lives: true, lasting: true)
  shop.round(4, Shape { bytes: 8 }, lives: false)

  site = shop.heap.report().sites[0]
  expect shop.placement(shop.a, Shape { bytes: 8 }) == placement and site.placement == placement
  expect site.tally.samples == samples and site.tally.survivors == survivors
  shop.finish()
}

test "lasting samples don't fall in step with callers that take turns" {
  // With either limit, a gap that was always the longest would sample every third object.
  settings =
    each(Settings { sample_interval: 2 }, Settings { sample_interval: 1 << 48, gap_bytes: 2500 })
  var shop = switched_shop(settings, 1000), samples = [0, 0, 0]
  callers = [shop.a, shop.b, shop.heap.add_caller("C")]
  for _ in 0..1000 {
    for at, caller in callers {
      samples[at] += Int(
        not shop.make_one(caller, Shape { bytes: 1000 }, lives: true, lasting: true)
      )
    }
  }

  expect samples.all(count => 0.8 < F64(3 * count) / F64(samples.sum()) < 1.2)
  shop.finish()
}

test "marked and unmarked objects together keep to the limits on a gap" (
  seed: Int,
  sample_interval: Few,
  gap: u16,
) {
  gap_bytes = 1 + Int(gap)
  var shop = switched_shop(Settings { sample_interval, gap_bytes, seed }, 1000)
  var rng = random.new(seed), objects = 0, placed = 0
  for _ in 0..500 {
    size = 520 + 8 * rng.below(448)
    is_old =
      shop.make_one(shop.a, Shape { bytes: size - 8 }, lives: true, lasting: rng.below(4) > 0)
    (objects, placed) = if is_old { (objects + 1, placed + size) } else { (0, 0) }
    expect objects <= 2 * sample_interval - 2 and placed <= gap_bytes
  }

  shop.finish()
}
