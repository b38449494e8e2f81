import pretenure { Settings }

import ../test/shop { Shop, card }

// Every object is a sample, and only the test collects.
const exact = Settings { sample_interval: 1, min_samples: 20 }

// A collection comes every 1,000 objects, and has about 125 samples.
const paced = Settings { young_bytes: 1000 * card.size(), sample_interval: 8, min_samples: 100 }

fn run_batch(edit shop: Shop, living: Size, dying: Size) {
  shop.make(shop.a, living, card, lives: true)
  shop.make(shop.a, dying, card, lives: false)
  shop.heap.collect_young()
}

test "a site switches on the sample that makes enough, and not before" {
  var shop = Shop.new(exact)
  for _ in 0..19 { run_batch(edit shop, 1, 0) }
  expect shop.placement(shop.a) == :young
  run_batch(edit shop, 1, 0)
  expect shop.placement(shop.a) == :old
  for _ in 0..19 { run_batch(edit shop, 0, 1) }
  expect shop.placement(shop.a) == :old
  run_batch(edit shop, 0, 1)
  expect shop.placement(shop.a) == :young
  expect shop.finish().sites[0].switches == 2
}

test "between the thresholds, a site stays where it is" {
  var shop = Shop.new(exact)
  for (living, expected) in [
    (89, false),
    (90, true),
    (89, true),
    (60, true),
    (59, false),
    (89, false),
  ] {
    run_batch(edit shop, living, 100 - living)
    expect (shop.placement(shop.a) == :old) == expected
  }

  shop.finish()
}

test "a switched site places most objects in old memory, and never a long run of them" (seed: Int) {
  var shop = Shop.new(Settings { ..paced, seed })
  shop.make(shop.a, 2001, card, lives: true)
  var placed_old = 0, run = 0
  for _ in 0..4000 {
    is_old = shop.make_one(shop.a, card, lives: true)
    placed_old += Int(is_old)
    run = if is_old { run + 1 } else { 0 }
    expect run <= 14
  }

  expect placed_old >= 3400
  totals = shop.finish().totals
  expect totals.saved_bytes >= placed_old * card.size() and totals.wasted_bytes == 0
}

test "a change of job is noticed within two collections, however long the old one ran" {
  var shop = Shop.new(paced)
  shop.make(shop.a, each(3000, 3500, 100_900), card, lives: true)
  misplaced = shop.make(shop.a, 2000, card, lives: false)
  expect misplaced > 0 and shop.make(shop.a, 5000, card, lives: false) == 0
  expect shop.finish().totals.wasted_bytes == misplaced * card.size()
}

test "dead objects in old memory don't keep a site's samples looking alive" {
  var shop = Shop.new(paced)
  shop.make(shop.a, 3000, card, lives: true)
  expect shop.placement(shop.a) == :old
  for _ in 0..200 {
    var letter = shop.heap.allocate(shop.site, shop.a, card)
    for _ in 0..10 {
      page = shop.heap.allocate(shop.site, shop.a, card)
      shop.heap.set_link(page, 0, letter)
      shop.heap.release(replace(edit letter, page))
    }

    shop.heap.release(letter)
  }

  expect shop.placement(shop.a) == :young
  shop.finish()
}

test "a heap that doesn't learn takes no samples, and copies every survivor" {
  var shop = Shop.new(Settings { ..paced, learns: false })
  expect shop.make(shop.a, 5000, card, lives: true) == 0
  report = shop.finish()
  expect report.sites[0].tally.samples == 0
  expect report.totals.copied_bytes == 5000 * card.size()
}
