import pretenure { Settings }

import ../test/shop { Shop, card }

const paced = Settings { young_bytes: 1000 * card.size(), sample_interval: 8, min_samples: 50 }

// Of each 100 objects, `loads` are A's, and the rest are B's letters, which die.
fn interleave(edit shop: Shop, hundreds: Size, loads: Size, loads_live: Bool = true) {
  for _ in 0..hundreds {
    shop.make(shop.a, loads, card, loads_live)
    shop.make(shop.b, 100 - loads, card, lives: false)
  }
}

test "a mixed site separates its callers, however lopsided the mix" {
  var shop = Shop.new(paced)
  interleave(edit shop, 400, each(3, 50, 75, 97))
  expect shop.placement(shop.a) == :old
  expect shop.placement(shop.b) == :young
  expect shop.make(shop.b, 100, card, lives: false) == 0
  expect 75 <= shop.make(shop.a, 100, card, lives: true) < 100

  site = shop.finish().sites[0]
  expect site.is_mixed and site.callers.size == 2
  expect site.callers.all(caller => (caller.placement == :old) == (caller.name == "A"))
}

test "a separated caller goes on being sampled, and rejoins the site when its job changes" {
  var shop = Shop.new(paced)
  interleave(edit shop, 30, 50)
  expect shop.heap.report().sites[0].is_mixed
  interleave(edit shop, 30, 50, loads_live: false)
  expect shop.placement(shop.a) == :young
  expect not shop.finish().sites[0].is_mixed
}

test "callers that are too rare to be judged follow the site" {
  var shop = Shop.new(paced)
  for n in 0..200 {
    shop.make(shop.heap.add_caller("rare {n}"), 20, card, lives: true)
  }

  expect shop.placement(shop.b) == :old
  site = shop.finish().sites[0]
  expect not site.is_mixed and site.callers.all(caller => caller.placement == :old)
}

test "what was learned about loading outlasts a run of letters" {
  var shop = Shop.new(paced)
  shop.make(shop.a, 5000, card, lives: true)
  shop.make(shop.b, 5000, card, lives: false)
  expect shop.make(shop.a, 100, card, lives: true) >= 75
  expect shop.make(shop.b, 100, card, lives: false) == 0
  shop.finish()
}

test "one site's samples don't switch another" {
  var shop = Shop.new(paced)
  other = shop.heap.add_site("other")
  shop.make(shop.a, 5000, card, lives: true)
  expect shop.placement(shop.a) == :old
  expect shop.heap.placement(other, shop.a) == :young
  shop.finish()
}
