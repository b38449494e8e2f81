import pretenure { Report, Settings, Shape, Totals }

import ../test/shop { Shop, card }

// The second has had one object, which survived.
fn shop_with_two_sites() -> Shop {
  var shop = Shop.new(Settings { sample_interval: 1, min_samples: 10 })
  setup = shop.heap.add_site("setup")
  shop.keep(shop.heap.allocate(setup, shop.a, Shape {}))
  shop.heap.collect_young()
  shop
}

test "a report prints its totals, its sites and a mixed site's callers" {
  var shop = shop_with_two_sites()
  shop.make(shop.a, 1000, card, lives: true)
  shop.make(shop.b, 3000, card, lives: false)
  expect "{shop.finish()}" == """
    young collections                 2
    full collections                  0
    bytes copied to old memory   32,008
    bytes placed straight there       0
      copying saved                   0
      old space wasted                0
    bytes compacted                   0
    old bytes in use             32,008

    site     placed  samples  survivors
    helper   young     4,000      1,000
      for A  old       1,000      1,000
      for B  young     3,000          0
    setup    young         1          1

    """
}

test "each total is printed on its own line, and the callers of a site that isn't mixed aren't" {
  var shop = shop_with_two_sites()
  shop.make(shop.a, 20, card, lives: true)
  shop.make(shop.b, 30, card, lives: true)
  totals = Totals {
    young_collections: 1,
    full_collections: 2,
    copied_bytes: 3,
    pretenured_bytes: 4,
    saved_bytes: 5,
    wasted_bytes: 6,
    compacted_bytes: 7,
  }

  report = Report { totals, old_bytes: 8, sites: shop.finish().sites }
  expect "{report}" == """
    young collections            1
    full collections             2
    bytes copied to old memory   3
    bytes placed straight there  4
      copying saved              5
      old space wasted           6
    bytes compacted              7
    old bytes in use             8

    site    placed  samples  survivors
    helper  old          50         50
    setup   young         1          1

    """
}
