// A site learns about each band of sizes separately.
import pretenure { Placement, Report, Settings, Shape }

import ../test/shop { Shop }

const eager = Settings { sample_interval: 1, min_samples: 4 }

// The printed report's second table.
fn sites_table(report: Report) -> Text { "{report}".cut_text("\n\n").1 else panic("no table") }

// Each larger band's sizes, placement, samples and survivors.
fn larger_bands(report: Report) -> List<(Int, Int, Placement, Int, Int)> {
  report.sites[0].larger_bands.map(band => {
    (band.least_size, band.greatest_size, band.placement, band.tally.samples, band.tally.survivors)
  })
}

test "the small band ends at 512 bytes, with the header, links and padding" {
  var shop = Shop.new(eager)
  shop.make(shop.a, 4, Shape { bytes: 504 }, lives: true)
  shop.round(4, Shape { bytes: 505 }, lives: false)

  expect shop.placement(shop.a) == :old
  expect shop.placement(shop.a, Shape { links: 63 }) == :old
  expect shop.placement(shop.a, Shape { links: 64 }) == :young
  expect shop.placement(shop.a, Shape { bytes: 5000 }) == :young
  expect shop.placement(shop.a, Shape { bytes: 2_000_000 }) == :old

  report = shop.finish()
  site = report.sites[0]
  expect site.placement == :old and site.tally.samples == 4 and site.tally.survivors == 4
  expect larger_bands(report) == [(513, 4096, :young, 4, 0)]
  expect sites_table(report) == """
    site                  placed  samples  survivors
    helper
      up to 512 bytes     old           4          4
      513 to 4,096 bytes  young         4          0

    """
}

test "each larger band waits for enough samples of its own" {
  var shop = Shop.new(eager)
  shop.make(shop.a, 3, Shape { bytes: 4088 }, lives: true)
  shop.round(3, Shape { bytes: 4089 }, lives: true)
  expect shop.placement(shop.a, Shape { bytes: 4088 }) == :young
    and shop.placement(shop.a, Shape { bytes: 4089 }) == :young
  expect larger_bands(shop.heap.report())
    == [(513, 4096, :young, 3, 3), (4097, 32_768, :young, 3, 3)]

  shop.round(1, Shape { bytes: 505 }, lives: true)
  expect shop.placement(shop.a, Shape { bytes: 4088 }) == :old
    and shop.placement(shop.a, Shape { bytes: 4089 }) == :young
  expect sites_table(shop.finish()) == """
    site                     placed  samples  survivors
    helper
      513 to 4,096 bytes     old           4          4
      4,097 to 32,768 bytes  young         3          3

    """
}

test "callers pool their samples only within a band" {
  var shop = Shop.new(eager)
  callers = [shop.a, shop.b]
  for caller in callers {
    for bytes in [8, 1000] { shop.make(caller, 4, Shape { bytes }, lives: true) }
  }

  shop.heap.collect_young()
  shop.make(shop.a, 2, Shape { bytes: 8 }, lives: false)
  shop.make(shop.b, 2, Shape { bytes: 1000 }, lives: false)
  shop.heap.collect_young()
  for caller in callers {
    expect shop.placement(caller, Shape { bytes: 8 }) == :old
      and shop.placement(caller, Shape { bytes: 1000 }) == :old
  }

  shop.make(shop.b, 2, Shape { bytes: 8 }, lives: false)
  shop.heap.collect_young()
  for caller in callers {
    expect shop.placement(caller, Shape { bytes: 8 }) == :young
      and shop.placement(caller, Shape { bytes: 1000 }) == :old
  }

  report = shop.finish()
  site = report.sites[0]
  expect site.placement == :young and site.tally.samples == 12 and site.tally.survivors == 8
  expect larger_bands(report) == [(513, 4096, :old, 10, 8)]
}

test "placement without a shape answers for the small band, even if no object is that small" {
  var shop = Shop.new(Settings { ..eager, small_bytes: each(1, 7) })
  shop.round(4, Shape { bytes: 0 }, lives: true)
  expect shop.placement(shop.a) == :young and shop.placement(shop.a, Shape { bytes: 0 }) == :old
  shop.finish()
}

test "a shape is old if it's too large for young memory, whatever its band says" {
  small_bytes = each(1, 512, 1 << 48)
  var shop = Shop.new(Settings { young_bytes: 1001, small_bytes, learns: each(true, false) })
  bytes = each(1000, 1001)
  expect shop.placement(shop.a, Shape { bytes })
    == if bytes > 1000 { Placement.old } else { :young }
  expect shop.make_one(shop.a, Shape { bytes }, lives: true) == (bytes > 1000)
  shop.finish()
}

test "bands are printed smallest first, and each mixed one is followed by its callers" {
  var shop = Shop.new(Settings { ..eager, small_bytes: 1000 })
  for bytes in [70_000, 8, 2000] { shop.make(shop.a, 4, Shape { bytes }, lives: true) }
  for bytes in [70_000, 8] { shop.make(shop.b, 5, Shape { bytes }, lives: false) }
  _ = shop.heap.add_site("idle")
  expect sites_table(shop.finish()) == """
    site                       placed  samples  survivors
    helper
      up to 1,000 bytes        young         9          4
        for A                  old           4          4
        for B                  young         5          0
      1,001 to 8,000 bytes     old           4          4
      64,001 to 512,000 bytes  young         9          4
        for A                  old           4          4
        for B                  young         5          0
    idle                       young         0          0

    """
}

test "a band's greatest size is reported in full, though young memory is smaller" {
  var shop = Shop.new(Settings { young_bytes: 1024 })
  shop.make(shop.a, 1, Shape { bytes: 600 }, lives: true)
  expect larger_bands(shop.finish()) == [(513, 4096, :young, 1, 1)]
}

test "a band isn't listed until one of its samples has been counted" {
  learns = each(true, false)
  var shop = Shop.new(Settings { ..eager, learns })
  shop.make(shop.a, 1, Shape { bytes: 2_000_000 }, lives: true)
  shop.make(shop.a, 1, Shape { bytes: 1000 }, lives: true)
  expect larger_bands(shop.heap.report()).is_empty()
  expect larger_bands(shop.finish()) == if learns { [(513, 4096, :young, 1, 1)] } else { [] }
}
