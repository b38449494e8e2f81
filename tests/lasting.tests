// Objects that are marked as lasting, where the heap has yet to learn that.
import pretenure { Placement, Settings, Shape }

import ../test/shop { Shop }

const eager = Settings { sample_interval: 1, min_samples: 4 }

// With its header, each of these takes 48 bytes.
const record = Shape { bytes: 40 }
const address = Shape { links: 1, bytes: 32 }

data Figures { copied: Int = 0, placed: Int = 0, saved: Int = 0, wasted: Int = 0 }

fn Shop.figures(self) -> Figures {
  totals = @heap.report().totals
  Figures {
    copied: totals.copied_bytes,
    placed: totals.pretenured_bytes,
    saved: totals.saved_bytes,
    wasted: totals.wasted_bytes,
  }
}

// The small band's placement, samples and survivors.
fn Shop.learned(self) -> (Placement, Int, Int) {
  site = @heap.report().sites[0]
  (site.placement, site.tally.samples, site.tally.survivors)
}

test "lasting objects start in old memory, and are then reported as saved or wasted" {
  var shop = Shop.new(Settings {})
  expect shop.make(shop.a, 7, record, lives: true, lasting: true) == 7
  expect shop.make(shop.a, 3, record, lives: false, lasting: true) == 3
  expect shop.figures() == Figures { placed: 480 }

  shop.heap.collect_young()
  expect shop.figures() == Figures { placed: 480, saved: 336, wasted: 144 }
  expect shop.learned() == (:young, 0, 0) and shop.placement(shop.a, record) == :young

  shop.heap.collect_all()
  expect shop.heap.report().old_bytes == 336
  shop.finish()
}

test "a heap that doesn't learn ignores the mark on a lasting object" {
  var shop = Shop.new(Settings { learns: false })
  expect shop.make(shop.a, 7, record, lives: true, lasting: true) == 0
  expect shop.make(shop.a, 3, record, lives: false, lasting: true) == 0
  shop.heap.collect_young()
  expect shop.figures() == Figures { copied: 336 }
  shop.finish()
}

test "lasting objects bring a verdict no nearer" {
  var shop = Shop.new(eager)
  shop.make(shop.a, 3, record, lives: true)
  shop.make(shop.a, 50, record, lives: true, lasting: true)
  shop.heap.collect_young()
  expect shop.learned() == (:young, 3, 3)

  shop.round(1, record, lives: true)
  expect shop.learned() == (:old, 4, 4)
  expect shop.figures() == Figures { copied: 192, placed: 2400, saved: 2400 }
  shop.finish()
}

test "a lasting object keeps alive the young one that it links to" {
  var shop = Shop.new(eager)
  shop.round(4, record, lives: false)

  marked = shop.heap.allocate(shop.site, shop.a, address, lasting: true)
  unmarked = shop.heap.allocate(shop.site, shop.a, address)
  expect shop.heap.is_old(marked) and not shop.heap.is_old(unmarked)
  shop.heap.bytes(unmarked)[0] = 7
  shop.heap.set_link(marked, 0, unmarked)
  shop.heap.release(unmarked)
  for is_full in [false, true] {
    if is_full { shop.heap.collect_all() } else { shop.heap.collect_young() }
    expect shop.learned() == (:young, 5, 1)
    target = shop.heap.link(marked, 0) else panic("the link was lost")
    expect shop.heap.bytes(target)[0] == 7
    shop.heap.release(target)
  }

  shop.heap.release(marked)
  shop.finish()
}

test "a lasting object lists no larger band, and is no saving if too large for young memory" {
  var shop = Shop.new(Settings {})
  for bytes in [8000, 2_000_000] {
    expect shop.make_one(shop.a, Shape { bytes }, lives: true, lasting: true)
  }

  shop.heap.collect_young()
  expect shop.figures() == Figures { placed: 8008, saved: 8008 }
  expect shop.finish().sites[0].larger_bands.is_empty()
}

test "lasting objects don't change which of the others are samples" {
  (settings, bytes) = (Settings { seed: each(0..3) }, each(40, 1000))
  var mixed = Shop.new(settings), alone = Shop.new(settings)
  for _ in 0..500 {
    expect mixed.make(mixed.a, 3, Shape { bytes }, lives: true, lasting: true) == 3
    mixed.make(mixed.a, 1, Shape { bytes }, lives: false)
    alone.make(alone.a, 1, Shape { bytes }, lives: false)
    mixed.heap.collect_young()
    alone.heap.collect_young()
    expect mixed.heap.report().sites == alone.heap.report().sites
  }

  mixed.finish()
  alone.finish()
}
