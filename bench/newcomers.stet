// 1,000 callers with no verdict start to make letters at a site that a busy loader keeps old.
import pretenure { Settings }

import ../test/shop { Shop, check, million }

fn check_newcomers(seed: Int) {
  var shop = Shop.new(Settings { seed })
  writers = List.filled_by(1000, n => shop.heap.add_caller("writer {n}"))
  shop.round(30_000, 8, lives: true)
  for n in 0..8 * million {
    for _ in 0..4 { shop.make(shop.a, 8, lives: true) }
    shop.make(writers[n % writers.size], 400, lives: false)
  }

  are_separated = shop.heap.placement(shop.site, shop.a) == :old
    and writers.all(writer => shop.heap.placement(shop.site, writer) == :young)
  totals = shop.finish().totals
  is_quick = totals.wasted_bytes < 50 * million and totals.saved_bytes > 750 * million
  check("newcomers, seed {seed}", totals, are_separated and is_quick)
}

fn main() {
  for seed in 0..20 { check_newcomers(seed) }
}
