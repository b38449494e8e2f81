// 1,000 callers with no verdict start to make letters at a site that a busy loader keeps old.
//
// This is a test and times nothing. It's too slow to run as a script, so test/newcomers.sh makes an
// optimized build of it. It can't be in test/, where stet takes each program for a script.
import pretenure { Settings, Shape }

import ../test/checks { check }
import ../test/shop { Shop, million }

const address = Shape { links: 1, bytes: 8 }
const letter = Shape { links: 1, bytes: 400 }

fn check_newcomers(seed: Int) {
  var shop = Shop.new(Settings { seed })
  writers = shop.add_callers(1000)
  shop.round(30_000, address, lives: true)
  for n in 0..8 * million {
    shop.make(shop.a, 4, address, lives: true)
    shop.make_one(writers[n % writers.size], letter, lives: false)
  }

  are_separated =
    shop.placement(shop.a) == :old and writers.all(writer => shop.placement(writer) == :young)
  totals = shop.finish().totals
  is_quick = totals.wasted_bytes < 50 * million and totals.saved_bytes > 750 * million
  check("newcomers, seed {seed}", are_separated and is_quick, "{totals}")
}

fn main() {
  for seed in 0..20 { check_newcomers(seed) }
}
