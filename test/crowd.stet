// Many callers take turns at one site and change job together, with the default settings.
import pretenure { Settings, Shape, Totals }

import ./checks { check }
import ./shop { Shop, million }

// Addresses live, and letters die at once.
type Work = addresses(Size) | letters(Size)

fn totals_of(caller_count: Size, jobs: [Work]) -> Totals {
  var shop = Shop.new(Settings {})
  callers = shop.add_callers(caller_count)
  for job in jobs {
    (count, bytes, lives) = match job {
      :addresses(count) => (count, 8, true)
      :letters(count) => (count, 100, false)
    }

    for n in 0..count {
      shop.make_one(callers[n % caller_count], Shape { links: 1, bytes }, lives)
    }
  }

  shop.finish().totals
}

fn main() {
  thousand = totals_of(1000, [:addresses(10 * million), :letters(20 * million)])
  is_noticed = thousand.wasted_bytes < 15 * million and thousand.saved_bytes > 230 * million
  check("1,000 callers turn to letters", is_noticed, "{thousand}")

  hundred = totals_of(100, [:addresses(million), :letters(20 * million)])
  check("100 callers turn to letters", hundred.wasted_bytes < 4 * million, "{hundred}")

  reversed = totals_of(1000, [:letters(10 * million), :addresses(2 * million)])
  check("1,000 callers turn to addresses", reversed.saved_bytes > 40 * million, "{reversed}")
}
