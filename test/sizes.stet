// One site makes objects of many sizes, at full size.
import pretenure { Report, Settings, Shape, Totals }

import ./checks { check }
import ./shop { Shop, million }

const address = Shape { links: 1, bytes: 32 }
const buffer = Shape { links: 1, bytes: 4096 }
const page = Shape { links: 1, bytes: 8000 }
const letter = Shape { links: 1, bytes: 20_000 }
const image = Shape { links: 1, bytes: 200_000 }
const poster = Shape { links: 1, bytes: 300_000 }

fn addresses_then_letters(settings: Settings) -> Totals {
  var shop = Shop.new(settings)
  shop.make(shop.a, million, address, lives: true)
  shop.make(shop.b, 100_000, letter, lives: false)
  shop.finish().totals
}

fn addresses_among_buffers(settings: Settings) -> Totals {
  var shop = Shop.new(settings)
  for n in 1..=million {
    is_buffer = n % 20 == 0
    shop.make_one(shop.a, if is_buffer { buffer } else { address }, lives: not is_buffer)
  }

  shop.finish().totals
}

fn change_of_job(seed: Int, shape: Shape, living: Size, dying: Size) -> Totals {
  var shop = Shop.new(Settings { seed })
  for n in 0..living + dying { shop.make_one(shop.a, shape, lives: n < living) }
  shop.finish().totals
}

fn few_deaths(seed: Int) -> Totals {
  var shop = Shop.new(Settings { seed })
  for n in 1..=50_000 { shop.make_one(shop.a, page, lives: n % 20 != 0) }
  shop.finish().totals
}

// The 21st, the 41st and so on die, so every other collection is followed by one that does.
fn shifted_deaths(seed: Int) -> Totals {
  var shop = Shop.new(Settings { seed })
  for n in 1..=50_000 { shop.make_one(shop.a, page, lives: n == 1 or n % 20 != 1) }
  shop.finish().totals
}

fn first_deaths(seed: Int) -> Totals {
  var shop = Shop.new(Settings { seed })
  for _ in 0..500 {
    shop.make_one(shop.a, page, lives: false)
    shop.round(99, page, lives: true)
  }

  shop.finish().totals
}

// Also returns whether the callers ended up separated.
fn taking_turns(seed: Int) -> (Totals, Bool) {
  var shop = Shop.new(Settings { seed })
  for n in 0..1500 {
    shop.make_one(shop.a, poster, lives: true)
    shop.make_one(shop.b, poster, lives: n < 500)
  }

  are_separated =
    shop.placement(shop.a, poster) == :old and shop.placement(shop.b, poster) == :young
  (shop.finish().totals, are_separated)
}

fn rounds_in_turn(seed: Int, living_rounds: Size, living: Size) -> Report {
  var shop = Shop.new(Settings { seed })
  shop.round(200, page, lives: true)
  for _ in 0..1000 {
    shop.round(120, page, lives: false)
    for _ in 0..living_rounds { shop.round(living, page, lives: true) }
  }

  shop.finish()
}

// Five of these fill young memory, so the heap's own collections make the rounds.
fn images_in_turn(seed: Int) -> Report {
  var shop = Shop.new(Settings { seed })
  shop.round(100, image, lives: true)
  for n in 0..10_000 { shop.make_one(shop.a, image, lives: n % 10 >= 5) }
  shop.finish()
}

fn check_mixed_sizes() {
  letters = addresses_then_letters(Settings {})
  check("letters", letters.wasted_bytes == 0 and letters.saved_bytes > 46 * million, "{letters}")
  buffers = addresses_among_buffers(Settings {})
  check("buffers", buffers.wasted_bytes == 0 and buffers.saved_bytes > 44 * million, "{buffers}")
}

// The figures are those that the heap gave before it had bands.
fn check_one_band() {
  letters = addresses_then_letters(Settings { small_bytes: 1 << 20 })
  check("letters in one band", letters.wasted_bytes == 122_077_584, "{letters}")
  buffers = addresses_among_buffers(Settings { small_bytes: 1 << 20 })
  check("buffers in one band", buffers.wasted_bytes == 200_566_912, "{buffers}")
}

fn check_large_objects(seed: Int) {
  pages = change_of_job(seed, page, 20_000, 80_000)
  is_quick = pages.copied_bytes < 6 * million and pages.wasted_bytes < 3 * million
  check("pages, seed {seed}", is_quick, "{pages}")

  few = few_deaths(seed)
  check("few deaths, seed {seed}", few.saved_bytes > 300 * million, "{few}")

  shifted = shifted_deaths(seed)
  check("shifted deaths, seed {seed}", shifted.saved_bytes > 300 * million, "{shifted}")

  first = first_deaths(seed)
  check("first deaths, seed {seed}", first.saved_bytes > 300 * million, "{first}")

  images = change_of_job(seed, image, 2000, 2000)
  is_learned = images.saved_bytes > 320 * million and images.wasted_bytes < 6 * million
  check("images, seed {seed}", is_learned, "{images}")

  (turns, are_separated) = taking_turns(seed)
  check("turns, seed {seed}", turns.wasted_bytes < 30 * million and are_separated, "{turns}")
}

fn check_switching_back(seed: Int) {
  for (title, report) in [
    ("120 die and 10 live", rounds_in_turn(seed, 1, 10)),
    ("120 die and 40 live", rounds_in_turn(seed, 1, 40)),
    ("120 die and three rounds of 10 live", rounds_in_turn(seed, 3, 10)),
    ("five die and five live", images_in_turn(seed)),
  ] {
    is_noticed = report.sites[0].larger_bands[0].placement == :young
      and report.totals.wasted_bytes < 30 * million
    check("{title}, seed {seed}", is_noticed, "{report.totals}")
  }
}

fn main() {
  check_mixed_sizes()
  check_one_band()
  for seed in 0..20 {
    check_large_objects(seed)
    check_switching_back(seed)
  }
}
