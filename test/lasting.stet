// Jobs that mark objects as lasting, at full size and with the default settings.
import pretenure { Report, Settings, Shape }

import ./checks { check }
import ./shop { Shop, million }

const address = Shape { links: 1, bytes: 32 }
const letter = Shape { links: 1, bytes: 400 }

fn load(site_count: Size, count: Size) -> Report {
  var shop = Shop.new(Settings {})
  sites = List.filled_by(site_count, n => shop.heap.add_site("site {n}"))
  for n in 0..count {
    shop.keep(shop.heap.allocate(sites[n % site_count], shop.a, address, lasting: true))
  }

  shop.finish()
}

fn check_many_sites() {
  Report { totals, sites, .. } = load(300, 2_000_000)
  is_right = totals.copied_bytes == 0
    and totals.wasted_bytes == 0
    and totals.saved_bytes == 96_000_000
    and sites.all(site => site.placement == :young and site.tally.samples == 0)
  check("300 sites make 2,000,000 lasting objects", is_right, "{totals}")
}

fn make_lasting_run(edit shop: Shop, is_marked: Bool = true) -> ignorable List<Bool> {
  List.filled_by(130, _ => shop.make_one(shop.a, address, lives: true, lasting: is_marked))
}

fn check_letters_after_runs(seed: Int) {
  var shop = Shop.new(Settings { seed })
  shop.round(30_000, address, lives: true)
  for _ in 0..20_000 {
    make_lasting_run(edit shop)
    shop.make_one(shop.a, address, lives: true)
    shop.make(shop.a, 100, letter, lives: false)
  }

  Report { totals, sites, .. } = shop.finish()
  is_noticed = sites[0].placement == :young
    and totals.wasted_bytes < 4 * million
    and totals.saved_bytes > 120 * million
  check("letters after runs, seed {seed}", is_noticed, "{totals}")
}

fn check_one_death_after_runs(seed: Int) {
  var shop = Shop.new(Settings { seed })
  for _ in 0..20_000 {
    make_lasting_run(edit shop)
    for n in 0..=20 { shop.make_one(shop.a, address, lives: n > 0) }
  }

  Report { totals, sites, .. } = shop.finish()
  is_steady =
    sites[0].placement == :old and sites[0].switches == 1 and totals.copied_bytes < 4 * million
  check("one death after runs, seed {seed}", is_steady, "{totals}")
}

// Whether each of A's, B's and C's objects started in old memory, and the report.
data Outcome { were_old: [List<Bool>; 3], report: Report }

fn callers_after_runs(seed: Int, is_marked: Bool) -> Outcome {
  var shop = Shop.new(Settings { seed }), were_old: [List<Bool>; 3] = [[], [], []]
  c = shop.heap.add_caller("C")
  shop.round(30_000, address, lives: true)
  for _ in 0..20_000 {
    were_old[0].append(make_lasting_run(edit shop, is_marked))
    were_old[1].push(shop.make_one(shop.b, address, lives: true))
    were_old[2].push(shop.make_one(c, address, lives: true))
  }

  Outcome { were_old, report: shop.finish() }
}

fn check_callers_after_runs(seed: Int) {
  marked = callers_after_runs(seed, is_marked: true)
  is_fair = marked == callers_after_runs(seed, is_marked: false)
    and marked.were_old[1..].all(own => 200 <= own.count(is_old => not is_old) <= 450)
  check("callers after runs, seed {seed}", is_fair, "{marked.report.totals}")
}

fn main() {
  check_many_sites()
  for seed in 0..20 {
    check_letters_after_runs(seed)
    check_one_death_after_runs(seed)
    check_callers_after_runs(seed)
  }
}
