// Many sites take turns to make lasting objects, with the default settings.
import pretenure { Heap, Report, Shape }

const address = Shape { links: 1, bytes: 32 }

// The addresses all live, chained by their links.
fn load(site_count: Size, count: Size) -> Report {
  var heap = Heap.new()
  sites = List.filled_by(site_count, n => heap.add_site("site {n}"))
  caller = heap.add_caller("load")
  var list = heap.allocate(sites[0], caller, address, lasting: true)
  for n in 1..count {
    next = heap.allocate(sites[n % site_count], caller, address, lasting: true)
    heap.set_link(next, 0, list)
    heap.release(replace(edit list, next))
  }

  heap.collect_young()
  heap.release(list)
  heap.report()
}

fn main() -> u8 {
  Report { totals, sites, .. } = load(300, 2_000_000)
  Console.print("300 sites make 2,000,000 lasting objects: {totals}")

  is_right = totals.copied_bytes == 0
    and totals.wasted_bytes == 0
    and totals.saved_bytes == 96_000_000
    and sites.all(site => site.placement == :young and site.tally.samples == 0)
  if is_right { 0 } else { 1 }
}
