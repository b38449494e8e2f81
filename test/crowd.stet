// Many callers take turns at one site and change job together, with the default settings.
import pretenure { Heap, Shape, Totals }

const million = 1_000_000

// Addresses live, chained by their links, and letters die at once.
type Work = addresses(Size) | letters(Size)

fn totals_of(caller_count: Size, jobs: [Work]) -> Totals {
  var heap = Heap.new()
  site = heap.add_site("record")
  callers = List.filled_by(caller_count, n => heap.add_caller("caller {n}"))
  var list = heap.allocate(site, callers[0], Shape {})
  for job in jobs {
    match job {
      :addresses(count) => for n in 0..count {
        address = heap.allocate(site, callers[n % caller_count], Shape { links: 1, bytes: 8 })
        heap.set_link(address, 0, list)
        heap.release(replace(edit list, address))
      }
      :letters(count) => for n in 0..count {
        heap.release(heap.allocate(site, callers[n % caller_count], Shape { links: 1, bytes: 100 }))
      }
    }
  }

  heap.collect_young()
  heap.release(list)
  heap.report().totals
}

fn main() -> u8 {
  thousand = totals_of(1000, [:addresses(10 * million), :letters(20 * million)])
  hundred = totals_of(100, [:addresses(million), :letters(20 * million)])
  reversed = totals_of(1000, [:letters(10 * million), :addresses(2 * million)])
  Console.print("1,000 callers turn to letters: {thousand}")
  Console.print("100 callers turn to letters: {hundred}")
  Console.print("1,000 callers turn to addresses: {reversed}")

  is_noticed = thousand.wasted_bytes < 15 * million
    and thousand.saved_bytes > 230 * million
    and hundred.wasted_bytes < 4 * million
    and reversed.saved_bytes > 40 * million
  if is_noticed { 0 } else { 1 }
}
