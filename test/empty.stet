// Full collections of an empty heap are quick, however large its young memory is.
import pretenure { Heap, Settings }

import ./checks { check }

fn main() {
  var heap = Heap.new(Settings { young_bytes: 1 << 30 })
  started = Clock.monotonic()
  for _ in 0..2000 { heap.collect_all() }
  elapsed = Clock.monotonic() - started
  check("2,000 full collections take under a second", elapsed < 1s, "{elapsed}")
}
