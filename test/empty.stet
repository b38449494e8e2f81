// Full collections of an empty heap are quick, however large its young memory is.
import pretenure { Heap, Settings }

fn main() -> u8 {
  var heap = Heap.new(Settings { young_bytes: 1 << 30 })
  started = Clock.monotonic()
  for _ in 0..2000 { heap.collect_all() }
  elapsed = Clock.monotonic() - started
  Console.print("2,000 full collections took {elapsed}.")
  if elapsed < 1s { 0 } else { 1 }
}
