// Runs the first four mailings of the day at full size. The figures are those that the heap gave
// before it was tuned.
import pretenure { Heap, Totals }

import ../bench/day as mail_house { Plan }

const expected_checksum: u64 = 10202006468792735707

const expected_totals = Totals {
  young_collections: 4687,
  full_collections: 15,
  copied_bytes: 44_298_528,
  pretenured_bytes: 1_791_271_632,
  saved_bytes: 1_728_281_000,
  wasted_bytes: 62_149_624,
  compacted_bytes: 927_293_656,
}

fn main() -> u8 {
  var heap = Heap.new()
  checksum = mail_house.run(edit heap, Plan { mailings: 4 })
  report = heap.report()
  if checksum == expected_checksum and report.totals == expected_totals { return 0 }
  Console.print("The day's figures have changed. Its checksum is {checksum}.\n\n{report}")
  1
}
