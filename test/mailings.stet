// Runs the first four mailings of the day at full size. Tuning mustn't change these figures, though
// a new rule for learning may move all but the checksum.
import pretenure { Heap, Totals }

import ./checks { check }
import ../bench/day as mail_house { Plan }

const expected_checksum: u64 = 10202006468792735707

const expected_totals = Totals {
  young_collections: 4687,
  full_collections: 15,
  copied_bytes: 43_636_800,
  pretenured_bytes: 1_792_498_048,
  saved_bytes: 1_728_942_728,
  wasted_bytes: 62_716_520,
  compacted_bytes: 929_462_496,
}

fn main() {
  var heap = Heap.new()
  checksum = mail_house.run(edit heap, Plan { mailings: 4 })
  report = heap.report()
  check("the mailings' checksum is as before", checksum == expected_checksum, "{checksum}")
  check("the mailings' totals are as before", report.totals == expected_totals, "{report.totals}")
}
