// A large program mustn't pay, in memory or in time, for the parts of it that are idle.
import pretenure { Settings }
import sim

import ./jobs { Job }

test "separating a caller takes little memory, however many callers came before it" {
  var job = Job.new(Settings { sample_interval: 1, min_samples: 1 })
  for _ in 0..100_000 { _ = job.heap.add_caller("elsewhere") }
  last = job.heap.add_caller("last")
  _ = job.make(job.letters, 10, lives: false)
  _ = job.make(last, 1, lives: true)
  expect sim.bytes_allocated(() => job.heap.collect_young()) < 4096
  expect job.finish().sites[0].is_mixed
}
