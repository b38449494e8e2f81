// A large program mustn't pay, in memory or in time, for the parts of it that are idle.
import pretenure { Handle, Heap, Settings, Shape }
import sim
import tasks

import ./jobs { Job }
import ./model { Run, Step, Tuning, random_steps }

test "separating a caller takes little memory, however many callers came before it" {
  var job = Job.new(Settings { sample_interval: 1, min_samples: 1 })
  for _ in 0..100_000 { _ = job.heap.add_caller("elsewhere") }
  last = job.heap.add_caller("last")
  _ = job.make(job.letters, 10, lives: false)
  _ = job.make(last, 1, lives: true)
  expect sim.bytes_allocated(() => job.heap.collect_young()) < 4096
  expect job.finish().sites[0].is_mixed
}

// The memory that a program asks for, on a heap that already has some other sites and callers.
fn memory_for(steps: [Step], settings: Settings, sites: Size = 0, callers: Size = 0) -> Int {
  var heap = Heap.new(settings)
  for _ in 0..sites { _ = heap.add_site("elsewhere") }
  for _ in 0..callers { _ = heap.add_caller("elsewhere") }
  var run = Run.on(heap)
  bytes = sim.bytes_allocated(() => {
    for step in steps { run.step(step) }
  })

  _ = run.finish()
  bytes
}

test "a program needs no more memory for the sites and callers that it doesn't use" (
  seed: Int,
  tuning: Tuning,
  sites: u8,
  callers: u16,
) {
  // That step also asks for a report, which rightly has a row for every site.
  steps = random_steps(seed, 500).filter(step => step is not :collect_all)
  alone = memory_for(steps, tuning.settings())
  expect memory_for(steps, tuning.settings(), sites, callers) <= alone + 2048
}

// A test's CPU time is a count of calls and loop passes, so it's the same on any machine.
fn expect_within(limit: Duration, program: concurrent fn()) {
  expect tasks.isolated(limits: tasks.Limits { cpu: :total(limit) }, program) succeeds
}

test "callers that have gone idle don't slow a site's collections" {
  expect_within(200ms, () => {
    var job = Job.new(Settings { young_bytes: 1024, sample_interval: 1 })
    for _ in 0..20_000 { _ = job.make(job.heap.add_caller("early"), 1, lives: false) }
    _ = job.make(job.letters, 50_000, lives: false)
    _ = job.finish()
  })
}

// Makes objects that each outlive a collection and then die, so that old memory keeps filling.
fn churn(edit heap: Heap, count: Size, shape: Shape) {
  (site, caller) = (heap.add_site("churn"), heap.add_caller("churn"))
  var last = heap.allocate(site, caller, shape)
  for _ in 0..count {
    next = heap.allocate(site, caller, shape)
    heap.release(replace(edit last, next))
  }

  heap.release(last)
}

test "handles that were released long ago don't slow a program down" {
  expect_within(200ms, () => {
    var heap = Heap.new(Settings { young_bytes: 1024 }), held = List<Handle>()
    (site, caller) = (heap.add_site("address"), heap.add_caller("load"))
    for _ in 0..50_000 { held.push(heap.allocate(site, caller, Shape {})) }
    for address in take held { heap.release(address) }
    churn(edit heap, 10_000, Shape { bytes: 1000 })
  })
}
