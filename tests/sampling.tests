import pretenure { Settings }
import ./jobs { Job }

test "a sample counts once, however many collections it survives" (living: u8, dying: u8) {
  var job = Job.new(Settings { young_bytes: 1024, sample_interval: 1 })
  _ = job.make(job.load, living, lives: true)
  _ = job.make(job.letters, dying, lives: false)
  for _ in 0..3 {
    job.heap.collect_young()
    job.heap.collect_all()
  }

  site = job.finish().sites[0]
  expect site.tally.samples == Int(living) + dying and site.tally.survivors == living
  expect site.callers.sum(caller => caller.tally.samples) == site.tally.samples
  for caller in site.callers {
    expected = if caller.name == "load" { (living, living) } else { (dying, u8(0)) }
    expect caller.tally.samples == expected.0 and caller.tally.survivors == expected.1
  }
}

test "a sample isn't counted before it meets a collection" {
  var job = Job.new(Settings { sample_interval: 1 })
  _ = job.make(job.load, 10, lives: true)
  expect job.heap.report().sites[0].tally.samples == 0
  expect job.finish().sites[0].tally.samples == 10
}

test "callers that take turns are both sampled at about the rate that was asked for" {
  var job = Job.new(Settings { sample_interval: 8, seed: each(0..3) })
  for _ in 0..8000 {
    _ = job.make(job.load, 1, lives: true)
    _ = job.make(job.letters, 1, lives: false)
  }

  callers = job.finish().sites[0].callers
  expect callers.size == 2 and callers.all(caller => 900 <= caller.tally.samples <= 1100)
}
