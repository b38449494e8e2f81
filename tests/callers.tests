import pretenure { Settings }

import ./jobs { Job, object_size }

const paced = Settings { young_bytes: 1000 * object_size, sample_interval: 8, min_samples: 50 }

// Of each 100 objects, `loads` are made for load, and the rest, which die, for letters.
fn interleave(edit job: Job, hundreds: Size, loads: Size, loads_live: Bool = true) {
  for _ in 0..hundreds {
    _ = job.make(job.load, loads, loads_live)
    _ = job.make(job.letters, 100 - loads, lives: false)
  }
}

test "a mixed site separates its callers, however lopsided the mix" {
  var job = Job.new(paced)
  interleave(edit job, 400, each(3, 50, 75, 97))
  expect job.heap.placement(job.site, job.load) == :old
  expect job.heap.placement(job.site, job.letters) == :young
  expect job.make(job.letters, 100, lives: false) == 0
  expect 75 <= job.make(job.load, 100, lives: true) < 100

  site = job.finish().sites[0]
  expect site.is_mixed and site.callers.size == 2
  expect site.callers.all(caller => (caller.placement == :old) == (caller.name == "load"))
}

test "a separated caller goes on being sampled, and rejoins the site when its job changes" {
  var job = Job.new(paced)
  interleave(edit job, 30, 50)
  expect job.heap.report().sites[0].is_mixed
  interleave(edit job, 30, 50, loads_live: false)
  expect job.heap.placement(job.site, job.load) == :young
  expect not job.finish().sites[0].is_mixed
}

test "callers that are too rare to be judged follow the site" {
  var job = Job.new(paced)
  for n in 0..200 {
    _ = job.make(job.heap.add_caller("rare {n}"), 20, lives: true)
  }

  expect job.heap.placement(job.site, job.letters) == :old
  site = job.finish().sites[0]
  expect not site.is_mixed and site.callers.all(caller => caller.placement == :old)
}

test "what was learned about loading outlasts a run of letters" {
  var job = Job.new(paced)
  _ = job.make(job.load, 5000, lives: true)
  _ = job.make(job.letters, 5000, lives: false)
  expect job.make(job.load, 100, lives: true) >= 75
  expect job.make(job.letters, 100, lives: false) == 0
  _ = job.finish()
}

test "one site's samples don't switch another" {
  var job = Job.new(paced)
  other = job.heap.add_site("other")
  _ = job.make(job.load, 5000, lives: true)
  expect job.heap.placement(job.site, job.load) == :old
  expect job.heap.placement(other, job.load) == :young
  _ = job.finish()
}
