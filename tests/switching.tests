import pretenure { Settings, Shape }

import ./jobs { Job, object_size }

// Every object is a sample, and only the test collects.
const exact = Settings { sample_interval: 1, min_samples: 20 }

// A collection comes every 1,000 objects, and has about 125 samples.
const paced = Settings { young_bytes: 1000 * object_size, sample_interval: 8, min_samples: 100 }

fn run_batch(edit job: Job, living: Size, dying: Size) {
  _ = job.make(job.load, living, lives: true)
  _ = job.make(job.load, dying, lives: false)
  job.heap.collect_young()
}

test "a site switches on the sample that makes enough, and not before" {
  var job = Job.new(exact)
  for _ in 0..19 { run_batch(edit job, 1, 0) }
  expect job.heap.placement(job.site, job.load) == :young
  run_batch(edit job, 1, 0)
  expect job.heap.placement(job.site, job.load) == :old
  for _ in 0..19 { run_batch(edit job, 0, 1) }
  expect job.heap.placement(job.site, job.load) == :old
  run_batch(edit job, 0, 1)
  expect job.heap.placement(job.site, job.load) == :young
  expect job.finish().sites[0].switches == 2
}

test "between the thresholds, a site stays where it is" {
  var job = Job.new(exact)
  for (living, expected) in [
    (89, false),
    (90, true),
    (89, true),
    (60, true),
    (59, false),
    (89, false),
  ] {
    run_batch(edit job, living, 100 - living)
    expect (job.heap.placement(job.site, job.load) == :old) == expected
  }

  _ = job.finish()
}

test "a switched site places most objects in old memory, and never a long run of them" (seed: Int) {
  var job = Job.new(Settings { ..paced, seed })
  _ = job.make(job.load, 2001, lives: true)
  var placed_old = 0, run = 0
  for _ in 0..4000 {
    is_old = job.make(job.load, 1, lives: true) == 1
    placed_old += Int(is_old)
    run = if is_old { run + 1 } else { 0 }
    expect run <= 14
  }

  expect placed_old >= 3400
  totals = job.finish().totals
  expect totals.saved_bytes >= placed_old * object_size and totals.wasted_bytes == 0
}

test "a change of job is noticed within two collections, however long the old one ran" {
  var job = Job.new(paced)
  _ = job.make(job.load, each(3000, 3500, 100_900), lives: true)
  misplaced = job.make(job.load, 2000, lives: false)
  expect misplaced > 0 and job.make(job.load, 5000, lives: false) == 0
  expect job.finish().totals.wasted_bytes == misplaced * object_size
}

test "dead objects in old memory don't keep a site's samples looking alive" {
  var job = Job.new(paced)
  _ = job.make(job.load, 3000, lives: true)
  expect job.heap.placement(job.site, job.load) == :old
  for _ in 0..200 {
    var letter = job.heap.allocate(job.site, job.load, Shape { links: 1, bytes: 16 })
    for _ in 0..10 {
      page = job.heap.allocate(job.site, job.load, Shape { links: 1, bytes: 16 })
      job.heap.set_link(page, 0, letter)
      job.heap.release(replace(edit letter, page))
    }

    job.heap.release(letter)
  }

  expect job.heap.placement(job.site, job.load) == :young
  _ = job.finish()
}

test "a heap that doesn't learn takes no samples, and copies every survivor" {
  var job = Job.new(Settings { ..paced, learns: false })
  before = job.heap.report().totals.copied_bytes
  expect job.make(job.load, 5000, lives: true) == 0
  report = job.finish()
  expect report.sites[0].tally.samples == 0
  expect report.totals.copied_bytes - before == 5000 * object_size
}
