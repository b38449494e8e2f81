// Callers with the same verdict pool their evidence, so that they notice a change of job together.
import pretenure { Caller, Settings }
import random

import ./jobs { Job, object_size }
import ./model { Few }
import ./plain_site { PlainSite }

type CrowdSize = Int where 1 <= it <= 100

// Callers that are picked at random make about `share` objects each. Returns how many were made
// while their caller had the wrong placement.
fn work(edit job: Job, callers: [Caller], share: Size, lives: Bool, seed: Int) -> Int {
  var rng = random.new(seed), misplaced = 0
  for _ in 0..share * callers.size {
    caller = callers[rng.below(callers.size)]
    _ = job.make(caller, 1, lives)
    misplaced += Int((job.heap.placement(job.site, caller) == :old) != lives)
  }

  misplaced
}

test "a change of job costs each caller a few samples, and not a batch of its own" (
  crowd: CrowdSize,
  first_lives: Bool,
  extra: u8,
  seed: Int,
) {
  (interval, min_samples) = (2, 50)
  batch = interval * min_samples
  young_bytes = batch * object_size
  var job = Job.new(Settings { young_bytes, sample_interval: interval, min_samples, seed })
  callers = List.filled_by(crowd, n => job.heap.add_caller("caller {n}"))
  _ = work(edit job, callers, 2 * batch + Int(extra) % batch, first_lives, seed)

  misplaced = work(edit job, callers, 5 * batch, not first_lives, seed)
  expect misplaced <= 8 * batch + 5 * interval * crowd
  _ = job.finish()
}

// Each caller's objects live or die for a while, with exceptions, so that callers keep changing
// groups while their samples wait.
test "after every collection, each caller is placed as the plain site says" (
  seed: Int,
  few: Few,
  is_lenient: Bool,
) {
  strict = Settings { sample_interval: 1, min_samples: 2 * few, young_bytes: 4096 }
  settings = if is_lenient {
    Settings { ..strict, old_percent: 50, young_percent: 50 }
  } else {
    strict
  }

  var job = Job.new(settings), plain = PlainSite.new(), rng = random.new(seed)
  callers = List.filled_by(6, n => job.heap.add_caller("caller {n}"))
  var is_loading = List.filled(callers.size, true)
  for _ in 0..300 {
    if rng.below(4) == 0 { is_loading[rng.below(callers.size)] = rng.below(2) == 0 }
    for _ in 0..rng.below(8) {
      number = rng.below(callers.size)
      lives = is_loading[number] != (rng.below(10) == 0)
      _ = job.make(callers[number], 1, lives)
      plain.count(number, lives)
    }

    job.heap.collect_young()
    plain.judge(settings)
    for number, caller in callers {
      expect job.heap.placement(job.site, caller) == plain.placement(number)
    }
  }

  _ = job.finish()
}
