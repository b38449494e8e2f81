import pretenure { Settings }

import ./jobs { Job }

test "a report prints its totals, its sites and a mixed site's callers" {
  var job = Job.new(Settings { sample_interval: 1, min_samples: 10 })
  _ = job.make(job.load, 1000, lives: true)
  _ = job.make(job.letters, 3000, lives: false)
  expect "{job.finish()}" == """
    young collections                 2
    full collections                  0
    bytes copied to old memory   32,008
    bytes placed straight there       0
      copying saved                   0
      old space wasted                0
    bytes compacted                   0
    old bytes in use             32,008

    site           placed  samples  survivors
    text           young     4,000      1,000
      for load     old       1,000      1,000
      for letters  young     3,000          0
    setup          young         1          1

    """
}
