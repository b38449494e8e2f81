import pretenure { Report, Settings, Totals }

import ./jobs { Job }

test "a report prints its totals, its sites and a mixed site's callers" {
  var job = Job.new(Settings { sample_interval: 1, min_samples: 10 })
  _ = job.make(job.load, 1000, lives: true)
  _ = job.make(job.letters, 3000, lives: false)
  expect "{job.finish()}" == """
    young collections                 2
    full collections                  0
    bytes copied to old memory   32,008
    bytes placed straight there       0
      copying saved                   0
      old space wasted                0
    bytes compacted                   0
    old bytes in use             32,008

    site           placed  samples  survivors
    text           young     4,000      1,000
      for load     old       1,000      1,000
      for letters  young     3,000          0
    setup          young         1          1

    """
}

test "each total is printed on its own line, and the callers of a site that isn't mixed aren't" {
  var job = Job.new(Settings { sample_interval: 1, min_samples: 10 })
  _ = job.make(job.load, 20, lives: true)
  _ = job.make(job.letters, 30, lives: true)
  totals = Totals {
    young_collections: 1,
    full_collections: 2,
    copied_bytes: 3,
    pretenured_bytes: 4,
    saved_bytes: 5,
    wasted_bytes: 6,
    compacted_bytes: 7,
  }

  report = Report { totals, old_bytes: 8, sites: job.finish().sites }
  expect "{report}" == """
    young collections            1
    full collections             2
    bytes copied to old memory   3
    bytes placed straight there  4
      copying saved              5
      old space wasted           6
    bytes compacted              7
    old bytes in use             8

    site   placed  samples  survivors
    text   old          50         50
    setup  young         1          1

    """
}
