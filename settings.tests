test "the defaults are those that README.md gives" {
  expect Settings {} == Settings {
    young_bytes: 1024 * 1024,
    sample_interval: 64,
    min_samples: 100,
    old_percent: 90,
    young_percent: 60,
    learns: true,
    seed: 0,
    small_bytes: 512,
    gap_bytes: 4 * 1024 * 1024,
  }
}
