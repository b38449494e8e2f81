pub type Positive = Int where 1 <= it <= 1 << 48

pub data Settings {
  // The size of young memory. A young collection runs each time this much has been allocated.
  young_bytes: Positive = 1 << 20,
  // About one in this many of a site's objects is sampled.
  sample_interval: Positive = 64,
  // The same seed and the same calls give the same samples.
  seed: Int = 0,
}
