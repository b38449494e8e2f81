// The upper limit is the size of a 64-bit processor's address space.
pub type Positive = Int where 1 <= it <= 1 << 48
pub type Percent = Int where 1 <= it <= 100

pub data Settings {
  // The size of young memory. A young collection runs each time this much has been allocated.
  young_bytes: Positive = 1 << 20,
  // About one in this many of a site's small objects is sampled. Larger ones may be more often.
  sample_interval: Positive = 64,
  // A band is judged once it has this many samples that haven't been judged before.
  min_samples: Positive = 100,
  // It switches to old memory if at least this share of them survived,
  old_percent: Percent = 90,
  // and back if less than this share did. The gap keeps it from switching to and fro by chance.
  young_percent: Percent = 60,
  // If this is false, nothing is sampled and no site switches, as in an ordinary generational heap.
  learns: Bool = true,
  // The same seed and the same calls give the same samples.
  seed: Int = 0,
  // Objects up to this size form a site's small band. Each larger band reaches eight times as far.
  small_bytes: Positive = 512,
  // A larger band places at most this much in old memory between samples of what's bound there.
  gap_bytes: Positive = 4 << 20,
} where young_percent <= old_percent
