// Whether a larger band has lately seen deaths among the samples that were bound for old memory.
// Each mistake there wastes many bytes, so while it's wary, it samples those objects more closely.
import ./tally { Tally }
import ../settings { Settings }

pub type Wariness {
  // The samples that were bound for old memory, since `is_wary` was last decided.
  latest: Tally = Tally.new(),
  pub readonly is_wary: Bool = false,
}

pub fn Wariness.new() -> Wariness { Wariness {} }

pub fn Wariness.count(edit self, survived: Bool) { @latest.count(survived) }

// One sample can make a band wary, but it takes a whole batch to calm it. Otherwise a few survivors
// would all be sampled, and would then hide the deaths that came after them.
pub fn Wariness.judge(edit self, settings: Settings) {
  enough = if @is_wary { settings.min_samples } else { 1 }
  if @latest.samples < enough { return }
  @is_wary = 100 * @latest.survivors < settings.old_percent * @latest.samples
  @latest = Tally.new()
}
