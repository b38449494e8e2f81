// What one site learns, written plainly for the plain heap.
import pretenure { Placement, Settings }
import random { Rng }

pub type Route = young | sample | old

// The counts are of all of its samples, and `fates` has those that haven't been judged.
pub data Batch {
  samples: Int = 0,
  survivors: Int = 0,
  fates: List<Bool> = [],
  verdict: Placement? = none,
}

pub type PlainSite {
  pub readonly switches: Int = 0,
  pub readonly batch: Batch = Batch {},
  pub readonly callers: Map<Int, Batch> = Map(),
  // How many objects with each placement go by before the next sample.
  gaps: [Int; 2] = [0, 0],
}

pub fn PlainSite.new() -> PlainSite { PlainSite {} }

pub fn PlainSite.usual_placement(self) -> Placement { @batch.verdict else :young }

pub fn PlainSite.placement(self, caller: Int) -> Placement {
  @callers.get(caller)?.verdict else @batch.verdict else :young
}

pub fn PlainSite.route(edit self, caller: Int, settings: Settings, edit rng: Rng) -> Route {
  if not settings.learns { return :young }
  placement = @placement(caller)
  edit gap = @gaps[Int(placement)]
  if gap == 0 {
    gap = rng.below(2 * settings.sample_interval - 1)
    return :sample
  }

  gap -= 1
  if placement == :old { :old } else { :young }
}

pub fn PlainSite.count(edit self, caller: Int, survived: Bool) {
  @batch.count(survived)
  @callers.get_or_insert(caller, Batch {}).count(survived)
}

fn Batch.count(edit self, survived: Bool) {
  @samples += 1
  @survivors += Int(survived)
  @fates.push(survived)
}

pub fn PlainSite.judge(edit self, settings: Settings) {
  before = @usual_placement()
  @batch.judge(settings)
  @switches += Int(@usual_placement() != before)
  for _, edit batch in @callers { batch.judge(settings) }
}

fn Batch.judge(edit self, settings: Settings) {
  if @fates.size < settings.min_samples { return }
  survivors = @fates.count(survived => survived)
  if 100 * survivors >= settings.old_percent * @fates.size { @verdict = :old }
  if 100 * survivors < settings.young_percent * @fates.size { @verdict = :young }
  @fates.clear()
}
