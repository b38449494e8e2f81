// The evidence of a band, or of one caller there, and the verdict that it has been given. A group
// has only evidence, since its batches give their verdicts to its callers.
part rules/standing

import ./evidence { Evidence, Placement }
import ../settings { Settings }

pub type Standing {
  pub readonly evidence: Evidence = Evidence.new(),
  // None until some samples have crossed a threshold.
  pub readonly verdict: Placement? = none,
}

pub fn Standing.new() -> Standing {
  claim result.verdict is none

  Standing {}
}

pub fn Standing.count(edit self, survived: Bool) {
  claim @is_one_more_than(old self, survived)

  @evidence.count(survived)
}

pub fn Standing.judge(edit self, settings: Settings) {
  spec batch = old @evidence.recent
  spec is_enough = batch.samples >= settings.min_samples

  claim @is_judgment_of(old self, settings)

  // Whatever the settings, a batch that all died never leaves its band old, and one that all lived
  // never leaves it young.
  claim if is_enough and batch.survivors == 0 { @verdict == some(Placement.young) }
  claim if is_enough and batch.survivors == batch.samples { @verdict == some(Placement.old) }

  @verdict = @evidence.judge(settings) else @verdict
}

// Takes a verdict that a group's samples called for. Its own samples go on waiting.
pub fn Standing.adopt(edit self, verdict: Placement) {
  claim @verdict == some(verdict) and identical(@evidence, old @evidence)

  @verdict = verdict
}
