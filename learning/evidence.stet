// What the samples of a band, or of a caller or a group there, say about where its objects belong.
part rules/evidence

import ./tally { Tally }
import ../origin { Fate }
import ../settings { Settings }

pub type Placement = young | old

pub fn Placement.opposite(self) -> Placement {
  if self == :young { :old } else { :young }
}

pub type Evidence {
  // All of its samples.
  pub readonly total: Tally = Tally.new(),
  // Those that haven't been judged yet. Only these decide, so that a million old survivors can't
  // outvote a change of job.
  pub readonly recent: Tally = Tally.new(),
  // None until some samples have crossed a threshold.
  pub readonly verdict: Placement? = none,
}
  claim @recent.samples - @recent.survivors <= @votes_for(:young)

pub fn Evidence.new() -> Evidence {
  claim result.total.samples == 0 and result.recent.samples == 0 and result.verdict is none

  Evidence {}
}

pub fn Evidence.count(edit self, survived: Bool) {
  claim @is_one_more_than(old self, survived)

  @total.count(survived)
  @recent.count(survived)
}

pub fn Evidence.has_enough(self, settings: Settings) -> Bool {
  @recent.samples >= settings.min_samples
}

// The placement that `judge` would give now, if any.
fn Evidence.called_for(self, settings: Settings) -> Placement? {
  claim every placement: Placement {
    (result == some(placement)) == @calls_for(placement, settings)
  }

  if not @has_enough(settings) { return none }
  percent = 100 * @recent.survivors / @recent.samples
  if percent >= settings.old_percent { return :old }
  if percent < settings.young_percent { :young } else { none }
}

// If there are enough recent samples, judges them and starts a new batch. Returns the placement
// whose threshold they crossed, if any.
pub fn Evidence.judge(edit self, settings: Settings) -> ignorable Placement? {
  spec batch = old @recent
  spec is_enough = batch.samples >= settings.min_samples

  claim @verdict
    == if (old self).calls_for(:old, settings) {
      some(Placement.old)
    } else if (old self).calls_for(:young, settings) {
      some(Placement.young)
    } else {
      old @verdict
    }

  claim every placement: Placement {
    (result == some(placement)) == (old self).calls_for(placement, settings)
  }

  // No sample is judged twice, and none is dropped before it's judged.
  claim if is_enough { @recent.samples == 0 } else { @recent == batch }
  claim @total == old @total

  // Whatever the settings, a batch that all died never leaves its band old, and one that all lived
  // never leaves it young.
  claim if is_enough and batch.survivors == 0 { @verdict == some(Placement.young) }
  claim if is_enough and batch.survivors == batch.samples { @verdict == some(Placement.old) }

  if not @has_enough(settings) { return none }
  called_for = @called_for(settings)
  @recent = Tally.new()
  @verdict = called_for else @verdict
  called_for
}

// Takes a verdict that a group's samples called for. Its own samples go on waiting.
pub fn Evidence.adopt(edit self, verdict: Placement) {
  claim @verdict == some(verdict) and @has_samples_of(old self)

  @verdict = verdict
}
