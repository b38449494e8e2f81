// What the samples of a band, or of a caller or a group there, say about where its objects belong.
part rules/evidence

import ./tally { Tally }
import ../origin { Fate }
import ../settings { Settings }

pub type Placement = young | old

pub fn Placement.opposite(self) -> Placement {
  if self == :young { :old } else { :young }
}

pub type Evidence {
  // All of its samples.
  pub readonly total: Tally = Tally.new(),
  // Those that haven't been judged yet. Only these decide, so that a million old survivors can't
  // outvote a change of job.
  pub readonly recent: Tally = Tally.new(),
}
  claim @recent.samples - @recent.survivors <= @votes_for(:young)

pub fn Evidence.new() -> Evidence {
  claim result.total.samples == 0 and result.recent.samples == 0

  Evidence {}
}

pub fn Evidence.count(edit self, survived: Bool) {
  claim @is_one_more_than(old self, survived)

  @total.count(survived)
  @recent.count(survived)
}

pub fn Evidence.has_enough(self, settings: Settings) -> Bool {
  @recent.samples >= settings.min_samples
}

// If there are enough recent samples, judges them and starts a new batch. Returns the placement
// whose threshold they crossed, if any.
pub fn Evidence.judge(edit self, settings: Settings) -> Placement? {
  spec batch = old @recent

  claim every placement: Placement {
    (result == some(placement)) == (old self).calls_for(placement, settings)
  }

  // No sample is judged twice, and none is dropped before it's judged.
  claim if batch.samples >= settings.min_samples { @recent.samples == 0 } else { @recent == batch }
  claim @total == old @total

  if not @has_enough(settings) { return none }
  percent = 100 * @recent.survivors / @recent.samples
  @recent = Tally.new()
  if percent >= settings.old_percent { return :old }
  if percent < settings.young_percent { :young } else { none }
}
