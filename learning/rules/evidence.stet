// The terms that claims about evidence are written in.
part of evidence

// Whether this has just one sample more, with that fate.
pub spec fn Evidence.is_one_more_than(self, before: Evidence, survived: Bool) -> Bool {
  @total.samples == before.total.samples + 1
    and @total.survivors == before.total.survivors + Int(survived)
    and @recent.samples == before.recent.samples + 1
    and @recent.survivors == before.recent.survivors + Int(survived)
}

// Whether there are enough recent samples, and they cross this placement's threshold.
pub spec fn Evidence.calls_for(self, placement: Placement, settings: Settings) -> Bool {
  @recent.samples >= settings.min_samples and match placement {
    :old => 100 * @recent.survivors >= settings.old_percent * @recent.samples
    :young => 100 * @recent.survivors < settings.young_percent * @recent.samples
  }
}

// How many of its samples spoke for this placement, by living or by dying.
pub spec fn Evidence.votes_for(self, placement: Placement) -> Int {
  if placement == :old { @total.survivors } else { @total.samples - @total.survivors }
}

pub spec fn Evidence.keeps_votes_of(self, before: Evidence) -> Bool {
  @votes_for(:old) >= before.votes_for(:old) and @votes_for(:young) >= before.votes_for(:young)
}

// Whether this is what `before` should become, given the samples that its total has gained. They
// join those that were waiting, and if that makes enough, they're all spent together.
pub spec fn Evidence.follows_from(self, before: Evidence, settings: Settings) -> Bool {
  (samples, survivors) = @batch_since(before)
  if samples < settings.min_samples {
    @recent.samples == samples and @recent.survivors == survivors
  } else {
    @recent.samples == 0
  }
}

// Whether those samples are enough, and cross this placement's threshold.
pub spec fn Evidence.has_crossed(
  self,
  before: Evidence,
  placement: Placement,
  settings: Settings,
) -> Bool {
  (samples, survivors) = @batch_since(before)
  samples >= settings.min_samples and match placement {
    :old => 100 * survivors >= settings.old_percent * samples
    :young => 100 * survivors < settings.young_percent * samples
  }
}

pub spec fn Evidence.samples_since(self, before: Evidence) -> Int {
  @total.samples - before.total.samples
}

pub spec fn Evidence.has_filled_batch(self, before: Evidence, settings: Settings) -> Bool {
  @batch_since(before).0 >= settings.min_samples
}

spec fn Evidence.batch_since(self, before: Evidence) -> (Int, Int) {
  (
    before.recent.samples + @total.samples - before.total.samples,
    before.recent.survivors + @total.survivors - before.total.survivors,
  )
}

// Whether this is `before` with some more samples, which are all waiting to be judged.
pub spec fn Evidence.adds_to(self, before: Evidence) -> Bool {
  @recent.samples - before.recent.samples == @total.samples - before.total.samples
    and @recent.survivors - before.recent.survivors == @total.survivors - before.total.survivors
    and @keeps_votes_of(before)
}

// Whether the total has gained just these samples.
pub spec fn Evidence.has_gained(self, before: Evidence, fates: [Fate]) -> Bool {
  @total.samples == before.total.samples + fates.size
    and @total.survivors == before.total.survivors + fates.count(fate => fate.survived)
}

pub spec fn Evidence.is_judgment_of(self, before: Evidence, settings: Settings) -> Bool {
  @total == before.total and @follows_from(before, settings)
}
