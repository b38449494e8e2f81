// The terms that a policy's claims are written in.
part of policy

pub spec fn Policy.own_verdict(self, caller: Caller) -> Placement? {
  if @callers.get(caller) is some(evidence) { evidence.verdict } else { none }
}

pub spec fn Policy.evidence_of(self, caller: Caller) -> Evidence {
  @callers.get(caller) else Evidence.new()
}

pub spec fn Policy.group(self, verdict: Placement?) -> Group {
  match verdict {
    some(:old) => @old_group
    some(:young) => @young_group
    none => @undecided_group
  }
}

// Whether a sample of this caller's voted for a change from a group's verdict, and was either
// waiting in that group's batch or has joined it since.
spec fn Policy.has_voted(
  self,
  before: Policy,
  caller: Caller,
  verdict: Placement?,
  change: Placement,
) -> Bool {
  before.group(verdict).has_vote(caller, change)
    or (before.own_verdict(caller) == verdict
      and verdict != some(change)
      and @evidence_of(caller).votes_for(change) > before.evidence_of(caller).votes_for(change))
}

// The opposite of the placement that this caller would have otherwise, if the group that it was in
// has had enough samples cross that threshold, and one of those that did so was the caller's.
pub spec fn Policy.group_offer(
  self,
  before: Policy,
  caller: Caller,
  settings: Settings,
) -> Placement? {
  verdict = before.own_verdict(caller)
  change = (verdict else @placement).opposite()
  has_crossed =
    @group(verdict).evidence.has_crossed(before.group(verdict).evidence, change, settings)
  if has_crossed and @has_voted(before, caller, verdict, change) { change } else { none }
}

// Whether the evidence of the band, and of each caller and group, follows from what it was.
pub spec fn Policy.follows_from(self, before: Policy, settings: Settings) -> Bool {
  @evidence.follows_from(before.evidence, settings, none)
    and @group_follows_from(before, :old, settings)
    and @group_follows_from(before, :young, settings)
    and @group_follows_from(before, none, settings)
    and every caller: Caller {
      (own, earlier) = (@evidence_of(caller), before.evidence_of(caller))
      own.keeps_votes_of(earlier)
        and own.follows_from(earlier, settings, @group_offer(before, caller, settings))
    }
}

// A group gains no more samples than its band, and forgets its votes when its batch is spent.
spec fn Policy.group_follows_from(
  self,
  before: Policy,
  verdict: Placement?,
  settings: Settings,
) -> Bool {
  (pooled, earlier) = (@group(verdict).evidence, before.group(verdict).evidence)
  pooled.follows_from(earlier, settings, none)
    and pooled.samples_since(earlier) <= @evidence.samples_since(before.evidence)
    and every caller: Caller {
      every change: Placement {
        @group(verdict).has_vote(caller, change)
          == (@has_voted(before, caller, verdict, change)
            and not pooled.has_filled_batch(earlier, settings))
      }
    }
}

pub spec fn Policy.adds_to(self, before: Policy) -> Bool {
  @evidence.adds_to(before.evidence)
    and @group_adds_to(before, :old)
    and @group_adds_to(before, :young)
    and @group_adds_to(before, none)
    and every caller: Caller { @evidence_of(caller).adds_to(before.evidence_of(caller)) }
}

spec fn Policy.group_adds_to(self, before: Policy, verdict: Placement?) -> Bool {
  (pooled, earlier) = (@group(verdict).evidence, before.group(verdict).evidence)
  pooled.adds_to(earlier)
    and pooled.samples_since(earlier) <= @evidence.samples_since(before.evidence)
    and every caller: Caller {
      every change: Placement {
        @group(verdict).has_vote(caller, change) == @has_voted(before, caller, verdict, change)
      }
    }
}

// Whether too few samples are waiting for the band, or any caller or group, to be judged.
pub spec fn Policy.is_judged(self, settings: Settings) -> Bool {
  @evidence.recent.samples < settings.min_samples
    and @old_group.evidence.recent.samples < settings.min_samples
    and @young_group.evidence.recent.samples < settings.min_samples
    and @undecided_group.evidence.recent.samples < settings.min_samples
    and every caller: Caller { @evidence_of(caller).recent.samples < settings.min_samples }
}

// Whether these callers have that verdict, and every other caller has the one that it had.
spec fn Policy.has_moved(self, before: Policy, callers: [Caller], verdict: Placement) -> Bool {
  every caller: Caller {
    @evidence_of(caller).has_samples_of(before.evidence_of(caller))
      and @own_verdict(caller)
        == if callers.has(caller) { some(verdict) } else { before.own_verdict(caller) }
  }
}

// Whether the groups have been judged, and no more has changed than the verdicts that they move.
pub spec fn Policy.is_group_judgment_of(self, before: Policy, settings: Settings) -> Bool {
  identical(@evidence, before.evidence)
    and @old_group.is_judgment_of(before.old_group, settings)
    and @young_group.is_judgment_of(before.young_group, settings)
    and @undecided_group.is_judgment_of(before.undecided_group, settings)
    and @has_countdowns_of(before)
    and every caller: Caller {
      @evidence_of(caller).has_samples_of(before.evidence_of(caller))
        and @own_verdict(caller) == before.verdict_by_group(caller, settings)
    }
}

spec fn Policy.verdict_by_group(self, caller: Caller, settings: Settings) -> Placement? {
  verdict = @own_verdict(caller)
  change = (verdict else @next_placement(settings)).opposite()
  is_moved = @group(verdict).calls_to_move(caller, change, settings)
    and @evidence_of(caller).recent.samples < settings.min_samples
  if is_moved { change } else { verdict }
}

// Whether the groups have been judged if the band has a share of these, and otherwise nothing has.
pub spec fn Policy.has_judged_groups(
  self,
  before: Policy,
  band: Band,
  fates: [Fate],
  settings: Settings,
) -> Bool {
  own = fates.filter(fate => fate.origin.band == band)
  if own.is_empty() { identical(self, before) } else { @is_group_judgment_of(before, settings) }
}

spec fn Policy.has_groups_of(self, before: Policy) -> Bool {
  identical(@old_group, before.old_group)
    and identical(@young_group, before.young_group)
    and identical(@undecided_group, before.undecided_group)
}

// Whether the band, this caller and its group have just one sample more, and no other has changed.
pub spec fn Policy.is_one_more_than(self, before: Policy, caller: Caller, survived: Bool) -> Bool {
  @evidence.is_one_more_than(before.evidence, survived)
    and @callers.has(caller)
    and @evidence_of(caller).is_one_more_than(before.evidence_of(caller), survived)
    and (every other: Caller {
      other == caller or identical(@callers.get(other), before.callers.get(other))
    })
    and (every verdict: Placement? {
      if before.own_verdict(caller) == verdict {
        @group(verdict).is_one_more_than(before.group(verdict), caller, survived)
      } else {
        identical(@group(verdict), before.group(verdict))
      }
    })
    and @has_countdowns_of(before)
}

// Whether the band's totals, and each caller's and group's there, have gained just their own share
// of these.
pub spec fn Policy.has_counted(self, before: Policy, band: Band, fates: [Fate]) -> Bool {
  own = fates.filter(fate => fate.origin.band == band)
  @evidence.has_gained(before.evidence, own)
    and @has_pooled(before, :old, own)
    and @has_pooled(before, :young, own)
    and @has_pooled(before, none, own)
    and every caller: Caller {
      @evidence_of(caller)
        .has_gained(before.evidence_of(caller), own.filter(fate => fate.origin.caller == caller))
    }
}

// A group's share is that of the callers who were in it before.
spec fn Policy.has_pooled(self, before: Policy, verdict: Placement?, fates: [Fate]) -> Bool {
  opaque

  share = fates.filter(fate => before.own_verdict(fate.origin.caller) == verdict)
  @group(verdict).evidence.has_gained(before.group(verdict).evidence, share)
}

// Whether the band and this caller have been judged, and no other caller has changed.
pub spec fn Policy.is_judgment_of(
  self,
  before: Policy,
  caller: Caller,
  settings: Settings,
) -> Bool {
  @evidence.is_judgment_of(before.evidence, settings)
    and @evidence_of(caller).is_judgment_of(before.evidence_of(caller), settings)
    and (every other: Caller {
      other == caller or identical(@evidence_of(other), before.evidence_of(other))
    })
    and @has_groups_of(before)
    and @has_countdowns_of(before)
}

// Whether the band, and each caller there, has been judged if it has a share of these, and is
// otherwise unchanged.
pub spec fn Policy.has_judged(
  self,
  before: Policy,
  band: Band,
  fates: [Fate],
  settings: Settings,
) -> Bool {
  own = fates.filter(fate => fate.origin.band == band)
  @evidence.has_judged(before.evidence, own, settings)
    and @has_groups_of(before)
    and @has_countdowns_of(before)
    and every caller: Caller {
      @evidence_of(caller).has_judged(
        before.evidence_of(caller),
        own.filter(fate => fate.origin.caller == caller),
        settings,
      )
    }
}

pub spec fn Policy.has_evidence_of(self, before: Policy) -> Bool {
  identical(@evidence, before.evidence)
    and identical(@callers, before.callers)
    and @has_groups_of(before)
}

pub spec fn Policy.has_countdowns_of(self, before: Policy) -> Bool {
  identical(@old_countdown, before.old_countdown)
    and identical(@young_countdown, before.young_countdown)
    and @watch.bytes_left == before.watch.bytes_left
}

// How many more objects with this placement may go by before one is sampled.
pub spec fn Policy.gap(self, placement: Placement) -> Int {
  if placement == :old { @old_countdown.left } else { @young_countdown.left }
}

// Whether each placement's next sample is as near as the settings ask.
pub spec fn Policy.has_short_gaps(self, settings: Settings) -> Bool {
  max(@gap(:old), @gap(:young)) <= 2 * settings.sample_interval - 2
    and @watch.bytes_left <= settings.gap_bytes
}

// Whether an object has to be a sample, by the countdowns of `before`. A collection may have come
// since, so it's the present wariness that counts.
pub spec fn Policy.is_due(
  self,
  before: Policy,
  band: Band,
  placement: Placement,
  size: Int,
  settings: Settings,
) -> Bool {
  if placement == :young or band.is_small() { return before.gap(placement) == 0 }
  is_due(before.gap(:old), before.watch.bytes_left, @watch.is_wary, band, size, settings)
}

// Whether just this placement's countdowns have changed, and are one object nearer to their sample,
// unless that object was it.
pub spec fn Policy.has_counted_down(
  self,
  before: Policy,
  band: Band,
  placement: Placement,
  size: Int,
  settings: Settings,
) -> Bool {
  is_sample = @is_due(before, band, placement, size, settings)
  (is_sample or @gap(placement) == before.gap(placement) - 1)
    and @gap(placement.opposite()) == before.gap(placement.opposite())
    and if placement == :young or band.is_small() {
      @watch.bytes_left == before.watch.bytes_left
    } else {
      is_sample or @watch.bytes_left == before.watch.bytes_left - size
    }
}
