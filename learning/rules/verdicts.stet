// The terms that claims about verdicts are written in.
part of verdicts

pub spec fn Verdicts.own_verdict(self, caller: Caller) -> Placement? {
  if @callers.get(caller) is some(own) { own.verdict } else { none }
}

pub spec fn Verdicts.standing_of(self, caller: Caller) -> Standing {
  @callers.get(caller) else Standing.new()
}

pub spec fn Verdicts.evidence_of(self, caller: Caller) -> Evidence { @standing_of(caller).evidence }

spec fn Verdicts.group(self, verdict: Placement?) -> Group { @groups.of(verdict) }

// Whether a sample of this caller's voted for a change from a group's verdict, and was either
// waiting in that group's batch or has joined it since.
spec fn Verdicts.has_voted(
  self,
  before: Verdicts,
  caller: Caller,
  verdict: Placement?,
  change: Placement,
) -> Bool {
  before.group(verdict).has_vote(caller, change)
    or (before.own_verdict(caller) == verdict
      and verdict != some(change)
      and @evidence_of(caller).votes_for(change) > before.evidence_of(caller).votes_for(change))
}

// The opposite of the placement that this caller would have otherwise, if the group that it was in
// has had enough samples cross that threshold, and one of those that did so was the caller's.
pub spec fn Verdicts.group_offer(
  self,
  before: Verdicts,
  caller: Caller,
  settings: Settings,
) -> Placement? {
  verdict = before.own_verdict(caller)
  change = (verdict else @placement).opposite()
  has_crossed =
    @group(verdict).evidence.has_crossed(before.group(verdict).evidence, change, settings)
  if has_crossed and @has_voted(before, caller, verdict, change) { change } else { none }
}

// Whether the evidence of the band, and of each caller and group, follows from what it was.
pub spec fn Verdicts.follows_from(self, before: Verdicts, settings: Settings) -> Bool {
  @overall.follows_from(before.overall, settings, none)
    and (every verdict: Placement? { @group_follows_from(before, verdict, settings) })
    and every caller: Caller {
      (own, earlier) = (@standing_of(caller), before.standing_of(caller))
      own.evidence.keeps_votes_of(earlier.evidence)
        and own.follows_from(earlier, settings, @group_offer(before, caller, settings))
    }
}

// A group gains no more samples than its band, and forgets its votes when its batch is spent.
spec fn Verdicts.group_follows_from(
  self,
  before: Verdicts,
  verdict: Placement?,
  settings: Settings,
) -> Bool {
  (pooled, earlier) = (@group(verdict).evidence, before.group(verdict).evidence)
  pooled.follows_from(earlier, settings)
    and pooled.samples_since(earlier) <= @overall.evidence.samples_since(before.overall.evidence)
    and every caller: Caller {
      every change: Placement {
        @group(verdict).has_vote(caller, change)
          == (@has_voted(before, caller, verdict, change)
            and not pooled.has_filled_batch(earlier, settings))
      }
    }
}

pub spec fn Verdicts.adds_to(self, before: Verdicts) -> Bool {
  @overall.adds_to(before.overall)
    and (every verdict: Placement? { @group_adds_to(before, verdict) })
    and every caller: Caller { @standing_of(caller).adds_to(before.standing_of(caller)) }
}

spec fn Verdicts.group_adds_to(self, before: Verdicts, verdict: Placement?) -> Bool {
  (pooled, earlier) = (@group(verdict).evidence, before.group(verdict).evidence)
  pooled.adds_to(earlier)
    and pooled.samples_since(earlier) <= @overall.evidence.samples_since(before.overall.evidence)
    and every caller: Caller {
      every change: Placement {
        @group(verdict).has_vote(caller, change) == @has_voted(before, caller, verdict, change)
      }
    }
}

// Whether too few samples are waiting for the band, or any caller or group, to be judged.
pub spec fn Verdicts.has_no_full_batch(self, settings: Settings) -> Bool {
  @overall.evidence.recent.samples < settings.min_samples
    and (every verdict: Placement? {
      @group(verdict).evidence.recent.samples < settings.min_samples
    })
    and every caller: Caller { @evidence_of(caller).recent.samples < settings.min_samples }
}

// Whether each caller that had an offer has taken one, and every other has the verdict that it had.
spec fn Verdicts.has_moved(self, before: Verdicts, offers: [Offer]) -> Bool {
  every caller: Caller {
    identical(@evidence_of(caller), before.evidence_of(caller))
      and if offers.any(offer => offer.caller == caller) {
        offers.any(offer => offer.caller == caller and @own_verdict(caller) == some(offer.to))
      } else {
        @own_verdict(caller) == before.own_verdict(caller)
      }
  }
}

// Whether the groups have been judged, and have moved just the callers that they should.
spec fn Verdicts.has_heeded_groups(self, before: Verdicts, settings: Settings) -> Bool {
  (every verdict: Placement? {
    @group(verdict).is_judgment_of(before.group(verdict), settings)
  })
    and every caller: Caller {
      identical(@evidence_of(caller), before.evidence_of(caller))
        and @own_verdict(caller) == before.verdict_by_group(caller, settings)
    }
}

spec fn Verdicts.verdict_by_group(self, caller: Caller, settings: Settings) -> Placement? {
  verdict = @own_verdict(caller)
  change = (verdict else @placement).opposite()
  is_moved = @group(verdict)
      .calls_for(Offer { caller, from: verdict, to: change }, @placement, settings)
    and @evidence_of(caller).recent.samples < settings.min_samples
  if is_moved { change } else { verdict }
}

// Whether the band, this caller and its group have just one sample more, and no other has changed.
pub spec fn Verdicts.is_one_more_than(
  self,
  before: Verdicts,
  caller: Caller,
  survived: Bool,
) -> Bool {
  @overall.is_one_more_than(before.overall, survived)
    and @callers.has(caller)
    and @standing_of(caller).is_one_more_than(before.standing_of(caller), survived)
    and (every other: Caller {
      other == caller or identical(@callers.get(other), before.callers.get(other))
    })
    and (every verdict: Placement? {
      if before.own_verdict(caller) == verdict {
        @group(verdict).is_one_more_than(before.group(verdict), caller, survived)
      } else {
        identical(@group(verdict), before.group(verdict))
      }
    })
}

// Whether the band's totals, and each caller's and group's there, have gained just their own share
// of these.
pub spec fn Verdicts.has_counted(self, before: Verdicts, band: Band, fates: [Fate]) -> Bool {
  own = fates.filter(fate => fate.origin.band == band)
  @overall.evidence.has_gained(before.overall.evidence, own)
    and (every verdict: Placement? { @has_pooled(before, verdict, own) })
    and every caller: Caller {
      @evidence_of(caller)
        .has_gained(before.evidence_of(caller), own.filter(fate => fate.origin.caller == caller))
    }
}

// A group's share is that of the callers who were in it before.
spec fn Verdicts.has_pooled(self, before: Verdicts, verdict: Placement?, fates: [Fate]) -> Bool {
  opaque

  share = fates.filter(fate => before.own_verdict(fate.origin.caller) == verdict)
  @group(verdict).evidence.has_gained(before.group(verdict).evidence, share)
}

// Whether this is `before` once its full batches have been judged. It has no new samples.
pub spec fn Verdicts.is_judgment_of(self, before: Verdicts, settings: Settings) -> Bool {
  @follows_from(before, settings)
    and @overall.evidence.total == before.overall.evidence.total
    and (every verdict: Placement? {
      @group(verdict).evidence.total == before.group(verdict).evidence.total
    })
    and every caller: Caller {
      @evidence_of(caller).total == before.evidence_of(caller).total
    }
}

pub spec fn Verdicts.lists_ready_callers(self, settings: Settings) -> Bool {
  every caller: Caller {
    @evidence_of(caller).recent.samples < settings.min_samples or @ready.has(caller)
  }
}

spec fn Verdicts.changes_callers_only_by_judging(
  self,
  before: Verdicts,
  settings: Settings,
) -> Bool {
  every caller: Caller {
    (own, earlier) = (@standing_of(caller), before.standing_of(caller))
    identical(own, earlier) or own.is_judgment_of(earlier, settings)
  }
}

// Whether nobody's placement has changed, unless the band's samples, or the caller's own or its
// group's, call for it.
pub spec fn Verdicts.switched_only_on_evidence(self, before: Verdicts, settings: Settings) -> Bool {
  every caller: Caller {
    placement = @placement_for(caller)
    placement == before.placement_for(caller)
      or @overall.evidence.has_crossed(before.overall.evidence, placement, settings)
      or @evidence_of(caller).has_crossed(before.evidence_of(caller), placement, settings)
      or @group_offer(before, caller, settings) == some(placement)
  }
}

// Whether each caller that had the verdict old still has it, if all of its samples have survived.
pub spec fn Verdicts.has_kept_loaders_old(self, before: Verdicts) -> Bool {
  every caller: Caller {
    total = @evidence_of(caller).total
    if before.own_verdict(caller) == some(Placement.old) and total.survivors == total.samples {
      @own_verdict(caller) == some(Placement.old)
    }
  }
}
