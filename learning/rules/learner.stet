// The terms that the learner's claims are written in.
part of learner

spec fn has_added(policy: Policy, before: Policy, band: Band, fates: [Fate]) -> Bool {
  policy.has_counted(before, band, fates)
    and policy.adds_to(before)
    and policy.has_countdowns_of(before)
}

// Whether each band's evidence follows from what it was, by the same settings.
pub spec fn Learner.follows_from(self, before: Learner) -> Bool {
  @settings == before.settings
    and @policies.small.size >= before.policies.small.size
    and every band: Band {
      @policies.of(band).follows_from(before.policies.of(band), @settings)
    }
}

pub spec fn Learner.has_evidence_of(self, before: Learner) -> Bool {
  @settings == before.settings
    and @policies.small.size == before.policies.small.size
    and every band: Band { @policies.of(band).has_evidence_of(before.policies.of(band)) }
}

pub spec fn Learner.has_countdowns_of(self, before: Learner) -> Bool {
  every band: Band {
    @policies.of(band).has_countdowns_of(before.policies.of(band))
  }
}

// Whether no band or caller has a verdict.
pub spec fn Learner.is_blank(self) -> Bool {
  every band: Band {
    policy = @policies.of(band)
    policy.evidence.verdict is none
      and every caller: Caller { policy.evidence_of(caller).verdict is none }
  }
}

// How many samples have been counted for a caller in a band.
pub spec fn Learner.samples(self, origin: Origin) -> Int {
  @policies.of(origin.band).evidence_of(origin.caller).total.samples
}

pub spec fn Learner.band_samples(self, band: Band) -> Int {
  @policies.of(band).evidence.total.samples
}

// Whether nobody's placement has changed in any band, unless that band's samples, or the caller's
// own or its group's there, call for it.
pub spec fn Learner.switched_only_on_evidence(self, before: Learner) -> Bool {
  every band: Band {
    (policy, earlier) = (@policies.of(band), before.policies.of(band))
    every caller: Caller {
      placement = policy.placement_for(caller)
      placement == earlier.placement_for(caller)
        or policy.evidence.has_crossed(earlier.evidence, placement, @settings)
        or policy.evidence_of(caller).has_crossed(earlier.evidence_of(caller), placement, @settings)
        or policy.group_offer(earlier, caller, @settings) == some(placement)
    }
  }
}

// Whether each caller that had the verdict old in a band still has it, if all of its samples there
// have survived.
pub spec fn Learner.has_kept_loaders_old(self, before: Learner) -> Bool {
  every band: Band {
    every caller: Caller {
      own = @policies.of(band).evidence_of(caller)
      if before.policies.of(band).own_verdict(caller) == some(Placement.old)
          and own.total.survivors == own.total.samples {
        own.verdict == some(Placement.old)
      }
    }
  }
}

pub spec fn Learner.gap(self, band: Band, placement: Placement) -> Int {
  @policies.of(band).gap(placement)
}

// Whether an object of this band has been counted down there, and in no other.
pub spec fn Learner.has_counted_down(
  self,
  before: Learner,
  band: Band,
  placement: Placement,
  size: Int,
) -> Bool {
  @policies.of(band).has_counted_down(before.policies.of(band), band, placement, size, @settings)
    and every other: Band {
      other == band or @policies.of(other).has_countdowns_of(before.policies.of(other))
    }
}
