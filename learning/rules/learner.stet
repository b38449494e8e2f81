// The terms that the learner's claims are written in.
part of learner

pub spec fn Learner.verdicts(self, band: Band) -> Verdicts { @policies.of(band).verdicts }

pub spec fn Learner.sampler(self, band: Band) -> Sampler { @policies.of(band).sampler }

// Whether each band's evidence follows from what it was, by the same settings.
pub spec fn Learner.follows_from(self, before: Learner) -> Bool {
  @settings == before.settings
    and @policies.small.size >= before.policies.small.size
    and every band: Band {
      @verdicts(band).follows_from(before.verdicts(band), @settings)
    }
}

pub spec fn Learner.has_evidence_of(self, before: Learner) -> Bool {
  @settings == before.settings
    and @policies.small.size == before.policies.small.size
    and every band: Band { identical(@verdicts(band), before.verdicts(band)) }
}

pub spec fn Learner.has_countdowns_of(self, before: Learner) -> Bool {
  every band: Band { @sampler(band).has_countdowns_of(before.sampler(band)) }
}

// Whether no band or caller has a verdict.
pub spec fn Learner.is_blank(self) -> Bool {
  every band: Band {
    verdicts = @verdicts(band)
    verdicts.overall.verdict is none
      and every caller: Caller { verdicts.standing_of(caller).verdict is none }
  }
}

// How many samples have been counted for a caller in a band.
pub spec fn Learner.samples(self, origin: Origin) -> Int {
  @verdicts(origin.band).evidence_of(origin.caller).total.samples
}

pub spec fn Learner.band_samples(self, band: Band) -> Int {
  @verdicts(band).overall.evidence.total.samples
}

pub spec fn Learner.switched_only_on_evidence(self, before: Learner) -> Bool {
  every band: Band {
    @verdicts(band).switched_only_on_evidence(before.verdicts(band), @settings)
  }
}

pub spec fn Learner.has_kept_loaders_old(self, before: Learner) -> Bool {
  every band: Band { @verdicts(band).has_kept_loaders_old(before.verdicts(band)) }
}

pub spec fn Learner.gap(self, band: Band, placement: Placement) -> Int {
  @sampler(band).gap(placement)
}

// Whether an object of this band has been counted down there, and in no other.
pub spec fn Learner.has_counted_down(
  self,
  before: Learner,
  band: Band,
  placement: Placement,
  size: Int,
) -> Bool {
  @sampler(band).has_counted_down(before.sampler(band), band, placement, size, @settings)
    and every other: Band {
      other == band or @sampler(other).has_countdowns_of(before.sampler(other))
    }
}
