// Keeps a policy for each band of each site, and hands it the fates of its samples.
import random { Rng }

import ./evidence { Placement }
import ./policies { Policies }
import ./policy { Policy, Route, judging_follows, one_more_is_added, one_more_is_counted }
import ../band { Band }
import ../origin { Caller, Fate, Origin, Site }
import ../settings { Settings }

pub type Learner {
  pub readonly settings: Settings,
  // Objects up to this size can go by their site's small band, and use `skip`. Without learning,
  // every band is alike.
  pub readonly shortcut_bytes: Int,
  rng: Rng,
  pub readonly policies: Policies = Policies.new(),
  pub readonly site_names: List<Text> = [],
  pub readonly caller_names: List<Text> = [],
}
  claim @settings.learns or every band: Band { @gap(band, :old) == 0 and @gap(band, :young) == 0 }
  claim not @settings.learns or @shortcut_bytes == @settings.small_bytes
  claim @site_names.size == @policies.small.size
  claim every band: Band { @policies.of(band).is_judged(@settings) }
  claim every band: Band { @policies.of(band).has_short_gaps(@settings) }

pub fn Learner.new(settings: Settings) -> Learner {
  shortcut_bytes = if settings.learns { settings.small_bytes } else { Int.max_value() }
  Learner { settings, shortcut_bytes, rng: random.new(settings.seed) }
}

pub fn Learner.add_site(edit self, name: Str) -> Site {
  claim Int(result) == old @policies.small.size and @policies.small.size == Int(result) + 1
  claim @site_names == old @site_names + [name]
  claim every band: Band {
    identical(@policies.of(band), (old @policies).of(band))
      and (band.site != result or identical(@policies.of(band), Policy.new()))
  }

  @policies.add_site()
  @site_names.push(name)
  Site(u32(@site_names.size - 1))
}

pub fn Learner.add_caller(edit self, name: Str) -> Caller {
  claim Int(result) == old @caller_names.size and @caller_names == old @caller_names + [name]

  @caller_names.push(name)
  Caller(u32(@caller_names.size - 1))
}

pub fn Learner.knows(self, site: Site, caller: Caller) -> Bool {
  Int(site) < @policies.small.size and Int(caller) < @caller_names.size
}

// A shortcut for `route`, in a small band. If it returns true, the object keeps its placement and
// isn't a sample.
pub inline fn Learner.skip(edit self, site: Site, placement: Placement) -> Bool {
  spec has_gap = (old self).gap(Band.small(site), placement) > 0

  claim result == (has_gap or not @settings.learns)
  claim if has_gap {
    @has_counted_down(old self, Band.small(site), placement, 0)
  } else {
    identical(self, old self)
  }

  @policies.open(Band.small(site)).skip(placement) or not @settings.learns
}

pub fn Learner.route(edit self, origin: Origin, size: Size) -> Route {
  claim @has_evidence_of(old self)
  claim if @settings.learns {
    @has_counted_down(old self, origin.band, @placement(origin), size)
  }

  if @settings.learns {
    @policies.open(origin.band).route(origin, size, @settings, edit @rng)
  } else {
    :young
  }
}

pub inline fn Learner.placement(self, origin: Origin) -> Placement {
  claim if @is_blank() { result == :young }

  @policies.placement(origin)
}

// Counts one collection's samples, and only then judges them. The last were made just before it and
// are likelier to be alive, so a batch that ended partway would mislead.
pub fn Learner.learn(edit self, fates: [Fate]) {
  claim @follows_from(old self) and @policies.small.size == old @policies.small.size
  claim every origin: Origin {
    @samples(origin) == (old self).samples(origin) + fates.count(fate => fate.origin == origin)
  }

  claim every band: Band {
    @band_samples(band)
      == (old self).band_samples(band) + fates.count(fate => fate.origin.band == band)
  }

  claim every band: Band {
    @policies.of(band).has_counted((old @policies).of(band), band, fates)
      and @policies.of(band).has_countdowns_of((old @policies).of(band))
  }

  count_fates(edit @policies, fates)
  spec counted = @policies
  judge_groups(edit @policies, fates, @settings)
  spec pooled = @policies
  judge_origins(edit @policies, fates, @settings)
  prove every band: Band {
    @policies.of(band).follows_from((old @policies).of(band), @settings)
      and @policies.of(band).has_counted((old @policies).of(band), band, fates)
      and @policies.of(band).is_judged(@settings)
  } by {
    judging_follows(
      (old @policies).of(band),
      counted.of(band),
      pooled.of(band),
      @policies.of(band),
      band,
      fates,
      @settings,
    )
  }

  proof shares_are_counts(old @policies, @policies, fates)
}

fn count_fates(edit policies: Policies, fates: [Fate]) {
  claim policies.small.size == old policies.small.size
  claim every band: Band {
    has_added(policies.of(band), (old policies).of(band), band, fates)
  }

  for done, Fate { origin, survived } in fates {
    invariant every band: Band {
      has_added(policies.of(band), (old policies).of(band), band, fates[..done])
    }

    spec before = policies
    policies.open(origin.band).count(origin.caller, survived)
    prove every band: Band {
      has_added(policies.of(band), (old policies).of(band), band, fates[..done + 1])
    } by {
      one_more_fate(
        (old policies).of(band),
        before.of(band),
        policies.of(band),
        band,
        fates[..done],
        fates[done],
      )
    }
  }
}

// Only a band that has had a sample can have a group with enough waiting.
fn judge_groups(edit policies: Policies, fates: [Fate], settings: Settings) {
  claim policies.small.size == old policies.small.size
  claim every band: Band {
    policies.of(band).has_judged_groups((old policies).of(band), band, fates, settings)
  }

  for done, Fate { origin, .. } in fates {
    invariant every band: Band {
      policies.of(band).has_judged_groups((old policies).of(band), band, fates[..done], settings)
    }

    spec before = policies
    policies.open(origin.band).judge_groups(settings)
    prove every band: Band {
      policies.of(band)
        .has_judged_groups((old policies).of(band), band, fates[..done + 1], settings)
    } by {
      one_more_group_judgment(
        (old policies).of(band),
        before.of(band),
        policies.of(band),
        band,
        fates[..done],
        fates[done],
        settings,
      )
    }
  }
}

// Judges each sample's band and caller, so that idle ones cost a collection nothing. Judging one
// again changes nothing, since too few of its samples are then waiting.
fn judge_origins(edit policies: Policies, fates: [Fate], settings: Settings) {
  claim policies.small.size == old policies.small.size
  claim every band: Band {
    policies.of(band).has_judged((old policies).of(band), band, fates, settings)
  }

  for done, Fate { origin, .. } in fates {
    // Just the bands and callers of the samples so far have been judged.
    invariant every band: Band {
      policies.of(band).has_judged((old policies).of(band), band, fates[..done], settings)
    }

    spec before = policies
    policies.open(origin.band).judge(origin.caller, settings)
    prove every band: Band {
      policies.of(band).has_judged((old policies).of(band), band, fates[..done + 1], settings)
    } by {
      one_more_judgment(
        (old policies).of(band),
        before.of(band),
        policies.of(band),
        band,
        fates[..done],
        fates[done],
        settings,
      )
    }
  }
}

spec fn has_added(policy: Policy, before: Policy, band: Band, fates: [Fate]) -> Bool {
  policy.has_counted(before, band, fates)
    and policy.adds_to(before)
    and policy.has_countdowns_of(before)
}

proof fn one_more_fate(
  first: Policy,
  before: Policy,
  after: Policy,
  band: Band,
  fates: [Fate],
  fate: Fate,
) {
  require has_added(before, first, band, fates)
  require if fate.origin.band == band {
    after.is_one_more_than(before, fate.origin.caller, fate.survived)
  } else {
    identical(after, before)
  }

  claim has_added(after, first, band, fates + [fate])

  if fate.origin.band == band {
    one_more_is_added(first, before, after, fate)
    one_more_is_counted(first, before, after, band, fates, fate)
  }
}

proof fn shares_are_counts(before: Policies, after: Policies, fates: [Fate]) {
  require every band: Band { after.of(band).has_counted(before.of(band), band, fates) }
  claim every band: Band {
    after.of(band).evidence.samples_since(before.of(band).evidence)
      == fates.count(fate => fate.origin.band == band)
  }

  claim every origin: Origin {
    after.of(origin.band)
        .evidence_of(origin.caller)
        .samples_since(before.of(origin.band).evidence_of(origin.caller))
      == fates.count(fate => fate.origin == origin)
  }
}

proof fn one_more_group_judgment(
  first: Policy,
  before: Policy,
  after: Policy,
  band: Band,
  fates: [Fate],
  fate: Fate,
  settings: Settings,
) {
  require before.has_judged_groups(first, band, fates, settings)
  require if fate.origin.band == band {
    after.is_group_judgment_of(before, settings)
  } else {
    identical(after, before)
  }

  claim after.has_judged_groups(first, band, fates + [fate], settings)
}

proof fn one_more_judgment(
  first: Policy,
  before: Policy,
  after: Policy,
  band: Band,
  fates: [Fate],
  fate: Fate,
  settings: Settings,
) {
  require before.has_judged(first, band, fates, settings)
  require if fate.origin.band == band {
    after.is_judgment_of(before, fate.origin.caller, settings)
  } else {
    identical(after, before)
  }

  claim after.has_judged(first, band, fates + [fate], settings)
}

// Whether each band's evidence follows from what it was, by the same settings.
pub spec fn Learner.follows_from(self, before: Learner) -> Bool {
  @settings == before.settings
    and @policies.small.size >= before.policies.small.size
    and every band: Band {
      @policies.of(band).follows_from(before.policies.of(band), @settings)
    }
}

pub spec fn Learner.has_evidence_of(self, before: Learner) -> Bool {
  @settings == before.settings
    and @policies.small.size == before.policies.small.size
    and every band: Band { @policies.of(band).has_evidence_of(before.policies.of(band)) }
}

pub spec fn Learner.has_countdowns_of(self, before: Learner) -> Bool {
  every band: Band {
    @policies.of(band).has_countdowns_of(before.policies.of(band))
  }
}

// Whether no band or caller has a verdict.
pub spec fn Learner.is_blank(self) -> Bool {
  every band: Band {
    policy = @policies.of(band)
    policy.evidence.verdict is none
      and every caller: Caller { policy.evidence_of(caller).verdict is none }
  }
}

// How many samples have been counted for a caller in a band.
pub spec fn Learner.samples(self, origin: Origin) -> Int {
  @policies.of(origin.band).evidence_of(origin.caller).total.samples
}

pub spec fn Learner.band_samples(self, band: Band) -> Int {
  @policies.of(band).evidence.total.samples
}

// Whether nobody's placement has changed in any band, unless that band's samples, or the caller's
// own or its group's there, call for it.
pub spec fn Learner.switched_only_on_evidence(self, before: Learner) -> Bool {
  every band: Band {
    (policy, earlier) = (@policies.of(band), before.policies.of(band))
    every caller: Caller {
      placement = policy.placement_for(caller)
      placement == earlier.placement_for(caller)
        or policy.evidence.has_crossed(earlier.evidence, placement, @settings)
        or policy.evidence_of(caller).has_crossed(earlier.evidence_of(caller), placement, @settings)
        or policy.group_offer(earlier, caller, @settings) == some(placement)
    }
  }
}

// Whether each caller that had the verdict old in a band still has it, if all of its samples there
// have survived.
pub spec fn Learner.has_kept_loaders_old(self, before: Learner) -> Bool {
  every band: Band {
    every caller: Caller {
      own = @policies.of(band).evidence_of(caller)
      if before.policies.of(band).own_verdict(caller) == some(Placement.old)
          and own.total.survivors == own.total.samples {
        own.verdict == some(Placement.old)
      }
    }
  }
}

pub proof fn following_is_safe(before: Learner, after: Learner) {
  require after.follows_from(before)
  claim after.has_kept_loaders_old(before) and after.switched_only_on_evidence(before)
}

pub proof fn same_evidence_follows(first: Learner, judged: Learner, after: Learner) {
  require judged.follows_from(first), after.has_evidence_of(judged)
  claim after.follows_from(first)
}

pub spec fn Learner.gap(self, band: Band, placement: Placement) -> Int {
  @policies.of(band).gap(placement)
}

// Whether an object of this band has been counted down there, and in no other.
pub spec fn Learner.has_counted_down(
  self,
  before: Learner,
  band: Band,
  placement: Placement,
  size: Int,
) -> Bool {
  @policies.of(band).has_counted_down(before.policies.of(band), band, placement, size, @settings)
    and every other: Band {
      other == band or @policies.of(other).has_countdowns_of(before.policies.of(other))
    }
}
