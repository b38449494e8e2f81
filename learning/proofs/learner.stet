// What's true partway through a collection's learning, and why the learner's claims then follow.
part of learner

// This holds between collections.
spec fn has_nothing_to_judge(policies: Policies, settings: Settings) -> Bool {
  every band: Band {
    not policies.of(band).has_new_samples and policies.of(band).verdicts.has_no_full_batch(settings)
  }
}

// Whether each band has gained its share of these, and is listed once if it had any. That's only
// asked of policies that had nothing to judge.
spec fn has_counted_fates(
  policies: Policies,
  first: Policies,
  fates: [Fate],
  bands: [Band],
  settings: Settings,
) -> Bool {
  not has_nothing_to_judge(first, settings) or every band: Band {
    has_share(policies.of(band), first.of(band), band, fates, settings)
      and bands.count(each => each == band) == Int(policies.of(band).has_new_samples)
  }
}

spec fn has_share(
  policy: Policy,
  first: Policy,
  band: Band,
  fates: [Fate],
  settings: Settings,
) -> Bool {
  policy.verdicts.has_counted(first.verdicts, band, fates)
    and policy.verdicts.adds_to(first.verdicts)
    and policy.verdicts.lists_ready_callers(settings)
    and policy.sampler.has_countdowns_of(first.sampler)
    and (policy.has_new_samples or identical(policy, first))
}

// Whether each band that's listed once has been judged, and each that isn't listed is unchanged.
spec fn has_judged_bands(
  policies: Policies,
  before: Policies,
  bands: [Band],
  settings: Settings,
) -> Bool {
  every band: Band {
    match bands.count(each => each == band) {
      0 => identical(policies.of(band), before.of(band))
      1 => policies.of(band).is_judgment_of(before.of(band), settings)
      else => true
    }
  }
}

proof fn one_more_fate(
  first: Policies,
  before: Policies,
  after: Policies,
  fates: [Fate],
  fate: Fate,
  listed: [Band],
  bands: [Band],
  settings: Settings,
) {
  require has_counted_fates(before, first, fates, listed, settings)
  require bands
    == if before.of(fate.origin.band).has_new_samples {
      listed
    } else {
      listed + [fate.origin.band]
    }

  require every band: Band {
    if band == fate.origin.band {
      after.of(band).is_one_more_than(before.of(band), fate, settings)
    } else {
      identical(after.of(band), before.of(band))
    }
  }

  claim has_counted_fates(after, first, fates + [fate], bands, settings)

  if has_nothing_to_judge(first, settings) {
    prove every band: Band {
      has_share(after.of(band), first.of(band), band, fates + [fate], settings)
    } by {
      one_more_in_band(first.of(band), before.of(band), after.of(band), band, fates, fate, settings)
    }
  }
}

proof fn one_more_in_band(
  first: Policy,
  before: Policy,
  after: Policy,
  band: Band,
  fates: [Fate],
  fate: Fate,
  settings: Settings,
) {
  require has_share(before, first, band, fates, settings)
  require if fate.origin.band == band {
    after.is_one_more_than(before, fate, settings)
  } else {
    identical(after, before)
  }

  claim has_share(after, first, band, fates + [fate], settings)

  if fate.origin.band == band {
    one_more_is_added(first.verdicts, before.verdicts, after.verdicts, fate)
    one_more_is_counted(first.verdicts, before.verdicts, after.verdicts, band, fates, fate)
  }
}

proof fn learning_follows(
  first: Policies,
  counted: Policies,
  judged: Policies,
  fates: [Fate],
  bands: [Band],
  settings: Settings,
) {
  require has_nothing_to_judge(first, settings)
  require has_counted_fates(counted, first, fates, bands, settings)
  require has_judged_bands(judged, counted, bands, settings)
  claim every band: Band {
    has_learned(judged.of(band), first.of(band), band, fates, settings)
  } by {
    band_learns(first.of(band), counted.of(band), judged.of(band), band, fates, settings)
  }
}

spec fn has_learned(
  policy: Policy,
  first: Policy,
  band: Band,
  fates: [Fate],
  settings: Settings,
) -> Bool {
  policy.verdicts.follows_from(first.verdicts, settings)
    and policy.verdicts.has_counted(first.verdicts, band, fates)
    and policy.verdicts.has_no_full_batch(settings)
    and policy.sampler.has_countdowns_of(first.sampler)
    and not policy.has_new_samples
}

proof fn band_learns(
  first: Policy,
  counted: Policy,
  judged: Policy,
  band: Band,
  fates: [Fate],
  settings: Settings,
) {
  require first.verdicts.has_no_full_batch(settings),
    has_share(counted, first, band, fates, settings)
  require if counted.has_new_samples {
    judged.is_judgment_of(counted, settings)
  } else {
    identical(judged, counted)
  }

  claim has_learned(judged, first, band, fates, settings)

  if counted.has_new_samples {
    judging_follows(first.verdicts, counted.verdicts, judged.verdicts, band, fates, settings)
  }
}

proof fn shares_are_counts(before: Policies, after: Policies, fates: [Fate]) {
  require every band: Band {
    after.of(band).verdicts.has_counted(before.of(band).verdicts, band, fates)
  }

  claim every band: Band {
    after.of(band).verdicts.overall.evidence
        .samples_since(before.of(band).verdicts.overall.evidence)
      == fates.count(fate => fate.origin.band == band)
  }

  claim every origin: Origin {
    after.of(origin.band).verdicts
        .evidence_of(origin.caller)
        .samples_since(before.of(origin.band).verdicts.evidence_of(origin.caller))
      == fates.count(fate => fate.origin == origin)
  }
}

pub proof fn following_is_safe(before: Learner, after: Learner) {
  require after.follows_from(before)
  claim after.has_kept_loaders_old(before) and after.switched_only_on_evidence(before)

  prove every band: Band {
    after.verdicts(band).has_kept_loaders_old(before.verdicts(band))
  } by {
    following_keeps_loaders_old(before.verdicts(band), after.verdicts(band), after.settings)
  }
}
