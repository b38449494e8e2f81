// The lemmas that the learner's claims are proved by.
part of learner

proof fn one_more_fate(
  first: Verdicts,
  before: Verdicts,
  after: Verdicts,
  band: Band,
  fates: [Fate],
  fate: Fate,
) {
  require has_added(before, first, band, fates)
  require if fate.origin.band == band {
    after.is_one_more_than(before, fate.origin.caller, fate.survived)
  } else {
    identical(after, before)
  }

  claim has_added(after, first, band, fates + [fate])

  if fate.origin.band == band {
    one_more_is_added(first, before, after, fate)
    one_more_is_counted(first, before, after, band, fates, fate)
  }
}

proof fn shares_are_counts(before: Policies, after: Policies, fates: [Fate]) {
  require every band: Band {
    after.of(band).verdicts.has_counted(before.of(band).verdicts, band, fates)
  }

  claim every band: Band {
    after.of(band).verdicts.evidence.samples_since(before.of(band).verdicts.evidence)
      == fates.count(fate => fate.origin.band == band)
  }

  claim every origin: Origin {
    after.of(origin.band).verdicts
        .evidence_of(origin.caller)
        .samples_since(before.of(origin.band).verdicts.evidence_of(origin.caller))
      == fates.count(fate => fate.origin == origin)
  }
}

proof fn one_more_group_judgment(
  first: Verdicts,
  before: Verdicts,
  after: Verdicts,
  band: Band,
  fates: [Fate],
  fate: Fate,
  settings: Settings,
) {
  require before.has_judged_groups(first, band, fates, settings)
  require if fate.origin.band == band {
    after.is_group_judgment_of(before, settings)
  } else {
    identical(after, before)
  }

  claim after.has_judged_groups(first, band, fates + [fate], settings)
}

proof fn one_more_judgment(
  first: Verdicts,
  before: Verdicts,
  after: Verdicts,
  band: Band,
  fates: [Fate],
  fate: Fate,
  settings: Settings,
) {
  require before.has_judged(first, band, fates, settings)
  require if fate.origin.band == band {
    after.is_judgment_of(before, fate.origin.caller, settings)
  } else {
    identical(after, before)
  }

  claim after.has_judged(first, band, fates + [fate], settings)
}

pub proof fn following_is_safe(before: Learner, after: Learner) {
  require after.follows_from(before)
  claim after.has_kept_loaders_old(before) and after.switched_only_on_evidence(before)
}

pub proof fn same_evidence_follows(first: Learner, judged: Learner, after: Learner) {
  require judged.follows_from(first), after.has_evidence_of(judged)
  claim after.follows_from(first)
}
