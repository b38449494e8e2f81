// The lemmas that claims about verdicts are proved by.
part of verdicts

pub proof fn one_more_is_added(first: Verdicts, before: Verdicts, after: Verdicts, fate: Fate) {
  require before.adds_to(first), after.is_one_more_than(before, fate.origin.caller, fate.survived)
  claim after.adds_to(first)
}

pub proof fn one_more_is_counted(
  first: Verdicts,
  before: Verdicts,
  after: Verdicts,
  band: Band,
  fates: [Fate],
  fate: Fate,
) {
  require before.has_counted(first, band, fates), fate.origin.band == band
  require before.own_verdict(fate.origin.caller) == first.own_verdict(fate.origin.caller)
  require after.is_one_more_than(before, fate.origin.caller, fate.survived)
  claim after.has_counted(first, band, fates + [fate])

  own = fates.filter(each => each.origin.band == band)
  prove (fates + [fate]).filter(each => each.origin.band == band) == own + [fate]
  prove every verdict: Placement? { after.has_pooled(first, verdict, own + [fate]) } by {
    one_more_is_pooled(first, before, after, verdict, own, fate)
  }
}

proof fn one_more_is_pooled(
  first: Verdicts,
  before: Verdicts,
  after: Verdicts,
  verdict: Placement?,
  fates: [Fate],
  fate: Fate,
) {
  require before.has_pooled(first, verdict, fates)
  require if first.own_verdict(fate.origin.caller) == verdict {
    after.group(verdict).evidence.is_one_more_than(before.group(verdict).evidence, fate.survived)
  } else {
    identical(after.group(verdict), before.group(verdict))
  }

  claim after.has_pooled(first, verdict, fates + [fate])
}

pub proof fn judging_follows(
  first: Verdicts,
  counted: Verdicts,
  judged: Verdicts,
  band: Band,
  fates: [Fate],
  settings: Settings,
) {
  require counted.adds_to(first), counted.has_counted(first, band, fates)
  require judged.is_judgment_of(counted, settings)
  claim judged.follows_from(first, settings) and judged.has_counted(first, band, fates)
  claim judged.has_no_full_batch(settings)
}

pub proof fn following_keeps_loaders_old(before: Verdicts, after: Verdicts, settings: Settings) {
  require after.follows_from(before, settings)
  claim after.has_kept_loaders_old(before)
}

proof fn three_stages_are_a_judgment(
  before: Verdicts,
  banded: Verdicts,
  grouped: Verdicts,
  after: Verdicts,
  settings: Settings,
) {
  require banded.overall.is_judgment_of(before.overall, settings),
    identical(after.overall, banded.overall)
  require identical(banded.callers, before.callers), identical(banded.groups, before.groups)
  require grouped.has_heeded_groups(banded, settings), identical(after.groups, grouped.groups)
  require every caller: Caller {
    after.standing_of(caller).is_judgment_of(grouped.standing_of(caller), settings)
  }

  claim after.is_judgment_of(before, settings)

  prove after.placement == banded.placement
  prove every caller: Caller {
    after.evidence_of(caller).total == before.evidence_of(caller).total
  }

  prove every verdict: Placement? { after.group_follows_from(before, verdict, settings) }
  prove every caller: Caller {
    after.standing_of(caller).follows_from(
      before.standing_of(caller),
      settings,
      after.group_offer(before, caller, settings),
    )
  }
}
