// Keeps a policy for each site, and hands it the fates of its samples.
import random { Rng }

import ./evidence { Placement }
import ./policy { Policy, Route, judging_follows, one_more_is_added, one_more_is_counted }
import ../origin { Caller, Fate, Origin, Site }
import ../report { CallerReport, SiteReport }
import ../settings { Settings }

pub type Learner {
  pub readonly settings: Settings,
  rng: Rng,
  pub readonly policies: List<Policy> = [],
  site_names: List<Text> = [],
  caller_names: List<Text> = [],
}
  claim @settings.learns or every policy in @policies {
    policy.old_countdown.left == 0 and policy.young_countdown.left == 0
  }
  claim @site_names.size == @policies.size
  claim every policy in @policies { policy.is_judged(@settings) }
  claim every policy in @policies { policy.old_countdown.interval == @settings.sample_interval }

pub fn Learner.new(settings: Settings) -> Learner {
  Learner { settings, rng: random.new(settings.seed) }
}

pub fn Learner.add_site(edit self, name: Str) -> Site {
  claim Int(result) == old @policies.size and @policies.size == Int(result) + 1
  claim @site_names == old @site_names + [name]
  claim every caller: Caller { @policies[Int(result)].placement_for(caller) == :young }

  @policies.push(Policy.new(@settings.sample_interval))
  @site_names.push(name)
  Site(u32(@site_names.size - 1))
}

pub fn Learner.add_caller(edit self, name: Str) -> Caller {
  claim Int(result) == old @caller_names.size and @caller_names == old @caller_names + [name]

  @caller_names.push(name)
  Caller(u32(@caller_names.size - 1))
}

pub fn Learner.knows(self, origin: Origin) -> Bool {
  Int(origin.site) < @policies.size and Int(origin.caller) < @caller_names.size
}

// A shortcut for `route`. If it returns true, the object keeps its placement and isn't a sample.
pub inline fn Learner.skip(edit self, site: Site, placement: Placement) -> Bool {
  spec has_gap = (old self).gap(site, placement) > 0

  claim result == (has_gap or not @settings.learns)
  claim if has_gap {
    @has_counted_down(old self, site, placement)
  } else {
    identical(self, old self)
  }

  @policies[Int(site)].skip(placement) or not @settings.learns
}

pub fn Learner.route(edit self, origin: Origin) -> Route {
  claim if @settings.learns { @has_counted_down(old self, origin.site, @placement(origin)) }

  if @settings.learns {
    @policies[Int(origin.site)].route(origin.caller, edit @rng)
  } else {
    :young
  }
}

pub inline fn Learner.placement(self, origin: Origin) -> Placement {
  claim if @is_blank() { result == :young }

  @policies[Int(origin.site)].placement_for(origin.caller)
}

// Counts one collection's samples, and only then judges them. The last were made just before it and
// are likelier to be alive, so a batch that ended partway would mislead.
pub fn Learner.learn(edit self, fates: [Fate]) {
  claim @follows_from(old self) and @policies.size == old @policies.size
  claim every origin: Origin {
    if @knows(origin) {
      @samples(origin) == (old self).samples(origin) + fates.count(fate => fate.origin == origin)
    }
  }

  claim every site: Site {
    if Int(site) < @policies.size {
      @site_samples(site)
        == (old self).site_samples(site) + fates.count(fate => fate.origin.site == site)
    }
  }

  claim every site, policy in @policies {
    policy.has_counted((old @policies)[site], site, fates)
      and policy.has_countdowns_of((old @policies)[site])
  }

  count_fates(edit @policies, fates)
  spec counted = @policies
  judge_groups(edit @policies, fates, @settings)
  spec pooled = @policies
  judge_origins(edit @policies, fates, @settings)
  prove every site, policy in @policies {
    policy.follows_from((old @policies)[site], @settings)
      and policy.has_counted((old @policies)[site], site, fates)
      and policy.is_judged(@settings)
  } by {
    judging_follows(
      (old @policies)[site],
      counted[site],
      pooled[site],
      policy,
      site,
      fates,
      @settings,
    )
  }

  proof shares_are_counts(old @policies, @policies, fates)
}

fn count_fates(edit policies: List<Policy>, fates: [Fate]) {
  claim policies.size == old policies.size
  claim every site, policy in policies { has_added(policy, (old policies)[site], site, fates) }

  for done, Fate { origin, survived } in fates {
    invariant every site, policy in policies {
      has_added(policy, (old policies)[site], site, fates[..done])
    }

    spec before = policies
    policies[Int(origin.site)].count(origin.caller, survived)
    prove every site, policy in policies {
      has_added(policy, (old policies)[site], site, fates[..done + 1])
    } by {
      one_more_fate((old policies)[site], before[site], policy, site, fates[..done], fates[done])
    }
  }
}

// Only a site that has had a sample can have a group with enough waiting.
fn judge_groups(edit policies: List<Policy>, fates: [Fate], settings: Settings) {
  claim policies.size == old policies.size
  claim every site, policy in policies {
    policy.has_judged_groups((old policies)[site], site, fates, settings)
  }

  for done, Fate { origin, .. } in fates {
    invariant every site, policy in policies {
      policy.has_judged_groups((old policies)[site], site, fates[..done], settings)
    }

    spec before = policies
    policies[Int(origin.site)].judge_groups(settings)
    prove every site, policy in policies {
      policy.has_judged_groups((old policies)[site], site, fates[..done + 1], settings)
    } by {
      one_more_group_judgment(
        (old policies)[site],
        before[site],
        policy,
        site,
        fates[..done],
        fates[done],
        settings,
      )
    }
  }
}

// Judges each sample's site and caller, so that idle ones cost a collection nothing. Judging one
// again changes nothing, since too few of its samples are then waiting.
fn judge_origins(edit policies: List<Policy>, fates: [Fate], settings: Settings) {
  claim policies.size == old policies.size
  claim every site, policy in policies {
    policy.has_judged((old policies)[site], site, fates, settings)
  }

  for done, Fate { origin, .. } in fates {
    invariant every site, policy in policies {
      policy.has_judged((old policies)[site], site, fates[..done], settings)
    }

    spec before = policies
    policies[Int(origin.site)].judge(origin.caller, settings)
    prove every site, policy in policies {
      policy.has_judged((old policies)[site], site, fates[..done + 1], settings)
    } by {
      one_more_judgment(
        (old policies)[site],
        before[site],
        policy,
        site,
        fates[..done],
        fates[done],
        settings,
      )
    }
  }
}

spec fn has_added(policy: Policy, before: Policy, site: Int, fates: [Fate]) -> Bool {
  policy.has_counted(before, site, fates)
    and policy.adds_to(before)
    and policy.has_countdowns_of(before)
}

proof fn one_more_fate(
  first: Policy,
  before: Policy,
  after: Policy,
  site: Int,
  fates: [Fate],
  fate: Fate,
) {
  require has_added(before, first, site, fates)
  require if Int(fate.origin.site) == site {
    after.is_one_more_than(before, fate.origin.caller, fate.survived)
  } else {
    identical(after, before)
  }

  claim has_added(after, first, site, fates + [fate])

  if Int(fate.origin.site) == site {
    one_more_is_added(first, before, after, fate)
    one_more_is_counted(first, before, after, site, fates, fate)
  }
}

proof fn shares_are_counts(before: [Policy], after: [Policy], fates: [Fate]) {
  require after.size == before.size
  require every site, policy in after { policy.has_counted(before[site], site, fates) }
  claim every site: Site {
    if Int(site) < after.size {
      after[Int(site)].evidence.samples_since(before[Int(site)].evidence)
        == fates.count(fate => fate.origin.site == site)
    }
  }

  claim every origin: Origin {
    if Int(origin.site) < after.size {
      after[Int(origin.site)].evidence_of(origin.caller)
          .samples_since(before[Int(origin.site)].evidence_of(origin.caller))
        == fates.count(fate => fate.origin == origin)
    }
  }
}

proof fn one_more_group_judgment(
  first: Policy,
  before: Policy,
  after: Policy,
  site: Int,
  fates: [Fate],
  fate: Fate,
  settings: Settings,
) {
  require before.has_judged_groups(first, site, fates, settings)
  require if Int(fate.origin.site) == site {
    after.is_group_judgment_of(before, settings)
  } else {
    identical(after, before)
  }

  claim after.has_judged_groups(first, site, fates + [fate], settings)
}

proof fn one_more_judgment(
  first: Policy,
  before: Policy,
  after: Policy,
  site: Int,
  fates: [Fate],
  fate: Fate,
  settings: Settings,
) {
  require before.has_judged(first, site, fates, settings)
  require if Int(fate.origin.site) == site {
    after.is_judgment_of(before, fate.origin.caller, settings)
  } else {
    identical(after, before)
  }

  claim after.has_judged(first, site, fates + [fate], settings)
}

// Whether each site's evidence follows from what it was, by the same settings.
pub spec fn Learner.follows_from(self, before: Learner) -> Bool {
  @settings == before.settings
    and @policies.size >= before.policies.size
    and every site, policy in before.policies { @policies[site].follows_from(policy, @settings) }
}

pub fn Learner.report(self) -> List<SiteReport> {
  List.filled_by(@policies.size, site => @site_report(@site_names[site], @policies[site]))
}

fn Learner.site_report(self, name: Str, policy: Policy) -> SiteReport {
  SiteReport {
    name,
    placement: policy.placement,
    is_mixed: policy.is_mixed(),
    switches: policy.switches,
    tally: policy.evidence.total,
    callers: policy.callers.map((caller, own) => CallerReport {
      name: @caller_names[Int(caller)],
      placement: policy.placement_for(caller),
      tally: own.total,
    }),
  }
}

pub spec fn Learner.has_countdowns_of(self, before: Learner) -> Bool {
  @policies.size >= before.policies.size
    and every site, policy in before.policies { @policies[site].has_countdowns_of(policy) }
}

// Whether no site or caller has a verdict.
pub spec fn Learner.is_blank(self) -> Bool {
  every policy in @policies {
    policy.evidence.verdict is none
      and every caller: Caller { policy.evidence_of(caller).verdict is none }
  }
}

// How many samples have been counted for a caller at a site.
pub spec fn Learner.samples(self, origin: Origin) -> Int {
  if @policies.get(Int(origin.site)) is some(policy) {
    policy.evidence_of(origin.caller).total.samples
  } else {
    0
  }
}

pub spec fn Learner.site_samples(self, site: Site) -> Int {
  if @policies.get(Int(site)) is some(policy) { policy.evidence.total.samples } else { 0 }
}

// Whether nobody's placement has changed, unless the site's samples, the caller's own or its
// group's call for it.
pub spec fn Learner.switched_only_on_evidence(self, before: Learner) -> Bool {
  @policies.size >= before.policies.size and every site, earlier in before.policies {
    policy = @policies[site]
    every caller: Caller {
      placement = policy.placement_for(caller)
      placement == earlier.placement_for(caller)
        or policy.evidence.has_crossed(earlier.evidence, placement, @settings)
        or policy.evidence_of(caller).has_crossed(earlier.evidence_of(caller), placement, @settings)
        or policy.group_offer(earlier, caller, @settings) == some(placement)
    }
  }
}

// Whether each caller that had the verdict old still has it, if all of its samples have survived.
pub spec fn Learner.has_kept_loaders_old(self, before: Learner) -> Bool {
  @policies.size >= before.policies.size and every site, earlier in before.policies {
    every caller: Caller {
      own = @policies[site].evidence_of(caller)
      if earlier.own_verdict(caller) == some(Placement.old)
          and own.total.survivors == own.total.samples {
        own.verdict == some(Placement.old)
      }
    }
  }
}

// How many more of a site's objects with this placement go by before one is sampled.
pub spec fn Learner.gap(self, site: Site, placement: Placement) -> Int {
  policy = @policies.get(Int(site)) else return 0
  if placement == :old { policy.old_countdown.left } else { policy.young_countdown.left }
}

// Whether just this countdown has changed, and is one nearer to its sample unless it had run out.
pub spec fn Learner.has_counted_down(
  self,
  before: Learner,
  site: Site,
  placement: Placement,
) -> Bool {
  gap = before.gap(site, placement)
  (gap == 0 or @gap(site, placement) == gap - 1)
    and @gap(site, placement.opposite()) == before.gap(site, placement.opposite())
    and every other: Site {
      other == site
        or (@gap(other, :old) == before.gap(other, :old)
          and @gap(other, :young) == before.gap(other, :young))
    }
}
