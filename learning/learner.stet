// Keeps a policy for each band of each site, and hands it the fates of its samples.
part rules/learner, proofs/learner

import random { Rng }

import ./evidence { Placement }
import ./policies { Policies }
import ./policy { Policy, Route }
import ./sampler { Sampler }
import ./verdicts {
  Verdicts, following_keeps_loaders_old, judging_follows, one_more_is_added, one_more_is_counted,
}
import ../band { Band }
import ../origin { Caller, Fate, Origin, Site }
import ../settings { Settings }

pub type Learner {
  pub readonly settings: Settings,
  rng: Rng,
  pub readonly policies: Policies = Policies.new(),
  // The bands that had a sample in the last collection. It's a field only to spare an allocation.
  sampled_bands: List<Band> = [],
  pub readonly site_names: List<Text> = [],
  pub readonly caller_names: List<Text> = [],
}
  claim @settings.learns or every band: Band { @gap(band, :old) == 0 and @gap(band, :young) == 0 }
  claim @site_names.size == @policies.small.size
  claim has_nothing_to_judge(@policies, @settings)
  claim every band: Band { @sampler(band).has_short_gaps(@settings) }

pub fn Learner.new(settings: Settings) -> Learner {
  Learner { settings, rng: random.new(settings.seed) }
}

pub fn Learner.add_site(edit self, name: Str) -> Site {
  claim Int(result) == old @policies.small.size and @policies.small.size == Int(result) + 1
  claim @site_names == old @site_names + [name]
  claim every band: Band {
    identical(@policies.of(band), (old @policies).of(band))
      and (band.site != result or identical(@policies.of(band), Policy.new()))
  }

  @policies.add_site()
  @site_names.push(name)
  Site(u32(@site_names.size - 1))
}

pub fn Learner.add_caller(edit self, name: Str) -> Caller {
  claim Int(result) == old @caller_names.size and @caller_names == old @caller_names + [name]

  @caller_names.push(name)
  Caller(u32(@caller_names.size - 1))
}

pub fn Learner.knows(self, site: Site, caller: Caller) -> Bool {
  Int(site) < @policies.small.size and Int(caller) < @caller_names.size
}

// Whether marking an object as lasting sends it to old memory, when its caller has this placement.
// Where that's old already it may still be a sample, since a switched band has to keep sampling.
pub inline fn Learner.heeds_mark(self, placement: Placement) -> Bool {
  @settings.learns and placement == :young
}

// A shortcut for `route`, in a small band. If it returns true, the object keeps its placement and
// isn't a sample.
pub inline fn Learner.skip(edit self, site: Site, placement: Placement) -> Bool {
  spec has_gap = (old self).gap(Band.small(site), placement) > 0

  claim result == has_gap
  claim if has_gap {
    @has_counted_down(old self, Band.small(site), placement, 0)
  } else {
    identical(self, old self)
  }

  @policies.open(Band.small(site)).skip(placement)
}

// Says where a new object goes. It mustn't be too large for young memory.
pub fn Learner.route(edit self, origin: Origin, size: Size, lasting: Bool) -> Route {
  spec bound = (old self).verdicts(origin.band).placement_for(origin.caller)

  claim @has_evidence_of(old self) and @caller_names.size == old @caller_names.size
  claim if not @settings.learns {
    result == :young and identical(self, old self)
  } else if lasting and bound == :young {
    result == :old and identical(self, old self)
  } else {
    @has_counted_down(old self, origin.band, bound, size)
      and (result == :sample) == @sampler(origin.band)
        .is_due((old self).sampler(origin.band), origin.band, bound, size, @settings)
      and (result == :sample or (result == :old) == (bound == :old))
  }

  if not @settings.learns { return :young }
  if lasting and @heeds_mark(@placement(origin)) { return :old }
  @policies.open(origin.band).route(origin, size, @settings, edit @rng)
}

pub inline fn Learner.placement(self, origin: Origin) -> Placement {
  claim if @is_blank() { result == :young }

  @policies.placement(origin)
}

// Counts one collection's samples, and only then judges them. The last were made just before it and
// are likelier to be alive, so a batch that ended partway would mislead.
pub fn Learner.learn(edit self, fates: [Fate]) {
  claim @follows_from(old self) and @policies.small.size == old @policies.small.size
  claim every origin: Origin {
    @samples(origin) == (old self).samples(origin) + fates.count(fate => fate.origin == origin)
  }

  claim every band: Band {
    @band_samples(band)
      == (old self).band_samples(band) + fates.count(fate => fate.origin.band == band)
  }

  claim every band: Band {
    @verdicts(band).has_counted((old self).verdicts(band), band, fates)
      and @sampler(band).has_countdowns_of((old self).sampler(band))
  }

  count_fates(edit @policies, edit @sampled_bands, fates, @settings)
  spec counted = @policies
  judge_bands(edit @policies, @sampled_bands, @settings)
  proof learning_follows(old @policies, counted, @policies, fates, @sampled_bands, @settings)
  proof shares_are_counts(old @policies, @policies, fates)
}

// Also lists each band that had a sample, once, so that idle ones cost a collection nothing. This
// and `judge_bands` aren't methods, since the learner's claims don't hold between them.
fn count_fates(edit policies: Policies, edit bands: List<Band>, fates: [Fate], settings: Settings) {
  claim policies.small.size == old policies.small.size
  claim has_counted_fates(policies, old policies, fates, bands, settings)

  bands.clear()
  for done, fate in fates {
    invariant has_counted_fates(policies, old policies, fates[..done], bands, settings)

    spec before = policies
    spec listed = bands
    edit policy = policies.open(fate.origin.band)
    if not policy.has_new_samples { bands.push(fate.origin.band) }
    policy.count(fate, settings)
    proof one_more_fate(
      old policies,
      before,
      policies,
      fates[..done],
      fate,
      listed,
      bands,
      settings,
    )
  }
}

fn judge_bands(edit policies: Policies, bands: [Band], settings: Settings) {
  claim policies.small.size == old policies.small.size
  claim has_judged_bands(policies, old policies, bands, settings)

  for done, band in bands {
    invariant has_judged_bands(policies, old policies, bands[..done], settings)

    policies.open(band).judge(band, settings)
  }
}
