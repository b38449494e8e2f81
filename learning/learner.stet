// Keeps a policy for each site, and hands it the fates of its samples.
import random { Rng }

import ./evidence { Placement }
import ./policy { Policy, Route }
import ../origin { Caller, Origin, Site }
import ../report { CallerReport, SiteReport }
import ../settings { Settings }

pub type Learner {
  settings: Settings,
  rng: Rng,
  policies: List<Policy> = [],
  site_names: List<Text> = [],
  caller_names: List<Text> = [],
  // Those with a sample in this collection, so that idle sites cost it nothing.
  counted: Set<Site> = Set(),
}

pub fn Learner.new(settings: Settings) -> Learner {
  Learner { settings, rng: random.new(settings.seed) }
}

pub fn Learner.add_site(edit self, name: Str) -> Site {
  @policies.push(Policy.new(@settings.sample_interval))
  @site_names.push(name)
  Site(u32(@site_names.size - 1))
}

pub fn Learner.add_caller(edit self, name: Str) -> Caller {
  @caller_names.push(name)
  Caller(u32(@caller_names.size - 1))
}

pub fn Learner.knows(self, origin: Origin) -> Bool {
  Int(origin.site) < @policies.size and Int(origin.caller) < @caller_names.size
}

// A shortcut for `route`. If it returns true, the object keeps its placement and isn't a sample.
pub inline fn Learner.skip(edit self, site: Site, placement: Placement) -> Bool {
  @policies[Int(site)].skip(placement) or not @settings.learns
}

pub fn Learner.route(edit self, origin: Origin) -> Route {
  if @settings.learns {
    @policies[Int(origin.site)].route(origin.caller, edit @rng)
  } else {
    :young
  }
}

pub inline fn Learner.placement(self, origin: Origin) -> Placement {
  @policies[Int(origin.site)].placement_for(origin.caller)
}

pub fn Learner.count(edit self, origin: Origin, survived: Bool) {
  @policies[Int(origin.site)].count(origin.caller, survived)
  @counted.add(origin.site)
}

// This waits until all of a collection's samples are counted. The last of them were made just
// before it and are likelier to be alive, so a batch that ended partway would mislead.
pub fn Learner.judge(edit self) {
  for site in @counted { @policies[Int(site)].judge(@settings) }
  @counted.clear()
}

pub fn Learner.report(self) -> List<SiteReport> {
  List.filled_by(@policies.size, site => @site_report(@site_names[site], @policies[site]))
}

fn Learner.site_report(self, name: Str, policy: Policy) -> SiteReport {
  SiteReport {
    name,
    placement: policy.placement,
    is_mixed: policy.is_mixed(),
    switches: policy.switches,
    tally: policy.evidence.total,
    callers: policy.callers.map((caller, own) => CallerReport {
      name: @caller_names[Int(caller)],
      placement: policy.placement_for(caller),
      tally: own.total,
    }),
  }
}
