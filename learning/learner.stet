// Decides which objects are sampled, and keeps what their fates show about each site and caller.
import random { Rng }
import ./countdown { Countdown }
import ./tally { Tally }
import /origin { Caller, Origin, Site }
import /report { CallerReport, SiteReport }
import /settings { Settings }

type SiteRecord {
  name: Text,
  countdown: Countdown = Countdown.new(),
  tally: Tally = Tally.new(),
  callers: Map<Caller, Tally> = Map(),
}

pub type Learner {
  settings: Settings,
  rng: Rng,
  sites: List<SiteRecord> = [],
  caller_names: List<Text> = [],
}

pub fn Learner.new(settings: Settings) -> Learner {
  Learner { settings, rng: random.new(settings.seed) }
}

pub fn Learner.add_site(edit self, name: Str) -> Site {
  @sites.push(SiteRecord { name })
  Site(u32(@sites.size - 1))
}

pub fn Learner.add_caller(edit self, name: Str) -> Caller {
  @caller_names.push(name)
  Caller(u32(@caller_names.size - 1))
}

pub fn Learner.should_sample(edit self, origin: Origin) -> Bool {
  @sites[Int(origin.site)].countdown.tick(edit @rng, @settings.sample_interval)
}

// Counts one sample, for its site and for its caller there.
pub fn Learner.count(edit self, origin: Origin, survived: Bool) {
  edit site = @sites[Int(origin.site)]
  site.tally.count(survived)
  site.callers.get_or_insert(origin.caller, Tally.new()).count(survived)
}

pub fn Learner.report(self) -> List<SiteReport> {
  @sites.map(site => SiteReport {
    name: site.name,
    tally: site.tally,
    callers: site.callers.map((caller, tally) => CallerReport {
      name: @caller_names[Int(caller)],
      tally,
    }),
  })
}
