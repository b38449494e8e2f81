// One band of a site. Its verdicts say where its objects are bound, and its sampler chooses those
// that the verdicts are reached on. Neither knows of the other, and they only meet here.
part rules/policy

import random { Rng }

import ./evidence { Placement }
import ./sampler { Sampler }
import ./verdicts { Verdicts }
import ../band { Band }
import ../origin { Fate, Origin }
import ../settings { Settings }
import ./evidence

// A sample goes to young memory, with a tag.
pub type Route = young | sample | old

pub type Policy {
  pub readonly verdicts: Verdicts = Verdicts.new(),
  pub readonly sampler: Sampler = Sampler.new(),
  // Whether a sample has been counted since the band was last judged.
  pub readonly has_new_samples: Bool = false,
}

pub fn Policy.new() -> Policy { Policy {} }

pub inline fn Policy.skip(edit self, placement: Placement) -> Bool { @sampler.skip(placement) }

pub fn Policy.route(
  edit self,
  origin: Origin,
  size: Size,
  settings: Settings,
  edit rng: Rng,
) -> Route {
  spec bound = (old @verdicts).placement_for(origin.caller)

  claim result
    == if @sampler.is_due(old @sampler, origin.band, bound, size, settings) {
      Route.sample
    } else if bound == :old {
      Route.old
    } else {
      Route.young
    }

  claim @sampler.has_counted_down(old @sampler, origin.band, bound, size, settings)
  claim if (old @sampler).has_short_gaps(settings) { @sampler.has_short_gaps(settings) }
  claim identical(@verdicts, old @verdicts)

  placement = @verdicts.placement_for(origin.caller)
  if @sampler.tick(origin.band, placement, size, settings, edit rng) { return :sample }
  if placement == :old { :old } else { :young }
}

pub fn Policy.count(edit self, fate: Fate, settings: Settings) {
  claim @is_one_more_than(old self, fate, settings)

  Origin { band, caller } = fate.origin
  @has_new_samples = true
  @verdicts.count(caller, fate.survived, settings)

  // Placements only change as a collection ends, so this is where the sample was bound.
  if not band.is_small() and @verdicts.placement_for(caller) == :old {
    @sampler.count_for_wariness(fate.survived)
  }
}

pub fn Policy.judge(edit self, band: Band, settings: Settings) {
  claim @is_judgment_of(old self, settings)

  @has_new_samples = false
  @verdicts.judge(settings)
  if not band.is_small() { @sampler.judge_wariness(settings) }
}
