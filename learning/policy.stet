// One band of a site. Its verdicts say where its objects are bound, and its sampler chooses those
// that the verdicts are reached on. Neither knows of the other, and they only meet here.
import random { Rng }

import ./sampler { Sampler }
import ./verdicts { Verdicts }
import ../origin { Fate, Origin }
import ../settings { Settings }

// A sample goes to young memory, with a tag.
pub type Route = young | sample | old

pub data Policy { verdicts: Verdicts, sampler: Sampler }

pub fn Policy.new() -> Policy { Policy { verdicts: Verdicts.new(), sampler: Sampler.new() } }

pub fn Policy.route(
  edit self,
  origin: Origin,
  size: Size,
  settings: Settings,
  edit rng: Rng,
) -> Route {
  spec bound = (old @verdicts).placement_for(origin.caller)

  claim result
    == if @sampler.is_due(old @sampler, origin.band, bound, size, settings) {
      Route.sample
    } else if bound == :old {
      Route.old
    } else {
      Route.young
    }

  claim @sampler.has_counted_down(old @sampler, origin.band, bound, size, settings)
  claim if (old @sampler).has_short_gaps(settings) { @sampler.has_short_gaps(settings) }
  claim identical(@verdicts, old @verdicts)

  placement = @verdicts.placement_for(origin.caller)
  if @sampler.tick(origin.band, placement, size, settings, edit rng) { return :sample }
  if placement == :old { :old } else { :young }
}

pub fn Policy.count(edit self, fate: Fate) {
  claim @verdicts.is_one_more_than(old @verdicts, fate.origin.caller, fate.survived)
  claim @sampler.has_countdowns_of(old @sampler)

  Origin { band, caller } = fate.origin
  @verdicts.count(caller, fate.survived)

  // Placements only change as a collection ends, so this is where the sample was bound.
  if not band.is_small() and @verdicts.placement_for(caller) == :old {
    @sampler.count_for_wariness(fate.survived)
  }
}

pub fn Policy.judge(edit self, origin: Origin, settings: Settings) {
  claim @verdicts.is_judgment_of(old @verdicts, origin.caller, settings)
  claim @sampler.has_countdowns_of(old @sampler)

  @verdicts.judge(origin.caller, settings)
  if not origin.band.is_small() { @sampler.judge_wariness(settings) }
}
