// Where one site's objects go.
import random { Rng }

import ./countdown { Countdown }
import ./evidence { Evidence, Placement }
import ./tally { Tally }
import /origin { Caller }
import /settings { Positive, Settings }

// A sample goes to young memory, with a tag.
pub type Route = young | sample | old

pub type Policy {
  pub readonly evidence: Evidence = Evidence.new(),
  pub readonly callers: Map<Caller, Tally> = Map(),
  pub readonly switches: Int = 0,
  pub readonly countdown: Countdown,
}

pub fn Policy.new(sample_interval: Positive) -> Policy {
  claim result.placement() == :young

  Policy { countdown: Countdown.new(sample_interval) }
}

pub fn Policy.placement(self) -> Placement { @evidence.verdict else :young }

pub fn Policy.route(edit self, edit rng: Rng) -> Route {
  claim if result == :old { @placement() == :old }
  claim @placement() == (old self).placement()

  if @countdown.tick(edit rng) { return :sample }
  match @placement() {
    :young => :young
    :old => :old
  }
}

// Counts one sample, for the site and for its caller.
pub fn Policy.count(edit self, caller: Caller, survived: Bool) {
  claim @placement() == (old self).placement()

  @evidence.count(survived)
  @callers.get_or_insert(caller, Tally.new()).count(survived)
}

pub fn Policy.judge(edit self, settings: Settings) {
  before = @placement()
  @evidence.judge(settings)
  @switches += Int(@placement() != before)
}
