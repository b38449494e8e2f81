// Where the objects of one band of a site go. The band is judged on all of its samples, and each
// caller on its own and its group's. A caller follows the band unless its own verdict is the
// opposite, and then the band is mixed.
part rules/policy, proofs/policy

import random { Rng }

import ./caller_set { CallerSet }
import ./countdown { Countdown }
import ./evidence { Evidence, Placement }
import ./group { Group }
import ./watch { Watch, is_due }
import ../band { Band }
import ../origin { Caller, Fate, Origin }
import ../settings { Settings }

// A sample goes to young memory, with a tag.
pub type Route = young | sample | old

pub type Policy {
  pub readonly evidence: Evidence = Evidence.new(),
  pub readonly callers: Map<Caller, Evidence> = Map(),
  pub readonly old_group: Group = Group.new(:old),
  pub readonly young_group: Group = Group.new(:young),
  pub readonly undecided_group: Group = Group.new(none),
  // The band's verdict, or young if it has none.
  pub readonly placement: Placement = :young,
  // The callers whose verdict is the opposite, and those whose verdict is the same. The two change
  // places when the band switches, so that needn't visit every caller.
  separated: CallerSet = CallerSet.new(),
  agreeing: CallerSet = CallerSet.new(),
  pub readonly switches: Int = 0,
  // Objects that are bound for old memory have a countdown to themselves, so that those of other
  // callers can't take all of their turns.
  pub readonly old_countdown: Countdown = Countdown.new(),
  pub readonly young_countdown: Countdown = Countdown.new(),
  // Only a larger band heeds this.
  pub readonly watch: Watch = Watch.new(),
}
  claim @placement == (@evidence.verdict else :young)
  claim every caller: Caller {
    @separated.contains(caller) == (@own_verdict(caller) == some(@placement.opposite()))
      and @agreeing.contains(caller) == (@own_verdict(caller) == some(@placement))
  }
  claim @old_group.verdict == some(Placement.old)
    and @young_group.verdict == some(Placement.young)
    and @undecided_group.verdict is none
  claim every caller: Caller {
    if @old_group.has_vote(caller, :young) { @evidence_of(caller).votes_for(:young) > 0 }
  }

pub fn Policy.new() -> Policy {
  claim every caller: Caller { result.placement_for(caller) == :young }

  Policy {}
}

pub inline fn Policy.placement_for(self, caller: Caller) -> Placement {
  claim result == (@own_verdict(caller) else @placement)

  if @separated.has(caller) { @placement.opposite() } else { @placement }
}

pub fn Policy.is_mixed(self) -> Bool { @callers.any((caller, _) => @separated.has(caller)) }

// Lets an object with this placement go by and returns true, unless it's the one to sample.
pub inline fn Policy.skip(edit self, placement: Placement) -> Bool {
  claim result == match placement {
    :young => old @young_countdown.left > 0
    :old => old @old_countdown.left > 0
  }

  claim @old_countdown.left == old @old_countdown.left - Int(result and placement == :old)
  claim @young_countdown.left == old @young_countdown.left - Int(result and placement == :young)
  claim every caller: Caller { @placement_for(caller) == (old self).placement_for(caller) }

  match placement {
    :young => @young_countdown.skip()
    :old => @old_countdown.skip()
  }
}

pub fn Policy.route(
  edit self,
  origin: Origin,
  size: Size,
  settings: Settings,
  edit rng: Rng,
) -> Route {
  spec placement = (old self).placement_for(origin.caller)

  claim result
    == if @is_due(old self, origin.band, placement, size, settings) {
      Route.sample
    } else if placement == :old {
      Route.old
    } else {
      Route.young
    }

  claim @has_counted_down(old self, origin.band, placement, size, settings)
  claim if (old self).has_short_gaps(settings) { @has_short_gaps(settings) }
  claim every other: Caller { @placement_for(other) == (old self).placement_for(other) }

  match @placement_for(origin.caller) {
    :young => {
      // Finding the interval takes a division, which most objects can be spared.
      if @young_countdown.skip() { return :young }
      interval = origin.band.close_interval(settings)
      if @young_countdown.tick(interval, edit rng) { :sample } else { :young }
    }
    :old => {
      is_sample = if origin.band.is_small() {
        @old_countdown.tick(settings.sample_interval, edit rng)
      } else {
        @watch.tick(edit @old_countdown, origin.band, size, settings, edit rng)
      }

      if is_sample { :sample } else { :old }
    }
  }
}

// Counts one sample, for the band, for its caller and for that caller's group.
pub fn Policy.count(edit self, caller: Caller, survived: Bool) {
  claim @is_one_more_than(old self, caller, survived)
  claim every other: Caller { @placement_for(other) == (old self).placement_for(other) }

  @evidence.count(survived)
  edit own = @callers.get_or_insert(caller, Evidence.new())
  own.count(survived)

  // Placements only change as a collection ends, so this is where the sample was bound.
  if (own.verdict else @placement) == :old { @watch.count(survived) }
  match own.verdict {
    some(:old) => @old_group.count(caller, survived)
    some(:young) => @young_group.count(caller, survived)
    none => @undecided_group.count(caller, survived)
  }
}

// Judges the groups. This comes before `judge`, while the callers have the verdicts that they had
// as the collection began, and their own samples are still waiting.
pub fn Policy.judge_groups(edit self, settings: Settings) {
  claim @is_group_judgment_of(old self, settings)

  if not (@old_group.evidence.has_enough(settings)
      or @young_group.evidence.has_enough(settings)
      or @undecided_group.evidence.has_enough(settings)) {
    return
  }

  // All are chosen before anyone moves, so that one group can't send back whom another has sent.
  apart = @next_placement(settings).opposite()
  to_young = @movable(@old_group.judge(:young, settings), :old, settings)
  to_old = @movable(@young_group.judge(:old, settings), :young, settings)
  to_separate = @movable(@undecided_group.judge(apart, settings), none, settings)
  @move(to_young, :young)
  @move(to_old, :old)
  @move(to_separate, apart)
}

// The placement that the band will have once it's judged.
fn Policy.next_placement(self, settings: Settings) -> Placement {
  @evidence.called_for(settings) else @placement
}

// Those of these callers that are still in that group, and aren't about to go by their own samples.
fn Policy.movable(
  self,
  voters: Set<Caller>,
  group: Placement?,
  settings: Settings,
) -> List<Caller> {
  claim every caller: Caller {
    result.has(caller)
      == (voters.has(caller)
        and @own_verdict(caller) == group
        and @evidence_of(caller).recent.samples < settings.min_samples)
  }

  voters.keys().filter(caller => {
    own = @callers[caller]
    own.verdict == group and not own.has_enough(settings)
  })
}

fn Policy.move(edit self, callers: [Caller], verdict: Placement) {
  claim @has_moved(old self, callers, verdict)

  for done, caller in callers {
    invariant @has_moved(old self, callers[..done], verdict)

    @callers[caller].adopt(verdict)
    @separated.set(caller, verdict != @placement)
    @agreeing.set(caller, verdict == @placement)
  }
}

// Judges the band, and this one of its callers.
pub fn Policy.judge(edit self, caller: Caller, settings: Settings) {
  require @callers.has(caller)

  // Nobody's objects switch unless the band's samples, or their caller's own, call for it.
  claim every other: Caller {
    @placement_for(other) == (old self).placement_for(other)
      or (old @evidence).calls_for(@placement_for(other), settings)
      or (old self).evidence_of(other).calls_for(@placement_for(other), settings)
  }

  // The caller gets what its own samples call for, whatever the band's other callers do.
  claim every placement: Placement {
    if (old self).evidence_of(caller).calls_for(placement, settings) {
      @placement_for(caller) == placement
    }
  }

  claim every placement: Placement {
    if (old @evidence).calls_for(placement, settings) { @placement == placement }
  }

  claim @is_judgment_of(old self, caller, settings)

  @watch.judge(settings)
  @evidence.judge(settings)
  if @evidence.verdict == some(@placement.opposite()) {
    @placement = @placement.opposite()
    @switches += 1
    swap(edit @separated, edit @agreeing)
  }

  edit own = @callers[caller]
  own.judge(settings)
  @separated.set(caller, own.verdict == some(@placement.opposite()))
  @agreeing.set(caller, own.verdict == some(@placement))
}
