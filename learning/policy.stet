// Where the objects of one band of a site go. The band is judged on all of its samples, and each
// caller on its own and its group's. A caller follows the band unless its own verdict is the
// opposite, and then the band is mixed.
import random { Rng }

import ./caller_set { CallerSet }
import ./countdown { Countdown }
import ./evidence { Evidence, Placement }
import ./group { Group }
import ./watch { Watch, is_due }
import ../band { Band }
import ../origin { Caller, Fate, Origin }
import ../settings { Settings }

// A sample goes to young memory, with a tag.
pub type Route = young | sample | old

pub type Policy {
  pub readonly evidence: Evidence = Evidence.new(),
  pub readonly callers: Map<Caller, Evidence> = Map(),
  pub readonly old_group: Group = Group.new(:old),
  pub readonly young_group: Group = Group.new(:young),
  pub readonly undecided_group: Group = Group.new(none),
  // The band's verdict, or young if it has none.
  pub readonly placement: Placement = :young,
  // The callers whose verdict is the opposite, and those whose verdict is the same. The two change
  // places when the band switches, so that needn't visit every caller.
  separated: CallerSet = CallerSet.new(),
  agreeing: CallerSet = CallerSet.new(),
  pub readonly switches: Int = 0,
  // Objects that are bound for old memory have a countdown to themselves, so that those of other
  // callers can't take all of their turns.
  pub readonly old_countdown: Countdown = Countdown.new(),
  pub readonly young_countdown: Countdown = Countdown.new(),
  // Only a larger band heeds this.
  pub readonly watch: Watch = Watch.new(),
}
  claim @placement == (@evidence.verdict else :young)
  claim every caller: Caller {
    @separated.contains(caller) == (@own_verdict(caller) == some(@placement.opposite()))
      and @agreeing.contains(caller) == (@own_verdict(caller) == some(@placement))
  }
  claim @old_group.verdict == some(Placement.old)
    and @young_group.verdict == some(Placement.young)
    and @undecided_group.verdict is none
  claim every caller: Caller {
    if @old_group.has_vote(caller, :young) { @evidence_of(caller).votes_for(:young) > 0 }
  }

pub fn Policy.new() -> Policy {
  claim every caller: Caller { result.placement_for(caller) == :young }

  Policy {}
}

pub inline fn Policy.placement_for(self, caller: Caller) -> Placement {
  claim result == (@own_verdict(caller) else @placement)

  if @separated.has(caller) { @placement.opposite() } else { @placement }
}

pub spec fn Policy.own_verdict(self, caller: Caller) -> Placement? {
  if @callers.get(caller) is some(evidence) { evidence.verdict } else { none }
}

pub spec fn Policy.evidence_of(self, caller: Caller) -> Evidence {
  @callers.get(caller) else Evidence.new()
}

pub spec fn Policy.group(self, verdict: Placement?) -> Group {
  match verdict {
    some(:old) => @old_group
    some(:young) => @young_group
    none => @undecided_group
  }
}

// Whether a sample of this caller's voted for a change from a group's verdict, and was either
// waiting in that group's batch or has joined it since.
spec fn Policy.has_voted(
  self,
  before: Policy,
  caller: Caller,
  verdict: Placement?,
  change: Placement,
) -> Bool {
  before.group(verdict).has_vote(caller, change)
    or (before.own_verdict(caller) == verdict
      and verdict != some(change)
      and @evidence_of(caller).votes_for(change) > before.evidence_of(caller).votes_for(change))
}

// The opposite of the placement that this caller would have otherwise, if the group that it was in
// has had enough samples cross that threshold, and one of those that did so was the caller's.
pub spec fn Policy.group_offer(
  self,
  before: Policy,
  caller: Caller,
  settings: Settings,
) -> Placement? {
  verdict = before.own_verdict(caller)
  change = (verdict else @placement).opposite()
  has_crossed =
    @group(verdict).evidence.has_crossed(before.group(verdict).evidence, change, settings)
  if has_crossed and @has_voted(before, caller, verdict, change) { change } else { none }
}

// Whether the evidence of the band, and of each caller and group, follows from what it was.
pub spec fn Policy.follows_from(self, before: Policy, settings: Settings) -> Bool {
  @evidence.follows_from(before.evidence, settings, none)
    and @group_follows_from(before, :old, settings)
    and @group_follows_from(before, :young, settings)
    and @group_follows_from(before, none, settings)
    and every caller: Caller {
      (own, earlier) = (@evidence_of(caller), before.evidence_of(caller))
      own.keeps_votes_of(earlier)
        and own.follows_from(earlier, settings, @group_offer(before, caller, settings))
    }
}

// A group gains no more samples than its band, and forgets its votes when its batch is spent.
spec fn Policy.group_follows_from(
  self,
  before: Policy,
  verdict: Placement?,
  settings: Settings,
) -> Bool {
  (pooled, earlier) = (@group(verdict).evidence, before.group(verdict).evidence)
  pooled.follows_from(earlier, settings, none)
    and pooled.samples_since(earlier) <= @evidence.samples_since(before.evidence)
    and every caller: Caller {
      every change: Placement {
        @group(verdict).has_vote(caller, change)
          == (@has_voted(before, caller, verdict, change)
            and not pooled.has_filled_batch(earlier, settings))
      }
    }
}

pub spec fn Policy.adds_to(self, before: Policy) -> Bool {
  @evidence.adds_to(before.evidence)
    and @group_adds_to(before, :old)
    and @group_adds_to(before, :young)
    and @group_adds_to(before, none)
    and every caller: Caller { @evidence_of(caller).adds_to(before.evidence_of(caller)) }
}

spec fn Policy.group_adds_to(self, before: Policy, verdict: Placement?) -> Bool {
  (pooled, earlier) = (@group(verdict).evidence, before.group(verdict).evidence)
  pooled.adds_to(earlier)
    and pooled.samples_since(earlier) <= @evidence.samples_since(before.evidence)
    and every caller: Caller {
      every change: Placement {
        @group(verdict).has_vote(caller, change) == @has_voted(before, caller, verdict, change)
      }
    }
}

// Whether too few samples are waiting for the band, or any caller or group, to be judged.
pub spec fn Policy.is_judged(self, settings: Settings) -> Bool {
  @evidence.recent.samples < settings.min_samples
    and @old_group.evidence.recent.samples < settings.min_samples
    and @young_group.evidence.recent.samples < settings.min_samples
    and @undecided_group.evidence.recent.samples < settings.min_samples
    and every caller: Caller { @evidence_of(caller).recent.samples < settings.min_samples }
}

pub fn Policy.is_mixed(self) -> Bool { @callers.any((caller, _) => @separated.has(caller)) }

// Lets an object with this placement go by and returns true, unless it's the one to sample.
pub inline fn Policy.skip(edit self, placement: Placement) -> Bool {
  claim result == match placement {
    :young => old @young_countdown.left > 0
    :old => old @old_countdown.left > 0
  }

  claim @old_countdown.left == old @old_countdown.left - Int(result and placement == :old)
  claim @young_countdown.left == old @young_countdown.left - Int(result and placement == :young)
  claim every caller: Caller { @placement_for(caller) == (old self).placement_for(caller) }

  match placement {
    :young => @young_countdown.skip()
    :old => @old_countdown.skip()
  }
}

pub fn Policy.route(
  edit self,
  origin: Origin,
  size: Size,
  settings: Settings,
  edit rng: Rng,
) -> Route {
  spec placement = (old self).placement_for(origin.caller)

  claim result
    == if @is_due(old self, origin.band, placement, size, settings) {
      Route.sample
    } else if placement == :old {
      Route.old
    } else {
      Route.young
    }

  claim @has_counted_down(old self, origin.band, placement, size, settings)
  claim if (old self).has_short_gaps(settings) { @has_short_gaps(settings) }
  claim every other: Caller { @placement_for(other) == (old self).placement_for(other) }

  match @placement_for(origin.caller) {
    :young => {
      // Finding the interval takes a division, which most objects can be spared.
      if @young_countdown.skip() { return :young }
      interval = origin.band.close_interval(settings)
      if @young_countdown.tick(interval, edit rng) { :sample } else { :young }
    }
    :old => {
      is_sample = if origin.band.is_small() {
        @old_countdown.tick(settings.sample_interval, edit rng)
      } else {
        @watch.tick(edit @old_countdown, origin.band, size, settings, edit rng)
      }

      if is_sample { :sample } else { :old }
    }
  }
}

// Counts one sample, for the band, for its caller and for that caller's group.
pub fn Policy.count(edit self, caller: Caller, survived: Bool) {
  claim @is_one_more_than(old self, caller, survived)
  claim every other: Caller { @placement_for(other) == (old self).placement_for(other) }

  @evidence.count(survived)
  edit own = @callers.get_or_insert(caller, Evidence.new())
  own.count(survived)

  // Placements only change as a collection ends, so this is where the sample was bound.
  if (own.verdict else @placement) == :old { @watch.count(survived) }
  match own.verdict {
    some(:old) => @old_group.count(caller, survived)
    some(:young) => @young_group.count(caller, survived)
    none => @undecided_group.count(caller, survived)
  }
}

// Judges the groups. This comes before `judge`, while the callers have the verdicts that they had
// as the collection began, and their own samples are still waiting.
pub fn Policy.judge_groups(edit self, settings: Settings) {
  claim @is_group_judgment_of(old self, settings)

  if not (@old_group.evidence.has_enough(settings)
      or @young_group.evidence.has_enough(settings)
      or @undecided_group.evidence.has_enough(settings)) {
    return
  }

  // All are chosen before anyone moves, so that one group can't send back whom another has sent.
  apart = @next_placement(settings).opposite()
  to_young = @movable(@old_group.judge(:young, settings), :old, settings)
  to_old = @movable(@young_group.judge(:old, settings), :young, settings)
  to_separate = @movable(@undecided_group.judge(apart, settings), none, settings)
  @move(to_young, :young)
  @move(to_old, :old)
  @move(to_separate, apart)
}

// The placement that the band will have once it's judged.
fn Policy.next_placement(self, settings: Settings) -> Placement {
  @evidence.called_for(settings) else @placement
}

// Those of these callers that are still in that group, and aren't about to go by their own samples.
fn Policy.movable(
  self,
  voters: Set<Caller>,
  group: Placement?,
  settings: Settings,
) -> List<Caller> {
  claim every caller: Caller {
    result.has(caller)
      == (voters.has(caller)
        and @own_verdict(caller) == group
        and @evidence_of(caller).recent.samples < settings.min_samples)
  }

  voters.keys().filter(caller => {
    own = @callers[caller]
    own.verdict == group and not own.has_enough(settings)
  })
}

fn Policy.move(edit self, callers: [Caller], verdict: Placement) {
  claim @has_moved(old self, callers, verdict)

  for done, caller in callers {
    invariant @has_moved(old self, callers[..done], verdict)

    @callers[caller].adopt(verdict)
    @separated.set(caller, verdict != @placement)
    @agreeing.set(caller, verdict == @placement)
  }
}

// Judges the band, and this one of its callers.
pub fn Policy.judge(edit self, caller: Caller, settings: Settings) {
  require @callers.has(caller)

  // Nobody's objects switch unless the band's samples, or their caller's own, call for it.
  claim every other: Caller {
    @placement_for(other) == (old self).placement_for(other)
      or (old @evidence).calls_for(@placement_for(other), settings)
      or (old self).evidence_of(other).calls_for(@placement_for(other), settings)
  }

  // The caller gets what its own samples call for, whatever the band's other callers do.
  claim every placement: Placement {
    if (old self).evidence_of(caller).calls_for(placement, settings) {
      @placement_for(caller) == placement
    }
  }

  claim every placement: Placement {
    if (old @evidence).calls_for(placement, settings) { @placement == placement }
  }

  claim @is_judgment_of(old self, caller, settings)

  @watch.judge(settings)
  @evidence.judge(settings)
  if @evidence.verdict == some(@placement.opposite()) {
    @placement = @placement.opposite()
    @switches += 1
    swap(edit @separated, edit @agreeing)
  }

  edit own = @callers[caller]
  own.judge(settings)
  @separated.set(caller, own.verdict == some(@placement.opposite()))
  @agreeing.set(caller, own.verdict == some(@placement))
}

// Whether these callers have that verdict, and every other caller has the one that it had.
spec fn Policy.has_moved(self, before: Policy, callers: [Caller], verdict: Placement) -> Bool {
  every caller: Caller {
    @evidence_of(caller).has_samples_of(before.evidence_of(caller))
      and @own_verdict(caller)
        == if callers.has(caller) { some(verdict) } else { before.own_verdict(caller) }
  }
}

// Whether the groups have been judged, and no more has changed than the verdicts that they move.
pub spec fn Policy.is_group_judgment_of(self, before: Policy, settings: Settings) -> Bool {
  identical(@evidence, before.evidence)
    and @old_group.is_judgment_of(before.old_group, settings)
    and @young_group.is_judgment_of(before.young_group, settings)
    and @undecided_group.is_judgment_of(before.undecided_group, settings)
    and @has_countdowns_of(before)
    and every caller: Caller {
      @evidence_of(caller).has_samples_of(before.evidence_of(caller))
        and @own_verdict(caller) == before.verdict_by_group(caller, settings)
    }
}

spec fn Policy.verdict_by_group(self, caller: Caller, settings: Settings) -> Placement? {
  verdict = @own_verdict(caller)
  change = (verdict else @next_placement(settings)).opposite()
  is_moved = @group(verdict).calls_to_move(caller, change, settings)
    and @evidence_of(caller).recent.samples < settings.min_samples
  if is_moved { change } else { verdict }
}

// Whether the groups have been judged if the band has a share of these, and otherwise nothing has.
pub spec fn Policy.has_judged_groups(
  self,
  before: Policy,
  band: Band,
  fates: [Fate],
  settings: Settings,
) -> Bool {
  own = fates.filter(fate => fate.origin.band == band)
  if own.is_empty() { identical(self, before) } else { @is_group_judgment_of(before, settings) }
}

spec fn Policy.has_groups_of(self, before: Policy) -> Bool {
  identical(@old_group, before.old_group)
    and identical(@young_group, before.young_group)
    and identical(@undecided_group, before.undecided_group)
}

// Whether the band, this caller and its group have just one sample more, and no other has changed.
pub spec fn Policy.is_one_more_than(self, before: Policy, caller: Caller, survived: Bool) -> Bool {
  @evidence.is_one_more_than(before.evidence, survived)
    and @callers.has(caller)
    and @evidence_of(caller).is_one_more_than(before.evidence_of(caller), survived)
    and (every other: Caller {
      other == caller or identical(@callers.get(other), before.callers.get(other))
    })
    and (every verdict: Placement? {
      if before.own_verdict(caller) == verdict {
        @group(verdict).is_one_more_than(before.group(verdict), caller, survived)
      } else {
        identical(@group(verdict), before.group(verdict))
      }
    })
    and @has_countdowns_of(before)
}

// Whether the band's totals, and each caller's and group's there, have gained just their own share
// of these.
pub spec fn Policy.has_counted(self, before: Policy, band: Band, fates: [Fate]) -> Bool {
  own = fates.filter(fate => fate.origin.band == band)
  @evidence.has_gained(before.evidence, own)
    and @has_pooled(before, :old, own)
    and @has_pooled(before, :young, own)
    and @has_pooled(before, none, own)
    and every caller: Caller {
      @evidence_of(caller)
        .has_gained(before.evidence_of(caller), own.filter(fate => fate.origin.caller == caller))
    }
}

// A group's share is that of the callers who were in it before.
spec fn Policy.has_pooled(self, before: Policy, verdict: Placement?, fates: [Fate]) -> Bool {
  opaque

  share = fates.filter(fate => before.own_verdict(fate.origin.caller) == verdict)
  @group(verdict).evidence.has_gained(before.group(verdict).evidence, share)
}

// Whether the band and this caller have been judged, and no other caller has changed.
pub spec fn Policy.is_judgment_of(
  self,
  before: Policy,
  caller: Caller,
  settings: Settings,
) -> Bool {
  @evidence.is_judgment_of(before.evidence, settings)
    and @evidence_of(caller).is_judgment_of(before.evidence_of(caller), settings)
    and (every other: Caller {
      other == caller or identical(@evidence_of(other), before.evidence_of(other))
    })
    and @has_groups_of(before)
    and @has_countdowns_of(before)
}

// Whether the band, and each caller there, has been judged if it has a share of these, and is
// otherwise unchanged.
pub spec fn Policy.has_judged(
  self,
  before: Policy,
  band: Band,
  fates: [Fate],
  settings: Settings,
) -> Bool {
  own = fates.filter(fate => fate.origin.band == band)
  @evidence.has_judged(before.evidence, own, settings)
    and @has_groups_of(before)
    and @has_countdowns_of(before)
    and every caller: Caller {
      @evidence_of(caller).has_judged(
        before.evidence_of(caller),
        own.filter(fate => fate.origin.caller == caller),
        settings,
      )
    }
}

pub proof fn one_more_is_added(first: Policy, before: Policy, after: Policy, fate: Fate) {
  require before.adds_to(first), after.is_one_more_than(before, fate.origin.caller, fate.survived)
  claim after.adds_to(first)
}

pub proof fn one_more_is_counted(
  first: Policy,
  before: Policy,
  after: Policy,
  band: Band,
  fates: [Fate],
  fate: Fate,
) {
  require before.has_counted(first, band, fates), fate.origin.band == band
  require before.own_verdict(fate.origin.caller) == first.own_verdict(fate.origin.caller)
  require after.is_one_more_than(before, fate.origin.caller, fate.survived)
  claim after.has_counted(first, band, fates + [fate])

  own = fates.filter(each => each.origin.band == band)
  prove (fates + [fate]).filter(each => each.origin.band == band) == own + [fate]
  one_more_is_pooled(first, before, after, :old, own, fate)
  one_more_is_pooled(first, before, after, :young, own, fate)
  one_more_is_pooled(first, before, after, none, own, fate)
}

proof fn one_more_is_pooled(
  first: Policy,
  before: Policy,
  after: Policy,
  verdict: Placement?,
  fates: [Fate],
  fate: Fate,
) {
  require before.has_pooled(first, verdict, fates)
  require if first.own_verdict(fate.origin.caller) == verdict {
    after.group(verdict).evidence.is_one_more_than(before.group(verdict).evidence, fate.survived)
  } else {
    identical(after.group(verdict), before.group(verdict))
  }

  claim after.has_pooled(first, verdict, fates + [fate])
}

pub proof fn judging_follows(
  first: Policy,
  counted: Policy,
  pooled: Policy,
  judged: Policy,
  band: Band,
  fates: [Fate],
  settings: Settings,
) {
  require first.is_judged(settings), counted.adds_to(first), counted.has_counted(first, band, fates)
  require pooled.has_judged_groups(counted, band, fates, settings)
  require judged.has_judged(pooled, band, fates, settings)
  claim judged.follows_from(first, settings) and judged.has_counted(first, band, fates)
  claim judged.is_judged(settings)
}

pub spec fn Policy.has_evidence_of(self, before: Policy) -> Bool {
  identical(@evidence, before.evidence)
    and identical(@callers, before.callers)
    and @has_groups_of(before)
}

pub spec fn Policy.has_countdowns_of(self, before: Policy) -> Bool {
  identical(@old_countdown, before.old_countdown)
    and identical(@young_countdown, before.young_countdown)
    and @watch.bytes_left == before.watch.bytes_left
}

// How many more objects with this placement may go by before one is sampled.
pub spec fn Policy.gap(self, placement: Placement) -> Int {
  if placement == :old { @old_countdown.left } else { @young_countdown.left }
}

// Whether each placement's next sample is as near as the settings ask.
pub spec fn Policy.has_short_gaps(self, settings: Settings) -> Bool {
  max(@gap(:old), @gap(:young)) <= 2 * settings.sample_interval - 2
    and @watch.bytes_left <= settings.gap_bytes
}

// Whether an object has to be a sample, by the countdowns of `before`. A collection may have come
// since, so it's the present wariness that counts.
pub spec fn Policy.is_due(
  self,
  before: Policy,
  band: Band,
  placement: Placement,
  size: Int,
  settings: Settings,
) -> Bool {
  if placement == :young or band.is_small() { return before.gap(placement) == 0 }
  is_due(before.gap(:old), before.watch.bytes_left, @watch.is_wary, band, size, settings)
}

// Whether just this placement's countdowns have changed, and are one object nearer to their sample,
// unless that object was it.
pub spec fn Policy.has_counted_down(
  self,
  before: Policy,
  band: Band,
  placement: Placement,
  size: Int,
  settings: Settings,
) -> Bool {
  is_sample = @is_due(before, band, placement, size, settings)
  (is_sample or @gap(placement) == before.gap(placement) - 1)
    and @gap(placement.opposite()) == before.gap(placement.opposite())
    and if placement == :young or band.is_small() {
      @watch.bytes_left == before.watch.bytes_left
    } else {
      is_sample or @watch.bytes_left == before.watch.bytes_left - size
    }
}
