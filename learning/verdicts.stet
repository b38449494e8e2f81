// Where the objects of one band of a site go. The band is judged on all of its samples, and each
// caller on its own and its group's. A caller follows the band unless its own verdict is the
// opposite, and then the band is mixed.
part rules/verdicts, proofs/verdicts

import ./caller_set { CallerSet }
import ./evidence { Evidence, Placement }
import ./groups { Group, Groups, Offer }
import ./standing { Standing }
import ../band { Band }
import ../origin { Caller, Fate }
import ../settings { Settings }

pub type Verdicts {
  // That of the band as a whole.
  pub readonly overall: Standing = Standing.new(),
  pub readonly callers: Map<Caller, Standing> = Map(),
  groups: Groups = Groups.new(),
  // The band's verdict, or young if it has none.
  pub readonly placement: Placement = :young,
  // The callers whose verdict is the opposite, and those whose verdict is the same. The two change
  // places when the band switches, so that needn't visit every caller.
  separated: CallerSet = CallerSet.new(),
  agreeing: CallerSet = CallerSet.new(),
  pub readonly switches: Int = 0,
  // The callers that have filled a batch of their own, so that judging needn't visit the others.
  ready: List<Caller> = [],
}
  claim @placement == (@overall.verdict else :young)
  claim every caller: Caller {
    @separated.contains(caller) == (@own_verdict(caller) == some(@placement.opposite()))
      and @agreeing.contains(caller) == (@own_verdict(caller) == some(@placement))
  }
  claim every caller: Caller {
    if @group(:old).has_vote(caller, :young) { @evidence_of(caller).votes_for(:young) > 0 }
  }

pub fn Verdicts.new() -> Verdicts {
  claim every caller: Caller { result.placement_for(caller) == :young }

  Verdicts {}
}

pub inline fn Verdicts.placement_for(self, caller: Caller) -> Placement {
  claim result == (@own_verdict(caller) else @placement)

  if @separated.has(caller) { @placement.opposite() } else { @placement }
}

pub fn Verdicts.is_mixed(self) -> Bool { @callers.any((caller, _) => @separated.has(caller)) }

// Counts one sample, for the band, for its caller and for that caller's group.
pub fn Verdicts.count(edit self, caller: Caller, survived: Bool, settings: Settings) {
  claim @is_one_more_than(old self, caller, survived)
  claim every other: Caller { @placement_for(other) == (old self).placement_for(other) }
  claim if (old self).lists_ready_callers(settings) { @lists_ready_callers(settings) }

  @overall.count(survived)
  edit own = @callers.get_or_insert(caller, Standing.new())
  own.count(survived)
  if own.evidence.recent.samples == settings.min_samples { @ready.push(caller) }
  @groups.count(caller, own.verdict, survived)
}

// Judges every batch that's full, once a collection's samples have all been counted.
pub fn Verdicts.judge(edit self, settings: Settings) {
  spec before = old self

  claim if before.lists_ready_callers(settings) {
    @is_judgment_of(before, settings) and @switched_only_on_evidence(before, settings)
  }

  // A caller gets what its own samples call for, whatever the band's other callers do.
  claim every caller: Caller {
    every placement: Placement {
      if before.lists_ready_callers(settings)
          and before.evidence_of(caller).calls_for(placement, settings) {
        @placement_for(caller) == placement
      }
    }
  }

  claim every placement: Placement {
    if before.overall.evidence.calls_for(placement, settings) { @placement == placement }
  }

  // The order matters. The groups need the band's new placement, and the callers' old verdicts.
  @judge_band(settings)
  spec banded = self
  @judge_groups(settings)
  spec grouped = self
  @judge_callers(settings)
  proof if before.lists_ready_callers(settings) {
    three_stages_are_a_judgment(before, banded, grouped, self, settings)
  }
}

fn Verdicts.judge_band(edit self, settings: Settings) {
  claim @overall.is_judgment_of(old @overall, settings)

  @overall.judge(settings)
  if @overall.verdict == some(@placement.opposite()) {
    @placement = @placement.opposite()
    @switches += 1
    swap(edit @separated, edit @agreeing)
  }
}

fn Verdicts.judge_groups(edit self, settings: Settings) {
  claim @has_heeded_groups(old self, settings)

  // All are chosen before anyone moves, so that one group can't send back whom another has sent.
  offers = @groups.judge(@placement, settings)
  @move(@accepted(offers, settings))
}

// The offers to callers that are still in that group, and aren't about to go by their own samples.
fn Verdicts.accepted(self, offers: [Offer], settings: Settings) -> List<Offer> {
  claim every offer: Offer {
    result.has(offer)
      == (offers.has(offer)
        and @own_verdict(offer.caller) == offer.from
        and @evidence_of(offer.caller).recent.samples < settings.min_samples)
  }

  offers.filter(offer => {
    own = @callers[offer.caller]
    own.verdict == offer.from and not own.evidence.has_enough(settings)
  })
}

fn Verdicts.move(edit self, offers: [Offer]) {
  claim @has_moved(old self, offers)

  for done, Offer { caller, to, .. } in offers {
    invariant @has_moved(old self, offers[..done])

    @callers[caller].adopt(to)
    @separated.set(caller, to != @placement)
    @agreeing.set(caller, to == @placement)
  }
}

fn Verdicts.judge_callers(edit self, settings: Settings) {
  spec before = old self

  claim if before.lists_ready_callers(settings) {
    every caller: Caller {
      @standing_of(caller).is_judgment_of(before.standing_of(caller), settings)
    }
  }

  while @ready.pop() is some(caller) {
    invariant if before.lists_ready_callers(settings) { @lists_ready_callers(settings) }
    invariant @changes_callers_only_by_judging(before, settings)

    edit own = @callers[caller]
    own.judge(settings)
    @separated.set(caller, own.verdict == some(@placement.opposite()))
    @agreeing.set(caller, own.verdict == some(@placement))
  }
}
