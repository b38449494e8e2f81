// The pooled samples of a band's callers that have the same verdict, or that have none. With many
// callers, each has few samples of its own, and would be slow to notice a change of job alone.
part rules/groups

import ./evidence { Evidence, Placement }
import ../origin { Caller }
import ../settings { Settings }

// A verdict for a caller, from a batch of the group whose callers have the verdict `from`.
pub data Offer { caller: Caller, from: Placement?, to: Placement }

// Where the group of the callers with this verdict is kept.
fn position_of(verdict: Placement?) -> Size {
  match verdict {
    some(:young) => 0
    some(:old) => 1
    none => 2
  }
}

pub type Groups { all: [Group; 3] }
  claim every at, group in @all { position_of(group.verdict) == at }

pub fn Groups.new() -> Groups {
  Groups { all: [Group { verdict: :young }, Group { verdict: :old }, Group { verdict: none }] }
}

// Counts a sample for the group of a caller that has this verdict.
pub fn Groups.count(edit self, caller: Caller, verdict: Placement?, survived: Bool) {
  claim @of(verdict).is_one_more_than((old self).of(verdict), caller, survived)
  claim every other: Placement? {
    other == verdict or identical(@of(other), (old self).of(other))
  }

  @all[position_of(verdict)].count(caller, survived)
}

// Judges each group, in a band whose placement is now `usual`.
pub fn Groups.judge(edit self, usual: Placement, settings: Settings) -> List<Offer> {
  claim @have_offered(old self, @all.size, result, usual, settings)

  var offers = List<Offer>()
  for at in 0..@all.size {
    invariant @have_offered(old self, at, offers, usual, settings)

    edit group = @all[at]
    if group.evidence.has_enough(settings) { offers.append(group.judge(usual, settings)) }
  }

  offers
}

pub type Group {
  // The verdict that its callers have.
  pub readonly verdict: Placement?,
  pub readonly evidence: Evidence = Evidence.new(),
  // A sample votes for old by surviving, and for young by dying. These are the callers with a
  // waiting vote for each, unless that's their verdict already.
  for_old: Set<Caller> = Set(),
  for_young: Set<Caller> = Set(),
}

fn Group.count(edit self, caller: Caller, survived: Bool) {
  claim @is_one_more_than(old self, caller, survived)

  @evidence.count(survived)
  if survived and @verdict != some(Placement.old) { @for_old.add(caller) }
  if not survived and @verdict != some(Placement.young) { @for_young.add(caller) }
}

// Spends a full batch. If that calls for the opposite of its callers' placement, offers it to each
// caller that voted for it.
fn Group.judge(edit self, usual: Placement, settings: Settings) -> List<Offer> {
  require @evidence.has_enough(settings)
  claim @is_judgment_of(old self, settings)
  claim every offer: Offer {
    result.has(offer) == (old self).calls_for(offer, usual, settings)
  }

  // A set is replaced, since clearing it would take as long as the largest batch there has been.
  for_old = replace(edit @for_old, Set())
  for_young = replace(edit @for_young, Set())
  change = (@verdict else usual).opposite()
  if @evidence.judge(settings) != some(change) { return [] }
  voters = if change == :old { for_old } else { for_young }
  voters.map(caller => Offer { caller, from: @verdict, to: change })
}
