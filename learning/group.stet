// The pooled samples of a band's callers that have the same verdict, or that have none. With many
// callers, each has few samples of its own, and would be slow to notice a change of job alone.
import ./evidence { Evidence, Placement }
import ../origin { Caller }
import ../settings { Settings }

pub type Group {
  // The verdict that its callers have.
  pub readonly verdict: Placement?,
  pub readonly evidence: Evidence = Evidence.new(),
  // A sample votes for old by surviving, and for young by dying. These are the callers with a
  // waiting vote for each, unless that's their verdict already.
  for_old: Set<Caller> = Set(),
  for_young: Set<Caller> = Set(),
}

pub fn Group.new(verdict: Placement?) -> Group { Group { verdict } }

pub fn Group.count(edit self, caller: Caller, survived: Bool) {
  claim @is_one_more_than(old self, caller, survived)

  @evidence.count(survived)
  if survived and @verdict != some(Placement.old) { @for_old.add(caller) }
  if not survived and @verdict != some(Placement.young) { @for_young.add(caller) }
}

// If enough samples are waiting, spends them. If they call for `change`, returns the callers that
// voted for it.
pub fn Group.judge(edit self, change: Placement, settings: Settings) -> Set<Caller> {
  claim @is_judgment_of(old self, settings)
  claim every caller: Caller {
    result.has(caller) == (old self).calls_to_move(caller, change, settings)
  }

  if not @evidence.has_enough(settings) { return Set() }

  // A set is replaced, since clearing it would take as long as the largest batch there has been.
  for_old = replace(edit @for_old, Set())
  for_young = replace(edit @for_young, Set())
  if @evidence.judge(settings) != some(change) { return Set() }
  if change == :old { for_old } else { for_young }
}

pub spec fn Group.has_vote(self, caller: Caller, change: Placement) -> Bool {
  if change == :old { @for_old.has(caller) } else { @for_young.has(caller) }
}

// Whether enough samples are waiting, they cross this threshold, and this caller voted that way.
pub spec fn Group.calls_to_move(
  self,
  caller: Caller,
  change: Placement,
  settings: Settings,
) -> Bool {
  @evidence.calls_for(change, settings) and @has_vote(caller, change)
}

pub spec fn Group.is_one_more_than(self, before: Group, caller: Caller, survived: Bool) -> Bool {
  vote = if survived { Placement.old } else { Placement.young }
  @evidence.is_one_more_than(before.evidence, survived) and every other: Caller {
    every change: Placement {
      is_new = other == caller and change == vote and @verdict != some(change)
      @has_vote(other, change) == (before.has_vote(other, change) or is_new)
    }
  }
}

pub spec fn Group.is_judgment_of(self, before: Group, settings: Settings) -> Bool {
  is_spent = before.evidence.recent.samples >= settings.min_samples
  @evidence.is_judgment_of(before.evidence, settings) and every caller: Caller {
    every change: Placement {
      @has_vote(caller, change) == (before.has_vote(caller, change) and not is_spent)
    }
  }
}
