// The pooled samples of a band's callers that have the same verdict. With many callers, each has
// few samples of its own, and would be slow to notice a change of job alone.
import ./evidence { Evidence, Placement }
import ../origin { Caller }
import ../settings { Settings }

pub type Group {
  // The verdict that its callers have.
  pub readonly placement: Placement,
  pub readonly evidence: Evidence = Evidence.new(),
  // The callers with a waiting sample whose fate goes against that verdict.
  pub readonly dissenters: Set<Caller> = Set(),
}

pub fn Group.new(placement: Placement) -> Group { Group { placement } }

pub fn Group.count(edit self, caller: Caller, survived: Bool) {
  claim @is_one_more_than(old self, caller, survived)

  @evidence.count(survived)
  if survived != (@placement == :old) { @dissenters.add(caller) }
}

// If enough samples are waiting, spends them. Returns the dissenters if the batch bore them out.
pub fn Group.judge(edit self, settings: Settings) -> Set<Caller> {
  claim @is_judgment_of(old self, settings)
  claim every caller: Caller {
    result.has(caller) == (old self).calls_to_move(caller, settings)
  }

  if not @evidence.has_enough(settings) { return Set() }

  // The set is replaced, since clearing it would take as long as the largest batch there has been.
  dissenters = replace(edit @dissenters, Set())
  if @evidence.judge(settings) == some(@placement.opposite()) { dissenters } else { Set() }
}

// Whether enough samples are waiting, they cross the other threshold, and this caller dissents.
pub spec fn Group.calls_to_move(self, caller: Caller, settings: Settings) -> Bool {
  @evidence.calls_for(@placement.opposite(), settings) and @dissenters.has(caller)
}

pub spec fn Group.is_one_more_than(self, before: Group, caller: Caller, survived: Bool) -> Bool {
  dissents = if @placement == :old { not survived } else { survived }
  @evidence.is_one_more_than(before.evidence, survived) and every other: Caller {
    @dissenters.has(other) == (before.dissenters.has(other) or (other == caller and dissents))
  }
}

pub spec fn Group.is_judgment_of(self, before: Group, settings: Settings) -> Bool {
  is_spent = before.evidence.recent.samples >= settings.min_samples
  @evidence.is_judgment_of(before.evidence, settings) and every caller: Caller {
    @dissenters.has(caller) == (before.dissenters.has(caller) and not is_spent)
  }
}
