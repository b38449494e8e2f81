// The pooled samples of a site's callers that have the same verdict. With many callers, each has
// few samples of its own, and would be slow to notice a change of job alone.
import ./evidence { Evidence, Placement }
import ../origin { Caller }
import ../settings { Settings }

pub type Group {
  // The verdict that its callers have.
  pub readonly placement: Placement,
  pub readonly evidence: Evidence = Evidence.new(),
  // The callers with a waiting sample whose fate goes against that verdict.
  pub readonly dissenters: Set<Caller> = Set(),
}

pub fn Group.new(placement: Placement) -> Group { Group { placement } }

pub fn Group.count(edit self, caller: Caller, survived: Bool) {
  @evidence.count(survived)
  if survived != (@placement == :old) { @dissenters.add(caller) }
}

// If enough samples are waiting, spends them. Returns the dissenters if the batch bore them out.
pub fn Group.judge(edit self, settings: Settings) -> Set<Caller> {
  if not @evidence.has_enough(settings) { return Set() }

  // The set is replaced, since clearing it would take as long as the largest batch there has been.
  dissenters = replace(edit @dissenters, Set())
  if @evidence.judge(settings) == some(@placement.opposite()) { dissenters } else { Set() }
}
