// The terms that claims about one verdict are written in.
part of standing

// Whether this has just one sample more, with that fate, and the same verdict.
pub spec fn Standing.is_one_more_than(self, before: Standing, survived: Bool) -> Bool {
  @evidence.is_one_more_than(before.evidence, survived) and @verdict == before.verdict
}

// Whether this is `before` with some more samples, which are all waiting to be judged.
pub spec fn Standing.adds_to(self, before: Standing) -> Bool {
  @evidence.adds_to(before.evidence) and @verdict == before.verdict
}

// Whether this is what `before` should become, given the samples that it has gained. If they fill a
// batch, that decides. If they don't, a caller takes any verdict that its group has `offered`.
pub spec fn Standing.follows_from(
  self,
  before: Standing,
  settings: Settings,
  offered: Placement?,
) -> Bool {
  verdict = if not @evidence.has_filled_batch(before.evidence, settings) {
    offered else before.verdict
  } else if @evidence.has_crossed(before.evidence, :old, settings) {
    some(Placement.old)
  } else if @evidence.has_crossed(before.evidence, :young, settings) {
    some(Placement.young)
  } else {
    before.verdict
  }

  @evidence.follows_from(before.evidence, settings) and @verdict == verdict
}

pub spec fn Standing.is_judgment_of(self, before: Standing, settings: Settings) -> Bool {
  @evidence.total == before.evidence.total and @follows_from(before, settings, none)
}
