// The terms that a policy's claims are written in.
part of policy

// Whether just this sample has been counted, and is waiting to be judged.
pub spec fn Policy.is_one_more_than(self, before: Policy, fate: Fate, settings: Settings) -> Bool {
  @has_new_samples
    and @sampler.has_countdowns_of(before.sampler)
    and @verdicts.is_one_more_than(before.verdicts, fate.origin.caller, fate.survived)
    and (@verdicts.lists_ready_callers(settings)
      or not before.verdicts.lists_ready_callers(settings))
}

// Whether this is `before` once its full batches have been judged.
pub spec fn Policy.is_judgment_of(self, before: Policy, settings: Settings) -> Bool {
  not @has_new_samples
    and @sampler.has_countdowns_of(before.sampler)
    and (@verdicts.is_judgment_of(before.verdicts, settings)
      or not before.verdicts.lists_ready_callers(settings))
}
