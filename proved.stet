// Laws about several calls. This file is only here for its proofs.
import random { Rng }

import ./learning/policy { Policy }
import ./origin { Caller }
import ./settings { Settings }

// The heap offers most objects to `skip` first, and routes those that it refuses.
pub type Event = skip(Caller) | allocate(Caller) | count(Caller, Bool) | judge(Settings)

// Returns how many objects a site places in old memory before one that's bound there is sampled.
// That's limited whoever calls, and however the site is judged meanwhile.
pub fn old_run(edit policy: Policy, edit rng: Rng, events: [Event]) -> Int {
  claim result <= 2 * (old policy).old_countdown.interval - 2

  var placed_old = 0
  for event in events {
    invariant placed_old + policy.old_countdown.left == (old policy).old_countdown.left

    match event {
      :skip(caller) => {
        placement = policy.placement_for(caller)
        if policy.skip(placement) and placement == :old { placed_old += 1 }
      }
      :allocate(caller) => match policy.route(caller, edit rng) {
        :old => placed_old += 1
        :sample if policy.placement_for(caller) == :old => return placed_old
        :sample | :young => {}
      }
      :count(caller, survived) => policy.count(caller, survived)
      :judge(settings) => policy.judge(settings)
    }
  }

  placed_old
}
