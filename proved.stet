// Laws about several calls. This file is only here for its proofs.
import random { Rng }

import ./learning/policy { Policy }

// However a site has been judged, a long enough run of its objects has a sample in it.
pub fn keeps_sampling(edit policy: Policy, edit rng: Rng, objects: Size) -> Bool {
  claim if objects >= 2 * (old policy).countdown.interval - 1 { result }

  for made in 0..objects {
    invariant policy.countdown.left == (old policy).countdown.left - made

    if policy.route(edit rng) == :sample { return true }
  }

  false
}
