// The terms that claims about groups are written in.
part of groups

pub spec fn Groups.of(self, verdict: Placement?) -> Group { @all[position_of(verdict)] }

pub spec fn Group.has_vote(self, caller: Caller, change: Placement) -> Bool {
  if change == :old { @for_old.has(caller) } else { @for_young.has(caller) }
}

pub spec fn Group.is_one_more_than(self, before: Group, caller: Caller, survived: Bool) -> Bool {
  vote = if survived { Placement.old } else { Placement.young }
  @evidence.is_one_more_than(before.evidence, survived) and every other: Caller {
    every change: Placement {
      is_new = other == caller and change == vote and @verdict != some(change)
      @has_vote(other, change) == (before.has_vote(other, change) or is_new)
    }
  }
}

pub spec fn Group.is_judgment_of(self, before: Group, settings: Settings) -> Bool {
  is_spent = before.evidence.recent.samples >= settings.min_samples
  @evidence.is_judgment_of(before.evidence, settings) and every caller: Caller {
    every change: Placement {
      @has_vote(caller, change) == (before.has_vote(caller, change) and not is_spent)
    }
  }
}

// Whether this is an offer to one of its callers, of the opposite of their placement in a band that
// has the `usual` one. Enough samples have to call for that, and one of them has to be the
// caller's.
pub spec fn Group.calls_for(self, offer: Offer, usual: Placement, settings: Settings) -> Bool {
  offer.from == @verdict
    and offer.to == (@verdict else usual).opposite()
    and @evidence.calls_for(offer.to, settings)
    and @has_vote(offer.caller, offer.to)
}

// Whether just the first `count` groups have been judged, and these are all of their offers.
spec fn Groups.have_offered(
  self,
  before: Groups,
  count: Int,
  offers: [Offer],
  usual: Placement,
  settings: Settings,
) -> Bool {
  (every verdict: Placement? {
    if position_of(verdict) < count {
      @of(verdict).is_judgment_of(before.of(verdict), settings)
    } else {
      identical(@of(verdict), before.of(verdict))
    }
  })
    and every offer: Offer {
      offers.has(offer)
        == (position_of(offer.from) < count
          and before.of(offer.from).calls_for(offer, usual, settings))
    }
}
