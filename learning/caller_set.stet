// A set of callers, whose memory depends on how many it has and not on their numbers.
import ../origin { Caller }

// A heap's first callers have a bit each, which spares their allocations a hash lookup.
const bit_count = 64

pub type CallerSet { bits: u64 = 0, later: Set<Caller> = Set() }

pub fn CallerSet.new() -> CallerSet {
  claim every caller: Caller { not result.contains(caller) }

  CallerSet {}
}

pub spec fn CallerSet.contains(self, caller: Caller) -> Bool {
  if Int(caller) < bit_count { has_bit(@bits, Int(caller)) } else { @later.has(caller) }
}

pub inline fn CallerSet.has(self, caller: Caller) -> Bool {
  claim result == @contains(caller)

  if Int(caller) < bit_count { return ((@bits >> Int(caller)) & 1) != 0 }
  not @later.is_empty() and @later.has(caller)
}

pub fn CallerSet.set(edit self, caller: Caller, is_member: Bool) {
  claim @contains(caller) == is_member
  claim every other: Caller {
    other == caller or @contains(other) == (old self).contains(other)
  }

  if Int(caller) < bit_count {
    bit = u64(1) << Int(caller)
    @bits = if is_member { @bits | bit } else { @bits & ~bit }
  } else if is_member {
    @later.add(caller)
  } else {
    @later.swap_remove(caller)
  }
}
