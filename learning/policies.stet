// The policy of each band of each site. A larger band takes no memory until it's used.
import ./evidence { Placement }
import ./policy { Policy }
import ../band { Band }
import ../origin { Origin }

pub type Policies {
  // Most objects are small, so theirs are found by the site's number, with no hashing.
  pub readonly small: List<Policy> = [],
  pub readonly larger: Map<Band, Policy> = Map(),
}
  claim every band, _ in @larger { Int(band.site) < @small.size }

pub fn Policies.new() -> Policies { Policies {} }

pub fn Policies.add_site(edit self) { @small.push(Policy.new()) }

// A band that has never been used is like a new one.
pub spec fn Policies.of(self, band: Band) -> Policy {
  (if band.is_small() { @small.get(Int(band.site)) } else { @larger.get(band) }) else Policy.new()
}

pub inline fn Policies.open(edit self, band: Band) -> edit Policy {
  require Int(band.site) < @small.size

  if band.is_small() { @small[Int(band.site)] } else { @larger.get_or_insert_by(band, Policy.new) }
}

pub inline fn Policies.placement(self, origin: Origin) -> Placement {
  claim result == @of(origin.band).verdicts.placement_for(origin.caller)

  if origin.band.is_small() {
    return @small[Int(origin.band.site)].verdicts.placement_for(origin.caller)
  }

  policy = @larger.get(origin.band) else return :young
  policy.verdicts.placement_for(origin.caller)
}
