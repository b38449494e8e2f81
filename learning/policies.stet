// The policy of each band of each site. A larger band takes no memory until it's used.
import ./evidence { Placement }
import ./policy { Policy }
import ../band { Band }
import ../origin { Origin }

pub data Policies {
  // Most objects are small, so theirs are found by the site's number, with no hashing.
  small: List<Policy> = [],
  larger: Map<Band, Policy> = Map(),
}

// A band that has never been used is like a new one.
pub spec fn Policies.of(self, band: Band) -> Policy {
  (if band.is_small() { @small.get(Int(band.site)) } else { @larger.get(band) }) else Policy.new()
}

pub inline fn Policies.open(edit self, band: Band) -> edit Policy {
  if band.is_small() { @small[Int(band.site)] } else { @larger.get_or_insert_by(band, Policy.new) }
}

pub inline fn Policies.placement(self, origin: Origin) -> Placement {
  claim result == @of(origin.band).placement_for(origin.caller)

  if origin.band.is_small() {
    return @small[Int(origin.band.site)].placement_for(origin.caller)
  }

  policy = @larger.get(origin.band) else return :young
  policy.placement_for(origin.caller)
}
