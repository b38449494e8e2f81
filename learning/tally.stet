// How many samples have met a collection, and how many of those lived through it.
pub type Tally { pub readonly samples: Size = 0, pub readonly survivors: Size = 0 }
  claim @survivors <= @samples

Tally is Equal

pub fn Tally.new() -> Tally {
  claim result.samples == 0

  Tally {}
}

pub fn Tally.count(edit self, survived: Bool) {
  claim @samples == old @samples + 1
  claim @survivors == old @survivors + Int(survived)

  @samples += 1
  @survivors += Int(survived)
}
