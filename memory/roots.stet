// The objects that the program holds. It names each by a slot in this table, so that the collector
// is free to move them.
import ./layout { null }

pub type Roots { addresses: List<Int> = [], vacant: List<Size> = [] }

pub fn Roots.new() -> Roots { Roots {} }

pub fn Roots.add(edit self, object: Int) -> Size {
  slot = @vacant.pop() else { @add_slot() }
  @addresses[slot] = object
  slot
}

fn Roots.add_slot(edit self) -> Size {
  @addresses.push(null)
  @addresses.size - 1
}

pub fn Roots.get(self, slot: Size) -> Int { @addresses[slot] }

pub fn Roots.remove(edit self, slot: Size) {
  @addresses[slot] = null
  @vacant.push(slot)
}
