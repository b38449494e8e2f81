// The objects that the program holds. It names each by a slot in this table, so that the collector
// is free to move them.
import ./layout { listed_bit, null, target_of }

// Only a slot that was filled since the last young collection can hold a young object. Those are
// listed in `recent`, so a million old roots cost a young collection nothing.
pub type Roots { slots: List<u64> = [], vacant: List<Size> = [], recent: List<Size> = [] }

pub fn Roots.new() -> Roots { Roots {} }

pub fn Roots.add(edit self, object: Int) -> Size {
  slot = @vacant.pop() else { @add_slot() }
  if (@slots[slot] & listed_bit) == 0 { @recent.push(slot) }
  @slots[slot] = u64(object) | listed_bit
  slot
}

fn Roots.add_slot(edit self) -> Size {
  @slots.push(null)
  @slots.size - 1
}

pub fn Roots.get(self, slot: Size) -> Int { target_of(@slots[slot]) }

pub fn Roots.remove(edit self, slot: Size) {
  @slots[slot] &= listed_bit
  @vacant.push(slot)
}

// Gives each recent root its object's new address, after which it's no longer recent.
pub fn Roots.move_recent(edit self, new_address: fn(Int) -> Int) {
  for slot in @recent { @slots[slot] = u64(new_address(target_of(@slots[slot]))) }
  @recent.clear()
}

pub fn Roots.each(self, visit: fn(Int)) {
  for slot in @slots {
    if target_of(slot) != null { visit(target_of(slot)) }
  }
}

// Gives every root its object's new address.
pub fn Roots.move_all(edit self, new_address: fn(Int) -> Int) {
  require @recent.is_empty()

  for edit slot in @slots {
    if slot != null { slot = u64(new_address(target_of(slot))) }
  }
}
