// The objects that the program holds. It names each by a slot in this table, so that the collector
// is free to move them.

// A slot has its flags in its low byte. Above them is its object's address, or if it's vacant, the
// next vacant slot.
const flag_bits = 8
const recent_flag: u64 = 1
const held_flag: u64 = 2

// Only a slot that was filled since the last young collection can hold a young object. Those are
// listed in `recent`, so a million old roots cost a young collection nothing. The chain of vacant
// slots ends at the one that would be added next.
pub type Roots { slots: List<u64> = [], first_vacant: Size = 0, recent: List<Size> = [] }

pub fn Roots.new() -> Roots { Roots {} }

pub inline fn Roots.add(edit self, object: Size) -> Size {
  slot = @first_vacant
  if slot < @slots.size and (@slots[slot] & recent_flag) != 0 {
    @fill(slot, object)
  } else {
    @list_and_fill(slot, object)
  }

  slot
}

fn Roots.list_and_fill(edit self, slot: Size, object: Size) {
  if slot == @slots.size { @slots.push(packed(slot + 1, 0)) }
  @recent.push(slot)
  @fill(slot, object)
}

inline fn Roots.fill(edit self, slot: Size, object: Size) {
  @first_vacant = @number(slot)
  @slots[slot] = packed(object, held_flag | recent_flag)
}

pub inline fn Roots.get(self, slot: Size) -> Size {
  require @is_held(slot)

  @number(slot)
}

pub inline fn Roots.remove(edit self, slot: Size) {
  require @is_held(slot)

  @slots[slot] = packed(@first_vacant, @slots[slot] & recent_flag)
  @first_vacant = slot
}

// Gives each recent root its object's new address, after which it's no longer recent.
pub fn Roots.move_recent(edit self, new_address: fn(Size) -> Size) {
  for slot in @recent {
    @slots[slot] = if @is_held(slot) {
      packed(new_address(@get(slot)), held_flag)
    } else {
      packed(@number(slot), 0)
    }
  }

  @recent.clear()
}

pub fn Roots.each(self, visit: fn(Size)) {
  for slot in 0..@slots.size {
    if @is_held(slot) { visit(@get(slot)) }
  }
}

// Gives every root its object's new address.
pub fn Roots.move_all(edit self, new_address: fn(Size) -> Size) {
  require @recent.is_empty()

  for slot in 0..@slots.size {
    if @is_held(slot) { @slots[slot] = packed(new_address(@get(slot)), held_flag) }
  }
}

pub inline fn Roots.is_held(self, slot: Size) -> Bool {
  slot < @slots.size and (@slots[slot] & held_flag) != 0
}

inline fn Roots.number(self, slot: Size) -> Size { Int(@slots[slot] >> flag_bits) }

inline fn packed(number: Size, flags: u64) -> u64 { (u64(number) << flag_bits) | flags }
